package sampler

import (
	"fmt"
	"math"
	"strconv"
	"testing"
)

// In this feed, ferry lives on its guarantee, and bay opens halfway through.
func threeMarkets() []Trip {
	return feedOf(4000, func(id int64) Trip {
		market := "metro"
		if id%101 == 0 {
			market = "ferry"
		} else if id%3 == 0 && id >= 2000 {
			market = "bay"
		}
		return Trip{id, market, usualFare(id)}
	})
}

// expectGoodMargins is given one line from each of 1,000 samples.
func expectGoodMargins(t *testing.T, name string, lines []Line, truth int64) {
	covered, margins, squares := 0, 0.0, 0.0
	for _, line := range lines {
		if covers(line, truth) && !line.Rough {
			covered++
		}
		margins += float64(line.Margin)
		squares += math.Pow(float64(line.Estimate-truth), 2)
	}
	width := margins / math.Sqrt(squares*float64(len(lines)))
	t.Logf("%s: covered %d times, with a margin of %.2f times the error", name, covered, width)
	if covered < 920 || width > 2.5 {
		t.Errorf("%s: want at least 920 times, and at most 2.5", name)
	}
}

func TestAtScaleMarginsCoverTheTruth(t *testing.T) {
	feed := threeMarkets()
	thousandOf := func(trip Trip) string { return strconv.FormatInt(trip.ID/1000, 10) }
	faresByThousand, tripsByThousand := question{thousandOf, fareOf}, question{thousandOf, oneEach}
	// At size 400, this error rests on the four or so rows that are left out.
	commonFares := faresWhere(func(trip Trip) bool { return trip.ID%97 != 5 })

	for _, way := range []struct{ size, workers int }{{400, 0}, {400, 4}, {3000, 0}, {3000, 4}} {
		t.Run(fmt.Sprintf("%+v", way), func(t *testing.T) {
			t.Parallel()
			var firstFares, lastFares, firstTrips, allTrips, mostFares []Line
			for seed := range uint64(1000) {
				settings := Settings{Size: way.size, Guaranteed: 20, Seed: seed}
				table := sampleOf(t, feed, settings, workersLike(settings, way.workers)...)
				fares, trips := faresByThousand.ask(t, table), tripsByThousand.ask(t, table)
				firstFares = append(firstFares, lineOf(fares, "0"))
				lastFares = append(lastFares, lineOf(fares, "3"))
				firstTrips = append(firstTrips, lineOf(trips, "0"))
				allTrips = append(allTrips, trips.Whole)
				mostFares = append(mostFares, lineOf(commonFares.ask(t, table), "true"))
			}
			expectGoodMargins(t, "the first thousand's fares", firstFares, faresByThousand.truth(feed, "0"))
			expectGoodMargins(t, "the last thousand's fares", lastFares, faresByThousand.truth(feed, "3"))
			expectGoodMargins(t, "the first thousand's trips", firstTrips, tripsByThousand.truth(feed, "0"))
			expectGoodMargins(t, "all trips", allTrips, int64(len(feed)))
			expectGoodMargins(t, "all but a few fares", mostFares, commonFares.truth(feed, "true"))
		})
	}
}
