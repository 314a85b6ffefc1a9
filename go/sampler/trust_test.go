package sampler

import (
	"flag"
	"math/rand/v2"
	"strconv"
	"testing"
)

var seeds = flag.Uint64("seeds", 100, "seeds to try on each long feed (slow/at_scale.sh tries 1,000)")

var faresOver3000 = faresWhere(func(trip Trip) bool { return trip.Fare > 3000 })

func TestAtScaleMarketsOfOneRowHaveAMargin(t *testing.T) {
	t.Parallel()
	feed := feedOf(10_000, func(id int64) Trip { return Trip{id, strconv.FormatInt(id%100, 10), usualFare(id)} })
	covered := 0
	for seed := uint64(1); seed <= 1000; seed++ {
		line := lineOf(faresOver3000.ask(t, sampleOf(t, feed, Settings{Size: 100, Guaranteed: 1, Seed: seed})), "true")
		if line.Margin == 0 || seed == 1 && line.Estimate != 15_537_480 {
			t.Fatalf("seed %d gives %+v", seed, line)
		}
		if covers(line, 14_097_564) {
			covered++
		}
	}
	if covered < 920 {
		t.Errorf("the margin covers the truth on %d seeds, want at least 920", covered)
	}
}

func TestAtScaleAMarketThatDearTripsFillIsRough(t *testing.T) {
	t.Parallel()
	feed := feedOf(100_000, func(id int64) Trip {
		trip := Trip{id, "metro", usualFare(id)}
		if id%500 == 0 {
			trip.Market = "airport"
		}
		if id%5000 == 0 {
			trip.Fare = 10_000
		}
		return trip
	})
	q := faresWhere(func(trip Trip) bool { return trip.Market == "airport" && trip.Fare > 3000 })
	for seed := uint64(1); seed <= *seeds; seed++ {
		table := sampleOf(t, feed, Settings{Size: 1000, Guaranteed: 20, Seed: seed, KeepFrom: 10_000})
		if line := lineOf(q.ask(t, table), "true"); !line.Rough || seed == 1 && line.Estimate != 648_793 {
			t.Fatalf("seed %d gives %+v", seed, line)
		}
	}
}

func TestAtScaleALargeMarketWithFewRowsMakesLinesRough(t *testing.T) {
	t.Parallel()
	feed := feedOf(100_000, func(id int64) Trip {
		if id%10 == 0 {
			return Trip{id, strconv.FormatInt(id/10%49, 10), usualFare(id)}
		}
		return Trip{id, "metro", usualFare(id)}
	})
	earlyFares := faresWhere(func(trip Trip) bool { return trip.ID < 5000 })
	count := question{groupOf: earlyFares.groupOf, value: oneEach}
	for seed := uint64(1); seed <= *seeds; seed++ {
		table := sampleOf(t, feed, Settings{Size: 1000, Guaranteed: 20, Seed: seed})
		fares, trips := lineOf(earlyFares.ask(t, table), "true"), count.ask(t, table).Whole
		if !fares.Rough || !trips.Rough || seed == 1 && fares.Estimate != 1_352_906 {
			t.Fatalf("seed %d gives %+v for the fares, and %+v for the trips", seed, fares, trips)
		}
	}
}

func TestAtScaleAnIllMatchedWorkerMakesLinesRough(t *testing.T) {
	t.Parallel()
	feed := feedOf(100_000, func(id int64) Trip { return Trip{id, "metro", usualFare(id)} })
	for seed := uint64(1); seed <= *seeds; seed++ {
		settings := Settings{Size: 1000, Guaranteed: 20, Seed: seed}
		table := sampleOf(t, feed, settings, settings, Settings{Size: 1000, Guaranteed: 20, KeepFrom: 4400})
		if line := lineOf(faresOver3000.ask(t, table), "true"); !line.Rough || seed == 1 && line.Estimate != 71_017_342 {
			t.Fatalf("seed %d gives %+v", seed, line)
		}
	}
}

// A survey is a feed, and a way to sample it. With no workers, one sampler is pushed every trip.
type survey struct {
	feed     []Trip
	settings Settings
	workers  []Settings
}

// drawSurvey often leaves markets few thinned rows, by a small guarantee or by an amount.
func drawSurvey(random *rand.Rand) survey {
	markets, guaranteed := 1+random.IntN(1<<random.IntN(7)), 1+random.IntN(1<<random.IntN(5))
	settings := Settings{Size: markets*guaranteed + random.IntN(1<<random.IntN(9)), Guaranteed: guaranteed}
	if random.IntN(2) == 0 {
		settings.KeepFrom = 4500 - random.Int64N(1<<random.IntN(12))
	}
	feed := feedOf(3000, func(id int64) Trip {
		return Trip{id, strconv.Itoa(random.IntN(markets)), 500 + random.Int64N(4001)}
	})
	return survey{feed, settings, nil}
}

// drawUnevenSurvey often leaves a few rows with most of the weight. One market has most of the
// trips, and a worker may have settings of its own.
func drawUnevenSurvey(random *rand.Rand) survey {
	s := drawSurvey(random)
	oneIn := 1 << random.IntN(5)
	for id := range s.feed {
		if id%oneIn != 0 {
			s.feed[id].Market = "0"
		}
	}
	if random.IntN(2) == 0 {
		odd := s.settings
		s.settings.Size += random.IntN(300)
		s.settings.KeepFrom = 0
		s.workers = []Settings{s.settings, s.settings, odd}
	}
	return s
}

// misleads counts the seeds, of 200, on which the line for fares over 3,000 misses the truth,
// although a reader would trust it.
func (s survey) misleads(t *testing.T, isTrusted func(Line) bool) (times int) {
	truth := faresOver3000.truth(s.feed, "true")
	for s.settings.Seed = range uint64(200) {
		table := sampleOf(t, s.feed, s.settings, s.workers...)
		for _, group := range faresOver3000.ask(t, table).Groups {
			if group.Name == "true" && isTrusted(group.Line) && !covers(group.Line, truth) {
				times++
			}
		}
	}
	return times
}

func TestAtScaleALineThatLooksExactIsSeldomWrong(t *testing.T) {
	t.Parallel()
	random := rand.New(rand.NewPCG(1, 2))
	for drawn := range 60 {
		s := drawSurvey(random)
		if times := s.misleads(t, func(line Line) bool { return line.Margin == 0 && !line.Rough }); times > 10 {
			t.Errorf("survey %d, with %+v, misleads on %d seeds", drawn, s.settings, times)
		}
	}
}

// A margin that covers 95 samples of 100 misses 10 of 200, with a standard deviation of 3.
func TestAtScaleALineThatIsNotRoughIsSeldomWrong(t *testing.T) {
	t.Parallel()
	random := rand.New(rand.NewPCG(3, 4))
	for drawn := range 60 {
		s := drawUnevenSurvey(random)
		if times := s.misleads(t, func(line Line) bool { return !line.Rough }); times > 22 {
			t.Errorf("survey %d, with %+v and workers %+v, misleads on %d seeds", drawn, s.settings, s.workers, times)
		}
	}
}
