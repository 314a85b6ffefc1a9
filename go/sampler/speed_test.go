package sampler

import (
	"flag"
	"fmt"
	"math/rand/v2"
	"strconv"
	"testing"
	"time"
)

var timedTrips = flag.Int64("trips", 200_000, "trips in each timed feed (slow/at_scale.sh has a million)")

// quickTable pushes the feed, or merges it in one call, and closes the period. That has to take
// under 5 s. The tests that call it aren't parallel, so that they have the machine to themselves.
func quickTable(t *testing.T, feed []Trip, size int, merges bool) []Row {
	t.Helper()
	rows, start := asRows(feed), time.Now()
	table := onePeriod(t, Settings{Size: size, Guaranteed: 20, Seed: 1}, func(s *Sampler) {
		if merges {
			expectError(t, s.Merge(rows), nil)
			return
		}
		for at, trip := range feed {
			if err := s.Push(trip); err != nil || at%1000 == 0 && time.Since(start) > 5*time.Second {
				t.Fatalf("got error %v after %d pushes and %v", err, at, time.Since(start))
			}
		}
	})
	t.Log("it took", time.Since(start))
	if time.Since(start) > 5*time.Second {
		t.Error("want under 5 s")
	}
	return table
}

func TestAtScaleAMillionDifferentFaresAreQuick(t *testing.T) {
	feed := feedOf(1_000_000, func(id int64) Trip { return Trip{id, "metro", 500 + id*7919%4_000_037} })
	if ids, weights := sumsOf(quickTable(t, feed, 500_000, false)); ids != 249_987_583_981 || weights != 2_000_321_998_589 {
		t.Errorf("the pushed ids add up to %d, and the weights to %d", ids, weights)
	}
	if ids, weights := sumsOf(quickTable(t, feed, 10_000, true)); ids != 4_986_998_917 || weights != 2_000_321_998_589 {
		t.Errorf("the merged ids add up to %d, and the weights to %d", ids, weights)
	}
}

// Fares that are close together for their size are all below the threshold, until one is dropped.
// A free trip among them brings it down for a moment, so it has to be found afresh each time.
func TestAtScaleDifferentFaresAreQuickInAnyOrder(t *testing.T) {
	trips := *timedTrips
	orders := map[string]func(id int64) int64{
		"rising":    func(id int64) int64 { return id },
		"falling":   func(id int64) int64 { return trips - id },
		"scattered": func(id int64) int64 { return id * 7919 % 4_000_037 },
	}
	kinds := map[string]func(id, step int64) Trip{
		"far apart":      func(id, step int64) Trip { return Trip{id, "metro", 1000 * step} },
		"close together": func(id, step int64) Trip { return Trip{id, "metro", 1e12 + step} },
		"in two markets": func(id, step int64) Trip { return Trip{id, strconv.FormatInt(id%2, 10), 1e12 + step} },
		"then free": func(id, step int64) Trip {
			if id >= trips/2 {
				return Trip{id, "metro", 0}
			}
			return Trip{id, "metro", 1e12 + step}
		},
	}
	for orderName, order := range orders {
		for kindName, kind := range kinds {
			feed := feedOf(trips, func(id int64) Trip { return kind(id, order(id)) })
			t.Run(orderName+" and "+kindName, func(t *testing.T) {
				quickTable(t, feed, int(trips/2), false)
				quickTable(t, feed, int(trips/100), true)
			})
		}
	}
}

func TestAtScaleEstimatesAreQuick(t *testing.T) {
	names := make([]string, 100_000)
	for i := range names {
		names[i] = fmt.Sprint("name ", i)
	}
	rows := make([]ValuedRow, 1_000_000)
	for i := range rows {
		id := int64(i * 7919 % len(rows))
		rows[i] = ValuedRow{Row{Trip{id, names[id%300], 1000}, 5000}, names[id%100_000], 1000}
	}
	start := time.Now()
	answer, err := Estimate(rows)
	took := time.Since(start)
	t.Log("a million rows took", took)
	if err != nil || took > 10*time.Second || len(answer.Groups) != 100_000 {
		t.Fatalf("got %d groups and error %v, want 100,000 within 10 s", len(answer.Groups), err)
	}
	if answer.Whole != (Line{PaidRows: 1_000_000, Estimate: 5_000_000_000}) {
		t.Errorf("the whole table's line is %+v", answer.Whole)
	}
	for _, group := range answer.Groups {
		if group.PaidRows != 10 || group.Estimate != 50_000 || group.Margin <= 0 || !group.Rough {
			t.Fatalf("a group's line is %+v", group)
		}
	}
}

func BenchmarkPush(b *testing.B) {
	markets := make([]string, 300)
	for i := range markets {
		markets[i] = fmt.Sprint("market ", i)
	}
	s := newSampler(b, 10_000, 5)
	random := rand.New(rand.NewPCG(1, 2))
	for id := int64(0); b.Loop(); id++ {
		if err := s.Push(Trip{id, markets[random.IntN(len(markets))], 500 + random.Int64N(5000)}); err != nil {
			b.Fatal(err)
		}
	}
}
