package sampler

import (
	"testing"
	"time"
)

func TestAWorkerAloneSaysThatItsDearTripsOverflowed(t *testing.T) {
	settings := Settings{Size: 2, Guaranteed: 1, KeepFrom: 5000}
	rows := onePeriod(t, settings, func(worker *Sampler) {
		for id, fare := range []int64{5000, 6000, 100} {
			expectOverflow(t, worker, false)
			expectError(t, worker.Push(Trip{int64(id), "metro", fare}), nil)
		}
		expectOverflow(t, worker, true)
	})
	onePeriod(t, settings, func(merged *Sampler) {
		expectError(t, merged.Merge(rows), nil)
		expectOverflow(t, merged, false)
	})
}

func TestAtScaleFortyDearTripsAreAllKept(t *testing.T) {
	feed := feedOf(100_000, func(id int64) Trip {
		trip := Trip{id, "metro", usualFare(id)}
		if id%2500 == 0 {
			trip.Fare = 100_000
		}
		if id%101 == 0 {
			trip.Market = "ferry"
		}
		return trip
	})
	dearFares := faresWhere(func(trip Trip) bool { return trip.Fare == 100_000 })

	for seed := range uint64(10) {
		for _, workers := range []int{0, 4} {
			settings := Settings{Size: 1000, Guaranteed: 20, Seed: seed, KeepFrom: 100_000}
			table := sampleOf(t, feed, settings, workersLike(settings, workers)...)
			for _, row := range table {
				if row.Fare == 100_000 && row.Weight != 100_000 {
					t.Errorf("%v doesn't weigh its fare", row)
				}
			}
			line := lineOf(dearFares.ask(t, table), "true")
			if len(table) != 1000 || line.PaidRows != 40 || line.Estimate != 4_000_000 || line.Margin != 0 {
				t.Errorf("the table has %d rows, and the dear trips' line is %+v", len(table), line)
			}
		}
	}
}

// Every trip is dear and no two fares are alike, so each push past the size gives one up to sampling.
func TestAtScaleTooManyDearTripsLeaveTheDearest(t *testing.T) {
	const trips, size = 1_000_000, 300_000
	feed := feedOf(trips, func(id int64) Trip { return Trip{id, "metro", 1 + id*7919%trips} })
	start := time.Now()
	table := sampleOf(t, feed, Settings{Size: size, Guaranteed: 20, KeepFrom: 1})
	took := time.Since(start)

	dearest, total := 0, int64(0)
	for _, row := range table {
		total += row.Weight
		if row.Fare > trips-size+1 && row.Weight == row.Fare {
			dearest++
		}
	}
	if len(table) != size || dearest != size-1 || total != trips*(trips+1)/2 || took > 10*time.Second {
		t.Errorf("got %d rows that weigh %d, with %d of the dearest, in %v", len(table), total, dearest, took)
	}
}
