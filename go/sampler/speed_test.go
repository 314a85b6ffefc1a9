package sampler

import (
	"testing"
	"time"
)

// quickTable pushes the feed, or merges it in one call, and closes the period. That has to take
// under 5 s. The tests that call it aren't parallel, so that they have the machine to themselves.
func quickTable(t *testing.T, feed []Trip, size int, merges bool) []Row {
	t.Helper()
	rows, start := asRows(feed), time.Now()
	table := onePeriod(t, Settings{Size: size, Guaranteed: 20, Seed: 1}, func(s *Sampler) {
		if merges {
			expectError(t, s.Merge(rows), nil)
			return
		}
		for at, trip := range feed {
			if err := s.Push(trip); err != nil || at%1000 == 0 && time.Since(start) > 5*time.Second {
				t.Fatalf("got error %v after %d pushes and %v", err, at, time.Since(start))
			}
		}
	})
	t.Log("it took", time.Since(start))
	if time.Since(start) > 5*time.Second {
		t.Error("want under 5 s")
	}
	return table
}

func TestAtScaleAMillionDifferentFaresAreQuick(t *testing.T) {
	feed := feedOf(1_000_000, func(id int64) Trip { return Trip{id, "metro", 500 + id*7919%4_000_037} })
	if ids, weights := sumsOf(quickTable(t, feed, 500_000, false)); ids != 249_987_583_981 || weights != 2_000_321_998_589 {
		t.Errorf("the pushed ids add up to %d, and the weights to %d", ids, weights)
	}
	if ids, weights := sumsOf(quickTable(t, feed, 10_000, true)); ids != 4_986_998_917 || weights != 2_000_321_998_589 {
		t.Errorf("the merged ids add up to %d, and the weights to %d", ids, weights)
	}
}
