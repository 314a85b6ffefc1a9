package sampler

import (
	"errors"
	"fmt"
	"maps"
	"math"
	"slices"
	"strings"
	"sync"
	"testing"
)

func TestBadSettings(t *testing.T) {
	_, err := New(Settings{Size: 10})
	expectError(t, err, ErrNoGuaranteedPlace)
	_, err = New(Settings{Size: 2, Guaranteed: 3})
	expectError(t, err, ErrGuaranteeExceedsSize)
	_, err = New(Settings{Size: 3, Guaranteed: 1, KeepFrom: -1})
	expectError(t, err, ErrNegativeAmount)
	_, err = New(Settings{Size: 3, KeepFrom: -1})
	expectError(t, err, ErrNoGuaranteedPlace)
}

func TestValuesCrossUnchanged(t *testing.T) {
	rows := []Row{
		{Trip{math.MinInt64, "São Paulo", 1250}, 1250},
		{Trip{math.MaxInt64, "", 0}, 0},
		{Trip{0, "a\x00b", math.MaxInt64 - 1250}, math.MaxInt64 - 1250},
	}
	s := newSampler(t, math.MaxInt, 1)
	for _, row := range rows {
		expectError(t, s.Push(row.Trip), nil)
	}
	expectRows(t, s, rows...)

	rows[0].Fare = 50
	expectError(t, s.Merge(rows), nil)
	expectRows(t, s, rows...)

	expectError(t, s.Merge(nil), nil)
	expectRows(t, s)
}

func TestNamesOfAnyLengthCrossUnchanged(t *testing.T) {
	var rows []Row
	var valued []ValuedRow
	var lines []GroupLine
	for length := range 2 * longestCopiedName {
		name := strings.Repeat(string(rune('a'+length%26)), length)
		row := Row{Trip{int64(length), name, 900}, 900}
		rows, valued = append(rows, row), append(valued, ValuedRow{row, name, 1})
		lines = append(lines, GroupLine{name, Line{PaidRows: 1, Estimate: 1}})
	}
	s := newSampler(t, len(rows), 1)
	expectError(t, s.Merge(rows), nil)
	expectRows(t, s, rows...)

	slices.SortFunc(lines, func(a, b GroupLine) int { return strings.Compare(a.Name, b.Name) })
	expectLines(t, valued, Line{PaidRows: len(rows), Estimate: int64(len(rows))}, lines...)
}

func TestRefusalsChangeNothing(t *testing.T) {
	first := Row{Trip{1, "metro", 900}, 900}
	good := Row{Trip{2, "metro", 100}, 400}
	s := newSampler(t, 3, 2)
	expectError(t, s.Push(first.Trip), nil)

	for want, trip := range map[error]Trip{
		ErrNegativeFare:   {3, "metro", -1},
		ErrDuplicateTrip:  {1, "metro", 900},
		ErrTooManyMarkets: {3, "village", 100},
		ErrTotalTooLarge:  {3, "metro", math.MaxInt64},
		ErrMarketNotUTF8:  {3, "\xff", 100},
	} {
		expectError(t, s.Push(trip), want)
		expectRowError(t, s.Merge([]Row{good, {trip, trip.Fare}}), 1, want)
	}
	expectError(t, s.Merge([]Row{{Trip: good.Trip}}), ErrWeightBelowFare)
	expectRows(t, s, first)
}

// Each trip has its own fault, and most of those that come after it.
func TestATripWithSeveralFaultsIsRefusedForTheFirst(t *testing.T) {
	held := Row{Trip{1, "metro", 900}, 900}
	s := newSampler(t, 1, 1)
	expectError(t, s.Push(held.Trip), nil)
	for _, refused := range []struct {
		trip   Trip
		reason error
	}{
		{Trip{1, "\xff", -1}, ErrMarketNotUTF8},
		{Trip{1, "bay", -1}, ErrNegativeFare},
		{Trip{1, "bay", math.MaxInt64}, ErrDuplicateTrip},
		{Trip{2, "bay", math.MaxInt64}, ErrTooManyMarkets},
		{Trip{2, "metro", math.MaxInt64}, ErrTotalTooLarge},
	} {
		expectError(t, s.Push(refused.trip), refused.reason)
		expectRowError(t, s.Merge([]Row{{refused.trip, refused.trip.Fare}}), 0, refused.reason)
	}
	expectRows(t, s, held)
}

func TestAMergeChecksEveryNameFirstButAnEstimateDoesNot(t *testing.T) {
	rows := []Row{{Trip{1, "metro", -1}, 0}, {Trip{2, "\xff", 500}, 500}}
	expectRowError(t, newSampler(t, 10, 1).Merge(rows), 1, ErrMarketNotUTF8)
	expectFaultyRow(t, []ValuedRow{{rows[0], "a", 1}, {rows[1], "a", 1}}, 0, ErrNegativeFare)
}

func TestTooFewRowsHasItsOwnError(t *testing.T) {
	s := newSampler(t, 4, 2)
	err := s.Merge([]Row{{Trip{4, "metro", 9000}, 9000}, {Trip{3, "ferry", 500}, 1500}})
	expectRowError(t, err, 1, ErrTooFewRows)
	expectRows(t, s)
}

func TestRetriedMergeIsRefused(t *testing.T) {
	late := []Row{{Trip{2, "metro", 0}, 0}, {Trip{3, "metro", 0}, 0}}
	busy := Row{Trip{1, "metro", 2000}, 500_000}
	s := newSampler(t, 1, 1)
	expectError(t, s.Merge([]Row{busy}), nil)
	expectError(t, s.Merge(late), nil)
	expectError(t, s.Merge(late), ErrDuplicateTrip)
	expectRows(t, s, busy)
}

func TestMergesAreRememberedWithoutTheirRows(t *testing.T) {
	s := newSampler(t, 10, 1)
	s.state.heap.limit = 1 << 20
	rows := make([]Row, 1000)
	for merge := range 500 {
		for i := range rows {
			rows[i] = Row{Trip{int64(merge*len(rows) + i), "metro", 900}, 900}
		}
		if err := s.Merge(rows); err != nil {
			t.Fatal(err)
		}
	}
}

func TestFreedSampler(t *testing.T) {
	s := newSampler(t, 3, 1)
	s.Free()
	expectError(t, s.Push(Trip{1, "metro", 900}), ErrFreed)
	expectError(t, s.Merge(nil), ErrFreed)
	_, err := s.ClosePeriod()
	expectError(t, err, ErrFreed)
	_, err = s.DearTripsOverflowed()
	expectError(t, err, ErrFreed)
}

func TestRunningOutOfMemoryLosesTheSampleForGood(t *testing.T) {
	s := newSampler(t, math.MaxInt, 1)
	s.state.heap.limit = 1 << 20
	var err error
	for id := int64(0); id < 1_000_000 && err == nil; id++ {
		err = s.Push(Trip{id, "metro", 900})
	}
	expectError(t, err, ErrLost)
	_, err = s.ClosePeriod()
	expectError(t, err, ErrLost)
	_, err = s.DearTripsOverflowed()
	expectError(t, err, ErrLost)
}

// Goroutines push to one sampler, while they also drain it into another.
func TestSharedSamplersLoseNoCent(t *testing.T) {
	const goroutines, tripsEach = 8, 5000
	busy, merged := newSampler(t, 50, 2), newSampler(t, 50, 2)
	want := map[string]int64{}
	var group sync.WaitGroup
	for g := range int64(goroutines) {
		market := fmt.Sprint("market ", g%3)
		want[market] += tripsEach * (tripsEach + 1) / 2
		group.Go(func() {
			for fare := int64(1); fare <= tripsEach; fare++ {
				expectError(t, busy.Push(Trip{g*tripsEach + fare, market, fare}), nil)
				if fare%500 == 0 {
					expectOverflow(t, busy, false)
					rows, err := busy.ClosePeriod()
					expectError(t, errors.Join(err, merged.Merge(rows)), nil)
				}
			}
		})
	}
	group.Wait()

	rows, err := merged.ClosePeriod()
	expectError(t, err, nil)
	got := map[string]int64{}
	for _, row := range rows {
		got[row.Market] += row.Weight
	}
	if len(rows) != 50 || !maps.Equal(got, want) {
		t.Errorf("got %d rows with totals %v, want 50 with %v", len(rows), got, want)
	}
}
