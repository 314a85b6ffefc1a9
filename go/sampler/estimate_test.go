package sampler

import (
	"fmt"
	"math"
	"math/big"
	"math/rand/v2"
	"sync"
	"testing"
)

// faresByMarket has three thinned rows and a very large fare in metro, and no thinned row in ferry.
func faresByMarket() []ValuedRow {
	return []ValuedRow{
		{Row{Trip{1, "metro", 1000}, 4000}, "metro", 1000},
		{Row{Trip{2, "metro", 2000}, 4000}, "metro", 2000},
		{Row{Trip{3, "metro", 3000}, 4001}, "metro", 3000},
		{Row{Trip{4, "metro", 90_000}, 90_000}, "metro", 90_000},
		{Row{Trip{5, "ferry", 500}, 500}, "ferry", 500},
		{Row{Trip{6, "ferry", 0}, 0}, "ferry", 0},
	}
}

func TestGoroutinesEstimateAtOnce(t *testing.T) {
	rows := faresByMarket()
	var group sync.WaitGroup
	for range 8 {
		group.Go(func() {
			for range 100 {
				expectLines(t, rows, Line{PaidRows: 5, FreeRows: 1, Estimate: 102_501},
					GroupLine{"ferry", Line{PaidRows: 1, FreeRows: 1, Estimate: 500}},
					GroupLine{"metro", Line{PaidRows: 4, Estimate: 102_001, Rough: true}})
			}
		})
	}
	group.Wait()
}

func TestEstimatesCrossUnchanged(t *testing.T) {
	expectLines(t, nil, Line{})
	rows := []ValuedRow{
		{Row{Trip{math.MinInt64, "", 1}, 1}, "São Paulo", math.MaxInt64},
		{Row{Trip{math.MaxInt64, "a\x00b", math.MaxInt64}, math.MaxInt64}, "", math.MinInt64},
		{Row{Trip{0, "São Paulo", 0}, 0}, "a\x00b", 7},
	}
	expectLines(t, rows, Line{PaidRows: 2, FreeRows: 1, Estimate: -1},
		GroupLine{"", Line{PaidRows: 1, Estimate: math.MinInt64}},
		GroupLine{"São Paulo", Line{PaidRows: 1, Estimate: math.MaxInt64}},
		GroupLine{"a\x00b", Line{FreeRows: 1}})
}

// These sums are far too large for a float64 to hold to the nearest whole number.
func TestLargeEstimatesMatchExactFractions(t *testing.T) {
	random := rand.New(rand.NewPCG(1, 2))
	distance := func(exact *big.Rat, line Line) *big.Rat {
		return new(big.Rat).Abs(new(big.Rat).Sub(exact, big.NewRat(line.Estimate, 1)))
	}
	for range 500 {
		var rows []ValuedRow
		var whole big.Rat
		var groups [5]big.Rat
		for id := range int64(20) {
			fare := 1 + random.Int64N(1<<random.IntN(62))
			weight, value := fare+random.Int64N(2*fare), random.Int64N(1<<57)-1<<56
			rows = append(rows, ValuedRow{Row{Trip{id, fmt.Sprint(id % 3), fare}, weight}, fmt.Sprint(id % 5), value})
			share := new(big.Rat).Mul(big.NewRat(value, 1), big.NewRat(weight, fare))
			whole.Add(&whole, share)
			groups[id%5].Add(&groups[id%5], share)
		}

		answer, err := Estimate(rows)
		if err != nil || distance(&whole, answer.Whole).Cmp(big.NewRat(1, 2)) > 0 {
			t.Fatalf("got %v and error %v, want %s", answer.Whole, err, whole.FloatString(3))
		}
		for i := range groups {
			if distance(&groups[i], answer.Groups[i].Line).Cmp(big.NewRat(1, 1)) >= 0 {
				t.Fatalf("got %v, want %s", answer.Groups[i], groups[i].FloatString(3))
			}
		}
	}
}

func TestEstimateNamesTheFirstFaultyRow(t *testing.T) {
	faults := map[error]func(*ValuedRow){
		ErrNegativeFare:     func(row *ValuedRow) { row.Fare = -1 },
		ErrWeightBelowFare:  func(row *ValuedRow) { row.Weight = row.Fare - 1 },
		ErrDuplicateTrip:    func(row *ValuedRow) { row.ID = 1 },
		ErrFreeRowHasWeight: func(row *ValuedRow) { row.Fare = 0 },
		ErrMarketNotUTF8:    func(row *ValuedRow) { row.Market = "\xff" },
		ErrGroupNotUTF8:     func(row *ValuedRow) { row.Group = "\xff" },
	}
	for reason, spoilFirst := range faults {
		for _, spoilLater := range faults {
			rows := faresByMarket()
			spoilFirst(&rows[1])
			spoilLater(&rows[3])
			expectFaultyRow(t, rows, 1, reason)

			rows[0].Value = math.MaxInt64 // A faulty row comes before a share that's too large.
			expectFaultyRow(t, rows, 1, reason)
		}
	}
}

func TestARowWithSeveralFaultsIsRefusedForTheFirst(t *testing.T) {
	sound := ValuedRow{Row{Trip{1, "metro", 500}, 500}, "a", 1}
	for reason, faulty := range map[error]ValuedRow{
		ErrMarketNotUTF8:    {Row{Trip{1, "\xff", -1}, -2}, "\xff", 1},
		ErrGroupNotUTF8:     {Row{Trip{1, "metro", -1}, -2}, "\xff", 1},
		ErrNegativeFare:     {Row{Trip{1, "metro", -1}, -2}, "a", 1},
		ErrWeightBelowFare:  {Row{Trip{1, "metro", 0}, -2}, "a", 1},
		ErrDuplicateTrip:    {Row{Trip{1, "metro", 0}, 5}, "a", 1},
		ErrFreeRowHasWeight: {Row{Trip{2, "metro", 0}, 5}, "a", 1},
	} {
		expectFaultyRow(t, []ValuedRow{sound, faulty}, 1, reason)
	}
}

func TestTooLargeNamesNoRow(t *testing.T) {
	if _, err := Estimate([]ValuedRow{{Row{Trip{1, "metro", 3}, 9000000000000000001}, "a", 4}}); err != ErrTooLarge {
		t.Errorf("got error %v, want %v", err, ErrTooLarge)
	}
}
