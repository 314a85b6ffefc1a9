package sampler

import (
	"math/rand/v2"
	"strconv"
	"testing"
)

func bytesHeld(s *Sampler) int { return int(s.state.heap.size) }

// memoryBound is the most bytes that README.md says a sampler holds between calls.
func memoryBound(size, markets, merges int) int {
	return 300_000 + 500*size + 1000*markets + 100*merges
}

func TestAtScaleWorkersWithTheirOwnMarketsLeaveLittleMemory(t *testing.T) {
	t.Parallel()
	merged := newSampler(t, 10_000, 20)
	for worker := range int64(500) {
		market, first := strconv.FormatInt(worker, 10), 20_000*worker
		feed := feedOf(20_000, func(at int64) Trip { return Trip{first + at, market, usualFare(first + at)} })
		table := sampleOf(t, feed, Settings{Size: 10_000, Guaranteed: 20, Seed: uint64(worker + 2)})
		expectError(t, merged.Merge(table), nil)
	}
	if held := bytesHeld(merged); held >= 10_000_000 {
		t.Errorf("the sampler holds %d bytes, want under 10 MB", held)
	}

	rows, err := merged.ClosePeriod()
	if ids, weights := sumsOf(rows); err != nil || ids != 49_999_238_658 || weights != 25_000_004_855 {
		t.Errorf("got error %v, ids that add up to %d, and weights to %d", err, ids, weights)
	}
}

func TestAtScaleALargeMergeLeavesLittleMemory(t *testing.T) {
	t.Parallel()
	s := newSampler(t, 10, 1)
	expectError(t, s.Merge(asRows(feedOf(1_000_000, func(id int64) Trip { return Trip{id, "metro", 900} }))), nil)
	if held := bytesHeld(s); held >= 1_000_000 {
		t.Errorf("the sampler holds %d bytes, want under 1 MB", held)
	}
}

// Each different fare takes a small block, which the heap keeps after its row has been dropped.
func TestASamplerCarriesOnInANewHeap(t *testing.T) {
	rows := asRows(feedOf(20_000, func(id int64) Trip { return Trip{id, "metro", 1 + id} }))
	table := onePeriod(t, Settings{Size: 10, Guaranteed: 1, KeepFrom: 19_000}, func(s *Sampler) {
		expectError(t, s.Merge(rows), nil)
		if held := bytesHeld(s); held >= 100_000 {
			t.Errorf("the sampler holds %d bytes, want under 100 KB", held)
		}
		expectOverflow(t, s, true)
		expectError(t, s.Merge(rows[:1]), ErrDuplicateTrip)
		expectError(t, s.Push(Trip{-1, "bay", 7}), nil)
	})
	if _, weights := sumsOf(table); len(table) != 10 || weights != 20_000*20_001/2+7 {
		t.Errorf("got %v", table)
	}
}

// Each burst of trips has one market and its own kind of fares, and is pushed or merged. So places
// keep moving among markets, among fares, and between dear trips and the others.
func TestAtScaleMemoryDependsOnlyOnSizeMarketsAndMerges(t *testing.T) {
	t.Parallel()
	random := rand.New(rand.NewPCG(5, 6))
	for drawn := range 30 {
		markets := 1 + random.IntN(1<<random.IntN(8))
		settings := Settings{Size: markets + random.IntN(1<<(6+random.IntN(7))), Guaranteed: 1}
		if random.IntN(2) == 0 {
			settings.KeepFrom = 1 << random.IntN(12)
		}
		pushesInThree := random.IntN(4)
		onePeriod(t, settings, func(s *Sampler) {
			merges := 0
			for number := range int64(60) {
				feed := burst{
					number: number,
					market: random.IntN(markets),
					least:  random.Int64N(1 << (number / 2)),
					spread: 1 << random.IntN(20),
					trips:  random.Int64N(1 << (10 + random.IntN(6))),
				}.draw(random)
				if random.IntN(3) < pushesInThree {
					pushAll(t, s, feed)
				} else {
					expectError(t, s.Merge(asRows(feed)), nil)
					merges++
				}
				// The size that a later merge could leave the heap at has to be within the bound too.
				bound := memoryBound(settings.Size, markets, merges)
				if held, allowed := bytesHeld(s), int(s.largestHeap()); max(held, allowed) > bound {
					t.Errorf("run %d, with %+v, holds %d bytes and allows %d, want at most %d",
						drawn, settings, held, allowed, bound)
					return
				}
			}
		})
	}
}
