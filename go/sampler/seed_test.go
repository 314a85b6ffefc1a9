package sampler

import (
	"fmt"
	"hash/fnv"
	"math/rand/v2"
	"testing"
)

// The merge is large enough to move the sampler to a new heap, which has to carry its draws on.
func TestASeedGivesItsRecordedTableInEachPeriod(t *testing.T) {
	s, err := New(Settings{Size: 4, Guaranteed: 2, Seed: 1, KeepFrom: 19_999})
	if err != nil {
		t.Fatal(err)
	}
	defer s.Free()

	rows := asRows(feedOf(20_000, func(id int64) Trip { return Trip{id, "metro", id + 1} }))
	bay := Row{Trip{-1, "bay", 7}, 7}
	for _, drawn := range []Trip{{4750, "metro", 4751}, {15_785, "metro", 15_786}} {
		expectError(t, s.Merge(rows), nil)
		expectError(t, s.Push(bay.Trip), nil)
		expectOverflow(t, s, false)
		expectRows(t, s, rows[19_998], rows[19_999], Row{drawn, 199_970_001}, bay)
	}
}

// Callers rely on a seed to repeat a table, so this checksum of drawn calls' tables is recorded.
func TestAtScaleTablesOfManyFaresStayTheSame(t *testing.T) {
	t.Parallel()
	random, checksum := rand.New(rand.NewPCG(7, 8)), fnv.New64()
	for seed := range uint64(40) {
		settings := Settings{Size: 3 + random.IntN(1<<(8+random.IntN(8))), Guaranteed: 1, Seed: seed}
		settings.KeepFrom = random.Int64N(2) << random.IntN(40)
		fmt.Fprint(checksum, onePeriod(t, settings, func(s *Sampler) {
			for number := range int64(8) {
				feed := burst{
					number: number,
					market: random.IntN(3),
					least:  random.Int64N(1 << random.IntN(36)),
					spread: 1 << random.IntN(24),
					trips:  random.Int64N(8000),
				}.draw(random)
				if random.IntN(2) == 0 {
					expectError(t, s.Merge(asRows(feed)), nil)
				} else {
					pushAll(t, s, feed)
				}
			}
		}))
	}
	if got := checksum.Sum64(); got != 11523123306473359084 {
		t.Errorf("the checksum is %d", got)
	}
}
