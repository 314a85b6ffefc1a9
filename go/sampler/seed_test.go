package sampler

import (
	"fmt"
	"hash/fnv"
	"math/rand/v2"
	"testing"
)

// Callers rely on a seed to repeat a table, so this checksum of drawn calls' tables is recorded.
func TestAtScaleTablesOfManyFaresStayTheSame(t *testing.T) {
	t.Parallel()
	random, checksum := rand.New(rand.NewPCG(7, 8)), fnv.New64()
	for seed := range uint64(40) {
		settings := Settings{Size: 3 + random.IntN(1<<(8+random.IntN(8))), Guaranteed: 1, Seed: seed}
		settings.KeepFrom = random.Int64N(2) << random.IntN(40)
		fmt.Fprint(checksum, onePeriod(t, settings, func(s *Sampler) {
			for number := range int64(8) {
				feed := burst{
					number: number,
					market: random.IntN(3),
					least:  random.Int64N(1 << random.IntN(36)),
					spread: 1 << random.IntN(24),
					trips:  random.Int64N(8000),
				}.draw(random)
				if random.IntN(2) == 0 {
					expectError(t, s.Merge(asRows(feed)), nil)
				} else {
					pushAll(t, s, feed)
				}
			}
		}))
	}
	if got := checksum.Sum64(); got != 11523123306473359084 {
		t.Errorf("the checksum is %d", got)
	}
}
