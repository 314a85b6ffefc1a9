# Weighted Trip Sampler

This library keeps a small table of trips that can stand in for a whole month of them. You give it each trip's id, market and fare, and it keeps a fixed number, chosen in proportion to fare. Each row of the table has a *weight*, which is the fares that it stands for, including its own. From the weights you can later estimate totals for any kind of trip, with margins of error. The library is written in Stet, and Go calls it through cgo.

## Run the monthly job
You need Stet, Go 1.25 or later, and a C compiler.

    stet release trip_sampler.stet --lib c -o go/sampler/lib
    cd go
    go run ./monthly > sample.csv

The job makes up a month of a million trips, and deals them to four *workers*, which each sample their own part. It merges their samples, and writes one table of 1,000 rows. Its options are listed by `-h`. It also prints this summary, which compares the table with the whole month. An estimate is marked *rough* if it rests on too few rows to trust its margin.

            market   trips  estimate        margin  rows    true total  sum of weights
          Eastgate  267290    253492         25312   190   $4041427.48     $4041427.48
      Grand Harbor  640476    625731         32621   665  $14478543.29    $14478543.29
      Little Ferry      49        39     5 (rough)    20       $318.39         $318.39
         Millbrook   32174     28004  8283 (rough)    20    $384742.27      $384742.27
       Pine Hollow     199       171    51 (rough)    20      $1546.96        $1546.96
        Sun Valley   59812     60886          9176    85   $1793807.22     $1793807.22
    Fares over $30 came to $8932193.87. The sample estimates $9124594.15, with a margin of $623049.52.

## Call it from Go
This program samples 100,000 trips into 1,000 rows, and estimates how many trips each market had. All money is in cents. After building the library as above, save the program as go/example.go, and run `go run example.go` in that folder.

```go
package main

import (
	"fmt"
	"log"

	"tripsampler/sampler"
)

func main() {
	s, err := sampler.New(sampler.Settings{Size: 1000, Guaranteed: 20, Seed: 1})
	check(err)
	defer s.Free()

	markets := []string{"bay", "metro", "metro", "metro"}
	for id := range int64(100_000) {
		check(s.Push(sampler.Trip{ID: id, Market: markets[id%4], Fare: 500 + id%4001}))
	}
	table, err := s.ClosePeriod()
	check(err)

	// A value of 1 for each row counts trips.
	var rows []sampler.ValuedRow
	for _, row := range table {
		rows = append(rows, sampler.ValuedRow{Row: row, Group: row.Market, Value: 1})
	}
	trips, err := sampler.Estimate(rows)
	check(err)
	for _, group := range trips.Groups {
		fmt.Println(group.Name, group.Estimate, "±", group.Margin, "rough:", group.Rough)
	}
}

func check(err error) {
	if err != nil {
		log.Fatal(err)
	}
}
```

The true counts are 25,000 and 75,000, and it prints this.

```text
bay 24665 ± 1854 rough: false
metro 74699 ± 3280 rough: false
```

## Sampling
A sampler has `Size` *places*, which each hold one trip, and every market is sure of `Guaranteed` of them. It collects trips for one *period*, such as a month. `Push` offers it a trip, and `ClosePeriod` returns the table and starts an empty period. Goroutines may share a sampler. Call `Free` when you've finished with it, since Go's collector doesn't release its memory.

A row is *thinned* if it weighs more than its fare, and otherwise it was *kept outright*. A trip is *free* if its fare is 0, and otherwise it's *paid*.

Every table keeps these rules.
- It has `Size` rows, or one for each trip if there were fewer. No id appears twice.
- Each row is a trip that was accepted in that period, with its own market and fare, and it weighs at least that fare.
- Each market's weights add up to its true fare total, to the cent.
- Each market has at least `Guaranteed` rows, or else all of its trips. So a period has room for `Size / Guaranteed` markets, even while its table is nearly empty.
- A *very large* fare is kept outright. That's any fare above `period's total / (Size - markets * Guaranteed + 1)`, or above `its market's total / Guaranteed`.

The other places are shared among markets as their fares are. A free trip is dropped before any paid one, unless it fills a guaranteed place. Markets are listed in the order that they first came. The same `Seed` and calls give the same tables, but one period doesn't repeat another's draws.

`Push` refuses a trip if its market's name isn't UTF-8, its fare is negative, its id is in the sample now, there's no room for its market, or the period's total would overflow an int64. A call that's refused changes nothing.

### Keeping every fare from an amount
Set `KeepFrom`, or give the job `-keep`, to make every trip with at least that fare *dear*. Dear trips are kept outright, and the others are sampled in the places that are left. An amount of 0 turns this off, and a negative one is refused.

Choose an amount that leaves room. A market needs a place for each dear trip, and one more if it has other paid trips. It also needs its guaranteed places, or all of its trips if that's fewer, but dear trips count toward those. The dear trips *fit* if the markets' needs add up to no more than `Size`.

If they don't fit, nothing is refused, and the rules above still hold. The cheapest dear trips, in markets that are above their guarantee, are sampled with the others until the rest fit. `DearTripsOverflowed` says whether that has happened in this period.

### Merging workers' tables
Rows are plain data, so workers can be on other machines. Pass their tables to another sampler's `Merge`, and close its period to get one table for them all. A merged row adds its weight to its market's total. Where a pushed trip would be kept outright, a merged row keeps the weight that it came with.

Give each worker its own `Seed`. Also give it the merging sampler's `Guaranteed` and `KeepFrom`, and at least its `Size`, since a merge can't bring back what a worker dropped. `DearTripsOverflowed` speaks of one sampler alone, so ask each of them before closing its period.

A merge takes all of its rows or none. It first checks every market's name. Then it returns a `*RowError` for the first row that `Push` would refuse, that repeats another's id, that weighs less than its fare, or that has the id of the first row of an earlier merge in this period. So it's safe to retry a merge, in any order and among any other rows. To merge those other rows, leave out all of the earlier merge's rows, and not just the one that's named.

If no row has such a fault, a merge is still refused if it has a thinned row of some market, but fewer than `Guaranteed` rows of that market. The error is `ErrTooFewRows`, and it names the first such row. So merge a market's rows in one call. If a whole table is refused, its worker had a smaller guarantee. Sample its trips again, merge it together with other tables that have enough rows, or use a sampler with that smaller guarantee. Don't leave out the row or lower its weight, since its market's total would be too low.

## Estimating
`Estimate` needs no sampler, so a saved table will do. Give each row a group and a value, which may be its fare, 1 to count trips, or any other whole number that adds up. Pass the whole table, or at least whole markets, and put any rows that you don't want in a group of their own. The rows' order doesn't matter.

The answer has a *line* for each group, in byte order of name, and one for the whole table. A line has these fields.

| Field | What it is |
|-|-|
| `PaidRows`, `FreeRows` | These count the line's rows. Free rows add nothing, so estimates are of paid trips alone. |
| `Estimate` | This is the sum of the paid rows' *shares*, each `value * weight / fare`. The whole table's is rounded to the nearest whole number. Groups are rounded down, and then those with the largest fractions go up, until they add up to it. |
| `Margin` | Unless the line is rough, the truth is within this of the estimate in about 95 samples of 100. That has [limits](#limits). |
| `Rough` | If this is true, the margin can't be trusted, even if it's 0. |

`Estimate` returns a `*RowError` for the first row that has a name that isn't UTF-8, a negative fare, a weight below its fare or a repeated id, or that's free but has weight. If no row is faulty, it returns `ErrTooLarge` when a share, an estimate or a margin wouldn't fit in an int64.

### Settled and rough lines
A line is *settled* in a market if none of that market's rows is thinned, or if at least 10 are and the line has all of the market's paid rows, with their fares as values. The line itself is settled if that's so wherever it has a paid row. The whole table's line is also settled if every paid row has its fare as its value. A line that's settled, or has no thinned row, has a margin of 0.

A line's *rows that count* are its thinned rows that have a value other than 0, in markets where it isn't settled. A line that isn't settled is rough if those weigh less, together, than 30 times the heaviest thinned row. That's the heaviest in its market if all of its paid rows are in one, and otherwise the heaviest in the table.

### The margin's formula
Each thinned row has a *noise* `a = weight * (weight - fare)`. It also has a *rate* `r`, which is `value / fare` if the row is in the line, and otherwise 0. Each market where the line isn't settled gives these sums over its thinned rows, of which k have a rate other than 0.

    m = Σ a r / Σ a
    V = Σ a (r - m)² / max(1/2, 1 - Σ a² / (Σ a)²)
    S = (Σ a r)² / (k Σ a), over just those k rows

    margin = 1.96 * sqrt(the sum of the markets' V + 2 * the largest S), rounded up

V follows Deville's estimate of variance. In a market with just one thinned row, it's `a r²` instead. S is what one typical row adds, and allows for an error that rests on a few rows. It's 0 if k is none or all of the market's thinned rows.

## Limits
A margin only knows the rows that were kept. It *covers* the truth if the estimate is within that much of it. In these cases it does so too seldom, even for a line that isn't rough.
- Rare trips with low fares spoil a count of trips. With very uneven fares, a count from about 60 rows was covered in about 90 samples of 100. With every tenth fare at 1 cent, a count was covered on only 13 seeds of 300.
- Workers share a seed if it's left out, and margins then covered 853 times in 1,000.
- When values followed fares but for a few trips, margins covered 844 times in 1,000.
- When just one trip was dropped, they covered 809 times in 1,000.
- After merging a much smaller worker, a count of trips was covered 874 times in 1,000.

A margin of 0 doesn't prove that a line is exact.
- A table can't show a kind of trip of which it kept none, so a group with no line may still have had trips. A kind that a large market kept none of can look exact, if small markets have it too.
- A line may have all of a market's rows by chance, even when 10 are thinned, though some of the trips that were dropped don't belong in it.
- If you leave some of a market's rows out of an estimate, what's left looks like all of it, and its margin can be far too small.

Other lines can look worse than they are, or say little.
- An exact total may be marked rough or be given a margin, as a market's own fares are if it has 1 to 9 thinned rows.
- A region of small markets may be rough because of a large market elsewhere. To avoid that, pass all of the rows of just those markets.
- Where most markets have one thinned row, the margin of a count can be several times too wide. So set `Guaranteed` above 1.
- A table that's nearly all dear trips says little about the others. Its estimates are right on average but can be far off, and most of its lines are rough.

Sampling has limits too.
- With several markets, chances are only roughly in proportion to fare. While a market is gaining places, its newest trips have a better chance and a lower weight, so always estimate with the weights.
- Once a trip has been dropped, a repeat of it may be counted again. That can happen to a repeated push, to part of an earlier merge, and to a merge that's repeated in a later period. So feed each trip once, to one worker, and retry a merge whole.
- Rows don't carry their worker's settings, and a merge notices a mismatch only by `ErrTooFewRows`. A smaller size can leave fewer rows, and that or a different guarantee can lose very large fares. A higher amount or none can lose dear trips or raise their weights, and a lower one leaves fewer places for other trips. A market that lost only free trips in a worker can end short of its guarantee.
- Tens of thousands of busy samplers at once can pass Go's limit on threads, which ends the process.
- The job ignores a stray argument, and every option after it.

## Speed and memory
A push takes about 0.3 µs, with 10,000 rows and 300 markets. It slows gradually as one market holds more different weights, so a million trips whose fares all differ take 1 to 3 s to push or to merge. Estimating from a million rows takes about 2 s and 700 MB.

Between calls, a sampler holds at most 300 KB, plus 500 bytes for each place, 1,000 for each market and 100 for each merge in the period. During a merge it also holds all of that merge's rows.

## What's proved, and what's only tested
Stet's compiler proves claims for every input, and assumes only the claims of Stet's own libraries. It also proves that every call of the Stet library ends, and that none panics unless memory runs out.

These are proved of one sampler, for every seed and any series of calls. They cover the trips and rows that it's given, and the claims are in [trip_sampler.stet](trip_sampler.stet).
- Every table keeps the five rules under [Sampling](#sampling), and between calls the sample never exceeds its size.
- A market that ends short of its guarantee has every trip and row that it was given, and none of them is thinned.
- A merged row with a very large fare is kept unchanged. So is one whose weight is that large, unless `KeepFrom` is set to an amount that isn't.
- Dear trips and rows are kept with the weights that they came with if they fit, and a sampler reports an overflow just if they don't. No call changes the amount.
- Names aside, a push or a merge is refused in just the cases above, for a true reason, and then nothing changes. A merge names the first faulty row.
- A merge that includes every id of an earlier one is refused, if that one had rows and was accepted in this period. An id is only called a duplicate if it was accepted in this period, or came earlier in the same merge.
- An empty sampler with the same settings never refuses a closed period's rows.

Each market is sampled by the VarOpt method. To drop a trip, that method finds a *threshold*, which is the weight at which the trips' chances of staying, each `min(1, weight / threshold)`, add up to one less than their number. These are proved of each single step, and the claims are in [sampling/](sampling).
- A market's threshold is that weight, or 0 if it has a row that weighs nothing.
- The market that gives up a place has the lowest threshold, rounded down to a cent, of those that are above their guarantee and have a sampled trip that can go.
- Trips above the threshold are left alone. Any other sampled trip stays in exactly `weight / threshold` of the possible draws, and then weighs the threshold.
- No paid trip is dropped while a market above its guarantee has a row that weighs nothing.
- A dear trip is only given up to sampling when no sampled trip can go. It's the cheapest that's still kept outright, in any market above its guarantee.
- When weights are rounded to whole cents, each trip gets its exact weight on average over the possible draws.

No proof says that the draws are even and independent, or puts the steps' chances together over a whole period.

These are proved of an estimate's arithmetic, and the claims are in [estimates.stet](estimates.stet). None says that an estimate is near the truth.
- The groups' estimates add up exactly to the whole table's, which depends on neither the grouping nor the rows' order.
- Each estimate is less than 1 from the exact sum of its rows' shares. The whole table's is the nearest whole number, once each share is rounded down to a multiple of 1/2^64. With fares as values, each estimate is exactly its rows' weights added up.
- Each group has one line, in order, and each line has the right numbers of paid and free rows.
- Lines are rough, and have margins of 0, as [Settled and rough lines](#settled-and-rough-lines) says. If a line has a margin above 0 and isn't rough, none of its thinned rows has more than a thirtieth of its weight.
- A row is refused just when one has a faulty fare, weight or id, and the first such row is named with a true reason.

These are only tested.
- Each trip's weight is right on average over a whole period, also after merges and with amounts. With one market and no merge, chances are in proportion to fare.
- Spare places follow the fares, free trips end up only in guaranteed places if a paid one was dropped, and a merged row never ends up lighter than it came.
- When workers with the same settings are merged, the rules hold for all of their trips together. With any settings, a market that ends short of its guarantee has lost no paid trip.
- Markets are listed in order, a seed keeps giving the same tables, and periods don't repeat their draws.
- Margins follow the formula, and cover the truth about as often as they should on the feeds that were tried.
- The groups with the largest fractions are rounded up, the rows' order changes no group's estimate and no margin, and numbers that don't fit are refused.
- The bound on memory holds, and feeds of different fares stay quick.
- The Go code works, including its checks of names and goroutines that share a sampler.

To check all of this, run `stet prove` and `stet test --scripts`. [slow/at_scale.sh](slow/at_scale.sh) runs the long tests with more seeds and trips.
