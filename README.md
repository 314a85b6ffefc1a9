# Weighted Trip Sampler

Keeps a small table that can stand in for an endless stream of trips. Trips are sampled in proportion to fare, very large fares are kept outright, and every market is sure of some places. The library is written in Stet, and Go calls it through cgo.

## Build and run
You need Stet, Go 1.25 or later, and a C compiler.

    stet release trip_sampler.stet --lib c -o go/sampler/lib
    cd go
    go test ./...
    go run ./monthly > sample.csv

That job samples a made-up month of a million trips on four workers, and merges their samples into 1,000 rows (`-h` lists its options). It then compares them with the whole feed:

            market   trips  estimate        margin  rows    true total  sum of weights
          Eastgate  267290    253492         25312   190   $4041427.48     $4041427.48
      Grand Harbor  640476    625731         32621   665  $14478543.29    $14478543.29
      Little Ferry      49        39     5 (rough)    20       $318.39         $318.39
         Millbrook   32174     28004  8283 (rough)    20    $384742.27      $384742.27
       Pine Hollow     199       171    51 (rough)    20      $1546.96        $1546.96
        Sun Valley   59812     60886          9176    85   $1793807.22     $1793807.22
    Fares over $30 came to $8932193.87. The sample estimates $9124594.15, with a margin of $623049.52.

## Use it from Go
Start from [go/sampler/example_test.go](go/sampler/example_test.go). All money is in cents.

| Call | What it does |
|-|-|
| `sampler.New(settings)` | Makes a sampler of `Size` rows, with `Guaranteed` places for each market. So a period has room for `Size / Guaranteed` markets. Give each worker its own `Seed`. `KeepFrom` is an optional [amount to keep fares from](#keeping-every-fare-from-an-amount). |
| `s.Push(trip)` | Offers a trip, which has an `ID`, a `Market` and a `Fare`. |
| `s.ClosePeriod()` | Returns the sampled rows, each with a `Weight`, and starts an empty period. |
| `s.Merge(rows)` | Takes in rows that other samplers returned. Rows are plain data, so workers can be on other machines. |
| `s.DearTripsOverflowed()` | Says whether this period's [dear trips](#keeping-every-fare-from-an-amount) have failed to fit. Asking changes nothing. |
| `s.Free()` | Releases the sampler's memory. |
| `sampler.Estimate(rows)` | Estimates totals from a table, by group, with [margins of error](#estimating-from-the-table). |

A trip is refused if its fare is negative, its id is in the sample now, there's no room for its market, or the period's total would overflow an int64. A merge is refused whole for any such row, or for one that repeats another's id, weighs less than its fare, or has the id of the first row of an earlier merge in this period. If no row has such a fault, it's still refused if a market has too few rows, as below.

### Keeping every fare from an amount
Set `KeepFrom`, or give the job `-keep`, to make every trip with at least that fare *dear*. A dear trip is kept outright, with its own fare as its weight, and a merged one keeps the weight that it came with. Other trips are sampled in the places that are left. The amount lasts from one period to the next. 0 turns it off, and a negative one is refused with `ErrNegativeAmount`.

    go run ./monthly -keep 15000 > sample.csv

**Choose an amount that leaves room.** Each market needs a place for each of its dear trips, and one more if it has other paid trips, to carry their fares. It needs at least its guarantee, which dear trips count toward, or all of its trips if that's fewer.

If those places add up to more than `Size`, the dear trips don't all fit. Nothing is refused, and the size, the totals and the guarantees still hold. The cheapest dear trips, in markets that are above their guarantee, are sampled with the others until the rest fit. The job's summary says when that has happened.

`DearTripsOverflowed` tells a caller, at any time. It's false with no amount, and at the start of each period. It speaks of that sampler alone, and a merge can't tell what a worker dropped. So **ask each worker and the merged sampler, before closing** their periods.

A table that's nearly all dear trips says little about the others, since one row may stand for all of the rest of a market. Its estimates are still right on average, but can be far off. Most of its lines are rough.

### Retrying a merge
It's safe to retry a merge within a period. One that includes every id of an accepted merge is refused with `ErrDuplicateTrip`, in any order and among any other rows, unless it's refused first for another fault. To merge those other rows, leave out all of the earlier merge's rows, and not just the one that's named. The sampler keeps one id for each merge, until the period closes.

Any other repeat of a trip that has been dropped may get through, and is then counted again. That includes a repeated push, part of an earlier merge, and a merge that's repeated in a later period. So feed each trip once, to one worker, and retry a merge whole.

### Workers' settings
Give workers the merged sample's `Guaranteed` and `KeepFrom`, and at least its `Size`, since a merge can't bring back what they dropped.

A row that weighs more than its fare shows that its market has lost trips. If the merge has fewer than `Guaranteed` rows of that market, it's refused with `ErrTooFewRows`, naming the first such row. Rows that the sampler already holds don't count, so merge a market's rows together, and don't cut a table into batches of a fixed length.

If a whole table is refused that way, its worker had a smaller guarantee. You can:
- Sample that worker's trips again, with the right settings.
- Merge the table in one call with other workers' tables that haven't been merged yet, if together they have enough rows of the market.
- Merge all of the tables in a sampler with the worker's guarantee, and promise no more than that.

Don't leave out the named row or lower its weight, since its market's total would be too low.

Rows don't carry their settings, so a merge can't notice these:
- A worker with a smaller size, which can leave fewer rows, and may have dropped very large fares.
- A worker with a higher amount or none, which may have dropped dear trips or raised their weights.
- A worker with a lower amount, which had fewer places left for other trips.
- A worker with a larger guarantee, which had fewer places left for very large fares.
- A market that lost only free trips, which can end with fewer rows than its guarantee.
- A worker with a smaller guarantee, if the merge has enough rows anyway. It may have dropped a fare that's very large for its market.

## Estimating from the table
`sampler.Estimate` needs no sampler, so a saved table will do. Give each row a group and a value: its fare, 1 to count trips, or any other whole number that adds up. This is from `ExampleEstimate` in [example_test.go](go/sampler/example_test.go), which has its six-row table. Run it with `go test ./sampler -v -run ExampleEstimate`.

```go
var rows []sampler.ValuedRow
for _, row := range table {
	rows = append(rows, sampler.ValuedRow{Row: row, Group: row.Market, Value: 1})
}
trips, err := sampler.Estimate(rows)
if err != nil {
	log.Fatal(err)
}
for _, group := range trips.Groups {
	fmt.Println(group.Name, group.Estimate, "±", group.Margin, "rough:", group.Rough)
}
fmt.Println("in all", trips.Whole.Estimate, "±", trips.Whole.Margin, "rough:", trips.Whole.Rough)
// Output:
// ferry 1 ± 0 rough: false
// metro 8 ± 4 rough: true
// in all 9 ± 4 rough: true
```

There's a line for each group, in byte order of name, and one for the whole table. The rows' order doesn't matter.

| Field | What it is |
|-|-|
| `PaidRows`, `FreeRows` | How many rows the line has. Free rows add nothing, so estimates are of paid trips alone. |
| `Estimate` | The sum of the paid rows' shares, each `value * weight / fare`. The whole table's is rounded to the nearest whole number. Groups are rounded down, and then those with the largest fractions go up, until they add up to it. |
| `Margin` | Unless the line is rough, the truth is within this of the estimate in about 95 samples of 100. |
| `Rough` | The margin can't be trusted, even if it's 0. The line isn't settled, and rests on too few rows, as below. |

A row's weight is the fares that it stands for, including its own, and it's *thinned* if that's more than its fare. A line is *settled* in a market if none of that market's rows is thinned, or if at least 10 are and the line has all of its paid rows, with their fares as values. If that's so wherever it has a paid row, the line is settled, and its margin is 0. The whole table's line is also settled if every paid row has its fare as its value.

A line that isn't settled is *rough* if the rows that count weigh less, together, than 30 times the heaviest thinned row. The rows that count are its thinned rows that have a value other than 0, in markets where it isn't settled. If all of its paid rows are in one market, the heaviest is that market's, and otherwise it's the whole table's.

These are the limits.
- **Pass the whole table,** or at least whole markets, with unwanted rows in a group of their own. If you leave some of a market's rows out, what's left looks like all of it, and its margin can be far too small.
- **A table can't show a kind of trip of which it kept none.** So a margin of 0, or a group with no line, doesn't prove that there were none. Their fares are in the other rows' weights.
- **Ten rows can still agree by chance.** A line that happens to have all of a market's rows is settled there, though some of the trips that were dropped don't belong in it.
- **An exact total may be marked rough,** or be given a margin, as a market's own fares are if it has 1 to 9 thinned rows.
- **A region of small markets may be rough because of a large one elsewhere.** To avoid that, pass all of the rows of just those markets.

The call returns a `*RowError` for the first row that has a negative fare, a weight below its fare, a repeated id or a market that isn't UTF-8, with a merge's reasons, or that's free but has weight (`ErrFreeRowHasWeight`), or whose group isn't UTF-8 (`ErrGroupNotUTF8`). If no row is faulty, it returns `ErrTooLarge` when a share, an estimate or a margin wouldn't fit in an int64.

A million rows, in 300 markets and 100,000 groups, take about 2 s and 700 MB.

### The margin's formula
    margin = 1.96 * sqrt(the sum of the markets' V + 2 * the largest S of any market), rounded up

A market in which the line is settled adds nothing. In any other, each thinned row has a noise `a = weight * (weight - fare)`, and a rate `r`, which is `value / fare` if the row is in the line, and otherwise 0. Over all of that market's thinned rows:

    m = Σ a r / Σ a
    V = Σ a (r - m)² / max(1/2, 1 - Σ a² / (Σ a)²)

V follows Deville's estimate of variance for a sample of fixed size. Only differences among rates count, since a market's total is exact, and a trip that was nearly sure to be kept has little noise.

S is what one typical row adds: `(Σ a r)² / (k Σ a)`, over the k thinned rows whose rate isn't 0. It's 0 if that's all of the market's thinned rows, or none. It matters when the error rests on a few rows, as when a line has nearly all of a market.

**A market with just one thinned row** has no other rate to compare with, so its V is `a r²`, as if its total weren't known. For a count of trips that errs wide, and several times too wide if most markets are like that. So set `Guaranteed` above 1, and leave room beside the dear trips.

The margin only knows the rows that were kept. It covers less often if much of a total comes from rare trips with low fares: a count of trips from about 60 rows, with very uneven fares, was covered in about 90 samples of 100. It can cover far less often if some fares are only a few cents, or if values follow fares apart from a few trips. [REVIEWS.md](REVIEWS.md) has examples.

## How it works
Each market is a VarOpt sample, worked in whole numbers ([reservoir.stet](sampling/reservoir.stet)). Fares above a threshold are kept as they are. A smaller one survives with a chance of fare / threshold, and takes the threshold as its weight. When the table is over its size, the market with the lowest threshold gives up a place, unless it's down to its guarantee ([sample.stet](sampling/sample.stet)). While a market is gaining places, its newest trips have a better chance than its older ones had, and their weights are lower to match. A trip near the end of a period may even be sure of its place, so always estimate with the weights. Dear trips are set aside from all of this, unless they don't fit ([market.stet](sampling/market.stet)).

A push from Go takes about 0.3 µs, with 10,000 rows and 300 markets. With 10,000 rows, the job uses 20 MB for a million trips or for 300 million.

A million trips whose fares all differ take 1 to 2 s to push into 500,000 rows, or to merge in one call. They can take about 3 s if the fares are very close together for their size. The time for each trip still grows slowly with the number of different weights that one market holds, which are kept in blocks ([pool_list.stet](sampling/pool_list.stet)).

A sampler frees the room of dropped trips as it goes. The library's heap keeps its small blocks, so after a merge that swells it, the Go package moves the sampler to a new one.

## What's proved, and what's tested
These are proved of one Stet sampler, for every seed and any series of pushes, merges and periods. They cover the trips and rows that it's given. What they add up to across several workers is only tested. The claims are in [trip_sampler.stet](trip_sampler.stet).
- Between calls, the sample never exceeds its size. It's full once that many trips or rows have been accepted.
- No id appears twice in a period's rows.
- Each row is a trip that was pushed or merged in that period, with its own id, market and fare, and it weighs at least that fare.
- Each market's weights add up exactly to the fares that were pushed for it, plus the weights that were merged.
- Each market has its guaranteed number of rows, or as many as it was given if that's fewer.
- A market that ends with fewer rows than its guarantee has every trip and row that it was given, and each weighs just its fare. So no merged row of it stands for a paid trip that a worker dropped.
- A very large fare is always kept, with itself as its weight. That's any fare above `period's total / (Size - markets * Guaranteed + 1)`, or above `its market's total / Guaranteed`.
- A merged row with a very large fare is kept unchanged. So is one whose weight is that large, unless `KeepFrom` is set to an amount that isn't.
- Every dear trip or row is kept with the weight that it came with, [if they all fit](#keeping-every-fare-from-an-amount). No call changes the amount.
- A sampler says that its dear trips have overflowed just if they don't all fit. If it says that they haven't, its table has every one that it accepted, with the weight that it came with.
- A push or a merge is refused in just the cases under [Use it from Go](#use-it-from-go), and then nothing changes. The reason that it gives is true, and a merge names the first row that has a fault. Too few rows is the reason only if there's no other.
- A merge that includes every id of an earlier one is refused, if that one had rows and was accepted in this period. An id is only called a duplicate if it was accepted in this period, or came earlier in the same merge.
- An empty sampler with the same settings never refuses a closed period's rows.
- Every call comes to an end, and none panics unless memory runs out.

These are proved of each single step of the sampling. The claims are in [sampling/](sampling).
- The market that gives up a place has the lowest threshold, rounded down to a cent, of those that are above their guarantee and have a sampled trip that can go.
- A dear trip is only given up to sampling when no sampled trip can go. It's the cheapest that's still kept outright, in any market above its guarantee.
- A market's threshold is set so that just one of its sampled trips goes: their chances of staying, min(1, weight / threshold), add up to one less than their number. It's 0 if the market has a row that weighs nothing.
- No paid trip is dropped while a market above its guarantee has a row that weighs nothing, as a free trip's does.
- Trips above the threshold are left alone. Any other sampled trip survives in exactly weight / threshold of the possible draws, and then weighs the threshold. So a drop leaves each trip's weight the same on average.
- When weights are rounded to whole cents, each trip gets its exact share on average over the possible draws.

The last two count draws, so they're chances only if the generator's draws are even and independent. No proof says that, or that each step gets fresh draws, or puts the steps' chances together over a whole period. All of the proofs assume the claims of Stet's own libraries.

These are proved of Stet's `estimate`, for any table that it answers. They're about its arithmetic. None says that an estimate is near the truth, or that a margin covers it. The claims are in [estimates.stet](estimates.stet).
- The groups' estimates add up exactly to the whole table's, which depends on neither the grouping nor the rows' order.
- Each estimate is less than 1 from the exact sum of its rows' shares. The whole table's is the nearest whole number, once each share is rounded down to a multiple of 1/2^64.
- With fares as values, each estimate is exactly its rows' weights added up.
- Each group has one line, in byte order of name, and each line has the right numbers of paid and free rows.
- A line that's settled, or has no thinned row, has a margin of 0. That doesn't make it exact, since the table may have missed trips that belong in it.
- A line is rough just if it isn't settled, and its [rows that count](#estimating-from-the-table) weigh less than 30 times the heaviest thinned row.
- If a line has a margin above 0 and isn't rough, none of its thinned rows has more than a thirtieth of its weight.

It's also proved that `estimate` refuses a row just when one has a faulty fare, weight or id, and names the first such row with a true reason. It always ends, and doesn't panic unless memory runs out. Its "too large" refusal is only tested.

These are only tested.
- With one market and no merge, chances over a whole period are in proportion to fare. A test follows every way that the draws can go, on 1,024 feeds of five trips. With several markets it's only roughly so, as "How it works" says.
- Each trip's weight is right on average, also after room shifts and after merges, even of samplers that share a seed. Tests average 4,000 seeds on each of 13 small feeds, and on 6 of them with amounts, whether or not the dear trips fit.
- Spare places end up shared among markets as their fares are.
- When workers with the same settings are merged, the guarantees and the limits for very large fares hold for their whole feed, and all of its dear trips are kept if they fit.
- With no amount, a seed gives the table that it gave before there was such a setting. Tests compare a small merged table, and the job's, with recorded ones. They also compare 40 drawn ones that have many different fares, with and without amounts.
- Feeds of different fares take under 5 s, whether they rise, fall or are scattered.
- When workers with any settings are merged, a market that ends short of its guarantee has all of the paid trips from the feeds of those that were accepted.
- A merged row never ends up lighter than it came.
- If a period drops a paid trip, it ends with free trips only in guaranteed places.
- Markets are listed in the order that they came, and a period doesn't repeat the draws of the one before.
- Between calls, a sampler's memory depends only on its size, its markets and the id that it keeps for each merge. On drawn bursts of pushes and merges, it stays under 300 KB, plus 500 bytes for each place, 1,000 for each market and 100 for each merge. During a merge it also holds all of that merge's rows.
- Margins follow the formula, in floating point. On one feed of 4,000 trips in three markets, sampled in four ways with no amount and 1,000 seeds each, five lines' margins cover the truth at least 920 times, and average at most 2.5 times the root-mean-square error. On some other feeds they [fall well short](#the-margins-formula).
- On 120 drawn feeds and settings, with 200 seeds each, the line for fares over $30 seldom misleads. On the 60 with small guarantees and amounts, it looks exact and isn't on at most 10 seeds. On the 60 with a dominant market or an ill-matched worker, it misses the truth without being rough on at most 22.
- The groups that are rounded up are those with the largest fractions, and the rows' order changes no group's estimate and no margin.
- All of the Go code, including goroutines that share a sampler.

`stet test --scripts` runs the tests, and [slow/at_scale.sh](slow/at_scale.sh) runs the long ones with more seeds and trips.

The Go package checks on every call that the names of markets and groups are UTF-8, and that the sampler hasn't been freed. It checks a merge's names first, so it reports a bad name even if an earlier row has another fault. An estimate names the first faulty row, whatever its fault.
