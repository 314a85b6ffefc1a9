# Reviews

## 2027-01-09, at 05cc233
The tables themselves held up. The bugs are in margins that look trustworthy and aren't, and in one statement about memory.

### What I tried
All of it went through the Go package or the built job.
- 200,000 drawn feeds through trees of shuffled and retried merges, with ties, free trips, fares up to 2^57, odd market names, and amounts that do and don't fit. The size, the totals, the guarantees, very large fares and dear trips were right every time.
- 200,000 drawn tables against exact fractions, each in two orders. No estimate was wrong, and no table with small shares was called too large. Both of these runs had Go's strict pointer checks on.
- Speed and memory, with flat, rising, falling and free fares, patterned ids, 100,000 markets, million-row tables and merges, 3,000 periods and 50,000 samplers at once. Each took about 2 s or less, apart from the last gap below.
- Margins, over 300 to 1,000 seeds for each of about 50 feeds and settings. On the job's own feed and size, with no amount or `-keep 12000`, lines that weren't rough covered the truth 92 to 98 times in 100.

### Bugs
In these, one sampler is given the trips in order of id, and `f(id)` is `500 + id * 7919 % 4001`. The whole table goes to `Estimate`, with fares as values unless it says otherwise. Counts are over seeds 1 to 1,000.

For the first three, the right answer is a line that's rough, or whose margin covers the truth about 950 times (rule 18 in NOTES.md).

**1. Where markets have one thinned row, a share of fares gets a margin that's far too small, or 0, and isn't rough.** README.md said that such margins err wide.
- Ids 0 to 9,999 have fare `f(id)` and market `id % 100`. `Size` is 100 and `Guaranteed` is 1, with no amount. Fares over 3,000 truly come to 14,097,564. Seed 1 gives 15,537,480 ± 0, not rough. Every seed gives a margin of 0 and not rough, and none is right. Rule 17 calls this line settled, so here it clashes with rule 18.
- The job shows the same. `-size 6 -guaranteed 1` prints "Fares over $30 came to $8932193.87. The sample estimates $16272350.51, with a margin of $0.00", with no warning.
- It also happens to lines that aren't settled. Ids 0 to 19,999 have fare `f(id)`, and market metro if `id % 4` is 0, or else `id / 4 % 300`. `Size` is 400 and `Guaranteed` is 1. Fares over 3,000 are never rough, and are covered 705 times.
- An amount brings it about with `Guaranteed` at 20. The job's `-keep 1` estimates $20698520.26 with a margin of $0.00, for the same $8932193.87. README.md warned of this case alone.

**2. Rows from small markets keep a line from being rough, when nearly all of its error is in a large market with few rows.**
- Ids 0 to 99,999 have fare `f(id)`, and market `id / 10 % 49` if `id % 10` is 0, or else metro. `Size` is 1,000 and `Guaranteed` is 20, as in the job, so metro has nine tenths of the trips and 20 rows.
- The fares of ids below 5,000 truly come to 12,513,261. Seed 1 gives **1,352,906 ± 342,840, not rough**, from 53 rows. The line is never rough, and is covered 630 times. README.md's limit on a kind of trip that the table "kept none" of doesn't warn a reader who has 53 of them.
- The whole table's count of trips, with every value 1, is never rough and is covered 859 times.
- With a `Size` of 1,100, both are covered about 950 times.

**3. A margin is slightly too small when just one trip was dropped.** Ids 0 to 1,000 are in one market, each with a fare of 2,500. `Size` is 1,000 and `Guaranteed` is 20. The fares of ids that are multiples of 5 truly come to 502,500. Seed 1 gives 500,500 ± 1,975. The line is never rough, and is covered 809 times. The misses are tiny.

**4. A merge leaves memory behind in proportion to its rows.** README.md listed the opposite as tested, so a sampler of 10 rows should stay small. With `Size` 10 and `Guaranteed` 1, merge the rows (id, metro, 900, 900) in one call. The sampler then holds 57 KB after 1,000 rows, 42 MB after a million and 168 MB after four million. It still does after 100,000 more pushes, and only lets go when the period closes. README.md now says just what the test shows.

### Known gaps, for the owner to decide
README.md or NOTES.md names each of these. The library gives no error or sign for any of them. The third to fifth use ids 0 to 99,999 in one market, with fare `f(id)`, or 100,000 for multiples of 2,500, sampled into 1,000 rows with seed 1.
- **Dear trips that don't fit are dropped or reweighted,** though the ticket says that all are kept. With `Size` 2, `Guaranteed` 1 and an amount of 5,000, fares of 5,000, 6,000 and 100 leave the first weighing 5,100. The job's `-keep 11500` keeps 930 of 968, and its estimate of fares over $30 is 64% too high, though it does warn. Should the library tell its caller?
- **A kind of trip that a large market kept none of** makes a line look exact, if small markets have that kind too. With two small markets of fares under $5, and 1% of a large one's, that line's fares came out as 34,677 ± 0 and not rough, for a true 124,677. It was wrong in that way for 536 seeds of 1,000. Should a settled line be rough if a thinned market has no row in it?
- **A worker that wasn't given the amount** is merged without complaint. The table had 15 of the 40 dear trips, weighing about 254,000 each. Should rows carry their settings?
- **A replay counts twice.** When the first 10,000 trips were pushed again, only 103 were refused, and the total was 9.8% too high. So does part of an earlier merge: repeating 40 of its rows, in a sampler of 20, added 4%.
- **A table that's filtered before `Estimate`** looks exact. Passing only the fares over $30 gave a margin of 0 and not rough, where the whole table gives 7,762,061.
- **Many different fares in one market are slow.** Two million pushes into a million rows took 139 s with fares spread around 2,000,000, while five million with fares around 2,000 took 2 s. Merging a million such rows into 10,000 took 97 s. That could matter for a currency with a very small unit.

## 2027-01-09, second review, at f62cfd4
The code hasn't changed since the review above, so its bugs still stand. This one looked elsewhere. No table had a wrong total, and none was biased.

### What I tried
All of it went through the Go package or the built job.
- Bias: 400 drawn feeds with 10,000 seeds each, through pushes before and after a nested merge, with one seed for all of the samplers, free trips, and amounts that do and don't fit. Of 4,298 trips whose weights varied, none averaged more than 3.8 standard errors from its fare.
- Margins on feeds that are sorted by market or by fare, on 4 and 16 workers with consecutive seeds, and after 100 restarts from saved rows. Each line covered the truth at least 92 times in 100.
- Running out of memory, at up to 150 points in each of the five calls. Each failure gave `ErrLost`, a lost sampler stayed lost, and another sampler was unharmed.
- 32 goroutines pushing to, merging into and closing one sampler. The periods added up to the cent.
- Leaks, over 300,000 each of refused calls, estimates and periods. There were none.
- Million-row merges whose rows share their markets' strings, which took 2.3 s at most.
- The job with no trips, more workers than trips, and the largest size, guarantee and seed. A stray argument, as in `monthly 5000 -size 200`, is ignored without a word, and so is every option after it.

### Bugs
`f(id)` is as above. Unless it says otherwise, ids 0 to 99,999 are pushed in order, in one market with fare `f(id)`, and `Size` is 1,000 and `Guaranteed` is 20. Counts are over seeds 1 to 1,000.

For the first two, the right answer is a line that's rough, or whose margin covers the truth about 950 times (rule 18 in NOTES.md).

**1. An amount can make a small market's estimate look exact when it's 43% too high, even with plenty of room.** This is a relative of bug 1 above, but it follows README.md's advice for avoiding that: `Guaranteed` is 20, and dear trips take just 20 of the 1,000 places.
- Ids that are multiples of 500 are in the market airport, and the rest are in metro. Multiples of 5,000 have a fare of 10,000, and `KeepFrom` is 10,000.
- Airport's fares over 3,000 truly come to 453,965. Seed 1 gives **648,793 ± 0, not rough**, from 22 rows. 320 seeds give a margin of 0 that isn't rough, and none of those is right. The other 680 are rough. Rule 17 calls those 320 lines settled, so it clashes with rule 18 here too.
- With no amount the line is always rough, and seed 1 gives 454,155 ± 150,493. That table has 16 of airport's 180 other trips, and the one with the amount has 2.

**2. A margin is too small when values follow fares, apart from a few trips.** Ask for the whole table's fares after refunds: the value is `fare / 2` if the id is a multiple of 300, or else the fare.
- The truth is 249,603,261. Seed 6 gives 249,897,939 ± 244,339. The line is never rough, and is covered 844 times.
- README.md's limit on a kind of trip that the table "kept none" of explains only 39 of the 156 misses. In 115 the table had one refunded trip, and every such table missed.
- With a value of 0 for the same trips, it's covered 960 times. With the fare plus 15,000, it's covered 841 times.

**3. When workers are split by market, the merged sampler's memory grows with every merge.** README.md says that it holds what its largest merge needed, which here is about 1 MB.
- `Size` is 10,000 and `Guaranteed` is 20. Each of 500 workers has a market of its own and 20,000 trips, and its table of 10,000 rows is merged in a call of its own.
- The sampler holds 0.9 MB after one merge, 14 MB after 50 and **132 MB after 500**, until the period closes. After 500 merges of 10,000 rows in one market, it holds 1.4 MB. Bug 4 above needed one huge merge, and this doesn't.

**4. Very many busy samplers kill the whole Go process.** They should take turns, as other goroutines do. Start 50,000 goroutines that each make a sampler (`Size` 100, `Guaranteed` 1) and push 100,000 trips. On four cores, after about 100 s, the process died with "program exceeds 10000-thread limit", which loses every sample and can't be caught. With 1,000 goroutines it used about 530 threads, and with 5,000 about 2,600. With 25,000 it reached 8,535 and finished. The job got through its sampling with `-workers 20000`.

### Known gaps, for the owner to decide
README.md names each of these, and the review above didn't try them. The library gives no error or sign for any of them. Where there are workers, they take the ids by turns.
- **A worker with a lower amount can spoil the margins,** though README.md says only that it "had fewer places left for other trips". Give the second of two workers a `KeepFrom` of 4,400, so that its dear trips don't fit, and give the first and the merged sampler none. With seeds 1001, 2001 and 1, one row carries 48% of all fares, and fares over 3,000 come out as **71,017,342 ± 8,289,467, for a true 140,643,750**. The line is never rough, and **no seed of 1,000 covers the truth**. Should one heavy row make its market's lines rough, or should such a merge be refused?
- **So can a worker with a smaller size.** If that second worker has no amount and a `Size` of 20, the fares of ids below 5,000 are never rough, and are covered 644 times. With a `Size` of 100, they're covered 935 times.
- **Very cheap trips spoil a count of trips** far more than README.md's "about 90 samples of 100" suggests. If every tenth trip has a promotional fare of 1 cent, seed 1 counts 91,975 ± 3,702 for a true 100,000. The line is never rough, and is covered 39 times. At 10 cents it's covered 358 times, and at 50 cents 885 times. Should README.md tell callers to count trips from the feed?
- **Workers that share a seed get margins that are too small,** and they do share one if `Seed` is left out. With four workers and the merged sampler all on one seed, the fares of ids below 50,000 are never rough, and are covered 853 times. README.md says to give each its own, but not why.
