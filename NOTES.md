# Notes

## Open questions
None.

## Rules that must always hold
1. The sample never has more trips than its size.
2. No trip appears twice in a sample.
3. Each market's adjusted weights add up to its true fare total, to the cent.
4. A market never loses its guaranteed places to a busier one.
5. Trips that aren't kept outright are chosen in proportion to fare, so an estimate from the weights is right on average.
6. A very large fare is kept outright, with its own fare as its weight.
7. A trip or a merge that's refused changes nothing.
8. Each row is a trip that was accepted, with its own market and fare, and it weighs at least that fare.
9. Repeating a merge within a period never changes a market's total.
10. An id that comes only once in a period is never called a duplicate.
11. A market that ends with fewer rows than its guarantee has lost no paid trip, here or in a worker.
12. An empty sampler with the same settings never refuses a closed period's rows.
13. However a table's rows are grouped, the groups' estimates add up exactly to the whole table's, which stays the same.
14. With fares as values, each estimate is exactly its rows' weights added up.
15. An estimate is less than 1 from the exact sum of its paid rows' shares, each `value * weight / fare`.
16. The order of a table's rows never changes its lines.
17. A market that has thinned rows only settles a line if it has at least 10, though the whole table's line is settled whenever every paid row has its fare as its value. A line that's settled, or has no thinned row, has a margin of 0. A line is rough just if it isn't settled, and its thinned rows that have a value other than 0, in markets where it isn't settled, weigh less than 30 times the heaviest thinned row. That's the heaviest in its market if all of its paid rows are in one, and otherwise in the whole table.
18. Unless a line is rough, the truth is within its margin in about 95 samples of 100.
19. A dear trip is in the period's table, with its own fare as its weight, or if it was merged, with the weight that it came with. The one exception is a period in which no table could have them all and keep rules 1, 3 and 4. Then nothing is refused, and the dearest are kept.
20. With no amount, a seed and a series of calls give the table that they gave before there was such a setting.
21. A sampler that says its dear trips fit has kept every one that it accepted, with the weight that it came with.
22. Between calls, a sampler's memory depends only on its size, its markets and the one id that it keeps for each merge.

## Other rules
- The feed delivers each trip once, and removing repeated pushes is the caller's job. A repeat is refused while the first copy is in the sample, but after that it counts as a new trip.
- A repeated merge whose rows have been dropped is recognized at the earlier merge's first id. So it's refused for another reason if the rows before that one would overflow the total, or if that row now has a negative fare or too little weight.
- All markets have one guarantee, and a market that can't be given it is refused, even if the table is nearly empty.
- A very large fare is one above `period's total / (size - markets * guaranteed + 1)`, or above `its market's total / guaranteed`.
- A dear trip takes one of the table's places, and counts toward its market's guarantee.
- When dear trips don't all fit, the one that's given up to sampling has the lowest fare in any market that has more than its guaranteed places. A merged row's weight plays no part in that.
- A merged row whose weight is very large, but whose fare isn't, can lose its place to dear trips.
- Equal fares needn't have equal chances, so long as the weights are right on average.
- Rows carry no settings. A merge is refused if a row weighs more than its fare, and that merge has fewer rows of its market than this sampler guarantees.
- A negative fare is refused.
- A merge accepts a free row that has weight, though an estimate refuses a table that still has it.
- Market names are compared byte for byte, so "Metro" and "metro" are two markets. An empty name is a market like any other. The Go package refuses a name that isn't UTF-8.
- A free trip is accepted. It goes before any paid trip of any market, unless it fills one of its market's guaranteed places.
- Guaranteed places that a market hasn't filled are lent to the others until it needs them.
- A closed period lists markets in the order that they first came.
- Closing a period doesn't restart the random numbers, so periods don't repeat each other's draws.
- A merge stirs its rows into the random numbers, so a sampler may merge rows that were drawn with its own seed, as a job does when it restarts from saved rows.
- If the whole table's sum is halfway between two whole numbers, or groups' fractions tie, the same rows always round the same way.
- A share is too large if its exact value is outside an int64's range, even by a fraction, and even if other shares would cancel it. A sum may go outside that range on the way to an estimate that fits.
- If a row of an estimate has several faults, the reason is the first of these: its market's name, its group's name, a negative fare, a weight below the fare, a repeated id, and weight on a free row.
- Group names are compared byte for byte, and an empty one is a group like any other. A group of only free rows has a line, and it's settled.
- A table's weights needn't add up to an int64 to be estimated from, so long as its shares, estimates and margins fit.
