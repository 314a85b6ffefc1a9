# Notes

## Open questions
None.

## Rules that must always hold
README.md explains the terms.

1. The sample never has more trips than its size.
2. No trip appears twice in a sample.
3. Each market's adjusted weights add up to its true fare total, to the cent.
4. A market never loses its guaranteed places to a busier one. If it ends with fewer rows than that, it has lost no paid trip, here or in a worker.
5. Trips that aren't kept outright are chosen in proportion to fare, so an estimate from the weights is right on average.
6. A very large fare is kept outright, with its own fare as its weight.
7. A dear trip is in the period's table, with its own fare as its weight, or if it was merged, with the weight that it came with. The one exception is a period in which no table could have them all and keep rules 1, 3 and 4. Then nothing is refused, the dearest are kept, and the sampler says that its dear trips have overflowed.
8. Each row is a trip that was accepted, with its own market and fare, and it weighs at least that fare.
9. A trip or a merge that's refused changes nothing.
10. Repeating a merge within a period never changes a market's total.
11. An id that comes only once in a period is never called a duplicate.
12. An empty sampler with the same settings never refuses a closed period's rows.
13. Between calls, a sampler's memory depends only on its size, its markets and the one id that it keeps for each merge.
14. However a table's rows are grouped, the groups' estimates add up exactly to the whole table's, which stays the same.
15. An estimate is less than 1 from the exact sum of its paid rows' shares. So with fares as values, it's exactly its rows' weights added up.
16. The order of a table's rows never changes its lines.
17. A line that's settled, or has no thinned row, has a margin of 0. A line is rough just if it isn't settled, and its rows that count weigh less than 30 times the heaviest thinned row. README.md says [which lines are settled, and which rows count](README.md#settled-and-rough-lines).
18. Unless a line is rough, the truth is within its margin in about 95 samples of 100. README.md lists the known [limits](README.md#limits) of this rule.

## Other rules
- The names of markets and groups are compared byte for byte, so "Metro" and "metro" are two markets. An empty name is a name like any other.
- Guaranteed places that a market hasn't filled are lent to the others until it needs them.
- A merged row's weight plays no part in which dear trip is given up to sampling. A merged row whose weight is very large, but whose fare isn't, can lose its place to dear trips.
- A merge stirs its rows into the random numbers, so a sampler may merge rows that were drawn with its own seed, as a job does when it restarts from saved rows.
- A merge accepts a free row that has weight, though an estimate refuses a table that still has it.
- If a trip or a row has several faults, the reason is the first of these that the call checks: its market's name, its group's name, a negative fare, a weight below the fare, a repeated id, too many markets, too large a total, and weight on a free row.
- A repeated merge whose rows have been dropped is recognized at the earlier merge's first id. So it's refused for another reason if the rows before that one would overflow the total, or if that row now has a negative fare or too little weight.
- A group of only free rows has a line, and it's settled.
- If the whole table's sum is halfway between two whole numbers, or groups' fractions tie, the same rows always round the same way.
- A share is too large if its exact value is outside an int64's range, even by a fraction, and even if other shares would cancel it. A table's weights, and the sums on the way to an estimate, may go outside that range.
