# Notes

## Open questions
- **Can the feed deliver a trip twice?** Each trip has an id, and a repeat is refused while the first copy is in the sample. A sampler of fixed size can't remember the trips that it has dropped, so a later repeat counts as a new trip and adds to its market's total. Most trips are dropped at once, so in a million trips with 1,000 rows, 99% of immediate repeats get through. So can a second merge of a small worker's rows. If the feed repeats trips, remove the repeats before the sampler. The alternative is to remember ids, all of them or a recent window, which takes more memory.
- **How many places is a market guaranteed?** The caller chooses one number for all markets. A market that arrives when `size / guaranteed` others are present is refused, since taking it could break a promise to one of them. That's so even if the table is nearly empty, as when 50 stray names with a trip each shut out a real market at 1,000 and 20. The alternative is to lower everyone's guarantee as markets come.
- **How large is a very large fare?** The spec gives no amount, so it depends on the period: any fare above `period's total / (size - markets * guaranteed + 1)`, or above `its market's total / guaranteed`. A fixed amount couldn't be promised, since more such trips might come than there are places. The limits rise steeply as guarantees use up the table: with 1,000 rows and 20 guaranteed, a $10,000 fare in a $2 million market is always kept among 6 markets, and about one time in eight among 50. The alternative is to set some places aside for large fares.
- **Must equal fares in one market have equal chances?** With several markets they don't quite. A market that gains a place can't bring back a trip that it dropped, so the place goes to a new one. Of 20,000 equal fares in 50 markets with 1,000 rows, a typical one has a 5% chance, and a few of the last are sure to be kept. The weights make up for it. Equal chances would need a second pass over the feed, or totals that aren't exact.
- **Should a merge refuse rows that were drawn with other settings?** Rows don't carry their settings, so it can't tell. A worker that guarantees 1 place can leave a small market with 1 row in a merged sample that guarantees 20. The alternative is for a closed period to return its settings with its rows, and for a merge to check them.
- **Are there refunds?** A negative fare is refused, since no chance can be in proportion to it.

## Rules that must always hold
1. The sample never has more trips than its size.
2. No trip appears twice in a sample.
3. Each market's adjusted weights add up to its true fare total, to the cent.
4. A market never loses its guaranteed places to a busier one.
5. Trips are chosen in proportion to fare, so an estimate from the weights is right on average.
6. A very large fare is kept outright, with its own fare as its weight.
7. A trip or a merge that's refused changes nothing.
8. Each row is a trip that was accepted, with its own market and fare, and it weighs at least that fare.

## Other rules
- Market names are compared byte for byte, so "Metro" and "metro" are two markets. An empty name is a market like any other. The Go package refuses a name that isn't UTF-8.
- A free trip is accepted. It goes before any paid trip of any market, unless it fills one of its market's guaranteed places.
- Guaranteed places that a market hasn't filled are lent to the others until it needs them.
- A closed period lists markets in the order that they first came.
- Closing a period doesn't restart the random numbers, so periods don't repeat each other's draws.
- A merge stirs its rows into the random numbers, so a sampler may merge rows that were drawn with its own seed, as a job does when it restarts from saved rows.
