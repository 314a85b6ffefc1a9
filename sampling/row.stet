// A row of a table, and the terms in which claims speak of a list of rows.

import ./market { capped, is_dear }

// A sampled trip. `weight` is the fares that it stands for, including its own. Both are in cents.
pub data Row { id: Int, market: Text, fare: Int, weight: Int }

pub spec fn weight_in(rows: [Row], market: Str) -> Int {
  rows.sum(row => if row.market == market { row.weight } else { 0 })
}

pub spec fn count_in(rows: [Row], market: Str) -> Int { rows.count(row => row.market == market) }

pub spec fn has_id(rows: [Row], id: Int) -> Bool {
  any row in rows { row.id == id }
}

// Whether one of the rows is this trip, with the same id, market and fare.
pub spec fn has_trip(rows: [Row], id: Int, market: Str, fare: Int) -> Bool {
  any row in rows { row.id == id and row.market == market and row.fare == fare }
}

pub spec fn dear_in(rows: [Row], market: Str, keep_from: Int) -> Int {
  rows.count(row => row.market == market and is_dear(row.fare, keep_from))
}

// The weight of a market's rows that aren't dear.
pub spec fn other_weight_in(rows: [Row], market: Str, keep_from: Int) -> Int {
  rows.sum(row => {
    if row.market == market and not is_dear(row.fare, keep_from) { row.weight } else { 0 }
  })
}

// The fewest places in which a market can have its guarantee, each of its dear rows as it came, and
// one more row to carry any weight that the others have.
pub spec fn places_needed(rows: [Row], market: Str, guaranteed: Int, keep_from: Int) -> Int {
  max(
    min(guaranteed, count_in(rows, market)),
    dear_in(rows, market, keep_from) + Int(other_weight_in(rows, market, keep_from) > 0),
  )
}

// The size of the smallest table of these markets that has every dear row.
pub spec fn size_needed(rows: [Row], markets: [Text], guaranteed: Int, keep_from: Int) -> Int {
  markets.sum(market => places_needed(rows, market, guaranteed, keep_from))
}

// What a row counts as, toward being very large. That's its weight if there's no amount. Otherwise
// dear rows come first however light they are, so weight only counts up to the amount.
pub spec fn standing(row: Row, keep_from: Int) -> Int {
  max(row.fare, capped(row.weight, keep_from))
}
