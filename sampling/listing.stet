// Lists the trips that the markets hold, as the rows of a table.

import random { Rng }
import ./market { Market }
import ./pool { Trip, WeightedTrip }
import ./row { Row, count_in, weight_in }

pub spec fn total_of(markets: Map<Text, Market>, market: Str) -> Int {
  if markets.get(market) is some(held) { held.total } else { 0 }
}

pub spec fn places_of(markets: Map<Text, Market>, market: Str) -> Int {
  if markets.get(market) is some(held) { held.places } else { 0 }
}

// Whether the trip has a place, and the very weight that it came with.
pub spec fn is_kept(markets: Map<Text, Market>, row: Row) -> Bool {
  markets.get(row.market) is some(held) and keeps_row(held, row)
}

spec fn keeps_row(held: Market, row: Row) -> Bool {
  row.fare >= 0
    and row.weight >= 0
    and held.keeps(WeightedTrip { trip: Trip { id: row.id, fare: row.fare }, weight: row.weight })
}

// Whether the row's trip has a place in its market, and the row weighs at least its fare.
spec fn is_held(markets: Map<Text, Market>, row: Row) -> Bool {
  0 <= row.fare <= row.weight
    and markets.get(row.market) is some(held)
    and held.has(Trip { id: row.id, fare: row.fare })
}

pub fn rows_of(markets: Map<Text, Market>, edit rng: Rng) -> List<Row> {
  claim result.size == markets.values().sum(each => each.places)
  claim result.sum(row => row.weight) == markets.values().sum(each => each.total)
  claim every row in result { is_held(markets, row) }
  claim every row: Row {
    if is_kept(markets, row) { result.has(row) }
  }

  claim every id: Int {
    result.count(row => row.id == id) == markets.values().sum(each => each.copies(id))
  }

  claim every market: Text { weight_in(result, market) == total_of(markets, market) }
  claim every market: Text { count_in(result, market) == places_of(markets, market) }

  var rows = List<Row>()
  for at in 0..markets.size {
    invariant rows.size == markets.values()[..at].sum(each => each.places)
    invariant every row: Row {
      if is_before(markets, row.market, at) and is_kept(markets, row) { rows.has(row) }
    }

    invariant every market: Text {
      weight_in(rows, market)
        == if is_before(markets, market, at) { total_of(markets, market) } else { 0 }
    }

    invariant every market: Text {
      count_in(rows, market)
        == if is_before(markets, market, at) { places_of(markets, market) } else { 0 }
    }

    rows.append(market_rows(markets.key_at(at), markets.value_at(at), edit rng))
  }

  rows
}

spec fn is_before(markets: Map<Text, Market>, market: Str, end: Int) -> Bool {
  markets.position(market) is some(at) and at < end
}

fn market_rows(market: Str, held: Market, edit rng: Rng) -> List<Row> {
  claim result.size == held.places and result.sum(row => row.weight) == held.total
  claim every row in result {
    row.market == market
      and 0 <= row.fare <= row.weight
      and held.has(Trip { id: row.id, fare: row.fare })
  }

  claim every row: Row {
    if row.market == market and keeps_row(held, row) { result.has(row) }
  }

  claim every id: Int { result.count(row => row.id == id) == held.copies(id) }
  claim every name: Text {
    weight_in(result, name) == if name == market { held.total } else { 0 }
  }

  claim every name: Text {
    count_in(result, name) == if name == market { held.places } else { 0 }
  }

  held.share_out(edit rng).map(kept => {
    Row { id: kept.trip.id, market, fare: kept.trip.fare, weight: kept.weight }
  })
}
