// Feeds, ways to sample them, and checks of a table, which the other files here share.

import random
import /sampling/row { Row }
import /trip_sampler { RefusedRow, Sampler }

// With only four, generated trips often share a market.
pub type Market = metro | city | town | village

pub fn in_market(rows: [Row], market: Str) -> List<Row> { rows.filter(row => row.market == market) }

// A feed is written as rows that stand only for themselves.
pub fn trip(id: Int, market: Str, fare: Int) -> Row { Row { id, market, fare, weight: fare } }

pub fn weighted(id: Int, market: Str, fare: Int, weight: Int) -> Row {
  Row { id, market, fare, weight }
}

pub fn numbered(trips: [(Market, u16)]) -> List<Row> {
  List.filled_by(trips.size, id => trip(id, trips[id].0.name, trips[id].1))
}

// Metro fills a small sample, loses places to the others, and wins some back.
pub fn shifting_feed() -> List<Row> {
  var feed = List<Row>()
  for fare in [3, 9, 4, 4, 7, 2, 8, 5, 6] { feed.push(trip(feed.size, "metro", fare)) }
  for fare in [20, 31, 12, 25] { feed.push(trip(feed.size, "city", fare)) }
  for fare in [1, 0, 2] { feed.push(trip(feed.size, "village", fare)) }
  for fare in [40, 1, 3, 200, 17, 2, 33] { feed.push(trip(feed.size, "metro", fare)) }
  feed
}

// Markets open one after another, so room keeps shifting. Fares tie, and some are free or large.
pub fn drawn_feed(seed: Int) -> List<Row> {
  var rng = random.new(seed), feed = List<Row>()
  fares = [0, 2, 3, 3, 5, 8, 13, 20, 90]
  for id in 0..8 + rng.below(12) {
    market = Market.all[rng.below(min(3, 1 + id / 4))]
    feed.push(trip(id, market.name, fares[rng.below(fares.size)]))
  }

  feed
}

pub fn push_all(edit sampler: Sampler, feed: [Row]) {
  for row in feed { sampler.push(row.id, row.market, row.fare) }
}

pub fn try_merge(edit sampler: Sampler, rows: [Row]) -> RefusedRow? {
  sampler.merge(rows) catch refused { return refused }
  none
}

pub fn sample_of(
  feed: [Row],
  size: Int,
  guaranteed: Int,
  seed: u64,
  keep_from: Int = 0,
) -> List<Row> {
  var sampler = Sampler(size, guaranteed, seed, keep_from)
  push_all(edit sampler, feed)
  sampler.close_period()
}

// Deals the feed to three workers. The first takes in the others' samples halfway through its own.
pub fn merged_sample_of(
  feed: [Row],
  size: Int,
  guaranteed: Int,
  seed: u64,
  keep_from: Int = 0,
) -> List<Row> {
  var seeds = random.new(seed), first = Sampler(size, guaranteed, seeds.next(), keep_from)
  own = feed.filter(row => row.id % 3 == 0)
  push_all(edit first, own[..own.size / 2])
  for worker in 1..3 {
    share = feed.filter(row => row.id % 3 == worker)
    first.merge(sample_of(share, size, guaranteed, seeds.next(), keep_from))
  }

  push_all(edit first, own[own.size / 2..])
  first.close_period()
}

// Checks a sample against the whole feed that it was drawn from.
pub fn expect_rules(rows: [Row], feed: [Row], size: Int, guaranteed: Int) {
  expect rows.size == min(size, feed.size)
  expect Set.of(rows.map(row => row.id)).size == rows.size
  for row in rows {
    expect feed.has(trip(row.id, row.market, row.fare))
    expect row.weight >= row.fare
  }

  has_every_paid_trip = rows.count(row => row.fare > 0) == feed.count(row => row.fare > 0)
  markets = Set.of(feed.map(row => row.market))
  for market in markets {
    kept = in_market(rows, market)
    offered = in_market(feed, market)
    expect kept.sum(row => row.weight) == offered.sum(row => row.fare)
    expect kept.size >= min(guaranteed, offered.size)

    // Only a guarantee can keep a free trip at a paid one's expense.
    if kept.any(row => row.fare == 0) { expect has_every_paid_trip or kept.size <= guaranteed }

    large_for_market = offered.sum(row => row.fare) / guaranteed
    for row in offered {
      if row.fare > large_for_market { expect kept.has(row) }
    }
  }

  very_large = feed.sum(row => row.fare) / (size - markets.size * guaranteed + 1)
  for row in feed {
    if row.fare > very_large { expect rows.has(row) }
  }
}
