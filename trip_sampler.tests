// With only four, generated trips often share a market.
type Market = metro | city | town | village

fn in_market(rows: [Row], market: Str) -> List<Row> { rows.filter(row => row.market == market) }

// A feed is written as rows that stand only for themselves.
fn trip(id: Int, market: Str, fare: Int) -> Row { Row { id, market, fare, weight: fare } }

fn numbered(trips: [(Market, u16)]) -> List<Row> {
  List.filled_by(trips.size, id => trip(id, trips[id].0.name, trips[id].1))
}

fn Sampler.push_all(edit self, feed: [Row]) {
  for row in feed { @push(row.id, row.market, row.fare) }
}

fn sample_of(feed: [Row], size: Int, guaranteed: Int, seed: u64) -> List<Row> {
  var sampler = Sampler(size, guaranteed, seed)
  sampler.push_all(feed)
  sampler.close_period()
}

// Checks a sample against the whole feed that it was drawn from.
fn expect_rules(rows: [Row], feed: [Row], size: Int, guaranteed: Int) {
  expect rows.size == min(size, feed.size)
  expect Set.of(rows.map(row => row.id)).size == rows.size
  for row in rows {
    expect feed.has(trip(row.id, row.market, row.fare))
    expect row.weight >= row.fare
  }

  markets = Set.of(feed.map(row => row.market))
  for market in markets {
    kept = in_market(rows, market)
    offered = in_market(feed, market)
    expect kept.sum(row => row.weight) == offered.sum(row => row.fare)
    expect kept.size >= min(guaranteed, offered.size)

    large_for_market = offered.sum(row => row.fare) / guaranteed
    for row in offered {
      if row.fare > large_for_market { expect kept.has(row) }
    }
  }

  very_large = feed.sum(row => row.fare) / (size - markets.size * guaranteed + 1)
  for row in feed {
    if row.fare > very_large { expect rows.has(row) }
  }
}

// Checks that each trip's weight, or 0 when it isn't drawn, averages out to its fare. Then so does
// the estimate for any set of trips. A trip's id is its position in the feed.
fn expect_unbiased<E>(feed: [Row], draw: fn(u64) -> List<Row> fails E) {
  runs = 4000
  var sums = List.filled(feed.size, 0.0), squares = List.filled(feed.size, 0.0)
  for run in 0..runs {
    for row in draw(u64(run)) {
      sums[row.id] += F64(row.weight)
      squares[row.id] += F64(row.weight).powi(2)
    }
  }

  for row in feed {
    mean = sums[row.id] / F64(runs)
    standard_error = ((squares[row.id] / F64(runs) - mean * mean) / F64(runs)).sqrt()
    expect (mean - F64(row.fare)).abs() <= 4.0 * standard_error
  }
}

// Metro fills a small sample, loses places to the others, and wins some back.
fn shifting_feed() -> List<Row> {
  var feed = List<Row>()
  for fare in [3, 9, 4, 4, 7, 2, 8, 5, 6] { feed.push(trip(feed.size, "metro", fare)) }
  for fare in [20, 31, 12, 25] { feed.push(trip(feed.size, "city", fare)) }
  for fare in [1, 0, 2] { feed.push(trip(feed.size, "village", fare)) }
  for fare in [40, 1, 3, 200, 17, 2, 33] { feed.push(trip(feed.size, "metro", fare)) }
  feed
}

test "settings that can't be honored are refused" {
  expect Sampler(10, each(0, -1), 1) fails :no_guaranteed_place
  expect Sampler(each(2, 0, -1), 3, 1) fails :guarantee_exceeds_size
}

test "any feed keeps the rules" (trips: List<(Market, u16)>, seed: u64) {
  feed = numbered(trips)
  for (size, guaranteed) in [(4, 1), (7, 1), (8, 2), (15, 3)] {
    expect_rules(sample_of(feed, size, guaranteed, seed), feed, size, guaranteed)
  }
}

test "a long feed with late markets and wild fares keeps the rules" {
  var rng = random.new(each(0..5)), feed = List<Row>()
  for id in 0..5000 {
    market = rng.below(1 + rng.below(1 + id / 200))
    feed.push(trip(id, "market {market}", 1_000_000 / (1 + rng.below(5000)) - 200))
  }

  expect_rules(sample_of(feed, 200, 4, 1), feed, 200, 4)
}

test "weights are right on average, as room shifts among markets" {
  feed = shifting_feed()
  expect_unbiased(feed, seed => sample_of(feed, 7, 1, seed))
}

test "a new market takes its places from a busy one, and never gives them back" {
  feed = List.filled_by(1000, id => {
    if 500 <= id < 505 { trip(id, "village", 1) } else { trip(id, "metro", 90_000) }
  })

  rows = sample_of(feed, 20, 3, 1)
  expect in_market(rows, "village").size == 3
  expect in_market(rows, "metro").size == 17
}

test "spare places follow the fares, and not the number of trips or who came first" {
  metro = List.filled_by(1000, id => trip(id, "metro", 100))
  city = List.filled_by(500, id => trip(1000 + id, "city", 600))
  rows = sample_of(each(metro + city, city + metro), 40, 2, 1)
  expect in_market(rows, "metro").size == 10
  expect in_market(rows, "city").size == 30
}

test "one huge fare wins its market only one place" {
  feed = List.filled_by(2000, id => trip(id, if id % 2 == 0 { "metro" } else { "city" }, 100))
  huge = trip(-1, "city", 1_000_000_000)
  rows = sample_of([huge] + feed, 21, 1, 1)
  expect rows.has(huge)
  expect in_market(rows, "city").size == 11
}

test "a fare one cent above either limit is kept outright" (seed: u64) {
  // The period's total is 1,001, and 10 places are unpromised, so its limit is 1,001 / 11 = 91.
  large = trip(-1, "metro", 92)
  small = List.filled_by(909, id => trip(id, "metro", 1))
  expect sample_of(each([large] + small, small + [large]), 11, 1, seed).has(large)

  // The village's total is 30 and it's sure of 3 places, so its limit is 10.
  village = List.filled_by(20, id => trip(id, "village", if id == 0 { 11 } else { 1 }))
  metro = List.filled_by(20, id => trip(20 + id, "metro", 90_000))
  expect sample_of(village + metro, 11, 3, seed).has(village[0])
}

test "a refused trip changes nothing" {
  feed = shifting_feed()
  var sampler = Sampler(7, 2, 1)
  sampler.push_all(feed)
  expect sampler.push(100, "metro", -1) fails :negative_fare
  expect sampler.push(19, each("metro", "city"), 200) fails :duplicate_trip
  expect sampler.push(100, "town", 5) fails :too_many_markets
  expect sampler.push(100, "metro", Int.max_value()) fails :total_too_large
  expect sampler.close_period() == sample_of(feed, 7, 2, 1)
}

test "a period's total can reach the largest Int" {
  var feed = List.filled_by(9, id => trip(id, "metro", Int.max_value() / 10 + id))
  feed.push(trip(9, "metro", Int.max_value() - feed.sum(row => row.fare)))
  size = each(1, 3, 9, 10)
  expect_rules(sample_of(feed, size, 1, 1), feed, size, 1)
}

test "closing a period forgets its trips, its markets and its total" {
  var sampler = Sampler(1, 1, 1)
  sampler.push(1, "metro", Int.max_value())
  expect sampler.close_period() == [trip(1, "metro", Int.max_value())]
  expect sampler.close_period().is_empty()

  sampler.push(1, "city", 700)
  expect sampler.close_period() == [trip(1, "city", 700)]
}

// Deals the feed to three workers. The first takes in the others' samples halfway through its own.
fn merged_sample_of(feed: [Row], size: Int, guaranteed: Int, seed: u64) -> List<Row> {
  var seeds = random.new(seed), first = Sampler(size, guaranteed, seeds.next())
  own = feed.filter(row => row.id % 3 == 0)
  first.push_all(own[..own.size / 2])
  for worker in 1..3 {
    first.merge(sample_of(feed.filter(row => row.id % 3 == worker), size, guaranteed, seeds.next()))
  }

  first.push_all(own[own.size / 2..])
  first.close_period()
}

test "a merged sample keeps the rules for the whole feed" (trips: List<(Market, u16)>, seed: u64) {
  feed = numbered(trips)
  for (size, guaranteed) in [(4, 1), (7, 1), (8, 2)] {
    expect_rules(merged_sample_of(feed, size, guaranteed, seed), feed, size, guaranteed)
  }
}

test "merged weights are right on average" {
  feed = shifting_feed()
  expect_unbiased(feed, seed => merged_sample_of(feed, 5, 1, seed))
}

test "rows that fit are merged as they are" {
  rows = sample_of(shifting_feed(), 7, 1, 1)
  var sampler = Sampler(7, 1, 2)
  sampler.merge([])
  sampler.merge(rows)
  expect sampler.close_period().sorted_by(row => row.id) == rows.sorted_by(row => row.id)
}

test "a merge with one bad row names it, and changes nothing" {
  (bad, reason) = each(
    (trip(3, "metro", -1), Refusal.negative_fare),
    (Row { id: 3, market: "metro", fare: 5, weight: 4 }, Refusal.weight_below_fare),
    (trip(1, "city", 5), Refusal.duplicate_trip),
    (trip(2, "metro", 5), Refusal.duplicate_trip),
    (trip(3, "town", 5), Refusal.too_many_markets),
    (trip(3, "metro", Int.max_value() - 29), Refusal.total_too_large),
  )
  var sampler = Sampler(4, 2, 1)
  sampler.push(1, "metro", 10)
  expect sampler.merge([trip(2, "city", 20), bad]) fails RefusedRow { index: 1, reason: (reason) }
  expect sampler.close_period() == [trip(1, "metro", 10)]
}

test "a merge can use the last market and the last cent" {
  var sampler = Sampler(4, 2, 1)
  sampler.push(1, "metro", 10)
  sampler.merge([trip(2, "city", 20), trip(3, "city", Int.max_value() - 30)])
  expect sampler.close_period().sum(row => row.weight) == Int.max_value()
}
