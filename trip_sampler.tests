// With only four, generated trips often share a market.
type Market = metro | city | town | village

fn in_market(rows: [Row], market: Str) -> List<Row> { rows.filter(row => row.market == market) }

// A feed is written as rows that stand only for themselves.
fn trip(id: Int, market: Str, fare: Int) -> Row { Row { id, market, fare, weight: fare } }

fn numbered(trips: [(Market, u16)]) -> List<Row> {
  List.filled_by(trips.size, id => trip(id, trips[id].0.name, trips[id].1))
}

fn Sampler.push_all(edit self, feed: [Row]) {
  for row in feed { @push(row.id, row.market, row.fare) }
}

fn sample_of(feed: [Row], size: Int, guaranteed: Int, seed: u64, keep_from: Int = 0) -> List<Row> {
  var sampler = Sampler(size, guaranteed, seed, keep_from)
  sampler.push_all(feed)
  sampler.close_period()
}

// Checks a sample against the whole feed that it was drawn from.
fn expect_rules(rows: [Row], feed: [Row], size: Int, guaranteed: Int) {
  expect rows.size == min(size, feed.size)
  expect Set.of(rows.map(row => row.id)).size == rows.size
  for row in rows {
    expect feed.has(trip(row.id, row.market, row.fare))
    expect row.weight >= row.fare
  }

  has_every_paid_trip = rows.count(row => row.fare > 0) == feed.count(row => row.fare > 0)
  markets = Set.of(feed.map(row => row.market))
  for market in markets {
    kept = in_market(rows, market)
    offered = in_market(feed, market)
    expect kept.sum(row => row.weight) == offered.sum(row => row.fare)
    expect kept.size >= min(guaranteed, offered.size)

    // Only a guarantee can keep a free trip at a paid one's expense.
    if kept.any(row => row.fare == 0) { expect has_every_paid_trip or kept.size <= guaranteed }

    large_for_market = offered.sum(row => row.fare) / guaranteed
    for row in offered {
      if row.fare > large_for_market { expect kept.has(row) }
    }
  }

  very_large = feed.sum(row => row.fare) / (size - markets.size * guaranteed + 1)
  for row in feed {
    if row.fare > very_large { expect rows.has(row) }
  }
}

// Checks that each trip's weight, or 0 when it isn't drawn, averages out to its fare. Then so does
// the estimate for any set of trips. A trip's id is its position in the feed.
fn expect_unbiased<E>(feed: [Row], draw: fn(u64) -> List<Row> fails E) {
  runs = 4000
  var sums = List.filled(feed.size, 0.0), squares = List.filled(feed.size, 0.0)
  for run in 0..runs {
    for row in draw(u64(run)) {
      sums[row.id] += F64(row.weight)
      squares[row.id] += F64(row.weight).powi(2)
    }
  }

  for row in feed {
    mean = sums[row.id] / F64(runs)
    standard_error = ((squares[row.id] / F64(runs) - mean * mean) / F64(runs)).sqrt()
    expect (mean - F64(row.fare)).abs() <= 4.0 * standard_error
  }
}

// Metro fills a small sample, loses places to the others, and wins some back.
fn shifting_feed() -> List<Row> {
  var feed = List<Row>()
  for fare in [3, 9, 4, 4, 7, 2, 8, 5, 6] { feed.push(trip(feed.size, "metro", fare)) }
  for fare in [20, 31, 12, 25] { feed.push(trip(feed.size, "city", fare)) }
  for fare in [1, 0, 2] { feed.push(trip(feed.size, "village", fare)) }
  for fare in [40, 1, 3, 200, 17, 2, 33] { feed.push(trip(feed.size, "metro", fare)) }
  feed
}

test "settings that can't be honored are refused" {
  expect Sampler(10, each(0, -1), 1) fails :no_guaranteed_place
  expect Sampler(each(2, 0, -1), 3, 1) fails :guarantee_exceeds_size
}

test "any feed keeps the rules" (trips: List<(Market, u16)>, seed: u64) {
  feed = numbered(trips)
  for (size, guaranteed) in [(4, 1), (7, 1), (8, 2), (15, 3)] {
    expect_rules(sample_of(feed, size, guaranteed, seed), feed, size, guaranteed)
  }
}

test "a long feed with late markets and wild fares keeps the rules" {
  var rng = random.new(each(0..5)), feed = List<Row>()
  for id in 0..5000 {
    market = rng.below(1 + rng.below(1 + id / 200))
    feed.push(trip(id, "market {market}", 1_000_000 / (1 + rng.below(5000)) - 200))
  }

  expect_rules(sample_of(feed, 200, 4, 1), feed, 200, 4)
}

test "weights are right on average, as room shifts among markets" {
  feed = shifting_feed()
  expect_unbiased(feed, seed => sample_of(feed, 7, 1, seed))
}

// Markets open one after another, so room keeps shifting. Fares tie, and some are free or large.
fn drawn_feed(seed: Int) -> List<Row> {
  var rng = random.new(seed), feed = List<Row>()
  fares = [0, 2, 3, 3, 5, 8, 13, 20, 90]
  for id in 0..8 + rng.below(12) {
    market = Market.all[rng.below(min(3, 1 + id / 4))]
    feed.push(trip(id, market.name, fares[rng.below(fares.size)]))
  }

  feed
}

test "weights are right on average for many feeds, with or without a merge" {
  set_time_limit(120s)
  feed = drawn_feed(each(0..12))
  (size, guaranteed) = each((3, 1), (5, 1), (7, 2))
  expect_unbiased(feed, seed => sample_of(feed, size, guaranteed, seed))
  expect_unbiased(feed, seed => merged_sample_of(feed, size, guaranteed, seed))
}

test "feeds with free trips and ties keep the rules, with or without a merge" (
  layout: Int,
  seed: u64,
) {
  feed = drawn_feed(layout)
  for (size, guaranteed) in [(4, 1), (6, 1), (7, 2), (10, 1), (13, 2)] {
    expect_rules(sample_of(feed, size, guaranteed, seed), feed, size, guaranteed)
    expect_rules(merged_sample_of(feed, size, guaranteed, seed), feed, size, guaranteed)
  }
}

test "a new market takes its places from a busy one, and never gives them back" {
  feed = List.filled_by(1000, id => {
    if 500 <= id < 505 { trip(id, "village", 1) } else { trip(id, "metro", 90_000) }
  })

  rows = sample_of(feed, 20, 3, 1)
  expect in_market(rows, "village").size == 3
  expect in_market(rows, "metro").size == 17
}

test "spare places follow the fares, and not the number of trips or who came first" {
  metro = List.filled_by(1000, id => trip(id, "metro", 100))
  city = List.filled_by(500, id => trip(1000 + id, "city", 600))
  rows = sample_of(each(metro + city, city + metro), 40, 2, 1)
  expect in_market(rows, "metro").size == 10
  expect in_market(rows, "city").size == 30
}

test "one huge fare wins its market only one place" {
  feed = List.filled_by(2000, id => trip(id, if id % 2 == 0 { "metro" } else { "city" }, 100))
  huge = trip(-1, "city", 1_000_000_000)
  rows = sample_of([huge] + feed, 21, 1, 1)
  expect rows.has(huge)
  expect in_market(rows, "city").size == 11
}

test "a free trip doesn't take a place from another market's paid trip" {
  paid = [trip(0, "airport", 9000)] + List.filled_by(3, id => trip(1 + id, "metro", 1000))
  expect sample_of(paid + [trip(4, "airport", 0)], 4, 1, 1).sorted_by(row => row.id) == paid
}

test "a fare one cent above either limit is kept outright" (seed: u64) {
  // The period's total is 1,001, and 10 places are unpromised, so its limit is 1,001 / 11 = 91.
  large = trip(-1, "metro", 92)
  small = List.filled_by(909, id => trip(id, "metro", 1))
  expect sample_of(each([large] + small, small + [large]), 11, 1, seed).has(large)

  // The village's total is 30 and it's sure of 3 places, so its limit is 10.
  village = List.filled_by(20, id => trip(id, "village", if id == 0 { 11 } else { 1 }))
  metro = List.filled_by(20, id => trip(20 + id, "metro", 90_000))
  expect sample_of(village + metro, 11, 3, seed).has(village[0])
}

test "a refused trip changes nothing" {
  feed = shifting_feed()
  var sampler = Sampler(7, 2, 1)
  sampler.push_all(feed)
  expect sampler.push(100, "metro", -1) fails :negative_fare
  expect sampler.push(19, each("metro", "city"), 200) fails :duplicate_trip
  expect sampler.push(100, "town", 5) fails :too_many_markets
  expect sampler.push(100, "metro", Int.max_value()) fails :total_too_large
  expect sampler.close_period() == sample_of(feed, 7, 2, 1)
}

test "a period's total can reach the largest Int" {
  var feed = List.filled_by(9, id => trip(id, "metro", Int.max_value() / 10 + id))
  feed.push(trip(9, "metro", Int.max_value() - feed.sum(row => row.fare)))
  size = each(1, 3, 9, 10)
  expect_rules(sample_of(feed, size, 1, 1), feed, size, 1)
}

test "closing a period forgets its trips, its markets and its total" {
  var sampler = Sampler(1, 1, 1)
  sampler.push(1, "metro", Int.max_value())
  expect sampler.close_period() == [trip(1, "metro", Int.max_value())]
  expect sampler.close_period().is_empty()

  sampler.push(1, "city", 700)
  expect sampler.close_period() == [trip(1, "city", 700)]
}

test "a period doesn't repeat the draws of the one before" {
  feed = List.filled_by(100, id => trip(id, "metro", 700))
  var sampler = Sampler(10, 1, 1)
  sampler.push_all(feed)
  first = sampler.close_period()
  sampler.push_all(feed)
  expect sampler.close_period() != first
}

test "markets are told apart byte for byte, and listed in the order that they came" {
  names = ["metro", "", "Metro", "metro "]
  feed = List.filled_by(40, id => trip(id, names[id % 4], 100 + id))
  expect sample_of(feed, 4, 1, 1).map(row => row.market[..]) == names
}

test "a trip that has been dropped counts again if it's repeated" {
  var sampler = Sampler(1, 1, 1)
  sampler.push_all([trip(1, "metro", 0), trip(2, "metro", 5), trip(1, "metro", 7)])
  expect sampler.close_period().map(row => row.weight) == [12]
}

// Deals the feed to three workers. The first takes in the others' samples halfway through its own.
fn merged_sample_of(
  feed: [Row],
  size: Int,
  guaranteed: Int,
  seed: u64,
  keep_from: Int = 0,
) -> List<Row> {
  var seeds = random.new(seed), first = Sampler(size, guaranteed, seeds.next(), keep_from)
  own = feed.filter(row => row.id % 3 == 0)
  first.push_all(own[..own.size / 2])
  for worker in 1..3 {
    share = feed.filter(row => row.id % 3 == worker)
    first.merge(sample_of(share, size, guaranteed, seeds.next(), keep_from))
  }

  first.push_all(own[own.size / 2..])
  first.close_period()
}

test "a merged sample keeps the rules for the whole feed" (trips: List<(Market, u16)>, seed: u64) {
  feed = numbered(trips)
  for (size, guaranteed) in [(4, 1), (7, 1), (8, 2)] {
    expect_rules(merged_sample_of(feed, size, guaranteed, seed), feed, size, guaranteed)
  }
}

test "a worker needs the merged sample's guarantee to keep its very large fares" {
  // For 10 rows with 1 guaranteed, each of metro's eight fares is above the period's limit.
  feed =
    List.filled_by(13, id => if id < 8 { trip(id, "metro", 1000) } else { trip(id, "village", 1) })
  (size, guaranteed, metro_rows) = each((10, 1, 8), (12, 1, 8), (10, 5, 5))
  var merged = Sampler(10, 1, 2)
  merged.merge(sample_of(feed, size, guaranteed, 1))
  expect in_market(merged.close_period(), "metro").size == metro_rows
}

test "merged weights are right on average" {
  feed = shifting_feed()
  expect_unbiased(feed, seed => merged_sample_of(feed, 5, 1, seed))
}

test "a merge favors no trip when it has the first worker's seed" {
  feed = List.filled_by(4, id => trip(id, "metro", 1000))
  expect_unbiased(feed, seed => {
    var merged = Sampler(1, 1, 2 * seed)
    merged.merge(sample_of(feed[..2], 1, 1, 2 * seed) + sample_of(feed[2..], 1, 1, 2 * seed + 1))
    merged.close_period()
  })
}

// Cuts the feed into stretches, and pushes each or has another sampler take it, which may do the
// same. That gives workers, merges of merges, and restarts from saved rows. All have the same seed.
fn nested_sample_of(feed: [Row], size: Int, seed: u64, depth: Int, edit shape: Rng) -> List<Row> {
  var sampler = Sampler(size, 1, seed), start = 0
  while start < feed.size {
    end = shape.between(start + 1, feed.size)
    if depth > 0 and shape.chance(0.7) {
      sampler.merge(nested_sample_of(feed[start..end], size, seed, depth - 1, edit shape))
    } else {
      sampler.push_all(feed[start..end])
    }

    start = end
  }

  sampler.close_period()
}

test "weights are right on average however samples are merged, even with one seed for all" {
  set_time_limit(120s)
  layout = each(0..12)
  size = each(3, 5)
  feed = drawn_feed(layout)
  expect_unbiased(feed, seed => {
    var shape = random.new(-1 - layout)
    nested_sample_of(feed, size, seed, 2, edit shape)
  })
}

test "rows that fit are merged as they are" {
  rows = sample_of(shifting_feed(), 7, 1, 1)
  var sampler = Sampler(7, 1, 2)
  sampler.merge([])
  sampler.merge(rows)
  expect sampler.close_period().sorted_by(row => row.id) == rows.sorted_by(row => row.id)
}

test "a merge with one bad row names it, and changes nothing" {
  (bad, reason) = each(
    (trip(3, "metro", -1), Refusal.negative_fare),
    (Row { id: 3, market: "metro", fare: 5, weight: 4 }, Refusal.weight_below_fare),
    (trip(1, "city", 5), Refusal.duplicate_trip),
    (trip(2, "metro", 5), Refusal.duplicate_trip),
    (trip(3, "town", 5), Refusal.too_many_markets),
    (trip(3, "metro", Int.max_value() - 29), Refusal.total_too_large),
  )
  var sampler = Sampler(4, 2, 1)
  sampler.push(1, "metro", 10)
  expect sampler.merge([trip(2, "city", 20), bad]) fails RefusedRow { index: 1, reason: (reason) }
  expect sampler.close_period() == [trip(1, "metro", 10)]
}

test "a merge can use the last market and the last cent" {
  var sampler = Sampler(4, 2, 1)
  sampler.push(1, "metro", 10)
  sampler.merge([trip(2, "city", 20), trip(3, "city", Int.max_value() - 30)])
  expect sampler.close_period().sum(row => row.weight) == Int.max_value()
}

fn weighted(id: Int, market: Str, fare: Int, weight: Int) -> Row {
  Row { id, market, fare, weight }
}

const busy_rows: List<Row> = [
  weighted(1, "metro", 2000, 500_000),
  weighted(2, "metro", 2000, 500_000),
]

const late_rows: List<Row> = [trip(3, "metro", 1000), trip(4, "metro", 1500)]

// The late rows are so light that nearly every seed drops both.
fn after_late_merge(seed: u64) -> Sampler {
  var sampler = Sampler(2, 1, seed)
  sampler.merge(busy_rows)
  sampler.merge(late_rows)
  sampler
}

test "a retried merge is refused, in either order" (seed: u64) {
  var sampler = after_late_merge(seed)
  expect sampler.merge(late_rows) fails RefusedRow { reason: :duplicate_trip, .. }
  expect sampler.merge(late_rows.reversed()) fails RefusedRow { reason: :duplicate_trip, .. }

  rows = sampler.close_period()
  expect rows.size == 2 and rows.sum(row => row.weight) == 1_002_500
}

test "a retried merge is refused among new rows, which can then come alone" (seed: u64) {
  var sampler = after_late_merge(seed)
  fresh = trip(5, "metro", 700)
  expect sampler.merge([fresh] + late_rows) fails RefusedRow {
    index: 1 | 2,
    reason: :duplicate_trip,
  }

  sampler.merge([fresh])
  expect sampler.close_period().sum(row => row.weight) == 1_003_200
}

test "closing a period forgets its merges, and an empty merge can be repeated" (seed: u64) {
  var sampler = after_late_merge(seed)
  _ = sampler.close_period()
  sampler.merge([])
  sampler.merge([])
  sampler.merge(late_rows)
  expect sampler.close_period().sorted_by(row => row.id) == late_rows
}

// Later trips are often heavy enough to push out all of an earlier merge's rows.
fn new_trips(count: Int, first_id: Int, edit rng: Rng) -> List<Row> {
  List.filled_by(count, at => {
    trip(first_id + at, Market.all[rng.below(2)].name, [0, 3, 5, 800, 90_000][rng.below(5)])
  })
}

fn Sampler.try_merge(edit self, rows: [Row]) -> RefusedRow? {
  @merge(rows) catch refused { return refused }
  none
}

type JobStep = push | merge | merge_after_refusal | retry | close

test "however a job retries its merges, each trip counts once" (steps: List<JobStep>, seed: u64) {
  var sampler = Sampler(4, 1, seed), rng = random.new(seed)
  var feed = List<Row>(), merges = List<List<Row>>()
  for step in steps + [:close] {
    // Ids start again in each period, and those of a refused call come again in the next.
    fresh = new_trips(rng.below(4), feed.size, edit rng)
    match step {
      :push => {
        sampler.push_all(fresh)
        feed.extend(fresh)
      }
      :merge | :merge_after_refusal => {
        if step is :merge_after_refusal {
          expect sampler.merge(fresh + [trip(-1, "metro", -1)]) fails RefusedRow { .. }
        }

        sampler.merge(fresh)
        feed.extend(fresh)
        if not fresh.is_empty() { merges.push(fresh) }
      }
      :retry => for earlier in merges {
        var rows = earlier + fresh
        rng.shuffle(edit rows)
        expect sampler.try_merge(rows) is some(refused)
          and refused.reason is :duplicate_trip
          and earlier.has(rows[refused.index])
      }
      :close => {
        expect_rules(sampler.close_period(), feed, 4, 1)
        feed.clear()
        merges.clear()
      }
    }
  }
}

test "a worker with a smaller guarantee can't cost a market its places" (seed: u64) {
  feed = List.filled_by(1182, id => if id < 182 {
    trip(id, "ferry", 5)
  } else {
    trip(id, "metro", 9000)
  })

  var merged = Sampler(100, 20, seed)
  expect merged.merge(sample_of(feed, 100, 1, seed)) fails RefusedRow {
    index: 0,
    reason: :too_few_rows,
  }
}

fn rows_with_one_ferry(weight: Int) -> List<Row> {
  [
    trip(4, "metro", 9000),
    trip(5, "metro", 9000),
    weighted(3, "ferry", 500, weight),
    trip(6, "metro", 9000),
  ]
}

test "a merge is refused if a market that lost trips has too few rows" (seed: u64) {
  var sampler = Sampler(4, 2, seed)
  expect sampler.merge(rows_with_one_ferry(1500)) fails RefusedRow {
    index: 2,
    reason: :too_few_rows,
  }

  expect sampler.close_period().is_empty()
}

test "one row is enough for a guarantee of one, or if its market lost nothing" (seed: u64) {
  for (guaranteed, weight) in [(1, 1500), (2, 500)] {
    rows = rows_with_one_ferry(weight)
    var sampler = Sampler(4, guaranteed, seed)
    sampler.merge(rows)
    expect sampler.close_period().sorted_by(row => row.id) == rows.sorted_by(row => row.id)
  }
}

test "rows that the sampler holds don't make up for a merge's missing ones" (seed: u64) {
  var sampler = Sampler(4, 2, seed)
  sampler.push_all([trip(8, "ferry", 500), trip(9, "ferry", 500)])
  raised = weighted(3, "ferry", 500, 1500)
  expect sampler.merge([raised]) fails RefusedRow { index: 0, reason: :too_few_rows }
  sampler.merge([raised, trip(7, "ferry", 500)])

  rows = sampler.close_period()
  expect rows.size == 4 and rows.sum(row => row.weight) == 3000
}

test "a merge names the first raised row of any market that has too few" {
  rows = [
    trip(1, "ferry", 500),
    weighted(2, "metro", 500, 900),
    weighted(3, "village", 0, 1),
    weighted(4, "ferry", 500, 900),
    trip(5, "metro", 500),
    trip(6, "metro", 500),
  ]
  var sampler = Sampler(9, 3, 1)
  expect sampler.merge(rows) fails RefusedRow { index: 2, reason: :too_few_rows }
}

test "a merge can't notice that a worker lost only free trips" {
  feed = [trip(1, "ferry", 0), trip(2, "ferry", 0), trip(3, "metro", 700)]
  var merged = Sampler(4, 2, 1)
  merged.merge(sample_of(feed, 2, 1, 1))
  expect in_market(merged.close_period(), "ferry").size == 1
}

// Callers rely on a seed to repeat a table, so these ids and weights are recorded.
test "a seed's merged sample stays the same, even after refused merges" {
  feed = shifting_feed()
  first = sample_of(feed[..12], 7, 2, 1)
  var merged = Sampler(7, 2, 3)
  merged.merge(first)
  expect merged.merge(first) fails RefusedRow { reason: :duplicate_trip, .. }
  expect merged.merge([weighted(99, "city", 5, 6)]) fails RefusedRow { reason: :too_few_rows, .. }
  merged.merge(sample_of(feed[12..], 7, 2, 2))
  expect merged.close_period().map(row => (row.id, row.weight))
    == [(19, 200), (22, 72), (16, 72), (10, 44), (11, 44), (15, 2), (13, 1)]
}

test "a later row's fault is given before a market's missing rows" (seed: u64) {
  var sampler = Sampler(4, 2, seed)
  expect sampler.merge([
    weighted(3, "ferry", 500, 1500),
    weighted(4, "metro", -1, 0),
  ]) fails RefusedRow { index: 1, reason: :negative_fare }
}

test "whatever the workers' settings, a market that's short of rows has all of its paid trips" (
  layout: Int,
  seed: u64,
) {
  var rng = random.new(layout), merged = Sampler(12, 4, seed), taken = List<Row>()
  for worker in 0..3 {
    feed = drawn_feed(rng.below(1000)).map(row => Row { ..row, id: 100 * worker + row.id })
    guaranteed = rng.between(1, 5)
    rows = sample_of(feed, 3 * guaranteed + rng.below(4), guaranteed, seed)
    if merged.try_merge(rows) is none { taken.extend(feed) } else { expect guaranteed < 4 }
  }

  rows = merged.close_period()
  for row in taken {
    if row.fare > 0 and in_market(rows, row.market).size < 4 { expect rows.has(row) }
  }
}

type Id = Int where 0 <= it < 12
type Offer = push(Id, Market, u8) | merge(List<(Id, Market, u8, u8)>) | close

// With so few ids, trips are often repeated, before or after their first copy is dropped.
test "any series of calls gives rows that were accepted" (offers: List<Offer>, seed: u64) {
  guaranteed = each(1, 2)
  keep_from = each(0, 1, 128)
  var sampler = Sampler(7, guaranteed, seed, keep_from), accepted = List<Row>()
  for offer in offers + [:close] {
    match offer {
      :push(id, market, fare) => {
        sampler.push(id, market.name, fare) catch _ { continue }
        accepted.push(trip(id, market.name, fare))
      }
      :merge(parts) => {
        rows = parts.map(((id, market, fare, extra)) => Row {
          id,
          market: market.name,
          fare,
          weight: Int(fare) + extra,
        })

        sampler.merge(rows) catch _ { continue }
        accepted.extend(rows)
      }
      :close => {
        overflowed = sampler.dear_trips_overflowed()
        rows = sampler.close_period()
        expect rows.size == min(7, accepted.size)

        // Copies of one trip can't be told apart, so a lost one only shows if it was alone.
        if not overflowed or Set.of(accepted.map(row => row.id)).size == accepted.size {
          expect overflowed == accepted.any(row => 0 < keep_from <= row.fare and not rows.has(row))
        }

        // A merged row keeps at least the weight that it came with, and not just its fare.
        for row in rows {
          expect accepted.any(
            source => source.weight <= row.weight and Row { ..source, weight: row.weight } == row
          )
        }

        var next = Sampler(7, guaranteed, seed, keep_from)
        expect next.merge(rows) succeeds
        accepted.clear()
      }
    }
  }
}

test "a negative amount is refused, after the other settings" {
  expect Sampler(3, 1, 1, keep_from: -1) fails :negative_amount
  expect Sampler(3, 0, 1, keep_from: -1) fails :no_guaranteed_place
  expect Sampler(3, 4, 1, keep_from: -1) fails :guarantee_exceeds_size
}

fn hundred_trips() -> List<Row> { List.filled_by(100, at => trip(1 + at, "metro", 1000)) }

test "a fare at the amount is kept outright, first or last, in every period" (seed: u64) {
  dear = trip(101, "metro", 5000)
  feed = each([dear] + hundred_trips(), hundred_trips() + [dear])
  var sampler = Sampler(3, 1, seed, keep_from: 5000)
  for _ in 0..2 {
    sampler.push_all(feed)
    rows = sampler.close_period()
    expect rows.has(dear)
    expect rows.map(row => row.weight).sorted() == [5000, 50_000, 50_000]
  }
}

test "a fare one cent below the amount is sampled" {
  feed = [trip(101, "metro", 4999)] + hundred_trips()
  var times_kept = 0
  for seed in 0..1000 {
    rows = sample_of(feed, 3, 1, u64(seed), keep_from: 5000)
    expect rows.map(row => row.weight).sorted() == [34_999, 35_000, 35_000]
    times_kept += rows.count(row => row.id == 101)
  }

  expect 100 <= times_kept <= 190
}

test "a merged row's fare decides if it's kept, and not its weight" (seed: u64) {
  dear = weighted(1, "metro", 5000, 6000)

  // Without the amount, a weight of 79,000 would be very large.
  weight = each(40_000, 79_000)
  var sampler = Sampler(2, 1, seed, keep_from: 5000)
  sampler.merge([
    dear,
    weighted(2, "metro", 1000, weight),
    weighted(3, "metro", 1000, 80_000 - weight),
  ])
  rows = sampler.close_period().sorted_by(row => row.id)
  expect rows.size == 2 and rows[0] == dear
  expect rows[1] is Row { id: 2 | 3, fare: 1000, weight: 80_000, .. }
}

test "when dear trips don't all fit, the cheapest are sampled" (seed: u64) {
  var feed =
    List.filled_by(10, id => trip(id, if id % 2 == 0 { "metro" } else { "city" }, 5000 + id))
  var rng = random.new(seed)
  rng.shuffle(edit feed)
  rows = sample_of(feed, 5, 1, seed, keep_from: 5000)
  expect_rules(rows, feed, 5, 1)
  expect rows.filter(row => row.weight == row.fare).map(row => row.id).sorted() == [7, 8, 9]
}

test "dear trips can't take a late market's guaranteed places" (seed: u64) {
  feed =
    List.filled_by(9, id => if id < 6 { trip(id, "metro", 5000) } else { trip(id, "village", 1) })
  rows = sample_of(feed, 6, 2, seed, keep_from: 5000)
  expect_rules(rows, feed, 6, 2)
  expect in_market(rows, "metro").map(row => row.weight).sorted() == [5000, 5000, 5000, 15_000]
}

test "a dear trip is sampled if its market's only place has to carry other fares too" (seed: u64) {
  feed = [trip(1, "metro", 5000), trip(2, "metro", each(0, 1))]
  expect_rules(sample_of(feed, 1, 1, seed, keep_from: 5000), feed, 1, 1)
}

test "a sampler says when its dear trips stop fitting, until the period closes" (seed: u64) {
  var sampler = Sampler(2, 1, seed, keep_from: 5000)
  expect not sampler.dear_trips_overflowed()
  sampler.push_all([trip(1, "metro", 5000), trip(2, "metro", 6000)])
  expect not sampler.dear_trips_overflowed()
  expect sampler.push(3, "metro", -1) fails :negative_fare
  expect not sampler.dear_trips_overflowed()
  sampler.push(3, "metro", 100)
  expect sampler.dear_trips_overflowed()

  rows = sampler.close_period()
  expect rows.has(trip(2, "metro", 6000)) and rows.map(row => row.weight).sorted() == [5100, 6000]
  expect not sampler.dear_trips_overflowed()
}

test "pushed or merged, dear trips only overflow with an amount and too little room" (seed: u64) {
  feed = [trip(1, "metro", 5000), trip(2, "metro", 6000), trip(3, "metro", 100)]
  for (size, keep_from, overflows) in [(2, 5000, true), (3, 5000, false), (2, 0, false)] {
    var pushed = Sampler(size, 1, seed, keep_from), merged = Sampler(size, 1, seed, keep_from)
    pushed.push_all(feed)
    merged.merge(feed)
    expect pushed.dear_trips_overflowed() == overflows
    expect merged.dear_trips_overflowed() == overflows
  }
}

// The size of the smallest table that has all of the dear trips, and keeps the rules.
fn smallest_table(feed: [Row], guaranteed: Int, keep_from: Int) -> Int {
  feed.group_by(row => row.market).values().sum(offered => {
    dear = offered.count(row => row.fare >= keep_from)
    has_other_fares = offered.any(row => 0 < row.fare < keep_from)
    max(min(guaranteed, offered.size), dear + Int(has_other_fares))
  })
}

test "any amount keeps the rules, and every dear trip if they fit" (layout: Int, seed: u64) {
  feed = drawn_feed(layout)
  for keep_from in [1, 3, 8, 20, 90] {
    for guaranteed in 1..=3 {
      needed = smallest_table(feed, guaranteed, keep_from)
      for size in 3 * guaranteed..=max(3 * guaranteed, needed + 1) {
        for rows in [
          sample_of(feed, size, guaranteed, seed, keep_from),
          merged_sample_of(feed, size, guaranteed, seed, keep_from),
        ] {
          expect_rules(rows, feed, size, guaranteed)
          expect feed.all(row => row.fare < keep_from or rows.has(row)) == (size >= needed)
        }
      }
    }
  }
}

test "weights are right on average, whether or not the dear trips fit" {
  set_time_limit(120s)
  feed = drawn_feed(each(0..6))
  (size, guaranteed, keep_from) = each((4, 1, 5), (7, 1, 13), (7, 2, 8))
  expect_unbiased(feed, seed => sample_of(feed, size, guaranteed, seed, keep_from))
  expect_unbiased(feed, seed => merged_sample_of(feed, size, guaranteed, seed, keep_from))
}

test "an amount that no fare reaches changes nothing" (layout: Int, seed: u64) {
  feed = drawn_feed(layout)
  expect merged_sample_of(feed, 5, 1, seed, keep_from: 91) == merged_sample_of(feed, 5, 1, seed)
}
