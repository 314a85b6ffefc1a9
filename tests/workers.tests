// What a merge keeps of its workers' tables, and what it does if their settings differ.

import random
import /sampling/row { Row }
import /trip_sampler { RefusedRow, Sampler }
import ./helpers {
  drawn_feed, in_market, push_all, sample_of, shifting_feed, trip, try_merge, weighted,
}

fn rows_with_one_ferry(weight: Int) -> List<Row> {
  [
    trip(4, "metro", 9000),
    trip(5, "metro", 9000),
    weighted(3, "ferry", 500, weight),
    trip(6, "metro", 9000),
  ]
}

test "rows that fit are merged as they are" {
  rows = sample_of(shifting_feed(), 7, 1, 1)
  var sampler = Sampler(7, 1, 2)
  sampler.merge([])
  sampler.merge(rows)
  expect sampler.close_period().sorted_by(row => row.id) == rows.sorted_by(row => row.id)
}

test "a worker needs the merged sample's guarantee to keep its very large fares" {
  // For 10 rows with 1 guaranteed, each of metro's eight fares is above the period's limit.
  feed =
    List.filled_by(13, id => if id < 8 { trip(id, "metro", 1000) } else { trip(id, "village", 1) })
  (size, guaranteed, metro_rows) = each((10, 1, 8), (12, 1, 8), (10, 5, 5))
  var merged = Sampler(10, 1, 2)
  merged.merge(sample_of(feed, size, guaranteed, 1))
  expect in_market(merged.close_period(), "metro").size == metro_rows
}

test "a worker with a smaller guarantee can't cost a market its places" (seed: u64) {
  feed = List.filled_by(1182, id => if id < 182 {
    trip(id, "ferry", 5)
  } else {
    trip(id, "metro", 9000)
  })

  var merged = Sampler(100, 20, seed)
  expect merged.merge(sample_of(feed, 100, 1, seed)) fails RefusedRow {
    index: 0,
    reason: :too_few_rows,
  }
}

test "a merge is refused if a market that lost trips has too few rows" (seed: u64) {
  var sampler = Sampler(4, 2, seed)
  expect sampler.merge(rows_with_one_ferry(1500)) fails RefusedRow {
    index: 2,
    reason: :too_few_rows,
  }

  expect sampler.close_period().is_empty()
}

test "one row is enough for a guarantee of one, or if its market lost nothing" (seed: u64) {
  for (guaranteed, weight) in [(1, 1500), (2, 500)] {
    rows = rows_with_one_ferry(weight)
    var sampler = Sampler(4, guaranteed, seed)
    sampler.merge(rows)
    expect sampler.close_period().sorted_by(row => row.id) == rows.sorted_by(row => row.id)
  }
}

test "rows that the sampler holds don't make up for a merge's missing ones" (seed: u64) {
  var sampler = Sampler(4, 2, seed)
  push_all(edit sampler, [trip(8, "ferry", 500), trip(9, "ferry", 500)])
  raised = weighted(3, "ferry", 500, 1500)
  expect sampler.merge([raised]) fails RefusedRow { index: 0, reason: :too_few_rows }
  sampler.merge([raised, trip(7, "ferry", 500)])

  rows = sampler.close_period()
  expect rows.size == 4 and rows.sum(row => row.weight) == 3000
}

test "a merge names the first raised row of any market that has too few" {
  rows = [
    trip(1, "ferry", 500),
    weighted(2, "metro", 500, 900),
    weighted(3, "village", 0, 1),
    weighted(4, "ferry", 500, 900),
    trip(5, "metro", 500),
    trip(6, "metro", 500),
  ]
  var sampler = Sampler(9, 3, 1)
  expect sampler.merge(rows) fails RefusedRow { index: 2, reason: :too_few_rows }
}

test "a merge can't notice that a worker lost only free trips" {
  feed = [trip(1, "ferry", 0), trip(2, "ferry", 0), trip(3, "metro", 700)]
  var merged = Sampler(4, 2, 1)
  merged.merge(sample_of(feed, 2, 1, 1))
  expect in_market(merged.close_period(), "ferry").size == 1
}

test "whatever the workers' settings, a market that's short of rows has all of its paid trips" (
  layout: Int,
  seed: u64,
) {
  var rng = random.new(layout), merged = Sampler(12, 4, seed), taken = List<Row>()
  for worker in 0..3 {
    feed = drawn_feed(rng.below(1000)).map(row => Row { ..row, id: 100 * worker + row.id })
    guaranteed = rng.between(1, 5)
    rows = sample_of(feed, 3 * guaranteed + rng.below(4), guaranteed, seed)
    if try_merge(edit merged, rows) is none { taken.extend(feed) } else { expect guaranteed < 4 }
  }

  rows = merged.close_period()
  for row in taken {
    if row.fare > 0 and in_market(rows, row.market).size < 4 { expect rows.has(row) }
  }
}
