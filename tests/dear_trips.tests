// Dear trips are kept outright if they fit, and a sampler says when they don't.

import random
import /sampling/row { Row }
import /trip_sampler { Sampler }
import ./helpers {
  drawn_feed, expect_rules, in_market, merged_sample_of, push_all, sample_of, trip, weighted,
}

fn hundred_trips() -> List<Row> { List.filled_by(100, at => trip(1 + at, "metro", 1000)) }

// The size of the smallest table that has all of the dear trips, and keeps the rules.
fn smallest_table(feed: [Row], guaranteed: Int, keep_from: Int) -> Int {
  feed.group_by(row => row.market).values().sum(offered => {
    dear = offered.count(row => row.fare >= keep_from)
    has_other_fares = offered.any(row => 0 < row.fare < keep_from)
    max(min(guaranteed, offered.size), dear + Int(has_other_fares))
  })
}

test "a fare at the amount is kept outright, first or last, in every period" (seed: u64) {
  dear = trip(101, "metro", 5000)
  feed = each([dear] + hundred_trips(), hundred_trips() + [dear])
  var sampler = Sampler(3, 1, seed, keep_from: 5000)
  for _ in 0..2 {
    push_all(edit sampler, feed)
    rows = sampler.close_period()
    expect rows.has(dear)
    expect rows.map(row => row.weight).sorted() == [5000, 50_000, 50_000]
  }
}

test "a fare one cent below the amount is sampled" {
  feed = [trip(101, "metro", 4999)] + hundred_trips()
  var times_kept = 0
  for seed in 0..1000 {
    rows = sample_of(feed, 3, 1, u64(seed), keep_from: 5000)
    expect rows.map(row => row.weight).sorted() == [34_999, 35_000, 35_000]
    times_kept += rows.count(row => row.id == 101)
  }

  expect 100 <= times_kept <= 190
}

test "a merged row's fare decides if it's kept, and not its weight" (seed: u64) {
  dear = weighted(1, "metro", 5000, 6000)

  // Without the amount, a weight of 79,000 would be very large.
  weight = each(40_000, 79_000)
  var sampler = Sampler(2, 1, seed, keep_from: 5000)
  sampler.merge([
    dear,
    weighted(2, "metro", 1000, weight),
    weighted(3, "metro", 1000, 80_000 - weight),
  ])
  rows = sampler.close_period().sorted_by(row => row.id)
  expect rows.size == 2 and rows[0] == dear
  expect rows[1] is Row { id: 2 | 3, fare: 1000, weight: 80_000, .. }
}

test "any amount keeps the rules, and every dear trip if they fit" (layout: Int, seed: u64) {
  feed = drawn_feed(layout)
  for keep_from in [1, 3, 8, 20, 90] {
    for guaranteed in 1..=3 {
      needed = smallest_table(feed, guaranteed, keep_from)
      for size in 3 * guaranteed..=max(3 * guaranteed, needed + 1) {
        for rows in [
          sample_of(feed, size, guaranteed, seed, keep_from),
          merged_sample_of(feed, size, guaranteed, seed, keep_from),
        ] {
          expect_rules(rows, feed, size, guaranteed)
          expect feed.all(row => row.fare < keep_from or rows.has(row)) == (size >= needed)
        }
      }
    }
  }
}

test "an amount that no fare reaches changes nothing" (layout: Int, seed: u64) {
  feed = drawn_feed(layout)
  expect merged_sample_of(feed, 5, 1, seed, keep_from: 91) == merged_sample_of(feed, 5, 1, seed)
}

test "when dear trips don't all fit, the cheapest are sampled" (seed: u64) {
  var feed =
    List.filled_by(10, id => trip(id, if id % 2 == 0 { "metro" } else { "city" }, 5000 + id))
  var rng = random.new(seed)
  rng.shuffle(edit feed)
  rows = sample_of(feed, 5, 1, seed, keep_from: 5000)
  expect_rules(rows, feed, 5, 1)
  expect rows.filter(row => row.weight == row.fare).map(row => row.id).sorted() == [7, 8, 9]
}

test "dear trips can't take a late market's guaranteed places" (seed: u64) {
  feed =
    List.filled_by(9, id => if id < 6 { trip(id, "metro", 5000) } else { trip(id, "village", 1) })
  rows = sample_of(feed, 6, 2, seed, keep_from: 5000)
  expect_rules(rows, feed, 6, 2)
  expect in_market(rows, "metro").map(row => row.weight).sorted() == [5000, 5000, 5000, 15_000]
}

test "a dear trip is sampled if its market's only place has to carry other fares too" (seed: u64) {
  feed = [trip(1, "metro", 5000), trip(2, "metro", each(0, 1))]
  expect_rules(sample_of(feed, 1, 1, seed, keep_from: 5000), feed, 1, 1)
}

test "a sampler says when its dear trips stop fitting, until the period closes" (seed: u64) {
  var sampler = Sampler(2, 1, seed, keep_from: 5000)
  expect not sampler.dear_trips_overflowed()
  push_all(edit sampler, [trip(1, "metro", 5000), trip(2, "metro", 6000)])
  expect not sampler.dear_trips_overflowed()
  expect sampler.push(3, "metro", -1) fails :negative_fare
  expect not sampler.dear_trips_overflowed()
  sampler.push(3, "metro", 100)
  expect sampler.dear_trips_overflowed()

  rows = sampler.close_period()
  expect rows.has(trip(2, "metro", 6000)) and rows.map(row => row.weight).sorted() == [5100, 6000]
  expect not sampler.dear_trips_overflowed()
}

test "pushed or merged, dear trips only overflow with an amount and too little room" (seed: u64) {
  feed = [trip(1, "metro", 5000), trip(2, "metro", 6000), trip(3, "metro", 100)]
  for (size, keep_from, overflows) in [(2, 5000, true), (3, 5000, false), (2, 0, false)] {
    var pushed = Sampler(size, 1, seed, keep_from), merged = Sampler(size, 1, seed, keep_from)
    push_all(edit pushed, feed)
    merged.merge(feed)
    expect pushed.dear_trips_overflowed() == overflows
    expect merged.dear_trips_overflowed() == overflows
  }
}
