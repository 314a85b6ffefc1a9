// What every table has: its size, each trip once, each market's total and guarantee, and the very
// large fares.

import random
import /sampling/row { Row }
import /trip_sampler { Sampler }
import ./helpers {
  Market, drawn_feed, expect_rules, in_market, merged_sample_of, numbered, sample_of, trip,
}

type Id = Int where 0 <= it < 12
type Offer = push(Id, Market, u8) | merge(List<(Id, Market, u8, u8)>) | close

test "any feed keeps the rules, with or without a merge" (
  trips: List<(Market, u16)>,
  layout: Int,
  seed: u64,
) {
  // A drawn feed has more free trips and ties than a generated one.
  for feed in [numbered(trips), drawn_feed(layout)] {
    markets = Set.of(feed.map(row => row.market)).size
    for (size, guaranteed) in [(4, 1), (6, 1), (7, 1), (7, 2), (8, 2), (10, 1), (13, 2), (15, 3)] {
      if markets * guaranteed > size { continue }
      expect_rules(sample_of(feed, size, guaranteed, seed), feed, size, guaranteed)
      expect_rules(merged_sample_of(feed, size, guaranteed, seed), feed, size, guaranteed)
    }
  }
}

test "a long feed with late markets and wild fares keeps the rules" {
  var rng = random.new(each(0..5)), feed = List<Row>()
  for id in 0..5000 {
    market = rng.below(1 + rng.below(1 + id / 200))
    feed.push(trip(id, "market {market}", 1_000_000 / (1 + rng.below(5000)) - 200))
  }

  expect_rules(sample_of(feed, 200, 4, 1), feed, 200, 4)
}

test "a period's total can reach the largest Int" {
  var feed = List.filled_by(9, id => trip(id, "metro", Int.max_value() / 10 + id))
  feed.push(trip(9, "metro", Int.max_value() - feed.sum(row => row.fare)))
  size = each(1, 3, 9, 10)
  expect_rules(sample_of(feed, size, 1, 1), feed, size, 1)
}

// With so few ids, trips are often repeated, before or after their first copy is dropped.
test "any series of calls gives rows that were accepted" (offers: List<Offer>, seed: u64) {
  guaranteed = each(1, 2)
  keep_from = each(0, 1, 128)
  var sampler = Sampler(7, guaranteed, seed, keep_from), accepted = List<Row>()
  for offer in offers + [:close] {
    match offer {
      :push(id, market, fare) => {
        sampler.push(id, market.name, fare) catch _ { continue }
        accepted.push(trip(id, market.name, fare))
      }
      :merge(parts) => {
        rows = parts.map(((id, market, fare, extra)) => Row {
          id,
          market: market.name,
          fare,
          weight: Int(fare) + extra,
        })

        sampler.merge(rows) catch _ { continue }
        accepted.extend(rows)
      }
      :close => {
        overflowed = sampler.dear_trips_overflowed()
        rows = sampler.close_period()
        expect rows.size == min(7, accepted.size)

        // Copies of one trip can't be told apart, so a lost one only shows if it was alone.
        if not overflowed or Set.of(accepted.map(row => row.id)).size == accepted.size {
          expect overflowed == accepted.any(row => 0 < keep_from <= row.fare and not rows.has(row))
        }

        // A merged row keeps at least the weight that it came with, and not just its fare.
        for row in rows {
          expect accepted.any(
            source => source.weight <= row.weight and Row { ..source, weight: row.weight } == row
          )
        }

        var next = Sampler(7, guaranteed, seed, keep_from)
        expect next.merge(rows) succeeds
        accepted.clear()
      }
    }
  }
}

test "a new market takes its places from a busy one, and never gives them back" {
  feed = List.filled_by(1000, id => {
    if 500 <= id < 505 { trip(id, "village", 1) } else { trip(id, "metro", 90_000) }
  })

  rows = sample_of(feed, 20, 3, 1)
  expect in_market(rows, "village").size == 3
  expect in_market(rows, "metro").size == 17
}

test "spare places follow the fares, and not the number of trips or who came first" {
  metro = List.filled_by(1000, id => trip(id, "metro", 100))
  city = List.filled_by(500, id => trip(1000 + id, "city", 600))
  rows = sample_of(each(metro + city, city + metro), 40, 2, 1)
  expect in_market(rows, "metro").size == 10
  expect in_market(rows, "city").size == 30
}

test "one huge fare wins its market only one place" {
  feed = List.filled_by(2000, id => trip(id, if id % 2 == 0 { "metro" } else { "city" }, 100))
  huge = trip(-1, "city", 1_000_000_000)
  rows = sample_of([huge] + feed, 21, 1, 1)
  expect rows.has(huge)
  expect in_market(rows, "city").size == 11
}

test "a free trip doesn't take a place from another market's paid trip" {
  paid = [trip(0, "airport", 9000)] + List.filled_by(3, id => trip(1 + id, "metro", 1000))
  expect sample_of(paid + [trip(4, "airport", 0)], 4, 1, 1).sorted_by(row => row.id) == paid
}

test "a fare one cent above either limit is kept outright" (seed: u64) {
  // The period's total is 1,001, and 10 places are unpromised, so its limit is 1,001 / 11 = 91.
  large = trip(-1, "metro", 92)
  small = List.filled_by(909, id => trip(id, "metro", 1))
  expect sample_of(each([large] + small, small + [large]), 11, 1, seed).has(large)

  // The village's total is 30 and it's sure of 3 places, so its limit is 10.
  village = List.filled_by(20, id => trip(id, "village", if id == 0 { 11 } else { 1 }))
  metro = List.filled_by(20, id => trip(20 + id, "metro", 90_000))
  expect sample_of(village + metro, 11, 3, seed).has(village[0])
}

test "markets are told apart byte for byte, and listed in the order that they came" {
  names = ["metro", "", "Metro", "metro "]
  feed = List.filled_by(40, id => trip(id, names[id % 4], 100 + id))
  expect sample_of(feed, 4, 1, 1).map(row => row.market[..]) == names
}
