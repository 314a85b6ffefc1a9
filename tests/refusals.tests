// Which settings, trips and rows are refused, and that a refusal changes nothing.

import /sampling/row { Row }
import /trip_sampler { Refusal, RefusedRow, Sampler }
import ./helpers { push_all, sample_of, shifting_feed, trip, weighted }

test "settings that can't be honored are refused" {
  expect Sampler(10, each(0, -1), 1) fails :no_guaranteed_place
  expect Sampler(each(2, 0, -1), 3, 1) fails :guarantee_exceeds_size
}

test "a negative amount is refused, after the other settings" {
  expect Sampler(3, 1, 1, keep_from: -1) fails :negative_amount
  expect Sampler(3, 0, 1, keep_from: -1) fails :no_guaranteed_place
  expect Sampler(3, 4, 1, keep_from: -1) fails :guarantee_exceeds_size
}

test "a refused trip changes nothing" {
  feed = shifting_feed()
  var sampler = Sampler(7, 2, 1)
  push_all(edit sampler, feed)
  expect sampler.push(100, "metro", -1) fails :negative_fare
  expect sampler.push(19, each("metro", "city"), 200) fails :duplicate_trip
  expect sampler.push(100, "town", 5) fails :too_many_markets
  expect sampler.push(100, "metro", Int.max_value()) fails :total_too_large
  expect sampler.close_period() == sample_of(feed, 7, 2, 1)
}

test "a merge with one bad row names it, and changes nothing" {
  (bad, reason) = each(
    (trip(3, "metro", -1), Refusal.negative_fare),
    (Row { id: 3, market: "metro", fare: 5, weight: 4 }, Refusal.weight_below_fare),
    (trip(1, "city", 5), Refusal.duplicate_trip),
    (trip(2, "metro", 5), Refusal.duplicate_trip),
    (trip(3, "town", 5), Refusal.too_many_markets),
    (trip(3, "metro", Int.max_value() - 29), Refusal.total_too_large),
  )
  var sampler = Sampler(4, 2, 1)
  sampler.push(1, "metro", 10)
  expect sampler.merge([trip(2, "city", 20), bad]) fails RefusedRow { index: 1, reason: (reason) }
  expect sampler.close_period() == [trip(1, "metro", 10)]
}

test "a merge can use the last market and the last cent" {
  var sampler = Sampler(4, 2, 1)
  sampler.push(1, "metro", 10)
  sampler.merge([trip(2, "city", 20), trip(3, "city", Int.max_value() - 30)])
  expect sampler.close_period().sum(row => row.weight) == Int.max_value()
}

test "a later row's fault is given before a market's missing rows" (seed: u64) {
  var sampler = Sampler(4, 2, seed)
  expect sampler.merge([
    weighted(3, "ferry", 500, 1500),
    weighted(4, "metro", -1, 0),
  ]) fails RefusedRow { index: 1, reason: :negative_fare }
}
