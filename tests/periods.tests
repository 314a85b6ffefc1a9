// What a new period starts with, and which tables a seed gives.

import /trip_sampler { RefusedRow, Sampler }
import ./helpers { push_all, sample_of, shifting_feed, trip, weighted }

test "closing a period forgets its trips, its markets and its total" {
  var sampler = Sampler(1, 1, 1)
  sampler.push(1, "metro", Int.max_value())
  expect sampler.close_period() == [trip(1, "metro", Int.max_value())]
  expect sampler.close_period().is_empty()

  sampler.push(1, "city", 700)
  expect sampler.close_period() == [trip(1, "city", 700)]
}

test "a period doesn't repeat the draws of the one before" {
  feed = List.filled_by(100, id => trip(id, "metro", 700))
  var sampler = Sampler(10, 1, 1)
  push_all(edit sampler, feed)
  first = sampler.close_period()
  push_all(edit sampler, feed)
  expect sampler.close_period() != first
}

// Callers rely on a seed to repeat a table, so these ids and weights are recorded.
test "a seed's merged sample stays the same, even after refused merges" {
  feed = shifting_feed()
  first = sample_of(feed[..12], 7, 2, 1)
  var merged = Sampler(7, 2, 3)
  merged.merge(first)
  expect merged.merge(first) fails RefusedRow { reason: :duplicate_trip, .. }
  expect merged.merge([weighted(99, "city", 5, 6)]) fails RefusedRow { reason: :too_few_rows, .. }
  merged.merge(sample_of(feed[12..], 7, 2, 2))
  expect merged.close_period().map(row => (row.id, row.weight))
    == [(19, 200), (22, 72), (16, 72), (10, 44), (11, 44), (15, 2), (13, 1)]
}
