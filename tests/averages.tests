// Each trip's weight is right on average, however it was sampled.

import random { Rng }
import /sampling/row { Row }
import /trip_sampler { Sampler }
import ./helpers { drawn_feed, merged_sample_of, push_all, sample_of, shifting_feed, trip }

// Checks that each trip's weight, or 0 when it isn't drawn, averages out to its fare. Then so does
// the estimate for any set of trips. A trip's id is its position in the feed.
fn expect_unbiased<E>(feed: [Row], draw: fn(u64) -> List<Row> fails E) {
  runs = 4000
  var sums = List.filled(feed.size, 0.0), squares = List.filled(feed.size, 0.0)
  for run in 0..runs {
    for row in draw(u64(run)) {
      sums[row.id] += F64(row.weight)
      squares[row.id] += F64(row.weight).powi(2)
    }
  }

  for row in feed {
    mean = sums[row.id] / F64(runs)
    standard_error = ((squares[row.id] / F64(runs) - mean * mean) / F64(runs)).sqrt()
    expect (mean - F64(row.fare)).abs() <= 4.0 * standard_error
  }
}

// Cuts the feed into stretches, and pushes each or has another sampler take it, which may do the
// same. That gives workers, merges of merges, and restarts from saved rows. All have the same seed.
fn nested_sample_of(feed: [Row], size: Int, seed: u64, depth: Int, edit shape: Rng) -> List<Row> {
  var sampler = Sampler(size, 1, seed), start = 0
  while start < feed.size {
    end = shape.between(start + 1, feed.size)
    if depth > 0 and shape.chance(0.7) {
      sampler.merge(nested_sample_of(feed[start..end], size, seed, depth - 1, edit shape))
    } else {
      push_all(edit sampler, feed[start..end])
    }

    start = end
  }

  sampler.close_period()
}

test "weights are right on average, as room shifts among markets" {
  feed = shifting_feed()
  expect_unbiased(feed, seed => sample_of(feed, 7, 1, seed))
}

test "merged weights are right on average" {
  feed = shifting_feed()
  expect_unbiased(feed, seed => merged_sample_of(feed, 5, 1, seed))
}

test "weights are right on average for many feeds, with or without a merge" {
  set_time_limit(120s)
  feed = drawn_feed(each(0..12))
  (size, guaranteed) = each((3, 1), (5, 1), (7, 2))
  expect_unbiased(feed, seed => sample_of(feed, size, guaranteed, seed))
  expect_unbiased(feed, seed => merged_sample_of(feed, size, guaranteed, seed))
}

test "weights are right on average, whether or not the dear trips fit" {
  set_time_limit(120s)
  feed = drawn_feed(each(0..6))
  (size, guaranteed, keep_from) = each((4, 1, 5), (7, 1, 13), (7, 2, 8))
  expect_unbiased(feed, seed => sample_of(feed, size, guaranteed, seed, keep_from))
  expect_unbiased(feed, seed => merged_sample_of(feed, size, guaranteed, seed, keep_from))
}

test "a merge favors no trip when it has the first worker's seed" {
  feed = List.filled_by(4, id => trip(id, "metro", 1000))
  expect_unbiased(feed, seed => {
    var merged = Sampler(1, 1, 2 * seed)
    merged.merge(sample_of(feed[..2], 1, 1, 2 * seed) + sample_of(feed[2..], 1, 1, 2 * seed + 1))
    merged.close_period()
  })
}

test "weights are right on average however samples are merged, even with one seed for all" {
  set_time_limit(120s)
  layout = each(0..12)
  size = each(3, 5)
  feed = drawn_feed(layout)
  expect_unbiased(feed, seed => {
    var shape = random.new(-1 - layout)
    nested_sample_of(feed, size, seed, 2, edit shape)
  })
}
