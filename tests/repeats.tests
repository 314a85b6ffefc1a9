// A repeated merge is always refused, but a repeated trip may not be.

import random { Rng }
import /sampling/row { Row }
import /trip_sampler { RefusedRow, Sampler }
import ./helpers { Market, expect_rules, push_all, trip, try_merge, weighted }

type JobStep = push | merge | merge_after_refusal | retry | close

const busy_rows: List<Row> = [
  weighted(1, "metro", 2000, 500_000),
  weighted(2, "metro", 2000, 500_000),
]

const late_rows: List<Row> = [trip(3, "metro", 1000), trip(4, "metro", 1500)]

// The late rows are so light that nearly every seed drops both.
fn after_late_merge(seed: u64) -> Sampler {
  var sampler = Sampler(2, 1, seed)
  sampler.merge(busy_rows)
  sampler.merge(late_rows)
  sampler
}

// Later trips are often heavy enough to push out all of an earlier merge's rows.
fn new_trips(count: Int, first_id: Int, edit rng: Rng) -> List<Row> {
  List.filled_by(count, at => {
    trip(first_id + at, Market.all[rng.below(2)].name, [0, 3, 5, 800, 90_000][rng.below(5)])
  })
}

test "a retried merge is refused, in either order" (seed: u64) {
  var sampler = after_late_merge(seed)
  expect sampler.merge(late_rows) fails RefusedRow { reason: :duplicate_trip, .. }
  expect sampler.merge(late_rows.reversed()) fails RefusedRow { reason: :duplicate_trip, .. }

  rows = sampler.close_period()
  expect rows.size == 2 and rows.sum(row => row.weight) == 1_002_500
}

test "a retried merge is refused among new rows, which can then come alone" (seed: u64) {
  var sampler = after_late_merge(seed)
  fresh = trip(5, "metro", 700)
  expect sampler.merge([fresh] + late_rows) fails RefusedRow {
    index: 1 | 2,
    reason: :duplicate_trip,
  }

  sampler.merge([fresh])
  expect sampler.close_period().sum(row => row.weight) == 1_003_200
}

test "closing a period forgets its merges, and an empty merge can be repeated" (seed: u64) {
  var sampler = after_late_merge(seed)
  _ = sampler.close_period()
  sampler.merge([])
  sampler.merge([])
  sampler.merge(late_rows)
  expect sampler.close_period().sorted_by(row => row.id) == late_rows
}

test "however a job retries its merges, each trip counts once" (steps: List<JobStep>, seed: u64) {
  var sampler = Sampler(4, 1, seed), rng = random.new(seed)
  var feed = List<Row>(), merges = List<List<Row>>()
  for step in steps + [:close] {
    // Ids start again in each period, and those of a refused call come again in the next.
    fresh = new_trips(rng.below(4), feed.size, edit rng)
    match step {
      :push => {
        push_all(edit sampler, fresh)
        feed.extend(fresh)
      }
      :merge | :merge_after_refusal => {
        if step is :merge_after_refusal {
          expect sampler.merge(fresh + [trip(-1, "metro", -1)]) fails RefusedRow { .. }
        }

        sampler.merge(fresh)
        feed.extend(fresh)
        if not fresh.is_empty() { merges.push(fresh) }
      }
      :retry => for earlier in merges {
        var rows = earlier + fresh
        rng.shuffle(edit rows)
        expect try_merge(edit sampler, rows) is some(refused)
          and refused.reason is :duplicate_trip
          and earlier.has(rows[refused.index])
      }
      :close => {
        expect_rules(sampler.close_period(), feed, 4, 1)
        feed.clear()
        merges.clear()
      }
    }
  }
}

test "a trip that has been dropped counts again if it's repeated" {
  var sampler = Sampler(1, 1, 1)
  push_all(edit sampler, [trip(1, "metro", 0), trip(2, "metro", 5), trip(1, "metro", 7)])
  expect sampler.close_period().map(row => row.weight) == [12]
}
