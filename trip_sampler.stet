// Keeps a fixed-size sample of a stream of trips, chosen in proportion to fare, with some places
// guaranteed to every market. All money is in cents.

// A panic would lose the whole period's sample.
must not panic

part estimates, estimates_lemmas, trip_sampler_lemmas

import random { Rng }
import ./estimating/margins {
  Markets, Scope, counted_is_part_of_weight, counting_ignores_order, is_rough, is_settled,
}
import ./estimating/rounding { Amount, nearest_to, round_together, ticks_in_one }
import ./estimating/shares { ValuedRow, share_in_ticks, sum_of_shares, ticks_in }
import ./sampling/market { is_dear }
import ./sampling/pool { Trip }
import ./sampling/row { Row, count_in, has_id, has_trip, size_needed, standing, weight_in }
import ./sampling/sample { Places, Sample, needs_are_met }

pub type BadSettings = no_guaranteed_place | guarantee_exceeds_size | negative_amount

pub type Refusal =
  | negative_fare
  | weight_below_fare
  | duplicate_trip
  | too_many_markets
  | total_too_large
  | too_few_rows
  | free_row_has_weight

// The first row that a merge or an estimate couldn't take. It's only `too_few_rows` if no row has
// another fault.
pub data RefusedRow { index: Size, reason: Refusal }

pub type Sampler {
  size: Places,
  sample: Sample,
  rng: Rng,
  // The first id of each of this period's merges. A repeat has all of a merge's ids, so one is
  // enough to know it by, even after the rows have been dropped.
  merge_marks: Set<Int> = Set(),
  // The rows of each merge that this period has accepted.
  merges: ProofOnly<List<List<Row>>> = proof_only([]),
}
  claim @sample.ids.size == min(@size, @sample.added.size)
  claim @sample.markets.size <= @size / @sample.guaranteed
  claim cutoff_stays_low(@sample, @size) and releases_only_if_full(@sample, @size)
  claim every row in @sample.added { not is_short(row, @sample.added, @sample.guaranteed) }
  claim every rows in @merges { rows.size == 0 or @merge_marks.has(rows[0].id) }
  claim every id: Int {
    if @merge_marks.has(id) {
      any rows in @merges { rows.size > 0 and rows[0].id == id }
    }
  }
  claim every id: Int {
    if @merge_marks.has(id) { has_id(@sample.added, id) }
  }
  claim every method {
    @size == old @size
      and @sample.guaranteed == old @sample.guaranteed
      and @sample.keep_from == old @sample.keep_from
  }

// Every trip and row that this period has accepted. A pushed trip's weight is its fare.
spec fn Sampler.accepted(self) -> [Row] { @sample.added }

// Whether a table of this size can have every dear trip, and keep the totals and the guarantees.
spec fn Sampler.dear_trips_fit(self) -> Bool {
  size_needed(@accepted(), @sample.markets.keys(), @sample.guaranteed, @sample.keep_from) <= @size
}

// The places that aren't promised to any market.
spec fn unpromised(held: Sample, size: Int) -> Int { size - held.markets.size * held.guaranteed }

spec fn cutoff_stays_low(held: Sample, size: Int) -> Bool {
  held.cutoff * (unpromised(held, size) + 1) <= held.total
}

spec fn releases_only_if_full(held: Sample, size: Int) -> Bool {
  held.crowded_at == 0 or held.crowded_at > size
}

// Makes a sampler that keeps up to `size` trips, of which each market is sure of `guaranteed`. So a
// period has room for `size / guaranteed` markets. Give each worker a different seed.
//
// A trip whose fare is at least `keep_from` is dear, unless that's 0. Dear trips are kept with the
// weights that they came with. If they don't all fit, the cheapest are sampled with the others.
export fn Sampler.new(size: Int, guaranteed: Int, seed: u64, keep_from: Int = 0) -> Sampler
    fails BadSettings {
  claim succeeds == (1 <= guaranteed <= size and keep_from >= 0)
  claim if fails reason { (reason is :no_guaranteed_place) == (guaranteed < 1) }
  claim if fails reason { (reason is :negative_amount) == (1 <= guaranteed <= size) }
  claim if succeeds {
    result.size == size and result.sample.guaranteed == guaranteed and result.accepted().size == 0
  }

  claim if succeeds {
    result.sample.keep_from == keep_from and result.merges.size == 0
  }

  // A market with no place would have no row to carry its total.
  if guaranteed < 1 { fail :no_guaranteed_place }
  if guaranteed > size { fail :guarantee_exceeds_size }
  if keep_from < 0 { fail :negative_amount }

  Sampler { size, sample: Sample(guaranteed, keep_from), rng: random.new(seed) }
}

// Offers a trip to the sample. If it's refused, nothing changes.
export fn Sampler.push(edit self, id: Int, market: Str, fare: Int) fails Refusal {
  spec accepted = (old self).accepted()
  spec is_new_market = count_in(accepted, market) == 0

  claim fails
    == (fare < 0
      or (old @sample.ids).has(id)
      or (is_new_market and (old @sample.markets.size + 1) * @sample.guaranteed > @size)
      or accepted.sum(row => row.weight) + fare > Int.max_value())
  claim if fails reason {
    (old self).is_reason(reason, [], Row { id, market, fare, weight: fare })
      and (reason is not :duplicate_trip or (old @sample.ids).has(id))
  }

  claim if succeeds {
    @accepted() == accepted + [Row { id, market, fare, weight: fare }]
  }

  claim @merges == old @merges
  claim if fails { identical(self, old self) }
  claim terminates

  if fare < 0 { fail :negative_fare }
  if @sample.ids.has(id) { fail :duplicate_trip }
  if @spare_markets() == 0 and not @sample.markets.has(market) { fail :too_many_markets }
  if fare > @spare_cents() { fail :total_too_large }

  @sample.add(market, Trip { id, fare }, fare)
  @sample.shrink_to(@size, edit @rng)
}

// Takes in rows that other samplers returned from `close_period`. If any is refused, nothing
// changes.
export fn Sampler.merge(edit self, rows: [Row]) fails RefusedRow {
  claim succeeds == (old self).can_take(rows)
  claim if fails refused {
    if (old self).can_take_each(rows) {
      is_first_short(refused, rows, @sample.guaranteed)
    } else {
      (old self).is_first_refused(refused, rows)
    }
  }

  claim if succeeds { @accepted() == (old self).accepted() + rows }
  claim if succeeds { @merges == old @merges + [rows] }
  claim if fails { identical(self, old self) }

  // No merge is counted twice, whatever its order and its other rows.
  claim every earlier in old @merges {
    if earlier.size > 0 and includes_ids(rows, earlier) { fails }
  }

  // A row is only called a duplicate if its id has come before.
  claim if fails refused {
    if refused.reason is :duplicate_trip {
      has_id((old self).accepted() + rows[..refused.index], rows[refused.index].id)
    }
  }

  claim terminates

  @check_rows(rows)
  check_guarantees(rows, @sample.guaranteed)

  // The rows may come from a sampler with this one's seed. Repeating the draws that chose them
  // would favor some of them, so the draws from here on depend on the rows too.
  for row in rows {
    @rng = random.stream(@rng.next() ^ u64.wrap(row.id), row.weight)
  }

  // No trip is dropped until all are in, so the order of the rows doesn't favor any of them.
  for at, row in rows {
    invariant @sample.added == old @sample.added + rows[..at]
    invariant every later in at..rows.size { not @sample.ids.has(rows[later].id) }
    invariant @sample.markets.size == old @sample.markets.size + newcomers(old @sample, rows[..at])
    invariant cutoff_stays_low(@sample, @size) and releases_only_if_full(@sample, @size)

    @sample.add(row.market, Trip { id: row.id, fare: row.fare }, row.weight)
  }

  @sample.shrink_to(@size, edit @rng)
  if rows.first() is some(first) { @merge_marks.add(first.id) }
  @merges = proof_only(@merges + [rows])
}

// Whether this period's dear trips have failed to fit, so that some were sampled with the others.
// It says nothing of trips that another sampler dropped before its rows were merged.
export fn Sampler.dear_trips_overflowed(self) -> Bool {
  claim result == not @dear_trips_fit()
  claim if @sample.keep_from == 0 or @accepted().size == 0 { not result }

  proof needs_are_met(@sample)
  @sample.crowded_at > 0
}

// Returns the sample with its adjusted weights, and begins a period with no trips, markets or
// merges.
export fn Sampler.close_period(edit self) -> List<Row> {
  spec accepted = (old self).accepted()

  // The sample never exceeds its size, and wastes no place.
  claim result.size == min(@size, accepted.size)

  // Each row is a trip that was accepted, with its own market and fare.
  claim every row in result { has_trip(accepted, row.id, row.market, row.fare) }

  // A row stands for its own fare at least.
  claim every row in result { 0 <= row.fare <= row.weight }

  // No trip appears twice.
  claim every id: Int { result.count(row => row.id == id) <= 1 }

  // Each market's adjusted weights add up to its true total.
  claim every market: Text { weight_in(result, market) == weight_in(accepted, market) }

  // Each market has its guaranteed places, or else all of its trips.
  claim every market: Text {
    count_in(result, market) >= min(@sample.guaranteed, count_in(accepted, market))
  }

  // A market with fewer rows than that has lost no paid trip. It has every row that it was given,
  // and none of them stands for a trip that another sampler dropped.
  claim every row in accepted {
    if count_in(result, row.market) < @sample.guaranteed {
      result.has(row) and row.weight == row.fare
    }
  }

  // A fare that's very large for the period, or for its own market, is kept as it came.
  claim every row in accepted {
    if standing(row, @sample.keep_from) * (unpromised(old @sample, @size) + 1)
        > accepted.sum(each => each.weight) {
      result.has(row)
    }
  }

  claim every row in accepted {
    if standing(row, @sample.keep_from) * @sample.guaranteed > weight_in(accepted, row.market) {
      result.has(row)
    }
  }

  // So is every dear trip if they fit, which is just when `dear_trips_overflowed` says no.
  claim every row in accepted {
    if is_dear(row.fare, @sample.keep_from) and (old self).dear_trips_fit() { result.has(row) }
  }

  claim @accepted().size == 0 and @merges.size == 0

  // An empty sampler with these settings, as this one now is, never refuses to merge the rows.
  claim @can_take(result)

  claim terminates

  spec markets = @sample.markets.keys()
  rows = @sample.rows(edit @rng)
  prove every row in rows { markets.has(row.market) }
  @sample = Sample(@sample.guaranteed, @sample.keep_from)
  @merge_marks = Set()
  @merges = proof_only([])
  proof single_copies_are_distinct(rows)
  proof newcomers_are_among(@sample, rows, markets)
  rows
}

// Returns a copy, which lets a host move the sampler to another heap.
export fn Sampler.duplicate(self) -> Sampler {
  claim identical(result, self)

  copy self
}

spec fn Sampler.can_take(self, rows: [Row]) -> Bool {
  @can_take_each(rows) and every row in rows { not is_short(row, rows, @sample.guaranteed) }
}

// Whether no row has a fault of its own, or clashes with the sample or the rows before it.
spec fn Sampler.can_take_each(self, rows: [Row]) -> Bool {
  (every row in rows { 0 <= row.fare <= row.weight and not @remembers(row.id) })
    and has_distinct_ids(rows)
    and @sample.markets.size + newcomers(@sample, rows) <= @size / @sample.guaranteed
    and @accepted().sum(row => row.weight) + rows.sum(row => row.weight) <= Int.max_value()
}

spec fn Sampler.is_first_refused(self, refused: RefusedRow, rows: [Row]) -> Bool {
  refused.index < rows.size
    and @can_take_each(rows[..refused.index])
    and @is_reason(refused.reason, rows[..refused.index], rows[refused.index])
}

// Whether this reason is true of a row that comes after some earlier ones in the same call.
spec fn Sampler.is_reason(self, reason: Refusal, earlier: [Row], row: Row) -> Bool {
  match reason {
    :negative_fare => row.fare < 0
    :weight_below_fare => row.weight < row.fare
    :duplicate_trip => @remembers(row.id) or earlier.any(each => each.id == row.id)
    :too_many_markets =>
      @sample.markets.size + newcomers(@sample, earlier + [row]) > @size / @sample.guaranteed
    :total_too_large => (@accepted() + earlier + [row]).sum(each => each.weight) > Int.max_value()
    :too_few_rows => false         // That takes the whole merge to tell.
    :free_row_has_weight => false  // Only an estimate refuses that.
  }
}

// Whether this row shows that its market has lost trips, while `rows` can't fill its guarantee.
spec fn is_short(row: Row, rows: [Row], guaranteed: Int) -> Bool {
  row.weight > row.fare and count_in(rows, row.market) < guaranteed
}

spec fn is_first_short(refused: RefusedRow, rows: [Row], guaranteed: Int) -> Bool {
  refused.reason is :too_few_rows
    and refused.index < rows.size
    and is_short(rows[refused.index], rows, guaranteed)
    and every row in rows[..refused.index] { not is_short(row, rows, guaranteed) }
}

// Whether this id is in the sample now, or began one of this period's merges.
spec fn Sampler.remembers(self, id: Int) -> Bool { @sample.ids.has(id) or @merge_marks.has(id) }

spec fn includes_ids(rows: [Row], others: [Row]) -> Bool {
  every other in others { has_id(rows, other.id) }
}

spec fn has_distinct_ids(rows: [Row]) -> Bool {
  every later in 0..rows.size {
    every earlier in 0..later { rows[earlier].id != rows[later].id }
  }
}

// Counts the markets that these rows would add to the sample.
spec fn newcomers(held: Sample, rows: [Row]) -> Int {
  claim every end in 0..rows.size { newcomers(held, rows[..end]) <= result }

  last = rows.last() else return 0
  earlier = rows[..rows.size - 1]
  is_new = not held.markets.has(last.market) and count_in(earlier, last.market) == 0
  newcomers(held, earlier) + Int(is_new)
}

fn Sampler.check_rows(self, rows: [Row]) fails RefusedRow {
  claim succeeds == @can_take_each(rows)
  claim if fails refused { @is_first_refused(refused, rows) }

  var ids = Set<Int>(), new_markets = Set<Text>(), spare_cents = @spare_cents()
  for index, row in rows {
    invariant every each in rows[..index] {
      0 <= each.fare <= each.weight and not @remembers(each.id)
    }

    invariant has_distinct_ids(rows[..index])
    invariant every id: Int { ids.has(id) == rows[..index].any(each => each.id == id) }
    invariant 0 <= spare_cents
      and spare_cents == @spare_cents() - rows[..index].sum(each => each.weight)
    invariant new_markets.size == newcomers(@sample, rows[..index])
    invariant new_markets.size <= @spare_markets()
    invariant every market: Text {
      new_markets.has(market)
        == (not @sample.markets.has(market) and count_in(rows[..index], market) > 0)
    }

    if row.fare < 0 { fail RefusedRow { index, reason: :negative_fare } }

    // No sampler gives such a row. Most likely its weight was left out, which would lose its fare.
    if row.weight < row.fare { fail RefusedRow { index, reason: :weight_below_fare } }
    if @sample.ids.has(row.id) or @merge_marks.has(row.id) or not ids.add(row.id) {
      fail RefusedRow { index, reason: :duplicate_trip }
    }

    if not @sample.markets.has(row.market) { new_markets.add(row.market) }
    if new_markets.size > @spare_markets() { fail RefusedRow { index, reason: :too_many_markets } }

    if row.weight > spare_cents { fail RefusedRow { index, reason: :total_too_large } }
    spare_cents -= row.weight
  }
}

// A row that weighs more than its fare shows that its market has lost trips. A merge can't bring
// those back, so it has to have enough rows of that market to fill the guarantee.
fn check_guarantees(rows: [Row], guaranteed: Places) fails RefusedRow {
  claim succeeds == every row in rows { not is_short(row, rows, guaranteed) }
  claim if fails refused { is_first_short(refused, rows, guaranteed) }

  var counts = Map<Text, Int>()
  for at, row in rows {
    invariant every market: Text { (counts.get(market) else 0) == count_in(rows[..at], market) }

    counts.increment(row.market)
  }

  for index, row in rows {
    if row.weight > row.fare and counts[row.market] < guaranteed {
      fail RefusedRow { index, reason: :too_few_rows }
    }
  }
}

// Returns how many more markets could be given their guaranteed places.
fn Sampler.spare_markets(self) -> Int { @size / @sample.guaranteed - @sample.markets.size }

// Returns how much the period's total can grow, and still fit in 64 bits.
fn Sampler.spare_cents(self) -> Int { Int.max_value() - @sample.total }
