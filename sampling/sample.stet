// All of the markets' parts of the sample, and the rule for which of them gives up a place.

part sample_lemmas

import random { Rng }
import ./donors { Donors }
import ./listing { is_kept, places_of, rows_of, total_of }
import ./market {
  Market, capped, dear_fare_is_bounded, free_trip_can_go, is_dear, threshold_is_bounded,
  weight_needs_a_place,
}
import ./pool { Cents, Trip }
import ./row {
  Row, count_in, dear_in, has_id, has_trip, other_weight_in, places_needed, size_needed, standing,
  weight_in,
}
import ./trim_timer { TrimTimer }

pub type Places = Int where it >= 1

pub type Sample {
  pub readonly guaranteed: Places,
  // The amount, or 0 if no trip is dear.
  pub readonly keep_from: Cents,
  // A market is never removed, so `donors` can know it by its position here.
  pub readonly markets: Map<Text, Market> = Map(),
  // The trips that have a place now.
  pub readonly ids: Set<Int> = Set(),
  pub readonly total: Cents = 0,
  // How many places were filled when a dear trip was last released to be sampled, or 0 if none has
  // been.
  pub readonly crowded_at: Size = 0,
  donors: Donors = Donors(),
  trim_timer: TrimTimer = TrimTimer(),
  // Every trip that was added, with the weight that it came with.
  pub readonly added: ProofOnly<List<Row>> = proof_only([]),
  // No trip whose `standing` is above this has been touched. A drop raises it to that market's
  // threshold, capped at the amount, and a release raises it to that trip's fare.
  pub readonly cutoff: ProofOnly<Cents> = proof_only(0),
}
  // The amount never changes, and every market has it.
  claim every method { @keep_from == old @keep_from }
  claim every held in @markets.values() { held.keep_from == @keep_from }

  // The ids, the total and the donors agree with the markets. So no trip has two places.
  claim every id: Int {
    @markets.values().sum(each => each.copies(id)) == Int(@ids.has(id))
  }
  claim @ids.size == @markets.values().sum(each => each.places)
  claim @total == @markets.values().sum(each => each.total)
  claim @donors.are_true_of(@markets, @guaranteed)

  // The sample has just the markets that were added, and only their own trips.
  claim every market: Text { @markets.has(market) == (count_in(@added, market) > 0) }
  claim every market, held in @markets { is_drawn_from(@added, market, held) }
  claim every id: Int {
    if @ids.has(id) { has_id(@added, id) }
  }

  // Each trip came with at least its fare as its weight, and no cent of that is lost.
  claim every row in @added { 0 <= row.fare <= row.weight }
  claim every market: Text { total_of(@markets, market) == weight_in(@added, market) }
  claim @total == @added.sum(row => row.weight)

  // A market has its guaranteed places, or else all of its trips as they came.
  claim every market: Text {
    places_of(@markets, market) >= min(@guaranteed, count_in(@added, market))
  }
  claim every row in @added {
    if places_of(@markets, row.market) < @guaranteed { is_kept(@markets, row) }
  }

  // A trip that's very large, for the whole sample or for its market, is kept as it came.
  claim every row in @added {
    if standing(row, @keep_from) > @cutoff { is_kept(@markets, row) }
  }
  claim every row in @added {
    if standing(row, @keep_from) * @guaranteed > total_of(@markets, row.market) {
      is_kept(@markets, row)
    }
  }

  // So is every dear trip, until one is released.
  claim every row in @added {
    if @crowded_at == 0 and is_dear(row.fare, @keep_from) { is_kept(@markets, row) }
  }
  claim every market, held in @markets { accounts_for(@added, market, held, @crowded_at > 0) }

  // One is only released if there's an amount, and no smaller table could have every dear trip.
  claim @crowded_at == 0 or (@keep_from > 0 and @added.size > 0)
  claim @crowded_at <= size_needed(@added, @markets.keys(), @guaranteed, @keep_from)

spec fn is_drawn_from(added: [Row], market: Str, held: Market) -> Bool {
  every trip: Trip {
    if held.has(trip) { has_trip(added, trip.id, market, trip.fare) }
  }
}

// Whether a market's places, its dear trips and its sampled weight follow from the rows that were
// added. Only in a crowded sample may it have released a dear trip.
spec fn accounts_for(added: [Row], market: Str, held: Market, is_crowded: Bool) -> Bool {
  released = dear_in(added, market, held.keep_from) - held.places_set_aside()
  other_weight = other_weight_in(added, market, held.keep_from)
  held.places <= count_in(added, market)
    and if released == 0 {
      held.sampled_weight() == other_weight
    } else {
      released > 0 and is_crowded
    }
}

pub fn Sample.new(guaranteed: Places, keep_from: Cents) -> Sample {
  claim result.added.size == 0 and result.ids.size == 0 and result.markets.size == 0
  claim result.guaranteed == guaranteed and result.cutoff == 0
  claim result.keep_from == keep_from and result.crowded_at == 0

  Sample { guaranteed, keep_from }
}

// Gives a trip a place of its own.
pub fn Sample.add(edit self, market: Str, trip: Trip, weight: Cents) {
  require not @ids.has(trip.id), weight <= Int.max_value() - @total
  proved require weight >= trip.fare
  spec row = Row { id: trip.id, market, fare: trip.fare, weight }

  claim @added == old @added + [row]
  claim @ids.size == old @ids.size + 1 and @guaranteed == old @guaranteed
  claim every id: Int { @ids.has(id) == (id == trip.id or (old @ids).has(id)) }
  claim @markets.size == old @markets.size + Int(not (old @markets).has(market))
  claim @cutoff == old @cutoff and @crowded_at == old @crowded_at

  proof needs_only_grow(@added, row, @markets.keys(), @guaranteed, @keep_from)
  at = @markets.position(market) else @markets.position_or_insert(market, Market(@keep_from))

  // The prover finds this alone, but only after a search that's close to its limit.
  prove @markets.value_at(at).places <= @markets.values().sum(each => each.places)
  prove accounts_for(@added, market, @markets.value_at(at), @crowded_at > 0) by {
    absent_market_has_nothing(@added, market, @keep_from)
  }

  @markets.value_at(at).add(trip, weight)
  @ids.add(trip.id)
  @total += weight
  @donors.note_change(at, @markets, @guaranteed)
  @added = proof_only(@added + [row])
  prove accounts_for(@added, market, @markets.value_at(at), @crowded_at > 0)
  prove every name, held in @markets { accounts_for(@added, name, held, @crowded_at > 0) } by {
    cases name == market
    others_are_untouched(old @added, row, name, held, @crowded_at > 0)
  }
}

spec fn Sample.places_set_aside(self) -> Int {
  @markets.values().sum(each => each.places_set_aside())
}

// Gives up places until the trips fit in `size`. If no sampled trip can go, the dear trips don't
// all fit, so the cheapest are sampled too. That keeps the size, the totals and the guarantees,
// which come before the amount.
pub fn Sample.shrink_to(edit self, size: Int, edit rng: Rng) {
  proved require size >= @markets.size * @guaranteed
  spec spare_places = size + 1 - old @markets.size * old @guaranteed

  claim @ids.size == min(size, old @ids.size) and @markets.size == old @markets.size
  claim @added == old @added and @guaranteed == old @guaranteed

  // The cutoff stays low enough to spare very large trips, and a release needs a full sample.
  claim @cutoff == old @cutoff or @cutoff * spare_places <= @total
  claim @crowded_at == old @crowded_at or @crowded_at > size

  while @ids.size > size {
    decreases @ids.size + @places_set_aside()
    invariant min(size, old @ids.size) <= @ids.size <= old @ids.size
    invariant @markets.size == old @markets.size and @total == old @total
    invariant @added == old @added and @guaranteed == old @guaranteed
    invariant @keep_from == old @keep_from and @donors.are_true_of(@markets, @guaranteed)
    invariant @cutoff == old @cutoff or @cutoff * spare_places <= @total
    invariant @crowded_at == old @crowded_at or @crowded_at > size

    @donors.catch_up(@markets, @guaranteed)
    if @donors.by_threshold.is_empty() {
      @release_cheapest()
    } else {
      @drop_toward(size, edit rng)
      if @trim_timer.count_drop(@ids.size) { @trim() }
    }
  }
}

// Leaves the cheapest dear trip of any donor to be sampled with the others.
fn Sample.release_cheapest(edit self) {
  proved require @ids.size > @markets.size * @guaranteed
  proved require @donors.by_threshold.is_empty() and @donors.waiting is none
  claim @ids.size == old @ids.size and @markets.size == old @markets.size
  claim @added == old @added and @guaranteed == old @guaranteed and @crowded_at == @ids.size
  claim @places_set_aside() == (old self).places_set_aside() - 1

  // No market that's above its guarantee has a cheaper trip set aside.
  claim every market in 0..@markets.size {
    if @markets.value_at(market).places_set_aside()
        < (old @markets).value_at(market).places_set_aside() {
      (old @donors.by_dear_fare).is_lowest(market)
    }
  }

  claim @cutoff == old @cutoff or @cutoff * (@ids.size - @markets.size * @guaranteed) <= @total

  proof one_has_spare(@markets.values(), @guaranteed)
  at = @donors.by_dear_fare.lowest() else never
  proof lowest_dear_fare_is_bounded(self, at)
  proof every_place_is_needed(self)
  @cutoff = proof_only(max(@cutoff, @donors.by_dear_fare.cents_of(at)))
  @crowded_at = @ids.size
  spec fare = @donors.by_dear_fare.cents_of(at)
  @markets.value_at(at).release_cheapest()

  // Only a trip with the lowest fare has moved.
  prove every row in @added {
    if is_kept(old @markets, row) and row.fare != fare { is_kept(@markets, row) }
  }

  prove every row in @added {
    if row.fare == fare { standing(row, @keep_from) == fare }
  }

  @donors.note_change(at, @markets, @guaranteed)
}

spec fn Sample.can_spare_free_trip(self) -> Bool {
  any held in @markets.values() { held.places > @guaranteed and held.has_free_trip() }
}

// Takes a place from the market with the lowest threshold, among those that can spare one. That
// keeps their thresholds close, so a fare has much the same chance in any of them.
inline fn Sample.drop_toward(edit self, size: Int, edit rng: Rng) {
  proved require not @donors.by_threshold.is_empty() and @donors.waiting is none
  claim @ids.size == old @ids.size - 1 and @markets.size == old @markets.size
  claim @added == old @added and @guaranteed == old @guaranteed and @crowded_at == old @crowded_at
  claim @places_set_aside() == (old self).places_set_aside()

  // No market that could have dropped a trip has a lower threshold.
  claim every market in 0..@markets.size {
    if @markets.value_at(market).places < (old @markets).value_at(market).places {
      (old @donors.by_threshold).is_lowest(market)
    }
  }

  // No paid trip loses its place while a free one could go.
  claim every market in 0..@markets.size {
    every trip: Trip {
      if (old self).can_spare_free_trip()
          and trip.fare > 0
          and (old @markets).value_at(market).has(trip) {
        @markets.value_at(market).has(trip)
      }
    }
  }

  claim @cutoff == old @cutoff or @cutoff * (old @ids.size - @markets.size * @guaranteed) <= @total

  at = @donors.by_threshold.lowest() else never
  spec before = @markets.values()
  spec threshold = capped(@donors.by_threshold.cents_of(at), @keep_from)
  proof lowest_threshold_is_bounded(self, at)
  proof free_trip_ranks_lowest(self, at)
  @cutoff = proof_only(max(@cutoff, threshold))
  dropped = @markets.value_at(at).drop_one(edit rng)

  // The dropped trip had a copy in its market, so its id is among those held.
  prove @ids.has(dropped.id) by {
    prove before[at].copies(dropped.id) >= 1
    prove before.sum(each => each.copies(dropped.id)) >= before[at].copies(dropped.id)
  }

  @donors.note_change(at, @markets, @guaranteed)

  // This is only for speed. If another trip has to go, its turn would start by catching up. Doing
  // that now overlaps the fetch of the dropped trip's id, which is slow in a large merge.
  if @ids.size - 1 > size { @donors.catch_up(@markets, @guaranteed) }
  @ids.swap_remove(dropped.id)
}

// Frees the room that dropped trips have left.
fn Sample.trim(edit self) {
  claim identical(self, Sample { ..old self, ids: @ids })
  claim @ids.keys() == (old @ids).keys()

  @ids.shrink_to_fit()
  for at in 0..@markets.size {
    invariant identical(@markets, old @markets)

    @markets.value_at(at).trim()
  }
}

// Returns the trips market by market, in the order that the markets first came.
pub fn Sample.rows(self, edit rng: Rng) -> List<Row> {
  claim result.size == @ids.size and result.sum(row => row.weight) == @total
  claim every row in result { has_trip(@added, row.id, row.market, row.fare) }
  claim every row in result { 0 <= row.fare <= row.weight }
  claim every row in @added {
    if is_kept(@markets, row) { result.has(row) }
  }

  claim every id: Int { result.count(row => row.id == id) == Int(@ids.has(id)) }
  claim every market: Text { weight_in(result, market) == total_of(@markets, market) }
  claim every market: Text { count_in(result, market) == places_of(@markets, market) }

  rows_of(@markets, edit rng)
}
