// All of the markets' parts of the sample, and the rule for which of them gives up a place.

part sample_lemmas

import random { Rng }
import ./donors { Donors }
import ./listing { is_kept, places_of, rows_of, total_of }
import ./market {
  Market, capped, dear_fare_is_bounded, free_trip_can_go, is_dear, threshold_is_bounded,
  weight_needs_a_place,
}
import ./pool { Cents, Trip }
import ./row {
  Row, count_in, dear_in, has_id, has_trip, other_weight_in, places_needed, size_needed, standing,
  weight_in,
}

pub type Places = Int where it >= 1

// Trimming a small sample more often than this would cost more time than the memory is worth.
const least_drops_per_trim = 1000

pub type Sample {
  pub readonly guaranteed: Places,
  pub readonly keep_from: Cents,
  // A market is never removed, so its position here is also its position in the rankings.
  pub readonly markets: Map<Text, Market> = Map(),
  // The trips that have a place now.
  pub readonly ids: Set<Int> = Set(),
  pub readonly total: Cents = 0,
  donors: Donors = Donors(),
  // How many places were filled when a dear trip was last released, or 0 if none has been.
  pub readonly crowded_at: Size = 0,
  // Lists keep the room of trips that were dropped, until they're trimmed.
  drops_since_trim: Int = 0,
  // Every trip that was added, with the weight that it came with.
  pub readonly added: ProofOnly<List<Row>> = proof_only([]),
  // The highest threshold at which any trip was dropped, rounded down to a cent and capped at the
  // amount, or else the highest fare that was released to be sampled.
  pub readonly highest_threshold: ProofOnly<Cents> = proof_only(0),
}
  claim every market: Text { total_of(@markets, market) == weight_in(@added, market) }
  claim every market: Text {
    places_of(@markets, market) >= min(@guaranteed, count_in(@added, market))
  }
  claim every id: Int {
    @markets.values().sum(each => each.copies(id)) == Int(@ids.has(id))
  }
  claim every id: Int {
    if @ids.has(id) { has_id(@added, id) }
  }
  claim @ids.size == @markets.values().sum(each => each.places)
  claim @total == @markets.values().sum(each => each.total)
  claim @total == @added.sum(row => row.weight)
  claim every market: Text { @markets.has(market) == (count_in(@added, market) > 0) }
  claim every market, held in @markets { is_drawn_from(@added, market, held) }
  claim @donors.are_true_of(@markets, @guaranteed)
  claim every row in @added {
    if standing(row, @keep_from) > @highest_threshold { is_kept(@markets, row) }
  }
  claim every row in @added {
    if standing(row, @keep_from) * @guaranteed > total_of(@markets, row.market) {
      is_kept(@markets, row)
    }
  }
  claim every row in @added {
    if places_of(@markets, row.market) < @guaranteed { is_kept(@markets, row) }
  }
  claim every row in @added { 0 <= row.fare <= row.weight }
  claim every held in @markets.values() { held.keep_from == @keep_from }
  claim every market, held in @markets { holds_no_more(@added, market, held, @crowded_at > 0) }
  claim @crowded_at <= size_needed(@added, @markets.keys(), @guaranteed, @keep_from)
  claim every row in @added {
    if @crowded_at == 0 and is_dear(row.fare, @keep_from) { is_kept(@markets, row) }
  }
  claim @crowded_at == 0 or (@keep_from > 0 and @added.size > 0)
  claim 0 <= @drops_since_trim <= (4 << 56) + least_drops_per_trim
  claim every method { @keep_from == old @keep_from }

// Whether a market has no more than it was given, and only samples weight that wasn't dear, unless
// it has released a trip. Only a crowded sample does that.
spec fn holds_no_more(added: [Row], market: Str, held: Market, is_crowded: Bool) -> Bool {
  dear = dear_in(added, market, held.keep_from)
  held.places <= count_in(added, market)
    and held.places_set_aside() <= dear
    and (is_crowded or held.places_set_aside() == dear)
    and if held.places_set_aside() == dear {
      held.sampled_weight() == other_weight_in(added, market, held.keep_from)
    }
}

spec fn is_drawn_from(added: [Row], market: Str, held: Market) -> Bool {
  every trip: Trip {
    if held.has(trip) { has_trip(added, trip.id, market, trip.fare) }
  }
}

pub fn Sample.new(guaranteed: Places, keep_from: Cents) -> Sample {
  claim result.added.size == 0 and result.ids.size == 0 and result.markets.size == 0
  claim result.guaranteed == guaranteed and result.highest_threshold == 0
  claim result.keep_from == keep_from and result.crowded_at == 0

  Sample { guaranteed, keep_from }
}

// Gives a trip a place of its own.
pub fn Sample.add(edit self, market: Str, trip: Trip, weight: Cents) {
  require not @ids.has(trip.id), weight <= Int.max_value() - @total
  proved require weight >= trip.fare
  claim @added == old @added + [Row { id: trip.id, market, fare: trip.fare, weight }]
  claim @ids.size == old @ids.size + 1 and @guaranteed == old @guaranteed
  claim every id: Int { @ids.has(id) == (id == trip.id or (old @ids).has(id)) }
  claim @markets.size == old @markets.size + Int(not (old @markets).has(market))
  claim @highest_threshold == old @highest_threshold and @crowded_at == old @crowded_at

  proof needs_only_grow(
    @added,
    Row { id: trip.id, market, fare: trip.fare, weight },
    @markets.keys(),
    @guaranteed,
    @keep_from,
  )
  at = @markets.position(market) else @markets.position_or_insert(market, Market(@keep_from))

  // The prover finds this alone, but only after a search that's close to its limit.
  prove @markets.value_at(at).places <= @markets.values().sum(each => each.places)
  prove holds_no_more(@added, market, @markets.value_at(at), @crowded_at > 0) by {
    absent_market_has_nothing(@added, market, @keep_from)
  }

  @markets.value_at(at).add(trip, weight)
  @ids.add(trip.id)
  @total += weight
  @added = proof_only(@added + [Row { id: trip.id, market, fare: trip.fare, weight }])
  prove holds_no_more(@added, market, @markets.value_at(at), @crowded_at > 0)
  prove every name, held in @markets { holds_no_more(@added, name, held, @crowded_at > 0) } by {
    cases name == market
    others_are_untouched(
      old @added,
      Row { id: trip.id, market, fare: trip.fare, weight },
      name,
      held,
      @crowded_at > 0,
    )
  }

  @donors.note_change(at, @markets, @guaranteed)
}

spec fn Sample.can_spare_free_trip(self) -> Bool {
  any held in @markets.values() { held.places > @guaranteed and held.has_free_trip() }
}

// Gives up places until the trips fit in `size`. If no sampled trip can go, the dear trips don't
// all fit, so the cheapest are sampled too. That keeps the size, the totals and the guarantees,
// which come before the amount.
pub fn Sample.shrink_to(edit self, size: Int, edit rng: Rng) {
  proved require size >= @markets.size * @guaranteed
  spec spare_places = size + 1 - old @markets.size * old @guaranteed

  claim @ids.size == min(size, old @ids.size) and @markets.size == old @markets.size
  claim @added == old @added and @guaranteed == old @guaranteed
  claim @highest_threshold == old @highest_threshold or @highest_threshold * spare_places <= @total
  claim @crowded_at == old @crowded_at or @crowded_at > size

  while @ids.size > size {
    decreases @ids.size + @markets.values().sum(each => each.places_set_aside())
    invariant min(size, old @ids.size) <= @ids.size <= old @ids.size
    invariant @markets.size == old @markets.size and @total == old @total
    invariant @added == old @added and @guaranteed == old @guaranteed
    invariant @keep_from == old @keep_from and @donors.are_true_of(@markets, @guaranteed)
    invariant @highest_threshold == old @highest_threshold
      or @highest_threshold * spare_places <= @total
    invariant @crowded_at == old @crowded_at or @crowded_at > size

    @donors.catch_up(@markets, @guaranteed)
    if @donors.by_threshold.is_empty() {
      @release_cheapest()
    } else {
      @drop_toward(size, edit rng)

      // A trim visits every trip, so it waits for enough drops to pay for that.
      if @drops_since_trim < 4 * @ids.size + least_drops_per_trim {
        @drops_since_trim += 1
      } else {
        @trim()
      }
    }
  }
}

// Frees the room that dropped trips have left.
fn Sample.trim(edit self) {
  claim identical(self, Sample { ..old self, ids: @ids, drops_since_trim: 0 })
  claim @ids.keys() == (old @ids).keys()

  @ids.shrink_to_fit()
  for at in 0..@markets.size {
    invariant identical(@markets, old @markets)

    @markets.value_at(at).trim()
  }

  @drops_since_trim = 0
}

fn Sample.release_cheapest(edit self) {
  proved require @ids.size > @markets.size * @guaranteed
  proved require @donors.by_threshold.is_empty() and @donors.waiting is none
  claim @ids.size == old @ids.size and @markets.size == old @markets.size
  claim @added == old @added and @guaranteed == old @guaranteed and @crowded_at == @ids.size
  claim @markets.values().sum(each => each.places_set_aside())
    == (old @markets).values().sum(each => each.places_set_aside()) - 1

  // No market that's above its guarantee has a cheaper trip set aside.
  claim every market in 0..@markets.size {
    if @markets.value_at(market).places_set_aside()
        < (old @markets).value_at(market).places_set_aside() {
      (old @donors.by_dear_fare).is_lowest(market)
    }
  }

  claim @highest_threshold == old @highest_threshold
    or @highest_threshold * (@ids.size - @markets.size * @guaranteed) <= @total

  proof one_has_spare(@markets.values(), @guaranteed)
  at = @donors.by_dear_fare.lowest() else never
  proof lowest_dear_fare_is_bounded(self, at)
  proof every_place_is_needed(self)
  @highest_threshold = proof_only(max(@highest_threshold, @donors.by_dear_fare.cents_of(at)))
  @crowded_at = @ids.size
  spec fare = @donors.by_dear_fare.cents_of(at)
  @markets.value_at(at).release_cheapest()

  // Only a trip with the lowest fare has moved.
  prove every row in @added {
    if is_kept(old @markets, row) and row.fare != fare { is_kept(@markets, row) }
  }

  prove every row in @added {
    if row.fare == fare { standing(row, @keep_from) == fare }
  }

  @donors.note_change(at, @markets, @guaranteed)
}

// Takes a place from the market with the lowest threshold, among those that can spare one. That
// keeps their thresholds close, so a fare has much the same chance in any of them.
inline fn Sample.drop_toward(edit self, size: Int, edit rng: Rng) {
  proved require not @donors.by_threshold.is_empty() and @donors.waiting is none
  claim @ids.size == old @ids.size - 1 and @markets.size == old @markets.size
  claim @added == old @added and @guaranteed == old @guaranteed and @crowded_at == old @crowded_at
  claim @markets.values().sum(each => each.places_set_aside())
    == (old @markets).values().sum(each => each.places_set_aside())
  claim every market in 0..@markets.size {
    if @markets.value_at(market).places < (old @markets).value_at(market).places {
      (old @donors.by_threshold).is_lowest(market)
    }
  }

  // No paid trip loses its place while a free one could go.
  claim every market in 0..@markets.size {
    every trip: Trip {
      if (old self).can_spare_free_trip()
          and trip.fare > 0
          and (old @markets).value_at(market).has(trip) {
        @markets.value_at(market).has(trip)
      }
    }
  }

  claim @highest_threshold == old @highest_threshold
    or @highest_threshold * (old @ids.size - @markets.size * @guaranteed) <= @total

  at = @donors.by_threshold.lowest() else never
  spec before = @markets.values()
  spec threshold = capped(@donors.by_threshold.cents_of(at), @keep_from)
  proof lowest_threshold_is_bounded(self, at)
  proof free_trip_ranks_lowest(self, at)
  @highest_threshold = proof_only(max(@highest_threshold, threshold))
  dropped = @markets.value_at(at).drop_one(edit rng)

  // The dropped trip had a copy in its market, so its id is among those held.
  prove @ids.has(dropped.id) by {
    prove before[at].copies(dropped.id) >= 1
    prove before.sum(each => each.copies(dropped.id)) >= before[at].copies(dropped.id)
  }

  @donors.note_change(at, @markets, @guaranteed)

  // This is only for speed. If another trip has to go, its turn would start by catching up. Doing
  // that now overlaps the fetch of the dropped trip's id, which is slow in a large merge.
  if @ids.size - 1 > size { @donors.catch_up(@markets, @guaranteed) }
  @ids.swap_remove(dropped.id)
}

// Returns the trips market by market, in the order that the markets first came.
pub fn Sample.rows(self, edit rng: Rng) -> List<Row> {
  claim result.size == @ids.size and result.sum(row => row.weight) == @total
  claim every row in result { has_trip(@added, row.id, row.market, row.fare) }
  claim every row in result { 0 <= row.fare <= row.weight }
  claim every row in @added {
    if is_kept(@markets, row) { result.has(row) }
  }

  claim every id: Int { result.count(row => row.id == id) == Int(@ids.has(id)) }
  claim every market: Text { weight_in(result, market) == total_of(@markets, market) }
  claim every market: Text { count_in(result, market) == places_of(@markets, market) }

  rows_of(@markets, edit rng)
}
