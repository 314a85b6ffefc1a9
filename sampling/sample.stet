// All of the markets' reservoirs, and the rule for which of them gives up a place.

import random { Rng }
import ./pool { Cents, Trip }
import ./ranking { Ranking }
import ./reservoir { Reservoir }

pub type Places = Int where it >= 1

// A sampled trip. `weight` is the fares that it stands for, including its own. Both are in cents.
pub data Row { id: Int, market: Text, fare: Int, weight: Int }

pub type Sample {
  pub readonly guaranteed: Places,
  // A market is never removed, so its position here is also its position in the ranking.
  pub readonly markets: Map<Text, Reservoir> = Map(),
  // The trips that have a place now.
  pub readonly ids: Set<Int> = Set(),
  pub readonly total: Cents = 0,
  // The markets that have more than their guaranteed places.
  ranking: Ranking = Ranking(),
}

pub fn Sample.new(guaranteed: Places) -> Sample { Sample { guaranteed } }

pub fn Sample.places(self) -> Size { @ids.size }

// Gives a trip a place of its own.
pub fn Sample.add(edit self, market: Str, trip: Trip, weight: Cents) {
  require not @ids.has(trip.id), weight <= Int.max_value() - @total

  at = @markets.position_or_insert(market, Reservoir())
  @markets.value_at(at).add(trip, weight)
  @ids.add(trip.id)
  @total += weight
  @ranking.set(at, rank(@markets.value_at(at), @guaranteed))
}

// Takes a place from the market with the lowest threshold, among those that can spare one. That
// keeps their thresholds close, so a fare has much the same chance in any of them.
pub fn Sample.drop_one(edit self, edit rng: Rng) {
  at = @ranking.lowest() else panic("no market has a place to spare")
  dropped = @markets.value_at(at).drop_one(edit rng)
  @ids.swap_remove(dropped.id)
  @ranking.set(at, rank(@markets.value_at(at), @guaranteed))
}

// Returns the trips market by market, in the order that the markets first came.
pub fn Sample.rows(self, edit rng: Rng) -> List<Row> {
  var rows = List<Row>()
  for market, reservoir in @markets {
    rows.append(reservoir.share_out(edit rng).map(kept => {
      Row { id: kept.trip.id, market, fare: kept.trip.fare, weight: kept.weight }
    }))
  }

  rows
}

// Returns a market's threshold, or none if it can't spare a place.
fn rank(reservoir: Reservoir, guaranteed: Places) -> Cents? {
  if reservoir.places > guaranteed { reservoir.threshold() } else { none }
}
