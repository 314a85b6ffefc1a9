// The arithmetic behind the market's claims.

part of market

// All of the places but one stand for at least the threshold, or else for at least the amount.
pub proof fn threshold_is_bounded(market: Market, cents: Int) {
  require market.has_threshold(cents)
  claim cents >= 0 and capped(cents, market.keep_from) * (market.places - 1) <= market.total

  if market.sampled.places >= 2 { reservoir.threshold_is_bounded(market.sampled, cents) }
  weights_add_up(market.set_aside.items(), capped(cents, market.keep_from))
}

pub proof fn free_trip_can_go(market: Market, cents: Int) {
  require market.has_free_trip()
  claim market.can_drop() and if market.has_threshold(cents) { cents == 0 }
}

// When no sampled trip can go, all of the places but one are set aside.
pub proof fn dear_fare_is_bounded(market: Market, fare: Int) {
  require not market.can_drop(), market.has_cheapest(fare)
  claim fare >= 0 and fare * (market.places - 1) <= market.total

  weights_add_up(market.set_aside.items(), fare)
}

pub proof fn weight_needs_a_place(market: Market) {
  claim market.places >= market.places_set_aside() + Int(market.sampled_weight() > 0)
}

proof fn weights_add_up(trips: [WeightedTrip], least: Int) {
  require every kept in trips { kept.weight >= least }
  claim trips.sum(kept => kept.weight) >= least * trips.size
}
