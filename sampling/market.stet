// One market's part of the sample. Its dear trips, whose fares are at or above the sampler's
// amount, are set aside with the weights that they came with. The others are sampled.

import random { Rng }
import ./pool { Cents, Trip, WeightedTrip }
import ./reservoir { Reservoir }

pub spec fn is_dear(fare: Int, keep_from: Int) -> Bool { 0 < keep_from <= fare }

pub type Market {
  // The amount, or 0 if no trip is dear.
  pub readonly keep_from: Cents,
  // The cheapest comes out first.
  set_aside: Heap<WeightedTrip> = Heap(),
  sampled: Reservoir = Reservoir(),
  pub readonly places: Size = 0,
  pub readonly total: Cents = 0,
}
  claim @places == @set_aside.size + @sampled.places
  claim @total == @set_aside.items().sum(kept => kept.weight) + @sampled.total
  claim every kept in @set_aside.items() { 0 < @keep_from <= kept.trip.fare <= kept.weight }
  claim is_heap(@set_aside.items(), is_cheaper)

fn is_cheaper(a: WeightedTrip, b: WeightedTrip) -> Bool { a.trip.fare < b.trip.fare }

// Counts the trips that have this id.
pub spec fn Market.copies(self, id: Int) -> Int {
  claim result >= 0

  @set_aside.items().count(kept => kept.trip.id == id) + @sampled.copies(id)
}

pub spec fn Market.has(self, trip: Trip) -> Bool {
  @sampled.has(trip) or any kept in @set_aside.items() { kept.trip == trip }
}

// Whether the trip has exactly that weight, and is still set aside if it's dear.
pub spec fn Market.keeps(self, kept: WeightedTrip) -> Bool {
  if is_dear(kept.trip.fare, @keep_from) {
    @set_aside.items().has(kept)
  } else {
    @sampled.keeps(kept)
  }
}

pub spec fn Market.has_free_trip(self) -> Bool { @sampled.has_free_trip() }

pub spec fn Market.has_threshold(self, cents: Int) -> Bool {
  if @sampled.places == 1 {
    @sampled.total == 0 and cents == 0
  } else {
    @sampled.places >= 2 and @sampled.has_threshold(cents)
  }
}

pub fn Market.new(keep_from: Cents) -> Market { Market { keep_from } }

// Gives a trip a place of its own.
pub fn Market.add(edit self, trip: Trip, weight: Cents) {
  require weight <= Int.max_value() - @total
  proved require weight >= trip.fare
  proved require @places < 1 << 56  // So one more is still a Size.

  if @keep_from > 0 and trip.fare >= @keep_from {
    @set_aside.push(WeightedTrip { trip, weight }, is_cheaper)
  } else {
    @sampled.add(trip, weight)
  }

  @places += 1
  @total += weight
}

// Whether a sampled trip can go. The last one has to stay if it has any weight, since the market's
// total would lose that.
pub fn Market.can_drop(self) -> Bool {
  @sampled.places >= 2 or (@sampled.places == 1 and @sampled.total == 0)
}

// Returns the weight that `drop_one` would raise lighter survivors to, rounded down to a cent.
pub fn Market.threshold(self) -> Cents {
  require @can_drop()

  if @sampled.places == 1 { 0 } else { @sampled.threshold() }
}

// No trip that's set aside weighs less than the amount.
pub spec fn capped(cents: Int, keep_from: Int) -> Int {
  if keep_from > 0 { min(cents, keep_from) } else { cents }
}

pub proof fn threshold_is_bounded(market: Market, cents: Int) {
  require market.has_threshold(cents)
  claim cents >= 0 and capped(cents, market.keep_from) * (market.places - 1) <= market.total
}

// Gives up one of the sampled trips' places, and returns the trip that lost it.
pub fn Market.drop_one(edit self, edit rng: Rng) -> Trip {
  require @can_drop()

  dropped = if @sampled.places == 1 { @sampled.drop_last() } else { @sampled.drop_one(edit rng) }
  @places -= 1
  dropped
}

// Returns the lowest fare that's set aside, if any is.
pub fn Market.cheapest_set_aside(self) -> Cents? { @set_aside.peek()?.trip.fare }

// Leaves the cheapest trip that's set aside to be sampled with the others.
pub fn Market.release_cheapest(edit self) {
  proved require @cheapest_set_aside() is not none

  released = @set_aside.pop(is_cheaper) else never
  @sampled.add(released.trip, released.weight)
}

// Returns every trip, with its adjusted weight in whole cents.
pub fn Market.share_out(self, edit rng: Rng) -> List<WeightedTrip> {
  @set_aside.unordered() + @sampled.share_out(edit rng)
}
