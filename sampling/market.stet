// One market's part of the sample. Its dear trips, whose fares are at or above the sampler's
// amount, are set aside with the weights that they came with. The others are sampled.

part market_lemmas

import random { Rng }
import ./pool { Cents, Trip, WeightedTrip }
import ./reservoir { Reservoir }

pub spec fn is_dear(fare: Int, keep_from: Int) -> Bool { 0 < keep_from <= fare }

// Limits a weight or a threshold to the amount, if there is one.
pub spec fn capped(cents: Int, keep_from: Int) -> Int {
  if keep_from > 0 { min(cents, keep_from) } else { cents }
}

pub type Market {
  // The amount, or 0 if no trip is dear.
  pub readonly keep_from: Cents,
  // The cheapest comes out first.
  set_aside: Heap<WeightedTrip> = Heap(),
  sampled: Reservoir = Reservoir(),
  pub readonly places: Size = 0,
  pub readonly total: Cents = 0,
}
  claim @places == @set_aside.size + @sampled.places
  claim @total == @set_aside.items().sum(kept => kept.weight) + @sampled.total
  claim every kept in @set_aside.items() { 0 < @keep_from <= kept.trip.fare <= kept.weight }
  claim is_heap(@set_aside.items(), is_cheaper)
  claim every method { @keep_from == old @keep_from }

fn is_cheaper(a: WeightedTrip, b: WeightedTrip) -> Bool { a.trip.fare < b.trip.fare }

// Counts the trips that have this id.
pub spec fn Market.copies(self, id: Int) -> Int {
  claim result >= 0

  @set_aside.items().count(kept => kept.trip.id == id) + @sampled.copies(id)
}

pub spec fn Market.has(self, trip: Trip) -> Bool {
  @sampled.has(trip) or any kept in @set_aside.items() { kept.trip == trip }
}

// Whether the trip has exactly that weight, and is still set aside if it's dear.
pub spec fn Market.keeps(self, kept: WeightedTrip) -> Bool {
  if is_dear(kept.trip.fare, @keep_from) {
    @set_aside.items().has(kept)
  } else {
    @sampled.keeps(kept)
  }
}

pub spec fn Market.places_set_aside(self) -> Int { @set_aside.size }

pub spec fn Market.sampled_weight(self) -> Int { @sampled.total }

pub spec fn Market.has_free_trip(self) -> Bool { @sampled.has_free_trip() }

pub spec fn Market.has_threshold(self, cents: Int) -> Bool {
  if @sampled.places == 1 {
    @sampled.total == 0 and cents == 0
  } else {
    @sampled.places >= 2 and @sampled.has_threshold(cents)
  }
}

// Whether this is the lowest fare that's set aside.
pub spec fn Market.has_cheapest(self, fare: Int) -> Bool {
  (any kept in @set_aside.items() { kept.trip.fare == fare })
    and every kept in @set_aside.items() { kept.trip.fare >= fare }
}

pub fn Market.new(keep_from: Cents) -> Market {
  claim result.places == 0 and result.total == 0 and result.keep_from == keep_from
  claim result.places_set_aside() == 0 and result.sampled_weight() == 0
  claim every id: Int { result.copies(id) == 0 }
  claim every trip: Trip { not result.has(trip) }

  Market { keep_from }
}

// Gives a trip a place of its own.
pub fn Market.add(edit self, trip: Trip, weight: Cents) {
  require weight <= Int.max_value() - @total
  proved require weight >= trip.fare
  proved require @places < Size.largest()
  spec dear = is_dear(trip.fare, old @keep_from)

  claim @places == old @places + 1 and @total == old @total + weight
  claim @places_set_aside() == (old self).places_set_aside() + Int(dear)
  claim @sampled_weight() == (old self).sampled_weight() + if dear { 0 } else { weight }
  claim every id: Int { @copies(id) == (old self).copies(id) + Int(id == trip.id) }
  claim every other: Trip {
    if @has(other) { other == trip or (old self).has(other) }
  }

  claim @keeps(WeightedTrip { trip, weight })
  claim every kept: WeightedTrip {
    if (old self).keeps(kept) { @keeps(kept) }
  }

  if @keep_from > 0 and trip.fare >= @keep_from {
    @set_aside.push(WeightedTrip { trip, weight }, is_cheaper)
  } else {
    @sampled.add(trip, weight)
  }

  @places += 1
  @total += weight
}

// Whether a sampled trip can go. The last one has to stay if it has any weight, since the market's
// total would lose that.
pub fn Market.can_drop(self) -> Bool {
  @sampled.places >= 2 or (@sampled.places == 1 and @sampled.total == 0)
}

// Returns the weight that `drop_one` would raise lighter survivors to, rounded down to a cent.
pub fn Market.threshold(self) -> Cents {
  require @can_drop()
  claim @has_threshold(result)

  if @sampled.places == 1 { 0 } else { @sampled.threshold() }
}

// Gives up one of the sampled trips' places, and returns the trip that lost it.
pub fn Market.drop_one(edit self, edit rng: Rng) -> Trip {
  require @can_drop()
  claim @places == old @places - 1 and @total == old @total
  claim identical(@set_aside, old @set_aside) and @sampled_weight() == (old self).sampled_weight()
  claim every id: Int { @copies(id) == (old self).copies(id) - Int(id == result.id) }
  claim every trip: Trip {
    if @has(trip) { (old self).has(trip) }
  }

  claim every trip: Trip {
    if (old self).has(trip) and trip != result { @has(trip) }
  }

  claim if (old self).has_threshold(0) { result.fare == 0 }

  // A trip keeps its weight if it's dear, or weighs more than the threshold.
  claim every cents: Cents {
    every kept: WeightedTrip {
      if (old self).has_threshold(cents)
          and (is_dear(kept.trip.fare, @keep_from) or kept.weight > cents)
          and (old self).keeps(kept) {
        @keeps(kept)
      }
    }
  }

  dropped = if @sampled.places == 1 { @sampled.drop_last() } else { @sampled.drop_one(edit rng) }
  @places -= 1
  dropped
}

// Returns the lowest fare that's set aside, if any is.
pub fn Market.cheapest_set_aside(self) -> Cents? {
  claim (result is not none) == (@places_set_aside() > 0)
  claim if result is some(fare) { @has_cheapest(fare) }

  @set_aside.peek()?.trip.fare
}

// Leaves the cheapest trip that's set aside to be sampled with the others.
pub fn Market.release_cheapest(edit self) {
  proved require @places_set_aside() > 0
  claim @places == old @places and @total == old @total
  claim @places_set_aside() == (old self).places_set_aside() - 1
  claim every id: Int { @copies(id) == (old self).copies(id) }
  claim every trip: Trip {
    if @has(trip) { (old self).has(trip) }
  }

  claim every fare: Cents {
    every kept: WeightedTrip {
      if (old self).has_cheapest(fare) and kept.trip.fare != fare and (old self).keeps(kept) {
        @keeps(kept)
      }
    }
  }

  released = @set_aside.pop(is_cheaper) else never
  @sampled.add(released.trip, released.weight)
}

// Frees spare memory.
pub fn Market.trim(edit self) {
  claim identical(self, old self)

  @set_aside.shrink_to_fit()
  @sampled.trim()
}

// Returns every trip, with its adjusted weight in whole cents.
pub fn Market.share_out(self, edit rng: Rng) -> List<WeightedTrip> {
  claim result.sum(kept => kept.weight) == @total
  claim result.size == @places
  claim every kept in result { @has(kept.trip) and kept.weight >= kept.trip.fare }
  claim every kept: WeightedTrip {
    if @keeps(kept) { result.has(kept) }
  }

  claim every id: Int { result.count(kept => kept.trip.id == id) == @copies(id) }

  @set_aside.unordered() + @sampled.share_out(edit rng)
}
