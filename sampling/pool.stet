// Trips that have the same adjusted weight. A pool stores the total of those weights, so the total
// stays exact even when one trip's share isn't a whole number of cents.

part pool_lemmas

import random { Rng }

pub type Cents = Int where it >= 0

pub data Trip { id: Int, fare: Cents }
pub data WeightedTrip { trip: Trip, weight: Cents }

pub data Pool { trips: List<Trip>, weight: Cents }

// The exact fraction `cents / ways`.
pub data Share { cents: Cents, ways: Size }

pub fn Share.exceeds(self, other: Share) -> Bool {
  i128(@cents) * other.ways > i128(other.cents) * @ways
}

// Returns the adjusted weight of each of the pool's trips.
pub fn Pool.share(self) -> Share { Share { cents: @weight, ways: @trips.size } }

// These compare each trip's share of the pool's weight with the fraction `cents / ways`.
pub spec fn Pool.is_above(self, cents: Int, ways: Int) -> Bool {
  @weight * ways > cents * @trips.size
}

pub spec fn Pool.outweighs(self, other: Pool) -> Bool { @is_above(other.weight, other.trips.size) }

// Whether the trip is here, and its share is exactly that weight.
pub spec fn Pool.keeps(self, kept: WeightedTrip) -> Bool {
  @trips.has(kept.trip) and @weight == kept.weight * @trips.size
}

pub spec fn Pool.covers_fares(self) -> Bool {
  every trip in @trips { trip.fare * @trips.size <= @weight }
}

// Counts the trips that have this id.
pub spec fn Pool.copies(self, id: Int) -> Int { @trips.count(trip => trip.id == id) }

pub spec fn total_places(pools: [Pool]) -> Int { pools.sum(pool => pool.trips.size) }

pub spec fn total_weight(pools: [Pool]) -> Int { pools.sum(pool => pool.weight) }

pub spec fn total_copies(pools: [Pool], id: Int) -> Int { pools.sum(pool => pool.copies(id)) }

// Whether each pool has a larger share than the next.
pub spec fn is_in_order(pools: [Pool]) -> Bool {
  every at in 1..pools.size { pools[at - 1].outweighs(pools[at]) }
}

pub spec fn is_in(pools: [Pool], trip: Trip) -> Bool {
  any pool in pools { pool.trips.has(trip) }
}

// Whether this pool has just the trips and the weight of those two.
pub spec fn Pool.is_union(self, one: Pool, other: Pool) -> Bool {
  @weight == one.weight + other.weight
    and @trips.size == one.trips.size + other.trips.size
    and (every id: Int { @copies(id) == one.copies(id) + other.copies(id) })
    and every trip: Trip {
      @trips.has(trip) == (one.trips.has(trip) or other.trips.has(trip))
    }
}

// Adds another pool's trips and weight to this one.
pub fn Pool.absorb(edit self, take other: Pool) {
  require other.weight <= Int.max_value() - @weight
  claim @is_union(old self, old other)

  // One pool may hold most of the sample, so it's the shorter list that moves.
  if other.trips.size > @trips.size { swap(edit @trips, edit other.trips) }
  @trips.extend(other.trips)
  @weight += other.weight
}

// Lets a claim name the number that `rng.below(n)` draws next, and the generator that it leaves.
pub fn next_below(take rng: Rng, n: Int) -> (Int, Rng) {
  require n >= 1

  drawn = rng.below(n)
  (drawn, rng)
}

// Shares the weight out in whole cents. The odd cents are spread evenly from a random start, so
// that each trip's weight is its exact share on average.
pub fn Pool.share_out(self, edit rng: Rng) -> List<WeightedTrip> {
  require @trips.size > 0
  claim result.sum(kept => kept.weight) == @weight
  claim result.size == @trips.size
  claim every at, kept in result { kept.trip == @trips[at] }
  claim every at, kept in result {
    kept.weight == @cents_for(at, next_below(old rng, @trips.size).0)
  }

  claim every kept: WeightedTrip {
    if @keeps(kept) { result.has(kept) }
  }

  claim if @covers_fares() {
    every kept in result { kept.weight >= kept.trip.fare }
  }

  claim every id: Int { result.count(kept => kept.trip.id == id) == @copies(id) }

  ways = @trips.size
  var shared_out = List<WeightedTrip>(), carry = rng.below(ways)
  spec start = carry
  for at, trip in @trips {
    invariant shared_out.sum(kept => kept.weight) * ways + carry == @weight * at + start
    invariant carry == (@weight * at + start) % ways
    invariant every earlier, kept in shared_out { kept.weight == @cents_for(earlier, start) }
    invariant every id: Int {
      shared_out.count(kept => kept.trip.id == id) == @trips[..at].count(each => each.id == id)
    }

    proof carry_gives_cents(self, at, start)
    due = i128(@weight) + carry
    shared_out.push(WeightedTrip { trip, weight: Int(due / ways) })
    carry = Int(due % ways)
  }

  prove every kept: WeightedTrip {
    if @keeps(kept) { shared_out.has(kept) }
  } by {
    if @trips.find(kept.trip) is some(at) { whole_share_is_exact(self, at, start, kept.weight) }
  }

  shared_out
}

// The weight of the trip at `at`, if the odd cents are spread from `start`.
pub spec fn Pool.cents_for(self, at: Int, start: Int) -> Int {
  ways = max(1, @trips.size)
  (@weight * (at + 1) + start) / ways - (@weight * at + start) / ways
}

// Over all of the starts, a trip's weight averages out to its exact share.
pub proof fn rounding_is_fair(pool: Pool, at: Int) {
  require 0 <= at < pool.trips.size

  spec ways = pool.trips.size

  claim range_list(0, ways).sum(start => pool.cents_for(at, start)) == pool.weight

  quotients_add_up(pool.weight * (at + 1), ways, ways)
  quotients_add_up(pool.weight * at, ways, ways)
}
