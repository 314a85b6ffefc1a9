// One market's sampled trips. They shrink by the step of VarOpt sampling (Cohen, Duffield, Kaplan,
// Lund and Thorup, 2009), in whole numbers.
//
// To drop a trip, that step finds the *threshold* at which the chances min(1, weight / threshold)
// add up to one less than the number of trips. Each trip survives with its chance. The survivors
// that were below the threshold are raised to it, which makes up exactly for the one that went.

part reservoir_lemmas

import random { Rng }
import ./at_risk { AtRisk, find_at_risk, is_at_risk }
import ./pool {
  Cents, Pool, Trip, WeightedTrip, is_in, is_in_order, next_below, total_copies, total_places,
  total_weight,
}
import ./pool_list { PoolList, is_added_at, is_joined }

pub type Reservoir {
  // Trips with equal shares are always in one pool, which keeps the list short when many fares are
  // the same.
  list: PoolList = PoolList(),
  pub readonly places: Size = 0,
  pub readonly total: Cents = 0,
}
  claim @places == total_places(@pools())
  claim @total == total_weight(@pools())
  claim every pool in @pools() { pool.trips.size > 0 }
  claim every pool in @pools() { pool.covers_fares() }
  claim is_in_order(@pools())

spec fn Reservoir.pools(self) -> [Pool] { @list.items() }

// Counts the trips that have this id.
pub spec fn Reservoir.copies(self, id: Int) -> Int {
  claim result >= 0

  total_copies(@pools(), id)
}

pub spec fn Reservoir.has(self, trip: Trip) -> Bool { is_in(@pools(), trip) }

// Whether the trip is here, and its adjusted weight is exactly the one that's given.
pub spec fn Reservoir.keeps(self, kept: WeightedTrip) -> Bool {
  any pool in @pools() { pool.keeps(kept) }
}

// Whether a trip here stands for no fares at all.
pub spec fn Reservoir.has_free_trip(self) -> Bool {
  any pool in @pools() { pool.weight == 0 }
}

// Adds up each trip's chance of surviving, min(1, weight / threshold), for a threshold of
// `cents / ways`. The sum is multiplied by `cents`, to make it a whole number.
spec fn chances(pools: [Pool], cents: Int, ways: Int) -> Int {
  pools.sum(pool => min(pool.weight * ways, cents * pool.trips.size))
}

// Whether this is the threshold, rounded down to a cent. That's the highest whole number at which
// the chances still fill all of the places but one. But it's 0 if there's a free trip, which can go
// without any other being raised.
pub spec fn Reservoir.has_threshold(self, cents: Int) -> Bool {
  opaque

  if @has_free_trip() { return cents == 0 }

  cents >= 0
    and chances(@pools(), cents, 1) >= (@places - 1) * cents
    and chances(@pools(), cents + 1, 1) < (@places - 1) * (cents + 1)
}

pub fn Reservoir.new() -> Reservoir {
  claim result.places == 0 and result.total == 0
  claim every id: Int { result.copies(id) == 0 }
  claim every trip: Trip { not result.has(trip) }

  Reservoir {}
}

// Gives a trip a place of its own.
pub fn Reservoir.add(edit self, trip: Trip, weight: Cents) {
  require weight <= Int.max_value() - @total
  proved require weight >= trip.fare
  proved require @places < Size.largest()
  claim @places == old @places + 1 and @total == old @total + weight
  claim every id: Int { @copies(id) == (old self).copies(id) + Int(id == trip.id) }
  claim every other: Trip {
    if @has(other) { other == trip or (old self).has(other) }
  }

  claim @keeps(WeightedTrip { trip, weight })
  claim every kept: WeightedTrip {
    if (old self).keeps(kept) { @keeps(kept) }
  }

  @list.add(Pool { trips: [trip], weight })
  prove every at: Int {
    if is_added_at(at, Pool { trips: [trip], weight }, (old self).pools(), @list.items()) {
      has_one_more(WeightedTrip { trip, weight }, (old self).pools(), @list.items())
    }
  } by {
    adding_keeps_order(at, trip, weight, (old self).pools(), @list.items())
  }

  @places += 1
  @total += weight
}

// Returns the weight that `drop_one` would raise lighter survivors to, rounded down to a cent.
pub fn Reservoir.threshold(self) -> Cents {
  require @places >= 2
  claim @has_threshold(result)

  if @list.get(@list.size() - 1).weight == 0 { return 0 }

  at_risk = @at_risk()
  exact = at_risk.threshold()
  proof threshold_rounds_down(@pools(), at_risk)
  exact.cents / exact.ways
}

pub proof fn threshold_is_bounded(reservoir: Reservoir, cents: Int) {
  require reservoir.has_threshold(cents)
  claim cents >= 0 and cents * (reservoir.places - 1) <= reservoir.total
}

// Gives up one place, and returns the trip that lost it. Its weight goes to the others at risk.
pub fn Reservoir.drop_one(edit self, edit rng: Rng) -> Trip {
  require @places >= 2
  spec risk = (old self).at_risk()

  claim @places == old @places - 1 and @total == old @total
  claim every id: Int { @copies(id) == (old self).copies(id) - Int(id == result.id) }
  claim every trip: Trip {
    if @has(trip) { (old self).has(trip) }
  }

  claim every trip: Trip {
    if (old self).has(trip) and trip != result { @has(trip) }
  }

  claim if (old self).has_threshold(0) { result.fare == 0 }

  // Trips above the threshold are left alone, and the other survivors are raised to it.
  claim @pools().size == risk.first + 1
    and @pools()[..risk.first] == (old self).pools()[..risk.first]
  claim @pools()[risk.first].weight == risk.weight
    and @pools()[risk.first].trips.size == risk.count - 1

  // So a trip that weighs more than the rounded threshold keeps its weight.
  claim every cents: Cents {
    every kept: WeightedTrip {
      if (old self).has_threshold(cents) and kept.weight > cents and (old self).keeps(kept) {
        @keeps(kept)
      }
    }
  }

  // One draw picks among all of the tickets, and the next among all of the holder's trips.
  claim if risk.weight > 0 {
    (ticket, later_rng) = next_below(old rng, risk.weight)
    trips = (old self).pools()[(old self).holder_of(ticket, risk)].trips
    (drawn_seat, last_rng) = next_below(later_rng, trips.size)
    result == trips[drawn_seat] and identical(rng, last_rng)
  }

  at_risk = @at_risk()
  @list.gather(at_risk.first)
  loser = @choose_loser(at_risk, edit rng)
  proof holder_goes_by_pools(old self, self, at_risk)

  // The prover finds this alone, but only after a long search.
  prove if risk.weight > 0 {
    loser == (old self).holder_of(next_below(old rng, risk.weight).0, risk)
  }

  seat = rng.below(@list.get(loser).trips.size)
  proof threshold_covers_fares(@pools(), at_risk)
  prove every cents: Cents {
    every kept: WeightedTrip {
      if @has_threshold(cents) and kept.weight > cents and @keeps(kept) {
        is_safe(self, at_risk, kept)
      }
    }
  } by {
    heavier_is_safe(self, at_risk, cents, kept)
  }

  spec before = @pools()
  dropped = @list.remove_and_join(at_risk.first, loser, seat)
  proof joining_loses_one_copy(dropped, at_risk.first, loser, before, @list.items())
  @places -= 1
  dropped
}

// Gives up the only place, and returns its trip. That has to weigh nothing, as no other is left to
// take its weight.
pub fn Reservoir.drop_last(edit self) -> Trip {
  require @places == 1, @total == 0
  claim @places == 0 and @total == 0 and result.fare == 0
  claim every id: Int { @copies(id) == (old self).copies(id) - Int(id == result.id) }
  claim every trip: Trip { not @has(trip) and (old self).has(trip) == (trip == result) }

  dropped = @list.get(0).trips[0]
  self = Reservoir()
  dropped
}

// Frees spare memory.
pub fn Reservoir.trim(edit self) {
  claim identical(self, old self)

  @list.trim()
}

// Returns every trip, with its adjusted weight in whole cents.
pub fn Reservoir.share_out(self, edit rng: Rng) -> List<WeightedTrip> {
  claim result.sum(kept => kept.weight) == @total
  claim result.size == @places
  claim every kept in result { @has(kept.trip) and kept.weight >= kept.trip.fare }
  claim every kept: WeightedTrip {
    if @keeps(kept) { result.has(kept) }
  }

  claim every id: Int { result.count(kept => kept.trip.id == id) == @copies(id) }

  var shared_out = List<WeightedTrip>()
  for at, pool in @list.to_list() {
    invariant shared_out.sum(kept => kept.weight) == total_weight(@pools()[..at])
    invariant shared_out.size == total_places(@pools()[..at])

    shared_out.append(pool.share_out(edit rng))
  }

  shared_out
}

inline fn Reservoir.at_risk(self) -> AtRisk {
  require @places >= 2
  claim is_at_risk(@pools(), result)

  // This is what makes it VarOpt's threshold.
  claim chances(@pools(), result.weight, result.count - 1) == (@places - 1) * result.weight

  found = find_at_risk(@list)
  proof chances_fill_the_places(@pools(), found)
  found
}

// Returns the position of the pool that loses a trip.
fn Reservoir.choose_loser(self, at_risk: AtRisk, edit rng: Rng) -> Size {
  require at_risk.first < @list.size()
  proved require is_at_risk(@pools(), at_risk)
  claim at_risk.first <= result < @pools().size
  claim if @has_free_trip() { @pools()[result].weight == 0 }

  proof free_trip_holds_every_ticket(self, at_risk)

  // Only free trips are at risk, and they're one pool.
  if at_risk.weight == 0 { return @list.size() - 1 }

  @holder_of(rng.below(at_risk.weight), at_risk)
}

// A trip's chance of going is 1 - share / threshold, so a pool's is a whole number of tickets out
// of `at_risk.weight`.
spec fn tickets_of(pool: Pool, at_risk: AtRisk) -> Int {
  at_risk.weight * pool.trips.size - pool.weight * (at_risk.count - 1)
}

// The pools at risk hold their tickets in turn, so this is the number of pool `at`'s first one.
spec fn first_ticket(pools: [Pool], at: Int, at_risk: AtRisk) -> Int {
  if at_risk.first <= at <= pools.size {
    pools[at_risk.first..at].sum(pool => tickets_of(pool, at_risk))
  } else {
    0
  }
}

// Returns the position of the pool that holds a ticket.
fn Reservoir.holder_of(self, ticket: Int, at_risk: AtRisk) -> Size {
  require at_risk.first < @list.size(), 0 <= ticket < at_risk.weight
  proved require is_at_risk(@pools(), at_risk)
  claim terminates
  claim at_risk.first <= result < @pools().size
  claim first_ticket(@pools(), result, at_risk)
    <= ticket
    < first_ticket(@pools(), result + 1, at_risk)

  lightest = @list.size() - 1
  var left = i128(ticket)
  for at in at_risk.first..lightest {
    invariant 0 <= left <= ticket and left == ticket - first_ticket(@pools(), at, at_risk)

    pool = @list.get(at)
    tickets = i128(at_risk.weight) * pool.trips.size - i128(pool.weight) * (at_risk.count - 1)
    if left < tickets { return at }
    left -= tickets
  }

  proof every_ticket_is_held(@pools(), at_risk)
  lightest
}

// A trip at risk survives with a chance of share / threshold. It then weighs the threshold, so on
// average it weighs what it did before.
pub proof fn each_trip_has_its_chance(reservoir: Reservoir, at_risk: AtRisk, at: Int) {
  require is_at_risk(reservoir.pools(), at_risk), at_risk.first <= at < reservoir.pools().size

  // A draw is a ticket and a seat. A trip goes if its pool holds the ticket, and it has the seat.
  spec pool = reservoir.pools()[at]
  spec draws = at_risk.weight * pool.trips.size
  spec losses =
    range_list(0, at_risk.weight).count(ticket => reservoir.holder_of(ticket, at_risk) == at)

  // Divided by `draws`, this is (pool.weight / pool.trips.size) / threshold.
  claim draws - losses == pool.weight * (at_risk.count - 1)

  tickets_are_in_turn(reservoir.pools(), at_risk, at)
  from = first_ticket(reservoir.pools(), at, at_risk)
  to = first_ticket(reservoir.pools(), at + 1, at_risk)

  count_same(
    range_list(0, at_risk.weight),
    ticket => reservoir.holder_of(ticket, at_risk) == at,
    ticket => from <= ticket < to,
  )
  count_between(at_risk.weight, from, to)
}
