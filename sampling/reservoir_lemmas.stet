// The arithmetic behind the reservoir's claims.

part of reservoir

proof fn chances_fill_the_places(pools: [Pool], found: AtRisk) {
  spec cents = found.weight
  spec ways = found.count - 1

  require is_at_risk(pools, found)

  claim chances(pools, cents, ways) == (total_places(pools) - 1) * cents

  sum_scaled(
    pools[..found.first],
    cents,
    pool => pool.trips.size,
    pool => min(pool.weight * ways, cents * pool.trips.size),
  )
  sum_scaled(
    pools[found.first..],
    ways,
    pool => pool.weight,
    pool => min(pool.weight * ways, cents * pool.trips.size),
  )
}

proof fn threshold_rounds_down(pools: [Pool], found: AtRisk) {
  require is_at_risk(pools, found)

  spec cents = found.weight / (found.count - 1)
  spec places = total_places(pools)

  claim chances(pools, cents, 1) >= (places - 1) * cents
  claim chances(pools, cents + 1, 1) < (places - 1) * (cents + 1)

  at_or_below_threshold(pools, found, cents)
  above_threshold(pools, found, cents + 1)
}

proof fn at_or_below_threshold(pools: [Pool], found: AtRisk, cents: Int) {
  spec ways = found.count - 1

  require is_at_risk(pools, found), 0 <= cents, cents * ways <= found.weight

  claim chances(pools, cents, 1) >= (total_places(pools) - 1) * cents

  safe = pools[..found.first]
  rest = pools[found.first..]
  prove every pool in safe { pool.weight >= cents * pool.trips.size }
  sum_scaled(
    safe,
    cents,
    pool => pool.trips.size,
    pool => min(pool.weight * 1, cents * pool.trips.size),
  )
  lower_threshold_raises_chances(rest, found.weight, ways, cents)
  prove chances(rest, cents, 1) >= cents * ways
}

proof fn lower_threshold_raises_chances(pools: [Pool], weight: Int, ways: Int, cents: Int) {
  require every pool in pools { not pool.is_above(weight, ways) }
  require 0 <= cents, 1 <= ways, cents * ways <= weight
  claim chances(pools, cents, 1) * weight >= total_weight(pools) * cents * ways

  if pools.last() is some(last) {
    lower_threshold_raises_chances(pools[..pools.size - 1], weight, ways, cents)
  }
}

proof fn above_threshold(pools: [Pool], found: AtRisk, cents: Int) {
  require is_at_risk(pools, found), cents * (found.count - 1) > found.weight
  claim chances(pools, cents, 1) < (total_places(pools) - 1) * cents

  safe = pools[..found.first]
  sum_scaled(safe, cents, pool => pool.trips.size, pool => cents * pool.trips.size)
  prove chances(pools[found.first..], cents, 1) <= found.weight
}

proof fn threshold_covers_fares(pools: [Pool], found: AtRisk) {
  require is_at_risk(pools, found), every pool in pools { pool.covers_fares() }
  claim every trip: Trip {
    if is_in(pools[found.first..], trip) { trip.fare * (found.count - 1) <= found.weight }
  }
}

proof fn every_ticket_is_held(pools: [Pool], found: AtRisk) {
  require is_at_risk(pools, found)
  claim first_ticket(pools, pools.size, found) == found.weight

  tickets_add_up(pools[found.first..], found)
}

proof fn tickets_add_up(pools: [Pool], found: AtRisk) {
  claim pools.sum(pool => tickets_of(pool, found))
    == found.weight * total_places(pools) - total_weight(pools) * (found.count - 1)
}

proof fn tickets_are_in_turn(pools: [Pool], found: AtRisk, at: Int) {
  require is_at_risk(pools, found), found.first <= at < pools.size
  claim every other in found.first..=at {
    first_ticket(pools, other, found) <= first_ticket(pools, at, found)
  }

  claim every other in at + 1..=pools.size {
    first_ticket(pools, at + 1, found) <= first_ticket(pools, other, found)
  }

  claim 0 <= first_ticket(pools, at, found) <= first_ticket(pools, at + 1, found) <= found.weight

  every_ticket_is_held(pools, found)
}

proof fn count_between(end: Int, from: Int, to: Int) {
  require 0 <= from <= to, 0 <= end
  claim range_list(0, end).count(n => from <= n < to) == min(to, end) - min(from, end)
}

// A free trip is sure to go, so its pool leaves no tickets for any other.
proof fn free_trip_holds_every_ticket(reservoir: Reservoir, found: AtRisk) {
  require is_at_risk(reservoir.pools(), found)
  claim if reservoir.has_free_trip() {
    every pool in reservoir.pools()[found.first..] {
      pool.weight == 0 or tickets_of(pool, found) == 0
    }
  }

  pools = reservoir.pools()
  if pools.find_where(pool => pool.weight == 0) is some(free) {
    prove free == pools.size - 1
    tickets_are_in_turn(pools, found, free)
  }
}

// Whether a trip is above the threshold, or else is right at it while a free trip goes.
spec fn is_safe(reservoir: Reservoir, found: AtRisk, kept: WeightedTrip) -> Bool {
  (any pool in reservoir.pools()[..found.first] { pool.keeps(kept) })
    or (reservoir.has_free_trip()
      and kept.weight * (found.count - 1) == found.weight
      and any at in found.first..reservoir.pools().size {
        reservoir.pools()[at].weight > 0 and reservoir.pools()[at].trips.has(kept.trip)
      })
}

proof fn heavier_is_safe(reservoir: Reservoir, found: AtRisk, cents: Int, kept: WeightedTrip) {
  require is_at_risk(reservoir.pools(), found), reservoir.has_threshold(cents)
  require kept.weight > cents, reservoir.keeps(kept)
  claim is_safe(reservoir, found, kept)

  if reservoir.has_free_trip() {
    free_trip_holds_every_ticket(reservoir, found)
  } else {
    if (cents + 1) * (found.count - 1) <= found.weight {
      at_or_below_threshold(reservoir.pools(), found, cents + 1)
    }
  }
}

spec fn has_one_more(added: WeightedTrip, before: [Pool], after: [Pool]) -> Bool {
  is_in_order(after)
    and (every pool in after { pool.trips.size > 0 and pool.covers_fares() })
    and total_places(after) == total_places(before) + 1
    and total_weight(after) == total_weight(before) + added.weight
    and (every id: Int {
      total_copies(after, id) == total_copies(before, id) + Int(id == added.trip.id)
    })
    and (every trip: Trip {
      if is_in(after, trip) { trip == added.trip or is_in(before, trip) }
    })
    and (any pool in after { pool.keeps(added) })
    and every kept: WeightedTrip {
      if (any pool in before { pool.keeps(kept) }) {
        any pool in after { pool.keeps(kept) }
      }
    }
}

proof fn adding_keeps_order(at: Int, trip: Trip, weight: Cents, before: [Pool], after: [Pool]) {
  require is_in_order(before), every pool in before { pool.trips.size > 0 and pool.covers_fares() }
  require weight >= trip.fare, is_added_at(at, Pool { trips: [trip], weight }, before, after)
  claim has_one_more(WeightedTrip { trip, weight }, before, after)

  if after.size == before.size {
    prove before[at].weight == weight * before[at].trips.size
    prove after[at].weight == weight * after[at].trips.size
    prove at == 0 or after[at - 1].outweighs(after[at])
    prove at + 1 == after.size or after[at].outweighs(after[at + 1]) by {
      prove at + 1 == after.size or before[at].outweighs(before[at + 1])
      prove at + 1 == after.size or weight * after[at + 1].trips.size > after[at + 1].weight
    }

    prove after[at].covers_fares()
  }

  prove is_in_order(after)
}

// Gathering pools doesn't change which of them holds a ticket.
proof fn holder_goes_by_pools(one: Reservoir, other: Reservoir, found: AtRisk) {
  require one.pools() == other.pools(), is_at_risk(one.pools(), found)
  claim every ticket in 0..found.weight {
    one.holder_of(ticket, found) == other.holder_of(ticket, found)
  } by {
    tickets_are_in_turn(one.pools(), found, one.holder_of(ticket, found))
  }
}

proof fn joining_loses_one_copy(
  removed: Trip,
  first: Int,
  loser: Int,
  before: [Pool],
  after: [Pool],
) {
  require is_joined(removed, first, loser, before, after)
  claim every id: Int {
    total_copies(after, id) == total_copies(before, id) - Int(id == removed.id)
  }
}
