import ./pool { Trip }

// Finds the pools at risk from their definition, by trying each place where they could start.
pub fn plain_at_risk(pools: [Pool]) -> AtRisk {
  var count = pools.sum(pool => pool.trips.size), weight = pools.sum(pool => pool.weight)
  for first, pool in pools {
    if i128(pool.weight) * (count - 1) <= i128(weight) * pool.trips.size {
      return AtRisk { first, count, weight }
    }

    count -= pool.trips.size
    weight -= pool.weight
  }

  panic("the lightest pool is always at risk")
}

// pool_list.tests tries lists that are long enough to have blocks.
test "the search agrees with the definition, with ties and free trips" (fares: List<u8>) {
  var list = PoolList()
  for id, fare in fares { list.add(Pool { trips: [Trip { id, fare }], weight: fare }) }
  if fares.size >= 2 { expect find_at_risk(list) == plain_at_risk(list.to_list()) }
}
