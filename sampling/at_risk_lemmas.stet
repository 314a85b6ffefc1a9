// The steps behind the search's claims.

part of at_risk

// Since the pools are in order, it's enough to compare the threshold with the two beside it.
proof fn splits_at_threshold(pools: [Pool], found: AtRisk) {
  spec cents = found.weight
  spec ways = found.count - 1

  require is_in_order(pools), every pool in pools { pool.trips.size > 0 }
  require found.first < pools.size, ways >= 1
  require found.first == 0 or pools[found.first - 1].is_above(cents, ways)
  require not pools[found.first].is_above(cents, ways)

  claim every pool in pools[..found.first] { pool.is_above(cents, ways) }
  claim every pool in pools[found.first..] { not pool.is_above(cents, ways) }

  prove every at in 0..found.first { pools[at].is_above(cents, ways) } by {
    heavier_is_above(pools, at, found.first - 1, cents, ways)
  }
}

proof fn heavier_is_above(pools: [Pool], heavier: Int, lighter: Int, cents: Int, ways: Int) {
  require is_in_order(pools), every pool in pools { pool.trips.size > 0 }
  require 0 <= heavier <= lighter < pools.size, ways >= 1
  claim if pools[lighter].is_above(cents, ways) { pools[heavier].is_above(cents, ways) }
  decreases lighter - heavier

  if heavier < lighter { heavier_is_above(pools, heavier + 1, lighter, cents, ways) }
}

proof fn later_pools_fit(pools: [Pool], first: Int) {
  require 0 <= first <= pools.size
  claim total_places(pools[first..]) <= total_places(pools)
    and total_weight(pools[first..]) <= total_weight(pools)
}
