// Finds a market's threshold, and the pools that are at risk of losing a trip. reservoir.stet says
// what the threshold is for.

part at_risk_lemmas

import ./pool { Cents, Pool, Share, is_in_order, total_places, total_weight }
import ./pool_list { PoolList, flat, splits_around }

// The pools from `first` on, which have `count` trips and this weight.
pub data AtRisk { first: Size, count: Size, weight: Cents }

// Returns the share that each of these trips would have, if one of them went.
pub fn AtRisk.threshold(self) -> Share {
  require @count >= 2

  Share { cents: @weight, ways: @count - 1 }
}

// The pools at risk are just those whose shares are at or below their own threshold.
pub spec fn is_at_risk(pools: [Pool], found: AtRisk) -> Bool {
  found.first < pools.size
    and found.count >= 2
    and found.count == total_places(pools[found.first..])
    and found.weight == total_weight(pools[found.first..])
    and (every pool in pools[..found.first] { pool.is_above(found.weight, found.count - 1) })
    and (every pool in pools[found.first..] { not pool.is_above(found.weight, found.count - 1) })
}

// Takes in pools from the lightest up, until the next one is above the threshold.
pub inline fn find_at_risk(list: PoolList) -> AtRisk {
  spec pools = list.items()

  proved require is_in_order(pools) and total_places(pools) >= 2
  proved require every pool in pools { pool.trips.size > 0 }
  claim never panics
  claim is_at_risk(pools, result)

  var found = AtRisk { first: list.size(), count: 0, weight: 0 }
  if not found.take_in(list.light, proof_only(pools)) { return found }

  for at, block in reverse list.blocks {
    invariant is_under_way(pools, found) and found.first == flat(list.blocks[..at]).size

    proof splits_around(list.blocks, at)
    prove pools[found.first - block.pools.size..] == block.pools + pools[found.first..]
    proof later_pools_fit(pools, found.first - block.pools.size)
    with_block = AtRisk {
      first: found.first - block.pools.size,
      count: found.count + block.places,
      weight: found.weight + block.weight,
    }

    if not with_block.leaves_out(block.heaviest) {
      found = with_block
    } else if not found.take_in(block.pools, proof_only(pools)) {
      return found
    }
  }

  proof splits_at_threshold(pools, found)
  found
}

// What the search knows after each step. It has the totals of the pools that it has taken in. Each
// of those lowered the threshold, but never below its own share.
spec fn is_under_way(pools: [Pool], found: AtRisk) -> Bool {
  found.first <= pools.size
    and found.count == total_places(pools[found.first..])
    and found.weight == total_weight(pools[found.first..])
    and (found.first == pools.size
      or not pools[found.first].is_above(found.weight, found.count - 1))
}

// Takes in as many of the next pools as are at risk, and returns whether that was all of them.
fn AtRisk.take_in(edit self, next: [Pool], pools: ProofOnly<List<Pool>>) -> Bool {
  proved require is_under_way(pools, self)
    and next.size <= @first
    and next == pools[@first - next.size..@first]
  proved require total_places(pools) <= Size.largest() and total_weight(pools) <= Int.max_value()
  proved require is_in_order(pools) and every pool in pools { pool.trips.size > 0 }
  claim never panics
  claim is_under_way(pools, self)
  claim if result { @first == old @first - next.size } else { is_at_risk(pools, self) }

  for at, pool in reverse next {
    invariant is_under_way(pools, self) and @first == old @first - next.size + at

    if @leaves_out(pool.share()) {
      proof splits_at_threshold(pools, self)
      return false
    }

    prove pools[@first - 1..] == [pool] + pools[@first..]
    @first -= 1
    @count += pool.trips.size
    @weight += pool.weight
  }

  true
}

fn AtRisk.leaves_out(self, share: Share) -> Bool { @count >= 2 and share.exceeds(@threshold()) }
