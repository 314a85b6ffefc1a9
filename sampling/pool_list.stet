// A market's pools, from the largest share to the smallest. Most changes are to the lightest, which
// are in a plain list. When there are many, the others are kept in blocks that know their totals.
// So adding a pool only moves part of one block, and at_risk.stet can pass over whole blocks.

part pool_list_lemmas

import ./pool { Cents, Pool, Share, Trip, is_in, total_copies, total_places, total_weight }

// Larger blocks are slower to add to, and smaller ones are slower to pass over.
const most_pools_in_block = 1024

// It has a copy of its first pool's share, so that passing over it needn't fetch that pool.
pub type Block {
  pub readonly pools: List<Pool>,
  pub readonly heaviest: Share,
  pub readonly places: Size,
  pub readonly weight: Cents,
}
  claim @pools.size > 0 and @heaviest == @pools[0].share()
  claim @places == total_places(@pools) and @weight == total_weight(@pools)

pub type PoolList {
  pub readonly blocks: List<Block> = [],
  pools_in_blocks: Size = 0,
  pub readonly light: List<Pool> = [],
}
  claim @pools_in_blocks == flat(@blocks).size
  claim @pools_in_blocks + @light.size <= Size.largest()
  claim total_places(flat(@blocks) + @light) <= Size.largest()
  claim total_weight(flat(@blocks) + @light) <= Int.max_value()

pub spec fn PoolList.items(self) -> [Pool] {
  opaque

  flat(@blocks) + @light
}

pub spec fn flat(blocks: [Block]) -> [Pool] { blocks.flat_map(block => block.pools) }

fn Block.new(take pools: List<Pool>) -> Block {
  proved require pools.size > 0,
    total_places(pools) <= Size.largest(),
    total_weight(pools) <= Int.max_value()
  claim result.pools == old pools

  heaviest = pools[0].share()
  places = pools.sum(pool => pool.trips.size)
  weight = pools.sum(pool => pool.weight)
  Block { pools, heaviest, places, weight }
}

pub fn PoolList.new() -> PoolList {
  claim result.items() == []

  PoolList {}
}

pub fn PoolList.size(self) -> Size {
  claim result == @items().size

  @pools_in_blocks + @light.size
}

// This is quick for the lightest pool, and for any that have been gathered.
pub fn PoolList.get(self, at: Size) -> read Pool {
  proved require at < @items().size
  claim result == @items()[at]

  if at >= @pools_in_blocks { return @light[at - @pools_in_blocks] }

  (block, start) = @block_with(at)
  @blocks[block].pools[at - start]
}

// Returns the position of the block that has the pool at `at`, and that of its first pool.
fn PoolList.block_with(self, at: Size) -> (Size, Size) {
  proved require at < @pools_in_blocks
  claim result.0 < @blocks.size and result.1 == flat(@blocks[..result.0]).size
  claim result.1 <= at < result.1 + @blocks[result.0].pools.size

  var block = @blocks.size, start = @pools_in_blocks
  loop {
    decreases block
    invariant 0 <= block <= @blocks.size and at < start and start == flat(@blocks[..block]).size

    proof splits_around(@blocks, block - 1)
    block -= 1
    start -= @blocks[block].pools.size
    if start <= at { return (block, start) }
  }
}

pub fn PoolList.to_list(self) -> List<Pool> {
  claim result == @items()

  @blocks.flat_map(block => block.pools) + @light
}

// Whether `added` has gone in at its place in the order, or has joined a pool with the same share.
pub spec fn is_added_at(at: Int, added: Pool, before: [Pool], after: [Pool]) -> Bool {
  0 <= at <= before.size
    and (at == 0 or before[at - 1].outweighs(added))
    and (at == before.size or not before[at].outweighs(added))
    and if at < before.size and not added.outweighs(before[at]) {
      after.size == before.size
        and after == before.with_item_at(at, after[at])
        and after[at].is_union(before[at], added)
    } else {
      after == before[..at] + [added] + before[at..]
    }
}

// Whether the list's counts and its weight would still fit their types.
spec fn PoolList.has_room_for(self, added: Pool) -> Bool {
  @items().size < Size.largest()
    and total_places(@items()) + added.trips.size <= Size.largest()
    and total_weight(@items()) + added.weight <= Int.max_value()
}

pub fn PoolList.add(edit self, take added: Pool) {
  proved require @has_room_for(added)
  claim any at: Int { is_added_at(at, old added, (old self).items(), @items()) }

  at = @blocks.partition_point(block => block.outweighs(added))
  if at < @blocks.size { @add_to_block(at, added) } else { @add_to_light(added) }
}

fn PoolList.add_to_block(edit self, at: Size, take added: Pool) {
  proved require @has_room_for(added)
  proved require at < @blocks.size and not @blocks[at].outweighs(added)
  proved require at == 0 or @blocks[at - 1].outweighs(added)
  claim any place: Int { is_added_at(place, old added, (old self).items(), @items()) }

  spec heavier = flat(@blocks[..at])
  spec lighter = flat(@blocks[at + 1..]) + @light
  spec before = @blocks[at].pools
  proof splits_around(@blocks, at)
  proof ends_with_last_block(@blocks[..at], added)
  prove @items() == heavier + before + lighter
  pools_before = @blocks[at].pools.size
  within = @blocks[at].add(added)
  spec after = @blocks[at].pools
  proof splits_around(@blocks, at)
  prove @blocks[..at] == (old @blocks)[..at] and @blocks[at + 1..] == (old @blocks)[at + 1..]
  prove flat(@blocks) + @light == heavier + after + lighter
  proof adds_to_whole(within, old added, heavier, before, after, lighter)
  @pools_in_blocks += @blocks[at].pools.size - pools_before
  if @blocks[at].pools.size > most_pools_in_block { split(edit @blocks, at) }
}

inline fn PoolList.add_to_light(edit self, take added: Pool) {
  proved require @has_room_for(added)
  proved require @blocks.size == 0 or @blocks[@blocks.size - 1].outweighs(added)
  claim any place: Int { is_added_at(place, old added, (old self).items(), @items()) }

  proof ends_with_last_block(@blocks, added)
  within = add_in_order(edit @light, added)
  proof adds_to_whole(within, old added, flat(@blocks), old @light, @light, [])
  prove is_added_at(@pools_in_blocks + within, old added, (old self).items(), @items())
  if @light.size > most_pools_in_block { @store_heavier_half() }
}

fn PoolList.store_heavier_half(edit self) {
  proved require @light.size >= 2
  claim @items() == (old self).items()

  lighter = @light.split_off(@light.size / 2)
  @pools_in_blocks += @light.size
  @blocks.push(Block(replace(edit @light, lighter)))
}

// Returns the position of the pool that now has the added trips.
inline fn add_in_order(edit pools: List<Pool>, take added: Pool) -> Size {
  proved require total_weight(pools) + added.weight <= Int.max_value()
  claim is_added_at(result, old added, old pools, pools)
  claim total_places(pools) == total_places(old pools) + old added.trips.size
  claim total_weight(pools) == total_weight(old pools) + old added.weight

  at = pools.partition_point(pool => pool.share().exceeds(added.share()))
  if at < pools.size and not added.share().exceeds(pools[at].share()) {
    pools[at].absorb(added)
  } else {
    pools.insert(at, added)
  }

  at
}

fn Block.add(edit self, take added: Pool) -> Size {
  proved require @places + added.trips.size <= Size.largest(),
    @weight + added.weight <= Int.max_value()
  claim is_added_at(result, old added, old @pools, @pools)
  claim @places == old @places + old added.trips.size and @weight == old @weight + old added.weight

  @places += added.trips.size
  @weight += added.weight
  at = add_in_order(edit @pools, added)
  @heaviest = @pools[0].share()
  at
}

// Whether even its lightest pool has a larger share than that one.
fn Block.outweighs(self, pool: Pool) -> Bool {
  @pools[@pools.size - 1].share().exceeds(pool.share())
}

fn split(edit blocks: List<Block>, at: Size) {
  proved require at < blocks.size and blocks[at].pools.size >= 2
  claim flat(blocks) == flat(old blocks)

  proof splits_around(blocks, at)
  lighter = blocks[at].split_off_half()
  proof splits_around(blocks, at)
  blocks.insert(at + 1, lighter)
}

fn Block.split_off_half(edit self) -> Block {
  proved require @pools.size >= 2
  claim @pools + result.pools == old @pools

  lighter = Block(@pools.split_off(@pools.size / 2))
  @places -= lighter.places
  @weight -= lighter.weight
  lighter
}

// Takes the pools from `first` on out of their blocks.
pub fn PoolList.gather(edit self, first: Size) {
  claim @items() == (old self).items() and @has_gathered(first)

  if first >= @pools_in_blocks { return }

  (at, start) = @block_with(first)
  var light = pools_of(@blocks.split_off(at))
  light.append(@light.take())
  @light = light
  @pools_in_blocks = start
}

// One pool may hold most of the sample, so this moves the pools where `flat_map` would copy them.
fn pools_of(take blocks: List<Block>) -> List<Pool> {
  claim result == flat(old blocks)

  var pools = List<Pool>()
  for block in take blocks { pools.append(block.pools) }

  pools
}

pub spec fn PoolList.has_gathered(self, first: Int) -> Bool { first >= @pools_in_blocks }

// Whether the pools from `first` on have become one, with all of their weight, and all of their
// trips but the one that was removed from pool `loser`.
pub spec fn is_joined(
  removed: Trip,
  first: Int,
  loser: Int,
  before: [Pool],
  after: [Pool],
) -> Bool {
  if first < 0 or first >= before.size or after.size != first + 1 { return false }

  joined = before[first..]
  after[..first] == before[..first]
    and after[first].weight == total_weight(joined)
    and after[first].trips.size == total_places(joined) - 1
    and (every trip in after[first].trips { is_in(joined, trip) })
    and (every at in first..before.size {
      every trip in before[at].trips {
        after[first].trips.has(trip) or (at == loser and trip == removed)
      }
    })
    and every id: Int {
      after[first].copies(id) == total_copies(joined, id) - Int(id == removed.id)
    }
}

// Takes out one trip, and leaves all of the others from pool `first` on to share their weight.
pub fn PoolList.remove_and_join(edit self, first: Size, loser: Size, seat: Size) -> Trip {
  proved require @has_gathered(first)
  proved require first <= loser < @items().size and seat < @items()[loser].trips.size
  claim result == (old self).items()[loser].trips[seat]
  claim is_joined(result, first, loser, (old self).items(), @items())

  removed = @light[loser - @pools_in_blocks].trips.swap_remove(seat)
  join_from(edit @light, first - @pools_in_blocks)
  removed
}

// Joins the pools from `first` on into one.
fn join_from(edit pools: List<Pool>, first: Size) {
  require first < pools.size
  proved require total_weight(pools) <= Int.max_value()
  claim pools.size == first + 1 and pools[..first] == (old pools)[..first]
  claim pools[first].trips.size == total_places((old pools)[first..])
  claim pools[first].weight == total_weight((old pools)[first..])
  claim every id: Int {
    pools[first].copies(id) == total_copies((old pools)[first..], id)
  }

  claim every trip: Trip {
    pools[first].trips.has(trip) == is_in((old pools)[first..], trip)
  }

  while pools.size > first + 1 {
    invariant every trip: Trip {
      is_in(pools[first..], trip) == is_in((old pools)[first..], trip)
    }

    lightest = pools.remove(pools.size - 1)
    pools[pools.size - 1].absorb(lightest)
  }
}

// Frees spare memory.
pub fn PoolList.trim(edit self) {
  claim identical(self, old self)

  @blocks.shrink_to_fit()
  for edit block in @blocks { shrink_pools(edit block.pools) }
  shrink_pools(edit @light)
}

fn shrink_pools(edit pools: List<Pool>) {
  claim identical(pools, old pools)

  pools.shrink_to_fit()
  for edit pool in pools { pool.trips.shrink_to_fit() }
}
