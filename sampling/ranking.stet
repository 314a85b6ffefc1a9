// Ranks markets by a number of cents, and finds the lowest in logarithmic time as those change.

import ./pool { Cents }

// This is above any number of cents.
const unranked = u64.max_value()

// A binary tree whose root is node 1. Node n holds the lower of nodes 2n and 2n + 1. The second
// half of the list is the leaves, one for each market's position.
pub type Ranking { nodes: List<u64> }
  claim @nodes.size >= 2 and @nodes.size % 2 == 0
  claim every n in 1..@nodes.size / 2 { is_settled(@nodes, n) }

spec fn is_settled(nodes: [u64], n: Int) -> Bool {
  0 < n and 2 * n + 1 < nodes.size and nodes[n] == min(nodes[2 * n], nodes[2 * n + 1])
}

pub spec fn Ranking.has(self, market: Int) -> Bool {
  0 <= market < @nodes.size / 2 and @nodes[@nodes.size / 2 + market] != unranked
}

// This only has a meaning for a market that's ranked.
pub spec fn Ranking.cents_of(self, market: Int) -> Int {
  if @has(market) { @nodes[@nodes.size / 2 + market] } else { 0 }
}

// Whether this market is ranked, and no other is ranked lower.
pub spec fn Ranking.is_lowest(self, market: Int) -> Bool {
  @has(market) and every other: Int {
    if @has(other) { @cents_of(market) <= @cents_of(other) }
  }
}

pub fn Ranking.new() -> Ranking {
  claim every market: Int { not result.has(market) }

  Ranking { nodes: [unranked, unranked] }
}

// Ranks a market at this many cents, or with none, takes it out of the ranking.
pub fn Ranking.set(edit self, market: Size, rank: Cents?) {
  claim @has(market) == (rank is not none)
  claim every other: Int { other == market or @has(other) == (old self).has(other) }
  claim if rank is some(cents) { @cents_of(market) == cents }
  claim every other: Int {
    other == market or @cents_of(other) == (old self).cents_of(other)
  }

  while market >= @width() { @widen() }

  var at = @width() + market
  var lower = if rank is some(cents) { u64(cents) } else { unranked }
  @nodes[at] = lower

  // Going all the way up is quicker than a test for where to stop, which is hard to predict.
  while at > 1 {
    invariant @nodes[at] == lower
    invariant every n in 1..@nodes.size / 2 { n == at / 2 or is_settled(@nodes, n) }

    lower = min(lower, @nodes[at ^ 1])
    at /= 2
    @nodes[at] = lower
  }
}

pub fn Ranking.is_empty(self) -> Bool {
  claim if result {
    every market: Int { not @has(market) }
  }

  prove every n in 1..@nodes.size { @nodes[1] <= @nodes[n] }

  @nodes[1] == unranked
}

// Returns the market that's ranked lowest, or the first of those that tie.
pub fn Ranking.lowest(self) -> Size? {
  claim (result is none) == @is_empty()
  claim if result is some(market) { @is_lowest(market) }
  claim if result is none {
    every market: Int { not @has(market) }
  }

  if @is_empty() { return none }

  var at = 1
  while at < @width() {
    invariant 1 <= at < @nodes.size and @nodes[at] == @nodes[1]

    at = 2 * at + Int(@nodes[2 * at] != @nodes[1])
  }

  at - @width()
}

fn Ranking.width(self) -> Size { @nodes.size / 2 }

// Makes room for twice as many markets.
fn Ranking.widen(edit self) {
  claim @nodes.size == 2 * old @nodes.size
  claim every market: Int { @has(market) == (old self).has(market) }
  claim every market: Int { @cents_of(market) == (old self).cents_of(market) }

  width = @width()
  var nodes = List.filled(4 * width, unranked)
  for market in 0..width { nodes[2 * width + market] = @nodes[width + market] }
  for at in reverse 1..2 * width { nodes[at] = min(nodes[2 * at], nodes[2 * at + 1]) }
  @nodes = nodes
}
