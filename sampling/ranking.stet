// Finds the market with the lowest threshold in logarithmic time, as thresholds come and go.

import ./pool { Cents }

// This is above any number of cents.
const unranked = u64.max_value()

// A binary tree whose root is node 1. Node n holds the lower of nodes 2n and 2n + 1. The second
// half of the list is the leaves, one for each market's position.
pub type Ranking { nodes: List<u64> }

pub fn Ranking.new() -> Ranking { Ranking { nodes: [unranked, unranked] } }

// Gives a market a threshold, or with none, takes it out of the ranking.
pub fn Ranking.set(edit self, market: Size, threshold: Cents?) {
  while market >= @width() { @widen() }

  var at = @width() + market
  @nodes[at] = if threshold is some(cents) { u64(cents) } else { unranked }
  while at > 1 {
    at /= 2
    lower = min(@nodes[2 * at], @nodes[2 * at + 1])
    if @nodes[at] == lower { break }
    @nodes[at] = lower
  }
}

// Returns the market with the lowest threshold, or the first of those that tie.
pub fn Ranking.lowest(self) -> Size? {
  if @nodes[1] == unranked { return none }

  var at = 1
  while at < @width() { at = 2 * at + Int(@nodes[2 * at] != @nodes[1]) }
  at - @width()
}

fn Ranking.width(self) -> Size { @nodes.size / 2 }

// Makes room for twice as many markets.
fn Ranking.widen(edit self) {
  width = @width()
  var nodes = List.filled(4 * width, unranked)
  for market in 0..width { nodes[2 * width + market] = @nodes[width + market] }
  for at in reverse 1..2 * width { nodes[at] = min(nodes[2 * at], nodes[2 * at + 1]) }
  @nodes = nodes
}
