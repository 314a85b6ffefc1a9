expect Ranking().lowest() is none

test "the ranking agrees with a search of a plain list" (changes: List<(u8, Cents?)>) {
  var ranking = Ranking(), ranks = Map<Int, Cents>()
  for (market, rank) in changes {
    ranking.set(market, rank)
    if rank is some(cents) { ranks[market] = cents } else { ranks.swap_remove(market) }

    lowest = ranks.map((position, cents) => (cents, position)).min()
    expect ranking.lowest() == lowest.map(pair => pair.1)
  }
}

test "the largest number of cents is still ranked" {
  var ranking = Ranking()
  ranking.set(1000, Int.max_value())
  expect ranking.lowest() == 1000
}
