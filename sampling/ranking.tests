expect Ranking().lowest() is none

test "the ranking agrees with a search of a plain list" (changes: List<(u8, Cents?)>) {
  var ranking = Ranking(), thresholds = Map<Int, Cents>()
  for (market, threshold) in changes {
    ranking.set(market, threshold)
    if threshold is some(cents) {
      thresholds[market] = cents
    } else {
      thresholds.swap_remove(market)
    }

    lowest = thresholds.map((position, cents) => (cents, position)).min()
    expect ranking.lowest() == lowest.map(pair => pair.1)
  }
}

test "the largest threshold is still ranked" {
  var ranking = Ranking()
  ranking.set(1000, Int.max_value())
  expect ranking.lowest() == 1000
}
