// The steps behind the sample's claims.

part of sample

proof fn one_has_spare(markets: [Market], guaranteed: Int) {
  require markets.sum(each => each.places) > markets.size * guaranteed
  claim any each in markets { each.places > guaranteed }
}

// Every place beyond a guarantee stands for at least the lowest threshold, and together they can't
// stand for more than the total.
proof fn lowest_threshold_is_bounded(held: Sample, at: Int) {
  require held.is_lowest(at)

  spec cents = held.ranking.threshold_of(at)

  claim cents >= 0 and cents * held.guaranteed <= held.markets.value_at(at).total
  claim cents * (held.ids.size - held.markets.size * held.guaranteed) <= held.total

  markets = held.markets.values()
  threshold_is_bounded(markets[at], cents)
  prove every other in 0..markets.size {
    cents * (markets[other].places - held.guaranteed) <= markets[other].total
  } by {
    if held.ranking.has(other) {
      threshold_is_bounded(markets[other], held.ranking.threshold_of(other))
    }
  }

  spare_places_add_up(markets, held.guaranteed, cents)
}

proof fn spare_places_add_up(markets: [Market], guaranteed: Int, cents: Int) {
  require every each in markets { cents * (each.places - guaranteed) <= each.total }
  claim cents * (markets.sum(each => each.places) - markets.size * guaranteed)
    <= markets.sum(each => each.total)

  if markets.size > 0 {
    spare_places_add_up(markets[..markets.size - 1], guaranteed, cents)
  }
}
