// The steps behind the sample's claims.

part of sample

proof fn one_has_spare(reservoirs: [Reservoir], guaranteed: Int) {
  require reservoirs.sum(each => each.places) > reservoirs.size * guaranteed
  claim any each in reservoirs { each.places > guaranteed }
}

// Every place beyond a guarantee stands for at least the lowest threshold, and together they can't
// stand for more than the total.
proof fn lowest_threshold_is_bounded(held: Sample, at: Int) {
  require held.is_lowest(at)

  spec cents = held.ranking.threshold_of(at)

  claim cents >= 0 and cents * held.guaranteed <= held.markets.value_at(at).total
  claim cents * (held.ids.size - held.markets.size * held.guaranteed) <= held.total

  reservoirs = held.markets.values()
  threshold_is_bounded(reservoirs[at], cents)
  prove every other in 0..reservoirs.size {
    cents * (reservoirs[other].places - held.guaranteed) <= reservoirs[other].total
  } by {
    if held.ranking.has(other) {
      threshold_is_bounded(reservoirs[other], held.ranking.threshold_of(other))
    }
  }

  spare_places_add_up(reservoirs, held.guaranteed, cents)
}

proof fn spare_places_add_up(reservoirs: [Reservoir], guaranteed: Int, cents: Int) {
  require every each in reservoirs { cents * (each.places - guaranteed) <= each.total }
  claim cents * (reservoirs.sum(each => each.places) - reservoirs.size * guaranteed)
    <= reservoirs.sum(each => each.total)

  if reservoirs.size > 0 {
    spare_places_add_up(reservoirs[..reservoirs.size - 1], guaranteed, cents)
  }
}
