// The steps behind the sample's claims.

part of sample

proof fn one_has_spare(markets: [Market], guaranteed: Int) {
  require markets.sum(each => each.places) > markets.size * guaranteed
  claim any each in markets { each.places > guaranteed }
}

// Every place beyond a guarantee stands for at least the lowest threshold or the amount, and
// together they can't stand for more than the total.
proof fn lowest_threshold_is_bounded(held: Sample, at: Int) {
  require held.donors.by_threshold.is_lowest(at), held.donors.waiting is none

  spec cents = capped(held.donors.by_threshold.cents_of(at), held.keep_from)

  claim cents >= 0 and cents * held.guaranteed <= held.markets.value_at(at).total
  claim cents * (held.ids.size - held.markets.size * held.guaranteed) <= held.total

  markets = held.markets.values()
  threshold_is_bounded(markets[at], held.donors.by_threshold.cents_of(at))
  prove every other in 0..markets.size {
    cents * (markets[other].places - held.guaranteed) <= markets[other].total
  } by {
    if held.donors.by_threshold.has(other) {
      threshold_is_bounded(markets[other], held.donors.by_threshold.cents_of(other))
    } else if held.donors.by_dear_fare.has(other) {
      dear_fare_is_bounded(markets[other], held.donors.by_dear_fare.cents_of(other))
    }
  }

  spare_places_add_up(markets, held.guaranteed, cents)
}

proof fn free_trip_ranks_lowest(held: Sample, at: Int) {
  require held.donors.by_threshold.is_lowest(at), held.donors.waiting is none
  claim if held.can_spare_free_trip() { held.markets.value_at(at).has_threshold(0) }

  markets = held.markets.values()
  if markets.find_where(each => each.places > held.guaranteed and each.has_free_trip())
      is some(free) {
    free_trip_can_go(markets[free], held.donors.by_threshold.cents_of(free))
  }
}

// Once no sampled trip can go, every place beyond a guarantee stands for at least the lowest fare
// that's set aside.
proof fn lowest_dear_fare_is_bounded(held: Sample, at: Int) {
  require held.donors.by_dear_fare.is_lowest(at),
    every other: Int { not held.donors.by_threshold.has(other) }
  require held.donors.waiting is none

  spec cents = held.donors.by_dear_fare.cents_of(at)

  claim cents >= 0 and cents * held.guaranteed <= held.markets.value_at(at).total
  claim cents * (held.ids.size - held.markets.size * held.guaranteed) <= held.total

  markets = held.markets.values()
  dear_fare_is_bounded(markets[at], cents)
  prove every other in 0..markets.size {
    cents * (markets[other].places - held.guaranteed) <= markets[other].total
  } by {
    if held.donors.by_dear_fare.has(other) {
      dear_fare_is_bounded(markets[other], held.donors.by_dear_fare.cents_of(other))
    }
  }

  spare_places_add_up(markets, held.guaranteed, cents)
}

// When no sampled trip can go, no smaller table could have every dear trip.
proof fn every_place_is_needed(held: Sample) {
  require held.donors.waiting is none, every at: Int { not held.donors.by_threshold.has(at) }
  claim held.ids.size
    <= size_needed(held.added, held.markets.keys(), held.guaranteed, held.keep_from)

  needs_add_up(
    held.added,
    held.markets.keys(),
    held.markets.values(),
    held.guaranteed,
    held.keep_from,
  )
}

proof fn needs_add_up(
  rows: [Row],
  names: [Text],
  markets: [Market],
  guaranteed: Int,
  keep_from: Int,
) {
  require names.size == markets.size
  require every at, name in names {
    markets[at].places <= places_needed(rows, name, guaranteed, keep_from)
  }

  claim markets.sum(each => each.places) <= size_needed(rows, names, guaranteed, keep_from)

  if names.size > 0 {
    needs_add_up(rows, names[..names.size - 1], markets[..names.size - 1], guaranteed, keep_from)
  }
}

// Until a dear trip is released, each market has at least the places that it needs.
pub proof fn needs_are_met(held: Sample) {
  claim if held.crowded_at == 0 {
    size_needed(held.added, held.markets.keys(), held.guaranteed, held.keep_from) <= held.ids.size
  }

  if held.crowded_at == 0 {
    prove every at, name in held.markets.keys() {
      held.markets.values()[at].places
        >= places_needed(held.added, name, held.guaranteed, held.keep_from)
    } by {
      weight_needs_a_place(held.markets.values()[at])
    }
  }
}

proof fn absent_market_has_nothing(rows: [Row], market: Str, keep_from: Int) {
  claim if count_in(rows, market) == 0 {
    dear_in(rows, market, keep_from) == 0 and other_weight_in(rows, market, keep_from) == 0
  }
}

proof fn others_are_untouched(rows: [Row], row: Row, market: Str, held: Market, is_crowded: Bool) {
  claim if row.market != market and accounts_for(rows, market, held, is_crowded) {
    accounts_for(rows + [row], market, held, is_crowded)
  }
}

proof fn needs_only_grow(rows: [Row], row: Row, markets: [Text], guaranteed: Int, keep_from: Int) {
  require row.weight >= 0
  claim size_needed(rows, markets, guaranteed, keep_from)
    <= size_needed(rows + [row], markets, guaranteed, keep_from)
}

proof fn spare_places_add_up(markets: [Market], guaranteed: Int, cents: Int) {
  require every each in markets { cents * (each.places - guaranteed) <= each.total }
  claim cents * (markets.sum(each => each.places) - markets.size * guaranteed)
    <= markets.sum(each => each.total)

  if markets.size > 0 {
    spare_places_add_up(markets[..markets.size - 1], guaranteed, cents)
  }
}
