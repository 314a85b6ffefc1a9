import random

// A trip's id is its position.
fn market_of(keep_from: Cents, fares: [Cents]) -> Market {
  var market = Market(keep_from)
  for id, fare in fares { market.add(Trip { id, fare }, fare) }
  market
}

fn Market.weights(self) -> List<Cents> {
  var rng = random.new(1)
  @share_out(edit rng).map(kept => kept.weight).sorted()
}

test "dear trips are left alone, and one other stays to carry the rest of the total" (seed: u64) {
  var market = market_of(500, [499, 500, 400, 300, 700]), rng = random.new(seed)
  expect market.threshold() == 599
  _ = market.drop_one(edit rng)
  _ = market.drop_one(edit rng)
  expect not market.can_drop()
  expect market.weights() == [500, 700, 1199]
}

test "an amount of 0 sets nothing aside" {
  expect market_of(0, [0, 500]).cheapest_set_aside() is none
}

test "the last sampled trip can go if it weighs nothing" {
  var market = market_of(500, [0, 500]), rng = random.new(1)
  expect market.threshold() == 0
  expect market.drop_one(edit rng) == Trip { id: 0, fare: 0 }
  expect market.weights() == [500]

  market.add(Trip { id: 2, fare: 0 }, 1)
  expect not market.can_drop()
}

test "the lowest fare is released first, whatever its weight" (seed: u64) {
  var market = market_of(500, [800, 100, 700]), rng = random.new(seed)
  market.add(Trip { id: 3, fare: 600 }, 9000)
  expect market.cheapest_set_aside() == 600
  market.release_cheapest()
  expect market.cheapest_set_aside() == 700

  _ = market.drop_one(edit rng)
  expect market.weights() == [700, 800, 9100]
}
