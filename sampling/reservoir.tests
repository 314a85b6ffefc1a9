import random

// Samples the fares as a stream. A trip's id is its position.
fn sample_of(fares: [Cents], size: Size, edit rng: Rng) -> List<WeightedTrip> {
  var reservoir = Reservoir()
  for id, fare in fares {
    reservoir.add(Trip { id, fare }, fare)
    if reservoir.places > size { _ = reservoir.drop_one(edit rng) }
  }

  reservoir.share_out(edit rng)
}

test "the threshold leaves out the fares above it" {
  var reservoir = Reservoir()
  for id, fare in [300, 9000, 400, 500] { reservoir.add(Trip { id, fare }, fare) }
  expect reservoir.threshold() == 600
}

test "a large fare keeps its own weight, and the others share the rest" {
  var rng = random.new(each(0..10))
  sample = sample_of([300, 9000, 400, 500, 200], 3, edit rng)
  expect sample.map(kept => kept.weight) == [9000, 700, 700]
  expect sample[0].trip == Trip { id: 1, fare: 9000 }
}

test "free trips go first" {
  var rng = random.new(each(0..10))
  expect sample_of([0, 0, 0, 7, 0, 1, 0], 2, edit rng).map(kept => kept.trip.id) == [3, 5]
}

test "a trip's chance is in proportion to its fare, in any order" {
  // With 4 places, 500 is kept outright, and the threshold for the rest is 30 / 3.
  fares: List<Cents> =
    each([1, 2, 3, 3, 4, 8, 9, 500], [500, 9, 8, 4, 3, 3, 2, 1], [3, 9, 1, 500, 8, 2, 4, 3])
  runs = 10_000
  var rng = random.new(1), times_kept = [0; 8]
  for _ in 0..runs {
    for kept in sample_of(fares, 4, edit rng) { times_kept[kept.trip.id] += 1 }
  }

  for id, fare in fares {
    chance = F64(min(fare, 10)) / 10.0
    deviation = (F64(runs) * chance * (1.0 - chance)).sqrt()
    expect (F64(times_kept[id]) - F64(runs) * chance).abs() <= 4.0 * deviation
  }
}

// One way that the draws so far could have gone.
data Outcome { reservoir: Reservoir, chance: F64 }

// Returns what `drop_one` leaves for each trip that could go, with the chance that it's the one.
fn drops_from(from: Outcome) -> List<Outcome> {
  at_risk = from.reservoir.at_risk()
  var outcomes = List<Outcome>()
  for at, pool in from.reservoir.list.to_list() {
    tickets = List
      .filled_by(at_risk.weight, ticket => ticket)
      .filter(ticket => from.reservoir.holder_of(ticket, at_risk) == at)
    ticket = tickets.first() else continue
    for seat in 0..pool.trips.size {
      var reservoir = from.reservoir
      var rng = rng_that_draws(ticket, at_risk.weight, seat, pool.trips.size)
      _ = reservoir.drop_one(edit rng)
      chance = from.chance * F64(tickets.size) / F64(at_risk.weight * pool.trips.size)
      outcomes.push(Outcome { reservoir, chance })
    }
  }

  outcomes
}

fn rng_that_draws(ticket: Int, tickets: Int, seat: Int, seats: Int) -> Rng {
  var seed = 0
  loop {
    var rng = random.new(seed)
    if rng.below(tickets) == ticket and rng.below(seats) == seat { return random.new(seed) }
    seed += 1
  }
}

// Finds, by halving, where the whole feed's chances add up to the sample's size.
fn plain_threshold(fares: [Cents], size: Size) -> F64 {
  var low = 0.0, high = F64(fares.sum())
  for _ in 0..60 {
    middle = (low + high) / 2.0
    expected_size = fares.sum(fare => min(1.0, F64(fare) / middle))
    if expected_size >= F64(size) { low = middle } else { high = middle }
  }

  low
}

test "over every way that the draws can go, each chance is exactly fare / threshold" {
  // These are all 1,024 feeds of five trips with four fares, so they have every order and tie.
  size = each(1, 2, 3)
  choices: [Cents; 4] = [1, 2, 3, 11]
  for feed in 0..1024 {
    fares = List.filled_by(5, id => choices[(feed >> (2 * id)) & 3])
    var outcomes: List<Outcome> = [Outcome { reservoir: Reservoir(), chance: 1.0 }]
    for id, fare in fares {
      for edit outcome in outcomes { outcome.reservoir.add(Trip { id, fare }, fare) }
      if id >= size { outcomes = outcomes.flat_map(outcome => drops_from(outcome)) }
    }

    var chances = [0.0; 5], mean_weights = [0.0; 5]
    for outcome in outcomes {
      for pool in outcome.reservoir.list.to_list() {
        for trip in pool.trips {
          chances[trip.id] += outcome.chance
          mean_weights[trip.id] += outcome.chance * F64(pool.weight) / F64(pool.trips.size)
        }
      }
    }

    threshold = plain_threshold(fares, size)
    for id, fare in fares {
      expect (chances[id] - min(1.0, F64(fare) / threshold)).abs() < 1e-9
      expect (mean_weights[id] - F64(fare)).abs() < 1e-9
    }
  }
}

type Step = add(u8) | drop

test "pools stay in order as places come and go, and the counts stay true" (steps: List<Step>) {
  var reservoir = Reservoir(), rng = random.new(1)
  for id, step in steps {
    match step {
      :add(fare) => reservoir.add(Trip { id, fare }, fare)
      :drop => if reservoir.places >= 2 { _ = reservoir.drop_one(edit rng) }
    }

    pools = reservoir.list.to_list()
    for at in 1..pools.size { expect pools[at - 1].share().exceeds(pools[at].share()) }

    sample = reservoir.share_out(edit rng)
    expect sample.size == reservoir.places
    expect sample.sum(kept => kept.weight) == reservoir.total
    expect sample.all(kept => kept.weight >= kept.trip.fare)
  }
}
