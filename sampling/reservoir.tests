import random

// Samples the fares as a stream. A trip's id is its position.
fn sample_of(fares: [Cents], size: Size, edit rng: Rng) -> List<WeightedTrip> {
  var reservoir = Reservoir()
  for id, fare in fares {
    reservoir.add(Trip { id, fare }, fare)
    if reservoir.places > size { _ = reservoir.drop_one(edit rng) }
  }

  reservoir.share_out(edit rng)
}

test "the threshold leaves out the fares above it" {
  var reservoir = Reservoir()
  for id, fare in [300, 9000, 400, 500] { reservoir.add(Trip { id, fare }, fare) }
  expect reservoir.threshold() == 600
}

test "a large fare keeps its own weight, and the others share the rest" {
  var rng = random.new(each(0..10))
  sample = sample_of([300, 9000, 400, 500, 200], 3, edit rng)
  expect sample.map(kept => kept.weight) == [9000, 700, 700]
  expect sample[0].trip == Trip { id: 1, fare: 9000 }
}

test "free trips go first" {
  var rng = random.new(each(0..10))
  expect sample_of([0, 0, 0, 7, 0, 1, 0], 2, edit rng).map(kept => kept.trip.id) == [3, 5]
}

test "a trip's chance is in proportion to its fare, in any order" {
  // With 4 places, 500 is kept outright, and the threshold for the rest is 30 / 3.
  fares: List<Cents> =
    each([1, 2, 3, 3, 4, 8, 9, 500], [500, 9, 8, 4, 3, 3, 2, 1], [3, 9, 1, 500, 8, 2, 4, 3])
  runs = 10_000
  var rng = random.new(1), times_kept = [0; 8]
  for _ in 0..runs {
    for kept in sample_of(fares, 4, edit rng) { times_kept[kept.trip.id] += 1 }
  }

  for id, fare in fares {
    chance = F64(min(fare, 10)) / 10.0
    deviation = (F64(runs) * chance * (1.0 - chance)).sqrt()
    expect (F64(times_kept[id]) - F64(runs) * chance).abs() <= 4.0 * deviation
  }
}

type Step = add(u8) | drop

test "pools stay in order as places come and go, and the counts stay true" (steps: List<Step>) {
  var reservoir = Reservoir(), rng = random.new(1)
  for id, step in steps {
    match step {
      :add(fare) => reservoir.add(Trip { id, fare }, fare)
      :drop => if reservoir.places >= 2 { _ = reservoir.drop_one(edit rng) }
    }

    pools = reservoir.pools
    for at in 1..pools.size { expect pools[at - 1].share().exceeds(pools[at].share()) }

    sample = reservoir.share_out(edit rng)
    expect sample.size == reservoir.places
    expect sample.sum(kept => kept.weight) == reservoir.total
    expect sample.all(kept => kept.weight >= kept.trip.fare)
  }
}
