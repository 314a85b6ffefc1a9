import random

fn pool_of(count: Size, weight: Cents) -> Pool {
  Pool { trips: List.filled_by(count, id => Trip { id, fare: 0 }), weight }
}

test "shares are compared exactly, however large" {
  most = Int.max_value()
  expect Share { cents: most, ways: 3 }.exceeds(Share { cents: most - 1, ways: 3 })
  expect not Share { cents: 6, ways: 4 }.exceeds(Share { cents: 3, ways: 2 })
}

test "sharing out loses no cent, and weights differ by one at most" (extra: u8, weight: Cents) {
  var rng = random.new(weight)
  ways = Int(extra) + 1
  weights = pool_of(ways, weight).share_out(edit rng).map(each => each.weight)
  expect weights.sum() == weight
  expect weights.all(each => 0 <= each - weight / ways <= 1)
}

test "every trip is as likely to get an odd cent" {
  var rng = random.new(1), odd_cents = [0; 3]
  for _ in 0..3000 {
    for each in pool_of(3, 1).share_out(edit rng) { odd_cents[each.trip.id] += each.weight }
  }

  // The standard deviation is 26.
  expect odd_cents.all(count => 900 <= count <= 1100)
}
