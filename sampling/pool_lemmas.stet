// The arithmetic behind the pool's claims.

part of pool

// When `end` is `ways`, this comes to `cents`, which is Hermite's identity.
proof fn quotients_add_up(cents: Int, ways: Int, end: Int) {
  require cents >= 0, ways >= 1, 0 <= end <= ways
  claim range_list(0, end).sum(start => (cents + start) / ways)
    == end * (cents / ways) + max(0, cents % ways + end - ways)

  if end > 0 {
    quotients_add_up(cents, ways, end - 1)
    prove (cents + (end - 1)) / ways == cents / ways + Int(cents % ways + end > ways)
  }
}

proof fn carry_gives_cents(pool: Pool, at: Int, start: Int) {
  require 0 <= at < pool.trips.size, start >= 0

  spec ways = pool.trips.size
  spec due = pool.weight + (pool.weight * at + start) % ways

  claim due / ways == pool.cents_for(at, start)
  claim due % ways == (pool.weight * (at + 1) + start) % ways
}

proof fn whole_share_is_exact(pool: Pool, at: Int, start: Int, cents: Int) {
  require 0 <= at, 0 <= start < pool.trips.size, pool.weight == cents * pool.trips.size
  claim pool.cents_for(at, start) == cents
}
