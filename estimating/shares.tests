fn fits(value: Int, weight: Int, fare: Int) -> Bool {
  ValuedRow { id: 1, market: "metro", fare, weight, group: "a", value }.share_fits()
}

test fits {
  Int.max_value(), 5, 5            => true
  Int.min_value(), 5, 5            => true
  Int.min_value(), 0, 0            => true
  // These two shares are half a unit from 2^63 and -2^63.
  6_148_914_691_236_517_205, 3, 2  => false
  -6_148_914_691_236_517_205, 3, 2 => true
  -6_148_914_691_236_517_206, 3, 2 => false
}
