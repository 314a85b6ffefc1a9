test "a larger sample waits longer between trims" {
  (trips, wait) = each((0, 1000), (500, 3000))
  var timer = TrimTimer()
  for _ in 0..2 {
    for _ in 0..wait { expect not timer.count_drop(trips) }
    expect timer.count_drop(trips)
  }
}
