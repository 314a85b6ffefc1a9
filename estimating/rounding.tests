fn eighths(count: Int) -> Amount {
  Amount { units: count.floor_div(8), ticks: ticks_in_one / 8 * count.floor_mod(8) }
}

fn round_eighths(counts: [Int]) -> List<Int> {
  round_together(counts.map(eighths)).map(rounded => Int(rounded))
}

test round_eighths {
  []             => []
  [9, 11, 10]    => [1, 2, 1]
  [-9, -11, -10] => [-1, -2, -1]
  [1, 1, 1]      => [0, 0, 0]
  [7, 8, 7, 7]   => [1, 1, 1, 1]
  [4, 4, 4, 4]   => [1, 1, 0, 0]
}

test "an amount that lost a tick from a whole number is rounded to that number" {
  nearly_five = Amount { units: 5, ticks: -1 }
  expect nearly_five.nearest() == 5
  expect round_together([nearly_five]) == [5]
  expect round_together([nearly_five, eighths(3), eighths(2)]) == [5, 1, 0]
}

test "rounded amounts stay close, and add up to their rounded total" (counts: List<i16>) {
  rounded = round_eighths(counts.map(count => Int(count)))
  expect rounded.sum() == eighths(counts.sum(count => Int(count))).nearest()
  for at, count in counts { expect (rounded[at] * 8 - count).abs() < 8 }
}
