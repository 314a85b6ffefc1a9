// Rounds amounts to whole numbers, so that they still add up to their rounded total.

// Fractions are counted in ticks. They're integers, so a sum of them is the same in any order.
pub const ticks_in_one: i128 = 1 << 64

// The number `units + ticks / ticks_in_one`. The ticks are a little below 0 if the amount may be
// exactly `units`, but lost some ticks as it was added up.
pub data Amount { units: i128, ticks: i128 }
  where -(1 << 126) < units < 1 << 126 and -ticks_in_one / 2 <= ticks < ticks_in_one

pub fn Amount.nearest(self) -> i128 {
  if @ticks >= ticks_in_one / 2 { @units + 1 } else { @units }
}

// Rounds each amount down, and then raises those with the largest fractions, until they add up to
// the whole number that's nearest to their total. Of two that tie, the earlier goes up first.
pub fn round_together(amounts: [Amount]) -> List<i128> {
  proved require amounts.sum(amount => amount.ticks) >= -ticks_in_one / 2

  shortfall = (amounts.sum(amount => amount.ticks) + ticks_in_one / 2) / ticks_in_one
  largest_first = List.filled_by(amounts.size, at => at).sorted_by(at => -amounts[at].ticks)

  var rounded = amounts.map(amount => amount.units)
  for at in largest_first[..Int(shortfall)] { rounded[at] = amounts[at].units + 1 }
  rounded
}
