// Rounds amounts to whole numbers, so that they still add up to their rounded total.

// Fractions are counted in ticks. They're integers, so a sum of them is the same in any order.
pub const ticks_in_one: i128 = 1 << 64

// The number `units + ticks / ticks_in_one`. The ticks are a little below 0 if the amount may be
// exactly `units`, but lost some ticks as it was added up.
pub data Amount { units: i128, ticks: i128 }
  where -(1 << 126) < units < 1 << 126 and -ticks_in_one / 2 <= ticks < ticks_in_one

pub spec fn Amount.in_ticks(self) -> Int { @units * ticks_in_one + @ticks }

pub spec fn rounded_down(numerator: Int, denominator: Int) -> Int {
  require denominator > 0
  claim result * denominator <= numerator < (result + 1) * denominator

  numerator / denominator - Int(numerator % denominator < 0)
}

// The whole number that's nearest to this many ticks. A half goes up.
pub spec fn nearest_to(ticks: Int) -> Int { rounded_down(ticks + ticks_in_one / 2, ticks_in_one) }

pub fn Amount.nearest(self) -> i128 {
  claim result == nearest_to(@in_ticks())

  if @ticks >= ticks_in_one / 2 { @units + 1 } else { @units }
}

// Rounds each amount down, and then raises those with the largest fractions, until they add up to
// the whole number that's nearest to their total. Of two that tie, the earlier goes up first.
pub fn round_together(amounts: [Amount]) -> List<i128> {
  proved require amounts.sum(amount => amount.ticks) >= -ticks_in_one / 2
  claim result.size == amounts.size
  claim result.sum() == nearest_to(amounts.sum(amount => amount.in_ticks()))
  claim every at, amount in amounts {
    result[at] == amount.units or (result[at] == amount.units + 1 and amount.ticks > 0)
  }

  var with_fraction = List<Size>()
  for at, amount in amounts {
    invariant every each in with_fraction { each < at and amounts[each].ticks > 0 }
    invariant with_fraction.all_distinct(each => each)
    invariant amounts[..at].sum(each => each.ticks) <= with_fraction.size * ticks_in_one

    if amount.ticks > 0 { with_fraction.push(at) }
  }

  with_fraction.sort_by(at => -amounts[at].ticks)
  shortfall = (amounts.sum(amount => amount.ticks) + ticks_in_one / 2) / ticks_in_one

  var rounded = amounts.map(amount => amount.units)
  for raised in 0..Int(shortfall) {
    invariant rounded.size == amounts.size
    invariant rounded.sum() == amounts.sum(amount => amount.units) + raised
    invariant every at, amount in amounts {
      rounded[at] == amount.units + Int(with_fraction[..raised].has(at))
    }

    rounded[with_fraction[raised]] += 1
  }

  prove amounts.sum(amount => amount.in_ticks())
    == amounts.sum(amount => amount.units) * ticks_in_one + amounts.sum(amount => amount.ticks)
  rounded
}
