// A row's share of an estimate, which is value * weight / fare, and sums of shares.

import ./rounding { Amount, rounded_down, ticks_in_one }

// A row of a table, with the group and the value that the caller chose for it.
pub data ValuedRow { id: Int, market: Text, fare: Int, weight: Int, group: Text, value: Int }

pub fn ValuedRow.is_paid(self) -> Bool { @fare > 0 }

// The row's exact share in ticks, rounded down. A free row adds nothing.
pub spec fn share_in_ticks(row: ValuedRow) -> Int {
  if row.fare > 0 {
    rounded_down(row.value * row.weight * ticks_in_one, row.fare)
  } else {
    0
  }
}

// The exact sum of the shares is at least this many ticks, and at most one more for each row.
pub spec fn ticks_in(rows: [ValuedRow]) -> Int { rows.sum(row => share_in_ticks(row)) }

// Whether the row's exact share is within an Int's range. A free row has no share.
pub fn ValuedRow.share_fits(self) -> Bool {
  product = i128(@value) * @weight
  not @is_paid() or i128(Int.min_value()) * @fare <= product <= i128(Int.max_value()) * @fare
}

fn ValuedRow.share(self) -> Amount {
  proved require @share_fits()
  claim result.in_ticks() == share_in_ticks(self)
  claim Int.min_value() <= result.units <= Int.max_value() and result.ticks >= 0

  if not @is_paid() { return Amount { units: 0, ticks: 0 } }

  product = i128(@value) * @weight
  Amount { units: product.floor_div(@fare), ticks: product.floor_mod(@fare) * ticks_in_one / @fare }
}

pub fn sum_of_shares(rows: [ValuedRow]) -> Amount {
  proved require every row in rows { row.share_fits() }
  claim result.in_ticks() == ticks_in(rows)
  claim 0 <= result.ticks + rows.size < ticks_in_one

  var units: i128 = 0, ticks: i128 = 0
  for at, row in rows {
    invariant units * ticks_in_one + ticks == ticks_in(rows[..at])
    invariant Int.min_value() * at <= units <= Int.max_value() * at
    invariant 0 <= ticks <= ticks_in_one * at

    share = row.share()
    units += share.units
    ticks += share.ticks
  }

  // The lost ticks count toward the carry, so that 1/3 + 2/3 is never rounded down to 0.
  carry = (ticks + rows.size) / ticks_in_one
  Amount { units: units + carry, ticks: ticks - carry * ticks_in_one }
}
