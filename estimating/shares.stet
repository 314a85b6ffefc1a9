// A row's share of an estimate, which is value * weight / fare, and sums of shares.

import ./rounding { Amount, ticks_in_one }

// A row of a table, with the group and the value that the caller chose for it.
pub data ValuedRow { id: Int, market: Text, fare: Int, weight: Int, group: Text, value: Int }

pub fn ValuedRow.is_paid(self) -> Bool { @fare > 0 }

// Whether the row's exact share is within an Int's range. A free row has no share.
pub fn ValuedRow.share_fits(self) -> Bool {
  product = i128(@value) * @weight
  not @is_paid() or i128(Int.min_value()) * @fare <= product <= i128(Int.max_value()) * @fare
}

// Returns the row's share, rounded down to a tick.
fn ValuedRow.share(self) -> Amount {
  proved require @share_fits()

  if not @is_paid() { return Amount { units: 0, ticks: 0 } }

  product = i128(@value) * @weight
  Amount { units: product.floor_div(@fare), ticks: product.floor_mod(@fare) * ticks_in_one / @fare }
}

// Adds up the rows' shares. The sum is short of the exact one by less than a tick for each row.
pub fn sum_of_shares(rows: [ValuedRow]) -> Amount {
  proved require every row in rows { row.share_fits() }

  var units: i128 = 0, ticks: i128 = 0
  for row in rows {
    share = row.share()
    units += share.units
    ticks += share.ticks
  }

  // The lost ticks count toward the carry, so that 1/3 + 2/3 is never rounded down to 0.
  carry = (ticks + rows.size) / ticks_in_one
  Amount { units: units + carry, ticks: ticks - carry * ticks_in_one }
}
