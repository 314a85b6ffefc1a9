// Says when to free the room that dropped trips have left in a sample's lists.

// A trim visits every trip, so it waits for this many drops for each, to pay for that.
const drops_per_trip = 4

// It waits for this many more, since a small sample has too little memory to be worth the time.
const least_drops = 1000

pub type TrimTimer { drops: Int = 0 }
  // The count never passes the wait of the largest sample, so it can't overflow.
  claim 0 <= @drops <= drops_per_trip * Size.largest() + least_drops

pub fn TrimTimer.new() -> TrimTimer { TrimTimer {} }

// Counts a drop that left this many trips. If a trim is now due, this returns true and starts over.
pub fn TrimTimer.count_drop(edit self, trips: Size) -> Bool {
  is_due = @drops >= drops_per_trip * trips + least_drops
  @drops = if is_due { 0 } else { @drops + 1 }
  is_due
}
