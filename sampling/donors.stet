// The markets that can give up a place, which are those above their guarantee, ranked by which
// should go first.
//
// Call `note_change` after changing a market, and `catch_up` before reading a ranking.

import ./market { Market }
import ./pool { Cents }
import ./ranking { Ranking }

// A market is known by its position among the sample's markets.
pub type Donors {
  // Those that can drop a sampled trip.
  pub readonly by_threshold: Ranking = Ranking(),
  // Those that have a dear trip set aside, by the lowest such fare.
  pub readonly by_dear_fare: Ranking = Ranking(),
  // The market that changed last, if it hasn't been ranked since. A threshold can be slow to find,
  // so a run of changes to one market only finds it once.
  pub readonly waiting: Size? = none,
}

// Whether both rankings are true of every market but the one that's waiting.
pub spec fn Donors.are_true_of(self, markets: Map<Text, Market>, guaranteed: Int) -> Bool {
  (if @waiting is some(at) { at < markets.size })
    and (every at: Int {
      if @by_threshold.has(at) or @by_dear_fare.has(at) { 0 <= at < markets.size }
    })
    and every at in 0..markets.size {
      @waiting == at or @ranks(at, markets.value_at(at), guaranteed)
    }
}

spec fn Donors.ranks(self, at: Int, held: Market, guaranteed: Int) -> Bool {
  @by_threshold.has(at) == (held.places > guaranteed and held.can_drop())
    and (if @by_threshold.has(at) { held.has_threshold(@by_threshold.cents_of(at)) })
    and @by_dear_fare.has(at) == (held.places > guaranteed and held.places_set_aside() > 0)
    and if @by_dear_fare.has(at) { held.has_cheapest(@by_dear_fare.cents_of(at)) }
}

pub fn Donors.new() -> Donors { Donors {} }

// Only one market can wait, so this ranks any other that's waiting.
pub inline fn Donors.note_change(edit self, at: Size, markets: Map<Text, Market>, guaranteed: Int) {
  proved require if @waiting is some(other) { other < markets.size }

  if @waiting != at { @catch_up(markets, guaranteed) }
  @waiting = at
}

// Ranks the market that's waiting, if one is.
pub inline fn Donors.catch_up(edit self, markets: Map<Text, Market>, guaranteed: Int) {
  proved require if @waiting is some(at) { at < markets.size }
  claim @waiting is none

  at = @waiting else return
  held = markets.value_at(at)
  @by_threshold.set(at, spare_threshold(held, guaranteed))

  // With no amount this ranking is always empty, so pushes skip its upkeep.
  fare = spare_dear_fare(held, guaranteed)
  if fare is not none or not @by_dear_fare.is_empty() { @by_dear_fare.set(at, fare) }
  @waiting = none
}

// Returns a market's threshold, or none if it can't spare a sampled trip's place.
fn spare_threshold(held: Market, guaranteed: Int) -> Cents? {
  claim (result is not none) == (held.places > guaranteed and held.can_drop())
  claim if result is some(cents) { held.has_threshold(cents) }

  if held.places > guaranteed and held.can_drop() { held.threshold() } else { none }
}

// Returns the lowest fare that a market has set aside, or none if it can't spare such a place.
fn spare_dear_fare(held: Market, guaranteed: Int) -> Cents? {
  claim (result is not none) == (held.places > guaranteed and held.places_set_aside() > 0)
  claim if result is some(fare) { held.has_cheapest(fare) }

  if held.places > guaranteed { held.cheapest_set_aside() } else { none }
}
