// How far an estimate may be from the truth. README.md gives the formula.
//
// A market's weights always add up to its true total, so sampling only moves weight among its
// thinned rows. That changes an estimate as far as those rows differ in their value per cent of
// fare.

part margins_lemmas

import ./shares { ValuedRow }

// A normal error is within this many standard deviations 95 times in 100.
const deviations = 1.96

// With fewer thinned rows than this, a line may well have all of a market's rows by chance.
const enough_to_settle = 10

// Unless a line is settled, it's rough if its rows that count weigh less than this many of the
// heaviest thinned row.
const enough_to_trust = 30

// Whether the row stands for trips that were dropped, as well as its own.
fn is_thinned(row: ValuedRow) -> Bool { row.weight > row.fare }

// Estimates the variance of the row's weight, from its chance of fare / weight.
fn noise(row: ValuedRow) -> F64 { F64(row.weight) * F64(i128(row.weight) - row.fare) }

// Which rows a line is for. A group may happen to have all of them, but the whole table is sure to.
pub type Scope = one_group | whole_table

// What the whole table has of one market.
type Market {
  paid_rows: Size = 0,
  thinned_rows: Size = 0,
  // The weight of its heaviest thinned row, or 0 if it has none.
  heaviest: Int = 0,
  noise: F64 = 0.0,
  // The sum, over each pair of rows, of one's noise times the other's.
  noise_of_pairs: F64 = 0.0,
}

pub type Markets {
  by_name: Map<Text, Market>,
  // The weight of the whole table's heaviest thinned row, or 0 if it has none.
  heaviest: Int,
  pub readonly all_rows: ProofOnly<List<ValuedRow>>,
}
  claim every row in @all_rows { @by_name.has(row.market) and row.fare >= 0 }
  claim is_heaviest(@heaviest, @all_rows)
  claim every name, market in @by_name { is_heaviest_in(market.heaviest, name, @all_rows) }
  claim every name: Text { is_tallied(@by_name, name, @all_rows) }

spec fn is_tallied(by_name: Map<Text, Market>, name: Str, rows: [ValuedRow]) -> Bool {
  if by_name.get(name) is some(market) {
    market.paid_rows == paid_in(rows, name) and market.thinned_rows == thinned_in(rows, name)
  } else {
    paid_in(rows, name) == 0 and thinned_in(rows, name) == 0
  }
}

spec fn is_heaviest(weight: Int, rows: [ValuedRow]) -> Bool {
  (every row in rows { row.weight <= row.fare or row.weight <= weight })
    and (weight == 0 or any row in rows { row.weight > row.fare and row.weight == weight })
}

spec fn is_heaviest_in(weight: Int, market: Str, rows: [ValuedRow]) -> Bool {
  (every row in rows {
    row.market != market or row.weight <= row.fare or row.weight <= weight
  })
    and (weight == 0 or any row in rows {
      row.market == market and row.weight > row.fare and row.weight == weight
    })
}

spec fn paid_in(rows: [ValuedRow], market: Str) -> Int {
  rows.count(row => row.market == market and row.fare > 0)
}

spec fn thinned_in(rows: [ValuedRow], market: Str) -> Int {
  rows.count(row => row.market == market and row.weight > row.fare)
}

spec fn valued_at_fare_in(rows: [ValuedRow], market: Str) -> Int {
  rows.count(row => row.market == market and row.fare > 0 and row.value == row.fare)
}

// A line's `rows` are some of `all_rows`, so it has all of a market's paid rows if it has as many.
spec fn is_settled_in(market: Str, rows: [ValuedRow], all_rows: [ValuedRow]) -> Bool {
  paid_in(rows, market) == 0
    or thinned_in(all_rows, market) == 0
    or (thinned_in(all_rows, market) >= 10
      and valued_at_fare_in(rows, market) == paid_in(all_rows, market))
}

pub spec fn is_settled(scope: Scope, rows: [ValuedRow], all_rows: [ValuedRow]) -> Bool {
  (every row in rows { is_settled_in(row.market, rows, all_rows) })
    or (scope is :whole_table and every row in rows { row.fare <= 0 or row.value == row.fare })
}

// Whether a row counts toward the weight that keeps its line from being rough. Those in a market
// where the line is settled say nothing about its error.
spec fn counts_in(row: ValuedRow, rows: [ValuedRow], all_rows: [ValuedRow]) -> Bool {
  row.weight > row.fare and row.value != 0 and not is_settled_in(row.market, rows, all_rows)
}

spec fn counted_weight(part: [ValuedRow], rows: [ValuedRow], all_rows: [ValuedRow]) -> Int {
  part.sum(row => if counts_in(row, rows, all_rows) { row.weight } else { 0 })
}

// Whether a line is measured against this market's rows. It is if all of its paid rows are there,
// or if they're in several markets.
spec fn is_measured_against(market: Str, rows: [ValuedRow]) -> Bool {
  (every row in rows { row.fare <= 0 or row.market == market }) or any one in rows {
    any other in rows {
      one.fare > 0 and other.fare > 0 and one.market != other.market
    }
  }
}

spec fn counts_for_too_little(rows: [ValuedRow], all_rows: [ValuedRow]) -> Bool {
  any heavy in all_rows {
    heavy.weight > heavy.fare
      and is_measured_against(heavy.market, rows)
      and counted_weight(rows, rows, all_rows) < 30 * heavy.weight
  }
}

pub spec fn is_rough(scope: Scope, rows: [ValuedRow], all_rows: [ValuedRow]) -> Bool {
  not is_settled(scope, rows, all_rows) and counts_for_too_little(rows, all_rows)
}

pub fn Markets.new(rows: [ValuedRow]) -> Markets {
  proved require every row in rows { row.fare >= 0 }
  claim result.all_rows == rows

  var by_name = Map<Text, Market>(), heaviest = 0
  for at, row in rows {
    invariant every each in rows[..at] { by_name.has(each.market) }
    invariant every name: Text { is_tallied(by_name, name, rows[..at]) }
    invariant is_heaviest(heaviest, rows[..at])
    invariant every name, market in by_name { is_heaviest_in(market.heaviest, name, rows[..at]) }

    edit market = by_name.get_or_insert(row.market, Market {})
    market.paid_rows += Int(row.is_paid())
    market.thinned_rows += Int(is_thinned(row))
    market.noise_of_pairs += market.noise * noise(row)
    market.noise += noise(row)
    if is_thinned(row) {
      market.heaviest = max(market.heaviest, row.weight)
      heaviest = max(heaviest, row.weight)
    }
  }

  Markets { by_name, heaviest, all_rows: proof_only(rows) }
}

pub data Margin { width: Int, is_rough: Bool }

// Returns the margin of the line that has these rows, or none if it wouldn't fit in an Int. The
// rows have to be in the order that `Markets.new` had them, so that rounding can't make their noise
// add up to more than their market's.
pub fn Markets.margin_for(self, scope: Scope, rows: [ValuedRow]) -> Margin? {
  proved require every row in rows { @all_rows.has(row) }
  claim if is_settled(scope, rows, @all_rows) or rows.count(row => row.weight > row.fare) == 0 {
    result is some(margin) and margin.width == 0
  }

  claim if result is some(margin) { margin.is_rough == is_rough(scope, rows, @all_rows) }

  parts = @unsettled_parts(scope, rows)
  if parts.is_empty() { return Margin { width: 0, is_rough: false } }

  proof counted_weight_is_bounded(rows, rows, @all_rows)
  weight = add_up_weight(parts)
  Margin {
    width: if weight == 0 { 0 } else { try width_of(parts) },
    is_rough: @is_too_light(weight, rows),
  }
}

// What a line has in one market where it isn't settled.
data Part { market: Market, counted: List<CountedRow> }

// Its rate is its value for each cent of fare.
data CountedRow { weight: Int, noise: F64, rate: F64 } where weight > 0

// Returns a part for each market where the line isn't settled, so a settled line has none.
fn Markets.unsettled_parts(self, scope: Scope, rows: [ValuedRow]) -> List<Part> {
  proved require every row in rows { @all_rows.has(row) }
  claim result.is_empty() == is_settled(scope, rows, @all_rows)
  claim result.is_empty() or weight_of(result) == counted_weight(rows, rows, @all_rows)

  // The table's weights add up to the true total of the fares, however few rows it has.
  if scope is :whole_table and rows.all(row => not row.is_paid() or row.value == row.fare) {
    return []
  }

  by_market = rows.group_by(row => row.market)
  proof parts_have_all_that_counts(rows, by_market, @all_rows)
  var parts = List<Part>()
  for at in 0..by_market.size {
    invariant parts.is_empty()
      == every each in 0..at { is_settled_in(by_market.key_at(each), rows, @all_rows) }
    invariant weight_of(parts)
      == by_market.entry_list()[..at].sum(each => counted_weight(each.value, rows, @all_rows))

    name = by_market.key_at(at)
    own = by_market.value_at(at)
    market = @by_name[name]
    prove is_tallied(@by_name, name, @all_rows)
    proof paid_rows_in_part(name, own, rows)
    proof counted_weight_in_part(name, own, rows, @all_rows)
    if not market.settles(own) { parts.push(Part { market, counted: rows_that_count(own) }) }
  }

  parts
}

spec fn weight_of(parts: [Part]) -> Int { parts.sum(part => part.counted.sum(row => row.weight)) }

// Whether these rows, which are a line's in this market, can be taken to add up to the truth.
fn Market.settles(self, rows: [ValuedRow]) -> Bool {
  not rows.any(row => row.is_paid())
    or @thinned_rows == 0
    or (@thinned_rows >= enough_to_settle
      and rows.count(row => row.is_paid() and row.value == row.fare) == @paid_rows)
}

// Returns the rows that add something to their line for trips that were dropped.
fn rows_that_count(rows: [ValuedRow]) -> List<CountedRow> {
  proved require every row in rows { row.fare >= 0 }
  claim result.sum(row => row.weight)
    == rows.sum(row => if row.weight > row.fare and row.value != 0 { row.weight } else { 0 })

  rows.filter_map(row => if is_thinned(row) and row.value != 0 {
    CountedRow { weight: row.weight, noise: noise(row), rate: F64(row.value) / F64(row.fare) }
  } else {
    none
  })
}

fn add_up_weight(parts: [Part]) -> i128 {
  proved require weight_of(parts) <= Size.largest() * Int.max_value()
  claim result == weight_of(parts)

  var weight: i128 = 0
  for part in parts { weight += part.counted.sum(row => i128(row.weight)) }

  weight
}

// Whether this weight of rows that count is too little to trust the line that has `rows`. A line
// that spans markets may belong in others too, where none of its trips was kept.
fn Markets.is_too_light(self, weight: i128, rows: [ValuedRow]) -> Bool {
  proved require every row in rows { @all_rows.has(row) }
  proved require weight == counted_weight(rows, rows, @all_rows) and weight >= 0
  proved require any row in rows { row.fare > 0 }
  claim result == counts_for_too_little(rows, @all_rows)

  first = rows.first_where(row => row.is_paid()) else never
  is_in_one_market = rows.all(row => not row.is_paid() or row.market == first.market)
  heaviest = if is_in_one_market { @by_name[first.market].heaviest } else { @heaviest }
  weight < i128(heaviest) * enough_to_trust
}

// Returns the margin's width, or none if it wouldn't fit in an Int.
fn width_of(parts: [Part]) -> Int? {
  var total = 0.0, largest_per_row = 0.0
  for part in parts {
    variance = part.variance()
    total += variance.total
    largest_per_row = max(largest_per_row, variance.per_row)
  }

  // The error may rest on a few rows, as when a line has nearly all of a market. A sample that has
  // too few of those also has too small a variance, so allow for two more.
  width = deviations * (total + 2.0 * largest_per_row).sqrt()
  width.ceil().to_int()
}

// What a market adds to a line's variance. If it has thinned rows that don't count for the line,
// then `per_row` is what a typical row would add by changing sides.
data Variance { total: F64 = 0.0, per_row: F64 = 0.0 }

// This only visits the line's own rows, so many small groups cost no more than one large one.
fn Part.variance(self) -> Variance {
  first = @counted.first() else return Variance {}

  // One row has no other to be compared with, so its rate is compared with 0. That errs wide.
  if @market.thinned_rows == 1 {
    return Variance { total: @market.noise * first.rate.powi(2) }
  }

  // The mean starts from one of the rates, so that equal rates have no spread at all.
  own_noise = @counted.sum(row => row.noise)
  mean = first.rate + @counted.sum(row => row.noise * (row.rate - first.rate)) / own_noise
  spread_within = @counted.sum(row => row.noise * (row.rate - mean).powi(2))

  // To this line, the market's other rows have a rate of 0.
  spread_from_others = mean.powi(2) * own_noise * (@market.noise - own_noise) / @market.noise

  // The spread is about the rows' own mean, which makes it too small. For n rows with the same
  // noise, this is the usual n / (n - 1). It would have no bound where one row has nearly all of
  // the noise, so it stops at what two equal rows get.
  correction = min(@market.noise.powi(2) / (2.0 * @market.noise_of_pairs), 2.0)

  Variance {
    total: (spread_within + spread_from_others) * correction,
    per_row: if @counted.size < @market.thinned_rows {
      mean.powi(2) * own_noise / F64(@counted.size)
    } else {
      0.0
    },
  }
}
