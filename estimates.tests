fn metro(id: Int, fare: Int, weight: Int, group: Str, value: Int) -> ValuedRow {
  ValuedRow { id, market: "metro", fare, weight, group, value }
}

// Metro has three thinned rows and a very large fare. Ferry has a paid trip and a free one.
fn small_table(group: fn(Row) -> Text, value: fn(Row) -> Int) -> List<ValuedRow> {
  rows = [
    Row { id: 1, market: "metro", fare: 1000, weight: 4000 },
    Row { id: 2, market: "metro", fare: 2000, weight: 4000 },
    Row { id: 3, market: "metro", fare: 3000, weight: 4001 },
    Row { id: 4, market: "metro", fare: 90_000, weight: 90_000 },
    Row { id: 5, market: "ferry", fare: 500, weight: 500 },
    Row { id: 6, market: "ferry", fare: 0, weight: 0 },
  ]

  with_values(rows, group, value)
}

fn with_values(rows: [Row], group: fn(Row) -> Text, value: fn(Row) -> Int) -> List<ValuedRow> {
  rows.map(row => {
    Row { id, market, fare, weight } = row
    ValuedRow { id, market, fare, weight, group: group(row), value: value(row) }
  })
}

fn fares_by_market() -> List<ValuedRow> { small_table(row => row.market, row => row.fare) }

fn trips_by_market() -> List<ValuedRow> { small_table(row => row.market, _ => 1) }

fn fares_by_kind() -> List<ValuedRow> {
  small_table(
    row => match row.id {
      1 => "airport"
      4 => "charter"
      else => "other"
    },
    row => row.fare,
  )
}

// The groups' lines, and then the whole table's.
fn lines_of(rows: [ValuedRow]) -> List<Line> {
  answer = estimate(rows)
  answer.groups.map(group => group.line) + [answer.whole]
}

fn estimates_of(rows: [ValuedRow]) -> List<Int> { lines_of(rows).map(line => line.estimate) }

test "each market's fares are estimated to the cent" {
  rows = fares_by_market()
  expect estimate(rows).groups.map(group => group.name) == ["ferry", "metro"]
  expect lines_of(rows).map(line => (line.paid_rows, line.free_rows)) == [(1, 1), (4, 0), (5, 1)]
  expect estimates_of(rows) == [500, 102_001, 102_501]
}

test "any value is estimated, for any groups" {
  expect estimates_of(trips_by_market()) == [1, 8, 9]
  expect estimates_of(fares_by_kind()) == [4000, 90_000, 8501, 102_501]
}

test "groups are in byte order of name" {
  names = ["é", "b", "", "B", "ab", "a"]
  rows = List.filled_by(names.size, id => metro(id, 0, 0, names[id], 1))
  expect estimate(rows).groups.map(group => group.name) == ["", "B", "a", "ab", "b", "é"]
}

test "the groups with the largest fractions go up" {
  value = each(1, -1)
  rows = [
    metro(1, 1000, 1400, "a", value),
    metro(2, 1000, 1450, "b", value),
    metro(3, 1000, 1300, "c", value),
  ]

  expect estimates_of(rows) == [value, 2 * value, value, 4 * value]
}

test "a half goes up, and of two groups that tie, so does the first" {
  up = [metro(1, 2, 3, "a", 1)]
  down = [metro(1, 2, 3, "a", -1)]
  expect estimates_of(up) == [2, 2] and estimates_of(down) == [-1, -1]
  for rows in [up, down] {
    expect margins_of(rows) == [2, 2] and roughness_of(rows) == [true, true]
  }

  expect estimates_of([metro(1, 2, 3, "b", 1), metro(2, 2, 3, "a", 1)]) == [2, 1, 3]
  expect estimates_of([metro(1, 2, 3, "b", -1), metro(2, 2, 3, "a", -1)]) == [-1, -2, -3]
}

test "thirds that make a whole number are estimated as that number" {
  rows = [metro(1, 3, 4, "a", 1), metro(2, 3, 5, "a", 1), metro(3, 10, 14, "b", 1)]
  expect estimates_of(rows) == [3, 1, 4]
}

test "an empty table has no groups, and a line of zeros" {
  expect lines_of([])
    == [Line { paid_rows: 0, free_rows: 0, estimate: 0, margin: 0, is_rough: false }]
}

fn margins_of(rows: [ValuedRow]) -> List<Int> { lines_of(rows).map(line => line.margin) }

fn roughness_of(rows: [ValuedRow]) -> List<Bool> { lines_of(rows).map(line => line.is_rough) }

test "a whole market's fares are rough if it has just three thinned rows" {
  expect margins_of(fares_by_market()) == [0, 0, 0]
  expect roughness_of(fares_by_market()) == [false, true, false]
}

fn equal_rows(count: Size) -> List<ValuedRow> {
  List.filled_by(count, id => metro(id, 1000, 5000, "a", 1000))
}

test "it takes 10 thinned rows for a market to settle a group's line" {
  expect estimates_of(equal_rows(10)) == [50_000, 50_000]
  expect margins_of(equal_rows(10)) == [0, 0]
  expect roughness_of(equal_rows(10)) == [false, false]

  expect estimates_of(equal_rows(9)) == [45_000, 45_000]
  expect margins_of(equal_rows(9)) == [0, 0]
  expect roughness_of(equal_rows(9)) == [true, false]

  // A row that's kept outright isn't one of the 10.
  expect roughness_of(equal_rows(9) + [metro(9, 7000, 7000, "a", 7000)]) == [true, false]
}

test "the whole table's line only does without the 10 if every paid row's value is its fare" {
  ferry = ValuedRow { id: 9, market: "ferry", fare: 0, weight: 0, group: "b", value: 1 }
  expect not estimate(equal_rows(9) + [ferry]).whole.is_rough
  expect estimate(equal_rows(9) + [ValuedRow { ..ferry, fare: 500, weight: 500 }]).whole.is_rough
}

test "a count of trips is only settled where none was dropped" {
  expect margins_of(trips_by_market()) == [0, 4, 4]
  expect roughness_of(trips_by_market()) == [false, true, true]
}

test "part of a thinned market isn't settled, even if its margin is 0" {
  rows = fares_by_kind()
  expect margins_of(rows) == [11_399, 0, 9157, 0]
  expect roughness_of(rows) == [true, true, true, false]
  expect estimate(rows).whole == estimate(fares_by_market()).whole
  expect estimate(rows.reversed()) == estimate(rows)
}

fn sixty_rows(in_first_group: Int) -> List<ValuedRow> {
  List.filled_by(60, id => metro(id, 1000, 5000, if id < in_first_group { "a" } else { "b" }, 1000))
}

test "a line is rough until its rows that count weigh 30 times the heaviest thinned row" {
  expect estimates_of(sixty_rows(30)) == [150_000, 150_000, 300_000]
  expect roughness_of(sixty_rows(30)) == [false, false, false]
  expect estimates_of(sixty_rows(29)) == [145_000, 155_000, 300_000]
  expect roughness_of(sixty_rows(29)) == [true, false, false]

  var rows = sixty_rows(30)
  rows[0].value = 0
  rows[59].weight = 1000
  expect roughness_of(rows) == [true, true, false]
}

test "rows in a market where a line is settled add nothing to the weight that counts" {
  rows = List.filled_by(32, id => {
    Row { id, market: if id < 30 { "metro" } else { "bay" }, fare: 1000, weight: 5000 }
  })

  fares = with_values(rows, row => if row.id == 31 { "b" } else { "a" }, row => row.fare)
  expect estimates_of(fares) == [155_000, 5000, 160_000]
  expect roughness_of(fares) == [true, true, false]
  expect margins_of(fares) == [15_183, 15_183, 0]

  trips = fares.map(row => ValuedRow { ..row, value: 1 })
  expect estimates_of(trips) == [155, 5, 160]
  expect roughness_of(trips) == [false, true, false]
}

test "rows in several markets that aren't settled count together" {
  var rows = sixty_rows(30)
  for edit row in rows { row.market = "market {row.id % 3}" }
  expect roughness_of(rows) == [false, false, false]
}

// Group a has thirty heavy rows in metro, and group b has thirty light ones in bay.
fn heavy_and_light_rows() -> List<ValuedRow> {
  List.filled_by(60, id => if id < 30 {
    metro(id, 1000, 5000, "a", 1)
  } else {
    ValuedRow { id, market: "bay", fare: 100, weight: 500, group: "b", value: 1 }
  })
}

test "a line in one market needs 30 times the weight of that market's heaviest thinned row" {
  var rows = heavy_and_light_rows()
  expect estimates_of(rows) == [150, 150, 300]
  expect roughness_of(rows) == [false, false, false]
  rows[0].weight = 5001
  expect roughness_of(rows) == [true, false, false]

  // That row needn't be in the line, but it has to be thinned.
  expect roughness_of(heavy_and_light_rows() + [metro(60, 1000, 5001, "c", 0)])[0]
  expect not roughness_of(heavy_and_light_rows() + [metro(60, 9000, 9000, "a", 1)])[0]
}

test "a line with paid rows in several markets goes by the whole table's heaviest thinned row" {
  fare = each(100, 0)
  ferry = ValuedRow { id: 60, market: "ferry", fare, weight: fare, group: "b", value: 1 }
  expect roughness_of(heavy_and_light_rows() + [ferry]) == [false, fare > 0, false]
}

test "weights are compared exactly, however large" {
  most = Int.max_value()
  var rows = List.filled_by(30, id => metro(id, most / 2, most, "a", 1))
  expect roughness_of(rows) == [false, false]
  rows[0].weight -= 1
  expect roughness_of(rows) == [true, true]
}

test "a market's only thinned row is compared with 0" {
  // 1.96 * sqrt(4000 * 3000) is 6789.6.
  rows = [metro(1, 1000, 4000, "a", 1000), metro(2, 9000, 9000, "b", 9000)]
  expect margins_of(rows) == [6790, 0, 0]
}

test "a far heavier row in the same market doesn't swell a light row's margin" {
  // The light row's noise is 2, and 1.96 * sqrt(2 * 2 + 2 * 2) is 5.5.
  rows = [metro(1, 1, 2, "light", 1), metro(2, 1_000_000, 2_000_000, "other", 1_000_000)]
  expect margins_of(rows)[0] == 6
}

test "a margin has to fit" {
  heavy = 9_000_000_000_000_000_001
  expect estimate([metro(1, 3, heavy, "a", each(2, 3))]) fails TooLarge {}

  lighter = 4_000_000_000_000_000_001
  rows = [metro(1, 3, lighter, "a", 3)]
  expect estimates_of(rows) == [lighter, lighter]
  expect roughness_of(rows) == [true, false] and estimate(rows).whole.margin == 0
}

test "an estimate names the first faulty row" {
  var rows = fares_by_market()
  rows.push(rows[0])
  expect estimate(rows) fails RefusedRow { index: 6, reason: :duplicate_trip }
  rows[5].weight = 1
  expect estimate(rows) fails RefusedRow { index: 5, reason: :free_row_has_weight }
  rows[3].fare = -1
  expect estimate(rows) fails RefusedRow { index: 3, reason: :negative_fare }
  rows[1].weight = 1999
  expect estimate(rows) fails RefusedRow { index: 1, reason: :weight_below_fare }

  // That's so even after a row whose share is too large.
  rows[0].value = Int.max_value()
  expect estimate(rows) fails RefusedRow { index: 1, reason: :weight_below_fare }
}

test "a share has to fit, even if another would cancel it" {
  heavy = 9_000_000_000_000_000_001
  expect estimates_of([metro(1, heavy, heavy, "a", heavy)]) == [heavy, heavy]
  expect estimate([metro(1, 3, heavy, "a", each(4, -4))]) fails TooLarge {}
  expect estimate([metro(1, 3, heavy, "a", 4), metro(2, 3, heavy, "a", -4)]) fails TooLarge {}
}

test "each estimate has to fit, but not the sums on the way to it" {
  (limit, step) = each((Int.max_value(), 1), (Int.min_value(), -1))
  at_limit = metro(1, 7, 7, "a", limit)
  beyond = metro(2, 7, 7, "a", step)
  expect estimates_of([at_limit, beyond, metro(3, 7, 7, "a", -step)]) == [limit, limit]
  expect estimate([at_limit, beyond, metro(3, 7, 7, "b", -step)]) fails TooLarge {}
  expect estimate([at_limit, metro(2, 7, 7, "b", step)]) fails TooLarge {}
}

type Name = a | b | c
type SmallFare = Int where 0 <= it <= 10

// Every small fare divides this, so shares are whole numbers of such parts.
const parts_in_one = 2520

// A row with no value of its own has its fare as its value.
data DrawnRow { market: Name, fare: SmallFare, extra_weight: u8?, group: Name, value: i32? }

fn table_of(drawn: [DrawnRow]) -> List<ValuedRow> {
  List.filled_by(drawn.size, id => {
    DrawnRow { market, fare, extra_weight, group, value } = drawn[id]
    ValuedRow {
      id,
      market: market.name,
      fare,
      weight: if fare == 0 { 0 } else { fare + (extra_weight else 0) },
      group: group.name,
      value: value.map(own => Int(own)) else fare,
    }
  })
}

fn exact_parts(rows: [ValuedRow]) -> Int {
  rows.filter(row => row.fare > 0).sum(row => row.value * row.weight * (parts_in_one / row.fare))
}

test "estimates are the exact sums, rounded by their fractions" (drawn: List<DrawnRow>) {
  rows = table_of(drawn)
  answer = estimate(rows)
  expect (answer.whole.estimate * parts_in_one - exact_parts(rows)).abs() <= parts_in_one / 2
  expect answer.groups.sum(group => group.line.estimate) == answer.whole.estimate

  var least_raised = parts_in_one, most_dropped = 0
  for group in answer.groups {
    exact = exact_parts(rows.filter(row => row.group == group.name))
    excess = group.line.estimate * parts_in_one - exact
    expect excess.abs() < parts_in_one
    if excess > 0 {
      least_raised = min(least_raised, parts_in_one - excess)
    } else {
      most_dropped = max(most_dropped, -excess)
    }
  }

  expect least_raised >= most_dropped
}

// The README's formula, worked out from every row of each market. Returns the margin before it's
// rounded, and whether the line is rough.
fn plain_margin(rows: [ValuedRow], is_in_line: fn(ValuedRow) -> Bool) -> (F64, Bool) {
  var is_settled = true, counted_weight = 0, variance = 0.0, step = 0.0
  for market in Name.all {
    paid = rows.filter(row => row.market == market.name and row.fare > 0)
    thinned = paid.filter(row => row.weight > row.fare).map(row => Term {
      noise: F64(row.weight * (row.weight - row.fare)),
      rate: if is_in_line(row) { F64(row.value) / F64(row.fare) } else { 0.0 },
    })

    if thinned.is_empty() or not paid.any(is_in_line) { continue }
    if thinned.size >= 10 and paid.all(row => is_in_line(row) and row.value == row.fare) {
      continue
    }

    is_settled = false
    valued = thinned.filter(term => term.rate != 0.0)
    counted_weight += paid
      .filter(row => is_in_line(row) and row.weight > row.fare and row.value != 0)
      .sum(row => row.weight)
    variance += plain_variance(thinned)
    if 0 < valued.size < thinned.size {
      step = max(step, mean_rate(valued).powi(2) * total_noise(valued) / F64(valued.size))
    }
  }

  markets = Set.of(rows.filter(row => is_in_line(row) and row.fare > 0).map(row => row.market))
  rivals =
    rows.filter(row => row.weight > row.fare and (markets.size > 1 or markets.has(row.market)))
  (
    1.96 * (variance + 2.0 * step).sqrt(),
    not is_settled and rivals.any(row => counted_weight < 30 * row.weight),
  )
}

data Term { noise: F64, rate: F64 }

fn total_noise(terms: [Term]) -> F64 { terms.sum(term => term.noise) }

fn mean_rate(terms: [Term]) -> F64 {
  terms.sum(term => term.noise * term.rate) / total_noise(terms)
}

fn plain_variance(terms: [Term]) -> F64 {
  if terms is [only] { return only.noise * only.rate.powi(2) }

  terms.sum(term => term.noise * (term.rate - mean_rate(terms)).powi(2))
    / max(0.5, 1.0 - terms.sum(term => term.noise.powi(2)) / total_noise(terms).powi(2))
}

fn expect_margin(line: Line, rows: [ValuedRow], is_in_line: fn(ValuedRow) -> Bool) {
  (width, is_rough) = plain_margin(rows, is_in_line)
  expect line.is_rough == is_rough

  // The two round their floats differently, which can show in the last few digits.
  expect -0.1 < F64(line.margin) - width < 1.1
}

test "margins follow the README's formula" (drawn: List<DrawnRow>) {
  rows = table_of(drawn)
  answer = estimate(rows)
  if rows.all(row => row.fare == 0 or row.value == row.fare) {
    expect answer.whole.margin == 0 and not answer.whole.is_rough
  } else {
    expect_margin(answer.whole, rows, _ => true)
  }

  for group in answer.groups {
    expect_margin(group.line, rows, row => row.group == group.name)
  }
}

test "the rows' order never changes the answer" (drawn: List<DrawnRow>, seed: u64) {
  var rows = table_of(drawn), rng = random.new(seed)

  // Small values make ties, and large ones make a margin show every bit of its float.
  if each(false, true) {
    for edit row in rows { row.value = rng.below(1 << 48) }
  }

  answer = estimate(rows)
  rng.shuffle(edit rows)
  expect estimate(rows) == answer
}

test "a closed period's rows give each market's true total" (trips: List<(Name, u16)>, seed: u64) {
  var sampler = Sampler(each(3, 7, 35), 1, seed)
  for id, (market, fare) in trips { sampler.push(id, market.name, fare) }
  rows = with_values(sampler.close_period(), row => row.market, row => row.fare)

  answer = estimate(rows)
  expect answer.whole.margin == 0 and not answer.whole.is_rough
  for group in answer.groups {
    expect group.line.estimate
      == trips.filter(trip => trip.0.name == group.name).sum(trip => Int(trip.1))

    // Only a market's one thinned row gives its fares a margin.
    thinned = rows.count(row => row.market == group.name and row.weight > row.fare)
    expect (group.line.margin > 0, group.line.is_rough) == (thinned == 1, 0 < thinned < 10)
  }
}
