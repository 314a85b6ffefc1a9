fn metro(id: Int, fare: Int, weight: Int, group: Str, value: Int) -> ValuedRow {
  ValuedRow { id, market: "metro", fare, weight, group, value }
}

// Metro has three thinned rows and a very large fare. Ferry has a paid trip and a free one.
fn small_table(group: fn(Row) -> Text, value: fn(Row) -> Int) -> List<ValuedRow> {
  rows = [
    Row { id: 1, market: "metro", fare: 1000, weight: 4000 },
    Row { id: 2, market: "metro", fare: 2000, weight: 4000 },
    Row { id: 3, market: "metro", fare: 3000, weight: 4001 },
    Row { id: 4, market: "metro", fare: 90_000, weight: 90_000 },
    Row { id: 5, market: "ferry", fare: 500, weight: 500 },
    Row { id: 6, market: "ferry", fare: 0, weight: 0 },
  ]

  rows.map(row => {
    Row { id, market, fare, weight } = row
    ValuedRow { id, market, fare, weight, group: group(row), value: value(row) }
  })
}

fn fares_by_market() -> List<ValuedRow> { small_table(row => row.market, row => row.fare) }

fn trips_by_market() -> List<ValuedRow> { small_table(row => row.market, _ => 1) }

fn fares_by_kind() -> List<ValuedRow> {
  small_table(
    row => match row.id {
      1 => "airport"
      4 => "charter"
      else => "other"
    },
    row => row.fare,
  )
}

// The groups' lines, and then the whole table's.
fn lines_of(rows: [ValuedRow]) -> List<Line> {
  answer = estimate(rows)
  answer.groups.map(group => group.line) + [answer.whole]
}

fn estimates_of(rows: [ValuedRow]) -> List<Int> { lines_of(rows).map(line => line.estimate) }

test "each market's fares are estimated to the cent" {
  rows = fares_by_market()
  expect estimate(rows).groups.map(group => group.name) == ["ferry", "metro"]
  expect lines_of(rows).map(line => (line.paid_rows, line.free_rows)) == [(1, 1), (4, 0), (5, 1)]
  expect estimates_of(rows) == [500, 102_001, 102_501]
}

test "any value is estimated, for any groups" {
  expect estimates_of(trips_by_market()) == [1, 8, 9]
  expect estimates_of(fares_by_kind()) == [4000, 90_000, 8501, 102_501]
}

test "groups are in byte order of name" {
  names = ["é", "b", "", "B", "ab", "a"]
  rows = List.filled_by(names.size, id => metro(id, 0, 0, names[id], 1))
  expect estimate(rows).groups.map(group => group.name) == ["", "B", "a", "ab", "b", "é"]
}

test "the groups with the largest fractions go up" {
  value = each(1, -1)
  rows = [
    metro(1, 1000, 1400, "a", value),
    metro(2, 1000, 1450, "b", value),
    metro(3, 1000, 1300, "c", value),
  ]

  expect estimates_of(rows) == [value, 2 * value, value, 4 * value]
}

test "thirds that make a whole number are estimated as that number" {
  rows = [metro(1, 3, 4, "a", 1), metro(2, 3, 5, "a", 1), metro(3, 10, 14, "b", 1)]
  expect estimates_of(rows) == [3, 1, 4]
}

test "an empty table has no groups, and a line of zeros" {
  expect lines_of([]) == [Line { paid_rows: 0, free_rows: 0, estimate: 0 }]
}

test "an estimate names the first faulty row" {
  var rows = fares_by_market()
  rows.push(rows[0])
  expect estimate(rows) fails RefusedRow { index: 6, reason: :duplicate_trip }
  rows[5].weight = 1
  expect estimate(rows) fails RefusedRow { index: 5, reason: :free_row_has_weight }
  rows[3].fare = -1
  expect estimate(rows) fails RefusedRow { index: 3, reason: :negative_fare }
  rows[1].weight = 1999
  expect estimate(rows) fails RefusedRow { index: 1, reason: :weight_below_fare }

  // That's so even after a row whose share is too large.
  rows[0].value = Int.max_value()
  expect estimate(rows) fails RefusedRow { index: 1, reason: :weight_below_fare }
}

test "a share has to fit, even if another would cancel it" {
  heavy = 9_000_000_000_000_000_001
  expect estimates_of([metro(1, 3, heavy, "a", 3)]) == [heavy, heavy]
  expect estimate([metro(1, 3, heavy, "a", each(4, -4))]) fails TooLarge {}
  expect estimate([metro(1, 3, heavy, "a", 4), metro(2, 3, heavy, "a", -4)]) fails TooLarge {}
}

test "each estimate has to fit, but not the sums on the way to it" {
  (limit, step) = each((Int.max_value(), 1), (Int.min_value(), -1))
  at_limit = metro(1, 7, 7, "a", limit)
  beyond = metro(2, 7, 7, "a", step)
  expect estimates_of([at_limit, beyond, metro(3, 7, 7, "a", -step)]) == [limit, limit]
  expect estimate([at_limit, beyond, metro(3, 7, 7, "b", -step)]) fails TooLarge {}
  expect estimate([at_limit, metro(2, 7, 7, "b", step)]) fails TooLarge {}
}

type Name = a | b | c
type SmallFare = Int where 0 <= it <= 10

// Every small fare divides this, so shares are whole numbers of such parts.
const parts_in_one = 2520

// A row with no value of its own has its fare as its value.
data DrawnRow { market: Name, fare: SmallFare, extra_weight: u8?, group: Name, value: i32? }

fn table_of(drawn: [DrawnRow]) -> List<ValuedRow> {
  List.filled_by(drawn.size, id => {
    DrawnRow { market, fare, extra_weight, group, value } = drawn[id]
    ValuedRow {
      id,
      market: market.name,
      fare,
      weight: if fare == 0 { 0 } else { fare + (extra_weight else 0) },
      group: group.name,
      value: value.map(own => Int(own)) else fare,
    }
  })
}

fn exact_parts(rows: [ValuedRow]) -> Int {
  rows.filter(row => row.fare > 0).sum(row => row.value * row.weight * (parts_in_one / row.fare))
}

test "estimates are the exact sums, rounded by their fractions" (drawn: List<DrawnRow>) {
  rows = table_of(drawn)
  answer = estimate(rows)
  expect (answer.whole.estimate * parts_in_one - exact_parts(rows)).abs() <= parts_in_one / 2
  expect answer.groups.sum(group => group.line.estimate) == answer.whole.estimate

  var least_raised = parts_in_one, most_dropped = 0
  for group in answer.groups {
    exact = exact_parts(rows.filter(row => row.group == group.name))
    excess = group.line.estimate * parts_in_one - exact
    expect excess.abs() < parts_in_one
    if excess > 0 {
      least_raised = min(least_raised, parts_in_one - excess)
    } else {
      most_dropped = max(most_dropped, -excess)
    }
  }

  expect least_raised >= most_dropped
}

test "the rows' order never changes the answer" (drawn: List<DrawnRow>, seed: u64) {
  var rows = table_of(drawn), rng = random.new(seed)
  answer = estimate(rows)
  rng.shuffle(edit rows)
  expect estimate(rows) == answer
}
