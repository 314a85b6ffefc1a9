// Estimates totals from a table of sampled rows. It needs no sampler, so a saved table will do.

part of trip_sampler

// What a table says about some of its rows. Unless it's rough, the truth is within `margin` of the
// estimate in about 95 samples of 100.
pub data Line { paid_rows: Size, free_rows: Size, estimate: Int, margin: Int, is_rough: Bool }

pub data GroupLine { name: Text, line: Line }

// The groups are in byte order of name.
pub data Estimates { groups: List<GroupLine>, whole: Line }

// A share, an estimate or a margin wouldn't fit in an Int.
pub data TooLarge {}

// Estimates the total of the rows' values over all paid trips, for each group and for the whole
// table. Pass all of the table's rows, with any that aren't wanted in a group of their own.
export fn estimate(rows: [ValuedRow]) -> Estimates fails RefusedRow | TooLarge {
  claim (fails RefusedRow(_)) == not is_sound(rows)
  claim if fails RefusedRow(refused) { is_first_fault(refused, rows) }

  // The whole table's estimate takes no notice of the groups, and theirs add up to it.
  claim if succeeds { result.whole.estimate == nearest_to(ticks_in(rows)) }
  claim if succeeds {
    result.groups.sum(group => group.line.estimate) == result.whole.estimate
  }

  claim if succeeds { describes(result.whole, :whole_table, rows, rows) }
  claim if succeeds {
    every group in result.groups {
      describes(group.line, :one_group, in_group(rows, group.name), rows)
    }
  }

  // A margin that can be trusted never rests on a few heavy rows.
  claim if succeeds { has_no_dominant_row(result.whole, rows) }
  claim if succeeds {
    every group in result.groups { has_no_dominant_row(group.line, in_group(rows, group.name)) }
  }

  claim if succeeds { lists_groups(result.groups, rows) }
  claim terminates

  check_table(rows)
  if not rows.all(row => row.share_fits()) { fail TooLarge {} }

  // Margins add up floats, whose rounding would depend on the order that the rows came in.
  by_id = rows.sorted_by(row => row.id)
  markets = Markets(by_id)
  whole = line_for(:whole_table, by_id, sum_of_shares(by_id).nearest(), markets)
  groups = group_lines(by_id, markets)
  proof order_is_ignored(whole, :whole_table, by_id, rows, by_id, rows)
  prove every group in groups {
    describes(group.line, :one_group, in_group(rows, group.name), rows)
  } by {
    permutation_filter(by_id, rows, row => row.group == group.name)
    order_is_ignored(
      group.line,
      :one_group,
      in_group(by_id, group.name),
      in_group(rows, group.name),
      by_id,
      rows,
    )
  }

  proof counted_is_part_of_weight(rows, rows)
  prove every group in groups { has_no_dominant_row(group.line, in_group(rows, group.name)) } by {
    counted_is_part_of_weight(in_group(rows, group.name), rows)
  }

  Estimates { groups, whole }
}

spec fn in_group(rows: [ValuedRow], name: Str) -> [ValuedRow] {
  rows.filter(row => row.group == name)
}

// Whether there's just one line for each group, in byte order of name.
spec fn lists_groups(groups: [GroupLine], rows: [ValuedRow]) -> Bool {
  (every at in 1..groups.size { groups[at - 1].name < groups[at].name })
    and (every group in groups { in_group(rows, group.name).size > 0 })
    and every row in rows {
      any group in groups { group.name == row.group }
    }
}

// Whether this line is true of `rows`, which are some of `all_rows`.
spec fn describes(line: Line, scope: Scope, rows: [ValuedRow], all_rows: [ValuedRow]) -> Bool {
  line.paid_rows == rows.count(row => row.fare > 0)
    and line.free_rows == rows.size - line.paid_rows
    and is_close(line.estimate, rows)
    and (if rows.all(has_fare_as_value) { line.estimate == rows.sum(row => row.weight) })
    and (if is_settled(scope, rows, all_rows) or rows.count(row => row.weight > row.fare) == 0 {
      line.margin == 0
    })
    and line.is_rough == is_rough(scope, rows, all_rows)
}

// Whether each thinned row has at most a thirtieth of the line's weight, if the line has a margin
// and isn't rough.
spec fn has_no_dominant_row(line: Line, rows: [ValuedRow]) -> Bool {
  line.is_rough or line.margin == 0 or every row in rows {
    if row.weight > row.fare { 30 * row.weight <= rows.sum(each => each.weight) }
  }
}

// Whether a number is less than 1 from the exact sum of the shares, wherever among its ticks that
// is.
spec fn is_close(number: Int, rows: [ValuedRow]) -> Bool {
  (number - 1) * ticks_in_one < ticks_in(rows)
    and ticks_in(rows) + rows.size < (number + 1) * ticks_in_one
}

// A free row in a table that's accepted always weighs nothing.
spec fn has_fare_as_value(row: ValuedRow) -> Bool {
  row.value == row.fare and (row.fare > 0 or row.weight == 0)
}

spec fn is_sound(rows: [ValuedRow]) -> Bool {
  (every row in rows {
    0 <= row.fare <= row.weight and (row.fare > 0 or row.weight == 0)
  }) and rows.all_distinct(row => row.id)
}

spec fn is_first_fault(refused: RefusedRow, rows: [ValuedRow]) -> Bool {
  row = rows.get(refused.index) else return false
  earlier = rows[..refused.index]
  is_sound(earlier) and match refused.reason {
    :negative_fare => row.fare < 0
    :weight_below_fare => row.weight < row.fare
    :duplicate_trip => earlier.any(each => each.id == row.id)
    :free_row_has_weight => row.fare == 0 and row.weight > 0
    :too_many_markets | :total_too_large | :too_few_rows => false
  }
}

fn check_table(rows: [ValuedRow]) fails RefusedRow {
  claim succeeds == is_sound(rows)
  claim if fails refused { is_first_fault(refused, rows) }

  var ids = Set<Int>()
  for index, row in rows {
    invariant is_sound(rows[..index])
    invariant every id: Int { ids.has(id) == rows[..index].any(each => each.id == id) }

    if row.fare < 0 { fail RefusedRow { index, reason: :negative_fare } }
    if row.weight < row.fare { fail RefusedRow { index, reason: :weight_below_fare } }
    if not ids.add(row.id) { fail RefusedRow { index, reason: :duplicate_trip } }

    // Its weight would be in no share, so its market's estimate would miss the true total.
    if row.fare == 0 and row.weight > 0 { fail RefusedRow { index, reason: :free_row_has_weight } }
  }
}

fn group_lines(rows: [ValuedRow], markets: Markets) -> List<GroupLine> fails TooLarge {
  proved require every row in rows { row.share_fits() and markets.all_rows.has(row) }
  claim if succeeds {
    result.sum(group => group.line.estimate) == nearest_to(ticks_in(rows))
  }

  claim if succeeds {
    every group in result {
      describes(group.line, :one_group, in_group(rows, group.name), markets.all_rows)
    }
  }

  claim if succeeds { lists_groups(result, rows) }

  groups = groups_by_name(rows)
  estimates = rounded_sums(groups)

  var lines = List<GroupLine>()
  for at, group in groups {
    invariant lines.size == at
    invariant lines.sum(each => each.line.estimate) == estimates[..at].sum()
    invariant every done in 0..at { lines[done].name == groups[done].key }

    // `line_for` proves this of each line as it's added.
    invariant every each in lines {
      describes(each.line, :one_group, in_group(rows, each.name), markets.all_rows)
    }

    line = line_for(:one_group, group.value, estimates[at], markets)
    lines.push(GroupLine { name: group.key, line })
  }

  lines
}

type Group = MapEntry<Text, List<ValuedRow>>

fn groups_by_name(rows: [ValuedRow]) -> List<Group> {
  claim every group in result {
    group.value == in_group(rows, group.key) and group.value.size > 0
  }

  claim every at in 1..result.size { result[at - 1].key < result[at].key }
  claim every row in rows {
    any group in result { group.key == row.group }
  }

  claim result.sum(group => ticks_in(group.value)) == ticks_in(rows)
  claim result.sum(group => group.value.size) == rows.size

  by_name = rows.group_by(row => row.group)
  proof groups_have_every_tick(rows, by_name)
  proof groups_have_every_row(rows, by_name)
  var groups = by_name.entry_list()
  groups.sort_by(group => group.key[..])
  groups
}

fn rounded_sums(groups: [Group]) -> List<i128> {
  proved require every group in groups {
    every row in group.value { row.share_fits() }
  }

  proved require groups.sum(group => group.value.size) <= Int.max_value()
  claim result.size == groups.size
  claim result.sum() == nearest_to(groups.sum(group => ticks_in(group.value)))
  claim every at, group in groups { is_close(result[at], group.value) }

  var sums = List<Amount>()
  for at, group in groups {
    invariant sums.size == at
    invariant sums.sum(sum => sum.in_ticks()) == groups[..at].sum(each => ticks_in(each.value))
    invariant sums.sum(sum => sum.ticks) >= -groups[..at].sum(each => each.value.size)
    invariant every done, sum in sums {
      sum.in_ticks() == ticks_in(groups[done].value)
        and 0 <= sum.ticks + groups[done].value.size < ticks_in_one
    }

    sums.push(sum_of_shares(group.value))
  }

  round_together(sums)
}

fn line_for(scope: Scope, rows: [ValuedRow], rounded_sum: i128, markets: Markets) -> Line
    fails TooLarge {
  proved require every row in rows { markets.all_rows.has(row) }
  proved require is_close(rounded_sum, rows)
  claim if succeeds {
    result.estimate == rounded_sum and describes(result, scope, rows, markets.all_rows)
  }

  proof fares_share_out_as_weights(rows)
  margin = markets.margin_for(scope, rows) else fail TooLarge {}
  Line {
    paid_rows: rows.count(row => row.is_paid()),
    free_rows: rows.count(row => not row.is_paid()),
    estimate: Int.of(rounded_sum) else fail TooLarge {},
    margin: margin.width,
    is_rough: margin.is_rough,
  }
}
