// Estimates totals from a table of sampled rows. It needs no sampler, so a saved table will do.

part of trip_sampler

// What a table says about some of its rows. Unless it's rough, the truth is within `margin` of the
// estimate in about 95 samples of 100.
pub data Line { paid_rows: Size, free_rows: Size, estimate: Int, margin: Int, is_rough: Bool }

pub data GroupLine { name: Text, line: Line }

// The groups are in byte order of name.
pub data Estimates { groups: List<GroupLine>, whole: Line }

// A share, an estimate or a margin wouldn't fit in an Int.
pub data TooLarge {}

// Estimates the total of the rows' values over all paid trips, for each group and for the whole
// table. Pass all of the table's rows, with any that aren't wanted in a group of their own.
export fn estimate(rows: [ValuedRow]) -> Estimates fails RefusedRow | TooLarge {
  check_table(rows)
  if not rows.all(row => row.share_fits()) { fail TooLarge {} }

  // Margins add up floats, whose rounding would depend on the order that the rows came in.
  by_id = rows.sorted_by(row => row.id)
  markets = Markets(by_id)
  whole = line_for(by_id, sum_of_shares(by_id).nearest(), markets)
  Estimates { groups: group_lines(by_id, markets), whole }
}

fn check_table(rows: [ValuedRow]) fails RefusedRow {
  var ids = Set<Int>()
  for index, row in rows {
    if row.fare < 0 { fail RefusedRow { index, reason: :negative_fare } }
    if row.weight < row.fare { fail RefusedRow { index, reason: :weight_below_fare } }
    if not ids.add(row.id) { fail RefusedRow { index, reason: :duplicate_trip } }

    // Its weight would be in no share, so its market's estimate would miss the true total.
    if row.fare == 0 and row.weight > 0 { fail RefusedRow { index, reason: :free_row_has_weight } }
  }
}

fn group_lines(rows: [ValuedRow], markets: Markets) -> List<GroupLine> fails TooLarge {
  proved require every row in rows { row.share_fits() and markets.all_rows.has(row) }

  var groups = rows.group_by(row => row.group).entry_list()
  groups.sort_by(group => group.key[..])
  estimates = round_together(groups.map(group => sum_of_shares(group.value)))

  var lines = List<GroupLine>()
  for at, group in groups {
    lines.push(GroupLine { name: group.key, line: line_for(group.value, estimates[at], markets) })
  }

  lines
}

fn line_for(rows: [ValuedRow], rounded_sum: i128, markets: Markets) -> Line fails TooLarge {
  proved require every row in rows { markets.all_rows.has(row) }

  margin = markets.margin_for(rows) else fail TooLarge {}
  Line {
    paid_rows: rows.count(row => row.is_paid()),
    free_rows: rows.count(row => not row.is_paid()),
    estimate: Int.of(rounded_sum) else fail TooLarge {},
    margin: margin.width,
    is_rough: margin.is_rough,
  }
}
