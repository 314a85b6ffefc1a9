// The steps behind the claims about estimates.

part of trip_sampler

proof fn fares_share_out_as_weights(rows: [ValuedRow]) {
  claim if rows.all(has_fare_as_value) {
    ticks_in(rows) == ticks_in_one * rows.sum(row => row.weight)
  }
}

proof fn order_is_ignored(
  line: Line,
  scope: Scope,
  rows: [ValuedRow],
  reordered: [ValuedRow],
  all_rows: [ValuedRow],
  all_reordered: [ValuedRow],
) {
  require is_permutation(rows, reordered), is_permutation(all_rows, all_reordered)
  require describes(line, scope, rows, all_rows)
  claim describes(line, scope, reordered, all_reordered)

  prove is_settled(scope, rows, all_rows) == is_settled(scope, reordered, all_reordered)

  counting_ignores_order(rows, reordered, all_rows, all_reordered)
  prove ticks_in(rows) == ticks_in(reordered)
  prove rows.all(has_fare_as_value) == reordered.all(has_fare_as_value)
}

proof fn groups_have_every_tick(rows: [ValuedRow], groups: Map<Text, List<ValuedRow>>) {
  require every row in rows { groups.has(row.group) }
  require every name, group in groups { identical(group, rows.filter(row => row.group == name)) }
  claim groups.entry_list().sum(group => ticks_in(group.value)) == ticks_in(rows)

  sum_by_groups(rows, row => row.group, groups, row => share_in_ticks(row))
}

proof fn groups_have_every_row(rows: [ValuedRow], groups: Map<Text, List<ValuedRow>>) {
  require every row in rows { groups.has(row.group) }
  require every name, group in groups { identical(group, rows.filter(row => row.group == name)) }
  claim groups.entry_list().sum(group => group.value.size) == rows.size

  sum_by_groups(rows, row => row.group, groups, _ => 1)
}
