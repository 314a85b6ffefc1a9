// The steps behind the claims about margins.

part of margins

proof fn paid_rows_in_part(name: Str, own: [ValuedRow], rows: [ValuedRow]) {
  require own == rows.filter(row => row.market == name)
  claim own.any(row => row.is_paid()) == (paid_in(rows, name) > 0)
  claim own.count(row => row.is_paid() and row.value == row.fare) == valued_at_fare_in(rows, name)
}

proof fn counted_weight_in_part(
  name: Str,
  own: [ValuedRow],
  rows: [ValuedRow],
  all_rows: [ValuedRow],
) {
  require every row in own { row.market == name }
  claim counted_weight(own, rows, all_rows)
    == if is_settled_in(name, rows, all_rows) {
      0
    } else {
      own.sum(row => if row.weight > row.fare and row.value != 0 { row.weight } else { 0 })
    }
}

proof fn counted_weight_is_bounded(part: [ValuedRow], rows: [ValuedRow], all_rows: [ValuedRow]) {
  require every row in part { row.fare >= 0 }
  claim 0 <= counted_weight(part, rows, all_rows) <= part.size * Int.max_value()
  claim if part.count(row => row.weight > row.fare) == 0 {
    counted_weight(part, rows, all_rows) == 0
  }
}

pub proof fn counted_is_part_of_weight(rows: [ValuedRow], all_rows: [ValuedRow]) {
  require every row in rows {
    all_rows.has(row) and 0 <= row.fare <= row.weight and (row.fare > 0 or row.weight == 0)
  }

  claim counts_for_too_little(rows, all_rows) or every row in rows {
    if row.weight > row.fare { 30 * row.weight <= rows.sum(each => each.weight) }
  }
}

proof fn parts_have_all_that_counts(
  rows: [ValuedRow],
  parts: Map<Text, List<ValuedRow>>,
  all_rows: [ValuedRow],
) {
  require every row in rows { parts.has(row.market) }
  require every name, own in parts { identical(own, rows.filter(row => row.market == name)) }
  claim parts.entry_list().sum(part => counted_weight(part.value, rows, all_rows))
    == counted_weight(rows, rows, all_rows)

  sum_by_groups(rows, row => row.market, parts, row => if counts_in(row, rows, all_rows) {
    row.weight
  } else {
    0
  })
}

pub proof fn counting_ignores_order(
  rows: [ValuedRow],
  reordered: [ValuedRow],
  all_rows: [ValuedRow],
  all_reordered: [ValuedRow],
) {
  require is_permutation(rows, reordered), is_permutation(all_rows, all_reordered)
  claim counts_for_too_little(rows, all_rows) == counts_for_too_little(reordered, all_reordered)

  prove every row in rows {
    is_settled_in(row.market, rows, all_rows) == is_settled_in(row.market, reordered, all_reordered)
  }

  prove counted_weight(rows, rows, all_rows) == counted_weight(reordered, reordered, all_reordered)
}
