// The steps behind the claims about margins.

part of margins

proof fn counts_in_part(name: Str, own: [ValuedRow], rows: [ValuedRow]) {
  require own == rows.filter(row => row.market == name)
  claim own.any(row => row.is_paid()) == (paid_in(rows, name) > 0)
  claim own.count(row => row.is_paid() and row.value == row.fare) == valued_at_fare_in(rows, name)
}

proof fn evidence_in_part(name: Str, own: [ValuedRow], rows: [ValuedRow], all_rows: [ValuedRow]) {
  require every row in own { row.market == name }
  claim evidence_of(own, rows, all_rows)
    == if is_settled_in(name, rows, all_rows) {
      0
    } else {
      own.sum(row => if is_evidence(row) { row.weight } else { 0 })
    }
}

proof fn evidence_is_bounded(part: [ValuedRow], rows: [ValuedRow], all_rows: [ValuedRow]) {
  require every row in part { row.fare >= 0 }
  claim 0 <= evidence_of(part, rows, all_rows) <= part.size * Int.max_value()
  claim if part.count(row => row.weight > row.fare) == 0 { evidence_of(part, rows, all_rows) == 0 }
}

pub proof fn evidence_is_part_of_weight(rows: [ValuedRow], all_rows: [ValuedRow]) {
  require every row in rows {
    all_rows.has(row) and 0 <= row.fare <= row.weight and (row.fare > 0 or row.weight == 0)
  }

  claim lacks_evidence(rows, all_rows) or every row in rows {
    if row.weight > row.fare { 30 * row.weight <= rows.sum(each => each.weight) }
  }
}

proof fn parts_have_all_evidence(
  rows: [ValuedRow],
  parts: Map<Text, List<ValuedRow>>,
  all_rows: [ValuedRow],
) {
  require every row in rows { parts.has(row.market) }
  require every name, own in parts { identical(own, rows.filter(row => row.market == name)) }
  claim parts.entry_list().sum(part => evidence_of(part.value, rows, all_rows))
    == evidence_of(rows, rows, all_rows)

  sum_by_groups(rows, row => row.market, parts, row => if is_evidence_in(row, rows, all_rows) {
    row.weight
  } else {
    0
  })
}

pub proof fn evidence_ignores_order(
  rows: [ValuedRow],
  reordered: [ValuedRow],
  all_rows: [ValuedRow],
  all_reordered: [ValuedRow],
) {
  require is_permutation(rows, reordered), is_permutation(all_rows, all_reordered)
  claim lacks_evidence(rows, all_rows) == lacks_evidence(reordered, all_reordered)

  prove every row in rows {
    is_settled_in(row.market, rows, all_rows) == is_settled_in(row.market, reordered, all_reordered)
  }

  prove evidence_of(rows, rows, all_rows) == evidence_of(reordered, reordered, all_reordered)
}
