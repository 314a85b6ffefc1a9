// The steps behind the claims about margins.

part of margins

proof fn counts_in_part(name: Str, own: [ValuedRow], rows: [ValuedRow]) {
  require own == rows.filter(row => row.market == name)
  claim own.any(row => row.is_paid()) == (paid_in(rows, name) > 0)
  claim own.count(row => row.is_paid() and row.value == row.fare) == valued_at_fare_in(rows, name)
}

proof fn evidence_in_part(name: Str, own: [ValuedRow], rows: [ValuedRow], all_rows: [ValuedRow]) {
  require every row in own { row.market == name }
  claim own.count(row => is_evidence_in(row, rows, all_rows))
    == if is_settled_in(name, rows, all_rows) { 0 } else { own.count(is_evidence) }
}

proof fn parts_have_all_evidence(
  rows: [ValuedRow],
  parts: Map<Text, List<ValuedRow>>,
  all_rows: [ValuedRow],
) {
  require every row in rows { parts.has(row.market) }
  require every name, own in parts { identical(own, rows.filter(row => row.market == name)) }
  claim parts.entry_list().sum(part => part.value.count(row => is_evidence_in(row, rows, all_rows)))
    == evidence_in(rows, all_rows)

  sum_by_groups(rows, row => row.market, parts, row => Int(is_evidence_in(row, rows, all_rows)))
}

pub proof fn evidence_ignores_order(
  rows: [ValuedRow],
  reordered: [ValuedRow],
  all_rows: [ValuedRow],
  all_reordered: [ValuedRow],
) {
  require is_permutation(rows, reordered), is_permutation(all_rows, all_reordered)
  claim evidence_in(rows, all_rows) == evidence_in(reordered, all_reordered)

  prove every row in rows {
    is_settled_in(row.market, rows, all_rows) == is_settled_in(row.market, reordered, all_reordered)
  }
}
