// The steps behind the claims about margins.

part of margins

proof fn counts_in_part(name: Str, own: [ValuedRow], rows: [ValuedRow]) {
  require own == rows.filter(row => row.market == name)
  claim own.any(row => row.is_paid()) == (paid_in(rows, name) > 0)
  claim own.count(row => row.is_paid() and row.value == row.fare) == valued_at_fare_in(rows, name)
}
