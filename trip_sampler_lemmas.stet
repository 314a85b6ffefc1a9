// The steps behind the sampler's claims.

part of trip_sampler

proof fn single_copies_are_distinct(rows: [Row]) {
  require every id: Int { rows.count(row => row.id == id) <= 1 }
  claim has_distinct_ids(rows)

  prove every later in 0..rows.size {
    every earlier in 0..later { rows[earlier].id != rows[later].id }
  } by {
    id = rows[later].id
    prove rows[later..].count(row => row.id == id) >= 1
  }
}

// Each newcomer accounts for one of the markets that the rows name.
proof fn newcomers_are_among(held: Sample, rows: [Row], markets: [Text]) {
  require every row in rows { markets.has(row.market) }
  claim newcomers(held, rows) <= markets.count(market => count_in(rows, market) > 0)

  if rows.last() is some(last) {
    earlier = rows[..rows.size - 1]
    newcomers_are_among(held, earlier, markets)
  }
}
