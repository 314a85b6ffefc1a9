// Keeps a fixed-size sample of a stream of trips, chosen in proportion to fare, with some places
// guaranteed to every market. All money is in cents.

import random { Rng }
import ./sampling/pool { Trip }
import ./sampling/sample { Places, Row, Sample }

pub type BadSettings = no_guaranteed_place | guarantee_exceeds_size

pub type Refusal = negative_fare | duplicate_trip | too_many_markets | total_too_large

pub type Sampler { size: Places, sample: Sample, rng: Rng }

// Makes a sampler that keeps up to `size` trips, of which each market is sure of `guaranteed`. So a
// period has room for `size / guaranteed` markets. Give each worker a different seed.
export fn Sampler.new(size: Int, guaranteed: Int, seed: u64) -> Sampler fails BadSettings {
  // A market with no place would have no row to carry its total.
  if guaranteed < 1 { fail :no_guaranteed_place }
  if guaranteed > size { fail :guarantee_exceeds_size }

  Sampler { size, sample: Sample(guaranteed), rng: random.new(seed) }
}

// Offers a trip to the sample. If it's refused, nothing changes.
export fn Sampler.push(edit self, id: Int, market: Str, fare: Int) fails Refusal {
  if fare < 0 { fail :negative_fare }
  if @sample.ids.has(id) { fail :duplicate_trip }
  if @spare_markets() == 0 and not @sample.markets.has(market) { fail :too_many_markets }
  if fare > @spare_cents() { fail :total_too_large }

  @sample.add(market, Trip { id, fare }, fare)
  if @sample.places() > @size { @sample.drop_one(edit @rng) }
}

// Returns the sample with its adjusted weights, and begins a period with no trips and no markets.
export fn Sampler.close_period(edit self) -> List<Row> {
  rows = @sample.rows(edit @rng)
  @sample = Sample(@sample.guaranteed)
  rows
}

// Returns how many more markets could be given their guaranteed places.
fn Sampler.spare_markets(self) -> Int { @size / @sample.guaranteed - @sample.markets.size }

// Returns how much the period's total can grow, and still fit in 64 bits.
fn Sampler.spare_cents(self) -> Int { Int.max_value() - @sample.total }
