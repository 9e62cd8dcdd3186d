// Evaluates small patterns with many orders on many rings, and measures the memory that takes.

import harmonics { Coefficients, Latitude, Ring, max_degree }
import ./support/memory { peak_bytes }

fn main() {
  sky = starting_terms_up_to(max_degree)
  rings = List.filled_by(1_024, i => {
    Ring { latitude: Latitude.from_degrees(F64(i) / 16.0), points: 8 }
  })

  before = peak_bytes()
  values = harmonics.evaluate(sky, rings)

  // This one's batches are just over 64 latitudes, so a list that doubled would be nearly half
  // empty.
  _ = harmonics.evaluate(starting_terms_up_to(90_000), rings[..200])
  peak = peak_bytes()
  if peak >= 500_000_000 or peak - before > 300_000_000 {
    panic("the memory went from {before} to {peak} bytes")
  }

  for (point, expected) in [(0, 0.061682736704992), (4, 1.040526371255053)] {
    if (values[960][point] - expected).abs() > 1e-12 {
      panic("point {point} at 60 degrees is wrong")
    }
  }

  for i in [0, 16, 960, 1_023] {
    alone = harmonics.evaluate(sky, [rings[i]])[0]
    if bits_of(alone) != bits_of(values[i]) { panic("ring {i} depends on the other rings") }
  }

  for i, again in harmonics.evaluate(sky, rings.reversed()).reversed() {
    if bits_of(again) != bits_of(values[i]) { panic("ring {i} depends on the rings' order") }
  }
}

fn starting_terms_up_to(highest: Int) -> Coefficients {
  var sky = Coefficients.new()
  for order in 0..=highest { sky.set(order, order, 1.0) }
  sky
}

fn bits_of(values: [F64]) -> List<u64> { values.map(value => value.bits()) }
