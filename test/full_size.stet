// Evaluates the highest degree on more than a thousand rings, and checks them in two ways.

import harmonics { Coefficients, Latitude, Ring, max_degree }
import math { tau }
import random

const orders = [0, 1, 2, 1_000, 30_000, 77_777, 99_999, 100_000]
const points = 12

fn main() {
  var rng = random.new(7), sky = Coefficients.new()
  for order in orders { sky.set(max_degree, order, 1.0) }

  // There are enough rings for two batches.
  rings = List.filled_by(1_201, i => {
    Ring { latitude: Latitude.from_degrees(F64(i - 600) * 90.0 / 600.0), points }
  })

  values = harmonics.evaluate(sky, rings)
  for i in 0..rings.size by 25 { compare_with_single_harmonics(rings[i], values[i]) }

  var shuffled = List.filled_by(rings.size, i => i)
  rng.shuffle(edit shuffled)
  shuffled.truncate(300)
  for at, again in harmonics.evaluate(sky, shuffled.map(i => rings[i])) {
    if not points.all_below(j => again[j].bits() == values[shuffled[at]][j].bits()) {
      panic("ring {shuffled[at]} depends on the other rings")
    }
  }
}

fn compare_with_single_harmonics(ring: Ring, values: [F64]) {
  var expected = [0.0; points]
  for order in orders {
    value = harmonics.harmonic(max_degree, order, ring.latitude).to_float()
    height = if order == 0 { value } else { 2.0 * value }
    for j in 0..points {
      expected[j] += height * (tau * F64(order * j % points) / F64(points)).cos()
    }
  }

  // At the equator a value is the difference of terms 100,000 times its size, which round
  // differently.
  if not points.all_below(j => (values[j] - expected[j]).abs() < 1e-10) {
    panic("a ring differs from the sum of its harmonics")
  }
}
