// The patterns and the random draws that several files' tests use.

import random
import ./harmonics { Coefficients, Complex }

// Returns a pattern of one harmonic.
pub fn only(degree: Int, order: Int, re: F64, im: F64 = 0.0) -> Coefficients {
  var pattern = Coefficients.new()
  pattern.set(degree, order, re, im)
  pattern
}

pub fn two_harmonics() -> Coefficients {
  var pattern = only(3, 1, 0.25, -1.0)
  pattern.set(8, 0, 1.0)
  pattern
}

// Favors repeats, mirror images, poles, and latitudes that are too close to differ in height.
pub fn random_degrees(edit rng: random.Rng) -> F64 {
  special = [0.0, 1e-200, 1e-12, 30.0, 89.999999999999, 89.9999999999999, 90.0]
  angle = if rng.chance(0.5) { special[rng.below(special.size)] } else { 90.0 * rng.float() }
  if rng.chance(0.5) { angle } else { -angle }
}

pub fn random_longitude(edit rng: random.Rng) -> F64 {
  if rng.chance(0.5) { 0.0 } else { 20.0 * rng.float() - 10.0 }
}

pub fn random_complex(edit rng: random.Rng, is_real: Bool = false) -> Complex {
  Complex { re: rng.normal(), im: if is_real { 0.0 } else { rng.normal() } }
}

pub fn random_complexes(edit rng: random.Rng, count: Size) -> List<Complex> {
  var numbers = List<Complex>()
  for _ in 0..count { numbers.push(random_complex(edit rng)) }
  numbers
}

// Returns the numbers from 0 to count - 1, in a random order.
pub fn shuffled_indexes(edit rng: random.Rng, count: Size) -> List<Int> {
  var indexes = List.filled_by(count, i => i)
  rng.shuffle(edit indexes)
  indexes
}
