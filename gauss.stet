// The roots of a Legendre polynomial, and their Gauss weights. The polynomial is P(cos(angle)), so
// an angle here is a distance from the north pole, in radians.

import math { pi }
import ./complex { Complex }
import ./recurrence { central_binomial }
import ./refusal { max_degree }

// A polynomial's degree, which is also how many roots it has.
type Count = Int where 1 <= it <= max_degree + 1

// A root, as the sine and the cosine of its latitude.
internal data Node { sine: F64, cosine: F64, weight: F64 }

// The first guess has nearly 3 digits, and each step doubles them.
const newton_steps = 4

// Where count * sin(angle) is at least `series_start`, the terms after these are below 1e-17.
const series_terms = 20
const series_start = 30.0

// Returns a root that's in the north or on the equator. They're numbered from 0, beside the pole.
internal fn node(count: Count, index: Size) -> Node {
  require 2 * index < count

  // The guess is Tricomi's.
  frequency = F64(count) + 0.5
  even_spacing = pi * (F64(index) + 0.75) / frequency
  var angle = even_spacing + 1.0 / (8.0 * frequency * frequency * even_spacing.tan())
  for _ in 0..newton_steps {
    (value, slope) = legendre(count, angle)
    angle -= value / slope
  }

  (_, slope) = legendre(count, angle)
  weight = 2.0 / (slope * slope)
  if 2 * index + 1 == count { return Node { sine: 0.0, cosine: 1.0, weight } }
  Node { sine: angle.cos(), cosine: angle.sin(), weight }
}

// Returns the polynomial's value, and its derivative by the angle. Only about ten roots of a large
// grid need the slow way.
fn legendre(count: Count, angle: F64) -> (F64, F64) {
  if F64(count) * angle.sin() < series_start {
    by_recurrence(count, angle)
  } else {
    by_series(count, angle)
  }
}

// This follows the differences between degrees, and needs only 1 - cos(angle). The usual recurrence
// needs the cosine itself, which has too few digits of a small angle.
fn by_recurrence(count: Count, angle: F64) -> (F64, F64) {
  drop = 2.0 * (angle / 2.0).sin().powi(2)

  // At degree l, `change` is l * (P(l) - P(l - 1)).
  var value = 1.0, change = 0.0
  for l in 1..=count {
    change -= F64(2 * l - 1) * drop * value
    value += change / F64(l)
  }

  (value, (change - F64(count) * drop * value) / angle.sin())
}

// Sums Stieltjes's asymptotic series, as in Hale and Townsend (2013).
fn by_series(count: Count, angle: F64) -> (F64, F64) {
  (sine, cosine, frequency) = (angle.sin(), angle.cos(), F64(count) + 0.5)
  binomial = central_binomial(count - 1) * F64(2 * count - 1) / F64(2 * count)
  height = 2.0 / (pi * frequency * binomial * (2.0 * sine).sqrt())

  // Each term is the real part of a wave, whose phase is angle - pi/2 ahead of the one before.
  var wave = Complex.at_angle(frequency.mul_add(angle, -pi / 4.0)) * height
  var value = 0.0, slope = 0.0
  for term in 0..series_terms {
    half = F64(term) + 0.5
    value += wave.re
    slope -= (F64(count) + half) * wave.im + half * cosine / sine * wave.re
    shrinking = half * half / (F64(term + 1) * (F64(count + 1) + half) * 2.0 * sine)
    wave = wave * Complex { re: sine, im: -cosine } * shrinking
  }

  (value, slope)
}
