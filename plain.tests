// A slow, plain version for tests to compare with. It follows the textbook, a degree at a time and
// in floats, and shares no code with the package.

import math { pi }

// Returns the harmonics of one order at longitude zero, for each degree from `order` to `degree`.
// The terms are renormalized at every step, so that they can't underflow on the way.
pub fn harmonics_up_to(degree: Int, order: Int, latitude_degrees: F64) -> List<F64> {
  sine = latitude_degrees.to_radians().sin()
  cosine = (90.0 - latitude_degrees.abs()).to_radians().sin()
  var previous = 0.0, current = 1.0 / (4.0 * pi).sqrt(), exponent = 0
  for m in 1..=order {
    (fraction, bits) = (-current * cosine * (F64(2 * m + 1) / F64(2 * m)).sqrt()).frexp()
    (current, exponent) = (fraction, exponent + bits)
  }

  var values = List<F64>()
  for l in order..=degree {
    values.push(current.ldexp(exponent))
    next = (sine * current - coupling(l, order) * previous) / coupling(l + 1, order)
    bits = max(next.abs(), current.abs()).frexp().1
    (previous, current, exponent) = (current.ldexp(-bits), next.ldexp(-bits), exponent + bits)
  }

  values
}

fn coupling(l: Int, m: Int) -> F64 { (F64(l * l - m * m) / F64(4 * l * l - 1)).abs().sqrt() }

// Returns a harmonic as a size and a factor of at most 1, within a third of a ripple of the north
// pole. The recurrence above loses too many digits there, so this sums the hypergeometric series.
pub fn harmonic_near_pole(degree: Int, order: Int, latitude_degrees: F64) -> (F64, F64) {
  distance = (90.0 - latitude_degrees).to_radians()
  var size = (F64(2 * degree + 1) / (4.0 * pi)).sqrt()
  for m in 1..=order {
    size *= -F64((degree + m) * (degree - m + 1)).sqrt() * distance.sin() / F64(2 * m)
  }

  var factor = 0.0, term = 1.0
  for n in 1..=30 {
    factor += term
    term *= F64((order - degree + n - 1) * (order + degree + n)) / F64((order + n) * n)
      * (distance / 2.0).sin().powi(2)
  }

  (size, factor)
}

pub data Term { degree: Int, order: Int, re: F64, im: F64 }

// Returns a real pattern's value at one point, a harmonic at a time.
pub fn pattern_at(terms: [Term], latitude_degrees: F64, longitude: F64) -> F64 {
  var sum = 0.0
  for term in terms {
    value = harmonics_up_to(term.degree, term.order, latitude_degrees)[term.degree - term.order]
    angle = F64(term.order) * longitude
    sum += value * (term.re * angle.cos() - term.im * angle.sin())
      * if term.order == 0 { 1.0 } else { 2.0 }
  }

  sum
}

pub data Point { latitude_degrees: F64, longitude: F64, weight: F64, value: F64 }

// Returns the real and imaginary parts of one coefficient of a map, a point at a time.
pub fn coefficient_of(points: [Point], degree: Int, order: Int) -> (F64, F64) {
  var re = 0.0, im = 0.0
  for point in points {
    harmonic = harmonics_up_to(degree, order, point.latitude_degrees)[degree - order]
    re += point.weight * point.value * harmonic * (F64(order) * point.longitude).cos()
    im -= point.weight * point.value * harmonic * (F64(order) * point.longitude).sin()
  }

  (re, im)
}

// Returns the square root of the sum of |weight| * value^2.
pub fn size_of(points: [Point]) -> F64 {
  var size = 0.0
  for point in points { size = size.hypot(point.weight.abs().sqrt() * point.value) }
  size
}
