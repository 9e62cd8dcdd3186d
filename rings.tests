import random
import ./harmonics { harmonic }
import ./plain { Term }

type SmallDegree = Int where 0 <= it <= 400

fn ring_at(degrees: F64, points: Size, longitude: F64 = 0.0) -> Ring {
  Ring { latitude: Latitude.from_degrees(degrees), points, first_longitude_radians: longitude }
}

fn only(degree: Int, order: Int, re: F64, im: F64 = 0.0) -> Coefficients {
  var coefficients = Coefficients.new()
  coefficients.set(degree, order, re, im)
  coefficients
}

// Leaves out about a third of the orders, and of the other orders' degrees.
fn random_terms(edit rng: random.Rng, degree: Int) -> List<Term> {
  var terms = List<Term>()
  for order in 0..=degree {
    if rng.chance(0.3) { continue }
    for l in order..=degree {
      im = if order == 0 { 0.0 } else { rng.normal() }
      if rng.chance(0.7) { terms.push(Term { degree: l, order, re: rng.normal(), im }) }
    }
  }

  terms
}

fn coefficients_of(terms: [Term]) -> Coefficients {
  var coefficients = Coefficients.new()
  for term in terms { coefficients.set(term.degree, term.order, term.re, term.im) }
  coefficients
}

// Favors repeats, mirror images, poles, and latitudes that are too close to differ in height.
fn random_degrees(edit rng: random.Rng) -> F64 {
  special = [0.0, 1e-200, 1e-12, 30.0, 89.999999999999, 89.9999999999999, 90.0]
  angle = if rng.chance(0.5) { special[rng.below(special.size)] } else { 90.0 * rng.float() }
  if rng.chance(0.5) { angle } else { -angle }
}

fn random_longitude(edit rng: random.Rng) -> F64 {
  if rng.chance(0.5) { 0.0 } else { 20.0 * rng.float() - 10.0 }
}

fn bits_of(values: [F64]) -> List<u64> { values.map(value => value.bits()) }

test "rings match the plain sum of harmonics" (seed: u32) {
  var rng = random.new(seed)
  terms = random_terms(edit rng, rng.below(14))
  var angles = List<F64>(), rings = List<Ring>()
  for i in 0..rng.below(24) {
    angles.push(random_degrees(edit rng))
    rings.push(ring_at(angles[i], rng.below(13), random_longitude(edit rng)))
  }

  values = harmonics.evaluate(coefficients_of(terms), rings)
  expect values.map(ring => ring.size) == rings.map(ring => Int(ring.points))
  for i, ring in rings {
    for j, value in values[i] {
      longitude = ring.first_longitude_radians + tau * F64(j) / F64(ring.points)
      expect (value - plain.pattern_at(terms, angles[i], longitude)).abs() < 1e-12
    }
  }
}

test "a ring has the same bits alone, in any order and in any batch" (seed: u32) {
  var rng = random.new(seed), rings = List<Ring>()
  coefficients = coefficients_of(random_terms(edit rng, rng.below(24)))
  for _ in 0..40 {
    rings.push(ring_at(random_degrees(edit rng), rng.below(10), random_longitude(edit rng)))
  }

  alone = rings.map(ring => bits_of(evaluate(coefficients, [ring])[0]))
  var order = List.filled_by(rings.size, i => i)
  rng.shuffle(edit order)
  together = evaluate(coefficients, order.map(i => rings[i]), 1 + rng.below(50))
  expect together.map(values => bits_of(values)) == order.map(i => alone[i])
}

test "mirrored rings of one harmonic are exactly equal or opposite" (
  a: SmallDegree,
  b: SmallDegree,
  seed: u32,
) {
  var rng = random.new(seed)
  (degree, order) = (max(a, b), min(a, b))
  coefficients = only(degree, order, rng.normal(), if order == 0 { 0.0 } else { rng.normal() })
  ring = ring_at(random_degrees(edit rng), 1 + rng.below(40), random_longitude(edit rng))
  here = evaluate(coefficients, [ring])[0]
  there = evaluate(coefficients, [Ring { ..ring, latitude: ring.latitude.mirrored() }])[0]
  expect there == here.map(value => if (degree + order) % 2 == 0 { value } else { -value })
}

test "a harmonic that starts at 7e-14621 shows on its ring" {
  values = evaluate(only(100_000, 30_000, 0.5), [ring_at(71.0, 7)])[0]
  for j, value in values {
    expect (value + 0.6045479856555 * (tau * F64(30_000 * j % 7) / 7.0).cos()).abs() < 1e-9
  }
}

test "a large coefficient brings out a harmonic that's below every float" {
  value = evaluate(only(2_200, 2_200, 1e250), [ring_at(50.0, 1)])[0][0]
  expected = harmonic(2_200, 2_200, Latitude.from_degrees(50.0)).log10()
  expect expected < -400.0
  expect (value.log10() - F64(2e250).log10() - expected).abs() < 1e-12
}

test "a low degree isn't lost while its order's terms go on growing" {
  var coefficients = only(400, 400, 0.5)
  coefficients.set(3_000, 400, 0.0)
  expected = harmonic(400, 400, Latitude.from_degrees(80.0)).to_float()
  expect 0.0 < expected < 1e-300
  expect (evaluate(coefficients, [ring_at(80.0, 1)])[0][0] / expected - 1.0).abs() < 1e-15
}

test "no coefficients, rings or points is no error" {
  expect evaluate(Coefficients.new(), [ring_at(10.0, 2)]) == [[0.0, 0.0]]
  expect evaluate(only(2, 1, 1.0), []).is_empty()
  expect evaluate(only(2, 1, 1.0), [ring_at(10.0, 0)]) == [[]]
}

test "a longitude is refused only if it isn't finite" {
  coefficients = only(2, 2, 1.0)
  bad = ring_at(0.0, 4, each(F64.nan(), -F64.infinity()))
  expect evaluate(coefficients, [ring_at(0.0, 4), bad]) fails :longitude_not_finite(1)
  expect evaluate(coefficients, [ring_at(0.0, 4, F64.max_value())])[0].size == 4
}

test "a sum that overflows is refused" {
  rings = [ring_at(20.0, each(1, 4, 6))]
  expect evaluate(only(5, 2, F64.max_value()), rings) fails :overflow
  expect evaluate(only(5, 2, 1e270), rings)[0][0].abs() > 1e268
}
