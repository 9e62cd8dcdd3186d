import math { tau }
import random
import ./harmonics { Complex, Latitude, harmonic }
import ./plain { Term }
import ./samples { only, random_complex, random_degrees, random_longitude, shuffled_indexes }

type SmallDegree = Int where 0 <= it <= 400

fn ring_at(degrees: F64, points: Size, longitude: F64 = 0.0) -> Ring {
  Ring { latitude: Latitude.from_degrees(degrees), points, first_longitude_radians: longitude }
}

// Leaves out about a third of the orders, and of the other orders' degrees.
fn random_terms(edit rng: random.Rng, degree: Int) -> List<Term> {
  var terms = List<Term>()
  for order in 0..=degree {
    if rng.chance(0.3) { continue }
    for l in order..=degree {
      im = if order == 0 { 0.0 } else { rng.normal() }
      if rng.chance(0.7) { terms.push(Term { degree: l, order, re: rng.normal(), im }) }
    }
  }

  terms
}

fn coefficients_of(terms: [Term]) -> Coefficients {
  var coefficients = Coefficients.new()
  for term in terms { coefficients.set(term.degree, term.order, term.re, term.im) }
  coefficients
}

fn bits_of(values: [F64]) -> List<u64> { values.map(value => value.bits()) }

test "rings match the plain sum of harmonics" (seed: u32) {
  var rng = random.new(seed)
  terms = random_terms(edit rng, rng.below(14))
  var angles = List<F64>(), rings = List<Ring>()
  for i in 0..rng.below(24) {
    angles.push(random_degrees(edit rng))
    rings.push(ring_at(angles[i], rng.below(13), random_longitude(edit rng)))
  }

  values = harmonics.evaluate(coefficients_of(terms), rings)
  expect values.map(ring => ring.size) == rings.map(ring => Int(ring.points))
  for i, ring in rings {
    for j, value in values[i] {
      longitude = ring.first_longitude_radians + tau * F64(j) / F64(ring.points)
      expect (value - plain.pattern_at(terms, angles[i], longitude)).abs() < 1e-12
    }
  }
}

test "a ring has the same bits alone, in any order and in any batch" (seed: u32) {
  var rng = random.new(seed), rings = List<Ring>()
  coefficients = coefficients_of(random_terms(edit rng, rng.below(24)))
  for _ in 0..40 {
    rings.push(ring_at(random_degrees(edit rng), rng.below(10), random_longitude(edit rng)))
  }

  alone = rings.map(ring => bits_of(evaluate(coefficients, [ring])[0]))
  picks = shuffled_indexes(edit rng, rings.size)
  together = evaluate(coefficients, picks.map(i => rings[i]), 1 + rng.below(50))
  expect together.map(values => bits_of(values)) == picks.map(i => alone[i])
}

test "mirrored rings of one harmonic are exactly equal or opposite" (
  a: SmallDegree,
  b: SmallDegree,
  seed: u32,
) {
  var rng = random.new(seed)
  (degree, order) = (max(a, b), min(a, b))
  coefficients = only(degree, order, rng.normal(), if order == 0 { 0.0 } else { rng.normal() })
  ring = ring_at(random_degrees(edit rng), 1 + rng.below(40), random_longitude(edit rng))
  here = evaluate(coefficients, [ring])[0]
  there = evaluate(coefficients, [Ring { ..ring, latitude: ring.latitude.mirrored() }])[0]
  expect there == here.map(value => if (degree + order) % 2 == 0 { value } else { -value })
}

test "a harmonic that starts at 7e-14621 shows on its ring" {
  values = evaluate(only(100_000, 30_000, 0.5), [ring_at(71.0, 7)])[0]
  for j, value in values {
    expect (value + 0.6045479856555 * (tau * F64(30_000 * j % 7) / 7.0).cos()).abs() < 1e-9
  }
}

test "a large coefficient brings out a harmonic that's below every float" {
  value = evaluate(only(2_200, 2_200, 1e250), [ring_at(50.0, 1)])[0][0]
  expected = harmonic(2_200, 2_200, Latitude.from_degrees(50.0)).log10()
  expect expected < -400.0
  expect (value.log10() - F64(2e250).log10() - expected).abs() < 1e-12
}

test "a tiny harmonic of either parity keeps its digits on a ring" {
  (degree, order, degrees) = each(
    (2_940, 2_940, 50.0),
    (2_941, 2_940, -50.0),
    (1_200, 1_130, 73.0),
    (1_201, 1_130, 73.0),
    (37, 36, 89.99999999999999),
    (1, 0, 5e-324),
    (301, 100, -1e-310),
  )
  expected = harmonic(degree, order, Latitude.from_degrees(degrees))
  expect -570.0 < expected.log10() < -300.0

  // The coefficient is 256^112, or 5e269. An order above 0 counts twice.
  coefficient = F64(1).ldexp(if order == 0 { 896 } else { 895 })
  height = F64(expected.mantissa).ldexp(8 * (expected.scale + 112))
  value = evaluate(only(degree, order, coefficient), [ring_at(degrees, 1)])[0][0]
  expect (value / height - 1.0).abs() < 1e-14

  // An imaginary coefficient gives the same value a quarter of a cycle to the west.
  if order > 0 {
    ring = ring_at(degrees, 1, -tau / F64(4 * order))
    expect (evaluate(only(degree, order, 0.0, coefficient), [ring])[0][0] / height - 1.0).abs()
      < 1e-14
  }
}

// The true value is 6.704e-322, or about 136 times the smallest float.
test "a starting term that a float can only just hold shows on a ring of any size" {
  ring = ring_at(71.0, each(1, 4_096, 4_100, 200_004))
  expect evaluate(only(660, 660, 1.0), [ring])[0][0] == 6.7e-322
}

// At the equator, this harmonic is the difference of terms 100,000 times its size.
test "a coefficient that a float can only just hold gives the true value" {
  expect evaluate(only(100_000, 0, 1e-320), [ring_at(0.0, 1)]) == [[3.18e-321]]
}

// Returns a few terms near one order. Their coefficients are small whole numbers, so they stay
// exact when they're multiplied by any power of two from the smallest float up.
fn whole_terms(edit rng: random.Rng) -> List<Term> {
  lowest = rng.below(1 << rng.below(11))
  var terms = List<Term>()
  for _ in 0..=rng.below(6) {
    order = lowest + rng.below(4)
    (re, im) = (F64(rng.below(15) - 7), if order == 0 { 0.0 } else { F64(rng.below(15) - 7) })
    terms.push(Term { degree: order + rng.below(1 << rng.below(9)), order, re, im })
  }

  terms
}

// Returns a ring's values, with each coefficient multiplied by 2^exponent.
fn magnified_values(terms: [Term], exponent: Int, ring: Ring) -> List<F64> {
  magnified = terms.map(t => Term { ..t, re: t.re.ldexp(exponent), im: t.im.ldexp(exponent) })
  evaluate(coefficients_of(magnified), [ring])[0]
}

// Returns the most that any of those values could be.
fn magnified_height(terms: [Term], exponent: Int, ring: Ring) -> F64 {
  var height = 0.0
  for term in terms {
    value = harmonic(term.degree, term.order, ring.latitude)
    magnitude = F64(value.mantissa.abs()).ldexp(8 * value.scale + exponent)
    height += 2.0 * term.re.hypot(term.im) * magnitude
  }

  height
}

// A pattern's values are in proportion to its coefficients. So one that's near the bottom of the
// floats has to give the nearest floats to what a much larger copy of it says.
test "however small a ring's values are, only their last rounding shows it" (seed: u32) {
  var rng = random.new(seed)
  terms = whole_terms(edit rng)
  ring = ring_at(random_degrees(edit rng), 1 + rng.below(70), random_longitude(edit rng))
  (large, height) = (magnified_values(terms, 800, ring), magnified_height(terms, 800, ring))

  // This puts the height between 2^-1076 and 2^-1012, if coefficients from 2^-1074 to 2^784 can.
  shrinking = (height.frexp().1 + 1_012 + rng.below(64)).clamp(16, 1_874)

  // That's half the smallest float, and the rounding error that the large copy has itself.
  tolerance = F64(0.51).ldexp(shrinking - 1_074) + 1e-15 * height
  for j, value in magnified_values(terms, 800 - shrinking, ring) {
    expect (value.ldexp(shrinking) - large[j]).abs() <= tolerance
  }
}

test "a harmonic that's too small for any coefficient is zero on a ring" {
  coefficients = only(each(9_000, 9_001), 9_000, 1e270)
  expect evaluate(coefficients, [ring_at(each(50.0, -89.0, 90.0), 2)]) == [[0.0, 0.0]]
}

test "a low degree isn't lost while its order's terms go on growing" {
  var coefficients = only(400, 400, 0.5)
  coefficients.set(3_000, 400, 0.0)
  expected = harmonic(400, 400, Latitude.from_degrees(80.0)).to_float()
  expect 0.0 < expected < 1e-300
  expect (evaluate(coefficients, [ring_at(80.0, 1)])[0][0] / expected - 1.0).abs() < 1e-15
}

test "no coefficients, rings or points is no error" {
  expect evaluate(Coefficients.new(), [ring_at(10.0, 2)]) == [[0.0, 0.0]]
  expect evaluate(only(2, 1, 1.0), []).is_empty()
  expect evaluate(only(2, 1, 1.0), [ring_at(10.0, 0)]) == [[]]
}

test "a longitude is refused only if it isn't finite" {
  coefficients = only(2, 2, 1.0)
  bad = ring_at(0.0, 4, each(F64.nan(), -F64.infinity()))
  expect evaluate(coefficients, [ring_at(0.0, 4), bad]) fails :longitude_not_finite(1)
  expect evaluate(coefficients, [ring_at(0.0, 4, F64.max_value())])[0].size == 4
}

test "a sum that overflows is refused" {
  rings = [ring_at(20.0, each(1, 4, 6))]
  expect evaluate(only(5, 2, F64.max_value()), rings) fails :overflow
  expect evaluate(only(5, 2, 1e270), rings)[0][0].abs() > 1e268
}

// An overflow can turn into a NaN as well as an infinity, and neither may get lost on the way.
test "a huge pattern gets its true values, or is refused if it's above 1e280" (seed: u32) {
  var rng = random.new(seed)
  terms = whole_terms(edit rng)
  ring = ring_at(random_degrees(edit rng), 1 + rng.below(70), random_longitude(edit rng))

  // The coefficients are at most 7 * 2^exponent, and 7 * 2^927 is 8e279.
  exponent = each(927, 928 + rng.below(94))
  values = magnified_values(terms, exponent, ring) catch :overflow {
    expect exponent > 927
    return
  }

  tolerance = 5e-324 + 1e-15 * magnified_height(terms, 800, ring)
  for j, smaller in magnified_values(terms, 800, ring) {
    expect (values[j].ldexp(800 - exponent) - smaller).abs() <= tolerance
  }
}

// Checks a few points around a ring against the sums of its waves, which are given at longitude
// zero. The first longitude needs few enough digits that an order times it is exact.
fn matches_waves(values: [F64], waves: [Complex], first_longitude: F64, tolerance: F64) -> Bool {
  points = values.size
  [0, 1, points / 3, points / 2 + 1, points - 1].all(point => {
    var sum = 0.0
    for order, wave in waves {
      angle = F64(order) * first_longitude
      to_first = Complex { re: angle.cos_full_range(), im: angle.sin_full_range() }
      to_point = Complex.at_angle(tau * F64(order * point % points) / F64(points))
      sum += wave.times(to_first).times(to_point).re * if order == 0 { 1.0 } else { 2.0 }
    }

    (values[point] - sum).abs() < tolerance
  })
}

// At 58 degrees, the orders from 1,173 up start below every float.
test "a pattern with every coefficient up to degree 1,200 matches the plain version" {
  set_time_limit(120s)
  angles = [1.5, -58.0]
  rings = [ring_at(angles[0], 4_096, 0.375), ring_at(angles[1], 1_364, -2.25)]
  var rng = random.new(1), coefficients = Coefficients.new()
  var waves = List.filled(angles.size, List.filled(1_201, Complex {}))
  for order in 0..=1_200 {
    values = angles.map(angle => plain.harmonics_up_to(1_200, order, angle))
    for degree in order..=1_200 {
      coefficient = random_complex(edit rng, is_real: order == 0)
      coefficients.set(degree, order, coefficient.re, coefficient.im)
      for i in 0..angles.size { waves[i][order] += coefficient * values[i][degree - order] }
    }
  }

  // The values are about 500.
  for i, values in harmonics.evaluate(coefficients, rings) {
    expect matches_waves(values, waves[i], rings[i].first_longitude_radians, 2e-9)
  }
}

test "an order with every degree up to the highest matches the plain version" {
  (order, angle) = each((0, 37.0), (30_000, -71.0))
  var rng = random.new(order), coefficients = Coefficients.new()
  var waves = List.filled(order + 1, Complex {})
  for at, value in plain.harmonics_up_to(100_000, order, angle) {
    coefficient = random_complex(edit rng, is_real: order == 0)
    coefficients.set(order + at, order, coefficient.re, coefficient.im)
    waves[order] += coefficient * value
  }

  values = harmonics.evaluate(coefficients, [ring_at(angle, 7, 1.625)])[0]
  expect matches_waves(values, waves, 1.625, 1e-8)
}

// This close to the equator, even the highest order keeps most of its size.
test "every order shows on a ring, turned by the ring's first longitude" {
  set_time_limit(120s)
  latitude = Latitude.from_degrees(-0.125)
  var rng = random.new(2), coefficients = Coefficients.new(), waves = List<Complex>()
  for order in 0..=100_000 {
    degree = min(order + order % 3, 100_000)
    coefficient = random_complex(edit rng, is_real: order == 0)
    coefficients.set(degree, order, coefficient.re, coefficient.im)
    waves.push(coefficient * harmonic(degree, order, latitude).to_float())
  }

  // The values are about 2,000. The rings take each kind of transform, and the last two have more
  // than two points for each cycle of the highest order.
  rings = [(3, 0.0), (16_384, 0.375), (20_001, -5.5), (200_001, 1.25), (200_004, 3.0625)].map(
    ((points, longitude)) => Ring { latitude, points, first_longitude_radians: longitude }
  )
  for i, values in harmonics.evaluate(coefficients, rings) {
    expect matches_waves(values, waves, rings[i].first_longitude_radians, 1e-8)
  }
}

// The numbers are the cosine and sine of three times the longitude, from 2,000-bit arithmetic.
test "a first longitude of any size is as accurate as a small one" {
  (longitude, cosine, sine) = each(
    (12.5, 0.98024264081010813, -0.19779879963646226),
    (-1_000.1, -0.99687987383934734, 0.078933624863216119),
    (123_456_789.125, -0.047153560557610203, -0.99888765220456088),
    (1e15, 0.9989463649145773, 0.045892919104717816),
    (-1e100, 0.38880924913715042, 0.92131827713630282),
    (F64.max_value(), -0.9998892066576346, 0.014885375694489419),
  )

  // A quarter of a turn further east, this wave's cosine has become its sine.
  values = evaluate(only(3, 3, 0.5), [ring_at(0.0, 4, longitude)])[0]
  height = harmonic(3, 3, Latitude.from_degrees(0.0)).to_float()
  expect (values[0] / height - cosine).abs() < 3e-15
  expect (values[1] / height - sine).abs() < 3e-15
}

test "the highest order is accurate at a large first longitude" {
  longitude = each(7.0, -40.5, 1e9, F64(1).ldexp(900))
  var waves = List.filled(100_001, Complex {})
  waves[100_000] = Complex { re: harmonic(100_000, 100_000, Latitude.from_degrees(0.0)).to_float() }
  values = evaluate(only(100_000, 100_000, 1.0), [ring_at(0.0, 7, longitude)])[0]
  expect matches_waves(values, waves, longitude, 1e-9)
}

test "large coefficients are accepted at the highest degree" {
  var coefficients = Coefficients.new()
  (order, size) = (each(0, 50_000, 99_999), each(1e270, 1e280))
  for degree in order..=100_000 { coefficients.set(degree, order, size) }
  expect evaluate(coefficients, [0.0, 0.2, 59.0, 90.0].map(angle => ring_at(angle, 3))) succeeds
}

test "a ring at a colatitude has its values" {
  ring = Ring { latitude: Latitude.from_colatitude_radians(2.0), points: 4 }
  values = harmonics.evaluate(only(3, 1, 0.25, -1.0), [ring])[0]
  (first, second) = (0.019705106368166591, 0.078820425472666364)
  for j, expected in [first, second, -first, -second] {
    expect (values[j] - expected).abs() < 1e-13
  }
}

// These all have the pole's height. Y(2, 1) is in proportion to so small an angle.
test "rings at the smallest colatitudes keep their own values" {
  for degrees in [5e-324, 1e-310, 1e-200, 1e-20] {
    at = Latitude.from_colatitude_degrees(degrees)
    rings =
      [at, Latitude.from_degrees(90.0), at.mirrored()].map(latitude => Ring { latitude, points: 1 })
    values = harmonics.evaluate(only(2, 1, 1e270), rings).flatten()
    expected = -degrees * 1e270 * (tau / 360.0) * (15.0 / tau).sqrt()
    expect (values[0] / expected - 1.0).abs() < 1e-14
    expect values[1] == 0.0 and values[2] == -values[0]
  }
}

test "the lowest starting term of all is zero on a ring" {
  ring = Ring { latitude: Latitude.from_colatitude_degrees(5e-324), points: 2 }
  expect harmonics.evaluate(only(100_000, each(30_000, 100_000), 1e280), [ring]) == [[0.0, 0.0]]
}
