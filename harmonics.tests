import math { pi }
import random
import ./plain

type SmallDegree = Int where 0 <= it <= 300

fn value_at(degree: Int, order: Int, degrees: F64) -> Scaled {
  harmonic(degree, order, Latitude.from_degrees(degrees))
}

// The error that README.md allows, as a fraction of the ripple's height.
fn tolerance(degree: Int) -> F64 { 1e-15 * F64(degree + 2).pow(1.5) }

fn is_close(value: Scaled, expected: F64, degree: Int) -> Bool {
  (value.to_float() - expected).abs() <= tolerance(degree) * max(expected.abs(), 0.3)
}

test "low degrees match mpmath's spherharm" {
  (degree, order, degrees, expected) = each(
    (0, 0, 10.0, 0.2820947917738781),
    (1, 0, 30.0, 0.24430125595146),
    (1, 1, 30.0, -0.2992067103010745),
    (2, 1, -30.0, 0.3345232717786446),
    (3, 2, 50.0, 0.3234697583466646),
    (7, 3, -71.0, -0.2225299888834799),
    (20, 11, 5.0, -0.3466665557130485),
    (63, 63, 40.0, -4.322583313527123e-8),
    (64, 64, 40.0, 3.324200492490859e-8),
    (200, 65, 62.5, 0.4183049561244867),
  )
  expect is_close(value_at(degree, order, degrees), expected, degree)
}

// The numbers in the next three tests come from the textbook recurrence, run with 200 bits.
test "a term that starts below every float grows to its true value" {
  (degree, order, degrees, start, expected) = each(
    (2_200, 790, 68.4, "2.172762e-343", -0.8151228183601),
    (10_000, 3_000, 71.0, "1.869317e-1462", -0.05658272049793),
    (100_000, 30_000, 71.0, "7.135678e-14621", -0.6045479856555),
    (100_000, 1_000, 89.4, "1.767601e-1980", -4.165332591086),
    (99_999, 90_000, 25.0, "3.382345e-3845", -0.3766423879997),
  )
  expect "{value_at(order, order, degrees)}" == start
  expect (value_at(degree, order, degrees).to_float() - expected).abs() < 1e-9
}

test "a term that stays below every float keeps its digits" {
  expect "{value_at(5_000, 4_001, 60.0)}" == "-3.303925e-596"
  expect "{value_at(100_000, 50_000, 89.0)}" == "7.414679e-67181"
  expect "{value_at(100_000, 100_000, 89.99999999999999)}" == "3.043184e-1560550"
}

test "a negative harmonic that's below every float keeps its sign" {
  value = value_at(30_001, 30_001, 71.0)
  expect "{value}" == "-2.323169e-14621" and "{value.negated()}" == "2.323169e-14621"
  expect not value.is_zero() and value.to_float().bits() == F64(-0.0).bits()
  expect (each(value, value.negated()).log10() + 14_620.633919194838).abs() <= 1e-9
}

test "a harmonic at the bottom of the floats converts to the nearest one" {
  (order, degrees, expected) = each(
    (11_412, 20.0, 1.60364199409174e-308),
    (11_411, 20.0, -1.7065227811376474e-308),
    (660, 71.0, 3.36e-322),
    (30_000, 71.0, 0.0),
  )
  expect value_at(order, order, degrees).to_float() == expected
}

// These come from the closed form, with 300 bits. The first angle is the float nearest pi/2.
test "a starting term keeps its digits at the last radians before a pole" {
  (radians, expected) = each(
    (pi / 2.0, "6.489768e-1621302"),
    (1.5707963267948963, "7.073235e-1554779"),
    (1.5707963267, "6.168693e-1002275"),
    (1.5707, "2.738867e-401625"),
  )
  latitude = Latitude.from_radians(each(1.0, -1.0) * radians)
  expect "{harmonic(100_000, 100_000, latitude)}" == expected
}

test "the highest degree is accurate at the poles and the equator, where errors grow fastest" {
  (degree, order, degrees, expected) = each(
    (100_000, 0, 90.0, 126.1569414922),
    (99_999, 2, 89.998, 58.00468278484),
    (100_000, 0, 0.0, 0.3183098861818),
  )
  expect is_close(value_at(degree, order, degrees), expected, degree)
}

// Favors the highest degrees and the lowest orders, which have the largest errors.
fn random_harmonic(edit rng: random.Rng, highest_order: Int) -> (Int, Int) {
  degree = (100_000 - rng.below(10_000)) >> if rng.chance(0.5) { 0 } else { rng.below(17) }
  (degree, rng.below(min(degree, highest_order) + 1) >> rng.below(highest_order.bit_width()))
}

// The plain version's own error is negligible here.
test "any harmonic is accurate within a few ripples of the equator" (seed: u32) {
  var rng = random.new(seed)
  (degree, order) = random_harmonic(edit rng, 100_000)
  degrees = min(1_000.0 / F64(degree + 1), 10.0) * rng.float().powi(3)
  expected = plain.harmonics_up_to(degree + 1, order, degrees)[degree - order..]
  error = (value_at(degree, order, degrees).to_float() - expected[0]).abs()
  expect error <= tolerance(degree) * expected[0].hypot(expected[1])
}

// A much higher order could be below every float here.
test "a harmonic up to order 50 is accurate beside a pole" (seed: u32) {
  var rng = random.new(seed)
  (degree, order) = random_harmonic(edit rng, 50)
  degrees = 90.0 - (1.0 + 119.0 * rng.float()) / F64(degree + 2)
  (size, factor) = plain.harmonic_near_pole(degree, order, degrees)
  expect (value_at(degree, order, degrees).to_float() / size - factor).abs() <= tolerance(degree)
}

test "a harmonic matches the plain version" (a: SmallDegree, b: SmallDegree, tenths: i16) {
  (degree, order, degrees) = (max(a, b), min(a, b), F64(tenths % 901) / 10.0)
  values = plain.harmonics_up_to(degree + 1, order, degrees)
  expected = values[degree - order..]
  error = (value_at(degree, order, degrees).to_float() - expected[0]).abs()

  // The plain version has errors of its own. They grow with the square of the degree, and with the
  // largest value on the way, even where the last two are both near a zero.
  peak = values.map(value => value.abs()).max() else panic("there are at least two values")
  plain_error = 1e-16 * F64(degree * degree) * peak
  expect error <= tolerance(degree) * expected[0].hypot(expected[1]) + plain_error + 1e-323
}

// The plain version is off by 3e-13 here, so this compares with 200-bit arithmetic.
test "a harmonic is accurate beside one of its zeros near a pole" {
  expect (value_at(112, 0, -88.8).to_float() - 0.10786841652853649).abs() < 2e-14
}

// By the addition theorem, the sum is the same at every latitude. Here the orders from 746 up start
// below every float, and hold a quarter of it.
test "no order's share of a degree's power is lost" {
  set_time_limit(120s)
  var power = 0.0
  for order in 0..=2_200 {
    power += value_at(2_200, order, 68.4).to_float().powi(2) * if order == 0 { 1.0 } else { 2.0 }
  }

  expect (power / (4_401.0 / (4.0 * pi)) - 1.0).abs() < 1e-12
}

test "mirrored latitudes are exactly equal or opposite" (a: SmallDegree, b: SmallDegree, at: u16) {
  (degree, order, degrees) = (max(a, b), min(a, b), F64(at % 9001) / 100.0)
  north = value_at(degree, order, degrees)
  expected = if (degree + order) % 2 == 0 { north } else { north.negated() }
  expect value_at(degree, order, -degrees) == expected
}

test "only order 0 reaches a pole" {
  expect value_at(each(7, 8, 500), each(1, 2, 7), each(90.0, -90.0)).is_zero()
}

test "a harmonic that changes sign at the equator is zero there, and not beside it" {
  expect value_at(101, 40, 0.0).is_zero()
  expect "{value_at(1, 0, -5e-324)}" == "-4.213255e-326"
}

test "a harmonic that's unsupported or doesn't exist is refused" {
  expect value_at(100_001, 5, 10.0) fails :degree_too_high(100_001)
  expect value_at(Int.max_value(), Int.min_value(), 10.0) fails :degree_too_high(_)
  expect value_at(4, 5, 10.0) fails :no_such_harmonic(4, 5)
}

test "a harmonic has its value at a colatitude" {
  (degree, order, at, expected) = each(
    (2, 1, Latitude.from_colatitude_degrees(60.0), -0.33452327177864458),
    (3, 0, Latitude.from_colatitude_degrees(60.0), -0.32652929101635097),
    (2, 1, Latitude.from_colatitude_degrees(135.0), 0.38627420202318958),
    (3, 2, Latitude.from_colatitude_radians(2.0), -0.35164402771857255),
    (3, 0, Latitude.from_colatitude_degrees(0.0), 0.74635266518023078),
    (3, 0, Latitude.from_colatitude_degrees(-0.0), 0.74635266518023078),
    (3, 0, Latitude.from_colatitude_radians(0.0), 0.74635266518023078),
    (3, 0, Latitude.from_colatitude_degrees(180.0), -0.74635266518023078),
  )
  expect (harmonic(degree, order, at).to_float() - expected).abs() < 1e-13
}

test "the highest degree has its value at a colatitude" {
  value = harmonic(100_000, 30_000, Latitude.from_colatitude_degrees(19.0))
  expect (value.to_float() + 0.604547985655).abs() < 1e-9
}

expect harmonic(1, 0, Latitude.from_colatitude_degrees(90.0)).is_zero()

// The numbers are from the hypergeometric series, with 300 bits. All but the last three are closer
// to a pole than a latitude's own angle can be.
test "a harmonic keeps its digits at any colatitude beside a pole" {
  (degree, order, at, expected) = each(
    (1, 1, Latitude.from_colatitude_degrees(5e-324), "-2.979221e-326"),
    (100_000, 1, Latitude.from_colatitude_degrees(5e-324), "-5.439329e-319"),
    (100_000, 30_000, Latitude.from_colatitude_degrees(5e-324), "5.497849e-9732448"),
    (100_000, 100_000, Latitude.from_colatitude_degrees(5e-324), "8.493191e-32506434"),
    (100_000, 30_000, Latitude.from_colatitude_degrees(1e-20), "1.586669e-633261"),
    (100_000, 100_000, Latitude.from_colatitude_radians(5e-324), "1.557083e-32330621"),
    (100_000, 1, Latitude.from_colatitude_radians(1e-10), "-6.307879e-4"),
    (100_000, 100_000, Latitude.from_colatitude_radians(pi), "6.483292e-1591199"),
    (100_000, 100_000, Latitude.from_colatitude_degrees(179.99999999999997), "3.040147e-1530447"),
  )
  expect "{harmonic(degree, order, at)}" == expected
}
