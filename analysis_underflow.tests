// Nothing underflows on the way to a coefficient, and nothing overflows that a float can hold.

import math { tau }
import random
import ./harmonics { Complex, Grid, Latitude }
import ./plain
import ./sky_maps { SkyMap, all_bits, bits_of, is_near, one_point, own_rings, random_map }

// Tiny harmonics and tiny terms.

test "a harmonic that starts at 7e-14621 counts in full" {
  pattern = one_point(71.0, 1.0, 1.0).analysed(100_000, 30_000, 30_000)
  expect is_near(pattern.get(100_000, 30_000), -0.604547985655, 0.0, 1e-9)
  expect pattern.get(30_000, 30_000) == Complex {}
  expect pattern.by_order.sum(column => column.size) == 70_001
}

test "a large value brings out a harmonic that's below every float" {
  coefficient = one_point(71.0, 1.0, 1e280).analysed(1_000, 1_000).get(1_000, 1_000)
  expect is_near(coefficient / 7.3896123339429e-208, 1.0, 0.0, 1e-11)
}

// Each ring gives a fiftieth of the smallest float, and each batch about ten.
test "terms that are each below every float add up" {
  var map = SkyMap {}
  for i in 0..2_000 { map.add(F64(i) / 25.0, 0.0625, [5e-324]) }
  expect map.analysed(0).get(0, 0).re == 5e-324 * (125.0 / (2.0 * tau).sqrt()).round()
}

// The odd harmonics are in proportion to the sine, which here is 8.6e-326.
test "a latitude's sine that's below every float counts in full" {
  coefficient = one_point(-5e-324, 1e150, 1e150).analysed(1).get(1, 0)
  expected = -5e-324 * 1e300 * (tau / 360.0) * (1.5 / tau).sqrt()
  expect is_near(coefficient / expected, 1.0)
}

// Y(1, 1) is in proportion to so small an angle. The ring's values add up to zero, so order 0
// doesn't overflow. The pole has the same height, and adds nothing above order 0.
test "a ring at the smallest colatitudes counts in full" {
  degrees = each(5e-324, 1e-310, 1e-200, 1e-110)
  var map = one_point(90.0, 1.0, 1.0)
  map.add_at(Latitude.from_colatitude_degrees(degrees), 1e200, [1e200, -1e200])
  pattern = map.analysed(100_000, 0, 1)
  expected = -2.0 * (degrees * 1e200) * 1e200 * (tau / 360.0) * (0.75 / tau).sqrt()
  expect is_near(pattern.get(1, 1) / expected, 1.0)
  expect map.analysed(100_000, 99_999).get(100_000, 99_999) == Complex {}
}

// Tiny numbers beside huge ones.

test "a huge ring doesn't hide a tiny one, in a coefficient that it adds nothing to" {
  tiny = one_point(30.0, 1.0, 1e-300)
  var map = copy tiny
  map.add(each(30.0, -30.0, 50.0), 1e200, [1e200, 1e200, 1e200, 1e200])
  map.add(90.0, 1e300, [1e300])
  expect all_bits(map.analysed(5, 1, 3)) == all_bits(tiny.analysed(5, 1, 3))
}

test "a huge ring on the equator doesn't hide a tiny one, in the odd harmonics" {
  tiny = one_point(30.0, 1.0, 1e-300)
  var map = copy tiny
  map.add(0.0, 1.0, [1e300])
  expect map.analysed(1).get(1, 0) == tiny.analysed(1).get(1, 0)
}

test "a coefficient has the same bits, whether or not others are huge" {
  map = one_point(71.0, 1.0, 1e280)
  (all, one) = (map.analysed(1_250), map.analysed(1_220, 1_220))
  expect all.get(0, 0).re > 1e279 and 0.0 < one.get(1_220, 1_220).re < 1e-310
  expect bits_of(all.get(1_220, 1_220)) == bits_of(one.get(1_220, 1_220))
}

test "a huge real part doesn't hide a tiny imaginary one from another latitude" {
  var map = one_point(30.0, 1.0, 1e280)
  map.add(60.0, 1.0, [1e-280], 1.0)
  Complex { re, im } = map.analysed(1).get(1, 1)
  expect (re / -2.9920671030107452e279 - 1.0).abs() <= 1e-13
  expect (im / 1.4536165110050562e-281 - 1.0).abs() <= 1e-13
}

test "a huge real part doesn't hide a tiny imaginary one from the same latitude, or its mirror" {
  (huge, tiny) = each((1e170, 1e-170), (1e160, 1e-160))
  var map = one_point(30.0, 1.0, huge)
  map.add(each(30.0, -30.0), 1.0, [tiny], 1.0)
  Complex { re, im } = map.analysed(1).get(1, 1)
  expect (re / huge + 0.29920671030107452).abs() <= 1e-13
  expect (im / tiny - 0.25177376517817615).abs() <= 1e-13
}

// The imaginary part is in proportion to so small a longitude.
test "one point gives both parts in full, however far apart they are" {
  (value, longitude) = (each(1e100, 1e300), each(1e-200, 1e-305, 1e-315, 5e-324))
  var map = SkyMap {}
  map.add(30.0, 1.0, [value], longitude)
  Complex { re, im } = map.analysed(1).get(1, 1)
  expect (im / (-re * longitude) - 1.0).abs() <= 1e-14
}

// A point at longitude zero adds only to the real parts. Opposite values at opposite longitudes add
// only to the imaginary ones, if they have their latitude to themselves.
test "each part of a coefficient is right, however large the other is" (seed: u32) {
  var rng = random.new(seed)
  small = random_map(edit rng, 1 + rng.below(24))
  (is_real_huge, bits, huge_bits) = (each(true, false), rng.below(950), each(100, 500, 900))
  var map = small.times(F64(1).ldexp(-bits))
  for i in 0..=rng.below(3) {
    huge = rng.normal().ldexp(huge_bits + rng.below(100))
    if is_real_huge {
      latitude = small.rings[rng.below(small.rings.size)].latitude
      places = [latitude, latitude.mirrored(), Latitude.from_degrees(90.0 * rng.float())]
      map.add_at(places[rng.below(3)], 1.0, [huge])
    } else {
      for sign in [1.0, -1.0] { map.add(41.0 + F64(i), 1.0, [sign * huge], sign) }
    }
  }

  (pattern, points) = (map.analysed(5), small.points())
  for l in 0..=5 {
    for m in 0..=l {
      (found, (re, im)) = (pattern.get(l, m).ldexp(bits), plain.coefficient_of(points, l, m))
      error = if is_real_huge { found.im - im } else { found.re - re }
      expect error.abs() <= 1e-14 * F64(points.size)
    }
  }
}

// The ends of the floats.

test "both grids accept values of 1e280, even at the highest degree" {
  grid = each(Grid.gauss_legendre(0), Grid.gauss_legendre(5), Grid.healpix(1), Grid.healpix(3))
  values = grid.rings.map(ring => List.filled(ring.points, 1e280))
  pattern = SkyMap { rings: grid.rings, weights: grid.weights, values }.analysed(100_000, 0, 0)
  expect is_near(pattern.get(0, 0) / 1e280, (2.0 * tau).sqrt())
}

test "a sum that overflows is refused" {
  var map = own_rings()
  map.values[0].fill(1.7e308)
  expect map.analysed(4) fails :overflow
}

// Coefficients are in proportion to the weights and the values. These are small whole numbers, so
// they stay exact when they're multiplied by any power of two from the smallest float up.
test "at any size, a coefficient is rounded only once, and refused only if it doesn't fit" (
  seed: u32,
) {
  var rng = random.new(seed), map = SkyMap {}
  for _ in 0..=rng.below(20) {
    var values = List<F64>()
    for _ in 0..=rng.below(9) { values.push(F64(rng.below(15) - 7)) }
    map.add(120.0 * rng.float() - 60.0, F64(rng.below(15) - 7), values, rng.normal())
  }

  // The smallest floats, the largest, where the high lift overflows, and anywhere.
  bits = each(-1_090, 990, 820, rng.below(4_000) - 2_100) + rng.below(40)
  (least, most) = (max(-1_074, bits - 1_020), min(1_020, bits + 1_074))
  weight_bits = least + rng.below(most - least + 1)
  magnified = SkyMap {
    rings: map.rings,
    weights: map.weights.map(weight => weight.ldexp(weight_bits)),
    values: map.values.map(row => row.map(value => value.ldexp(bits - weight_bits))),
  }

  expected = map.analysed(7).by_order.flatten().map(value => value.ldexp(bits))
  if expected.all(value => value.is_finite()) {
    expect magnified.analysed(7).by_order.flatten() == expected
  } else {
    expect magnified.analysed(7) fails :overflow
  }
}
