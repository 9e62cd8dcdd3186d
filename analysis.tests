// The tests of refinement, ring order and underflow are in files of their own.

import math { tau }
import random
import ./harmonics { Complex, Grid, Latitude }
import ./plain
import ./samples { two_harmonics }
import ./sky_maps { SkyMap, bits_of, is_near, own_rings, random_map }

// Maps on any rings.

test "coefficients match the plain sum over the points" (seed: u32) {
  var rng = random.new(seed)
  map = random_map(edit rng, rng.below(30))
  degree = rng.below(12)
  (pattern, points) = (map.analysed(degree), map.points())
  for l in 0..=degree {
    expect pattern.get(l, 0).im == 0.0 and pattern.get(degree + 1, l) == Complex {}
    for m in 0..=l {
      (re, im) = plain.coefficient_of(points, l, m)
      expect is_near(pattern.get(l, m), re, im, 1e-14 * F64(points.size))
    }
  }
}

test "rings of my own give their sums, even with too few points" {
  pattern = own_rings().analysed(4)
  expect is_near(pattern.get(0, 0), 3.5261848971734768)
  expect is_near(pattern.get(2, 1), 0.1169330997082133, -1.6584785104034778)
  expect is_near(pattern.get(4, 4), 1.1569567597531024, 0.54654261726577618)

  some_orders = own_rings().analysed(9, 1, 2)
  expect bits_of(some_orders.get(2, 1)) == bits_of(pattern.get(2, 1))
  expect some_orders.get(0, 0) == Complex {} and some_orders.get(4, 4) == Complex {}
}

test "rings at colatitudes give their sums" {
  var map = SkyMap {}
  map.add_at(Latitude.from_colatitude_degrees(60.0), 2.0, [1.0, 2.0, 4.0], 0.5)
  map.add_at(Latitude.from_colatitude_degrees(150.0), -0.5, [3.0])
  pattern = map.analysed(4)
  expect is_near(pattern.get(0, 0), 3.5261848971734768)
  expect is_near(pattern.get(2, 1), 0.1169330997082133, -1.6584785104034778)
}

test "a huge first longitude is as accurate as a small one" {
  (longitude, re, im) = each(
    (1e15, 1.8950122664117437, -0.7221269775349373),
    (-1e100, -2.0233559138564244, 0.13627071364365508),
  )
  var map = SkyMap {}
  map.add(30.0, 2.0, [1.0, 2.0, 4.0], longitude)
  expect is_near(map.analysed(3).get(3, 2), re, im)
}

test "a map of only the poles has only order 0" {
  var map = SkyMap {}
  map.add(90.0, 1.0, [1.0, 2.0, 4.0], 0.5)
  map.add(-90.0, 0.5, [6.0])
  pattern = map.analysed(3)
  for l, re in [2.8209479177387814, 1.9544100476116797, 6.3078313050504001, 2.9854106607209231] {
    expect is_near(pattern.get(l, 0), re)
    for m in 1..=l { expect pattern.get(l, m) == Complex {} }
  }
}

test "no rings give zeros" {
  expect SkyMap {}.analysed(3).by_order.flatten() == List.filled(10, Complex {})
}

test "an analysed pattern can be changed, inside and outside what was asked for" {
  var pattern = own_rings().picked([0, 1]).analysed(2, 1, 2)
  pattern.set(0, 0, 1.0)
  pattern.set(2, 1, 0.0)
  pattern.set(6, 4, 0.0, 0.5)
  ring = Ring { latitude: Latitude.from_degrees(10.0), points: 3 }
  values = harmonics.evaluate(pattern, [ring])[0]
  for j, expected in [-1.4811919496311607, 0.76466123505730292, 1.5628150898954922] {
    expect (values[j] - expected).abs() <= 1e-13
  }
}

// Maps on the grids.

fn is_within(found: Coefficients, expected: Coefficients, degree: Int, tolerance: F64) -> Bool {
  (degree + 1).all_below(l => (l + 1).all_below(m => {
    is_near(found.get(l, m) - expected.get(l, m), 0.0, 0.0, tolerance)
  }))
}

test "two harmonics come back from Gauss-Legendre" {
  back = SkyMap.on(Grid.gauss_legendre(8), two_harmonics()).analysed(8)
  expect is_within(back, two_harmonics(), 8, 1e-13)
  expect back.get(3, 0) == Complex {} and back.get(8, 1) == Complex {}
}

test "two harmonics come back roughly from HEALPix" {
  back = SkyMap.on(Grid.healpix(4), two_harmonics()).analysed(8)
  expect is_near(back.get(3, 1), 0.25098161796230532, -1.0039264718492213)
  expect is_near(back.get(8, 0), 0.9438826692774861)
    and is_near(back.get(0, 0), -0.0090963197679758)
  expect back.get(3, 0) == Complex {} and back.get(8, 1) == Complex {}
}

// Every coefficient has the same size. Equal ones pile up at a pole, and alternating ones at the
// equator, where the recurrence is least accurate.
test "any pattern comes back from its Gauss-Legendre grid" {
  (degree, size) = (each(0, 1, 2, 3, 4, 5, 16, 33, 64), each(1e-250, 1.0, 1e250))
  shape = each("random", "equal", "alternating")
  var rng = random.new(degree), pattern = Coefficients.new()
  for l in 0..=degree {
    for m in 0..=l {
      angle = match shape {
        "random" => tau * rng.float()
        "equal" => 0.0
        else => tau / 2.0 * F64((l + m) / 2 % 2)
      }

      value = if m == 0 { Complex { re: angle.cos().sign() } } else { Complex.at_angle(angle) }
      pattern.set(l, m, value.re * size, value.im * size)
    }
  }

  back = SkyMap.on(Grid.gauss_legendre(degree), pattern).analysed(degree)
  expect is_within(back, pattern, degree, 1e-14 * F64(degree + 2).pow(1.5) * size)
}

// Returns a random map that's equal on mirrored rings, or opposite if the sign is negative.
fn mirrored_map(edit rng: random.Rng, grid: Grid, sign: F64) -> SkyMap {
  var values = List<List<F64>>()
  for i, ring in grid.rings {
    across = grid.rings.size - 1 - i
    var row = List<F64>()
    for j in 0..ring.points {
      is_own_opposite = across == i and sign < 0.0
      row.push(
        if across < i {
          sign * values[across][j]
        } else if is_own_opposite {
          0.0
        } else {
          rng.normal()
        }
      )
    }

    values.push(row)
  }

  SkyMap { rings: grid.rings, weights: grid.weights, values }
}

fn has_only_parity(pattern: Coefficients, degree: Int, parity: Int) -> Bool {
  (degree + 1).all_below(l => (l + 1).all_below(m => {
    (l + m) % 2 == parity or pattern.get(l, m) == Complex {}
  }))
}

test "a mirrored map has exactly nothing of the other parity" (seed: u32) {
  var rng = random.new(seed)
  grid = if each(true, false) {
    Grid.gauss_legendre(1 + rng.below(20))
  } else {
    Grid.healpix(1 + rng.below(7))
  }

  (sign, parity) = each((1.0, 0), (-1.0, 1))
  map = mirrored_map(edit rng, grid, sign)

  // The smaller grids can't settle degree 24, so with their own weights refinements would diverge.
  (degree, factor, refinements) = each((24, 1.0, 0), (24, 0.01, 2), (grid.rings.size / 2, 1.0, 2))
  pattern = map.weighted(factor).analysed(degree, refinements: refinements)
  expect has_only_parity(pattern, degree, parity) and pattern.get(parity, 0) != Complex {}
}

// Requests that are refused.

test "a degree or an order is refused as in every other call" {
  map = own_rings()
  expect map.analysed(100_001) fails :degree_too_high(100_001)
  expect map.analysed(-1) fails :no_such_harmonic(-1, 0)
  expect map.analysed(4, 0, 5) fails :no_such_harmonic(4, 5)
  expect map.analysed(4, -1) fails :no_such_harmonic(4, -1)
  expect map.analysed(4, 5) fails :no_such_harmonic(4, 5)
  expect map.analysed(4, 0, -1) fails :no_such_harmonic(4, -1)
  expect map.analysed(4, 3, 2) fails :orders_reversed(3, 2)
}

test "negative refinements are refused" {
  expect own_rings().analysed(4, refinements: -1) fails :negative_refinements(-1)
}

test "a map needs a weight and a row for each ring, and a value for each point" {
  map = own_rings()
  expect SkyMap { ..map, weights: [2.0, -0.5] }.analysed(4) fails :wrong_weight_count(2, 3)
  expect SkyMap { ..map, values: map.values[..2] }.analysed(4) fails :wrong_row_count(2, 3)
  expect SkyMap { ..map, values: [[1.0, 2.0], [3.0], []] }.analysed(4) fails :wrong_row_length(0)
  expect SkyMap { ..map, values: [[1.0, 2.0, 4.0], [3.0], [0.0]] }.analysed(
    4
  ) fails :wrong_row_length(2)
}

test "a number that isn't finite is refused with its ring, even one that has no points" {
  bad = each(F64.nan(), F64.infinity(), -F64.infinity())
  var map = own_rings()
  map.rings[2].first_longitude_radians = bad
  expect map.analysed(4) fails :longitude_not_finite(2)
  map = SkyMap { ..own_rings(), weights: [2.0, -0.5, bad] }
  expect map.analysed(4) fails :weight_not_finite(2)
  map.values[1][0] = bad
  expect map.analysed(4) fails :value_not_finite(1)
}

// Returns the words that a request to degree 4 is refused in.
fn SkyMap.refusal(self, lowest: Int = 0, highest: Int? = none, refinements: Int = 0) -> Text {
  _ = @analysed(4, lowest, highest, refinements) catch reason { return "{reason}" }
  "accepted"
}

test "several faults are refused one at a time, in a fixed order" {
  var map = SkyMap { weights: [F64.infinity()], values: [[1.0, 2.0]] }
  map.rings.push(Ring { latitude: Latitude.from_degrees(30.0), points: 2 })
  map.rings.push(Ring { latitude: Latitude.from_degrees(-60.0), points: 1 })
  expect map.refusal(3, 2, -1) == "the lowest order, 3, is above the highest, 2"
  expect map.refusal(refinements: -1) == "the number of refinements, -1, is negative"
  expect map.refusal() == "the number of weights, 1, isn't the number of rings, 2"
  map.weights.push(1.0)
  expect map.refusal() == "the number of rows of values, 1, isn't the number of rings, 2"
  map.values.push([F64.nan()])
  expect map.refusal() == "the weight of ring 0 isn't finite"
  map.weights[0] = 1.0
  expect map.refusal() == "a value on ring 1 isn't finite"
}
