import math { tau }
import random
import ./harmonics { Complex, Grid, Latitude }
import ./plain
import ./samples { only, two_harmonics }
import ./sky_maps { SkyMap, all_bits, bits_of, is_near, one_point, own_rings, random_map }

test "coefficients match the plain sum over the points" (seed: u32) {
  var rng = random.new(seed)
  map = random_map(edit rng, rng.below(30))
  degree = rng.below(12)
  (pattern, points) = (map.analysed(degree), map.points())
  for l in 0..=degree {
    expect pattern.get(l, 0).im == 0.0 and pattern.get(degree + 1, l) == Complex {}
    for m in 0..=l {
      (re, im) = plain.coefficient_of(points, l, m)
      expect is_near(pattern.get(l, m), re, im, 1e-14 * F64(points.size))
    }
  }
}

test "rings of my own give their sums, even with too few points" {
  pattern = own_rings().analysed(4)
  expect is_near(pattern.get(0, 0), 3.5261848971734768)
  expect is_near(pattern.get(2, 1), 0.1169330997082133, -1.6584785104034778)
  expect is_near(pattern.get(4, 4), 1.1569567597531024, 0.54654261726577618)

  some_orders = own_rings().analysed(9, 1, 2)
  expect bits_of(some_orders.get(2, 1)) == bits_of(pattern.get(2, 1))
  expect some_orders.get(0, 0) == Complex {} and some_orders.get(4, 4) == Complex {}
}

test "a huge first longitude is as accurate as a small one" {
  (longitude, re, im) = each(
    (1e15, 1.8950122664117437, -0.7221269775349373),
    (-1e100, -2.0233559138564244, 0.13627071364365508),
  )
  var map = SkyMap {}
  map.add(30.0, 2.0, [1.0, 2.0, 4.0], longitude)
  expect is_near(map.analysed(3).get(3, 2), re, im)
}

test "a map of only the poles has only order 0" {
  var map = SkyMap {}
  map.add(90.0, 1.0, [1.0, 2.0, 4.0], 0.5)
  map.add(-90.0, 0.5, [6.0])
  pattern = map.analysed(3)
  for l, re in [2.8209479177387814, 1.9544100476116797, 6.3078313050504001, 2.9854106607209231] {
    expect is_near(pattern.get(l, 0), re)
    for m in 1..=l { expect pattern.get(l, m) == Complex {} }
  }
}

test "an analysed pattern can be changed, inside and outside what was asked for" {
  var pattern = own_rings().picked([0, 1]).analysed(2, 1, 2)
  pattern.set(0, 0, 1.0)
  pattern.set(2, 1, 0.0)
  pattern.set(6, 4, 0.0, 0.5)
  ring = Ring { latitude: Latitude.from_degrees(10.0), points: 3 }
  values = harmonics.evaluate(pattern, [ring])[0]
  for j, expected in [-1.4811919496311607, 0.76466123505730292, 1.5628150898954922] {
    expect (values[j] - expected).abs() <= 1e-13
  }
}

test "no rings give zeros" {
  expect SkyMap {}.analysed(3).by_order.flatten() == List.filled(10, Complex {})
}

test "a degree or an order is refused as in every other call" {
  map = own_rings()
  expect map.analysed(100_001) fails :degree_too_high(100_001)
  expect map.analysed(-1) fails :no_such_harmonic(-1, 0)
  expect map.analysed(4, 0, 5) fails :no_such_harmonic(4, 5)
  expect map.analysed(4, -1) fails :no_such_harmonic(4, -1)
  expect map.analysed(4, 5) fails :no_such_harmonic(4, 5)
  expect map.analysed(4, 0, -1) fails :no_such_harmonic(4, -1)
  expect map.analysed(4, 3, 2) fails :orders_reversed(3, 2)
}

test "a map needs a weight and a row for each ring, and a value for each point" {
  map = own_rings()
  expect SkyMap { ..map, weights: [2.0, -0.5] }.analysed(4) fails :wrong_weight_count(2, 3)
  expect SkyMap { ..map, values: map.values[..2] }.analysed(4) fails :wrong_row_count(2, 3)
  expect SkyMap { ..map, values: [[1.0, 2.0], [3.0], []] }.analysed(4) fails :wrong_row_length(0)
  expect SkyMap { ..map, values: [[1.0, 2.0, 4.0], [3.0], [0.0]] }.analysed(
    4
  ) fails :wrong_row_length(2)
}

test "a number that isn't finite is refused with its ring, even one that has no points" {
  bad = each(F64.nan(), F64.infinity(), -F64.infinity())
  var map = own_rings()
  map.rings[2].first_longitude_radians = bad
  expect map.analysed(4) fails :longitude_not_finite(2)
  map = SkyMap { ..own_rings(), weights: [2.0, -0.5, bad] }
  expect map.analysed(4) fails :weight_not_finite(2)
  map.values[1][0] = bad
  expect map.analysed(4) fails :value_not_finite(1)
}

// Returns the words that a request to degree 4 is refused in.
fn SkyMap.refusal(self, lowest: Int = 0, highest: Int? = none, refinements: Int = 0) -> Text {
  _ = @analysed(4, lowest, highest, refinements) catch reason { return "{reason}" }
  "accepted"
}

test "several faults are refused one at a time, in a fixed order" {
  var map = SkyMap { weights: [F64.infinity()], values: [[1.0, 2.0]] }
  map.rings.push(Ring { latitude: Latitude.from_degrees(30.0), points: 2 })
  map.rings.push(Ring { latitude: Latitude.from_degrees(-60.0), points: 1 })
  expect map.refusal(3, 2, -1) == "the lowest order, 3, is above the highest, 2"
  expect map.refusal(refinements: -1) == "the number of refinements, -1, is negative"
  expect map.refusal() == "the number of weights, 1, isn't the number of rings, 2"
  map.weights.push(1.0)
  expect map.refusal() == "the number of rows of values, 1, isn't the number of rings, 2"
  map.values.push([F64.nan()])
  expect map.refusal() == "the weight of ring 0 isn't finite"
  map.weights[0] = 1.0
  expect map.refusal() == "a value on ring 1 isn't finite"
}

test "a sum that overflows is refused" {
  var map = own_rings()
  map.values[0].fill(1.7e308)
  expect map.analysed(4) fails :overflow
}

test "all 24 orders of four rings give the same bits" {
  var map = SkyMap {}
  for value in [1e16, 1.0, -1e16] { map.add(20.0, 1.0, [value]) }
  map.add(-20.0, 1.0, [3.0])
  var left: List<Int> = [0, 1, 2, 3]
  picks = [left.remove(each(0..4)), left.remove(each(0..3)), left.remove(each(0..2)), left[0]]
  expect all_bits(map.picked(picks).analysed(3)) == all_bits(map.analysed(3))
}

test "rings that differ in just one thing give the same bits in any order" (seed: u32) {
  var rng = random.new(seed), map = SkyMap {}
  what = each("latitude", "hemisphere", "weight", "points", "last value", "longitude")
  for i in 0..12 {
    var degrees = 0.1, weight = 0.3, values: List<F64> = [0.7, -0.2], longitude = 0.9
    match what {
      // These latitudes all have one height.
      "latitude" => degrees = 1e-12 * rng.float()
      "hemisphere" => degrees = if i % 3 == 0 { 0.1 } else { -0.1 }
      "weight" => weight = rng.normal()
      "points" => values.grow_by(i, 0.1)
      "last value" => values[1] = rng.normal()
      else => longitude = rng.normal()
    }

    map.add(degrees, weight, values, longitude)
  }

  expect all_bits(map.shuffled(edit rng).analysed(3)) == all_bits(map.analysed(3))
}

// The larger map has enough parallels for two batches.
test "a coefficient has the same bits in any order of rings, with any degree and orders" (
  seed: u32,
) {
  var rng = random.new(seed)
  map = random_map(edit rng, each(40, 2_000))
  shuffled = map.shuffled(edit rng)
  degree = rng.below(9)
  highest = rng.below(degree + 1)
  lowest = rng.below(highest + 1)
  (whole, part) = (map.analysed(9), shuffled.analysed(degree, lowest, highest))
  for l in 0..=9 {
    for m in 0..=l {
      expected = if l <= degree and lowest <= m <= highest { whole.get(l, m) } else { Complex {} }
      expect bits_of(part.get(l, m)) == bits_of(expected)
    }
  }
}

fn is_within(found: Coefficients, expected: Coefficients, degree: Int, tolerance: F64) -> Bool {
  (degree + 1).all_below(l => (l + 1).all_below(m => {
    is_near(found.get(l, m) - expected.get(l, m), 0.0, 0.0, tolerance)
  }))
}

test "two harmonics come back from Gauss-Legendre" {
  back = SkyMap.on(Grid.gauss_legendre(8), two_harmonics()).analysed(8)
  expect is_within(back, two_harmonics(), 8, 1e-13)
  expect back.get(3, 0) == Complex {} and back.get(8, 1) == Complex {}
}

test "two harmonics come back roughly from HEALPix" {
  back = SkyMap.on(Grid.healpix(4), two_harmonics()).analysed(8)
  expect is_near(back.get(3, 1), 0.25098161796230532, -1.0039264718492213)
  expect is_near(back.get(8, 0), 0.9438826692774861)
    and is_near(back.get(0, 0), -0.0090963197679758)
  expect back.get(3, 0) == Complex {} and back.get(8, 1) == Complex {}
}

// Every coefficient has the same size. Equal ones pile up at a pole, and alternating ones at the
// equator, where the recurrence is least accurate.
test "any pattern comes back from its Gauss-Legendre grid" {
  (degree, size) = (each(0, 1, 2, 3, 4, 5, 16, 33, 64), each(1e-250, 1.0, 1e250))
  shape = each("random", "equal", "alternating")
  var rng = random.new(degree), pattern = Coefficients.new()
  for l in 0..=degree {
    for m in 0..=l {
      angle = match shape {
        "random" => tau * rng.float()
        "equal" => 0.0
        else => tau / 2.0 * F64((l + m) / 2 % 2)
      }

      value = if m == 0 { Complex { re: angle.cos().sign() } } else { Complex.at_angle(angle) }
      pattern.set(l, m, value.re * size, value.im * size)
    }
  }

  back = SkyMap.on(Grid.gauss_legendre(degree), pattern).analysed(degree)
  expect is_within(back, pattern, degree, 1e-14 * F64(degree + 2).pow(1.5) * size)
}

// Returns a random map that's equal on mirrored rings, or opposite if the sign is negative.
fn mirrored_map(edit rng: random.Rng, grid: Grid, sign: F64) -> SkyMap {
  var values = List<List<F64>>()
  for i, ring in grid.rings {
    across = grid.rings.size - 1 - i
    var row = List<F64>()
    for j in 0..ring.points {
      is_own_opposite = across == i and sign < 0.0
      row.push(
        if across < i {
          sign * values[across][j]
        } else if is_own_opposite {
          0.0
        } else {
          rng.normal()
        }
      )
    }

    values.push(row)
  }

  SkyMap { rings: grid.rings, weights: grid.weights, values }
}

fn has_only_parity(pattern: Coefficients, degree: Int, parity: Int) -> Bool {
  (degree + 1).all_below(l => (l + 1).all_below(m => {
    (l + m) % 2 == parity or pattern.get(l, m) == Complex {}
  }))
}

test "a mirrored map has exactly nothing of the other parity" (seed: u32) {
  var rng = random.new(seed)
  grid = if each(true, false) {
    Grid.gauss_legendre(1 + rng.below(20))
  } else {
    Grid.healpix(1 + rng.below(7))
  }

  (sign, parity) = each((1.0, 0), (-1.0, 1))
  map = mirrored_map(edit rng, grid, sign)

  // The smaller grids can't settle degree 24, so with their own weights refinements would diverge.
  (degree, factor, refinements) = each((24, 1.0, 0), (24, 0.01, 2), (grid.rings.size / 2, 1.0, 2))
  pattern = map.weighted(factor).analysed(degree, refinements: refinements)
  expect has_only_parity(pattern, degree, parity) and pattern.get(parity, 0) != Complex {}
}

test "a harmonic that starts at 7e-14621 counts in full" {
  pattern = one_point(71.0, 1.0, 1.0).analysed(100_000, 30_000, 30_000)
  expect is_near(pattern.get(100_000, 30_000), -0.604547985655, 0.0, 1e-9)
  expect pattern.get(30_000, 30_000) == Complex {}
  expect pattern.by_order.sum(column => column.size) == 70_001
}

test "a large value brings out a harmonic that's below every float" {
  coefficient = one_point(71.0, 1.0, 1e280).analysed(1_000, 1_000).get(1_000, 1_000)
  expect is_near(coefficient / 7.3896123339429e-208, 1.0, 0.0, 1e-11)
}

// Each ring gives a fiftieth of the smallest float, and each batch about ten.
test "terms that are each below every float add up" {
  var map = SkyMap {}
  for i in 0..2_000 { map.add(F64(i) / 25.0, 0.0625, [5e-324]) }
  expect map.analysed(0).get(0, 0).re == 5e-324 * (125.0 / (2.0 * tau).sqrt()).round()
}

test "a huge ring doesn't hide a tiny one, in a coefficient that it adds nothing to" {
  tiny = one_point(30.0, 1.0, 1e-300)
  var map = copy tiny
  map.add(each(30.0, -30.0, 50.0), 1e200, [1e200, 1e200, 1e200, 1e200])
  map.add(90.0, 1e300, [1e300])
  expect all_bits(map.analysed(5, 1, 3)) == all_bits(tiny.analysed(5, 1, 3))
}

test "a huge real part doesn't hide a tiny imaginary one from another latitude" {
  var map = one_point(30.0, 1.0, 1e280)
  map.add(60.0, 1.0, [1e-280], 1.0)
  Complex { re, im } = map.analysed(1).get(1, 1)
  expect (re / -2.9920671030107452e279 - 1.0).abs() <= 1e-13
  expect (im / 1.4536165110050562e-281 - 1.0).abs() <= 1e-13
}

test "a huge real part doesn't hide a tiny imaginary one from the same latitude, or its mirror" {
  (huge, tiny) = each((1e170, 1e-170), (1e160, 1e-160))
  var map = one_point(30.0, 1.0, huge)
  map.add(each(30.0, -30.0), 1.0, [tiny], 1.0)
  Complex { re, im } = map.analysed(1).get(1, 1)
  expect (re / huge + 0.29920671030107452).abs() <= 1e-13
  expect (im / tiny - 0.25177376517817615).abs() <= 1e-13
}

// A point at longitude zero adds only to the real parts. Opposite values at opposite longitudes add
// only to the imaginary ones, if they have their latitude to themselves.
test "each part of a coefficient is right, however large the other is" (seed: u32) {
  var rng = random.new(seed)
  small = random_map(edit rng, 1 + rng.below(24))
  (is_real_huge, bits, huge_bits) = (each(true, false), rng.below(950), each(100, 500, 900))
  var map = small.times(F64(1).ldexp(-bits))
  for i in 0..=rng.below(3) {
    huge = rng.normal().ldexp(huge_bits + rng.below(100))
    if is_real_huge {
      latitude = small.rings[rng.below(small.rings.size)].latitude
      places = [latitude, latitude.mirrored(), Latitude.from_degrees(90.0 * rng.float())]
      map.add_at(places[rng.below(3)], 1.0, [huge])
    } else {
      for sign in [1.0, -1.0] { map.add(41.0 + F64(i), 1.0, [sign * huge], sign) }
    }
  }

  (pattern, points) = (map.analysed(5), small.points())
  for l in 0..=5 {
    for m in 0..=l {
      (found, (re, im)) = (pattern.get(l, m).ldexp(bits), plain.coefficient_of(points, l, m))
      error = if is_real_huge { found.im - im } else { found.re - re }
      expect error.abs() <= 1e-14 * F64(points.size)
    }
  }
}

// The imaginary part is in proportion to so small a longitude.
test "one point gives both parts in full, however far apart they are" {
  (value, longitude) = (each(1e100, 1e300), each(1e-200, 1e-305, 1e-315, 5e-324))
  var map = SkyMap {}
  map.add(30.0, 1.0, [value], longitude)
  Complex { re, im } = map.analysed(1).get(1, 1)
  expect (im / (-re * longitude) - 1.0).abs() <= 1e-14
}

test "a coefficient has the same bits, whether or not others are huge" {
  map = one_point(71.0, 1.0, 1e280)
  (all, one) = (map.analysed(1_250), map.analysed(1_220, 1_220))
  expect all.get(0, 0).re > 1e279 and 0.0 < one.get(1_220, 1_220).re < 1e-310
  expect bits_of(all.get(1_220, 1_220)) == bits_of(one.get(1_220, 1_220))
}

test "both grids accept values of 1e280, even at the highest degree" {
  grid = each(Grid.gauss_legendre(0), Grid.gauss_legendre(5), Grid.healpix(1), Grid.healpix(3))
  values = grid.rings.map(ring => List.filled(ring.points, 1e280))
  pattern = SkyMap { rings: grid.rings, weights: grid.weights, values }.analysed(100_000, 0, 0)
  expect is_near(pattern.get(0, 0) / 1e280, (2.0 * tau).sqrt())
}

// Coefficients are in proportion to the weights and the values. These are small whole numbers, so
// they stay exact when they're multiplied by any power of two from the smallest float up.
test "at any size, a coefficient is rounded only once, and refused only if it doesn't fit" (
  seed: u32,
) {
  var rng = random.new(seed), map = SkyMap {}
  for _ in 0..=rng.below(20) {
    var values = List<F64>()
    for _ in 0..=rng.below(9) { values.push(F64(rng.below(15) - 7)) }
    map.add(120.0 * rng.float() - 60.0, F64(rng.below(15) - 7), values, rng.normal())
  }

  // The smallest floats, the largest, where the high lift overflows, and anywhere.
  bits = each(-1_090, 990, 820, rng.below(4_000) - 2_100) + rng.below(40)
  (least, most) = (max(-1_074, bits - 1_020), min(1_020, bits + 1_074))
  weight_bits = least + rng.below(most - least + 1)
  magnified = SkyMap {
    rings: map.rings,
    weights: map.weights.map(weight => weight.ldexp(weight_bits)),
    values: map.values.map(row => row.map(value => value.ldexp(bits - weight_bits))),
  }

  expected = map.analysed(7).by_order.flatten().map(value => value.ldexp(bits))
  if expected.all(value => value.is_finite()) {
    expect magnified.analysed(7).by_order.flatten() == expected
  } else {
    expect magnified.analysed(7) fails :overflow
  }
}

test "three refinements bring two harmonics closer on HEALPix" {
  back = SkyMap.on(Grid.healpix(4), two_harmonics()).analysed(8, refinements: 3)
  expect is_near(back.get(3, 1), 0.24999998106648541, -0.99999992426594163)
  expect is_near(back.get(8, 0), 0.99967523492432224)
    and is_near(back.get(0, 0), -0.0000701036902821)
  expect back.get(3, 0) == Complex {} and back.get(8, 1) == Complex {}
}

test "some of a map's orders can be refined without the others" {
  var pattern = two_harmonics()
  pattern.set(5, 2, 0.5, 0.5)
  back = SkyMap.on(Grid.healpix(4), pattern).analysed(8, 1, 2, refinements: 3)
  expect is_near(back.get(3, 1), 0.24999999723041713, -0.99999998892166852)
  expect is_near(back.get(5, 2), 0.49999946698765406, 0.49999977510155511)
  expect back.get(8, 0) == Complex {}
}

// With the heavier weights, many of these maps diverge.
test "a refinement adds the analysis of what's left, in any order of rings" (seed: u32) {
  var rng = random.new(seed)
  map = random_map(edit rng, rng.below(30)).weighted(each(1.0, 0.01))
  (lowest, highest) = (rng.below(3), 2 + rng.below(4))
  var expected = map.analysed(5, lowest, highest)
  shuffled = map.shuffled(edit rng)
  for count in 1..=3 {
    left = map.less(expected)
    if left.size() > 2.0 * map.size() {
      expect shuffled.analysed(5, lowest, highest, count) fails :refinements_diverge
      return
    }

    correction = left.analysed(5, lowest, highest)
    for m in lowest..=highest {
      for l in m..=5 {
        sum = expected.get(l, m) + correction.get(l, m)
        expected.set(l, m, sum.re, sum.im)
      }
    }

    refined = shuffled.analysed(5, lowest, highest, count)
    expect all_bits(refined) == all_bits(expected)
    expect refined.get(5, 0).im == 0.0
  }
}

// The first pattern leaves 1.94 times the map's size, and the second 4.11 times.
test "refinements that run away are refused, at any size of map" {
  factor = each(1.0, 1e250, 1e-250)
  map = SkyMap.on(Grid.healpix(4), only(3, 1, 0.25, -1.0)).times(factor)
  (first, second) = (map.analysed(24).get(3, 1), map.analysed(24, refinements: 1).get(3, 1))
  expect is_near(first / factor, 0.25098161796230532, -1.0039264718492213)
  expect is_near(second / factor, -0.22173206446499453, 0.88692825785997811)
  expect map.analysed(24, refinements: each(2, 3, 30)) fails :refinements_diverge
  expect "{Refusal.refinements_diverge}".contains("the refinements diverge")
}

test "refinements that don't diverge, or don't yet, are accepted" {
  map = SkyMap.on(Grid.healpix(4), only(3, 1, 0.25, -1.0))
  expect is_near(map.analysed(8, refinements: 200).get(3, 1), 0.25, -1.0)
  drifting = map.analysed(16, refinements: 3).get(3, 1)
  expect is_near(drifting, 0.24393895364800792, -0.97575581459203166)
  expect map.analysed(16, refinements: 30) fails :refinements_diverge
  expect map.times(0.0).analysed(24, refinements: 3).by_order.flatten()
    == List.filled(325, Complex {})
}

// These weights leave -1.86, 1.95, -2.18 and 2.03 of the one value.
test "a refinement may begin with up to twice the map, whatever the signs" {
  (weight, expected) = each((36.0, -8.7822887765577567), (-12.0, -10.002843200826074))
  expect is_near(one_point(30.0, weight, 1.0).analysed(0, refinements: 1).get(0, 0), expected)
  heavier = one_point(30.0, each(40.0, -13.0), 1.0)
  expect heavier.analysed(0, refinements: 1) fails :refinements_diverge
  expect is_near(one_point(30.0, 40.0, 1.0).analysed(0).get(0, 0), 11.283791670955126)
}

// The weights are drawn so that some maps diverge at once, some later and some never. The squares
// of the values are often far outside the floats.
test "refinements are refused just if one begins with more than twice the map" (seed: u32) {
  var rng = random.new(seed)
  var map = random_map(edit rng, 1 + rng.below(8)).weighted(2.0 * rng.float())
  degree = rng.below(6)

  // One ring has a huge value and no size. The other has a size, but adds next to nothing to a sum.
  bits = rng.below(200)
  map.add(10.0, 0.0, [1e60])
  map.add(-40.0, rng.normal().ldexp(-2 * bits), [rng.normal().ldexp(bits)])

  other = map.shuffled(edit rng).times(F64(1).ldexp(rng.below(1_600) - 800))
  var has_diverged = false
  for count in 0..8 {
    if has_diverged {
      expect map.analysed(degree, refinements: count) fails :refinements_diverge
      expect other.analysed(degree, refinements: count) fails :refinements_diverge
    } else {
      expect other.analysed(degree, refinements: count) succeeds
      has_diverged = map.less(map.analysed(degree, refinements: count)).size() > 2.0 * map.size()
    }
  }
}

test "negative refinements are refused" {
  expect own_rings().analysed(4, refinements: -1) fails :negative_refinements(-1)
}

// These overflow in evaluating the pattern.
test "a refinement that overflows is refused" {
  (weight, value) = each((1e150, 1e150), (-1e-12, F64.max_value()))
  map = one_point(20.0, weight, value)
  expect map.analysed(0) succeeds
  expect map.analysed(0, refinements: 1) fails :overflow
}

// The heavy rings cancel in the map, but not in what's left of it, which is about as large.
test "a refinement is refused if analysing what's left overflows" {
  var map = one_point(50.0, 1.0, 1e20)
  for value in [1e20, -1e20] { map.add(20.0, 1e300, [value]) }
  expect map.analysed(0) succeeds
  expect map.analysed(0, refinements: 1) fails :overflow
}

test "a refinement that diverges is refused before it can overflow" {
  expect one_point(20.0, 1e200, 1.0).analysed(0, refinements: 1) fails :refinements_diverge
}

// The two huge rings cancel. Their size hides that of the ring which would diverge alone.
test "a map's size may be far above or below every float" {
  tiny = one_point(30.0, 40.0, 1e-320)
  expect tiny.analysed(0, refinements: 1) fails :refinements_diverge
  expect tiny.weighted(0.9).analysed(0, refinements: 1) succeeds

  var huge = one_point(30.0, 40.0, 1.0)
  for value in [1e300, -1e300] { huge.add(50.0, 1e300, [value]) }
  expect huge.analysed(0, refinements: 1) succeeds
}

// The second ring has no weight, so it's only what's left of it that's too large.
test "what's left of a map is refused if it overflows" {
  var map = one_point(0.0, 1.0, -1e288)
  map.add(0.0, 0.0, [F64.max_value()])
  expect harmonics.evaluate(map.analysed(400), map.rings) succeeds
  expect map.analysed(400, refinements: 1) fails :overflow
}

// The odd harmonics are in proportion to the sine, which here is 8.6e-326.
test "a latitude's sine that's below every float counts in full" {
  coefficient = one_point(-5e-324, 1e150, 1e150).analysed(1).get(1, 0)
  expected = -5e-324 * 1e300 * (tau / 360.0) * (1.5 / tau).sqrt()
  expect is_near(coefficient / expected, 1.0)
}

test "a huge ring on the equator doesn't hide a tiny one, in the odd harmonics" {
  tiny = one_point(30.0, 1.0, 1e-300)
  var map = copy tiny
  map.add(0.0, 1.0, [1e300])
  expect map.analysed(1).get(1, 0) == tiny.analysed(1).get(1, 0)
}

test "rings at colatitudes give their sums" {
  var map = SkyMap {}
  map.add_at(Latitude.from_colatitude_degrees(60.0), 2.0, [1.0, 2.0, 4.0], 0.5)
  map.add_at(Latitude.from_colatitude_degrees(150.0), -0.5, [3.0])
  pattern = map.analysed(4)
  expect is_near(pattern.get(0, 0), 3.5261848971734768)
  expect is_near(pattern.get(2, 1), 0.1169330997082133, -1.6584785104034778)
}

// Y(1, 1) is in proportion to so small an angle. The ring's values add up to zero, so order 0
// doesn't overflow. The pole has the same height, and adds nothing above order 0.
test "a ring at the smallest colatitudes counts in full" {
  degrees = each(5e-324, 1e-310, 1e-200, 1e-110)
  var map = one_point(90.0, 1.0, 1.0)
  map.add_at(Latitude.from_colatitude_degrees(degrees), 1e200, [1e200, -1e200])
  pattern = map.analysed(100_000, 0, 1)
  expected = -2.0 * (degrees * 1e200) * 1e200 * (tau / 360.0) * (0.75 / tau).sqrt()
  expect is_near(pattern.get(1, 1) / expected, 1.0)
  expect map.analysed(100_000, 99_999).get(100_000, 99_999) == Complex {}
}

test "rings that differ only in a tiny colatitude give the same bits in any order" (seed: u32) {
  var rng = random.new(seed), map = SkyMap {}
  for _ in 0..12 {
    map.add_at(Latitude.from_colatitude_radians(1e-100 * rng.float()), 0.1, [0.7])
  }

  expect all_bits(map.shuffled(edit rng).analysed(3, refinements: 1))
    == all_bits(map.analysed(3, refinements: 1))
}
