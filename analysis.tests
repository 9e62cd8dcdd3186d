import math { tau }
import random
import ./harmonics { Grid, Latitude }
import ./plain { Point }

data Sky { rings: List<Ring> = [], weights: List<F64> = [], values: List<List<F64>> = [] }

fn Sky.add(edit self, degrees: F64, weight: F64, values: [F64], longitude: F64 = 0.0) {
  latitude = Latitude.from_degrees(degrees)
  @rings.push(Ring { latitude, points: values.size, first_longitude_radians: longitude })
  @weights.push(weight)
  @values.push(copy values)
}

fn Sky.analysed(self, degree: Int, lowest: Int = 0, highest: Int? = none) -> Coefficients {
  harmonics.analyse(@rings, @weights, @values, degree, lowest, highest)
}

fn is_near(value: Complex, re: F64, im: F64 = 0.0, tolerance: F64 = 1e-13) -> Bool {
  (value.re - re).hypot(value.im - im) <= tolerance
}

fn bits_of(value: Complex) -> (u64, u64) { (value.re.bits(), value.im.bits()) }

// Favors repeats, mirror images, poles, and latitudes that are too close to differ in height.
fn random_sky(edit rng: random.Rng, count: Size) -> Sky {
  special = [0.0, 1e-200, 1e-12, 30.0, 89.999999999999, 89.9999999999999, 90.0]
  var sky = Sky {}
  for _ in 0..count {
    angle = if rng.chance(0.5) { special[rng.below(special.size)] } else { 90.0 * rng.float() }
    var values = List<F64>()
    for _ in 0..rng.below(1 << rng.below(5)) { values.push(rng.normal()) }
    sky.add(
      if rng.chance(0.5) { angle } else { -angle },
      if rng.chance(0.5) { 1.0 } else { rng.normal() },
      values,
      if rng.chance(0.5) { 0.0 } else { 20.0 * rng.float() - 10.0 },
    )
  }

  sky
}

fn Sky.points(self) -> List<Point> {
  var points = List<Point>()
  for i, ring in @rings {
    for j, value in @values[i] {
      points.push(Point {
        latitude_degrees: ring.latitude.degrees(),
        longitude: ring.first_longitude_radians + tau * F64(j) / F64(ring.points),
        weight: @weights[i],
        value,
      })
    }
  }

  points
}

test "coefficients match the plain sum over the points" (seed: u32) {
  var rng = random.new(seed)
  sky = random_sky(edit rng, rng.below(30))
  degree = rng.below(12)
  (pattern, points) = (sky.analysed(degree), sky.points())
  for l in 0..=degree {
    expect pattern.get(l, 0).im == 0.0 and pattern.get(degree + 1, l) == Complex {}
    for m in 0..=l {
      (re, im) = plain.coefficient_of(points, l, m)
      expect is_near(pattern.get(l, m), re, im, 1e-14 * F64(points.size))
    }
  }
}

fn own_rings() -> Sky {
  var sky = Sky {}
  sky.add(30.0, 2.0, [1.0, 2.0, 4.0], 0.5)
  sky.add(-60.0, -0.5, [3.0])
  sky.add(10.0, 7.0, [])
  sky
}

test "rings of my own give their sums, even with too few points" {
  pattern = own_rings().analysed(4)
  expect is_near(pattern.get(0, 0), 3.5261848971734768)
  expect is_near(pattern.get(2, 1), 0.1169330997082133, -1.6584785104034778)
  expect is_near(pattern.get(4, 4), 1.1569567597531024, 0.54654261726577618)

  some_orders = own_rings().analysed(9, 1, 2)
  expect bits_of(some_orders.get(2, 1)) == bits_of(pattern.get(2, 1))
  expect some_orders.get(0, 0) == Complex {} and some_orders.get(4, 4) == Complex {}
}

test "no rings give zeros" {
  expect Sky {}.analysed(3).by_order.flatten() == List.filled(10, Complex {})
}

test "a degree or an order is refused as in every other call" {
  sky = own_rings()
  expect sky.analysed(100_001) fails :degree_too_high(100_001)
  expect sky.analysed(-1) fails :no_such_harmonic(-1, 0)
  expect sky.analysed(4, 0, 5) fails :no_such_harmonic(4, 5)
  expect sky.analysed(4, -1) fails :no_such_harmonic(4, -1)
  expect sky.analysed(4, 5) fails :no_such_harmonic(4, 5)
  expect sky.analysed(4, 0, -1) fails :no_such_harmonic(4, -1)
  expect sky.analysed(4, 3, 2) fails :orders_reversed(3, 2)
}

test "a map needs a weight and a row for each ring, and a value for each point" {
  sky = own_rings()
  expect Sky { ..sky, weights: [2.0, -0.5] }.analysed(4) fails :wrong_weight_count(2, 3)
  expect Sky { ..sky, values: sky.values[..2] }.analysed(4) fails :wrong_row_count(2, 3)
  expect Sky { ..sky, values: [[1.0, 2.0], [3.0], []] }.analysed(4) fails :wrong_row_length(0)
  expect Sky { ..sky, values: [[1.0, 2.0, 4.0], [3.0], [0.0]] }.analysed(4) fails :wrong_row_length(
    2
  )
}

test "a number that isn't finite is refused with its ring, even one that has no points" {
  bad = each(F64.nan(), F64.infinity(), -F64.infinity())
  var sky = own_rings()
  sky.rings[2].first_longitude_radians = bad
  expect sky.analysed(4) fails :longitude_not_finite(2)
  sky = Sky { ..own_rings(), weights: [2.0, -0.5, bad] }
  expect sky.analysed(4) fails :weight_not_finite(2)
  sky.values[1][0] = bad
  expect sky.analysed(4) fails :value_not_finite(1)
}

test "a sum that overflows is refused" {
  var sky = own_rings()
  sky.values[0].fill(1.7e308)
  expect sky.analysed(4) fails :overflow
}
