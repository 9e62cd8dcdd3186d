// Maps for the tests of `analyse`, and ways to compare the coefficients that they give.

import math { tau }
import random
import ./harmonics { Coefficients, Complex, Grid, Latitude, Ring }
import ./plain { Point }
import ./samples { random_degrees, random_longitude, shuffled_indexes }

pub data SkyMap { rings: List<Ring> = [], weights: List<F64> = [], values: List<List<F64>> = [] }

// Returns a pattern's map on a grid.
pub fn SkyMap.on(grid: Grid, pattern: Coefficients) -> SkyMap {
  SkyMap {
    rings: grid.rings,
    weights: grid.weights,
    values: harmonics.evaluate(pattern, grid.rings),
  }
}

pub fn one_point(degrees: F64, weight: F64, value: F64) -> SkyMap {
  var map = SkyMap {}
  map.add(degrees, weight, [value])
  map
}

// These are on no grid, and one has a negative weight and one no points.
pub fn own_rings() -> SkyMap {
  var map = SkyMap {}
  map.add(30.0, 2.0, [1.0, 2.0, 4.0], 0.5)
  map.add(-60.0, -0.5, [3.0])
  map.add(10.0, 7.0, [])
  map
}

pub fn random_map(edit rng: random.Rng, count: Size) -> SkyMap {
  var map = SkyMap {}
  for _ in 0..count {
    var values = List<F64>()
    for _ in 0..rng.below(1 << rng.below(5)) { values.push(rng.normal()) }
    weight = if rng.chance(0.5) { 1.0 } else { rng.normal() }
    map.add(random_degrees(edit rng), weight, values, random_longitude(edit rng))
  }

  map
}

pub fn SkyMap.add(edit self, degrees: F64, weight: F64, values: [F64], longitude: F64 = 0.0) {
  @add_at(Latitude.from_degrees(degrees), weight, values, longitude)
}

pub fn SkyMap.add_at(
  edit self,
  latitude: Latitude,
  weight: F64,
  values: [F64],
  longitude: F64 = 0.0,
) {
  @rings.push(Ring { latitude, points: values.size, first_longitude_radians: longitude })
  @weights.push(weight)
  @values.push(copy values)
}

pub fn SkyMap.analysed(
  self,
  degree: Int,
  lowest: Int = 0,
  highest: Int? = none,
  refinements: Int = 0,
) -> Coefficients {
  harmonics.analyse(@rings, @weights, @values, degree, lowest, highest, refinements)
}

pub fn SkyMap.picked(self, picks: [Int]) -> SkyMap {
  SkyMap {
    rings: picks.map(i => @rings[i]),
    weights: picks.map(i => @weights[i]),
    values: picks.map(i => @values[i]),
  }
}

pub fn SkyMap.shuffled(self, edit rng: random.Rng) -> SkyMap {
  @picked(shuffled_indexes(edit rng, @rings.size))
}

// Multiplies the weights.
pub fn SkyMap.weighted(self, factor: F64) -> SkyMap {
  SkyMap { ..self, weights: @weights.map(weight => weight * factor) }
}

// Multiplies the values.
pub fn SkyMap.times(self, factor: F64) -> SkyMap {
  SkyMap { ..self, values: @values.map(row => row.map(value => value * factor)) }
}

// Returns what a pattern leaves of the map.
pub fn SkyMap.less(self, pattern: Coefficients) -> SkyMap {
  fitted = harmonics.evaluate(pattern, @rings)
  left = List.filled_by(fitted.size, i => {
    List.filled_by(fitted[i].size, j => @values[i][j] - fitted[i][j])
  })

  SkyMap { ..self, values: left }
}

pub fn SkyMap.points(self) -> List<Point> {
  var points = List<Point>()
  for i, ring in @rings {
    for j, value in @values[i] {
      points.push(Point {
        latitude_degrees: ring.latitude.degrees(),
        longitude: ring.first_longitude_radians + tau * F64(j) / F64(ring.points),
        weight: @weights[i],
        value,
      })
    }
  }

  points
}

pub fn SkyMap.size(self) -> F64 { plain.size_of(@points()) }

pub fn is_near(value: Complex, re: F64, im: F64 = 0.0, tolerance: F64 = 1e-13) -> Bool {
  (value.re - re).hypot(value.im - im) <= tolerance
}

pub fn bits_of(value: Complex) -> (u64, u64) { (value.re.bits(), value.im.bits()) }

pub fn all_bits(pattern: Coefficients) -> List<(u64, u64)> {
  pattern.by_order.flatten().map(value => bits_of(value))
}
