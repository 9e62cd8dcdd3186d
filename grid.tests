fn is_mirrored_exactly(grid: Grid) -> Bool {
  mirrored = grid.rings.map(ring => Ring { ..ring, latitude: ring.latitude.mirrored() })
  mirrored.reversed() == grid.rings and grid.weights.reversed() == grid.weights
}

fn runs_north_to_south(grid: Grid) -> Bool {
  angles = grid.rings.map(ring => ring.latitude.radians())
  (angles.size - 1).all_below(i => angles[i] > angles[i + 1])
}

fn area(grid: Grid) -> F64 {
  math.exact_dot(grid.weights, grid.rings.map(ring => F64(ring.points)))
}

test "HEALPix of side 2 has its seven rings" {
  grid = Grid.healpix(2)
  expect grid.rings.map(ring => Int(ring.points)) == [4, 8, 8, 8, 8, 8, 4]
  expect grid.rings.map(ring => ring.first_longitude_radians)
    == [pi / 4.0, pi / 8.0, 0.0, pi / 8.0, 0.0, pi / 8.0, pi / 4.0]
  expect grid.weights == List.filled(7, pi / 12.0)
  for i, twelfths in [11.0, 8.0, 4.0, 0.0, -4.0, -8.0, -11.0] {
    expect (grid.rings[i].latitude.radians().sin() - twelfths / 12.0).abs() < 1e-15
  }
}

test "HEALPix of side 1 has no polar caps" {
  expect Grid.healpix(1).rings.map(ring => (Int(ring.points), ring.first_longitude_radians))
    == [(4, pi / 4.0), (4, 0.0), (4, pi / 4.0)]
}

// This follows Gorski and others (2005), who number the rings from 1.
test "HEALPix of any side has the standard rings" {
  side = each(1, 2, 3, 4, 5, 6, 7, 100, 1_001, 65_535, 65_536)
  grid = Grid.healpix(side)
  expect grid.rings.size == 4 * side - 1 and is_mirrored_exactly(grid) and runs_north_to_south(grid)
  expect grid.rings.sum(ring => ring.points) == 12 * side * side
  expect (area(grid) - 4.0 * pi).abs() < 1e-14
  for i in 1..=2 * side {
    (radians, points, shift) = if i < side {
      (pi / 2.0 - 2.0 * (F64(i) / F64(side) / F64(6).sqrt()).asin(), 4 * i, 1)
    } else {
      ((F64(4 * side - 2 * i) / F64(3 * side)).asin(), 4 * side, (i - side + 1) % 2)
    }

    ring = grid.rings[i - 1]
    expect (ring.latitude.radians() - radians).abs() < 1e-15 and ring.points == points
    expect ring.first_longitude_radians == F64(shift) * pi / F64(points)
  }
}

test "the largest HEALPix grid begins beside the pole" {
  expect (Grid.healpix(65_536).rings[0].latitude.radians() - 1.5707838680457979).abs() < 1e-15
}

test "HEALPix of side 2 gives its first and last colatitudes" {
  rings = Grid.healpix(2).rings
  expect (rings[0].latitude.colatitude_radians() - 0.41113786232234771).abs() < 1e-15
  expect (rings[6].latitude.colatitude_radians() - 2.7304547912674455).abs() < 1e-15
}

test "the largest HEALPix grid's first colatitude keeps its digits" {
  radians = 2.0 * (1.0 / 65_536.0 / F64(6).sqrt()).asin()
  first = Grid.healpix(65_536).rings[0].latitude
  expect (first.colatitude_radians() / radians - 1.0).abs() < 1e-15
  expect (first.colatitude_degrees() / radians.to_degrees() - 1.0).abs() < 1e-15
}

test "a grid's colatitudes are a right angle less its latitudes" {
  for ring in each(Grid.healpix(100), Grid.gauss_legendre(500)).rings {
    at = ring.latitude
    expect (at.colatitude_degrees() - (90.0 - at.degrees())).abs() < 1e-13
    expect (at.colatitude_radians() - (pi / 2.0 - at.radians())).abs() < 1e-15
  }
}

test "a HEALPix side outside 1 to 65,536 is refused" {
  side = each(0, 65_537, -1, Int.max_value(), Int.min_value())
  expect Grid.healpix(side) fails :bad_side(given) and given == side
}

test "Gauss-Legendre for degree 2 has its three rings" {
  grid = Grid.gauss_legendre(2)
  expect grid.rings.map(ring => Int(ring.points)) == [6, 6, 6] and is_mirrored_exactly(grid)
  expect (grid.rings[0].latitude.degrees() - 50.768479516407744).abs() < 1e-13
  expect grid.rings[1].latitude == Latitude.from_degrees(0.0)
  for i, share in [5.0, 8.0, 5.0] { expect (grid.weights[i] - share * pi / 27.0).abs() < 1e-15 }
}

test "Gauss-Legendre for degree 0 is the equator" {
  grid = Grid.gauss_legendre(0)
  expect grid.rings == [Ring { latitude: Latitude.from_degrees(0.0), points: 2 }]
  expect grid.weights == [2.0 * pi]
}

// The numbers are from 200-bit arithmetic. Rings 8 and 9 are on either side of a change of method.
test "Gauss-Legendre rings match high-precision references" {
  references = [
    (1, 0, 0.6154797086703874, 1.5707963267948966),
    (28, 13, 0.1064793238033314, 0.011469646587726793),
    (30, 14, 0.09972050308089918, 0.01005563117167995),
    (63, 5, 1.2906276131055212, 0.0006608658182384188),
    (64, 31, 0.04796184832253795, 0.002315435587959124),
    (2_048, 0, 1.5696229549803853, 2.708697001419829e-9),
    (2_048, 8, 1.5573816018086495, 3.1521504879527245e-8),
    (2_048, 9, 1.5558489707741379, 3.5123704996829694e-8),
    (2_048, 1_023, 0.0015328580434740065, 2.3502244562519183e-6),
    (99_999, 49_999, 1.5707884728328976e-5, 9.869555051973128e-10),
    (100_000, 1, 1.5707411268417932, 5.426607758650784e-14),
    (100_000, 8, 1.5705213961275373, 2.7129413433195744e-13),
    (100_000, 9, 1.5704899853253356, 3.022991505192485e-13),
    (100_000, 777, 1.5463629559206793, 2.41117678622966e-11),
    (100_000, 25_000, 0.78538638258921, 6.978771945295533e-10),
    (100_000, 43_210, 0.21331094151191674, 9.645672194482961e-10),
    (100_000, 50_000, 0.0, 9.86935766554395e-10),
    (100_000, 0, 1.5707722789000382, 2.3312076910736153e-14),
  ]
  for same_degree in references.chunks_by(reference => reference.0) {
    grid = Grid.gauss_legendre(same_degree[0].0)
    for (_, index, radians, weight) in same_degree {
      expect (grid.rings[index].latitude.radians() - radians).abs() < 1e-15
      expect (grid.weights[index] / weight - 1.0).abs() < 1e-11
    }
  }
}

// Only the Gauss rule is exact for every power up to 2 * degree + 1.
fn is_gauss_legendre(grid: Grid, degree: Int) -> Bool {
  sines = grid.rings.map(ring => ring.latitude.radians().sin())
  grid.rings.size == degree + 1
    and grid.rings.all(
      ring => ring.points == 2 * degree + 2 and ring.first_longitude_radians == 0.0
    )
    and is_mirrored_exactly(grid)
    and runs_north_to_south(grid)
    and [0, degree / 2, degree].all(half => {
      integral = math.exact_dot(grid.weights, sines.map(sine => sine.powi(2 * half)))
      expected = 4.0 * pi / F64((2 * half + 1) * (2 * degree + 2))
      (integral / expected - 1.0).abs() < 1e-14 + 1e-15 * F64(half)
    })
}

test "every small Gauss-Legendre grid integrates powers exactly" {
  for degree in 0..=130 {
    expect is_gauss_legendre(Grid.gauss_legendre(degree), degree)
  }
}

test "a large Gauss-Legendre grid integrates powers exactly" {
  degree = each(1_023, 8_192, 100_000)
  expect is_gauss_legendre(Grid.gauss_legendre(degree), degree)
}

test "a Gauss-Legendre degree outside 0 to 100,000 is refused" {
  expect Grid.gauss_legendre(-1) fails :no_such_harmonic(-1, 0)
  expect Grid.gauss_legendre(100_001) fails :degree_too_high(100_001)
}
