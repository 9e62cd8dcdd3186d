fn is_mirrored_exactly(grid: Grid) -> Bool {
  mirrored = grid.rings.map(ring => Ring { ..ring, latitude: ring.latitude.mirrored() })
  mirrored.reversed() == grid.rings and grid.weights.reversed() == grid.weights
}

fn runs_north_to_south(grid: Grid) -> Bool {
  angles = grid.rings.map(ring => ring.latitude.radians())
  (angles.size - 1).all_below(i => angles[i] > angles[i + 1])
}

fn area(grid: Grid) -> F64 {
  math.exact_dot(grid.weights, grid.rings.map(ring => F64(ring.points)))
}

test "HEALPix of side 2 has its seven rings" {
  grid = Grid.healpix(2)
  expect grid.rings.map(ring => Int(ring.points)) == [4, 8, 8, 8, 8, 8, 4]
  expect grid.rings.map(ring => ring.first_longitude_radians)
    == [pi / 4.0, pi / 8.0, 0.0, pi / 8.0, 0.0, pi / 8.0, pi / 4.0]
  expect grid.weights == List.filled(7, pi / 12.0)
  for i, twelfths in [11.0, 8.0, 4.0, 0.0, -4.0, -8.0, -11.0] {
    expect (grid.rings[i].latitude.radians().sin() - twelfths / 12.0).abs() < 1e-15
  }
}

test "HEALPix of side 1 has no polar caps" {
  expect Grid.healpix(1).rings.map(ring => (Int(ring.points), ring.first_longitude_radians))
    == [(4, pi / 4.0), (4, 0.0), (4, pi / 4.0)]
}

// This follows Gorski and others (2005), who number the rings from 1.
test "HEALPix of any side has the standard rings" {
  side = each(1, 2, 3, 4, 5, 6, 7, 100, 1_001, 65_535, 65_536)
  grid = Grid.healpix(side)
  expect grid.rings.size == 4 * side - 1 and is_mirrored_exactly(grid) and runs_north_to_south(grid)
  expect grid.rings.sum(ring => ring.points) == 12 * side * side
  expect (area(grid) - 4.0 * pi).abs() < 1e-14
  for i in 1..=2 * side {
    (radians, points, shift) = if i < side {
      (pi / 2.0 - 2.0 * (F64(i) / F64(side) / F64(6).sqrt()).asin(), 4 * i, 1)
    } else {
      ((F64(4 * side - 2 * i) / F64(3 * side)).asin(), 4 * side, (i - side + 1) % 2)
    }

    ring = grid.rings[i - 1]
    expect (ring.latitude.radians() - radians).abs() < 1e-15 and ring.points == points
    expect ring.first_longitude_radians == F64(shift) * pi / F64(points)
  }
}

test "the largest HEALPix grid begins beside the pole" {
  expect (Grid.healpix(65_536).rings[0].latitude.radians() - 1.5707838680457979).abs() < 1e-15
}

test "a HEALPix side outside 1 to 65,536 is refused" {
  side = each(0, 65_537, -1, Int.max_value(), Int.min_value())
  expect Grid.healpix(side) fails :bad_side(given) and given == side
}
