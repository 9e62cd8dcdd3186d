// Ready-made rings that cover the sky, with the weights that `analyse` needs.

import math { pi }
import ./gauss
import ./latitude { Latitude }
import ./refusal { Refusal, check_harmonic, max_side }
import ./rings { Ring }

// Rings from north to south, and for each one the area that one of its points stands for.
pub data Grid { rings: List<Ring>, weights: List<F64> }

// Returns degree + 1 rings, on which analysis undoes the evaluation of any pattern up to that
// degree.
pub fn Grid.gauss_legendre(degree: Int) -> Grid fails Refusal {
  claim succeeds == (0 <= degree <= 100_000)
  claim if fails reason { reason.suits(degree, 0) }
  claim if succeeds { result.rings.size == degree + 1 and result.is_mirrored() }

  check_harmonic(degree, 0)
  count = degree + 1
  north = List.filled_by((count + 1) / 2, index => {
    node = gauss.node(count, index)
    ring = Ring { latitude: Latitude.northern(node.sine, node.cosine), points: 2 * count }
    (ring, node.weight * pi / F64(count))
  })

  Grid.from_north(north, count)
}

// Returns the 4 * side - 1 rings of a HEALPix map, whose points are in its RING order.
pub fn Grid.healpix(side: Int) -> Grid fails Refusal {
  claim succeeds == (1 <= side <= 65_536)
  claim if fails reason { reason is :bad_side(given) and given == side }
  claim if succeeds { result.rings.size == 4 * side - 1 and result.is_mirrored() }

  if not (1 <= side <= max_side) { fail :bad_side(side) }

  weight = pi / F64(3 * side * side)
  Grid.from_north(List.filled_by(2 * side, i => (healpix_ring(side, i + 1), weight)), 4 * side - 1)
}

// The rings are numbered from 1 at the north pole to 2 * side at the equator.
fn healpix_ring(side: Int, number: Int) -> Ring {
  require 1 <= side <= max_side, 1 <= number <= 2 * side

  // The sine is a fraction. Its complement is exact too, so a small cosine keeps its digits.
  whole = 3 * side * side
  part = if number < side { whole - number * number } else { (4 * side - 2 * number) * side }
  cosine = (F64(whole - part) * F64(whole + part)).sqrt() / F64(whole)

  points = 4 * min(number, side)
  is_shifted = number < side or (number - side) % 2 == 0
  Ring {
    latitude: Latitude.northern(F64(part) / F64(whole), cosine),
    points,
    first_longitude_radians: if is_shifted { pi / F64(points) } else { 0.0 },
  }
}

// Adds the mirror images of a grid's first rings and weights, to make `count` in all. If that's
// odd, the last of those is the equator.
fn Grid.from_north(north: [(Ring, F64)], count: Size) -> Grid {
  require north.size == (count + 1) / 2

  Grid {
    rings: List.filled_by(count, i => {
      if i < north.size { return north[i].0 }
      ring = north[count - 1 - i].0
      Ring { ..ring, latitude: ring.latitude.mirrored() }
    }),
    weights: List.filled_by(count, i => north[min(i, count - 1 - i)].1),
  }
}

// True if each ring of the second half is exactly the mirror image of one in the first, with the
// same weight.
internal spec fn Grid.is_mirrored(self) -> Bool {
  @weights.size == @rings.size and every i in 0..@rings.size / 2 {
    across = @rings.size - 1 - i
    identical(@rings[across], Ring { ..@rings[i], latitude: @rings[i].latitude.mirrored() })
      and identical(@weights[across], @weights[i])
  }
}
