// Evaluates large patterns on Gauss-Legendre grids and analyses them again, on any number of cores.

import cores
import harmonics { Coefficients, Grid, Ring, max_degree }
import math { tau }
import random

fn main() {
  for shape in Shape.all {
    _ = there_and_back(Grid.gauss_legendre(1_100), shape, 1_100, 1_100)
  }

  // A few orders need only a few points. There are enough rings for 98 batches.
  _ = there_and_back(thinned(Grid.gauss_legendre(max_degree), 3), :alternating, max_degree, 1)

  // The number of cores can only be lowered.
  grid = Grid.gauss_legendre(1_030)
  bits = there_and_back(grid, :random, 1_030, 200)
  edge = heaviest_accepted()
  for count in [3, 2, 1] {
    cores.at_most(count)
    if there_and_back(grid, :random, 1_030, 200) != bits { panic("{count} cores change the bits") }
    if heaviest_accepted() != edge { panic("{count} cores change which refinements diverge") }
  }
}

// Finds the very float at which a map's weight makes its refinement diverge, where any change in
// rounding would show.
fn heaviest_accepted() -> F64 {
  var rng = random.new(1), values = List<List<F64>>(), accepted = 0.0, refused = 1.0
  rings = thinned(Grid.gauss_legendre(1_100), 1).rings
  for _ in rings { values.push([1.0 + rng.normal()]) }
  loop {
    weight = (accepted + refused) / 2.0
    if weight == accepted or weight == refused { return accepted }
    _ = harmonics.analyse(rings, rings.map(_ => weight), values, 0, refinements: 1) catch e {
      if e is not :refinements_diverge { fail e }
      refused = weight
      continue
    }

    accepted = weight
  }
}

// Equal coefficients pile up at a pole, and alternating ones at the equator, where the recurrence
// is least accurate.
type Shape = random | equal | alternating

// Returns the bits of the coefficients that come back. Each one that goes in has the size 1.
fn there_and_back(grid: Grid, shape: Shape, degree: Int, highest: Int) -> List<u64> {
  var rng = random.new(degree), sky = Coefficients.new()
  for m in 0..=highest {
    for l in m..=degree {
      angle = match shape {
        :random => if m == 0 { tau / 2.0 * F64(rng.below(2)) } else { tau * rng.float() }
        :equal => 0.0
        :alternating => tau / 2.0 * F64((l + m) / 2 % 2)
      }

      sky.set(l, m, angle.cos(), if m == 0 { 0.0 } else { angle.sin() })
    }
  }

  values = harmonics.evaluate(sky, grid.rings)
  back = harmonics.analyse(grid.rings, grid.weights, values, degree, highest_order: highest)
  var bits = List<u64>(), worst = 0.0
  for m in 0..=highest {
    for l in m..=degree {
      (found, expected) = (back.get(l, m), sky.get(l, m))
      worst = max(worst, (found.re - expected.re).hypot(found.im - expected.im))
      bits.extend([found.re.bits(), found.im.bits()])
    }
  }

  share = worst / (1e-14 * F64(degree + 2).pow(1.5))
  Console.print("degree {degree}, {shape.name}: the error is {share.to_fixed(4)} of its limit")
  if not (share <= 1.0) { panic("the pattern didn't come back") }
  bits
}

// Returns the same latitudes, with fewer points that each stand for more of the sky.
fn thinned(grid: Grid, points: Size) -> Grid {
  Grid {
    rings: grid.rings.map(ring => Ring { ..ring, points }),
    weights: grid.weights.map(weight => weight * F64(grid.rings[0].points) / F64(points)),
  }
}
