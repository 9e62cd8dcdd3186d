// Times a whole sky of random coefficients, there and back. It takes the highest degree, which is
// 2,048 by default.

import harmonics { Coefficients, Grid, Latitude, Ring }
import random

fn main() -> u8 {
  degree = match Env.args() {
    [] => some(2_048)
    [argument] => argument.to_int()
    else => none
  }

  if degree is some(highest) and highest >= 2 {
    sky = random_sky(highest)
    _ = time_evaluation("equal angles", sky, equal_angle_rings(highest))
    time_both_ways("HEALPix", sky, highest, Grid.healpix(highest / 2))
    time_both_ways("Gauss-Legendre", sky, highest, Grid.gauss_legendre(highest))
    return 0
  }

  Log.line("usage: bench [DEGREE], with a degree of at least 2")
  2
}

fn time_evaluation(name: Str, sky: Coefficients, rings: [Ring]) -> List<List<F64>> {
  start = Clock.monotonic()
  values = harmonics.evaluate(sky, rings)
  seconds = (Clock.monotonic() - start).float_seconds()

  var checksum: u64 = 0
  for ring in values {
    for value in ring { checksum = mixed(checksum, value) }
  }

  points = values.sum(ring => ring.size).with_commas()
  Console.print("{name}: {points} points in {seconds.to_fixed(3)} s, checksum {checksum.hex(16)}")
  values
}

fn time_both_ways(name: Str, sky: Coefficients, highest: Int, grid: Grid) {
  values = time_evaluation(name, sky, grid.rings)
  start = Clock.monotonic()
  back = harmonics.analyse(grid.rings, grid.weights, values, highest)
  seconds = (Clock.monotonic() - start).float_seconds()

  var checksum: u64 = 0
  for order in 0..=highest {
    for degree in order..=highest {
      coefficient = back.get(degree, order)
      checksum = mixed(mixed(checksum, coefficient.re), coefficient.im)
    }
  }

  Console.print("{name}: analysed in {seconds.to_fixed(3)} s, checksum {checksum.hex(16)}")
}

// A checksum shows whether two builds, or two machines, give the same bits.
fn mixed(checksum: u64, value: F64) -> u64 {
  (checksum.rotate_left(5) ^ value.bits()) *% 0x100_0000_01b3
}

fn random_sky(highest: Int) -> Coefficients {
  var sky = Coefficients.new(), rng = random.new(1)
  for order in 0..=highest {
    for degree in reverse order..=highest {
      sky.set(degree, order, rng.normal(), if order == 0 { 0.0 } else { rng.normal() })
    }
  }

  sky
}

fn equal_angle_rings(count: Int) -> List<Ring> {
  List.filled_by(count, i => {
    latitude = Latitude.from_degrees(90.0 * F64(count - 1 - 2 * i) / F64(count))
    Ring { latitude, points: 2 * count }
  })
}
