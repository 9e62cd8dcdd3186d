// Times a whole sky of random coefficients. It takes the highest degree, which is 2,048 by default.

import harmonics { Coefficients, Latitude, Ring }
import math { pi }
import random

fn main() -> u8 {
  degree = match Env.args() {
    [] => some(2_048)
    [argument] => argument.to_int()
    else => none
  }

  if degree is some(highest) and highest >= 2 {
    sky = random_sky(highest)
    time("equal angles", sky, equal_angle_rings(highest))
    time("HEALPix", sky, healpix_rings(highest / 2))
    return 0
  }

  Log.line("usage: bench [DEGREE], with a degree of at least 2")
  2
}

fn time(name: Str, sky: Coefficients, rings: [Ring]) {
  start = Clock.monotonic()
  values = harmonics.evaluate(sky, rings)
  seconds = (Clock.monotonic() - start).float_seconds()

  // The checksum shows whether two builds, or two machines, give the same bits.
  var checksum: u64 = 0
  for ring in values {
    for value in ring {
      checksum = (checksum.rotate_left(5) ^ value.bits()) *% 0x100_0000_01b3
    }
  }

  points = values.sum(ring => ring.size).with_commas()
  Console.print("{name}: {points} points in {seconds.to_fixed(3)} s, checksum {checksum.hex(16)}")
}

fn random_sky(highest: Int) -> Coefficients {
  var sky = Coefficients.new(), rng = random.new(1)
  for order in 0..=highest {
    for degree in reverse order..=highest {
      sky.set(degree, order, rng.normal(), if order == 0 { 0.0 } else { rng.normal() })
    }
  }

  sky
}

fn equal_angle_rings(count: Int) -> List<Ring> {
  List.filled_by(count, i => {
    latitude = Latitude.from_degrees(90.0 * F64(count - 1 - 2 * i) / F64(count))
    Ring { latitude, points: 2 * count }
  })
}

// The rings of the grid that most sky maps use, north first and then their mirror images.
fn healpix_rings(side: Int) -> List<Ring> {
  north = List.filled_by(2 * side, index => {
    i = index + 1
    fraction = F64(i) / F64(side)
    sine = if i < side { 1.0 - fraction * fraction / 3.0 } else { (4.0 - 2.0 * fraction) / 3.0 }
    points = 4 * min(i, side)
    is_shifted = i < side or (i - side) % 2 == 0
    Ring {
      latitude: Latitude.from_radians(sine.asin()),
      points,
      first_longitude_radians: if is_shifted { pi / F64(points) } else { 0.0 },
    }
  })

  north + north[..north.size - 1].map(ring => Ring { ..ring, latitude: ring.latitude.mirrored() })
}
