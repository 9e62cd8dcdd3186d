// Analyses very many rings, and then as many orders as take the most memory beside their pattern.

import harmonics { Latitude, Ring }
import ./support/memory { peak_bytes }

fn main() {
  many_rings()
  if peak_bytes() >= 500_000_000 { panic("many rings took {peak_bytes()} bytes") }

  // From about this degree on, the pattern itself is the limit.
  degree = 6_100
  rings = List.filled_by(1_100, i => {
    Ring { latitude: Latitude.from_degrees(F64(i) / 16.0), points: 1 }
  })

  _ = harmonics.analyse(rings, rings.map(_ => 1.0), rings.map(_ => [1.0].list()), degree)
  beside_pattern = peak_bytes() - 8 * (degree + 1) * (degree + 2)
  if beside_pattern > 300_000_000 { panic("many orders took {beside_pattern} bytes") }
}

fn many_rings() {
  rings = List.filled_by(100_000, i => {
    Ring { latitude: Latitude.from_degrees(F64(i) / 1_200.0), points: 4 }
  })

  sky = harmonics.analyse(rings, rings.map(_ => 1e-5), rings.map(_ => List.filled(4, 1.0)), 500)
  for (degree, expected) in [(0, 1.1283791670955), (500, 0.2184267791419)] {
    found = sky.get(degree, degree)
    if (found.re - expected).hypot(found.im) > 1e-10 { panic("degree {degree} gave {found}") }
  }
}
