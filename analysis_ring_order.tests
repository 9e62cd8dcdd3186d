// No bit of an analysis depends on the order of the rings.

import random
import ./harmonics { Complex, Latitude }
import ./sky_maps { SkyMap, all_bits, bits_of, random_map }

test "all 24 orders of four rings give the same bits" {
  var map = SkyMap {}
  for value in [1e16, 1.0, -1e16] { map.add(20.0, 1.0, [value]) }
  map.add(-20.0, 1.0, [3.0])
  var left: List<Int> = [0, 1, 2, 3]
  picks = [left.remove(each(0..4)), left.remove(each(0..3)), left.remove(each(0..2)), left[0]]
  expect all_bits(map.picked(picks).analysed(3)) == all_bits(map.analysed(3))
}

test "rings that differ in just one thing give the same bits in any order" (seed: u32) {
  var rng = random.new(seed), map = SkyMap {}
  what = each("latitude", "hemisphere", "weight", "points", "last value", "longitude")
  for i in 0..12 {
    var degrees = 0.1, weight = 0.3, values: List<F64> = [0.7, -0.2], longitude = 0.9
    match what {
      // These latitudes all have one height.
      "latitude" => degrees = 1e-12 * rng.float()
      "hemisphere" => degrees = if i % 3 == 0 { 0.1 } else { -0.1 }
      "weight" => weight = rng.normal()
      "points" => values.grow_by(i, 0.1)
      "last value" => values[1] = rng.normal()
      else => longitude = rng.normal()
    }

    map.add(degrees, weight, values, longitude)
  }

  expect all_bits(map.shuffled(edit rng).analysed(3)) == all_bits(map.analysed(3))
}

test "rings that differ only in a tiny colatitude give the same bits in any order" (seed: u32) {
  var rng = random.new(seed), map = SkyMap {}
  for _ in 0..12 {
    map.add_at(Latitude.from_colatitude_radians(1e-100 * rng.float()), 0.1, [0.7])
  }

  expect all_bits(map.shuffled(edit rng).analysed(3, refinements: 1))
    == all_bits(map.analysed(3, refinements: 1))
}

// The larger map has enough parallels for two batches.
test "a coefficient has the same bits in any order of rings, with any degree and orders" (
  seed: u32,
) {
  var rng = random.new(seed)
  map = random_map(edit rng, each(40, 2_000))
  shuffled = map.shuffled(edit rng)
  degree = rng.below(9)
  highest = rng.below(degree + 1)
  lowest = rng.below(highest + 1)
  (whole, part) = (map.analysed(9), shuffled.analysed(degree, lowest, highest))
  for l in 0..=9 {
    for m in 0..=l {
      expected = if l <= degree and lowest <= m <= highest { whole.get(l, m) } else { Complex {} }
      expect bits_of(part.get(l, m)) == bits_of(expected)
    }
  }
}
