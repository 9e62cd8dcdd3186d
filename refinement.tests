import random
import ./harmonics { Complex, Grid }
import ./samples { only, two_harmonics }
import ./sky_maps { SkyMap, all_bits, is_near, one_point, random_map }

// What a refinement gives.

test "three refinements bring two harmonics closer on HEALPix" {
  back = SkyMap.on(Grid.healpix(4), two_harmonics()).analysed(8, refinements: 3)
  expect is_near(back.get(3, 1), 0.24999998106648541, -0.99999992426594163)
  expect is_near(back.get(8, 0), 0.99967523492432224)
    and is_near(back.get(0, 0), -0.0000701036902821)
  expect back.get(3, 0) == Complex {} and back.get(8, 1) == Complex {}
}

test "some of a map's orders can be refined without the others" {
  var pattern = two_harmonics()
  pattern.set(5, 2, 0.5, 0.5)
  back = SkyMap.on(Grid.healpix(4), pattern).analysed(8, 1, 2, refinements: 3)
  expect is_near(back.get(3, 1), 0.24999999723041713, -0.99999998892166852)
  expect is_near(back.get(5, 2), 0.49999946698765406, 0.49999977510155511)
  expect back.get(8, 0) == Complex {}
}

// With the heavier weights, many of these maps diverge.
test "a refinement adds the analysis of what's left, in any order of rings" (seed: u32) {
  var rng = random.new(seed)
  map = random_map(edit rng, rng.below(30)).weighted(each(1.0, 0.01))
  (lowest, highest) = (rng.below(3), 2 + rng.below(4))
  var expected = map.analysed(5, lowest, highest)
  shuffled = map.shuffled(edit rng)
  for count in 1..=3 {
    left = map.less(expected)
    if left.size() > 2.0 * map.size() {
      expect shuffled.analysed(5, lowest, highest, count) fails :refinements_diverge
      return
    }

    correction = left.analysed(5, lowest, highest)
    for m in lowest..=highest {
      for l in m..=5 {
        sum = expected.get(l, m) + correction.get(l, m)
        expected.set(l, m, sum.re, sum.im)
      }
    }

    refined = shuffled.analysed(5, lowest, highest, count)
    expect all_bits(refined) == all_bits(expected)
    expect refined.get(5, 0).im == 0.0
  }
}

// Refinements that diverge.

// The first pattern leaves 1.94 times the map's size, and the second 4.11 times.
test "refinements that run away are refused, at any size of map" {
  factor = each(1.0, 1e250, 1e-250)
  map = SkyMap.on(Grid.healpix(4), only(3, 1, 0.25, -1.0)).times(factor)
  (first, second) = (map.analysed(24).get(3, 1), map.analysed(24, refinements: 1).get(3, 1))
  expect is_near(first / factor, 0.25098161796230532, -1.0039264718492213)
  expect is_near(second / factor, -0.22173206446499453, 0.88692825785997811)
  expect map.analysed(24, refinements: each(2, 3, 30)) fails :refinements_diverge
  expect "{Refusal.refinements_diverge}".contains("the refinements diverge")
}

test "refinements that don't diverge, or don't yet, are accepted" {
  map = SkyMap.on(Grid.healpix(4), only(3, 1, 0.25, -1.0))
  expect is_near(map.analysed(8, refinements: 200).get(3, 1), 0.25, -1.0)
  drifting = map.analysed(16, refinements: 3).get(3, 1)
  expect is_near(drifting, 0.24393895364800792, -0.97575581459203166)
  expect map.analysed(16, refinements: 30) fails :refinements_diverge
  expect map.times(0.0).analysed(24, refinements: 3).by_order.flatten()
    == List.filled(325, Complex {})
}

// These weights leave -1.86, 1.95, -2.18 and 2.03 of the one value.
test "a refinement may begin with up to twice the map, whatever the signs" {
  (weight, expected) = each((36.0, -8.7822887765577567), (-12.0, -10.002843200826074))
  expect is_near(one_point(30.0, weight, 1.0).analysed(0, refinements: 1).get(0, 0), expected)
  heavier = one_point(30.0, each(40.0, -13.0), 1.0)
  expect heavier.analysed(0, refinements: 1) fails :refinements_diverge
  expect is_near(one_point(30.0, 40.0, 1.0).analysed(0).get(0, 0), 11.283791670955126)
}

// The weights are drawn so that some maps diverge at once, some later and some never. The squares
// of the values are often far outside the floats.
test "refinements are refused just if one begins with more than twice the map" (seed: u32) {
  var rng = random.new(seed)
  var map = random_map(edit rng, 1 + rng.below(8)).weighted(2.0 * rng.float())
  degree = rng.below(6)

  // One ring has a huge value and no size. The other has a size, but adds next to nothing to a sum.
  bits = rng.below(200)
  map.add(10.0, 0.0, [1e60])
  map.add(-40.0, rng.normal().ldexp(-2 * bits), [rng.normal().ldexp(bits)])

  other = map.shuffled(edit rng).times(F64(1).ldexp(rng.below(1_600) - 800))
  var has_diverged = false
  for count in 0..8 {
    if has_diverged {
      expect map.analysed(degree, refinements: count) fails :refinements_diverge
      expect other.analysed(degree, refinements: count) fails :refinements_diverge
    } else {
      expect other.analysed(degree, refinements: count) succeeds
      has_diverged = map.less(map.analysed(degree, refinements: count)).size() > 2.0 * map.size()
    }
  }
}

// The two huge rings cancel. Their size hides that of the ring which would diverge alone.
test "a map's size may be far above or below every float" {
  tiny = one_point(30.0, 40.0, 1e-320)
  expect tiny.analysed(0, refinements: 1) fails :refinements_diverge
  expect tiny.weighted(0.9).analysed(0, refinements: 1) succeeds

  var huge = one_point(30.0, 40.0, 1.0)
  for value in [1e300, -1e300] { huge.add(50.0, 1e300, [value]) }
  expect huge.analysed(0, refinements: 1) succeeds
}

test "a refinement that diverges is refused before it can overflow" {
  expect one_point(20.0, 1e200, 1.0).analysed(0, refinements: 1) fails :refinements_diverge
}

// Refinements that overflow.

// These overflow in evaluating the pattern.
test "a refinement that overflows is refused" {
  (weight, value) = each((1e150, 1e150), (-1e-12, F64.max_value()))
  map = one_point(20.0, weight, value)
  expect map.analysed(0) succeeds
  expect map.analysed(0, refinements: 1) fails :overflow
}

// The heavy rings cancel in the map, but not in what's left of it, which is about as large.
test "a refinement is refused if analysing what's left overflows" {
  var map = one_point(50.0, 1.0, 1e20)
  for value in [1e20, -1e20] { map.add(20.0, 1e300, [value]) }
  expect map.analysed(0) succeeds
  expect map.analysed(0, refinements: 1) fails :overflow
}

// The second ring has no weight, so it's only what's left of it that's too large.
test "what's left of a map is refused if it overflows" {
  var map = one_point(0.0, 1.0, -1e288)
  map.add(0.0, 0.0, [F64.max_value()])
  expect harmonics.evaluate(map.analysed(400), map.rings) succeeds
  expect map.analysed(400, refinements: 1) fails :overflow
}
