import random
import ./latitude { Latitude }
import ./plain
import ./recurrence { Terms }
import ./samples { random_complexes }

// What one lane of sum_lanes should give, by the recurrence that `harmonic` uses.
fn sum_one_lane(steps: [Step], weights: [ByParity], start: Scaled, height: Int) -> ScaledSums {
  var terms = Terms.starting_at(start), even = Complex {}, odd = Complex {}
  for k, step in steps {
    even = plus_product(even, F64(terms.current) / ring_lift, weights[k].even)
    odd = plus_product(odd, F64(terms.current) / ring_lift, weights[k].odd)
    scale = terms.scale
    terms.advance(step, height)
    for _ in scale..terms.scale { (even, odd) = (even / 256.0, odd / 256.0) }
  }

  ScaledSums { sums: ByParity { even, odd }, scale: terms.scale }
}

fn plus_product(sum: Complex, term: F64, weight: Complex) -> Complex {
  Complex { re: term.mul_add(weight.re, sum.re), im: term.mul_add(weight.im, sum.im) }
}

test "each lane has the bits that it would have alone" (seed: u32, order: Degree, extra: u8) {
  var rng = random.new(seed)
  degree = min(order + extra, 100_000)
  steps = recurrence.steps_up_to(degree, order)
  weights = weights_for(steps, random_complexes(edit rng, degree - order + 1))
  var starts = [scaled.zero; lanes], heights: [Height; lanes] = [0; lanes]
  for lane in 0..lanes {
    degrees = match lane {
      0 => 0.0
      1 => 90.0
      2 => 89.9999
      else => 90.0 * rng.float()
    }

    parallel = Latitude.from_degrees(degrees).parallel
    starts[lane] = recurrence.starting_term(order, parallel)
    heights[lane] = parallel.height
  }

  for lane, total in sum_lanes(steps, weights, starts, heights) {
    expect total == sum_one_lane(steps, weights, starts[lane], heights[lane])
  }
}

test "an order's sums match the plain version" {
  (order, size) = each((0, 1), (0, 2), (1, 3), (7, 40), (150, 301), (790, 1_500))
  var rng = random.new(size)
  column = random_complexes(edit rng, size)

  // There's one full group of lanes, and part of another.
  angles = List.filled_by(19, i => 5.0 * F64(i))
  sums = sum_order(order, column, angles.map(angle => Latitude.from_degrees(angle).parallel))
  expect sums.size == 19
  for i, angle in angles {
    var expected = [Complex {}; 2], magnitude = 0.0
    for j, value in plain.harmonics_up_to(order + size - 1, order, angle) {
      expected[j % 2] += column[j] * value
      magnitude += value.abs()
    }

    for error in [sums[i].even / ring_lift - expected[0], sums[i].odd / ring_lift - expected[1]] {
      expect error.re.hypot(error.im) <= 1e-14 * F64(size) * magnitude + 1e-320
    }
  }
}
