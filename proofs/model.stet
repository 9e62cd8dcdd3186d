// Why mirrored rings agree. If a pattern's harmonics all change sign at the equator, or none does,
// then each order's even or odd sum is zero, and the two rings' waves are equal or opposite.

part of model

internal proof fn mirrored_values_agree(
  pattern: Coefficients,
  here: Ring,
  there: Ring,
  is_odd: Bool,
) {
  require sums_keep(is_odd), has_parity(pattern, is_odd), is_mirror_image(here, there)

  spec these = ring_values(pattern, here)
  spec those = ring_values(pattern, there)

  claim these.size == those.size and every j in 0..these.size { agree(these[j], those[j], is_odd) }

  prove every order in 0..pattern.by_order.size {
    wave(pattern, order, here).agrees_with(wave(pattern, order, there), is_odd)
  } by {
    waves_agree(pattern, order, here, there, is_odd)
  }

  if plan_for(here.points) is some(plan) {
    (a, b) = (waves(pattern, here), waves(pattern, there))
    fourier.values_agree(plan, a, b, is_odd)
    prove every j in 0..plan.points {
      agree(plan.modeled(a)[j] / ring_lift, plan.modeled(b)[j] / ring_lift, is_odd)
    } by {
      lowered_values_agree(plan.modeled(a)[j], plan.modeled(b)[j], is_odd)
    }
  }
}

proof fn lowered_values_agree(a: F64, b: F64, is_odd: Bool) {
  require agree(a, b, is_odd)

  claim agree(a / ring_lift, b / ring_lift, is_odd)
}

proof fn waves_agree(pattern: Coefficients, order: Int, here: Ring, there: Ring, is_odd: Bool) {
  require sums_keep(is_odd), has_parity(pattern, is_odd), is_mirror_image(here, there)
  require 0 <= order < pattern.by_order.size

  claim wave(pattern, order, here).agrees_with(wave(pattern, order, there), is_odd)

  column = pattern.by_order[order]
  if column.size > 0 {
    prove every at, item in column { (at % 2 == 1) == is_odd or item == Complex {} } by {
      prove fits_parity(pattern, order + at, order, is_odd)
    }

    other_parity_vanishes(order, column, here.latitude.parallel, is_odd)
    sums = order_sum(order, column, here.latitude.parallel)
    hemispheres_agree(sums, here.latitude.is_south, there.latitude.is_south, is_odd)
    (a, b) =
      (in_hemisphere(sums, here.latitude.is_south), in_hemisphere(sums, there.latitude.is_south))
    multiples_agree(a, b, 2.0, is_odd)
    turn = Complex.at_angle(F64(order) * within_one_turn(here.first_longitude_radians))
    products_agree(a * 2.0, b * 2.0, turn, is_odd)
  }
}

// The sum that a pattern of this parity doesn't have.
spec fn other_parity(sums: ByParity, is_odd: Bool) -> Complex {
  if is_odd { sums.even } else { sums.odd }
}

// The two are in the same hemisphere only at the equator, where the odd sum vanishes.
proof fn hemispheres_agree(sums: ByParity, is_south: Bool, is_other_south: Bool, is_odd: Bool) {
  require sums_keep(is_odd), other_parity(sums, is_odd).vanishes()
  require is_south != is_other_south or sums.odd.vanishes()

  claim in_hemisphere(sums, is_south).agrees_with(in_hemisphere(sums, is_other_south), is_odd)

  ByParity { even, odd } = sums
  (a, b) = (if is_south { -odd } else { odd }, if is_other_south { -odd } else { odd })
  prove identical(even - odd, even + -odd)
  sums_agree(even, even, a, b, is_odd)
}

proof fn other_parity_vanishes(order: Degree, column: [Complex], parallel: Parallel, is_odd: Bool) {
  require 0 < column.size <= max_degree + 1 - order
  require every at, item in column { (at % 2 == 1) == is_odd or item == Complex {} }

  claim other_parity(order_sum(order, column, parallel), is_odd).vanishes()
  claim if parallel.sine.is_zero() { order_sum(order, column, parallel).odd.vanishes() }

  unfold order_sum(order, column, parallel)
  steps = steps_up_to(order + column.size - 1, order)
  weights = term_weights(steps, column)
  prove every weight in weights { other_parity(weight, is_odd) == Complex {} }
  sums_stay_zero(
    steps.size,
    steps,
    weights,
    starting_term(order, parallel),
    parallel.height,
    is_odd,
  )
}

proof fn sums_stay_zero(
  count: Int,
  steps: [Step],
  weights: [ByParity],
  start: Scaled,
  height: Height,
  is_odd: Bool,
) {
  require 0 <= count <= steps.size, weights.size == steps.size
  require every weight in weights { other_parity(weight, is_odd) == Complex {} }

  claim other_parity(sums_after(count, steps, weights, start, height), is_odd) == Complex {}

  if count > 0 {
    sums_stay_zero(count - 1, steps, weights, start, height, is_odd)
    earlier = terms_after(count - 1, steps, start, height)
    sums = sums_after(count - 1, steps, weights, start, height)
    zero_plus_zero(
      other_parity(sums, is_odd),
      earlier.current,
      other_parity(weights[count - 1], is_odd),
    )
    moves = terms_after(count, steps, start, height).scale - earlier.scale
    zero_shrinks_to_zero(plus_term(sums, earlier.current, weights[count - 1]), moves, is_odd)
  }
}

proof fn zero_plus_zero(sum: Complex, term: Mantissa, weight: Complex) {
  require sum == Complex {}, weight == Complex {}

  claim plus_product(sum, F64(term) / ring_lift, weight) == Complex {}
}

proof fn zero_shrinks_to_zero(sums: ByParity, moves: Int, is_odd: Bool) {
  require other_parity(sums, is_odd) == Complex {}

  claim other_parity(shrunk(sums, moves), is_odd) == Complex {}

  if moves > 0 { zero_shrinks_to_zero(sums, moves - 1, is_odd) }
}
