// What the package works out, for claims to compare the code with. It takes one latitude at a time,
// with no vectors, threads or batches, and none of it is compiled.

part proofs/model

import ./coefficients { Coefficients }
import ./complex { Complex, agree, multiples_agree, products_agree, sums_agree, sums_keep }
import ./fourier { RingPlan }
import ./latitude { Height, Parallel }
import ./order_sums { ByParity, ScaledSums, ring_lift }
import ./recurrence { Mantissa, Step, starting_term, steps_up_to }
import ./refusal { Degree, max_degree }
import ./rings { Ring, within_one_turn }
import ./scaled { Scaled, band_bottom, band_top }

// Two neighboring terms of the recurrence, each times 256^scale.
internal spec data ModelTerms { previous: Mantissa, current: Mantissa, scale: Int }

// Returns the terms after the first `count` steps.
internal spec fn terms_after(
  count: Int,
  steps: [Step],
  start: Scaled,
  height: Height,
) -> ModelTerms {
  require 0 <= count <= steps.size

  claim start.scale <= result.scale <= start.scale + 3 * count

  if count == 0 {
    return ModelTerms { previous: 0, current: start.mantissa, scale: start.scale }
  }

  terms_after(count - 1, steps, start, height).stepped(steps[count - 1], height)
}

internal spec fn ModelTerms.stepped(self, step: Step, height: Height) -> ModelTerms {
  spec unscaled = step.next_term(height, @previous, @current) * (1 << step.shift)

  // The scale moves only if the new term would leave the band, and that term is then still far from
  // zero.
  claim (result.scale == @scale) == is_within(unscaled, band_top)
  claim result.scale == @scale or result.current.abs() >= band_bottom
  claim @scale <= result.scale <= @scale + 3

  next = step.next_term(height, @previous, @current)
  moves = rescalings(next, band_top >> step.shift)
  ModelTerms {
    previous: scaled_down(@current, moves),
    current: scaled_down(next, moves) * (1 << step.shift),
    scale: @scale + moves,
  }
}

// Returns how many steps of the scale counter it takes to bring a term within a limit.
internal spec fn rescalings(term: Int, limit: Int) -> Int {
  if is_within(term, limit) { return 0 }
  if is_within(term >> 8, limit) { return 1 }
  if is_within(term >> 16, limit) { 2 } else { 3 }
}

internal spec fn scaled_down(term: Int, moves: Int) -> Int {
  match moves {
    0 => term
    1 => term >> 8
    2 => term >> 16
    else => term >> 24
  }
}

internal spec fn is_within(term: Int, limit: Int) -> Bool { -limit <= term < limit }

// Returns a harmonic in the northern hemisphere.
internal spec fn northern_value(degree: Degree, order: Degree, parallel: Parallel) -> Scaled {
  require order <= degree

  start = starting_term(order, parallel)
  if degree == order { return start }

  steps = steps_up_to(degree, order)
  k = (degree - order) / 2
  terms = terms_after(k, steps, start, parallel.height)
  if (degree - order) % 2 == 1 {
    return Scaled.from_float(steps[k].gain * F64(terms.current), terms.scale).times(parallel.sine)
  }

  Scaled.from_float(
    steps[k].below * F64(terms.current) + steps[k - 1].above * F64(terms.previous),
    terms.scale,
  )
}

// Returns the sum of one order's coefficients times their harmonics, on one parallel, times
// `ring_lift`.
internal spec fn order_sum(order: Degree, column: [Complex], parallel: Parallel) -> ByParity {
  opaque

  require 0 < column.size <= max_degree + 1 - order

  start = starting_term(order, parallel)
  steps = steps_up_to(order + column.size - 1, order)
  sums = sums_after(steps.size, steps, term_weights(steps, column), start, parallel.height)
  scale = terms_after(steps.size, steps, start, parallel.height).scale
  ScaledSums { sums, scale }.unscaled(parallel.sine)
}

// Returns what each term is multiplied by. Term k is part of three harmonics, as Step describes.
internal spec fn term_weights(steps: [Step], column: [Complex]) -> List<ByParity> {
  claim result.size == steps.size

  range_list(0, steps.size).map(k => ByParity {
    even: lifted(column, 2 * k) * steps[k].below + lifted(column, 2 * k + 2) * steps[k].above,
    odd: lifted(column, 2 * k + 1) * steps[k].gain,
  })
}

spec fn lifted(column: [Complex], at: Int) -> Complex {
  (column.get(at) else Complex {}) * ring_lift
}

// Returns the first `count` terms times their weights, added up in the units of the latest terms.
internal spec fn sums_after(
  count: Int,
  steps: [Step],
  weights: [ByParity],
  start: Scaled,
  height: Height,
) -> ByParity {
  require 0 <= count <= steps.size, weights.size == steps.size

  if count == 0 { return ByParity { even: Complex {}, odd: Complex {} } }

  earlier = terms_after(count - 1, steps, start, height)
  sums = sums_after(count - 1, steps, weights, start, height)
  moves = terms_after(count, steps, start, height).scale - earlier.scale
  shrunk(plus_term(sums, earlier.current, weights[count - 1]), moves)
}

internal spec fn plus_term(sums: ByParity, term: Mantissa, weight: ByParity) -> ByParity {
  ByParity {
    even: plus_product(sums.even, F64(term) / ring_lift, weight.even),
    odd: plus_product(sums.odd, F64(term) / ring_lift, weight.odd),
  }
}

spec fn plus_product(sum: Complex, term: F64, weight: Complex) -> Complex {
  Complex { re: term.mul_add(weight.re, sum.re), im: term.mul_add(weight.im, sum.im) }
}

// Returns the sums after some steps of the scale counter.
internal spec fn shrunk(sums: ByParity, moves: Int) -> ByParity {
  if moves <= 0 { return sums }

  ByParity { even, odd } = shrunk(sums, moves - 1)
  ByParity { even: even / 256.0, odd: odd / 256.0 }
}

// Returns a pattern's values around one ring.
internal spec fn ring_values(pattern: Coefficients, ring: Ring) -> List<F64> {
  opaque

  plan = plan_for(ring.points) else return []
  plan.modeled(waves(pattern, ring)).map(value => value / ring_lift)
}

// A ring with no points has no plan. To a proof, nor does one that's too large for memory.
internal fn plan_for(points: Size) -> RingPlan? {
  if points == 0 { none } else { RingPlan.new(points) }
}

internal spec fn waves(pattern: Coefficients, ring: Ring) -> List<Complex> {
  claim result.size == pattern.by_order.size
  claim every order, item in result { identical(item, wave(pattern, order, ring)) }

  range_list(0, pattern.by_order.size).map(order => wave(pattern, order, ring))
}

// Returns one order's wave at a ring's first point.
internal spec fn wave(pattern: Coefficients, order: Int, ring: Ring) -> Complex {
  require 0 <= order < pattern.by_order.size

  column = pattern.by_order[order]
  if column.size == 0 { return Complex {} }

  sum = in_hemisphere(order_sum(order, column, ring.latitude.parallel), ring.latitude.is_south)
  longitude = within_one_turn(ring.first_longitude_radians)
  if order == 0 { return sum }
  if longitude == 0.0 { sum * 2.0 } else { sum * 2.0 * Complex.at_angle(F64(order) * longitude) }
}

spec fn in_hemisphere(sums: ByParity, is_south: Bool) -> Complex {
  if is_south { sums.even - sums.odd } else { sums.even + sums.odd }
}

// True if `evaluate` has no reason to refuse this ring.
internal spec fn is_accepted(pattern: Coefficients, ring: Ring) -> Bool {
  ring.first_longitude_radians.is_finite()
    and every value in ring_values(pattern, ring) { value.is_finite() }
}

// True if degree + order is odd for all of a pattern's harmonics, or if it's even for all of them.
internal spec fn has_parity(pattern: Coefficients, is_odd: Bool) -> Bool {
  every degree: Degree {
    every order: Degree { fits_parity(pattern, degree, order, is_odd) }
  }
}

spec fn fits_parity(pattern: Coefficients, degree: Degree, order: Degree, is_odd: Bool) -> Bool {
  opaque

  // A pair that `get` refuses is no harmonic of the pattern.
  coefficient = pattern.get(degree, order) catch _ { return true }
  ((degree + order) % 2 == 1) == is_odd or coefficient == Complex {}
}

internal spec fn is_mirror_image(here: Ring, there: Ring) -> Bool {
  identical(there, Ring { ..here, latitude: here.latitude.mirrored() })
}
