// Adds up one order's harmonics on many parallels. This is where the time goes, so it works on
// vectors, with a parallel in each lane. No lane's result depends on another's.

import ./complex { Complex }
import ./lane_terms { Follower, Lane, LaneTerms, lanes }
import ./latitude { Height, Parallel }
import ./model { plus_term, shrunk, sums_after, terms_after }
import ./recurrence { Step }
import ./refusal { Degree, max_degree }
import ./scaled { Scaled, band_top, scale_bits }

const scale_factor = F64(1 << scale_bits)

// A float below 2e-308 has too few digits to work with. So from the weights on, a ring is worked
// out this many times too large, and dividing it is the last step. That covers the 17 bits that
// cancel at the equator, and all that the roundings in a Fourier transform add up to.
const ring_lift_bits = 32
internal const ring_lift = F64(1 << ring_lift_bits)

// A sum over the even harmonics, which are the same in both hemispheres, and one over the odd
// harmonics, which change sign.
internal data ByParity { even: Complex, odd: Complex }

// Sums that are still in the units of the recurrence, so each is to be multiplied by 256^scale.
// They aren't lifted, since a mantissa is large enough to do that for them.
internal data ScaledSums { sums: ByParity, scale: Int }

// Returns the sum of coefficient times harmonic on each parallel, in the north and at longitude
// zero, times `ring_lift`. `column` has the coefficients from degree `order` up.
internal fn sum_order(order: Degree, column: [Complex], parallels: [Parallel]) -> List<ByParity> {
  require 0 < column.size <= max_degree + 1 - order

  claim result.size == parallels.size
  claim every i, parallel in parallels {
    identical(result[i], model.order_sum(order, column, parallel))
  }

  steps = recurrence.steps_up_to(order + column.size - 1, order)
  weights = weights_for(steps, column)
  var sums = List<ByParity>()
  sums.reserve_exact(parallels.size)  // Spare room would count against the memory limit.
  for first in 0..parallels.size by lanes {
    invariant sums.size == min(first, parallels.size)
    invariant every i in 0..sums.size {
      identical(sums[i], model.order_sum(order, column, parallels[i]))
    }

    group = parallels[first..min(first + lanes, parallels.size)]

    // Spare lanes stay at zero.
    var starts = [scaled.zero; lanes], heights: [Height; lanes] = [0; lanes]
    for lane, parallel in group {
      starts[lane] = recurrence.starting_term(order, parallel)
      heights[lane] = parallel.height
    }

    totals = sum_lanes(steps, weights, starts, heights)
    for lane, parallel in group { sums.push(totals[lane].unscaled(parallel.sine)) }
  }

  sums
}

// Returns what each term of the recurrence is to be multiplied by, times `ring_lift`. That's the
// same on any parallel.
fn weights_for(steps: [Step], column: [Complex]) -> List<ByParity> {
  require steps.size == (column.size + 1) / 2

  claim result.size == steps.size and identical(result, model.term_weights(steps, column))

  List.filled_by(steps.size, k => {
    // The degrees past the end of the column have no coefficients.
    odd = column.get(2 * k + 1) else Complex {}
    next_even = column.get(2 * k + 2) else Complex {}
    step = steps[k]
    ByParity {
      even: column[2 * k] * ring_lift * step.below + next_even * ring_lift * step.above,
      odd: odd * ring_lift * step.gain,
    }
  })
}

// The sums are kept in the terms' units and rescaled with them, so a tiny term counts in full.
simd fn sum_lanes(
  steps: [Step],
  weights: [ByParity],
  starts: [Scaled; lanes],
  heights: [Height; lanes],
) -> [ScaledSums; lanes] {
  require weights.size == steps.size
  proved require every start in starts { start.scale.abs() <= 16_000_000 }

  claim terminates

  // Each lane follows the recurrence that `harmonic` does, whatever is in the others.
  claim every i in 0..lanes {
    result[i].scale == terms_after(steps.size, steps, starts[i], heights[i]).scale
      and identical(result[i].sums, sums_after(steps.size, steps, weights, starts[i], heights[i]))
  }

  var terms = LaneTerms {}, sums = LaneSums {}, height: [Height; lanes] = [0; lanes]
  for lane in 0..lanes {
    terms.current[lane] = starts[lane].mantissa
    terms.scale[lane] = starts[lane].scale
    height[lane] = heights[lane]
  }

  for k, step in steps {
    invariant every i in 0..lanes { height[i] == heights[i] and terms.fits(i) }
    invariant every i in 0..lanes {
      terms.modeled(i) == terms_after(k, steps, starts[i], heights[i])
    }

    invariant every i in 0..lanes {
      identical(sums.in_lane(i), sums_after(k, steps, weights, starts[i], heights[i]))
    }

    sums.add(terms, weights[k])
    terms.advance_with(edit sums, step, height)
  }

  var totals =
    [ScaledSums { sums: ByParity { even: Complex {}, odd: Complex {} }, scale: 0 }; lanes]
  for lane in 0..lanes {
    totals[lane] = ScaledSums { sums: sums.in_lane(lane), scale: terms.scale[lane] }
  }

  totals
}

// Each lane's sums, laid out so that a field is a vector.
data LaneSums {
  even_re: [F64; lanes] = [0.0; lanes],
  even_im: [F64; lanes] = [0.0; lanes],
  odd_re: [F64; lanes] = [0.0; lanes],
  odd_im: [F64; lanes] = [0.0; lanes],
}

inline fn LaneSums.in_lane(self, lane: Lane) -> ByParity {
  ByParity {
    even: Complex { re: @even_re[lane], im: @even_im[lane] },
    odd: Complex { re: @odd_re[lane], im: @odd_im[lane] },
  }
}

// Adds each lane's current term, times the weight, to its sums. The weight's lift comes off the
// term, so that it doesn't make the sums overflow any sooner.
inline fn LaneSums.add(edit self, terms: LaneTerms, weight: ByParity) {
  proved require every i in 0..lanes { terms.fits(i) }

  claim every i in 0..lanes {
    identical(@in_lane(i), plus_term((old self).in_lane(i), terms.current[i], weight))
  }

  for lane in 0..lanes {
    term = F64(terms.current[lane]) / ring_lift
    @even_re[lane] = term.mul_add(weight.even.re, @even_re[lane])
    @even_im[lane] = term.mul_add(weight.even.im, @even_im[lane])
    @odd_re[lane] = term.mul_add(weight.odd.re, @odd_re[lane])
    @odd_im[lane] = term.mul_add(weight.odd.im, @odd_im[lane])
  }
}

LaneSums is Follower {
  inline fn follow(edit self, lane: Lane, has_moved: Bool) {
    @even_re[lane] = if has_moved { @even_re[lane] / scale_factor } else { @even_re[lane] }
    @even_im[lane] = if has_moved { @even_im[lane] / scale_factor } else { @even_im[lane] }
    @odd_re[lane] = if has_moved { @odd_re[lane] / scale_factor } else { @odd_re[lane] }
    @odd_im[lane] = if has_moved { @odd_im[lane] / scale_factor } else { @odd_im[lane] }
  }

  spec fn has_followed(self, earlier: LaneSums, lane: Lane, moves: Int) -> Bool {
    identical(@in_lane(lane), shrunk(earlier.in_lane(lane), moves))
  }
}

// Applies the scale, the lift, and the factor of the latitude's sine that odd harmonics lack in the
// recurrence.
internal fn ScaledSums.unscaled(self, sine: Scaled) -> ByParity {
  odd = @sums.odd * (F64(sine.mantissa) / F64(band_top))
  ByParity {
    even: @sums.even.ldexp(@scale * scale_bits + ring_lift_bits),
    odd: odd.ldexp((@scale + sine.scale) * scale_bits + scaled.band_bits + ring_lift_bits),
  }
}
