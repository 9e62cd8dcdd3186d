// Adds up one order's harmonics on many parallels. This is where the time goes, so the recurrence
// runs on vectors, with a parallel in each lane. No lane's result depends on another's.

import ./complex { Complex }
import ./latitude { Height, Parallel }
import ./recurrence { Step }
import ./refusal { Degree }
import ./scaled { Scaled, band_top, scale_bits }

const lanes = 16

// The part of a sum that's the same in both hemispheres, and the part that changes sign.
internal data Parts { even: Complex, odd: Complex }

// Parts that are still in the units of the recurrence, so each is to be multiplied by 256^scale.
data ScaledParts { parts: Parts, scale: Int }

// Returns the sum of coefficient times harmonic on each parallel, in the north and at longitude
// zero. `column` has the coefficients from degree `order` up.
internal fn sum_order(order: Degree, column: [Complex], parallels: [Parallel]) -> List<Parts> {
  require not column.is_empty()

  steps = recurrence.steps_up_to(order + column.size - 1, order)
  weights = weights_for(steps, column)
  var sums = List<Parts>()
  for group in parallels.chunks(lanes) {
    // Spare lanes stay at zero.
    var starts = [scaled.zero; lanes], heights: [Height; lanes] = [0; lanes]
    for lane, parallel in group {
      starts[lane] = recurrence.starting_term(order, parallel)
      heights[lane] = parallel.height
    }

    totals = sum_lanes(steps, weights, starts, heights)
    for lane, parallel in group { sums.push(totals[lane].unscaled(parallel.sine)) }
  }

  sums
}

// Returns what each term of the recurrence is to be multiplied by, which is the same on any
// parallel.
fn weights_for(steps: [Step], column: [Complex]) -> List<Parts> {
  List.filled_by(steps.size, k => {
    // The degrees past the end of the column have no coefficients.
    odd = column.get(2 * k + 1) else Complex {}
    next_even = column.get(2 * k + 2) else Complex {}
    step = steps[k]
    Parts { even: column[2 * k] * step.below + next_even * step.above, odd: odd * step.gain }
  })
}

// The sums are kept in the terms' units and rescaled with them, so a tiny term counts in full.
simd fn sum_lanes(
  steps: [Step],
  weights: [Parts],
  starts: [Scaled; lanes],
  heights: [Height; lanes],
) -> [ScaledParts; lanes] {
  require weights.size == steps.size

  var previous = [0; lanes], current = [0; lanes], scale = [0; lanes], height = [0; lanes]
  var even_re = [0.0; lanes], even_im = [0.0; lanes], odd_re = [0.0; lanes], odd_im = [0.0; lanes]
  for lane in 0..lanes {
    current[lane] = starts[lane].mantissa
    scale[lane] = starts[lane].scale
    height[lane] = heights[lane]
  }

  for k, step in steps {
    invariant every i in 0..lanes {
      height[i] == heights[i] and fits(previous[i]) and fits(current[i])
    }

    weight = weights[k]
    for lane in 0..lanes {
      term = F64(current[lane])
      even_re[lane] = term.mul_add(weight.even.re, even_re[lane])
      even_im[lane] = term.mul_add(weight.even.im, even_im[lane])
      odd_re[lane] = term.mul_add(weight.odd.re, odd_re[lane])
      odd_im[lane] = term.mul_add(weight.odd.im, odd_im[lane])
    }

    // The rest is Terms.advance. A term is in the band if adding `limit` puts it below `width`,
    // which is a power of two, so one test of all the lanes' bits tells whether any has left.
    limit = band_top >> step.shift
    width = u64(2 * limit)
    var next = [0; lanes], bits: u64 = 0
    for lane in 0..lanes {
      next[lane] = step.next_term(height[lane], previous[lane], current[lane])
      bits |= u64.wrap(next[lane] +% limit)
    }

    while bits >= width {
      invariant if bits < width {
        every i in 0..lanes { -limit <= next[i] < limit }
      }

      bits = 0
      for lane in 0..lanes {
        has_left = u64.wrap(next[lane] +% limit) >= width
        next[lane] = if has_left { next[lane] >> scale_bits } else { next[lane] }
        current[lane] = if has_left { current[lane] >> scale_bits } else { current[lane] }
        scale[lane] = if has_left { scale[lane] +% 1 } else { scale[lane] }
        factor = if has_left { 1.0 / F64(1 << scale_bits) } else { 1.0 }
        even_re[lane] *= factor
        even_im[lane] *= factor
        odd_re[lane] *= factor
        odd_im[lane] *= factor
        bits |= u64.wrap(next[lane] +% limit)
      }
    }

    for lane in 0..lanes {
      previous[lane] = current[lane]
      current[lane] = next[lane] <<% step.shift
    }
  }

  var totals = [ScaledParts { parts: Parts { even: Complex {}, odd: Complex {} }, scale: 0 }; lanes]
  for lane in 0..lanes {
    even = Complex { re: even_re[lane], im: even_im[lane] }
    odd = Complex { re: odd_re[lane], im: odd_im[lane] }
    totals[lane] = ScaledParts { parts: Parts { even, odd }, scale: scale[lane] }
  }

  totals
}

// Applies the scale, and the factor of the latitude's sine that odd harmonics lack in the
// recurrence.
fn ScaledParts.unscaled(self, sine: Scaled) -> Parts {
  odd = @parts.odd * (F64(sine.mantissa) / F64(band_top))
  Parts {
    even: @parts.even.ldexp(@scale * scale_bits),
    odd: odd.ldexp((@scale + sine.scale) * scale_bits + scaled.band_bits),
  }
}

spec fn fits(mantissa: Int) -> Bool { -band_top <= mantissa < band_top }
