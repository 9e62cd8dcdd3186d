// Adds up one order's harmonics on many parallels. This is where the time goes, so the recurrence
// runs on vectors, with a parallel in each lane. No lane's result depends on another's.

import ./complex { Complex }
import ./latitude { Height, Parallel }
import ./recurrence { Step }
import ./refusal { Degree }
import ./scaled { Scaled, band_top, scale_bits }

const lanes = 16

// The part of a sum that's the same in both hemispheres, and the part that changes sign.
internal data Parts { even: Complex, odd: Complex }

// Parts that are still in the units of the recurrence, so each is to be multiplied by 256^scale.
data ScaledParts { parts: Parts, scale: Int }

// Returns the sum of coefficient times harmonic on each parallel, in the north and at longitude
// zero. `column` has the coefficients from degree `order` up.
internal fn sum_order(order: Degree, column: [Complex], parallels: [Parallel]) -> List<Parts> {
  require not column.is_empty()

  steps = recurrence.steps_up_to(order + column.size - 1, order)
  weights = weights_for(steps, column)
  var sums = List<Parts>()
  for group in parallels.chunks(lanes) {
    // Spare lanes stay at zero.
    var starts = [scaled.zero; lanes], heights: [Height; lanes] = [0; lanes]
    for lane, parallel in group {
      starts[lane] = recurrence.starting_term(order, parallel)
      heights[lane] = parallel.height
    }

    totals = sum_lanes(steps, weights, starts, heights)
    for lane, parallel in group { sums.push(totals[lane].unscaled(parallel.sine)) }
  }

  sums
}

// Returns what each term of the recurrence is to be multiplied by, which is the same on any
// parallel.
fn weights_for(steps: [Step], column: [Complex]) -> List<Parts> {
  List.filled_by(steps.size, k => {
    // The degrees past the end of the column have no coefficients.
    odd = column.get(2 * k + 1) else Complex {}
    next_even = column.get(2 * k + 2) else Complex {}
    step = steps[k]
    Parts { even: column[2 * k] * step.below + next_even * step.above, odd: odd * step.gain }
  })
}

// The sums are kept in the terms' units and rescaled with them, so a tiny term counts in full.
simd fn sum_lanes(
  steps: [Step],
  weights: [Parts],
  starts: [Scaled; lanes],
  heights: [Height; lanes],
) -> [ScaledParts; lanes] {
  require weights.size == steps.size

  claim terminates

  var rows = Rows {}, height: [Height; lanes] = [0; lanes]
  for lane in 0..lanes {
    rows.current[lane] = starts[lane].mantissa
    rows.scale[lane] = starts[lane].scale
    height[lane] = heights[lane]
  }

  for k, step in steps {
    invariant every i in 0..lanes { fits(rows.previous[i]) and fits(rows.current[i]) }

    rows.add(weights[k])
    rows.advance(step, height)
  }

  var totals = [ScaledParts { parts: Parts { even: Complex {}, odd: Complex {} }, scale: 0 }; lanes]
  for lane in 0..lanes {
    totals[lane] = ScaledParts { parts: rows.parts(lane), scale: rows.scale[lane] }
  }

  totals
}

// Each lane's two terms and its sums, laid out so that a field is a vector.
data Rows {
  previous: [Int; lanes] = [0; lanes],
  current: [Int; lanes] = [0; lanes],
  scale: [Int; lanes] = [0; lanes],
  even_re: [F64; lanes] = [0.0; lanes],
  even_im: [F64; lanes] = [0.0; lanes],
  odd_re: [F64; lanes] = [0.0; lanes],
  odd_im: [F64; lanes] = [0.0; lanes],
}

type Lane = Int where 0 <= it < lanes

inline fn Rows.parts(self, lane: Lane) -> Parts {
  Parts {
    even: Complex { re: @even_re[lane], im: @even_im[lane] },
    odd: Complex { re: @odd_re[lane], im: @odd_im[lane] },
  }
}

// Adds each lane's current term, times the weight, to its sums.
inline fn Rows.add(edit self, weight: Parts) {
  for lane in 0..lanes {
    term = F64(@current[lane])
    @even_re[lane] = term.mul_add(weight.even.re, @even_re[lane])
    @even_im[lane] = term.mul_add(weight.even.im, @even_im[lane])
    @odd_re[lane] = term.mul_add(weight.odd.re, @odd_re[lane])
    @odd_im[lane] = term.mul_add(weight.odd.im, @odd_im[lane])
  }
}

// This is Terms.advance, in every lane.
inline fn Rows.advance(edit self, step: Step, heights: [Height; lanes]) {
  proved require every i in 0..lanes { fits(@previous[i]) and fits(@current[i]) }

  claim every i in 0..lanes { fits(@previous[i]) and fits(@current[i]) }

  limit = band_top >> step.shift
  var next = [0; lanes]
  for lane in 0..lanes {
    next[lane] = step.next_term(heights[lane], @previous[lane], @current[lane])
  }

  // Each pass takes 8 bits off every term that's outside the band, so three are enough.
  for pass in 0..3 {
    invariant every i in 0..lanes { fits(@current[i]) }
    invariant every i in 0..lanes { is_within(next[i], max(limit, 1 << (63 - 8 * pass))) }

    if are_within(next, limit) { break }
    @rescale(edit next, limit)
  }

  for lane in 0..lanes {
    @previous[lane] = @current[lane]
    @current[lane] = next[lane] <<% step.shift
  }
}

// Takes one step of the scale counter, in each lane whose next term has left the band.
inline fn Rows.rescale(edit self, edit next: [Int; lanes], limit: Int) {
  proved require is_limit(limit)

  claim every i in 0..lanes {
    if is_within((old next)[i], limit) {
      next[i] == (old next)[i] and @current[i] == (old @current)[i]
    } else {
      next[i] == (old next)[i] >> scale_bits and @current[i] == (old @current)[i] >> scale_bits
    }
  }

  for lane in 0..lanes {
    has_left = u64.wrap(next[lane] +% limit) >= u64.wrap(2 *% limit)
    next[lane] = if has_left { next[lane] >> scale_bits } else { next[lane] }
    @current[lane] = if has_left { @current[lane] >> scale_bits } else { @current[lane] }
    @scale[lane] = if has_left { @scale[lane] +% 1 } else { @scale[lane] }
    factor = if has_left { 1.0 / F64(1 << scale_bits) } else { 1.0 }
    @even_re[lane] *= factor
    @even_im[lane] *= factor
    @odd_re[lane] *= factor
    @odd_im[lane] *= factor
  }
}

// A term is in the band if adding `limit` puts it below twice that. It's a power of two, so one
// test of all the lanes' bits tells whether any has left.
inline fn are_within(terms: [Int; lanes], limit: Int) -> Bool {
  proved require is_limit(limit)

  claim result == every i in 0..lanes { is_within(terms[i], limit) }

  var bits: u64 = 0
  for lane in 0..lanes {
    invariant (bits < 2 * limit) == every i in 0..lane { is_within(terms[i], limit) }

    bits |= u64.wrap(terms[lane] +% limit)
  }

  bits < u64.wrap(2 *% limit)
}

spec fn is_limit(limit: Int) -> Bool { 1 << 44 <= limit <= 1 << 60 and limit & (limit - 1) == 0 }

spec fn is_within(term: Int, limit: Int) -> Bool { -limit <= term < limit }

// Applies the scale, and the factor of the latitude's sine that odd harmonics lack in the
// recurrence.
fn ScaledParts.unscaled(self, sine: Scaled) -> Parts {
  odd = @parts.odd * (F64(sine.mantissa) / F64(band_top))
  Parts {
    even: @parts.even.ldexp(@scale * scale_bits),
    odd: odd.ldexp((@scale + sine.scale) * scale_bits + scaled.band_bits),
  }
}

spec fn fits(mantissa: Int) -> Bool { -band_top <= mantissa < band_top }
