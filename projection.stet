// Adds up what many parallels give to one order's coefficients. This is order_sums.stet in reverse:
// the lanes run the same recurrence, and each term is summed across them.

import ./complex { Complex }
import ./lane_terms { LaneTerms, lanes }
import ./latitude { Height, Parallel, Ratio }
import ./order_sums { ByParity }
import ./recurrence { Step }
import ./refusal { Degree, max_degree }
import ./scaled { Scaled, band_bits, band_top, scale_bits }
import ./waves { Waves }
import ./wide { Wide, WideReal }

// Coefficients are worked out 2^bits times too large.
internal data CoefficientLift { bits: Int where it.abs() <= 1_000 }

// Adds wave times harmonic to each coefficient in `column`, which runs from degree `order` up. The
// sum for a degree has the same bits however long the column is.
internal fn add_order(
  edit column: [Complex],
  order: Degree,
  parallels: [Parallel],
  waves: [Waves],
  lift: CoefficientLift,
) {
  require 0 < column.size <= max_degree + 1 - order, waves.size == parallels.size

  claim never panics

  steps = recurrence.steps_up_to(order + column.size - 1, order)
  var running = List.filled(steps.size, RunningByParity {})
  for first in 0..parallels.size by lanes {
    // Spare lanes stay at zero. So does a pole's above order 0, however large its waves are.
    var starts = LaneTerms {}, heights: [Height; lanes] = [0; lanes]
    var even = Factors {}, odd = Factors {}
    for lane, parallel in parallels[first..].first_items(lanes) {
      start = recurrence.starting_term(order, parallel)
      if start.is_zero() { continue }
      (starts.current[lane], starts.scale[lane]) = (start.mantissa, start.scale)
      heights[lane] = parallel.height

      // Mirrored rings meet here, so what's equal or opposite on them cancels exactly.
      Waves { north, south } = waves[first + lane]
      even.set(lane, north.plus(south), one, lift)

      // Odd harmonics lack a factor of the latitude's sine in the recurrence.
      odd.set(lane, north.plus(south.negated()), parallel.sine, lift)
    }

    add_lanes(edit running, steps, starts, heights, even, odd)
  }

  // Term k is part of three harmonics, as Step describes.
  sums = running.map(term => ByParity { even: term.even.total(), odd: term.odd.total() })
  for at, edit coefficient in column {
    k = at / 2
    coefficient += if at % 2 == 1 {
      sums[k].odd * steps[k].gain
    } else if k == 0 {
      sums[k].even * steps[k].below
    } else {
      sums[k].even * steps[k].below + sums[k - 1].even * steps[k - 1].above
    }
  }
}

// What each lane's terms are multiplied by, laid out so that a field is a vector.
data Factors {
  re: [F64; lanes] = [0.0; lanes],
  im: [F64; lanes] = [0.0; lanes],
  re_exponent: [Int; lanes] = [0; lanes],
  im_exponent: [Int; lanes] = [0; lanes],
}

const one: Ratio = Scaled.from_float(1.0)

// Sets a lane's factor to wave * ratio * 2^lift.bits.
fn Factors.set(edit self, lane: Int, wave: Wide, ratio: Ratio, lift: CoefficientLift) {
  require 0 <= lane < lanes

  // A factor of zero has to stay zero, so its exponent mustn't make the term infinite.
  if ratio.is_zero() { return }
  fraction = wave.fraction * (F64(ratio.mantissa) / F64(band_top))
  (@re[lane], @im[lane]) = (fraction.re, fraction.im)
  bits = ratio.scale * scale_bits + band_bits + lift.bits
  (@re_exponent[lane], @im_exponent[lane]) =
    (exponent_for(wave.re(), bits), exponent_for(wave.im(), bits))
}

// The recurrence's terms are below 2^30, so up to this exponent they can't overflow.
const safe_exponent = 900

// A part that's zero has to stay zero, so the other's exponent mustn't make its term infinite.
fn exponent_for(part: WideReal, bits: Int) -> Int {
  if part.fraction == 0.0 { min(part.exponent + bits, safe_exponent) } else { part.exponent + bits }
}

// Adding across a vector is slow, so a term's sum stays in this many pieces until every parallel is
// in. It's the same number for vectors of any width, and so the bits are too.
const half = lanes / 2

data Running { re: [F64; half] = [0.0; half], im: [F64; half] = [0.0; half] }
data RunningByParity { even: Running = Running {}, odd: Running = Running {} }

spec fn can_start(terms: LaneTerms) -> Bool {
  every i in 0..lanes { terms.fits(i) and terms.scale[i].abs() <= 16_000_000 }
}

simd fn add_lanes(
  edit sums: [RunningByParity],
  steps: [Step],
  starts: LaneTerms,
  heights: [Height; lanes],
  even: Factors,
  odd: Factors,
) {
  require sums.size == steps.size <= max_degree
  proved require can_start(starts)

  var terms = starts
  has_two_exponents = even.re_exponent != even.im_exponent or odd.re_exponent != odd.im_exponent
  for k, step in steps {
    invariant every i in 0..lanes { terms.fits(i) and terms.scale[i].abs() <= 16_000_000 + 3 * k }

    // The next step waits on this one, so it goes first and the sums fill the gaps.
    (current, scales) = (terms.current, terms.scale)
    terms.advance(step, heights)
    sums[k].even.add(even, current, scales, has_two_exponents)
    sums[k].odd.add(odd, current, scales, has_two_exponents)
  }
}

// Adds each lane's term times its factor. Their exponents are joined before either is a float, so a
// tiny term counts in full if its factor is large.
inline fn Running.add(
  edit self,
  factors: Factors,
  terms: [Int; lanes],
  scales: [Int; lanes],
  has_two_exponents: Bool,
) {
  for_re = floats(terms, scales, factors.re_exponent)
  for_im = if has_two_exponents { floats(terms, scales, factors.im_exponent) } else { for_re }
  var re = [0.0; lanes], im = [0.0; lanes]
  for lane in 0..lanes {
    re[lane] = for_re[lane] * factors.re[lane]
    im[lane] = for_im[lane] * factors.im[lane]
  }

  for i in 0..half {
    @re[i] += re[i] + re[i + half]
    @im[i] += im[i] + im[i + half]
  }
}

// Returns each lane's term * 256^scale * 2^exponent.
inline fn floats(
  terms: [Int; lanes],
  scales: [Int; lanes],
  exponents: [Int; lanes],
) -> [F64; lanes] {
  var values = [0.0; lanes]
  for lane in 0..lanes {
    values[lane] = F64(terms[lane]) * power_of_two(exponents[lane] +% scales[lane] *% scale_bits)
  }

  values
}

fn Running.total(self) -> Complex {
  var sum = Complex {}
  for i in 0..half { sum += Complex { re: @re[i], im: @im[i] } }
  sum
}

// Returns 2^n. Outside the normal floats, that's zero or infinity.
inline fn power_of_two(n: Int) -> F64 {
  F64.from_bits(u64.wrap(n.clamp(-1_023, 1_024) + 1_023) << 52)
}
