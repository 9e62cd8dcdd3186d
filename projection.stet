// Adds up what many parallels give to one order's coefficients. This is order_sums.stet in reverse:
// the lanes run the same recurrence, and each term is summed across them.

import ./complex { Complex }
import ./lane_terms { LaneTerms, lanes }
import ./latitude { Height, Parallel, Ratio }
import ./order_sums { ByParity }
import ./recurrence { Step }
import ./refusal { Degree, max_degree }
import ./scaled { Scaled }
import ./waves { Waves }
import ./wide { WideLanes }

// Coefficients are worked out 2^bits times too large.
internal data CoefficientLift { bits: Int where it.abs() <= 1_000 }

const one: Ratio = Scaled.from_float(1.0)

// Adds wave times harmonic to each coefficient in `column`, which runs from degree `order` up. The
// sum for a degree has the same bits however long the column is.
internal fn add_order(
  edit column: [Complex],
  order: Degree,
  parallels: [Parallel],
  waves: [Waves],
  lift: CoefficientLift,
) {
  require 0 < column.size <= max_degree + 1 - order, waves.size == parallels.size

  claim never panics

  steps = recurrence.steps_up_to(order + column.size - 1, order)
  var running = List.filled(steps.size, RunningByParity {})
  for first in 0..parallels.size by lanes {
    // Spare lanes stay at zero. So does a pole's above order 0, however large its waves are.
    var starts = LaneTerms {}, heights: [Height; lanes] = [0; lanes]
    var even = WideLanes.new(), odd = WideLanes.new()
    for lane, parallel in parallels[first..].first_items(lanes) {
      start = recurrence.starting_term(order, parallel)
      if start.is_zero() { continue }
      (starts.current[lane], starts.scale[lane]) = (start.mantissa, start.scale)
      heights[lane] = parallel.height

      // Mirrored rings meet here, so what's equal or opposite on them cancels exactly.
      Waves { north, south } = waves[first + lane]
      even.set(lane, north.plus(south), one, lift.bits)

      // Odd harmonics lack a factor of the latitude's sine in the recurrence.
      odd.set(lane, north.plus(south.negated()), parallel.sine, lift.bits)
    }

    add_lanes(edit running, steps, starts, heights, even, odd)
  }

  // Term k is part of three harmonics, as Step describes.
  sums = running.map(term => ByParity { even: term.even.total(), odd: term.odd.total() })
  for at, edit coefficient in column {
    k = at / 2
    coefficient += if at % 2 == 1 {
      sums[k].odd * steps[k].gain
    } else if k == 0 {
      sums[k].even * steps[k].below
    } else {
      sums[k].even * steps[k].below + sums[k - 1].even * steps[k - 1].above
    }
  }
}

// Adding across a vector is slow, so a term's sum stays in this many pieces until every parallel is
// in. It's the same number for vectors of any width, and so the bits are too.
const half = lanes / 2

data Running { re: [F64; half] = [0.0; half], im: [F64; half] = [0.0; half] }
data RunningByParity { even: Running = Running {}, odd: Running = Running {} }

spec fn can_start(terms: LaneTerms) -> Bool {
  every i in 0..lanes { terms.fits(i) and terms.scale[i].abs() <= 16_000_000 }
}

simd fn add_lanes(
  edit sums: [RunningByParity],
  steps: [Step],
  starts: LaneTerms,
  heights: [Height; lanes],
  even: WideLanes,
  odd: WideLanes,
) {
  require sums.size == steps.size <= max_degree
  proved require can_start(starts)

  var terms = starts
  for k, step in steps {
    invariant every i in 0..lanes { terms.fits(i) and terms.scale[i].abs() <= 16_000_000 + 3 * k }

    // The next step waits on this one, so it goes first and the sums fill the gaps.
    (current, scales) = (terms.current, terms.scale)
    terms.advance(step, heights)
    sums[k].even.add(even, current, scales)
    sums[k].odd.add(odd, current, scales)
  }
}

// Adds each lane's term times its factor.
inline fn Running.add(edit self, factors: WideLanes, terms: [Int; lanes], scales: [Int; lanes]) {
  (re, im) = factors.times_terms(terms, scales)
  for i in 0..half {
    @re[i] += re[i] + re[i + half]
    @im[i] += im[i] + im[i + half]
  }
}

fn Running.total(self) -> Complex {
  var sum = Complex {}
  for i in 0..half { sum += Complex { re: @re[i], im: @im[i] } }
  sum
}
