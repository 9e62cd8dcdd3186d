// Adds up what many parallels give to one order's coefficients. This is order_sums.stet in reverse:
// the lanes run the same recurrence, and each term is summed across them.

import ./complex { Complex }
import ./latitude { Height, Parallel }
import ./order_sums { Parts, Rows, lanes }
import ./recurrence { Step }
import ./refusal { Degree, max_degree }
import ./scaled { scale_bits }
import ./wide { Wide }

// One order's sum of weight * value * e^(-i * order * longitude), over a parallel's points in each
// hemisphere.
internal data Waves { north: Wide = wide.zero, south: Wide = wide.zero }

// Coefficients are worked out 2^lift_bits times too large.
internal type LiftBits = Int where it.abs() <= 1_000

// Adds wave times harmonic to each coefficient in `column`, which runs from degree `order` up. The
// sum for a degree has the same bits however long the column is.
internal fn add_order(
  edit column: [Complex],
  order: Degree,
  parallels: [Parallel],
  waves: [Waves],
  lift_bits: LiftBits,
) {
  require 0 < column.size <= max_degree + 1 - order, waves.size == parallels.size

  steps = recurrence.steps_up_to(order + column.size - 1, order)
  var sums = List.filled(steps.size, Parts { even: Complex {}, odd: Complex {} })
  for first in 0..parallels.size by lanes {
    // Spare lanes stay at zero. So does a pole's above order 0, however large its waves are.
    var rows = Rows {}, heights: [Height; lanes] = [0; lanes], even = Factors {}, odd = Factors {}
    for lane, parallel in parallels[first..].first_items(lanes) {
      start = recurrence.starting_term(order, parallel)
      if start.is_zero() { continue }
      (rows.current[lane], rows.scale[lane]) = (start.mantissa, start.scale)
      heights[lane] = parallel.height

      // Mirrored rings meet here, so what's equal or opposite on them cancels exactly.
      Waves { north, south } = waves[first + lane]
      even.set(lane, north.plus(south), lift_bits)

      // Odd harmonics lack a factor of the latitude's sine in the recurrence.
      odd.set(lane, north.plus(south.negated()).times(parallel.sine), lift_bits)
    }

    add_lanes(edit sums, steps, rows, heights, even, odd)
  }

  // Term k is part of three harmonics, as Step describes.
  for at, edit coefficient in column {
    k = at / 2
    coefficient += if at % 2 == 1 {
      sums[k].odd * steps[k].gain
    } else if k == 0 {
      sums[k].even * steps[k].below
    } else {
      sums[k].even * steps[k].below + sums[k - 1].even * steps[k - 1].above
    }
  }
}

// What each lane's terms are multiplied by, laid out so that a field is a vector.
data Factors {
  re: [F64; lanes] = [0.0; lanes],
  im: [F64; lanes] = [0.0; lanes],
  exponent: [Int; lanes] = [0; lanes],
}

fn Factors.set(edit self, lane: Int, wave: Wide, lift_bits: LiftBits) {
  require 0 <= lane < lanes

  (@re[lane], @im[lane]) = (wave.fraction.re, wave.fraction.im)
  @exponent[lane] = wave.exponent + lift_bits
}

simd fn add_lanes(
  edit sums: [Parts],
  steps: [Step],
  start: Rows,
  heights: [Height; lanes],
  even: Factors,
  odd: Factors,
) {
  require sums.size == steps.size

  // Only the terms of the rows are used, and not their sums.
  var rows = start
  for k, step in steps {
    sums[k].even += even.sum_with(rows)
    sums[k].odd += odd.sum_with(rows)
    rows.advance(step, heights)
  }
}

// Returns the sum over the lanes of term times factor. Their exponents are joined before either is
// a float, so a tiny term counts in full if its factor is large.
inline fn Factors.sum_with(self, rows: Rows) -> Complex {
  var re = [0.0; lanes], im = [0.0; lanes]
  for lane in 0..lanes {
    unit = power_of_two(@exponent[lane] +% rows.scale[lane] *% scale_bits)
    term = F64(rows.current[lane]) * unit
    re[lane] = term * @re[lane]
    im[lane] = term * @im[lane]
  }

  Complex { re: total(re), im: total(im) }
}

// Returns 2^n. Outside the normal floats, that's zero or infinity.
inline fn power_of_two(n: Int) -> F64 {
  F64.from_bits(u64.wrap(n.clamp(-1_023, 1_024) + 1_023) << 52)
}

// Adds halves, which vectors of any width can do in the same order.
inline fn total(row: [F64; lanes]) -> F64 {
  var eight = [0.0; 8], four = [0.0; 4]
  for i in 0..8 { eight[i] = row[i] + row[i + 8] }
  for i in 0..4 { four[i] = eight[i] + eight[i + 4] }
  (four[0] + four[2]) + (four[1] + four[3])
}
