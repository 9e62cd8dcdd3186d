// Sums a map's coefficients with the high lift, and again with the low one if that overflows.

import ./analysis_batches { lifted_columns }
import ./complex { Complex }
import ./harmonic_range { HarmonicRange }
import ./map_rows { Row }
import ./projection { CoefficientLift }

// A lane drops a term below 2^-960, rather than work with floats that have too few digits. With
// this lift, no number of those could add up to the smallest float.
const high_lift = CoefficientLift { bits: 176 }

// That lift overflows from about 1e250. With this one, only a sum that's beyond the floats does.
const low_lift = CoefficientLift { bits: -64 }

// Returns a column of coefficients for each order up to the highest. Those below the lowest are
// empty.
internal fn columns_for(rows: [Row], wanted: HarmonicRange) -> List<List<Complex>> {
  proved require every row in rows { row.ring.points > 0 }

  claim never panics
  claim wanted.is_filled_by(result)

  var columns = lifted_columns(rows, wanted, high_lift)
  if columns.all(column => column.all(sum => sum.is_finite())) {
    for edit column in columns {
      for edit sum in column { sum = sum.ldexp(-high_lift.bits) }
    }

    return columns
  }

  // A map this large is summed again. Its small coefficients still come from the first sums.
  lower = lifted_columns(rows, wanted, low_lift)
  for order, edit column in columns {
    for at, edit sum in column {
      low = lower[order][at]
      sum = Complex { re: unlifted(sum.re, low.re), im: unlifted(sum.im, low.im) }
    }
  }

  columns
}

// Takes a sum with each lift. An overflow never goes away, so one that's finite is right.
fn unlifted(high: F64, low: F64) -> F64 {
  if high.is_finite() { high.ldexp(-high_lift.bits) } else { low.ldexp(-low_lift.bits) }
}
