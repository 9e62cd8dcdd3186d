// Improves an analysis by analysing what its pattern leaves of the map, unless that runs away.

import parallel as threads
import ./coefficients { Coefficients }
import ./evaluation
import ./harmonic_range { HarmonicRange }
import ./lifts { columns_for }
import ./map_rows { Row, in_fixed_order }
import ./refusal { Refusal }
import ./wide_real { WideReal }

// A refinement may begin with up to this many times the size of the map.
const most_growth = 2.0

// Takes the pattern that was found for the rows, and refines it `count` times.
internal fn refined(
  take first: Coefficients,
  rows: [Row],
  wanted: HarmonicRange,
  count: Int,
) -> Coefficients fails Refusal {
  proved require every row in rows { row.ring.points > 0 }
  proved require wanted.is_filled_by(first.by_order), first.is_finite()

  claim never panics
  claim succeeds or fails :overflow or (fails :refinements_diverge and count > 0)
  claim if succeeds { wanted.is_filled_by(result.by_order) and result.is_finite() }

  squared_limit = squared_size(rows).times(most_growth * most_growth)
  var pattern = first
  for _ in 0..count {
    left = remainder(rows, pattern)
    var left_rows = List<Row>()
    for i, row in rows { left_rows.push(Row { ..row, values: left[i] }) }
    if squared_size(left_rows).is_above(squared_limit) { fail :refinements_diverge }
    pattern = pattern.plus(columns_for(in_fixed_order(left_rows), wanted))
  }

  pattern
}

// Returns the sum of |weight| * value^2 over the points, which may be far outside the floats. It's
// added up in the order of the rows, on any number of cores.
fn squared_size(rows: [Row]) -> WideReal {
  shares = threads.map(rows, row => {
    value_bits = row.value_bits()
    var squares = 0.0
    for value in row.values { squares += value.ldexp(-value_bits).powi(2) }
    (weight, weight_bits) = row.weight.abs().frexp()
    WideReal.new(weight * squares, weight_bits + 2 * value_bits)
  })

  var sum = WideReal {}
  for share in shares { sum = sum.plus(share) }
  sum
}

// Returns what's left of each row once a pattern is taken from it.
fn remainder(rows: [Row], pattern: Coefficients) -> List<List<F64>> fails Refusal {
  claim succeeds or fails :overflow
  claim if succeeds {
    result.size == rows.size and every i, row in rows { result[i].size == row.values.size }
  }

  var left = evaluation.evaluate(pattern, rows.map(row => row.ring))
  for i, edit values in left {
    for j, edit value in values { value = rows[i].values[j] - value }
  }

  if not left.all(values => values.all(value => value.is_finite())) { fail :overflow }
  left
}
