// Turns a map back into coefficients. This file checks the request, and the work goes down through
// these:
// - refinement.stet repeats the analysis on what's left of the map.
// - lifts.stet chooses how far to lift the sums, so that they neither underflow nor overflow.
// - analysis_batches.stet takes the parallels a batch at a time, and spreads it over the cores.
// - waves.stet turns a parallel's rings into a wave of each order.
// - projection.stet adds one order's waves to its coefficients.
//
// Each coefficient is a sum over all the rings, so the order of its terms decides its bits. That
// order comes only from what the rings hold, and never from how they're listed, the degree and
// orders that are asked for, or the number of cores.

import ./coefficients { Coefficients }
import ./harmonic_range { HarmonicRange }
import ./lifts { columns_for }
import ./map_rows { check_map, in_fixed_order, is_fault, is_map, rows_of }
import ./refinement
import ./refusal { Refusal }
import ./rings { Ring }

internal fn analyse(
  rings: [Ring],
  weights: [F64],
  values: [List<F64>],
  wanted: HarmonicRange,
  refinements: Int,
) -> Coefficients fails Refusal {
  claim terminates
  claim never panics
  claim (refinements >= 0 and is_map(rings, weights, values))
    == (succeeds or fails :overflow or fails :refinements_diverge)
  claim if succeeds { wanted.is_filled_by(result.by_order) and result.is_finite() }
  claim if fails reason {
    if refinements < 0 {
      reason is :negative_refinements(count) and count == refinements
    } else {
      reason is :overflow
        or (reason is :refinements_diverge and refinements > 0)
        or is_fault(reason, rings, weights, values)
    }
  }

  if refinements < 0 { fail :negative_refinements(refinements) }
  check_map(rings, weights, values)

  // Nothing after this sees the order that the rings came in.
  rows = in_fixed_order(rows_of(rings, weights, values))
  pattern = Coefficients.from_columns(columns_for(rows, wanted))
  if refinements == 0 { pattern } else { refinement.refined(pattern, rows, wanted, refinements) }
}
