// Spherical harmonics of very high degree, without underflow: from a pattern to a map, and back.

pub module

import ./analysis
import ./coefficients
import ./complex
import ./evaluation
import ./grid
import ./harmonic_range { HarmonicRange }
import ./latitude
import ./map_rows
import ./model
import ./recurrence
import ./refusal { Degree }
import ./rings
import ./scaled

pub type Coefficients = coefficients.Coefficients
pub type Complex = complex.Complex
pub type Grid = grid.Grid
pub type Latitude = latitude.Latitude
pub type Refusal = refusal.Refusal
pub type Ring = rings.Ring
pub type Scaled = scaled.Scaled

pub const max_degree = refusal.max_degree

// Returns one harmonic's value at longitude zero. At any other, it's that times e^(i * order *
// longitude). The order runs from 0 to the degree.
pub fn harmonic(degree: Int, order: Int, at: Latitude) -> Scaled fails Refusal {
  claim terminates
  claim never panics
  claim succeeds == (0 <= order <= degree <= max_degree)
  claim if degree > 100_000 { fails :degree_too_high(_) }
  claim if fails reason { reason.suits(degree, order) }
  claim if succeeds and not at.is_south {
    result == model.northern_value(degree, order, at.parallel)
  }

  refusal.check_harmonic(degree, order)
  value = recurrence.northern_value(degree, order, at.parallel)
  if at.is_south and (degree - order) % 2 == 1 { value.negated() } else { value }
}

// Returns the pattern's values around each ring. With a(l, m) for a coefficient and Y(l, m) for its
// harmonic, the pattern is the sum of a(l, 0) Y(l, 0), and of 2 Re(a(l, m) Y(l, m)) for each m
// above 0.
//
// It spreads the orders, and then the rings, over the cores. Pass many rings at once, since they
// share most of the work.
pub fn evaluate(pattern: Coefficients, around: [Ring]) -> List<List<F64>> fails Refusal {
  claim terminates
  claim never panics

  // Each ring gets the values that it has alone, and a call is refused only if one of them would
  // be.
  claim succeeds == every ring in around { model.is_accepted(pattern, ring) }
  claim if succeeds { evaluation.are_values_of(result, pattern, around) }
  claim if fails reason { evaluation.is_reason(reason, around) }

  claim if succeeds {
    every i, ring in around { result[i].size == ring.points }
  }

  // No value is infinite or NaN.
  claim if succeeds {
    every values in result {
      every value in values { value.is_finite() }
    }
  }

  evaluation.evaluate(pattern, around)
}

// Returns the pattern of a map, which has a weight and a row of values for each ring. Coefficient
// a(l, m) is the sum, over every point, of weight * value * the conjugate of Y(l, m) there.
//
// It has the harmonics up to `degree`, from the lowest order to the highest, which is `degree` if
// it's none. The others read as zero, and take next to no memory.
//
// A refinement evaluates the pattern so far, analyses what that leaves of the map, and adds the
// result. Up to degree 2 * side, a few of them make up for most of the error in a HEALPix grid's
// sums. If one would begin with more than twice the size of the map, they're refused as diverging.
// A map's size is the square root of the sum of |weight| * value^2.
pub fn analyse(
  around: [Ring],
  weights: [F64],
  values: [List<F64>],
  degree: Int,
  lowest_order: Int = 0,
  highest_order: Int? = none,
  refinements: Int = 0,
) -> Coefficients fails Refusal {
  spec highest = highest_order else degree
  spec is_supported = 0 <= lowest_order <= highest <= degree <= 100_000
  spec is_valid = is_supported and refinements >= 0 and map_rows.is_map(around, weights, values)

  claim terminates
  claim never panics

  // Only an overflow or its refinements refuse a valid request, and any other reason is true of it.
  claim is_valid == (succeeds or fails :overflow or fails :refinements_diverge)
  claim if fails reason {
    if not (0 <= lowest_order <= degree <= 100_000) {
      reason.suits(degree, lowest_order)
    } else if not (0 <= highest <= degree) {
      reason.suits(degree, highest)
    } else if lowest_order > highest {
      reason is :orders_reversed(low, high) and low == lowest_order and high == highest
    } else if refinements < 0 {
      reason is :negative_refinements(count) and count == refinements
    } else {
      reason is :overflow
        or (reason is :refinements_diverge and refinements > 0)
        or map_rows.is_fault(reason, around, weights, values)
    }
  }

  // No coefficient is infinite or NaN, and those that weren't asked for are zero.
  claim if succeeds {
    every l: Degree {
      every m in 0..=l {
        result.get(l, m).is_finite()
          and ((l <= degree and lowest_order <= m <= highest) or result.get(l, m) == Complex {})
      }
    }
  }

  wanted = HarmonicRange.new(degree, lowest_order, highest_order else degree)
  analysis.analyse(around, weights, values, wanted, refinements)
}
