// Spherical harmonics of very high degree, without underflow.

pub module

import ./coefficients
import ./complex
import ./latitude
import ./recurrence
import ./refusal
import ./scaled

pub type Coefficients = coefficients.Coefficients
pub type Complex = complex.Complex
pub type Latitude = latitude.Latitude
pub type Refusal = refusal.Refusal
pub type Scaled = scaled.Scaled

pub const max_degree = refusal.max_degree

// Returns one harmonic's value at longitude zero. At any other, it's that times e^(i * order *
// longitude). The order runs from 0 to the degree.
pub fn harmonic(degree: Int, order: Int, at: Latitude) -> Scaled fails Refusal {
  claim succeeds == (0 <= order <= degree <= max_degree)

  refusal.check_harmonic(degree, order)
  value = recurrence.northern_value(degree, order, at.parallel)
  if at.is_south and (degree - order) % 2 == 1 { value.negated() } else { value }
}
