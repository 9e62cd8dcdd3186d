// What the package accepts, and its reasons for refusing the rest.

// Rounding errors grow with the degree, and have been measured up to this one.
pub const max_degree = 100_000

// The side of the largest HEALPix grid.
internal const max_side = 65_536

pub type Refusal =
  | degree_too_high(Int)
  | no_such_harmonic(Int, Int)
  | bad_latitude
  | coefficient_not_finite(Int, Int)
  | coefficient_not_real(Int)
  | longitude_not_finite(Int)
  | overflow
  | bad_side(Int)
  | orders_reversed(Int, Int)
  | negative_refinements(Int)
  | wrong_weight_count(Int, Int)
  | wrong_row_count(Int, Int)
  | wrong_row_length(Int)
  | value_not_finite(Int)
  | weight_not_finite(Int)
  | refinements_diverge

pub Refusal is Shown {
  fn text(self) -> Text {
    match self {
      :degree_too_high(degree) => "degree {degree} is above the highest supported, {max_degree}"
      :no_such_harmonic(degree, order) =>
        "degree {degree} and order {order} don't satisfy 0 <= order <= degree"
      :bad_latitude => "a latitude has to lie between the poles"
      :coefficient_not_finite(degree, order) =>
        "the coefficient of degree {degree} and order {order} isn't finite"
      :coefficient_not_real(degree) => "the coefficient of degree {degree} and order 0 isn't real"
      :longitude_not_finite(index) => "the first longitude of ring {index} isn't finite"
      :overflow => "the coefficients are so large that a sum overflowed"
      :bad_side(side) => "a HEALPix side has to be from 1 to {max_side}, and not {side}"
      :orders_reversed(lowest, highest) =>
        "the lowest order, {lowest}, is above the highest, {highest}"
      :negative_refinements(count) => "the number of refinements, {count}, is negative"
      :wrong_weight_count(weights, rings) =>
        "the number of weights, {weights}, isn't the number of rings, {rings}"
      :wrong_row_count(rows, rings) =>
        "the number of rows of values, {rows}, isn't the number of rings, {rings}"
      :wrong_row_length(index) => "ring {index} doesn't have one value for each of its points"
      :value_not_finite(index) => "a value on ring {index} isn't finite"
      :weight_not_finite(index) => "the weight of ring {index} isn't finite"
      :refinements_diverge =>
        "the refinements diverge, since what's left of the map is more than twice its size"
    }
  }
}

// The ranges of a degree, and of an order.
internal type Degree = Int where 0 <= it <= max_degree

// True if a call with this degree and order may be refused for this reason. A pair that isn't
// supported has just one reason, whatever the call, and one that is supported is never blamed.
internal spec fn Refusal.suits(self, degree: Int, order: Int) -> Bool {
  if degree > 100_000 { return self is :degree_too_high(l) and l == degree }
  if order < 0 or order > degree {
    return self is :no_such_harmonic(l, m) and l == degree and m == order
  }

  self is not :degree_too_high(_) | :no_such_harmonic(_, _)
}

internal fn check_harmonic(degree: Int, order: Int) fails Refusal {
  claim succeeds == (0 <= order <= degree <= max_degree)

  if degree > max_degree { fail :degree_too_high(degree) }
  if not (0 <= order <= degree) { fail :no_such_harmonic(degree, order) }
}
