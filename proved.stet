// Laws about the public calls. This file is only here for its proofs, and users can't import it.

import math { pi }
import ./complex { sums_round_symmetrically }
import ./harmonics { Coefficients, Complex, Latitude, Refusal, Ring, analyse, evaluate, harmonic }
import ./map_rows { in_fixed_order, is_map, rows_of }
import ./model { has_parity, is_mirror_image }

pub fn mirrored_latitudes_agree(degree: Int, order: Int, at: Latitude) -> Bool {
  require 0 <= order <= degree <= 100_000

  claim succeeds and result

  here = harmonic(degree, order, at)
  there = harmonic(degree, order, at.mirrored())
  sign = if (degree + order) % 2 == 0 { 1 } else { -1 }
  there.mantissa == sign * here.mantissa and there.scale == here.scale
}

// A negated angle gives the mirrored latitude, so the law above holds for those too.
pub fn negated_degrees_are_mirrored(degrees: F64) -> Bool {
  require -90.0 <= degrees <= 90.0, degrees != 0.0

  claim succeeds and result

  Latitude.from_degrees(-degrees) == Latitude.from_degrees(degrees).mirrored()
}

pub fn negated_radians_are_mirrored(radians: F64) -> Bool {
  require -pi / 2.0 <= radians <= pi / 2.0, radians != 0.0

  claim succeeds and result

  Latitude.from_radians(-radians) == Latitude.from_radians(radians).mirrored()
}

// The harmonic whose degree equals its order is that order's starting term.
pub fn starting_term_survives(order: Int, at: Latitude) -> Bool {
  require 0 <= order <= 100_000, not at.is_pole()

  claim succeeds and result

  harmonic(order, order, at).mantissa != 0
}

// The same, for the angles that a caller gives, so that it doesn't rest on `is_pole`.
pub fn starting_term_survives_at_any_angle(order: Int, degrees: F64, radians: F64) -> Bool {
  require 0 <= order <= 100_000, -90.0 < degrees < 90.0, -pi / 2.0 <= radians <= pi / 2.0

  claim succeeds and result

  harmonic(order, order, Latitude.from_degrees(degrees)).mantissa != 0
    and harmonic(order, order, Latitude.from_radians(radians)).mantissa != 0
}

pub fn starting_term_survives_at_any_colatitude(order: Int, degrees: F64, radians: F64) -> Bool {
  require 0 <= order <= 100_000, 0.0 < degrees < 180.0, 0.0 < radians <= pi

  claim succeeds and result

  harmonic(order, order, Latitude.from_colatitude_degrees(degrees)).mantissa != 0
    and harmonic(order, order, Latitude.from_colatitude_radians(radians)).mantissa != 0
}

// Each operator on a coefficient is the one for complex numbers, a part at a time.
pub proof fn arithmetic_is_complex(a: Complex, b: Complex, x: F64) {
  claim identical(a + b, Complex { re: a.re + b.re, im: a.im + b.im })
  claim identical(a - b, Complex { re: a.re - b.re, im: a.im - b.im })
  claim identical(a * b, Complex { re: a.re * b.re - a.im * b.im, im: a.re * b.im + a.im * b.re })
  claim identical(-a, Complex { re: -a.re, im: -a.im })
  claim identical(a.conjugate(), Complex { re: a.re, im: -a.im })

  claim identical(a * x, Complex { re: a.re * x, im: a.im * x })
  claim identical(x * a, Complex { re: x * a.re, im: x * a.im })
  claim identical(a / x, Complex { re: a.re / x, im: a.im / x })
  claim identical(a + x, Complex { re: a.re + x, im: a.im })
  claim identical(x + a, Complex { re: x + a.re, im: a.im })
  claim identical(a - x, Complex { re: a.re - x, im: a.im })
  claim identical(x - a, Complex { re: x - a.re, im: -a.im })

  // Stet has its own rule for a number that's written out, which is the same whatever the number.
  claim identical(a + 2.5, Complex { re: a.re + 2.5, im: a.im })
  claim identical(2.5 + a, Complex { re: 2.5 + a.re, im: a.im })
  claim identical(a - 2.5, Complex { re: a.re - 2.5, im: a.im })
  claim identical(2.5 - a, Complex { re: 2.5 - a.re, im: -a.im })
}

// A ring has the same bits in any two calls, whatever else they ask for and in whatever order.
pub proof fn other_rings_change_no_bits(
  pattern: Coefficients,
  first: [Ring],
  second: [Ring],
  i: Size,
  j: Size,
) {
  require i < first.size, j < second.size, identical(first[i], second[j])

  claim if evaluate(pattern, first) returns these and evaluate(pattern, second) returns those {
    identical(these[i], those[j])
  }
}

// Rings that were accepted are never refused for being reordered, repeated or fewer.
pub fn reordered_rings_are_accepted(pattern: Coefficients, rings: [Ring], picks: [Size]) -> Bool {
  require picks.all(pick => pick < rings.size)

  claim succeeds and result

  _ = evaluate(pattern, rings) catch _ { return true }
  evaluate(pattern, picks.map(pick => rings[pick])).size == picks.size
}

// Mirrored rings are exactly equal if degree + order is even throughout the pattern, and exactly
// opposite if it's odd. They may be in one call or in two.
pub proof fn mirrored_rings_agree(
  pattern: Coefficients,
  is_odd: Bool,
  first: [Ring],
  second: [Ring],
  i: Size,
  j: Size,
) {
  require i < first.size, j < second.size, is_mirror_image(first[i], second[j])
  require has_parity(pattern, is_odd), not is_odd or sums_round_symmetrically()

  claim if evaluate(pattern, first) returns these and evaluate(pattern, second) returns those {
    those[j].size == these[i].size and every point, value in these[i] {
      those[j][point] == if is_odd { -value } else { value }
    }
  }

  model.mirrored_values_agree(pattern, first[i], second[j], is_odd)
}

// So the law above covers every pattern of one harmonic.
pub fn pattern_of_one_harmonic(degree: Int, order: Int, re: F64, im: F64) -> Coefficients {
  claim succeeds
    == (0 <= order <= degree <= 100_000
      and re.is_finite()
      and im.is_finite()
      and (order > 0 or im == 0.0))
  claim if succeeds { identical(result.get(degree, order), Complex { re, im }) }
  claim if succeeds { has_parity(result, (degree + order) % 2 == 1) }

  var pattern = Coefficients.new()
  pattern.set(degree, order, re, im)
  pattern
}

type Outcome = found(Coefficients) | refused(Refusal)

// The same rings in another order, with their weights and values, give coefficients with the same
// bits, or else both are refused for the same reason.
pub fn ring_order_changes_no_coefficient(
  rings: [Ring],
  weights: [F64],
  values: [List<F64>],
  other_rings: [Ring],
  other_weights: [F64],
  other_values: [List<F64>],
  degree: Int,
  lowest: Int,
  highest: Int?,
  refinements: Int,
) -> ProofOnly<Bool> {
  proved require is_map(rings, weights, values), is_map(other_rings, other_weights, other_values)
  proved require is_permutation(
    rows_of(rings, weights, values),
    rows_of(other_rings, other_weights, other_values),
  )

  claim result

  rows = rows_of(rings, weights, values)
  other_rows = rows_of(other_rings, other_weights, other_values)
  (sorted, other_sorted) = (in_fixed_order(rows), in_fixed_order(other_rows))
  proof map_rows.one_fixed_order(sorted, other_sorted)
  these = Outcome.found(
    analyse(rings, weights, values, degree, lowest, highest, refinements)
  ) catch reason {
    Outcome.refused(reason)
  }

  those = Outcome.found(
    analyse(other_rings, other_weights, other_values, degree, lowest, highest, refinements)
  ) catch reason {
    Outcome.refused(reason)
  }

  proof_only(identical(these, those))
}
