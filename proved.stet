// Laws about the public calls. This file is only here for its proofs, and users can't import it.

import ./harmonics { Latitude, harmonic }

pub fn mirrored_latitudes_agree(degree: Int, order: Int, at: Latitude) -> Bool {
  require 0 <= order <= degree <= 100_000

  claim succeeds and result

  here = harmonic(degree, order, at)
  there = harmonic(degree, order, at.mirrored())
  sign = if (degree + order) % 2 == 0 { 1 } else { -1 }
  there.mantissa == sign * here.mantissa and there.scale == here.scale
}

// The harmonic whose degree equals its order is that order's starting term.
pub fn starting_term_survives(order: Int, at: Latitude) -> Bool {
  require 0 <= order <= 100_000, not at.is_pole()

  claim succeeds and result

  harmonic(order, order, at).mantissa != 0
}
