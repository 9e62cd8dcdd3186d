// A latitude is a hemisphere and a parallel. The recurrence only ever sees the parallel, which is
// why mirrored latitudes agree exactly.

import math { pi }
import ./refusal { Refusal }
import ./scaled { Scaled }

// The variable of the recurrence, (sin(latitude)^2 - 1/2) * 2^62. It runs from the bottom of its
// range at the equator to the top at a pole.
internal type Height = Int where -(1 << 61) <= it <= 1 << 61

// A sine or a cosine. The smallest is 9e-326, the sine of the smallest float of degrees.
internal type Ratio = Scaled where it.mantissa >= 0 and -150 <= it.scale <= 0

const radians_per_degree = Scaled.from_float(pi / 180.0)
const degrees_per_radian = Scaled.from_float(180.0 / pi)

fn ratio(x: F64) -> Ratio { Scaled.from_float(x) }

// A distance from the equator, in either hemisphere.
internal data Parallel { sine: Ratio, cosine: Ratio, height: Height }

pub type Latitude { internal readonly parallel: Parallel, internal readonly is_south: Bool }
  where not (is_south and parallel.sine.is_zero())

pub Latitude is Equal

// Takes -90 to 90, with north positive. Both ends are exactly the poles.
pub fn Latitude.from_degrees(degrees: F64) -> Latitude fails Refusal {
  claim succeeds == (-90.0 <= degrees <= 90.0)
  claim if succeeds { result.is_pole() == (degrees == 90.0 or degrees == -90.0) }
  claim if succeeds { result.is_south == (degrees < 0.0) }

  angle = degrees.abs()
  if not (angle <= 90.0) { fail :bad_latitude }

  Latitude { parallel: Parallel.from_degrees(angle, 90.0 - angle), is_south: degrees < 0.0 }
}

// Takes -pi/2 to pi/2, with north positive. No float is exactly pi/2, so this can't give a pole.
pub fn Latitude.from_radians(radians: F64) -> Latitude fails Refusal {
  claim succeeds == (-pi / 2.0 <= radians <= pi / 2.0)
  claim if succeeds { not result.is_pole() }
  claim if succeeds { result.is_south == (radians < 0.0) }

  angle = radians.abs()
  if not (angle <= pi / 2.0) { fail :bad_latitude }

  parallel = Parallel.new(ratio(angle.sin()), ratio(angle.cos()), false)
  Latitude { parallel, is_south: radians < 0.0 }
}

// Takes the angle from the north pole, 0 to 180. Both ends are exactly the poles, and 90 is exactly
// the equator.
pub fn Latitude.from_colatitude_degrees(degrees: F64) -> Latitude fails Refusal {
  claim succeeds == (0.0 <= degrees <= 180.0)
  claim succeeds or fails :bad_latitude
  claim if succeeds { result.is_pole() == (degrees == 0.0 or degrees == 180.0) }
  claim if succeeds { result.is_south == (degrees > 90.0) }

  if not (0.0 <= degrees <= 180.0) { fail :bad_latitude }

  is_south = degrees > 90.0
  to_pole = if is_south { 180.0 - degrees } else { degrees }
  Latitude { parallel: Parallel.from_degrees((90.0 - degrees).abs(), to_pole), is_south }
}

// Takes the angle from the north pole, 0 to pi. Zero is exactly that pole. No float is exactly pi/2
// or pi, so this can't give the equator or the south pole.
pub fn Latitude.from_colatitude_radians(radians: F64) -> Latitude fails Refusal {
  claim succeeds == (0.0 <= radians <= pi)
  claim succeeds or fails :bad_latitude
  claim if succeeds { result.is_pole() == (radians == 0.0) }
  claim if succeeds { result.is_south == (radians > pi / 2.0) }

  if not (0.0 <= radians <= pi) { fail :bad_latitude }

  // Subtracting from pi/2 would lose a small angle's digits. That float is just north of the
  // equator.
  parallel = Parallel.new(ratio(radians.cos().abs()), ratio(radians.sin()), radians == 0.0)
  Latitude { parallel, is_south: radians > pi / 2.0 }
}

// Takes the sine and the cosine of a latitude that's in the north or on the equator, and isn't the
// pole. Near the pole they have more digits than an angle would.
internal fn Latitude.northern(sine: F64, cosine: F64) -> Latitude {
  Latitude { parallel: Parallel.new(ratio(sine), ratio(cosine), false), is_south: false }
}

// Returns the latitude that's as far from the equator, on its other side.
pub fn Latitude.mirrored(self) -> Latitude {
  Latitude { parallel: @parallel, is_south: not @is_south and not @parallel.sine.is_zero() }
}

pub fn Latitude.is_pole(self) -> Bool { @parallel.cosine.is_zero() }

// Returns -90 to 90, with north positive. It may differ from the angle that was given by rounding.
pub fn Latitude.degrees(self) -> F64 {
  angle = degrees_of(@parallel.sine, @parallel.cosine)
  if @is_south { -angle } else { angle }
}

// Returns -pi/2 to pi/2, with north positive. It may differ from the angle that was given by
// rounding.
pub fn Latitude.radians(self) -> F64 {
  angle = @parallel.sine.to_float().atan2(@parallel.cosine.to_float())
  if @is_south { -angle } else { angle }
}

// Returns the angle from the north pole, 0 to 180. It may differ from the angle that was given by
// rounding.
pub fn Latitude.colatitude_degrees(self) -> F64 {
  // Subtracting the latitude from 90 would lose a small angle's digits.
  to_pole = degrees_of(@parallel.cosine, @parallel.sine)
  if @is_south { 180.0 - to_pole } else { to_pole }
}

// Returns the angle from the north pole, 0 to pi. It may differ from the angle that was given by
// rounding.
pub fn Latitude.colatitude_radians(self) -> F64 {
  sine = @parallel.sine.to_float()
  @parallel.cosine.to_float().atan2(if @is_south { -sine } else { sine })
}

// Returns the angle from 0 to 90 that has this sine and cosine.
fn degrees_of(sine: Ratio, cosine: Ratio) -> F64 {
  (y, x) = (sine.to_float(), cosine.to_float())

  // These undo the three cases of `Parallel.from_degrees`.
  if y < 1e-100 {
    sine.times(degrees_per_radian).to_float()
  } else if y > x {
    90.0 - x.atan2(y).to_degrees()
  } else {
    y.atan2(x).to_degrees()
  }
}

// Takes two angles that add up to 90. The smaller has to be exact, so that a small sine or cosine
// keeps all of its digits, and the larger may have been rounded.
fn Parallel.from_degrees(to_equator: F64, to_pole: F64) -> Parallel {
  claim result.cosine.is_zero() == (to_pole == 0.0)

  cosine = if to_equator > 45.0 { sine_of(to_pole) } else { ratio(to_equator.to_radians().cos()) }
  Parallel.new(sine_of(to_equator), cosine, to_pole == 0.0)
}

fn sine_of(degrees: F64) -> Ratio {
  // A tiny angle is its own sine, and could underflow if it were converted as a float.
  if degrees < 1e-100 {
    Scaled.from_float(degrees).times(radians_per_degree)
  } else {
    ratio(degrees.to_radians().sin())
  }
}

// The height comes from the smaller of the two, whose square has the smaller error.
fn Parallel.new(sine: Ratio, cosine: Ratio, is_pole: Bool) -> Parallel {
  // A cosine of zero would wipe out every starting term. The prover can't follow `sin` or `cos`, so
  // this is tested on each call.
  require cosine.is_zero() == is_pole

  height = if sine.to_float() < cosine.to_float() {
    -below_half(sine.times(sine))
  } else {
    below_half(cosine.times(cosine))
  }

  Parallel { sine, cosine, height }
}

// Returns (1/2 - square) * 2^62, for a square from 0 to about 1/2.
fn below_half(square: Scaled) -> Int {
  shift = -62 - square.scale * scaled.scale_bits
  if square.is_zero() or shift > 62 { return 1 << 61 }

  fixed = if shift <= 0 {
    square.mantissa << -shift
  } else {
    ((square.mantissa >> (shift - 1)) + 1) / 2
  }

  (1 << 61) - fixed
}
