// Numbers with an exponent of their own. A weight times a value may be far outside the floats, and
// still give a coefficient that's inside them.

import ./complex { Complex }
import ./scaled { scale_bits }

type Exponent = Int where it.abs() <= 1 << 20

// The real number fraction * 2^exponent.
internal data WideReal { fraction: F64 = 0.0, exponent: Exponent = 0 }

// Returns value * 2^exponent.
internal fn WideReal.new(value: F64, exponent: Int) -> WideReal {
  require exponent.abs() <= 1 << 19

  (fraction, bits) = value.frexp()
  WideReal { fraction, exponent: exponent + bits }
}

internal fn WideReal.plus(self, other: WideReal) -> WideReal {
  // A zero's exponent mustn't push the other number's digits out of the sum.
  if @fraction == 0.0 { return other }
  if other.fraction == 0.0 { return self }

  exponent = max(@exponent, other.exponent)
  WideReal { fraction: @in_units_of(exponent) + other.in_units_of(exponent), exponent }
}

// The factor has to be an ordinary size, since the exponent stays as it is.
internal fn WideReal.times(self, factor: F64) -> WideReal {
  WideReal { ..self, fraction: factor * @fraction }
}

internal fn WideReal.is_above(self, other: WideReal) -> Bool {
  @plus(WideReal { ..other, fraction: -other.fraction }).fraction > 0.0
}

fn WideReal.in_units_of(self, exponent: Int) -> F64 { @fraction.ldexp(@exponent - exponent) }

// A smaller fraction could lose digits when it's multiplied by a mantissa from the safe band.
const least_fraction = F64(1).ldexp(-1_022 + scale_bits)

fn keeps_digits(fraction: F64) -> Bool { fraction.abs() >= least_fraction }

// Returns the same number with a higher exponent, unless that would cost it digits.
fn WideReal.raised_to(self, exponent: Exponent) -> WideReal {
  fraction = @in_units_of(exponent)
  if @fraction == 0.0 or keeps_digits(fraction) { WideReal { fraction, exponent } } else { self }
}

// A complex number. Its parts have the same exponent unless they're too far apart, because
// projection.stet is faster then. The exponents are i32s, since the memory limit counts 24 bytes.
internal data Wide { fraction: Complex, re_exponent: ShortExponent, im_exponent: ShortExponent }

type ShortExponent = i32 where it.abs() <= 1 << 20

internal const zero = Wide { fraction: Complex {}, re_exponent: 0, im_exponent: 0 }

// Returns value * 2^exponent.
internal fn Wide.new(value: Complex, exponent: Int) -> Wide {
  require exponent.abs() <= 1 << 19

  shared = exponent + max(value.re.abs(), value.im.abs()).frexp().1
  Wide.with_one_exponent(value.ldexp(exponent - shared), shared)
    else Wide.from_parts(WideReal.new(value.re, exponent), WideReal.new(value.im, exponent), shared)
}

internal fn Wide.plus(self, other: Wide) -> Wide {
  if @is_zero() { return other }
  if other.is_zero() { return self }

  shared = max(max(@re_exponent, @im_exponent), max(other.re_exponent, other.im_exponent))
  Wide.with_one_exponent(@in_units_of(shared) + other.in_units_of(shared), shared)
    else Wide.from_parts(@re().plus(other.re()), @im().plus(other.im()), shared)
}

// This is the usual case. It returns none if either part is so small that it may have underflowed.
fn Wide.with_one_exponent(fraction: Complex, exponent: Exponent) -> Wide? {
  if not (keeps_digits(fraction.re) and keeps_digits(fraction.im)) { return none }
  Wide { fraction, re_exponent: i32(exponent), im_exponent: i32(exponent) }
}

// Gives the shared exponent to each part that can take it.
fn Wide.from_parts(re: WideReal, im: WideReal, shared: Exponent) -> Wide {
  if re.fraction == 0.0 and im.fraction == 0.0 { return zero }

  (real, imaginary) = (re.raised_to(shared), im.raised_to(shared))
  Wide {
    fraction: Complex { re: real.fraction, im: imaginary.fraction },
    re_exponent: i32(real.exponent),
    im_exponent: i32(imaginary.exponent),
  }
}

internal fn Wide.negated(self) -> Wide { Wide { ..self, fraction: -@fraction } }

internal fn Wide.re(self) -> WideReal {
  WideReal { fraction: @fraction.re, exponent: @re_exponent }
}

internal fn Wide.im(self) -> WideReal {
  WideReal { fraction: @fraction.im, exponent: @im_exponent }
}

fn Wide.is_zero(self) -> Bool { @fraction == Complex {} }

fn Wide.in_units_of(self, exponent: Int) -> Complex {
  Complex { re: @re().in_units_of(exponent), im: @im().in_units_of(exponent) }
}
