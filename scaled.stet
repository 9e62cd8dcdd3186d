// Numbers that are too small for a float: an integer mantissa, and a counter of how many times it
// has been scaled.

// One step of the scale counter moves the mantissa by this many bits.
internal const scale_bits = 8

// The safe band. A mantissa is rescaled only if its magnitude leaves band_bottom..band_top. At the
// bottom it still has more bits than an F64.
internal const band_bits = 62
internal const band_top = 1 << band_bits
internal const band_bottom = band_top >> scale_bits

// The number mantissa * 256^scale. Each number has only one form, so `==` compares values.
pub type Scaled { pub readonly mantissa: Int, pub readonly scale: Int }
  where -band_top < mantissa < band_top,
    if mantissa == 0 { scale == 0 } else { mantissa.abs() >= band_bottom }

// True if a scale counter is far from overflowing.
spec fn has_room(scale: Int) -> Bool { scale.abs() <= 1 << 60 }

internal const zero = Scaled { mantissa: 0, scale: 0 }

// Returns exactly mantissa * 256^scale, for a mantissa that may be below the band.
internal fn Scaled.from_parts(mantissa: Int, scale: Int) -> Scaled {
  require -band_top < mantissa < band_top
  proved require has_room(scale)

  claim never panics
  claim (result.mantissa == 0) == (mantissa == 0)
  claim result.scale.abs() <= scale.abs() + 7

  if mantissa == 0 { return zero }
  steps = (band_bits - mantissa.abs().bit_width()) / scale_bits
  Scaled { mantissa: mantissa * (1 << (steps * scale_bits)), scale: scale - steps }
}

// Returns exactly x * 256^scale.
internal fn Scaled.from_float(x: F64, scale: Int = 0) -> Scaled {
  require x.is_finite()
  proved require scale.abs() <= 1 << 40

  claim never panics
  claim result.scale.abs() <= scale.abs() + 150

  // The magnitude is digits * 2^exponent. A subnormal float has no hidden bit.
  field = Int((x.bits() >> 52) & 0x7ff)
  digits = Int(x.bits() & ((1 << 52) - 1)) + if field == 0 { 0 } else { 1 << 52 }
  exponent = max(field, 1) - 1_075
  magnitude = digits << (exponent & (scale_bits - 1))
  Scaled.from_parts(
    if x < 0.0 { -magnitude } else { magnitude },
    scale + exponent.floor_div(scale_bits),
  )
}

pub fn Scaled.is_zero(self) -> Bool { @mantissa == 0 }

pub fn Scaled.negated(self) -> Scaled { Scaled { mantissa: -@mantissa, scale: @scale } }

// Rounds toward zero, so that negating a factor negates the product exactly.
internal fn Scaled.times(self, other: Scaled) -> Scaled {
  proved require has_room(@scale) and has_room(other.scale)

  claim never panics
  claim (result.mantissa == 0) == (@mantissa == 0 or other.mantissa == 0)
  claim result.scale.abs() <= @scale.abs() + other.scale.abs() + 8

  if @is_zero() or other.is_zero() { return zero }

  // The product has 109 to 124 bits, of which at least 48 have to go.
  upper = (i128(@mantissa.abs()) * other.mantissa.abs()) >> 48
  extra_steps = Int(upper >= band_top) + Int(upper >= i128(band_top) << scale_bits)
  magnitude = Int(upper >> (extra_steps * scale_bits))
  Scaled {
    mantissa: if (@mantissa < 0) == (other.mantissa < 0) { magnitude } else { -magnitude },
    scale: @scale + other.scale + 48 / scale_bits + extra_steps,
  }
}

// Returns self * base^exponent, by repeated squaring.
internal fn Scaled.times_power(self, base: Scaled, exponent: Size) -> Scaled {
  spec is_exactly_zero = @mantissa == 0 or (base.mantissa == 0 and exponent > 0)

  proved require @scale.abs() + exponent * (base.scale.abs() + 8) <= 1 << 60

  claim (result.mantissa == 0) == is_exactly_zero

  var product = self, square = base, left = exponent
  while left > 0 {
    invariant square.is_zero() == base.is_zero()
    invariant (product.is_zero() or (base.is_zero() and left > 0)) == is_exactly_zero
    invariant product.scale.abs() + left * (square.scale.abs() + 8)
      <= @scale.abs() + exponent * (base.scale.abs() + 8)

    if left % 2 == 1 { product = product.times(square) }
    square = square.times(square)
    left /= 2
  }

  product
}

// Returns the nearest float, which is zero for a number below about 2.5e-324. A tie goes to the
// even float.
pub fn Scaled.to_float(self) -> F64 {
  // A float has at most 53 bits, and none below 2^-1074.
  exponent = @scale * scale_bits
  dropped = max(@mantissa.abs().bit_width() - 53, -1_074 - exponent)
  if @is_zero() or dropped > band_bits { return F64(0).copysign(F64(@mantissa)) }

  // This is the only rounding, since a float holds what's left exactly.
  digits = @mantissa.mul_div(1, 1 << dropped, :half_even) else panic("a smaller number fits too")
  F64(digits).ldexp(exponent + dropped).copysign(F64(@mantissa))
}

// Returns the base-10 logarithm of the magnitude, which is minus infinity for zero.
pub fn Scaled.log10(self) -> F64 {
  (fraction, exponent) = F64(@mantissa.abs()).frexp()
  fraction.log10() + F64(exponent + @scale * scale_bits) * F64(2).log10()
}

// Prints seven digits, as in "-1.234567e-52341".
pub Scaled is Shown {
  fn text(self) -> Text {
    if @is_zero() { return "0" }

    sign = if @mantissa < 0 { "-" } else { "" }
    log = @log10()
    exponent = log.floor().to_int() else panic("a nonzero number has a finite logarithm")
    digits = F64(10).pow(log - log.floor()).to_fixed(6)
    if digits == "10.000000" { return "{sign}1.000000e{exponent + 1}" }
    "{sign}{digits}e{exponent}"
  }
}
