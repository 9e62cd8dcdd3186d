// Real numbers with an exponent of their own, which may be far outside the floats.

internal type Exponent = Int where it.abs() <= 1 << 20

// The real number fraction * 2^exponent.
internal data WideReal { fraction: F64 = 0.0, exponent: Exponent = 0 }

// Returns value * 2^exponent.
internal fn WideReal.new(value: F64, exponent: Int) -> WideReal {
  require exponent.abs() <= 1 << 19

  (fraction, bits) = value.frexp()
  WideReal { fraction, exponent: exponent + bits }
}

internal fn WideReal.plus(self, other: WideReal) -> WideReal {
  // A zero's exponent mustn't push the other number's digits out of the sum.
  if @fraction == 0.0 { return other }
  if other.fraction == 0.0 { return self }

  exponent = max(@exponent, other.exponent)
  WideReal { fraction: @in_units_of(exponent) + other.in_units_of(exponent), exponent }
}

// The factor has to be an ordinary size, since the exponent stays as it is.
internal fn WideReal.times(self, factor: F64) -> WideReal {
  WideReal { ..self, fraction: factor * @fraction }
}

internal fn WideReal.is_above(self, other: WideReal) -> Bool {
  @plus(WideReal { ..other, fraction: -other.fraction }).fraction > 0.0
}

// Returns the number divided by 2^exponent.
internal fn WideReal.in_units_of(self, exponent: Int) -> F64 {
  @fraction.ldexp(@exponent - exponent)
}
