// Numbers with an exponent of their own. A weight times a value may be far outside the floats, and
// still give a coefficient that's inside them.

import ./complex { Complex }

// The real number fraction * 2^exponent.
internal data WideReal { fraction: F64 = 0.0, exponent: Int where it.abs() <= 1 << 20 = 0 }

// Returns value * 2^exponent.
internal fn WideReal.new(value: F64, exponent: Int) -> WideReal {
  require exponent.abs() <= 1 << 19

  (fraction, bits) = value.frexp()
  WideReal { fraction, exponent: exponent + bits }
}

internal fn WideReal.plus(self, other: WideReal) -> WideReal {
  // A zero's exponent mustn't push the other number's digits out of the sum.
  if @fraction == 0.0 { return other }
  if other.fraction == 0.0 { return self }

  exponent = max(@exponent, other.exponent)
  WideReal { fraction: @in_units_of(exponent) + other.in_units_of(exponent), exponent }
}

internal fn WideReal.is_above(self, other: WideReal) -> Bool {
  @plus(WideReal { ..other, fraction: -other.fraction }).fraction > 0.0
}

fn WideReal.in_units_of(self, exponent: Int) -> F64 { @fraction.ldexp(@exponent - exponent) }

// The number fraction * 2^exponent. A fraction is near 1, unless it's a sum of many or they nearly
// cancel.
internal data Wide { fraction: Complex, exponent: Int where it.abs() <= 1 << 20 }

// Its exponent is below any other, so it never pushes a number's digits out of a sum.
internal const zero = Wide { fraction: Complex {}, exponent: -(1 << 20) }

// Returns value * 2^exponent.
internal fn Wide.new(value: Complex, exponent: Int) -> Wide {
  require exponent.abs() <= 1 << 19

  if value == Complex {} { return zero }
  (_, bits) = max(value.re.abs(), value.im.abs()).frexp()
  Wide { fraction: value.ldexp(-bits), exponent: exponent + bits }
}

internal fn Wide.negated(self) -> Wide { Wide { fraction: -@fraction, exponent: @exponent } }

internal fn Wide.plus(self, other: Wide) -> Wide {
  exponent = max(@exponent, other.exponent)
  fraction = @fraction.ldexp(@exponent - exponent) + other.fraction.ldexp(other.exponent - exponent)
  if fraction == Complex {} { zero } else { Wide { fraction, exponent } }
}
