// What it means for floats to be exactly equal or opposite, and why arithmetic keeps them so.

part of complex

// True if `b` equals `a`, or with `is_opposite`, minus `a`. Zeros may differ in sign, and a NaN
// agrees with any other.
internal spec fn agree(a: F64, b: F64, is_opposite: Bool) -> Bool {
  b == (if is_opposite { -a } else { a }) or (a.is_nan() and b.is_nan())
}

internal spec fn Complex.agrees_with(self, other: Complex, is_opposite: Bool) -> Bool {
  agree(@re, other.re, is_opposite) and agree(@im, other.im, is_opposite)
}

// True if a number is its own opposite, so each of its parts is a zero or a NaN.
internal spec fn Complex.vanishes(self) -> Bool { @agrees_with(self, true) }

internal spec fn all_agree(a: [Complex], b: [Complex], is_opposite: Bool) -> Bool {
  a.size == b.size and every i in 0..a.size { a[i].agrees_with(b[i], is_opposite) }
}

// Negating both sides of a sum negates it exactly. IEEE 754 rounds to nearest, with ties to even,
// so this is always true. But the prover doesn't know it, so proofs about opposite values suppose
// it.
internal spec fn sums_round_symmetrically() -> Bool {
  opaque

  every a: F64 {
    every b: F64 { agree(a + b, -a + -b, true) }
  }
}

internal spec fn sums_keep(is_opposite: Bool) -> Bool {
  not is_opposite or sums_round_symmetrically()
}

proof fn floats_add(a: F64, b: F64, c: F64, d: F64, is_opposite: Bool) {
  require sums_keep(is_opposite), agree(a, b, is_opposite), agree(c, d, is_opposite)

  claim agree(a + c, b + d, is_opposite)

  // This is the only step that needs the supposition.
  prove if is_opposite { agree(a + c, -a + -c, true) }
}

proof fn floats_subtract(a: F64, b: F64, c: F64, d: F64, is_opposite: Bool) {
  require sums_keep(is_opposite), agree(a, b, is_opposite), agree(c, d, is_opposite)

  claim agree(a - c, b - d, is_opposite)

  floats_add(a, b, -c, -d, is_opposite)
  prove identical(a - c, a + -c) and identical(b - d, b + -d)
}

proof fn floats_multiply(a: F64, b: F64, factor: F64, is_opposite: Bool) {
  require agree(a, b, is_opposite)

  claim agree(a * factor, b * factor, is_opposite)
}

internal proof fn sums_agree(a: Complex, b: Complex, c: Complex, d: Complex, is_opposite: Bool) {
  require sums_keep(is_opposite), a.agrees_with(b, is_opposite), c.agrees_with(d, is_opposite)

  claim (a + c).agrees_with(b + d, is_opposite)
  claim (a - c).agrees_with(b - d, is_opposite)

  floats_add(a.re, b.re, c.re, d.re, is_opposite)
  floats_subtract(a.re, b.re, c.re, d.re, is_opposite)

  // The imaginary parts go the same way.
  floats_add(a.im, b.im, c.im, d.im, is_opposite)
  floats_subtract(a.im, b.im, c.im, d.im, is_opposite)  // So do their differences.
}

internal proof fn multiples_agree(a: Complex, b: Complex, factor: F64, is_opposite: Bool) {
  require a.agrees_with(b, is_opposite)

  claim (a * factor).agrees_with(b * factor, is_opposite)

  // The real and imaginary parts are multiplied separately.
  floats_multiply(a.re, b.re, factor, is_opposite)

  // The imaginary parts go the same way.
  floats_multiply(a.im, b.im, factor, is_opposite)
}

internal proof fn products_agree(a: Complex, b: Complex, factor: Complex, is_opposite: Bool) {
  require sums_keep(is_opposite), a.agrees_with(b, is_opposite)

  claim (a * factor).agrees_with(b * factor, is_opposite)

  // These are the four products that make up a complex one.
  multiples_agree(a, b, factor.re, is_opposite)
  multiples_agree(a, b, factor.im, is_opposite)
  floats_subtract(
    a.re * factor.re,
    b.re * factor.re,
    a.im * factor.im,
    b.im * factor.im,
    is_opposite,
  )
  floats_add(a.re * factor.im, b.re * factor.im, a.im * factor.re, b.im * factor.re, is_opposite)
}

internal proof fn conjugates_agree(a: Complex, b: Complex, is_opposite: Bool) {
  require a.agrees_with(b, is_opposite)

  claim a.conjugate().agrees_with(b.conjugate(), is_opposite)
}
