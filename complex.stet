part proofs/complex

pub data Complex { re: F64 = 0.0, im: F64 = 0.0 }

// Unless the real part is named, a number that's written out is added to both parts.
pub Complex is vector (re as real)

pub fn Complex.times(self, other: Complex) -> Complex {
  Complex { re: @re * other.re - @im * other.im, im: @re * other.im + @im * other.re }
}

pub fn Complex.is_finite(self) -> Bool { @re.is_finite() and @im.is_finite() }

// Returns this number times 2^n.
internal fn Complex.ldexp(self, n: Int) -> Complex {
  claim if @vanishes() { result.vanishes() }

  Complex { re: ldexp(@re, n), im: ldexp(@im, n) }
}

// F64.ldexp leaves a zero or a NaN as it is too, but the prover can't see that.
fn ldexp(x: F64, n: Int) -> F64 {
  if x == 0.0 or x.is_nan() { x } else { x.ldexp(n) }
}

pub fn Complex.conjugate(self) -> Complex { Complex { re: @re, im: -@im } }

// Returns e^(i * angle).
internal fn Complex.at_angle(angle: F64) -> Complex { Complex { re: angle.cos(), im: angle.sin() } }
