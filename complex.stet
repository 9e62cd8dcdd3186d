part proofs/complex

pub data Complex { re: F64 = 0.0, im: F64 = 0.0 }

pub Complex is vector

pub fn Complex.times(self, other: Complex) -> Complex {
  Complex { re: @re * other.re - @im * other.im, im: @re * other.im + @im * other.re }
}

pub fn Complex.is_finite(self) -> Bool { @re.is_finite() and @im.is_finite() }

// Returns this number times 2^n.
internal fn Complex.ldexp(self, n: Int) -> Complex {
  Complex { re: @re.ldexp(n), im: @im.ldexp(n) }
}

pub fn Complex.conjugate(self) -> Complex { Complex { re: @re, im: -@im } }

// Returns e^(i * angle).
internal fn Complex.at_angle(angle: F64) -> Complex { Complex { re: angle.cos(), im: angle.sin() } }
