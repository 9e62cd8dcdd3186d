pub data Complex { re: F64 = 0.0, im: F64 = 0.0 }

pub Complex is vector

pub fn Complex.times(self, other: Complex) -> Complex {
  Complex { re: @re * other.re - @im * other.im, im: @re * other.im + @im * other.re }
}

pub fn Complex.is_finite(self) -> Bool { @re.is_finite() and @im.is_finite() }

// Returns this number times 2^n.
internal fn Complex.ldexp(self, n: Int) -> Complex {
  Complex { re: @re.ldexp(n), im: @im.ldexp(n) }
}
