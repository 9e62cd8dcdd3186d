import ./samples { only }

// The proof that mirrored rings are exactly opposite supposes this.
test "negating both sides of a sum negates it exactly" (a: F64, b: F64) {
  expect -a + -b == -(a + b) or ((a + b).is_nan() and (-a + -b).is_nan())
}

test "a sum that's halfway between two floats rounds alike for either sign" {
  (a, b) = (1.0 + F64(each(0..4)) * F64.epsilon(), each(0.5, -0.5, 1.5, -0.25) * F64.epsilon())
  expect -a + -b == -(a + b)
}

test "a real number that's written out is added to the real part alone" {
  a = only(3, 1, 0.25, -1.0).get(3, 1)
  expect a + 1.0 == Complex { re: 1.25, im: -1.0 } and 1.0 + a == Complex { re: 1.25, im: -1.0 }
  expect a - 1.0 == Complex { re: -0.75, im: -1.0 } and 1.0 - a == Complex { re: 0.75, im: 1.0 }
}

test "a coefficient has the arithmetic that README.md shows" {
  a = only(3, 1, 0.25, -1.0).get(3, 1)
  expect a + a == Complex { re: 0.5, im: -2.0 } and a * 2.0 == Complex { re: 0.5, im: -2.0 }
  expect a - a == Complex {} and a * a == Complex { re: -0.9375, im: -0.5 }
  expect a / 2.0 == Complex { re: 0.125, im: -0.5 }
  expect -a == Complex { re: -0.25, im: 1.0 } and a.conjugate() == Complex { re: 0.25, im: 1.0 }
}
