// The proof that mirrored rings are exactly opposite supposes this.
test "negating both sides of a sum negates it exactly" (a: F64, b: F64) {
  expect -a + -b == -(a + b) or ((a + b).is_nan() and (-a + -b).is_nan())
}

test "a sum that's halfway between two floats rounds alike for either sign" {
  (a, b) = (1.0 + F64(each(0..4)) * F64.epsilon(), each(0.5, -0.5, 1.5, -0.25) * F64.epsilon())
  expect -a + -b == -(a + b)
}
