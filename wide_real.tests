test "wide real numbers work as floats do" (a: i16, b: i16, shift: i8, exponent: i16) {
  (x, y) = (F64(a), F64(b).ldexp(shift))
  (wide_x, wide_y) = (WideReal.new(x, exponent), WideReal.new(y, exponent))
  expect wide_x.plus(wide_y).in_units_of(exponent) == x + y
  expect wide_y.times(4.0).in_units_of(exponent) == 4.0 * y
  expect wide_x.is_above(wide_y) == (x > y)
}
