import big { Integer }

test "a float converts there and back exactly" (x: F64) {
  if x.is_finite() { expect Scaled.from_float(x).to_float() == x }
}

test "the smallest and largest floats convert exactly" {
  x = each(5e-324, -5e-324, F64.smallest_normal(), F64.max_value(), 1.0, 0.0)
  expect Scaled.from_float(x).to_float() == x
}

test "a number has one form" (mantissa: i32, scale: i16) {
  expect Scaled.from_parts(mantissa, scale)
    == Scaled.from_parts(Int(mantissa) * 256, Int(scale) - 1)
  expect Scaled.from_parts(mantissa, scale) == Scaled.from_float(F64(mantissa), scale)
}

test "a product is the exact one, rounded toward zero" (left: Int, right: Int, scale: i16) {
  a = Scaled.from_parts(left / 4, scale)
  b = Scaled.from_parts(right / 4, 3)
  product = a.times(b)
  exact = Integer.from_int(a.mantissa).mul_int(b.mantissa)
  expect product.is_zero() == exact.is_zero()
  if product.is_zero() { return }

  dropped = 8 * (product.scale - a.scale - b.scale)
  expect exact.abs().shr(dropped).mul_int(exact.sign()).to_int() == product.mantissa
}

test "a power goes far below the smallest float" {
  half = Scaled.from_float(0.5)
  power = Scaled.from_float(-3.0).times_power(half, 8_000_000)
  expect power == Scaled.from_parts(-3, -1_000_000)
  expect power.to_float() == 0.0
  expect "{power}" == "-3.249447e-2408240"
}

test "anything to the power of zero is one" {
  three = Scaled.from_float(3.0)
  expect three.times_power(each(zero, three), 0) == three
}

expect "{zero}" == "0"
expect "{Scaled.from_float(1234.5678)}" == "1.234568e3"
expect "{Scaled.from_float(-0.099999999)}" == "-1.000000e-1"
expect zero.log10() == -F64.infinity()
