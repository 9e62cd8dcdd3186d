import big { Integer }
import random

test "a float converts there and back exactly" (x: F64) {
  if x.is_finite() { expect Scaled.from_float(x).to_float() == x }
}

test "the smallest and largest floats convert exactly" {
  x = each(5e-324, -5e-324, F64.smallest_normal(), F64.max_value(), 1.0, 0.0)
  expect Scaled.from_float(x).to_float() == x
}

// Returns the nearest float, by exact arithmetic.
fn nearest_float(x: Scaled) -> F64 {
  numerator = Integer.from_int(x.mantissa).shl(max(8 * x.scale, 0))
  denominator = Integer.from_int(1).shl(max(-8 * x.scale, 0))
  numerator.divide_to_float(denominator) else F64.infinity().copysign(F64(x.mantissa))
}

fn converts_to_nearest(x: Scaled) -> Bool {
  [x, x.negated()].all(signed => signed.to_float().bits() == nearest_float(signed).bits())
}

// The scales go from below the smallest float to above the largest.
test "a number of any size converts to the nearest float" (seed: u32) {
  var rng = random.new(seed)
  for scale in -150..=130 {
    mantissa = rng.below(band_top) >> rng.below(scale_bits)
    expect converts_to_nearest(Scaled.from_parts(mantissa, scale))
  }
}

// Random digits are seldom near a tie, so this puts one at each bit in turn. Floats have fewer
// digits at these scales, but for the last.
test "a number at or beside a tie converts to the nearest float" (seed: u32) {
  var rng = random.new(seed)
  digits = (band_top - 1 - rng.below(1 << rng.below(band_bits))) >> rng.below(scale_bits)
  for scale in -143..=-134 {
    for bit in 1..band_bits {
      tie = ((digits >> bit) | 1) << bit
      for mantissa in tie - 1..=tie + 1 {
        expect converts_to_nearest(Scaled.from_parts(mantissa, scale))
      }
    }
  }
}

// Half the smallest float is 32 * 256^-135.
test "a tie goes to the even float" {
  (mantissa, scale, expected) = each(
    (32, -135, 0.0),
    (3 * 32, -135, 1e-323),
    (5 * 32, -135, 1e-323),
    (((1 << 53) - 1) * 32, -135, F64.smallest_normal()),
    ((1 << 53) + 1, 0, F64(1 << 53)),
    ((1 << 53) + 3, 0, F64((1 << 53) + 4)),
  )
  sign = each(1, -1)
  expect Scaled.from_parts(sign * mantissa, scale).to_float() == F64(sign) * expected
}

test "a negative number that rounds to zero keeps its sign" {
  expect Scaled.from_parts(each(-1, -20, -32), -135).to_float().bits() == 1 << 63
}

test "a number has one form" (mantissa: i32, scale: i16) {
  expect Scaled.from_parts(mantissa, scale)
    == Scaled.from_parts(Int(mantissa) * 256, Int(scale) - 1)
  expect Scaled.from_parts(mantissa, scale) == Scaled.from_float(F64(mantissa), scale)
}

test "a product is the exact one, rounded toward zero" (left: Int, right: Int, scale: i16) {
  a = Scaled.from_parts(left / 4, scale)
  b = Scaled.from_parts(right / 4, 3)
  product = a.times(b)
  exact = Integer.from_int(a.mantissa).mul_int(b.mantissa)
  expect product.is_zero() == exact.is_zero()
  if product.is_zero() { return }

  dropped = 8 * (product.scale - a.scale - b.scale)
  expect exact.abs().shr(dropped).mul_int(exact.sign()).to_int() == product.mantissa
}

test "a power goes far below the smallest float" {
  half = Scaled.from_float(0.5)
  power = Scaled.from_float(-3.0).times_power(half, 8_000_000)
  expect power == Scaled.from_parts(-3, -1_000_000)
  expect power.to_float() == 0.0
  expect "{power}" == "-3.249447e-2408240"
}

test "anything to the power of zero is one" {
  three = Scaled.from_float(3.0)
  expect three.times_power(each(zero, three), 0) == three
}

expect "{zero}" == "0"
expect "{Scaled.from_float(1234.5678)}" == "1.234568e3"
expect "{Scaled.from_float(-0.099999999)}" == "-1.000000e-1"
expect zero.log10() == -F64.infinity()
