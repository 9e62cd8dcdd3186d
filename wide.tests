test "wide numbers add as floats do, at any exponent" (a: i16, b: i16, shift: i8, exponent: i16) {
  (x, y) = (Complex { re: F64(a), im: 0.1 }, Complex { re: 0.3, im: F64(b) }.ldexp(shift))
  (wide_x, wide_y) = (Wide.new(x, exponent), Wide.new(y, exponent))
  expect wide_x.plus(wide_y).in_units_of(exponent) == x + y
  expect wide_x.plus(wide_y.negated()).in_units_of(exponent) == x - y
}

test "the smallest and largest floats keep their digits" {
  value = Complex { im: each(5e-324, -F64.max_value()) }
  expect Wide.new(value, 3_000).plus(zero).in_units_of(3_000) == value
}

test "a huge number that cancels leaves room for a tiny one" {
  (huge, tiny) = (Wide.new(Complex { re: 3.0 }, 2_000), Wide.new(Complex { im: 5.0 }, -2_000))
  expect huge.plus(huge.negated()).plus(tiny) == tiny
  expect Wide.new(Complex {}, 2_000).plus(tiny) == tiny
}

test "each part adds as a float does, however far it is from the other" (a: i8, b: i8, gap: i16) {
  (x, y) = (F64(a) + 0.1, F64(b) / 3.0)
  first = Wide.new(Complex { re: y }, 0).plus(Wide.new(Complex { im: x }, gap))
  sum = first.plus(Wide.new(Complex { im: y }, gap)).plus(Wide.new(Complex { re: x }, 0))
  expect sum.re().in_units_of(0) == x + y and sum.im().in_units_of(gap) == x + y
}

test "the parts share an exponent unless that would cost digits" {
  (im, is_shared) = each((3.0, true), (0.0, true), (1e-300, true), (1e-310, false))
  number = Wide.new(Complex { re: 1.0, im }, 40)
  var numbers = WideLanes.new()
  numbers.set(3, each(number, number.plus(number)), scaled.Scaled.from_float(0.5), 176)
  expect numbers.shares_exponents == is_shared
  expect (numbers.re_exponent == numbers.im_exponent) == is_shared
}

test "a power of two is exact, or else zero or infinite" {
  for n in -1_022..=1_023 { expect power_of_two(n) == F64(1).ldexp(n) }
  expect power_of_two(each(-1_023, Int.min_value())) == 0.0
  expect power_of_two(each(1_024, Int.max_value())) == F64.infinity()
}
