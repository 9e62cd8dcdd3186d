type Small = Int where 0 <= it <= 5

test "coefficients agree with a map" (changes: List<(Small, Small, i16)>) {
  var coefficients = Coefficients.new(), model = Map<(Int, Int), F64>()
  for (degree, order, re) in changes {
    if order > degree {
      expect coefficients.set(degree, order, F64(re)) fails :no_such_harmonic(_, _)
    } else {
      coefficients.set(degree, order, F64(re), F64(order))
      model[(degree, order)] = F64(re)
    }
  }

  for degree in -1..=6 {
    for order in -1..=6 {
      expected = model.get((degree, order)).map(re => Complex { re, im: F64(order) })
        else Complex {}
      expect coefficients.get(degree, order) == expected
    }
  }
}

test "a bad coefficient is refused, and changes nothing" {
  var coefficients = Coefficients.new()
  bad = each(F64.nan(), F64.infinity())
  expect coefficients.set(100_001, 0, 1.0) fails :degree_too_high(100_001)
  expect coefficients.set(3, 1, bad) fails :coefficient_not_finite(3, 1)
  expect coefficients.set(3, 1, 0.0, bad) fails :coefficient_not_finite(3, 1)
  expect coefficients.set(3, 0, 1.0, 0.5) fails :coefficient_not_real(3)
  expect coefficients.by_order.is_empty()
}

test "the highest degree can be set" {
  var coefficients = Coefficients.new()
  order = each(0, 100_000)
  coefficients.set(100_000, order, 2.0)
  expect coefficients.get(100_000, order) == Complex { re: 2.0 }
}
