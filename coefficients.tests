import ./samples { only }

type Small = Int where 0 <= it <= 5

test "coefficients agree with a map" (changes: List<(Small, Small, i16)>) {
  var coefficients = Coefficients.new(), model = Map<(Int, Int), F64>()
  for (degree, order, re) in changes {
    if order > degree {
      expect coefficients.set(degree, order, F64(re)) fails :no_such_harmonic(_, _)
    } else {
      coefficients.set(degree, order, F64(re), F64(order))
      model[(degree, order)] = F64(re)
    }
  }

  for degree in -1..=6 {
    for order in -1..=6 {
      if order < 0 or order > degree {
        expect coefficients.get(degree, order) fails :no_such_harmonic(_, _)
        continue
      }

      expected = model.get((degree, order)).map(re => Complex { re, im: F64(order) })
        else Complex {}
      expect coefficients.get(degree, order) == expected
    }
  }
}

test "a bad coefficient is refused, and changes nothing" {
  var coefficients = Coefficients.new()
  bad = each(F64.nan(), F64.infinity())
  expect coefficients.set(100_001, 0, 1.0) fails :degree_too_high(100_001)
  expect coefficients.set(3, 1, bad) fails :coefficient_not_finite(3, 1)
  expect coefficients.set(3, 1, 0.0, bad) fails :coefficient_not_finite(3, 1)
  expect coefficients.set(3, 0, 1.0, 0.5) fails :coefficient_not_real(3)
  expect coefficients.by_order.is_empty()
}

test "the highest degree can be set" {
  var coefficients = Coefficients.new()
  order = each(0, 100_000)
  coefficients.set(100_000, order, 2.0)
  expect coefficients.get(100_000, order) == Complex { re: 2.0 }
}

test "a supported harmonic that was never set reads as zero" {
  coefficients = only(3, 1, 0.25, -1.0)
  (degree, order) = each((2, 1), (4, 1), (100_000, 0), (100_000, 100_000))
  expect coefficients.get(3, 1) == Complex { re: 0.25, im: -1.0 }
  expect coefficients.get(degree, order) == Complex {}
}

test "reading a harmonic that doesn't exist is refused" {
  coefficients = each(only(3, 1, 0.25, -1.0), Coefficients.new())
  (degree, order) = each(
    (1, 3),
    (3, -1),
    (-1, 0),
    (5, 200_000),
    (3, Int.min_value()),
    (3, Int.max_value()),
    (Int.min_value(), 0),
    (Int.min_value(), Int.min_value()),
    (Int.min_value(), Int.max_value()),
  )
  expect refusal_to_read(coefficients, degree, order) == Refusal.no_such_harmonic(degree, order)
}

test "reading above the highest degree is refused, whatever the order" {
  coefficients = each(only(3, 1, 0.25, -1.0), Coefficients.new())
  degree = each(100_001, Int.max_value())
  order = each(0, 200_000, Int.min_value(), Int.max_value())
  expect refusal_to_read(coefficients, degree, order) == Refusal.degree_too_high(degree)
}

fn refusal_to_read(coefficients: Coefficients, degree: Int, order: Int) -> Refusal? {
  _ = coefficients.get(degree, order) catch reason { return reason }
  none
}
