test "an angle beyond a pole is refused" {
  sign = each(1.0, -1.0)
  expect Latitude.from_degrees(
    sign * each(90.00000000000001, 1e300, F64.infinity(), F64.nan())
  ) fails :bad_latitude
  expect Latitude.from_radians(
    sign * each(1.5707963267948968, 45.0, F64.infinity(), F64.nan())
  ) fails :bad_latitude
}

test "only 90 degrees is a pole" {
  sign = each(1.0, -1.0)
  expect Latitude.from_degrees(sign * 90.0).is_pole()
  expect not Latitude.from_degrees(sign * 89.99999999999999).is_pole()
  expect not Latitude.from_radians(sign * pi / 2.0).is_pole()
}

test "the height runs from the equator to the pole" {
  expect Latitude.from_degrees(0.0).parallel.height == -(1 << 61)
  expect Latitude.from_degrees(90.0).parallel.height == 1 << 61
}

test "a negated angle is the mirrored latitude" (thousandths: i32) {
  degrees = F64(thousandths % 90_001) / 1000.0
  expect Latitude.from_degrees(-degrees) == Latitude.from_degrees(degrees).mirrored()
  expect Latitude.from_radians(-degrees / 60.0) == Latitude.from_radians(degrees / 60.0).mirrored()
}

test "degrees and radians agree with the float functions" {
  degrees = F64(each(0..=180)) / 2.0
  radians = degrees.to_radians()
  for latitude in [Latitude.from_degrees(degrees), Latitude.from_radians(radians)] {
    parallel = latitude.parallel
    expect (parallel.sine.to_float() - radians.sin()).abs() < 4e-16
    expect (parallel.cosine.to_float() - radians.cos()).abs() < 4e-16
    expect (F64(parallel.height).ldexp(-62) + (2.0 * radians).cos() / 2.0).abs() < 4e-16
  }
}

test "the smallest angle keeps its sine" {
  expect "{Latitude.from_degrees(5e-324).parallel.sine}" == "8.623072e-326"
}
