import ./latitude { Latitude }

test "a product is within 1.25 of the exact one" (a: Mantissa, b: Mantissa) {
  error = (i128(multiply(a, b)) << 62) - i128(a) * b
  expect error.abs() <= 5 << 60
}

test "the steps of any order fit their ranges" (order: Degree) {
  expect steps_up_to(min(order + 400, 100_000), order).all(step => step.gain > 0.0)
}

test "the terms are rescaled only when they leave the band" {
  parallel = Latitude.from_degrees(70.0).parallel
  var terms = Terms.starting_at(starting_term(1_000, parallel))
  first_scale = terms.scale
  for step in steps_up_to(5_000, 1_000) {
    before = terms
    terms.advance(step, parallel.height)
    next = i128(step.next_term(parallel.height, before.previous, before.current)) << step.shift
    expect (terms.scale == before.scale) == (-band_top <= next < band_top)
  }

  // They grew by 1,550 bits.
  expect 192 <= terms.scale - first_scale <= 195
}

test "a wide constant converts to the nearest float" (high: u32, low: u64) {
  n = (i128(high % (1 << 17)) << 64) + (low | (1 << 62))
  expect nearest_float(n) == F64(n)
}

// With the first one, these ratios fix them all.
test "every order's value at the equator follows from the one before" {
  expect (equator_value(0).to_float() * (4.0 * pi).sqrt() - 1.0).abs() < 3e-16
  for order in 1..=100_000 {
    ratio = equator_value(order).to_float() / equator_value(order - 1).to_float()
    expect (ratio + (F64(2 * order + 1) / F64(2 * order)).sqrt()).abs() < 1.5e-15
  }
}
