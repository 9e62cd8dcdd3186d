test "the highest degree is accepted, and the next is refused" {
  expect check_harmonic(100_000, each(0, 100_000)) succeeds
  expect check_harmonic(100_001, 0) fails :degree_too_high(100_001)
}

test "an order outside 0..=degree is refused" {
  expect check_harmonic(3, 4) fails :no_such_harmonic(3, 4)
  expect check_harmonic(3, -1) fails :no_such_harmonic(3, -1)
  expect check_harmonic(-1, 0) fails :no_such_harmonic(-1, 0)
}

expect "{Refusal.degree_too_high(200_000)}"
  == "degree 200000 is above the highest supported, 100000"
