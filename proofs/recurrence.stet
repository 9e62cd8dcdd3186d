// Why the constants that `steps_up_to` works out stay in their ranges.
//
// Each `upper` is `lower` times the ratio e(l + 1)^2 / e(l)^2, and the next `lower` is 1 / `upper`.
// For an order above 0 that ratio falls toward 1, so each `upper` is at most 1 / `lower` of the
// step before, and neither drifts away. For order 0 it rises toward 1, and the two swap roles.

part of recurrence

// The number 1, with 63 bits after the point.
spec fn one() -> Int { 1 << 63 }

// e(l)^2 is top(l, m) / bottom(l).
spec fn top(l: Int, m: Int) -> Int { l * l - m * m }

spec fn bottom(l: Int) -> Int { 4 * l * l - 1 }

spec fn slope_for(lower: Int, l: Int, m: Int) -> Int {
  require 0 <= m < l

  lower * bottom(l) / top(l, m)
}

spec fn upper_for(lower: Int, l: Int, m: Int) -> Int {
  require 0 <= m < l

  slope_for(lower, l, m) * top(l + 1, m) / bottom(l + 1)
}

// The ratio is rise(l, m) / run(l, m).
spec fn rise(l: Int, m: Int) -> Int { bottom(l) * top(l + 1, m) }

spec fn run(l: Int, m: Int) -> Int { top(l, m) * bottom(l + 1) }

// This is 1.5, with a little room for each degree's rounding.
spec fn limit_at(l: Int) -> Int { 3 * one() / 2 + 64 * l }

// True if both lie between the limit and its inverse.
spec fn is_balanced(lower: Int, upper: Int, l: Int, m: Int) -> Bool {
  (small, large) = if m == 0 { (upper, lower) } else { (lower, upper) }
  0 < small <= large + 2 and large <= limit_at(l) and small * limit_at(l) >= one() * one()
}

proof fn ratio_sets_the_larger(lower: Int, l: Int, m: Int) {
  require 0 <= m < l, lower >= 0

  claim run(l, m) > 0 and rise(l, m) > 0
  claim if m == 0 { upper_for(lower, l, m) <= lower } else { lower <= upper_for(lower, l, m) + 2 }

  upper_follows_the_ratio(lower, l, m)

  // The difference factors, and its sign depends only on whether the order is 0.
  prove rise(l, m) - run(l, m) == (2 * l + 1) * (4 * m * m - 1)
  prove if m == 0 { rise(l, m) <= run(l, m) } else { rise(l, m) >= run(l, m) }
}

proof fn ratio_nears_one(l: Int, m: Int) {
  require 0 <= m < l

  claim if m == 0 {
    rise(l + 2, m) * run(l, m) >= rise(l, m) * run(l + 2, m)
  } else {
    rise(l + 2, m) * run(l, m) <= rise(l, m) * run(l + 2, m)
  }

  square = (2 * l + 3) * (2 * l + 3)
  inner = top(l + 1, m) * top(l + 2, m)
  gap = square - 5 + 4 * m * m
  prove top(l, m) * top(l + 3, m) == inner - gap
  prove rise(l, m) * run(l + 2, m) - rise(l + 2, m) * run(l, m)
    == (2 * l + 1) * (2 * l + 5) * (gap * square - 16 * inner)
  prove if m == 0 { gap * square <= 16 * inner } else { gap * square >= 16 * inner }
}

proof fn upper_follows_the_ratio(lower: Int, l: Int, m: Int) {
  require 0 <= m < l, lower >= 0

  claim upper_for(lower, l, m) >= 0
  claim upper_for(lower, l, m) * run(l, m) <= lower * rise(l, m)
  claim lower * rise(l, m) <= (upper_for(lower, l, m) + 2) * run(l, m)

  two_divisions_lose_under_two(lower, bottom(l), top(l, m), top(l + 1, m), bottom(l + 1))
}

proof fn two_divisions_lose_under_two(x: Int, a: Int, b: Int, c: Int, d: Int) {
  require x >= 0, a > 0, b > 0, 0 < c <= d

  claim x * a / b * c / d * (b * d) <= x * (a * c) <= (x * a / b * c / d + 2) * (b * d)

  first = x * a / b
  second = first * c / d
  prove second * d * b <= first * c * b <= x * a * c
}

proof fn first_step_is_balanced(lower: Int, m: Int) {
  require 0 <= m <= max_degree, lower == (4 * m + 10) * one() / (6 * m + 9)

  claim is_balanced(lower, upper_for(lower, m + 1, m), m + 1, m)

  upper = upper_for(lower, m + 1, m)
  upper_follows_the_ratio(lower, m + 1, m)
  ratio_sets_the_larger(lower, m + 1, m)
  prove upper * (2 * m + 5) <= lower * (4 * m + 4)
  prove upper * (2 * m + 5) * (6 * m + 9) <= (4 * m + 10) * one() * (4 * m + 4)
}

proof fn next_step_is_balanced(lower: Int, upper: Int, next: Int, l: Int, m: Int) {
  require 0 <= m < l <= max_degree + 1, upper == upper_for(lower, l, m)
  require is_balanced(lower, upper, l, m), next == one() * one() / upper

  claim is_balanced(next, upper_for(next, l + 2, m), l + 2, m)

  next_upper = upper_for(next, l + 2, m)
  ratio_sets_the_larger(lower, l, m)
  ratio_sets_the_larger(next, l + 2, m)
  ratio_nears_one(l, m)
  upper_follows_the_ratio(lower, l, m)
  upper_follows_the_ratio(next, l + 2, m)
  if m == 0 {
    rising_ratio_keeps_the_limit(lower, upper, next, next_upper, limit_at(l))
  } else {
    falling_ratio_keeps_the_limit(lower, upper, next, next_upper, limit_at(l))
  }
}

proof fn falling_ratio_keeps_the_limit(
  lower: Int,
  upper: Int,
  next: Int,
  next_upper: Int,
  limit: Int,
) {
  require one() <= limit <= 2 * one(),
    0 < lower <= upper + 2,
    0 < upper <= limit,
    lower * limit >= one() * one()
  require next == one() * one() / upper, lower * next_upper <= (upper + 2) * next

  claim next > 0, next_upper <= limit + 128, next * (limit + 128) >= one() * one()

  prove one() / 2 <= next <= 3 * one()
}

proof fn rising_ratio_keeps_the_limit(
  lower: Int,
  upper: Int,
  next: Int,
  next_upper: Int,
  limit: Int,
) {
  require one() <= limit <= 2 * one(),
    0 < upper <= lower + 2,
    lower <= limit,
    upper * limit >= one() * one()
  require next == one() * one() / upper, next_upper >= 0, upper * next <= lower * (next_upper + 2)

  claim next_upper > 0, next <= limit, next_upper * (limit + 128) >= one() * one()
}

proof fn slope_is_in_range(lower: Int, slope: Int, upper: Int, l: Int, m: Int) {
  require 0 <= m < l <= max_degree + 1,
    slope == slope_for(lower, l, m),
    upper == upper_for(lower, l, m)
  require is_balanced(lower, upper, l, m)

  claim 3 * one() / 5 <= lower <= 8 * one() / 5, 3 * one() / 5 <= upper <= 8 * one() / 5
  claim 15 * upper <= 4 * slope, slope <= 200_000 * one()

  prove bottom(l + 1) <= 110_000 * top(l + 1, m)
  prove slope * top(l + 1, m) <= (upper + 1) * bottom(l + 1)
}
