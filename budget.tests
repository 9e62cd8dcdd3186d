test "a budget counts the orders that are used, and the degrees that they store" {
  var pattern = Coefficients.new()
  pattern.set(9, 0, 1.0)
  pattern.set(100_000, 99_999, 1.0)
  budget = Budget.new(pattern, pattern.used_orders())
  expect budget == Budget { order_count: 2, coefficient_count: 12 }
}

// A full batch's 1,024 rings are mirrored pairs but for the first and the last.
test "a whole sky of any degree keeps full batches" {
  for orders in 1..=100_001 {
    budget = Budget { order_count: orders, coefficient_count: orders * (orders + 1) / 2 }
    expect budget.allows(513)
  }
}

test "a few high orders keep full batches" {
  expect Budget { order_count: 2_000, coefficient_count: 2_000 }.allows(1_024)
}
