test "a budget counts the orders that are used, and the degrees that they store" {
  var pattern = Coefficients.new()
  pattern.set(9, 0, 1.0)
  pattern.set(100_000, 99_999, 1.0)
  expect Budget.new(pattern) == Budget { used_orders: 2, coefficients: 12 }
}

// A full batch's 1,024 rings are mirrored pairs but for the first and the last.
test "a whole sky of any degree keeps full batches" {
  for orders in 1..=100_001 {
    budget = Budget { used_orders: orders, coefficients: orders * (orders + 1) / 2 }
    expect budget.allows(513)
  }
}

test "a few high orders keep full batches" {
  expect Budget { used_orders: 2_000, coefficients: 2_000 }.allows(1_024)
}
