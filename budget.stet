// How large a batch of rings may be, for the memory that it holds for each order at each latitude.

import ./coefficients { Coefficients }
import ./refusal { max_degree }

// The limit is this, or the size of the pattern if that's larger.
const least_limit_bytes = 300_000_000

const complex_bytes = 16

type OrderCount = Int where 0 <= it <= max_degree + 1

// The counts of a pattern that decide what a batch needs, and what it may have.
internal type Budget { used_orders: OrderCount, coefficients: Size }

internal fn Budget.new(pattern: Coefficients) -> Budget {
  claim never panics
  claim result.used_orders == pattern.by_order.count(column => column.size > 0)
  claim result.coefficients == pattern.by_order.sum(column => column.size)

  columns = pattern.by_order
  var used_orders = 0, coefficients = 0
  for column in columns {
    if not column.is_empty() { used_orders += 1 }
    coefficients += column.size
  }

  Budget { used_orders, coefficients }
}

// A parallel has two sums for each order that's used.
internal fn Budget.allows(self, parallels: Size) -> Bool {
  needed = 2 * complex_bytes * i128(@used_orders) * parallels
  limit = max(least_limit_bytes, complex_bytes * @coefficients)

  // The last third is for the allocator, which rounds a list up by as much as a quarter, and keeps
  // some free memory for each thread.
  needed <= limit / 3 * 2
}
