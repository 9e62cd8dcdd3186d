// How large a batch of rings may be, for the memory that it holds for each order at each latitude.

import ./coefficients { Coefficients, are_used_orders }
import ./refusal { Degree, max_degree }

// The limit is this, or the size of the pattern if that's larger.
const least_limit_bytes = 300_000_000

const complex_bytes = 16

type OrderCount = Int where 0 <= it <= max_degree + 1

// The counts of a pattern that decide what a batch needs, and what it may have.
internal type Budget { order_count: OrderCount, coefficient_count: Size }

internal fn Budget.new(pattern: Coefficients, used_orders: [Degree]) -> Budget {
  proved require are_used_orders(used_orders, pattern.by_order)

  claim never panics
  claim result.order_count == pattern.by_order.count(column => column.size > 0)
  claim result.coefficient_count == pattern.by_order.sum(column => column.size)

  var coefficient_count = 0
  for column in pattern.by_order { coefficient_count += column.size }
  Budget { order_count: used_orders.size, coefficient_count }
}

// A parallel has two sums for each order that's used.
internal fn Budget.allows(self, parallels: Size) -> Bool {
  needed = 2 * complex_bytes * i128(@order_count) * parallels
  limit = max(least_limit_bytes, complex_bytes * @coefficient_count)

  // The last third is for the allocator, which rounds a list up by as much as a quarter, and keeps
  // some free memory for each thread.
  needed <= limit / 3 * 2
}
