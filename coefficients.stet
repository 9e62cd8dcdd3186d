import ./complex { Complex }
import ./refusal { Degree, Refusal, check_harmonic, max_degree }

// How much of each harmonic a real pattern holds. Those that aren't set are zero. Each order takes
// 16 bytes for every degree up to the highest that's set in it, so unused orders cost next to
// nothing.
//
// The coefficient of degree l and order m is at by_order[m][l - m].
pub type Coefficients { internal readonly by_order: List<List<Complex>> }
  claim @by_order.size <= max_degree + 1
  claim every order, column in @by_order { order + column.size <= max_degree + 1 }

pub fn Coefficients.new() -> Coefficients {
  claim every degree: Degree {
    every order in 0..=degree { identical(result.get(degree, order), Complex {}) }
  }

  Coefficients { by_order: [] }
}

// Makes a pattern of what has been worked out, unless that overflowed.
internal fn Coefficients.from_columns(take by_order: List<List<Complex>>) -> Coefficients
    fails Refusal {
  proved require by_order.size <= max_degree + 1
  proved require every order, column in by_order { order + column.size <= max_degree + 1 }

  claim succeeds or fails :overflow
  claim if succeeds { identical(result.by_order, by_order) and result.is_finite() }

  if not by_order.all(column => column.all(value => value.is_finite())) { fail :overflow }
  Coefficients { by_order }
}

internal spec fn Coefficients.is_finite(self) -> Bool {
  every column in @by_order {
    every value in column { value.is_finite() }
  }
}

// Adds a coefficient to each one that's stored.
internal fn Coefficients.plus(self, take columns: List<List<Complex>>) -> Coefficients
    fails Refusal {
  proved require @has_sizes_of(columns)

  claim succeeds or fails :overflow
  claim if succeeds { @has_sizes_of(result.by_order) and result.is_finite() }

  var sums = columns
  for order, edit column in sums {
    for at, edit value in column { value += @by_order[order][at] }
  }

  Coefficients.from_columns(sums)
}

internal spec fn Coefficients.has_sizes_of(self, columns: [List<Complex>]) -> Bool {
  columns.size == @by_order.size
    and every order, column in columns { column.size == @by_order[order].size }
}

// Returns the orders that have coefficients, from the lowest up.
internal fn Coefficients.used_orders(self) -> List<Degree> {
  claim are_used_orders(result, @by_order)

  var orders = List<Degree>()
  for order, column in @by_order {
    if not column.is_empty() { orders.push(order) }
  }

  orders
}

// True if the orders rise, each has coefficients, and those before, between and after have none.
internal spec fn are_used_orders(orders: [Degree], columns: [List<Complex>]) -> Bool {
  orders.size == columns.count(column => column.size > 0)
    and are_unused(order_after_last(orders), columns.size, columns)
    and every i, order in orders {
      are_unused(order_after_last(orders[..i]), order, columns)
        and order < columns.size
        and columns[order].size > 0
    }
}

spec fn are_unused(from: Int, to: Int, columns: [List<Complex>]) -> Bool {
  0 <= from <= to <= columns.size and every order in from..to { columns[order].size == 0 }
}

// Returns the order that follows the last of these, or 0 if there are none.
internal spec fn order_after_last(orders: [Degree]) -> Int {
  if orders.size == 0 { 0 } else { orders[orders.size - 1] + 1 }
}

// Sets the coefficient of one harmonic. A real pattern has no imaginary part at order 0.
pub fn Coefficients.set(edit self, degree: Int, order: Int, re: F64, im: F64 = 0.0) fails Refusal {
  spec is_supported = 0 <= order <= degree <= max_degree

  claim never panics
  claim succeeds
    == (is_supported and re.is_finite() and im.is_finite() and (order > 0 or im == 0.0))
  claim if degree > 100_000 { fails :degree_too_high(_) }
  claim if fails reason { reason.suits(degree, order) }
  claim if fails { identical(self, old self) }
  claim if succeeds { identical(@get(degree, order), Complex { re, im }) }

  // Every other coefficient is left as it was.
  claim every l: Degree {
    every m in 0..=l {
      (l == degree and m == order) or identical(@get(l, m), (old self).get(l, m))
    }
  }

  check_harmonic(degree, order)
  value = Complex { re, im }
  if not value.is_finite() { fail :coefficient_not_finite(degree, order) }
  if order == 0 and im != 0.0 { fail :coefficient_not_real(degree) }

  if @by_order.size <= order { @by_order.grow_to(order + 1, []) }
  edit column = @by_order[order]
  if column.size <= degree - order { column.grow_to(degree - order + 1, Complex {}) }
  column[degree - order] = value
}

// Returns a harmonic's coefficient, which is zero unless it has been set. It refuses the same
// degrees and orders as `set`.
pub fn Coefficients.get(self, degree: Int, order: Int) -> Complex fails Refusal {
  claim never panics
  claim succeeds == (0 <= order <= degree <= 100_000)
  claim if fails reason { reason.suits(degree, order) }

  check_harmonic(degree, order)
  if order >= @by_order.size { return Complex {} }
  @by_order[order].get(degree - order) else Complex {}
}
