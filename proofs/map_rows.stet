// Why a map's rows have only one fixed order, however they're listed.

part of map_rows

spec fn precedes(a: Row, b: Row) -> Bool {
  if a.key() != b.key() { a.key() < b.key() } else { values_precede(a.values, b.values, 0) }
}

// Compares the bits of two rows of values, from `at` on.
spec fn values_precede(a: [F64], b: [F64], at: Int) -> Bool {
  decreases a.size - at

  if at < 0 or at >= a.size or at >= b.size { return false }
  if a[at].bits() != b[at].bits() { return a[at].bits() < b[at].bits() }
  values_precede(a, b, at + 1)
}

proof fn values_are_ordered(a: [F64], b: [F64], c: [F64], at: Int) {
  require a.size == b.size == c.size, 0 <= at <= a.size

  claim not (values_precede(a, b, at) and values_precede(b, a, at))
  claim if values_precede(a, c, at) { values_precede(a, b, at) or values_precede(b, c, at) }
  claim values_precede(a, b, at)
    or values_precede(b, a, at)
    or every j in at..a.size { identical(a[j], b[j]) }

  decreases a.size - at

  if at < a.size { values_are_ordered(a, b, c, at + 1) }
}

// Any two rows are in one order or the other, unless every bit is the same.
proof fn rows_are_ordered(a: Row, b: Row, c: Row) {
  claim not (precedes(a, b) and precedes(b, a))
  claim if precedes(a, c) { precedes(a, b) or precedes(b, c) }
  claim precedes(a, b) or precedes(b, a) or identical(a, b)

  // Rows of different lengths have different keys, so only rows of one length need their values.
  if a.values.size == b.values.size {
    values_are_ordered(a.values, b.values, b.values, 0)
    if b.values.size == c.values.size { values_are_ordered(a.values, b.values, c.values, 0) }
  }
}

proof fn sorting_is_possible(rows: [Row]) {
  claim is_strict_weak_order(rows, (a, b) => precedes(a, b))
}

internal proof fn one_fixed_order(these: [Row], those: [Row]) {
  require is_permutation(these, those), is_in_fixed_order(these), is_in_fixed_order(those)

  claim identical(these, those)

  prove every i in 1..those.size {
    precedes(those[i - 1], those[i]) or identical(those[i - 1], those[i])
  } by {
    rows_are_ordered(those[i - 1], those[i], those[i])
  }

  // With no ties between different rows, a list has only one sorted order.
  permutation_sorted(these, those, (a, b) => precedes(a, b))
}

internal spec fn is_in_fixed_order(rows: [Row]) -> Bool { rows.sorted((a, b) => precedes(a, b)) }
