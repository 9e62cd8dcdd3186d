import ./complex { Complex }
import ./refusal { Degree, Refusal, check_harmonic }

// The harmonics that an analysis is asked for: those up to a degree, in a range of orders.
internal data HarmonicRange { degree: Degree, lowest_order: Degree, highest_order: Degree }
  where lowest_order <= highest_order <= degree

internal fn HarmonicRange.new(degree: Int, lowest_order: Int, highest_order: Int) -> HarmonicRange
    fails Refusal {
  check_harmonic(degree, lowest_order)
  check_harmonic(degree, highest_order)
  if lowest_order > highest_order { fail :orders_reversed(lowest_order, highest_order) }
  HarmonicRange { degree, lowest_order, highest_order }
}

internal fn HarmonicRange.order_count(self) -> Size { @highest_order - @lowest_order + 1 }

// True if the columns have a place for each of the harmonics, and for no other.
internal spec fn HarmonicRange.is_filled_by(self, columns: [List<Complex>]) -> Bool {
  columns.size == @highest_order + 1 and every order, column in columns {
    column.size == if order < @lowest_order { 0 } else { @degree - order + 1 }
  }
}

// Returns a zero for each of the harmonics, in a column for each order up to the highest.
internal fn HarmonicRange.zero_columns(self) -> List<List<Complex>> {
  claim never panics
  claim @is_filled_by(result)

  List.filled_by(@highest_order + 1, order => {
    List.filled(if order < @lowest_order { 0 } else { @degree - order + 1 }, Complex {})
  })
}
