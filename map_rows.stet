// Checks a map, and puts its rows in an order that depends only on what they hold.

part proofs/map_rows

import ./latitude { Parallel }
import ./refusal { Refusal }
import ./rings { Ring }

// One ring of a map.
internal data Row { ring: Ring, weight: F64, values: [F64] }
  where values.size == ring.points, ring.first_longitude_radians.is_finite()

// Returns the exponent of the largest value, so that every value is below 2 to that power.
internal fn Row.value_bits(self) -> Int {
  var largest = 0.0
  for value in @values { largest = max(largest, value.abs()) }
  largest.frexp().1
}

internal spec fn is_map(rings: [Ring], weights: [F64], values: [List<F64>]) -> Bool {
  weights.size == rings.size and values.size == rings.size and every i, ring in rings {
    values[i].size == ring.points
      and weights[i].is_finite()
      and ring.first_longitude_radians.is_finite()
      and every value in values[i] { value.is_finite() }
  }
}

// True if the map has the fault that a refusal names, on the ring that it names.
internal spec fn is_fault(
  reason: Refusal,
  rings: [Ring],
  weights: [F64],
  values: [List<F64>],
) -> Bool {
  match reason {
    :wrong_weight_count(given, needed) =>
      given == weights.size and needed == rings.size and given != needed
    :wrong_row_count(given, needed) =>
      given == values.size and needed == rings.size and given != needed
    :wrong_row_length(i) =>
      0 <= i < min(rings.size, values.size) and values[i].size != rings[i].points
    :value_not_finite(i) => 0 <= i < values.size
      and any value in values[i] { not value.is_finite() }
    :weight_not_finite(i) => 0 <= i < weights.size and not weights[i].is_finite()
    :longitude_not_finite(i) =>
      0 <= i < rings.size and not rings[i].first_longitude_radians.is_finite()
    else => false
  }
}

internal fn check_map(rings: [Ring], weights: [F64], values: [List<F64>]) fails Refusal {
  claim succeeds == is_map(rings, weights, values)
  claim if fails reason { is_fault(reason, rings, weights, values) }

  if weights.size != rings.size { fail :wrong_weight_count(weights.size, rings.size) }
  if values.size != rings.size { fail :wrong_row_count(values.size, rings.size) }
  for i, ring in rings {
    if values[i].size != ring.points { fail :wrong_row_length(i) }
    if not values[i].all(value => value.is_finite()) { fail :value_not_finite(i) }
    if not weights[i].is_finite() { fail :weight_not_finite(i) }
    if not ring.first_longitude_radians.is_finite() { fail :longitude_not_finite(i) }
  }
}

internal fn rows_of(rings: [Ring], weights: [F64], values: [List<F64>]) -> List<Row> {
  proved require is_map(rings, weights, values)

  claim result.size == rings.size and every i, row in result {
    identical(row.ring, rings[i])
      and identical(row.weight, weights[i])
      and identical(row.values, values[i])
  }

  List.filled_by(rings.size, i => Row { ring: rings[i], weight: weights[i], values: values[i] })
}

// Leaves out the rows with no points, and sorts the rest. Two rows tie only if every bit is the
// same.
internal fn in_fixed_order(rows: [Row]) -> List<Row> {
  claim is_permutation(result, rows.filter(row => row.ring.points > 0))
    and is_in_fixed_order(result)

  var sorted = rows.filter(row => row.ring.points > 0)
  proof sorting_is_possible(sorted)
  sorted.sort_with((a, b) => a.is_before(b))
  sorted
}

// The height comes first, which fills each vector with terms that grow alike.
fn Row.is_before(self, other: Row) -> Bool {
  claim result == precedes(self, other)

  if @key() != other.key() { return @key() < other.key() }

  for j, value in @values {
    if value.bits() != other.values[j].bits() { return value.bits() < other.values[j].bits() }
  }

  false
}

fn Row.key(self) -> ((Int, Int, Int, Int, Int), Bool, Int, u64, u64) {
  Parallel { sine, cosine, height } = @ring.latitude.parallel
  (
    (height, sine.scale, sine.mantissa, cosine.scale, cosine.mantissa),
    @ring.latitude.is_south,
    @ring.points,
    @ring.first_longitude_radians.bits(),
    @weight.bits(),
  )
}
