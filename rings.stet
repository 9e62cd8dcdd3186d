// Evaluates a pattern around rings of latitude. Rings are grouped only to share work whose result
// is the same for each of them, so the grouping never shows in a value.

import math { tau }
import parallel as threads
import ./coefficients { Coefficients }
import ./complex { Complex }
import ./fourier { RingPlan }
import ./latitude { Latitude, Parallel }
import ./order_sums { Parts }
import ./refusal { Refusal }

// Evenly spaced points around a latitude, going east from the first.
pub data Ring { latitude: Latitude, points: Size, first_longitude_radians: F64 = 0.0 }

// A batch shares each order's steps, and holds up to 32 bytes for each of its rings and each order.
const rings_per_batch = 1024

// A thread's job shares a plan among its rings of one size.
const rings_per_job = 16

internal fn evaluate(
  coefficients: Coefficients,
  rings: [Ring],
  batch_size: Size = rings_per_batch,
) -> List<List<F64>> fails Refusal {
  require batch_size > 0

  if rings.find_where(ring => not ring.first_longitude_radians.is_finite()) is some(index) {
    fail :longitude_not_finite(index)
  }

  // Sorting puts a ring next to its mirror image, and fills each vector with terms that grow alike.
  var indexes = List.filled_by(rings.size, index => index).filter(index => rings[index].points > 0)
  indexes.sort_by_int(index => rings[index].latitude.parallel.height)

  var values = List.filled(rings.size, List<F64>())
  for batch in indexes.chunks(batch_size) {
    for i, ring_values in take evaluate_batch(coefficients, batch.map(index => rings[index])) {
      values[batch[i]] = ring_values
    }
  }

  if not values.all(ring => ring.all(value => value.is_finite())) { fail :overflow }
  values
}

// A ring, and where its parallel is among those of its batch.
data Placed { ring: Ring, slot: Size }

fn evaluate_batch(coefficients: Coefficients, rings: [Ring]) -> List<List<F64>> {
  var parallels = List<Parallel>(), placed = List<Placed>()
  for ring in rings {
    if parallels.last() != ring.latitude.parallel { parallels.push(ring.latitude.parallel) }
    placed.push(Placed { ring, slot: parallels.size - 1 })
  }

  columns = coefficients.by_order
  sums = threads.filled_by(columns.size, order => {
    if columns[order].is_empty() { return List<Parts>() }
    order_sums.sum_order(order, columns[order], parallels)
  })

  threads.map(placed.chunks(rings_per_job).list(), job => evaluate_job(sums, job)).flatten()
}

fn evaluate_job(sums: [List<Parts>], job: [Placed]) -> List<List<F64>> {
  var values = List<List<F64>>()
  for same_size in job.chunks_by(placed => placed.ring.points) {
    plan = RingPlan.new(same_size[0].ring.points)
    for placed in same_size { values.push(plan.values(waves_around(sums, placed))) }
  }

  values
}

// Returns each order's wave at the ring's first point. An order with no coefficients has no sums.
fn waves_around(sums: [List<Parts>], placed: Placed) -> List<Complex> {
  longitude = within_one_turn(placed.ring.first_longitude_radians)
  List.filled_by(sums.size, order => {
    if sums[order].is_empty() { return Complex {} }

    Parts { even, odd } = sums[order][placed.slot]
    wave = if placed.ring.latitude.is_south { even - odd } else { even + odd }
    if order == 0 { return wave }

    // A positive order stands for the negative one too.
    if longitude == 0.0 {
      wave * 2.0
    } else {
      wave * 2.0 * Complex.at_angle(F64(order) * longitude)
    }
  })
}

// Takes whole turns off an angle. `% tau` would be off by tau's own rounding error for each of
// them.
fn within_one_turn(radians: F64) -> F64 {
  if radians.abs() < tau {
    radians
  } else {
    radians.sin_full_range().atan2(radians.cos_full_range())
  }
}
