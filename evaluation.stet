// Evaluates a pattern around rings of latitude. Rings are grouped only to share work whose result
// is the same for each of them, so the grouping never shows in a value.

import parallel as threads
import ./budget { Budget }
import ./coefficients { Coefficients, are_used_orders, order_after_last }
import ./complex { Complex }
import ./fourier { RingPlan, fold_in, folded_waves, zeros_change_nothing }
import ./latitude { Parallel }
import ./model
import ./order_sums { Parts, lift }
import ./refusal { Degree, Refusal }
import ./rings { Ring, within_one_turn }

// A batch shares each order's steps. It has fewer rings than this if they'd take too much memory.
const rings_per_batch = 1024

// A thread's job shares a plan among its rings of one size.
const rings_per_job = 16

internal fn evaluate(
  coefficients: Coefficients,
  rings: [Ring],
  batch_size: Size = rings_per_batch,
) -> List<List<F64>> fails Refusal {
  require batch_size > 0

  claim terminates
  claim never panics
  claim succeeds == every ring in rings { model.is_accepted(coefficients, ring) }
  claim if succeeds { are_values_of(result, coefficients, rings) }
  claim if fails reason { is_reason(reason, rings) }

  if rings.find_where(ring => not ring.first_longitude_radians.is_finite()) is some(index) {
    fail :longitude_not_finite(index)
  }

  // Sorting puts a ring next to its mirror image, and fills each vector with terms that grow alike.
  var indexes = List.filled_by(rings.size, index => index).filter(index => rings[index].points > 0)
  indexes.sort_by_int(index => rings[index].latitude.parallel.height)

  // Nothing after this visits an order that isn't used, since there may be 100,000 of them.
  orders = coefficients.used_orders()
  budget = Budget.new(coefficients, orders)
  var values = List.filled(rings.size, List<F64>()), first = 0
  while first < indexes.size {
    invariant has_done(first, indexes, values, coefficients, rings)
    decreases indexes.size - first

    offered = indexes[first..].first_items(batch_size)
    batch = evaluate_batch(coefficients, orders, budget, offered.map(index => rings[index]))
    count = batch.size
    for i, ring_values in take batch {
      invariant has_done(first + i, indexes, values, coefficients, rings)

      values[offered[i]] = ring_values
    }

    first += count
  }

  if not values.all(ring => ring.all(value => value.is_finite())) { fail :overflow }
  values
}

// True if a refusal names a ring whose longitude isn't finite, or is an overflow if there's none.
internal spec fn is_reason(reason: Refusal, rings: [Ring]) -> Bool {
  match reason {
    :longitude_not_finite(i) =>
      0 <= i < rings.size and not rings[i].first_longitude_radians.is_finite()
    :overflow => every ring in rings { ring.first_longitude_radians.is_finite() }
    else => false
  }
}

// True if the first `count` of the indexes have their values, and so do the rings with no points.
spec fn has_done(
  count: Int,
  indexes: [Int],
  values: [List<F64>],
  coefficients: Coefficients,
  rings: [Ring],
) -> Bool {
  values.size == rings.size and 0 <= count <= indexes.size and every index, ring in rings {
    if ring.points == 0 or indexes[..count].has(index) {
      is_ring_of(values[index], coefficients, ring)
    }
  }
}

// True if each ring has the values that it has alone.
internal spec fn are_values_of(
  values: [List<F64>],
  coefficients: Coefficients,
  rings: [Ring],
) -> Bool {
  values.size == rings.size and every i, ring in rings { is_ring_of(values[i], coefficients, ring) }
}

spec fn is_ring_of(values: [F64], coefficients: Coefficients, ring: Ring) -> Bool {
  values.size == ring.points and identical(values, model.ring_values(coefficients, ring))
}

// A ring, and where its parallel is among those of its batch.
data Placed { ring: Ring where it.points > 0, slot: Size }

// Returns the values of the first rings, as many as there's memory for.
fn evaluate_batch(
  coefficients: Coefficients,
  orders: [Degree],
  budget: Budget,
  rings: [Ring],
) -> List<List<F64>> {
  proved require are_used_orders(orders, coefficients.by_order)
  proved require budget == Budget.new(coefficients, orders)
  proved require every ring in rings { ring.points > 0 }

  claim min(rings.size, 1) <= result.size <= rings.size
  claim are_values_of(result, coefficients, rings[..result.size])

  var parallels = List<Parallel>(), placed = List<Placed>()
  for at, ring in rings {
    invariant placed.size == at and parallels.size <= at
    invariant budget.allows(parallels.size)
    invariant every i, each in placed {
      identical(each.ring, rings[i]) and parallels.get(each.slot) == rings[i].latitude.parallel
    }

    is_new = parallels.last() != ring.latitude.parallel
    if not budget.allows(parallels.size + Int(is_new)) { break }
    if is_new { parallels.push(ring.latitude.parallel) }
    placed.push(Placed { ring, slot: parallels.size - 1 })
  }

  sums = threads.map(orders, order => {
    order_sums.sum_order(order, coefficients.by_order[order], parallels)
  })

  proof sums_are_counted(sums, parallels.size)
  var values = List<List<F64>>()
  for job, job_values in take run_jobs(orders, sums, placed, coefficients) {
    invariant are_values_of(values, coefficients, rings[..min(job * rings_per_job, placed.size)])

    values.append(job_values)
  }

  values
}

proof fn sums_are_counted(sums: [List<Parts>], parallels: Size) {
  require every row in sums { row.size == parallels }

  claim sums.sum(row => row.size) == sums.size * parallels

  if sums.size > 0 { sums_are_counted(sums[..sums.size - 1], parallels) }
}

// True if the ring's slot holds each used order's sum on the ring's own parallel.
spec fn has_sums_for(
  placed: Placed,
  orders: [Degree],
  sums: [List<Parts>],
  coefficients: Coefficients,
) -> Bool {
  are_used_orders(orders, coefficients.by_order)
    and sums.size == orders.size
    and every i, order in orders {
      placed.slot < sums[i].size
        and identical(
          sums[i][placed.slot],
          model.order_sum(order, coefficients.by_order[order], placed.ring.latitude.parallel),
        )
    }
}

// Returns each job's rings. This is when a batch holds the most memory, and a sum takes 32 bytes.
fn run_jobs(
  orders: [Degree],
  sums: [List<Parts>],
  placed: [Placed],
  coefficients: Coefficients,
) -> List<List<List<F64>>> {
  spec held_bytes = 32 * sums.sum(row => row.size)
  spec pattern_bytes = 16 * coefficients.by_order.sum(column => column.size)

  proved require held_bytes <= max(300_000_000, pattern_bytes)
  proved require every each in placed { has_sums_for(each, orders, sums, coefficients) }

  threads.filled_by(placed.size.ceil_div(rings_per_job), job => {
    evaluate_job(orders, sums, placed.chunk_up_to(job, rings_per_job), coefficients)
  })
}

fn evaluate_job(
  orders: [Degree],
  sums: [List<Parts>],
  job: [Placed],
  coefficients: Coefficients,
) -> List<List<F64>> {
  proved require job.size > 0
  proved require every placed in job { has_sums_for(placed, orders, sums, coefficients) }

  claim result.size == job.size
  claim every i, placed in job { is_ring_of(result[i], coefficients, placed.ring) }

  var values = List<List<F64>>(), plan = RingPlan.new(job[0].ring.points)
  for at, placed in job {
    invariant model.plan_for(plan.points) is some(fresh) and identical(plan, fresh)
    invariant values.size == at

    // So a ring gets the same values whether its plan is new or left from the ring before.
    invariant every i in 0..at { is_ring_of(values[i], coefficients, job[i].ring) }

    if plan.points != placed.ring.points { plan = RingPlan.new(placed.ring.points) }
    folded = waves_around(orders, sums, placed, coefficients)
    ring_values = plan.values(folded).map(value => value / lift)
    prove is_ring_of(ring_values, coefficients, placed.ring) by {
      unfold model.ring_values(coefficients, placed.ring)
      unfold plan.modeled(model.waves(coefficients, placed.ring))
    }

    values.push(ring_values)
  }

  values
}

// Returns the waves at the ring's first point, times `lift`, and folded to fit its points.
fn waves_around(
  orders: [Degree],
  sums: [List<Parts>],
  placed: Placed,
  coefficients: Coefficients,
) -> List<Complex> {
  spec waves = model.waves(coefficients, placed.ring)

  proved require has_sums_for(placed, orders, sums, coefficients)

  claim identical(result, folded_waves(waves.size, waves, placed.ring.points))

  ring = placed.ring
  longitude = within_one_turn(ring.first_longitude_radians)
  var folded = List.filled(ring.points, Complex {})
  for i, order in orders {
    invariant identical(folded, folded_waves(order_after_last(orders[..i]), waves, ring.points))

    Parts { even, odd } = sums[i][placed.slot]
    sum = if ring.latitude.is_south { even - odd } else { even + odd }

    // A positive order stands for the negative one too.
    wave = if order == 0 {
      sum
    } else if longitude == 0.0 {
      sum * 2.0
    } else {
      sum * 2.0 * Complex.at_angle(F64(order) * longitude)
    }

    prove identical(wave, waves[order])
    proof zeros_change_nothing(order_after_last(orders[..i]), order, waves, ring.points)
    fold_in(edit folded, order, wave)
  }

  proof zeros_change_nothing(order_after_last(orders), waves.size, waves, ring.points)
  folded
}
