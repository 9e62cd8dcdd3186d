// Evaluates a pattern around rings of latitude. The rings go in batches. A batch first adds up each
// used order on each of its parallels, and then its jobs turn those sums into each ring's values.
//
// Rings are grouped only to share work whose result is the same for each of them, so the grouping
// never shows in a value.

import parallel as threads
import ./batch_sums { BatchSums, Placed }
import ./budget { Budget }
import ./coefficients { Coefficients, are_used_orders }
import ./fourier { RingPlan }
import ./latitude { Parallel }
import ./model
import ./order_sums { ring_lift }
import ./refusal { Degree, Refusal }
import ./rings { Ring }

// A batch shares each order's steps. It has fewer rings than this if they'd take too much memory.
const rings_per_batch = 1024

// A thread's job shares a plan among its rings of one size.
const rings_per_job = 16

internal fn evaluate(
  pattern: Coefficients,
  rings: [Ring],
  batch_size: Size = rings_per_batch,
) -> List<List<F64>> fails Refusal {
  require batch_size > 0

  claim terminates
  claim never panics
  claim succeeds == every ring in rings { model.is_accepted(pattern, ring) }
  claim if succeeds { are_values_of(result, pattern, rings) }
  claim if fails reason { is_reason(reason, rings) }

  if rings.find_where(ring => not ring.first_longitude_radians.is_finite()) is some(index) {
    fail :longitude_not_finite(index)
  }

  // Sorting puts a ring next to its mirror image, and fills each vector with terms that grow alike.
  var indexes = List.filled_by(rings.size, index => index).filter(index => rings[index].points > 0)
  indexes.sort_by_int(index => rings[index].latitude.parallel.height)

  // Nothing after this visits an order that isn't used, since there may be 100,000 of them.
  orders = pattern.used_orders()
  budget = Budget.new(pattern, orders)
  var values = List.filled(rings.size, List<F64>()), first = 0
  while first < indexes.size {
    invariant has_done(first, indexes, values, pattern, rings)
    decreases indexes.size - first

    offered = indexes[first..].first_items(batch_size)
    batch = evaluate_batch(pattern, orders, budget, offered.map(index => rings[index]))
    count = batch.size
    for i, ring_values in take batch {
      invariant has_done(first + i, indexes, values, pattern, rings)

      values[offered[i]] = ring_values
    }

    first += count
  }

  if not values.all(ring => ring.all(value => value.is_finite())) { fail :overflow }
  values
}

// True if a refusal names a ring whose longitude isn't finite, or is an overflow if there's none.
internal spec fn is_reason(reason: Refusal, rings: [Ring]) -> Bool {
  match reason {
    :longitude_not_finite(i) =>
      0 <= i < rings.size and not rings[i].first_longitude_radians.is_finite()
    :overflow => every ring in rings { ring.first_longitude_radians.is_finite() }
    else => false
  }
}

// True if the first `count` of the indexes have their values, and so do the rings with no points.
spec fn has_done(
  count: Int,
  indexes: [Int],
  values: [List<F64>],
  pattern: Coefficients,
  rings: [Ring],
) -> Bool {
  values.size == rings.size and 0 <= count <= indexes.size and every index, ring in rings {
    if ring.points == 0 or indexes[..count].has(index) { is_ring_of(values[index], pattern, ring) }
  }
}

// True if each ring has the values that it has alone.
internal spec fn are_values_of(values: [List<F64>], pattern: Coefficients, rings: [Ring]) -> Bool {
  values.size == rings.size and every i, ring in rings { is_ring_of(values[i], pattern, ring) }
}

spec fn is_ring_of(values: [F64], pattern: Coefficients, ring: Ring) -> Bool {
  values.size == ring.points and identical(values, model.ring_values(pattern, ring))
}

// Returns the values of the first rings, as many as there's memory for.
fn evaluate_batch(
  pattern: Coefficients,
  orders: [Degree],
  budget: Budget,
  rings: [Ring],
) -> List<List<F64>> {
  proved require are_used_orders(orders, pattern.by_order), budget == Budget.new(pattern, orders)
  proved require every ring in rings { ring.points > 0 }

  claim min(rings.size, 1) <= result.size <= rings.size
  claim are_values_of(result, pattern, rings[..result.size])

  var parallels = List<Parallel>(), placed = List<Placed>()
  for at, ring in rings {
    invariant placed.size == at and parallels.size <= at
    invariant budget.allows(parallels.size)
    invariant every i, each in placed {
      identical(each.ring, rings[i]) and parallels.get(each.slot) == rings[i].latitude.parallel
    }

    is_new = parallels.last() != ring.latitude.parallel
    if not budget.allows(parallels.size + Int(is_new)) { break }
    if is_new { parallels.push(ring.latitude.parallel) }
    placed.push(Placed { ring, slot: parallels.size - 1 })
  }

  sums = BatchSums.new(pattern, orders, parallels)
  var values = List<List<F64>>()
  for job, job_values in take run_jobs(sums, placed) {
    invariant are_values_of(values, pattern, rings[..min(job * rings_per_job, placed.size)])

    values.append(job_values)
  }

  values
}

// Returns each job's rings. This is when a batch holds the most memory, and a sum takes 32 bytes.
fn run_jobs(sums: BatchSums, placed: [Placed]) -> List<List<List<F64>>> {
  spec held_bytes = 32 * sums.by_order.sum(row => row.size)
  spec pattern_bytes = 16 * sums.pattern.by_order.sum(column => column.size)

  proved require held_bytes <= max(300_000_000, pattern_bytes)
  proved require every each in placed { sums.are_right_for(each) }

  threads.filled_by(placed.size.ceil_div(rings_per_job), job => {
    evaluate_job(sums, placed.chunk_up_to(job, rings_per_job))
  })
}

fn evaluate_job(sums: BatchSums, job: [Placed]) -> List<List<F64>> {
  proved require job.size > 0
  proved require every placed in job { sums.are_right_for(placed) }

  claim result.size == job.size
  claim every i, placed in job { is_ring_of(result[i], sums.pattern, placed.ring) }

  var values = List<List<F64>>(), plan = RingPlan.new(job[0].ring.points)
  for at, placed in job {
    invariant model.plan_for(plan.points) is some(fresh) and identical(plan, fresh)
    invariant values.size == at

    // So a ring gets the same values whether its plan is new or left from the ring before.
    invariant every i in 0..at { is_ring_of(values[i], sums.pattern, job[i].ring) }

    if plan.points != placed.ring.points { plan = RingPlan.new(placed.ring.points) }
    ring_values = plan.values(sums.folded_waves_at(placed)).map(value => value / ring_lift)
    prove is_ring_of(ring_values, sums.pattern, placed.ring) by {
      unfold model.ring_values(sums.pattern, placed.ring)
      unfold plan.modeled(model.waves(sums.pattern, placed.ring))
    }

    values.push(ring_values)
  }

  values
}
