// Turns a map back into coefficients. Each one is a sum over all the rings, so the order of its
// terms decides its bits. That order comes only from what the rings hold, and never from how
// they're listed, the degree and orders that are asked for, or the number of cores.

import parallel as threads
import ./coefficients { Coefficients }
import ./complex { Complex }
import ./fourier { RingPlan }
import ./harmonic_range { HarmonicRange }
import ./latitude { Parallel }
import ./map_rows { Row, check_map, in_fixed_order, is_fault, is_map, rows_of }
import ./projection { CoefficientLift, Waves }
import ./refinement
import ./refusal { Degree, Refusal }
import ./rings { Ring, within_one_turn }
import ./wide { Wide }

// A batch shares each order's steps. Its size shows in the bits, so it can't follow the memory
// that's free, as a batch of `evaluate` does. This many fit the limit with any number of orders.
const parallels_per_batch = 512

// A thread's job shares a plan among its rings of one size.
const parallels_per_job = 8

// A ring's largest value is scaled to this many bits for its transform. That leaves the most room
// for its smallest, and enough for the sum of any number of points.
const ring_bits = 960

// A lane drops a term below 2^-960, rather than work with floats that have too few digits. With
// this lift, no number of those could add up to the smallest float.
const high_lift = CoefficientLift { bits: 176 }

// That lift overflows from about 1e250. With this one, only a sum that's beyond the floats does.
const low_lift = CoefficientLift { bits: -64 }

internal fn analyse(
  rings: [Ring],
  weights: [F64],
  values: [List<F64>],
  wanted: HarmonicRange,
  refinements: Int,
) -> Coefficients fails Refusal {
  claim terminates
  claim never panics
  claim (refinements >= 0 and is_map(rings, weights, values))
    == (succeeds or fails :overflow or fails :refinements_diverge)
  claim if succeeds { wanted.is_filled_by(result.by_order) and result.is_finite() }
  claim if fails reason {
    if refinements < 0 {
      reason is :negative_refinements(count) and count == refinements
    } else {
      reason is :overflow
        or (reason is :refinements_diverge and refinements > 0)
        or is_fault(reason, rings, weights, values)
    }
  }

  if refinements < 0 { fail :negative_refinements(refinements) }
  check_map(rings, weights, values)

  // Nothing after this sees the order that the rings came in.
  rows = in_fixed_order(rows_of(rings, weights, values))
  pattern = Coefficients.from_columns(columns_for(rows, wanted))
  if refinements == 0 { pattern } else { refinement.refined(pattern, rows, wanted, refinements) }
}

// Returns a column of coefficients for each order up to the highest. Those below the lowest are
// empty.
internal fn columns_for(rows: [Row], wanted: HarmonicRange) -> List<List<Complex>> {
  proved require every row in rows { row.ring.points > 0 }

  claim never panics
  claim wanted.is_filled_by(result)

  var columns = lifted_columns(rows, wanted, high_lift)
  if columns.all(column => column.all(sum => sum.is_finite())) {
    for edit column in columns {
      for edit sum in column { sum = sum.ldexp(-high_lift.bits) }
    }

    return columns
  }

  // A map this large is summed again. Its small coefficients still come from the first sums.
  lower = lifted_columns(rows, wanted, low_lift)
  for order, edit column in columns {
    for at, edit sum in column {
      low = lower[order][at]
      sum = Complex { re: unlifted(sum.re, low.re), im: unlifted(sum.im, low.im) }
    }
  }

  columns
}

// Takes a sum with each lift. An overflow never goes away, so one that's finite is right.
fn unlifted(high: F64, low: F64) -> F64 {
  if high.is_finite() { high.ldexp(-high_lift.bits) } else { low.ldexp(-low_lift.bits) }
}

// Returns the columns, 2^lift.bits times too large.
fn lifted_columns(
  rows: [Row],
  wanted: HarmonicRange,
  lift: CoefficientLift,
) -> List<List<Complex>> {
  proved require every row in rows { row.ring.points > 0 }

  claim never panics
  claim wanted.is_filled_by(result)

  var columns = List.filled_by(wanted.highest_order + 1, order => {
    List.filled(if order < wanted.lowest_order { 0 } else { wanted.degree - order + 1 }, Complex {})
  })

  by_parallel = rows.chunks_by(row => row.ring.latitude.parallel)
  for batch in by_parallel.chunks(parallels_per_batch) {
    invariant wanted.is_filled_by(columns)

    proof pattern_is_a_triangle(columns, wanted, 0)
    add_batch(edit columns, batch, wanted, lift)
  }

  columns
}

// So the more orders there are, the more memory their waves may take.
proof fn pattern_is_a_triangle(columns: [List<Complex>], wanted: HarmonicRange, first: Int) {
  spec count = columns.size - max(first, wanted.lowest_order)

  require wanted.is_filled_by(columns), 0 <= first <= columns.size

  claim 2 * columns[first..].sum(column => column.size) >= count * (count + 1)

  decreases columns.size - first

  if first < columns.size { pattern_is_a_triangle(columns, wanted, first + 1) }
}

// True if each parallel has some rows, and each row has some points.
spec fn has_points(by_parallel: [[Row]]) -> Bool {
  every rows in by_parallel {
    rows.size > 0 and every row in rows { row.ring.points > 0 }
  }
}

// A batch has a list of rows for each of its parallels. It holds 48 bytes of waves for each order
// on each of those.
fn add_batch(
  edit columns: [List<Complex>],
  batch: [[Row]],
  wanted: HarmonicRange,
  lift: CoefficientLift,
) {
  spec held_bytes = 48 * wanted.order_count() * batch.size
  spec pattern_bytes = 16 * (old columns).sum(column => column.size)

  // The last third is for the allocator, as it is in budget.stet.
  proved require held_bytes <= max(300_000_000, pattern_bytes) / 3 * 2
  proved require wanted.is_filled_by(columns), has_points(batch)

  claim never panics
  claim wanted.is_filled_by(columns)

  var parallels = List<Parallel>()
  for same_parallel in batch { parallels.push(same_parallel[0].ring.latitude.parallel) }
  jobs = threads.filled_by(batch.size.ceil_div(parallels_per_job), job => {
    waves_of_job(batch.chunk_up_to(job, parallels_per_job), wanted)
  })

  prove every job, each in jobs {
    each.size == min(parallels_per_job, batch.size - job * parallels_per_job)
      and every waves in each { waves.size == wanted.order_count() }
  }

  columns[wanted.lowest_order..].parallel_each((at, edit column) => {
    var waves = List<Waves>()
    for i in 0..parallels.size {
      waves.push(jobs[i / parallels_per_job][i % parallels_per_job][at])
    }

    projection.add_order(edit column, wanted.lowest_order + at, parallels, waves, lift)
  })
}

// Returns each parallel's waves, from the lowest order up.
fn waves_of_job(job: [[Row]], wanted: HarmonicRange) -> List<List<Waves>> {
  proved require job.size > 0, has_points(job)

  claim never panics
  claim result.size == job.size and every waves in result { waves.size == wanted.order_count() }

  var all = List<List<Waves>>(), plan = RingPlan.new(job[0][0].ring.points)
  for same_parallel in job {
    var waves = List.filled(wanted.order_count(), Waves {})
    for row in same_parallel {
      if plan.points != row.ring.points { plan = RingPlan.new(row.ring.points) }
      add_row(edit waves, row, plan, wanted.lowest_order)
    }

    all.push(waves)
  }

  all
}

// Adds one ring to its hemisphere's wave of each order.
fn add_row(edit waves: [Waves], row: Row, plan: RingPlan, lowest_order: Degree) {
  require plan.points == row.ring.points

  shift = ring_bits - row.value_bits()
  spectrum = plan.spectrum(row.values.map(value => value.ldexp(shift)))

  (weight, weight_bits) = row.weight.frexp()
  longitude = within_one_turn(row.ring.first_longitude_radians)
  for at, edit both in waves {
    order = lowest_order + at
    sum = spectrum[order % plan.points] * weight
    turned = if order == 0 {
      Complex { re: sum.re }
    } else if longitude == 0.0 {
      sum
    } else {
      sum * Complex.at_angle(-F64(order) * longitude)
    }

    edit wave = if row.ring.latitude.is_south { both.south } else { both.north }
    wave = wave.plus(Wide.new(turned, weight_bits - shift))
  }
}
