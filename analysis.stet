// Turns a map back into coefficients. Each one is a sum over all the rings, so the order of its
// terms decides its bits. That order comes only from what the rings hold, and never from how
// they're listed, the degree and orders that are asked for, or the number of cores.

import parallel as threads
import ./coefficients { Coefficients }
import ./complex { Complex }
import ./evaluation
import ./fourier { RingPlan }
import ./latitude { Parallel }
import ./map_rows { Row, check_map, in_fixed_order, is_fault, is_map, rows_of }
import ./projection { CoefficientLift, Waves }
import ./refusal { Degree, Refusal, check_harmonic }
import ./rings { Ring, within_one_turn }
import ./wide { Wide, WideReal }

// A batch shares each order's steps. Its size shows in the bits, so it can't follow the memory
// that's free, as a batch of `evaluate` does. This many fit the limit with any number of orders.
const parallels_per_batch = 512

// A thread's job shares a plan among its rings of one size.
const parallels_per_job = 8

// A ring's largest value is scaled to this many bits for its transform. That leaves the most room
// for its smallest, and enough for the sum of any number of points.
const ring_bits = 960

// A lane drops a term below 2^-960, rather than work with floats that have too few digits. With
// this lift, no number of those could add up to the smallest float.
const high_lift = CoefficientLift { bits: 176 }

// That lift overflows from about 1e250. With this one, only a sum that's beyond the floats does.
const low_lift = CoefficientLift { bits: -64 }

// The harmonics that are asked for.
internal data Harmonics { degree: Degree, lowest_order: Degree, highest_order: Degree }
  where lowest_order <= highest_order <= degree

internal fn Harmonics.new(degree: Int, lowest_order: Int, highest_order: Int) -> Harmonics
    fails Refusal {
  check_harmonic(degree, lowest_order)
  check_harmonic(degree, highest_order)
  if lowest_order > highest_order { fail :orders_reversed(lowest_order, highest_order) }
  Harmonics { degree, lowest_order, highest_order }
}

fn Harmonics.order_count(self) -> Size { @highest_order - @lowest_order + 1 }

// True if the columns have a place for each of the harmonics, and for no other.
internal spec fn Harmonics.fill(self, columns: [List<Complex>]) -> Bool {
  columns.size == @highest_order + 1 and every order, column in columns {
    column.size == if order < @lowest_order { 0 } else { @degree - order + 1 }
  }
}

internal fn analyse(
  rings: [Ring],
  weights: [F64],
  values: [List<F64>],
  wanted: Harmonics,
  refinements: Int,
) -> Coefficients fails Refusal {
  claim terminates
  claim never panics
  claim (refinements >= 0 and is_map(rings, weights, values))
    == (succeeds or fails :overflow or fails :refinements_diverge)
  claim if succeeds { wanted.fill(result.by_order) and result.is_finite() }
  claim if fails reason {
    if refinements < 0 {
      reason is :negative_refinements(count) and count == refinements
    } else {
      reason is :overflow
        or (reason is :refinements_diverge and refinements > 0)
        or is_fault(reason, rings, weights, values)
    }
  }

  if refinements < 0 { fail :negative_refinements(refinements) }
  check_map(rings, weights, values)

  // Nothing after this sees the order that the rings came in.
  refined(in_fixed_order(rows_of(rings, weights, values)), wanted, refinements)
}

fn refined(rows: [Row], wanted: Harmonics, refinements: Int) -> Coefficients fails Refusal {
  proved require every row in rows { row.ring.points > 0 }

  claim never panics
  claim succeeds or fails :overflow or (fails :refinements_diverge and refinements > 0)
  claim if succeeds { wanted.fill(result.by_order) and result.is_finite() }

  var pattern = Coefficients.from_columns(columns_for(rows, wanted))
  if refinements == 0 { return pattern }

  // Twice the size is four times its square.
  squared = squared_size(rows)
  limit = WideReal { ..squared, fraction: 4.0 * squared.fraction }
  for _ in 0..refinements {
    left = remainder(rows, pattern)
    var left_rows = List<Row>()
    for i, row in rows { left_rows.push(Row { ..row, values: left[i] }) }
    if squared_size(left_rows).is_above(limit) { fail :refinements_diverge }
    pattern = pattern.plus(columns_for(in_fixed_order(left_rows), wanted))
  }

  pattern
}

// Returns the sum of |weight| * value^2 over the points, which may be far outside the floats. It's
// added up in the order of the rows, on any number of cores.
fn squared_size(rows: [Row]) -> WideReal {
  shares = threads.map(rows, row => {
    value_bits = row.value_bits()
    var squares = 0.0
    for value in row.values { squares += value.ldexp(-value_bits).powi(2) }
    (weight, weight_bits) = row.weight.abs().frexp()
    WideReal.new(weight * squares, weight_bits + 2 * value_bits)
  })

  var sum = WideReal {}
  for share in shares { sum = sum.plus(share) }
  sum
}

// Returns what's left of each row once a pattern is taken from it.
fn remainder(rows: [Row], pattern: Coefficients) -> List<List<F64>> fails Refusal {
  claim succeeds or fails :overflow
  claim if succeeds {
    result.size == rows.size and every i, row in rows { result[i].size == row.values.size }
  }

  var left = evaluation.evaluate(pattern, rows.map(row => row.ring))
  for i, edit values in left {
    for j, edit value in values { value = rows[i].values[j] - value }
  }

  if not left.all(values => values.all(value => value.is_finite())) { fail :overflow }
  left
}

// Returns a column of coefficients for each order up to the highest. Those below the lowest are
// empty.
fn columns_for(rows: [Row], wanted: Harmonics) -> List<List<Complex>> {
  proved require every row in rows { row.ring.points > 0 }

  claim never panics
  claim wanted.fill(result)

  var columns = lifted_columns(rows, wanted, high_lift)
  if columns.all(column => column.all(sum => sum.is_finite())) {
    for edit column in columns {
      for edit sum in column { sum = sum.ldexp(-high_lift.bits) }
    }

    return columns
  }

  // A map this large is summed again. Its small coefficients still come from the first sums.
  lower = lifted_columns(rows, wanted, low_lift)
  for order, edit column in columns {
    for at, edit sum in column {
      low = lower[order][at]
      sum = Complex { re: unlifted(sum.re, low.re), im: unlifted(sum.im, low.im) }
    }
  }

  columns
}

// Takes a sum with each lift. An overflow never goes away, so one that's finite is right.
fn unlifted(high: F64, low: F64) -> F64 {
  if high.is_finite() { high.ldexp(-high_lift.bits) } else { low.ldexp(-low_lift.bits) }
}

// Returns the columns, 2^lift.bits times too large.
fn lifted_columns(rows: [Row], wanted: Harmonics, lift: CoefficientLift) -> List<List<Complex>> {
  proved require every row in rows { row.ring.points > 0 }

  claim never panics
  claim wanted.fill(result)

  var columns = List.filled_by(wanted.highest_order + 1, order => {
    List.filled(if order < wanted.lowest_order { 0 } else { wanted.degree - order + 1 }, Complex {})
  })

  by_parallel = rows.chunks_by(row => row.ring.latitude.parallel)
  for batch in by_parallel.chunks(parallels_per_batch) {
    invariant wanted.fill(columns)

    proof pattern_is_a_triangle(columns, wanted, 0)
    add_batch(edit columns, batch, wanted, lift)
  }

  columns
}

// So the more orders there are, the more memory their waves may take.
proof fn pattern_is_a_triangle(columns: [List<Complex>], wanted: Harmonics, first: Int) {
  spec count = columns.size - max(first, wanted.lowest_order)

  require wanted.fill(columns), 0 <= first <= columns.size

  claim 2 * columns[first..].sum(column => column.size) >= count * (count + 1)

  decreases columns.size - first

  if first < columns.size { pattern_is_a_triangle(columns, wanted, first + 1) }
}

// True if each parallel has some rows, and each row has some points.
spec fn has_points(by_parallel: [[Row]]) -> Bool {
  every rows in by_parallel {
    rows.size > 0 and every row in rows { row.ring.points > 0 }
  }
}

// A batch has a list of rows for each of its parallels. It holds 48 bytes of waves for each order
// on each of those.
fn add_batch(
  edit columns: [List<Complex>],
  batch: [[Row]],
  wanted: Harmonics,
  lift: CoefficientLift,
) {
  spec held_bytes = 48 * wanted.order_count() * batch.size
  spec pattern_bytes = 16 * (old columns).sum(column => column.size)

  // The last third is for the allocator, as it is in budget.stet.
  proved require held_bytes <= max(300_000_000, pattern_bytes) / 3 * 2
  proved require wanted.fill(columns), has_points(batch)

  claim never panics
  claim wanted.fill(columns)

  var parallels = List<Parallel>()
  for same_parallel in batch { parallels.push(same_parallel[0].ring.latitude.parallel) }
  jobs = threads.filled_by(batch.size.ceil_div(parallels_per_job), job => {
    waves_of_job(batch.chunk_up_to(job, parallels_per_job), wanted)
  })

  prove every job, each in jobs {
    each.size == min(parallels_per_job, batch.size - job * parallels_per_job)
      and every waves in each { waves.size == wanted.order_count() }
  }

  columns[wanted.lowest_order..].parallel_each((at, edit column) => {
    var waves = List<Waves>()
    for i in 0..parallels.size {
      waves.push(jobs[i / parallels_per_job][i % parallels_per_job][at])
    }

    projection.add_order(edit column, wanted.lowest_order + at, parallels, waves, lift)
  })
}

// Returns each parallel's waves, from the lowest order up.
fn waves_of_job(job: [[Row]], wanted: Harmonics) -> List<List<Waves>> {
  proved require job.size > 0, has_points(job)

  claim never panics
  claim result.size == job.size and every waves in result { waves.size == wanted.order_count() }

  var all = List<List<Waves>>(), plan = RingPlan.new(job[0][0].ring.points)
  for same_parallel in job {
    var waves = List.filled(wanted.order_count(), Waves {})
    for row in same_parallel {
      if plan.points != row.ring.points { plan = RingPlan.new(row.ring.points) }
      add_row(edit waves, row, plan, wanted.lowest_order)
    }

    all.push(waves)
  }

  all
}

// Adds one ring to its hemisphere's wave of each order.
fn add_row(edit waves: [Waves], row: Row, plan: RingPlan, lowest_order: Degree) {
  require plan.points == row.ring.points

  shift = ring_bits - row.value_bits()
  spectrum = plan.spectrum(row.values.map(value => value.ldexp(shift)))

  (weight, weight_bits) = row.weight.frexp()
  longitude = within_one_turn(row.ring.first_longitude_radians)
  for at, edit both in waves {
    order = lowest_order + at
    sum = spectrum[order % plan.points] * weight
    turned = if order == 0 {
      Complex { re: sum.re }
    } else if longitude == 0.0 {
      sum
    } else {
      sum * Complex.at_angle(-F64(order) * longitude)
    }

    edit wave = if row.ring.latitude.is_south { both.south } else { both.north }
    wave = wave.plus(Wide.new(turned, weight_bits - shift))
  }
}
