// Adds up a map's coefficients, a batch of parallels at a time. A batch first finds each parallel's
// waves, and then adds each order's waves to its column.

import parallel as threads
import ./complex { Complex }
import ./harmonic_range { HarmonicRange }
import ./latitude { Parallel }
import ./map_rows { Row }
import ./projection { CoefficientLift }
import ./waves { Waves, has_points, waves_of_job }

// A batch shares each order's steps. Its size shows in the bits, so it can't follow the memory
// that's free, as a batch of `evaluate` does. This many fit the limit with any number of orders.
const parallels_per_batch = 512

// A thread's job shares a plan among its rings of one size.
const parallels_per_job = 8

// Returns the columns, 2^lift.bits times too large.
internal fn lifted_columns(
  rows: [Row],
  wanted: HarmonicRange,
  lift: CoefficientLift,
) -> List<List<Complex>> {
  proved require every row in rows { row.ring.points > 0 }

  claim never panics
  claim wanted.is_filled_by(result)

  var columns = wanted.zero_columns()
  by_parallel = rows.chunks_by(row => row.ring.latitude.parallel)
  for batch in by_parallel.chunks(parallels_per_batch) {
    proof pattern_is_a_triangle(columns, wanted, 0)
    add_batch(edit columns, batch, wanted, lift)
  }

  columns
}

// So the more orders there are, the more memory their waves may take.
proof fn pattern_is_a_triangle(columns: [List<Complex>], wanted: HarmonicRange, first: Int) {
  spec count = columns.size - max(first, wanted.lowest_order)

  require wanted.is_filled_by(columns), 0 <= first <= columns.size

  claim 2 * columns[first..].sum(column => column.size) >= count * (count + 1)

  decreases columns.size - first

  if first < columns.size { pattern_is_a_triangle(columns, wanted, first + 1) }
}

// A batch has a list of rows for each of its parallels. It holds 48 bytes of waves for each order
// on each of those.
fn add_batch(
  edit columns: [List<Complex>],
  batch: [[Row]],
  wanted: HarmonicRange,
  lift: CoefficientLift,
) {
  spec held_bytes = 48 * wanted.order_count() * batch.size
  spec pattern_bytes = 16 * (old columns).sum(column => column.size)

  // The last third is for the allocator, as it is in budget.stet.
  proved require held_bytes <= max(300_000_000, pattern_bytes) / 3 * 2
  proved require wanted.is_filled_by(columns), has_points(batch)

  claim never panics
  claim wanted.is_filled_by(columns)

  var parallels = List<Parallel>()
  for same_parallel in batch { parallels.push(same_parallel[0].ring.latitude.parallel) }
  jobs = threads.filled_by(batch.size.ceil_div(parallels_per_job), job => {
    waves_of_job(batch.chunk_up_to(job, parallels_per_job), wanted)
  })

  prove every job, each in jobs {
    each.size == min(parallels_per_job, batch.size - job * parallels_per_job)
      and every waves in each { waves.size == wanted.order_count() }
  }

  columns[wanted.lowest_order..].parallel_each((at, edit column) => {
    var waves = List<Waves>()
    for i in 0..parallels.size {
      waves.push(jobs[i / parallels_per_job][i % parallels_per_job][at])
    }

    projection.add_order(edit column, wanted.lowest_order + at, parallels, waves, lift)
  })
}
