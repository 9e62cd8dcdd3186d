// Transforms a map's rings into a wave of each order.

import ./complex { Complex }
import ./fourier { RingPlan }
import ./harmonic_range { HarmonicRange }
import ./map_rows { Row }
import ./refusal { Degree }
import ./rings { within_one_turn }
import ./wide { Wide }

// A ring's largest value is scaled to this many bits for its transform. That leaves the most room
// for its smallest, and enough for the sum of any number of points.
const transform_bits = 960

// One order's sum of weight * value * e^(-i * order * longitude), over a parallel's points in each
// hemisphere.
internal data Waves { north: Wide = wide.zero, south: Wide = wide.zero }

// True if each parallel has some rows, and each row has some points.
internal spec fn has_points(by_parallel: [[Row]]) -> Bool {
  every rows in by_parallel {
    rows.size > 0 and every row in rows { row.ring.points > 0 }
  }
}

// Returns each parallel's waves, from the lowest order up.
internal fn waves_of_job(job: [[Row]], wanted: HarmonicRange) -> List<List<Waves>> {
  proved require job.size > 0, has_points(job)

  claim never panics
  claim result.size == job.size and every waves in result { waves.size == wanted.order_count() }

  var all = List<List<Waves>>(), plan = RingPlan.new(job[0][0].ring.points)
  for same_parallel in job {
    var waves = List.filled(wanted.order_count(), Waves {})
    for row in same_parallel {
      if plan.points != row.ring.points { plan = RingPlan.new(row.ring.points) }
      add_row(edit waves, row, plan, wanted.lowest_order)
    }

    all.push(waves)
  }

  all
}

// Adds one ring to its hemisphere's wave of each order.
fn add_row(edit waves: [Waves], row: Row, plan: RingPlan, lowest_order: Degree) {
  require plan.points == row.ring.points

  shift = transform_bits - row.value_bits()
  spectrum = plan.spectrum(row.values.map(value => value.ldexp(shift)))

  (weight, weight_bits) = row.weight.frexp()
  longitude = within_one_turn(row.ring.first_longitude_radians)
  for at, edit both in waves {
    order = lowest_order + at
    sum = spectrum[order % plan.points] * weight
    turned = if order == 0 {
      Complex { re: sum.re }
    } else if longitude == 0.0 {
      sum
    } else {
      sum * Complex.at_angle(-F64(order) * longitude)
    }

    edit wave = if row.ring.latitude.is_south { both.south } else { both.north }
    wave = wave.plus(Wide.new(turned, weight_bits - shift))
  }
}
