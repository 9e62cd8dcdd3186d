// Times patterns with a few high orders on catalogues of sources, and panics if they're slow. It
// counts the time on all cores together, which other programs that are running hardly change.

import cores
import harmonics { Coefficients, Latitude, Ring, max_degree }
import unix { Process }

fn main() {
  evaluating_a_catalogue()
  refining_on_a_catalogue()

  // Threads that wait for each other would blur the comparison.
  cores.at_most(1)
  for call in Call.all {
    for (points, longitude) in [(1, 0.0), (3, 0.5), (8, 0.0)] {
      rings = catalogue(40_000)
        .map(ring => { Ring { ..ring, points, first_longitude_radians: longitude } })

      unused_orders_take_no_time(call, rings)
    }
  }
}

type Call = evaluate_one_order | evaluate_spread_orders | analyse | refine

// A hundred times as many unused orders may add only what a higher starting term takes. Each time
// is the best of several, taken in turn, so that a busy moment doesn't decide it.
fn unused_orders_take_no_time(call: Call, rings: [Ring]) {
  var low = F64.infinity(), high = F64.infinity()
  for _ in 0..5 {
    low = min(low, seconds_for(call, rings, max_degree / 100))
    high = min(high, seconds_for(call, rings, max_degree))
  }

  check_time("{call.name}, with {rings[0].points} points", high, 2.5 * low)
}

fn seconds_for(call: Call, rings: [Ring], order: Int) -> F64 {
  var sky = Coefficients.new()
  sky.set(order, order, 1.0)
  if call == :evaluate_spread_orders {
    for lower in [0, order / 2] { sky.set(lower, lower, 1.0) }
  }

  weights = rings.map(_ => 1e-6)
  values = rings.map(ring => List.filled(ring.points, 1.0))
  start = seconds_used()
  match call {
    :evaluate_one_order | :evaluate_spread_orders => _ = harmonics.evaluate(sky, rings)
    :analyse => _ = harmonics.analyse(rings, weights, values, order, order)
    :refine => _ = harmonics.analyse(rings, weights, values, order, order, refinements: 1)
  }

  seconds_used() - start
}

fn evaluating_a_catalogue() {
  var sky = Coefficients.new()
  sky.set(max_degree, max_degree, 1.0)
  rings = catalogue(2_000_000)
  start = seconds_used()
  value = harmonics.evaluate(sky, rings)[1_000_000][0]
  check_time("evaluating a catalogue", seconds_used() - start, 5.0)
  if (value - 10.657452429).abs() > 1e-8 { panic("the middle ring has {value}") }
}

fn refining_on_a_catalogue() {
  rings = catalogue(100_000)
  (weights, values) = (rings.map(_ => 0.00001), rings.map(_ => [1.0].list()))
  start = seconds_used()
  sky = harmonics.analyse(rings, weights, values, max_degree, max_degree, refinements: 1)
  check_time("refining on a catalogue", seconds_used() - start, 2.0)
  found = sky.get(max_degree, max_degree)
  if (found.re - 0.025527826219).hypot(found.im) > 1e-10 { panic("the coefficient is {found}") }
}

fn catalogue(count: Size) -> List<Ring> {
  List.filled_by(count, i => {
    degrees = 180.0 * (F64(i) + 0.3) / F64(count)
    Ring { latitude: Latitude.from_colatitude_degrees(degrees), points: 1 }
  })
}

fn check_time(job: Str, seconds: F64, limit: F64) {
  Console.print("{job}: {seconds.to_fixed(3)} s, of {limit.to_fixed(3)} s")
  if seconds > limit { panic("{job} took too long") }
}

fn seconds_used() -> F64 {
  :ok(user, system, _) = Process.resource_usage() else panic("the time used can't be read")
  F64(user + system) / 1e6
}
