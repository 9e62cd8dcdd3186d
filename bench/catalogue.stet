// Times patterns with a few high orders on catalogues of sources, and panics if they're slow. It
// counts the time on all cores together, which other programs that are running hardly change.

import harmonics { Coefficients, Latitude, Ring, max_degree }
import unix { Process }

fn main() {
  evaluating_a_catalogue()
  refining_on_a_catalogue()
}

fn evaluating_a_catalogue() {
  var sky = Coefficients.new()
  sky.set(max_degree, max_degree, 1.0)
  rings = catalogue(2_000_000)
  start = seconds_used()
  value = harmonics.evaluate(sky, rings)[1_000_000][0]
  check_time("evaluating a catalogue", seconds_used() - start, 5.0)
  if (value - 10.657452429).abs() > 1e-8 { panic("the middle ring has {value}") }
}

fn refining_on_a_catalogue() {
  rings = catalogue(100_000)
  (weights, values) = (rings.map(_ => 0.00001), rings.map(_ => [1.0].list()))
  start = seconds_used()
  sky = harmonics.analyse(rings, weights, values, max_degree, max_degree, refinements: 1)
  check_time("refining on a catalogue", seconds_used() - start, 2.0)
  found = sky.get(max_degree, max_degree)
  if (found.re - 0.025527826219).hypot(found.im) > 1e-10 { panic("the coefficient is {found}") }
}

fn catalogue(count: Size) -> List<Ring> {
  List.filled_by(count, i => {
    degrees = 180.0 * (F64(i) + 0.3) / F64(count)
    Ring { latitude: Latitude.from_colatitude_degrees(degrees), points: 1 }
  })
}

fn check_time(job: Str, seconds: F64, limit: F64) {
  Console.print("{job}: {seconds.to_fixed(2)} s, of {limit.to_fixed(2)} s")
  if seconds > limit { panic("{job} took too long") }
}

fn seconds_used() -> F64 {
  :ok(user, system, _) = Process.resource_usage() else panic("the time used can't be read")
  F64(user + system) / 1e6
}
