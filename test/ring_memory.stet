// Measures what each call holds for each of very many rings, and compares that with README.md.

import harmonics { Coefficients, Latitude, Ring }
import ./support/memory { peak_bytes }

const readme: [u8] = embed "../README.md"
const count = 4_000_000

fn main() {
  rings = List.filled_by(count, i => {
    Ring { latitude: Latitude.from_colatitude_degrees(180.0 * F64(i) / F64(count)), points: 1 }
  })

  (weights, values) = (rings.map(_ => 1.0 / F64(count)), rings.map(_ => [1.0].list()))
  before = peak_bytes()

  // The peak never falls, so the calls that hold the least go first.
  var sky = Coefficients.new()
  sky.set(2, 1, 1.0)
  _ = harmonics.evaluate(sky, rings)
  compare("`evaluate`, with what it returns", before)
  _ = harmonics.analyse(rings, weights, values, 2)
  compare("`analyse`", before)
  _ = harmonics.analyse(rings, weights, values, 2, refinements: 2)
  compare("`analyse`, with refinements", before)
}

// The figures are rounded, and the allocator's share varies, so a call may take a tenth more.
fn compare(call: Str, before: Int) {
  (held, stated) = ((peak_bytes() - before) / count, stated_bytes(call))
  Console.print("{call}: {held} bytes for each ring, and README.md gives {stated}")
  if held > stated + stated / 10 { panic("README.md understates the memory") }
}

// Reads the call's row of README.md's table. Without one, a reader would plan for nothing.
fn stated_bytes(call: Str) -> Int {
  row = readme.cut_bytes("\n| {call} | ").1 else return 0
  row.cut(' ').0.to_int() else panic("the row for {call} has no number")
}
