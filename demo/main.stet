// Follows one order from far below the smallest float up to ordinary size, and then draws a small
// sky.

import harmonics { Coefficients, Latitude, Ring }

const shades = " .:-=+*#%@"
const rows = 22
const columns = 76

fn main() {
  latitude = Latitude.from_degrees(71.0)
  Console.print("Order 30,000 at latitude 71:")
  for degree in [30_000, 40_000, 60_000, 80_000, 90_000, 92_000, 100_000] {
    value = harmonics.harmonic(degree, 30_000, latitude)
    Console.print("  degree {degree.with_commas().pad_start(7)}  {value}")
  }

  var sky = Coefficients.new()
  sky.set(5, 3, 1.0)
  sky.set(2, 1, 0.0, 0.3)
  rings = List.filled_by(rows, row => {
    degrees = 90.0 - 180.0 * (F64(row) + 0.5) / F64(rows)
    Ring { latitude: Latitude.from_degrees(degrees), points: columns }
  })

  Console.print("\nDegree 5 and order 3, with a little of degree 2 and order 1:")
  for values in harmonics.evaluate(sky, rings) { Console.print(shaded(values)) }
}

// Draws values from -1.1 to 1.1 as characters from light to dark.
fn shaded(values: [F64]) -> Text {
  var line = ""
  for value in values {
    level = ((value + 1.1) / 2.2 * F64(shades.size)).to_int_clamped(0, shades.size - 1)
    line.add(shades[level..level + 1])
  }

  line
}
