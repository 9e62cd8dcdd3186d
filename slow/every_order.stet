// Checks the addition theorem at the highest degree: the squares of a degree's harmonics add up to
// (2 * degree + 1) / (4 pi) at any latitude. This also runs every step of every order's recurrence.
// At this latitude, 99% of the orders start below the smallest float.

import harmonics { Latitude, max_degree }
import math { pi }
import parallel

fn main() -> u8 {
  latitude = Latitude.from_degrees(68.4)
  squares = parallel.filled_by(max_degree + 1, order => {
    square = harmonics.harmonic(max_degree, order, latitude).to_float().powi(2)
    if order == 0 { square } else { 2.0 * square }
  })

  error = math.exact_sum(squares) / (F64(2 * max_degree + 1) / (4.0 * pi)) - 1.0
  Console.print("relative error {error}")
  if error.abs() < 1e-10 { 0 } else { 1 }
}
