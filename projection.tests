import random
import ./latitude { Latitude }
import ./plain
import ./samples { random_complex }
import ./wide { Wide }

test "an order's coefficients match the plain version" {
  (order, size) = each((0, 1), (0, 2), (1, 3), (7, 40), (150, 301), (790, 1_500))
  var rng = random.new(size), parallels = List<Parallel>(), waves = List<Waves>()
  var expected = List.filled(size, Complex { re: 1.0 }), column = copy expected

  // There's one full group of lanes, and part of another.
  for angle in List.filled_by(19, i => 5.0 * F64(i)) {
    (north, south) = (random_complex(edit rng), random_complex(edit rng))
    parallels.push(Latitude.from_degrees(angle).parallel)
    waves.push(Waves { north: Wide.new(north, -100), south: Wide.new(south, -100) })
    for at, value in plain.harmonics_up_to(order + size - 1, order, angle) {
      expected[at] += (if at % 2 == 0 { north + south } else { north - south }) * value
    }
  }

  add_order(edit column, order, parallels, waves, CoefficientLift { bits: 100 })
  for at, coefficient in column {
    error = coefficient - expected[at]
    expect error.re.hypot(error.im) <= 1e-14 * F64(order + size)
  }
}
