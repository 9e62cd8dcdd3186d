import random
import ./samples { random_complexes }

fn RingPlan.values_of(self, waves: [Complex]) -> List<F64> {
  var folded = List.filled(@points, Complex {})
  for order, wave in waves { fold_in(edit folded, order, wave) }
  @values(folded)
}

fn plain_value(waves: [Complex], point: Int, points: Int) -> F64 {
  var sum = 0.0
  for m, wave in waves {
    angle = tau * F64(m * point % points) / F64(points)
    sum += wave.re * angle.cos() - wave.im * angle.sin()
  }

  sum
}

fn matches_plain_sums(count: Size, points: Size) -> Bool {
  var rng = random.new(count)
  waves = random_complexes(edit rng, count)
  values = RingPlan.new(points).values_of(waves)
  values.size == points
    and points.all_below(
      j => (values[j] - plain_value(waves, j, points)).abs() <= 1e-14 * F64(count)
    )
}

test "every small ring matches the plain sums, even with more waves than points" {
  expect matches_plain_sums(each(0, 1, 2, 7, 90), each(1..=40))
}

test "large rings match the plain sums" {
  expect matches_plain_sums(300, each(512, 513, 514, 600, 1_009))
}

test "opposite waves give exactly opposite values" {
  var rng = random.new(50)
  waves = random_complexes(edit rng, 50)
  plan = RingPlan.new(each(1, 2, 15, 24, 64))
  expect plan.values_of(waves.map(wave => -wave)) == plan.values_of(waves).map(value => -value)
}

fn has_plain_spectrum(points: Size) -> Bool {
  var rng = random.new(points)
  values = random_complexes(edit rng, points).map(wave => wave.re)
  spectrum = RingPlan.new(points).spectrum(values)
  spectrum.size == points and points.all_below(m => {
    var error = spectrum[m]
    for j, value in values {
      error -= Complex.at_angle(-tau * F64(m * j % points) / F64(points)) * value
    }

    error.re.hypot(error.im) <= 2e-15 * math.sum_of(values, value => value.abs())
  })
}

test "a ring's spectrum matches the plain sums" { expect has_plain_spectrum(each(1..=40)) }

test "a large ring's spectrum matches the plain sums" {
  expect has_plain_spectrum(each(512, 513, 514, 600, 1_009))
}

test "opposite values have exactly opposite spectra" {
  plan = RingPlan.new(each(1, 2, 15, 24, 64))
  var rng = random.new(plan.points)
  values = random_complexes(edit rng, plan.points).map(wave => wave.re)
  expect plan.spectrum(values.map(value => -value)) == plan.spectrum(values).map(sum => -sum)
}
