// Each stage of a transform as a function of lists, for the proof that mirrored waves give mirrored
// values. The code is proved to have the same bits.

part of fourier

internal spec fn RingPlan.modeled(self, waves: [Complex]) -> List<F64> {
  opaque

  @modeled_from(folded_waves(waves.size, waves, @points))
}

internal spec fn RingPlan.modeled_from(self, folded: [Complex]) -> List<F64> {
  opaque

  require folded.size == @points

  if @points % 2 == 1 { return @transform.modeled(folded).map(value => value.re) }

  pairs = @transform.modeled(@packed(folded))
  range_list(0, @points).map(j => if j % 2 == 0 { pairs[j / 2].re } else { pairs[j / 2].im })
}

// Returns the first `count` waves, added up by their order modulo the points.
internal spec fn folded_waves(count: Int, waves: [Complex], points: Size) -> List<Complex> {
  require 0 <= count <= waves.size, points > 0

  claim result.size == points

  if count == 0 { return range_list(0, points).map(_ => Complex {}) }

  earlier = folded_waves(count - 1, waves, points)
  m = (count - 1) % points
  earlier.with_item_at(m, earlier[m] + waves[count - 1])
}

// Waves of zero change no bit, so the code can skip the orders that a pattern doesn't use.
internal proof fn zeros_change_nothing(from: Int, to: Int, waves: [Complex], points: Size) {
  require 0 <= from <= to <= waves.size, points > 0
  require every order in from..to { identical(waves[order], Complex {}) }

  claim identical(folded_waves(to, waves, points), folded_waves(from, waves, points))

  if from < to {
    zeros_change_nothing(from, to - 1, waves, points)
    has_no_negative_zero(to - 1, waves, points, (to - 1) % points)
  }
}

// Adding zero would change a negative zero, but a sum that starts from zero is never one.
proof fn has_no_negative_zero(count: Int, waves: [Complex], points: Size, m: Int) {
  require 0 <= count <= waves.size, 0 <= m < points

  spec sum = folded_waves(count, waves, points)[m]

  claim identical(sum + Complex {}, sum)

  if count > 0 {
    has_no_negative_zero(count - 1, waves, points, m)
    (earlier, wave) = (folded_waves(count - 1, waves, points)[m], waves[count - 1])
    sum_is_no_negative_zero(earlier.re, wave.re)
    sum_is_no_negative_zero(earlier.im, wave.im)  // The imaginary parts go the same way.
  }
}

proof fn sum_is_no_negative_zero(a: F64, b: F64) {
  require identical(a + 0.0, a)

  claim identical(a + b + 0.0, a + b)
}

spec fn RingPlan.packed(self, folded: [Complex]) -> List<Complex> {
  require folded.size == @points, @points % 2 == 0

  range_list(0, @points / 2).map(m => packed_at(m, folded, @turns[m]))
}

spec fn packed_at(m: Int, folded: [Complex], turn: Complex) -> Complex {
  require 0 <= m < folded.size / 2

  half = folded.size / 2
  low = mean(folded[m], folded[if m == 0 { 0 } else { folded.size - m }])
  high = mean(folded[half + m], folded[half - m])
  low + high + (low - high) * turn * Complex { im: 1.0 }
}

spec fn mean(wave: Complex, across: Complex) -> Complex { (wave + across.conjugate()) * 0.5 }

spec fn Transform.modeled(self, values: [Complex]) -> List<Complex> {
  require values.size == @size()

  claim result.size == values.size

  match self {
    :power_of_two(butterflies) => butterflies.modeled(values)
    :chirp(chirp) => chirp.modeled(values)
  }
}

spec fn Butterflies.modeled(self, values: [Complex]) -> List<Complex> {
  require values.size == @turns.size

  claim result.size == values.size

  @after_passes(@passes, values)
}

spec fn Butterflies.after_passes(self, count: Int, values: [Complex]) -> List<Complex> {
  require 0 <= count <= @passes, values.size == @turns.size

  claim result.size == values.size

  if count == 0 {
    return range_list(0, values.size).map(i => values[@bit_reversed(i)])
  }

  earlier = @after_passes(count - 1, values)
  range_list(0, values.size).map(i => joined_at(i, earlier, @turns[1 << (count - 1)..1 << count]))
}

// Returns one item after a pass. It's in the low or the high half of its block.
spec fn joined_at(i: Int, values: [Complex], turns: [Complex]) -> Complex {
  require 0 <= i < values.size, turns.size > 0

  half = turns.size
  at = i % (2 * half)
  if at < half {
    values[i] + (values.get(i + half) else Complex {}) * turns[at]
  } else {
    values[i - half] - values[i] * turns[at - half]
  }
}

spec fn Chirp.modeled(self, values: [Complex]) -> List<Complex> {
  require values.size == @chirp.size

  claim result.size == values.size

  convolved = @butterflies.modeled(@filtered(@butterflies.modeled(@padded(values))))
  range_list(0, values.size).map(j => convolved[j].conjugate() * @chirp[j])
}

spec fn Chirp.padded(self, values: [Complex]) -> List<Complex> {
  require values.size == @chirp.size

  range_list(0, @filter.size)
    .map(m => if m < values.size { values[m] * @chirp[m] } else { Complex {} })
}

spec fn Chirp.filtered(self, spectrum: [Complex]) -> List<Complex> {
  require spectrum.size == @filter.size

  range_list(0, spectrum.size).map(k => (spectrum[k] * @filter[k]).conjugate())
}

// Equal waves give equal values, and opposite waves give opposite ones.
internal proof fn values_agree(plan: RingPlan, a: [Complex], b: [Complex], is_opposite: Bool) {
  require sums_keep(is_opposite), all_agree(a, b, is_opposite)

  claim plan.modeled(a).size == plan.points and plan.modeled(b).size == plan.points
  claim every j in 0..plan.points { agree(plan.modeled(a)[j], plan.modeled(b)[j], is_opposite) }

  unfold plan.modeled(a)  // The waves are folded first.
  unfold plan.modeled(b)  // Both sides take the same steps.
  folds_agree(a.size, a, b, plan.points, is_opposite)
  (folded_a, folded_b) =
    (folded_waves(a.size, a, plan.points), folded_waves(b.size, b, plan.points))

  // What was folded is then transformed.
  unfold plan.modeled_from(folded_a)
  unfold plan.modeled_from(folded_b)  // So is the other side.
  if plan.points % 2 == 1 {
    // A ring of odd size is transformed as it is.
    transforms_agree(plan.transform, folded_a, folded_b, is_opposite)
  } else {
    prove every m in 0..plan.points / 2 {
      packed_at(m, folded_a, plan.turns[m])
        .agrees_with(packed_at(m, folded_b, plan.turns[m]), is_opposite)
    } by {
      packings_agree(m, folded_a, folded_b, plan.turns[m], is_opposite)
    }

    transforms_agree(plan.transform, plan.packed(folded_a), plan.packed(folded_b), is_opposite)
  }
}

proof fn folds_agree(count: Int, a: [Complex], b: [Complex], points: Size, is_opposite: Bool) {
  require sums_keep(is_opposite), all_agree(a, b, is_opposite), 0 <= count <= a.size, points > 0

  claim all_agree(folded_waves(count, a, points), folded_waves(count, b, points), is_opposite)

  if count > 0 {
    last = count - 1
    folds_agree(last, a, b, points, is_opposite)
    m = last % points
    sums_agree(
      folded_waves(last, a, points)[m],
      folded_waves(last, b, points)[m],
      a[last],
      b[last],
      is_opposite,
    )
  }
}

proof fn packings_agree(m: Int, a: [Complex], b: [Complex], turn: Complex, is_opposite: Bool) {
  require sums_keep(is_opposite), all_agree(a, b, is_opposite), 0 <= m < a.size / 2

  claim packed_at(m, a, turn).agrees_with(packed_at(m, b, turn), is_opposite)

  (half, across) = (a.size / 2, if m == 0 { 0 } else { a.size - m })

  // These steps follow the formula in `packed_at`, an operation at a time.
  means_agree(a[m], b[m], a[across], b[across], is_opposite)
  means_agree(a[half + m], b[half + m], a[half - m], b[half - m], is_opposite)
  (low_a, high_a) = (mean(a[m], a[across]), mean(a[half + m], a[half - m]))
  (low_b, high_b) = (mean(b[m], b[across]), mean(b[half + m], b[half - m]))
  sums_agree(low_a, low_b, high_a, high_b, is_opposite)
  products_agree(low_a - high_a, low_b - high_b, turn, is_opposite)
  (turned_a, turned_b, i) = ((low_a - high_a) * turn, (low_b - high_b) * turn, Complex { im: 1.0 })
  products_agree(turned_a, turned_b, i, is_opposite)
  sums_agree(low_a + high_a, low_b + high_b, turned_a * i, turned_b * i, is_opposite)
}

proof fn means_agree(a: Complex, b: Complex, c: Complex, d: Complex, is_opposite: Bool) {
  require sums_keep(is_opposite), a.agrees_with(b, is_opposite), c.agrees_with(d, is_opposite)

  claim mean(a, c).agrees_with(mean(b, d), is_opposite)

  sums_agree(a, b, c.conjugate(), d.conjugate(), is_opposite)
  multiples_agree(a + c.conjugate(), b + d.conjugate(), 0.5, is_opposite)
}

proof fn transforms_agree(transform: Transform, a: [Complex], b: [Complex], is_opposite: Bool) {
  require sums_keep(is_opposite), all_agree(a, b, is_opposite), a.size == transform.size()

  claim all_agree(transform.modeled(a), transform.modeled(b), is_opposite)

  if transform is :power_of_two(butterflies) {
    passes_agree(butterflies, butterflies.passes, a, b, is_opposite)
  }

  if transform is :chirp(chirp) { chirps_agree(chirp, a, b, is_opposite) }
}

proof fn passes_agree(
  butterflies: Butterflies,
  count: Int,
  a: [Complex],
  b: [Complex],
  is_opposite: Bool,
) {
  require sums_keep(is_opposite), all_agree(a, b, is_opposite)
  require a.size == butterflies.turns.size, 0 <= count <= butterflies.passes

  claim all_agree(
    butterflies.after_passes(count, a),
    butterflies.after_passes(count, b),
    is_opposite,
  )

  if count > 0 {
    passes_agree(butterflies, count - 1, a, b, is_opposite)
    (earlier_a, earlier_b) =
      (butterflies.after_passes(count - 1, a), butterflies.after_passes(count - 1, b))
    turns = butterflies.turns[1 << (count - 1)..1 << count]
    prove every i in 0..a.size {
      joined_at(i, earlier_a, turns).agrees_with(joined_at(i, earlier_b, turns), is_opposite)
    } by {
      joins_agree(i, earlier_a, earlier_b, turns, is_opposite)
    }
  }
}

proof fn joins_agree(i: Int, a: [Complex], b: [Complex], turns: [Complex], is_opposite: Bool) {
  require sums_keep(is_opposite), all_agree(a, b, is_opposite), 0 <= i < a.size, turns.size > 0

  claim joined_at(i, a, turns).agrees_with(joined_at(i, b, turns), is_opposite)

  (half, at) = (turns.size, i % (2 * turns.size))
  (low, turn) = if at < half { (i, turns[at]) } else { (i - half, turns[at - half]) }
  (high_a, high_b) = (a.get(low + half) else Complex {}, b.get(low + half) else Complex {})
  products_agree(high_a, high_b, turn, is_opposite)
  sums_agree(a[low], b[low], high_a * turn, high_b * turn, is_opposite)
}

proof fn chirps_agree(chirp: Chirp, a: [Complex], b: [Complex], is_opposite: Bool) {
  require sums_keep(is_opposite), all_agree(a, b, is_opposite), a.size == chirp.chirp.size

  claim all_agree(chirp.modeled(a), chirp.modeled(b), is_opposite)

  butterflies = chirp.butterflies
  (padded_a, padded_b) = (chirp.padded(a), chirp.padded(b))
  prove every m in 0..a.size { padded_a[m].agrees_with(padded_b[m], is_opposite) } by {
    products_agree(a[m], b[m], chirp.chirp[m], is_opposite)
  }

  passes_agree(butterflies, butterflies.passes, padded_a, padded_b, is_opposite)
  (spectrum_a, spectrum_b) = (butterflies.modeled(padded_a), butterflies.modeled(padded_b))
  (filtered_a, filtered_b) = (chirp.filtered(spectrum_a), chirp.filtered(spectrum_b))
  prove every k, factor in chirp.filter {
    filtered_a[k].agrees_with(filtered_b[k], is_opposite)
  } by {
    products_agree(spectrum_a[k], spectrum_b[k], factor, is_opposite)
    conjugates_agree(spectrum_a[k] * factor, spectrum_b[k] * factor, is_opposite)
  }

  passes_agree(butterflies, butterflies.passes, filtered_a, filtered_b, is_opposite)
  (convolved_a, convolved_b) = (butterflies.modeled(filtered_a), butterflies.modeled(filtered_b))
  prove every j, turn in chirp.chirp {
    chirp.modeled(a)[j].agrees_with(chirp.modeled(b)[j], is_opposite)
  } by {
    products_agree(convolved_a[j].conjugate(), convolved_b[j].conjugate(), turn, is_opposite)
  }
}
