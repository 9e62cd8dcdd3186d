// Each stage of a transform as a function of lists, for the proof that mirrored waves give mirrored
// values. The code is proved to have the same bits.

part of fourier

internal spec fn RingPlan.modeled(self, waves: [Complex]) -> List<F64> {
  opaque

  folded = folded_waves(waves.size, waves, @points)
  if @points % 2 == 1 { return @transform.modeled(folded).map(value => value.re) }

  pairs = @transform.modeled(range_list(0, @points / 2).map(m => packed_at(m, folded, @turns[m])))
  range_list(0, @points).map(j => if j % 2 == 0 { pairs[j / 2].re } else { pairs[j / 2].im })
}

// Returns the first `count` waves, added up by their order modulo the points.
spec fn folded_waves(count: Int, waves: [Complex], points: Size) -> List<Complex> {
  require 0 <= count <= waves.size, points > 0

  claim result.size == points

  if count == 0 { return range_list(0, points).map(_ => Complex {}) }

  earlier = folded_waves(count - 1, waves, points)
  m = (count - 1) % points
  earlier.with_item_at(m, earlier[m] + waves[count - 1])
}

spec fn packed_at(m: Int, folded: [Complex], turn: Complex) -> Complex {
  require 0 <= m < folded.size / 2

  half = folded.size / 2
  low = (folded[m] + folded[if m == 0 { 0 } else { folded.size - m }].conjugate()) * 0.5
  high = (folded[half + m] + folded[half - m].conjugate()) * 0.5
  low + high + (low - high) * turn * Complex { im: 1.0 }
}

spec fn Transform.modeled(self, values: [Complex]) -> List<Complex> {
  require values.size == @size()

  claim result.size == values.size

  match self {
    :power_of_two(butterflies) => butterflies.modeled(values)
    :chirp(chirp) => chirp.modeled(values)
  }
}

spec fn Butterflies.modeled(self, values: [Complex]) -> List<Complex> {
  require values.size == @turns.size

  claim result.size == values.size

  @after_passes(@passes, values)
}

spec fn Butterflies.after_passes(self, count: Int, values: [Complex]) -> List<Complex> {
  require 0 <= count <= @passes, values.size == @turns.size

  claim result.size == values.size

  if count == 0 {
    return range_list(0, values.size).map(i => values[@bit_reversed(i)])
  }

  earlier = @after_passes(count - 1, values)
  range_list(0, values.size).map(i => joined_at(i, earlier, @turns[1 << (count - 1)..1 << count]))
}

// Returns one item after a pass. It's in the low or the high half of its block.
spec fn joined_at(i: Int, values: [Complex], turns: [Complex]) -> Complex {
  require 0 <= i < values.size, turns.size > 0

  half = turns.size
  at = i % (2 * half)
  if at < half {
    values[i] + (values.get(i + half) else Complex {}) * turns[at]
  } else {
    values[i - half] - values[i] * turns[at - half]
  }
}

spec fn Chirp.modeled(self, values: [Complex]) -> List<Complex> {
  require values.size == @chirp.size

  claim result.size == values.size

  convolved = @butterflies.modeled(@filtered(@butterflies.modeled(@padded(values))))
  range_list(0, values.size).map(j => convolved[j].conjugate() * @chirp[j])
}

spec fn Chirp.padded(self, values: [Complex]) -> List<Complex> {
  require values.size == @chirp.size

  range_list(0, @filter.size)
    .map(m => if m < values.size { values[m] * @chirp[m] } else { Complex {} })
}

spec fn Chirp.filtered(self, spectrum: [Complex]) -> List<Complex> {
  require spectrum.size == @filter.size

  range_list(0, spectrum.size).map(k => (spectrum[k] * @filter[k]).conjugate())
}
