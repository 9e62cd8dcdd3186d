// Turns a ring's waves into its values and back, by fast Fourier transforms of any size.

part proofs/fourier

import math { tau }
import ./complex {
  Complex, agree, all_agree, conjugates_agree, multiples_agree, products_agree, sums_agree,
  sums_keep,
}

// The tables for rings of one size.
internal type RingPlan {
  internal readonly points: Size where it > 0,
  // A real signal of even size is worked out as a complex one of half the size, with these turns.
  turns: List<Complex>,
  transform: Transform,
}
  where if points % 2 == 1 {
    transform.size() == points
  } else {
    transform.size() == points / 2 and turns.size == points / 2
  }

internal fn RingPlan.new(points: Size) -> RingPlan {
  require points > 0

  claim never panics
  claim result.points == points

  if points % 2 == 1 {
    return RingPlan { points, turns: [], transform: Transform.new(points) }
  }

  RingPlan { points, turns: roots(points / 2, points), transform: Transform.new(points / 2) }
}

// Adds a wave to a list that has a place for each of a ring's points. The points can't tell a wave
// from those a whole number of cycles faster, so those are added up.
internal inline fn fold_in(edit folded: [Complex], order: Size, wave: Complex) {
  require folded.size > 0

  folded[order % folded.size] += wave
}

// Returns the sum over m of Re(folded[m] * e^(i m longitude)), at evenly spaced longitudes from
// zero.
internal fn RingPlan.values(self, take folded: List<Complex>) -> List<F64> {
  require folded.size == @points

  claim never panics
  claim result.size == @points
  claim identical(result, @modeled_from(folded))

  if @points % 2 == 1 { return @transform.apply(folded).map(value => value.re) }

  // The real parts of the half-size transform are the even points, and the imaginary parts the odd.
  half = @points / 2
  packed = List.filled_by(half, m => {
    low = (folded[m] + folded[if m == 0 { 0 } else { @points - m }].conjugate()) * 0.5
    high = (folded[half + m] + folded[half - m].conjugate()) * 0.5
    low + high + (low - high) * @turns[m] * Complex { im: 1.0 }
  })

  pairs = @transform.apply(packed)
  List.filled_by(@points, j => if j % 2 == 0 { pairs[j / 2].re } else { pairs[j / 2].im })
}

// Returns the sum over the points of value * e^(-i m longitude), for each m below the number of
// points. The sums repeat from there on.
internal fn RingPlan.spectrum(self, values: [F64]) -> List<Complex> {
  require values.size == @points

  claim never panics
  claim result.size == @points

  if @points % 2 == 1 {
    return @transform.apply(values.map(re => Complex { re })).map(sum => sum.conjugate())
  }

  // One half-size transform does the even points and the odd ones, and its symmetry parts them.
  half = @points / 2
  packed = @transform.apply(List.filled_by(half, j => Complex {
    re: values[2 * j],
    im: values[2 * j + 1],
  }))

  var sums = List.filled(@points, Complex {})
  for m, both in packed {
    across = packed[if m == 0 { 0 } else { half - m }].conjugate()
    even = (both + across) * 0.5
    odd = (both - across) * Complex { im: -0.5 } * @turns[m]
    sums[m] = (even + odd).conjugate()
    sums[half + m] = (even - odd).conjugate()
  }

  sums
}

// Takes x to the sums over m of x[m] * e^(2 pi i m j / size).
type Transform = power_of_two(Butterflies) | chirp(Chirp)

fn Transform.new(size: Size) -> Transform {
  require size > 0

  claim result.size() == size

  if size.is_power_of_two() {
    :power_of_two(Butterflies.new(size.bit_width() - 1))
  } else {
    :chirp(Chirp.new(size))
  }
}

fn Transform.size(self) -> Size {
  match self {
    :power_of_two(butterflies) => butterflies.turns.size
    :chirp(chirp) => chirp.chirp.size
  }
}

fn Transform.apply(self, take values: List<Complex>) -> List<Complex> {
  require values.size == @size()

  claim result.size == values.size
  claim identical(result, @modeled(values))

  match self {
    :power_of_two(butterflies) => butterflies.apply(values)
    :chirp(chirp) => chirp.apply(values)
  }
}

// The transform of a size that's a power of two. The pass that joins transforms of n items into
// ones of 2n finds its turns at n..2n.
type Butterflies { passes: Passes, turns: List<Complex> } where turns.size == 1 << passes

type Passes = Int where 0 <= it <= 56

fn Butterflies.new(passes: Passes) -> Butterflies {
  claim result.passes == passes

  size = 1 << passes
  var turns = List.filled(size - size / 2, Complex {}) + roots(size / 2, size)
  for at in reverse 1..size / 2 { turns[at] = turns[2 * at] }
  Butterflies { passes, turns }
}

fn Butterflies.apply(self, values: [Complex]) -> List<Complex> {
  require values.size == @turns.size

  claim result.size == values.size
  claim identical(result, @modeled(values))

  var out = List.filled_by(values.size, i => values[@bit_reversed(i)])
  for pass in 0..@passes {
    invariant identical(out, @after_passes(pass, values))

    prove (1 << @passes) % (2 << pass) == 0
    join_halves(edit out, @turns[1 << pass..2 << pass])
  }

  out
}

inline fn Butterflies.bit_reversed(self, index: Size) -> Int {
  claim 0 <= result < @turns.size

  Int(u64(index).reverse_bits() >> 1 >> (63 - @passes))
}

simd fn join_halves(edit values: [Complex], turns: [Complex]) {
  require turns.size > 0, values.size % (2 * turns.size) == 0

  claim every i in 0..values.size { identical(values[i], joined_at(i, old values, turns)) }

  half = turns.size
  for at in 0..values.size / (2 * half) {
    invariant every i in 0..values.size {
      identical(
        values[i],
        if i < at * 2 * half { joined_at(i, old values, turns) } else { (old values)[i] },
      )
    }

    edit block = values[at * 2 * half..(at + 1) * 2 * half]
    butterflies(edit block[..half], edit block[half..], turns)
  }
}

inline fn butterflies(edit low: [Complex], edit high: [Complex], turns: [Complex]) {
  require low.size == turns.size, high.size == turns.size

  claim every i, turn in turns {
    identical(low[i], (old low)[i] + (old high)[i] * turn)
      and identical(high[i], (old low)[i] - (old high)[i] * turn)
  }

  for i, turn in turns {
    turned = high[i] * turn
    (low[i], high[i]) = (low[i] + turned, low[i] - turned)
  }
}

// The transform of any other size, by Bluestein's method. Since 2mj is m^2 + j^2 - (j - m)^2, it's
// a convolution, which two larger transforms can do.
type Chirp {
  // e^(pi i j^2 / size), for each j.
  chirp: List<Complex>,
  // The transform of the chirp's conjugate, divided by its own size.
  filter: List<Complex>,
  butterflies: Butterflies,
} where chirp.size <= filter.size, filter.size == butterflies.turns.size

fn Chirp.new(size: Size) -> Chirp {
  require size > 1

  claim result.chirp.size == size

  chirp = List.filled_by(size, j => root(Int(i128(j) * j % (2 * size)), 2 * size))
  butterflies = Butterflies.new((2 * size - 2).bit_width())
  padded = butterflies.turns.size
  var filter = List.filled(padded, Complex {})
  for j, turn in chirp {
    filter[j] = turn.conjugate() / F64(padded)
    filter[(padded - j) % padded] = filter[j]
  }

  Chirp { chirp, filter: butterflies.apply(filter), butterflies }
}

fn Chirp.apply(self, values: [Complex]) -> List<Complex> {
  require values.size == @chirp.size

  claim result.size == values.size
  claim identical(result, @modeled(values))

  var padded = List.filled_by(values.size, m => values[m] * @chirp[m])
  padded.grow_to(@filter.size, Complex {})
  prove identical(padded, @padded(values))

  // The inverse of a transform is the same transform, between two conjugations.
  var spectrum = @butterflies.apply(padded)
  for k, edit item in spectrum { item = (item * @filter[k]).conjugate() }
  prove identical(spectrum, @filtered(@butterflies.modeled(@padded(values))))
  convolved = @butterflies.apply(spectrum)
  List.filled_by(values.size, j => convolved[j].conjugate() * @chirp[j])
}

// Returns the first `count` of the `parts` roots of unity.
fn roots(count: Size, parts: Size) -> List<Complex> {
  claim result.size == count

  List.filled_by(count, j => root(j, parts))
}

fn root(j: Int, parts: Int) -> Complex { Complex.at_angle(tau * F64(j) / F64(parts)) }
