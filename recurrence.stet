// The recurrence that climbs through the degrees of one order, in integers.
//
// Write P(l) for the harmonic of degree l and order m at longitude zero, x for the sine of the
// latitude, and e(l)^2 for (l^2 - m^2) / (4 l^2 - 1). The usual recurrence is
//
//     x P(l) = e(l + 1) P(l + 1) + e(l) P(l - 1).
//
// Applied twice, it links every other degree and needs only x^2 (Ishioka, 2018). So term k stands
// for P(l) / x at l = m + 1 + 2k, divided by a gain that's chosen to leave just two
// multiplications:
//
//     term(k + 1) = (slope(k) * (x^2 - 1/2) + offset(k)) * term(k) - term(k - 1).
//
// Term 0 is P(m), the starting term, and the one before it is zero.

part proofs/recurrence

import math { pi }
import ./latitude { Height, Parallel }
import ./model { ModelTerms, rescalings, scaled_down, terms_after }
import ./refusal { Degree, max_degree }
import ./scaled { Scaled, band_bits, band_bottom, band_top, scale_bits }

internal type Mantissa = Int where -band_top <= it < band_top

// The number of bits before the point in a step's slope and offset. The largest slope is about the
// order, and most are near 4.
internal type Shift = Int where 2 <= it <= 18

// How to get from term k to the next, and what term k adds to the harmonics around its degree l.
internal data Step {
  slope: Int where 0 <= it < band_top,
  offset: Int where it.abs() < band_top / 2 - 2,
  shift: Shift,
  // P(l) is x * gain * term(k).
  gain: F64,
  // P(l - 1) is below(k) * term(k) + above(k - 1) * term(k - 1).
  below: F64,
  above: F64,
}

// Returns P(order), which is a constant times cos(latitude)^order.
internal fn starting_term(order: Degree, parallel: Parallel) -> Scaled {
  // The scale counter always has room, so the term is zero only where it really is.
  claim never panics
  claim (result.mantissa == 0) == (order > 0 and parallel.cosine.mantissa == 0)
  claim result.scale.abs() <= 16_000_000

  equator_value(order).times_power(parallel.cosine, order)
}

// Returns P(order) at the equator, with the Condon-Shortley sign.
fn equator_value(order: Degree) -> Scaled {
  claim result.mantissa != 0 and result.scale.abs() <= 14

  magnitude = ((2.0 * F64(order) + 1.0) * central_binomial(order) / (4.0 * pi)).sqrt()
  mantissa = (magnitude * F64(1 << 56)).to_int() else panic("the magnitude is from 0.28 to 6")
  Scaled.from_parts(if order % 2 == 0 { mantissa } else { -mantissa }, -56 / scale_bits)
}

// Returns (2n choose n) / 4^n.
internal fn central_binomial(n: Degree) -> F64 {
  claim 1e-30 <= result <= 1.0

  if n < 64 {
    var product = 1.0
    for j in 0..n { product *= F64(2 * j + 1) / F64(2 * j + 2) }
    return product
  }

  // From 64 on, the next term of this series is below 1e-17.
  y = F64(n) + 0.25
  u = 1.0 / (y * y)
  (1.0 - u * (1.0 / 64.0 - u * (21.0 / 8192.0 - u * (671.0 / 524_288.0)))) / (pi * y).sqrt()
}

// Returns a step for each term that the harmonics up to `degree` need.
internal fn steps_up_to(degree: Degree, order: Degree) -> List<Step> {
  require order <= degree

  claim never panics
  claim result.size == (degree - order) / 2 + 1
  claim every step in result { step.is_moderate() }

  // `lower` is slope * e(l)^2 and `upper` is slope * e(l + 1)^2. Both stay near 1, and like the
  // slope they have 63 bits after the point. Any first `lower` would do, but with this one the
  // slopes of odd and even steps are nearly equal, so neither wastes bits.
  var lower = (i128(4 * order + 10) << 63) / (6 * order + 9)
  first_lower = nearest_float(lower)
  var steps = List<Step>()
  proof first_step_is_balanced(lower, order)
  for k in 0..(degree - order) / 2 + 1 {
    spec at = order + 1 + 2 * k

    invariant is_balanced(lower, upper_for(lower, at, order), at, order)
    invariant every step in steps { step.is_moderate() }

    l = order + 1 + 2 * k
    proof slope_is_in_range(lower, slope_for(lower, l, order), upper_for(lower, l, order), l, order)
    slope = lower * (4 * l * l - 1) / (l * l - order * order)
    upper = slope * ((l + 1) * (l + 1) - order * order) / (4 * (l + 1) * (l + 1) - 1)

    // The slope is rounded up here, so that rounding it below can't carry it out of the band.
    shift = Int((slope + (1 << 32)) >> 63).bit_width()
    prove 2 <= shift <= 18 and slope + (1 << 32) < one() << shift
    steps.push(Step {
      slope: round_off(slope, shift),
      offset: round_off(slope / 2 - lower - upper, shift),
      shift,
      gain: (nearest_float(slope) / first_lower).sqrt(),
      below: (nearest_float(lower) / first_lower).sqrt(),
      above: (nearest_float(upper) / first_lower).sqrt(),
    })

    proof next_step_is_balanced(lower, upper, one() * one() / upper, l, order)
    lower = (1 << 126) / upper
  }

  steps
}

spec fn Step.is_moderate(self) -> Bool {
  0.0 <= @gain <= 1_000.0 and 0.0 <= @below <= 1_000.0 and 0.0 <= @above <= 1_000.0
}

// This is F64(n), which the prover can't follow for an i128. Only the sum rounds.
fn nearest_float(n: i128) -> F64 {
  proved require 1 << 62 <= n < 1 << 81

  claim 4e18 <= result <= 3e24

  F64(Int(n >> 32)) * F64(1 << 32) + F64(Int(n & 0xffff_ffff))
}

// Turns a number with 63 bits after the point into one with 62 in all, `shift` of them before it.
fn round_off(n: i128, shift: Shift) -> Int {
  proved require n.abs() < one() << shift

  claim (result * (2 << shift) - n).abs() <= 1 << shift

  Int(((n >> shift) + 1) >> 1)
}

// Returns a * b / 2^62, to within 1.25. It's made of 32-bit products, which vectors have.
internal inline fn multiply(a: Int, b: Int) -> Int {
  proved require -band_top <= a < band_top, -band_top <= b < band_top

  claim (result * (1 << 62) - a * b).abs() <= 5 << 60

  (a_high, a_low) = halves(a)
  (b_high, b_low) = halves(b)

  // The constant rounds to nearest, and stands in for the mean product of the low halves.
  middle = Int(a_high) * Int(b_low) +% Int(a_low) * Int(b_high) +% (3 << 29)
  Int(a_high) * Int(b_high) +% (middle >> 31)
}

inline fn halves(n: Int) -> (i32, i32) {
  proved require -band_top <= n < band_top

  claim result.0 * (1 << 31) + result.1 == n and result.1 >= 0

  (i32.wrap(u64.wrap(n) >> 31), i32.wrap(n) & 0x7fff_ffff)
}

// Returns the next term divided by 2^shift. That always fits, even if the term has left the band.
internal inline fn Step.next_term(self, height: Int, previous: Int, current: Int) -> Int {
  proved require height.abs() <= band_top / 2
  proved require -band_top <= previous < band_top, -band_top <= current < band_top

  // The wrapping operators only keep guards out of the vector code. Nothing wraps.
  claim result == multiply(multiply(@slope, height) + @offset, current) - (previous >> @shift)

  multiply(multiply(@slope, height) +% @offset, current) -% (previous >> @shift)
}

// All that the recurrence keeps: two neighboring terms, each times 256^scale.
internal data Terms { previous: Mantissa, current: Mantissa, scale: Int }

internal fn Terms.starting_at(start: Scaled) -> Terms {
  Terms { previous: 0, current: start.mantissa, scale: start.scale }
}

spec fn Terms.modeled(self) -> ModelTerms {
  ModelTerms { previous: @previous, current: @current, scale: @scale }
}

// The terms grow until they start to oscillate, and then keep their size. So they can only leave
// the band at its top, and a term that's small is just near a zero of the harmonic.
internal fn Terms.advance(edit self, step: Step, height: Height) {
  claim @modeled() == (old self).modeled().stepped(step, height)

  // A rescaled term is still in the band, so rescaling never takes it to zero.
  claim @scale == old @scale or @current.abs() >= band_bottom

  // And nothing is rescaled while the new term is inside the band.
  spec unscaled = step.next_term(height, old @previous, old @current) * (1 << step.shift)

  claim if -band_top <= unscaled < band_top {
    @previous == old @current and @current == unscaled and @scale == old @scale
  }

  limit = band_top >> step.shift
  var next = step.next_term(height, @previous, @current)
  spec first = next
  while not (-limit <= next < limit) {
    spec moves = @scale - old @scale

    invariant 0 <= moves <= rescalings(first, limit)
    invariant next == scaled_down(first, moves) and @current == scaled_down(old @current, moves)
    decreases next.abs()

    next >>= scale_bits
    @current >>= scale_bits
    @scale += 1
  }

  @previous = @current
  @current = next * (1 << step.shift)
}

// Returns P(degree) in the northern hemisphere.
internal fn northern_value(degree: Degree, order: Degree, parallel: Parallel) -> Scaled {
  require order <= degree

  claim result == model.northern_value(degree, order, parallel)

  start = starting_term(order, parallel)
  if degree == order { return start }

  steps = steps_up_to(degree, order)
  last = steps.size - 1
  var terms = Terms.starting_at(start)
  for k, step in steps[..last] {
    invariant terms.modeled() == terms_after(k, steps, start, parallel.height)

    terms.advance(step, parallel.height)
  }

  if (degree - order) % 2 == 1 {
    return Scaled.from_float(steps[last].gain * F64(terms.current), terms.scale)
      .times(parallel.sine)
  }

  value = steps[last].below * F64(terms.current) + steps[last - 1].above * F64(terms.previous)
  Scaled.from_float(value, terms.scale)
}
