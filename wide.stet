// Complex numbers that may be far outside the floats, alone or in the lanes of a vector. A weight
// times a value may be that large or small, and still give a coefficient that a float can hold.
//
// Each part has an exponent of its own, so that a huge part can't cost a tiny one its digits. But
// in the inner loop of an analysis, a second exponent is a second power of two for every term. So
// the parts share an exponent whenever both keep their digits with it, which is nearly always.
//
// No other file knows that there are two. Each step here that's about them begins by saying whether
// it keeps digits or saves time.

import ./complex { Complex }
import ./lane_terms { Lane, lanes }
import ./latitude { Ratio }
import ./scaled { band_bits, band_top, scale_bits }
import ./wide_real { Exponent, WideReal }

// The exponents are i32s, since the memory limit counts 24 bytes.
internal type Wide { fraction: Complex, re_exponent: ShortExponent, im_exponent: ShortExponent }

type ShortExponent = i32 where it.abs() <= 1 << 20

internal const zero = Wide { fraction: Complex {}, re_exponent: 0, im_exponent: 0 }

// Returns value * 2^exponent.
internal fn Wide.new(value: Complex, exponent: Int) -> Wide {
  require exponent.abs() <= 1 << 19

  shared = exponent + max(value.re.abs(), value.im.abs()).frexp().1
  Wide.sharing(shared, value.ldexp(exponent - shared), () => {
    (WideReal.new(value.re, exponent), WideReal.new(value.im, exponent))
  })
}

internal fn Wide.plus(self, other: Wide) -> Wide {
  // Saves time: many sums begin from zero, whose exponent isn't worth sharing.
  if @is_zero() { return other }
  if other.is_zero() { return self }

  shared = max(max(@re_exponent, @im_exponent), max(other.re_exponent, other.im_exponent))
  Wide.sharing(shared, @in_units_of(shared) + other.in_units_of(shared), () => {
    (@re().plus(other.re()), @im().plus(other.im()))
  })
}

internal fn Wide.negated(self) -> Wide { Wide { ..self, fraction: -@fraction } }

// Makes a number whose parts have the shared exponent, if they can. It's given two ways to work the
// number out. `first_try` is in units of that exponent, where a part may have underflowed, and
// `separately` returns the real and imaginary parts with exponents of their own.
inline fn Wide.sharing(
  shared: Exponent,
  first_try: Complex,
  separately: fn() -> (WideReal, WideReal),
) -> Wide {
  // Saves time: the first try is good enough if neither part came near to underflowing.
  if has_all_digits(first_try.re) and has_all_digits(first_try.im) {
    return Wide { fraction: first_try, re_exponent: i32(shared), im_exponent: i32(shared) }
  }

  // Keeps digits: otherwise each part is worked out alone.
  (re, im) = separately()
  if re.fraction == 0.0 and im.fraction == 0.0 { return zero }

  // Saves time: each part then takes the shared exponent, if that costs it nothing.
  (real, imaginary) = (shared_if_harmless(re, shared), shared_if_harmless(im, shared))
  Wide {
    fraction: Complex { re: real.fraction, im: imaginary.fraction },
    re_exponent: i32(real.exponent),
    im_exponent: i32(imaginary.exponent),
  }
}

fn shared_if_harmless(part: WideReal, shared: Exponent) -> WideReal {
  fraction = part.in_units_of(shared)
  is_harmless = part.fraction == 0.0 or has_all_digits(fraction)
  if is_harmless { WideReal { fraction, exponent: shared } } else { part }
}

// A smaller fraction could lose digits when `WideLanes.set` multiplies it by a ratio's mantissa.
const least_fraction = F64(1).ldexp(-1_022 + scale_bits)

fn has_all_digits(fraction: F64) -> Bool { fraction.abs() >= least_fraction }

fn Wide.re(self) -> WideReal { WideReal { fraction: @fraction.re, exponent: @re_exponent } }

fn Wide.im(self) -> WideReal { WideReal { fraction: @fraction.im, exponent: @im_exponent } }

fn Wide.is_zero(self) -> Bool { @fraction == Complex {} }

fn Wide.in_units_of(self, exponent: Int) -> Complex {
  Complex { re: @re().in_units_of(exponent), im: @im().in_units_of(exponent) }
}

// A wide number in each lane, laid out so that a field is a vector.
internal type WideLanes {
  re: [F64; lanes] = [0.0; lanes],
  im: [F64; lanes] = [0.0; lanes],
  re_exponent: [Int; lanes] = [0; lanes],
  im_exponent: [Int; lanes] = [0; lanes],
  // While this is true, so is `re_exponent == im_exponent`.
  shares_exponents: Bool = true,
}

// Returns zero in every lane.
internal fn WideLanes.new() -> WideLanes { WideLanes {} }

// Sets a lane that's still zero to number * ratio * 2^bits.
internal fn WideLanes.set(edit self, lane: Lane, number: Wide, ratio: Ratio, bits: Int) {
  require bits.abs() <= 1_000

  // A product of zero has to stay zero, so its exponent mustn't make a term infinite.
  if ratio.is_zero() { return }
  fraction = number.fraction * (F64(ratio.mantissa) / F64(band_top))
  (@re[lane], @im[lane]) = (fraction.re, fraction.im)

  shift = ratio.scale * scale_bits + band_bits + bits
  @re_exponent[lane] = shifted_exponent(number.re(), shift)
  @im_exponent[lane] = shifted_exponent(number.im(), shift)
  if @re_exponent[lane] != @im_exponent[lane] { @shares_exponents = false }
}

// The recurrence's terms are below 2^30, so up to this exponent they can't overflow.
const safe_exponent = 900

fn shifted_exponent(part: WideReal, shift: Int) -> Int {
  exponent = part.exponent + shift

  // Keeps digits: a zero that shares a huge exponent would be zero times infinity, and that NaN
  // would wipe out what the other lanes add to its part.
  if part.fraction == 0.0 { min(exponent, safe_exponent) } else { exponent }
}

// Returns the real and imaginary parts of each lane's number * term * 256^scale. The exponents are
// joined before either is a float, so a tiny term counts in full if its number is large.
internal inline fn WideLanes.times_terms(
  self,
  terms: [Int; lanes],
  scales: [Int; lanes],
) -> ([F64; lanes], [F64; lanes]) {
  // Saves time: this is what sharing buys. Either way gives the same floats.
  for_re = floats(terms, scales, @re_exponent)
  for_im = if @shares_exponents { for_re } else { floats(terms, scales, @im_exponent) }
  var re = [0.0; lanes], im = [0.0; lanes]
  for lane in 0..lanes {
    re[lane] = for_re[lane] * @re[lane]
    im[lane] = for_im[lane] * @im[lane]
  }

  (re, im)
}

// Returns each lane's term * 256^scale * 2^exponent.
inline fn floats(
  terms: [Int; lanes],
  scales: [Int; lanes],
  exponents: [Int; lanes],
) -> [F64; lanes] {
  var values = [0.0; lanes]
  for lane in 0..lanes {
    values[lane] = F64(terms[lane]) * power_of_two(exponents[lane] +% scales[lane] *% scale_bits)
  }

  values
}

// Returns 2^n. Outside the normal floats, that's zero or infinity.
inline fn power_of_two(n: Int) -> F64 {
  F64.from_bits(u64.wrap(n.clamp(-1_023, 1_024) + 1_023) << 52)
}
