test "an angle beyond a pole is refused" {
  sign = each(1.0, -1.0)
  expect Latitude.from_degrees(
    sign * each(90.00000000000001, 1e300, F64.infinity(), F64.nan())
  ) fails :bad_latitude
  expect Latitude.from_radians(
    sign * each(1.5707963267948968, 45.0, F64.infinity(), F64.nan())
  ) fails :bad_latitude
}

test "only 90 degrees is a pole" {
  sign = each(1.0, -1.0)
  expect Latitude.from_degrees(sign * 90.0).is_pole()
  expect not Latitude.from_degrees(sign * 89.99999999999999).is_pole()
  expect not Latitude.from_radians(sign * pi / 2.0).is_pole()
}

test "the height runs from the equator to the pole" {
  expect Latitude.from_degrees(0.0).parallel.height == -(1 << 61)
  expect Latitude.from_degrees(90.0).parallel.height == 1 << 61
}

test "a negated angle is the mirrored latitude" (thousandths: i32) {
  degrees = F64(thousandths % 90_001) / 1000.0
  expect Latitude.from_degrees(-degrees) == Latitude.from_degrees(degrees).mirrored()
  expect Latitude.from_radians(-degrees / 60.0) == Latitude.from_radians(degrees / 60.0).mirrored()
}

test "degrees and radians agree with the float functions" {
  degrees = F64(each(0..=180)) / 2.0
  radians = degrees.to_radians()
  for latitude in [Latitude.from_degrees(degrees), Latitude.from_radians(radians)] {
    parallel = latitude.parallel
    expect (parallel.sine.to_float() - radians.sin()).abs() < 4e-16
    expect (parallel.cosine.to_float() - radians.cos()).abs() < 4e-16
    expect (F64(parallel.height).ldexp(-62) + (2.0 * radians).cos() / 2.0).abs() < 4e-16
  }
}

test "the smallest angle keeps its sine" {
  expect "{Latitude.from_degrees(5e-324).parallel.sine}" == "8.623072e-326"
}

// Sums the sine's series, which shares nothing with the code. The angle is at most 0.8.
fn plain_sine(angle: F64) -> F64 {
  var factor = 1.0
  for n in reverse 1..=10 {
    factor = 1.0 - factor * angle * angle / F64(2 * n * (2 * n + 1))
  }

  angle * factor
}

// A starting term is a power of the cosine, so it's the relative error that counts.
fn keeps_its_digits(ratio: Scaled, expected: F64) -> Bool {
  (ratio.to_float() / expected - 1.0).abs() < 6e-16
}

// How far the true pi/2 is above the float.
const half_pi_error = 6.123233995736766e-17

test "a cosine keeps its digits at any distance from a pole" {
  sign = each(1.0, -1.0)
  distance = each(0.0, 1.0, 1.3, 1.9).ldexp(-each(2..=54))
  radians = pi / 2.0 - distance
  expect keeps_its_digits(
    Latitude.from_radians(sign * radians).parallel.cosine,
    plain_sine(pi / 2.0 - radians + half_pi_error),
  )

  degrees = min(90.0 - 64.0 * distance, 89.99999999999999)
  expect keeps_its_digits(
    Latitude.from_degrees(sign * degrees).parallel.cosine,
    plain_sine((90.0 - degrees) * (pi / 180.0)),
  )
}

test "a sine keeps its digits at any distance from the equator" {
  sign = each(1.0, -1.0)
  for bits in 1..=1_074 {
    angle = F64(1.3).ldexp(-bits)
    expect keeps_its_digits(Latitude.from_radians(sign * angle).parallel.sine, plain_sine(angle))

    // The smallest of these sines are below every float, so they're compared 2^64 times as large.
    sine = Latitude.from_degrees(sign * angle).parallel.sine
    radians = angle.ldexp(64) * (pi / 180.0)
    expect keeps_its_digits(
      Scaled.from_parts(sine.mantissa, sine.scale + 8),
      if bits > 60 { radians } else { plain_sine(radians.ldexp(-64)).ldexp(64) },
    )
  }
}

// A float's bits are in its order, so this favors no size of angle over another.
test "any float gives a latitude, or is refused" (bits: u64, sign: Bool) {
  angle = F64.from_bits(bits % F64(100).bits()) * if sign { 1.0 } else { -1.0 }
  expect (Latitude.from_degrees(angle) succeeds) == (angle.abs() <= 90.0)
  expect (Latitude.from_radians(angle) succeeds) == (angle.abs() <= pi / 2.0)
}

test "the floats beside each change of formula give latitudes" {
  (middle, is_degrees) = each((1e-100, true), (45.0, true), (pi / 4.0, false))
  for offset in 0..200 {
    angle = -F64.from_bits(middle.bits() - 100 + u64(offset))
    at = if is_degrees { Latitude.from_degrees(angle) } else { Latitude.from_radians(angle) }
    expect has_exact_height(at.parallel)
  }
}

// True if the height comes from the smaller of the sine and the cosine, whose square keeps 54 bits.
fn has_exact_height(parallel: Parallel) -> Bool {
  is_low = parallel.sine.to_float() < parallel.cosine.to_float()
  smaller = if is_low { parallel.sine } else { parallel.cosine }
  square = (i128(smaller.mantissa) * smaller.mantissa) >> (-62 - 16 * smaller.scale).clamp(0, 127)
  distance = (1 << 61) + if is_low { parallel.height } else { -parallel.height }
  (square - distance).abs() <= 1 + (square >> 53)
}

test "the height keeps all its bits near the equator and the poles" {
  distance = each(1.0, 1.3, 1.9).ldexp(each(-40..=4))
  expect has_exact_height(Latitude.from_degrees(each(distance, 90.0 - distance)).parallel)
}

test "the equator and the poles read back exactly" {
  (degrees, radians) = each((0.0, 0.0), (90.0, pi / 2.0), (-90.0, -pi / 2.0))
  expect Latitude.from_degrees(degrees).degrees() == degrees
  expect Latitude.from_degrees(degrees).radians() == radians
  expect Latitude.from_radians(radians).degrees() == degrees
  expect Latitude.from_radians(radians).radians() == radians
}

test "the angles beside the equator and a pole don't read back as those" {
  degrees = each(1.0, -1.0) * each(5e-324, 89.99999999999999)
  expect Latitude.from_degrees(degrees).degrees() == degrees
}

fn reads_back(at: Latitude, degrees: F64, radians: F64) -> Bool {
  (at.degrees() - degrees).abs() <= 6e-16 * degrees.abs()
    and (at.radians() - radians).abs() <= 6e-16 * radians.abs()
    and at.mirrored().degrees() == -at.degrees()
    and at.mirrored().radians() == -at.radians()
}

test "an angle of any size reads back in both units" {
  sign = each(1.0, -1.0)
  ordinary = List.filled_by(9_000, i => F64(i) / 100.0)
  for angle in ordinary + List.filled_by(1_000, bits => F64(1.3).ldexp(-bits)) {
    (degrees, radians) = (sign * angle, (sign * angle).to_radians())
    expect reads_back(Latitude.from_degrees(degrees), degrees, radians)
    expect reads_back(Latitude.from_radians(radians), degrees, radians)
  }
}

// Callers rely on these bits, and everything else is worked out from them.
test "a latitude's own angle keeps its bits, going in and coming out" {
  var checksum: u64 = 0
  ordinary = List.filled_by(901, i => F64(i) / 10.0)
  tiny = List.filled_by(1_076, bits => F64(1.3).ldexp(-bits))
  for angle in ordinary + tiny + tiny[..50].map(distance => 90.0 - distance) {
    for at in [Latitude.from_degrees(angle), Latitude.from_radians(angle.to_radians())] {
      Parallel { sine, cosine, height } = at.parallel
      for n in [sine.mantissa, sine.scale, cosine.mantissa, cosine.scale, height] {
        checksum = checksum *% 1_000_003 +% u64.wrap(n)
      }

      for x in [at.degrees(), at.radians(), at.mirrored().degrees(), at.mirrored().radians()] {
        checksum = checksum *% 1_000_003 +% x.bits()
      }
    }
  }

  expect checksum == 10_144_944_272_215_714_624
}

test "a colatitude is a right angle less the latitude" {
  expect (Latitude.from_colatitude_degrees(60.0).degrees() - 30.0).abs() < 1e-13
  expect (Latitude.from_colatitude_degrees(135.0).degrees() + 45.0).abs() < 1e-13
  expect (Latitude.from_colatitude_radians(2.0).radians() + 0.42920367320510338).abs() < 1e-13
}

test "a colatitude outside its range is refused like a latitude beyond a pole" {
  bad = each(-5e-324, -0.5, -1.0, 181.0, 1e300, F64.infinity(), -F64.infinity(), F64.nan())
  expect Latitude.from_colatitude_degrees(each(bad, 180.00000000000003)) fails :bad_latitude
  expect Latitude.from_colatitude_radians(each(bad, 3.1415926535897936, 3.2)) fails :bad_latitude
}

test "any float gives a latitude as a colatitude, or is refused" (bits: u64, sign: Bool) {
  angle = F64.from_bits(bits % F64(200).bits()) * if sign { 1.0 } else { -1.0 }
  expect (Latitude.from_colatitude_degrees(angle) succeeds) == (0.0 <= angle <= 180.0)
  expect (Latitude.from_colatitude_radians(angle) succeeds) == (0.0 <= angle <= pi)
}

test "a colatitude's ends and middle are exact" {
  zero = each(0.0, -0.0)
  expect Latitude.from_colatitude_degrees(zero) == Latitude.from_degrees(90.0)
  expect Latitude.from_colatitude_radians(zero) == Latitude.from_degrees(90.0)
  expect Latitude.from_colatitude_degrees(90.0) == Latitude.from_degrees(0.0)
  expect Latitude.from_colatitude_degrees(180.0) == Latitude.from_degrees(-90.0)
}

test "the floats nearest pi/2 and pi are just short of the equator and the south pole" {
  middle = Latitude.from_colatitude_radians(pi / 2.0)
  expect (middle.radians() / half_pi_error - 1.0).abs() < 6e-16
  expect Latitude.from_colatitude_radians(1.5707963267948968).radians() < 0.0

  end = Latitude.from_colatitude_radians(pi)
  expect end.is_south and keeps_its_digits(end.parallel.cosine, 2.0 * half_pi_error)
}

// Adding 256 and taking it off again leaves few enough digits for exact subtractions.
test "a colatitude gives the very same latitude as an exact subtraction does" {
  for hundredths in 0..=18_000 {
    degrees = F64(hundredths) / 100.0 + 256.0 - 256.0
    at = Latitude.from_colatitude_degrees(degrees)
    expect at == Latitude.from_degrees(90.0 - degrees)
    expect at.mirrored() == Latitude.from_colatitude_degrees(180.0 - degrees)
  }
}

test "a colatitude in either unit agrees with the float functions" {
  for tenths in 0..=1_800 {
    degrees = F64(tenths) / 10.0
    radians = degrees.to_radians()
    for at in [
      Latitude.from_colatitude_degrees(degrees),
      Latitude.from_colatitude_radians(radians),
    ] {
      sign = if at.is_south { -1.0 } else { 1.0 }
      expect (sign * at.parallel.sine.to_float() - radians.cos()).abs() < 5e-16
      expect (at.parallel.cosine.to_float() - radians.sin()).abs() < 5e-16
      expect has_exact_height(at.parallel)
    }
  }
}

// So it keeps its digits, as the sine is tested to.
test "a cosine beside the north pole is the sine that's as far from the equator" {
  for bits in 1..=1_074 {
    angle = F64(1.3).ldexp(-bits)
    expect Latitude.from_colatitude_degrees(angle).parallel.cosine
      == Latitude.from_degrees(angle).parallel.sine
    expect Latitude.from_colatitude_radians(angle).parallel.cosine
      == Latitude.from_radians(angle).parallel.sine
  }
}

test "radians of colatitude keep their digits beside the equator and the south pole" {
  distance = each(1.0, 1.3, 1.9).ldexp(-each(2..=54))
  low = pi - distance
  expect keeps_its_digits(
    Latitude.from_colatitude_radians(low).parallel.cosine,
    plain_sine(pi - low + 2.0 * half_pi_error),
  )

  middle = pi / 2.0 + each(distance, -distance)
  expect keeps_its_digits(
    Latitude.from_colatitude_radians(middle).parallel.sine,
    plain_sine((pi / 2.0 - middle + half_pi_error).abs()),
  )
}

test "a latitude and its mirror image read back as colatitudes" {
  at = Latitude.from_degrees(-45.0)
  expect (at.colatitude_degrees() - 135.0).abs() < 1e-13
  expect (at.colatitude_radians() - 2.3561944901923449).abs() < 1e-13
  expect (at.mirrored().colatitude_degrees() - 45.0).abs() < 1e-13
  expect (Latitude.from_colatitude_radians(2.0).colatitude_degrees() - 114.59155902616464).abs()
    < 1e-13
}

test "the poles and the equator read back as exact colatitudes, with no negative zero" {
  (latitude, degrees, radians) = each((90.0, 0.0, 0.0), (0.0, 90.0, pi / 2.0), (-90.0, 180.0, pi))
  at = each(
    Latitude.from_degrees(latitude),
    Latitude.from_degrees(-latitude).mirrored(),
    Latitude.from_colatitude_radians(radians),
  )
  expect at.colatitude_degrees().bits() == degrees.bits()
  expect at.colatitude_radians().bits() == radians.bits()
}

test "the colatitudes beside a pole don't read back as that pole" {
  degrees = each(5e-324, 179.99999999999997)
  expect Latitude.from_colatitude_degrees(degrees).colatitude_degrees() == degrees
  radians = each(5e-324, 3.1415926535897927)
  expect Latitude.from_colatitude_radians(radians).colatitude_radians() == radians
}

fn has_colatitude(at: Latitude, degrees: F64, radians: F64) -> Bool {
  (at.colatitude_degrees() - degrees).abs() <= 6e-16 * degrees
    and (at.colatitude_radians() - radians).abs() <= 6e-16 * radians
}

test "a colatitude of any size reads back in both units" {
  ordinary = List.filled_by(18_001, i => F64(i) / 100.0)
  tiny = List.filled_by(1_000, bits => F64(1.3).ldexp(-bits))
  for degrees in ordinary + tiny + tiny[..50].map(distance => 180.0 - distance) {
    radians = degrees.to_radians()
    expect has_colatitude(Latitude.from_colatitude_degrees(degrees), degrees, radians)
    expect has_colatitude(Latitude.from_colatitude_radians(radians), degrees, radians)
  }
}

test "any latitude's colatitude is in range, and a right angle less its own angle" {
  ordinary = List.filled_by(901, i => F64(i) / 10.0)
  tiny = List.filled_by(1_076, bits => F64(1.3).ldexp(-bits))
  for degrees in ordinary + tiny + tiny[..50].map(distance => 90.0 - distance) {
    made = [
      Latitude.from_degrees(degrees),
      Latitude.from_radians(degrees.to_radians()),
      Latitude.from_colatitude_degrees(degrees),
      Latitude.from_colatitude_radians(degrees.to_radians()),
    ]
    for at in made + made.map(north => north.mirrored()) {
      expect 0.0 <= at.colatitude_degrees() <= 180.0 and 0.0 <= at.colatitude_radians() <= pi
      expect (at.colatitude_degrees() - (90.0 - at.degrees())).abs() < 1e-13
      expect (at.colatitude_radians() - (pi / 2.0 - at.radians())).abs() < 1e-15
    }
  }
}
