# harmonics

A Stet package that evaluates spherical harmonics up to degree 100,000, without underflow.

Away from the equator, the recurrence for a high order starts far below the smallest float, and later
grows to matter. Here its two terms are 62-bit integer mantissas with a separate scale counter, which
moves 8 bits at a time and only when a term leaves its safe band. So a harmonic that starts at 7e-14621
still comes out as -0.6.

## Using it

Add this folder to your project with `stet add DIR sky/harmonics`.

```stet
import sky/harmonics { Coefficients, Latitude, Ring }

fn main() {
  latitude = Latitude.from_degrees(71.0)

  // One harmonic, by degree and order. It keeps its scale, however small it is.
  Console.print("{harmonics.harmonic(30_000, 30_000, latitude)}")  // 7.135678e-14621
  Console.print("{harmonics.harmonic(100_000, 30_000, latitude)}")  // -6.045480e-1

  // A pattern, at 8 points around each of two rings.
  var sky = Coefficients.new()
  sky.set(100_000, 30_000, 0.5)
  sky.set(3, 1, 0.25, -1.0)
  rings = [Ring { latitude, points: 8 }, Ring { latitude: latitude.mirrored(), points: 8 }]
  for values in harmonics.evaluate(sky, rings) {
    Console.print(values.map(value => value.to_fixed(4)).join(" "))
  }
}
```

demo/main.stet is a longer example, which draws a small sky.

| Call | What it does |
|-|-|
| `Latitude.from_degrees(x)`, `from_radians(x)` | Makes a latitude, with north positive. It has `mirrored()` and `is_pole()`. |
| `harmonic(degree, order, latitude)` | Returns one harmonic at longitude zero, as a `Scaled`. That's `mantissa * 256^scale`, and it has `to_float()` and `log10()`. |
| `Coefficients.new()`, `set(degree, order, re, im)`, `get(degree, order)` | Holds a pattern. Coefficients that aren't set are zero. |
| `Ring { latitude, points, first_longitude_radians }` | Describes any number of evenly spaced points, going east from a longitude that's 0 by default. |
| `evaluate(coefficients, rings)` | Returns a list of F64s for each ring. It uses every core, and is fastest when given all the rings at once. |

The harmonics Y(l, m) are orthonormal and have the Condon-Shortley sign, and 0 ≤ m ≤ l. The pattern is
real, as in HEALPix: it's the sum of a(l, 0) Y(l, 0), and of 2 Re(a(l, m) Y(l, m)) for each m above 0.

A call fails with a `Refusal` for a degree above `max_degree`, an order outside 0 to the degree, a
latitude beyond a pole, a number that isn't finite, an imaginary part at order 0, or a sum that
overflows, which takes coefficients of about 1e280.

## Accuracy and speed

These are the errors of 1,200 random harmonics of each degree, against 200-bit arithmetic, as a fraction
of the ripple's height there. The worst are within a few ripples of the equator or a pole.

| Degree | Median | Worst |
|-:|-:|-:|
| 100 | 1e-15 | 2e-14 |
| 1,000 | 1e-14 | 4e-12 |
| 10,000 | 1e-13 | 7e-11 |
| 100,000 | 2e-12 | 2e-8 |

bench/main.stet times whole skies, and `stet build bench/main.stet -o tmp/bench` builds it. These times are
from four Xeon cores with AVX-512. With AVX2 they're about 1.8 times as long, and the bits are the same.

| Every coefficient up to degree | Equal-angle grid | HEALPix grid |
|-:|-:|-:|
| 2,048 | 8 million points in 0.5 s | 13 million points in 1.0 s |
| 8,192 | 134 million points in 32 s | 201 million points in 59 s |

Each order that's used takes 16 bytes for every degree up to its highest. So a few orders of degree 100,000
take megabytes, and all of them would take 80 GB.

## What's proved

- An order's starting term is zero only at a pole, where it should be. Working it out can't overflow the
  scale counter, or panic in any other way.
- `harmonic` gives exactly the same value at `latitude.mirrored()` if degree + order is even, and exactly
  the opposite one if it's odd.
- `harmonic` and `set` refuse every degree above `max_degree`, and refuse nothing but what's listed above.
  A refused `set` changes nothing, and no pattern ever holds a higher degree.
- In `harmonic`, a term is rescaled only when it leaves the band, and a rescaled term is still far from
  zero. The integer products of the recurrence never overflow, there or in `evaluate`.

Apart from the starting term's, these proofs are about calls that return. The ranges of the recurrence's
constants are checked as they're made, and slow/every_order.stet makes every one of them. `evaluate` checks
on every call that its values are finite.

## What's only tested

- Reordering, adding or removing rings changes no bit of any other ring.
- Mirrored rings of one harmonic are exactly equal or opposite.
- The vector code in `evaluate` gives the same bits as the recurrence in `harmonic`.
- Only ±90 degrees is a pole, and a negated angle is the mirrored latitude.
- The values are right: they're compared with a plain version, with high-precision references, and with the
  addition theorem. The error stays below 1e-15 × (degree + 2)^1.5 of the ripple's height.
