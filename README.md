# harmonics

A Stet package that evaluates spherical harmonics up to degree 100,000, without underflow, and
analyses a map back into its coefficients.

Away from the equator, the recurrence for a high order starts far below the smallest float, and later
grows to matter. Here its two terms are 62-bit integer mantissas with a separate scale counter, which
moves 8 bits at a time and only when a term leaves its safe band. So a harmonic that starts at 7e-14621
still comes out as -0.6.

## Using it

Add this folder to your project with `stet add DIR sky/harmonics`.

```stet
import sky/harmonics { Coefficients, Grid, Latitude, Ring }

fn main() {
  latitude = Latitude.from_degrees(71.0)

  // One harmonic, by degree and order. It keeps its scale, however small it is.
  Console.print("{harmonics.harmonic(30_000, 30_000, latitude)}")  // 7.135678e-14621
  Console.print("{harmonics.harmonic(100_000, 30_000, latitude)}")  // -6.045480e-1

  // A pattern, at 8 points around each of two rings.
  var sky = Coefficients.new()
  sky.set(100_000, 30_000, 0.5)
  sky.set(3, 1, 0.25, -1.0)
  rings = [Ring { latitude, points: 8 }, Ring { latitude: latitude.mirrored(), points: 8 }]
  for values in harmonics.evaluate(sky, rings) {
    Console.print(values.map(value => value.to_fixed(4)).join(" "))
  }

  // A map on a HEALPix grid, and its coefficients up to degree 8.
  var ripple = Coefficients.new()
  ripple.set(3, 1, 0.25, -1.0)
  grid = Grid.healpix(4)
  map = harmonics.evaluate(ripple, grid.rings)
  found = harmonics.analyse(grid.rings, grid.weights, map, 8, refinements: 3)
  Console.print(found.get(3, 1).re.to_fixed(6))  // 0.250000
}
```

demo/main.stet is a longer example, which draws a small sky.

| Call | What it does |
|-|-|
| `Latitude.from_degrees(x)`, `from_radians(x)` | Makes a latitude, with north positive. It has `mirrored()` and `is_pole()`, and `degrees()` and `radians()` read it back, to within rounding. |
| `Latitude.from_colatitude_degrees(x)`, `from_colatitude_radians(x)` | Makes a latitude from its angle from the north pole, which is 0 to 180 or 0 to `pi`. So 60 degrees is latitude 30. |
| `latitude.colatitude_degrees()`, `colatitude_radians()` | Read any latitude back as that angle, to within rounding and always in that range. |
| `harmonic(degree, order, latitude)` | Returns one harmonic at longitude zero, as a `Scaled`. That's `mantissa * 256^scale`, and it has `log10()`, and `to_float()` for the nearest float. |
| `Coefficients.new()`, `set(degree, order, re, im)`, `get(degree, order)` | Holds a pattern. A supported harmonic that isn't set reads as zero. |
| `Ring { latitude, points, first_longitude_radians }` | Describes any number of evenly spaced points, going east from a longitude that's 0 by default. |
| `evaluate(coefficients, rings)` | Returns a list of F64s for each ring. It spreads the orders and the rings over the cores, and is fastest when given all the rings at once. |
| `Grid.gauss_legendre(degree)` | Makes degree + 1 rings of 2 × degree + 2 points, on which analysis undoes evaluation up to that degree. |
| `Grid.healpix(side)` | Makes the 4 × side − 1 rings of a HEALPix map in RING order, for any side from 1 to 65,536. |
| `grid.rings`, `grid.weights` | Are a grid's rings from north to south, and for each the area that one of its points stands for. |
| `analyse(rings, weights, values, degree, lowest_order, highest_order, refinements)` | Returns a map's pattern, given a weight and a list of values for each ring. The last three are optional, and by default are 0, the degree and 0. |

The harmonics Y(l, m) are orthonormal and have the Condon-Shortley sign, and 0 ≤ m ≤ l. The pattern is
real, as in HEALPix: it's the sum of a(l, 0) Y(l, 0), and of 2 Re(a(l, m) Y(l, m)) for each m above 0.

`get` returns a `Complex`, which has the fields `re` and `im`, and this arithmetic. It rounds and overflows
as floats do. Dividing by a `Complex` doesn't compile. To store an answer `c`, call
`set(degree, order, c.re, c.im)`.

| To | Write | If `a = sky.get(3, 1)` is 0.25 - 1i |
|-|-|-|
| Add or subtract coefficients | `a + a`, `a - a` | 0.5 - 2i, 0 |
| Multiply them | `a * a` | -0.9375 - 0.5i |
| Negate or conjugate one | `-a`, `a.conjugate()` | -0.25 + 1i, 0.25 + 1i |
| Multiply or divide by a real number | `a * 2.0`, `a / 2.0` | 0.5 - 2i, 0.125 - 0.5i |
| Add or subtract a real number | `a + 1.0`, `1.0 - a` | 1.25 - 1i, 0.75 + 1i |

`analyse` gives a(l, m) as the sum, over every point, of weight × value × the conjugate of Y(l, m) there.
The rings may be your own, at any latitudes and with any finite weights. Orders outside the range that you
name read as zero. HEALPix sums are only approximate, so you can ask for refinements. Each evaluates the
pattern so far, analyses what that leaves of the map, and adds the result.

Refinements run away if a map can't settle so many coefficients. A map's size is the square root of the
sum, over its points, of |weight| × value². If a refinement begins with a remainder that's more than twice
the size of your map, the analysis is refused as `:refinements_diverge`. Within rounding, it may go either
way. What the last refinement leaves isn't checked, and an analysis with no refinement is never refused for
this. An overflow is still refused as `:overflow`.

On HEALPix, refinement is good up to degree 2 × side. It may no longer help at 3 × side − 1, and above that
it can do harm before it's refused.

A call fails with a `Refusal` for a degree above `max_degree`, an order outside 0 to the degree, a
latitude or colatitude beyond a pole, a number that isn't finite, an imaginary part at order 0, or a sum
that overflows. In `evaluate` that takes coefficients above 1e280, and can happen even if the true values
would fit. A refinement evaluates, so the same goes for it. Without one, `analyse` overflows only if a
coefficient, or a term of its sum, is too large for a float.

A grid of any other size is refused too. So are a lowest order above the highest, negative refinements, and
weights or lists of values that don't number one for each ring. A list of the wrong length, or a value,
weight or first longitude that isn't finite, is refused with its ring's index.

A ring holds F64s, so a value below about 2.5e-324 is zero there. Only `harmonic` goes lower.

Neither part of an analysed coefficient underflows because the other is large. Ordinary rounding may still
lose a small term beside a large one in the same part, or on the same ring.

## Accuracy and speed

These are the errors of 1,200 random harmonics of each degree, against 200-bit arithmetic, as a fraction
of the ripple's height there. The worst are within a few ripples of the equator or a pole.

| Degree | Median | Worst |
|-:|-:|-:|
| 100 | 1e-15 | 2e-14 |
| 1,000 | 1e-14 | 4e-12 |
| 10,000 | 1e-13 | 7e-11 |
| 100,000 | 2e-12 | 2e-8 |

bench/main.stet times whole skies, and `stet build bench/main.stet -o tmp/bench` builds it. These times are
from four Xeon cores with AVX-512. With AVX2 they're about 1.8 times as long, and the bits are the same.

| Every coefficient up to degree | Equal-angle grid | HEALPix grid |
|-:|-:|-:|
| 2,048 | 8 million points in 0.5 s | 13 million points in 1.0 s |
| 8,192 | 134 million points in 32 s | 201 million points in 59 s |

On either grid, `analyse` takes about 1.2 times as long as `evaluate`, and each refinement takes one of
each more. A map with coefficients above about 1e250 is summed twice, which takes twice as long and a second
copy of the pattern. The largest grids are made in a tenth of a second.

Orders that a pattern doesn't use add next to nothing to the time for each ring. So a(100,000, 100,000)
alone takes under a second on a catalogue of 2,000,000 rings of one point.

Each order that's used takes 16 bytes for every degree up to its highest. So a few orders of degree 100,000
take megabytes, and all of them would take 80 GB.

While they run, `evaluate` and `analyse` also hold memory for each order at each latitude. That totals at
most 300 MB, or the size of the stored pattern if that's larger, however many rings you pass, since they
work through them in batches that fit. What they return is extra, and so are each core's tables for one
order (up to 17 MB) and one size of ring. A refinement also holds a copy of the map and two more of the
pattern. Running out of memory isn't a `Refusal`, and stops the program.

They also hold memory for each ring, which that limit doesn't cover. These figures are for rings of one
point, so analysing 4,000,000 of those takes about 0.8 GB, or 1.7 GB with refinements. Each further point
adds 8 bytes to what `evaluate` returns, and to a refinement's copy of the map.

| Call | Held for each ring, roughly |
|-|-:|
| `evaluate`, with what it returns | 50 bytes |
| `analyse` | 190 bytes |
| `analyse`, with refinements | 410 bytes |

## What's proved

These rules are proved for every input. That the numbers are the true harmonics and coefficients is only
tested.

`harmonic` and `evaluate` are also proved to match a model, bit for bit. That's a simple version of them in
model.stet, which takes one latitude at a time. `analyse` has no model. The rules that compare two calls
are in proved.stet.

- **Starting terms survive.** The starting term of order m is Y(m, m), and it's zero only at a pole, where
  it should be. `harmonic` and `evaluate` start from that same term, and run the same recurrence. A term is
  rescaled only when it leaves its safe band, and is then still far from zero. That it goes on to show in
  higher degrees, in a ring's values and in analysed coefficients is only tested.
- **Mirrored latitudes agree.** `harmonic` gives exactly the same value at `latitude.mirrored()` if
  degree + order is even, and exactly the opposite one if it's odd. So does `evaluate`, at every point of
  two rings that differ in nothing else, for one harmonic or any pattern of harmonics that are all even or
  all odd. `from_degrees(-x)` is the mirror image of `from_degrees(x)` for any x but zero, and likewise in
  radians. There's no such rule for colatitudes: 0.1 and 179.9 degrees round differently, so use
  `mirrored()` for an exact pair.
- **Ring order changes no bits.** A ring's values depend only on the pattern and that ring, whatever else
  is asked for and in whatever order. Rings that were accepted are never refused for being reordered,
  repeated or fewer. `analyse` gives the same bits for the same rings, weights and values in any order,
  with any number of refinements, or else it refuses them in every order and for the same reason. That's
  for maps with no fault, so it covers overflows and refinements that diverge.
- **Refusals.** `harmonic`, `set` and `get` refuse every degree above 100,000 and every order outside 0 to
  the degree, all with the same reason. They, and the calls that make a latitude, refuse nothing but what's
  listed under "Using it". `evaluate` refuses only if a ring's first longitude isn't finite, or its sums
  overflow. That coefficients up to 1e280 don't overflow is only tested.
- **Analysis.** `analyse` refuses each bad request that's listed there. It gives a true reason, and blames
  only a ring that has that fault. A bad degree or order gets the same reason as in the other calls. It
  refuses a good request only as an overflow or, if it has refinements, as diverging. When those happen is
  only tested. Every harmonic that wasn't asked for reads as zero.
- **Colatitudes.** Those in range are accepted, and the rest are refused as `:bad_latitude`. A colatitude
  is in the south just if it's above 90 degrees, or above `pi / 2.0` radians. The only poles are zero and
  180 degrees, so starting terms survive at every other colatitude, even `pi` radians. That rests on a
  check that's made on every call (see below). A colatitude's exact place, and reading one back, are only
  tested.
- **Grids.** Each accepts just the sizes above, and has the right number of rings and weights. Each ring
  after the middle is the exact mirror image of one before it, with the same points and weight. Where the
  rings lie, and what their points and weights are, is only tested.
- **Patterns.** A new one is all zeros. `set` changes only the coefficient that it names, or nothing if
  it's refused.
- **Arithmetic.** Each operator on a `Complex`, and `conjugate`, gives the textbook formula for each part,
  worked out in floats. Adding a real number leaves the imaginary part as it is.
- **Memory.** In `evaluate` and `analyse`, what one batch of rings needs for each order at each latitude
  comes to at most 300 MB, or the pattern's size if that's larger, on any number of cores. The proof counts
  the bytes of those numbers. What the allocator adds, and that each batch is freed before the next, is
  only tested.
- **No crashes.** `harmonic`, `evaluate` and `analyse` always end and never panic, so no index is out of
  range and no checked sum or product overflows. `set` and `get` never panic either. Each ring gets as
  many values as it has points.

### Where the proofs stop

- The model shares some code with the package, so a mistake there would be in both. That code is `Scaled`
  and complex arithmetic, the starting term, the recurrence's constants and product, the factor that keeps
  a ring clear of underflow, the last scaling of a sum, the Fourier tables and bit reversal, and taking
  whole turns off a longitude.
- The proof that odd rings are opposite supposes that `-a + -b` is exactly `-(a + b)`. IEEE 754 says so,
  but the prover doesn't know it, so that's only tested.
- The proofs take Stet's own libraries and threads as correct, and suppose that memory doesn't run out.
- It's only tested that these never panic: making a grid, making or reading a latitude, and `Scaled`'s
  `to_float`, `log10` and printing. `stet add` warns of more (3 calls of `panic`, 87 guards and a loop),
  since it doesn't use these proofs.

## What's checked on every call

- The prover can't follow `sin` or `cos`. So a new latitude checks that its cosine is zero at an angle
  that's exactly a pole and nowhere else, and that its numbers are in range. It would panic if they
  weren't, and no test has made it. What's proved about poles rests on this check.
- `evaluate` checks that its values are finite, and `analyse` that its coefficients are. They refuse them
  otherwise.

## What's only tested

- The values are right. They're compared with a plain version, with high-precision references, and with
  the addition theorem. A harmonic's error stays below 1e-15 × (degree + 2)^1.5 of the ripple's height.
  That's tested at random degrees up to 100,000 beside the equator and the poles, where it's largest.
- `to_float` gives the nearest float, and a tie goes to the even one. It's compared with exact arithmetic
  across the whole range of floats, and at and beside ties.
- Rings are right for a pattern with every coefficient up to degree 1,200, for every degree of an order,
  for every order up to 100,000, and for first longitudes of any size.
- A harmonic that's below every float shows on its ring, with all its digits, if its coefficient is large
  enough.
- Nothing underflows on the way to a ring. A value that a float can only just hold is as close as that
  float can be, whether it's the harmonics or the coefficients that are tiny.
- A latitude's sine and cosine keep their digits, however close it is to the equator or a pole. That
  goes for one from a colatitude too, down to the smallest float, which shows in harmonics, rings and
  analysis.
- A colatitude gives the latitude that's a right angle less it, and 90 degrees is exactly the equator. Any
  latitude reads back as a colatitude that's in range, and a small one keeps its digits.
- An order whose coefficients are all 1e280 doesn't overflow. Larger ones give the true values or a
  refusal.
- A program that evaluates all 100,001 orders on 1,024 rings grows by less than 300 MB.
- Evaluating, analysing and refining take about as long with 100,000 unused orders as with 1,000.
- A grid's latitudes are right to 1e-15 radians, and its weights to 1e-11 of their size. They're compared
  with high-precision references and with the HEALPix formulas, up to the largest of each.
- Analysis matches a plain sum over the points, and order 0 is exactly real. A refinement has the same
  bits as making its calls by hand.
- Refinements are refused as diverging just when the rule above says, for values and weights of any
  magnitude. The very weight at which that starts is the same on one to four cores.
- A pattern of degree L comes back from its Gauss-Legendre grid, to within 1e-14 × (L + 2)^1.5 of its
  largest coefficient. That's tested on whole patterns up to degree 1,100, on two orders at degree
  100,000, and at low degrees for sizes from 1e-250 to 1e250.
- A coefficient has the same bits on one to four cores. Without refinement, it has the same bits whatever
  highest degree and orders include it.
- On either grid, a map that's equal on mirrored rings gives exactly zero wherever degree + order is odd,
  and an opposite one does wherever it's even.
- Nothing underflows on the way to a coefficient, whether it's the harmonics, the weights or the values
  that are tiny, and however large its other part is. Without refinement, both grids accept values of 1e280.
- A program that analyses 100,000 rings to degree 500 peaks below 500 MB. One that analyses to degree
  6,100 holds less than 300 MB beside its pattern.
- On 4,000,000 rings, each call holds at most a tenth more for each ring than the table above gives.

slow/every_order.stet checks the addition theorem at degree 100,000. It's too slow for `stet test`, so
build and run it after changing the recurrence.
