# harmonics

Astronomers describe a pattern across the sky as a sum of ripples on a sphere, called spherical harmonics.
Each harmonic has a degree, which says how fine its ripples are, and an order, which says how many of them
go around a circle of latitude. A pattern is just a coefficient for each harmonic, so it's easy to smooth
it or to measure its detail at each scale. A telescope, though, sees a map, which is a value at each point.

This Stet package goes both ways. `evaluate` turns a pattern into a map, and `analyse` turns a map back
into a pattern. It works up to degree 100,000, where many harmonics can't be worked out in ordinary floats
because they underflow on the way.

## From a pattern to a map, and back

Add this folder to your project with `stet add DIR sky/harmonics`. Then put this in src/main.stet, and run
it with `stet run src/main.stet`.

```stet
import sky/harmonics { Coefficients, Grid }

fn main() {
  // A pattern of two harmonics, each given by its degree, its order and its coefficient.
  var sky = Coefficients.new()
  sky.set(2, 0, 1.0)
  sky.set(3, 1, 0.25, -1.0)

  // Its map has a list of values for each ring of a grid, from north to south.
  grid = Grid.gauss_legendre(3)
  map = harmonics.evaluate(sky, grid.rings)
  for i, values in map {
    latitude = grid.rings[i].latitude.degrees().to_fixed(1).pad_start(5)
    row = values.map(value => value.to_fixed(3).pad_start(6)).join(" ")
    Console.print("latitude {latitude}: {row}")
  }

  // Analysing the map up to degree 3 gives the pattern back.
  found = harmonics.analyse(grid.rings, grid.weights, map, 3)
  for (degree, order) in [(2, 0), (3, 1)] {
    a = found.get(degree, order)
    Console.print("a({degree}, {order}): re {a.re.to_fixed(6)}, im {a.im.to_fixed(6)}")
  }
}
```

It prints the map's four rings of eight points, and then the two coefficients that came back.

```text
latitude  59.4:  0.164 -0.400 -0.504 -0.086  0.609  1.173  1.276  0.858
latitude  19.9: -0.142  0.021  0.051 -0.070 -0.270 -0.433 -0.463 -0.342
latitude -19.9: -0.142  0.021  0.051 -0.070 -0.270 -0.433 -0.463 -0.342
latitude -59.4:  0.164 -0.400 -0.504 -0.086  0.609  1.173  1.276  0.858
a(2, 0): re 1.000000, im 0.000000
a(3, 1): re 0.250000, im -1.000000
```

demo/main.stet is a longer example, which draws a small sky.

## Using it

### Patterns

The harmonic of degree l and order m is written Y(l, m), where 0 ≤ m ≤ l, and its coefficient is a(l, m).
The harmonics are orthonormal and have the Condon-Shortley sign. A pattern is real, as in HEALPix: it's the
sum of a(l, 0) Y(l, 0), and of 2 Re(a(l, m) Y(l, m)) for each m above 0.

| Call | What it does |
|-|-|
| `Coefficients.new()` | Makes a pattern that's zero everywhere. |
| `sky.set(degree, order, re, im)` | Sets one coefficient. Its imaginary part is 0 by default. |
| `sky.get(degree, order)` | Returns one coefficient. A supported harmonic that isn't set reads as zero. |

### Arithmetic on coefficients

`get` returns a `Complex`, which has the fields `re` and `im`, and this arithmetic. It rounds and overflows
as floats do. Dividing by a `Complex` doesn't compile. To store an answer `c`, call
`set(degree, order, c.re, c.im)`.

| To | Write | If `a = sky.get(3, 1)` is 0.25 - 1i |
|-|-|-|
| Add or subtract coefficients | `a + a`, `a - a` | 0.5 - 2i, 0 |
| Multiply them | `a * a` | -0.9375 - 0.5i |
| Negate or conjugate one | `-a`, `a.conjugate()` | -0.25 + 1i, 0.25 + 1i |
| Multiply or divide by a real number | `a * 2.0`, `a / 2.0` | 0.5 - 2i, 0.125 - 0.5i |
| Add or subtract a real number | `a + 1.0`, `1.0 - a` | 1.25 - 1i, 0.75 + 1i |

### Latitudes, rings and grids

A map is made of rings. You can take them from one of the two grids, or make your own at any latitudes.

| Call | What it does |
|-|-|
| `Latitude.from_degrees(x)`, `from_radians(x)` | Makes a latitude, with north positive. It has `mirrored()` and `is_pole()`, and `degrees()` and `radians()` read it back, to within rounding. |
| `Latitude.from_colatitude_degrees(x)`, `from_colatitude_radians(x)` | Makes a latitude from its angle from the north pole, which is 0 to 180 or 0 to `pi`. So 60 degrees is latitude 30. |
| `latitude.colatitude_degrees()`, `colatitude_radians()` | Read any latitude back as that angle, to within rounding and always in that range. |
| `Ring { latitude, points, first_longitude_radians }` | Describes any number of evenly spaced points, going east from a first longitude. That's 0 by default, and may be any finite number. A large one loses no accuracy. |
| `Grid.gauss_legendre(degree)` | Makes degree + 1 rings of 2 × degree + 2 points, on which analysis undoes evaluation up to that degree. |
| `Grid.healpix(side)` | Makes the 4 × side − 1 rings of a HEALPix map in RING order, for any side from 1 to 65,536. |
| `grid.rings`, `grid.weights` | Are a grid's rings from north to south, and for each the area that one of its points stands for. |

### Evaluating and analysing

`evaluate(sky, rings)` returns a list of F64s for each ring. It spreads the orders and the rings over the
cores, and is fastest when it's given all the rings at once.

`analyse(rings, weights, values, degree, lowest_order, highest_order, refinements)` returns a map's
pattern, given a weight and a list of values for each ring. It gives a(l, m) as the sum, over every point,
of weight × value × the conjugate of Y(l, m) there. The rings may be your own, with any finite weights.

The last three arguments are optional, and by default are 0, the degree and 0. Orders outside the range
that you name read as zero.

### Refinement

The sums on a HEALPix grid are only approximate, so you can ask for refinements. Each evaluates the pattern
so far, analyses what that leaves of the map, and adds the result.

```stet
import sky/harmonics { Coefficients, Grid }

fn main() {
  var sky = Coefficients.new()
  sky.set(3, 1, 0.25, -1.0)
  grid = Grid.healpix(4)
  map = harmonics.evaluate(sky, grid.rings)
  for refinements in [0, 3] {
    found = harmonics.analyse(grid.rings, grid.weights, map, 8, refinements: refinements)
    Console.print("{refinements} refinements: {found.get(3, 1).re.to_fixed(6)}")
  }
}
```

```text
0 refinements: 0.250982
3 refinements: 0.250000
```

On HEALPix, refinement is good up to degree 2 × side. It may no longer help at 3 × side − 1, and above that
it can do harm before it's refused.

Refinements run away if a map can't settle so many coefficients. A map's size is the square root of the
sum, over its points, of |weight| × value². If a refinement begins with a remainder that's more than twice
the size of your map, the analysis is refused as `:refinements_diverge`. Within rounding, it may go either
way. What the last refinement leaves isn't checked, and an analysis with no refinement is never refused for
this. An overflow that comes before the check is refused as `:overflow`.

### Harmonics that are too small for a float

Away from the equator, the recurrence that works out a high order starts far below the smallest float, and
later grows to matter. This package keeps its two terms as 62-bit integer mantissas with a separate scale
counter, which moves 8 bits at a time and only when a term leaves its safe band.

You can see that with `harmonic(degree, order, latitude)`, which returns one harmonic at longitude zero.
Here, one that starts at 7e-14621 still comes out as -0.6.

```stet
import sky/harmonics { Latitude }

fn main() {
  latitude = Latitude.from_degrees(71.0)
  for degree in [30_000, 100_000] {
    Console.print("Y({degree}, 30000) = {harmonics.harmonic(degree, 30_000, latitude)}")
  }
}
```

```text
Y(30000, 30000) = 7.135678e-14621
Y(100000, 30000) = -6.045480e-1
```

The answer is a `Scaled`, which is `mantissa * 256^scale`. It has `log10()`, and `to_float()` for the
nearest float.

A ring holds F64s, so a value below about 2.5e-324 is zero there. Only `harmonic` goes lower.

Neither part of an analysed coefficient underflows because the other is large. Ordinary rounding may still
lose a small term beside a large one in the same part, or on the same ring.

### Refusals

A call fails with a `Refusal` for any of these:

- A degree is above `max_degree`, which is 100,000, or an order is outside 0 to the degree.
- A latitude or a colatitude is beyond a pole, or a grid's degree or side is outside its range.
- A number isn't finite, or a coefficient of order 0 has an imaginary part.
- The lowest order is above the highest, or the number of refinements is negative.
- The weights or the lists of values don't number one for each ring, or a list has the wrong length.
- The refinements diverge, or a sum overflows.

A list of the wrong length, or a value, weight or first longitude that isn't finite, is refused with its
ring's index.

An overflow in `evaluate` takes coefficients above 1e280, and can happen even if the true values would fit.
A refinement evaluates, so the same goes for it. Without one, `analyse` overflows only if a coefficient, or
a term of its sum, is too large for a float.

## Accuracy, speed and memory

### Accuracy

These are the errors of 1,200 random harmonics of each degree, against 200-bit arithmetic, as a fraction
of the ripple's height there. The worst are within a few ripples of the equator or a pole.

| Degree | Median | Worst |
|-:|-:|-:|
| 100 | 1e-15 | 2e-14 |
| 1,000 | 1e-14 | 4e-12 |
| 10,000 | 1e-13 | 7e-11 |
| 100,000 | 2e-12 | 2e-8 |

### Speed

bench/main.stet times whole skies, and `stet build bench/main.stet -o tmp/bench` builds it. These times are
from four Xeon cores with AVX-512. With AVX2 they're about 1.8 times as long, and the bits are the same.

| Every coefficient up to degree | Equal-angle grid | HEALPix grid |
|-:|-:|-:|
| 2,048 | 8 million points in 0.5 s | 13 million points in 1.0 s |
| 8,192 | 134 million points in 32 s | 201 million points in 59 s |

On either grid, `analyse` takes about 1.2 times as long as `evaluate`, and each refinement takes one of
each more. A map with coefficients above about 1e250 is summed twice, which takes twice as long and a second
copy of the pattern. The largest grids are made in a tenth of a second.

Orders that a pattern doesn't use add next to nothing to the time for each ring. So a(100,000, 100,000)
alone takes under a second on a catalogue of 2,000,000 rings of one point.

### Memory

Each order that's used takes 16 bytes for every degree up to its highest. So a few orders of degree 100,000
take megabytes, and all of them would take 80 GB.

While they run, `evaluate` and `analyse` also hold memory for each order at each latitude. That totals at
most 300 MB, or the size of the stored pattern if that's larger, however many rings you pass, since they
work through them in batches that fit. What they return is extra, and so are each core's tables for one
order (up to 17 MB) and one size of ring. A refinement also holds a copy of the map and two more of the
pattern. Running out of memory isn't a `Refusal`, and stops the program.

They also hold memory for each ring, which that limit doesn't cover. These figures are for rings of one
point, so analysing 4,000,000 of those takes about 0.8 GB, or 1.7 GB with refinements. Each further point
adds 8 bytes to what `evaluate` returns, and to a refinement's copy of the map.

| Call | Held for each ring, roughly |
|-|-:|
| `evaluate`, with what it returns | 50 bytes |
| `analyse` | 190 bytes |
| `analyse`, with refinements | 410 bytes |

## What's proved

These rules are proved for every input. That the numbers are the true harmonics and coefficients is only
tested.

`harmonic` and `evaluate` are also proved to match a model, bit for bit. That's a simple version of them in
model.stet, which takes one latitude at a time. `analyse` has no model. The rules that compare two calls
are in proved.stet.

- **Starting terms survive.** The starting term of order m is Y(m, m), and it's zero only at a pole, where
  it should be. `harmonic` and `evaluate` start from that same term, and run the same recurrence. A term is
  rescaled only when it leaves its safe band, and is then still far from zero. That it goes on to show in
  higher degrees, in a ring's values and in analysed coefficients is only tested.
- **Mirrored latitudes agree.** `harmonic` gives exactly the same value at `latitude.mirrored()` if
  degree + order is even, and exactly the opposite one if it's odd. So does `evaluate`, at every point of
  two rings that differ in nothing else, for one harmonic or any pattern of harmonics that are all even or
  all odd. `from_degrees(-x)` is the mirror image of `from_degrees(x)` for any x but zero, and likewise in
  radians. There's no such rule for colatitudes: 0.1 and 179.9 degrees round differently, so use
  `mirrored()` for an exact pair.
- **Ring order changes no bits.** A ring's values depend only on the pattern and that ring, whatever else
  is asked for and in whatever order. Rings that were accepted are never refused for being reordered,
  repeated or fewer. `analyse` gives the same bits for the same rings, weights and values in any order,
  with any number of refinements, or else it refuses them in every order and for the same reason. That's
  for maps with no fault, so it covers overflows and refinements that diverge.
- **Refusals.** `harmonic`, `set` and `get` refuse every degree above 100,000 and every order outside 0 to
  the degree, all with the same reason. They, and the calls that make a latitude, refuse nothing but what's
  listed under "Refusals". `evaluate` refuses only if a ring's first longitude isn't finite, or its sums
  overflow. That coefficients up to 1e280 don't overflow is only tested.
- **Analysis.** `analyse` refuses each bad request that's listed there. It gives a true reason, and blames
  only a ring that has that fault. A bad degree or order gets the same reason as in the other calls. It
  refuses a good request only as an overflow or, if it has refinements, as diverging. When those happen is
  only tested. Every harmonic that wasn't asked for reads as zero.
- **Colatitudes.** Those in range are accepted, and the rest are refused as `:bad_latitude`. A colatitude
  is in the south just if it's above 90 degrees, or above `pi / 2.0` radians. The only poles are zero and
  180 degrees, so starting terms survive at every other colatitude, even `pi` radians. That rests on a
  check that's made on every call (see below). A colatitude's exact place, and reading one back, are only
  tested.
- **Grids.** Each accepts just the sizes above, and has the right number of rings and weights. Each ring
  after the middle is the exact mirror image of one before it, with the same points and weight. Where the
  rings lie, and what their points and weights are, is only tested.
- **Patterns.** A new one is all zeros. `set` changes only the coefficient that it names, or nothing if
  it's refused.
- **Arithmetic.** Each operator on a `Complex`, and `conjugate`, gives the textbook formula for each part,
  worked out in floats. Adding a real number leaves the imaginary part as it is.
- **Memory.** In `evaluate` and `analyse`, what one batch of rings needs for each order at each latitude
  comes to at most 300 MB, or the pattern's size if that's larger, on any number of cores. The proof counts
  the bytes of those numbers. What the allocator adds, and that each batch is freed before the next, is
  only tested.
- **No crashes.** `harmonic`, `evaluate` and `analyse` always end and never panic, so no index is out of
  range and no checked sum or product overflows. `set` and `get` never panic either. Each ring gets as
  many values as it has points.

### Where the proofs stop

- The model shares some code with the package, so a mistake there would be in both. That code is `Scaled`
  and complex arithmetic, the starting term, the recurrence's constants and product, the factor that keeps
  a ring clear of underflow, the last scaling of a sum, the Fourier tables and bit reversal, and taking
  whole turns off a longitude.
- The proof that odd rings are opposite supposes that `-a + -b` is exactly `-(a + b)`. IEEE 754 says so,
  but the prover doesn't know it, so that's only tested.
- The proofs take Stet's own libraries and threads as correct, and suppose that memory doesn't run out.
- It's only tested that these never panic: making a grid, making or reading a latitude, and `Scaled`'s
  `to_float`, `log10` and printing. `stet add` warns of more (3 calls of `panic`, 86 guards and a loop),
  since it doesn't use these proofs.

## What's checked on every call

- The prover can't follow `sin` or `cos`. So a new latitude checks that its cosine is zero at an angle
  that's exactly a pole and nowhere else, and that its numbers are in range. It would panic if they
  weren't, and no test has made it. What's proved about poles rests on this check.
- `evaluate` checks that its values are finite, and `analyse` that its coefficients are. They refuse them
  otherwise.

## What's only tested

### Harmonics

- The values are right. They're compared with a plain version, with high-precision references, and with
  the addition theorem. A harmonic's error stays below 1e-15 × (degree + 2)^1.5 of the ripple's height.
  That's tested at random degrees up to 100,000 beside the equator and the poles, where it's largest.
- `to_float` gives the nearest float, and a tie goes to the even one. It's compared with exact arithmetic
  across the whole range of floats, and at and beside ties.

### Latitudes and grids

- A latitude's sine and cosine keep their digits, however close it is to the equator or a pole. That
  goes for one from a colatitude too, down to the smallest float, which shows in harmonics, rings and
  analysis.
- A colatitude gives the latitude that's a right angle less it, and 90 degrees is exactly the equator. Any
  latitude reads back as a colatitude that's in range, and a small one keeps its digits.
- A grid's latitudes are right to 1e-15 radians, and its weights to 1e-11 of their size. They're compared
  with high-precision references and with the HEALPix formulas, up to the largest of each.

### Evaluation

- Rings are right for a pattern with every coefficient up to degree 1,200, for every degree of an order,
  for every order up to 100,000, and for first longitudes of any size.

### Analysis and refinement

- Analysis matches a plain sum over the points, and order 0 is exactly real.
- A pattern of degree L comes back from its Gauss-Legendre grid, to within 1e-14 × (L + 2)^1.5 of its
  largest coefficient. That's tested on whole patterns up to degree 1,100, on two orders at degree
  100,000, and at low degrees for sizes from 1e-250 to 1e250.
- A coefficient has the same bits on one to four cores. Without refinement, it has the same bits whatever
  highest degree and orders include it.
- On either grid, a map that's equal on mirrored rings gives exactly zero wherever degree + order is odd,
  and an opposite one does wherever it's even.
- A refinement has the same bits as making its calls by hand.
- Refinements are refused as diverging just when "Refinement" says, for values and weights of any
  magnitude. The very weight at which that starts is the same on one to four cores.

### Underflow and overflow

- A harmonic that's below every float shows on its ring, with all its digits, if its coefficient is large
  enough.
- Nothing underflows on the way to a ring. A value that a float can only just hold is as close as that
  float can be, whether it's the harmonics or the coefficients that are tiny.
- Nothing underflows on the way to a coefficient, whether it's the harmonics, the weights or the values
  that are tiny, and however large its other part is.
- An order whose coefficients are all 1e280 doesn't overflow. Larger ones give the true values or a
  refusal.
- Without refinement, both grids accept values of 1e280.

### Time and memory

- Evaluating, analysing and refining take about as long with 100,000 unused orders as with 1,000.
- A program that evaluates all 100,001 orders on 1,024 rings grows by less than 300 MB.
- A program that analyses 100,000 rings to degree 500 peaks below 500 MB. One that analyses to degree
  6,100 holds less than 300 MB beside its pattern.
- On 4,000,000 rings, each call holds at most a tenth more for each ring than the table under "Memory"
  gives.

## Changing it

harmonics.stet has the public calls, and evaluation.stet and analysis.stet each begin by saying how their
work is divided. NOTES.md has the rules that a change must keep. `stet prove` proves the claims, and
`stet test --scripts` runs the tests, which include the examples on this page.

slow/every_order.stet checks the addition theorem at degree 100,000. It's too slow for `stet test`, so
build and run it after changing the recurrence.
