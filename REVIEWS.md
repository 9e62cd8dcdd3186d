# Reviews

## 2027-01-09, after colatitudes were added

Two small bugs, and neither is in the colatitude calls. Everything was tried through a caller outside the
project, on four cores.

### Bugs, worst first

1. **A pattern with one high order takes minutes on many small rings.**
   - Input: `set(100_000, 100_000, 1.0)` and nothing else. Evaluate it on 2,000,000 rings of one point each,
     as for a catalogue of sources, at colatitudes of 180 × (i + 0.3) / 2,000,000 degrees.
   - Right: about a second. There's one coefficient and one point for each ring. `harmonic` gives all
     2,000,000 values in 0.35 s on one core, and `evaluate` takes 0.6 s on the same rings with
     `set(100, 100, 1.0)`.
   - Seen: 200 s, and 11 s for 100,000 rings. The value that was compared is right. A refinement has the
     same cost: analysing order 100,000 alone on 100,000 such rings takes 0.05 s, and 10 s with one.

2. **A coefficient's tiny imaginary part underflows if its real part is huge.** What's lost is over 500
   orders of magnitude below the coefficient's size, so it's unlikely to hurt anyone.
   - Input: analyse two rings of one point and weight 1, to degree 1. One is at latitude 30 degrees and
     longitude 0, with the value 1e280. The other is at 60 degrees and longitude 1, with the value 1e-280.
   - Right: a(1, 1) = -2.99206710301075e279 + 1.45361651100506e-281i. Only the second ring adds to the
     imaginary part, and README.md says that nothing underflows on the way to a coefficient. That
     imaginary part does come back with 1e250 in place of 1e280.
   - Seen: the imaginary part is exactly 0.

### For the owner to decide

- **Refinements can make the answer far worse, with no warning.** Take README.md's example, a(3, 1) =
  0.25 - 1i on HEALPix of side 4, but analyse to degree 24. The real part is 0.251 with no refinement,
  -1.24 with 3 and 1.6e12 with 30. At degree 16 it drifts to 0.312 with 30, and at degree 12 it converges.
  That's the procedure that was asked for, but README.md only presents it as an improvement. Should it
  name a safe degree, or should a refinement that makes things worse be refused?
- **Running out of memory stops the caller's program,** as README.md says. A ring of 2^50 points does that
  at once. By README.md's figures, `analyse` to degree 100,000 needs 80 GB unless orders are named, even
  for one ring (not run). Should such a request be refused?
- **A ring list that's given as colatitudes is seldom mirrored exactly,** since the two angles round
  differently. Y(1,000, 1) is -7.3190506437076905 at 0.1 degrees and 7.319050643707589 at 179.9. In radians
  `pi` isn't the south pole either, and Y(1,000, 1) is 7.7e-13 there. Each is right for the float that's
  given, and `mirrored()` is exact. README.md now says so. Is that enough?

### What was tried, and held

- About 450,000 harmonics against 113-bit arithmetic, from all four kinds of angle, at degrees up to
  100,000 and mostly beside the equator and the poles. The worst used 42% of its allowed error.
- About 50,000 evaluations and 50,000 analyses against 150-bit arithmetic, with sizes from 5e-324 to 1e308,
  huge longitudes, and empty, repeated and mirrored rings. None was outside its allowed error, and every
  overflow was a true one. a(0, 0) = 1e292 is refused although its values fit, which the owner has settled.
- 34,000 angles read back in all four ways, to within 3 floats and always in range. Refusals at the edges
  of each range.
- Both grids against high-precision nodes, up to the largest. Latitudes were within 5e-16, and weights
  within 4e-14 of their size.
- Round trips of whole patterns at degree 2,048, at sizes from 1e-315 to 1e280, and of single orders at
  degree 100,000 with signs that pile the errors up. The worst used 4% of its limit.
- Exact zeros after refinement, reversed rings, eight callers at once, and README.md's example. A pattern
  that's set in rising degree took up to 20% more memory than README.md's 16 bytes for each coefficient.

## 2027-01-09, a second look at the same code

One new bug, and a second way into bug 2 above. Nothing above has been fixed yet. This review looked at
what the first didn't: the public types, other builds, memory for each ring, and sweeps in place of
samples. Everything was tried from a program that got the package by `stet add`.

### Bugs, worst first

1. **Adding a real number to a coefficient changes its imaginary part too.**
   - Input: `sky.set(3, 1, 0.25, -1.0)`, and then `sky.get(3, 1) + 1.0`.
   - Right: 1.25 - 1i, since that's the sum of those two numbers, or else it shouldn't compile. `get`
     returns the package's public `Complex`, whose `*` is the complex product, so a caller will take `+`
     for the complex sum. README.md doesn't mention its operators.
   - Seen: 1.25 + 0i, and `stet check` gives no warning. Likewise `1.0 - sky.get(3, 1)` is 0.75 + 2i, and
     not 0.75 + 1i. Set that sum as a(3, 1), and a ring of 4 points at latitude 30 degrees has 0 as its
     second value, where -0.13994 is right.
   - It takes a number that's written out. Adding an F64 variable doesn't compile, and adding
     `Complex { re: 1.0 }` is right. The package's own answers weren't affected in anything that was tried.

2. **A coefficient's tiny imaginary part is also lost at smaller sizes, if two rings have the same latitude
   or mirrored ones.** This is as unlikely to hurt anyone as bug 2 above, but try both when it's fixed.
   - Input: analyse two rings of one point and weight 1, both at latitude 30 degrees, to degree 1. One has
     the value 1e170 at longitude 0, and the other has 1e-170 at longitude 1.
   - Right: a(1, 1) has the imaginary part 2.517737651781762e-171. Only the second ring adds to it, and
     README.md says that nothing underflows on the way to a coefficient. It does come back if that ring is
     moved to 30.000001 degrees.
   - Seen: exactly 0. With 1e160 and 1e-160 it's 2.527e-161, which is 0.4% too large.

### For the owner to decide

- **`analyse` holds about 190 bytes for each ring, which README.md's account of memory leaves out.** On
  10,000,000 rings of one point, to degree 2, a program grows from 1.1 GB to 3.1 GB, and to 5.2 GB with one
  refinement. The 300 MB limit covers only what's held for each order at each latitude, so it isn't broken.
  But a reader with a large catalogue would plan for 300 MB. Should README.md say so, or the limit cover it?
- **On HEALPix, refinements can stop helping before they start to diverge.** This adds to the question
  above about a safe degree, and 2 × side was safe at sides 1, 2, 4, 16 and 64. These are the worst errors
  at side 64, for a whole pattern of random coefficients of about size 1. The degree 3 × side − 1 is a
  common choice, and the comment on `analyse` says that a few refinements make up for most of the error.

  | Degree | No refinement | 3 | 30 |
  |-:|-:|-:|-:|
  | 128 | 0.016 | 2e-5 | 5e-15 |
  | 191 | 1.3 | 1.3 | 1.2 |
  | 256 | 4.0 | 9.0 | 7e7 |

### What was tried, and held

- All 5 billion harmonics on the equator, and every degree at the north pole, through `analyse` and against
  their closed forms. The worst used 38% of its allowed error, and the odd ones were exactly zero.
- 6,000 harmonics where they turn from growing to rippling, through `harmonic`, `evaluate` and `analyse`,
  against 113-bit arithmetic. The worst used 1% of its allowed error.
- Every Gauss-Legendre grid up to degree 10,000, 900 larger ones, and every HEALPix side up to 8,192. Their
  rings run from north to south, and their areas add up to 4π within 2e-15 of it.
- Round trips of point sources and of patterns with no random signs, at every degree up to 300 and at
  6,000. The worst used 2% of its limit.
- Checksums of harmonics, maps and refined patterns, at sizes from 1e-318 to 1e270. They're the same with
  AVX-512, without it, in `--dev` and `--min` builds, on one core and in JavaScript. A grid and a harmonic
  that were made as constants equal those made at run time.
- Printing 20,000 tiny harmonics. The seventh digit was one off in 39, all within 0.06 of a tie and none
  more than 0.001 degrees from a pole. `log10` was within 3e-16 of its size.
- Times for subnormal and smoothed patterns, a ring of 10,000,019 points, and a million rings on one
  latitude. The last was the slowest, at 23 s to analyse to degree 1,000.
- In the caller's project, `stet prove deps` passes, and README.md's example releases and runs.
