# Reviews

## 2027-01-09, after colatitudes were added

Two small bugs, and neither is in the colatitude calls. Everything was tried through a caller outside the
project, on four cores.

### Bugs, worst first

1. **A pattern with one high order takes minutes on many small rings.**
   - Input: `set(100_000, 100_000, 1.0)` and nothing else. Evaluate it on 2,000,000 rings of one point each,
     as for a catalogue of sources, at colatitudes of 180 × (i + 0.3) / 2,000,000 degrees.
   - Right: about a second. There's one coefficient and one point for each ring. `harmonic` gives all
     2,000,000 values in 0.35 s on one core, and `evaluate` takes 0.6 s on the same rings with
     `set(100, 100, 1.0)`.
   - Seen: 200 s, and 11 s for 100,000 rings. The value that was compared is right. A refinement has the
     same cost: analysing order 100,000 alone on 100,000 such rings takes 0.05 s, and 10 s with one.

2. **A coefficient's tiny imaginary part underflows if its real part is huge.** What's lost is over 500
   orders of magnitude below the coefficient's size, so it's unlikely to hurt anyone.
   - Input: analyse two rings of one point and weight 1, to degree 1. One is at latitude 30 degrees and
     longitude 0, with the value 1e280. The other is at 60 degrees and longitude 1, with the value 1e-280.
   - Right: a(1, 1) = -2.99206710301075e279 + 1.45361651100506e-281i. Only the second ring adds to the
     imaginary part, and README.md says that nothing underflows on the way to a coefficient. That
     imaginary part does come back with 1e250 in place of 1e280.
   - Seen: the imaginary part is exactly 0.

### For the owner to decide

- **Refinements can make the answer far worse, with no warning.** Take README.md's example, a(3, 1) =
  0.25 - 1i on HEALPix of side 4, but analyse to degree 24. The real part is 0.251 with no refinement,
  -1.24 with 3 and 1.6e12 with 30. At degree 16 it drifts to 0.312 with 30, and at degree 12 it converges.
  That's the procedure that was asked for, but README.md only presents it as an improvement. Should it
  name a safe degree, or should a refinement that makes things worse be refused?
- **Running out of memory stops the caller's program,** as README.md says. A ring of 2^50 points does that
  at once. By README.md's figures, `analyse` to degree 100,000 needs 80 GB unless orders are named, even
  for one ring (not run). Should such a request be refused?
- **A ring list that's given as colatitudes is seldom mirrored exactly,** since the two angles round
  differently. Y(1,000, 1) is -7.3190506437076905 at 0.1 degrees and 7.319050643707589 at 179.9. In radians
  `pi` isn't the south pole either, and Y(1,000, 1) is 7.7e-13 there. Each is right for the float that's
  given, and `mirrored()` is exact. README.md now says so. Is that enough?

### What was tried, and held

- About 450,000 harmonics against 113-bit arithmetic, from all four kinds of angle, at degrees up to
  100,000 and mostly beside the equator and the poles. The worst used 42% of its allowed error.
- About 50,000 evaluations and 50,000 analyses against 150-bit arithmetic, with sizes from 5e-324 to 1e308,
  huge longitudes, and empty, repeated and mirrored rings. None was outside its allowed error, and every
  overflow was a true one. a(0, 0) = 1e292 is refused although its values fit, which the owner has settled.
- 34,000 angles read back in all four ways, to within 3 floats and always in range. Refusals at the edges
  of each range.
- Both grids against high-precision nodes, up to the largest. Latitudes were within 5e-16, and weights
  within 4e-14 of their size.
- Round trips of whole patterns at degree 2,048, at sizes from 1e-315 to 1e280, and of single orders at
  degree 100,000 with signs that pile the errors up. The worst used 4% of its limit.
- Exact zeros after refinement, reversed rings, eight callers at once, and README.md's example. A pattern
  that's set in rising degree took up to 20% more memory than README.md's 16 bytes for each coefficient.
