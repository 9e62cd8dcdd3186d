# Notes

## Open questions
- A refinement that begins with more than twice the map might also overflow if it went on, as with one point
  of weight 1e200 and value 1. Which reason should that get? Today it's refused as diverging, since the
  refinement is never run. Only an overflow that comes before the check is refused as an overflow.

## Rules that must always hold
1. A starting term that isn't zero never becomes zero because it's too small. A ring's value, or an
   analysed coefficient, does so only if no float can hold it. That goes for a coefficient's real and
   imaginary parts separately, though rounding may lose a small term beside a large one in the same part,
   or on the same ring.
2. A harmonic has exactly the same value at mirrored latitudes, or exactly the opposite one. So on
   either grid, a map that's equal on mirrored rings analyses to exactly zero wherever degree + order
   is odd, and an opposite one does wherever it's even.
3. Every request with a degree and an order, even a read, is refused if they aren't supported, and
   for the same reason in each call. No supported pair is refused for its degree or its order.
4. A ring's values have the same bits, whatever other rings are asked for, and in whatever order.
5. The values are those of the true harmonics, to the accuracy that README.md gives, even where the
   recurrence starts far below the smallest float.
6. No value or coefficient is ever infinite or NaN. What can't be worked out is refused.
7. `to_float` gives the nearest float, at every size. A tie goes to the even float.
8. The memory that `evaluate` or `analyse` holds for each order at each latitude totals at most 300 MB,
   or the size of the stored pattern if that's larger, however many rings are passed. Nothing is refused
   for it. Refinement may also hold copies of the map and the pattern, and what's held for each ring is
   extra, as README.md gives it.
9. Evaluating a pattern of degree L on its Gauss-Legendre grid and analysing the map gives it back. Each
   coefficient is within 1e-14 × (L + 2)^1.5 of the largest one's size, if that's from 1e-250 to 1e250.
10. No bit of an analysed coefficient depends on the order of the rings, or on the number of cores.
    Without refinement, none depends on which highest degree and orders include it.
11. An analysed coefficient of order 0 is exactly real.
12. A grid's southern rings mirror its northern ones exactly. Its latitudes are right to 1e-15 radians,
    and its weights to 1e-11 of their size.
13. Without refinement, both grids accept values up to 1e280.
14. A latitude that's made from a colatitude is an ordinary one. These rules hold for it too, however
    close it is to a pole.
15. Any latitude reads back as a colatitude from 0 to 180 degrees, or from 0 to the float nearest pi.
16. No refinement begins with more than twice the size of the map, to within rounding. Whether they're
    refused as diverging never depends on the order of the rings, or on the number of cores.
17. Any arithmetic on a coefficient gives the true complex answer, to within rounding, or doesn't compile.
18. Orders that a pattern doesn't use add next to nothing to the time for each ring.

## Other rules
- A ring with no points gets an empty list, and a pattern with no coefficients is zero everywhere.
- An order is used once any of its coefficients has been set or analysed, even if they're all zero.
- A ring with too few points for its orders gets the pattern's true values at those points.
- No float is exactly pi/2, so `from_radians` never gives a pole. `from_degrees(90.0)` does.
- Nor is any float exactly pi. So in radians, a colatitude of `pi` is 1.2e-16 short of the south pole, and
  `pi / 2.0` is 6e-17 north of the equator. In degrees, 180 and 90 are exactly those.
- A colatitude above zero is never the north pole, even if it's the smallest float.
- A colatitude of x degrees gives the very same latitude as `from_degrees(90.0 - x)`, unless that
  subtraction rounds. Then it keeps the digits that the subtraction would lose.
- A first longitude may be any finite number of radians, and a large one loses no accuracy.
- Values that are exactly equal or opposite may differ in the sign of a zero.
- A Gauss-Legendre grid's degree is refused for the same reason as that degree with order 0.
- If `analyse` has several reasons to refuse, it gives the first of these: the degree with the lowest
  order, the degree with the highest, their being reversed, the refinements, the number of weights, the
  number of rows, and the first ring that has a fault.
- A ring with no points is still refused if its weight or its first longitude isn't finite.
- A refinement works on the floats that `evaluate` and `analyse` return, so it has the same bits as
  making those calls by hand. If what's left of the map overflows, that's refused as an overflow.
- A ring with no weight adds nothing to a map's size, however large its values are.
