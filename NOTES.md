# Notes

## Rules that must always hold
1. A starting term that isn't zero never becomes zero because it's too small. A ring's value, or an
   analysed coefficient, does so only if no float can hold it. That goes for a coefficient's real and
   imaginary parts separately, though rounding may lose a small term beside a large one in the same part,
   or on the same ring.
2. The values are those of the true harmonics, to the accuracy that README.md gives, even where the
   recurrence starts far below the smallest float.
3. A harmonic has exactly the same value at mirrored latitudes, or exactly the opposite one, and a grid's
   southern rings mirror its northern ones exactly. So on either grid, a map that's equal on mirrored
   rings analyses to exactly zero wherever degree + order is odd, and an opposite one does wherever it's
   even.
4. Neither the order of the rings nor the number of cores changes any bit of a value or a coefficient, or
   whether refinements are refused as diverging. A ring's values don't depend on what other rings are asked
   for. Without refinement, a coefficient doesn't depend on which highest degree and orders include it.
5. Every request with a degree and an order, even a read, is refused if they aren't supported, and for the
   same reason in each call. A Gauss-Legendre grid's degree counts as that degree with order 0. No
   supported pair is refused for its degree or its order.
6. No value or coefficient is ever infinite or NaN. What can't be worked out is refused. Without
   refinement, both grids accept values up to 1e280.
7. Evaluating a pattern of degree L on its Gauss-Legendre grid and analysing the map gives it back. Each
   coefficient is within 1e-14 × (L + 2)^1.5 of the largest one's size, if that's from 1e-250 to 1e250.
8. An analysed coefficient of order 0 is exactly real.
9. No refinement begins with more than twice the size of the map, to within rounding. One that would is
   refused as diverging, even if it would have overflowed later.
10. A grid's latitudes are right to 1e-15 radians, and its weights to 1e-11 of their size.
11. A latitude and a colatitude are two ways to give the same place, however close it is to a pole. Any
    latitude reads back as a colatitude from 0 to 180 degrees, or from 0 to the float nearest pi.
12. `to_float` gives the nearest float, at every size. A tie goes to the even float.
13. Any arithmetic on a coefficient gives the true complex answer, to within rounding, or doesn't compile.
14. The memory that `evaluate` or `analyse` holds for each order at each latitude totals at most 300 MB,
    or the size of the stored pattern if that's larger, however many rings are passed. Nothing is refused
    for it. Refinement may also hold copies of the map and the pattern, and what's held for each ring is
    extra, as README.md gives it.
15. Orders that a pattern doesn't use add next to nothing to the time for each ring. An order is used once
    any of its coefficients has been set or analysed, even if they're all zero.

## Other rules
- A ring with no points gets an empty list, but is refused like any other if its weight or its first
  longitude isn't finite.
- A ring with too few points for its orders gets the pattern's true values at those points.
- No float is exactly pi/2 or pi. So `from_radians` never gives a pole, a colatitude of `pi` radians is
  1.2e-16 short of the south pole, and one of `pi / 2.0` is 6e-17 north of the equator. In degrees, the
  poles and the equator are exact.
- A colatitude of x degrees gives the very same latitude as `from_degrees(90.0 - x)`, unless that
  subtraction rounds. Then it keeps the digits that the subtraction would lose.
- Values that are exactly equal or opposite may differ in the sign of a zero.
- If `analyse` has several reasons to refuse, it gives the first of these: the degree with the lowest
  order, the degree with the highest, their being reversed, the refinements, the number of weights, the
  number of rows, and the first ring that has a fault.
- A ring with no weight adds nothing to a map's size, however large its values are. But if what a
  refinement leaves of any ring overflows, that's refused as an overflow.
