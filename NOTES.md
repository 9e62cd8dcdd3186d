# Notes

## Open questions
None.

## Rules that must always hold
1. A starting term that isn't zero never becomes zero because it's too small. A ring's value does so
   only if no float can hold it.
2. A harmonic has exactly the same value at mirrored latitudes, or exactly the opposite one.
3. Every request with a degree and an order, even a read, is refused if they aren't supported, and
   for the same reason in each call. No supported pair is refused for its degree or its order.
4. A ring's values have the same bits, whatever other rings are asked for, and in whatever order.
5. The values are those of the true harmonics, to the accuracy that README.md gives, even where the
   recurrence starts far below the smallest float.
6. No value is ever infinite or NaN. What can't be worked out is refused.
7. `to_float` gives the nearest float, at every size. A tie goes to the even float.
8. The memory that `evaluate` holds for each order at each latitude totals at most 300 MB, or the size
   of the stored pattern if that's larger, however many rings are passed. Nothing is refused for it.

## Other rules
- A ring with no points gets an empty list, and a pattern with no coefficients is zero everywhere.
- A ring with too few points for its orders gets the pattern's true values at those points.
- No float is exactly pi/2, so `from_radians` never gives a pole. `from_degrees(90.0)` does.
- A first longitude may be any finite number of radians, and a large one loses no accuracy.
- Values that are exactly equal or opposite may differ in the sign of a zero.
