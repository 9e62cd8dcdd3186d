// The rings of latitude that grids, evaluation and analysis all work on.

import math { tau }
import ./latitude { Latitude }

// Evenly spaced points around a latitude, going east from the first.
pub data Ring { latitude: Latitude, points: Size, first_longitude_radians: F64 = 0.0 }

// Takes whole turns off an angle. `% tau` would be off by tau's own rounding error for each of
// them.
internal fn within_one_turn(radians: F64) -> F64 {
  if radians.abs() < tau {
    radians
  } else {
    radians.sin_full_range().atan2(radians.cos_full_range())
  }
}
