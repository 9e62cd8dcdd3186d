// Spherical harmonics of very high degree, without underflow.

pub module

import ./scaled

pub type Scaled = scaled.Scaled
