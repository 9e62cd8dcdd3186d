// Spherical harmonics of very high degree, without underflow.

pub module

import ./latitude
import ./refusal
import ./scaled

pub type Latitude = latitude.Latitude
pub type Refusal = refusal.Refusal
pub type Scaled = scaled.Scaled

pub const max_degree = refusal.max_degree
