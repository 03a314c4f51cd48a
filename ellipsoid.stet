// Positions on a flattened globe. Angles are in degrees, and every length is in the unit of the
// ellipsoid's radius.

pub module

import ./src/failures
import ./src/systems

// The shape of a globe, and a named reference system that uses one.
pub type Ellipsoid = systems.Ellipsoid
pub type System = systems.System

// What a call can fail with.
pub type Invalid = failures.Invalid
