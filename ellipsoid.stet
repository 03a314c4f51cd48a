// Positions on a flattened globe. Angles are in degrees, and every length is in the unit of the
// ellipsoid's radius.

pub module

import ./src/failures
import ./src/positions
import ./src/systems

// The shape of a globe, and a named reference system that uses one.
pub type Ellipsoid = systems.Ellipsoid
pub type System = systems.System

// The forms of a position. Each carries its system.
pub type Geographic = positions.Geographic
pub type Centered = positions.Centered

// What a call can fail with.
pub type Invalid = failures.Invalid
pub type Overflow = failures.Overflow
