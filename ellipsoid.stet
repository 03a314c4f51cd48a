// Positions on a flattened globe. Angles are in degrees, and every length is in the unit of the
// ellipsoid's radius.

pub module

import ./src/failures
import ./src/iteration
import ./src/positions
import ./src/registry
import ./src/shifts
import ./src/systems

// The shape of a globe, and a named reference system that uses one.
pub type Ellipsoid = systems.Ellipsoid
pub type System = systems.System

// The forms of a position. Each carries its system.
pub type Geographic = positions.Geographic
pub type Centered = positions.Centered
pub type Local = positions.Local

// What comparing two positions gives.
pub type View = positions.View
pub type Geodesic = positions.Geodesic

// Following a way over the surface.
pub type Route = positions.Route
pub type Waypoint = positions.Waypoint

// The shifts that connect systems.
pub type Shift = shifts.Shift
pub type Registry = registry.Registry

// The most steps that an iteration may take, and what it's looking for.
pub type Limit = iteration.Limit
pub type Goal = iteration.Goal

// What a call can fail with.
pub type Invalid = failures.Invalid
pub type Conflict = registry.Conflict
pub type NotConnected = registry.NotConnected
pub type NotSettled = iteration.NotSettled
pub type Overflow = failures.Overflow
