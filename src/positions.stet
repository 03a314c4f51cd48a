// The forms of a position, and the conversions among them.

part geodesic, local, routes

import vectors { Vec3, vec3 }
import ./angles { Bearing }
import ./arcs { Solution }
import ./failures { Invalid, Overflow }
import ./geocentric { Axes }
import ./iteration { Limit, NotSettled, default_limit }
import ./registry { NotConnected, Registry, carry, moved_along }
import ./shortest_way
import ./systems { System }
import ./travel { Course }
import ./vincenty

// A latitude north and a longitude east, with a height above the ellipsoid along its normal.
pub type Geographic {
  pub readonly system: System,
  pub readonly latitude: F64,
  pub readonly longitude: F64,
  pub readonly height: F64,
} where -180.0 < longitude <= 180.0
  claim -90.0 <= @latitude <= 90.0 and @height.is_finite()
  claim if @latitude == 90.0 or @latitude == -90.0 { @longitude == 0.0 }
  claim not geocentric.is_too_deep(@system.ellipsoid, @latitude, @height)
  claim if geocentric.reaches_axis(@system.ellipsoid, @latitude, @height) { @longitude == 0.0 }

// Coordinates from the planet's center. x points to latitude 0 and longitude 0, y to longitude 90,
// and z to the north pole.
pub type Centered {
  pub readonly system: System,
  pub readonly x: F64,
  pub readonly y: F64,
  pub readonly z: F64,
}
  claim @x.is_finite() and @y.is_finite() and @z.is_finite()

pub Geographic is Equal
pub Centered is Equal

// Any finite longitude is accepted. It's stored as an angle above -180 and up to 180, or as 0 on
// the polar axis. A height may go down as far as the equator's plane.
pub fn Geographic.new(
  take system: System,
  latitude: F64,
  longitude: F64,
  height: F64 = 0.0,
) -> Geographic fails Invalid {
  claim succeeds
    == (-90.0 <= latitude <= 90.0
      and longitude.is_finite()
      and height.is_finite()
      and not geocentric.is_too_deep((old system).ellipsoid, latitude, height))

  claim if succeeds { identical(result.system, old system) }
  claim if succeeds { result.latitude == latitude and result.height == height }

  if not (-90.0 <= latitude <= 90.0) { fail Invalid.latitude }
  if not longitude.is_finite() { fail Invalid.longitude }
  if not height.is_finite() { fail Invalid.height }
  if geocentric.is_too_deep(system.ellipsoid, latitude, height) { fail Invalid.depth }
  geographic(system, latitude, longitude, height)
}

fn geographic(take system: System, latitude: F64, longitude: F64, height: F64) -> Geographic {
  require -90.0 <= latitude <= 90.0, height.is_finite()
  proved require not geocentric.is_too_deep(system.ellipsoid, latitude, height)

  loses_longitude =
    latitude.abs() == 90.0 or geocentric.reaches_axis(system.ellipsoid, latitude, height)
  meridian = if loses_longitude { 0.0 } else { angles.wrap_longitude(longitude) }
  Geographic { system, latitude, longitude: meridian, height }
}

pub fn Geographic.to_centered(self) -> Centered fails Overflow {
  claim if succeeds { identical(result.system, @system) }

  centered(@system, geocentric.to_point(@system.ellipsoid, @latitude, @longitude, @height))
}

// Returns the same place in another system. In its own system, it's returned as it is.
pub fn Geographic.in_system(
  self,
  system: System,
  shifts: Registry,
  limit: Limit = default_limit,
) -> Geographic fails NotConnected | NotSettled | Overflow {
  claim if succeeds { result.system == system and shifts.connects(@system, system) }
  claim if fails NotConnected(_) { not shifts.connects(@system, system) }

  // An iteration that doesn't settle is reported, and isn't given a higher limit or a second try.
  claim (fails NotSettled) == (iteration.settle failed _)
  claim if fails NotSettled(report) { iteration.settle failed report }
  claim before iteration.settle(goal, steps) {
    steps == limit and not iteration.settle(goal) called
  }

  if @system == system {
    prove shifts.is_chain([system], @system, system)
    return self
  }

  @to_centered().in_system(system, shifts).to_geographic(limit)
}

pub fn Centered.new(take system: System, x: F64, y: F64, z: F64) -> Centered fails Invalid {
  claim succeeds == (x.is_finite() and y.is_finite() and z.is_finite())
  claim if succeeds { identical(result.system, old system) }
  claim if succeeds { result.x == x and result.y == y and result.z == z }

  if not vec3(x, y, z).is_finite() { fail Invalid.coordinate }
  Centered { system, x, y, z }
}

// Wraps a point that was worked out from finite numbers.
fn centered(take system: System, point: Vec3<F64>) -> Centered {
  if not point.is_finite() { fail Overflow {} }
  Centered { system, x: point.x, y: point.y, z: point.z }
}

// Finds the nearest point of the surface, in at most `limit` steps. The default is ample. A point
// counts as on the polar axis within 1e-14 of the radius, or of its distance from the center if
// that's greater.
pub fn Centered.to_geographic(self, limit: Limit = default_limit) -> Geographic
    fails NotSettled | Overflow {
  claim if succeeds { identical(result.system, @system) }

  // A point that's only rounding away from the axis is a pole. That close to the axis, its distance
  // from the center is |z|.
  claim if succeeds and @x.hypot(@y) <= 1e-14 * max(@system.ellipsoid.radius, @z.abs()) {
    result.longitude == 0.0 and result.latitude == if @z < 0.0 { -90.0 } else { 90.0 }
  }

  // An iteration that doesn't settle is reported, and isn't given a higher limit or a second try.
  claim (fails NotSettled) == (iteration.settle failed _)
  claim if fails NotSettled(report) { iteration.settle failed report }
  claim before iteration.settle(goal, steps) {
    steps == limit and not iteration.settle(goal) called
  }

  // Nor is the iteration skipped, unless the latitude has a formula.
  claim if succeeds and not geocentric.has_formula(@system.ellipsoid, @x.hypot(@y), @z) {
    iteration.settle(:latitude) returned _
  }

  found = geocentric.from_point(@system.ellipsoid, @point(), limit)
  height = geocentric.without_overshoot(@system.ellipsoid, found.latitude, found.height)
  if not height.is_finite() { fail Overflow {} }
  geographic(@system, found.latitude, found.longitude, height)
}

// Returns the same point in another system, by the chain that `shifts.chain` gives.
pub fn Centered.in_system(self, system: System, shifts: Registry) -> Centered
    fails NotConnected | Overflow {
  claim if succeeds { identical(result.system, system) }
  claim (fails NotConnected) == not shifts.connects(@system, system)

  // Every shift of that chain is applied, once and in order.
  claim if succeeds {
    identical(
      some(vec3(result.x, result.y, result.z)),
      moved_along(shifts, shifts.chain(@system, system), vec3(@x, @y, @z)),
    )
  }

  claim if @system == system {
    succeeds and identical(vec3(result.x, result.y, result.z), vec3(@x, @y, @z))
  }

  prove if @system == system { shifts.is_chain([system], @system, system) }
  centered(system, carry(shifts, @point(), @system, system))
}

fn Centered.point(self) -> Vec3<F64> { vec3(@x, @y, @z) }
