// Following a geodesic over the surface.

part of positions

// The farthest that one can set out, in radii.
const greatest_distance = 1000.0

// A point on the way, at height 0.
pub type Waypoint {
  pub readonly system: System,
  pub readonly position: Geographic,

  // How far it is from the start, along the way. It's negative behind the start.
  pub readonly distance: F64,

  // The direction of travel, clockwise from north. At a pole, it's as on longitude 0.
  pub readonly bearing: F64,
}
  claim identical(@system, @position.system) and @position.height == 0.0
  claim @distance.is_finite() and 0.0 <= @bearing < 360.0

pub Waypoint is Equal

// Follows the geodesic that leaves the surface point beneath this position on any finite bearing.
// The distance may be up to 1,000 radii. A negative one goes backward, and the waypoint's bearing
// still points forward.
pub fn Geographic.set_out(
  self,
  bearing: F64,
  distance: F64,
  limit: Limit = default_limit,
) -> Waypoint fails Invalid | NotSettled {
  spec is_in_reach = distance.is_finite() and distance.abs() <= 1000.0 * @system.ellipsoid.radius

  claim (fails Invalid) == not (bearing.is_finite() and is_in_reach)
  claim if fails Invalid(why) {
    why == if bearing.is_finite() { :distance } else { :bearing }
  }

  claim if succeeds {
    identical(result.system, @system) and result.distance == distance
  }

  claim if bearing.is_finite() and distance == 0.0 { succeeds and result.position.is_beneath(self) }

  // An iteration that doesn't settle is reported, and isn't given a higher limit or a second try.
  claim (fails NotSettled) == (iteration.search failed _)
  claim if fails NotSettled(report) { iteration.search failed report }
  claim before iteration.search(_, steps) { steps == limit and not iteration.search called }
  claim if succeeds and distance != 0.0 { iteration.search(:waypoint) returned _ }

  if not bearing.is_finite() { fail Invalid.bearing }
  if not (distance.is_finite() and distance.abs() <= greatest_distance * @system.ellipsoid.radius) {
    fail Invalid.distance
  }

  @waypoint_after(bearing.floor_mod(360.0), distance, limit)
}

// The waypoint that's a distance from here, on a bearing.
fn Geographic.waypoint_after(self, bearing: Bearing, distance: F64, limit: Limit) -> Waypoint {
  proved require distance.is_finite()

  start = Course { latitude: @latitude, longitude: @longitude, bearing }
  end = if distance == 0.0 { start } else { start.after(@system.ellipsoid, distance, limit) }
  waypoint(@system, end, distance)
}

fn waypoint(system: System, course: Course, distance: F64) -> Waypoint {
  proved require distance.is_finite()

  position = geographic(system, course.latitude, course.longitude, 0.0)
  Waypoint { system, position, distance, bearing: course.bearing }
}

// Whether this is the point of the surface with exactly the other's latitude and longitude.
spec fn Geographic.is_beneath(self, other: Geographic) -> Bool {
  @system == other.system
    and @latitude == other.latitude
    and @longitude == other.longitude
    and @height == 0.0
}
