// Routes over the surface and their waypoints, and setting out along a geodesic.

part of positions

// The farthest that one can set out, in radii.
const greatest_distance = 1000.0

// The most legs that a route is cut into.
const most_legs = 1_000_000

// The smallest float above 0.
const smallest_length = 5e-324

// A point on the way, at height 0.
pub type Waypoint {
  pub readonly system: System,
  pub readonly position: Geographic,

  // How far it is from the start, along the way. It's negative behind the start.
  pub readonly distance: F64,

  // The direction of travel, clockwise from north. At a pole, it's as on longitude 0.
  pub readonly bearing: F64,
}
  claim identical(@system, @position.system) and @position.height == 0.0
  claim @distance.is_finite() and 0.0 <= @bearing < 360.0

// The shortest way between two points of the surface. The bearings are the directions of travel at
// its ends, clockwise from north.
pub type Route {
  pub readonly system: System,
  pub readonly start: Geographic,
  pub readonly end: Geographic,
  pub readonly length: F64,
  pub readonly initial_bearing: F64,
  pub readonly final_bearing: F64,
}
  claim identical(@start.system, @system) and identical(@end.system, @system)
  claim @start.height == 0.0 and @end.height == 0.0
  claim @length.is_finite() and @length >= 0.0
  claim 0.0 <= @initial_bearing < 360.0 and 0.0 <= @final_bearing < 360.0
  claim if @length == 0.0 {
    @start == @end and @initial_bearing == 0.0 and @final_bearing == 0.0
  }

pub Waypoint is Equal
pub Route is Equal

// Follows the geodesic that leaves the surface point beneath this position on any finite bearing.
// The distance may be up to 1,000 radii. A negative one goes backward, and the waypoint's bearing
// still points forward.
pub fn Geographic.set_out(
  self,
  bearing: F64,
  distance: F64,
  limit: Limit = default_limit,
) -> Waypoint fails Invalid | NotSettled {
  spec is_in_reach = distance.is_finite() and distance.abs() <= 1000.0 * @system.ellipsoid.radius

  claim (fails Invalid) == not (bearing.is_finite() and is_in_reach)
  claim if fails Invalid(why) {
    why == if bearing.is_finite() { :distance } else { :bearing }
  }

  claim if succeeds {
    identical(result.system, @system) and result.distance == distance
  }

  claim if bearing.is_finite() and distance == 0.0 { succeeds and result.position.is_beneath(self) }

  // An iteration that doesn't settle is reported, and isn't given a higher limit or a second try.
  claim (fails NotSettled) == (iteration.search failed _)
  claim if fails NotSettled(report) { iteration.search failed report }
  claim before iteration.search(_, steps) { steps == limit and not iteration.search called }
  claim if succeeds and distance != 0.0 { iteration.search(:waypoint) returned _ }

  if not bearing.is_finite() { fail Invalid.bearing }
  if not (distance.is_finite() and distance.abs() <= greatest_distance * @system.ellipsoid.radius) {
    fail Invalid.distance
  }

  @waypoint_after(bearing.floor_mod(360.0), distance, limit)
}

// Finds the shortest way on this position's ellipsoid, between the points of it that are beneath
// the two positions. If their systems differ, `shifts` has to connect them. If two ways tie, it's
// the one that sets out northward.
pub fn Geographic.route_to(
  self,
  target: Geographic,
  shifts: Registry = Registry(),
  limit: Limit = default_limit,
) -> Route fails NotConnected | NotSettled | Overflow {
  claim if succeeds {
    identical(result.system, @system) and result.start.is_beneath(self)
  }

  claim if succeeds {
    result.end.is_beneath(target.in_system(@system, shifts, limit))
  }

  claim if succeeds { shifts.connects(target.system, @system) }
  claim if fails NotConnected(_) { not shifts.connects(target.system, @system) }

  // An iteration that doesn't settle is reported, and isn't given a higher limit or a second try.
  claim (fails NotSettled) == (iteration.settle failed _ or iteration.search failed _)
  claim if fails NotSettled(report) {
    iteration.settle failed report or iteration.search failed report
  }

  claim before iteration.settle(_, steps) { steps == limit and not iteration.settle called }
  claim before iteration.search(_, steps) { steps == limit and not iteration.search called }

  // Nor is the search skipped, unless the way runs along a meridian.
  claim if succeeds and not result.is_on_a_meridian() { iteration.search(:geodesic) returned _ }

  moved = target.in_system(@system, shifts, limit)
  start = geographic(@system, @latitude, @longitude, 0.0)
  end = geographic(@system, moved.latitude, moved.longitude, 0.0)
  if start == end {
    return Route {
      system: @system,
      start,
      end,
      length: 0.0,
      initial_bearing: 0.0,
      final_bearing: 0.0,
    }
  }

  eastward = angles.wrap_longitude(end.longitude - start.longitude)
  Solution { distance, initial_bearing, final_bearing } =
    shortest_way.solve(@system.ellipsoid, start.latitude, end.latitude, eastward, limit)
  if not distance.is_finite() { fail Overflow {} }

  // Each end needs a distance of its own, so a length that would round to 0 is rounded up.
  length = if distance > 0.0 { distance } else { smallest_length }
  Route { system: @system, start, end, length, initial_bearing, final_bearing }
}

spec fn Route.is_on_a_meridian(self) -> Bool {
  apart = angles.wrap_longitude(@end.longitude - @start.longitude).abs()
  @start == @end
    or apart == 0.0
    or apart == 180.0
    or @start.latitude.abs() == 90.0
    or @end.latitude.abs() == 90.0
}

// Returns the waypoint at a distance from 0 to the route's length.
pub fn Route.waypoint_at(self, distance: F64, limit: Limit = default_limit) -> Waypoint
    fails Invalid | NotSettled {
  claim (fails Invalid) == not (0.0 <= distance <= @length)
  claim if fails Invalid(why) { why == :off_route }
  claim if succeeds {
    identical(result.system, @system) and result.distance == distance
  }

  claim if distance == 0.0 { succeeds and @starts_at(result) }
  claim if distance == @length { succeeds and @ends_at(result) }

  // An iteration that doesn't settle is reported, and isn't given a higher limit or a second try.
  claim (fails NotSettled) == (iteration.search failed _)
  claim if fails NotSettled(report) { iteration.search failed report }
  claim before iteration.search(_, steps) { steps == limit and not iteration.search called }
  claim if succeeds and 0.0 < distance < @length { iteration.search(:waypoint) returned _ }

  if not (0.0 <= distance <= @length) { fail Invalid.off_route }
  if distance == @length {
    return Waypoint { system: @system, position: @end, distance, bearing: @final_bearing }
  }

  @start.waypoint_after(@initial_bearing, distance, limit)
}

// Returns the waypoints that cut the route into the fewest equal legs that are no longer than
// `spacing`, in order, with both ends. `limit` applies to each.
pub fn Route.waypoints(self, spacing: F64, limit: Limit = default_limit) -> List<Waypoint>
    fails Invalid | NotSettled {
  spec is_enough = any legs in 1..=1_000_000 { @length / F64(legs) <= spacing }

  claim (fails Invalid) == not (spacing.is_finite() and spacing > 0.0 and is_enough)
  claim if fails Invalid(why) { why == :spacing }
  claim if succeeds { 2 <= result.size <= 1_000_001 }
  claim if succeeds { @starts_at(result[0]) and @ends_at(result[result.size - 1]) }

  claim if succeeds {
    every one in result { identical(one.system, @system) }
  }

  claim if succeeds and fewest_legs(@length, spacing) is some(legs) {
    result.size == legs + 1 and every i in 1..legs {
      identical(result[i], @waypoint_at(distance_after(i, legs, @length), limit))
    }
  }

  // No leg is longer than the spacing, and with fewer legs they would be.
  claim if succeeds { @length / F64(result.size - 1) <= spacing }
  claim if succeeds {
    every legs in 1..result.size - 1 { not (@length / F64(legs) <= spacing) }
  }

  // An iteration that doesn't settle is reported, and isn't given a higher limit.
  claim (fails NotSettled) == (iteration.search failed _)
  claim if fails NotSettled(report) { iteration.search failed report }
  claim before iteration.search(_, steps) { steps == limit }

  legs = fewest_legs(@length, spacing) else fail Invalid.spacing
  var found: List<Waypoint> = [@waypoint_at(0.0, limit)]
  for leg in 1..legs {
    invariant found.size == leg and @starts_at(found[0])
    invariant every one in found { identical(one.system, @system) }
    invariant every i in 1..leg {
      identical(found[i], @waypoint_at(distance_after(i, legs, @length), limit))
    }

    found.push(@waypoint_at(distance_after(leg, legs, @length), limit))
  }

  found.push(@waypoint_at(@length, limit))
  found
}

// How far along a route some of its legs reach. Dividing first keeps it from overflowing.
fn distance_after(leg: Int, legs: Int, length: F64) -> F64 {
  claim identical(result, length * (F64(leg) / F64(legs)))
  claim if 0 < leg < legs <= most_legs and length.is_finite() and length >= 0.0 {
    0.0 <= result <= length
  }

  length * (F64(leg) / F64(legs))
}

// Rounding up `length / spacing` can be off by one either way, since that's rounded too. Trying
// each count costs next to nothing beside a waypoint for each.
fn fewest_legs(length: F64, spacing: F64) -> Int? {
  if not (spacing.is_finite() and spacing > 0.0) { return none }
  for legs in 1..=most_legs {
    if length / F64(legs) <= spacing { return legs }
  }

  none
}

spec fn Route.starts_at(self, first: Waypoint) -> Bool {
  first.position.is_beneath(@start) and first.distance == 0.0 and first.bearing == @initial_bearing
}

spec fn Route.ends_at(self, last: Waypoint) -> Bool {
  last.position.is_beneath(@end) and last.distance == @length and last.bearing == @final_bearing
}

// The waypoint that's a distance from here, on a bearing.
fn Geographic.waypoint_after(self, bearing: Bearing, distance: F64, limit: Limit) -> Waypoint {
  proved require distance.is_finite()

  start = Course { latitude: @latitude, longitude: @longitude, bearing }
  end = if distance == 0.0 { start } else { start.after(@system.ellipsoid, distance, limit) }
  waypoint(@system, end, distance)
}

fn waypoint(system: System, course: Course, distance: F64) -> Waypoint {
  proved require distance.is_finite()

  position = geographic(system, course.latitude, course.longitude, 0.0)
  Waypoint { system, position, distance, bearing: course.bearing }
}

// Whether this is the point of the surface with exactly the other's latitude and longitude.
spec fn Geographic.is_beneath(self, other: Geographic) -> Bool {
  @system == other.system
    and @latitude == other.latitude
    and @longitude == other.longitude
    and @height == 0.0
}
