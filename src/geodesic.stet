// Distances and bearings over the surface.

part of positions

// The shortest way between two points over the ellipsoid of `system`. The bearings are the
// directions of travel at its ends, clockwise from north, from 0 up to 360.
pub data Geodesic { system: System, distance: F64, initial_bearing: F64, final_bearing: F64 }

// Measures on this position's ellipsoid, between the points of it that are beneath the two
// positions. If their systems differ, `shifts` has to connect them. For nearly opposite points,
// Vincenty's iteration may not settle, however high the limit is. `route_to` covers those.
pub fn Geographic.geodesic_to(
  self,
  target: Geographic,
  shifts: Registry = Registry(),
  limit: Limit = default_limit,
) -> Geodesic fails NotConnected | NotSettled | Overflow {
  claim if succeeds {
    identical(result.system, @system) and result.distance.is_finite()
  }

  claim if succeeds {
    0.0 <= result.initial_bearing < 360.0 and 0.0 <= result.final_bearing < 360.0
  }

  claim if succeeds { shifts.connects(target.system, @system) }
  claim if fails NotConnected(_) { not shifts.connects(target.system, @system) }

  // An iteration that doesn't settle is reported, and isn't given a higher limit or a second try.
  claim (fails NotSettled) == (iteration.settle failed _)
  claim if fails NotSettled(report) { iteration.settle failed report }
  claim before iteration.settle(goal, steps) {
    steps == limit and not iteration.settle(goal) called
  }

  claim if succeeds { iteration.settle(:geodesic) returned _ }

  end = target.in_system(@system, shifts, limit)
  eastward = angles.wrap_longitude(end.longitude - @longitude)
  Solution { distance, initial_bearing, final_bearing } =
    vincenty.solve(@system.ellipsoid, @latitude, end.latitude, eastward, limit)
  if not distance.is_finite() { fail Overflow {} }
  Geodesic { system: @system, distance, initial_bearing, final_bearing }
}
