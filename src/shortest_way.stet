// The shortest way over the surface between any two points, even nearly opposite ones.
//
// Like Vincenty's iteration, this looks for the longitude that the way's arc spans on the auxiliary
// sphere. The longitude on the globe rises steadily with that, so a search can close in on it. But
// near the antipode, all of the answer is in how far it is from 180, which degrees are too coarse
// for. So the search is for the tangent of half of it, which keeps its digits at both ends.

import ./angles
import ./arcs { Arc, Direction, Latitude, Solution }
import ./geocentric { reduced_latitude }
import ./iteration { Limit, NotSettled, relative_miss }
import ./systems { Ellipsoid }

// Two ways only tie between opposite latitudes. A target that's this many radians farther north is
// in the same place to any float, but the way that sets out northward is then the shorter.
const tie_breaker = 1e-100

// This stands for the tangent at a half turn. It's far beyond 1 / tie_breaker, which is about where
// the answer to a tie lies.
const greatest_tangent = 1e150

// `eastward` is the second point's longitude minus the first's, from -180 to 180.
pub fn solve(
  ellipsoid: Ellipsoid,
  from_latitude: F64,
  to_latitude: F64,
  eastward: F64,
  limit: Limit,
) -> Solution fails NotSettled {
  from = reduced_latitude(ellipsoid, from_latitude)
  to = reduced_latitude(ellipsoid, to_latitude)
  apart = eastward.abs()

  // A way along a meridian gains no longitude.
  if apart == 0.0 or apart == 180.0 or from_latitude.abs() == 90.0 or to_latitude.abs() == 90.0 {
    return arcs.measure_by_degrees(ellipsoid, from, to, eastward)
  }

  // Any other gains some, and none gains faster than the equator.
  (low, high) = (half_tangent(apart), half_tangent(apart / ellipsoid.axis_ratio()))
  found = iteration.search(:geodesic, limit, low, high, tangent => {
    arc = Arc.toward(from, direction_by_half_tangent(from, to, tangent))
    needed = apart + arc.longitude_gain(ellipsoid)
    relative_miss(2.0 * tangent.atan().to_degrees(), needed)
  })

  signed = found.copysign(eastward)
  ahead = direction_by_half_tangent(from, to, signed)
  back = direction_by_half_tangent(to, from, -signed)
  arcs.measure(ellipsoid, from, ahead, back)
}

fn half_tangent(degrees: F64) -> F64 {
  if degrees >= 180.0 { return greatest_tangent }
  (sin, cos) = angles.sin_cos(degrees / 2.0)
  sin / cos
}

// The direction to a point, given the tangent of half of the longitude to it. Unlike in
// `arcs.direction_by_degrees`, nothing cancels near the antipode.
fn direction_by_half_tangent(from: Latitude, to: Latitude, tangent: F64) -> Direction {
  ((sin_from, cos_from), (sin_to, cos_to)) = (from, to)
  sin_difference = cos_from * sin_to - sin_from * cos_to
  sin_sum = cos_from * sin_to + sin_from * cos_to
  lean = if sin_sum.abs() < tie_breaker { tie_breaker } else { sin_sum }

  cos_half = 1.0 / tangent.hypot(1.0)
  sin_half = tangent * cos_half
  Direction {
    east: 2.0 * cos_to * sin_half * cos_half,
    north: sin_difference * cos_half * cos_half + lean * sin_half * sin_half,
    up: sin_from * sin_to + cos_from * cos_to * (cos_half - sin_half) * (cos_half + sin_half),
  }
}
