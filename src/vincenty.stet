// The shortest way over the surface between two points, by Vincenty's iteration. It finds how much
// more longitude the way's arc spans on the auxiliary sphere.

import ./arcs { Arc, Solution }
import ./geocentric { reduced_latitude }
import ./iteration { Limit, NotSettled }
import ./systems { Ellipsoid }

// `eastward` is the second point's longitude minus the first's, from -180 to 180.
pub fn solve(
  ellipsoid: Ellipsoid,
  from_latitude: F64,
  to_latitude: F64,
  eastward: F64,
  limit: Limit,
) -> Solution fails NotSettled {
  claim succeeds == (iteration.settle(limit: limit) returned _)

  from = reduced_latitude(ellipsoid, from_latitude)
  to = reduced_latitude(ellipsoid, to_latitude)
  on_sphere = iteration.settle(:geodesic, limit, eastward, guess => {
    eastward + Arc(from, to, guess).longitude_gain(ellipsoid)
  })

  arcs.measure_by_degrees(ellipsoid, from, to, on_sphere)
}
