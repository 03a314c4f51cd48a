// Geodesics, as arcs of great circles.
//
// A geodesic corresponds to a great circle on an auxiliary sphere, whose latitudes are the reduced
// ones. The longitude between its ends is greater there. With
// w = sqrt(axis_ratio^2 + eccentricity^2 * sin(reduced latitude)^2), and integrals along the arc:
//
//     distance       = radius * integral of w
//     longitude gain = eccentricity^2 * sin(bearing at the equator) * integral of 1 / (1 + w)
//
// Vincenty expands these in series, which are only accurate on a nearly round globe. Here they're
// integrated numerically, which is accurate on any.

import ./angles
import ./quadrature
import ./systems { Ellipsoid }

// The sine and cosine of a latitude on the auxiliary sphere.
pub type Latitude = (F64, F64)

// Where one point of the sphere is, on the axes at another.
pub data Direction { east: F64, north: F64, up: F64 }

// The direction to a point that's `eastward` degrees of longitude away.
fn direction_by_degrees(from: Latitude, to: Latitude, eastward: F64) -> Direction {
  ((sin_from, cos_from), (sin_to, cos_to)) = (from, to)
  (sin_eastward, cos_eastward) = angles.sin_cos(eastward)
  Direction {
    east: cos_to * sin_eastward,
    north: cos_from * sin_to - sin_from * cos_to * cos_eastward,
    up: sin_from * sin_to + cos_from * cos_to * cos_eastward,
  }
}

pub data Solution { distance: F64, initial_bearing: F64, final_bearing: F64 }

// Measures the geodesic whose arc spans `on_sphere` degrees of longitude.
pub fn measure_by_degrees(
  ellipsoid: Ellipsoid,
  from: Latitude,
  to: Latitude,
  on_sphere: F64,
) -> Solution {
  ahead = direction_by_degrees(from, to, on_sphere)
  back = direction_by_degrees(to, from, -on_sphere)
  measure(ellipsoid, from, ahead, back)
}

// Measures a geodesic, given the direction from its start to its end and the direction back.
pub fn measure(
  ellipsoid: Ellipsoid,
  from: Latitude,
  ahead: Direction,
  back: Direction,
) -> Solution {
  (initial_bearing, final_bearing) = bearings(from, ahead, back)
  Solution {
    distance: ellipsoid.radius * Arc.toward(from, ahead).length(ellipsoid),
    initial_bearing,
    final_bearing,
  }
}

// Returns the bearings on leaving and on arriving, which are the same on the sphere and the globe.
fn bearings(from: Latitude, ahead: Direction, back: Direction) -> (F64, F64) {
  is_opposite = ahead.east == 0.0 and ahead.north == 0.0 and ahead.up < 0.0
  if is_opposite { return bearings_to_antipode(from) }
  (angles.bearing(ahead.east, ahead.north), angles.bearing(-back.east, -back.north))
}

// Several ways tie. This one goes over the north pole, or from a pole along longitude 0.
fn bearings_to_antipode(from: Latitude) -> (F64, F64) {
  (sin, cos) = from
  if cos != 0.0 { (0.0, 180.0) } else if sin > 0.0 { (180.0, 180.0) } else { (0.0, 0.0) }
}

// An arc of a great circle, of at most a half turn. `east` and `north` are its first heading, as a
// unit vector, and `angle` is its length in radians.
pub data Arc { start: Latitude, east: F64, north: F64, angle: F64 }

pub fn Arc.new(from: Latitude, to: Latitude, eastward: F64) -> Arc {
  Arc.toward(from, direction_by_degrees(from, to, eastward))
}

// The arc to the point that's in this direction from its start.
pub fn Arc.toward(from: Latitude, end: Direction) -> Arc {
  Direction { east, north, up } = end
  level = east.hypot(north)
  angle = level.atan2(up)

  // The ends are the same or opposite, and then a meridian is a shortest way.
  if level == 0.0 { return Arc { start: from, east: 0.0, north: 1.0, angle } }
  Arc { start: from, east: east / level, north: north / level, angle }
}

// The length of the arc's geodesic, in radii.
pub fn Arc.length(self, ellipsoid: Ellipsoid) -> F64 { @integrate(ellipsoid, w => w) }

// How many more degrees of longitude the arc spans than its geodesic does.
pub fn Arc.longitude_gain(self, ellipsoid: Ellipsoid) -> F64 {
  (_, cos_start) = @start
  integral = @integrate(ellipsoid, w => 1.0 / (1.0 + w))
  (ellipsoid.eccentricity_squared() * cos_start * @east * integral).to_degrees()
}

// Integrates a function of w along the arc.
fn Arc.integrate(self, ellipsoid: Ellipsoid, f: fn(F64) -> F64) -> F64 {
  // The singularities are where w is 0. The latitude's sine is a wave, which changes by less than
  // amplitude * (exp(d) - 1) over a complex distance d, and would have to by w / eccentricity.
  (sin_start, cos_start) = @start
  amplitude = sin_start.hypot(cos_start * @north)
  swing = ellipsoid.eccentricity_squared().sqrt() * amplitude
  quadrature.integrate(
    @angle,
    along => f(@w(ellipsoid, along)),
    along => (@w(ellipsoid, along) / swing).log1p(),
  )
}

fn Arc.w(self, ellipsoid: Ellipsoid, along: F64) -> F64 {
  (sin_start, cos_start) = @start
  sin = sin_start * along.cos() + cos_start * @north * along.sin()
  (
    ellipsoid.axis_ratio() * ellipsoid.axis_ratio() + ellipsoid.eccentricity_squared() * sin * sin
  ).sqrt()
}
