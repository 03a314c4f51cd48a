// The arithmetic between latitude, longitude and height, and coordinates from the planet's center.

import vectors { Vec3, vec3 }
import ./angles { sin_cos }
import ./failures { Overflow }
import ./iteration { Limit, NotSettled }
import ./systems { Ellipsoid }

// The fraction of a globe's size that's put down to rounding, beside the polar axis, at the
// greatest depth and in a view. On the Earth, it's 64 nanometers.
pub const length_tolerance = 1e-14

pub fn to_point(ellipsoid: Ellipsoid, latitude: F64, longitude: F64, height: F64) -> Vec3<F64> {
  (sin_latitude, cos_latitude) = sin_cos(latitude)
  (sin_longitude, cos_longitude) = sin_cos(longitude)
  (sin_reduced, cos_reduced) = reduced_latitude(ellipsoid, latitude)
  from_axis = ellipsoid.radius * cos_reduced + height * cos_latitude
  z = ellipsoid.polar_radius() * sin_reduced + height * sin_latitude

  vec3(from_axis * cos_longitude, from_axis * sin_longitude, z)
}

// Returns the sine and cosine of the latitude that a point of the surface would have if the
// ellipsoid were stretched along its axis into a sphere.
pub fn reduced_latitude(ellipsoid: Ellipsoid, latitude: F64) -> (F64, F64) {
  (sin, cos) = sin_cos(latitude)
  squashed = ellipsoid.axis_ratio() * sin
  length = squashed.hypot(cos)
  (squashed / length, cos / length)
}

// Returns the depth at which a latitude's normal meets the equator's plane. Any deeper, a point is
// nearer to the other hemisphere's surface.
fn greatest_depth(ellipsoid: Ellipsoid, latitude: F64) -> F64 {
  (_, cos) = sin_cos(latitude)
  ratio = ellipsoid.axis_ratio()

  // This is sqrt(1 - e^2 sin^2), without the subtraction that would lose its digits on a flat
  // globe.
  root = (ratio * ratio + ellipsoid.eccentricity_squared() * cos * cos).sqrt()
  ellipsoid.radius * (ratio * (ratio / root))
}

// Whether a height is past the greatest depth by more than rounding.
pub fn is_too_deep(ellipsoid: Ellipsoid, latitude: F64, height: F64) -> Bool {
  // The greatest depth is least at the equator, so ordinary heights need no trigonometry.
  -height > ellipsoid.polar_radius() * ellipsoid.axis_ratio()
    and -height - greatest_depth(ellipsoid, latitude) > length_tolerance * ellipsoid.radius
}

// Corrects a height that was measured from the nearest surface point. The true one never crosses
// the equator's plane, but if the radius is below about 1e-309, floats are coarser than
// `length_tolerance` and rounding can take it too deep.
pub fn without_overshoot(ellipsoid: Ellipsoid, latitude: F64, height: F64) -> F64 {
  claim not is_too_deep(ellipsoid, latitude, result)

  if is_too_deep(ellipsoid, latitude, height) {
    -greatest_depth(ellipsoid, latitude)
  } else {
    height
  }
}

// Whether a height goes down its normal as far as the polar axis. That takes at least the radius,
// and exactly that on a sphere or at the equator.
pub fn reaches_axis(ellipsoid: Ellipsoid, latitude: F64, height: F64) -> Bool {
  if -height < ellipsoid.radius { return false }
  (sin, _) = sin_cos(latitude)
  -height >= ellipsoid.radius / (1.0 - ellipsoid.eccentricity_squared() * sin * sin).sqrt()
}

pub data Coordinates { latitude: F64, longitude: F64, height: F64 }

// Returns the latitude and longitude of the nearest point of the surface, and the height above it.
// If two are nearest, it's the northern one.
pub fn from_point(ellipsoid: Ellipsoid, point: Vec3<F64>, limit: Limit) -> Coordinates
    fails NotSettled | Overflow {
  (from_axis, z) = (point.x.hypot(point.y), point.z)
  if not from_axis.is_finite() { fail Overflow {} }
  if is_within_axis_tolerance(ellipsoid, from_axis, z) {
    return Coordinates {
      latitude: if z < 0.0 { -90.0 } else { 90.0 },
      longitude: 0.0,
      height: z.abs() - ellipsoid.polar_radius(),
    }
  }

  (sin_reduced, cos_reduced) = nearest_on_meridian(ellipsoid, from_axis, z.abs(), limit)

  // The height is measured along the normal, so a small error in the latitude hardly changes it.
  outward = ellipsoid.axis_ratio() * cos_reduced
  length = sin_reduced.hypot(outward)
  height = (from_axis - ellipsoid.radius * cos_reduced) * (outward / length)
    + (z.abs() - ellipsoid.polar_radius() * sin_reduced) * (sin_reduced / length)

  latitude = sin_reduced.atan2(outward).to_degrees()
  Coordinates {
    latitude: if z < 0.0 { -latitude } else { latitude },
    longitude: point.y.atan2(point.x).to_degrees(),
    height,
  }
}

// Rounding grows with the distance from the center. This close to the axis that's |z|, which unlike
// a hypot can't overflow.
fn is_within_axis_tolerance(ellipsoid: Ellipsoid, from_axis: F64, z: F64) -> Bool {
  from_axis <= length_tolerance * max(ellipsoid.radius, z.abs())
}

// Whether the point is within the axis's tolerance, or is in the equator's plane to within 1 part
// in 10^307. Its latitude then needs no iteration.
pub spec fn has_formula(ellipsoid: Ellipsoid, from_axis: F64, z: F64) -> Bool {
  squashed = z.abs() * ellipsoid.axis_ratio()
  core = ellipsoid.radius * ellipsoid.eccentricity_squared()
  from_axis <= 1e-14 * max(ellipsoid.radius, z.abs())
    or squashed / max(max(from_axis, squashed), core) < F64.smallest_normal()
}

// Returns the sine and cosine of the nearest surface point's reduced latitude, for z >= 0.
//
// With q = z * axis_ratio and c = radius * eccentricity_squared, they are q / k and
// from_axis / (k + c), for the one k > 0 that makes their squares add up to 1. Newton's method on
// 1 / hypot(sine, cosine) climbs to that k from below without overshooting, on any globe. The
// usual iteration on the latitude itself can go astray on a flat one, or deep inside.
fn nearest_on_meridian(ellipsoid: Ellipsoid, from_axis: F64, z: F64, limit: Limit) -> (F64, F64) {
  // Only the ratios matter, and scaling them keeps the steps from overflowing.
  squashed = z * ellipsoid.axis_ratio()
  core = ellipsoid.radius * ellipsoid.eccentricity_squared()
  unit = max(max(from_axis, squashed), core)
  (p, q, c) = (from_axis / unit, squashed / unit, core / unit)

  // In the equator's plane, k may be 0. Within c of the center, the equator isn't the nearest.
  if q < F64.smallest_normal() {
    cos = if p < c { p / c } else { 1.0 }
    return (((1.0 - cos) * (1.0 + cos)).sqrt(), cos)
  }

  root = iteration.settle(:latitude, limit, max(q, p.hypot(q) - c), k => newton_step(p, q, c, k))

  // The step that showed it had settled doubles the digits that are right, so it's kept.
  k = newton_step(p, q, c, root)
  (q / k, p / (k + c))
}

fn newton_step(p: F64, q: F64, c: F64, k: F64) -> F64 {
  (sin, cos) = (q / k, p / (k + c))
  squared = sin * sin + cos * cos
  excess = squared.sqrt() - 1.0

  // Where k is far smaller than c, rounding hides its last digits, and further steps are noise.
  if excess <= F64.epsilon() { return k }
  k + excess * squared / (sin * sin / k + cos * cos / (k + c))
}

// The directions of a local frame, as unit vectors in centered coordinates.
pub data Axes { east: Vec3<F64>, north: Vec3<F64>, up: Vec3<F64> }

pub fn Axes.new(latitude: F64, longitude: F64) -> Axes {
  (sin_latitude, cos_latitude) = sin_cos(latitude)
  (sin_longitude, cos_longitude) = sin_cos(longitude)
  Axes {
    east: vec3(-sin_longitude, cos_longitude, 0.0),
    north: vec3(-sin_latitude * cos_longitude, -sin_latitude * sin_longitude, cos_latitude),
    up: vec3(cos_latitude * cos_longitude, cos_latitude * sin_longitude, sin_latitude),
  }
}
