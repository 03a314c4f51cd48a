// The arithmetic between latitude, longitude and height, and coordinates from the planet's center.

import vectors { Vec3, vec3 }
import ./angles { sin_cos }
import ./systems { Ellipsoid }

pub fn to_point(ellipsoid: Ellipsoid, latitude: F64, longitude: F64, height: F64) -> Vec3<F64> {
  (sin_latitude, cos_latitude) = sin_cos(latitude)
  (sin_longitude, cos_longitude) = sin_cos(longitude)
  (sin_reduced, cos_reduced) = reduced_latitude(ellipsoid, latitude)
  from_axis = ellipsoid.radius * cos_reduced + height * cos_latitude
  z = ellipsoid.polar_radius() * sin_reduced + height * sin_latitude

  vec3(from_axis * cos_longitude, from_axis * sin_longitude, z)
}

// Returns the sine and cosine of the latitude that a point of the surface would have if the
// ellipsoid were stretched along its axis into a sphere.
pub fn reduced_latitude(ellipsoid: Ellipsoid, latitude: F64) -> (F64, F64) {
  (sin, cos) = sin_cos(latitude)
  squashed = ellipsoid.axis_ratio() * sin
  length = squashed.hypot(cos)
  (squashed / length, cos / length)
}
