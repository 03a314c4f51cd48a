// Ellipsoids, and the reference systems that place them.

import ./failures { Invalid }

// A sphere that's squashed along its polar axis. `radius` is the radius of its equator, and
// `flattening` is the fraction by which the polar radius falls short of that.
pub type Ellipsoid { pub readonly radius: F64, pub readonly flattening: F64 }
  claim @radius.is_finite() and @radius > 0.0 and 0.0 <= @flattening < 1.0

pub Ellipsoid is Equal

// Tables usually list the inverse of the flattening, so write `1.0 / 298.257223563`.
pub fn Ellipsoid.new(radius: F64, flattening: F64) -> Ellipsoid fails Invalid {
  claim succeeds == (radius.is_finite() and radius > 0.0 and 0.0 <= flattening < 1.0)
  claim if succeeds { result.radius == radius and result.flattening == flattening }

  if not (radius.is_finite() and radius > 0.0) { fail Invalid.radius }
  if not (0.0 <= flattening < 1.0) { fail Invalid.flattening }

  // A flattening of -0.0 would turn a division by the eccentricity negative.
  Ellipsoid { radius, flattening: flattening.abs() }
}

pub fn Ellipsoid.polar_radius(self) -> F64 { @radius * @axis_ratio() }

// The polar radius as a fraction of the equator's.
pub fn Ellipsoid.axis_ratio(self) -> F64 { 1.0 - @flattening }

pub fn Ellipsoid.eccentricity_squared(self) -> F64 { @flattening * (2.0 - @flattening) }

// One placement of an ellipsoid. Two systems are the same only if both their names and their
// ellipsoids are.
pub data System { name: Text, ellipsoid: Ellipsoid }

pub fn System.new(take name: Text, ellipsoid: Ellipsoid) -> System { System { name, ellipsoid } }
