// Trigonometry in degrees.

// The prover can't follow atan2, so these ranges are checked at run time. Neither admits a NaN.
pub type Bearing = F64 where 0.0 <= it < 360.0
pub type Elevation = F64 where -90.0 <= it <= 90.0

// Returns the sine and the cosine. They're exact at every right angle, as they can't be in
// radians, so a pole lies on the polar axis and not a nanometer beside it.
pub fn sin_cos(degrees: F64) -> (F64, F64) {
  quarter_turns = (degrees / 90.0).round()
  rest = (degrees - 90.0 * quarter_turns).to_radians()
  (sin, cos) = (rest.sin(), rest.cos())
  quadrant = quarter_turns.floor_mod(4.0)

  if quadrant == 0.0 { return (sin, cos) }
  if quadrant == 1.0 { return (cos, -sin) }
  if quadrant == 2.0 { return (-sin, -cos) }
  (-cos, sin)
}

// Returns the same direction as an angle above -180 and up to 180. Nothing is rounded.
pub fn wrap_longitude(degrees: F64) -> F64 {
  if -180.0 < degrees <= 180.0 { return degrees }
  rest = degrees % 360.0
  if rest > 180.0 { rest - 360.0 } else if rest <= -180.0 { rest + 360.0 } else { rest }
}

// Returns a direction clockwise from north, from 0 up to 360. With no direction, it's 0.
pub fn bearing(east: F64, north: F64) -> Bearing {
  if east == 0.0 and north == 0.0 { return 0.0 }
  east.atan2(north).to_degrees().floor_mod(360.0)
}

// Returns the angle above the horizon of a point that's `level` away along it, which is at least 0.
pub fn elevation(up: F64, level: F64) -> Elevation { up.atan2(level).to_degrees() }
