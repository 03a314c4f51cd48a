// Local east-north-up frames, and how one point looks from another.

part of positions

// An offset from an origin, in the origin's system. Up is along the ellipsoid's normal there, and
// east and north span the horizon.
pub type Local {
  pub readonly system: System,
  pub readonly origin: Geographic,
  pub readonly east: F64,
  pub readonly north: F64,
  pub readonly up: F64,
}
  claim identical(@system, @origin.system)
  claim @east.is_finite() and @north.is_finite() and @up.is_finite()

pub Local is Equal

// How a point looks from an observer, in the observer's system.
pub data View {
  system: System,

  // The distance in a straight line.
  range: F64,

  // The angle above the horizon, from -90 to 90.
  elevation: F64,

  // The direction clockwise from north, from 0 up to 360.
  azimuth: F64,
}

pub fn Local.new(take origin: Geographic, east: F64, north: F64, up: F64) -> Local fails Invalid {
  claim succeeds == (east.is_finite() and north.is_finite() and up.is_finite())
  claim if succeeds { identical(result.origin, old origin) }
  claim if succeeds {
    result.east == east and result.north == north and result.up == up
  }

  if not vec3(east, north, up).is_finite() { fail Invalid.coordinate }
  Local { system: origin.system, origin, east, north, up }
}

pub fn Local.to_centered(self) -> Centered fails Overflow {
  claim if succeeds { identical(result.system, @system) }

  axes = Axes(@origin.latitude, @origin.longitude)
  offset = axes.east * @east + axes.north * @north + axes.up * @up
  centered(@system, @origin.to_centered().point() + offset)
}

pub fn Local.to_geographic(self, limit: Limit = default_limit) -> Geographic
    fails NotSettled | Overflow {
  claim if succeeds { identical(result.system, @system) }
  claim if succeeds { identical(result, @to_centered().to_geographic(limit)) }

  // An iteration that doesn't settle is reported, and isn't given a higher limit or a second try.
  claim (fails NotSettled) == (iteration.settle failed _)
  claim if fails NotSettled(report) { iteration.settle failed report }
  claim before iteration.settle(goal, steps) {
    steps == limit and not iteration.settle(goal) called
  }

  @to_centered().to_geographic(limit)
}

// Returns this point's offset from `origin`. If their systems differ, `shifts` has to connect them.
pub fn Centered.to_local(self, origin: Geographic, shifts: Registry = Registry()) -> Local
    fails NotConnected | Overflow {
  claim if succeeds { identical(result.origin, origin) }
  claim (fails NotConnected) == not shifts.connects(@system, origin.system)

  offset = @in_system(origin.system, shifts).point() - origin.to_centered().point()
  axes = Axes(origin.latitude, origin.longitude)
  (east, north, up) = (offset.dot(axes.east), offset.dot(axes.north), offset.dot(axes.up))
  if not vec3(east, north, up).is_finite() { fail Overflow {} }
  Local { system: origin.system, origin, east, north, up }
}

// Returns this point's offset from `origin`. If their systems differ, `shifts` has to connect them.
pub fn Geographic.to_local(self, origin: Geographic, shifts: Registry = Registry()) -> Local
    fails NotConnected | Overflow {
  claim if succeeds {
    identical(result.origin, origin) and shifts.connects(@system, origin.system)
  }

  claim if fails NotConnected(_) { not shifts.connects(@system, origin.system) }

  @to_centered().to_local(origin, shifts)
}

// Returns how this point looks from its origin. For the angles, a part of the offset counts as 0
// if it's at most 1e-14 of the largest of the radius, the size of the origin's height and the
// range. With no parts left, as at the origin itself, both angles are 0.
pub fn Local.view(self) -> View fails Overflow {
  claim if succeeds {
    identical(result.system, @system) and result.range.is_finite()
  }

  claim if succeeds {
    -90.0 <= result.elevation <= 90.0 and 0.0 <= result.azimuth < 360.0
  }

  range = @east.hypot(@north).hypot(@up)
  if not range.is_finite() { fail Overflow {} }

  scale = max(max(@system.ellipsoid.radius, @origin.height.abs()), range)
  east = without_rounding(@east, scale)
  north = without_rounding(@north, scale)
  up = without_rounding(@up, scale)
  View {
    system: @system,
    range,
    elevation: angles.elevation(up, east.hypot(north)),
    azimuth: angles.bearing(east, north),
  }
}

// Returns 0 for a length that could be just the rounding in lengths as large as `scale`.
fn without_rounding(length: F64, scale: F64) -> F64 {
  if length.abs() <= geocentric.length_tolerance * scale { 0.0 } else { length }
}

// Returns how `target` looks from here. If their systems differ, `shifts` has to connect them.
pub fn Geographic.look_at(self, target: Geographic, shifts: Registry = Registry()) -> View
    fails NotConnected | Overflow {
  claim if succeeds {
    identical(result.system, @system) and shifts.connects(target.system, @system)
  }

  claim if fails NotConnected(_) { not shifts.connects(target.system, @system) }
  claim if succeeds {
    result.range.is_finite() and -90.0 <= result.elevation <= 90.0 and 0.0 <= result.azimuth < 360.0
  }

  target.to_local(self, shifts).view()
}
