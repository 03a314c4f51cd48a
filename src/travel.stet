// Where a geodesic leads, from a place on a bearing.

import math { pi }
import vectors { Vec3, vec3 }
import ./angles { Bearing }
import ./arcs { Arc }
import ./geocentric { Axes, reduced_latitude }
import ./iteration { Limit, NotSettled, relative_miss }
import ./systems { Ellipsoid }

// A place on the surface, and the direction of travel there.
pub data Course { latitude: F64, longitude: F64, bearing: Bearing }

// Returns the course after a distance, which is negative to go backward. Its longitude isn't
// wrapped.
pub fn Course.after(self, ellipsoid: Ellipsoid, distance: F64, limit: Limit) -> Course
    fails NotSettled {
  sense = if distance < 0.0 { -1.0 } else { 1.0 }
  (east, north) = angles.sin_cos(@bearing)
  start = reduced_latitude(ellipsoid, @latitude)
  half_turn = Arc { start, east: sense * east, north: sense * north, angle: pi }

  // Each half turn of the great circle mirrors the last, so only what's left needs a search.
  (radii, period) = (distance.abs() / ellipsoid.radius, half_turn.length(ellipsoid))
  rest = radii % period
  half_turns = ((radii - rest) / period).round()
  arc = shorten(half_turn, ellipsoid, rest, limit)

  var gain = arc.longitude_gain(ellipsoid)
  if half_turns > 0.0 { gain += half_turns * half_turn.longitude_gain(ellipsoid) }
  mirror = if half_turns % 2.0 == 0.0 { 1.0 } else { -1.0 }
  (point, heading) = end_of(arc)
  course_at(ellipsoid, point * mirror, heading * (mirror * sense), @longitude - gain)
}

// Returns the first part of an arc, whose geodesic is `radii` long.
fn shorten(arc: Arc, ellipsoid: Ellipsoid, radii: F64, limit: Limit) -> Arc {
  // A radian of arc is at most a radius long, and at least a polar radius.
  most = min(radii / ellipsoid.axis_ratio(), arc.angle)
  found = iteration.search(:waypoint, limit, radii, most, angle => {
    relative_miss(Arc { ..arc, angle }.length(ellipsoid), radii)
  })

  Arc { ..arc, angle: found }
}

// Returns where an arc ends and its heading there, as unit vectors. x points to the meridian that
// it started on.
fn end_of(arc: Arc) -> (Vec3<F64>, Vec3<F64>) {
  (sin_start, cos_start) = arc.start
  point = vec3(cos_start, 0.0, sin_start)
  heading = vec3(-sin_start * arc.north, arc.east, cos_start * arc.north)
  (sin, cos) = (arc.angle.sin(), arc.angle.cos())
  (point * cos + heading * sin, heading * cos - point * sin)
}

// Takes a point and a heading from the auxiliary sphere to the globe. x points to `meridian`.
fn course_at(ellipsoid: Ellipsoid, point: Vec3<F64>, heading: Vec3<F64>, meridian: F64) -> Course {
  from_axis = point.x.hypot(point.y)
  latitude = if from_axis <= geocentric.length_tolerance {
    F64(90).copysign(point.z)
  } else {
    point.z.atan2(ellipsoid.axis_ratio() * from_axis).to_degrees()
  }

  // A pole has longitude 0, and its bearing has to be measured from that. On a very flat globe, a
  // latitude can also round to 90 outside the tolerance.
  eastward = if latitude.abs() == 90.0 { -meridian } else { point.y.atan2(point.x).to_degrees() }
  axes = Axes(point.z.atan2(from_axis).to_degrees(), eastward)
  Course {
    latitude,
    longitude: meridian + eastward,
    bearing: angles.bearing(heading.dot(axes.east), heading.dot(axes.north)),
  }
}
