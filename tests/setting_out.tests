import ellipsoid { Ellipsoid, Geographic, Invalid, NotSettled, System }
import ./helpers { LongitudeTenths, Percent, Place, gap, globe, is_at, wgs84 }

fn heathrow() -> Geographic { Geographic(wgs84(), 51.47, -0.45, 25.0) }

test "a bearing and a distance lead to a waypoint, forward or backward" {
  bearing = each(288.0, -72.0, 288.0 + 360.0 * 1e12)
  ahead = heathrow().set_out(bearing, 1e6)
  expect is_at(ahead, 53.395488649, -14.839366815, 276.570485073)
  expect ahead.system == wgs84() and ahead.distance == 1e6

  behind = heathrow().set_out(bearing, -1e6)
  expect is_at(behind, 47.954318336, 12.337143230, 297.775677316) and behind.distance == -1e6
}

test "distance 0 gives exactly the surface point beneath the start" {
  found = heathrow().set_out(each(288.0, -72.0), each(0.0, -0.0), limit: 1)
  expect found.position == Geographic(wgs84(), 51.47, -0.45) and found.bearing == 288.0

  // This one was given and not worked out, so it isn't moved to the pole.
  beside = Geographic(wgs84(), 89.99999999999999, 48.0)
  expect beside.set_out(10.0, 0.0).position == beside
}

test "a bearing of any size is taken exactly, and never comes back as 360" {
  expect heathrow().set_out(1e22, 1e6) == heathrow().set_out(280.0, 1e6)
  expect heathrow().set_out(each(360.0, -1e-30), 0.0).bearing == 0.0
}

test "a way may pass the far side and go round again" {
  expect is_at(Geographic(wgs84(), 0.0, 0.0).set_out(90.0, 5e7), 0.0, 89.157642060, 90.0)
  found = Geographic(wgs84(), 10.0, 20.0).set_out(45.0, 6e7)
  expect is_at(found, -10.236906418, -161.021099015, 134.957965275)
}

test "1,000 radii along the equator is 1,000 radians" {
  (start, sense) = (Geographic(globe(each(0.0, 0.003, 0.9)), 0.0, 0.0), each(1.0, -1.0))
  expect is_at(start.set_out(90.0, sense * 1000.0), 0.0, sense * 55.779513082, 90.0)
}

test "a distance beyond 1,000 radii is refused, and so is a bearing that isn't finite" {
  expect heathrow().set_out(45.0, each(6_378_137_000.0, -6_378_137_000.0)) succeeds
  for distance in [6_378_137_001.0, -6_378_137_001.0, F64.infinity(), F64.nan()] {
    expect heathrow().set_out(45.0, distance) fails Invalid.distance
  }

  for bearing in [F64.infinity(), -F64.infinity(), F64.nan()] {
    expect heathrow().set_out(bearing, 0.0) fails Invalid.bearing
  }

  expect "{Invalid.bearing}" == "a bearing must be finite"
  expect "{Invalid.distance}" == "a distance must be finite, and at most 1,000 radii either way"
}

test "if both the bearing and the distance are invalid, the bearing is reported" {
  expect Geographic(wgs84(), 0.0, 0.0).set_out(F64.nan(), 1e10) fails Invalid.bearing
}

test "an infinite distance is refused, even where 1,000 radii is too large for a float" {
  start = Geographic(System("huge", Ellipsoid(1e308, 0.0)), 0.0, 0.0)
  expect start.set_out(90.0, F64.infinity()) fails Invalid.distance
  expect is_at(start.set_out(90.0, 1e308), 0.0, 57.295779513, 90.0)
}

test "a way reaches a pole and leaves it, with bearings as on longitude 0" {
  pole = Geographic(wgs84(), 0.0, 50.0).set_out(0.0, 10001965.729312723)
  expect pole.position == Geographic(wgs84(), 90.0, 0.0) and pole.bearing.is_near(310.0, 1e-8)
  expect is_at(pole.position.set_out(310.0, 1e6), 81.046232816, -130.0, 180.0)

  south = Geographic(wgs84(), 0.0, 50.0).set_out(0.0, -10001965.729312723)
  expect south.position == Geographic(wgs84(), -90.0, 0.0) and south.bearing.is_near(50.0, 1e-8)
}

test "a waypoint is a pole within the axis's tolerance, and no farther out" {
  pole = Geographic(globe(each(0.0, 0.003, 0.9)), 90.0, 0.0)
  inside = pole.set_out(30.0, 0.999e-14)
  expect inside.position == pole and inside.bearing.is_near(30.0, 1e-8)

  outside = pole.set_out(30.0, 1.001e-14)
  expect outside.position.latitude < 90.0 and is_at(outside, 90.0, 150.0, 180.0)
}

test "a latitude that rounds to 90 on a very flat globe has a pole's bearing" {
  pole = Geographic(globe(1.0 - 1e-7), 90.0, 0.0)
  found = pole.set_out(30.0, 1e-11)
  expect found.position == pole and found.bearing.is_near(30.0, 1e-8)
}

test "going as far as a pole is arrives at exactly that pole" (a: Place, f: Percent) {
  start = a.on(globe(F64(f) / 110.0))
  for latitude in [90.0, -90.0] {
    pole = Geographic(start.system, latitude, 0.0)
    way = start.geodesic_to(pole)
    expect start.set_out(way.initial_bearing, way.distance).position == pole
  }
}

test "a long way ends where its two parts do" (a: Place, tenths: LongitudeTenths, first: Percent) {
  for flattening in [0.0, 0.003, 0.9] {
    (start, bearing) = (a.on(globe(flattening)), F64(tenths) / 10.0)
    stop = start.set_out(bearing, F64(first))
    parts = stop.position.set_out(stop.bearing, 100.0 - F64(first)).position
    expect gap(parts.to_centered(), start.set_out(bearing, 100.0).position.to_centered()) < 1e-10
  }
}

test "a waypoint that doesn't settle is reported" {
  expect heathrow().set_out(288.0, 1e6, limit: 1) fails NotSettled { goal: :waypoint, limit: 1 }
  expect "{NotSettled { goal: :waypoint, limit: 1 }}" == "the waypoint didn't settle within 1 step"
}
