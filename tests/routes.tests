import ellipsoid { Ellipsoid, Geographic, NotConnected, NotSettled, Overflow, Route, System }
import ./helpers { Percent, Place, ed50, ed50_shifts, globe, is_at, route, wgs84 }

fn measures(found: Route, length: F64, initial_bearing: F64, final_bearing: F64) -> Bool {
  found.length.is_near(length, 1e-3)
    and found.initial_bearing.is_near(initial_bearing, 1e-8)
    and found.final_bearing.is_near(final_bearing, 1e-8)
}

test "a route runs between the surface points beneath its two positions" {
  heathrow = Geographic(wgs84(), 51.47, -0.45, 25.0)
  found = heathrow.route_to(Geographic(wgs84(), 40.64, -73.78, 4.0))
  expect found.system == wgs84() and measures(found, 5555408.658, 287.985348141, 231.379232821)
  expect found == route(wgs84(), (51.47, -0.45), (40.64, -73.78))
}

test "nearly opposite points have a route, though they still have no surface distance" {
  (from, to) = (Geographic(wgs84(), 37.88, -4.78), Geographic(wgs84(), -37.79, 175.28))
  expect measures(from.route_to(to), 19993673.772, 354.168674982, 185.824220541)
  expect from.route_to(to, limit: 1) fails NotSettled { goal: :geodesic, limit: 1 }
  expect from.geodesic_to(to) fails NotSettled { goal: :geodesic, limit: 1000 }
}

test "a very flat globe has routes" {
  found = route(System("flat", Ellipsoid(1000.0, 0.9)), (30.0, 0.0), (-10.0, 100.0))
  expect measures(found, 1551.110, 40.944960517, 139.129926088)
}

test "if two ways tie, the route sets out northward" {
  along_equator = route(wgs84(), (each(0.0, -0.0), 0.0), (each(0.0, -0.0), 179.5))
  expect measures(along_equator, 19980861.909, 55.966495140, 124.033504860)

  from_south = route(wgs84(), (-30.0, 0.0), (30.0, 179.8))
  expect measures(from_south, 20000239.438, 22.496662410, 157.503337590)

  from_north = route(wgs84(), (30.0, 0.0), (-30.0, -179.8))
  expect measures(from_north, 20000239.438, 337.503337590, 202.496662410)
}

test "between opposite latitudes, a route only sets out southward if it has no twin" (
  a: Place,
  f: Percent,
  short: Percent,
) {
  latitude = F64(a.latitude) / 10.1
  apart = (180.0 - F64(f + 1) * F64(short + 1) / 60.0).copysign(F64(a.longitude))
  found = route(globe(F64(f) / 100.0), (latitude, 0.0), (-latitude, apart))

  // Turning the globe over to swap the ends gives a way that's as long, with the bearings swapped.
  is_own_twin = found.initial_bearing.is_near(found.final_bearing, 1e-8)
  expect is_own_twin or found.initial_bearing < 90.0 or found.initial_bearing > 270.0
}

test "a hair's breadth to the south breaks a tie the other way" {
  found = route(wgs84(), (0.0, 0.0), (each(-1e-13, -1e-50), 179.5))
  expect measures(found, 19980861.909, 124.033504860, 55.966495140)
}

test "the equator is the shortest way until its neighbors meet it again" {
  flattening = each(0.0, 0.003, 0.5, 0.9)
  apart = (1.0 - flattening) * 180.0 * each(1e-12, 0.5, 0.999999)
  found = route(globe(flattening), (0.0, 0.0), (0.0, -apart))
  expect (found.length / apart.to_radians()).is_near(1.0, 1e-13)
  expect found.initial_bearing == 270.0 and found.final_bearing == 270.0
}

test "exactly opposite points, and a point and itself, get the surface distance's bearings" {
  expect measures(route(wgs84(), (-20.0, 10.0), (20.0, -170.0)), 20003931.459, 0.0, 180.0)
  expect measures(route(wgs84(), (10.0, 20.0), (10.0, 20.0)), 0.0, 0.0, 0.0)

  from = Geographic(each(wgs84(), globe(0.0), globe(0.9)), each(-90.0, 0.0, 20.0, 90.0), 10.0)
  for to in [Geographic(from.system, -from.latitude, -170.0), from] {
    (found, way) = (from.route_to(to, limit: 1), from.geodesic_to(to))
    expect (found.length, found.initial_bearing, found.final_bearing)
      == (way.distance, way.initial_bearing, way.final_bearing)
  }
}

test "a route agrees with the surface distance, wherever that settles" (
  a: Place,
  b: Place,
  f: Percent,
) {
  for system in [globe(0.0), globe(0.003), globe(F64(f) / 100.0)] {
    found = a.on(system).route_to(b.on(system))
    way = a.on(system).geodesic_to(b.on(system)) catch NotSettled(_) { continue }
    expect found.length.is_near(way.distance, 1e-12)
    expect measures(found, way.distance, way.initial_bearing, way.final_bearing)
  }
}

test "a target in another system is shifted at its own height, or refused" {
  shifts = ed50_shifts()
  geneva = Geographic(wgs84(), 46.2044, 6.1432, 425.0)
  summit = Geographic(ed50(), 45.8335, 6.8663, 4810.0)

  found = geneva.route_to(summit, shifts)
  expect found.system == wgs84() and found.length.is_near(69526.806, 1e-3)
  expect found.initial_bearing.is_near(126.214149390, 1e-8)
  last = found.waypoint_at(found.length)
  expect last.system == wgs84() and is_at(last, 45.832553504, 6.865182449, found.final_bearing)

  expect geneva.route_to(summit) fails NotConnected { .. }
  expect geneva.route_to(summit, shifts, 1) fails NotSettled { goal: :latitude, limit: 1 }
}

test "a length that doesn't fit a float is reported" {
  huge = System("huge", Ellipsoid(1e308, 0.0))
  expect route(huge, (0.0, 0.0), (0.0, 170.0)) fails Overflow {}
  expect route(huge, (0.0, 0.0), (0.0, 90.0)) succeeds
}
