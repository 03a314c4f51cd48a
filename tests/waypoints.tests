import ellipsoid { Ellipsoid, Geographic, Invalid, NotSettled, Route, System }
import ./helpers { Percent, Place, UpToNinety, gap, globe, is_at, route, wgs84 }

fn atlantic() -> Route {
  Geographic(wgs84(), 51.47, -0.45, 25.0).route_to(Geographic(wgs84(), 40.64, -73.78, 4.0))
}

test "a route has a waypoint at each distance along it, and at no other" {
  found = atlantic().waypoint_at(1e6)
  expect is_at(found, 53.393215298, -14.839804387, 276.555661339)
  expect found.system == wgs84() and found.distance == 1e6

  beyond = atlantic().length.nextafter(F64.infinity())
  for distance in [-1.0, -5e-324, beyond, 5_555_409.0, F64.infinity(), F64.nan()] {
    expect atlantic().waypoint_at(distance) fails Invalid.off_route
  }

  expect "{Invalid.off_route}" == "a distance along a route must be from 0 to its length"
}

test "a route's ends are exact, and need no iteration" {
  way = atlantic()
  (first, last) = (way.waypoint_at(0.0, limit: 1), way.waypoint_at(way.length, limit: 1))
  expect first.position == Geographic(wgs84(), 51.47, -0.45)
  expect last.position == Geographic(wgs84(), 40.64, -73.78)
  expect (first.bearing, last.bearing) == (way.initial_bearing, way.final_bearing)
  expect way.waypoint_at(1e6, limit: 1) fails NotSettled { goal: :waypoint, limit: 1 }
}

test "both ends are exact, even if they're too close for a float to measure" {
  (from, to) = (Geographic(globe(0.0), 0.0, 0.0), Geographic(globe(0.0), 0.0, 5e-324))
  way = from.route_to(to)
  expect way.length == 5e-324
  expect way.waypoint_at(0.0).position == from and way.waypoint_at(way.length).position == to
}

test "nearly opposite points have a halfway point, on the northern way if two tie" {
  for (from, to, latitude, longitude) in [
    ((37.88, -4.78), (-37.79, 175.28), 52.062423183, -175.263733578),
    ((0.0, 0.0), (0.0, 179.5), 34.122809329, 89.75),
    ((-20.0, 10.0), (20.0, -170.0), 70.184816760, 10.0),
  ] {
    way = route(wgs84(), from, to)
    halfway = way.waypoint_at(way.length / 2.0).position
    expect halfway.latitude.is_near(latitude, 1e-8) and halfway.longitude.is_near(longitude, 1e-8)
  }
}

test "a route over a pole has a waypoint there, with a bearing as on longitude 0" {
  way = route(wgs84(), (10.0, 50.0), (10.0, -130.0))
  halfway = way.waypoint_at(way.length / 2.0)
  expect halfway.position == Geographic(wgs84(), 90.0, 0.0) and halfway.bearing.is_near(310.0, 1e-8)
}

test "a route from pole to pole runs along longitude 0" {
  (sense, bearing) = each((1.0, 180.0), (-1.0, 0.0))
  way = route(wgs84(), (sense * 90.0, 55.0), (sense * -90.0, 10.0))
  found = way.waypoints(6e6)
  expect way.length.is_near(20003931.459, 1e-3) and found.size == 5
  for i, latitude in [90.0, 45.144317706, 0.0, -45.144317706, -90.0] {
    expect is_at(found[i], sense * latitude, 0.0, bearing)
  }
}

test "a route's waypoints cross the date line" {
  way = route(wgs84(), (-33.95, 151.18), (33.94, -118.41))
  expect way.length.is_near(12050382.738, 1e-3)
  expect way.initial_bearing.is_near(61.169616894, 1e-8)
  expect way.final_bearing.is_near(61.157447897, 1e-8)

  found = way.waypoints(4.1e6)
  expect found.size == 4
  expect is_at(found[1], -12.356181268, -176.943971617, 48.124979487)
  expect is_at(found[2], 12.342303969, -150.279980184, 48.121612202)
}

test "a spacing cuts a route into equal legs, in order, with both ends" {
  way = atlantic()
  found = way.waypoints(1e6)
  expect found.size == 7 and is_at(found[3], 52.237982141, -41.290016432, 255.344706920)
  expect found[0] == way.waypoint_at(0.0) and found[6] == way.waypoint_at(way.length)
  expect found[6].position == Geographic(wgs84(), 40.64, -73.78)
  for i in 1..7 {
    expect (found[i].distance - found[i - 1].distance).is_near(925901.443, 1e-3)
    expect found[i - 1].position.geodesic_to(found[i].position).distance.is_near(925901.443, 1e-3)
  }

  expect way.waypoints(1e6, limit: 1) fails NotSettled { goal: :waypoint, limit: 1 }
}

test "a spacing that divides the length needs no extra leg, but a hair less does" {
  way = atlantic()
  for legs in 1..=60 {
    spacing = way.length / F64(legs)
    expect way.waypoints(spacing).size == legs + 1
    expect way.waypoints(spacing.nextafter(0.0)).size == legs + 2
  }

  expect way.waypoints(F64.max_value()).size == 2
}

test "a spacing must be finite and more than 0, and need at most a million legs" {
  too_close = (atlantic().length / 1e6).nextafter(0.0)
  for spacing in [0.0, -1.0, F64.infinity(), F64.nan(), 5.0, too_close, 5e-324] {
    expect atlantic().waypoints(spacing) fails Invalid.spacing
  }

  expect "{Invalid.spacing}"
    == "a spacing must be finite and more than 0, and need at most 1,000,000 legs"
}

test "a route from a point to itself has one leg, at any valid spacing" {
  way = route(wgs84(), (10.0, 20.0), (10.0, 20.0))
  found = way.waypoints(each(5e-324, 1.0, F64.max_value()))
  expect found.size == 2
  for one in found {
    expect one.position == Geographic(wgs84(), 10.0, 20.0)
    expect one.distance == 0.0 and one.bearing == 0.0
  }

  expect way.waypoints(each(0.0, F64.infinity())) fails Invalid.spacing
}

test "the longest route that fits a float can be cut into legs" {
  huge = System("huge", Ellipsoid(1e308, 0.0))
  found = Geographic(huge, 0.0, 0.0).route_to(Geographic(huge, 0.0, 100.0)).waypoints(1.8e307)
  expect found.size == 11 and is_at(found[9], 0.0, 90.0, 90.0)
}

// How far from a route's end, in radii, one arrives by setting out from a waypoint. From the last
// one, this goes backward to the start instead, to try the final bearing.
fn worst_arrival(way: Route, fraction: F64) -> F64 {
  back = way.end.set_out(way.final_bearing, -way.length)
  var worst = gap(back.position.to_centered(), way.start.to_centered())
  for part in [0.0, 1e-15, fraction, 0.5, 1.0 - 1e-15] {
    from = way.waypoint_at(part * way.length)
    arrival = from.position.set_out(from.bearing, way.length - from.distance)
    worst = max(worst, gap(arrival.position.to_centered(), way.end.to_centered()))
  }

  worst / way.system.ellipsoid.radius
}

test "setting out from any waypoint for the distance that's left arrives at the end" (
  a: Place,
  b: Place,
  f: UpToNinety,
  along: Percent,
) {
  for radius in [1e-300, 6378137.0, 1e300] {
    system = System("home", Ellipsoid(radius, F64(f) / 100.0))
    expect worst_arrival(a.on(system).route_to(b.on(system)), F64(along) / 100.0) < 1e-12
  }
}

test "so it does near the antipode, the poles, the equator and the place where ties begin" {
  flattening = each(0.0, 1e-12, 0.003, 0.9)
  latitude = each(-90.0, -89.99999999999999, -89.9999, -30.0, -1e-9, 0.0, 1e-200, 75.0)
  from = Geographic(globe(flattening), latitude, 50.0)
  for north in [0.0, 1e-14, -1e-7, 2.0 * latitude] {
    for apart in [180.0, 179.99999999999997, -179.9999, (1.0 - flattening) * 180.0 + 1e-9, 1e-13] {
      to = Geographic(from.system, (north - latitude).clamp(-90.0, 90.0), 50.0 + apart)
      expect worst_arrival(from.route_to(to), 0.3) < 1e-12
    }
  }
}
