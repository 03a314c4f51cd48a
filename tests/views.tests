// How one point looks from another.

import ellipsoid { Ellipsoid, Geographic, Local, NotConnected, Overflow, Registry, System, View }
import ./helpers {
  DrawnShift, LatitudeTenths, Place, UpToNinety, british_shifts, ed50, ed50_shifts, gap, globe,
  osgb36, wgs84,
}

test "a point a quarter of the way round a sphere is 45 degrees below the horizon" {
  view = Geographic(globe(0.0), 0.0, 0.0).look_at(Geographic(globe(0.0), 0.0, -90.0))
  expect view == View { system: globe(0.0), range: F64(2).sqrt(), elevation: -45.0, azimuth: 270.0 }
}

test "the range is the straight distance" (from: Place, to: Place) {
  (observer, target) = (from.on(wgs84()), to.on(wgs84(), 4e5))
  view = observer.look_at(target)
  expect view.range.is_near(gap(observer.to_centered(), target.to_centered()), 2e-8)
  expect -90.0 <= view.elevation <= 90.0 and 0.0 <= view.azimuth < 360.0
}

test "following a view's angles for its range leads to the point" (east: i8, north: i8, up: i8) {
  view = Local(Geographic(wgs84(), 10.0, 20.0), F64(east), F64(north), F64(up)).view()
  (elevation, azimuth) = (view.elevation.to_radians(), view.azimuth.to_radians())
  expect (view.range * elevation.cos() * azimuth.sin()).is_near(F64(east), 1e-12)
  expect (view.range * elevation.cos() * azimuth.cos()).is_near(F64(north), 1e-12)
  expect (view.range * elevation.sin()).is_near(F64(up), 1e-12)
}

test "a point overhead has elevation 90, and the observer's own place has 0" {
  here = Geographic(wgs84(), -33.0, -151.0)
  expect here.look_at(Geographic(wgs84(), -33.0, -151.0, 4e5)).elevation.is_near(90.0, 1e-11)
  expect here.look_at(here) == View { system: wgs84(), range: 0.0, elevation: 0.0, azimuth: 0.0 }
}

test "a target in another system is shifted to the observer's, or refused" {
  observer = Geographic(osgb36(), 51.4778, 0.0)
  target = Local(observer, 300.0, 400.0, 0.0).to_geographic().in_system(wgs84(), british_shifts())
  view = observer.look_at(target, british_shifts())
  expect view.system == osgb36() and view.range.is_near(500.0, 1e-8)
  expect observer.look_at(target) fails NotConnected { .. }
}

test "a range that doesn't fit a float is reported" {
  origin = Geographic(wgs84(), 0.0, 45.0)
  expect Local(origin, 1.5e308, 0.0, 1.5e308).view() fails Overflow {}
}

test "a view from a pole is as on longitude 0" {
  north = Geographic(wgs84(), 90.0, 55.0).look_at(Geographic(wgs84(), 89.0, 90.0))
  expect north.range.is_near(111692.447, 1e-3)
  expect north.elevation.is_near(-0.499999743, 1e-8) and north.azimuth.is_near(90.0, 1e-8)

  south = Geographic(wgs84(), -90.0, 55.0, 2835.0).look_at(Geographic(wgs84(), -89.0, 30.0))
  expect south.range.is_near(111753.150, 1e-3)
  expect south.elevation.is_near(-1.953603296, 1e-8) and south.azimuth.is_near(30.0, 1e-8)
}

// The rest are about how a view's angles leave out what's only rounding.

test "due north has azimuth 0, and due south has 180" {
  (latitude, azimuth, range, elevation) =
    each((11.0, 0.0, 110609.783, -0.500005235), (9.0, 180.0, 110603.152, -0.499995244))

  view = Geographic(wgs84(), 10.0, 20.0).look_at(Geographic(wgs84(), latitude, 20.0))
  expect view.azimuth == azimuth
  expect view.range.is_near(range, 1e-3) and view.elevation.is_near(elevation, 1e-9)
}

fn geneva(height: F64 = 425.0) -> Geographic { Geographic(wgs84(), 46.2044, 6.1432, height) }

test "a point straight overhead or underfoot has azimuth 0" {
  (height, elevation) = each((525.0, 90.0), (325.0, -90.0))
  view = geneva().look_at(geneva(height))
  expect (view.elevation, view.azimuth) == (elevation, 0.0)
  expect view.range.is_near(100.0, 1e-8)
}

test "the observer's own place in another system has angles of 0, and keeps its range" {
  shifts = ed50_shifts()
  view = geneva().look_at(geneva().in_system(ed50(), shifts), shifts)
  expect (view.elevation, view.azimuth) == (0.0, 0.0)
  expect view.range.is_near(2e-9, 1e-9)
}

test "a point nanometers away has no direction in a view, though its geodesic and route do" {
  (from, to) = (Geographic(wgs84(), 0.0, 0.0), Geographic(wgs84(), 0.0, 1e-13))
  (view, way, route) = (from.look_at(to), from.geodesic_to(to), from.route_to(to))
  for length in [view.range, way.distance, route.length] {
    expect length.is_near(1.1131949e-8, 1e-15)
  }

  expect (view.elevation, view.azimuth) == (0.0, 0.0)
  expect (way.initial_bearing, way.final_bearing) == (90.0, 90.0)
  expect (route.initial_bearing, route.final_bearing) == (90.0, 90.0)
}

test "what counts as 0 grows with the radius, the range and the observer's height" {
  ground = Geographic(wgs84(), 10.0, 20.0)
  local = Local(ground, -6e-8, 1.0, 0.0)
  expect local.view().azimuth == 0.0 and local.east == -6e-8
  expect Local(ground, -7e-8, 1.0, 0.0).view().azimuth.is_near(359.999995989, 1e-9)
  expect Local(ground, -3e-6, 4e8, 0.0).view().azimuth == 0.0

  high = Geographic(wgs84(), 10.0, 20.0, 4e8)
  inside = Local(high, 3e-6, 0.0, 1.0).view()
  expect (inside.elevation, inside.azimuth) == (90.0, 0.0)
  outside = Local(high, 5e-6, 0.0, 1.0).view()
  expect outside.elevation.is_near(89.999713521, 1e-9) and outside.azimuth == 90.0
}

// The same place, from nearly as deep as every latitude allows to a million radii up.
fn column(place: Place, system: System) -> List<Geographic> {
  deepest = -system.ellipsoid.axis_ratio().powi(2)
  [0.999 * deepest, 0.0, 1e-5, 1.0, 60.0, 1e6].map(
    height => place.on(system, height * system.ellipsoid.radius)
  )
}

const radii = [1.1e-300, 1.0, 6378137.0, 1e300]

test "a target at the observer's longitude is due north or due south" (
  from: Place,
  latitude: LatitudeTenths,
  f: UpToNinety,
) {
  for radius in radii {
    system = System("home", Ellipsoid(radius, F64(f) / 100.0))
    for observer in column(from, system) {
      for target in column(Place { ..from, latitude }, system) {
        // A pole is at longitude 0, so the two may differ.
        if target.longitude != observer.longitude { continue }
        azimuth = observer.look_at(target).azimuth
        expect azimuth == 0.0 or azimuth == 180.0
      }
    }
  }
}

test "a target at another height of the same place is straight up or down" (
  place: Place,
  f: UpToNinety,
) {
  for radius in radii {
    positions = column(place, System("home", Ellipsoid(radius, F64(f) / 100.0)))
    for from, observer in positions {
      for to, target in positions {
        view = observer.look_at(target)
        expect (view.elevation, view.azimuth) == (90.0 * F64((to - from).sign()), 0.0)
      }
    }
  }
}

test "no place has a direction from itself in another system" (place: Place, drawn: DrawnShift) {
  other = System("other", ed50().ellipsoid)
  var shifts = Registry()
  shifts.register(wgs84(), other, drawn.in_units(meters: 1.0, arcseconds: 1.0, ppm: 1.0))

  for observer in column(place, wgs84()) {
    view = observer.look_at(observer.in_system(other, shifts), shifts)
    expect (view.elevation, view.azimuth) == (0.0, 0.0)
  }
}

test "each part of an offset counts as 0 up to 1e-14 of the largest length, and no further" {
  (radius, height, reach) = each((5.0, -2.0, 1.0), (5.0, 70.0, 1.0), (5.0, 2.0, 900.0))
  origin = Geographic(System("home", Ellipsoid(radius, 0.1)), 10.0, 20.0, height)
  edge = 1e-14 * max(max(radius, height), reach)
  past = edge.nextafter(1.0)

  // Each is a part, and what it counts as.
  parts = [
    (-0.0, 0.0),
    (edge, 0.0),
    (-edge, 0.0),
    (past, past),
    (-past, -past),
    (reach, reach),
    (-reach, -reach),
  ]
  for (east, e) in parts {
    for (north, n) in parts {
      for (up, u) in parts {
        range = east.hypot(north).hypot(up)

        // The edge would be elsewhere if the range changed which length is the largest.
        if max(max(radius, height), range) != max(max(radius, height), reach) { continue }
        view = Local(origin, east, north, up).view()
        expect view.range == range
        expect view.elevation == u.atan2(e.hypot(n)).to_degrees()
        expect view.azimuth == e.atan2(n).to_degrees().floor_mod(360.0)
      }
    }
  }
}
