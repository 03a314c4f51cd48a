import ellipsoid { Centered, Geographic, Invalid, Local, NotConnected, Overflow, View }
import ./helpers { Percent, Place, british_shifts, degrees, gap, globe, osgb36, wgs84 }

test "the EPSG's worked example has its published local coordinates" {
  origin = Geographic(wgs84(), 55.0, 5.0, 200.0)
  point = Geographic(wgs84(), degrees(53.0, 48.0, 33.82), degrees(2.0, 7.0, 46.38), 73.0)
  local = point.to_local(origin)
  expect local.system == wgs84() and local.origin == origin
  expect local.east.is_near(-189013.869, 1e-3)
  expect local.north.is_near(-128642.040, 1e-3)
  expect local.up.is_near(-4220.171, 1e-3)
}

test "a position comes back from any local frame" (from: Place, to: Place) {
  point = to.on(wgs84(), 500.0)
  local = point.to_local(from.on(wgs84(), -20.0))
  expect gap(local.to_centered(), point.to_centered()) < 2e-8
  expect gap(local.to_geographic().to_centered(), point.to_centered()) < 2e-8
}

test "a position comes back from a frame at any height, on any globe" (
  from: Place,
  to: Place,
  f: Percent,
) {
  system = globe(F64(f) / 100.0)
  for height in [-0.9, 0.0, 0.01, 5000.0] {
    point = to.on(system, 0.5)

    // A depth is a fraction of the equator's greatest, so that every latitude allows it.
    scale = if height < 0.0 { system.ellipsoid.axis_ratio().powi(2) } else { 1.0 }
    local = point.to_local(from.on(system, height * scale))
    error = 1e-14 * (2.0 + height)
    expect gap(local.to_centered(), point.to_centered()) < error
    expect gap(local.to_geographic().to_centered(), point.to_centered()) < 10.0 * error
  }
}

test "going up changes only the height" (place: Place) {
  top = Local(place.on(wgs84()), 0.0, 0.0, 1000.0).to_centered()
  expect gap(top, place.on(wgs84(), 1000.0).to_centered()) < 1e-8
}

test "a frame at a pole is turned as if on longitude 0" {
  pole = Geographic(globe(0.0), 90.0, 123.0)
  expect Geographic(globe(0.0), 0.0, 90.0).to_local(pole) == Local(pole, 1.0, 0.0, -1.0)
  expect Geographic(globe(0.0), 0.0, 0.0).to_local(pole) == Local(pole, 0.0, -1.0, -1.0)
}

test "a point a quarter of the way round a sphere is 45 degrees below the horizon" {
  view = Geographic(globe(0.0), 0.0, 0.0).look_at(Geographic(globe(0.0), 0.0, -90.0))
  expect view == View { system: globe(0.0), range: F64(2).sqrt(), elevation: -45.0, azimuth: 270.0 }
}

test "the range is the straight distance" (from: Place, to: Place) {
  (observer, target) = (from.on(wgs84()), to.on(wgs84(), 4e5))
  view = observer.look_at(target)
  expect view.range.is_near(gap(observer.to_centered(), target.to_centered()), 2e-8)
  expect -90.0 <= view.elevation <= 90.0 and 0.0 <= view.azimuth < 360.0
}

test "following a view's angles for its range leads to the point" (east: i8, north: i8, up: i8) {
  view = Local(Geographic(wgs84(), 10.0, 20.0), F64(east), F64(north), F64(up)).view()
  (elevation, azimuth) = (view.elevation.to_radians(), view.azimuth.to_radians())
  expect (view.range * elevation.cos() * azimuth.sin()).is_near(F64(east), 1e-12)
  expect (view.range * elevation.cos() * azimuth.cos()).is_near(F64(north), 1e-12)
  expect (view.range * elevation.sin()).is_near(F64(up), 1e-12)
}

test "a point overhead has elevation 90, and the observer's own place has 0" {
  here = Geographic(wgs84(), -33.0, -151.0)
  expect here.look_at(Geographic(wgs84(), -33.0, -151.0, 4e5)).elevation.is_near(90.0, 1e-11)
  expect here.look_at(here) == View { system: wgs84(), range: 0.0, elevation: 0.0, azimuth: 0.0 }
}

test "a target in another system is shifted to the observer's, or refused" {
  observer = Geographic(osgb36(), 51.4778, 0.0)
  target = Local(observer, 300.0, 400.0, 0.0).to_geographic().in_system(wgs84(), british_shifts())
  view = observer.look_at(target, british_shifts())
  expect view.system == osgb36() and view.range.is_near(500.0, 1e-8)

  expect observer.look_at(target) fails NotConnected { .. }
  expect target.to_local(observer) fails NotConnected { .. }
  expect target.to_centered().to_local(observer) fails NotConnected { .. }
}

test "offsets that aren't finite, or don't stay so, are reported" {
  origin = Geographic(wgs84(), 0.0, 45.0)
  expect Local(origin, 0.0, 0.0, F64.nan()) fails Invalid.coordinate
  expect Local(origin, 1.5e308, 0.0, 1.5e308).view() fails Overflow {}
  expect Local(origin, 1.5e308, 0.0, 1.5e308).to_centered() fails Overflow {}
  expect Centered(wgs84(), 1.5e308, 1.5e308, 0.0).to_local(origin) fails Overflow {}
}
