import ellipsoid { Centered, Geographic, Invalid, Local, NotConnected, Overflow }
import ./helpers { Percent, Place, british_shifts, degrees, gap, globe, osgb36, wgs84 }

test "the EPSG's worked example has its published local coordinates" {
  origin = Geographic(wgs84(), 55.0, 5.0, 200.0)
  point = Geographic(wgs84(), degrees(53.0, 48.0, 33.82), degrees(2.0, 7.0, 46.38), 73.0)
  local = point.to_local(origin)
  expect local.system == wgs84() and local.origin == origin
  expect local.east.is_near(-189013.869, 1e-3)
  expect local.north.is_near(-128642.040, 1e-3)
  expect local.up.is_near(-4220.171, 1e-3)
}

test "a position comes back from any local frame" (from: Place, to: Place) {
  point = to.on(wgs84(), 500.0)
  local = point.to_local(from.on(wgs84(), -20.0))
  expect gap(local.to_centered(), point.to_centered()) < 2e-8
  expect gap(local.to_geographic().to_centered(), point.to_centered()) < 2e-8
}

test "a position comes back from a frame at any height, on any globe" (
  from: Place,
  to: Place,
  f: Percent,
) {
  system = globe(F64(f) / 100.0)
  for height in [-0.9, 0.0, 0.01, 5000.0] {
    point = to.on(system, 0.5)

    // A depth is a fraction of the equator's greatest, so that every latitude allows it.
    scale = if height < 0.0 { system.ellipsoid.axis_ratio().powi(2) } else { 1.0 }
    local = point.to_local(from.on(system, height * scale))
    error = 1e-14 * (2.0 + height)
    expect gap(local.to_centered(), point.to_centered()) < error
    expect gap(local.to_geographic().to_centered(), point.to_centered()) < 10.0 * error
  }
}

test "going up changes only the height" (place: Place) {
  top = Local(place.on(wgs84()), 0.0, 0.0, 1000.0).to_centered()
  expect gap(top, place.on(wgs84(), 1000.0).to_centered()) < 1e-8
}

test "a frame at a pole is turned as if on longitude 0" {
  pole = Geographic(globe(0.0), 90.0, 123.0)
  expect Geographic(globe(0.0), 0.0, 90.0).to_local(pole) == Local(pole, 1.0, 0.0, -1.0)
  expect Geographic(globe(0.0), 0.0, 0.0).to_local(pole) == Local(pole, 0.0, -1.0, -1.0)
}

test "a point in another system is refused without a shift" {
  origin = Geographic(osgb36(), 51.4778, 0.0)
  point = Local(origin, 300.0, 400.0, 0.0).to_geographic().in_system(wgs84(), british_shifts())
  expect point.to_local(origin) fails NotConnected { .. }
  expect point.to_centered().to_local(origin) fails NotConnected { .. }
}

test "offsets that aren't finite, or don't stay so, are reported" {
  origin = Geographic(wgs84(), 0.0, 45.0)
  expect Local(origin, 0.0, 0.0, F64.nan()) fails Invalid.coordinate
  expect Local(origin, 1.5e308, 0.0, 1.5e308).to_centered() fails Overflow {}
  expect Centered(wgs84(), 1.5e308, 1.5e308, 0.0).to_local(origin) fails Overflow {}
}
