// A view's angles leave out what's only rounding.

import ellipsoid { Ellipsoid, Geographic, Local, Registry, Shift, System }
import ./helpers { wgs84 }

test "due north has azimuth 0, and due south has 180" {
  (latitude, azimuth, range, elevation) =
    each((11.0, 0.0, 110609.783, -0.500005235), (9.0, 180.0, 110603.152, -0.499995244))

  view = Geographic(wgs84(), 10.0, 20.0).look_at(Geographic(wgs84(), latitude, 20.0))
  expect view.azimuth == azimuth
  expect view.range.is_near(range, 1e-3) and view.elevation.is_near(elevation, 1e-9)
}

fn geneva(height: F64 = 425.0) -> Geographic { Geographic(wgs84(), 46.2044, 6.1432, height) }

test "a point straight overhead or underfoot has azimuth 0" {
  (height, elevation) = each((525.0, 90.0), (325.0, -90.0))
  view = geneva().look_at(geneva(height))
  expect (view.elevation, view.azimuth) == (elevation, 0.0)
  expect view.range.is_near(100.0, 1e-8)
}

test "the observer's own place in another system has angles of 0, and keeps its range" {
  ed50 = System("ED50", Ellipsoid(6378388.0, 1.0 / 297.0))
  var shifts = Registry()
  shifts.register(ed50, wgs84(), Shift { translation: [-87.0, -98.0, -121.0] })
  view = geneva().look_at(geneva().in_system(ed50, shifts), shifts)
  expect (view.elevation, view.azimuth) == (0.0, 0.0)
  expect view.range.is_near(2e-9, 1e-9)
}

test "what counts as 0 grows with the radius, the range and the observer's height" {
  ground = Geographic(wgs84(), 10.0, 20.0)
  local = Local(ground, -6e-8, 1.0, 0.0)
  expect local.view().azimuth == 0.0 and local.east == -6e-8
  expect Local(ground, -7e-8, 1.0, 0.0).view().azimuth.is_near(359.999995989, 1e-9)
  expect Local(ground, -3e-6, 4e8, 0.0).view().azimuth == 0.0

  high = Geographic(wgs84(), 10.0, 20.0, 4e8)
  inside = Local(high, 3e-6, 0.0, 1.0).view()
  expect (inside.elevation, inside.azimuth) == (90.0, 0.0)
  outside = Local(high, 5e-6, 0.0, 1.0).view()
  expect outside.elevation.is_near(89.999713521, 1e-9) and outside.azimuth == 90.0
}
