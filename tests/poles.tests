// A pole stays a pole, though rounding leaves it a little off the axis.

import ellipsoid { Centered, Ellipsoid, Geographic, Registry, Shift, System }
import ./helpers { wgs84 }

test "ED50's north pole comes back from WGS 84, and keeps its bearings" {
  ed50 = System("ED50", Ellipsoid(6378388.0, 1.0 / 297.0))
  var registry = Registry()
  registry.register(ed50, wgs84(), Shift { translation: [-87.0, -98.0, -121.0] })

  there = Geographic(ed50, 90.0, 0.0).in_system(wgs84(), registry)
  expect there.latitude.is_near(89.9988267496, 1e-10)
  expect there.longitude.is_near(-131.5972302289, 1e-10)
  expect there.height.is_near(38.6332, 1e-4)

  back = there.in_system(ed50, registry)
  expect (back.latitude, back.longitude) == (90.0, 0.0)
  expect back.height.is_near(0.0, 1e-7)

  way = back.geodesic_to(Geographic(ed50, 0.0, 0.0))
  expect way.distance.is_near(10002288.299, 1e-3) and way.initial_bearing == 180.0
}

test "the south pole comes back from a distant local frame" {
  pole = Geographic(wgs84(), -90.0, 0.0, 2835.0)
  back = pole.to_local(Geographic(wgs84(), -50.0, 40.0)).to_geographic()
  expect (back.latitude, back.longitude) == (-90.0, 0.0)
  expect back.height.is_near(2835.0, 1e-7)
}

test "the axis takes in points 64 nanometers away at the surface, and more far above it" {
  (inside, outside, z) = each((5e-8, 1e-7, 6356752.0), (3e-7, 5e-7, 4e7))
  on_axis = Centered(wgs84(), 0.0, inside, z).to_geographic()
  expect (on_axis.latitude, on_axis.longitude) == (90.0, 0.0)

  beside = Centered(wgs84(), 0.0, outside, z).to_geographic()
  expect beside.latitude < 90.0 and beside.longitude == 90.0
}

test "a latitude and longitude that are given beside the axis are kept" {
  given = Geographic(wgs84(), 89.99999999999999, 48.0)
  expect (given.latitude, given.longitude) == (89.99999999999999, 48.0)
  expect given.in_system(wgs84(), Registry()) == given
}
