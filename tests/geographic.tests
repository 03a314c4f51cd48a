import ellipsoid { Centered, Ellipsoid, Geographic, NotSettled, Overflow, System }
import ./helpers { Percent, Place, degrees, gap, globe, osgb36, wgs84 }

test "the Ordnance Survey's worked example has its published latitude, longitude and height" {
  tower = Centered(osgb36(), 3874938.849, 116218.624, 5047168.208).to_geographic()
  expect tower.system == osgb36()
  expect tower.latitude.is_near(degrees(52.0, 39.0, 27.2531), 2e-8)
  expect tower.longitude.is_near(degrees(1.0, 43.0, 4.5177), 2e-8)
  expect tower.height.is_near(24.7, 2e-3)
}

test "on the Earth, a round trip keeps a position from a mine to the Moon" (place: Place) {
  for height in [-12e3, 0.0, 8848.0, 2e7, 4e8] {
    start = place.on(wgs84(), height)
    back = start.to_centered().to_geographic(limit: 5)
    expect back.latitude.is_near(start.latitude, 1e-13)
    expect back.longitude.is_near(start.longitude, 1e-13)
    expect back.height.is_near(height, 1e-15 * (7e6 + height))
  }
}

type Hundredths = Int where -200 <= it <= 200

test "any point, inside or out, gets the nearest point of the surface" (
  x: Hundredths,
  z: Hundredths,
  f: Percent,
) {
  system = globe(F64(f) / 100.0)
  point = Centered(system, F64(x) / 100.0, 0.0, F64(z) / 100.0)
  found = point.to_geographic()
  expect gap(found.to_centered(), point) < 1e-13

  for step in 0..360 {
    angle = F64(step).to_radians()
    surface = Centered(system, angle.cos(), 0.0, system.ellipsoid.polar_radius() * angle.sin())
    expect found.height.abs() <= gap(surface, point) + 1e-14
  }
}

test "it settles where the nearest point is about to leave the equator" {
  system = globe(each(1e-12, 0.003, 0.5, 0.99))
  cusp = system.ellipsoid.eccentricity_squared()
  for x in [cusp * 0.5, cusp * (1.0 - 1e-9), cusp, cusp * (1.0 + 1e-9), cusp * 2.0] {
    for z in [0.0, 1e-320, 1e-307, 1e-100, 1e-24, 1e-12, -1e-6] {
      point = Centered(system, x, 0.0, z)
      expect gap(point.to_geographic(limit: 60).to_centered(), point) < 1e-13
    }
  }
}

test "the far side is longitude 180, and not -180" {
  expect Centered(wgs84(), -7e6, each(0.0, -0.0), 0.0).to_geographic().longitude == 180.0
}

test "a limit that's too low is reported" {
  point = Centered(globe(0.5), 0.6, 0.0, 0.1)
  expect point.to_geographic(limit: 2) fails NotSettled { goal: :latitude, limit: 2 }
}

test "the size of the globe doesn't matter" {
  radius = each(1e-300, 1e300)
  system = System("scaled", Ellipsoid(radius, 0.3))
  back = Geographic(system, 40.0, 50.0, radius).to_centered().to_geographic()
  expect back.latitude.is_near(40.0, 1e-13) and (back.height / radius).is_near(1.0, 1e-14)
}

test "a height that doesn't fit a float is reported" {
  expect Centered(wgs84(), 1.5e308, 1.5e308, 0.0).to_geographic() fails Overflow {}
  expect Centered(wgs84(), 1.5e308, 0.0, 1.5e308).to_geographic() fails Overflow {}
  expect "{Overflow {}}" == "a length is too large for a 64-bit float"
}
