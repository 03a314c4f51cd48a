import ellipsoid { Centered, Ellipsoid, Geographic, Invalid, Overflow, System }
import ./helpers { Percent, Place, degrees, gap, globe, osgb36, wgs84 }

test "the Ordnance Survey's worked example has its published centered coordinates" {
  tower = Geographic(osgb36(), degrees(52.0, 39.0, 27.2531), degrees(1.0, 43.0, 4.5177), 24.7)
  expect gap(tower.to_centered(), Centered(osgb36(), 3874938.849, 116218.624, 5047168.208)) < 2e-3
}

test "the axes come out exactly" {
  system = globe(0.25)
  expect Geographic(system, 0.0, 0.0).to_centered() == Centered(system, 1.0, 0.0, 0.0)
  expect Geographic(system, 0.0, 90.0, 2.0).to_centered() == Centered(system, 0.0, 3.0, 0.0)
  expect Geographic(system, 0.0, 180.0).to_centered() == Centered(system, -1.0, 0.0, 0.0)
  expect Geographic(system, -90.0, 33.0, 1.0).to_centered() == Centered(system, 0.0, 0.0, -1.75)
}

test "height 0 is on the ellipsoid, and height runs along its normal" (place: Place, f: Percent) {
  system = globe(F64(f) / 100.0)
  b = 1.0 - F64(f) / 100.0
  foot = place.on(system).to_centered()
  expect (foot.x * foot.x + foot.y * foot.y + foot.z * foot.z / (b * b)).is_near(1.0, 1e-14)

  // The normal is the gradient of the ellipsoid's equation.
  slope = foot.z / (b * b)
  length = foot.x.hypot(foot.y).hypot(slope)
  top = Centered(
    system,
    foot.x + foot.x / length,
    foot.y + foot.y / length,
    foot.z + slope / length,
  )
  expect gap(place.on(system, 1.0).to_centered(), top) < 1e-14
}

test "a longitude is wrapped, and is 0 at a pole" {
  expect Geographic(wgs84(), 10.0, 350.0).longitude == -10.0
  expect Geographic(wgs84(), 10.0, -180.0).longitude == 180.0
  expect Geographic(wgs84(), each(90.0, -90.0), 77.0).longitude == 0.0
}

test "a number that's out of range is refused by name" {
  bad = each(F64.nan(), F64.infinity(), -F64.infinity())
  expect Geographic(wgs84(), each(bad, 90.0001, -91.0), 0.0) fails Invalid.latitude
  expect Geographic(wgs84(), 90.0, bad) fails Invalid.longitude
  expect Geographic(wgs84(), 0.0, 0.0, bad) fails Invalid.height
  expect Centered(wgs84(), 0.0, bad, 0.0) fails Invalid.coordinate
}

test "of several faults in a position, the first is reported" {
  expect Geographic(wgs84(), 91.0, F64.nan(), F64.nan()) fails Invalid.latitude
  expect Geographic(wgs84(), 0.0, F64.nan(), -1e9) fails Invalid.longitude
  expect Geographic(wgs84(), 0.0, 0.0, -F64.infinity()) fails Invalid.height
}

test "coordinates that don't fit a float are reported" {
  huge = System("huge", Ellipsoid(1e308, 0.0))
  expect Geographic(huge, 0.0, 0.0, 1e308).to_centered() fails Overflow {}
}
