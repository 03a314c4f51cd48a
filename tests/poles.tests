// The polar axis and its tolerance, which keeps a pole a pole though rounding moves it a little.

import ellipsoid { Centered, Ellipsoid, Geographic, Registry, Shift, System }
import ./helpers {
  DrawnShift, Percent, Place, UpToNinety, any_turns, ed50, ed50_shifts, globe, row_of_shifts,
  slight_turns, turns_up_to_a_degree, wgs84,
}

test "a point on the polar axis gets longitude 0, whatever the signs of its zeros" {
  system = globe(0.25)
  (x, y) = (each(0.0, -0.0), each(0.0, -0.0))
  expect Centered(system, x, y, 2.0).to_geographic() == Geographic(system, 90.0, 0.0, 1.25)
  expect Centered(system, x, y, -0.5).to_geographic() == Geographic(system, -90.0, 0.0, -0.25)
  expect Centered(system, x, y, 0.0).to_geographic() == Geographic(system, 90.0, 0.0, -0.75)
}

test "on the Earth, every point within 20 nanometers of the axis is a pole" {
  for step in 1..2000 {
    found = Centered(wgs84(), 0.0, F64(step) * 1e-11, 6.4e6).to_geographic()
    expect (found.latitude, found.longitude) == (90.0, 0.0)
  }
}

test "just outside the axis's tolerance, rounding never takes a latitude past 90" {
  system = globe(each(0.9, 0.99, 0.999))
  for step in 1001..3000 {
    found =
      Centered(system, 0.0, F64(step) * 1e-17, system.ellipsoid.polar_radius()).to_geographic()
    expect 90.0 - 1e-12 < found.latitude <= 90.0
    expect found.longitude == if found.latitude == 90.0 { 0.0 } else { 90.0 }
  }
}

test "the axis takes in points 64 nanometers away at the surface, and more far above it" {
  (inside, outside, z) = each((5e-8, 1e-7, 6356752.0), (3e-7, 5e-7, 4e7))
  on_axis = Centered(wgs84(), 0.0, inside, z).to_geographic()
  expect (on_axis.latitude, on_axis.longitude) == (90.0, 0.0)

  beside = Centered(wgs84(), 0.0, outside, z).to_geographic()
  expect beside.latitude < 90.0 and beside.longitude == 90.0
}

test "a latitude and longitude that are given beside the axis are kept" {
  given = Geographic(wgs84(), 89.99999999999999, 48.0)
  expect (given.latitude, given.longitude) == (89.99999999999999, 48.0)
  expect given.in_system(wgs84(), Registry()) == given
}

test "ED50's north pole comes back from WGS 84, and keeps its bearings" {
  registry = ed50_shifts()

  there = Geographic(ed50(), 90.0, 0.0).in_system(wgs84(), registry)
  expect there.latitude.is_near(89.9988267496, 1e-10)
  expect there.longitude.is_near(-131.5972302289, 1e-10)
  expect there.height.is_near(38.6332, 1e-4)

  back = there.in_system(ed50(), registry)
  expect (back.latitude, back.longitude) == (90.0, 0.0)
  expect back.height.is_near(0.0, 1e-7)

  way = back.geodesic_to(Geographic(ed50(), 0.0, 0.0))
  expect way.distance.is_near(10002288.299, 1e-3) and way.initial_bearing == 180.0
}

test "the south pole comes back from a distant local frame" {
  pole = Geographic(wgs84(), -90.0, 0.0, 2835.0)
  back = pole.to_local(Geographic(wgs84(), -50.0, 40.0)).to_geographic()
  expect (back.latitude, back.longitude) == (-90.0, 0.0)
  expect back.height.is_near(2835.0, 1e-7)
}

// Both poles, at heights from just under the surface to far above it.
fn poles(system: System) -> List<Geographic> {
  var found = List<Geographic>()
  for latitude in [90.0, -90.0] {
    for radii in [-0.05, 0.0, 4e-4, 1.0, 60.0] {
      found.push(Geographic(system, latitude, 0.0, radii * system.ellipsoid.radius))
    }
  }

  found
}

fn is_same_pole(back: Geographic, pole: Geographic) -> Bool {
  back.latitude == pole.latitude
    and back.longitude == 0.0
    and back.height.is_near(pole.height, 1e-14 * max(pole.system.ellipsoid.radius, pole.height))
}

test "a pole comes back from any frame on the surface" (origin: Place, f: UpToNinety) {
  for radius in [1e-300, 1.0, 6378137.0, 1e300] {
    system = System("home", Ellipsoid(radius, F64(f) / 100.0))
    for pole in poles(system) {
      expect is_same_pole(pole.to_local(origin.on(system)).to_geographic(), pole)
    }
  }
}

test "a pole comes back from any system that's placed nearby" (
  drawn: DrawnShift,
  wider: i8,
  f: UpToNinety,
  other_f: UpToNinety,
) {
  home = System("home", Ellipsoid(6378137.0, F64(f) / 100.0))
  for size in [1e-9, 1e-3, 1.0, 100.0] {
    away = System("away", Ellipsoid(6378137.0 + size * F64(wider), F64(other_f) / 100.0))
    var registry = Registry()
    registry.register(home, away, drawn.in_units(meters: size, arcseconds: size, ppm: size))

    for pole in poles(home) {
      expect is_same_pole(pole.in_system(away, registry).in_system(home, registry), pole)
    }
  }
}

test "a pole comes back along 30 shifts that turn by up to a degree, or 5 with any turns" (
  drawn: DrawnShift,
  f: UpToNinety,
) {
  home = System("home", Ellipsoid(6378137.0, F64(f) / 100.0))
  for (count, turn_unit) in [(30, slight_turns), (30, turns_up_to_a_degree), (5, any_turns)] {
    (away, registry) = row_of_shifts(home, count, drawn, turn_unit)
    for pole in poles(home) {
      back = pole.in_system(away, registry).in_system(home, registry)
      expect (back.latitude, back.longitude) == (pole.latitude, 0.0)
    }
  }
}

// Here the tolerance and the round trip can't both hold, and the tolerance wins.
test "a shift that's within only the other system's tolerance loses the pole" {
  larger = System("larger", ed50().ellipsoid)
  var registry = Registry()
  registry.register(wgs84(), larger, Shift { translation: [0.0, 6.3782e-8, 0.0] })
  there = Geographic(wgs84(), 90.0, 0.0).in_system(larger, registry)
  expect (there.latitude, there.longitude) == (90.0, 0.0)
  expect there.in_system(wgs84(), registry).longitude == -90.0
}

test "the axis ends at 1e-14 of the radius or of the distance, in any direction" (
  toward: Place,
  f: UpToNinety,
) {
  system = globe(F64(f) / 100.0)
  longitude = F64(toward.longitude) / 10.0
  (x, y) = (longitude.to_radians().cos(), longitude.to_radians().sin())
  for z in [0.0, -0.0, 1e-20, -1e-20, 0.3, -1.0, 7.0, -1e300] {
    edge = 1e-14 * max(1.0, z.abs())
    inside = Centered(system, 0.999 * edge * x, 0.999 * edge * y, z)
    height = z.abs() - system.ellipsoid.polar_radius()
    expect inside.to_geographic()
      == Geographic(system, if z < 0.0 { -90.0 } else { 90.0 }, 0.0, height)
    expect Centered(system, edge, 0.0, z).to_geographic() == inside.to_geographic()

    outside = Centered(system, 1.001 * edge * x, 1.001 * edge * y, z).to_geographic()
    expect outside.latitude.abs() < 90.0 and outside.longitude.is_near(longitude, 1e-12)
  }
}

test "centered and local coordinates beside the axis are never moved onto it" (f: Percent) {
  system = globe(F64(f) / 100.0)
  other = System("other", system.ellipsoid)
  var registry = Registry()
  registry.register(system, other, Shift {})

  point = Centered(system, 0.0, 1e-15, 2.0)
  expect point.in_system(other, registry) == Centered(other, 0.0, 1e-15, 2.0)
  local = point.to_local(Geographic(system, 90.0, 0.0))
  expect local.east == 1e-15 and local.to_centered().y == 1e-15
}
