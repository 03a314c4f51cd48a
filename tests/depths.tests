// A height goes no deeper than where its normal meets the equator's plane.

import ellipsoid { Centered, Ellipsoid, Geographic, Invalid, Registry, Shift, System }
import ./helpers { wgs84 }

// Returns a system of the same shape, and a shift of all zeros that leads to it.
fn twin_of(system: System) -> (System, Registry) {
  twin = System("twin", system.ellipsoid)
  var registry = Registry()
  registry.register(system, twin, Shift {})
  (twin, registry)
}

fn is_taken_back(position: Geographic) -> Bool {
  Geographic(position.system, position.latitude, position.longitude, position.height) returns again
    and again == position
}

test "on the Earth, a depth short of the equator's plane is kept as given" {
  (latitude, height) = each((0.0, -6335439.0), (45.0, -6346068.0))
  deep = Geographic(wgs84(), latitude, 50.0, height)
  expect (deep.latitude, deep.longitude, deep.height) == (latitude, 50.0, height)
}

test "on the Earth, a depth past the equator's plane is refused" {
  (latitude, height) =
    each((0.0, -6335440.0), (45.0, -6346069.0), (-45.0, -6346069.0), (0.0, -6378137.0))
  expect Geographic(wgs84(), latitude, 50.0, height) fails Invalid
}

test "on a flat globe, a depth is refused or is beneath the same point in a twin system" {
  system = System("flat", Ellipsoid(1000.0, 0.5))
  expect Geographic(system, 60.0, 0.0, each(-600.0, -378.0)) fails Invalid

  (twin, registry) = twin_of(system)
  target = Geographic(each(system, twin), 60.0, 0.0, -377.0)
  expect Geographic(system, 60.0, 0.0).geodesic_to(target, registry).distance.is_near(0.0, 1e-9)
}

test "a sphere's center gets longitude 0, and nothing is deeper" {
  sphere = System("sphere", Ellipsoid(1000.0, 0.0))
  center = Geographic(sphere, 20.0, 50.0, -1000.0)
  expect (center.latitude, center.longitude, center.height) == (20.0, 0.0, -1000.0)
  expect Geographic(sphere, 20.0, 50.0, -999.0).longitude == 50.0
  expect Geographic(sphere, 20.0, 50.0, -1001.0) fails Invalid
}

test "points of the equator's plane near the center convert to the greatest depth" {
  (y, latitude, longitude, height) =
    each((0.0, 90.0, 0.0, -6356752.314245), (20000.0, 62.148448955, 90.0, -6352082.207594))
  found = Centered(wgs84(), 0.0, y, 0.0).to_geographic()
  expect found.latitude.is_near(latitude, 1e-9) and found.longitude == longitude
  expect found.height.is_near(height, 1e-6)
  expect is_taken_back(found)
}
