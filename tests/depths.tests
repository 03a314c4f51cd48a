// A height goes no deeper than where its normal meets the equator's plane.

import ellipsoid { Centered, Ellipsoid, Geographic, Invalid, Registry, Shift, System }
import ./helpers { Percent, Place, globe, wgs84 }

// Returns a system of the same shape, and a shift of all zeros that leads to it.
fn twin_of(system: System) -> (System, Registry) {
  twin = System("twin", system.ellipsoid)
  var registry = Registry()
  registry.register(system, twin, Shift {})
  (twin, registry)
}

fn is_taken_back(position: Geographic) -> Bool {
  Geographic(position.system, position.latitude, position.longitude, position.height) returns again
    and again == position
}

test "on the Earth, a depth short of the equator's plane is kept as given" {
  (latitude, height) = each((0.0, -6335439.0), (45.0, -6346068.0))
  deep = Geographic(wgs84(), latitude, 50.0, height)
  expect (deep.latitude, deep.longitude, deep.height) == (latitude, 50.0, height)
}

test "on the Earth, a depth past the equator's plane is refused" {
  (latitude, height) =
    each((0.0, -6335440.0), (45.0, -6346069.0), (-45.0, -6346069.0), (0.0, -6378137.0))
  expect Geographic(wgs84(), latitude, 50.0, height) fails Invalid.depth
  expect "{Invalid.depth}" == "a height is too deep if it goes past the equator's plane"
}

test "on a flat globe, a depth is refused or is beneath the same point in a twin system" {
  system = System("flat", Ellipsoid(1000.0, 0.5))
  expect Geographic(system, 60.0, 0.0, each(-600.0, -378.0)) fails Invalid.depth

  (twin, registry) = twin_of(system)
  target = Geographic(each(system, twin), 60.0, 0.0, -377.0)
  expect Geographic(system, 60.0, 0.0).geodesic_to(target, registry).distance.is_near(0.0, 1e-9)
}

test "a sphere's center gets longitude 0, and nothing is deeper" {
  sphere = System("sphere", Ellipsoid(1000.0, 0.0))
  center = Geographic(sphere, 20.0, 50.0, -1000.0)
  expect (center.latitude, center.longitude, center.height) == (20.0, 0.0, -1000.0)
  expect Geographic(sphere, 20.0, 50.0, -999.0).longitude == 50.0
  expect Geographic(sphere, 20.0, 50.0, -1001.0) fails Invalid.depth
}

test "points of the equator's plane near the center convert to the greatest depth" {
  (y, latitude, longitude, height) =
    each((0.0, 90.0, 0.0, -6356752.314245), (20000.0, 62.148448955, 90.0, -6352082.207594))
  found = Centered(wgs84(), 0.0, y, 0.0).to_geographic()
  expect found.latitude.is_near(latitude, 1e-9) and found.longitude == longitude
  expect found.height.is_near(height, 1e-6)
  expect is_taken_back(found)
}

test "a depth that's accepted is the distance to the nearest surface" (place: Place, f: Percent) {
  system = globe(F64(f) / 100.0)
  for hundredths in 0..=250 {
    deep = place.on(system, -F64(hundredths) / 100.0) catch Invalid(:depth) { break }
    expect deep.to_centered().to_geographic().height.is_near(deep.height, 1e-14)
  }
}

// The greatest depth, which README.md gives as radius * (1 - e^2) / sqrt(1 - e^2 sin^2). Here
// 1 - e^2 is written as (b / a)^2, so that it's accurate on a flat globe.
fn depth_of_plane(ellipsoid: Ellipsoid, latitude: F64) -> F64 {
  (sin, cos) = (latitude.to_radians().sin(), (90.0 - latitude.abs()).to_radians().sin())
  squared = (1.0 - ellipsoid.flattening).powi(2)
  ellipsoid.radius * squared / (cos * cos + squared * sin * sin).sqrt()
}

test "depths end 1e-14 of the radius past the equator's plane" (place: Place, f: Percent) {
  for radius in [1e-200, 1.0, 6378137.0, 1e300] {
    for flattening in [F64(f) / 100.0, 1e-15, 0.003, 1.0 - 1e-7, 1.0 - F64.epsilon()] {
      system = System("deep", Ellipsoid(radius, flattening))
      depth = depth_of_plane(system.ellipsoid, F64(place.latitude) / 10.0)
      expect place.on(system, -depth).to_centered().z.is_near(0.0, 1e-15 * radius)
      expect is_taken_back(place.on(system, -depth - 0.9e-14 * radius))
      expect place.on(system, -depth - 1.1e-14 * radius) fails Invalid.depth
    }
  }
}

test "a depth loses its longitude once it reaches the axis, and no sooner" (place: Place) {
  radius = each(1e-300, 0.7, 1000.0, 6378137.0, 1e300)
  sphere = System("sphere", Ellipsoid(radius, 0.0))
  for height in [-radius, -radius * (1.0 + 0.9e-14)] {
    center = place.on(sphere, height)
    expect center.longitude == 0.0 and center.height == height
    expect center.latitude == place.on(sphere).latitude
  }

  expect place.on(sphere, (-radius).nextafter(0.0)).longitude == place.on(sphere).longitude

  // On a globe that's all but round, the axis is farther down away from the equator.
  nearly = System("nearly", Ellipsoid(radius, each(1e-15, 3e-15)))
  expect Geographic(nearly, 0.0, 50.0, -radius).longitude == 0.0
  expect Geographic(nearly, 60.0, 50.0, -radius).longitude == 50.0
  expect Geographic(nearly, 60.0, 50.0, -radius * (1.0 + 4e-15)).longitude == 0.0
}

// Points of the equator's plane convert to the greatest depth, where rounding could take them past
// it. On the smallest globes, that rounding is a large part of the radius.
test "the deepest positions that a conversion gives are taken back" (out: Percent, f: Percent) {
  for radius in [5e-324, 3.5e-323, 1e-320, 1e-310, 1.0, 6378137.0, 1e300] {
    for flattening in [F64(f) / 100.0, 1e-15, 0.003, 1.0 - 1e-7, 1.0 - F64.epsilon()] {
      system = System("deep", Ellipsoid(radius, flattening))
      core = radius * system.ellipsoid.eccentricity_squared()
      for y in [core * (F64(out) / 100.0), core * (1.0 - 1e-9), core, 1.1e-14 * radius] {
        for z in [0.0, 1e-200, -1e-17, 1e-9] {
          expect is_taken_back(Centered(system, 0.0, y, z * radius).to_geographic())
        }
      }
    }
  }
}
