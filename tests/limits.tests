// Tries the limit of an iteration through each call that takes one.

import ellipsoid { Centered, Geographic, NotSettled, Registry, Shift, System }
import ./helpers { Percent, Place, globe, wgs84 }

test "each call reports a latitude that doesn't settle, in both hemispheres" {
  point = Centered(globe(0.5), 0.6, 0.0, each(0.1, -0.1))
  other = System("other", globe(0.0).ellipsoid)
  var registry = Registry()
  registry.register(other, point.system, Shift {})
  here = Geographic(point.system, 10.0, 0.0)
  elsewhere = point.in_system(other, registry).to_geographic()

  limit = each(1, 2)
  expect point.to_geographic(limit) fails NotSettled { goal: :latitude, limit }
  expect point.to_local(here).to_geographic(limit) fails NotSettled { goal: :latitude, limit }
  expect elsewhere.in_system(point.system, registry, limit) fails NotSettled {
    goal: :latitude,
    limit,
  }

  expect here.geodesic_to(elsewhere, registry, limit) fails NotSettled { goal: :latitude, limit }
}

test "a geodesic that doesn't settle is reported, however high the limit is" {
  limit = each(1, 999, 1001, 20_000)
  (from, to) = (Geographic(wgs84(), 0.0, 0.0), Geographic(wgs84(), each(0.5, -0.5), 179.7))
  expect from.geodesic_to(to, limit: limit) fails NotSettled { goal: :geodesic, limit }
}

test "a limit above the default lets a slower geodesic settle" {
  (from, to) = (Geographic(globe(0.99), 0.0, 0.0), Geographic(globe(0.99), 0.0, 1.0))
  expect from.geodesic_to(to) fails NotSettled { goal: :geodesic, limit: 1000 }
  expect from.geodesic_to(to, limit: 5000).distance.is_near(F64(1).to_radians(), 1e-12)
}

test "a low limit gives a report or the full answer, and never a rougher one" (
  a: Place,
  b: Place,
  f: Percent,
) {
  system = globe(F64(f) / 100.0)
  (from, to) = (a.on(system, 0.3), b.on(system))
  for limit in 1..=20 {
    if from.to_centered().to_geographic(limit) returns found {
      expect found == from.to_centered().to_geographic()
    }

    if from.geodesic_to(to, limit: limit) returns way { expect way == from.geodesic_to(to) }
    if from.route_to(to, limit: limit) returns route { expect route == from.route_to(to) }
    if from.set_out(70.0, 2.0, limit) returns found { expect found == from.set_out(70.0, 2.0) }
  }
}
