import ellipsoid { Ellipsoid, Geodesic, Geographic, NotConnected, NotSettled, Overflow, System }
import math { pi }
import ./helpers { british_shifts, degrees, globe, osgb36, wgs84 }

fn way(system: System, from: (F64, F64), to: (F64, F64)) -> Geodesic {
  Geographic(system, from.0, from.1).geodesic_to(Geographic(system, to.0, to.1))
}

test "Flinders Peak to Buninyong is as Geoscience Australia publishes it" {
  grs80 = System("GDA94", Ellipsoid(6378137.0, 1.0 / 298.257222101))
  flinders = (-degrees(37.0, 57.0, 3.72030), degrees(144.0, 25.0, 29.52440))
  buninyong = (-degrees(37.0, 39.0, 10.15610), degrees(143.0, 55.0, 35.38390))
  found = way(grs80, flinders, buninyong)
  expect found.system == grs80 and found.distance.is_near(54972.271, 1e-3)
  expect found.initial_bearing.is_near(degrees(306.0, 52.0, 5.37), 3e-6)
  expect found.final_bearing.is_near(degrees(307.0, 10.0, 25.07), 3e-6)
}

test "a slow case settles only if the limit allows it" {
  (from, to) = (Geographic(wgs84(), 0.0, 0.0), Geographic(wgs84(), 0.5, 179.5))
  expect from.geodesic_to(to).distance.is_near(19936288.579, 1e-3)
  expect from.geodesic_to(to, limit: 50) fails NotSettled { goal: :geodesic, limit: 50 }
}

test "nearly opposite points are reported as not settling" {
  to = each((0.5, 179.7), (0.0, 179.5), (0.0, -179.9999999))
  expect way(wgs84(), (0.0, 0.0), to) fails NotSettled { goal: :geodesic, limit: 1000 }
}

test "exactly opposite points are half a meridian apart" {
  for (latitude, initial, final) in [
    (0.0, 0.0, 180.0),
    (-30.0, 0.0, 180.0),
    (90.0, 180.0, 180.0),
    (-90.0, 0.0, 0.0),
  ] {
    found = way(wgs84(), (latitude, 10.0), (-latitude, -170.0))
    expect found.distance.is_near(20003931.458625, 1e-6)
    expect found.initial_bearing == initial and found.final_bearing == final
  }
}

test "points have to be opposite as floats to get a distance, though not to get a route" {
  exact = way(wgs84(), (20.0, 76.0), (-20.0, 256.0))
  expect exact.distance.is_near(20003931.459, 1e-3)
  expect exact.initial_bearing == 0.0 and exact.final_bearing == 180.0

  (from, to) = (Geographic(wgs84(), 20.0, 76.035), Geographic(wgs84(), -20.0, 256.035))
  expect from.geodesic_to(to) fails NotSettled { goal: :geodesic, limit: 1000 }
  expect from.route_to(to).length.is_near(20003931.459, 1e-3)
}

test "a point is no distance from itself, at any height" {
  here = Geographic(wgs84(), each(-90.0, 0.0, 12.3), 45.6)
  found = here.geodesic_to(Geographic(wgs84(), here.latitude, 45.6, 9000.0))
  expect found
    == Geodesic { system: wgs84(), distance: 0.0, initial_bearing: 0.0, final_bearing: 0.0 }
}

test "the equator is a circle, for a hair's breadth and across the date line" {
  system = globe(each(0.0, -0.0, 0.003, 0.5, 0.9))
  expect (way(system, (0.0, 0.0), (0.0, 1e-12)).distance / 1e-12).is_near(pi / 180.0, 1e-13)
  across = way(system, (0.0, -175.0), (0.0, 175.0))
  expect across.distance.is_near(pi / 18.0, 1e-12)
  expect across.initial_bearing == 270.0 and across.final_bearing == 270.0
}

test "a short way across the date line is as long as it is anywhere else" {
  (system, half) = (globe(each(0.003, 0.5)), F64(0.5).powi(each(10, 40)))
  across = way(system, (30.0, 180.0 - half), (30.0, half - 180.0))
  expect across == way(system, (30.0, -half), (30.0, half))
}

test "a hair short of the antipode of a sphere, the way is the shorter one" {
  hair = each(1e-3, 1e-9)
  eastward = way(globe(0.0), (0.0, 0.0), (0.0, 180.0 - hair))
  expect eastward.initial_bearing == 90.0 and eastward.final_bearing == 90.0
  expect eastward.distance.is_near(pi - hair.to_radians(), 1e-14)

  southward = way(globe(0.0), (0.0, 0.0), (-hair, 180.0))
  expect southward.initial_bearing == 180.0 and southward.final_bearing == 0.0
}

test "a bearing at a pole is measured as if on longitude 0" {
  expect way(wgs84(), (90.0, 55.0), (10.0, 90.0)).initial_bearing == 90.0
  expect way(wgs84(), (10.0, 90.0), (90.0, 55.0)).final_bearing == 270.0
}

// The lengths are complete elliptic integrals of the second kind, from mpmath.
test "a quarter meridian is right on any globe, down to a flat disk" {
  for (flattening, length) in [
    (0.1, 1.493290108131207),
    (0.5, 1.2110560275684594),
    (0.999, 1.000003897026172),
    (1.0 - F64.epsilon(), 1.0),
  ] {
    expect way(globe(flattening), (0.0, 0.0), (90.0, 0.0)).distance.is_near(length, 1e-14)
  }
}

test "an arc along the rim of a flat disk doesn't take a billion panels" {
  disk = globe(1.0 - F64.epsilon())
  expect way(disk, (0.0, 0.0), (0.0, 1.0)) fails NotSettled { .. }
}

test "a target in another system is shifted to the start's, or refused" {
  (start, target) = (Geographic(osgb36(), 51.0, 0.0), Geographic(osgb36(), 52.0, -1.0))
  elsewhere = target.in_system(wgs84(), british_shifts())
  found = start.geodesic_to(elsewhere, british_shifts())
  expect found.system == osgb36()
    and found.distance.is_near(start.geodesic_to(target).distance, 1e-7)
  expect start.geodesic_to(elsewhere) fails NotConnected { .. }
  expect start.geodesic_to(elsewhere, british_shifts(), 1) fails NotSettled {
    goal: :latitude,
    limit: 1,
  }
}

test "a distance that doesn't fit a float is reported" {
  huge = System("huge", Ellipsoid(1e308, 0.0))
  expect way(huge, (0.0, 0.0), (0.0, 170.0)) fails Overflow {}
}
