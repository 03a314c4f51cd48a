// Checks geodesics against models that share no arithmetic with the package.

import ellipsoid { Centered, Geodesic, Geographic, Local, NotSettled, Route, System }
import vectors { Vec3, vec3 }
import ./helpers { LongitudeTenths, Percent, Place, UpToNinety, globe, wgs84 }

fn settled(from: Geographic, to: Geographic) -> Geodesic? {
  from.geodesic_to(to) catch NotSettled(_) { return none }
}

// The distance by the series in Vincenty's paper of 1975, with his symbols.
fn textbook_distance(from: Geographic, to: Geographic) -> F64 {
  (a, f) = (from.system.ellipsoid.radius, from.system.ellipsoid.flattening)
  b = a * (1.0 - f)
  u_1 = ((1.0 - f) * from.latitude.to_radians().tan()).atan()
  u_2 = ((1.0 - f) * to.latitude.to_radians().tan()).atan()
  l = (to.longitude - from.longitude).to_radians()
  var lambda = l, distance = 0.0
  for _ in 0..1000 {
    sin_sigma =
      (u_2.cos() * lambda.sin()).hypot(u_1.cos() * u_2.sin() - u_1.sin() * u_2.cos() * lambda.cos())
    if sin_sigma == 0.0 { return 0.0 }
    cos_sigma = u_1.sin() * u_2.sin() + u_1.cos() * u_2.cos() * lambda.cos()
    sigma = sin_sigma.atan2(cos_sigma)
    sin_alpha = u_1.cos() * u_2.cos() * lambda.sin() / sin_sigma
    cos2_alpha = 1.0 - sin_alpha * sin_alpha
    m = if cos2_alpha == 0.0 { 0.0 } else { cos_sigma - 2.0 * u_1.sin() * u_2.sin() / cos2_alpha }

    u2 = cos2_alpha * (a * a - b * b) / (b * b)
    big_a = 1.0 + u2 / 16384.0 * (4096.0 + u2 * (-768.0 + u2 * (320.0 - 175.0 * u2)))
    big_b = u2 / 1024.0 * (256.0 + u2 * (-128.0 + u2 * (74.0 - 47.0 * u2)))
    last_term = big_b / 6.0 * m * (4.0 * sin_sigma * sin_sigma - 3.0) * (4.0 * m * m - 3.0)
    delta = big_b * sin_sigma * (m + big_b / 4.0 * (cos_sigma * (2.0 * m * m - 1.0) - last_term))
    distance = b * big_a * (sigma - delta)

    c = f / 16.0 * cos2_alpha * (4.0 + f * (4.0 - 3.0 * cos2_alpha))
    series = sigma + c * sin_sigma * (m + c * cos_sigma * (2.0 * m * m - 1.0))
    next = l + (1.0 - c) * f * sin_alpha * series
    if (next - lambda).abs() < 1e-14 { break }
    lambda = next
  }

  distance
}

test "on the Earth, it agrees with Vincenty's series unless the points are nearly opposite" (
  a: Place,
  b: Place,
) {
  (from, to) = (a.on(wgs84()), b.on(wgs84()))
  is_nearly_opposite =
    (a.latitude + b.latitude).abs() <= 10 and ((a.longitude - b.longitude).abs() - 1800).abs() <= 10
  if is_nearly_opposite { return }
  expect from.geodesic_to(to).distance.is_near(textbook_distance(from, to), 1e-4)
}

fn point(position: Geographic) -> Vec3<F64> {
  centered = position.to_centered()
  vec3(centered.x, centered.y, centered.z)
}

fn heading(at: Geographic, bearing: F64) -> Vec3<F64> {
  ahead = Local(at, bearing.to_radians().sin(), bearing.to_radians().cos(), 0.0).to_centered()
  vec3(ahead.x, ahead.y, ahead.z) - point(at)
}

// The acceleration of a bead that slides freely on x^2 + y^2 + (z / b)^2 = 1.
fn pull(b: F64, at: Vec3<F64>, velocity: Vec3<F64>) -> Vec3<F64> {
  weights = vec3(1.0, 1.0, 1.0 / (b * b))
  normal = at.times(weights)
  normal * (-velocity.dot(velocity.times(weights)) / normal.dot(normal))
}

// Returns the bead's place and velocity after a distance, by the Runge-Kutta method.
fn slide(from: Geographic, bearing: F64, distance: F64) -> (Vec3<F64>, Vec3<F64>) {
  b = 1.0 - from.system.ellipsoid.flattening
  var at = point(from), velocity = heading(from, bearing), left = distance
  while left > 0.0 {
    // The steps are short near the rim, where the surface bends sharply.
    h = min(left, 0.001 * (at.z / b).hypot(b).powi(2))
    a1 = pull(b, at, velocity)
    v2 = velocity + a1 * (h / 2.0)
    a2 = pull(b, at + velocity * (h / 2.0), v2)
    v3 = velocity + a2 * (h / 2.0)
    a3 = pull(b, at + v2 * (h / 2.0), v3)
    v4 = velocity + a3 * h
    a4 = pull(b, at + v3 * h, v4)
    at += (velocity + v2 * 2.0 + v3 * 2.0 + v4) * (h / 6.0)
    velocity += (a1 + a2 * 2.0 + a3 * 2.0 + a4) * (h / 6.0)
    left -= h
  }

  (at, velocity)
}

test "a bead that leaves on the initial bearing arrives after the distance, on the final one" (
  a: Place,
  b: Place,
) {
  for flattening in [0.0, 0.003, 0.1, 0.5, 0.9] {
    (from, to) = (a.on(globe(flattening)), b.on(globe(flattening)))
    way = settled(from, to) else continue
    (at, velocity) = slide(from, way.initial_bearing, way.distance)
    expect (at - point(to)).length() < 1e-9
    expect (velocity - heading(to, way.final_bearing)).length() < 1e-8
  }
}

test "setting out leads where a bead slides, and going backward leads home" (
  a: Place,
  tenths: LongitudeTenths,
  far: Percent,
) {
  (bearing, distance) = (F64(tenths) / 10.0, F64(far) / 14.0)
  for flattening in [0.0, 0.003, 0.5, 0.9] {
    from = a.on(globe(flattening))
    found = from.set_out(bearing, distance)
    (at, velocity) = slide(from, bearing, distance)
    expect (at - point(found.position)).length() < 1e-9
    expect (velocity - heading(found.position, found.bearing)).length() < 1e-8

    back = found.position.set_out(found.bearing, -distance)
    expect (point(back.position) - point(from)).length() < 1e-12
    expect (heading(back.position, back.bearing) - heading(from, bearing)).length() < 1e-11
  }
}

test "no detour is shorter, and the way back is as long" (
  a: Place,
  b: Place,
  c: Place,
  f: Percent,
) {
  system = globe(F64(f) / 100.0)
  (from, to) = (a.on(system), b.on(system))
  way = settled(from, to) else return
  expect to.geodesic_to(from).distance.is_near(way.distance, 1e-12)

  // A wrong answer would most likely run along the equator where a pole is the better way.
  for via in [c.on(system), Geographic(system, 90.0, 0.0), Geographic(system, -90.0, 0.0)] {
    if settled(from, via) is some(first) and settled(via, to) is some(second) {
      expect way.distance <= first.distance + second.distance + 1e-12
    }
  }
}

// The other place is drawn anywhere, and also near the antipode, where several geodesics arrive.
fn routes_from(a: Place, b: Place, system: System) -> List<Route> {
  from = a.on(system)
  spread = system.ellipsoid.flattening / 10.0
  latitude = F64(b.latitude) * spread * 0.1 - from.latitude * (1.0 - spread)
  opposite = Geographic(system, latitude, from.longitude + 180.0 + F64(b.longitude) * spread)
  [from.route_to(b.on(system)), from.route_to(opposite)]
}

test "a bead follows a route to its end, even if that's nearly opposite" (a: Place, b: Place) {
  for flattening in [0.003, 0.5, 0.9] {
    for route in routes_from(a, b, globe(flattening)) {
      (at, velocity) = slide(route.start, route.initial_bearing, route.length)
      expect (at - point(route.end)).length() < 1e-9
      expect (velocity - heading(route.end, route.final_bearing)).length() < 1e-8
    }
  }
}

test "no route is longer than a detour in any direction, or than the way back" (
  a: Place,
  b: Place,
  f: UpToNinety,
) {
  for system in [globe(0.003), globe(F64(f) / 100.0)] {
    for route in routes_from(a, b, system) {
      expect route.end.route_to(route.start).length.is_near(route.length, 1e-13)
      for step in 0..24 {
        via = route.start.set_out(F64(step) * 15.0, route.length / 2.0)
        expect route.length <= via.distance + via.position.route_to(route.end).length + 1e-13
      }
    }
  }
}

// The tests of `geodesic_to` pass over what doesn't settle, so this one says how much has to.
test "up to a flattening of 0.5, points within 60 degrees of longitude always settle" (
  a: Place,
  b: Place,
  f: Percent,
) {
  system = globe(F64(f + 1) / 200.0)
  to = Geographic(system, F64(b.latitude) / 10.0, F64(a.longitude) / 10.0 + F64(b.longitude) / 30.0)
  expect a.on(system).geodesic_to(to) succeeds
}

// A place on one face of a globe that's as flat as a coin.
data Spot { from_center: Percent, longitude: LongitudeTenths }

fn Spot.on_face(self, side: F64) -> Geographic {
  (coin, out) = (globe(1.0 - 1e-7), F64(@from_center) / 100.0)
  z = side * coin.ellipsoid.polar_radius() * (1.0 - out * out).sqrt()
  Geographic(coin, Centered(coin, out, 0.0, z).to_geographic().latitude, F64(@longitude) / 10.0)
}

test "on one face of a coin, the shortest way is a straight line" (a: Spot, b: Spot) {
  (from, to) = (a.on_face(1.0), b.on_face(1.0))
  expect from.route_to(to).length.is_near((point(from) - point(to)).length(), 1e-11)

  way = settled(from, to) else {
    // Vincenty's iteration diverges for far-apart points that are both toward the rim.
    expect min(a.from_center, b.from_center) > 50
    return
  }

  expect way.distance.is_near((point(from) - point(to)).length(), 1e-11)
}

// The shortest of the ways from one face to the other that cross the rim at a whole tenth of a
// degree. It's at most 1e-4 longer than the best of all.
fn shortest_over_rim(from: Geographic, to: Geographic) -> F64 {
  (start, end) = (point(from), point(to))
  var shortest = F64.infinity()
  for tenths in 0..3600 {
    angle = (F64(tenths) / 10.0).to_radians()
    rim = vec3(angle.cos(), angle.sin(), 0.0)
    shortest = min(shortest, (rim - start).length() + (end - rim).length())
  }

  shortest
}

test "between the faces of a coin, no way over the rim is shorter" (a: Spot, b: Spot) {
  (from, to) = (a.on_face(1.0), b.on_face(-1.0))
  over_rim = shortest_over_rim(from, to)
  expect over_rim - 1e-4 <= from.route_to(to).length <= over_rim + 1e-11

  way = settled(from, to) else {
    expect min(a.from_center, b.from_center) > 50 or (a.longitude - b.longitude).abs() > 900
    return
  }

  expect over_rim - 1e-4 <= way.distance <= over_rim + 1e-11
}
