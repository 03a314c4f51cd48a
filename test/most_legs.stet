// Cuts a route into as many legs as are allowed, which takes too long without optimizing.

import ellipsoid { Ellipsoid, Geographic, Route, System }

fn check(route: Route, spacing: F64, size: Int) {
  found = route.waypoints(spacing)
  if found.size != size { panic("a spacing of {spacing} gave {found.size} waypoints") }
  if found[0].position != route.start or found[size - 1].position != route.end {
    panic("an end isn't exact")
  }

  // A leg of a few meters is as long as its chord.
  leg = route.length / F64(size - 1)
  for i in 1..size {
    chord = found[i - 1].position.look_at(found[i].position).range
    if not chord.is_near(leg, 1e-6) { panic("leg {i} is {chord} long, and not {leg}") }
  }
}

fn main() {
  wgs84 = System("WGS 84", Ellipsoid(6378137.0, 1.0 / 298.257223563))
  route = Geographic(wgs84, 51.47, -0.45, 25.0).route_to(Geographic(wgs84, 40.64, -73.78, 4.0))
  check(route, 6.0, 925_903)
  check(route, route.length / 1e6, 1_000_001)
}
