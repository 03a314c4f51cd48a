// A surveyor at Greenwich, whose map is in OSGB36, sights an aircraft that reports in WGS 84.

import ellipsoid {
  Ellipsoid, Geographic, NotConnected, NotSettled, Registry, Shift, System, Waypoint,
}

fn print_way(label: Str, from: Geographic, to: Geographic, shifts: Registry) {
  way = from.geodesic_to(to, shifts) catch NotSettled(problem) {
    Console.print("{label}: {problem}")
    return
  }

  kilometers = (way.distance / 1000.0).to_fixed(3)
  bearing = way.initial_bearing.to_fixed(2)
  Console.print("{label}: {kilometers} km on bearing {bearing}, in {way.system.name}")
}

fn print_waypoint(waypoint: Waypoint) {
  (at, kilometers) = (waypoint.position, (waypoint.distance / 1000.0).to_fixed(0))
  place = "{at.latitude.to_fixed(2)}, {at.longitude.to_fixed(2)}"
  Console.print("After {kilometers} km: {place} on bearing {waypoint.bearing.to_fixed(2)}")
}

fn main() {
  wgs84 = System("WGS 84", Ellipsoid(6378137.0, 1.0 / 298.257223563))
  osgb36 = System("OSGB36", Ellipsoid(6377563.396, 1.0 / 299.3249646))
  greenwich = Geographic(osgb36, latitude: 51.4773, longitude: 0.0, height: 47.0)
  aircraft = Geographic(wgs84, latitude: 51.5, longitude: -0.1, height: 1500.0)

  var shifts = Registry()
  _ = greenwich.look_at(aircraft, shifts) catch NotConnected(problem) {
    Console.print("Without a shift: {problem}")
  }

  shifts.register(wgs84, osgb36, Shift {
    translation: [-446.448, 125.157, -542.060],
    rotation_arcseconds: [-0.1502, -0.2470, -0.8421],
    scale_ppm: 20.4894,
  })

  view = greenwich.look_at(aircraft, shifts)
  (range, elevation) = (view.range.to_fixed(1), view.elevation.to_fixed(2))
  Console.print(
    "Aircraft: range {range} m, elevation {elevation}, azimuth {view.azimuth.to_fixed(2)}"
  )

  local = aircraft.to_local(greenwich, shifts)
  (east, north, up) = (local.east.to_fixed(1), local.north.to_fixed(1), local.up.to_fixed(1))
  Console.print("Its offset: east {east} m, north {north} m, up {up} m")

  print_way("To Sydney", greenwich, Geographic(wgs84, -33.8568, 151.2153), shifts)
  far_side = Geographic(wgs84, -51.5, 179.9)
  print_way("To the far side", greenwich, far_side, shifts)

  // Nearly opposite places still have a route.
  for waypoint in greenwich.route_to(far_side, shifts).waypoints(7_000_000.0) {
    print_waypoint(waypoint)
  }

  // Saturn is about thirty times as flattened as the Earth.
  saturn = System("Saturn", Ellipsoid(60_268_000.0, 0.09796))
  print_way("Equator to pole", Geographic(saturn, 0.0, 0.0), Geographic(saturn, 90.0, 0.0), shifts)
}
