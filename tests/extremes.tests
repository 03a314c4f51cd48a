// Gives every call numbers of any size. It may report a failure, but mustn't panic or hang.

import ellipsoid {
  Centered, Ellipsoid, Geographic, Invalid, Local, NotSettled, Overflow, Registry, Shift, System,
}

const radii = [5e-324, 1e-300, 1.0, 6378137.0, 1e300, F64.max_value()]
const flattenings = [0.0, 5e-324, 1e-17, 0.003, 0.9, 1.0 - F64.epsilon() / 2.0]
const lengths = [0.0, -5e-324, 1e-300, -1.0, 6378137.0, 1e300, F64.min_value()]

test "centered coordinates of any size settle on numbers that are taken back, or overflow" {
  system = System("odd", Ellipsoid(each(radii), each(flattenings)))
  for x in lengths {
    for y in lengths {
      for z in lengths {
        found = Centered(system, x, y, z).to_geographic() catch Overflow(_) {
          expect max(max(x.abs(), y.abs()), max(z.abs(), system.ellipsoid.radius)) > 1e308
          continue
        }

        expect found.system == system
        expect Geographic(system, found.latitude, found.longitude, found.height) == found
      }
    }
  }
}

test "an offset of any size has a view, or overflows" {
  origin = Geographic(System("round", Ellipsoid(1.0, 0.0)), 0.0, 0.0)
  (east, north, up) = (each(lengths), each(lengths), each(lengths))
  longest = max(max(east.abs(), north.abs()), up.abs())
  view = Local(origin, east, north, up).view() catch Overflow(_) {
    expect longest > 1e308
    return
  }

  expect longest <= view.range <= 2.0 * longest
  expect -90.0 <= view.elevation <= 90.0 and 0.0 <= view.azimuth < 360.0
}

const latitudes = [-90.0, -89.99999999999999, -5e-324, 0.0, 1e-300, 45.0, 90.0]
const longitudes = [-179.99999999999997, -1e-300, 0.0, 5e-324, 90.0, 180.0]

test "poles, antipodes and hairline gaps can be compared on any globe that isn't huge" {
  system = System("odd", Ellipsoid(each(5e-324, 1.0, 1e300), each(flattenings)))
  from = Geographic(system, each(latitudes), 0.0)
  for latitude in latitudes {
    for longitude in longitudes {
      to = Geographic(system, latitude, longitude)
      view = from.look_at(to)
      expect -90.0 <= view.elevation <= 90.0 and 0.0 <= view.azimuth < 360.0

      way = from.geodesic_to(to, limit: 20) catch NotSettled(_) { continue }
      expect way.distance >= 0.0
      expect 0.0 <= way.initial_bearing < 360.0 and 0.0 <= way.final_bearing < 360.0
    }
  }
}

test "poles, antipodes and hairline gaps have routes on any globe that isn't huge" {
  system = System("odd", Ellipsoid(each(5e-324, 1.0, 1e300), each(flattenings)))
  from = Geographic(system, each(latitudes), 0.0)
  for latitude in latitudes {
    for longitude in longitudes {
      route = from.route_to(Geographic(system, latitude, longitude))
      expect route.length <= 4.0 * system.ellipsoid.radius
      expect route.waypoint_at(route.length / 2.0) succeeds
    }
  }
}

test "setting out settles on any globe, for a hair's breadth or a thousand radii" {
  system = System("odd", Ellipsoid(each(5e-324, 1.0, 1e300), each(flattenings)))
  from = Geographic(system, each(latitudes), 180.0)
  for bearing in [0.0, 1e-300, 45.0, 89.99999999999999, 90.0, F64.min_value()] {
    for far in [5e-324, -1e-310, 1e-17, 1.0, -1000.0] {
      expect from.set_out(bearing, far * system.ellipsoid.radius) succeeds
    }
  }
}

test "comparisons give angles in range, for any floats" (numbers: [F64; 8]) {
  shift = Shift {
    translation: [numbers[0], 0.0, 0.0],
    rotation_arcseconds: [numbers[1], 1.0, 0.0],
    scale_ppm: numbers[2].abs(),
  }

  for radius in radii {
    for flattening in flattenings {
      (a, b) = (System("a", Ellipsoid(radius, flattening)), System("b", Ellipsoid(1.0, flattening)))
      var registry = Registry()

      // Numbers that aren't finite are refused here.
      registry.register(a, b, shift) catch _ { return }
      from = Geographic(a, numbers[3] % 90.0, numbers[4], numbers[5]) catch Invalid(why) {
        // A depth that's too great for this globe may suit the next.
        if why == :depth { continue }
        return
      }

      for system in [a, b] {
        to = Geographic(system, numbers[6] % 90.0, numbers[7]) catch _ { return }
        view = from.look_at(to, registry) catch Overflow(_) { continue }
        expect view.range >= 0.0 and -90.0 <= view.elevation <= 90.0 and 0.0 <= view.azimuth < 360.0

        way = from.geodesic_to(to, registry, limit: 20) catch Overflow(_) | NotSettled(_) {
          continue
        }

        expect way.distance >= 0.0
        expect 0.0 <= way.initial_bearing < 360.0 and 0.0 <= way.final_bearing < 360.0
      }
    }
  }
}
