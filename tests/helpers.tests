import ellipsoid { Centered, Ellipsoid, Geographic, Registry, Route, Shift, System, Waypoint }

pub fn wgs84() -> System { System("WGS 84", Ellipsoid(6378137.0, 1.0 / 298.257223563)) }

pub fn osgb36() -> System { System("OSGB36", Ellipsoid(6377563.396, 1.0 / 299.3249646)) }

pub fn ed50() -> System { System("ED50", Ellipsoid(6378388.0, 1.0 / 297.0)) }

pub fn ed50_to_wgs84() -> Shift { Shift { translation: [-87.0, -98.0, -121.0] } }

// Holds just that shift.
pub fn ed50_shifts() -> Registry {
  var registry = Registry()
  registry.register(ed50(), wgs84(), ed50_to_wgs84())
  registry
}

// Holds the Ordnance Survey's published shift.
pub fn british_shifts() -> Registry {
  var registry = Registry()
  registry.register(wgs84(), osgb36(), Shift {
    translation: [-446.448, 125.157, -542.060],
    rotation_arcseconds: [-0.1502, -0.2470, -0.8421],
    scale_ppm: 20.4894,
  })

  registry
}

// A shift's seven numbers as they're drawn, from -128 to 127. Each test chooses their units.
pub data DrawnShift { translation: [i8; 3], rotation: [i8; 3], scale: i8 }

pub fn DrawnShift.in_units(self, meters: F64, arcseconds: F64, ppm: F64) -> Shift {
  Shift {
    translation: scaled(@translation, meters),
    rotation_arcseconds: scaled(@rotation, arcseconds),
    scale_ppm: ppm * F64(@scale),
  }
}

fn scaled(parts: [i8; 3], unit: F64) -> [F64; 3] {
  [unit * F64(parts[0]), unit * F64(parts[1]), unit * F64(parts[2])]
}

// Units for a drawn turn, in arcseconds. Its three angles of up to 128 units make one turn of up to
// 128 * sqrt(3), or 222 units. So these reach 22 arcseconds, just under a degree, and 308 degrees.
pub const slight_turns = 0.1
pub const turns_up_to_a_degree = 16.0
pub const any_turns = 5000.0

// Links `count` more systems to `first` in a row, and returns the last of them with their registry.
// Each link is the same shift, so that its rounding adds up and doesn't cancel.
pub fn row_of_shifts(
  first: System,
  count: Int,
  drawn: DrawnShift,
  turn_unit: F64,
) -> (System, Registry) {
  // This moves up to about a kilometer along each axis, as published shifts do. It isn't a whole
  // number of meters, which could be added without rounding.
  shift = drawn.in_units(meters: 7.7, arcseconds: turn_unit, ppm: 1.0)

  var registry = Registry(), last = first
  for step in 0..count {
    next = System("step {step}", first.ellipsoid)
    registry.register(last, next, shift)
    last = next
  }

  (last, registry)
}

// A globe of radius 1.
pub fn globe(flattening: F64) -> System { System("globe", Ellipsoid(1.0, flattening)) }

// A system for tests that care about its name more than its shape.
pub fn sphere(name: Str, radius: F64 = 1.0) -> System { System(name, Ellipsoid(radius, 0.0)) }

// Each pair is two letters, which name two systems.
pub fn registry_of(pairs: [Str]) -> Registry {
  var registry = Registry()
  for pair in pairs {
    registry.register(sphere(pair[..1]), sphere(pair[1..]), Shift {})
  }

  registry
}

// The chain between two systems of such a registry, as a word.
pub fn letters(registry: Registry, from: Str, to: Str) -> Text {
  registry.chain(sphere(from), sphere(to)).map(step => step.name).join("")
}

// The route between two places, each given as a latitude and a longitude.
pub fn route(system: System, from: (F64, F64), to: (F64, F64)) -> Route {
  Geographic(system, from.0, from.1).route_to(Geographic(system, to.0, to.1))
}

pub fn degrees(whole: F64, minutes: F64, seconds: F64) -> F64 {
  whole + minutes / 60.0 + seconds / 3600.0
}

// The straight distance between two points of one system.
pub fn gap(a: Centered, b: Centered) -> F64 {
  require a.system == b.system

  (a.x - b.x).hypot(a.y - b.y).hypot(a.z - b.z)
}

// Whether a waypoint is at this latitude and longitude and on this bearing, to 1e-8 degrees.
pub fn is_at(found: Waypoint, latitude: F64, longitude: F64, bearing: F64) -> Bool {
  found.position.latitude.is_near(latitude, 1e-8)
    and found.position.longitude.is_near(longitude, 1e-8)
    and found.position.height == 0.0
    and found.bearing.is_near(bearing, 1e-8)
}

// Generated floats are seldom in range, so tests draw these whole numbers and scale them.
pub type Percent = Int where 0 <= it <= 99
pub type LatitudeTenths = Int where -900 <= it <= 900
pub type LongitudeTenths = Int where -1799 <= it <= 1800
pub type UpToNinety = Int where 0 <= it <= 90
pub data Place { latitude: LatitudeTenths, longitude: LongitudeTenths }

pub fn Place.on(self, system: System, height: F64 = 0.0) -> Geographic {
  Geographic(system, F64(@latitude) / 10.0, F64(@longitude) / 10.0, height)
}

// The number of a system in a drawn registry. There are few, so that chains often tie.
pub type Node = Int where 0 <= it < 7

pub fn node_systems() -> List<System> { List.filled_by(7, node => sphere("{node}")) }
