// Short chains stay quick in a large registry. A test's clock is simulated, so this relies on its
// time limit, and test/quick_chains.stet does the timing.

import ellipsoid { Centered, Registry, Shift }
import ./helpers { sphere }

// A search that went through all of these systems for each point would run out of time.
test "points go to, from and through a hub quickly, however many other systems it has" {
  hub = sphere("WGS 84")
  var registry = Registry()
  for code in 0..10_000 { registry.register(sphere("EPSG:{code}"), hub, Shift {}) }

  // Where a name sorts decides which end the search starts from.
  (early, late) = (sphere("Amersfoort"), sphere("Zanderij"))
  registry.register(early, hub, Shift { translation: [1.0, 0.0, 0.0] })
  registry.register(late, hub, Shift { translation: [5.0, 0.0, 0.0] })

  // Nor does a preference slow them, whether or not it's on the way.
  registry.register(sphere("EPSG:9999"), sphere("Remote"), Shift {})
  preferred = each("", "WGS 84", "Remote")
  if preferred != "" { registry.prefer(sphere(preferred)) }

  for (from, to, step) in [(early, hub, 1.0), (late, hub, 5.0), (late, early, 4.0)] {
    for x in 0..10_000 {
      start = Centered(from, F64(x), 0.0, 0.0)
      end = Centered(to, F64(x) + step, 0.0, 0.0)
      expect start.in_system(to, registry) == end and end.in_system(from, registry) == start
    }
  }
}
