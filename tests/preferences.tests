import ellipsoid {
  Centered, Conflict, Ellipsoid, Geographic, NotConnected, Registry, Shift, System,
}
import ./helpers {
  Node, ed50, ed50_to_wgs84, gap, letters, node_systems, osgb36, registry_of, sphere, wgs84,
}

fn etrs89() -> System { System("ETRS89", Ellipsoid(6378137.0, 1.0 / 298.257222101)) }

fn register_four(edit shifts: Registry) {
  shifts.register(ed50(), wgs84(), ed50_to_wgs84())
  shifts.register(osgb36(), wgs84(), Shift { translation: [375.0, -111.0, 431.0] })
  shifts.register(ed50(), etrs89(), Shift { translation: [-84.0, -97.0, -117.0] })
  shifts.register(osgb36(), etrs89(), Shift { translation: [371.0, -112.0, 434.0] })
}

fn european_shifts(preferred: System? = none) -> Registry {
  var shifts = Registry()
  register_four(edit shifts)
  if preferred is some(system) { shifts.prefer(system) }
  shifts
}

fn start_in(system: System) -> Centered { Centered(system, 4000000.0, 100000.0, 4950000.0) }

// Checks the chain between these ends, and where it takes a point, in both directions.
fn expect_chain(shifts: Registry, chain: [System], x: F64, y: F64, z: F64) {
  (from, to) = (chain[0], chain[chain.size - 1])
  expect shifts.chain(from, to) == chain
  expect shifts.chain(to, from) == chain.reversed()
  expect gap(start_in(from).in_system(to, shifts), Centered(to, x, y, z)) < 1e-3
  expect gap(Centered(to, x, y, z).in_system(from, shifts), start_in(from)) < 1e-3
}

test "a preference lasts until it's replaced or cleared" {
  var shifts = Registry()
  expect shifts.preferred is none
  shifts.prefer(etrs89())
  register_four(edit shifts)
  expect shifts.preferred == etrs89()
  shifts.prefer(wgs84())
  expect shifts.preferred == wgs84()
  shifts.clear_preference()
  expect shifts.preferred is none
}

test "preferring a system doesn't take its name, and a name that's taken can be preferred" {
  namesake = System("ETRS89", ed50().ellipsoid)
  var shifts = Registry()
  shifts.prefer(namesake)
  expect register_four(edit shifts) succeeds
  expect shifts.preferred == namesake

  shifts.prefer(namesake)
  expect shifts.has_shift(ed50(), etrs89()) and not shifts.has_shift(ed50(), namesake)
}

test "a tie goes to the preferred system, and otherwise to the earlier shifts" {
  expect_chain(european_shifts(), [ed50(), wgs84(), osgb36()], 3999538.0, 100013.0, 4949448.0)
  shifts = european_shifts(etrs89())
  expect_chain(shifts, [ed50(), etrs89(), osgb36()], 3999545.0, 100015.0, 4949449.0)
}

test "every conversion and comparison goes through the preferred system" {
  shifts = european_shifts(etrs89())
  calais = Geographic(ed50(), 50.9659, 1.8586, 10.0)
  dover = Geographic(osgb36(), 51.1295, 1.3213, 120.0)

  moved = calais.in_system(osgb36(), shifts)
  expect moved.latitude.is_near(50.964460201, 1e-8) and moved.longitude.is_near(1.859023507, 1e-8)
  expect moved.height.is_near(18.334, 1e-3)

  local = calais.to_local(dover, shifts)
  expect local.east.is_near(37771.655, 1e-3) and local.north.is_near(-18220.962, 1e-3)
  expect local.up.is_near(-239.340, 1e-3)
  expect calais.to_centered().to_local(dover, shifts) == local

  view = dover.look_at(calais, shifts)
  expect view.range.is_near(41937.557, 1e-3) and view.azimuth.is_near(115.752558172, 1e-8)

  expect dover.geodesic_to(calais, shifts).distance.is_near(41937.055, 1e-3)
  expect dover.route_to(calais, shifts).length.is_near(41937.055, 1e-3)
  expect dover.geodesic_to(calais, european_shifts()).distance.is_near(41933.323, 1e-3)
  expect dover.route_to(calais, european_shifts()).length.is_near(41933.323, 1e-3)
}

test "chains follow the latest preference, and forget one that's cleared" {
  var shifts = european_shifts(etrs89())
  shifts.prefer(wgs84())
  expect shifts.preferred == wgs84()
  expect shifts.chain(ed50(), osgb36()) == [ed50(), wgs84(), osgb36()]

  shifts.prefer(etrs89())
  shifts.clear_preference()
  expect shifts.preferred is none
  expect shifts.chain(ed50(), osgb36()) == [ed50(), wgs84(), osgb36()]
}

test "a system can be preferred before it has a shift, but its ellipsoid has to match" {
  (preferred, via) = each((etrs89(), etrs89()), (System("ETRS89", ed50().ellipsoid), wgs84()))
  var shifts = Registry()
  shifts.prefer(preferred)
  register_four(edit shifts)
  expect shifts.chain(ed50(), osgb36()) == [ed50(), via, osgb36()]
}

test "any system can be preferred, but it makes no difference at an end" {
  through_osgb36 = [wgs84(), osgb36(), etrs89()]
  expect_chain(european_shifts(osgb36()), through_osgb36, 3999996.0, 99999.0, 4950003.0)

  usual = [wgs84(), ed50(), etrs89()]
  expect_chain(european_shifts(etrs89()), usual, 4000003.0, 100001.0, 4950004.0)
  expect_chain(european_shifts(), usual, 4000003.0, 100001.0, 4950004.0)
}

test "the preferred system can be in the middle of a longer chain" {
  (harbor, quarry) = (System("Harbor", ed50().ellipsoid), System("Quarry", osgb36().ellipsoid))
  var shifts = european_shifts(etrs89())
  shifts.register(harbor, ed50(), Shift { translation: [1.0, 2.0, 3.0] })
  shifts.register(quarry, osgb36(), Shift { translation: [10.0, 20.0, 30.0] })
  expect_chain(shifts, [harbor, ed50(), etrs89(), osgb36(), quarry], 3999536.0, 99997.0, 4949422.0)
}

test "a preference neither connects nor disconnects a system" {
  tokyo = System("Tokyo", Ellipsoid(6377397.155, 1.0 / 299.1528128))
  expect european_shifts(tokyo).chain(ed50(), osgb36()) == [ed50(), wgs84(), osgb36()]

  shifts = european_shifts(each(tokyo, etrs89()))
  expect shifts.chain(ed50(), tokyo) fails NotConnected { from: ed50(), to: tokyo }
  expect start_in(ed50()).in_system(tokyo, shifts) fails NotConnected { from: ed50(), to: tokyo }
}

test "a preference doesn't make a chain longer" {
  (pairs, chain) = each(
    ("ap pz az", "az"),
    ("ab bz ap pq qz", "abz"),
    ("ab bc cz ap pq qr rz", "abcz"),
    ("ab bc cz bp", "abcz"),
    ("ab bc cz pq", "abcz"),
  )

  var registry = registry_of(pairs.words().list())
  registry.prefer(sphere("p"))
  expect letters(registry, "a", "z") == chain
}

test "each side of the preferred system breaks its own tie" {
  var registry = registry_of(["xb", "xc", "cp", "bp", "pz"])
  expect letters(registry, "x", "z") == "xbpz"
  expect letters(registry, "x", "p") == "xcp"
  registry.prefer(sphere("p"))
  expect letters(registry, "x", "z") == "xcpz"
  expect letters(registry, "z", "x") == "zpcx"
}

test "a preference picks among the shortest chains, and otherwise changes nothing" (
  pairs: List<(Node, Node)>,
) {
  systems = node_systems()
  var plain = Registry()
  for (a, b) in pairs {
    plain.register(systems[a], systems[b], Shift {}) catch Conflict(_) {}
  }

  var registry = copy plain
  for via in systems + [sphere("0", 2.0), sphere("unregistered")] {
    registry.prefer(via)
    for from in systems {
      for to in systems {
        usual = plain.chain(from, to) catch NotConnected(report) {
          expect registry.chain(from, to) fails report
          continue
        }

        through = (plain.chain(from, via) + plain.chain(via, to)[1..]) catch _ { List<System>() }
        expect registry.chain(from, to) == if through.size == usual.size { through } else { usual }
        expect registry.chain(to, from) == registry.chain(from, to).reversed()
      }
    }
  }
}
