import ellipsoid { Centered, Conflict, Geographic, NotConnected, Overflow, Registry, Shift, System }
import math { pi }
import ./helpers {
  DrawnShift, Node, Place, british_shifts, degrees, gap, node_systems, osgb36, row_of_shifts,
  slight_turns, sphere, turns_up_to_a_degree, wgs84,
}

test "the Ordnance Survey's worked example goes from WGS 84 to OSGB36" {
  fix = Geographic(wgs84(), degrees(53.0, 36.0, 43.1653), -degrees(1.0, 39.0, 51.9920), 299.8)
  shifted = fix.to_centered().in_system(osgb36(), british_shifts())
  expect gap(shifted, Centered(osgb36(), 3790269.549, -110038.064, 5111050.261)) < 2e-3

  mapped = fix.in_system(osgb36(), british_shifts())
  expect mapped.system == osgb36()
  expect mapped.latitude.is_near(degrees(53.0, 36.0, 42.2972), 2e-8)
  expect mapped.longitude.is_near(-degrees(1.0, 39.0, 46.5416), 2e-8)
  expect mapped.height.is_near(249.950, 2e-3)
}

test "a position that goes to another system and back hasn't moved" (place: Place) {
  start = place.on(wgs84(), 100.0)
  back = start.in_system(osgb36(), british_shifts()).in_system(wgs84(), british_shifts())
  expect gap(back.to_centered(), start.to_centered()) < 1e-8
}

test "a round trip along 4 shifts that turn by up to a degree is within 20 nanometers" (
  place: Place,
  drawn: DrawnShift,
) {
  start = place.on(wgs84(), 100.0)
  for turn_unit in [slight_turns, turns_up_to_a_degree] {
    (away, registry) = row_of_shifts(wgs84(), 4, drawn, turn_unit)
    back = start.in_system(away, registry).in_system(wgs84(), registry)
    expect gap(back.to_centered(), start.to_centered()) < 2e-8
  }
}

test "a position is already in its own system" (place: Place) {
  start = place.on(wgs84(), 100.0)
  expect start.in_system(wgs84(), Registry()) == start
  expect start.to_centered().in_system(wgs84(), Registry()) == start.to_centered()
}

test "a chain's shifts are applied in order, until a shorter chain is registered" {
  (a, b, c) = (sphere("a"), sphere("b"), sphere("c"))
  var registry = Registry()
  registry.register(a, b, Shift { translation: [1.0, 0.0, 0.0] })
  registry.register(c, b, Shift { rotation_arcseconds: [0.0, 0.0, 90.0 * 3600.0] })
  start = Centered(a, 2.0, 0.0, 0.0)
  expect start.in_system(c, registry) == Centered(c, 0.0, -3.0, 0.0)
  expect start.in_system(c, registry).in_system(a, registry) == start

  registry.register(a, c, Shift { translation: [0.0, 0.0, 5.0] })
  expect start.in_system(c, registry) == Centered(c, 2.0, 0.0, 5.0)
}

test "a shift keeps its numbers and its direction, whatever is registered after it" {
  (from, to) = each((sphere("a"), sphere("b")), (sphere("b"), sphere("a")))
  var registry = Registry()
  registry.register(from, to, Shift { translation: [1.0, 2.0, 3.0], scale_ppm: 1e6 })

  other = Shift { translation: [7.0, 7.0, 7.0] }
  registry.register(from, sphere("c"), other)
  registry.register(sphere("c"), to, other)
  expect registry.register(from, to, other) fails Conflict.already_registered(from.name, to.name)

  expect Centered(from, 1.0, 1.0, 1.0).in_system(to, registry) == Centered(to, 3.0, 4.0, 5.0)
  expect Centered(to, 3.0, 4.0, 5.0).in_system(from, registry) == Centered(from, 1.0, 1.0, 1.0)
}

test "every shift of a long chain is applied, in both directions" {
  count = each(3, 4, 1500)
  systems = List.filled_by(count + 1, index => sphere("{index}"))
  var registry = Registry()
  for i in 0..count {
    registry.register(systems[i], systems[i + 1], Shift { translation: [1.0, F64(i), 0.0] })
  }

  start = Centered(systems[0], 0.0, 0.0, 0.0)
  end = Centered(systems[count], F64(count), F64(count * (count - 1) / 2), 0.0)
  expect start.in_system(end.system, registry) == end
  expect end.in_system(start.system, registry) == start
}

test "every comparison takes its target along the whole chain" {
  (a, b, c, d) = (sphere("a"), sphere("b"), sphere("c"), sphere("d"))
  var registry = Registry()
  registry.register(a, b, Shift { rotation_arcseconds: [0.0, 0.0, 20.0 * 3600.0] })
  registry.register(c, b, Shift { rotation_arcseconds: [0.0, 0.0, -30.0 * 3600.0] })
  registry.register(c, d, Shift { rotation_arcseconds: [0.0, 0.0, 40.0 * 3600.0] })

  // The three turns add up to a right angle.
  (observer, target) = (Geographic(d, 0.0, 0.0), Geographic(a, 0.0, 0.0))
  expect target.in_system(observer.system, registry).longitude.is_near(90.0, 1e-13)
  expect target.to_local(observer, registry).east.is_near(1.0, 1e-15)
  expect target.to_centered().to_local(observer, registry).up.is_near(-1.0, 1e-15)
  expect observer.look_at(target, registry).elevation.is_near(-45.0, 1e-13)
  expect observer.geodesic_to(target, registry).distance.is_near(pi / 2.0, 1e-14)
}

// A quarter turn about z, a doubling, and then a step along x and z. Their order matters, and
// floats hold the results exactly.
data Link { from: Node, to: Node, step: i8 }

fn Link.shift(self) -> Shift {
  Shift {
    translation: [F64(@step), 0.0, F64(@step)],
    rotation_arcseconds: [0.0, 0.0, 90.0 * 3600.0],
    scale_ppm: 1e6,
  }
}

// Takes a point one step by a plain list of links, with none of the package's arithmetic.
fn hop(links: [Link], point: Centered, to: System) -> Centered {
  (x, y, z) = (point.x, point.y, point.z)
  for link in links {
    ends = (sphere("{link.from}"), sphere("{link.to}"))
    step = F64(link.step)
    if ends == (point.system, to) { return Centered(to, step - 2.0 * y, 2.0 * x, step + 2.0 * z) }
    if ends == (to, point.system) {
      return Centered(to, y / 2.0, (step - x) / 2.0, (z - step) / 2.0)
    }
  }

  panic("a chain only has registered steps")
}

test "a position ends up where hopping along its chain takes it" (
  links: List<Link>,
  preferred: Node?,
) {
  systems = node_systems()
  var registry = Registry()
  for link in links {
    // Only a pair's first link counts, both here and in `hop`.
    registry.register(systems[link.from], systems[link.to], link.shift()) catch Conflict(_) {}
  }

  if preferred is some(node) { registry.prefer(systems[node]) }
  for from in systems {
    for to in systems {
      chain = registry.chain(from, to) catch NotConnected(_) { continue }
      start = Centered(from, 3.0, 5.0, 7.0)
      var end = start
      for next in chain[1..] { end = hop(links, end, next) }
      expect start.in_system(to, registry) == end
      expect end.in_system(from, registry) == start
    }
  }
}

test "a round trip holds when two chains tie and disagree" {
  (a, b, c, d) = (sphere("a"), sphere("b"), sphere("c"), sphere("d"))
  var registry = Registry()
  registry.register(a, b, Shift { translation: [1.0, 0.0, 0.0] })
  registry.register(a, c, Shift { translation: [0.0, 1.0, 0.0] })
  registry.register(c, d, Shift {})
  registry.register(b, d, Shift {})
  start = Centered(a, 0.0, 0.0, 0.0)
  expect start.in_system(d, registry).in_system(a, registry) == start
}

test "the same ellipsoid doesn't connect two systems" {
  other = System("NAD83", wgs84().ellipsoid)
  start = Geographic(wgs84(), 1.0, 2.0)
  expect start.in_system(other, british_shifts()) fails NotConnected { .. }
  expect start.to_centered().in_system(other, british_shifts()) fails NotConnected { .. }
}

test "a shift that overflows is reported" {
  var registry = Registry()
  registry.register(sphere("a"), sphere("b"), Shift { scale_ppm: 1e6 })
  expect Centered(sphere("a"), 1e308, 0.0, 0.0).in_system(sphere("b"), registry) fails Overflow {}
}
