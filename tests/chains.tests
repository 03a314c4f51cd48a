import ellipsoid { Conflict, Invalid, NotConnected, Registry, Shift, System }
import ./helpers { Node, letters, node_systems, registry_of, sphere, wgs84 }

test "the chain with the fewest shifts wins, whenever it was registered" {
  expect letters(registry_of(["ab", "bc", "cd"]), "a", "d") == "abcd"
  expect letters(registry_of(["ab", "bc", "cd", "ea", "de"]), "a", "d") == "aed"
  expect letters(registry_of(["ab", "bc", "cd", "da"]), "a", "d") == "ad"
}

test "a tie is broken the same way in both directions" {
  registry = registry_of(["ab", "ac", "cd", "bd"])
  expect letters(registry, "a", "d") == "abd"
  expect letters(registry, "d", "a") == "dba"
}

fn earthly(name: Str) -> System { System(name, wgs84().ellipsoid) }

test "a tie is broken from the end whose name sorts first, byte by byte" {
  (first, last, via) =
    each(("Zulu", "alpha", "One"), ("zulu", "alpha", "Two"), ("Site10", "Site9", "One"))

  var registry = Registry()
  for (end, middle) in [(first, "One"), (last, "Two"), (first, "Two"), (last, "One")] {
    registry.register(earthly(end), earthly(middle), Shift {})
  }

  (from, to) = (earthly(first), earthly(last))
  expect registry.chain(from, to) == [from, earthly(via), to]
  expect registry.chain(to, from) == [to, earthly(via), from]
}

test "changing a copy of a registry leaves the original as it was" {
  (a, b, c) = (earthly("A"), earthly("B"), earthly("C"))
  var original = Registry()
  original.register(a, b, Shift {})

  var changed = copy original
  changed.register(b, c, Shift {})
  changed.prefer(b)
  expect changed.chain(a, c) == [a, b, c]
  expect original.chain(a, c) fails NotConnected { from: a, to: c }
  expect original.preferred is none
}

test "a system is connected to itself without being registered" {
  expect letters(Registry(), "a", "a") == "a"
}

test "systems with no chain between them are refused" {
  to = each("c", "z")
  expect letters(registry_of(["ab", "cd"]), "a", to) fails NotConnected { .. }
  refusal = NotConnected { from: sphere("a"), to: sphere("c") }
  expect "{refusal}" == "no chain of registered shifts connects a to c"
}

test "sharing a name with a registered system doesn't connect another" {
  registry = registry_of(["ab"])
  expect registry.chain(sphere("a", 2.0), sphere(each("a", "b"))) fails NotConnected { .. }
  expect registry.chain(sphere("b"), sphere("a", 2.0)) fails NotConnected { .. }
  refusal = NotConnected { from: sphere("a"), to: sphere("a", 2.0) }
  expect "{refusal}" == "two systems named a have different ellipsoids"
}

test "a shift that conflicts or is invalid is refused, and leaves nothing behind" {
  var registry = registry_of(["ab"])
  (a, b, c) = (sphere("a"), sphere("b"), sphere("c"))
  expect registry.register(c, c, Shift {}) fails Conflict.same_system("c")
  expect registry.register(a, b, Shift {}) fails Conflict.already_registered("a", "b")
  expect registry.register(b, a, Shift {}) fails Conflict.already_registered("b", "a")
  expect registry.register(sphere("a", 2.0), c, Shift {}) fails Conflict.name_taken("a")
  expect registry.register(c, sphere("a", 2.0), Shift {}) fails Conflict.name_taken("a")
  expect registry.register(c, sphere("c", 2.0), Shift {}) fails Conflict.name_taken("c")
  expect registry.register(a, c, Shift { scale_ppm: F64.nan() }) fails Invalid.shift
  expect registry.register(a, sphere("c", 2.0), Shift {}) succeeds
}

// From `start`, takes the earliest registered shift that leads nearer to `goal`, until it's there.
fn earliest_chain(
  neighbors: [List<Node>],
  hops: [List<Int>],
  start: Node,
  goal: Node,
) -> List<Node> {
  var chain: List<Node> = [start], at = start
  while at != goal {
    at = neighbors[at].first_where(next => hops[next][goal] < hops[at][goal])
      else panic("some neighbor is nearer")
    chain.push(at)
  }

  chain
}

test "chains are as short as Floyd and Warshall say, and earlier shifts win a tie" (
  pairs: List<(Node, Node)>,
) {
  far = 99
  systems = node_systems()
  var registry = Registry(), neighbors = List.filled(7, List<Node>())
  var hops = List.filled_by(7, a => List.filled_by(7, b => if a == b { 0 } else { far }))
  for (a, b) in pairs {
    if hops[a][b] != far { continue }
    registry.register(systems[a], systems[b], Shift {})
    hops[a][b] = 1
    hops[b][a] = 1
    neighbors[a].push(b)
    neighbors[b].push(a)
  }

  for via in 0..7 {
    for a in 0..7 {
      for b in 0..7 { hops[a][b] = min(hops[a][b], hops[a][via] + hops[via][b]) }
    }
  }

  for a, from in systems {
    for b, to in systems {
      if hops[a][b] == far {
        expect registry.chain(from, to) fails NotConnected { .. }
      } else {
        expect registry.chain(from, to).size == hops[a][b] + 1
        expect registry.chain(to, from) == registry.chain(from, to).reversed()
        if from.name < to.name {
          chain = earliest_chain(neighbors, hops, a, b)
          expect registry.chain(from, to) == chain.map(node => systems[node])
        }
      }
    }
  }
}

test "each conflict names its systems" {
  expect "{Conflict.same_system("a")}" == "a shift can't have a at both ends"
  expect "{Conflict.name_taken("a")}" == "a already names a system with another ellipsoid"
  expect "{Conflict.already_registered("a", "b")}" == "there's already a shift between a and b"
}
