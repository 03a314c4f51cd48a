// The shifts that a user has registered, and the chains that they form.

part registry_proof

import vectors { Vec3 }
import ./failures { Invalid }
import ./chains { Links }
import ./shifts { Shift, Transform }
import ./systems { Ellipsoid, System }

pub type Registry {
  ellipsoids: Map<Text, Ellipsoid>,
  links: Links,

  // The system that chains go through when they can. It needn't be registered.
  pub readonly preferred: System?,
}
  claim chains.is_two_way(@links)
  claim every name, _ in @links { @ellipsoids.has(name) }

// Why a shift doesn't fit in a registry.
pub type Conflict = same_system(Text) | name_taken(Text) | already_registered(Text, Text)

pub Conflict is Shown {
  fn text(self) -> Text {
    match self {
      :same_system(name) => "a shift can't have {name} at both ends"
      :name_taken(name) => "{name} already names a system with another ellipsoid"
      :already_registered(from, to) => "there's already a shift between {from} and {to}"
    }
  }
}

pub data NotConnected { from: System, to: System }

pub NotConnected is Shown {
  fn text(self) -> Text {
    if @from.name == @to.name {
      return "two systems named {@from.name} have different ellipsoids"
    }

    "no chain of registered shifts connects {@from.name} to {@to.name}"
  }
}

pub fn Registry.new() -> Registry {
  claim every a: System, b: System { not result.has_shift(a, b) }
  claim result.preferred is none

  Registry { ellipsoids: Map(), links: Map(), preferred: none }
}

// Makes this the preferred system, in place of any other. That doesn't register it or take its
// name.
pub fn Registry.prefer(edit self, take system: System) {
  claim never panics
  claim identical(@preferred, some(old system))
  claim identical(@ellipsoids, old @ellipsoids) and identical(@links, old @links)

  @preferred = system
}

pub fn Registry.clear_preference(edit self) {
  claim @preferred is none
  claim identical(@ellipsoids, old @ellipsoids) and identical(@links, old @links)

  @preferred = none
}

// Whether a shift was registered between these two systems, in either direction.
pub fn Registry.has_shift(self, a: System, b: System) -> Bool {
  @knows(a) and @knows(b) and @links.get(a.name) is some(neighbors) and neighbors.has(b.name)
}

// What takes coordinates in one system to another by a single shift, if there is one.
spec fn Registry.transform(self, from: System, to: System) -> Transform? {
  if @has_shift(from, to) { @links[from.name][to.name] } else { none }
}

fn Registry.knows(self, system: System) -> Bool { @ellipsoids.get(system.name) == system.ellipsoid }

fn Registry.is_name_taken(self, system: System) -> Bool {
  @ellipsoids.has(system.name) and not @knows(system)
}

// Adds a shift that takes coordinates in `from` to `to`. Its inverse takes them back.
pub fn Registry.register(edit self, from: System, to: System, shift: Shift)
    fails Conflict | Invalid {
  claim succeeds
    == (shift.is_valid()
      and from.name != to.name
      and not (old self).is_name_taken(from)
      and not (old self).is_name_taken(to)
      and not (old self).has_shift(from, to))

  claim if fails { identical(self, old self) }
  claim identical(@preferred, old @preferred)
  claim if succeeds {
    every a: System, b: System {
      @has_shift(a, b)
        == ((old self).has_shift(a, b) or (a == from and b == to) or (a == to and b == from))
    }
  }

  // The shift leads the way that it was given, and its inverse leads back.
  claim if succeeds {
    identical(@transform(from, to), some(Transform(shift)))
      and identical(@transform(to, from), some(Transform(shift).inverse()))
  }

  // No earlier shift is changed.
  claim every a: System, b: System {
    if (old self).has_shift(a, b) { identical(@transform(a, b), (old self).transform(a, b)) }
  }

  if from == to { fail Conflict.same_system(from.name) }
  if @is_name_taken(from) { fail Conflict.name_taken(from.name) }
  if @is_name_taken(to) or from.name == to.name { fail Conflict.name_taken(to.name) }
  if @has_shift(from, to) { fail Conflict.already_registered(from.name, to.name) }
  transform = Transform(shift)

  @ellipsoids[from.name] = from.ellipsoid
  @ellipsoids[to.name] = to.ellipsoid
  @links.get_or_insert(from.name, Map())[to.name] = transform
  @links.get_or_insert(to.name, Map())[from.name] = transform.inverse()
}

// Whether `chain` leads from one system to the other, with a registered shift at every step.
pub spec fn Registry.is_chain(self, chain: [System], from: System, to: System) -> Bool {
  chain.size > 0
    and chain[0] == from
    and chain[chain.size - 1] == to
    and every i in 1..chain.size { @has_shift(chain[i - 1], chain[i]) }
}

pub spec fn Registry.connects(self, from: System, to: System) -> Bool {
  any chain: List<System> { @is_chain(chain, from, to) }
}

// Returns the systems along the chain with the fewest shifts, including both ends. If several are
// as short, it's one that passes through the preferred system, if any does. The chain for the other
// direction is always its reverse.
pub fn Registry.chain(self, from: System, to: System) -> List<System> fails NotConnected {
  claim never panics
  claim terminates
  claim if fails NotConnected(report) { identical(report.from, from) and identical(report.to, to) }
  claim if succeeds { @is_chain(result, from, to) }
  claim every other: List<System> {
    if @is_chain(other, from, to) { succeeds and result.size <= other.size }
  }

  // If a chain that's as short passes through the preferred system, so does this one.
  claim if succeeds and @preferred is some(via) {
    every other: List<System> {
      if @is_chain(other, from, to) and other.size == result.size and other.has(via) {
        result.has(via)
      }
    }
  }

  // It's then the usual chain to that system and on from it. Otherwise it's the usual one.
  claim if succeeds {
    if @preferred is some(via) and via != from and via != to and result.has(via) {
      @usual_chain(from, via) is some(there)
        and @usual_chain(via, to) is some(onward)
        and identical(result, there + onward[1..])
    } else {
      identical(some(result), @usual_chain(from, to))
    }
  }

  usual = @usual_chain(from, to) else fail NotConnected { from, to }
  via = @preferred else return usual
  if via == from or via == to or not @knows(via) { return usual }

  // Searching for a system that's too far away to tie could go through the whole registry.
  may_tie = chains.may_pass_through(@links, from.name, via.name, to.name, usual.size - 1)
  prove every other: List<System> {
    if @is_chain(other, from, to) and other.size == usual.size and other.has(via) { may_tie }
  } by {
    prove chains.is_chain(@links, other.map(system => system.name), from.name, to.name)
  }

  if not may_tie { return usual }

  // A chain that passes through it splits there into two, and the usual ones are no longer.
  prove every other: List<System> {
    if @is_chain(other, from, to) and other.find(via) is some(at) {
      @is_chain(other[..at + 1], from, via) and @is_chain(other[at..], via, to)
    }
  }

  there = @usual_chain(from, via) else return usual
  onward = @usual_chain(via, to) else return usual
  if there.size + onward.size - 1 > usual.size { return usual }
  there + onward[1..]
}

// The chain that's used when no system is preferred, or none if there's no chain.
fn Registry.usual_chain(self, from: System, to: System) -> List<System>? {
  claim if result is some(found) { @is_chain(found, from, to) }
  claim every other: List<System> {
    if @is_chain(other, from, to) { result is some(found) and found.size <= other.size }
  }

  if from == to { return [from] }
  prove every other: List<System> {
    if @is_chain(other, from, to) {
      @knows(from)
        and @knows(to)
        and chains.is_chain(@links, other.map(system => system.name), from.name, to.name)
    }
  }

  if not (@knows(from) and @knows(to)) { return none }
  names = try chains.shortest(@links, from.name, to.name)
  prove every i in 0..names.size { @links.has(names[i]) } by { cases i == 0 }
  chain = names.map(name => System { name, ellipsoid: @ellipsoids[name] })
  prove every i in 0..chain.size { chain[i].name == names[i] and @knows(chain[i]) }
  prove every i in 1..chain.size { chains.is_linked(@links, names[i - 1], names[i]) }
  prove every i in 1..chain.size { @has_shift(chain[i - 1], chain[i]) }
  chain
}

// Where a point ends up once each shift of `chain` has been applied to it, in order. It's none if a
// step has no shift.
pub spec fn moved_along(registry: Registry, chain: [System], point: Vec3<F64>) -> Vec3<F64>? {
  if chain.size <= 1 { return point }
  last = chain.size - 1
  before = try moved_along(registry, chain[..last], point)
  (try registry.transform(chain[last - 1], chain[last])).apply(before)
}

// Takes centered coordinates along the chain from one system to the other. It's a function and not
// a method so that the package's users, whose positions carry their systems, don't see it.
pub fn carry(registry: Registry, point: Vec3<F64>, from: System, to: System) -> Vec3<F64> {
  claim succeeds == registry.connects(from, to)
  claim if succeeds {
    identical(some(result), moved_along(registry, registry.chain(from, to), point))
  }

  chain = registry.chain(from, to)
  var moved = point
  for i in 1..chain.size {
    invariant identical(some(moved), moved_along(registry, chain[..i], point))

    moved = registry.links[chain[i - 1].name][chain[i].name].apply(moved)
  }

  moved
}
