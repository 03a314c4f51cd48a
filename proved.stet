// Laws that compare calls. Centered.in_system claims to apply the whole of the shortest chain, and
// most of these say that another call which crosses between systems gives the answer that follows
// from it. So none can skip a shift, or just relabel a position.

import ./src/iteration { Limit }
import ./src/positions { Centered, Geographic }
import ./src/registry { Registry }
import ./src/systems { System }

pub proof fn geographic_follows_the_chain(
  position: Geographic,
  system: System,
  shifts: Registry,
  limit: Limit,
) {
  claim if position.in_system(system, shifts, limit) returns moved {
    if position.system == system {
      identical(moved, position)
    } else {
      identical(moved, position.to_centered().in_system(system, shifts).to_geographic(limit))
    }
  }
}

pub proof fn offset_follows_the_chain(point: Centered, origin: Geographic, shifts: Registry) {
  claim if point.to_local(origin, shifts) returns _ {
    point.in_system(origin.system, shifts) succeeds
  }

  claim if point.to_local(origin, shifts) returns local
      and point.in_system(origin.system, shifts) returns moved
      and moved.to_local(origin, shifts) returns direct {
    identical(local, direct)
  }
}

pub proof fn view_follows_the_chain(observer: Geographic, target: Geographic, shifts: Registry) {
  claim if target.to_local(observer, shifts) returns local {
    identical(local, target.to_centered().to_local(observer, shifts))
  }

  claim if observer.look_at(target, shifts) returns view {
    identical(view, target.to_local(observer, shifts).view())
  }
}

pub proof fn geodesic_follows_the_chain(
  start: Geographic,
  target: Geographic,
  shifts: Registry,
  limit: Limit,
) {
  claim if start.geodesic_to(target, shifts, limit) returns way {
    identical(way, start.geodesic_to(target.in_system(start.system, shifts, limit), shifts, limit))
  }
}

pub proof fn route_follows_the_chain(
  start: Geographic,
  target: Geographic,
  shifts: Registry,
  limit: Limit,
) {
  claim if start.route_to(target, shifts, limit) returns route {
    identical(route, start.route_to(target.in_system(start.system, shifts, limit), shifts, limit))
  }
}

// However a position was made, its own numbers are accepted, and make it again.
pub proof fn numbers_are_taken_back(position: Geographic) {
  claim Geographic(
    position.system, position.latitude, position.longitude, position.height,
  ) returns again and again == position
}

// The polar axis is within its own tolerance, so what Centered.to_geographic claims covers it.
pub proof fn tolerance_covers_the_axis(point: Centered) {
  claim if point.x == 0.0 and point.y == 0.0 {
    point.x.hypot(point.y) <= 1e-14 * max(point.system.ellipsoid.radius, point.z.abs())
  }

  // The prover can only work out a hypot of constants.
  prove F64(0).hypot(0.0) == 0.0 and F64(0).hypot(-0.0) == 0.0
  prove F64(-0.0).hypot(0.0) == 0.0 and F64(-0.0).hypot(-0.0) == 0.0
}

// A position comes back by the chain that it went out by, even if another is as short.
pub proof fn way_back_is_the_reverse(shifts: Registry, from: System, to: System) {
  claim if shifts.chain(from, to) returns out and shifts.chain(to, from) returns back {
    back == out.reversed()
  }

  registry.chain_reverses(shifts, from, to)
}

spec fn preferring(shifts: Registry, system: System?) -> Registry {
  var changed = shifts
  if system is some(via) { changed.prefer(via) } else { changed.clear_preference() }
  changed
}

// Setting, replacing or clearing a preference leaves the same systems connected.
pub proof fn preference_keeps_connections(
  shifts: Registry,
  preferred: System?,
  from: System,
  to: System,
) {
  claim (preferring(shifts, preferred).chain(from, to) succeeds)
    == (shifts.chain(from, to) succeeds)
}

// A chain that doesn't pass through the preferred system on its way is the one with no preference.
// One that does is made of two of those.
pub proof fn preference_joins_the_usual_chains(shifts: Registry, from: System, to: System) {
  spec plain = preferring(shifts, none)

  claim if shifts.chain(from, to) returns chain {
    if shifts.preferred is some(via) and via != from and via != to and chain.has(via) {
      if plain.chain(from, via) returns there and plain.chain(via, to) returns onward {
        identical(chain, there + onward[1..])
      }
    } else {
      if plain.chain(from, to) returns usual { identical(chain, usual) }
    }
  }
}
