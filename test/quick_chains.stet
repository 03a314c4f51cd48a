// Times short chains in a large registry against the same ones in a small registry. It's a script
// because a test's clock is simulated.

import ellipsoid {
  Centered, Conflict, Ellipsoid, Geographic, NotConnected, Registry, Shift, System,
}
import random

const old_systems = 1000

fn system(name: Str) -> System { System(name, Ellipsoid(6378137.0, 1.0 / 298.257223563)) }

fn old_name(code: Int) -> Text { "Old {code}" }

fn link(edit shifts: Registry, from: Str, to: Str) {
  shifts.register(system(from), system(to), Shift { translation: [1.0, 2.0, 3.0] })
}

// Two registries that differ only in how many old systems they have. In the large one, each of
// `hubs` has a shift to every old system.
data Registries { small: Registry, large: Registry, hubs: List<Text> }

fn Registries.prefer(edit self, name: Str) {
  @small.prefer(system(name))
  @large.prefer(system(name))
}

fn microseconds<E>(shifts: Registry, call: fn(Registry) -> Bool fails E) -> Int fails E {
  start = Clock.monotonic_micros()
  for _ in 0..200 {
    if not call(shifts) { panic("a timed call gave the wrong answer") }
  }

  Clock.monotonic_micros() - start
}

// Whether a call takes at most about twice as long in the large registry. Timing the same work can
// be off by a factor of two, so the bar is four, and the rounds vote. Going through the old systems
// takes a hundred times as long.
fn Registries.is_quick<E>(self, call: fn(Registry) -> Bool fails E) -> Bool fails E {
  var lead = 0
  loop {
    (in_small, in_large) = (microseconds(@small, call), microseconds(@large, call))
    lead += if in_large <= 4 * in_small { 1 } else { -1 }
    if lead == 2 { return true }
    if lead == -200 {
      Log.line("200 calls took {in_large} microseconds, against {in_small} in a small registry")
      return false
    }
  }
}

// Checks that this is the chain between its ends, that it moves a point by `steps` translations,
// and that it's quick, in both directions.
fn Registries.check(self, names: [Str], steps: F64) {
  chain = names.map(name => system(name))
  (from, to) = (chain[0], chain[chain.size - 1])
  if @large.chain(from, to) != chain or @large.chain(to, from) != chain.reversed() {
    panic("the chain isn't {names}")
  }

  start = Centered(from, 4000000.0, 100000.0, 4950000.0)
  end = Centered(to, start.x + steps, start.y + 2.0 * steps, start.z + 3.0 * steps)
  for (given, wanted) in [(start, end), (end, start)] {
    if not @is_quick(shifts => given.in_system(wanted.system, shifts) == wanted) {
      panic("{given.system.name} to {wanted.system.name} is slow")
    }
  }
}

// Registers each old system to each of `hubs`, in the large registry alone, and then the pairs.
fn registries(hubs: [Str], pairs: [(Str, Str)]) -> Registries {
  var small = Registry(), large = Registry()
  for code in 0..old_systems {
    for hub in hubs { link(edit large, old_name(code), hub) }
  }

  for (from, to) in pairs {
    link(edit small, from, to)
    link(edit large, from, to)
  }

  Registries { small, large, hubs: hubs.map(hub => "{hub}") }
}

fn check_from_one_hub_through_another() {
  both = registries(
    ["WGS 84", "ETRS89"],
    [("ETRS89", "WGS 84"), ("Tokyo", "WGS 84"), ("Adindan", "WGS 84")],
  )

  both.check(["ETRS89", "WGS 84", "Tokyo"], 0.0)
  both.check(["ETRS89", "WGS 84", "Adindan"], 0.0)
}

fn check_ending_at_a_hub() {
  var both = registries(["WGS 84"], [("ED50", "WGS 84"), ("Harbor", "ED50"), ("Yard", "ED50")])
  both.check(["Yard", "ED50", "WGS 84"], 2.0)

  observer = Geographic(system("WGS 84"), 51.0, 1.0)
  target = Geographic(system("Yard"), 52.0, 2.0)
  view = observer.look_at(target, both.small)
  if not both.is_quick(shifts => observer.look_at(target, shifts) == view) {
    panic("looking at Yard from WGS 84 is slow")
  }

  both.prefer("ED50")
  both.check(["Yard", "ED50", "WGS 84"], 2.0)
}

fn check_ties_from_a_hub() {
  var both = registries(
    ["WGS 84", "ETRS89"],
    [
      ("ETRS89", "WGS 84"),
      ("ETRS89", "ITRF"),
      ("Tokyo", "ITRF"),
      ("Tokyo", "WGS 84"),
      ("Adindan", "ITRF"),
      ("Adindan", "WGS 84"),
    ],
  )

  both.check(["ETRS89", "WGS 84", "Tokyo"], 0.0)
  both.check(["ETRS89", "ITRF", "Adindan"], 0.0)
  both.prefer("ITRF")
  both.check(["ETRS89", "ITRF", "Tokyo"], 0.0)
  both.check(["ETRS89", "ITRF", "Adindan"], 0.0)
}

fn check_preferences_off_a_chain_of_three() {
  var both = registries(
    ["WGS 84"],
    [
      ("ED50", "WGS 84"),
      ("ETRS89", "WGS 84"),
      ("Harbor", "ED50"),
      ("Quarry", "ED50"),
      ("Pier", "Quarry"),
    ],
  )

  chain = ["Harbor", "ED50", "Quarry", "Pier"]
  both.check(chain, -1.0)
  for preferred in ["ETRS89", "WGS 84"] {
    both.prefer(preferred)
    both.check(chain, -1.0)
  }
}

// The one old system that's drawn, and so is in the small registry too. It stands for them all.
const last_old_name = old_name(old_systems - 1)

// These sort on both sides of the old systems' names.
const drawn_names: List<Text> = ["A", "B", "C", "D", last_old_name, "W", "X", "Y", "Z"]

// Draws shifts in any order. A system that gets one to an old system is made a hub.
fn draw_registries(seed: Int) -> Registries {
  var rng = random.new(seed), both = Registries { small: Registry(), large: Registry(), hubs: [] }
  for _ in 0..rng.between(6, 16) {
    [from, to] = rng.sample(drawn_names, 2) else panic("two were drawn")
    link(edit both.small, from, to) catch Conflict(_) { continue }
    if from == last_old_name { both.make_hub(to) }
    if to == last_old_name { both.make_hub(from) }
    link(edit both.large, from, to)
  }

  both
}

// Gives a system its shifts to the old systems that aren't drawn.
fn Registries.make_hub(edit self, name: Str) {
  for code in 0..old_systems - 1 { link(edit @large, old_name(code), name) }
  @hubs.push(name)
}

// Whether README.md says that this chain is quick.
fn Registries.is_promised(self, chain: [System]) -> Bool {
  (from, to) = (chain[0], chain[chain.size - 1])
  match chain.size - 1 {
    0 | 1 => true
    2 => not (@hubs.has(from.name) and @hubs.has(to.name))
    3 => not @is_at_a_hub(if from.name < to.name { from } else { to })
    else => false
  }
}

// Whether it's a hub, or has a shift to one.
fn Registries.is_at_a_hub(self, end: System) -> Bool {
  @hubs.any(hub => hub == end.name or @small.has_shift(end, system(hub)))
}

fn check_promised_chains(both: Registries, seed: Int) {
  systems = drawn_names.map(name => system(name))
  for from in systems {
    for to in systems {
      chain = both.small.chain(from, to) catch NotConnected(_) { continue }
      if not both.is_promised(chain) { continue }
      if not both.is_quick(shifts => shifts.chain(from, to).size == chain.size) {
        Log.line("seed {seed}: {chain.map(step => step.name)}")
        panic("a chain that should be quick is slow")
      }
    }
  }
}

fn main() {
  check_from_one_hub_through_another()
  check_ending_at_a_hub()
  check_ties_from_a_hub()
  check_preferences_off_a_chain_of_three()

  for seed in 0..50 {
    var both = draw_registries(seed)
    check_promised_chains(both, seed)
    for name in drawn_names {
      both.prefer(name)
      check_promised_chains(both, seed)
    }
  }
}
