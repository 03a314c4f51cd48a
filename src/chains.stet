// The search for a chain with the fewest links, among names that are linked in pairs.

part chains_proof, short_chains

import ./shifts { Transform }

// For each name, the names that it's linked to, with the transform that leads to each. A name's
// neighbors are in the order that their shifts were registered. That order breaks ties between
// chains, so nothing may sort or remove them.
pub type Links = Map<Text, Map<Text, Transform>>

pub spec fn is_linked(links: Links, a: Text, b: Text) -> Bool { links.has(a) and links[a].has(b) }

pub spec fn is_two_way(links: Links) -> Bool {
  every a: Text, b: Text {
    if is_linked(links, a, b) { is_linked(links, b, a) }
  }
}

pub spec fn is_chain(links: Links, chain: [Text], from: Text, to: Text) -> Bool {
  chain.size > 0
    and chain[0] == from
    and chain[chain.size - 1] == to
    and every i in 1..chain.size { is_linked(links, chain[i - 1], chain[i]) }
}

fn has_link(links: Links, a: Text, b: Text) -> Bool { links.get(a)?.has(b) else false }

// Returns the names along a shortest chain, including both ends, or none if there's no chain.
pub fn shortest(links: Links, from: Text, to: Text) -> List<Text>? {
  proved require is_two_way(links), from != to

  claim if result is some(chain) { is_chain(links, chain, from, to) }
  claim every other: List<Text> {
    if is_chain(links, other, from, to) { result is some(chain) and chain.size <= other.size }
  }

  // Both directions start from the same end, so that they break a tie in the same way. Otherwise a
  // position could go out by one chain, return by another, and end up somewhere else.
  if to < from { return chain_back(links, to, from) }
  prove every other: List<Text> {
    if is_chain(links, other, from, to) { is_chain(links, other.reversed(), to, from) }
  }

  (try chain_back(links, from, to)).reversed()
}

// Returns a shortest chain from `goal` back to `start`. If several tie, it's the one that leaves
// each name by its earliest link, going out from `start`.
fn chain_back(links: Links, start: Text, goal: Text) -> List<Text>? {
  proved require is_two_way(links), start != goal

  claim if result is some(chain) { is_chain(links, chain, goal, start) }
  claim every other: List<Text> {
    if is_chain(links, other, goal, start) { result is some(chain) and chain.size <= other.size }
  }

  short_chain_back(links, start, goal) else searched_chain_back(links, start, goal)
}

// How the search got to a name: `depth` links from the start, the last of them from `previous`.
data Visit { depth: Size, previous: Text }
type Visits = Map<Text, Visit>

// Does the job of `chain_back` for a chain of any length, but may go through every link.
fn searched_chain_back(links: Links, start: Text, goal: Text) -> List<Text>? {
  proved require is_two_way(links), start != goal

  claim if result is some(chain) { is_chain(links, chain, goal, start) }
  claim every other: List<Text> {
    if is_chain(links, other, goal, start) { result is some(chain) and chain.size <= other.size }
  }

  visits = search(links, start, goal)
  prove every other: List<Text> {
    if is_chain(links, other, goal, start) { is_within(visits, goal, other.size - 1) }
  } by {
    search_keeps_up(links, visits, other, goal, start, 0)
  }

  if not visits.has(goal) { return none }

  var chain: List<Text> = [goal], at = goal
  while visits[at].depth > 0 {
    invariant visits.has(at) and chain.size + visits[at].depth == visits[goal].depth + 1
    invariant is_chain(links, chain, goal, at)
    decreases visits[at].depth

    at = visits[at].previous
    chain.push(at)
  }

  chain
}

// Visits the names breadth first, a whole level at a time, until one is linked to `goal` or there
// are no more. Each level is in the order of the links that led to it, so earlier links win a tie.
fn search(links: Links, start: Text, goal: Text) -> Visits {
  proved require is_two_way(links), start != goal

  claim leads_back(links, result, start) and is_finished(links, result, goal)

  // It only visits names that are nearer than the goal. A hub may have thousands that are as far.
  claim every name, visit in result { name == goal or not is_within(result, goal, visit.depth) }

  var visits = Visits(), level: List<Text> = [start], depth = 0
  visits[start] = Visit { depth, previous: start }
  while not level.is_empty() {
    invariant depth >= 0 and leads_back(links, visits, start)
    invariant every name in level { visits.has(name) and visits[name].depth == depth }
    invariant every _, visit in visits { visit.depth <= depth }
    invariant every name, visit in visits {
      if visit.depth == depth { level.has(name) }
    }

    invariant every name, visit in visits {
      if visit.depth < depth { is_explored(links, visits, name) }
    }

    invariant not visits.has(goal)
    invariant depth + level.size <= visits.size <= links.size + 1
    decreases links.size + 1 - depth

    if level.find_where(name => has_link(links, name, goal)) is some(at) {
      visits[goal] = Visit { depth: depth + 1, previous: level[at] }
      return visits
    }

    level = visit_next_level(links, edit visits, level, depth)
    depth += 1
    proof visits_are_few(links, visits, start)
  }

  visits
}

// Visits and returns the new names that are linked to those of `level`, which is at `depth`.
fn visit_next_level(links: Links, edit visits: Visits, level: [Text], depth: Size) -> List<Text> {
  claim adds_level(links, old visits, visits, level, result, depth)
  claim visits.size == old visits.size + result.size
  claim every name in level {
    every neighbor: Text {
      if is_linked(links, name, neighbor) { visits.has(neighbor) }
    }
  }

  var next = List<Text>()
  for at, name in level {
    invariant adds_level(links, old visits, visits, level, next, depth)
    invariant every done in level[..at] {
      every neighbor: Text {
        if is_linked(links, done, neighbor) { visits.has(neighbor) }
      }
    }

    neighbors = links.get(name) else continue
    for neighbor, _ in neighbors {
      invariant adds_level(links, old visits, visits, level, next, depth)
      invariant every done in level[..at] {
        every other: Text {
          if is_linked(links, done, other) { visits.has(other) }
        }
      }

      invariant every other, _ in neighbors { _rest.has(other) or visits.has(other) }

      if visits.has(neighbor) { continue }
      visits[neighbor] = Visit { depth: depth + 1, previous: name }
      next.push(neighbor)
    }
  }

  next
}
