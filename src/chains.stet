// The search for a chain with the fewest links, among names that are linked in pairs.

part chains_proof

import ./shifts { Transform }

// For each name, the names that it's linked to, with the transform that leads to each.
pub type Links = Map<Text, Map<Text, Transform>>

pub spec fn is_linked(links: Links, a: Text, b: Text) -> Bool { links.has(a) and links[a].has(b) }

pub spec fn is_two_way(links: Links) -> Bool {
  every a: Text, b: Text {
    if is_linked(links, a, b) { is_linked(links, b, a) }
  }
}

pub spec fn is_chain(links: Links, chain: [Text], from: Text, to: Text) -> Bool {
  chain.size > 0
    and chain[0] == from
    and chain[chain.size - 1] == to
    and every i in 1..chain.size { is_linked(links, chain[i - 1], chain[i]) }
}

// Returns the names along a shortest chain, including both ends, or none if there's no chain.
pub fn shortest(links: Links, from: Text, to: Text) -> List<Text>? {
  proved require is_two_way(links)

  claim if result is some(chain) { is_chain(links, chain, from, to) }
  claim every other: List<Text> {
    if is_chain(links, other, from, to) { result is some(chain) and chain.size <= other.size }
  }

  // Both directions run the same search, so that they break a tie in the same way. Otherwise a
  // position could go out by one chain, return by another, and end up somewhere else.
  if to < from { return chain_back(links, to, from) }
  prove every other: List<Text> {
    if is_chain(links, other, from, to) { is_chain(links, other.reversed(), to, from) }
  }

  (try chain_back(links, from, to)).reversed()
}

// How the search got to a name: `depth` links from the start, the last of them from `previous`.
data Visit { depth: Size, previous: Text }
type Visits = Map<Text, Visit>

// Searches outward from `start`, and returns the chain from `goal` back to it.
fn chain_back(links: Links, start: Text, goal: Text) -> List<Text>? {
  proved require is_two_way(links)

  claim if result is some(chain) { is_chain(links, chain, goal, start) }
  claim every other: List<Text> {
    if is_chain(links, other, goal, start) { result is some(chain) and chain.size <= other.size }
  }

  // The search would find the same chains, but for two links it goes through all of the start's.
  if start == goal { return [goal] }
  if links.get(start)?.has(goal) else false { return [goal, start] }
  if first_between(links, start, goal) is some(middle) { return [goal, middle, start] }

  visits = search(links, start, goal)
  prove every other: List<Text> {
    if is_chain(links, other, goal, start) { is_within(visits, goal, other.size - 1) }
  } by {
    search_keeps_up(links, visits, other, goal, start, 0)
  }

  if not visits.has(goal) { return none }

  var chain: List<Text> = [goal], at = goal
  while visits[at].depth > 0 {
    invariant visits.has(at) and chain.size + visits[at].depth == visits[goal].depth + 1
    invariant is_chain(links, chain, goal, at)
    decreases visits[at].depth

    at = visits[at].previous
    chain.push(at)
  }

  chain
}

// Of the names that are linked to both ends, returns the one that was linked to `start` first. It
// only goes through the links of the end that has fewer, since the other may be a hub.
pub fn first_between(links: Links, start: Text, goal: Text) -> Text? {
  claim if result is some(middle) {
    is_linked(links, start, middle) and is_linked(links, goal, middle)
  }

  claim every other: Text {
    if is_linked(links, start, other) and is_linked(links, goal, other) { result is not none }
  }

  from_start = try links.get(start)
  from_goal = try links.get(goal)
  if from_start.size <= from_goal.size {
    for name, _ in from_start {
      if from_goal.has(name) { return name }
    }

    return none
  }

  var first = from_start.size
  for name, _ in from_goal {
    if from_start.position(name) is some(at) { first = min(first, at) }
  }

  if first == from_start.size { return none }
  from_start.key_at(first)
}

// Visits the names breadth first, a whole level at a time, until one is linked to `goal` or there
// are no more.
fn search(links: Links, start: Text, goal: Text) -> Visits {
  proved require is_two_way(links)

  claim leads_back(links, result, start) and is_finished(links, result, goal)

  // It only visits names that are nearer than the goal. A hub may have thousands that are as far.
  claim every name, visit in result { name == goal or not is_within(result, goal, visit.depth) }

  var visits = Visits(), level: List<Text> = [start], depth = 0
  visits[start] = Visit { depth, previous: start }
  while not level.is_empty() and not visits.has(goal) {
    invariant depth >= 0 and leads_back(links, visits, start)
    invariant every name in level { visits.has(name) and visits[name].depth == depth }
    invariant every _, visit in visits { visit.depth <= depth }
    invariant every name, visit in visits {
      if visit.depth == depth { level.has(name) }
    }

    invariant every name, visit in visits {
      if visit.depth < depth { is_explored(links, visits, name) }
    }

    invariant if visits.has(goal) { depth == 0 }
    invariant depth + level.size <= visits.size <= links.size + 1
    decreases links.size + 1 - depth

    if level.find_where(name => links.get(name)?.has(goal) else false) is some(at) {
      visits[goal] = Visit { depth: depth + 1, previous: level[at] }
      return visits
    }

    level = visit_next_level(links, edit visits, level, depth)
    depth += 1
    proof visits_are_few(links, visits, start)
  }

  visits
}

// Visits and returns the new names that are linked to those of `level`, which is at `depth`.
fn visit_next_level(links: Links, edit visits: Visits, level: [Text], depth: Size) -> List<Text> {
  claim adds_level(links, old visits, visits, level, result, depth)
  claim visits.size == old visits.size + result.size
  claim every name in level {
    every neighbor: Text {
      if is_linked(links, name, neighbor) { visits.has(neighbor) }
    }
  }

  var next = List<Text>()
  for at, name in level {
    invariant adds_level(links, old visits, visits, level, next, depth)
    invariant every done in level[..at] {
      every neighbor: Text {
        if is_linked(links, done, neighbor) { visits.has(neighbor) }
      }
    }

    neighbors = links.get(name) else continue
    for neighbor, _ in neighbors {
      invariant adds_level(links, old visits, visits, level, next, depth)
      invariant every done in level[..at] {
        every other: Text {
          if is_linked(links, done, other) { visits.has(other) }
        }
      }

      invariant every other, _ in neighbors { _rest.has(other) or visits.has(other) }

      if visits.has(neighbor) { continue }
      visits[neighbor] = Visit { depth: depth + 1, previous: name }
      next.push(neighbor)
    }
  }

  next
}
