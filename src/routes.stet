// The search for a route with the fewest links, among names that are linked in pairs.

import ./shifts { Transform }

// For each name, the names that it's linked to, with the transform that leads to each.
pub type Links = Map<Text, Map<Text, Transform>>

pub spec fn is_linked(links: Links, a: Text, b: Text) -> Bool { links.has(a) and links[a].has(b) }

pub spec fn is_two_way(links: Links) -> Bool {
  every a: Text, b: Text {
    if is_linked(links, a, b) { is_linked(links, b, a) }
  }
}

pub spec fn is_route(links: Links, route: [Text], from: Text, to: Text) -> Bool {
  route.size > 0
    and route[0] == from
    and route[route.size - 1] == to
    and every i in 1..route.size { is_linked(links, route[i - 1], route[i]) }
}

// Returns the names along a shortest route, including both ends, or none if there's no route.
pub fn shortest(links: Links, from: Text, to: Text) -> List<Text>? {
  proved require is_two_way(links)

  claim if result is some(route) { is_route(links, route, from, to) }
  claim every other: List<Text> {
    if is_route(links, other, from, to) { result is some(route) and route.size <= other.size }
  }

  // Both directions run the same search, so that they break a tie in the same way. Otherwise a
  // position could go out by one route, return by another, and end up somewhere else.
  if from <= to { return (try route_back(links, from, to)).reversed() }
  route_back(links, to, from)
}

// How the search got to a name: `depth` links from the start, the last of them from `previous`.
data Visit { depth: Size, previous: Text }
type Visits = Map<Text, Visit>

// Searches outward from `start`, and returns the route from `goal` back to it.
fn route_back(links: Links, start: Text, goal: Text) -> List<Text>? {
  visits = search(links, start, goal)
  if not visits.has(goal) { return none }

  var route: List<Text> = [goal], at = goal
  while visits[at].depth > 0 {
    at = visits[at].previous
    route.push(at)
  }

  route
}

// Visits the names breadth first, a whole level at a time, until it has found `goal` or them all.
fn search(links: Links, start: Text, goal: Text) -> Visits {
  var visits = Visits(), level: List<Text> = [start], depth = 0
  visits[start] = Visit { depth, previous: start }
  while not level.is_empty() and not visits.has(goal) {
    depth += 1
    var next = List<Text>()
    for name in level {
      neighbors = links.get(name) else continue
      for neighbor, _ in neighbors {
        if visits.has(neighbor) { continue }
        visits[neighbor] = Visit { depth, previous: name }
        next.push(neighbor)
      }
    }

    level = next
  }

  visits
}
