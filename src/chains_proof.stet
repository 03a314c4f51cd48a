// The terms and the lemma that show why the search finds a shortest chain.

part of chains

// Each visit but the first came along a link, from a name that's one link nearer the start.
spec fn leads_back(links: Links, visits: Visits, start: Text) -> Bool {
  visits.has(start) and visits[start].depth == 0 and every name, visit in visits {
    name == start
      or (is_linked(links, visit.previous, name)
        and visits.has(visit.previous)
        and visits[visit.previous].depth + 1 == visit.depth)
  }
}

spec fn is_within(visits: Visits, name: Text, depth: Int) -> Bool {
  visits.has(name) and visits[name].depth <= depth
}

// All of a visited name's links have been followed.
spec fn is_explored(links: Links, visits: Visits, name: Text) -> Bool {
  visits.has(name) and every neighbor: Text {
    if is_linked(links, name, neighbor) { is_within(visits, neighbor, visits[name].depth + 1) }
  }
}

// Nothing that could lead to the goal in fewer links is left to explore.
spec fn is_finished(links: Links, visits: Visits, goal: Text) -> Bool {
  every name, visit in visits {
    is_within(visits, goal, visit.depth + 1) or is_explored(links, visits, name)
  }
}

// `after` is `before`, plus a visit to each name of `next` from one of `level`.
spec fn adds_level(
  links: Links,
  before: Visits,
  after: Visits,
  level: [Text],
  next: [Text],
  depth: Int,
) -> Bool {
  (every name, visit in before { after.get(name) == visit })
    and (every name in next { after.has(name) and not before.has(name) })
    and every name, visit in after {
      before.has(name)
        or (next.has(name)
          and visit.depth == depth + 1
          and level.has(visit.previous)
          and is_linked(links, visit.previous, name))
    }
}

// A search reaches each name on a chain as soon as the chain does, unless it has found the goal.
proof fn search_keeps_up(
  links: Links,
  visits: Visits,
  chain: [Text],
  goal: Text,
  start: Text,
  at: Int,
) {
  require is_two_way(links), is_within(visits, start, 0), is_finished(links, visits, goal)

  claim if is_chain(links, chain, goal, start) and 0 <= at < chain.size {
    is_within(visits, chain[at], chain.size - 1 - at)
      or is_within(visits, goal, chain.size - 1 - at)
  }

  decreases max(chain.size - at, 0)

  if 0 <= at < chain.size - 1 { search_keeps_up(links, visits, chain, goal, start, at + 1) }
}

// Every visit but the first is to a name that has links, so a search runs out of them.
proof fn visits_are_few(links: Links, visits: Visits, start: Text) {
  require is_two_way(links), leads_back(links, visits, start)

  claim visits.size <= links.size + 1

  // The link that a visit came along also leads back, so its name is a key of `links`.
  prove every name, visit in visits { name == start or is_linked(links, name, visit.previous) }

  pigeonhole(visits.keys(), name => name, links.keys() + [start])
}
