// The shortcuts that keep short chains quick in a large registry.
//
// The search goes through every link of each name that it passes, and a hub may have thousands. A
// shortcut only looks up single links, or goes through those of whichever end has fewer.

part of chains

// Returns what `searched_chain_back` would if that has one link or two, and otherwise none.
//
// One link can't tie. For two, the search tries the start's neighbors in order and takes the first
// that's linked to the goal, which is the one that `first_between` finds.
fn short_chain_back(links: Links, start: Text, goal: Text) -> List<Text>? {
  if has_link(links, start, goal) { return [goal, start] }
  middle = try first_between(links, start, goal)
  [goal, middle, start]
}

// Returns the first of the start's neighbors that's also one of the goal's.
fn first_between(links: Links, start: Text, goal: Text) -> Text? {
  claim if result is some(middle) {
    is_linked(links, start, middle) and is_linked(links, goal, middle)
  }

  claim every other: Text {
    if is_linked(links, start, other) and is_linked(links, goal, other) { result is not none }
  }

  from_start = try links.get(start)
  from_goal = try links.get(goal)
  start_has_fewer = from_start.size <= from_goal.size
  fewer = if start_has_fewer { from_start } else { from_goal }
  more = if start_has_fewer { from_goal } else { from_start }

  var first = more.size
  for name, _ in fewer {
    position = more.position(name) else continue

    // The start's neighbors come in the order that decides, so the first match wins. The goal's
    // don't, so each match is ranked by its position among the start's.
    if start_has_fewer { return name }
    first = min(first, position)
  }

  if first == more.size { return none }
  more.key_at(first)
}

// Whether `via` may be between the ends of a chain of `count` links. This saves searching for a
// name that's too far away to be on a short chain. On a longer one, any name may be.
pub fn may_pass_through(links: Links, from: Text, via: Text, to: Text, count: Int) -> Bool {
  proved require is_two_way(links)

  claim every chain: List<Text> {
    if is_chain(links, chain, from, to) and chain.size == count + 1 and chain.has(via) {
      result or via == from or via == to
    }
  }

  match count {
    0 | 1 => false
    2 => has_link(links, from, via) and has_link(links, via, to)
    3 => (has_link(links, from, via) and first_between(links, via, to) is not none)
      or (has_link(links, via, to) and first_between(links, from, via) is not none)
    else => true
  }
}
