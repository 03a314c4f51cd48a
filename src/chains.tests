import ./shifts { Shift }

type Name = Int where 0 <= it < 7

test "a shortcut finds each chain of one link or two, and breaks ties as the search does" (
  pairs: List<(Name, Name)>,
) {
  var links = Links()
  for (a, b) in pairs {
    if a == b { continue }
    links.get_or_insert("{a}", Map())["{b}"] = Transform(Shift {})
    links.get_or_insert("{b}", Map())["{a}"] = Transform(Shift {})
  }

  for start in links.keys() {
    for goal in links.keys() {
      if start == goal { continue }
      searched = searched_chain_back(links, start, goal)
      is_short = searched is some(chain) and chain.size <= 3
      expect short_chain_back(links, start, goal) == if is_short { searched } else { none }
    }
  }
}
