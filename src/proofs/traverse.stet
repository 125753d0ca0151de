// Why the search from the monuments finds traverses.
part of traverse

type Origins = Map<Text, Text>

// The walk goes from a monument, through lost corners that all have it as their origin, to `end`.
spec fn is_route(
  walk: Walk,
  end: Text,
  reached: Origins,
  lines: [Line],
  monuments: Monuments,
) -> Bool {
  is_path(walk, lines)
    and walk.corners[walk.corners.size - 1] == end
    and every at, corner in walk.corners {
      reached.get(corner) == walk.corners[0] and monuments.positions.has(corner) == (at == 0)
    }
}

spec fn has_route(end: Text, reached: Origins, lines: [Line], monuments: Monuments) -> Bool {
  any walk: Walk { is_route(walk, end, reached, lines, monuments) }
}

spec fn all_have_routes(reached: Origins, lines: [Line], monuments: Monuments) -> Bool {
  every corner: Text {
    if reached.has(corner) { has_route(corner, reached, lines, monuments) }
  }
}

proof fn monuments_have_routes(reached: Origins, lines: [Line], monuments: Monuments) {
  require every corner, origin in reached { corner == origin and monuments.positions.has(corner) }
  claim all_have_routes(reached, lines, monuments)

  prove every corner: Text {
    if reached.has(corner) { has_route(corner, reached, lines, monuments) }
  } by {
    prove is_route(Walk { corners: [corner] }, corner, reached, lines, monuments)
  }
}

proof fn routes_go_on(
  before: Origins,
  after: Origins,
  corner: Text,
  next: Text,
  lines: [Line],
  monuments: Monuments,
) {
  require all_have_routes(before, lines, monuments), are_neighbors(corner, next, lines)
  require before.has(corner), not before.has(next), not monuments.positions.has(next)
  require every name: Text {
    after.get(name) == before.get(if name == next { corner } else { name })
  }

  claim all_have_routes(after, lines, monuments)

  prove every walk: Walk {
    if is_route(walk, corner, before, lines, monuments) { has_route(next, after, lines, monuments) }
  } by {
    prove is_route(Walk { corners: walk.corners + [next] }, next, after, lines, monuments)
  }
}

// Routes from different monuments have no corner in common, so a line between them makes a
// traverse.
proof fn routes_meet(a: Text, b: Text, reached: Origins, lines: [Line], monuments: Monuments) {
  require all_have_routes(reached, lines, monuments), are_neighbors(a, b, lines)
  require reached.has(a), reached.has(b), not monuments.is_one_place(reached[a], reached[b])
  claim has_traverse(reached[a], reached[b], lines, monuments)

  prove every out: Walk {
    if is_route(out, a, reached, lines, monuments) {
      has_traverse(reached[a], reached[b], lines, monuments)
    }
  } by {
    prove every back: Walk {
      if is_route(back, b, reached, lines, monuments) {
        has_traverse(reached[a], reached[b], lines, monuments)
      }
    } by {
      whole = Walk { corners: out.corners + back.corners.reversed() }
      prove is_traverse(whole, reached[a], reached[b], lines, monuments)
    }
  }
}

type Neighbors = Map<Text, List<Text>>

spec fn is_listed(line: Line, neighbors: Neighbors) -> Bool {
  neighbors.has(line.from)
    and neighbors.has(line.to)
    and neighbors[line.from].has(line.to)
    and neighbors[line.to].has(line.from)
}

// The queue has the corners that are reached, which include the monuments, and the neighbors of the
// first `done` of them.
spec fn is_searching(
  queue: [Text],
  done: Int,
  reached: Origins,
  neighbors: Neighbors,
  monuments: Monuments,
) -> Bool {
  0 <= done <= queue.size
    and (every name: Text { queue.has(name) == reached.has(name) })
    and (every name, _ in neighbors {
      if monuments.positions.has(name) { reached.has(name) }
    })
    and every at in 0..done {
      neighbors.has(queue[at]) and every name in neighbors[queue[at]] { reached.has(name) }
    }
}

spec fn reaches_all(reached: Origins, lines: [Line], monuments: Monuments) -> Bool {
  every line in lines {
    reached.has(line.from) == reached.has(line.to)
      and if monuments.positions.has(line.from) or monuments.positions.has(line.to) {
        reached.has(line.from)
      }
  }
}

// If the line's ends have different origins, they're that pair of monuments.
spec fn only_crosses(
  line: Line,
  pair: (Text, Text)?,
  reached: Origins,
  monuments: Monuments,
) -> Bool {
  if reached.get(line.from) is some(a) and reached.get(line.to) is some(b) {
    is_same_or_pair(a, b, pair, monuments)
  } else {
    true
  }
}

proof fn one_border_gives_one_pair(
  pair: (Text, Text)?,
  reached: Origins,
  lines: [Line],
  monuments: Monuments,
) {
  require all_have_routes(reached, lines, monuments), reaches_all(reached, lines, monuments)
  require every line in lines { only_crosses(line, pair, reached, monuments) }
  claim not has_two_pairs(lines, monuments)

  prove every ends: (Text, Text) {
    if has_traverse(ends.0, ends.1, lines, monuments) {
      is_same_or_pair(ends.0, ends.1, pair, monuments)
    }
  } by {
    prove every walk: Walk {
      if is_traverse(walk, ends.0, ends.1, lines, monuments) {
        is_same_or_pair(ends.0, ends.1, pair, monuments)
      }
    } by {
      last = walk.corners.size - 1
      origins_along(walk, last, pair, reached, lines, monuments)
    }
  }
}

// Along a path, the origin can only change between the monuments of the pair.
proof fn origins_along(
  walk: Walk,
  at: Int,
  pair: (Text, Text)?,
  reached: Origins,
  lines: [Line],
  monuments: Monuments,
) {
  require is_path(walk, lines), 0 <= at < walk.corners.size, reached.has(walk.corners[0])
  require reaches_all(reached, lines, monuments)
  require every line in lines { only_crosses(line, pair, reached, monuments) }
  claim reached.has(walk.corners[at])
    and is_same_or_pair(reached[walk.corners[0]], reached[walk.corners[at]], pair, monuments)

  if at > 0 { origins_along(walk, at - 1, pair, reached, lines, monuments) }
}

spec fn is_same_or_pair(a: Text, b: Text, pair: (Text, Text)?, monuments: Monuments) -> Bool {
  a == b
    or monuments.is_one_place(a, b)
    or (pair is some((x, y))
      and ((monuments.is_one_place(x, a) and monuments.is_one_place(y, b))
        or (monuments.is_one_place(x, b) and monuments.is_one_place(y, a))))
}
