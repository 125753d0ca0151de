// Why the search from the monuments finds traverses.
part of traverse

type Origins = Map<Text, Text>

// The walk goes from a monument, through lost corners that all have it as their origin, to `end`.
spec fn is_route(
  walk: Walk,
  end: Text,
  reached: Origins,
  lines: [Line],
  monuments: Monuments,
) -> Bool {
  is_path(walk, lines)
    and walk.corners[walk.corners.size - 1] == end
    and every at, corner in walk.corners {
      reached.get(corner) == walk.corners[0] and monuments.positions.has(corner) == (at == 0)
    }
}

spec fn has_route(end: Text, reached: Origins, lines: [Line], monuments: Monuments) -> Bool {
  any walk: Walk { is_route(walk, end, reached, lines, monuments) }
}

spec fn all_have_routes(reached: Origins, lines: [Line], monuments: Monuments) -> Bool {
  every corner: Text {
    if reached.has(corner) { has_route(corner, reached, lines, monuments) }
  }
}

proof fn monuments_have_routes(reached: Origins, lines: [Line], monuments: Monuments) {
  require every corner, origin in reached { corner == origin and monuments.positions.has(corner) }
  claim all_have_routes(reached, lines, monuments)

  prove every corner: Text {
    if reached.has(corner) { has_route(corner, reached, lines, monuments) }
  } by {
    prove is_route(Walk { corners: [corner] }, corner, reached, lines, monuments)
  }
}

proof fn routes_go_on(
  before: Origins,
  after: Origins,
  corner: Text,
  next: Text,
  lines: [Line],
  monuments: Monuments,
) {
  require all_have_routes(before, lines, monuments), are_neighbors(corner, next, lines)
  require before.has(corner), not before.has(next), not monuments.positions.has(next)
  require every name: Text {
    after.get(name) == before.get(if name == next { corner } else { name })
  }

  claim all_have_routes(after, lines, monuments)

  prove every walk: Walk {
    if is_route(walk, corner, before, lines, monuments) { has_route(next, after, lines, monuments) }
  } by {
    prove is_route(Walk { corners: walk.corners + [next] }, next, after, lines, monuments)
  }

  prove every end: Text {
    if has_route(end, before, lines, monuments) { has_route(end, after, lines, monuments) }
  } by {
    prove every walk: Walk {
      if is_route(walk, end, before, lines, monuments) {
        is_route(walk, end, after, lines, monuments)
      }
    }
  }
}

// Routes from different monuments have no corner in common, so a line between them makes a
// traverse.
proof fn routes_meet(a: Text, b: Text, reached: Origins, lines: [Line], monuments: Monuments) {
  require all_have_routes(reached, lines, monuments), are_neighbors(a, b, lines)
  require reached.has(a), reached.has(b), reached[a] != reached[b]
  claim has_traverse(reached[a], reached[b], lines, monuments)

  prove every out: Walk {
    if is_route(out, a, reached, lines, monuments) {
      has_traverse(reached[a], reached[b], lines, monuments)
    }
  } by {
    prove every back: Walk {
      if is_route(back, b, reached, lines, monuments) {
        has_traverse(reached[a], reached[b], lines, monuments)
      }
    } by {
      whole = Walk { corners: out.corners + back.corners.reversed() }
      prove is_traverse(whole, reached[a], reached[b], lines, monuments)
    }
  }
}
