// Finds how a survey's lines connect its monuments. A traverse runs from one monument to a
// different one, only through lost corners, and through none twice. A monument is one corner,
// whichever of its names a line uses.
part proofs/traverse

import graph
import ./monuments { Monuments }
import ./survey { Line }

// What there is to check a line against.
pub type Role =
  | on_traverse
  | in_loop      // It's on no traverse, but is part of a closed loop.
  | unchecked    // It's the only way to one of its ends.
  | unconnected  // The survey has no route to it from a monument.

// Returns each line's role, in their order.
pub fn roles(lines: [Line], monuments: Monuments) -> List<Role> {
  claim result.size == lines.size

  // The graph has a node for the middle of each line, then a source that leads to every monument,
  // and then a node for each corner.
  source = lines.size
  var nodes = Map<Text, Int>(), edges = List<(Int, Int)>()
  for middle, line in lines {
    for corner in line.ends() {
      end = nodes.get_or_insert(monuments.first_name(corner), source + 1 + nodes.size)
      edges += [(end, middle), (middle, end)]
      if monuments.has(corner) { edges.push((source, end)) }
    }
  }

  routes =
    graph.Graph.from_edges(source + 1 + nodes.size, edges) else panic("too many lines for a graph")

  // One node dominates another if every route to the other passes through it. If only the source
  // dominates a line, two routes to it have no corner in common, and together they're a traverse.
  dominators = routes.dominators(source)
  List.filled_by(lines.size, middle => {
    nearest = dominators.immediate_dominator(middle) else return Role.unconnected
    if nearest == source { return Role.on_traverse }
    is_only_way = lines[middle].ends()
      .any(end => dominators.dominates(middle, nodes[monuments.first_name(end)]))
    if is_only_way { Role.unchecked } else { Role.in_loop }
  })
}

// Corners in the order that they're walked.
pub spec data Walk { corners: List<Text> }

spec fn are_neighbors(a: Text, b: Text, lines: [Line]) -> Bool {
  any line in lines {
    (line.from == a and line.to == b) or (line.from == b and line.to == a)
  }
}

// The walk follows the lines, and comes to no corner twice.
spec fn is_path(walk: Walk, lines: [Line]) -> Bool {
  walk.corners.size > 0
    and (every i in 0..walk.corners.size {
      every j in 0..i { walk.corners[i] != walk.corners[j] }
    })
    and every at in 1..walk.corners.size {
      are_neighbors(walk.corners[at - 1], walk.corners[at], lines)
    }
}

spec fn is_traverse(walk: Walk, from: Text, to: Text, lines: [Line], monuments: Monuments) -> Bool {
  is_path(walk, lines)
    and not monuments.is_one_place(from, to)
    and walk.corners[0] == from
    and walk.corners[walk.corners.size - 1] == to
    and every at, corner in walk.corners {
      monuments.positions.has(corner) == (at == 0 or at == walk.corners.size - 1)
    }
}

spec fn has_traverse(from: Text, to: Text, lines: [Line], monuments: Monuments) -> Bool {
  any walk: Walk { is_traverse(walk, from, to, lines, monuments) }
}

pub spec fn has_two_pairs(lines: [Line], monuments: Monuments) -> Bool {
  any a: (Text, Text) {
    any b: (Text, Text) {
      has_traverse(a.0, a.1, lines, monuments)
        and has_traverse(b.0, b.1, lines, monuments)
        and not (monuments.is_one_place(a.0, b.0) and monuments.is_one_place(a.1, b.1))
        and not (monuments.is_one_place(a.0, b.1) and monuments.is_one_place(a.1, b.0))
    }
  }
}

// Whether the lines are enough for a fit, which takes traverses that join two different pairs of
// monuments.
pub fn joins_two_pairs(lines: [Line], monuments: Monuments) -> Bool {
  claim result == has_two_pairs(lines, monuments)

  // A line whose ends were reached from different monuments completes a traverse between those.
  // That doesn't find every pair, but it finds one for each monument that has a traverse.
  reached = origins(lines, monuments)
  var first: (Text, Text)? = none
  for at, line in lines {
    invariant if first is some(pair) { has_traverse(pair.0, pair.1, lines, monuments) }
    invariant every done in lines[..at] { only_crosses(done, first, reached, monuments) }

    (some(a), some(b)) = (reached.get(line.from), reached.get(line.to)) else continue
    if monuments.is_same_corner(a, b) { continue }
    proof routes_meet(line.from, line.to, reached, lines, monuments)
    if first is none { first = (a, b) }
    if first is some(pair) and not monuments.is_same_pair(pair.0, pair.1, a, b) { return true }
  }

  proof one_border_gives_one_pair(first, reached, lines, monuments)
  false
}

// Returns each corner that has a route from a monument, with the monument that reaches it in the
// fewest lines. Each of a monument's names that the lines use is its own origin.
pub fn origins(lines: [Line], monuments: Monuments) -> Map<Text, Text> {
  claim all_have_routes(result, lines, monuments)
  claim reaches_all(result, lines, monuments)

  var neighbors = Map<Text, List<Text>>()
  for at, line in lines {
    invariant every done in lines[..at] { is_listed(done, neighbors) }
    invariant every a, around in neighbors {
      every b in around { are_neighbors(a, b, lines) and neighbors.has(b) }
    }

    neighbors.get_or_insert(line.from, []).push(line.to)
    neighbors.get_or_insert(line.to, []).push(line.from)
  }

  var queue = neighbors.keys().filter(corner => monuments.has(corner))
  var reached = Map<Text, Text>.of(queue, monument => (monument, monument))
  var done = 0
  proof monuments_have_routes(reached, lines, monuments)
  while done < queue.size {
    invariant is_searching(queue, done, reached, neighbors, monuments)
    invariant all_have_routes(reached, lines, monuments)

    corner = queue[done]
    for at, next in neighbors[corner] {
      invariant is_searching(queue, done, reached, neighbors, monuments)
      invariant all_have_routes(reached, lines, monuments)
      invariant done < queue.size and queue[done] == corner
      invariant every name in neighbors[corner][..at] { reached.has(name) }

      if reached.has(next) { continue }
      spec before = reached
      reached[next] = reached[corner]
      proof routes_go_on(before, reached, corner, next, lines, monuments)
      queue.push(next)
    }

    done += 1
  }

  reached
}
