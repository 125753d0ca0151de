// Finds how a survey's lines connect its monuments. A traverse runs from one monument to a
// different one, only through lost corners, and through none twice.
import graph
import ./monuments { Monuments }
import ./survey { Line }

// What there is to check a line against.
pub type Role =
  | on_traverse
  | in_loop      // It's on no traverse, but is part of a closed loop.
  | unchecked    // It's the only way to one of its ends.
  | unconnected  // The survey has no route to it from a monument.

// Returns each line's role, in their order.
pub fn roles(lines: [Line], monuments: Monuments) -> List<Role> {
  // The graph has a node for the middle of each line, then a source that leads to every monument,
  // and then a node for each corner.
  source = lines.size
  var nodes = Map<Text, Int>(), edges = List<(Int, Int)>()
  for middle, line in lines {
    for corner in line.ends() {
      end = nodes.get_or_insert(corner, source + 1 + nodes.size)
      edges += [(end, middle), (middle, end)]
      if monuments.has(corner) { edges.push((source, end)) }
    }
  }

  routes =
    graph.Graph.from_edges(source + 1 + nodes.size, edges) else panic("too many lines for a graph")

  // One node dominates another if every route to the other passes through it. If only the source
  // dominates a line, two routes to it have no corner in common, and together they're a traverse.
  dominators = routes.dominators(source)
  List.filled_by(lines.size, middle => {
    nearest = dominators.immediate_dominator(middle) else return Role.unconnected
    if nearest == source { return Role.on_traverse }
    is_only_way = lines[middle].ends().any(end => dominators.dominates(middle, nodes[end]))
    if is_only_way { Role.unchecked } else { Role.in_loop }
  })
}

// Whether the lines are enough for a fit, which takes traverses that join two different pairs of
// monuments.
pub fn joins_two_pairs(lines: [Line], monuments: Monuments) -> Bool {
  // A line whose ends were reached from different monuments completes a traverse between those.
  // That doesn't find every pair, but it finds one for each monument that has a traverse.
  reached = origins(lines, monuments)
  var first: (Text, Text)? = none
  for line in lines {
    (some(a), some(b)) = (reached.get(line.from), reached.get(line.to)) else continue
    if a == b { continue }
    if first is none { first = (a, b) }
    if first != (a, b) and first != (b, a) { return true }
  }

  false
}

// Returns each corner that has a route from a monument, with the monument that reaches it in the
// fewest lines. A monument that the lines name is its own origin.
pub fn origins(lines: [Line], monuments: Monuments) -> Map<Text, Text> {
  var neighbors = Map<Text, List<Text>>()
  for line in lines {
    neighbors.get_or_insert(line.from, []).push(line.to)
    neighbors.get_or_insert(line.to, []).push(line.from)
  }

  var queue = neighbors.keys().filter(corner => monuments.has(corner))
  var reached = Map<Text, Text>.of(queue, monument => (monument, monument))
  var done = 0
  while done < queue.size {
    corner = queue[done]
    done += 1
    for next in neighbors[corner] {
      if reached.has(next) { continue }
      reached[next] = reached[corner]
      queue.push(next)
    }
  }

  reached
}
