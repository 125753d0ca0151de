// Runs a fit's corrected lines out from the monuments, to where the lost corners should be.
import graph
import ./correction { Miss, Vector }
import ./fit { Fit }
import ./monuments { Monuments }

// `monument` is where the route to the corner starts, as its first line names it, and `links` is
// that route's record length.
pub data Location { position: Vector, monument: Text, links: Int }

// What became of a line that isn't in the fit.
pub type Outcome =
  | locates(corner: Text)
  | checks(misclosure: Miss)  // Other lines located both ends. This is that offset less its own.
  | unconnected               // The survey has no route to it from a monument.

pub data Prediction {
  // Every lost corner, in the order that the lines name them. It's none if no route reaches it.
  lost_corners: Map<Text, Location?>,
  // One for each of the fit's other lines, in their order.
  outcomes: List<Outcome>,
}

// Error builds up along a route, so each corner is located by its shortest one.
pub fn predict(fit: Fit, monuments: Monuments) -> Prediction {
  claim result.outcomes.size == fit.other_lines.size
  claim every name: Text {
    result.lost_corners.has(name)
      == (not monuments.positions.has(name)
        and any line in fit.other_lines { line.from == name or line.to == name })
  }

  // A monument is one node, so that its names can't settle a tie between routes.
  lines = fit.other_lines
  names = Set.of(lines.flat_map(line => [
    monuments.first_name(line.from),
    monuments.first_name(line.to),
  ])).keys()
  prove every name: Text {
    monuments.has(name)
      or names.has(name) == any line in lines { line.from == name or line.to == name }
  }

  nodes = Map.of_pairs(List.filled_by(names.size, node => (names[node], node)))
  edges = lines.map(
    line => (nodes[monuments.first_name(line.from)], nodes[monuments.first_name(line.to)])
  )
  network = graph.Network.undirected(names.size, edges) else panic("too many lines for a graph")
  starts = names.filter(name => monuments.has(name)).map(name => nodes[name])

  // allow(slow-guard): it looks at each start once, which costs less than the search does.
  routes = network.shortest_paths(starts, lines.map(line => u32(line.links)))

  var locations = List<Location?>.filled(names.size, none)
  for node in starts {
    name = names[node]
    locations[node] = Location { position: monuments.positions[name], monument: name, links: 0 }
  }

  // Every line has some length, so going nearest first reaches a corner after the one before it.
  var outcomes = List.filled(lines.size, Outcome.unconnected)
  for node in nodes.values().sorted_by(node => routes.cost(node) else 0) {
    (previous, edge) = routes.last_step(node) else continue
    start = locations[previous] else panic("a nearer corner is located first")
    line = lines[edge]
    offset = fit.correction.apply(line)
    (near_end, position) = if line.to == names[node] {
      (line.from[..], start.position + offset)
    } else {
      (line.to[..], start.position - offset)
    }

    locations[node] = Location {
      position,
      monument: if monuments.has(near_end) { near_end } else { start.monument },
      links: start.links + line.links,
    }

    outcomes[edge] = :locates(names[node])
  }

  for edge, (from, to) in edges {
    if outcomes[edge] is :locates(_) { continue }
    (some(start), some(end)) = (locations[from], locations[to]) else continue
    line = lines[edge]
    misclosure = end.position - start.position - fit.correction.apply(line)
    outcomes[edge] = :checks(fit.correction.judge(misclosure, start.links + line.links + end.links))
  }

  var lost_corners = Map<Text, Location?>()
  for node, name in names {
    invariant every corner: Text {
      lost_corners.has(corner) == (names[..node].has(corner) and not monuments.has(corner))
    }

    if not monuments.has(name) { lost_corners[name] = locations[node] }
  }

  Prediction { lost_corners, outcomes }
}
