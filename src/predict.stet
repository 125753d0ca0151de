// Runs a fit's corrected lines out from the monuments, to where the lost corners should be.
import graph
import ./correction { Correction, Vector }
import ./lost
import ./monuments { Monuments }
import ./solution { Location, Outcome, Route }
import ./survey { Line }

// A corner that a route has reached.
data Reached { position: Vector, route: Route }

fn Reached.location(self) -> Location { Location { position: @position, route: @route } }

// Returns each line's outcome, and the lost corners. Error builds up along a route, so each corner
// is located by its shortest one.
pub fn predict(
  lines: [Line],
  correction: Correction,
  monuments: Monuments,
) -> (List<Outcome>, Map<Text, Location?>) {
  claim result.0.size == lines.size
  claim every name: Text { result.1.has(name) == lost.is_lost(name, lines, monuments) }

  // A monument is one node, so that its names can't settle a tie between routes.
  names = Set.of(lines.flat_map(line => [
    monuments.first_name(line.from),
    monuments.first_name(line.to),
  ])).keys()
  nodes = Map.of_pairs(List.filled_by(names.size, node => (names[node], node)))
  edges = lines.map(
    line => (nodes[monuments.first_name(line.from)], nodes[monuments.first_name(line.to)])
  )
  network = graph.Network.undirected(names.size, edges) else panic("too many lines for a graph")
  starts = names.filter(name => monuments.has(name)).map(name => nodes[name])

  // allow(slow-guard): it looks at each start once, which costs less than the search does.
  routes = network.shortest_paths(starts, lines.map(line => u32(line.links)))

  var locations = List<Reached?>.filled(names.size, none)
  for node in starts {
    name = names[node]
    locations[node] = Reached {
      position: monuments.positions[name],
      route: Route { monument: name, links: 0 },
    }
  }

  // Every line has some length, so going nearest first reaches a corner after the one before it.
  var outcomes = List.filled(lines.size, Outcome.unconnected)
  for node in nodes.values().sorted_by(node => routes.cost(node) else 0) {
    (previous, edge) = routes.last_step(node) else continue
    start = locations[previous] else panic("a nearer corner is located first")
    line = lines[edge]
    offset = correction.apply(line)
    (near_end, position) = if line.to == names[node] {
      (line.from[..], start.position + offset)
    } else {
      (line.to[..], start.position - offset)
    }

    locations[node] = Reached {
      position,
      route: Route {
        monument: if monuments.has(near_end) { near_end } else { start.route.monument },
        links: start.route.links + line.links,
      },
    }

    outcomes[edge] = :locates(names[node])
  }

  for edge, (from, to) in edges {
    if outcomes[edge] is :locates(_) { continue }
    (some(start), some(end)) = (locations[from], locations[to]) else continue
    line = lines[edge]
    misclosure = end.position - start.position - correction.apply(line)
    run = start.route.links + line.links + end.route.links
    outcomes[edge] = :checks(correction.judge(misclosure, run))
  }

  (outcomes, lost.corners(lines, monuments, name => locations[nodes[name]]?.location()))
}
