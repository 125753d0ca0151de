// Runs a fit's corrected lines out from the monuments, to where the lost corners should be.
import graph
import ./correction { Correction, Miss, Vector }
import ./lost
import ./monuments { Monuments }
import ./solution { Location, Outcome, Route }
import ./survey { Line }

// Returns each line's outcome, and the lost corners. Error builds up along a route, so each corner
// is located by its shortest one.
pub fn predict(
  lines: [Line],
  correction: Correction,
  monuments: Monuments,
) -> (List<Outcome>, Map<Text, Location?>) {
  claim result.0.size == lines.size
  claim every name: Text { result.1.has(name) == lost.is_lost(name, lines, monuments) }

  plat = Plat.of(lines, monuments)
  stations = run_out(plat, lines, correction, monuments)
  outcomes = List.filled_by(lines.size, edge => {
    (from, to) = plat.edges[edge]
    (some(start), some(end)) = (stations[from], stations[to]) else return Outcome.unconnected
    if end.last_edge == edge { return Outcome.locates(lines[edge].to) }
    if start.last_edge == edge { return Outcome.locates(lines[edge].from) }
    Outcome.checks(misclosure(lines[edge], start, end, correction))
  })

  (outcomes, lost.corners(lines, monuments, name => stations[plat.nodes[name]]?.location()))
}

// The lines as a graph. It has a node for each corner, and an edge for each line, in their order.
// A monument is one node, under its first name, so that its names can't settle a tie between
// routes.
data Plat { nodes: Map<Text, Int>, edges: List<(Int, Int)> }

fn Plat.of(lines: [Line], monuments: Monuments) -> Plat {
  var nodes = Map<Text, Int>(), edges = List<(Int, Int)>()
  for line in lines {
    from = nodes.get_or_insert(monuments.first_name(line.from), nodes.size)
    to = nodes.get_or_insert(monuments.first_name(line.to), nodes.size)
    edges.push((from, to))
  }

  Plat { nodes, edges }
}

fn Plat.shortest_routes(self, starts: [Int], lines: [Line]) -> graph.ShortestPaths {
  searched = graph.Network.undirected(@nodes.size, @edges) else panic("too many lines for a graph")

  // allow(slow-guard): it looks at each start once, which costs less than the search does.
  searched.shortest_paths(starts, lines.map(line => u32(line.links)))
}

// A corner that has a position. `last_edge` is the line that ends its route, and a monument has
// none.
data Station { position: Vector, route: Route, last_edge: Int? }

fn Station.location(self) -> Location { Location { position: @position, route: @route } }

// Returns each node's station, or none if it has no route from a monument.
fn run_out(
  plat: Plat,
  lines: [Line],
  correction: Correction,
  monuments: Monuments,
) -> List<Station?> {
  var stations = List<Station?>.filled(plat.nodes.size, none), starts = List<Int>()
  for name, node in plat.nodes {
    position = monuments.positions.get(name) else continue
    stations[node] = Station {
      position,
      route: Route { monument: name, links: 0 },
      last_edge: none,
    }

    starts.push(node)
  }

  // Every line has some length, so going nearest first reaches a corner after the one before it.
  routes = plat.shortest_routes(starts, lines)
  for node in plat.nodes.values().sorted_by(node => routes.cost(node) else 0) {
    (previous, edge) = routes.last_step(node) else continue
    start = stations[previous] else panic("a nearer corner is located first")
    line = lines[edge]
    offset = correction.apply(line)
    (near_end, position) = if plat.edges[edge].1 == node {
      (line.from[..], start.position + offset)
    } else {
      (line.to[..], start.position - offset)
    }

    monument = if monuments.has(near_end) { near_end } else { start.route.monument }
    route = Route { monument, links: start.route.links + line.links }
    stations[node] = Station { position, route, last_edge: edge }
  }

  stations
}

// Judges a line whose ends were both located without it. Its error built up over both their routes.
fn misclosure(line: Line, start: Station, end: Station, correction: Correction) -> Miss {
  offset = end.position - start.position - correction.apply(line)
  correction.judge(offset, start.route.links + line.links + end.route.links)
}
