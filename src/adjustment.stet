// The method of --adjust. It finds a survey's declination, chain length and lost corners together.
import vectors { Vec2 }
import ./bearing
import ./correction { Correction, FitLine, Vector }
import ./lost
import ./monuments { Monuments }
import ./network { Leg }
import ./solution { Location, Outcome, Refusal, Solution }
import ./survey { Line, Survey }
import ./traverse { Role }

// The fit has the lines that are on traverses, with the offsets between their adjusted ends.
pub fn solve(survey: Survey, monuments: Monuments) -> Solution {
  claim (fails :too_few_lines) == not traverse.has_two_pairs(survey.lines, monuments)
  claim if succeeds { result.tag == survey.tag }

  // Each of the survey's lines is in one list or the other.
  claim if succeeds {
    result.fit_lines.size + result.other_lines.size == survey.lines.size
  }

  claim if succeeds {
    every line in survey.lines {
      result.fit_lines.any(fitted => fitted.line == line) or result.other_lines.has(line)
    }
  }

  claim if succeeds {
    every fitted in result.fit_lines { survey.lines.has(fitted.line) }
  }

  claim if succeeds {
    every name: Text {
      result.lost_corners.has(name) == lost.is_lost(name, survey.lines, monuments)
    }
  }

  if not traverse.joins_two_pairs(survey.lines, monuments) { fail Refusal.too_few_lines }

  (on_traverses, others) = sort_out(survey.lines, traverse.roles(survey.lines, monuments))
  standard = in_standard_form(on_traverses)
  best = best_correction(standard, monuments) else fail Refusal.lines_cancel_out
  layout = Layout.of(in_standard_form(survey.lines), monuments, line => best.apply(line))

  Solution(
    survey.tag,
    best,
    quality: best.quality(standard.map(line => layout.measure(line))),
    fit_lines: on_traverses.map(line => layout.measure(line)),
    other_lines: others.map(((line, _)) => line),
    outcomes: others.map(((line, role)) => layout.outcome(line, role, best)),
    lost_corners: lost.corners(survey.lines, monuments, name => layout.location(name)),
  )
}

// Returns the lines that are on a traverse, and then the others with their roles.
fn sort_out(lines: [Line], roles: [Role]) -> (List<Line>, List<(Line, Role)>) {
  claim result.0.size + result.1.size == lines.size
  claim every line in lines { result.0.has(line) or result.1.any(other => other.0 == line) }
  claim every line in result.0 { lines.has(line) }
  claim every other in result.1 { lines.has(other.0) }

  var on_traverses = List<Line>(), others = List<(Line, Role)>()
  for at, line in lines {
    if roles[at] is :on_traverse { on_traverses.push(line) } else { others.push((line, roles[at])) }
  }

  (on_traverses, others)
}

// An adjusted corner's position has two parts: the one that the monuments would give it if every
// record offset were zero, and the one that the record would give it if every monument were at
// zero. The second part is zero at every monument, so it drops out of the sums for the
// best correction, which can be found from the first alone.
fn best_correction(lines: [Line], monuments: Monuments) -> Correction? {
  layout = Layout.of(lines, monuments, _ => Vec2.zero())
  correction.least_squares_in_links(lines.map(line => layout.measure(line)))
}

// Gives the lines an order and a direction that don't depend on how they were entered. Then not
// even rounding does, which could otherwise tip a fit over a limit.
fn in_standard_form(lines: [Line]) -> List<Line> {
  lines
    .map(line => if line.from < line.to { line } else { run_backward(line) })
    .sorted_by(line => (line.from[..], line.to[..], line.azimuth, line.links))
}

fn run_backward(line: Line) -> Line {
  azimuth = (line.azimuth + bearing.half_turn) % bearing.full_turn
  Line { ..line, from: line.to, to: line.from, azimuth }
}

// A corner is at `origin`, which is a nearby monument, plus its node's shift. Keeping those apart
// stops large coordinates from swamping small residuals.
data Place { origin: Vector, node: Int }

// Where the corners that have a route from a monument are.
type Layout { places: Map<Text, Place>, shifts: List<Vector> }

// Places the lost corners so that the lines come nearest to having the given offsets.
fn Layout.of(lines: [Line], monuments: Monuments, offset_of: fn(Line) -> Vector) -> Layout {
  var places = Map<Text, Place>(), node_count = 1
  for corner, monument in traverse.origins(lines, monuments) {
    is_lost = not monuments.has(corner)
    node = if is_lost { node_count } else { network.fixed }
    places[corner] = Place { origin: monuments.positions[monument], node }
    if is_lost { node_count += 1 }
  }

  legs = lines.filter_map(line => {
    (from, to) = (try places.get(line.from), try places.get(line.to))
    offset = offset_of(line) - (to.origin - from.origin)
    Leg { from: from.node, to: to.node, offset, weight: 1.0 / F64(line.links) }
  })

  Layout { places, shifts: network.settle(node_count, legs) }
}

fn Layout.location(self, corner: Str) -> Location? {
  place = try @places.get(corner)
  Location { position: place.origin + @shifts[place.node], route: none }
}

fn Layout.measure(self, line: Line) -> FitLine {
  (from, to) = (@places[line.from], @places[line.to])
  FitLine { line, ground: (to.origin - from.origin) + (@shifts[to.node] - @shifts[from.node]) }
}

fn Layout.outcome(self, line: Line, role: Role, correction: Correction) -> Outcome {
  match role {
    :on_traverse | :in_loop =>
      :checks(correction.judge(correction.residual(@measure(line)), line.links))
    :unchecked => :unchecked
    :unconnected => :unconnected
  }
}
