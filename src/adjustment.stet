// Solves a whole survey at once: its declination, its chain length and its lost corners.
import vectors { Vec2 }
import ./bearing
import ./correction { Correction, Quality, Tie, Vector }
import ./fit { Refusal }
import ./monuments { Monuments }
import ./network { Leg }
import ./survey { Line, Survey, Tag }
import ./traverse { Role }

// What became of a line that's on no traverse.
pub type Check = residual(Vector) | unchecked | unconnected

// Only this module can make one.
pub type Adjustment {
  pub readonly tag: Tag,
  // The lines on traverses, in their order, with the offsets between their adjusted ends.
  pub readonly ties: List<Tie>,
  pub readonly other_lines: List<Line>,
  // One for each of the other lines.
  pub readonly checks: List<Check>,
  pub readonly correction: Correction,
  pub readonly quality: Quality,
  // Every lost corner, in the order that the lines name them. It's none if no route reaches it.
  pub readonly lost_corners: Map<Text, Vector?>,
}

pub fn Adjustment.of(survey: Survey, monuments: Monuments) -> Adjustment {
  if not traverse.joins_two_pairs(survey.lines, monuments) { fail Refusal.too_few_lines }

  roles = traverse.roles(survey.lines, monuments)
  lines = List.filled_by(roles.size, at => (survey.lines[at], roles[at]))
  on_traverses = lines.filter(((_, role)) => role is :on_traverse).map(((line, _)) => line)
  others = lines.filter(((_, role)) => role is not :on_traverse)

  fitted = in_standard_form(on_traverses)
  best = best_correction(fitted, monuments) else fail Refusal.lines_cancel_out
  layout = Layout.of(in_standard_form(survey.lines), monuments, line => best.apply(line))

  var lost_corners = Map<Text, Vector?>()
  for corner in survey.lines.flat_map(line => line.ends()) {
    if not monuments.has(corner) { lost_corners[corner] = layout.position(corner) }
  }

  Adjustment {
    tag: survey.tag,
    ties: on_traverses.map(line => layout.tie(line)),
    other_lines: others.map(((line, _)) => line),
    checks: others.map(((line, role)) => layout.check(line, role, best)),
    correction: best,
    quality: best.quality(fitted.map(line => layout.tie(line))),
    lost_corners,
  }
}

// An adjusted corner's position has two parts: the one that the monuments would give it if every
// record offset were zero, and the one that the record would give it if every monument were at
// zero. The second part is zero at both ends of any traverse, so it drops out of the sums for the
// best correction, which can be found from the first alone.
fn best_correction(lines: [Line], monuments: Monuments) -> Correction? {
  layout = Layout.of(lines, monuments, _ => Vec2.zero())
  correction.least_squares_in_links(lines.map(line => layout.tie(line)))
}

// Gives the lines an order and a direction that don't depend on how they were entered. Then not
// even rounding does, which could otherwise tip a fit over a limit.
fn in_standard_form(lines: [Line]) -> List<Line> {
  lines
    .map(line => if line.from < line.to { line } else { run_backward(line) })
    .sorted_by(line => (line.from[..], line.to[..], line.azimuth, line.links))
}

fn run_backward(line: Line) -> Line {
  azimuth = (line.azimuth + bearing.half_turn) % bearing.full_turn
  Line { ..line, from: line.to, to: line.from, azimuth }
}

// A corner is at `origin`, which is a nearby monument, plus its node's shift. Keeping those apart
// stops large coordinates from swamping small residuals.
data Place { origin: Vector, node: Int }

// Where the corners that have a route from a monument are.
type Layout { places: Map<Text, Place>, shifts: List<Vector> }

// Places the lost corners so that the lines come nearest to having the given offsets.
fn Layout.of(lines: [Line], monuments: Monuments, offset_of: fn(Line) -> Vector) -> Layout {
  var places = Map<Text, Place>(), node_count = 1
  for corner, monument in traverse.origins(lines, monuments) {
    is_lost = not monuments.has(corner)
    node = if is_lost { node_count } else { network.fixed }
    places[corner] = Place { origin: monuments.positions[monument], node }
    if is_lost { node_count += 1 }
  }

  legs = lines.filter_map(line => {
    (from, to) = (try places.get(line.from), try places.get(line.to))
    offset = offset_of(line) - (to.origin - from.origin)
    Leg { from: from.node, to: to.node, offset, weight: 1.0 / F64(line.links) }
  })

  Layout { places, shifts: network.settle(node_count, legs) }
}

fn Layout.position(self, corner: Str) -> Vector? {
  @places.get(corner).map(place => place.origin + @shifts[place.node])
}

fn Layout.tie(self, line: Line) -> Tie {
  (from, to) = (@places[line.from], @places[line.to])
  Tie { line, ground: (to.origin - from.origin) + (@shifts[to.node] - @shifts[from.node]) }
}

fn Layout.check(self, line: Line, role: Role, correction: Correction) -> Check {
  match role {
    :on_traverse | :in_loop => :residual(correction.residual(@tie(line)))
    :unchecked => :unchecked
    :unconnected => :unconnected
  }
}
