// Solves a whole survey at once: its declination, its chain length and its lost corners.
import vectors { Vec2 }
import ./bearing
import ./correction { Correction, Miss, Quality, Tie, Vector }
import ./fit { Refusal }
import ./monuments { Monuments }
import ./network { Leg }
import ./survey { Line, Survey, Tag }
import ./traverse { Role }

// What became of a line that's on no traverse.
pub type Check = residual(Miss) | unchecked | unconnected

// Only this module can make one, so these claims hold of every adjustment that's reported.
pub type Adjustment {
  pub readonly tag: Tag,
  // The lines on traverses, in their order, with the offsets between their adjusted ends.
  pub readonly ties: List<Tie>,
  pub readonly other_lines: List<Line>,
  // One for each of the other lines.
  pub readonly checks: List<Check>,
  pub readonly correction: Correction,
  pub readonly quality: Quality,
  // Every lost corner, in the order that the lines name them. It's none if no route reaches it.
  pub readonly lost_corners: Map<Text, Vector?>,
}
  claim every tie in @ties {
    tie.line.tag.crew == @tag.crew and tie.line.tag.date == @tag.date
  }
  claim every line in @other_lines { line.tag.crew == @tag.crew and line.tag.date == @tag.date }
  claim @checks.size == @other_lines.size

pub fn Adjustment.of(survey: Survey, monuments: Monuments) -> Adjustment {
  claim (fails :too_few_lines) == not traverse.has_two_pairs(survey.lines, monuments)
  claim if succeeds { result.tag == survey.tag }

  // Each of the survey's lines is in one list or the other.
  claim if succeeds {
    result.ties.size + result.other_lines.size == survey.lines.size
  }

  claim if succeeds {
    every line in survey.lines {
      result.ties.any(tie => tie.line == line) or result.other_lines.has(line)
    }
  }

  claim if succeeds {
    every tie in result.ties { survey.lines.has(tie.line) }
  }

  claim if succeeds {
    every name: Text {
      result.lost_corners.has(name)
        == (not monuments.positions.has(name)
          and any line in survey.lines { line.from == name or line.to == name })
    }
  }

  if not traverse.joins_two_pairs(survey.lines, monuments) { fail Refusal.too_few_lines }

  (on_traverses, others) = sort_out(survey.lines, traverse.roles(survey.lines, monuments))
  fitted = in_standard_form(on_traverses)
  best = best_correction(fitted, monuments) else fail Refusal.lines_cancel_out
  layout = Layout.of(in_standard_form(survey.lines), monuments, line => best.apply(line))

  Adjustment {
    tag: survey.tag,
    ties: on_traverses.map(line => layout.tie(line)),
    other_lines: others.map(((line, _)) => line),
    checks: others.map(((line, role)) => layout.check(line, role, best)),
    correction: best,
    quality: best.quality(fitted.map(line => layout.tie(line))),
    lost_corners: layout.lost_corners(survey.lines, monuments),
  }
}

// Returns the lines that are on a traverse, and then the others with their roles.
fn sort_out(lines: [Line], roles: [Role]) -> (List<Line>, List<(Line, Role)>) {
  claim result.0.size + result.1.size == lines.size
  claim every line in lines { result.0.has(line) or result.1.any(other => other.0 == line) }
  claim every line in result.0 { lines.has(line) }
  claim every other in result.1 { lines.has(other.0) }

  var on_traverses = List<Line>(), others = List<(Line, Role)>()
  for at, line in lines {
    if roles[at] is :on_traverse { on_traverses.push(line) } else { others.push((line, roles[at])) }
  }

  (on_traverses, others)
}

// An adjusted corner's position has two parts: the one that the monuments would give it if every
// record offset were zero, and the one that the record would give it if every monument were at
// zero. The second part is zero at every monument, so it drops out of the sums for the
// best correction, which can be found from the first alone.
fn best_correction(lines: [Line], monuments: Monuments) -> Correction? {
  layout = Layout.of(lines, monuments, _ => Vec2.zero())
  correction.least_squares_in_links(lines.map(line => layout.tie(line)))
}

// Gives the lines an order and a direction that don't depend on how they were entered. Then not
// even rounding does, which could otherwise tip a fit over a limit.
fn in_standard_form(lines: [Line]) -> List<Line> {
  lines
    .map(line => if line.from < line.to { line } else { run_backward(line) })
    .sorted_by(line => (line.from[..], line.to[..], line.azimuth, line.links))
}

fn run_backward(line: Line) -> Line {
  azimuth = (line.azimuth + bearing.half_turn) % bearing.full_turn
  Line { ..line, from: line.to, to: line.from, azimuth }
}

// A corner is at `origin`, which is a nearby monument, plus its node's shift. Keeping those apart
// stops large coordinates from swamping small residuals.
data Place { origin: Vector, node: Int }

// Where the corners that have a route from a monument are.
type Layout { places: Map<Text, Place>, shifts: List<Vector> }

// Places the lost corners so that the lines come nearest to having the given offsets.
fn Layout.of(lines: [Line], monuments: Monuments, offset_of: fn(Line) -> Vector) -> Layout {
  var places = Map<Text, Place>(), node_count = 1
  for corner, monument in traverse.origins(lines, monuments) {
    is_lost = not monuments.has(corner)
    node = if is_lost { node_count } else { network.fixed }
    places[corner] = Place { origin: monuments.positions[monument], node }
    if is_lost { node_count += 1 }
  }

  legs = lines.filter_map(line => {
    (from, to) = (try places.get(line.from), try places.get(line.to))
    offset = offset_of(line) - (to.origin - from.origin)
    Leg { from: from.node, to: to.node, offset, weight: 1.0 / F64(line.links) }
  })

  Layout { places, shifts: network.settle(node_count, legs) }
}

fn Layout.lost_corners(self, lines: [Line], monuments: Monuments) -> Map<Text, Vector?> {
  claim every name: Text {
    result.has(name)
      == (not monuments.positions.has(name)
        and any line in lines { line.from == name or line.to == name })
  }

  var found = Map<Text, Vector?>()
  for at, line in lines {
    invariant every name: Text {
      found.has(name)
        == (not monuments.positions.has(name)
          and any done in lines[..at] { done.from == name or done.to == name })
    }

    if not monuments.has(line.from) { found[line.from] = @position(line.from) }
    if not monuments.has(line.to) { found[line.to] = @position(line.to) }
  }

  found
}

fn Layout.position(self, corner: Str) -> Vector? {
  @places.get(corner).map(place => place.origin + @shifts[place.node])
}

fn Layout.tie(self, line: Line) -> Tie {
  (from, to) = (@places[line.from], @places[line.to])
  Tie { line, ground: (to.origin - from.origin) + (@shifts[to.node] - @shifts[from.node]) }
}

fn Layout.check(self, line: Line, role: Role, correction: Correction) -> Check {
  match role {
    :on_traverse | :in_loop =>
      :residual(correction.judge(correction.residual(@tie(line)), line.links))
    :unchecked => :unchecked
    :unconnected => :unconnected
  }
}
