import vectors { vec2 }
import ./helpers { is_near, record_line, square, tag }

fn adjust(lines: [Line]) -> Solution { solve(survey.split(lines)[0], square()) }

fn Solution.is_at(self, corner: Str, north: F64, east: F64) -> Bool {
  @lost_corners[corner] is some(location) and is_near(location.position, vec2(north, east))
}

// A crew whose needle pointed 5° east, and whose chain was 66 long, joins A, B and E to P.
fn three_spokes() -> List<Line> {
  [
    record_line("A", "P", "N 5° W", 400),
    record_line("P", "B", "N 5° W", 600),
    record_line("E", "P", "S 5° E", 1600),
  ]
}

test "three monuments that are joined to one lost corner give a fit" {
  found = adjust(three_spokes())
  expect (found.correction.declination.to_degrees() - 5.0).abs() < 1e-9
  expect (found.correction.chain_length - 66.0).abs() < 1e-9
  expect found.is_at("P", 264.0, 0.0) and not found.quality.is_poor
}

test "a traverse shares out its misclosure in proportion to record length" {
  // The line between monuments is as much too short as the traverse is too long.
  found = adjust([
    record_line("A", "P", "N 0° E", 202),
    record_line("P", "B", "N 0° E", 808),
    record_line("B", "C", "N 90° E", 990),
  ])
  expect found.is_at("P", 132.0, 0.0)
}

test "a loop on no traverse is closed, and its blunder leaves the fit alone" {
  without = adjust(three_spokes())
  found = adjust(
    three_spokes() + [record_line("P", "Q", "N 85° E", 100), record_line("Q", "P", "N 85° E", 300)]
  )
  expect found.correction == without.correction and found.quality.rms_residual < 1e-9
  expect found.is_at("P", 264.0, 0.0) and found.is_at("Q", 264.0, 0.0)
  expect found.outcomes[0] is :checks(short) and is_near(short.offset, vec2(0.0, -66.0))
  expect found.outcomes[1] is :checks(long) and is_near(long.offset, vec2(0.0, -198.0))
}

test "a loop back to a monument's other name is closed, and isn't a traverse" {
  loop_lines = [record_line("A", "Q", "N 85° E", 100), record_line("Q", "M", "N 85° E", 300)]
  expect adjust(three_spokes()[..2] + loop_lines) fails :too_few_lines

  found = adjust(three_spokes() + loop_lines)
  expect found.correction == adjust(three_spokes()).correction
  expect found.other_lines == loop_lines and found.is_at("Q", 0.0, 0.0)
  expect found.outcomes[0] is :checks(short) and is_near(short.offset, vec2(0.0, -66.0))
  expect found.outcomes[1] is :checks(long) and is_near(long.offset, vec2(0.0, -198.0))
}

test "a dead end has no check, and a corner with no route has no position" {
  found = adjust(
    [record_line("Y", "X", "N 1° E", 1), record_line("Q", "P", "N 85° E", 100)] + three_spokes()
  )
  expect found.outcomes == [:unconnected, :unchecked]
  expect found.lost_corners.keys() == ["Y", "X", "Q", "P"]
  expect found.lost_corners["X"] is none and found.is_at("Q", 264.0, -66.0)
}

test "another crew or date can't supply a line of the second traverse" {
  other = each(tag(crew: "Ward"), tag(date: "1887-06-15"))
  surveys = survey.split(three_spokes()[..2] + [record_line("E", "P", "S 5° E", 1600, other)])
  expect solve(surveys[each(0, 1)], square()) fails :too_few_lines
}

test "traverses that cancel out are refused, whatever else the survey has" {
  lines: List<Line> = [
    record_line("A", "P", "N 7° E", 300),
    record_line("P", "B", "N 7° E", 700),
    record_line("B", "Q", "S 7° W", 900),
    record_line("Q", "E", "S 7° W", 100),
    record_line("Q", "R", "N 1° E", 4_000_000_000),
    record_line("Q", "R", "N 2° E", 1),
  ]
  expect adjust(lines[..each(4, 5, 6)]) fails :lines_cancel_out
}

// Anything less could tip a fit that's on the limit into being poor.
test "not even rounding depends on the lines' order or direction" {
  lines = three_spokes() + [
    record_line("P", "Q", "N 81°07' E", 1013),
    record_line("Q", "C", "N 4°41' W", 590),
    record_line("Q", "C", "N 4°43' W", 590),
    record_line("A", "Q", "N 63°11' E", 1077),
  ]
  (start, backward) = (each(0..7), each(0..7))
  var rewritten = lines[start..] + lines[..start].reversed()
  rewritten[backward] = run_backward(rewritten[backward])

  (first, second) = (adjust(lines), adjust(rewritten))
  expect first.correction == second.correction and first.quality == second.quality
  expect first.lost_corners == second.lost_corners
}
