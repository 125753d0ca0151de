import vectors { vec2 }
import ./direct
import ./helpers { is_near, record_line, square }
import ./solution { Solution }

// Predicts for a crew whose needle pointed 5° east, and whose chain was 66 long.
fn predict_lines(lines: [Line]) -> Solution {
  ties = [record_line("A", "B", "N 5° W", 1000), record_line("B", "C", "N 85° E", 1000)]
  direct.solve(survey.split(lines + ties)[0], square())
}

fn Solution.position(self, corner: Str) -> Vector {
  @lost_corners[corner]?.position else panic("{corner} wasn't located")
}

fn Solution.route(self, corner: Str) -> Route {
  @lost_corners[corner]?.route else panic("{corner} has no route")
}

test "a line locates its lost end, whichever way it was run" {
  line = each(record_line("A", "D", "N 85° E", 1000), record_line("D", "A", "S 85° W", 1000))
  found = predict_lines([line])
  expect is_near(found.position("D"), vec2(0.0, 660.0))
  expect found.outcomes == [:locates("D")]
}

test "a route goes on through lost corners, in any order" {
  found =
    predict_lines([record_line("F", "D", "N 5° W", 500), record_line("A", "D", "N 85° E", 1000)])

  expect is_near(found.position("F"), vec2(-330.0, 660.0))
  expect found.route("F") == Route { monument: "A", links: 1500 }
}

test "the shortest route locates a corner, and the other shows its misclosure" {
  found =
    predict_lines([record_line("A", "D", "N 85° E", 1010), record_line("C", "D", "S 5° E", 1000)])

  expect found.route("D").monument == "C"
  expect is_near(found.position("D"), vec2(0.0, 660.0))
  expect found.outcomes[0] is :checks(misclosure) and is_near(misclosure.offset, vec2(0.0, -6.6))
}

test "row order settles a tie between routes" {
  (from_a, from_c) = (record_line("A", "D", "N 85° E", 1000), record_line("C", "D", "S 5° E", 1000))
  expect predict_lines([from_a, from_c]).route("D").monument == "A"
  expect predict_lines([from_c, from_a]).route("D").monument == "C"
}

test "a corner is run from the name that its route's first line uses" {
  found = predict_lines([
    record_line("F", "D", "N 5° W", 500),
    each(record_line("M", "D", "N 85° E", 1000), record_line("D", "M", "S 85° W", 1000)),
    record_line("A", "G", "N 85° E", 10),
  ])
  expect ["F", "D", "G"].map(corner => found.route(corner).monument).join(" ") == "M M A"
  expect is_near(found.position("F"), vec2(-330.0, 660.0))
}

test "a monument's other name doesn't settle a tie between routes" {
  name = each("A", "M")
  found = predict_lines([
    record_line("A", "G", "N 85° E", 10),
    record_line("C", "D", "S 4° E", 1000),
    record_line(name, "D", "N 85° E", 1000),
  ])
  expect found.route("D").monument == name
}

test "corners that no route reaches are listed without a position" {
  found = predict_lines([record_line("X", "Y", "N 1° E", 10)])
  expect found.lost_corners == Map<Text, Location?>.of_pairs([("X", none), ("Y", none)])
  expect found.outcomes == [:unconnected]
}

test "a survey may have no lost corners" { expect predict_lines([]).lost_corners.is_empty() }

table Corner | label: Str {
  a          | "A"
  b          | "B"
  c          | "C"
  p          | "P"
  q          | "Q"
  r          | "R"
  s          | "S"
}

data Leg { from: Corner, to: Corner, links: u8 }

test "routes are as short as a plain search finds, even with ties and loops" (legs: List<Leg>) {
  lines = legs
    .map(leg => record_line(leg.from.label, leg.to.label, "N 30° E", Int(leg.links) % 4 + 1))
    .filter(line => line.from != line.to and not direct.is_tied(line, square()))

  var shortest = Map<Text, Int>.of_pairs([("A", 0), ("B", 0), ("C", 0)])
  for _ in Corner.all {
    for line in lines {
      for (from, to) in [(line.from, line.to), (line.to, line.from)] {
        links = (shortest.get(from) else continue) + line.links
        if links < (shortest.get(to) else Int.max_value()) { shortest[to] = links }
      }
    }
  }

  found = predict_lines(lines)
  for name, location in found.lost_corners { expect location?.route?.links == shortest.get(name) }
  expect found.outcomes.count(outcome => outcome is :locates(_)) == shortest.size - 3
  for at, line in lines {
    expect (found.outcomes[at] is :unconnected) == not shortest.has(line.from)
  }
}
