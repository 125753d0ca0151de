import vectors { vec2 }
import server/scenarios { CommandResult }
import ./direct
import ./helpers { is_near, lines_header, monuments_header, record_line, square }
import ./main { run_compass, with_files }
import ./solution { Solution }

// Predicts for a crew whose needle pointed 5° east, and whose chain was 66 long.
fn predict_lines(lines: [Line]) -> Solution {
  in_fit = [record_line("A", "B", "N 5° W", 1000), record_line("B", "C", "N 85° E", 1000)]
  direct.solve(survey.split(lines + in_fit)[0], square())
}

fn Solution.position(self, corner: Str) -> Vector {
  @lost_corners[corner]?.position else panic("{corner} wasn't located")
}

fn Solution.route(self, corner: Str) -> Route {
  @lost_corners[corner]?.route else panic("{corner} has no route")
}

test "a line locates its lost end, whichever way it was run" {
  line = each(record_line("A", "D", "N 85° E", 1000), record_line("D", "A", "S 85° W", 1000))
  found = predict_lines([line])
  expect is_near(found.position("D"), vec2(0.0, 660.0))
  expect found.outcomes == [:locates("D")]
}

test "a route goes on through lost corners, in any order" {
  found =
    predict_lines([record_line("F", "D", "N 5° W", 500), record_line("A", "D", "N 85° E", 1000)])

  expect is_near(found.position("F"), vec2(-330.0, 660.0))
  expect found.route("F") == Route { monument: "A", links: 1500 }
}

test "the shortest route locates a corner, and the other shows its misclosure" {
  found =
    predict_lines([record_line("A", "D", "N 85° E", 1010), record_line("C", "D", "S 5° E", 1000)])

  expect found.route("D").monument == "C"
  expect is_near(found.position("D"), vec2(0.0, 660.0))
  expect found.outcomes[0] is :checks(misclosure) and is_near(misclosure.offset, vec2(0.0, -6.6))
}

test "row order settles a tie between routes" {
  (from_a, from_c) = (record_line("A", "D", "N 85° E", 1000), record_line("C", "D", "S 5° E", 1000))
  expect predict_lines([from_a, from_c]).route("D").monument == "A"
  expect predict_lines([from_c, from_a]).route("D").monument == "C"
}

test "of two equally short routes, the one in the earlier row locates the corner" with scenarios {
  lines = lines_header + """
    Hale,1887-06-14,A,B,N0E,10,0
    Hale,1887-06-14,B,C,N90E,10,0
    Hale,1887-06-14,C,Post,S0E,10,0
    Hale,1887-06-14,A,Post,N89-30E,10,0
    Ward,1902-09-03,A,B,N0E,10,0
    Ward,1902-09-03,B,C,N90E,10,0
    Ward,1902-09-03,A,Post,N89-30E,10,0
    Ward,1902-09-03,C,Post,S0E,10,0

    """
  monuments = "{monuments_header}A,0,0\nB,660,0\nC,660,660\n"
  stdout = """
    Crew          Hale
    Survey date   1887-06-14
    Declination   0°00.0'
    Chain length  66.0000
    RMS residual  0.000

    Lines in the fit
    Row  From  To  Record      Links  Corrected    Length  Resid N  Resid E
      2  A     B   N 0°00' E    1000  N 0°00' E   660.000    0.000    0.000
      3  B     C   N 90°00' E   1000  N 90°00' E  660.000    0.000    0.000

    Other lines
    Row  From  To    Record      Links  Corrected    Length  Result
      4  C     Post  S 0°00' E    1000  S 0°00' E   660.000  locates Post
      5  A     Post  N 89°30' E   1000  N 89°30' E  660.000  misclosure N -5.760 E 0.025

    Predicted corners
    Corner  Northing  Easting  Run from  Links
    Post       0.000  660.000  C          1000


    Crew          Ward
    Survey date   1902-09-03
    Declination   0°00.0'
    Chain length  66.0000
    RMS residual  0.000

    Lines in the fit
    Row  From  To  Record      Links  Corrected    Length  Resid N  Resid E
      6  A     B   N 0°00' E    1000  N 0°00' E   660.000    0.000    0.000
      7  B     C   N 90°00' E   1000  N 90°00' E  660.000    0.000    0.000

    Other lines
    Row  From  To    Record      Links  Corrected    Length  Result
      8  A     Post  N 89°30' E   1000  N 89°30' E  660.000  locates Post
      9  C     Post  S 0°00' E    1000  S 0°00' E   660.000  misclosure N 5.760 E -0.025

    Predicted corners
    Corner  Northing  Easting  Run from  Links
    Post       5.760  659.975  A          1000

    """
  with_files(lines, monuments, () => { expect run_compass() == CommandResult { stdout } })
}

test "a corner is run from the name that its route's first line uses" {
  found = predict_lines([
    record_line("F", "D", "N 5° W", 500),
    each(record_line("M", "D", "N 85° E", 1000), record_line("D", "M", "S 85° W", 1000)),
    record_line("A", "G", "N 85° E", 10),
  ])
  expect ["F", "D", "G"].map(corner => found.route(corner).monument).join(" ") == "M M A"
  expect is_near(found.position("F"), vec2(-330.0, 660.0))
}

test "a monument's other name doesn't settle a tie between routes" {
  name = each("A", "M")
  found = predict_lines([
    record_line("A", "G", "N 85° E", 10),
    record_line("C", "D", "S 4° E", 1000),
    record_line(name, "D", "N 85° E", 1000),
  ])
  expect found.route("D").monument == name
}

test "corners that no route reaches are listed without a position" {
  found = predict_lines([record_line("X", "Y", "N 1° E", 10)])
  expect found.lost_corners == Map<Text, Location?>.of_pairs([("X", none), ("Y", none)])
  expect found.outcomes == [:unconnected]
}

test "a survey may have no lost corners" { expect predict_lines([]).lost_corners.is_empty() }

table Corner | label: Str {
  a          | "A"
  b          | "B"
  c          | "C"
  p          | "P"
  q          | "Q"
  r          | "R"
  s          | "S"
}

data Leg { from: Corner, to: Corner, links: u8 }

test "routes are as short as a plain search finds, even with ties and loops" (legs: List<Leg>) {
  lines = legs
    .map(leg => record_line(leg.from.label, leg.to.label, "N 30° E", Int(leg.links) % 4 + 1))
    .filter(line => line.from != line.to and not direct.joins_monuments(line, square()))

  var shortest = Map<Text, Int>.of_pairs([("A", 0), ("B", 0), ("C", 0)])
  for _ in Corner.all {
    for line in lines {
      for (from, to) in [(line.from, line.to), (line.to, line.from)] {
        links = (shortest.get(from) else continue) + line.links
        if links < (shortest.get(to) else Int.max_value()) { shortest[to] = links }
      }
    }
  }

  found = predict_lines(lines)
  for name, location in found.lost_corners { expect location?.route?.links == shortest.get(name) }
  expect found.outcomes.count(outcome => outcome is :locates(_)) == shortest.size - 3
  for at, line in lines {
    expect (found.outcomes[at] is :unconnected) == not shortest.has(line.from)
  }
}
