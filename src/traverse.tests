import ./helpers { record_line, square }
import ./walks

// "AP PB" is a line from A to P, and one from P to B. A, B, C and E are monuments, and M and N
// are other names for A and B.
fn lines_of(sketch: Str) -> List<Line> {
  sketch.words().map(ends => record_line(ends[..1], ends[1..], "N 1° E", 100))
}

fn roles_in(sketch: Str) -> Text {
  roles(lines_of(sketch), square()).map(one => one.name).join(" ")
}

test roles_in {
  "AB"          => "on_traverse"
  "PA PB PQ"    => "on_traverse on_traverse unchecked"
  "AP PQ QA"    => "in_loop in_loop in_loop"
  "AP PQ QP"    => "unchecked in_loop in_loop"
  "AB BP PB"    => "on_traverse in_loop in_loop"
  "PQ QR RP AB" => "unconnected unconnected unconnected on_traverse"
  "AP PM"       => "in_loop in_loop"
  "AP PQ PM QN" => "on_traverse on_traverse on_traverse on_traverse"
  "MP PQ"       => "unchecked unchecked"
}

test "a loop that touches a traverse at one corner isn't on it, and one that touches at two is" {
  expect roles_in("AP PB PQ QR RP") == "on_traverse on_traverse in_loop in_loop in_loop"
  expect roles(lines_of("AP PQ QB PR RQ"), square()).all(role => role is :on_traverse)
}

type Corner = a | b | c | e | m | n | p | q | r | s | t
type Sketch = List<(Corner, Corner)> where it.size <= 12

fn ends_of(sketch: Sketch) -> List<walks.Ends> {
  sketch
    .map(((from, to)) => (from.name.upper_ascii(), to.name.upper_ascii()))
    .filter(((from, to)) => retyped(from) != retyped(to))
}

fn retyped(name: Str) -> Text { name.replace("M", "A").replace("N", "B") }

fn walks_along(ends: [walks.Ends]) -> List<walks.Walk> {
  walks.all_walks(ends.map(((from, to)) => (retyped(from), retyped(to))))
}

fn lines_between(ends: [walks.Ends]) -> List<Line> {
  ends.map(((from, to)) => record_line(from, to, "N 1° E", 100))
}

test "each line's role is the one that listing every walk gives" (sketch: Sketch) {
  ends = ends_of(sketch)
  found = roles(lines_between(ends), square())
  every_walk = walks_along(ends)
  for at in 0..ends.size {
    expect found[at].name == walks.role_of(at, every_walk, square().positions.keys())
  }
}

fn is_enough(sketch: Str) -> Bool { joins_two_pairs(lines_of(sketch), square()) }

test is_enough {
  "AP PB BQ QC"    => true
  "AP BP CP"       => true
  "AB CE"          => true
  "AP PB AQ QB BA" => false
  "AP PB CQ QR RC" => false
  "AP PB CQ"       => false
  "PQ QR"          => false
  "AB MN"          => false
  "AP BP MP NP"    => false
  "AB AP PM"       => false
  "AB MP PC"       => true
}

test "lines are enough just when listing every traverse gives two pairs" (sketch: Sketch) {
  ends = ends_of(sketch)
  expect joins_two_pairs(lines_between(ends), square())
    == (walks.pairs_joined(walks_along(ends), square().positions.keys()) >= 2)
}

test "a corner's origin is the monument that's fewest lines away" {
  expect origins(lines_of("AP PQ QR SR SB TU"), square()) == Map<Text, Text>.of_pairs([
    ("A", "A"),
    ("P", "A"),
    ("Q", "A"),
    ("R", "B"),
    ("S", "B"),
    ("B", "B"),
  ])
}
