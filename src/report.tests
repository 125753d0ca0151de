// These tests make up crews with known errors, and check what the report says about them.
import ./bearing { Azimuth }
import ./helpers { report_of }
import ./printed { is_printed, table_rows, words_after }
import ./samples { Leg, Length, Stray, stray_rows }

type Tenths = Int where -107_999 <= it <= 107_999    // of a minute of arc
type Thousandths = Int where 15_000 <= it <= 70_000  // Chains in meters and in feet are both here.

// The crew runs two lines out from a monument to two others, and then a traverse of lost corners.
data Crew { declination: Tenths, chain: Thousandths, first: Leg, second: Leg, traverse: List<Leg> }

fn Crew.walk(self, from: (F64, F64), leg: Leg) -> (F64, F64) {
  angle = (F64(leg.azimuth) / 60.0 + F64(@declination) / 600.0).to_radians()
  length = F64(leg.links) * F64(@chain) / 100_000.0
  (from.0 + length * angle.cos(), from.1 + length * angle.sin())
}

test "a crew's true compass, chain and corners are recovered" (crew: Crew) {
  start = (5000.0, -2000.0)
  (first, second) = (crew.walk(start, crew.first), crew.walk(start, crew.second))

  who = "Hale,1887-06-14"
  monuments = "A,5000,-2000\nB,{first.0},{first.1}\nC,{second.0},{second.1}\n"
  var lines: List<Text> = [crew.first.row(who, "A", "B"), crew.second.row(who, "A", "C")]
  var corners: List<(F64, F64)> = [start]
  for at, leg in crew.traverse {
    lines.push(leg.row(who, if at == 0 { "A" } else { "P{at}" }, "P{at + 1}"))
    corners.push(crew.walk(corners[at], leg))
  }

  made = report_of(lines.reversed(), monuments)
  if first == second {  // Then B and C are one monument.
    expect words_after(made.text, "No fit")[0] == "fewer"
    return
  }

  expect made.troubles.is_empty()
  expect words_after(made.text, "Declination").join(" ")
    == declination_text((F64(crew.declination) / 600.0).to_radians())
  expect words_after(made.text, "Chain length")[0] == (F64(crew.chain) / 1000.0).to_fixed(4)
  expect words_after(made.text, "RMS residual")[0] == "0.000"
  for at in 1..corners.size {
    words = words_after(made.text, "P{at} ")
    expect is_printed(words[0], corners[at].0) and is_printed(words[1], corners[at].1)
  }
}

// These figures were worked out separately, with complex numbers.
test "a fit of four lines that don't quite agree has the right figures" {
  who = "Hale,1887-06-14"
  lines: List<Text> = [
    "{who},A,B,N0E,10,0\n",
    "{who},B,C,N90E,12,0\n",
    "{who},C,D,S0E,10,0\n",
    "{who},A,C,N50-10E,15,60\n",
  ]
  expect report_of(lines, "A,0,0\nB,661,58\nC,590,850\nD,-70,790\n").text == """
    Crew          Hale
    Survey date   1887-06-14
    Declination   5°05.6' E
    Chain length  66.3069
    RMS residual  0.904

    Lines in the fit
    Row  From  To  Record      Links  Corrected     Length  Resid N  Resid E
      2  A     B   N 0°00' E    1000  N 5°06' E    663.069    0.550   -0.872
      3  B     C   N 90°00' E   1200  S 84°54' E   795.682   -0.353   -0.540
      4  C     D   S 0°00' E    1000  S 5°06' W    663.069    0.450   -1.128
      5  A     C   N 50°10' E   1560  N 55°16' E  1034.387    0.559   -0.009

    """
}

test "damaged input is reported or refused, and never causes a panic" (at: u16, byte: u8?) {
  var files = concat([
    "H,1887-06-14,A,B,N 42°15' E,20,0\nH,1887-06-14,B,C,S1W,1,34\nH,1887-06-14,C,D,N9W,1,1\n",
    "|A,0,0\nB,1e3,9.5\nC,-7,1e-9\n",
  ])
  index = Int(at) % files.size
  if byte is some(new_byte) { files[index] = new_byte } else { _ = files.remove(index) }
  (lines, monuments) = files.utf8_lossy().cut('|')
  for method in Method.all {
    text = report_of([lines], monuments else "", method).text catch _ { return }
    expect not text.contains("NaN") and not text.contains("Infinity")
  }
}

test "every monument that no line names is listed" {
  text = report_of(["Hale,1887-06-14,B,D,N1E,1,0\n"], "A,0,0\nB,1,0\nC,2,0\nD,3,0\nBee,4,0\n").text
  expect text.ends_with("Monuments that no line names\nA\nC\nBee\n")
}

// `from` chooses one of the corners that the crew has reached so far.
data Branch { from: u8, leg: Leg }

// Corner 0 is lost, and so is each that a branch reaches. Every line to a monument is from one of
// those.
data Network { branches: List<Branch>, ties: [Branch; 3], is_run_twice: Bool }

fn distance(a: (F64, F64), b: (F64, F64)) -> F64 { (a.0 - b.0).hypot(a.1 - b.1) }

fn expect_recovered(crew: Crew, network: Network) {
  who = "Hale,1887-06-14"
  var lines = List<Text>(), corners: List<(F64, F64)> = [(5000.0, -2000.0)]
  for branch in network.branches {
    from = Int(branch.from) % corners.size
    lines.push(branch.leg.row(who, "P{from}", "P{corners.size}"))
    corners.push(crew.walk(corners[from], branch.leg))
  }

  var monuments = "", places = List<(F64, F64)>()
  for at, tie in network.ties {
    from = Int(tie.from) % corners.size
    place = crew.walk(corners[from], tie.leg)

    // Monuments that differ only by this test's rounding would be one place on the ground.
    if places.any(other => distance(other, place) < 1e-7) { return }
    lines.push(tie.leg.row(who, "P{from}", "M{at}"))
    monuments += "M{at},{place.0},{place.1}\n"
    places.push(place)
  }

  made = report_of(if network.is_run_twice { lines + lines } else { lines }, monuments, :adjusted)
  expect made.troubles.is_empty()
  expect words_after(made.text, "Declination").join(" ")
    == declination_text((F64(crew.declination) / 600.0).to_radians())
  expect words_after(made.text, "Chain length")[0] == (F64(crew.chain) / 1000.0).to_fixed(4)
  expect words_after(made.text, "RMS residual")[0] == "0.000"

  // The monuments that this test writes are rounded to floats. Even an exact solver magnifies that
  // by how far a corner is from them, over how far they are apart.
  rounding = 2.0 * F64.epsilon() * distance(places[0], (0.0, 0.0))
  spread = max(distance(places[0], places[1]), distance(places[0], places[2]))
  for at, corner in corners {
    words = words_after(made.text, "P{at} ")
    slack = rounding * distance(places[0], corner) / spread
    expect is_printed(words[0], corner.0, slack) and is_printed(words[1], corner.1, slack)
  }
}

test "--adjust recovers a crew's compass, chain and corners, with no line between monuments" (
  crew: Crew,
  network: Network,
) {
  expect_recovered(crew, network)
}

fn branch(from: u8, azimuth: Azimuth, links: Length) -> Branch {
  Branch { from, leg: Leg { azimuth, links, is_recorded_backward: false } }
}

test "--adjust recovers a corner 80 chains from monuments that nearly touch" {
  unused = branch(0, 0, 1).leg
  expect_recovered(
    Crew { declination: 1, chain: 41_349, first: unused, second: unused, traverse: [] },
    Network {
      branches: [branch(0, 1, 2), branch(1, 0, 8000), branch(2, 2, 4)],
      ties: [branch(0, 0, 2), branch(0, 2, 2), branch(0, 1, 2)],
      is_run_twice: false,
    },
  )
}

// The heading, and then the corners by name.
fn adjusted_figures(lines: [Text], monuments: [Str]) -> (Text, List<List<Text>>) {
  text = report_of(lines, monuments.join("\n"), :adjusted).text
  (text.cut_text("\n\n").0, table_rows(text, "Predicted corners").sorted())
}

test "with --adjust, neither the rows' order nor a line's direction changes a figure" (
  drawn: List<(Stray, u8, Bool)>,
) {
  who = "Hale,1887-06-14"

  // Here d is another name for a, so a line between them is bad input.
  allowed = drawn.filter(((stray, _, _)) => not (stray.from is :a | :d and stray.to is :a | :d))
  lines = stray_rows(allowed.map(one => one.0), who)
  if lines.is_empty() { return }  // A file with no lines is refused.

  rewritten = allowed.sorted_by(one => one.1).map(((stray, _, is_recorded_backward)) => Stray {
    ..stray,
    leg: Leg { ..stray.leg, is_recorded_backward },
  })

  monuments: List<Str> = ["a,0,0", "b,660,10", "c,650,700", "d,0,0"]
  expect adjusted_figures(lines, monuments)
    == adjusted_figures(stray_rows(rewritten, who), monuments.reversed())
}
