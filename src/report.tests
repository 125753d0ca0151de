// Most of these tests make up crews with known errors, and check that the report recovers them.
import server/scenarios { CommandResult }
import ./bearing { Azimuth }
import ./helpers { lines_header, monuments_header, report_of }
import ./main { run_adjusted, with_files }
import ./printed { is_printed, words_after }
import ./samples { Leg, Length }

type Tenths = Int where -107_999 <= it <= 107_999    // of a minute of arc
type Thousandths = Int where 15_000 <= it <= 70_000  // Chains in meters and in feet are both here.

// The crew runs two lines out from a monument to two others, and then a traverse of lost corners.
data Crew { declination: Tenths, chain: Thousandths, first: Leg, second: Leg, traverse: List<Leg> }

fn Crew.walk(self, from: (F64, F64), leg: Leg) -> (F64, F64) {
  angle = (F64(leg.azimuth) / 60.0 + F64(@declination) / 600.0).to_radians()
  length = F64(leg.links) * F64(@chain) / 100_000.0
  (from.0 + length * angle.cos(), from.1 + length * angle.sin())
}

test "a crew's true compass, chain and corners are recovered" (crew: Crew) {
  start = (5000.0, -2000.0)
  (first, second) = (crew.walk(start, crew.first), crew.walk(start, crew.second))

  who = "Hale,1887-06-14"
  monuments = "A,5000,-2000\nB,{first.0},{first.1}\nC,{second.0},{second.1}\n"
  var lines: List<Text> = [crew.first.row(who, "A", "B"), crew.second.row(who, "A", "C")]
  var corners: List<(F64, F64)> = [start]
  for at, leg in crew.traverse {
    lines.push(leg.row(who, if at == 0 { "A" } else { "P{at}" }, "P{at + 1}"))
    corners.push(crew.walk(corners[at], leg))
  }

  made = report_of(lines.reversed(), monuments)
  if first == second {  // Then B and C are one monument.
    expect words_after(made.text, "No fit")[0] == "fewer"
    return
  }

  expect made.troubles.is_empty()
  expect words_after(made.text, "Declination").join(" ")
    == declination_text((F64(crew.declination) / 600.0).to_radians())
  expect words_after(made.text, "Chain length")[0] == (F64(crew.chain) / 1000.0).to_fixed(4)
  expect words_after(made.text, "RMS residual")[0] == "0.000"
  for at in 1..corners.size {
    words = words_after(made.text, "P{at} ")
    expect is_printed(words[0], corners[at].0) and is_printed(words[1], corners[at].1)
  }
}

// `from` chooses one of the corners that the crew has reached so far.
data Branch { from: u8, leg: Leg }

// Corner 0 is lost, and so is each that a branch reaches. Every line to a monument is from one of
// those.
data Network { branches: List<Branch>, to_monuments: [Branch; 3], is_run_twice: Bool }

fn distance(a: (F64, F64), b: (F64, F64)) -> F64 { (a.0 - b.0).hypot(a.1 - b.1) }

fn expect_recovered(crew: Crew, network: Network) {
  who = "Hale,1887-06-14"
  var lines = List<Text>(), corners: List<(F64, F64)> = [(5000.0, -2000.0)]
  for branch in network.branches {
    from = Int(branch.from) % corners.size
    lines.push(branch.leg.row(who, "P{from}", "P{corners.size}"))
    corners.push(crew.walk(corners[from], branch.leg))
  }

  var monuments = "", places = List<(F64, F64)>()
  for at, last in network.to_monuments {
    from = Int(last.from) % corners.size
    place = crew.walk(corners[from], last.leg)

    // Monuments that differ only by this test's rounding would be one place on the ground.
    if places.any(other => distance(other, place) < 1e-7) { return }
    lines.push(last.leg.row(who, "P{from}", "M{at}"))
    monuments += "M{at},{place.0},{place.1}\n"
    places.push(place)
  }

  made = report_of(if network.is_run_twice { lines + lines } else { lines }, monuments, :adjusted)
  expect made.troubles.is_empty()
  expect words_after(made.text, "Declination").join(" ")
    == declination_text((F64(crew.declination) / 600.0).to_radians())
  expect words_after(made.text, "Chain length")[0] == (F64(crew.chain) / 1000.0).to_fixed(4)
  expect words_after(made.text, "RMS residual")[0] == "0.000"

  // The monuments that this test writes are rounded to floats. Even an exact solver magnifies that
  // by how far a corner is from them, over how far they are apart.
  rounding = 2.0 * F64.epsilon() * distance(places[0], (0.0, 0.0))
  spread = max(distance(places[0], places[1]), distance(places[0], places[2]))
  for at, corner in corners {
    words = words_after(made.text, "P{at} ")
    slack = rounding * distance(places[0], corner) / spread
    expect is_printed(words[0], corner.0, slack) and is_printed(words[1], corner.1, slack)
  }
}

test "--adjust recovers a crew's compass, chain and corners, with no line between monuments" (
  crew: Crew,
  network: Network,
) {
  expect_recovered(crew, network)
}

fn branch(from: u8, azimuth: Azimuth, links: Length) -> Branch {
  Branch { from, leg: Leg { azimuth, links, is_recorded_backward: false } }
}

test "--adjust recovers a corner 80 chains from monuments that nearly touch" {
  unused = branch(0, 0, 1).leg
  expect_recovered(
    Crew { declination: 1, chain: 41_349, first: unused, second: unused, traverse: [] },
    Network {
      branches: [branch(0, 1, 2), branch(1, 0, 8000), branch(2, 2, 4)],
      to_monuments: [branch(0, 0, 2), branch(0, 2, 2), branch(0, 1, 2)],
      is_run_twice: false,
    },
  )
}

// This is the file that the test above writes. That one allows for its own rounding of the
// monuments, and this one allows nothing.
test "--adjust prints the exact answer for monuments that nearly touch" with scenarios {
  lines = lines_header + """
    Hale,1887-06-14,P0,P1,N0-01E,0,2
    Hale,1887-06-14,P1,P2,N0E,80,0
    Hale,1887-06-14,P2,P3,N0-02E,0,4
    Hale,1887-06-14,P0,M0,N0E,0,2
    Hale,1887-06-14,P0,M1,N0-02E,0,2
    Hale,1887-06-14,P0,M2,N0-01E,0,2

    """
  monuments = monuments_header + """
    M0,5000.826979999651,-1999.9999759441268
    M1,5000.826979845703,-1999.9994948266967
    M2,5000.826979957665,-1999.9997353854005

    """
  stdout = """
    Crew          Hale
    Survey date   1887-06-14
    Method        adjusted
    Declination   0°00.1' E
    Chain length  41.3490
    RMS residual  0.000

    Lines in the fit
    Row  From  To  Record     Links  Corrected  Length  Resid N  Resid E
      5  P0    M0  N 0°00' E      2  N 0°00' E   0.827    0.000    0.000
      6  P0    M1  N 0°02' E      2  N 0°02' E   0.827    0.000    0.000
      7  P0    M2  N 0°01' E      2  N 0°01' E   0.827    0.000    0.000

    Other lines
    Row  From  To  Record     Links  Corrected    Length  Result
      2  P0    P1  N 0°01' E      2  N 0°01' E     0.827  no check
      3  P1    P2  N 0°00' E   8000  N 0°00' E  3307.920  no check
      4  P2    P3  N 0°02' E      4  N 0°02' E     1.654  no check

    Predicted corners
    Corner  Northing    Easting
    P0      5000.000  -2000.000
    P1      5000.827  -2000.000
    P2      8308.747  -1999.904
    P3      8310.401  -1999.902

    """
  with_files(lines, monuments, () => { expect run_adjusted() == CommandResult { stdout } })
}

// These figures were worked out separately, with complex numbers.
test "a fit of four lines that don't quite agree has the right figures" {
  who = "Hale,1887-06-14"
  lines: List<Text> = [
    "{who},A,B,N0E,10,0\n",
    "{who},B,C,N90E,12,0\n",
    "{who},C,D,S0E,10,0\n",
    "{who},A,C,N50-10E,15,60\n",
  ]
  expect report_of(lines, "A,0,0\nB,661,58\nC,590,850\nD,-70,790\n").text == """
    Crew          Hale
    Survey date   1887-06-14
    Declination   5°05.6' E
    Chain length  66.3069
    RMS residual  0.904

    Lines in the fit
    Row  From  To  Record      Links  Corrected     Length  Resid N  Resid E
      2  A     B   N 0°00' E    1000  N 5°06' E    663.069    0.550   -0.872
      3  B     C   N 90°00' E   1200  S 84°54' E   795.682   -0.353   -0.540
      4  C     D   S 0°00' E    1000  S 5°06' W    663.069    0.450   -1.128
      5  A     C   N 50°10' E   1560  N 55°16' E  1034.387    0.559   -0.009

    """
}

test "every monument that no line names is listed" {
  text = report_of(["Hale,1887-06-14,B,D,N1E,1,0\n"], "A,0,0\nB,1,0\nC,2,0\nD,3,0\nBee,4,0\n").text
  expect text.ends_with("Monuments that no line names\nA\nC\nBee\n")
}
