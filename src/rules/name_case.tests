// No two corners may have names that differ only in the case of A to Z.
//
// src/monuments.stet also tests that a monument is listed in one case.
import server/scenarios { CommandResult }
import ../helpers { lines_header, monuments_header }
import ../main { expect_refusal, incomplete, run_compass, with_files }
import ../samples { hale_lines, hale_monuments, with_second_course }

test "a monument in the wrong case isn't taken for a lost corner" with scenarios {
  expect_refusal(
    hale_lines.replace("Post,Stone", "Post,stone"),
    hale_monuments,
    "lines.csv:5: corners Stone and stone differ only in case",
  )
}

test "two surveys can't spell a lost corner in different cases" with scenarios {
  expect_refusal(
    hale_lines + "Ward,1902-09-03,Oak,POST,S 12°00' W,23,50\n",
    hale_monuments,
    "lines.csv:6: corners Post and POST differ only in case",
  )
}

test "a name can't come twice, or in two cases, even at the same coordinates" with scenarios {
  (name, message) = each(
    ("Stone", "monument Stone is listed twice"),
    ("STONE", "corners Stone and STONE differ only in case"),
  )
  monuments = hale_monuments + "{name},5000.00,2000.00\n"
  expect_refusal(with_second_course("S47-45E,12,34"), monuments, "monuments.csv:5: {message}")
}

test "only A to Z have a case, so PEÑA and Peña are two corners" with scenarios {
  lines = lines_header + """
    Hale,1887-06-14,A,Peña,N0E,10,0
    Hale,1887-06-14,Peña,C,N90E,10,0
    Hale,1887-06-14,C,PEÑA,S0E,5,0

    """
  monuments = "{monuments_header}A,0,0\nPeña,660,0\nC,660,660\n"
  stdout = """
    Crew          Hale
    Survey date   1887-06-14
    Declination   0°00.0'
    Chain length  66.0000
    RMS residual  0.000

    Lines in the fit
    Row  From  To    Record      Links  Corrected    Length  Resid N  Resid E
      2  A     Peña  N 0°00' E    1000  N 0°00' E   660.000    0.000    0.000
      3  Peña  C     N 90°00' E   1000  N 90°00' E  660.000    0.000    0.000

    Other lines
    Row  From  To    Record     Links  Corrected   Length  Result
      4  C     PEÑA  S 0°00' E    500  S 0°00' E  330.000  locates PEÑA

    Predicted corners
    Corner  Northing  Easting  Run from  Links
    PEÑA     330.000  660.000  C           500

    """
  with_files(lines, monuments, () => { expect run_compass() == CommandResult { stdout } })
}

// Two names are one corner's if they have the same number. Only A to Z have a case here.
table Name | typed: Str | corner: Int {
  oak      | "Oak"      | 1
  small    | "oak"      | 1
  capitals | "OAK"      | 1
  longer   | "Oaks"     | 2
  zig      | "Zig-a"    | 3
  zag      | "zig-A"    | 3
  elan     | "Élan"     | 4
  shouted  | "ÉLAN"     | 4
  accented | "élan"     | 5
  bracket  | "[1]"      | 6
  brace    | "\{1}"     | 7
}

// Crews' names are matched exactly, so these are two crews, and neither is a corner.
table Crew | typed: Str {
  first    | "Oak"
  second   | "oak"
}

type Place = monument | start | end

test "names are refused just when two differ only in case" (drawn: List<(Name, Place, Crew)>)
    with scenarios {
  var lines = "{lines_header}Hale,1887-06-14,A,B,N1E,1,0\n", monuments = monuments_header
  var uses = List<(Name, Text)>()
  for at, (name, place, crew) in drawn.first_items(5) {
    if place is :monument {
      if monuments.contains("\n{name.typed},") { continue }  // That's refused as listed twice.
      monuments += "{name.typed},{at},0\n"
      uses.push((name, "monuments.csv:{monuments.count("\n")}"))
    } else {
      ends = if place is :start { "{name.typed},B" } else { "A,{name.typed}" }
      lines += "{crew.typed},1887-06-14,{ends},N1E,1,0\n"
      uses.push((name, "lines.csv:{lines.count("\n")}"))
    }
  }

  // The message may be about any two that clash, at a row that has one of them.
  var messages = List<Text>()
  for (name, where_used) in uses {
    for (other, _) in uses.filter(((one, _)) => one != name and one.corner == name.corner) {
      messages.push(
        "compass: {where_used}: corners {other.typed} and {name.typed} differ only in case\n"
      )
    }
  }

  with_files(lines, monuments, () => {
    ran = run_compass()
    if messages.is_empty() {
      expect (ran.exit_code, ran.stderr) == (1, incomplete)
    } else {
      expect (ran.exit_code, ran.stdout) == (2, "")
      expect messages.has(ran.stderr)
    }
  })
}
