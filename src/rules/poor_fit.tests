// A fit is poor if its RMS residual is more than a fiftieth of its lines' RMS length. It's still
// reported, with a warning.
//
// src/model.tests also tries generated fits near that limit.
import server/scenarios { CommandResult }
import ../helpers { lines_header, monuments_header, report_of }
import ../main { misclosed, poor, poor_warning, run_adjusted, run_compass, with_files }
import ../method { Method }
import ../samples { four_monuments, hale_lines, hale_monuments, with_second_course }

test "a poor fit is reported, with exit code 1" with scenarios {
  // This line is written backward. The figures were worked out separately.
  with_files(with_second_course("N47-45W,12,34"), four_monuments, () => {
    ran = run_compass()
    expect (ran.exit_code, ran.stderr) == (1, poor)
    expect ran.stdout.contains("Chain length  29.6627\nRMS residual  982.224\n{poor_warning}\n")
  })
}

test "swapped northings and eastings are reported in full, as a poor fit" with scenarios {
  stdout = """
    Crew          Hale
    Survey date   1887-06-14
    Declination   2°00.0' W
    Chain length  29.6627
    RMS residual  982.224
    Warning       poor fit, so check the lines and monuments
    Warning       large misclosure, so check the lines and monuments

    Lines in the fit
    Row  From   To    Record      Links  Corrected    Length  Resid N   Resid E
      2  Stone  Oak   N 42°15' E   2000  N 40°15' E  593.255  556.564   471.437
      3  Oak    Pipe  S 47°45' E   1234  S 49°45' E  366.038  764.080  -902.049

    Other lines
    Row  From  To     Record      Links  Corrected    Length  Result
      4  Pipe  Post   S 42°15' W   2003  S 40°15' W  594.145  misclosure N -1319.965 E 431.186, too large
      5  Post  Stone  N 47°45' W   1234  N 49°45' W  366.038  locates Post

    Predicted corners
    Corner  Northing   Easting  Run from  Links
    Post    1763.490  5279.369  Stone      1234

    """
  with_files(hale_lines, hale_monuments.replace("northing,easting", "easting,northing"), () => {
    expect run_compass() == CommandResult { exit_code: 1, stdout, stderr: poor + misclosed }
  })
}

const due_north = lines_header + """
  Hale,1887-06-14,Stone,Oak,N 0°00' E,10,0
  Hale,1887-06-14,Oak,Pipe,N 0°00' E,10,0

  """

test "a fit just inside the limit has no warning" with scenarios {
  stdout = """
    Crew          Hale
    Survey date   1887-06-14
    Declination   0°00.0'
    Chain length  66.0000
    RMS residual  13.100

    Lines in the fit
    Row  From   To    Record     Links  Corrected   Length  Resid N  Resid E
      2  Stone  Oak   N 0°00' E   1000  N 0°00' E  660.000   13.100    0.000
      3  Oak    Pipe  N 0°00' E   1000  N 0°00' E  660.000  -13.100    0.000

    """
  with_files(due_north, "{monuments_header}Stone,0,0\nOak,673.1,0\nPipe,1320,0\n", () => {
    expect run_compass() == CommandResult { stdout }
  })
}

test "only the survey that's just outside the limit has a warning" with scenarios {
  lines = due_north
    + "Ward,1887-06-14,Axle,Cairn,N 0°00' E,10,0\n"
    + "Ward,1887-06-14,Cairn,Elm,N 0°00' E,10,0\n"
  monuments = monuments_header
    + "Stone,0,0\nOak,673.3,0\nPipe,1320,0\n"
    + "Axle,0,500\nCairn,673.1,500\nElm,1320,500\n"
  stdout = """
    Crew          Hale
    Survey date   1887-06-14
    Declination   0°00.0'
    Chain length  66.0000
    RMS residual  13.300
    Warning       poor fit, so check the lines and monuments

    Lines in the fit
    Row  From   To    Record     Links  Corrected   Length  Resid N  Resid E
      2  Stone  Oak   N 0°00' E   1000  N 0°00' E  660.000   13.300    0.000
      3  Oak    Pipe  N 0°00' E   1000  N 0°00' E  660.000  -13.300    0.000


    Crew          Ward
    Survey date   1887-06-14
    Declination   0°00.0'
    Chain length  66.0000
    RMS residual  13.100

    Lines in the fit
    Row  From   To     Record     Links  Corrected   Length  Resid N  Resid E
      4  Axle   Cairn  N 0°00' E   1000  N 0°00' E  660.000   13.100    0.000
      5  Cairn  Elm    N 0°00' E   1000  N 0°00' E  660.000  -13.100    0.000

    """
  with_files(lines, monuments, () => {
    expect run_compass() == CommandResult { exit_code: 1, stdout, stderr: poor }
  })
}

test "the limit holds in any unit, is before rounding, and can be met exactly" with scenarios {
  // Each corrected line is 500 units long, so the limit is 10.
  unit = each(1.0, 1.0 / 65_536.0, 65_536.0)
  (oak, is_poor) = each((509.9999, false), (510.0, false), (510.0001, true), (489.9999, true))
  monuments = "{monuments_header}Stone,0,0\nOak,{oak * unit},0\nPipe,{1000.0 * unit},0\n"
  with_files(due_north, monuments, () => {
    ran = run_compass()
    expect ran.stdout.contains(poor_warning) == is_poor
    expect (ran.exit_code, ran.stderr) == if is_poor { (1, poor) } else { (0, "") }
  })
}

test "a long dead end doesn't hide a poor adjusted fit" with scenarios {
  lines = lines_header + """
    Hale,1887-06-14,Stone,Post,N 0°00' E,5,0
    Hale,1887-06-14,Post,Oak,N 0°00' E,5,0
    Hale,1887-06-14,Oak,Stake,N 0°00' E,5,0
    Hale,1887-06-14,Stake,Pipe,N 0°00' E,5,0
    Hale,1887-06-14,Pipe,Elm,N 90°00' E,80,0

    """
  monuments = "{monuments_header}Stone,0,0\nOak,680,0\nPipe,1320,0\n"
  stdout = """
    Crew          Hale
    Survey date   1887-06-14
    Method        adjusted
    Declination   0°00.0'
    Chain length  66.0606
    RMS residual  10.005
    Warning       poor fit, so check the lines and monuments

    Lines in the fit
    Row  From   To     Record     Links  Corrected   Length  Resid N  Resid E
      2  Stone  Post   N 0°00' E    500  N 0°00' E  330.303    9.697    0.000
      3  Post   Oak    N 0°00' E    500  N 0°00' E  330.303    9.697    0.000
      4  Oak    Stake  N 0°00' E    500  N 0°00' E  330.303  -10.303    0.000
      5  Stake  Pipe   N 0°00' E    500  N 0°00' E  330.303  -10.303    0.000

    Other lines
    Row  From  To   Record      Links  Corrected     Length  Result
      6  Pipe  Elm  N 90°00' E   8000  N 90°00' E  5284.848  no check

    Predicted corners
    Corner  Northing   Easting
    Post     340.000     0.000
    Stake   1000.000     0.000
    Elm     1320.000  5284.848

    """
  with_files(lines, monuments, () => {
    expect run_adjusted() == CommandResult { exit_code: 1, stdout, stderr: poor }
  })
}

test "a nonsense fit is never a good one, however small the coordinates" {
  (chains, method) = (each(1, 10, 40_000_000), each(Method.all))
  lines = ["A,B", "B,C"].map(ends => "Hale,1887-06-14,{ends},N0E,{chains},0\n")
  for power in -11..=320 {
    // The record says that B is halfway, but it's nine tenths of the way.
    made = report_of(lines, "A,0,0\nB,9e{-power},0\nC,10e{-power},0\n", method)
    expect made.troubles.has(:poor_fit) or made.troubles.has(:unsolved)
  }
}
