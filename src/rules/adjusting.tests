// With --adjust, the fit has every line that's on a traverse, and loops are closed.
//
// src/adjustment.tests, src/traverse.tests and src/network.tests have its parts. src/model.tests
// checks every figure, and src/report.tests that a made-up crew is recovered.
import server/scenarios { CommandResult }
import ../helpers { lines_header, monuments_header, report_of }
import ../main { incomplete, run_adjusted, run_compass, with_files }
import ../printed { table_rows }
import ../samples { Leg, Stray, hale_adjusted_heading, hale_lines, hale_monuments, stray_rows }

test "traverses through lost corners give a fit, but only with --adjust" with scenarios {
  lines = lines_header + """
    Hale,1887-06-14,Stone,Post,N 0°00' E,10,0
    Hale,1887-06-14,Post,Oak,N 0°00' E,30,0
    Hale,1887-06-14,Oak,Stake,N 90°00' E,20,0
    Hale,1887-06-14,Stake,Pipe,N 90°00' E,20,0

    """
  monuments = "{monuments_header}Stone,0,0\nOak,2648,0\nPipe,2648,2632\n"
  stdout = """
    Crew          Hale
    Survey date   1887-06-14
    Method        adjusted
    Declination   0°00.0'
    Chain length  66.0006
    RMS residual  4.241

    Lines in the fit
    Row  From   To     Record      Links  Corrected     Length  Resid N  Resid E
      2  Stone  Post   N 0°00' E    1000  N 0°00' E    660.006    1.994    0.000
      3  Post   Oak    N 0°00' E    3000  N 0°00' E   1980.018    5.982    0.000
      4  Oak    Stake  N 90°00' E   2000  N 90°00' E  1320.012    0.000   -4.012
      5  Stake  Pipe   N 90°00' E   2000  N 90°00' E  1320.012    0.000   -4.012

    Predicted corners
    Corner  Northing   Easting
    Post     662.000     0.000
    Stake   2648.000  1316.000

    """
  unadjusted = """
    Crew         Hale
    Survey date  1887-06-14
    No fit       fewer than two independent lines join recovered monuments

    Lines left uncorrected
    Row  From   To     Record      Links  Joins monuments
      2  Stone  Post   N 0°00' E    1000  no
      3  Post   Oak    N 0°00' E    3000  no
      4  Oak    Stake  N 90°00' E   2000  no
      5  Stake  Pipe   N 90°00' E   2000  no

    """
  with_files(lines, monuments, () => {
    expect run_adjusted() == CommandResult { stdout }
    expect run_compass() == CommandResult { exit_code: 1, stdout: unadjusted, stderr: incomplete }
  })
}

test "--adjust takes a closing traverse into the fit" with scenarios {
  stdout = """
    {hale_adjusted_heading}
    Lines in the fit
    Row  From   To     Record      Links  Corrected     Length  Resid N  Resid E
      2  Stone  Oak    N 42°15' E   2000  N 49°45' E  1322.231    0.430    0.185
      3  Oak    Pipe   S 47°45' E   1234  S 40°15' E   815.817   -0.025    0.448
      4  Pipe   Post   S 42°15' W   2003  S 49°45' W  1324.214    0.543    0.545
      5  Post   Stone  N 47°45' W   1234  N 40°15' W   815.817    0.334    0.336

    Predicted corners
    Corner  Northing   Easting
    Post    4377.011  2526.786

    """
  with_files(hale_lines, hale_monuments, () => {
    expect run_adjusted() == CommandResult { stdout }
  })
}

test "traverses may share lines" with scenarios {
  lines = lines_header + """
    Hale,1887-06-14,Stone,Post,N 63°45' E,14,8
    Hale,1887-06-14,Oak,Post,S 5°30' W,8,60
    Hale,1887-06-14,Stake,Post,N 73°45' W,4,15
    Hale,1887-06-14,Stake,Pipe,N 76°30' E,6,17

    """
  monuments = "{monuments_header}Stone,5000.00,2000.00\nOak,5854.76,3009.35\nPipe,5232.08,3536.92\nCairn,7000,1000\n"
  stdout = """
    Crew          Hale
    Survey date   1887-06-14
    Method        adjusted
    Declination   7°29.2' E
    Chain length  66.1047
    RMS residual  0.676

    Lines in the fit
    Row  From   To    Record      Links  Corrected    Length  Resid N  Resid E
      2  Stone  Post  N 63°45' E   1408  N 71°14' E  930.755    0.724   -0.262
      3  Oak    Post  S 5°30' W     860  S 12°59' W  568.501   -0.702   -0.556
      4  Stake  Post  N 73°45' W    415  N 66°16' W  274.335    0.125    0.346
      5  Stake  Pipe  N 76°30' E    617  N 83°59' E  407.866   -0.186   -0.514

    Predicted corners
    Corner  Northing   Easting
    Post    5300.100  2881.031
    Stake   5189.543  3131.812


    Monuments that no line names
    Cairn

    """
  with_files(lines, monuments, () => { expect run_adjusted() == CommandResult { stdout } })
}

test "--adjust closes a loop, and says which lines have no check or no route" with scenarios {
  lines = lines_header + """
    Hale,1887-06-14,Stone,Oak,N 0°00' E,10,0
    Hale,1887-06-14,Oak,Pipe,N 90°00' E,10,0
    Hale,1887-06-14,Pipe,Post,N 0°00' E,5,0
    Hale,1887-06-14,Post,Axle,N 90°00' E,10,0
    Hale,1887-06-14,Axle,Cairn,N 0°00' E,10,0
    Hale,1887-06-14,Cairn,Elm,N 90°00' W,10,0
    Hale,1887-06-14,Elm,Post,S 0°00' E,10,50
    Hale,1887-06-14,Gum,Ash,N 10°00' E,2,0

    """
  monuments = "{monuments_header}Stone,0,0\nOak,660,0\nPipe,660,660\n"
  stdout = """
    Crew          Hale
    Survey date   1887-06-14
    Method        adjusted
    Declination   0°00.0'
    Chain length  66.0000
    RMS residual  0.000

    Lines in the fit
    Row  From   To    Record      Links  Corrected    Length  Resid N  Resid E
      2  Stone  Oak   N 0°00' E    1000  N 0°00' E   660.000    0.000    0.000
      3  Oak    Pipe  N 90°00' E   1000  N 90°00' E  660.000    0.000    0.000

    Other lines
    Row  From   To     Record      Links  Corrected    Length  Result
      4  Pipe   Post   N 0°00' E     500  N 0°00' E   330.000  no check
      5  Post   Axle   N 90°00' E   1000  N 90°00' E  660.000  residual N 8.148 E 0.000
      6  Axle   Cairn  N 0°00' E    1000  N 0°00' E   660.000  residual N 8.148 E 0.000
      7  Cairn  Elm    N 90°00' W   1000  N 90°00' W  660.000  residual N 8.148 E 0.000
      8  Elm    Post   S 0°00' E    1050  S 0°00' E   693.000  residual N 8.556 E 0.000
      9  Gum    Ash    N 10°00' E    200  N 10°00' E  132.000  no route from a monument

    Predicted corners
    Corner  Northing   Easting
    Post     990.000   660.000
    Axle     998.148  1320.000
    Cairn   1666.296  1320.000
    Elm     1674.444   660.000
    Gum      unknown   unknown
    Ash      unknown   unknown

    """
  with_files(lines, monuments, () => {
    expect run_adjusted() == CommandResult { exit_code: 1, stdout, stderr: incomplete }
  })
}

test "with --adjust, a dead end that's run twice has residuals, and traverses may cancel out"
    with scenarios {
  lines = lines_header + """
    Hale,1887-06-14,A,B,N0E,10,0
    Hale,1887-06-14,B,C,N90E,10,0
    Hale,1887-06-14,C,Post,S0E,5,0
    Hale,1887-06-14,Post,C,N0E,5,4
    Ward,1902-09-03,A,Pin,N0E,4,0
    Ward,1902-09-03,Pin,B,N0E,6,0
    Ward,1902-09-03,B,C,N90W,10,0

    """
  monuments = "{monuments_header}A,0,0\nB,660,0\nC,660,660\n"
  stdout = """
    Crew          Hale
    Survey date   1887-06-14
    Method        adjusted
    Declination   0°00.0'
    Chain length  66.0000
    RMS residual  0.000

    Lines in the fit
    Row  From  To  Record      Links  Corrected    Length  Resid N  Resid E
      2  A     B   N 0°00' E    1000  N 0°00' E   660.000    0.000    0.000
      3  B     C   N 90°00' E   1000  N 90°00' E  660.000    0.000    0.000

    Other lines
    Row  From  To    Record     Links  Corrected   Length  Result
      4  C     Post  S 0°00' E    500  S 0°00' E  330.000  residual N -1.315 E 0.000
      5  Post  C     N 0°00' E    504  N 0°00' E  332.640  residual N -1.325 E 0.000

    Predicted corners
    Corner  Northing  Easting
    Post     328.685  660.000


    Crew         Ward
    Survey date  1902-09-03
    Method       adjusted
    No fit       the lines between recovered monuments contradict each other

    Lines left uncorrected
    Row  From  To   Record      Links  Joins monuments
      6  A     Pin  N 0°00' E     400  yes
      7  Pin   B    N 0°00' E     600  yes
      8  B     C    N 90°00' W   1000  yes

    """
  with_files(lines, monuments, () => {
    expect run_adjusted() == CommandResult { exit_code: 1, stdout, stderr: incomplete }
  })
}

// The heading, and then the corners by name.
fn adjusted_figures(lines: [Text], monuments: [Str]) -> (Text, List<List<Text>>) {
  text = report_of(lines, monuments.join("\n"), :adjusted).text
  (text.cut_text("\n\n").0, table_rows(text, "Predicted corners").sorted())
}

test "with --adjust, neither the rows' order nor a line's direction changes a figure" (
  drawn: List<(Stray, u8, Bool)>,
) {
  who = "Hale,1887-06-14"

  // Here d is another name for a, so a line between them is bad input.
  allowed = drawn.filter(((stray, _, _)) => not (stray.from is :a | :d and stray.to is :a | :d))
  lines = stray_rows(allowed.map(one => one.0), who)
  if lines.is_empty() { return }  // A file with no lines is refused.

  rewritten = allowed.sorted_by(one => one.1).map(((stray, _, is_recorded_backward)) => Stray {
    ..stray,
    leg: Leg { ..stray.leg, is_recorded_backward },
  })

  monuments: List<Str> = ["a,0,0", "b,660,10", "c,650,700", "d,0,0"]
  expect adjusted_figures(lines, monuments)
    == adjusted_figures(stray_rows(rewritten, who), monuments.reversed())
}
