// These tests run the real main on a simulated machine.
import server/scenarios { CommandResult, run_command }
import ./helpers { lines_header, monuments_header }
import ./samples {
  Corner, Length, four_monuments, hale_adjusted_heading, hale_lines, hale_monuments, hale_report,
  two_reports, two_surveys, with_second_course,
}

// What standard error says of each kind of trouble, and the report of a poor fit.
pub const poor = "compass: a survey has a poor fit\n"
pub const misclosed = "compass: a survey has a large misclosure\n"
pub const incomplete = "compass: a survey has no fit, or a corner has no position\n"
pub const poor_warning = "Warning       poor fit, so check the lines and monuments"

pub fn with_files(lines: Str, monuments: Str, scene: fn()) {
  files = [("lines.csv", lines), ("monuments.csv", monuments)]
  scenarios.run(main, autostart: false, files: files.map(x => (x.0, x.1.bytes)), scene)
}

pub fn run_compass() -> CommandResult { run_command("lines.csv monuments.csv") }

pub fn run_adjusted() -> CommandResult { run_command("--adjust lines.csv monuments.csv") }

pub fn expect_refusal(lines: Str, monuments: Str, message: Str) {
  with_files(lines, monuments, () => {
    expect run_compass() == CommandResult { exit_code: 2, stderr: "compass: {message}\n" }
  })
}

test "the example gives its report" with scenarios {
  with_files(hale_lines, hale_monuments, () => {
    expect run_compass() == CommandResult { stdout: hale_report }
  })
}

test "one survey's trouble gives exit code 1, wherever it comes in the report" with scenarios {
  // The other surveys are of 1887 and 1902.
  who = "Moss,{each(1850, 1890, 1950)}-01-01"
  one_tie = "{who},Stone,Oak,N42-15E,20,0\n"
  trouble = each(
    "",
    "{who},Oak,Stone,N42-15E,20,0\n{who},Oak,Pipe,N1E,1,0\n{who},Pipe,Oak,N1E,1,0\n",
    "{who},Oak,Pipe,S47-45E,12,34\n{who},Elm,Ash,N1E,1,0\n{who},Oak,Fir,N1E,1,0\n",
  )
  with_files(two_surveys + one_tie + trouble, four_monuments, () => {
    ran = run_compass()
    expect (ran.exit_code, ran.stderr) == (1, incomplete)
    for section in two_reports.split_text("\n\n\n") { expect ran.stdout.contains(section) }
  })
}

test "bad input prints no report, and says where it is" with scenarios {
  with_files(two_surveys + "Ward,1902-09-03,Oak,Oak,N1E,1,0\n", four_monuments, () => {
    expect run_compass() == CommandResult {
      exit_code: 2,
      stderr: "compass: lines.csv:9: the line starts and ends at Oak\n",
    }

    expect run_command("monuments.csv lines.csv") == CommandResult {
      exit_code: 2,
      stderr: "compass: monuments.csv:1: the header has no crew column\n",
    }

    expect run_command("x monuments.csv")
      == CommandResult { exit_code: 2, stderr: "compass: x: no such file or folder\n" }
    expect run_command("lines.csv").exit_code == 2
  })
}

test "a poor fit anywhere gives exit code 1, and hides no other trouble" with scenarios {
  // The other surveys are of 1887 and 1902.
  who = "Moss,{each(1850, 1890, 1950)}-01-01"
  both = poor + incomplete
  (trouble, stderr) = each(
    ("", poor),
    ("{who},Elm,Ash,N1E,1,0\n", both),
    ("Lee,1895-01-01,Stone,Oak,N42-15E,20,0\n", both),
  )
  lines = two_surveys + "{who},Stone,Oak,N42-15E,20,0\n{who},Oak,Pipe,N47-45W,12,34\n" + trouble
  with_files(lines, four_monuments, () => {
    ran = run_compass()
    expect (ran.exit_code, ran.stderr) == (1, stderr)
    expect ran.stdout.count(poor_warning) == 1
    for section in two_reports.split_text("\n\n\n") { expect ran.stdout.contains(section) }
  })
}

test "traverses through lost corners give a fit, but only with --adjust" with scenarios {
  lines = lines_header + """
    Hale,1887-06-14,Stone,Post,N 0°00' E,10,0
    Hale,1887-06-14,Post,Oak,N 0°00' E,30,0
    Hale,1887-06-14,Oak,Stake,N 90°00' E,20,0
    Hale,1887-06-14,Stake,Pipe,N 90°00' E,20,0

    """
  monuments = "{monuments_header}Stone,0,0\nOak,2648,0\nPipe,2648,2632\n"
  stdout = """
    Crew          Hale
    Survey date   1887-06-14
    Method        adjusted
    Declination   0°00.0'
    Chain length  66.0006
    RMS residual  4.241

    Lines in the fit
    Row  From   To     Record      Links  Corrected     Length  Resid N  Resid E
      2  Stone  Post   N 0°00' E    1000  N 0°00' E    660.006    1.994    0.000
      3  Post   Oak    N 0°00' E    3000  N 0°00' E   1980.018    5.982    0.000
      4  Oak    Stake  N 90°00' E   2000  N 90°00' E  1320.012    0.000   -4.012
      5  Stake  Pipe   N 90°00' E   2000  N 90°00' E  1320.012    0.000   -4.012

    Predicted corners
    Corner  Northing   Easting
    Post     662.000     0.000
    Stake   2648.000  1316.000

    """
  unadjusted = """
    Crew         Hale
    Survey date  1887-06-14
    No fit       fewer than two independent lines join recovered monuments

    Lines left uncorrected
    Row  From   To     Record      Links  Joins monuments
      2  Stone  Post   N 0°00' E    1000  no
      3  Post   Oak    N 0°00' E    3000  no
      4  Oak    Stake  N 90°00' E   2000  no
      5  Stake  Pipe   N 90°00' E   2000  no

    """
  with_files(lines, monuments, () => {
    expect run_adjusted() == CommandResult { stdout }
    expect run_compass() == CommandResult { exit_code: 1, stdout: unadjusted, stderr: incomplete }
  })
}

test "--adjust closes a loop, and says which lines have no check or no route" with scenarios {
  lines = lines_header + """
    Hale,1887-06-14,Stone,Oak,N 0°00' E,10,0
    Hale,1887-06-14,Oak,Pipe,N 90°00' E,10,0
    Hale,1887-06-14,Pipe,Post,N 0°00' E,5,0
    Hale,1887-06-14,Post,Axle,N 90°00' E,10,0
    Hale,1887-06-14,Axle,Cairn,N 0°00' E,10,0
    Hale,1887-06-14,Cairn,Elm,N 90°00' W,10,0
    Hale,1887-06-14,Elm,Post,S 0°00' E,10,50
    Hale,1887-06-14,Gum,Ash,N 10°00' E,2,0

    """
  monuments = "{monuments_header}Stone,0,0\nOak,660,0\nPipe,660,660\n"
  stdout = """
    Crew          Hale
    Survey date   1887-06-14
    Method        adjusted
    Declination   0°00.0'
    Chain length  66.0000
    RMS residual  0.000

    Lines in the fit
    Row  From   To    Record      Links  Corrected    Length  Resid N  Resid E
      2  Stone  Oak   N 0°00' E    1000  N 0°00' E   660.000    0.000    0.000
      3  Oak    Pipe  N 90°00' E   1000  N 90°00' E  660.000    0.000    0.000

    Other lines
    Row  From   To     Record      Links  Corrected    Length  Result
      4  Pipe   Post   N 0°00' E     500  N 0°00' E   330.000  no check
      5  Post   Axle   N 90°00' E   1000  N 90°00' E  660.000  residual N 8.148 E 0.000
      6  Axle   Cairn  N 0°00' E    1000  N 0°00' E   660.000  residual N 8.148 E 0.000
      7  Cairn  Elm    N 90°00' W   1000  N 90°00' W  660.000  residual N 8.148 E 0.000
      8  Elm    Post   S 0°00' E    1050  S 0°00' E   693.000  residual N 8.556 E 0.000
      9  Gum    Ash    N 10°00' E    200  N 10°00' E  132.000  no route from a monument

    Predicted corners
    Corner  Northing   Easting
    Post     990.000   660.000
    Axle     998.148  1320.000
    Cairn   1666.296  1320.000
    Elm     1674.444   660.000
    Gum      unknown   unknown
    Ash      unknown   unknown

    """
  with_files(lines, monuments, () => {
    expect run_adjusted() == CommandResult { exit_code: 1, stdout, stderr: incomplete }
  })
}

test "the help explains --adjust, and warns that it spreads a blunder" with scenarios {
  with_files(two_surveys, four_monuments, () => {
    help = run_command("--help").stdout.words().list().join(" ")
    expect help.contains("--adjust") and help.contains("spreads a blunder over the lines near it")
  })
}

test "traverses may share lines" with scenarios {
  lines = lines_header + """
    Hale,1887-06-14,Stone,Post,N 63°45' E,14,8
    Hale,1887-06-14,Oak,Post,S 5°30' W,8,60
    Hale,1887-06-14,Stake,Post,N 73°45' W,4,15
    Hale,1887-06-14,Stake,Pipe,N 76°30' E,6,17

    """
  monuments = "{monuments_header}Stone,5000.00,2000.00\nOak,5854.76,3009.35\nPipe,5232.08,3536.92\nCairn,7000,1000\n"
  stdout = """
    Crew          Hale
    Survey date   1887-06-14
    Method        adjusted
    Declination   7°29.2' E
    Chain length  66.1047
    RMS residual  0.676

    Lines in the fit
    Row  From   To    Record      Links  Corrected    Length  Resid N  Resid E
      2  Stone  Post  N 63°45' E   1408  N 71°14' E  930.755    0.724   -0.262
      3  Oak    Post  S 5°30' W     860  S 12°59' W  568.501   -0.702   -0.556
      4  Stake  Post  N 73°45' W    415  N 66°16' W  274.335    0.125    0.346
      5  Stake  Pipe  N 76°30' E    617  N 83°59' E  407.866   -0.186   -0.514

    Predicted corners
    Corner  Northing   Easting
    Post    5300.100  2881.031
    Stake   5189.543  3131.812


    Monuments that no line names
    Cairn

    """
  with_files(lines, monuments, () => { expect run_adjusted() == CommandResult { stdout } })
}

test "--adjust takes a closing traverse into the fit" with scenarios {
  stdout = """
    {hale_adjusted_heading}
    Lines in the fit
    Row  From   To     Record      Links  Corrected     Length  Resid N  Resid E
      2  Stone  Oak    N 42°15' E   2000  N 49°45' E  1322.231    0.430    0.185
      3  Oak    Pipe   S 47°45' E   1234  S 40°15' E   815.817   -0.025    0.448
      4  Pipe   Post   S 42°15' W   2003  S 49°45' W  1324.214    0.543    0.545
      5  Post   Stone  N 47°45' W   1234  N 40°15' W   815.817    0.334    0.336

    Predicted corners
    Corner  Northing   Easting
    Post    4377.011  2526.786

    """
  with_files(hale_lines, hale_monuments, () => {
    expect run_adjusted() == CommandResult { stdout }
  })
}

test "a large misclosure hides no other trouble" with scenarios {
  lines = hale_lines.replace("N 47°45' W", "N 47°45' E")
    + "Moss,1850-01-01,Stone,Oak,N42-15E,20,0\n"
    + "Moss,1850-01-01,Oak,Pipe,N47-45W,12,34\n"
    + "Lee,1895-01-01,Stone,Oak,N42-15E,20,0\n"
  with_files(lines, hale_monuments, () => {
    ran = run_compass()
    expect (ran.exit_code, ran.stderr) == (1, poor + misclosed + incomplete)
  })
}

test "the help says when a misclosure gives exit code 1" with scenarios {
  with_files(two_surveys, four_monuments, () => {
    help = run_command("--help").stdout.words().list().join(" ")
    expect help.contains(
      "Exits with 1 if a survey has a poor fit, no fit or a misclosure that's too"
    )
    expect help.contains("more than 10 links and more than a fiftieth of its run")
  })
}

test "degrees and minutes that are run together aren't read as degrees" with scenarios {
  expect_refusal(
    with_second_course("S47-45E,12,34") + "Hale,1887-06-14,Pipe,Post,N0045E,40,0\n",
    hale_monuments,
    `lines.csv:4: bearing is "N0045E", but has to be whole degrees and minutes up to 90°, `
      + "such as N 42°15' E",
  )
}

test "of two equally short routes, the one in the earlier row locates the corner" with scenarios {
  lines = lines_header + """
    Hale,1887-06-14,A,B,N0E,10,0
    Hale,1887-06-14,B,C,N90E,10,0
    Hale,1887-06-14,C,Post,S0E,10,0
    Hale,1887-06-14,A,Post,N89-30E,10,0
    Ward,1902-09-03,A,B,N0E,10,0
    Ward,1902-09-03,B,C,N90E,10,0
    Ward,1902-09-03,A,Post,N89-30E,10,0
    Ward,1902-09-03,C,Post,S0E,10,0

    """
  monuments = "{monuments_header}A,0,0\nB,660,0\nC,660,660\n"
  stdout = """
    Crew          Hale
    Survey date   1887-06-14
    Declination   0°00.0'
    Chain length  66.0000
    RMS residual  0.000

    Lines in the fit
    Row  From  To  Record      Links  Corrected    Length  Resid N  Resid E
      2  A     B   N 0°00' E    1000  N 0°00' E   660.000    0.000    0.000
      3  B     C   N 90°00' E   1000  N 90°00' E  660.000    0.000    0.000

    Other lines
    Row  From  To    Record      Links  Corrected    Length  Result
      4  C     Post  S 0°00' E    1000  S 0°00' E   660.000  locates Post
      5  A     Post  N 89°30' E   1000  N 89°30' E  660.000  misclosure N -5.760 E 0.025

    Predicted corners
    Corner  Northing  Easting  Run from  Links
    Post       0.000  660.000  C          1000


    Crew          Ward
    Survey date   1902-09-03
    Declination   0°00.0'
    Chain length  66.0000
    RMS residual  0.000

    Lines in the fit
    Row  From  To  Record      Links  Corrected    Length  Resid N  Resid E
      6  A     B   N 0°00' E    1000  N 0°00' E   660.000    0.000    0.000
      7  B     C   N 90°00' E   1000  N 90°00' E  660.000    0.000    0.000

    Other lines
    Row  From  To    Record      Links  Corrected    Length  Result
      8  A     Post  N 89°30' E   1000  N 89°30' E  660.000  locates Post
      9  C     Post  S 0°00' E    1000  S 0°00' E   660.000  misclosure N 5.760 E -0.025

    Predicted corners
    Corner  Northing  Easting  Run from  Links
    Post       5.760  659.975  A          1000

    """
  with_files(lines, monuments, () => { expect run_compass() == CommandResult { stdout } })
}

test "with --adjust, a dead end that's run twice has residuals, and traverses may cancel out"
    with scenarios {
  lines = lines_header + """
    Hale,1887-06-14,A,B,N0E,10,0
    Hale,1887-06-14,B,C,N90E,10,0
    Hale,1887-06-14,C,Post,S0E,5,0
    Hale,1887-06-14,Post,C,N0E,5,4
    Ward,1902-09-03,A,Pin,N0E,4,0
    Ward,1902-09-03,Pin,B,N0E,6,0
    Ward,1902-09-03,B,C,N90W,10,0

    """
  monuments = "{monuments_header}A,0,0\nB,660,0\nC,660,660\n"
  stdout = """
    Crew          Hale
    Survey date   1887-06-14
    Method        adjusted
    Declination   0°00.0'
    Chain length  66.0000
    RMS residual  0.000

    Lines in the fit
    Row  From  To  Record      Links  Corrected    Length  Resid N  Resid E
      2  A     B   N 0°00' E    1000  N 0°00' E   660.000    0.000    0.000
      3  B     C   N 90°00' E   1000  N 90°00' E  660.000    0.000    0.000

    Other lines
    Row  From  To    Record     Links  Corrected   Length  Result
      4  C     Post  S 0°00' E    500  S 0°00' E  330.000  residual N -1.315 E 0.000
      5  Post  C     N 0°00' E    504  N 0°00' E  332.640  residual N -1.325 E 0.000

    Predicted corners
    Corner  Northing  Easting
    Post     328.685  660.000


    Crew         Ward
    Survey date  1902-09-03
    Method       adjusted
    No fit       the lines between recovered monuments contradict each other

    Lines left uncorrected
    Row  From  To   Record      Links  Joins monuments
      6  A     Pin  N 0°00' E     400  yes
      7  Pin   B    N 0°00' E     600  yes
      8  B     C    N 90°00' W   1000  yes

    """
  with_files(lines, monuments, () => {
    expect run_adjusted() == CommandResult { exit_code: 1, stdout, stderr: incomplete }
  })
}

test "--adjust prints the exact answer for monuments that nearly touch" with scenarios {
  lines = lines_header + """
    Hale,1887-06-14,P0,P1,N0-01E,0,2
    Hale,1887-06-14,P1,P2,N0E,80,0
    Hale,1887-06-14,P2,P3,N0-02E,0,4
    Hale,1887-06-14,P0,M0,N0E,0,2
    Hale,1887-06-14,P0,M1,N0-02E,0,2
    Hale,1887-06-14,P0,M2,N0-01E,0,2

    """
  monuments = monuments_header + """
    M0,5000.826979999651,-1999.9999759441268
    M1,5000.826979845703,-1999.9994948266967
    M2,5000.826979957665,-1999.9997353854005

    """
  stdout = """
    Crew          Hale
    Survey date   1887-06-14
    Method        adjusted
    Declination   0°00.1' E
    Chain length  41.3490
    RMS residual  0.000

    Lines in the fit
    Row  From  To  Record     Links  Corrected  Length  Resid N  Resid E
      5  P0    M0  N 0°00' E      2  N 0°00' E   0.827    0.000    0.000
      6  P0    M1  N 0°02' E      2  N 0°02' E   0.827    0.000    0.000
      7  P0    M2  N 0°01' E      2  N 0°01' E   0.827    0.000    0.000

    Other lines
    Row  From  To  Record     Links  Corrected    Length  Result
      2  P0    P1  N 0°01' E      2  N 0°01' E     0.827  no check
      3  P1    P2  N 0°00' E   8000  N 0°00' E  3307.920  no check
      4  P2    P3  N 0°02' E      4  N 0°02' E     1.654  no check

    Predicted corners
    Corner  Northing    Easting
    P0      5000.000  -2000.000
    P1      5000.827  -2000.000
    P2      8308.747  -1999.904
    P3      8310.401  -1999.902

    """
  with_files(lines, monuments, () => { expect run_adjusted() == CommandResult { stdout } })
}
