// Names that have the same coordinates are one monument's, and each line is shown under its own.
//
// The tests of each module that meets a second name try it too, as M and N in src/helpers.tests. So
// does src/model.tests, and test/names.sh gives a monument 50,000 names.
import server/scenarios { CommandResult }
import ../helpers { lines_header, read_rows }
import ../main { incomplete, run_adjusted, run_compass, with_files }
import ../samples { hale_adjusted_heading, hale_fit, hale_heading, hale_lines, hale_monuments }

test "rows are one monument just when their coordinates are equal as numbers" {
  found =
    read_rows("A,5000,0\nB,5000.00,-0.0\nC,5e3,+0\nD,5000.000000001,0\nE,0,5000\nF,5000,1e-300\n")
  expect found.positions.keys().map(name => found.first_name(name)).join(" ") == "A A A D E F"
}

// Hale's three monuments, and then the same three as Ward names them.
const renamed_monuments =
  hale_monuments + "Cor 1,5000.00,2000.00\nCor 2,5854.76,3009.35\nCor 3,5232.08,3536.92\n"

test "each survey is reported under its own names for the monuments" with scenarios {
  lines = lines_header + """
    Hale,1887-06-14,Stone,Oak,N 42°15' E,20,0
    Hale,1887-06-14,Oak,Pipe,S 47°45' E,12,34
    Ward,1902-09-03,Cor 1,Cor 2,N 43°32' E,20,7
    Ward,1902-09-03,Cor 2,Cor 3,S 46°29' E,12,38
    Ward,1902-09-03,Cor 3,Cor 4,S 43°32' W,20,10

    """
  stdout = """
    {hale_heading}
    {hale_fit}

    Crew          Ward
    Survey date   1902-09-03
    Declination   6°12.5' E
    Chain length  65.9076
    RMS residual  0.159

    Lines in the fit
    Row  From   To     Record      Links  Corrected     Length  Resid N  Resid E
      4  Cor 1  Cor 2  N 43°32' E   2007  N 49°44' E  1322.766   -0.062   -0.100
      5  Cor 2  Cor 3  S 46°29' E   1238  S 40°17' E   815.936   -0.163    0.100

    Other lines
    Row  From   To     Record      Links  Corrected     Length  Result
      6  Cor 3  Cor 4  S 43°32' W   2010  S 49°44' W  1324.743  locates Cor 4

    Predicted corners
    Corner  Northing   Easting  Run from  Links
    Cor 4   4375.981  2525.961  Cor 3      2010

    """
  with_files(lines, renamed_monuments, () => { expect run_compass() == CommandResult { stdout } })
}

test "each survey is adjusted under its own names for the monuments" with scenarios {
  lines = lines_header + """
    Hale,1887-06-14,Stone,Oak,N 42°15' E,20,0
    Hale,1887-06-14,Oak,Pipe,S 47°45' E,12,34
    Ward,1902-09-03,Cor 1,Stake,N 43°32' E,10,0
    Ward,1902-09-03,Stake,Cor 2,N 43°30' E,10,8
    Ward,1902-09-03,Cor 2,Cor 3,S 46°29' E,12,38

    """
  stdout = """
    Crew          Hale
    Survey date   1887-06-14
    Method        adjusted
    Declination   7°29.1' E
    Chain length  66.1340
    RMS residual  0.126

    Lines in the fit
    Row  From   To    Record      Links  Corrected     Length  Resid N  Resid E
      2  Stone  Oak   N 42°15' E   2000  N 49°44' E  1322.681   -0.113    0.055
      3  Oak    Pipe  S 47°45' E   1234  S 40°16' E   816.094    0.055    0.113


    Crew          Ward
    Survey date   1902-09-03
    Method        adjusted
    Declination   6°13.1' E
    Chain length  65.8896
    RMS residual  0.304

    Lines in the fit
    Row  From   To     Record      Links  Corrected    Length  Resid N  Resid E
      4  Cor 1  Stake  N 43°32' E   1000  N 49°45' E  658.896   -0.179   -0.117
      5  Stake  Cor 2  N 43°30' E   1008  N 49°43' E  664.167   -0.181   -0.118
      6  Cor 2  Cor 3  S 46°29' E   1238  S 40°16' E  815.713   -0.236    0.360

    Predicted corners
    Corner  Northing   Easting
    Stake   5425.530  2502.789

    """
  with_files(lines, renamed_monuments, () => { expect run_adjusted() == CommandResult { stdout } })
}

test "one survey may use two of a monument's names, and its unused name is listed" with scenarios {
  direct = """
    {hale_heading}
    {hale_fit}
    Other lines
    Row  From  To    Record      Links  Corrected     Length  Result
      4  Pipe  Post  S 42°15' W   2003  S 49°44' W  1324.656  misclosure N 1.300 E 1.342
      5  Post  Rock  N 47°45' W   1234  N 40°16' W   816.089  locates Post

    Predicted corners
    Corner  Northing   Easting  Run from  Links
    Post    4377.256  2527.437  Rock       1234


    Monuments that no line names
    Boulder

    """
  adjusted = """
    {hale_adjusted_heading}
    Lines in the fit
    Row  From   To    Record      Links  Corrected     Length  Resid N  Resid E
      2  Stone  Oak   N 42°15' E   2000  N 49°45' E  1322.231    0.430    0.185
      3  Oak    Pipe  S 47°45' E   1234  S 40°15' E   815.817   -0.025    0.448
      4  Pipe   Post  S 42°15' W   2003  S 49°45' W  1324.214    0.543    0.545
      5  Post   Rock  N 47°45' W   1234  N 40°15' W   815.817    0.334    0.336

    Predicted corners
    Corner  Northing   Easting
    Post    4377.011  2526.786


    Monuments that no line names
    Boulder

    """
  monuments = hale_monuments + "Rock,5000,2000.0\nBoulder,5000.000,2000\n"
  with_files(hale_lines.replace("Post,Stone", "Post,Rock"), monuments, () => {
    expect run_compass() == CommandResult { stdout: direct }
    expect run_adjusted() == CommandResult { stdout: adjusted }
  })
}

test "one line under two plats' names gives no fit" with scenarios {
  lines = lines_header
    + "Hale,1887-06-14,Stone,Oak,N42-15E,20,0\n"
    + "Hale,1887-06-14,Cor 2,Cor 1,S42-15W,20,0\n"
  with_files(lines, renamed_monuments, () => {
    for ran in [run_compass(), run_adjusted()] {
      expect (ran.exit_code, ran.stderr) == (1, incomplete)
      expect ran.stdout.contains("No fit       fewer than two independent lines")
    }
  })
}
