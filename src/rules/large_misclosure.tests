// A misclosure is too large if it's more than 10 links, and more than a fiftieth of its run. With
// --adjust, so is the residual of a line in a loop.
//
// src/model.tests also tries generated lines near those limits.
import server/scenarios { CommandResult, run_command }
import ../helpers { lines_header, monuments_header }
import ../main { misclosed, run_adjusted, run_compass, with_files }
import ../samples { hale_fit, hale_heading, hale_lines, hale_monuments, with_second_course }

test "E for W in a line outside the fit isn't a good run" with scenarios {
  stdout = hale_heading + """
    Warning       large misclosure, so check the lines and monuments

    {hale_fit}
    Other lines
    Row  From  To     Record      Links  Corrected     Length  Result
      4  Pipe  Post   S 42°15' W   2003  S 49°44' W  1324.656  misclosure N 158.722 E -1196.526, too large
      5  Post  Stone  N 47°45' E   1234  N 55°14' E   816.089  locates Post

    Predicted corners
    Corner  Northing   Easting  Run from  Links
    Post    4534.678  1329.570  Stone      1234

    """
  with_files(hale_lines.replace("N 47°45' W", "N 47°45' E"), hale_monuments, () => {
    expect run_compass() == CommandResult { exit_code: 1, stdout, stderr: misclosed }
  })
}

test "a misclosure is too large only if it's over both limits" with scenarios {
  // Ames and Hale miss by 81 and 82 links in about 4,080, and Ward by 9 and 11 in about 110.
  lines = lines_header + """
    Ames,1887-06-14,A,B,N0E,40,0
    Ames,1887-06-14,B,C,N90E,40,0
    Ames,1887-06-14,A,Post,N90E,10,0
    Ames,1887-06-14,Post,Stake,N90E,18,81
    Ames,1887-06-14,Stake,D,N90E,12,0
    Hale,1887-06-14,A,B,N0E,40,0
    Hale,1887-06-14,B,C,N90E,40,0
    Hale,1887-06-14,A,Post,N90E,10,0
    Hale,1887-06-14,Post,Stake,N90E,18,82
    Hale,1887-06-14,Stake,D,N90E,12,0
    Ward,1887-06-14,A,B,N0E,40,0
    Ward,1887-06-14,B,C,N90E,40,0
    Ward,1887-06-14,A,Pin,N90E,0,40
    Ward,1887-06-14,Pin,Elm,N90E,0,69
    Ward,1887-06-14,A,Nail,N90E,0,40
    Ward,1887-06-14,Nail,Elm,N90E,0,71

    """
  monuments = "{monuments_header}A,0,0\nB,2640,0\nC,2640,2640\nD,0,2640\nElm,0,66\n"
  stdout = """
    Crew          Ames
    Survey date   1887-06-14
    Declination   0°00.0'
    Chain length  66.0000
    RMS residual  0.000

    Lines in the fit
    Row  From  To  Record      Links  Corrected     Length  Resid N  Resid E
      2  A     B   N 0°00' E    4000  N 0°00' E   2640.000    0.000    0.000
      3  B     C   N 90°00' E   4000  N 90°00' E  2640.000    0.000    0.000

    Other lines
    Row  From   To     Record      Links  Corrected     Length  Result
      4  A      Post   N 90°00' E   1000  N 90°00' E   660.000  locates Post
      5  Post   Stake  N 90°00' E   1881  N 90°00' E  1241.460  misclosure N 0.000 E -53.460
      6  Stake  D      N 90°00' E   1200  N 90°00' E   792.000  locates Stake

    Predicted corners
    Corner  Northing   Easting  Run from  Links
    Post       0.000   660.000  A          1000
    Stake      0.000  1848.000  D          1200


    Crew          Hale
    Survey date   1887-06-14
    Declination   0°00.0'
    Chain length  66.0000
    RMS residual  0.000
    Warning       large misclosure, so check the lines and monuments

    Lines in the fit
    Row  From  To  Record      Links  Corrected     Length  Resid N  Resid E
      7  A     B   N 0°00' E    4000  N 0°00' E   2640.000    0.000    0.000
      8  B     C   N 90°00' E   4000  N 90°00' E  2640.000    0.000    0.000

    Other lines
    Row  From   To     Record      Links  Corrected     Length  Result
      9  A      Post   N 90°00' E   1000  N 90°00' E   660.000  locates Post
     10  Post   Stake  N 90°00' E   1882  N 90°00' E  1242.120  misclosure N 0.000 E -54.120, too large
     11  Stake  D      N 90°00' E   1200  N 90°00' E   792.000  locates Stake

    Predicted corners
    Corner  Northing   Easting  Run from  Links
    Post       0.000   660.000  A          1000
    Stake      0.000  1848.000  D          1200


    Crew          Ward
    Survey date   1887-06-14
    Declination   0°00.0'
    Chain length  66.0000
    RMS residual  0.000
    Warning       large misclosure, so check the lines and monuments

    Lines in the fit
    Row  From  To  Record      Links  Corrected     Length  Resid N  Resid E
     12  A     B   N 0°00' E    4000  N 0°00' E   2640.000    0.000    0.000
     13  B     C   N 90°00' E   4000  N 90°00' E  2640.000    0.000    0.000

    Other lines
    Row  From  To    Record      Links  Corrected   Length  Result
     14  A     Pin   N 90°00' E     40  N 90°00' E  26.400  locates Pin
     15  Pin   Elm   N 90°00' E     69  N 90°00' E  45.540  misclosure N 0.000 E -5.940
     16  A     Nail  N 90°00' E     40  N 90°00' E  26.400  locates Nail
     17  Nail  Elm   N 90°00' E     71  N 90°00' E  46.860  misclosure N 0.000 E -7.260, too large

    Predicted corners
    Corner  Northing  Easting  Run from  Links
    Pin        0.000   26.400  A            40
    Nail       0.000   26.400  A            40

    """
  with_files(lines, monuments, () => {
    expect run_compass() == CommandResult { exit_code: 1, stdout, stderr: misclosed }
  })
}

test "with --adjust, a loop's residual is judged against its own line" with scenarios {
  lines = lines_header + """
    Hale,1887-06-14,A,B,N0E,40,0
    Hale,1887-06-14,B,C,N90E,40,0
    Hale,1887-06-14,C,Post,N0E,5,0
    Hale,1887-06-14,Post,Axle,N90E,10,0
    Hale,1887-06-14,Axle,Cairn,N0E,10,0
    Hale,1887-06-14,Cairn,Elm,N90W,10,0
    Hale,1887-06-14,Elm,Post,S0E,11,0

    """
  stdout = """
    Crew          Hale
    Survey date   1887-06-14
    Method        adjusted
    Declination   0°00.0'
    Chain length  66.0000
    RMS residual  0.000
    Warning       large misclosure, so check the lines and monuments

    Lines in the fit
    Row  From  To  Record      Links  Corrected     Length  Resid N  Resid E
      2  A     B   N 0°00' E    4000  N 0°00' E   2640.000    0.000    0.000
      3  B     C   N 90°00' E   4000  N 90°00' E  2640.000    0.000    0.000

    Other lines
    Row  From   To     Record      Links  Corrected    Length  Result
      4  C      Post   N 0°00' E     500  N 0°00' E   330.000  no check
      5  Post   Axle   N 90°00' E   1000  N 90°00' E  660.000  residual N 16.098 E 0.000, too large
      6  Axle   Cairn  N 0°00' E    1000  N 0°00' E   660.000  residual N 16.098 E 0.000, too large
      7  Cairn  Elm    N 90°00' W   1000  N 90°00' W  660.000  residual N 16.098 E 0.000, too large
      8  Elm    Post   S 0°00' E    1100  S 0°00' E   726.000  residual N 17.707 E 0.000, too large

    Predicted corners
    Corner  Northing   Easting
    Post    2970.000  2640.000
    Axle    2986.098  3300.000
    Cairn   3662.195  3300.000
    Elm     3678.293  2640.000

    """
  with_files(lines, "{monuments_header}A,0,0\nB,2640,0\nC,2640,2640\n", () => {
    expect run_adjusted() == CommandResult { exit_code: 1, stdout, stderr: misclosed }
  })
}

test "a miss that's exactly on a limit isn't too large, whichever way it points" with scenarios {
  // One line is entered with two lengths. Without --adjust, it misses by their difference, in a run
  // of their sum. With it, each row misses by that same share of its own length.
  (option, short, long) =
    each(("", 100, 110), ("", 4900, 5100), ("--adjust ", 15, 30), ("--adjust ", 4900, 5100))
  is_over = each(false, true)
  var lines = with_second_course("S47-45E,12,34")
  for degrees in 0..90 {
    for links in [short, if is_over { long + 1 } else { long }] {
      lines += "Hale,1887-06-14,Oak,P{degrees},N{degrees}-07W,0,{links}\n"
    }
  }

  with_files(lines, hale_monuments, () => {
    ran = run_command("{option}lines.csv monuments.csv")
    expect (ran.exit_code, ran.stderr) == if is_over { (1, misclosed) } else { (0, "") }
    expect if is_over {
      ran.stdout.count("too large") >= 90
    } else {
      not ran.stdout.contains("large")
    }
  })
}
