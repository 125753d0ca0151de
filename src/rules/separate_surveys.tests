// Each crew and date is a survey of its own, and no other's lines or predictions affect it.
//
// src/survey.tests has the sorting of lines into surveys. src/direct.tests, src/adjustment.tests
// and src/model.tests also try files that mix them.
import server/scenarios { CommandResult }
import ../helpers { lines_header, monuments_header, report_of }
import ../main { incomplete, run_adjusted, run_compass, with_files }
import ../method { Method }
import ../samples { Stray, four_monuments, stray_rows, two_reports, two_surveys }

test "two surveys each give their own report" with scenarios {
  with_files(two_surveys, four_monuments, () => {
    expect run_compass() == CommandResult { stdout: two_reports }
  })
}

test "surveys come by date and then by crew, and a crew's name in another case is another crew"
    with scenarios {
  lines = lines_header + """
    Ward,1902-09-03,A,B,N4-30E,9,98
    Ward,1902-09-03,B,C,S85-30E,9,99
    Ward,1902-09-03,Post,Elm,N4-30E,3,0
    hale,1887-06-14,A,B,N3-15E,10,2
    hale,1887-06-14,B,C,S86-45E,10,1
    hale,1887-06-14,C,Post,S3-15W,5,0
    Hale,1887-06-14,A,B,N3-10E,10,0
    Hale,1887-06-14,B,C,S86-48E,10,1
    Hale,1887-06-14,Post,C,N3-10E,4,101

    """
  monuments = "{monuments_header}A,1000,500\nB,1201.17,500\nC,1201.17,701.2\n"
  stdout = """
    Crew          Hale
    Survey date   1887-06-14
    Declination   3°11.0' W
    Chain length  20.1084
    RMS residual  0.104

    Lines in the fit
    Row  From  To  Record      Links  Corrected    Length  Resid N  Resid E
      8  A     B   N 3°10' E    1000  N 0°01' W   201.084    0.086    0.059
      9  B     C   S 86°48' E   1001  S 89°59' E  201.285    0.059   -0.085

    Other lines
    Row  From  To  Record     Links  Corrected   Length  Result
     10  Post  C   N 3°10' E    501  N 0°01' W  100.743  locates Post

    Predicted corners
    Corner  Northing  Easting  Run from  Links
    Post    1100.427  701.229  C           501


    Crew          hale
    Survey date   1887-06-14
    Declination   3°15.0' W
    Chain length  20.0884
    RMS residual  0.115

    Lines in the fit
    Row  From  To  Record      Links  Corrected    Length  Resid N  Resid E
      5  A     B   N 3°15' E    1002  N 0°00' E   201.285   -0.115    0.000
      6  B     C   S 86°45' E   1001  N 90°00' E  201.085    0.000    0.115

    Other lines
    Row  From  To    Record     Links  Corrected   Length  Result
      7  C     Post  S 3°15' W    500  S 0°00' E  100.442  locates Post

    Predicted corners
    Corner  Northing  Easting  Run from  Links
    Post    1100.728  701.200  C           500


    Crew          Ward
    Survey date   1902-09-03
    Declination   4°30.0' W
    Chain length  20.1487
    RMS residual  0.086

    Lines in the fit
    Row  From  To  Record      Links  Corrected    Length  Resid N  Resid E
      2  A     B   N 4°30' E     998  N 0°00' E   201.084    0.086    0.000
      3  B     C   S 85°30' E    999  N 90°00' E  201.286    0.000   -0.086

    Other lines
    Row  From  To   Record     Links  Corrected  Length  Result
      4  Post  Elm  N 4°30' E    300  N 0°00' E  60.446  no route from a monument

    Predicted corners
    Corner  Northing  Easting  Run from  Links
    Post     unknown  unknown
    Elm      unknown  unknown

    """
  with_files(lines, monuments, () => {
    expect run_compass() == CommandResult { exit_code: 1, stdout, stderr: incomplete }
  })
}

test "two dates with a line each are both refused, and unused monuments are named" with scenarios {
  lines = lines_header
    + "Hale,1887-06-15,Oak,Pipe,S47-45E,12,34\n"
    + "Hale,1887-06-14,Stone,Oak,N42-15E,20,0\n"
    + "Hale,1887-06-14,Oak,Axel,N0W,1,0\n"
  stdout = """
    Crew         Hale
    Survey date  1887-06-14
    No fit       fewer than two independent lines join recovered monuments

    Lines left uncorrected
    Row  From   To    Record      Links  Joins monuments
      3  Stone  Oak   N 42°15' E   2000  yes
      4  Oak    Axel  N 0°00' E     100  no


    Crew         Hale
    Survey date  1887-06-15
    No fit       fewer than two independent lines join recovered monuments

    Lines left uncorrected
    Row  From  To    Record      Links  Joins monuments
      2  Oak   Pipe  S 47°45' E   1234  yes


    Monuments that no line names
    Axle

    """
  with_files(lines, four_monuments, () => {
    expect run_compass() == CommandResult { exit_code: 1, stdout, stderr: incomplete }
  })
}

test "a traverse can't borrow another survey's line" with scenarios {
  lines = lines_header + """
    Hale,1887-06-14,Stone,Oak,N 0°00' E,10,0
    Hale,1887-06-14,Oak,Post,N 90°00' E,4,0
    Hale,1887-06-14,Post,Pipe,N 90°00' E,6,0
    Ward,1902-09-03,Stone,Post,N 20°00' E,10,80
    Ward,1902-09-03,Oak,Pipe,N 88°00' E,10,5

    """
  monuments = "{monuments_header}Stone,0,0\nOak,660,0\nPipe,660,660\n"
  stdout = """
    Crew          Hale
    Survey date   1887-06-14
    Method        adjusted
    Declination   0°00.0'
    Chain length  66.0000
    RMS residual  0.000

    Lines in the fit
    Row  From   To    Record      Links  Corrected    Length  Resid N  Resid E
      2  Stone  Oak   N 0°00' E    1000  N 0°00' E   660.000    0.000    0.000
      3  Oak    Post  N 90°00' E    400  N 90°00' E  264.000    0.000    0.000
      4  Post   Pipe  N 90°00' E    600  N 90°00' E  396.000    0.000    0.000

    Predicted corners
    Corner  Northing  Easting
    Post     660.000  264.000


    Crew         Ward
    Survey date  1902-09-03
    Method       adjusted
    No fit       fewer than two independent lines join recovered monuments

    Lines left uncorrected
    Row  From   To    Record      Links  Joins monuments
      5  Stone  Post  N 20°00' E   1080  no
      6  Oak    Pipe  N 88°00' E   1005  yes

    """
  with_files(lines, monuments, () => {
    expect run_adjusted() == CommandResult { exit_code: 1, stdout, stderr: incomplete }
  })
}

test "a survey doesn't start from a corner that another survey predicted" with scenarios {
  with_files(two_surveys + "Ward,1902-09-03,Post,Elm,N1E,1,0\n", four_monuments, () => {
    ran = run_compass()
    expect (ran.exit_code, ran.stderr) == (1, incomplete)
    expect ran.stdout.contains("no route from a monument\n")
    expect ran.stdout.ends_with("Post     unknown   unknown\nElm      unknown   unknown\n")
  })
}

type Other = another_crew | another_date

test "another crew's or date's lines change nothing in a survey's report" (
  own: List<Stray>,
  others: List<Stray>,
  other: Other,
) {
  // Naming every monument keeps the list of unused ones out of the report.
  monuments = "a,0,0\nb,660,10\nc,650,700\n"
  who = "Hale,1887-06-14"
  lines = stray_rows(own, who) + ["{who},a,b,N1E,10,0\n", "{who},c,lost,S1E,10,0\n"]
  other_who = if other is :another_crew { "Ward,1887-06-14" } else { "Hale,1887-06-15" }
  for method in Method.all {
    together = report_of(lines + stray_rows(others, other_who), monuments, method)
    alone = report_of(lines, monuments, method)
    expect together.text.split_text("\n\n\n")[0].trim() == alone.text.trim()
  }
}
