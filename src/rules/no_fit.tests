// A survey has no fit if it lacks two independent lines, or if they cancel out.
//
// src/direct.tests and src/traverse.tests have the cases of which lines are independent, and
// src/correction.tests those of cancelling out.
import server/scenarios { CommandResult }
import ../helpers { lines_header, monuments_header }
import ../main { incomplete, run_adjusted, run_compass, with_files }
import ../samples { four_monuments, with_second_course }

test "two routes between one pair of monuments give no adjusted fit" with scenarios {
  lines = lines_header + """
    Hale,1887-06-14,Stone,Post,N 0°00' E,4,0
    Hale,1887-06-14,Post,Oak,N 0°00' E,6,0
    Hale,1887-06-14,Stone,Oak,N 0°00' E,10,0
    Hale,1887-06-14,Post,Stake,N 90°00' E,3,0

    """
  monuments = "{monuments_header}Stone,0,0\nOak,660,0\n"
  stdout = """
    Crew         Hale
    Survey date  1887-06-14
    Method       adjusted
    No fit       fewer than two independent lines join recovered monuments

    Lines left uncorrected
    Row  From   To     Record      Links  Joins monuments
      2  Stone  Post   N 0°00' E     400  yes
      3  Post   Oak    N 0°00' E     600  yes
      4  Stone  Oak    N 0°00' E    1000  yes
      5  Post   Stake  N 90°00' E    300  no

    """
  with_files(lines, monuments, () => {
    expect run_adjusted() == CommandResult { exit_code: 1, stdout, stderr: incomplete }
  })
}

test "lines that cancel out are refused for that reason" with scenarios {
  // The same monuments are joined once each way round, so no declination is better than another.
  lines = with_second_course("S47-45E,12,34")
    + "Hale,1887-06-14,Stone,Oak,S42-15W,20,0\n"
    + "Hale,1887-06-14,Oak,Pipe,N47-45W,12,34\n"
  stdout = """
    Crew         Hale
    Survey date  1887-06-14
    No fit       the lines between recovered monuments contradict each other

    Lines left uncorrected
    Row  From   To    Record      Links  Joins monuments
      2  Stone  Oak   N 42°15' E   2000  yes
      3  Oak    Pipe  S 47°45' E   1234  yes
      4  Stone  Oak   S 42°15' W   2000  yes
      5  Oak    Pipe  N 47°45' W   1234  yes


    Monuments that no line names
    Axle

    """
  with_files(lines, four_monuments, () => {
    expect run_compass() == CommandResult { exit_code: 1, stdout, stderr: incomplete }
  })
}

test "a survey whose lines cancel out still lists its line to a lost corner" with scenarios {
  lines = lines_header + """
    Hale,1887-06-14,A,B,N0E,10,0
    Hale,1887-06-14,B,C,N90W,10,0
    Hale,1887-06-14,C,Post,S0E,5,0

    """
  monuments = "{monuments_header}A,0,0\nB,660,0\nC,660,660\n"
  stdout = """
    Crew         Hale
    Survey date  1887-06-14
    No fit       the lines between recovered monuments contradict each other

    Lines left uncorrected
    Row  From  To    Record      Links  Joins monuments
      2  A     B     N 0°00' E    1000  yes
      3  B     C     N 90°00' W   1000  yes
      4  C     Post  S 0°00' E     500  no

    """
  with_files(lines, monuments, () => {
    expect run_compass() == CommandResult { exit_code: 1, stdout, stderr: incomplete }
  })
}
