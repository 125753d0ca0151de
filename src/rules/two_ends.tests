// A line can't start and end at one corner, whether by one name or by two.
import server/scenarios { CommandResult }
import ../helpers { lines_header, monuments_header }
import ../main { expect_refusal, run_adjusted, run_compass, with_files }
import ../samples { hale_monuments, with_second_course }

test "a line from a name to itself is refused before the monuments are read" with scenarios {
  lines = lines_header + """
    Hale,1887-06-14,A,B,N0E,10,0
    Hale,1887-06-14,C,C,N90E,10,0

    """
  monuments = "{monuments_header}A,north,0\nB,660,0\nC,660,660\n"
  expect_refusal(lines, monuments, "lines.csv:3: the line starts and ends at C")
}

test "a line between two of a monument's names is bad input" with scenarios {
  (from, to) = each(("Rock", "Stone"), ("Stone", "Rock"), ("Rock", "Boulder"))
  lines = with_second_course("S47-45E,12,34") + "Hale,1887-06-14,{from},{to},N 10°00' E,1,50\n"
  stderr = "compass: lines.csv:4: the line starts and ends at one monument, since {from} and {to} "
    + "have the same coordinates\n"
  with_files(lines, hale_monuments + "Rock,5000.00,2000.00\nBoulder,5e3,2e3\n", () => {
    expect run_compass() == CommandResult { exit_code: 2, stderr }
    expect run_adjusted() == CommandResult { exit_code: 2, stderr }
  })
}

test "a line between two of a monument's names is refused before an earlier name in the wrong case"
    with scenarios {
  lines = lines_header + """
    Hale,1887-06-14,a,B,N0E,10,0
    Hale,1887-06-14,B,C,N90E,10,0
    Hale,1887-06-14,C,Rock,S0E,5,0

    """
  monuments = "{monuments_header}A,0,0\nB,660,0\nC,660,660\nRock,660,660\n"
  message = "lines.csv:4: the line starts and ends at one monument, since C and Rock "
    + "have the same coordinates"
  expect_refusal(lines, monuments, message)
}
