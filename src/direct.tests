import ./helpers { record_line, square, tag }

fn fit_only(lines: [Line]) -> Solution { solve(survey.split(lines)[0], square()) }

fn west_side() -> Line { record_line("A", "B", "N 5° W", 1000) }

test "two lines between monuments give a fit, and a line to a lost corner stays out of it" {
  to_lost = record_line("C", "D", "S 60° W", 77)
  found = fit_only([west_side(), to_lost, record_line("B", "C", "N 85° E", 1000)])
  expect (found.correction.declination.to_degrees() - 5.0).abs() < 1e-9
  expect (found.correction.chain_length - 66.0).abs() < 1e-9
  expect found.other_lines == [to_lost]
}

test "a line that's repeated, or run back, isn't a second line" {
  again = each(west_side(), record_line("B", "A", "S 5°02' E", 1001))
  expect fit_only([west_side()]) fails :too_few_lines
  expect fit_only([west_side(), again]) fails :too_few_lines
}

test "a line isn't a second line under its monuments' other names" {
  (south, north) = (each("A", "M"), each("B", "N"))
  again = each(record_line(south, north, "N 5° W", 1001), record_line(north, south, "S 5° E", 1001))
  expect fit_only([west_side(), again]) fails :too_few_lines
  expect fit_only([west_side(), again, record_line(north, "C", "N 85° E", 1000)]).fit_lines.size
    == 3
}

test "a line that continues another is a second line" {
  expect fit_only([west_side(), record_line("B", "E", "N 5° W", 1000)]).fit_lines.size == 2
}

test "a traverse through a lost corner isn't a second line" {
  traverse = [record_line("A", "D", "N 85° E", 1000), record_line("D", "C", "N 5° W", 1000)]
  expect fit_only([west_side()] + traverse) fails :too_few_lines
}

test "another crew or date can't supply the second line" {
  other = each(tag(crew: "Ward"), tag(date: "1887-06-15"))
  surveys = survey.split([west_side(), record_line("B", "C", "N 85° E", 1000, other)])
  expect solve(surveys[each(0, 1)], square()) fails :too_few_lines
}

test "lines that point opposite ways are refused" {
  expect fit_only([west_side(), record_line("B", "C", "S 85° W", 1000)]) fails :lines_cancel_out
}
