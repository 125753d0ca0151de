import ./helpers { record_line, tag }

test "a different crew or a different date is a different survey" {
  tags = [tag("Ward", "1887-06-14"), tag("Hale", "1887-06-15"), tag("Hale", "1887-06-14")]
  var lines = List<Line>()
  for to in ["B", "C"] {
    for by in tags { lines.push(record_line("A", to, "N 1° E", 100, by)) }
  }

  surveys = split(lines)
  expect surveys.map(survey => survey.tag) == [tags[2], tags[0], tags[1]]
  expect surveys[0].lines == [lines[2], lines[5]]
  expect surveys[1].lines == [lines[0], lines[3]]
  expect surveys[2].lines == [lines[1], lines[4]]
}

test "no lines make no surveys" { expect split([]).is_empty() }
