// Lays out the fits and predictions as plain text.
import unicode { Align }
import extra/space
import ./adjustment
import ./bearing
import ./checks
import ./correction { Correction, Miss, Vector }
import ./direct
import ./method { Method }
import ./monuments { Monuments }
import ./solution { Location, Outcome, Refusal, Solution }
import ./survey { Line, Survey, Tag }
import ./trouble { Trouble }

// `troubles` has each kind that any survey has, once.
pub data Report { text: Text, troubles: List<Trouble> }

pub fn Report.of(lines: [Line], monuments: Monuments, method: Method = :direct) -> Report {
  proved require checks.has_different_ends(lines, monuments)
  proved require checks.has_no_ditto(lines, monuments)
  proved require checks.has_one_spelling_each(lines, monuments)
  claim every trouble: Trouble {
    result.troubles.has(trouble)
      == any one in survey.split(lines) { has_trouble(one, monuments, method, trouble) }
  }

  surveys = survey.split(lines).map(survey => survey_report(survey, monuments, method))
  var sections = surveys.map(one => one.text)

  unused = unused_names(lines, monuments)
  if not unused.is_empty() {
    sections.push(titled("Monuments that no line names", unused.map(name => [name]), []))
  }

  troubles = Trouble.all.filter(trouble => surveys.any(one => one.troubles.has(trouble)))
  Report { text: sections.join("\n\n"), troubles }
}

// These are listed since a misspelled name would otherwise just turn a monument into a lost corner.
fn unused_names(lines: [Line], monuments: Monuments) -> List<Text> {
  var named = Set<Str>()
  for line in lines {
    named.add(line.from)
    named.add(line.to)
  }

  monuments.positions.keys().filter(name => not named.has(name))
}

// It's none if the method refuses the survey.
spec fn solution_of(survey: Survey, monuments: Monuments, method: Method) -> Solution? {
  match method {
    :direct => if direct.solve(survey, monuments) returns found { found } else { none }
    :adjusted => if adjustment.solve(survey, monuments) returns found { found } else { none }
  }
}

spec fn has_trouble(
  survey: Survey,
  monuments: Monuments,
  method: Method,
  trouble: Trouble,
) -> Bool {
  found = solution_of(survey, monuments, method) else return trouble is :unsolved
  match trouble {
    :poor_fit => found.quality.is_poor
    :large_misclosure => any outcome in found.outcomes {
      outcome is :checks(miss) and miss.is_too_large
    }
    :unsolved => not every _, location in found.lost_corners { location is not none }
  }
}

fn survey_report(survey: Survey, monuments: Monuments, method: Method) -> Report {
  claim every trouble: Trouble {
    result.troubles.has(trouble) == has_trouble(survey, monuments, method, trouble)
  }

  found = method.solve(survey, monuments) catch refusal {
    return Report { text: refusal_text(survey, monuments, method, refusal), troubles: [:unsolved] }
  }

  troubles = Trouble.all.filter(trouble => trouble.is_in(found))
  var parts: List<Text> = [
    heading(found.tag, method, summary(found, troubles)),
    fit_lines_table(found),
  ]
  if not found.other_lines.is_empty() { parts.push(other_lines_table(found, method)) }
  if not found.lost_corners.is_empty() { parts.push(corners_table(found, method)) }

  Report { text: parts.join("\n"), troubles }
}

fn refusal_text(survey: Survey, monuments: Monuments, method: Method, refusal: Refusal) -> Text {
  reason = match refusal {
    :too_few_lines => "fewer than two independent lines join recovered monuments"
    :lines_cancel_out => "the lines between recovered monuments contradict each other"
  }

  joining = method.joining(survey, monuments)
  var rows: List<List<Text>> = [record_headings + ["Joins monuments"]]
  for at, line in survey.lines {
    rows.push(record_cells(line) + [if joining[at] { "yes" } else { "no" }])
  }

  heading(survey.tag, method, [["No fit", reason]])
    + "\n"
    + titled("Lines left uncorrected", rows, line_alignments)
}

fn summary(found: Solution, troubles: [Trouble]) -> List<List<Text>> {
  var facts: List<List<Text>> = [
    ["Declination", declination_text(found.correction.declination)],
    ["Chain length", found.correction.chain_length.to_fixed(4)],
    ["RMS residual", measure(found.quality.rms_residual)],
  ]
  for trouble in troubles {
    warning = trouble.warning else continue
    facts.push(["Warning", "{warning}, so check the lines and monuments"])
  }

  facts
}

fn heading(tag: Tag, method: Method, facts: List<List<Text>>) -> Text {
  var rows: List<List<Text>> = [["Crew", tag.crew], ["Survey date", "{tag.date}"]]
  if method is :adjusted { rows.push(["Method", "adjusted"]) }
  unicode.format_table(rows + facts, [])
}

fn fit_lines_table(found: Solution) -> Text {
  var rows: List<List<Text>> = [record_headings + ["Corrected", "Length", "Resid N", "Resid E"]]
  for fitted in found.fit_lines {
    residual = found.correction.residual(fitted)
    rows.push(corrected_cells(fitted.line, found.correction) + vector_cells(residual))
  }

  titled("Lines in the fit", rows, line_alignments + [:right, :right, :right])
}

fn other_lines_table(found: Solution, method: Method) -> Text {
  var rows: List<List<Text>> = [record_headings + ["Corrected", "Length", "Result"]]
  for at, line in found.other_lines {
    rows.push(corrected_cells(line, found.correction) + [outcome_text(found.outcomes[at], method)])
  }

  titled("Other lines", rows, line_alignments + [:right])
}

fn outcome_text(outcome: Outcome, method: Method) -> Text {
  match outcome {
    :locates(corner) => "locates {corner}"
    :unchecked => "no check"
    :checks(miss) => miss_text(miss, method)
    :unconnected => "no route from a monument"
  }
}

fn miss_text(miss: Miss, method: Method) -> Text {
  kind = match method {
    :direct => "misclosure"
    :adjusted => "residual"
  }

  mark = if miss.is_too_large { ", too large" } else { "" }
  "{kind} N {measure(miss.offset.x)} E {measure(miss.offset.y)}{mark}"
}

fn corners_table(found: Solution, method: Method) -> Text {
  var rows: List<List<Text>> = [["Corner", "Northing", "Easting"]]
  if method is :direct { rows[0] += ["Run from", "Links"] }
  for name, location in found.lost_corners { rows.push(corner_cells(name, location)) }

  titled("Predicted corners", rows, [:left, :right, :right, :left, :right])
}

fn corner_cells(name: Str, location: Location?) -> List<Text> {
  located = location else return [name, "unknown", "unknown"]
  (northing, easting) = (measure(located.position.x), measure(located.position.y))
  route = located.route else return [name, northing, easting]
  [name, northing, easting, route.monument, "{route.links}"]
}

const record_headings: List<Text> = ["Row", "From", "To", "Record", "Links"]
const line_alignments: List<Align> = [:right, :left, :left, :left, :right, :left]

fn record_cells(line: Line) -> List<Text> {
  ["{line.row}", line.from, line.to, bearing.write(line.azimuth), "{line.links}"]
}

fn corrected_cells(line: Line, correction: Correction) -> List<Text> {
  offset = correction.apply(line)
  minutes = rounded(space.angle_of(offset).to_degrees() * 60.0).floor_mod(bearing.full_turn)
  record_cells(line) + [bearing.write(minutes), measure(offset.length())]
}

fn vector_cells(vector: Vector) -> List<Text> { [measure(vector.x), measure(vector.y)] }

fn titled(title: Str, rows: [List<Text>], alignments: [Align]) -> Text {
  "{title}\n{unicode.format_table(rows, alignments)}"
}

// To a tenth of a minute, as in 7°30.5' E.
fn declination_text(radians: F64) -> Text {
  signed_tenths = rounded(radians.to_degrees() * 600.0)
  side = if signed_tenths > 0 { " E" } else if signed_tenths < 0 { " W" } else { "" }
  tenths = signed_tenths.abs()
  "{tenths / 600}°{(tenths % 600 / 10).zero_pad(2)}.{tenths % 10}'{side}"
}

fn rounded(angle: F64) -> Int { angle.round().to_int() else panic("an angle is finite") }

// Rounding first keeps a tiny negative number from printing as -0.000.
fn measure(number: F64) -> Text { number.round_to(3).to_fixed(3) }

test "rounding a declination carries into the minutes and degrees" {
  expect declination_text(7.5.to_radians()) == "7°30.0' E"
  expect declination_text((-7.9999).to_radians()) == "8°00.0' W"
  expect declination_text(-1e-9) == "0°00.0'"
}

expect measure(-1e-9) == "0.000"
