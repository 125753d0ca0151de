// Lays out the fits and predictions as plain text.
import unicode { Align }
import extra/space
import ./adjustment { Adjustment, Check }
import ./bearing
import ./correction { Correction, Miss, Quality, Tie, Vector }
import ./fit { Fit, Refusal }
import ./input
import ./monuments { Monuments }
import ./predict { Outcome, Prediction }
import ./survey { Line, Survey, Tag }
import ./traverse

pub type Method =
  | direct    // Fit the lines that join two monuments, and run the others out from there.
  | adjusted  // Solve the whole survey together.

// It's complete if every survey has a fit, and every lost corner a position.
pub data Report { text: Text, is_complete: Bool, has_poor_fit: Bool, has_large_misclosure: Bool }

pub fn Report.of(lines: [Line], monuments: Monuments, method: Method = :direct) -> Report {
  proved require input.has_different_ends(lines, monuments)
  proved require input.has_no_ditto(lines, monuments)
  proved require input.has_one_spelling_each(lines, monuments)
  claim result.is_complete == every one in survey.split(lines) { is_solved(one, monuments, method) }
  claim result.has_poor_fit
    == any one in survey.split(lines) { fits_poorly(one, monuments, method) }
  claim result.has_large_misclosure
    == any one in survey.split(lines) { closes_badly(one, monuments, method) }

  surveys = survey.split(lines).map(survey => match method {
    :direct => direct_report(survey, monuments)
    :adjusted => adjusted_report(survey, monuments)
  })

  var sections = surveys.map(one => one.text)

  // A misspelled name would otherwise just turn a monument into a lost corner.
  named = Set.of(lines.flat_map(line => line.ends()))
  unused = monuments.positions.keys().filter(name => not named.has(name))
  if not unused.is_empty() {
    sections.push(titled("Monuments that no line names", unused.map(name => [name]), []))
  }

  Report {
    text: sections.join("\n\n"),
    is_complete: surveys.all(one => one.is_complete),
    has_poor_fit: surveys.any(one => one.has_poor_fit),
    has_large_misclosure: surveys.any(one => one.has_large_misclosure),
  }
}

spec fn is_solved(survey: Survey, monuments: Monuments, method: Method) -> Bool {
  match method {
    :direct => Fit.of(survey, monuments) returns found
      and predict.predict(found, monuments) returns _
      and every _, location in predict.predict(found, monuments).lost_corners {
        location is not none
      }
    :adjusted => Adjustment.of(survey, monuments) returns found
      and every _, position in found.lost_corners { position is not none }
  }
}

spec fn fits_poorly(survey: Survey, monuments: Monuments, method: Method) -> Bool {
  match method {
    :direct => Fit.of(survey, monuments) returns found and found.quality().is_poor
    :adjusted => Adjustment.of(survey, monuments) returns found and found.quality.is_poor
  }
}

spec fn closes_badly(survey: Survey, monuments: Monuments, method: Method) -> Bool {
  match method {
    :direct => Fit.of(survey, monuments) returns found
      and predict.predict(found, monuments) returns _
      and any outcome in predict.predict(found, monuments).outcomes {
        outcome is :checks(miss) and miss.is_too_large
      }
    :adjusted => Adjustment.of(survey, monuments) returns found
      and any check in found.checks { check is :residual(miss) and miss.is_too_large }
  }
}

fn direct_report(survey: Survey, monuments: Monuments) -> Report {
  claim result.is_complete == is_solved(survey, monuments, :direct)
  claim result.has_poor_fit == fits_poorly(survey, monuments, :direct)
  claim result.has_large_misclosure == closes_badly(survey, monuments, :direct)

  found = Fit.of(survey, monuments) catch refusal {
    joining = survey.lines.map(line => fit.is_tied(line, monuments))
    text = refusal_text(survey, :direct, refusal, joining)
    return Report { text, is_complete: false, has_poor_fit: false, has_large_misclosure: false }
  }

  prediction = predict.predict(found, monuments)
  quality = found.quality()
  has_large_misclosure =
    prediction.outcomes.any(outcome => outcome is :checks(miss) and miss.is_too_large)
  var parts: List<Text> = [
    heading(found.tag, :direct, summary(found.correction, quality, has_large_misclosure)),
    ties_table(found.ties, found.correction),
  ]
  if not found.other_lines.is_empty() {
    results = prediction.outcomes.map(outcome_text)
    parts.push(other_lines_table(found.other_lines, results, found.correction))
    parts.push(corners_table(prediction))
  }

  is_complete = prediction.lost_corners.all((_, location) => location is not none)
  Report {
    text: parts.join("\n"),
    is_complete,
    has_poor_fit: quality.is_poor,
    has_large_misclosure,
  }
}

fn adjusted_report(survey: Survey, monuments: Monuments) -> Report {
  claim result.is_complete == is_solved(survey, monuments, :adjusted)
  claim result.has_poor_fit == fits_poorly(survey, monuments, :adjusted)
  claim result.has_large_misclosure == closes_badly(survey, monuments, :adjusted)

  found = Adjustment.of(survey, monuments) catch refusal {
    joining = traverse.roles(survey.lines, monuments).map(role => role is :on_traverse)
    text = refusal_text(survey, :adjusted, refusal, joining)
    return Report { text, is_complete: false, has_poor_fit: false, has_large_misclosure: false }
  }

  has_large_misclosure = found.checks.any(check => check is :residual(miss) and miss.is_too_large)
  var parts: List<Text> = [
    heading(found.tag, :adjusted, summary(found.correction, found.quality, has_large_misclosure)),
    ties_table(found.ties, found.correction),
  ]
  if not found.other_lines.is_empty() {
    parts.push(other_lines_table(found.other_lines, found.checks.map(check_text), found.correction))
  }

  if not found.lost_corners.is_empty() { parts.push(adjusted_corners_table(found.lost_corners)) }

  is_complete = found.lost_corners.all((_, position) => position is not none)
  Report {
    text: parts.join("\n"),
    is_complete,
    has_poor_fit: found.quality.is_poor,
    has_large_misclosure,
  }
}

// `joining` says, for each of the survey's lines, whether it joins monuments by that method.
fn refusal_text(survey: Survey, method: Method, refusal: Refusal, joining: [Bool]) -> Text {
  reason = match refusal {
    :too_few_lines => "fewer than two independent lines join recovered monuments"
    :lines_cancel_out => "the lines between recovered monuments contradict each other"
  }

  var rows: List<List<Text>> = [record_headings + ["Joins monuments"]]
  for at, line in survey.lines {
    rows.push(record_cells(line) + [if joining[at] { "yes" } else { "no" }])
  }

  heading(survey.tag, method, [["No fit", reason]])
    + "\n"
    + titled("Lines left uncorrected", rows, line_alignments)
}

fn summary(
  correction: Correction,
  quality: Quality,
  has_large_misclosure: Bool,
) -> List<List<Text>> {
  var facts: List<List<Text>> = [
    ["Declination", declination_text(correction.declination)],
    ["Chain length", correction.chain_length.to_fixed(4)],
    ["RMS residual", measure(quality.rms_residual)],
  ]
  if quality.is_poor {
    facts.push(["Warning", "poor fit, so check the lines and monuments"])
  }

  if has_large_misclosure {
    facts.push(["Warning", "large misclosure, so check the lines and monuments"])
  }

  facts
}

fn heading(tag: Tag, method: Method, facts: List<List<Text>>) -> Text {
  var rows: List<List<Text>> = [["Crew", tag.crew], ["Survey date", "{tag.date}"]]
  if method is :adjusted { rows.push(["Method", "adjusted"]) }
  unicode.format_table(rows + facts, [])
}

fn ties_table(ties: [Tie], correction: Correction) -> Text {
  var rows: List<List<Text>> = [record_headings + ["Corrected", "Length", "Resid N", "Resid E"]]
  for tie in ties {
    rows.push(corrected_cells(tie.line, correction) + vector_cells(correction.residual(tie)))
  }

  titled("Lines in the fit", rows, line_alignments + [:right, :right, :right])
}

fn other_lines_table(lines: [Line], results: [Text], correction: Correction) -> Text {
  var rows: List<List<Text>> = [record_headings + ["Corrected", "Length", "Result"]]
  for at, line in lines { rows.push(corrected_cells(line, correction) + [results[at]]) }

  titled("Other lines", rows, line_alignments + [:right])
}

fn outcome_text(outcome: Outcome) -> Text {
  match outcome {
    :locates(corner) => "locates {corner}"
    :checks(misclosure) => "misclosure {miss_text(misclosure)}"
    :unconnected => no_route
  }
}

fn check_text(check: Check) -> Text {
  match check {
    :residual(residual) => "residual {miss_text(residual)}"
    :unchecked => "no check"
    :unconnected => no_route
  }
}

fn miss_text(miss: Miss) -> Text {
  mark = if miss.is_too_large { ", too large" } else { "" }
  "N {measure(miss.offset.x)} E {measure(miss.offset.y)}{mark}"
}

fn corners_table(prediction: Prediction) -> Text {
  var rows: List<List<Text>> = [["Corner", "Northing", "Easting", "Run from", "Links"]]
  for name, location in prediction.lost_corners {
    var row: List<Text> = [name]
    row += match location {
      some(found) => vector_cells(found.position) + [found.monument, "{found.links}"]
      none => ["unknown", "unknown"]
    }

    rows.push(row)
  }

  titled("Predicted corners", rows, [:left, :right, :right, :left, :right])
}

fn adjusted_corners_table(lost_corners: Map<Text, Vector?>) -> Text {
  var rows: List<List<Text>> = [["Corner", "Northing", "Easting"]]
  for name, position in lost_corners {
    var row: List<Text> = [name]
    row += match position {
      some(found) => vector_cells(found)
      none => ["unknown", "unknown"]
    }

    rows.push(row)
  }

  titled("Predicted corners", rows, [:left, :right, :right])
}

const no_route = "no route from a monument"
const record_headings: List<Text> = ["Row", "From", "To", "Record", "Links"]
const line_alignments: List<Align> = [:right, :left, :left, :left, :right, :left]

fn record_cells(line: Line) -> List<Text> {
  ["{line.row}", line.from, line.to, bearing.write(line.azimuth), "{line.links}"]
}

fn corrected_cells(line: Line, correction: Correction) -> List<Text> {
  offset = correction.apply(line)
  minutes = rounded(space.angle_of(offset).to_degrees() * 60.0).floor_mod(bearing.full_turn)
  record_cells(line) + [bearing.write(minutes), measure(offset.length())]
}

fn vector_cells(vector: Vector) -> List<Text> { [measure(vector.x), measure(vector.y)] }

fn titled(title: Str, rows: [List<Text>], alignments: [Align]) -> Text {
  "{title}\n{unicode.format_table(rows, alignments)}"
}

// To a tenth of a minute, as in 7°30.5' E.
fn declination_text(radians: F64) -> Text {
  signed_tenths = rounded(radians.to_degrees() * 600.0)
  side = if signed_tenths > 0 { " E" } else if signed_tenths < 0 { " W" } else { "" }
  tenths = signed_tenths.abs()
  "{tenths / 600}°{(tenths % 600 / 10).zero_pad(2)}.{tenths % 10}'{side}"
}

fn rounded(angle: F64) -> Int { angle.round().to_int() else panic("an angle is finite") }

// Rounding first keeps a tiny negative number from printing as -0.000.
fn measure(number: F64) -> Text { number.round_to(3).to_fixed(3) }

test "rounding a declination carries into the minutes and degrees" {
  expect declination_text(7.5.to_radians()) == "7°30.0' E"
  expect declination_text((-7.9999).to_radians()) == "8°00.0' W"
  expect declination_text(-1e-9) == "0°00.0'"
}

expect measure(-1e-9) == "0.000"
