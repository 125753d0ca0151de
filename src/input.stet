// Turns the cells of the surveyor's two CSV files into record lines and monuments.
import csv
import time
import ./bearing
import ./checks
import ./distance
import ./mistake { Mistake }
import ./monuments { Coordinate, Monuments }
import ./names
import ./sheet { Sheet, has_one_line_rows, rows_in }
import ./survey { Line, Tag }

pub fn read_lines(text: Str) -> List<Line> {
  claim if succeeds { result.size == rows_in(text) }
  claim if succeeds {
    every line in result { checks.is_written_out(line) }
  }

  claim if succeeds { has_one_line_rows(csv.without_bom(text, true)) }

  var lines = List<Line>()
  var sheet = Sheet.open(text, ["crew", "date", "from", "to", "bearing", "chains", "links"])
  header_row = sheet.row()
  while sheet.next_row() {
    invariant sheet.is_plain() and lines.size + sheet.rows_left() == rows_in(text)

    lines.push(line_in(sheet))
  }

  if lines.is_empty() {
    fail Mistake { row: header_row, message: "there are no record lines" }
  }

  lines
}

pub fn read_monuments(text: Str) -> Monuments {
  claim if succeeds { result.positions.size == rows_in(text) }
  claim if succeeds {
    every name, _ in result.positions { not names.is_ditto(name) }
  }

  claim if succeeds { has_one_line_rows(csv.without_bom(text, true)) }

  var found = Monuments.new()
  var sheet = Sheet.open(text, ["name", "northing", "easting"])
  while sheet.next_row() {
    invariant found.positions.size + sheet.rows_left() == rows_in(text)

    name = name_in(sheet, "name")
    (northing, easting) = (coordinate_in(sheet, "northing"), coordinate_in(sheet, "easting"))
    found.add(name, northing, easting) catch conflict {
      fail sheet.mistake(match conflict {
        :same_name => "monument {name} is listed twice"
        :same_but_for_case(clash) => clash.message()
      })
    }
  }

  found
}

fn line_in(sheet: Sheet) -> Line {
  crew = name_in(sheet, "crew")
  date =
    time.Date.read(sheet.cell("date")) else fail sheet.expected("date", "a date such as 1887-06-14")
  (from, to) = (name_in(sheet, "from"), name_in(sheet, "to"))

  // `checks.check_ends` would refuse this too, but not until both files were read. It's refused
  // here so that the mistake that's reported is the first in the file.
  if from == to { fail sheet.mistake("the line starts and ends at {from}") }

  azimuth = bearing.read(sheet.cell("bearing"))
    else fail sheet.expected("bearing", "whole degrees and minutes up to 90°, such as N 42°15' E")
  links = distance.in_links(whole_number_in(sheet, "chains"), whole_number_in(sheet, "links"))
    else fail sheet.mistake("the distance has to be from 1 to 4,294,967,295 links")
  Line { row: sheet.row(), tag: Tag { crew, date }, from, to, azimuth, links }
}

fn name_in(sheet: Sheet, column: Str) -> Text {
  typed = sheet.cell(column)
  if typed.is_empty() { fail sheet.expected(column, "a name") }

  name = names.normalized(typed)
  if names.is_ditto(name) {
    fail sheet.mistake("{column} is a ditto mark, but has to be written out")
  }

  name
}

fn whole_number_in(sheet: Sheet, column: Str) -> Int {
  sheet.cell(column).parse_digits(10) else fail sheet.expected(column, "a whole number, 0 or more")
}

fn coordinate_in(sheet: Sheet, column: Str) -> Coordinate {
  number = sheet.cell(column).to_float() else fail sheet.expected(column, "a number")
  Coordinate.of(number) else fail sheet.expected(column, "a number from -1e12 to 1e12")
}
