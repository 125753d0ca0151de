// Reads the surveyor's two CSV files.
import csv
import time
import unicode
import ./bearing
import ./distance
import ./monuments { Coordinate, Monuments }
import ./survey { Line, Tag }

// `row` counts the file's lines, from 1.
pub data Mistake { row: Int, message: Text }

// The number of rows below the header that have something in them.
spec fn rows_in(file: [u8]) -> Int {
  filled_rows(csv.after_records(csv.without_bom(file, true), ',', false, 1))
}

spec fn filled_rows(text: [u8]) -> Int {
  csv.table_of(text, ',').count(row => not is_blank_row(row))
}

spec fn is_blank_row(cells: [List<u8>]) -> Bool {
  every cell in cells {
    every n in utf8_chars(cell) { is_blank_char(n) }
  }
}

pub fn read_lines(text: Str) -> List<Line> {
  claim if succeeds { result.size == rows_in(text) }

  var lines = List<Line>()
  var reader = open(text, ["crew", "date", "from", "to", "bearing", "chains", "links"])
  while next_row(edit reader) {
    invariant is_plain(reader) and lines.size + filled_rows(reader.remaining()) == rows_in(text)

    lines.push(Row { reader }.record_line())
  }

  if lines.is_empty() {
    fail Mistake { row: 1, message: "there are no record lines" }
  }

  lines
}

pub fn read_monuments(text: Str) -> Monuments {
  claim if succeeds { result.positions.size == rows_in(text) }

  var found = Monuments.new()
  var reader = open(text, ["name", "northing", "easting"])
  while next_row(edit reader) {
    invariant found.positions.size + filled_rows(reader.remaining()) == rows_in(text)

    row = Row { reader }
    name = row.name("name")
    (northing, easting) = (row.coordinate("northing"), row.coordinate("easting"))
    found.add(name, northing, easting) catch conflict {
      fail row.mistake(match conflict {
        :same_name => "monument {name} is listed twice"
        :same_position_as(other) => "monuments {other} and {name} have the same coordinates"
      })
    }
  }

  found
}

type Row { reader: read csv.Reader }

const hidden_row = "a quote that starts here hides a later row (is it a ditto mark?)"

spec fn is_plain(reader: csv.Reader) -> Bool {
  reader.separator_byte() == ',' and not reader.is_exact()
}

// Reads the header, which has to have these columns.
fn open(text: Str, columns: [Str]) -> csv.Reader {
  from text
  claim if succeeds {
    is_plain(result) and filled_rows(result.remaining()) == rows_in(text)
  }

  var reader = csv.named_reader(text, ',') catch e { fail malformed(e) }
  if hides_a_row(reader.names) { fail Mistake { row: 1, message: hidden_row } }
  reader.rename_columns(name => unicode.trim(name).lower_ascii()) catch e { fail malformed(e) }
  for column in columns {
    if not reader.names.any(name => name == column) {
      fail Mistake { row: 1, message: "the header has no {column} column" }
    }
  }

  reader
}

// Moves to the next row that has something in it, or returns false if there's none.
fn next_row(edit reader: csv.Reader) -> Bool {
  proved require is_plain(reader)
  spec left = filled_rows((old reader).remaining())
  claim is_plain(reader)
  claim if succeeds {
    if result { filled_rows(reader.remaining()) == left - 1 } else { left == 0 }
  }

  while (reader.next() catch e { fail malformed(e) }) {
    invariant is_plain(reader) and filled_rows(reader.remaining()) == left

    if hides_a_row(reader.row) { fail Mistake { row: reader.line, message: hidden_row } }

    // A spreadsheet saves an empty row as a line of commas.
    if not reader.row.all(cell => cell.is_blank()) { return true }
  }

  false
}

fn malformed(error: csv.ParseError) -> Mistake {
  Mistake { row: error.line, message: "{error.kind.message()}" }
}

// To CSV, stray quotes in two rows go around one cell, and the two rows become one. Such a cell
// starts with the rest of the first row, and ends with the start of the last.
fn hides_a_row(cells: [Text]) -> Bool {
  for before, cell in cells {
    (first_line, some(_)) = cell.cut('\n') else continue

    // The opening quote was all that its column had, so it's a ditto mark.
    if first_line.cut(',').0.is_blank() { return true }

    // Any other quote is stray if the first and last lines have commas enough for whole rows.
    (_, some(last_line)) = cell.cut_last('\n') else continue
    after = cells.size - 1 - before
    if first_line.count(",") >= after and last_line.count(",") >= before { return true }
  }

  false
}

fn Row.record_line(self) -> Line {
  crew = @name("crew")
  date = time.Date.read(@cell("date")) else fail @expected("date", "a date such as 1887-06-14")
  (from, to) = (@name("from"), @name("to"))
  if from == to { fail @mistake("the line starts and ends at {from}") }

  azimuth = bearing.read(@cell("bearing"))
    else fail @expected("bearing", "whole degrees and minutes up to 90°, such as N 42°15' E")
  links = distance.in_links(@whole_number("chains"), @whole_number("links"))
    else fail @mistake("the distance has to be from 1 to 4,294,967,295 links")
  Line { row: @reader.line, tag: Tag { crew, date }, from, to, azimuth, links }
}

fn Row.name(self, column: Str) -> Str {
  name = @cell(column)
  if name.is_empty() { fail @expected(column, "a name") }
  if is_ditto(name) {
    fail @mistake("{column} is a ditto mark, but has to be written out")
  }

  name
}

// Straight and curly quotes, primes, and Unicode's own ditto mark.
const ditto_marks = "\"'“”„‘’\u{2032}\u{2033}\u{3003}"

// Taken as a name, a ditto would make one crew, or one corner, of all that it stands for.
fn is_ditto(name: Str) -> Bool {
  name.chars.all(mark => ditto_marks.chars.has(mark)) or name.lower_ascii() is "ditto" | "do."
}

fn Row.whole_number(self, column: Str) -> Int {
  @cell(column).parse_digits(10) else fail @expected(column, "a whole number, 0 or more")
}

fn Row.coordinate(self, column: Str) -> Coordinate {
  number = @cell(column).to_float() else fail @expected(column, "a number")
  Coordinate.of(number) else fail @expected(column, "a number from -1e12 to 1e12")
}

fn Row.cell(self, column: Str) -> Str {
  unicode.trim(@reader.get(column) else panic("the header was checked for {column}"))
}

fn Row.expected(self, column: Str, wanted: Str) -> Mistake {
  @mistake("{column} is \"{@cell(column)}\", but has to be {wanted}")
}

fn Row.mistake(self, message: Str) -> Mistake { Mistake { row: @reader.line, message } }
