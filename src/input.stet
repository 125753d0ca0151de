// Reads the surveyor's two CSV files.
import csv
import time
import unicode
import ./bearing
import ./distance
import ./monuments { Coordinate, Monuments }
import ./names
import ./survey { Line, Tag }

// `row` counts the file's lines, from 1.
pub data Mistake { row: Int, message: Text }

// The number of rows below the header that have something in them.
spec fn rows_in(file: [u8]) -> Int {
  filled_rows(csv.after_records(csv.without_bom(file, true), ',', false, 1))
}

spec fn filled_rows(text: [u8]) -> Int {
  csv.table_of(text, ',').count(row => not is_blank_row(row))
}

spec fn is_blank_row(cells: [List<u8>]) -> Bool {
  every cell in cells {
    every n in utf8_chars(cell) { is_blank_char(n) }
  }
}

// No cell has a line break in it, so no row has swallowed another.
spec fn has_one_line_rows(text: [u8]) -> Bool {
  every row in csv.table_of(text, ',') {
    every cell in row { not cell.has('\n') and not cell.has('\r') }
  }
}

spec fn is_written_out(line: Line) -> Bool {
  not (names.is_ditto(line.tag.crew) or names.is_ditto(line.from) or names.is_ditto(line.to))
}

pub spec fn has_no_ditto(lines: [Line], monuments: Monuments) -> Bool {
  (every line in lines { is_written_out(line) })
    and every name, _ in monuments.positions { not names.is_ditto(name) }
}

pub fn read_lines(text: Str) -> List<Line> {
  claim if succeeds { result.size == rows_in(text) }
  claim if succeeds {
    every line in result { is_written_out(line) }
  }

  claim if succeeds { has_one_line_rows(csv.without_bom(text, true)) }

  var lines = List<Line>()
  var sheet = open(text, ["crew", "date", "from", "to", "bearing", "chains", "links"])
  header_row = sheet.reader.line
  while sheet.next_row() {
    invariant sheet.is_plain() and lines.size + sheet.rows_left() == rows_in(text)

    lines.push(sheet.record_line())
  }

  if lines.is_empty() {
    fail Mistake { row: header_row, message: "there are no record lines" }
  }

  lines
}

pub fn read_monuments(text: Str) -> Monuments {
  claim if succeeds { result.positions.size == rows_in(text) }
  claim if succeeds {
    every name, _ in result.positions { not names.is_ditto(name) }
  }

  claim if succeeds { has_one_line_rows(csv.without_bom(text, true)) }

  var found = Monuments.new()
  var sheet = open(text, ["name", "northing", "easting"])
  while sheet.next_row() {
    invariant found.positions.size + sheet.rows_left() == rows_in(text)

    name = sheet.name("name")
    (northing, easting) = (sheet.coordinate("northing"), sheet.coordinate("easting"))
    found.add(name, northing, easting) catch conflict {
      fail sheet.mistake(match conflict {
        :same_name => "monument {name} is listed twice"
        :differs_only_in_case_from(other) => differ_in_case(other, name)
      })
    }
  }

  found
}

// Fails at the first line that runs from one of a monument's names to another.
pub fn check_ends(lines: [Line], monuments: Monuments) {
  claim succeeds == has_different_ends(lines, monuments)

  for line in lines {
    if monuments.is_same_corner(line.from, line.to) {
      message = "the line starts and ends at one monument, since {line.from} and {line.to} "
        + "have the same coordinates"
      fail Mistake { row: line.row, message }
    }
  }
}

pub spec fn has_different_ends(lines: [Line], monuments: Monuments) -> Bool {
  every line in lines {
    line.from != line.to and not monuments.is_one_place(line.from, line.to)
  }
}

// Fails at the first line that has a monument's name, or an earlier corner's, in another case.
pub fn check_spellings(lines: [Line], monuments: Monuments) {
  claim succeeds == has_one_spelling_each(lines, monuments)

  var spellings = copy monuments.names_by_lower_case
  for at, line in lines {
    invariant every key, name in spellings {
      name.lower_ascii() == key and is_corner(name, lines, monuments)
    }

    invariant every name: Text {
      if is_corner(name, lines[..at], monuments) { spellings.get(name.lower_ascii()) == name }
    }

    note_spelling(edit spellings, line.from, line.row)
    note_spelling(edit spellings, line.to, line.row)
  }
}

fn note_spelling(edit spellings: Map<Text, Text>, name: Str, row: Int) {
  first = spellings.get_or_insert(name.lower_ascii(), name)
  if first != name { fail Mistake { row, message: differ_in_case(first, name) } }
}

// No two corners have names that differ only in the case of A to Z.
pub spec fn has_one_spelling_each(lines: [Line], monuments: Monuments) -> Bool {
  every a: Text {
    every b: Text {
      if is_corner(a, lines, monuments) and is_corner(b, lines, monuments) {
        a == b or a.lower_ascii() != b.lower_ascii()
      }
    }
  }
}

spec fn is_corner(name: Str, lines: [Line], monuments: Monuments) -> Bool {
  monuments.positions.has(name) or any line in lines { line.from == name or line.to == name }
}

fn differ_in_case(first: Str, second: Str) -> Text {
  "corners {first} and {second} differ only in case"
}

// A file that's being read, a row at a time. The header is kept here because the library's
// `named_reader` refuses any repeated heading, even one that's never read.
type Sheet { reader: csv.Reader, headings: List<Text> }

const line_break = "a cell has a line break in it, which a stray quote or a ditto mark can cause"

spec fn Sheet.is_plain(self) -> Bool { @reader.separator_byte() == ',' and not @reader.is_exact() }

spec fn Sheet.rows_left(self) -> Int { filled_rows(@reader.remaining()) }

// If any cell of the file has a line break, one that's still to be read does.
spec fn Sheet.has_passed_no_break(self, file: [u8]) -> Bool {
  has_one_line_rows(@reader.remaining()) == has_one_line_rows(csv.without_bom(file, true))
}

// Reads the header, which has to have each of these columns once.
fn open(text: Str, columns: [Str]) -> Sheet {
  from text
  claim if succeeds { result.is_plain() and result.rows_left() == rows_in(text) }
  claim if succeeds { result.has_passed_no_break(text) }

  var reader = csv.reader(text, ',')
  _ = read_row(edit reader)
  headings = reader.row.map(cell => unicode.trim(cell).lower_ascii())
  sheet = Sheet { reader, headings }
  for column in columns {
    match sheet.headings.count(heading => heading == column) {
      0 => fail sheet.mistake("the header has no {column} column")
      1 => {}
      else => fail sheet.mistake("the header has more than one {column} column")
    }
  }

  sheet
}

// Moves to the next row that has something in it, or returns false if there's none.
fn Sheet.next_row(edit self) -> Bool {
  proved require @is_plain()
  spec left = (old self).rows_left()
  spec is_unbroken = has_one_line_rows((old @reader).remaining())
  claim @is_plain()
  claim if succeeds {
    is_unbroken == (not result or has_one_line_rows(@reader.remaining()))
  }

  claim if succeeds {
    if result { @rows_left() == left - 1 } else { left == 0 }
  }

  while read_row(edit @reader) {
    invariant @is_plain() and @rows_left() == left
    invariant has_one_line_rows(@reader.remaining()) == is_unbroken

    if @reader.row.size != @headings.size {
      fail @mistake("a row has a different number of cells than the header")
    }

    // A spreadsheet saves an empty row as a line of commas.
    if not @reader.row.all(cell => cell.is_blank()) { return true }
  }

  false
}

// To CSV, stray quotes in two rows go around one cell, and the two rows become one. That can't be
// told from a real note of two lines, so no cell may have a line break.
fn read_row(edit reader: csv.Reader) -> Bool {
  has_row = reader.next() catch e {
    if e.kind is :bare_cr {
      fail Mistake { row: reader.line, message: "{e.kind.message()}, so {line_break}" }
    }

    fail Mistake { row: e.line, message: "{e.kind.message()}" }
  }

  if has_row and reader.row.any(cell => cell.has('\n') or cell.has('\r')) {
    fail Mistake { row: reader.line, message: line_break }
  }

  has_row
}

fn Sheet.record_line(self) -> Line {
  crew = @name("crew")
  date = time.Date.read(@cell("date")) else fail @expected("date", "a date such as 1887-06-14")
  (from, to) = (@name("from"), @name("to"))
  if from == to { fail @mistake("the line starts and ends at {from}") }

  azimuth = bearing.read(@cell("bearing"))
    else fail @expected("bearing", "whole degrees and minutes up to 90°, such as N 42°15' E")
  links = distance.in_links(@whole_number("chains"), @whole_number("links"))
    else fail @mistake("the distance has to be from 1 to 4,294,967,295 links")
  Line { row: @reader.line, tag: Tag { crew, date }, from, to, azimuth, links }
}

fn Sheet.name(self, column: Str) -> Text {
  typed = @cell(column)
  if typed.is_empty() { fail @expected(column, "a name") }

  name = names.normalized(typed)
  if names.is_ditto(name) {
    fail @mistake("{column} is a ditto mark, but has to be written out")
  }

  name
}

fn Sheet.whole_number(self, column: Str) -> Int {
  @cell(column).parse_digits(10) else fail @expected(column, "a whole number, 0 or more")
}

fn Sheet.coordinate(self, column: Str) -> Coordinate {
  number = @cell(column).to_float() else fail @expected(column, "a number")
  Coordinate.of(number) else fail @expected(column, "a number from -1e12 to 1e12")
}

fn Sheet.cell(self, column: Str) -> Str {
  at = @headings.find_where(heading => heading == column)
    else panic("the header was checked for {column}")
  unicode.trim(@reader.row[at])
}

fn Sheet.expected(self, column: Str, wanted: Str) -> Mistake {
  @mistake("{column} is \"{@cell(column)}\", but has to be {wanted}")
}

fn Sheet.mistake(self, message: Str) -> Mistake { Mistake { row: @reader.line, message } }
