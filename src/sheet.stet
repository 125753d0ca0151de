// Reads the rows of a CSV file, and finds their cells by heading. It knows nothing of surveys.
import csv
import unicode
import ./mistake { Mistake }

// The number of rows below the header that have something in them.
pub spec fn rows_in(file: [u8]) -> Int {
  filled_rows(csv.after_records(csv.without_bom(file, true), ',', false, 1))
}

spec fn filled_rows(text: [u8]) -> Int {
  csv.table_of(text, ',').count(row => not is_blank_row(row))
}

spec fn is_blank_row(cells: [List<u8>]) -> Bool {
  every cell in cells {
    every n in utf8_chars(cell) { is_blank_char(n) }
  }
}

// No cell has a line break in it, so no row has swallowed another.
pub spec fn has_one_line_rows(text: [u8]) -> Bool {
  every row in csv.table_of(text, ',') {
    every cell in row { not cell.has('\n') and not cell.has('\r') }
  }
}

// A file that's being read, a row at a time. The header is kept here because the library's
// `named_reader` refuses any repeated heading, even one that's never read.
pub type Sheet { reader: csv.Reader, headings: List<Text> }

const line_break = "a cell has a line break in it, which a stray quote or a ditto mark can cause"

pub spec fn Sheet.is_plain(self) -> Bool {
  @reader.separator_byte() == ',' and not @reader.is_exact()
}

pub spec fn Sheet.rows_left(self) -> Int { filled_rows(@reader.remaining()) }

// If any cell of the file has a line break, one that's still to be read does.
pub spec fn Sheet.has_passed_no_break(self, file: [u8]) -> Bool {
  has_one_line_rows(@reader.remaining()) == has_one_line_rows(csv.without_bom(file, true))
}

// Reads the header, which has to have each of these columns once.
pub fn Sheet.open(text: Str, columns: [Str]) -> Sheet {
  from text
  claim if succeeds { result.is_plain() and result.rows_left() == rows_in(text) }
  claim if succeeds { result.has_passed_no_break(text) }

  var reader = csv.reader(text, ',')
  _ = read_row(edit reader)
  headings = reader.row.map(cell => unicode.trim(cell).lower_ascii())
  sheet = Sheet { reader, headings }
  for column in columns {
    match sheet.headings.count(heading => heading == column) {
      0 => fail sheet.mistake("the header has no {column} column")
      1 => {}
      else => fail sheet.mistake("the header has more than one {column} column")
    }
  }

  sheet
}

// Moves to the next row that has something in it, or returns false if there's none.
pub fn Sheet.next_row(edit self) -> Bool {
  proved require @is_plain()
  spec left = (old self).rows_left()
  spec is_unbroken = has_one_line_rows((old @reader).remaining())
  claim @is_plain()
  claim if succeeds {
    is_unbroken == (not result or has_one_line_rows(@reader.remaining()))
  }

  claim if succeeds {
    if result { @rows_left() == left - 1 } else { left == 0 }
  }

  while read_row(edit @reader) {
    invariant @is_plain() and @rows_left() == left
    invariant has_one_line_rows(@reader.remaining()) == is_unbroken

    if @reader.row.size != @headings.size {
      fail @mistake("a row has a different number of cells than the header")
    }

    // A spreadsheet saves an empty row as a line of commas.
    if not @reader.row.all(cell => cell.is_blank()) { return true }
  }

  false
}

// To CSV, stray quotes in two rows go around one cell, and the two rows become one. That can't be
// told from a real note of two lines, so no cell may have a line break.
fn read_row(edit reader: csv.Reader) -> Bool {
  has_row = reader.next() catch e {
    if e.kind is :bare_cr {
      fail Mistake { row: reader.line, message: "{e.kind.message()}, so {line_break}" }
    }

    fail Mistake { row: e.line, message: "{e.kind.message()}" }
  }

  if has_row and reader.row.any(cell => cell.has('\n') or cell.has('\r')) {
    fail Mistake { row: reader.line, message: line_break }
  }

  has_row
}

// The line of the file that the current row is on.
pub fn Sheet.row(self) -> Int { @reader.line }

pub fn Sheet.cell(self, column: Str) -> Str {
  at = @headings.find_where(heading => heading == column)
    else panic("the header was checked for {column}")
  unicode.trim(@reader.row[at])
}

pub fn Sheet.expected(self, column: Str, wanted: Str) -> Mistake {
  @mistake("{column} is \"{@cell(column)}\", but has to be {wanted}")
}

pub fn Sheet.mistake(self, message: Str) -> Mistake { Mistake { row: @row(), message } }
