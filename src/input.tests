import vectors { vec2 }
import ./helpers { lines_header, monument_columns, monuments_header, read_rows, report_of, tag }
import ./method { Method }

test "a record line is read, from columns in any order and among others" {
  text = "\u{feff}Links, Chains,note,Bearing,To,From,Date,Crew\r\n"
    + ",,,,,,,\r\n"
    + "34,12,oak, N 42°15' E ,\"NE, 12\",A,1887-06-14,Hale\r\n"
  expect read_lines(text)
    == [Line { row: 3, tag: tag(), from: "A", to: "NE, 12", azimuth: 2535, links: 1234 }]
}

test "two columns that aren't read may have the same name" {
  expect read_monuments("name,northing,error,easting,error\nA,1,0.02,2,0.03\n").positions
    == Map.of_pairs([("A", vec2(1.0, 2.0))])
}

table Heading  | typed: Str | cell: Str {
  northing     | "northing" | "1"
  easting      | "Easting"  | "2"
  named        | " name"    | "A"
  renamed      | "NAME"     | "A"
  note         | "note"     | "oak"
  capital_note | "Note"     | "7"
  spaced       | " "        | "8"
  empty        | ""         | ""
}

// Each extra column goes in at some place among the three that are needed.
test "a header is accepted unless it repeats a column that's read" (extras: List<(Heading, u8)>) {
  var columns: List<Heading> = [:named, :northing, :easting]
  var is_repeated = false
  for (heading, place) in extras {
    columns.insert(Int(place) % (columns.size + 1), heading)
    if heading is :northing | :easting | :named | :renamed { is_repeated = true }

    text = "{columns.map(one => one.typed).join(",")}\n{columns.map(one => one.cell).join(",")}\n"
    if is_repeated {
      expect read_monuments(text) fails Mistake { row: 1, .. }
    } else {
      expect read_monuments(text).positions == Map.of_pairs([("A", vec2(1.0, 2.0))])
    }
  }
}

test "a mistake in a record line gives its row and what's wrong" {
  for (row, start) in [
    (",1887-06-14,A,B,N1E,1,0", `crew is "", but has to be a name`),
    ("Hale,1887-02-30,A,B,N1E,1,0", `date is "1887-02-30", but`),
    ("Hale,1887-06-14,A, ,N1E,1,0", `to is "", but`),
    ("Hale,1887-06-14,A,A,N1E,1,0", "the line starts and ends at A"),
    ("Hale,1887-06-14,A,B,N91E,1,0", `bearing is "N91E", but`),
    ("Hale,1887-06-14,A,B,N1E,1.5,0", `chains is "1.5", but`),
    ("Hale,1887-06-14,A,B,N1E,1,-1", `links is "-1", but`),
    ("Hale,1887-06-14,A,B,N1E,1,", `links is "", but`),
    ("Hale,1887-06-14,A,B,N1E,0,0", "the distance has to be"),
    ("Hale,1887-06-14,A,B,N1E,9223372036854775807,0", "the distance has to be"),
    ("Hale,1887-06-14,A,\"B,N1E,1,0", "a quote isn't closed"),
  ] {
    expect read_lines("{lines_header}\n{row}\n") fails Mistake { row: 3, message }
      and message.starts_with(start)
  }
}

test "a file of lines needs its columns, and at least one line" {
  expect read_lines("") fails Mistake { row: 1, message: "the header has no crew column" }
  expect read_lines(lines_header) fails Mistake { row: 1, message: "there are no record lines" }
}

test "a missing column is reported at the header's own row" {
  expect read_lines("\n\ncrew,date\n") fails Mistake { row: 3, .. }
}

test "monuments are read by name" {
  expect read_rows("A, 5000.25, -12\n").positions == Map.of_pairs([("A", vec2(5000.25, -12.0))])
}

test "a mistake in a monument gives its row and what's wrong" {
  for (row, wanted) in [
    ("B,NaN,0", `northing is "NaN", but has to be a number`),
    ("B,0,1e300", `easting is "1e300", but has to be a number from -1e12 to 1e12`),
    (
      "B,-1000000000001,0",
      `northing is "-1000000000001", but has to be a number from -1e12 to 1e12`,
    ),
    ("A,3,4", "monument A is listed twice"),
    ("A,1.0,2.00", "monument A is listed twice"),
    ("a,1.0,2.00", "corners A and a differ only in case"),
  ] {
    expect read_rows("A,1,2\n{row}\n") fails Mistake { row: 3, message } and message == wanted
  }
}

test "blank lines at the top move any mistake down by as many rows" (blanks: u8) {
  top = each("\n", "\r\n").repeat(Int(blanks))
  for (text, at) in [
    ("name,northing\n", 1),
    ("{monument_columns},name\n", 1),
    ("{monument_columns},\"\n", 1),
    ("{monument_columns},\"\nA,1,2,\"\n", 1),
    ("{monuments_header}A,1\n", 2),
    ("{monuments_header}A,1,x\n", 2),
    ("{monuments_header}A,1,2\nA,3,4\n", 3),
  ] {
    expect read_monuments(top + text) fails Mistake { row, .. } and row == at + Int(blanks)
  }

  expect read_lines(top + lines_header) fails Mistake { row, .. } and row == 1 + Int(blanks)
}

test "damaged input is reported or refused, and never causes a panic" (at: u16, byte: u8?) {
  var files = concat([
    "H,1887-06-14,A,B,N 42°15' E,20,0\nH,1887-06-14,B,C,S1W,1,34\nH,1887-06-14,C,D,N9W,1,1\n",
    "|A,0,0\nB,1e3,9.5\nC,-7,1e-9\n",
  ])
  index = Int(at) % files.size
  if byte is some(new_byte) { files[index] = new_byte } else { _ = files.remove(index) }
  (lines, monuments) = files.utf8_lossy().cut('|')
  for method in Method.all {
    text = report_of([lines], monuments else "", method).text catch _ { return }
    expect not text.contains("NaN") and not text.contains("Infinity")
  }
}
