import vectors { vec2 }
import ./helpers { line_columns, lines_header, monument_columns, monuments_header, tag }

test "a record line is read, from columns in any order and among others" {
  text = "\u{feff}Links, Chains,note,Bearing,To,From,Date,Crew\r\n"
    + ",,,,,,,\r\n"
    + "34,12,oak, N 42°15' E ,\"NE, 12\",A,1887-06-14,Hale\r\n"
  expect read_lines(text)
    == [Line { row: 3, tag: tag(), from: "A", to: "NE, 12", azimuth: 2535, links: 1234 }]
}

test "two columns that aren't read may have the same name" {
  expect read_monuments("name,northing,error,easting,error\nA,1,0.02,2,0.03\n").positions
    == Map.of_pairs([("A", vec2(1.0, 2.0))])
}

table Heading  | typed: Str | cell: Str {
  northing     | "northing" | "1"
  easting      | "Easting"  | "2"
  named        | " name"    | "A"
  renamed      | "NAME"     | "A"
  note         | "note"     | "oak"
  capital_note | "Note"     | "7"
  spaced       | " "        | "8"
  empty        | ""         | ""
}

// Each extra column goes in at some place among the three that are needed.
test "a header is accepted unless it repeats a column that's read" (extras: List<(Heading, u8)>) {
  var columns: List<Heading> = [:named, :northing, :easting]
  var is_repeated = false
  for (heading, place) in extras {
    columns.insert(Int(place) % (columns.size + 1), heading)
    if heading is :northing | :easting | :named | :renamed { is_repeated = true }

    text = "{columns.map(one => one.typed).join(",")}\n{columns.map(one => one.cell).join(",")}\n"
    if is_repeated {
      expect read_monuments(text) fails Mistake { row: 1, .. }
    } else {
      expect read_monuments(text).positions == Map.of_pairs([("A", vec2(1.0, 2.0))])
    }
  }
}

test "a mistake in a record line gives its row and what's wrong" {
  for (row, start) in [
    (",1887-06-14,A,B,N1E,1,0", `crew is "", but has to be a name`),
    ("Hale,1887-02-30,A,B,N1E,1,0", `date is "1887-02-30", but`),
    ("Hale,1887-06-14,A, ,N1E,1,0", `to is "", but`),
    ("Hale,1887-06-14,A,A,N1E,1,0", "the line starts and ends at A"),
    ("Hale,1887-06-14,A,B,N91E,1,0", `bearing is "N91E", but`),
    ("Hale,1887-06-14,A,B,N1E,1.5,0", `chains is "1.5", but`),
    ("Hale,1887-06-14,A,B,N1E,1,-1", `links is "-1", but`),
    ("Hale,1887-06-14,A,B,N1E,1,", `links is "", but`),
    ("Hale,1887-06-14,A,B,N1E,0,0", "the distance has to be"),
    ("Hale,1887-06-14,A,B,N1E,9223372036854775807,0", "the distance has to be"),
    ("Hale,1887-06-14,A,\"B,N1E,1,0", "a quote isn't closed"),
  ] {
    expect read_lines("{lines_header}\n{row}\n") fails Mistake { row: 3, message }
      and message.starts_with(start)
  }
}

test "a file of lines needs its columns, and at least one line" {
  expect read_lines("") fails Mistake { row: 1, message: "the header has no crew column" }
  expect read_lines(lines_header) fails Mistake { row: 1, message: "there are no record lines" }
}

test "a missing column is reported at the header's own row" {
  expect read_lines("\n\ncrew,date\n") fails Mistake { row: 3, .. }
}

fn read_rows(rows: Str) -> Monuments { read_monuments("{monuments_header}{rows}") }

test "monuments are read by name" {
  expect read_rows("A, 5000.25, -12\n").positions == Map.of_pairs([("A", vec2(5000.25, -12.0))])
}

test "rows are one monument just when their coordinates are equal as numbers" {
  found =
    read_rows("A,5000,0\nB,5000.00,-0.0\nC,5e3,+0\nD,5000.000000001,0\nE,0,5000\nF,5000,1e-300\n")
  expect found.positions.keys().map(name => found.first_name(name)).join(" ") == "A A A D E F"
}

test "a mistake in a monument gives its row and what's wrong" {
  for (row, wanted) in [
    ("B,NaN,0", `northing is "NaN", but has to be a number`),
    ("B,0,1e300", `easting is "1e300", but has to be a number from -1e12 to 1e12`),
    (
      "B,-1000000000001,0",
      `northing is "-1000000000001", but has to be a number from -1e12 to 1e12`,
    ),
    ("A,3,4", "monument A is listed twice"),
    ("A,1.0,2.00", "monument A is listed twice"),
    ("a,1.0,2.00", "corners A and a differ only in case"),
  ] {
    expect read_rows("A,1,2\n{row}\n") fails Mistake { row: 3, message } and message == wanted
  }
}

test "blank lines at the top move any mistake down by as many rows" (blanks: u8) {
  top = each("\n", "\r\n").repeat(Int(blanks))
  for (text, at) in [
    ("name,northing\n", 1),
    ("{monument_columns},name\n", 1),
    ("{monument_columns},\"\n", 1),
    ("{monument_columns},\"\nA,1,2,\"\n", 1),
    ("{monuments_header}A,1\n", 2),
    ("{monuments_header}A,1,x\n", 2),
    ("{monuments_header}A,1,2\nA,3,4\n", 3),
  ] {
    expect read_monuments(top + text) fails Mistake { row, .. } and row == at + Int(blanks)
  }

  expect read_lines(top + lines_header) fails Mistake { row, .. } and row == 1 + Int(blanks)
}

test "ditto marks can't hide a line or a monument" {
  expect read_lines("""
    {line_columns},note
    Hale,1887-06-14,Stone,Oak,N 42°15' E,20,0,plat 12
    Hale,1887-06-14,Oak,Pipe,S 47°45' E,12,34,"
    Hale,1887-06-14,Pipe,Post,S 42°15' W,20,3,"
    """) fails Mistake { row: 3, message }
    and message == line_break
  expect read_monuments(
    "name,kind,northing,easting\nA,stone,1,2\nB,\",3,4\nC,\",5,6\n"
  ) fails Mistake { row: 3, message: reason } and reason == line_break
}

test "ditto marks are refused in any column, however far apart" {
  var cells: List<Text> = ["Hale", "1887-06-14", "A", "B", "N1E", "1", "0", "oak"]
  ending = each("\n", "\r\n")
  plain = cells.join(",") + ending
  cells[each(0..8)] = `"`
  dittoed = cells.join(",") + ending
  text = "{line_columns},note\n" + dittoed + plain.repeat(each(0, 1, 3)) + dittoed
  expect read_lines(text) fails Mistake { row: 2, message } and message == line_break
}

test "three columns of ditto marks can't hide a line" {
  expect read_lines("""
    {line_columns},township,range,section
    Hale,1887-06-14,Oak,Pipe,S 47°45' E,12,34,4N,2W,12
    Hale,1887-06-14,Pipe,Post,S 42°15' W,20,3,",","
    Hale,1887-06-14,Post,Stone,N 47°45' W,12,34,",","
    """) fails Mistake { row: 3, message }
    and message == line_break
}

test "a ditto mark can't hide a monument whose last cell was left off" {
  expect read_monuments("""
    {monument_columns},kind,found by
    A,1,2,stone,Lee
    B,3,4,oak,"
    C,5,6,"
    """) fails Mistake { row: 3, message }
    and message == line_break
}

// Every way to type up to three cells of notes, with ditto marks, inch marks and proper quotes.
fn typed_notes() -> List<List<Text>> {
  var rows: List<List<Text>> = [[]]
  for size in 0..3 {
    for row in rows.filter(row => row.size == size) {
      for cell in ["oak", "", `"`, `" `, `"oak`, `12"`, `"oak, ash"`] {
        rows.push(row + ["{cell}"])
      }
    }
  }

  rows
}

fn among(notes: [Text], at: Int, cells: Str) -> Text {
  (notes[..at] + ["{cells}"] + notes[at..]).join(",")
}

test "however notes are typed, every monument is read or the file is refused" {
  at = each(0..=3)
  ending = each("\n", "\r\n")
  header_row = among(["x", "y", "z"], at, monument_columns)
  choices = typed_notes().filter(notes => notes.size >= at)
  for first in choices {
    for second in choices {
      text = [header_row, among(first, at, "A,1,2"), among(second, at, "B,3,4")].join(ending)
      found = read_monuments(text) catch _ {
        // A refusal needs a short row or a stray quote.
        notes = first + second
        expect notes.size < 6 or notes.any(cell => cell.count(`"`) == 1)
        continue
      }

      expect found.positions.keys() == ["A", "B"]
    }
  }
}

table Note | typed: Str {
  left_off | ""
  empty    | ","
  word     | ",oak"
  quoted   | `,"oak, 12"" ash"`
  ditto    | `,"`
  unclosed | `,"Big oak`
  inches   | `,cap 2"`
}

type Typed = blank | empty_row | filled(Note, Note)

// `cells` is what a filled row has before its two notes.
fn Typed.text(self, cells: Str) -> Text {
  match self {
    :blank => ""
    :empty_row => ",".repeat(cells.count(",") + 2)
    :filled(first, second) => "{cells}{first.typed}{second.typed}"
  }
}

test "each filled line of text in an accepted file is one line or monument" (drawn: List<Typed>) {
  ending = each("\n", "\r\n")

  // A long file nearly always has a mistake, so this tries each short stretch of it.
  for start in 0..drawn.size {
    var lines = "{line_columns},note,by"
    var monuments = "{monument_columns},note,by"
    var filled = List<Int>()
    for at, typed in drawn[start..].first_items(4) {
      row = at + 2
      lines += ending + typed.text("Hale,1887-06-14,A,B,N1E,1,0")
      monuments += ending + typed.text("M{row},{row},0")
      if typed is :filled(_, _) { filled.push(row) }

      expect (read_lines(lines).map(line => line.row) catch _ { filled }) == filled
      found = read_monuments(monuments) catch _ { continue }
      expect found.positions.keys() == filled.map(number => "M{number}")
    }
  }
}

// Returns the file with a line break in one cell, before, inside or after its text.
fn with_break(rows: [Str], row: Int, column: Int) -> Text {
  var sheet = rows.map(one => one.split(',').map(cell => "{cell}"))
  cell = sheet[row][column]
  at = min(each(0, 1, 99), cell.size)
  (quote, mark) = each((`"`, "\n"), (`"`, "\r\n"), (`"`, "\r"), ("", "\r "), ("", "\r\r "))
  sheet[row][column] = "{quote}{cell[..at]}{mark}{cell[at..]}{quote}"
  sheet.map(cells => cells.join(",")).join(each("\n", "\r\n"))
}

fn is_line_break(message: Str) -> Bool {
  ["line break", "stray quote", "ditto mark"].all(words => message.contains(words))
}

test "a line break in any cell of the lines is refused at its row" {
  rows = ["{line_columns},note", ",,,,,,,", "H,1887-06-14,A,B,N1E,1,0,oak"]
  at = each(0..3)
  expect read_lines(with_break(rows, at, each(0..8))) fails Mistake { row, message }
    and row == at + 1
    and is_line_break(message)
}

test "a line break in any cell of the monuments is refused at its row" {
  rows = ["note,{monument_columns}", ",,,", "oak,Oak,10,20"]
  at = each(0..3)
  expect read_monuments(with_break(rows, at, each(0..4))) fails Mistake { row, message }
    and row == at + 1
    and is_line_break(message)
}

test "a row with two line breaks is refused where it starts" {
  expect read_monuments("{monument_columns},note,by\nA,1,2,\"a\nb\",c\rd\n") fails Mistake {
    row: 2,
    message,
  } and is_line_break(message)
}

// A ditto as a spreadsheet saves it, as autocorrect changes it, and as old plats write it.
const dittos: List<Text> = [
  `""""`,
  `" "" "`,
  "''",
  "“",
  "”",
  "„",
  "‘’",
  "\u{2033}",
  "\u{3003}",
  "ditto",
  "Ditto",
  "do.",
  "Do.",
]

test "a ditto is refused in every column that's read, and ignored in others" {
  column = each(0..8)
  for ditto in dittos {
    var cells: List<Text> = ["oak", "Hale", "1887-06-14", "A", "B", "N1E", "1", "0"]
    above = "note,{lines_header}{cells.join(",")}\n"
    cells[column] = ditto
    text = above + cells.join(",")
    if column == 0 {
      expect read_lines(text).size == 2
    } else {
      expect read_lines(text) fails Mistake { row: 3, .. }
    }
  }
}

test "a ditto isn't a monument's name or coordinate" {
  for ditto in dittos {
    for row in ["{ditto},3,4", "B,{ditto},4", "B,3,{ditto}"] {
      expect read_rows("A,1,2\n{row}\n") fails Mistake { row: 3, .. }
    }
  }
}

table Word | typed: Str | is_ditto: Bool {
  short    | "do"       | true
  capital  | "Do"       | true
  long     | "DITTO"    | true
  same     | "sAmE"     | true
  oak      | "Oak"      | false
  initial  | "D"        | false
  longer   | "Dover"    | false
  ending   | "ado"      | false
  doubled  | "dodo"     | false
  numbered | "do2"      | false
  accented | "dó"       | false
  latin    | "id"       | false
  digit    | "7"        | false
  quarter  | "¼"        | false
  roman    | "Ⅳ"        | false
  arabic   | "٣"        | false
  han      | "石"       | false
}

// Each has no letter or number, so it parts two words.
const gaps = [
  " ",
  ".",
  "-",
  "_",
  `"`,
  `" "`,
  "' '",
  "»",
  "«",
  "\u{201f}",
  "\u{ff02}",
  "\u{3003}",
  "↑",
  "\u{a0}",
  "°",
]

// Returns how the name is read as a crew, at each end of a line and as a monument, or else why not.
fn readings(name: Str) -> List<Text> {
  cell = "\"{name.replace("\"", "\"\"")}\""
  [
    read_lines("{lines_header}{cell},1887-06-14,A,B,N1E,1,0")[0].tag.crew catch e { e.message },
    read_lines("{lines_header}H,1887-06-14,{cell},B,N1E,1,0")[0].from catch e { e.message },
    read_lines("{lines_header}H,1887-06-14,A,{cell},N1E,1,0")[0].to catch e { e.message },
    read_rows("{cell},1,2").positions.keys()[0] catch e { e.message },
  ]
}

fn ditto_refusals() -> List<Text> {
  ["crew", "from", "to", "name"].map(
    column => "{column} is a ditto mark, but has to be written out"
  )
}

test "a name is refused just when it has no word but a ditto's" (drawn: List<(Word?, u8)>) {
  // A long name nearly always has a real word, so this tries each short stretch of one.
  for start in 0..drawn.size {
    var name = "", is_ditto = true
    for (word, gap) in drawn[start..].first_items(3) {
      if word is some(one) {
        name += one.typed
        is_ditto = is_ditto and one.is_ditto
      }

      for typed in [name, name + gaps[Int(gap) % gaps.size]] {
        trimmed = unicode.trim(typed)
        if trimmed.is_empty() { continue }  // A blank cell has its own message.
        expect readings(typed)
          == if is_ditto { ditto_refusals() } else { List.filled(4, "{trimmed}") }
      }

      name += gaps[Int(gap) % gaps.size]
    }
  }
}

test "no punctuation or symbol is a name, in any script" {
  for code in 0..0x2_0000 {
    mark = Char.of(u32(code)) else continue
    if unicode.is_punctuation_or_symbol(mark) { expect readings("{mark}") == ditto_refusals() }
  }
}

test "every invisible character is left out of a name, and isn't a name by itself" {
  for code in 0..0x11_0000 {
    hidden = Char.of(u32(code)) else continue
    if not unicode.is_default_ignorable(hidden) { continue }
    expect readings("{hidden} Pen{hidden}\u{303}a {hidden}") == List.filled(4, "Peña")
    expect readings("{hidden}") == ditto_refusals()
  }
}

test "names are the same if they're canonically equivalent, and not if they're only alike" {
  expect readings(each("Vie\u{323}\u{302}t", "Vie\u{302}\u{323}t", "Vi\u{ea}\u{323}t"))
    == readings("Vi\u{1ec7}t")
  expect readings("\u{212b}s") == readings("\u{c5}s")
  for name in ["¼", "1\u{2044}4", "\u{fb01}r", "Cor\u{a0}1", "Cor  1", "\u{ff21}"] {
    expect readings(name) == List.filled(4, "{name}")
  }
}

test "a name may have a quote mark in it, or start like a ditto" {
  for name in ["O'Hara", "A'", "A''", "“Big” oak", "Do 2", "Dittoe"] {
    expect read_rows("{name},1,2\n").positions.keys() == [name]
  }
}

test "a quote in the header can't hide a monument" {
  expect read_monuments("{monument_columns},\"\nA,1,2,\"\nB,3,4,\n") fails Mistake {
    row: 1,
    message,
  } and message == line_break
}

test "a real note is refused too, if it has a line break" {
  note = "\"Stone, 6 by 8, marked X, in a mound,\nunder the fence, 12\"\" deep\""
  for text in [
    "{monument_columns},note\nA,1,2,{note}\nB,3,4,\n",
    "{monument_columns},note\nA,1,2,\"oak\nB,3,4\"\n",
    "note,{monument_columns}\n\"oak,A,1\nash\",B,3,4\n",
  ] {
    expect read_monuments(text) fails Mistake { row: 2, message } and message == line_break
  }

  lines = "note,{lines_header}\"oak, 12 in.\nblazed\",Hale,1887-06-14,A,B,N1E,1,0\n"
    + ",Hale,1887-06-14,B,C,N1E,1,0"
  expect read_lines(lines) fails Mistake { row: 2, message } and message == line_break
}

test "a file whose rows end in a CR alone is told so" {
  expect read_monuments("{monument_columns}\rA,1,2\r") fails Mistake { row: 1, message }
    and message == "a CR isn't followed by an LF, so {line_break}"
}

test "a pasted no-break space doesn't make a different crew or corner" {
  [line] =
    read_lines("{lines_header}Hale\u{a0},1887-06-14,\u{a0}A,B,N1E,1,0\n") else panic("one line")
  expect (line.tag, line.from) == (tag(), "A")
}
