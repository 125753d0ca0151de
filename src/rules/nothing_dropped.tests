// In a file that's accepted, each filled line of text is one record line or one name of a monument.
//
// line_breaks.tests has the ways that a quote could hide a row, and src/model.tests checks that
// each line is reported once.
import ../helpers { line_columns, lines_header, monument_columns, report_of }
import ../input { read_lines, read_monuments }
import ../mistake { Mistake }
import ../printed { table_rows, words_after }
import ../report { Report }

test "a row that's partly filled in, or spoiled, is refused and not skipped" {
  good: List<Text> = ["Hale", "1887-06-14", "A", "B", "N1E", "1", "0"]
  var rows: List<List<Text>> = [good[..6].map(cell => cell), good + ["x"], ["# a remark"]]
  rows.push(["crew", "date", "from", "to", "bearing", "chains", "links"])
  for column in 0..good.size {
    rows.push(List.filled_by(good.size, at => if at == column { good[at] } else { "" }))
    rows.push(List.filled_by(good.size, at => if at == column { "" } else { good[at] }))
  }

  for column in [1, 4, 5, 6] {
    rows.push(List.filled_by(good.size, at => if at == column { "#N/A" } else { good[at] }))
  }

  for row in rows {
    lines = [good, row, good].map(cells => "{cells.join(",")}\n")
    expect report_of(lines, "A,0,0\n") fails Mistake { row: 3, .. }
  }
}

// Cells that a reader might take for a comment, a heading, a missing value or the end of the file.
fn odd_cells() -> List<Text> {
  words: List<Text> = ["//a", "--a", "crew", "from", "name", "#N/A", "null", "END", "0", "Ångström"]
  words + List.filled_by(94, at => "{Char(u8(33 + at))}1")
}

fn quoted(cell: Str) -> Text { "\"{cell.replace("\"", "\"\"")}\"" }

test "no name or note makes a line or a monument vanish" {
  for odd in odd_cells() {
    cell = quoted(odd)
    lines = read_lines(
      "note,{lines_header}"
        + "{cell},{cell},1887-06-14,A,B,N0E,1,0\n"
        + ",{cell},1887-06-14,{cell},B,N90W,1,0\n"
        + ",,,,,,,\n\n"
        + ",{cell},1887-06-14,A,{cell},N45E,1,41"
    )
    monuments = read_monuments("{monument_columns},note\nA,0,0,{cell}\n{cell},66,66,\nB,66,0,")
    text = Report.of(lines, monuments).text
    expect words_after(text, "Crew") == [odd]
    expect table_rows(text, "Lines in the fit").map(row => row[..3].join(" ")).join(" ")
      == "2 A B 3 {odd} B 6 A {odd}"
  }
}

// Every way to type up to three cells of notes, with ditto marks, inch marks and proper quotes.
fn typed_notes() -> List<List<Text>> {
  var rows: List<List<Text>> = [[]]
  for size in 0..3 {
    for row in rows.filter(row => row.size == size) {
      for cell in ["oak", "", `"`, `" `, `"oak`, `12"`, `"oak, ash"`] {
        rows.push(row + ["{cell}"])
      }
    }
  }

  rows
}

fn among(notes: [Text], at: Int, cells: Str) -> Text {
  (notes[..at] + ["{cells}"] + notes[at..]).join(",")
}

test "however notes are typed, every monument is read or the file is refused" {
  at = each(0..=3)
  ending = each("\n", "\r\n")
  header_row = among(["x", "y", "z"], at, monument_columns)
  choices = typed_notes().filter(notes => notes.size >= at)
  for first in choices {
    for second in choices {
      text = [header_row, among(first, at, "A,1,2"), among(second, at, "B,3,4")].join(ending)
      found = read_monuments(text) catch _ {
        // A refusal needs a short row or a stray quote.
        notes = first + second
        expect notes.size < 6 or notes.any(cell => cell.count(`"`) == 1)
        continue
      }

      expect found.positions.keys() == ["A", "B"]
    }
  }
}

table Note | typed: Str {
  left_off | ""
  empty    | ","
  word     | ",oak"
  quoted   | `,"oak, 12"" ash"`
  ditto    | `,"`
  unclosed | `,"Big oak`
  inches   | `,cap 2"`
}

type Typed = blank | empty_row | filled(Note, Note)

// `cells` is what a filled row has before its two notes.
fn Typed.text(self, cells: Str) -> Text {
  match self {
    :blank => ""
    :empty_row => ",".repeat(cells.count(",") + 2)
    :filled(first, second) => "{cells}{first.typed}{second.typed}"
  }
}

test "each filled line of text in an accepted file is one line or monument" (drawn: List<Typed>) {
  ending = each("\n", "\r\n")

  // A long file nearly always has a mistake, so this tries each short stretch of it.
  for start in 0..drawn.size {
    var lines = "{line_columns},note,by"
    var monuments = "{monument_columns},note,by"
    var filled = List<Int>()
    for at, typed in drawn[start..].first_items(4) {
      row = at + 2
      lines += ending + typed.text("Hale,1887-06-14,A,B,N1E,1,0")
      monuments += ending + typed.text("M{row},{row},0")
      if typed is :filled(_, _) { filled.push(row) }

      expect (read_lines(lines).map(line => line.row) catch _ { filled }) == filled
      found = read_monuments(monuments) catch _ { continue }
      expect found.positions.keys() == filled.map(number => "M{number}")
    }
  }
}
