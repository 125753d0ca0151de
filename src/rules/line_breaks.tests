// No cell may have a line break. Stray quotes in two rows, such as ditto or inch marks, go around
// one, and would hide a row.
import server/scenarios { CommandResult }
import ../helpers { line_columns, lines_header, monument_columns }
import ../input { read_lines, read_monuments }
import ../main { expect_refusal, run_compass, with_files }
import ../mistake { Mistake }
import ../samples { hale_lines, hale_monuments, hale_report }

const line_break = "a cell has a line break in it, which a stray quote or a ditto mark can cause"

// Returns the file with a line break in one cell, before, inside or after its text.
fn with_break(rows: [Str], row: Int, column: Int) -> Text {
  var sheet = rows.map(one => one.split(',').map(cell => "{cell}"))
  cell = sheet[row][column]
  at = min(each(0, 1, 99), cell.size)
  (quote, mark) = each((`"`, "\n"), (`"`, "\r\n"), (`"`, "\r"), ("", "\r "), ("", "\r\r "))
  sheet[row][column] = "{quote}{cell[..at]}{mark}{cell[at..]}{quote}"
  sheet.map(cells => cells.join(",")).join(each("\n", "\r\n"))
}

fn is_line_break(message: Str) -> Bool {
  ["line break", "stray quote", "ditto mark"].all(words => message.contains(words))
}

test "a line break in any cell of the lines is refused at its row" {
  rows = ["{line_columns},note", ",,,,,,,", "H,1887-06-14,A,B,N1E,1,0,oak"]
  at = each(0..3)
  expect read_lines(with_break(rows, at, each(0..8))) fails Mistake { row, message }
    and row == at + 1
    and is_line_break(message)
}

test "a line break in any cell of the monuments is refused at its row" {
  rows = ["note,{monument_columns}", ",,,", "oak,Oak,10,20"]
  at = each(0..3)
  expect read_monuments(with_break(rows, at, each(0..4))) fails Mistake { row, message }
    and row == at + 1
    and is_line_break(message)
}

test "a row with two line breaks is refused where it starts" {
  expect read_monuments("{monument_columns},note,by\nA,1,2,\"a\nb\",c\rd\n") fails Mistake {
    row: 2,
    message,
  } and is_line_break(message)
}

test "a real note is refused too, if it has a line break" {
  note = "\"Stone, 6 by 8, marked X, in a mound,\nunder the fence, 12\"\" deep\""
  for text in [
    "{monument_columns},note\nA,1,2,{note}\nB,3,4,\n",
    "{monument_columns},note\nA,1,2,\"oak\nB,3,4\"\n",
    "note,{monument_columns}\n\"oak,A,1\nash\",B,3,4\n",
  ] {
    expect read_monuments(text) fails Mistake { row: 2, message } and message == line_break
  }

  lines = "note,{lines_header}\"oak, 12 in.\nblazed\",Hale,1887-06-14,A,B,N1E,1,0\n"
    + ",Hale,1887-06-14,B,C,N1E,1,0"
  expect read_lines(lines) fails Mistake { row: 2, message } and message == line_break
}

test "a file whose rows end in a CR alone is told so" {
  expect read_monuments("{monument_columns}\rA,1,2\r") fails Mistake { row: 1, message }
    and message == "a CR isn't followed by an LF, so {line_break}"
}

test "a note of two lines is refused, at the row where it starts" with scenarios {
  lines = """
    {line_columns},note
    Hale,1887-06-14,Stone,Oak,N 42°15' E,20,0,
    Hale,1887-06-14,Oak,Pipe,S 47°45' E,12,34,"crosses creek
    then rises"
    Hale,1887-06-14,Pipe,Post,S 42°15' W,20,3,
    Hale,1887-06-14,Post,Stone,N 47°45' W,12,34,

    """
  expect_refusal(lines, hale_monuments, "lines.csv:3: {line_break}")
}

test "quoted notes on one line, in a CRLF file, change nothing" with scenarios {
  monuments = "{monument_columns},note\r\n"
    + "Stone,5000.00,2000.00,\"sandstone, 12 in, marked X, firm\"\r\n"
    + "Oak,5854.76,3009.35,\"24\"\" oak\"\r\n"
    + "Pipe,5232.08,3536.92,\r\n"
  with_files(hale_lines, monuments, () => {
    expect run_compass() == CommandResult { stdout: hale_report }
  })
}

test "stray quotes in two rows can't hide a line or a monument" {
  expect read_lines("""
    {line_columns},note
    Hale,1887-06-14,Stone,Oak,N 42°15' E,20,0,plat 12
    Hale,1887-06-14,Oak,Pipe,S 47°45' E,12,34,"
    Hale,1887-06-14,Pipe,Post,S 42°15' W,20,3,"
    """) fails Mistake { row: 3, message }
    and message == line_break
  expect read_monuments(
    "name,kind,northing,easting\nA,stone,1,2\nB,\",3,4\nC,\",5,6\n"
  ) fails Mistake { row: 3, message: reason } and reason == line_break
}

test "two stray quotes are refused in any column, however far apart" {
  var cells: List<Text> = ["Hale", "1887-06-14", "A", "B", "N1E", "1", "0", "oak"]
  ending = each("\n", "\r\n")
  plain = cells.join(",") + ending
  cells[each(0..8)] = `"`
  stray = cells.join(",") + ending
  text = "{line_columns},note\n" + stray + plain.repeat(each(0, 1, 3)) + stray
  expect read_lines(text) fails Mistake { row: 2, message } and message == line_break
}

test "three columns of stray quotes can't hide a line" {
  expect read_lines("""
    {line_columns},township,range,section
    Hale,1887-06-14,Oak,Pipe,S 47°45' E,12,34,4N,2W,12
    Hale,1887-06-14,Pipe,Post,S 42°15' W,20,3,",","
    Hale,1887-06-14,Post,Stone,N 47°45' W,12,34,",","
    """) fails Mistake { row: 3, message }
    and message == line_break
}

test "a stray quote can't hide a monument whose last cell was left off" {
  expect read_monuments("""
    {monument_columns},kind,found by
    A,1,2,stone,Lee
    B,3,4,oak,"
    C,5,6,"
    """) fails Mistake { row: 3, message }
    and message == line_break
}

test "a quote in the header can't hide a monument" {
  expect read_monuments("{monument_columns},\"\nA,1,2,\"\nB,3,4,\n") fails Mistake {
    row: 1,
    message,
  } and message == line_break
}

test "an unclosed quote and a later inch mark can't hide a monument" with scenarios {
  monuments = """
    {monument_columns},note,by
    Stone,5000.00,2000.00,,
    Oak,5854.76,3009.35,,
    Pipe,5232.08,3536.92,"Big oak
    Post,4377.00,2527.00,cap 2",JB

    """
  expect_refusal(hale_lines, monuments, "monuments.csv:4: {line_break}")
}
