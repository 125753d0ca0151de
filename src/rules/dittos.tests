// A crew or corner can't be named by a ditto, which has no word but do, ditto or same.
import unicode
import server/scenarios { CommandResult }
import ../helpers { ditto_refusals, lines_header, monuments_header, read_rows, readings }
import ../input { read_lines }
import ../main { expect_refusal, run_compass, with_files }
import ../mistake { Mistake }
import ../samples { four_monuments, hale_fit, hale_heading, hale_monuments }

// A ditto as a spreadsheet saves it, as autocorrect changes it, and as old plats write it.
const dittos: List<Text> = [
  `""""`,
  `" "" "`,
  "''",
  "“",
  "”",
  "„",
  "‘’",
  "\u{2033}",
  "\u{3003}",
  "ditto",
  "Ditto",
  "do.",
  "Do.",
]

test "a ditto is refused in every column that's read, and ignored in others" {
  column = each(0..8)
  for ditto in dittos {
    var cells: List<Text> = ["oak", "Hale", "1887-06-14", "A", "B", "N1E", "1", "0"]
    above = "note,{lines_header}{cells.join(",")}\n"
    cells[column] = ditto
    text = above + cells.join(",")
    if column == 0 {
      expect read_lines(text).size == 2
    } else {
      expect read_lines(text) fails Mistake { row: 3, .. }
    }
  }
}

test "a ditto isn't a monument's name or coordinate" {
  for ditto in dittos {
    for row in ["{ditto},3,4", "B,{ditto},4", "B,3,{ditto}"] {
      expect read_rows("A,1,2\n{row}\n") fails Mistake { row: 3, .. }
    }
  }
}

table Word | typed: Str | is_ditto: Bool {
  short    | "do"       | true
  capital  | "Do"       | true
  long     | "DITTO"    | true
  same     | "sAmE"     | true
  oak      | "Oak"      | false
  initial  | "D"        | false
  longer   | "Dover"    | false
  ending   | "ado"      | false
  doubled  | "dodo"     | false
  numbered | "do2"      | false
  accented | "dó"       | false
  latin    | "id"       | false
  digit    | "7"        | false
  quarter  | "¼"        | false
  roman    | "Ⅳ"        | false
  arabic   | "٣"        | false
  han      | "石"       | false
}

// Each has no letter or number, so it parts two words.
const gaps = [
  " ",
  ".",
  "-",
  "_",
  `"`,
  `" "`,
  "' '",
  "»",
  "«",
  "\u{201f}",
  "\u{ff02}",
  "\u{3003}",
  "↑",
  "\u{a0}",
  "°",
]

test "a name is refused just when it has no word but a ditto's" (drawn: List<(Word?, u8)>) {
  // A long name nearly always has a real word, so this tries each short stretch of one.
  for start in 0..drawn.size {
    var name = "", is_ditto = true
    for (word, gap) in drawn[start..].first_items(3) {
      if word is some(one) {
        name += one.typed
        is_ditto = is_ditto and one.is_ditto
      }

      for typed in [name, name + gaps[Int(gap) % gaps.size]] {
        trimmed = unicode.trim(typed)
        if trimmed.is_empty() { continue }  // A blank cell has its own message.
        expect readings(typed)
          == if is_ditto { ditto_refusals() } else { List.filled(4, "{trimmed}") }
      }

      name += gaps[Int(gap) % gaps.size]
    }
  }
}

test "no punctuation or symbol is a name, in any script" {
  for code in 0..0x2_0000 {
    mark = Char.of(u32(code)) else continue
    if unicode.is_punctuation_or_symbol(mark) { expect readings("{mark}") == ditto_refusals() }
  }
}

test "a name may have a quote mark in it, or start like a ditto" {
  for name in ["O'Hara", "A'", "A''", "“Big” oak", "Do 2", "Dittoe"] {
    expect read_rows("{name},1,2\n").positions.keys() == [name]
  }
}

const ditto_mark = "is a ditto mark, but has to be written out"

test "dittos for two corners don't make them one" with scenarios {
  // The first is how a spreadsheet saves a ditto for two words.
  ditto = each(`""" """`, "»", "do")
  lines = lines_header
    + "Hale,1887-06-14,Stone,Oak,N42-15E,20,0\n"
    + "Hale,1887-06-14,{ditto},Pipe,N73-56E,23,50\n"
    + "Hale,1887-06-14,Pipe,Oak,N47-45W,12,34\n"
    + "Hale,1887-06-14,{ditto},Post,S42-15W,20,3\n"
  expect_refusal(lines, hale_monuments, "lines.csv:3: from {ditto_mark}")
}

test "dittos for two crews don't put them in one fit" with scenarios {
  lines = lines_header + """
    J. Hale,1887-06-14,A,B,N7W,40,0
    -Do-,1887-06-14,B,C,N83E,40,0
    T. Ward,1887-06-14,C,D,S6E,40,0
    -Do-,1887-06-14,D,A,S84W,40,0
    -Do-,1887-06-14,D,Post,N84E,40,0

    """
  monuments = "{monuments_header}A,0,0\nB,2640,0\nC,2640,2640\nD,0,2640\n"
  expect_refusal(lines, monuments, "lines.csv:3: crew {ditto_mark}")
}

test "two crews' dittoed lines aren't fitted together" with scenarios {
  // This is how a spreadsheet saves a cell that holds a ditto mark.
  ditto = `""""`
  lines = lines_header
    + "Hale,1887-06-14,Stone,Oak,N42-15E,20,0\n"
    + "{ditto},1887-06-14,Oak,Pipe,S47-45E,12,34\n"
    + "Ward,1887-06-14,Oak,Axle,N10-30W,15,50\n"
    + "{ditto},1887-06-14,Axle,Pipe,S26-25E,26,54\n"
  with_files(lines, four_monuments, () => {
    expect run_compass() == CommandResult {
      exit_code: 2,
      stderr: "compass: lines.csv:3: crew is a ditto mark, but has to be written out\n",
    }
  })
}

test "names that only look like dittos are accepted" with scenarios {
  lines = lines_header + """
    D. O.,1887-06-14,Stone,Oak,N42-15E,20,0
    D. O.,1887-06-14,Oak,Pipe,S47-45E,12,34
    D. O.,1887-06-14,Pipe,¼,N07-05E,10,0
    D. O.,1887-06-14,¼,Same Oak,N00-45E,5,0
    D. O.,1887-06-14,Same Oak,Dover,N09W,3,0

    """
  stdout = """
    {hale_heading.replace("Hale", "D. O.")}
    {hale_fit}
    Other lines
    Row  From      To        Record     Links  Corrected    Length  Result
      4  Pipe      ¼         N 7°05' E   1000  N 14°34' E  661.336  locates ¼
      5  ¼         Same Oak  N 0°45' E    500  N 8°14' E   330.668  locates Same Oak
      6  Same Oak  Dover     N 9°00' W    300  N 1°31' W   198.401  locates Dover

    Predicted corners
    Corner    Northing   Easting  Run from  Links
    ¼         5872.148  3703.290  Pipe       1000
    Same Oak  6199.405  3750.663  Pipe       1500
    Dover     6397.736  3745.424  Pipe       1800

    """
  with_files(lines, hale_monuments, () => { expect run_compass() == CommandResult { stdout } })
}
