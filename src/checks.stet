// What has to be true of the lines and the monuments before they're reported, and the checks that
// need both files. Dittos are refused sooner, as each name is read.
import ./mistake { Mistake }
import ./monuments { Monuments }
import ./names
import ./survey { Line }

pub spec fn is_written_out(line: Line) -> Bool {
  not (names.is_ditto(line.tag.crew) or names.is_ditto(line.from) or names.is_ditto(line.to))
}

pub spec fn has_no_ditto(lines: [Line], monuments: Monuments) -> Bool {
  (every line in lines { is_written_out(line) })
    and every name, _ in monuments.positions { not names.is_ditto(name) }
}

// Fails at the first line that runs from one of a monument's names to another, which only the two
// files together can show. A line with the same name at both ends was refused as it was read, so
// the message here is only about monuments.
pub fn check_ends(lines: [Line], monuments: Monuments) {
  claim succeeds == has_different_ends(lines, monuments)

  for line in lines {
    if monuments.is_same_corner(line.from, line.to) {
      message = "the line starts and ends at one monument, since {line.from} and {line.to} "
        + "have the same coordinates"
      fail Mistake { row: line.row, message }
    }
  }
}

pub spec fn has_different_ends(lines: [Line], monuments: Monuments) -> Bool {
  every line in lines {
    line.from != line.to and not monuments.is_one_place(line.from, line.to)
  }
}

// Fails at the first line that has a monument's name, or an earlier corner's, in another case.
pub fn check_spellings(lines: [Line], monuments: Monuments) {
  claim succeeds == has_one_spelling_each(lines, monuments)

  var spellings = copy monuments.names_by_lower_case
  for at, line in lines {
    invariant every key, name in spellings {
      name.lower_ascii() == key and is_corner(name, lines, monuments)
    }

    invariant every name: Text {
      if is_corner(name, lines[..at], monuments) { spellings.get(name.lower_ascii()) == name }
    }

    note_spelling(edit spellings, line.from, line.row)
    note_spelling(edit spellings, line.to, line.row)
  }
}

fn note_spelling(edit spellings: Map<Text, Text>, name: Str, row: Int) {
  first = spellings.get_or_insert(name.lower_ascii(), name)
  if first != name { fail Mistake { row, message: differ_in_case(first, name) } }
}

// No two corners have names that differ only in the case of A to Z.
pub spec fn has_one_spelling_each(lines: [Line], monuments: Monuments) -> Bool {
  every a: Text {
    every b: Text {
      if is_corner(a, lines, monuments) and is_corner(b, lines, monuments) {
        a == b or a.lower_ascii() != b.lower_ascii()
      }
    }
  }
}

spec fn is_corner(name: Str, lines: [Line], monuments: Monuments) -> Bool {
  monuments.positions.has(name) or any line in lines { line.from == name or line.to == name }
}

pub fn differ_in_case(first: Str, second: Str) -> Text {
  "corners {first} and {second} differ only in case"
}
