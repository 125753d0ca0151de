// What has to be true of the lines and the monuments before they're reported, and the checks that
// need both files. Dittos are refused sooner, as each name is read.
import ./mistake { Mistake }
import ./monuments { Monuments }
import ./names
import ./survey { Line }

pub spec fn is_written_out(line: Line) -> Bool {
  not (names.is_ditto(line.tag.crew) or names.is_ditto(line.from) or names.is_ditto(line.to))
}

pub spec fn has_no_ditto(lines: [Line], monuments: Monuments) -> Bool {
  (every line in lines { is_written_out(line) })
    and every name, _ in monuments.positions { not names.is_ditto(name) }
}

// Fails at the first line that runs from one of a monument's names to another, which only the two
// files together can show. A line with the same name at both ends was refused as it was read, so
// the message here is only about monuments.
pub fn check_ends(lines: [Line], monuments: Monuments) {
  claim succeeds == has_different_ends(lines, monuments)

  for line in lines {
    if monuments.is_same_corner(line.from, line.to) {
      message = "the line starts and ends at one monument, since {line.from} and {line.to} "
        + "have the same coordinates"
      fail Mistake { row: line.row, message }
    }
  }
}

pub spec fn has_different_ends(lines: [Line], monuments: Monuments) -> Bool {
  every line in lines {
    line.from != line.to and not monuments.is_one_place(line.from, line.to)
  }
}

// Fails at the first line that has a monument's name, or an earlier corner's, in another case.
pub fn check_spellings(lines: [Line], monuments: Monuments) {
  claim succeeds == has_one_spelling_each(lines, monuments)

  var spellings = copy monuments.spellings
  for at, line in lines {
    invariant every name: Text {
      spellings.has(name) == is_corner(name, lines[..at], monuments)
    }

    {
      spellings.add(line.from)
      spellings.add(line.to)
    } catch clash {
      fail Mistake { row: line.row, message: clash.message() }
    }
  }
}

pub spec fn has_one_spelling_each(lines: [Line], monuments: Monuments) -> Bool {
  every a: Text {
    every b: Text {
      if is_corner(a, lines, monuments) and is_corner(b, lines, monuments) {
        not names.differ_only_in_case(a, b)
      }
    }
  }
}

spec fn is_corner(name: Str, lines: [Line], monuments: Monuments) -> Bool {
  monuments.positions.has(name) or any line in lines { line.from == name or line.to == name }
}
