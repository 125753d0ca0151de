// Which of a survey's corners are lost.
import ./monuments { Monuments }
import ./solution { Location }
import ./survey { Line }

// A corner is lost if a line names it, and it isn't a recovered monument.
pub spec fn is_lost(name: Str, lines: [Line], monuments: Monuments) -> Bool {
  not monuments.positions.has(name) and any line in lines { line.from == name or line.to == name }
}

// Returns each lost corner, in the order that the lines name them, with where `locate` puts it.
pub fn corners(
  lines: [Line],
  monuments: Monuments,
  locate: fn(Str) -> Location?,
) -> Map<Text, Location?> {
  claim every name: Text { result.has(name) == is_lost(name, lines, monuments) }

  var found = Map<Text, Location?>()
  for at, line in lines {
    invariant every name: Text { found.has(name) == is_lost(name, lines[..at], monuments) }

    if not (monuments.has(line.from) or found.has(line.from)) {
      found[line.from] = locate(line.from)
    }

    if not (monuments.has(line.to) or found.has(line.to)) { found[line.to] = locate(line.to) }
  }

  found
}
