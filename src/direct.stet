// The direct method. It fits the lines that join two monuments, and runs the others out from there.
import ./correction { FitLine }
import ./lost
import ./monuments { Monuments }
import ./predict
import ./solution { Refusal, Solution }
import ./survey { Line, Survey }

spec fn joins(line: Line, monuments: Monuments) -> Bool {
  monuments.positions.has(line.from) and monuments.positions.has(line.to)
}

// The offset runs from the line's first monument to its second.
spec fn is_measured(fitted: FitLine, monuments: Monuments) -> Bool {
  monuments.positions.get(fitted.line.from) is some(start)
    and monuments.positions.get(fitted.line.to) is some(end)
    and identical(fitted.ground.x, end.x - start.x)
    and identical(fitted.ground.y, end.y - start.y)
}

spec fn cover_same_ground(a: Line, b: Line, monuments: Monuments) -> Bool {
  (monuments.is_one_place(a.from, b.from) and monuments.is_one_place(a.to, b.to))
    or (monuments.is_one_place(a.from, b.to) and monuments.is_one_place(a.to, b.from))
}

pub fn solve(survey: Survey, monuments: Monuments) -> Solution {
  spec joining = survey.lines.filter(line => joins(line, monuments))
  claim (fails :too_few_lines) == not any a in joining {
    any b in joining { not cover_same_ground(a, b, monuments) }
  }

  claim if succeeds { result.tag == survey.tag }
  claim if succeeds { result.fit_lines.map(fitted => fitted.line) == joining }
  claim if succeeds {
    result.other_lines == survey.lines.filter(line => not joins(line, monuments))
  }

  claim if succeeds {
    every fitted in result.fit_lines { is_measured(fitted, monuments) }
  }

  claim if succeeds {
    identical(correction.least_squares(result.fit_lines), some(result.correction))
  }

  claim if succeeds {
    identical(result.quality, result.correction.quality(result.fit_lines))
  }

  claim if succeeds {
    every name: Text {
      result.lost_corners.has(name) == lost.is_lost(name, survey.lines, monuments)
    }
  }

  lines = survey.lines.filter(line => joins_monuments(line, monuments))
  if not has_two_independent(lines, monuments) { fail Refusal.too_few_lines }

  fit_lines = lines.map(line => FitLine {
    line,
    ground: monuments.positions[line.to] - monuments.positions[line.from],
  })

  best = correction.least_squares(fit_lines) else fail Refusal.lines_cancel_out
  other_lines = survey.lines.filter(line => not joins_monuments(line, monuments))
  (outcomes, lost_corners) = predict.predict(other_lines, best, monuments)
  Solution(
    survey.tag,
    best,
    best.quality(fit_lines),
    fit_lines,
    other_lines,
    outcomes,
    lost_corners,
  )
}

// Whatever the monuments are called, a fit never rests on just one stretch of ground.
pub proof fn one_stretch_gives_no_fit(survey: Survey, monuments: Monuments) {
  claim if solve(survey, monuments) returns found {
    any a in found.fit_lines {
      any b in found.fit_lines { not cover_same_ground(a.line, b.line, monuments) }
    }
  }
}

pub fn joins_monuments(line: Line, monuments: Monuments) -> Bool {
  monuments.has(line.from) and monuments.has(line.to)
}

fn has_two_independent(lines: [Line], monuments: Monuments) -> Bool {
  proved require every line in lines { joins(line, monuments) }
  claim result == any a in lines {
    any b in lines { not cover_same_ground(a, b, monuments) }
  }

  first = lines.first() else return false
  lines.any(line => not monuments.is_same_pair(first.from, first.to, line.from, line.to))
}
