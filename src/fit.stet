// Decides which of a survey's lines go into its fit, and whether they're enough for one.
import ./correction { Correction, Quality, Tie }
import ./monuments { Monuments }
import ./survey { Line, Survey, Tag }

// Only this module can make a Fit, so these claims hold of every fit that's reported or used.
pub type Fit {
  pub readonly tag: Tag,
  pub readonly ties: List<Tie>,
  pub readonly other_lines: List<Line>,
  pub readonly correction: Correction,
}
  claim identical(correction.least_squares(@ties), some(@correction))
  claim every tie in @ties {
    tie.line.tag.crew == @tag.crew and tie.line.tag.date == @tag.date
  }
  claim every line in @other_lines { line.tag.crew == @tag.crew and line.tag.date == @tag.date }

pub type Refusal = too_few_lines | lines_cancel_out

spec fn joins(line: Line, monuments: Monuments) -> Bool {
  monuments.positions.has(line.from) and monuments.positions.has(line.to)
}

// The tie's offset runs from its line's first monument to its second.
spec fn is_measured(tie: Tie, monuments: Monuments) -> Bool {
  monuments.positions.get(tie.line.from) is some(start)
    and monuments.positions.get(tie.line.to) is some(end)
    and identical(tie.ground.x, end.x - start.x)
    and identical(tie.ground.y, end.y - start.y)
}

spec fn cover_same_ground(a: Line, b: Line, monuments: Monuments) -> Bool {
  (monuments.is_one_place(a.from, b.from) and monuments.is_one_place(a.to, b.to))
    or (monuments.is_one_place(a.from, b.to) and monuments.is_one_place(a.to, b.from))
}

pub fn Fit.of(survey: Survey, monuments: Monuments) -> Fit {
  spec joining = survey.lines.filter(line => joins(line, monuments))
  claim (fails :too_few_lines) == not any a in joining {
    any b in joining { not cover_same_ground(a, b, monuments) }
  }

  claim if succeeds { result.tag == survey.tag }
  claim if succeeds { result.ties.map(tie => tie.line) == joining }
  claim if succeeds {
    result.other_lines == survey.lines.filter(line => not joins(line, monuments))
  }

  claim if succeeds {
    every tie in result.ties { is_measured(tie, monuments) }
  }

  tied = survey.lines.filter(line => is_tied(line, monuments))
  if not has_two_independent(tied, monuments) { fail Refusal.too_few_lines }

  ties = tied.map(line => Tie {
    line,
    ground: monuments.positions[line.to] - monuments.positions[line.from],
  })

  best = correction.least_squares(ties) else fail Refusal.lines_cancel_out
  other_lines = survey.lines.filter(line => not is_tied(line, monuments))
  Fit { tag: survey.tag, ties, other_lines, correction: best }
}

// Whatever the monuments are called, a fit never rests on just one stretch of ground.
pub proof fn one_stretch_gives_no_fit(survey: Survey, monuments: Monuments) {
  claim if Fit.of(survey, monuments) returns found {
    any a in found.ties {
      any b in found.ties { not cover_same_ground(a.line, b.line, monuments) }
    }
  }
}

pub fn Fit.quality(self) -> Quality { @correction.quality(@ties) }

pub fn is_tied(line: Line, monuments: Monuments) -> Bool {
  monuments.has(line.from) and monuments.has(line.to)
}

fn has_two_independent(lines: [Line], monuments: Monuments) -> Bool {
  proved require every line in lines { joins(line, monuments) }
  claim result == any a in lines {
    any b in lines { not cover_same_ground(a, b, monuments) }
  }

  first = lines.first() else return false
  lines.any(line => not monuments.is_same_pair(first.from, first.to, line.from, line.to))
}
