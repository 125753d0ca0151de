// The two ways to solve a survey. Both give a Solution, so one report serves for both.
import ./adjustment
import ./direct
import ./monuments { Monuments }
import ./solution { Solution }
import ./survey { Survey }
import ./traverse

pub type Method =
  | direct    // Fit the lines that join two monuments, and run the others out from there.
  | adjusted  // Fit the lines that are on traverses, and solve the whole survey together.

pub fn Method.solve(self, survey: Survey, monuments: Monuments) -> Solution {
  match self {
    :direct => direct.solve(survey, monuments)
    :adjusted => adjustment.solve(survey, monuments)
  }
}

// Says, for each of the survey's lines, whether this method counts it as joining monuments.
pub fn Method.joining(self, survey: Survey, monuments: Monuments) -> List<Bool> {
  match self {
    :direct => survey.lines.map(line => direct.joins_monuments(line, monuments))
    :adjusted => traverse.roles(survey.lines, monuments).map(role => role is :on_traverse)
  }
}
