// What is found for one survey, by either of the methods in src/method.stet.
import ./correction { Correction, FitLine, Miss, Quality, Vector }
import ./survey { Line, Tag }

// Why a survey has no solution.
pub type Refusal = too_few_lines | lines_cancel_out

// What became of a line that isn't in the fit.
pub type Outcome =
  | locates(corner: Text)  // It ends the corner's route. Only the direct method has routes.
  | unchecked              // It's the only way to a corner. Only an adjustment says so.
  | checks(Miss)           // This is the offset between its ends' positions, less its own.
  | unconnected            // The survey has no route to it from a monument.

// `monument` is where the route starts, as its first line names it, and `links` is its record
// length.
pub data Route { monument: Text, links: Int }

// An adjusted corner has no route, since all the lines around it have a say.
pub data Location { position: Vector, route: Route? }

// Only this module can make one, so these claims hold of every solution that's reported.
pub type Solution {
  pub readonly tag: Tag,
  pub readonly correction: Correction,
  pub readonly quality: Quality,
  // These two lists are each in the order of the survey's lines.
  pub readonly fit_lines: List<FitLine>,
  pub readonly other_lines: List<Line>,
  // One for each of the other lines.
  pub readonly outcomes: List<Outcome>,
  // Every lost corner, in the order that the lines name them. It's none if no route reaches it.
  pub readonly lost_corners: Map<Text, Location?>,
}
  claim every fitted in @fit_lines {
    fitted.line.tag.crew == @tag.crew and fitted.line.tag.date == @tag.date
  }
  claim every line in @other_lines { line.tag.crew == @tag.crew and line.tag.date == @tag.date }
  claim @outcomes.size == @other_lines.size

pub fn Solution.new(
  tag: Tag,
  correction: Correction,
  quality: Quality,
  take fit_lines: List<FitLine>,
  take other_lines: List<Line>,
  take outcomes: List<Outcome>,
  take lost_corners: Map<Text, Location?>,
) -> Solution {
  proved require every fitted in fit_lines { fitted.line.tag == tag }
  proved require every line in other_lines { line.tag == tag }
  proved require outcomes.size == other_lines.size

  Solution { tag, correction, quality, fit_lines, other_lines, outcomes, lost_corners }
}
