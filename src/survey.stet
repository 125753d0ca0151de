// Record lines, and the surveys that they belong to.
import time
import ./bearing { Azimuth }
import ./distance { Links }

// Who ran a line, and when.
pub data Tag { date: time.Date, crew: Text }

Tag is Ordered

// `row` is where the line is in the surveyor's file.
pub data Line { row: Int, tag: Tag, from: Text, to: Text, azimuth: Azimuth, links: Links }

pub fn Line.ends(self) -> List<Text> { [@from, @to] }

// One crew's work on one date. Only this module can make one, so code that takes a Survey can't be
// given a mix of crews or dates.
pub type Survey { pub readonly tag: Tag, pub readonly lines: List<Line> }
  claim every line in @lines { line.tag.crew == @tag.crew and line.tag.date == @tag.date }

// Sorts the lines into surveys, by date and then by crew. Each keeps its lines in their order.
pub fn split(lines: [Line]) -> List<Survey> {
  claim every line in lines {
    any survey in result { survey.tag == line.tag }
  }

  claim every survey in result { survey.lines == lines.filter(line => line.tag == survey.tag) }

  // No survey is empty or comes twice, so no line is reported twice.
  claim every survey in result { survey.lines.size > 0 }
  claim result.all_distinct(survey => survey.tag)

  var surveys = List<Survey>()
  for tag, group in lines.group_by(line => line.tag) { surveys.push(Survey { tag, lines: group }) }
  surveys.sorted_by(survey => survey.tag)
}
