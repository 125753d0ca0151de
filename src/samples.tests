// Surveys that many tests start from, and their reports.
import ./bearing { Azimuth }
import ./helpers { lines_header }

// Hale's survey is the example in README.md. It runs from Stone to Oak, Pipe and Post, and back to
// Stone. Only Post is lost.
pub const hale_lines: Str = embed "../example/lines.csv"
pub const hale_monuments: Str = embed "../example/monuments.csv"
pub const hale_report: Str = embed "../example/report.txt"

// The top of that report, as far as its RMS residual, and then its table of the lines in the fit.
pub const hale_heading: Text = "{hale_report.split_text("\n\n")[0]}\n"
pub const hale_fit: Text = "{hale_report.split_text("\n\n")[1]}\n"

pub const hale_adjusted_heading = """
  Crew          Hale
  Survey date   1887-06-14
  Method        adjusted
  Declination   7°30.0' E
  Chain length  66.1116
  RMS residual  0.556

  """

// Hale's survey of 1887, and Ward's of 1902.
pub const two_surveys: Text = hale_lines + """
  Ward,1902-09-03,Oak,Axle,N 10°30' W,15,50
  Ward,1902-09-03,Axle,Pipe,S 26°25' E,26,54
  Ward,1902-09-03,Axle,Cairn,N 79°30' E,8,25

  """

pub const four_monuments: Text = hale_monuments + "Axle,6873.34,2932.76\n"

pub const two_reports: Text = hale_report + "\n\n" + """
  Crew          Ward
  Survey date   1902-09-03
  Declination   6°12.3' E
  Chain length  65.8984
  RMS residual  0.088

  Lines in the fit
  Row  From  To    Record      Links  Corrected     Length  Resid N  Resid E
    6  Oak   Axle  N 10°30' W   1550  N 4°18' W   1021.425    0.022   -0.105
    7  Axle  Pipe  S 26°25' E   2654  S 20°13' E  1748.944   -0.004   -0.063

  Other lines
  Row  From  To     Record      Links  Corrected    Length  Result
    8  Axle  Cairn  N 79°30' E    825  N 85°42' E  543.662  locates Cairn

  Predicted corners
  Corner  Northing   Easting  Run from  Links
  Cairn   6914.050  3474.896  Axle        825

  """

// Hale's first two lines, with the second given this course. Its own is S47-45E,12,34.
pub fn with_second_course(course: Str) -> Text {
  "{lines_header}Hale,1887-06-14,Stone,Oak,N42-15E,20,0\nHale,1887-06-14,Oak,Pipe,{course}\n"
}

// The rest is for generating surveys.

pub type Length = Int where 1 <= it <= 8000
pub data Leg { azimuth: Azimuth, links: Length, is_recorded_backward: Bool }

pub fn Leg.row(self, who: Str, from: Str, to: Str) -> Text {
  course = if @is_recorded_backward {
    "{to},{from},{bearing.write((@azimuth + 10_800) % 21_600)}"
  } else {
    "{from},{to},{bearing.write(@azimuth)}"
  }

  "{who},{course},{@links / 100},{@links % 100}\n"
}

pub type Corner = a | b | c | d | lost | gone
pub data Stray { from: Corner, to: Corner, leg: Leg }

pub fn stray_rows(strays: [Stray], who: Str) -> List<Text> {
  strays.filter(one => one.from != one.to).map(one => one.leg.row(who, one.from.name, one.to.name))
}
