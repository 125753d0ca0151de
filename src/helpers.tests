import time
import ./bearing
import ./correction { Vector }
import ./distance { Links }
import ./input
import ./method { Method }
import ./monuments { Monuments }
import ./report { Report }
import ./survey { Line, Tag }

pub const line_columns = "crew,date,from,to,bearing,chains,links"
pub const monument_columns = "name,northing,easting"
pub const lines_header: Text = "{line_columns}\n"
pub const monuments_header: Text = "{monument_columns}\n"

// Reads and reports these rows, without going through main. Each ends with its line break.
pub fn report_of(lines: [Text], monuments: Str, method: Method = :direct) -> Report {
  Report.of(
    input.read_lines(lines_header + lines.join("")),
    input.read_monuments(monuments_header + monuments),
    method,
  )
}

pub fn read_rows(rows: Str) -> Monuments { input.read_monuments(monuments_header + rows) }

// Returns how the name is read as a crew, at each end of a line and as a monument, or else why not.
pub fn readings(name: Str) -> List<Text> {
  cell = "\"{name.replace("\"", "\"\"")}\""
  [
    input.read_lines("{lines_header}{cell},1887-06-14,A,B,N1E,1,0")[0].tag.crew catch e {
      e.message
    },
    input.read_lines("{lines_header}H,1887-06-14,{cell},B,N1E,1,0")[0].from catch e { e.message },
    input.read_lines("{lines_header}H,1887-06-14,A,{cell},N1E,1,0")[0].to catch e { e.message },
    read_rows("{cell},1,2").positions.keys()[0] catch e { e.message },
  ]
}

pub fn ditto_refusals() -> List<Text> {
  ["crew", "from", "to", "name"].map(
    column => "{column} is a ditto mark, but has to be written out"
  )
}

pub fn tag(crew: Str = "Hale", date: Str = "1887-06-14") -> Tag {
  Tag { crew, date: time.Date.read(date) else panic("that's a date") }
}

pub fn record_line(from: Str, to: Str, course: Str, links: Links, by: Tag = tag()) -> Line {
  azimuth = bearing.read(course) else panic("that's a bearing")
  Line { row: 2, tag: by, from, to, azimuth, links }
}

pub fn is_near(a: Vector, b: Vector) -> Bool { (a - b).length() < 1e-6 }

// Monuments at three corners of a square that's ten chains of 66 on a side: A in the southwest, B
// north of it, and C east of B. E is in line with A and B. M is another name for A, and N for B.
pub fn square() -> Monuments {
  var found = Monuments.new()
  found.add("A", 0.0, 0.0)
  found.add("B", 660.0, 0.0)
  found.add("C", 660.0, 660.0)
  found.add("E", 1320.0, 0.0)
  found.add("M", 0.0, 0.0)
  found.add("N", 660.0, 0.0)
  found
}
