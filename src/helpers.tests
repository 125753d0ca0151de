import time
import ./bearing
import ./correction { Vector }
import ./distance { Links }
import ./survey { Line, Tag }

pub fn tag(crew: Str = "Hale", date: Str = "1887-06-14") -> Tag {
  Tag { crew, date: time.Date.read(date) else panic("that's a date") }
}

pub fn record_line(from: Str, to: Str, course: Str, links: Links, by: Tag = tag()) -> Line {
  azimuth = bearing.read(course) else panic("that's a bearing")
  Line { row: 2, tag: by, from, to, azimuth, links }
}

pub fn is_near(a: Vector, b: Vector) -> Bool { (a - b).length() < 1e-6 }
