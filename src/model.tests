// A plain model of a survey, written from the spec, against what the report prints. It shares no
// arithmetic with the program.
import ./bearing { Azimuth }
import ./input
import ./printed { declination_minutes, is_printed, number, table_rows, words_after }
import ./report { Report }

type Corner = a | b | c | d | p | q | r
type Length = Int where 1 <= it <= 8000
data Entry { from: Corner, to: Corner, azimuth: Azimuth, links: Length }
data Point { north: F64, east: F64 }

table monument(corner: Corner) -> Point? {
  :a   => Point { north: 0.0, east: 0.0 }
  :b   => Point { north: 661.3, east: 58.1 }
  :c   => Point { north: 590.7, east: 850.9 }
  :d   => Point { north: -1070.2, east: 790.6 }
  else => none
}

fn Point.less(self, other: Point) -> Point {
  Point { north: @north - other.north, east: @east - other.east }
}

fn Point.squared(self) -> F64 { @north * @north + @east * @east }

fn Point.is_printed_as(self, north: Str, east: Str) -> Bool {
  is_printed(north, @north) and is_printed(east, @east)
}

fn Entry.ground(self) -> Point? { (try monument(@to)).less(try monument(@from)) }

fn Entry.row(self, who: Str) -> Text {
  "{who},{@from.name},{@to.name},{bearing.write(@azimuth)},{@links / 100},{@links % 100}\n"
}

// `turn` is in radians.
data Setting { turn: F64, chain: F64 }

fn Setting.run(self, entry: Entry) -> Point {
  angle = (F64(entry.azimuth) / 60.0).to_radians() + @turn
  length = F64(entry.links) / 100.0 * @chain
  Point { north: length * angle.cos(), east: length * angle.sin() }
}

fn Setting.miss(self, tie: Entry) -> Point { (tie.ground() else panic("a tie")).less(@run(tie)) }

// Each tie has its own turn and stretch. The best setting is their mean, weighted by length
// squared.
fn best_setting(ties: [Entry]) -> Setting {
  var along = 0.0, across = 0.0, weights = 0.0
  for tie in ties {
    ground = tie.ground() else panic("a tie")
    chains = F64(tie.links) / 100.0
    turn = ground.east.atan2(ground.north) - (F64(tie.azimuth) / 60.0).to_radians()
    stretch = ground.squared().sqrt() / chains
    along += chains * chains * stretch * turn.cos()
    across += chains * chains * stretch * turn.sin()
    weights += chains * chains
  }

  Setting { turn: across.atan2(along), chain: (along * along + across * across).sqrt() / weights }
}

fn ties_in(entries: [Entry]) -> List<Entry> { entries.filter(entry => entry.ground() is not none) }

fn has_fit(entries: [Entry]) -> Bool {
  ties = ties_in(entries)
  pairs = Set.of(ties.map(tie => (1 << Int(tie.from)) | (1 << Int(tie.to))))
  pairs.size >= 2 and best_setting(ties).chain > 1e-9
}

fn is_same_direction(minutes: F64, radians: F64, within_minutes: F64) -> Bool {
  apart = (minutes / 60.0).to_radians() - radians
  apart.sin().atan2(apart.cos()).abs().to_degrees() * 60.0 <= within_minutes + 1e-6
}

fn expect_corrected(cells: [Text], entry: Entry, setting: Setting) {
  offset = setting.run(entry)
  azimuth = bearing.read(cells[5]) else panic("{cells[5]} isn't a bearing")
  expect is_same_direction(F64(azimuth), offset.east.atan2(offset.north), 0.5)
  expect is_printed(cells[6], offset.squared().sqrt())
}

fn expect_fit(text: Str, ties: [Entry]) {
  best = best_setting(ties)
  expect is_same_direction(declination_minutes(text), best.turn, 0.05)
  expect (number(words_after(text, "Chain length")[0]) - best.chain).abs() <= 0.0000501

  mean_square = ties.sum(tie => best.miss(tie).squared()) / F64(ties.size)
  expect is_printed(words_after(text, "RMS residual")[0], mean_square.sqrt())

  rows = table_rows(text, "Lines in the fit")
  expect rows.size == ties.size
  for at, tie in ties {
    expect_corrected(rows[at], tie, best)
    expect best.miss(tie).is_printed_as(rows[at][7], rows[at][8])
  }
}

fn report_of(rows: [Text]) -> Report {
  monuments = Corner.all.filter_map(corner => {
    at = try monument(corner)
    "{corner.name},{at.north},{at.east}\n"
  })

  Report.of(
    input.read_lines("crew,date,from,to,bearing,chains,links\n{rows.join("")}"),
    input.read_monuments("name,northing,easting\n{monuments.join("")}"),
  )
}

test "a survey's report has the model's figures, however poor the fit" (drawn: List<Entry>) {
  entries = drawn.filter(entry => entry.from != entry.to)
  if entries.is_empty() { return }  // A file with no lines is refused.

  text = report_of(entries.map(entry => entry.row("Hale,1887-06-14"))).text
  expect text.contains("No fit") == not has_fit(entries)
  if has_fit(entries) { expect_fit(text, ties_in(entries)) }
}
