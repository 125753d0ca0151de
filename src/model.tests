// A plain model of a survey, written from the spec, against what the report prints. It shares no
// arithmetic with the program.
import ./bearing { Azimuth }
import ./helpers { report_of }
import ./method { Method }
import ./printed { declination_minutes, is_printed, number, table_rows, words_after }
import ./report { Report }
import ./walks

type Corner = a | b | c | d | e | f | p | q | r
type Length = Int where 1 <= it <= 8000
data Entry { from: Corner, to: Corner, azimuth: Azimuth, links: Length }
data Point { north: F64, east: F64 }

table monument(corner: Corner) -> Point? {
  :a or :e => Point { north: 0.0, east: 0.0 }
  :b or :f => Point { north: 661.3, east: 58.1 }
  :c       => Point { north: 590.7, east: 850.9 }
  :d       => Point { north: -1070.2, east: 790.6 }
  else     => none
}

// Names with the same coordinates are one monument's, and the first of them stands for it.
fn retyped(corner: Corner) -> Corner {
  if monument(corner) is none { return corner }
  Corner.all.first_where(other => monument(other) == monument(corner)) else panic("it's in there")
}

// A line that starts and ends at one corner is bad input.
fn Entry.is_allowed(self) -> Bool { retyped(@from) != retyped(@to) }

fn Point.less(self, other: Point) -> Point {
  Point { north: @north - other.north, east: @east - other.east }
}

fn Point.squared(self) -> F64 { @north * @north + @east * @east }

fn Point.is_printed_as(self, north: Str, east: Str, slack: F64 = 0.0) -> Bool {
  is_printed(north, @north, slack) and is_printed(east, @east, slack)
}

fn Entry.ground(self) -> Point? { (try monument(@to)).less(try monument(@from)) }

fn Entry.row(self, who: Str) -> Text {
  "{who},{@from.name},{@to.name},{bearing.write(@azimuth)},{@links / 100},{@links % 100}\n"
}

// `turn` is in radians.
data Setting { turn: F64, chain: F64 }

fn Setting.run(self, entry: Entry) -> Point {
  angle = (F64(entry.azimuth) / 60.0).to_radians() + @turn
  length = F64(entry.links) / 100.0 * @chain
  Point { north: length * angle.cos(), east: length * angle.sin() }
}

fn Setting.miss(self, entry: Entry) -> Point {
  (entry.ground() else panic("it joins monuments")).less(@run(entry))
}

// Each line has its own turn and stretch. The best setting is their mean, weighted by length
// squared.
fn best_setting(fitted: [Entry]) -> Setting {
  var along = 0.0, across = 0.0, weights = 0.0
  for entry in fitted {
    ground = entry.ground() else panic("it joins monuments")
    chains = F64(entry.links) / 100.0
    turn = ground.east.atan2(ground.north) - (F64(entry.azimuth) / 60.0).to_radians()
    stretch = ground.squared().sqrt() / chains
    along += chains * chains * stretch * turn.cos()
    across += chains * chains * stretch * turn.sin()
    weights += chains * chains
  }

  Setting { turn: across.atan2(along), chain: (along * along + across * across).sqrt() / weights }
}

fn fitted_in(entries: [Entry]) -> List<Entry> {
  entries.filter(entry => entry.ground() is not none)
}

fn has_fit(entries: [Entry]) -> Bool {
  fitted = fitted_in(entries)
  pairs =
    Set.of(fitted.map(entry => (1 << Int(retyped(entry.from))) | (1 << Int(retyped(entry.to)))))
  pairs.size >= 2 and best_setting(fitted).chain > 1e-9
}

// Both means are over the same lines, so their count cancels, and a fiftieth squared is 1/2500.
fn is_poor(fitted: [Entry]) -> Bool {
  best = best_setting(fitted)
  2500.0 * fitted.sum(entry => best.miss(entry).squared())
    > fitted.sum(entry => best.run(entry).squared())
}

// A miss that's on a limit, to within the billionth that NOTES.md allows, isn't more than it.
fn Setting.is_too_large(self, miss: Point, run: Int) -> Bool {
  links = miss.squared().sqrt() / (@chain / 100.0) / 1.000_000_001
  links > 10.0 and 50.0 * links > F64(run)
}

// Checks the result of a line that has a misclosure or a residual.
fn expect_miss(result: Str, kind: Str, miss: Point, is_too_large: Bool, slack: F64 = 0.0) {
  expect result.ends_with(", too large") == is_too_large
  words = result.trim_suffix(", too large").words().list()
  expect words.size == 5 and words[0] == kind and miss.is_printed_as(words[2], words[4], slack)
}

// The heading ends with the RMS residual, and then just these warnings.
fn expect_warnings(text: Str, is_poor_fit: Bool, is_misclosed: Bool) {
  var wanted = List<Str>()
  if is_poor_fit {
    wanted.push("Warning       poor fit, so check the lines and monuments")
  }

  if is_misclosed {
    wanted.push("Warning       large misclosure, so check the lines and monuments")
  }

  heading = text.cut_text("\n\n").0
  expect heading[heading.find_bytes("RMS residual") else panic("no RMS")..].lines()[1..] == wanted
}

fn is_same_direction(minutes: F64, radians: F64, within_minutes: F64) -> Bool {
  apart = (minutes / 60.0).to_radians() - radians
  apart.sin().atan2(apart.cos()).abs().to_degrees() * 60.0 <= within_minutes + 1e-6
}

fn expect_corrected(cells: [Text], entry: Entry, setting: Setting, slack: F64 = 0.0) {
  offset = setting.run(entry)
  azimuth = bearing.read(cells[5]) else panic("{cells[5]} isn't a bearing")
  expect is_same_direction(F64(azimuth), offset.east.atan2(offset.north), 0.5)
  expect is_printed(cells[6], offset.squared().sqrt(), slack)
}

fn expect_fit(text: Str, fitted: [Entry]) {
  best = best_setting(fitted)
  expect is_same_direction(declination_minutes(text), best.turn, 0.05)
  expect (number(words_after(text, "Chain length")[0]) - best.chain).abs() <= 0.0000501

  mean_square = fitted.sum(entry => best.miss(entry).squared()) / F64(fitted.size)
  expect is_printed(words_after(text, "RMS residual")[0], mean_square.sqrt())

  rows = table_rows(text, "Lines in the fit")
  expect rows.size == fitted.size
  for at, entry in fitted {
    expect_corrected(rows[at], entry, best)
    expect best.miss(entry).is_printed_as(rows[at][7], rows[at][8])
  }
}

// Returns the record length of the shortest route to each corner from a monument.
fn routes_from_monuments(entries: [Entry]) -> Map<Corner, Int> {
  starts = Corner.all.filter(corner => monument(corner) is not none)
  var lengths = Map<Corner, Int>.of(starts, corner => (corner, 0))
  for _ in Corner.all {
    for entry in entries {
      for (from, to) in [(entry.from, entry.to), (entry.to, entry.from)] {
        links = (lengths.get(from) else continue) + entry.links
        if links < (lengths.get(to) else Int.max_value()) { lengths[to] = links }
      }
    }
  }

  lengths
}

fn is_solved(entries: [Entry]) -> Bool {
  routes = routes_from_monuments(entries)
  has_fit(entries) and entries.all(entry => routes.has(entry.from))
}

fn corner_named(name: Str) -> Corner { Corner.from_name(name) else panic("{name} isn't a corner") }

// Routes can tie, so this follows the lines that the report chose, and checks that they're
// shortest.
fn expect_predictions(text: Str, entries: [Entry]) {
  best = best_setting(fitted_in(entries))
  others = entries.filter(entry => entry.ground() is none)
  rows = table_rows(text, "Other lines")
  shortest = routes_from_monuments(entries)

  // Each corner's position, and the monument that it was run from.
  var places = Map<Corner, (Point, Corner)>()
  for corner in Corner.all {
    if monument(corner) is some(position) { places[corner] = (position, corner) }
  }

  for _ in Corner.all {
    for at, entry in others {
      located = corner_named(rows[at][7].strip_prefix("locates ") else continue)
      (start, sign) = if located == entry.to { (entry.from, 1.0) } else { (entry.to, -1.0) }
      (from, origin) = places.get(start) else continue
      expect shortest[located] == shortest[start] + entry.links
      offset = best.run(entry)
      position = Point {
        north: from.north + sign * offset.north,
        east: from.east + sign * offset.east,
      }

      places[located] = (position, origin)
    }
  }

  expect places.size == shortest.size
  var is_misclosed = false
  for at, entry in others {
    expect_corrected(rows[at], entry, best)
    words = rows[at][7].words().list()
    if not shortest.has(entry.from) {
      expect rows[at][7] == "no route from a monument"
    } else if words[0] == "locates" {
      expect words[1] == entry.from.name or words[1] == entry.to.name
      expect rows.count(row => row[7] == rows[at][7]) == 1
    } else {
      misclosure = places[entry.to].0.less(places[entry.from].0).less(best.run(entry))
      run = shortest[entry.from] + entry.links + shortest[entry.to]
      is_too_large = best.is_too_large(misclosure, run)
      expect_miss(rows[at][7], "misclosure", misclosure, is_too_large)
      if is_too_large { is_misclosed = true }
    }
  }

  expect_warnings(text, is_poor(fitted_in(entries)), is_misclosed)

  ends = Set.of(others.flat_map(entry => [entry.from, entry.to]))
  corners = table_rows(text, "Predicted corners")
  expect corners.map(row => corner_named(row[0]))
    == ends.keys().filter(end => monument(end) is none)
  for row in corners {
    corner = corner_named(row[0])
    if places.get(corner) is some((position, origin)) {
      expect position.is_printed_as(row[1], row[2])
      expect row[3..].join(" ") == "{origin.name} {shortest[corner]}"
    } else {
      expect row[1..].join(" ") == "unknown unknown"
    }
  }
}

fn expect_figures(text: Str, entries: [Entry]) {
  expect text.contains("No fit") == not has_fit(entries)
  if has_fit(entries) {
    expect_fit(text, fitted_in(entries))
    expect_predictions(text, entries)
  }
}

fn monument_rows() -> Text {
  rows = Corner.all.filter_map(corner => {
    at = try monument(corner)
    "{corner.name},{at.north},{at.east}\n"
  })

  rows.join("")
}

// Reports the entries as one survey.
fn reported(entries: [Entry], method: Method = :direct) -> Report {
  report_of(entries.map(entry => entry.row("Hale,1887-06-14")), monument_rows(), method)
}

test "a survey's report has the model's figures, however poor the fit" (drawn: List<Entry>) {
  entries = drawn.filter(entry => entry.is_allowed())
  if entries.is_empty() { return }  // A file with no lines is refused.

  made = reported(entries)
  expect_figures(made.text, entries)
  expect made.troubles.has(:unsolved) == not is_solved(entries)
  expect made.troubles.has(:poor_fit) == (has_fit(entries) and is_poor(fitted_in(entries)))
  expect made.troubles.has(:large_misclosure) == made.text.contains("too large")
}

// The heading, and then each lost corner's name and position.
fn figures(entries: [Entry]) -> (Text, List<Text>) {
  text = reported(entries).text
  (text.cut_text("\n\n").0, table_rows(text, "Predicted corners").map(row => row[..3].join(" ")))
}

test "giving each monument one name changes no figure, even where routes tie" (drawn: List<Entry>) {
  entries = drawn
    .filter(entry => entry.is_allowed())
    .map(entry => Entry { ..entry, links: 1 + entry.links % 2 })
  if entries.is_empty() { return }  // A file with no lines is refused.

  expect figures(entries) == figures(entries.map(entry => Entry {
    ..entry,
    from: retyped(entry.from),
    to: retyped(entry.to),
  }))
}

type Minutes = Int where -120 <= it <= 120
type PerMille = Int where -35 <= it <= 35

// A line between monuments is nearly right, and any other is as it was drawn.
data Sloppy { entry: Entry, turn: Minutes, stretch: PerMille }

fn Sloppy.recorded(self) -> Entry { @measuring(@entry.ground() else return @entry) }

fn Sloppy.measuring(self, ground: Point) -> Entry {
  minutes = (ground.east.atan2(ground.north).to_degrees() * 60.0).to_int() else panic("finite")
  links = (ground.squared().sqrt() / 660.0 * F64(1000 + @stretch)).to_int() else panic("finite")
  Entry { ..@entry, azimuth: (minutes + @turn).floor_mod(21_600), links }
}

// Lines that are drawn freely nearly always fit poorly. These fall on both sides of the limit.
test "a fit near the limit has a warning just when the model calls it poor" (drawn: List<Sloppy>) {
  entries = drawn.filter(one => one.entry.is_allowed()).map(one => one.recorded())
  if entries.is_empty() { return }  // A file with no lines is refused.

  expect_figures(reported(entries).text, entries)
}

// These are in the report's order.
table Party | crew: Str | date: Str {
  first     | "Hale"    | "1887-06-14"
  second    | "hale"    | "1887-06-14"
  third     | "Hale"    | "1887-06-15"
}

// A line is sometimes entered twice in a row.
data Filed { by: Party, entry: Entry, is_repeated: Bool }

// Each of the survey's lines is listed once, in the right table, as it was entered.
fn expect_listed(text: Str, numbered: [(Int, Entry)]) {
  is_fitted = has_fit(numbered.map(pair => pair.1))
  for title in ["Lines in the fit", "Other lines", "Lines left uncorrected"] {
    wanted = numbered.filter(((_, entry)) => title == table_for(entry, is_fitted))
    rows = table_rows(text, title)
    expect rows.size == wanted.size
    for at, (row, entry) in wanted {
      course = bearing.write(entry.azimuth)
      expect rows[at][..5].join("|")
        == "{row}|{entry.from.name}|{entry.to.name}|{course}|{entry.links}"
    }
  }
}

fn table_for(entry: Entry, is_fitted: Bool) -> Str {
  if not is_fitted { return "Lines left uncorrected" }
  if entry.ground() is none { "Other lines" } else { "Lines in the fit" }
}

test "every line of a mixed file is reported once, under its own crew and date" (
  drawn: List<Filed>,
) {
  var file = List<Filed>()
  for one in drawn.filter(one => one.entry.is_allowed()) {
    file.grow_by(if one.is_repeated { 2 } else { 1 }, one)
  }

  if file.is_empty() { return }  // A file with no lines is refused.

  text =
    report_of(file.map(one => one.entry.row("{one.by.crew},{one.by.date}")), monument_rows()).text
  sections = text.split_text("\n\n\n").filter(section => section.starts_with("Crew"))
  parties = Party.all.filter(party => file.any(one => one.by == party))
  expect sections.size == parties.size
  for at, party in parties {
    expect words_after(sections[at], "Crew")[0] == party.crew
    expect words_after(sections[at], "Survey date")[0] == party.date

    var numbered = List<(Int, Entry)>()
    for index, one in file {
      if one.by == party { numbered.push((index + 2, one.entry)) }
    }

    expect_listed(sections[at], numbered)
    expect_figures(sections[at], numbered.map(pair => pair.1))
  }
}

// The rest is the model of --adjust.

// The model lists every walk, so its surveys are small.
type Few<T> = List<T> where it.size <= 12

fn monument_names() -> List<Text> {
  Corner.all.filter(corner => monument(corner) is not none).map(corner => "{corner.name}")
}

fn walks_in(entries: [Entry]) -> List<walks.Walk> {
  walks.all_walks(entries.map(entry => ("{retyped(entry.from).name}", "{retyped(entry.to).name}")))
}

// Returns the x with the least sum of squares of `row[..n] · x - row[n]`, by the normal equations.
fn solve(rows: [List<F64>], n: Size) -> List<F64> {
  var matrix = List.filled_by(n, i => List.filled_by(n + 1, j => rows.sum(row => row[i] * row[j])))
  for pivot in 0..n {
    for i in 0..n {
      if i == pivot { continue }
      factor = matrix[i][pivot] / matrix[pivot][pivot]
      for j in 0..=n { matrix[i][j] -= factor * matrix[pivot][j] }
    }
  }

  List.filled_by(n, i => matrix[i][n] / matrix[i][i])
}

// The normal equations lose digits where long lines meet short ones, so this solves again for what
// the first answer left over.
fn solve_closely(rows: [List<F64>], n: Size) -> List<F64> {
  x = solve(rows, n)
  left_over = rows.map(row => row[..n] + [row[n] - List.filled_by(n, i => row[i] * x[i]).sum()])
  mend = solve(left_over, n)
  List.filled_by(n, i => x[i] + mend[i])
}

data Adjusted { setting: Setting, places: Map<Corner, Point> }

// This works in the crew's own links and bearings, where the ground point (N, E) is at
// (uN + vE, uE - vN). The unknowns are u, v and the lost corners' coordinates there, all solved for
// at once. It's none if the lines cancel out.
fn adjusted(entries: [Entry]) -> Adjusted? {
  routes = routes_from_monuments(entries)
  lost = routes.keys().filter(corner => monument(corner) is none)
  n = 2 + 2 * lost.size
  var rows = List<List<F64>>()
  for entry in entries.filter(entry => routes.has(entry.from)) {
    var north = List.filled(n + 1, 0.0), east = List.filled(n + 1, 0.0)
    for (corner, sign) in [(entry.from, -1.0), (entry.to, 1.0)] {
      if monument(corner) is some(at) {
        north[0] += sign * at.north
        north[1] += sign * at.east
        east[0] += sign * at.east
        east[1] -= sign * at.north
      } else if lost.find(corner) is some(index) {
        north[2 + 2 * index] = sign
        east[3 + 2 * index] = sign
      }
    }

    record = Setting { turn: 0.0, chain: 100.0 }.run(entry)
    north[n] = record.north
    east[n] = record.east
    for row in [north, east] { rows.push(row.map(term => term / F64(entry.links).sqrt())) }
  }

  x = solve_closely(rows, n)
  (u, v, squared) = (x[0], x[1], x[0] * x[0] + x[1] * x[1])
  if squared < 1e-22 { return none }

  var places = Map<Corner, Point>.of_pairs(Corner.all.filter_map(one => (one, try monument(one))))
  for index, corner in lost {
    (north, east) = (x[2 + 2 * index], x[3 + 2 * index])
    places[corner] = Point {
      north: (u * north - v * east) / squared,
      east: (v * north + u * east) / squared,
    }
  }

  Adjusted { setting: Setting { turn: v.atan2(u), chain: 100.0 / squared.sqrt() }, places }
}

// The chain is a reciprocal, so its rounding error grows with its square. That's nothing for a real
// chain, but lines that nearly cancel out can give one of a billion.
fn Adjusted.slack(self) -> F64 { @setting.chain * @setting.chain * 1e-16 }

fn Adjusted.miss(self, entry: Entry) -> Point {
  @places[entry.to].less(@places[entry.from]).less(@setting.run(entry))
}

// A line, with its row in the file and the name of its role.
data Listed { row: Int, entry: Entry, role: Text }

// The table has just these lines, under the names in their own rows.
fn expect_rows(rows: [List<Text>], lines: [Listed]) {
  expect rows.map(row => row[..3].join(" "))
    == lines.map(line => "{line.row} {line.entry.from.name} {line.entry.to.name}")
}

fn expect_adjusted_fit(made: Report, model: Adjusted, fitted: [Listed]) {
  (text, best) = (made.text, model.setting)
  expect is_same_direction(declination_minutes(text), best.turn, 0.05)
  expect (number(words_after(text, "Chain length")[0]) - best.chain).abs()
    <= 0.0000501 + model.slack()

  squares = fitted.sum(line => model.miss(line.entry).squared())
  expect is_printed(
    words_after(text, "RMS residual")[0],
    (squares / F64(fitted.size)).sqrt(),
    model.slack(),
  )
  expect made.troubles.has(:poor_fit)
    == (2500.0 * squares > fitted.sum(line => best.run(line.entry).squared()))

  rows = table_rows(text, "Lines in the fit")
  expect_rows(rows, fitted)
  for at, line in fitted {
    expect_corrected(rows[at], line.entry, best, model.slack())
    expect model.miss(line.entry).is_printed_as(rows[at][7], rows[at][8], model.slack())
  }
}

fn expect_checks(made: Report, model: Adjusted, others: [Listed]) {
  text = made.text
  rows = table_rows(text, "Other lines")
  expect text.contains("Other lines") == not others.is_empty()
  expect_rows(rows, others)
  var is_misclosed = false
  for at, line in others {
    expect_corrected(rows[at], line.entry, model.setting, model.slack())
    if line.role == "in_loop" {
      residual = model.miss(line.entry)
      is_too_large = model.setting.is_too_large(residual, line.entry.links)
      expect_miss(rows[at][7], "residual", residual, is_too_large, model.slack())
      if is_too_large { is_misclosed = true }
    } else {
      expect rows[at][7]
        == if line.role == "unchecked" { "no check" } else { "no route from a monument" }
    }
  }

  expect_warnings(text, made.troubles.has(:poor_fit), is_misclosed)
  expect made.troubles.has(:large_misclosure) == is_misclosed
}

fn expect_adjusted_corners(made: Report, model: Adjusted, entries: [Entry]) {
  ends = Set.of(entries.flat_map(entry => [entry.from, entry.to])).keys()
  lost = ends.filter(end => monument(end) is none)
  rows = table_rows(made.text, "Predicted corners")
  expect made.text.contains("Predicted corners") == not lost.is_empty()
  expect made.troubles.has(:unsolved) == not lost.all(corner => model.places.has(corner))
  expect rows.map(row => corner_named(row[0])) == lost
  for at, corner in lost {
    if model.places.get(corner) is some(position) {
      expect rows[at].size == 3 and position.is_printed_as(rows[at][1], rows[at][2], model.slack())
    } else {
      expect rows[at][1..].join(" ") == "unknown unknown"
    }
  }
}

fn expect_adjusted(entries: [Entry]) {
  if entries.is_empty() { return }  // A file with no lines is refused.

  made = reported(entries, :adjusted)
  expect made.text.lines()[2].words().list() == ["Method", "adjusted"]

  every_walk = walks_in(entries)
  lines = List.filled_by(entries.size, at => Listed {
    row: at + 2,
    entry: entries[at],
    role: walks.role_of(at, every_walk, monument_names()),
  })

  is_enough = walks.pairs_joined(every_walk, monument_names()) >= 2
  model = (if is_enough { adjusted(entries) } else { none }) else {
    expect made.troubles == [:unsolved]
    expect words_after(made.text, "No fit")[0] == if is_enough { "the" } else { "fewer" }
    rows = table_rows(made.text, "Lines left uncorrected")
    expect_rows(rows, lines)
    expect rows.map(row => row[5] == "yes") == lines.map(line => line.role == "on_traverse")
    return
  }

  expect_adjusted_fit(made, model, lines.filter(line => line.role == "on_traverse"))
  expect_checks(made, model, lines.filter(line => line.role != "on_traverse"))
  expect_adjusted_corners(made, model, entries)
}

test "an adjusted report has the model's figures, however poor the fit" (drawn: Few<Entry>) {
  expect_adjusted(drawn.filter(entry => entry.is_allowed()))
}

test "lines that miss cancelling out by minutes still have an adjusted fit" {
  expect_adjusted([
    Entry { from: :b, to: :r, azimuth: 0, links: 1 },
    Entry { from: :c, to: :a, azimuth: 0, links: 1 },
    Entry { from: :c, to: :r, azimuth: 0, links: 1 },
    Entry { from: :a, to: :c, azimuth: 1, links: 1 },
  ])
  expect_adjusted([
    Entry { from: :d, to: :a, azimuth: 2, links: 1 },
    Entry { from: :r, to: :d, azimuth: 1, links: 2 },
    Entry { from: :d, to: :c, azimuth: 2, links: 2 },
    Entry { from: :c, to: :r, azimuth: 4, links: 1 },
    Entry { from: :a, to: :d, azimuth: 2, links: 1 },
  ])
}

test "an adjusted fit near the limit has a warning just when the model calls it poor" (
  drawn: Few<Sloppy>,
) {
  entries = drawn.filter(one => one.entry.is_allowed()).map(one => one.recorded())
  expect_adjusted(entries)
}

type Slip = Int where -25 <= it <= 25

// A line to a lost corner, which is nearly right.
data Rough { sloppy: Sloppy, slip: Slip }

// Two lost corners are within a few chains of monument a, where the limit of 10 links matters.
table true_place(corner: Corner) -> Point {
  :p   => Point { north: 40.0, east: 30.0 }
  :q   => Point { north: 90.0, east: -20.0 }
  :r   => Point { north: -900.0, east: -500.0 }
  else => monument(corner) else panic("the rest are monuments")
}

fn Rough.recorded(self) -> Entry {
  entry = @sloppy.measuring(true_place(@sloppy.entry.to).less(true_place(@sloppy.entry.from)))
  Entry { ..entry, links: entry.links + @slip }
}

// Lines that are drawn freely nearly always miss by too much. These fall on both sides of each
// limit.
test "a line near the limits is marked just when the model calls it too large" (drawn: Few<Rough>) {
  // With only a to start from, the lost corners are on loops and not on traverses.
  is_from_a = each(false, true)
  rough = drawn
    .filter(one => one.sloppy.entry.is_allowed())
    .map(one => one.recorded())
    .filter(entry => {
      is_near_a = [entry.from, entry.to].all(end => retyped(end) is :a | :p | :q | :r)
      entry.ground() is none and (is_near_a or not is_from_a)
    })

  entries = rough + [
    Entry { from: :a, to: :b, azimuth: 301, links: 1006 },
    Entry { from: :b, to: :c, azimuth: 5705, links: 1206 },
  ]
  expect_figures(reported(entries).text, entries)
  expect_adjusted(entries)
}
