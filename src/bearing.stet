// Quadrant bearings, such as N 42°15' E, and the azimuths that they stand for.
part proofs/bearing

const quarter_turn = 90 * 60
pub const half_turn = 180 * 60
pub const full_turn = 360 * 60

// Minutes of arc, clockwise from north.
pub type Azimuth = Int where 0 <= it < 21_600

// Minutes of arc east or west of the meridian.
type Angle = Int where 0 <= it <= quarter_turn

data Bearing { is_north: Bool, angle: Angle, is_east: Bool }

const digits = ascii_set("0123456789")

// Reads a bearing, as `write` gives it or as people type it: N42-15E, n 42 15 e or N 42° E.
pub fn read(text: Str) -> Azimuth? { (try parse(text.trim())).azimuth() }

// Returns the normalized text for an azimuth.
pub fn write(azimuth: Azimuth) -> Text { Bearing.of(azimuth).text() }

fn Bearing.azimuth(self) -> Azimuth {
  claim if @is_north and @is_east { result == @angle }
  claim if not @is_north and @is_east { result == 10_800 - @angle }
  claim if not @is_north and not @is_east { result == 10_800 + @angle }
  claim if @is_north and not @is_east { result == (21_600 - @angle) % 21_600 }

  meridian = if @is_north { 0 } else { half_turn }
  is_clockwise = @is_north == @is_east
  (if is_clockwise { meridian + @angle } else { meridian - @angle }).floor_mod(full_turn)
}

fn Bearing.of(azimuth: Azimuth) -> Bearing {
  claim result.azimuth() == azimuth

  is_north = azimuth <= quarter_turn or azimuth >= half_turn + quarter_turn
  angle = if is_north { min(azimuth, full_turn - azimuth) } else { (azimuth - half_turn).abs() }
  Bearing { is_north, angle, is_east: azimuth <= half_turn }
}

// Each cardinal direction has two spellings. Due north and south are written with E, and due east
// and west with N.
spec fn normalized(bearing: Bearing) -> Bearing {
  Bearing {
    is_north: bearing.is_north or bearing.angle == 5400,
    angle: bearing.angle,
    is_east: bearing.is_east or bearing.angle == 0,
  }
}

pub proof fn writing_back_only_normalizes(text: Str) {
  claim if parse(text.trim()) is some(typed) {
    read(text) is some(azimuth) and write(azimuth) == normalized(typed).text()
  }
}

// The normalized text, as in N 42°05' E.
spec fn spelled(bearing: Bearing) -> [u8] {
  [if bearing.is_north { 'N' } else { 'S' }, ' ']
    + decimal(bearing.angle / 60)
    + "°"
    + zero_padded(bearing.angle % 60, 2)
    + ['\'', ' ', if bearing.is_east { 'E' } else { 'W' }]
}

pub proof fn written_text_reads_back(azimuth: Azimuth) {
  claim read(write(azimuth)) == azimuth

  text_reads_back(Bearing.of(azimuth), write(azimuth))
}

// This covers the spellings of a cardinal direction that `write` never gives, too.
pub proof fn full_spelling_is_accepted(text: Str) {
  claim every typed: Bearing {
    if text == spelled(typed) {
      read(text) is some(azimuth)
        and azimuth == typed.azimuth()
        and write(azimuth) == spelled(normalized(typed))
    }
  } by {
    text_reads_back(typed, text)
  }
}

fn Bearing.text(self) -> Text {
  claim result == spelled(self)

  meridian = if @is_north { "N" } else { "S" }
  side = if @is_east { "E" } else { "W" }
  "{meridian} {@angle / 60}°{(@angle % 60).zero_pad(2)}' {side}"
}

spec fn is_digit(byte: u8) -> Bool { '0' <= byte <= '9' }

// The value of each run of digits in the text. A run of more than two has none, since it could be
// degrees and minutes that were run together.
spec fn numbers_in(text: [u8]) -> [Int?] {
  decreases text.size

  if text.size == 0 { return [] }
  if not is_digit(text[0]) { return numbers_in(text[1..]) }
  end = text.skip(0, digits)
  [if end <= 2 { some(value_of_digits(text[..end], 10)) } else { none }] + numbers_in(text[end..])
}

// The text's only numbers are the angle's degrees and then its minutes, which may be left out if 0.
spec fn states_angle(text: [u8], angle: Int) -> Bool {
  numbers_in(text) == [some(angle / 60), some(angle % 60)]
    or (numbers_in(text) == [some(angle / 60)] and angle % 60 == 0)
}

spec fn states(text: [u8], bearing: Bearing) -> Bool {
  text.size >= 2
    and (if bearing.is_north { text[0] is 'N' | 'n' } else { text[0] is 'S' | 's' })
    and (if bearing.is_east {
      text[text.size - 1] is 'E' | 'e'
    } else {
      text[text.size - 1] is 'W' | 'w'
    })
    and states_angle(text, bearing.angle)
}

// However a bearing is typed, it's refused or read as what its letters and numbers say.
pub proof fn no_text_is_misread(text: Str) {
  claim if read(text) is some(azimuth) {
    any typed: Bearing {
      states(text.trim(), typed)
        and azimuth == typed.azimuth()
        and write(azimuth) == spelled(normalized(typed))
    }
  }

  parsed_bearing_is_stated(text.trim())
}

fn parse(text: Str) -> Bearing? {
  is_north = match try text.bytes.first() {
    'N' | 'n' => true
    'S' | 's' => false
    else => return none
  }

  is_east = match try text.bytes.last() {
    'E' | 'e' => true
    'W' | 'w' => false
    else => return none
  }

  Bearing { is_north, angle: try parse_angle(text[1..text.size - 1].trim()), is_east }
}

// Seconds and fractions are refused, since dropping them would quietly change the record.
fn parse_angle(text: Str) -> Angle? {
  (degrees, after_degrees) = try leading_number(text)
  rest = strip_mark(after_degrees, ["°", "º", "-"])
  minutes = if rest.is_empty() { 0 } else { try parse_minutes(rest) }
  if degrees > 90 or minutes > 59 { return none }
  Angle.of(degrees * 60 + minutes)
}

fn parse_minutes(text: Str) -> Int? {
  (minutes, rest) = try leading_number(text)
  if strip_mark(rest, ["'", "′", "’"]).is_empty() { minutes } else { none }
}

// Returns the number of one or two digits that the text starts with, and what follows it. A longer
// one, as in N0045E, may be degrees and minutes that were run together.
fn leading_number(text: Str) -> (Int, Str)? {
  end = text.bytes.skip(0, digits)
  if end > 2 { return none }
  (try text.bytes[..end].parse_digits(10), text[end..])
}

// Skips spaces, and at most one of the marks.
fn strip_mark(text: Str, marks: [Str]) -> Str {
  trimmed = text.trim_start()
  for mark in marks {
    if trimmed.strip_prefix(mark) is some(rest) { return rest.trim_start() }
  }

  trimmed
}
