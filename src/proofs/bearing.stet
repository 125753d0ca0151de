// Why the normalized text of a bearing reads back, and why parsing misses no number.
part of bearing

proof fn minutes_read_back(minutes: Int, text: Str) {
  require 0 <= minutes < 60, text == zero_padded(minutes, 2) + "'"
  claim parse_minutes(text) == minutes

  number_reads_back(minutes, 2)
}

proof fn angle_reads_back(angle: Angle, text: Str) {
  require text == decimal(angle / 60) + "°" + zero_padded(angle % 60, 2) + "'"
  claim parse_angle(text) == angle

  number_reads_back(angle / 60, 0)
  number_reads_back(angle % 60, 2)
  end = decimal(angle / 60).size
  prove text.bytes.skip(0, digits) == end
  prove text.bytes[..end] == decimal(angle / 60)
  prove leading_number(text) is some((n, after)) and n == angle / 60 and after == text[end..]
  prove text[end..].trim_start() == text[end..]
  prove text[end + 2..] == zero_padded(angle % 60, 2) + "'"
  prove strip_mark(text[end..], ["°", "º", "-"]) == text[end + 2..]
  minutes_read_back(angle % 60, text[end + 2..])
}

proof fn text_reads_back(bearing: Bearing, text: Str) {
  require text == spelled(bearing)
  claim parse(text.trim()) == bearing

  angle_reads_back(bearing.angle, text[1..text.size - 1].trim())
}

proof fn leading_marks_are_no_numbers(text: [u8], start: Int) {
  require 0 <= start <= text.size, every at in 0..start { not is_digit(text[at]) }
  decreases start
  claim numbers_in(text) == numbers_in(text[start..])

  if start > 0 { leading_marks_are_no_numbers(text[1..], start - 1) }
}

proof fn trailing_marks_are_no_numbers(text: [u8], end: Int) {
  require 0 <= end <= text.size, every at in end..text.size { not is_digit(text[at]) }
  decreases end
  claim numbers_in(text) == numbers_in(text[..end])

  if end > 0 and is_digit(text[0]) {
    run = text.skip(0, digits)
    trailing_marks_are_no_numbers(text[run..], end - run)
  } else if end > 0 {
    trailing_marks_are_no_numbers(text[1..], end - 1)
  }
}

proof fn trimming_keeps_numbers(text: [u8]) {
  claim numbers_in(text.trim()) == numbers_in(text)

  start = text.skip(0, ascii_set(" \t\n\r\u{c}"))
  end = start + text.trim().size
  prove end <= text.size and text.trim() == text[..end][start..]
  trailing_marks_are_no_numbers(text, end)
}

proof fn stripping_keeps_numbers(text: Str, marks: [Str]) {
  require every mark in marks {
    every byte in mark.bytes { not is_digit(byte) }
  }

  claim numbers_in(strip_mark(text, marks)) == numbers_in(text)

  rest = strip_mark(text, marks)
  leading_marks_are_no_numbers(text, text.size - rest.size)
}

proof fn leading_number_is_first(text: Str) {
  claim if leading_number(text) is some((number, rest)) {
    number >= 0 and numbers_in(text) == [some(number)] + numbers_in(rest)
  }
}

proof fn parsed_minutes_are_stated(text: Str) {
  claim if parse_minutes(text) is some(minutes) {
    minutes >= 0 and numbers_in(text) == [some(minutes)]
  }

  if leading_number(text) is some((_, rest)) { stripping_keeps_numbers(rest, ["'", "′", "’"]) }
}

proof fn parsed_angle_is_stated(text: Str) {
  claim if parse_angle(text) is some(angle) { states_angle(text, angle) }

  leading_number_is_first(text)
  if leading_number(text) is some((_, rest)) {
    stripping_keeps_numbers(rest, ["°", "º", "-"])
    parsed_minutes_are_stated(strip_mark(rest, ["°", "º", "-"]))
  }
}

proof fn parsed_bearing_is_stated(text: Str) {
  claim if parse(text) is some(bearing) { states(text, bearing) }

  if parse(text) is not none {
    end = text.size - 1
    trailing_marks_are_no_numbers(text, end)
    trimming_keeps_numbers(text.bytes[1..end])
    parsed_angle_is_stated(text[1..end].trim())
  }
}
