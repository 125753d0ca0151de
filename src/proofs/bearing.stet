// Why the normalized text of a bearing reads back.
part of bearing

proof fn minutes_read_back(minutes: Int, text: Str) {
  require 0 <= minutes < 60, text == zero_padded(minutes, 2) + "'"
  claim parse_minutes(text) == minutes

  number_reads_back(minutes, 2)
  prove text.bytes.skip(0, digits) == text.size - 1
  prove text.bytes[..text.size - 1] == zero_padded(minutes, 2)
  prove text.bytes[text.size - 1..] == "'"
}

proof fn angle_reads_back(angle: Angle, text: Str) {
  require text == decimal(angle / 60) + "°" + zero_padded(angle % 60, 2) + "'"
  claim parse_angle(text) == angle

  number_reads_back(angle / 60, 0)
  number_reads_back(angle % 60, 2)
  end = decimal(angle / 60).size
  prove text.bytes.skip(0, digits) == end
  prove text.bytes[..end] == decimal(angle / 60)
  prove leading_number(text) is some((n, after)) and n == angle / 60 and after == text[end..]
  prove text[end..].trim_start() == text[end..]
  prove text[end + 2..] == zero_padded(angle % 60, 2) + "'"
  prove strip_mark(text[end..], ["°", "º", "-"]) == text[end + 2..]
  minutes_read_back(angle % 60, text[end + 2..])
}

proof fn text_reads_back(bearing: Bearing, text: Str) {
  require text == spelled(bearing)
  claim parse(text.trim()) == bearing

  number_reads_back(bearing.angle % 60, 2)
  inner = decimal(bearing.angle / 60) + "°" + zero_padded(bearing.angle % 60, 2) + "'"
  prove text.trim() == text
  prove text.bytes[1..text.size - 1] == " " + inner + " "
  prove text[1..text.size - 1].trim() == inner
  angle_reads_back(bearing.angle, text[1..text.size - 1].trim())
}
