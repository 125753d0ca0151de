// Reads a report back, as a surveyor would, for tests of what it says.

// Returns the words after `label`, on the first line that starts with it.
pub fn words_after(text: Str, label: Str) -> List<Str> {
  line = text.lines().first_where(line => line.starts_with(label)) else panic("no {label}")
  line[label.size..].words().list()
}

// Returns the cells of each row below a table's headings, or no rows if there's no such table.
pub fn table_rows(text: Str, title: Str) -> List<List<Text>> {
  block =
    text.split_text("\n\n").first_where(block => block.starts_with("{title}\n")) else return []
  block.lines()[2..].map(line => cells(line))
}

fn cells(line: Str) -> List<Text> {
  line.split_text("  ").filter(cell => not cell.is_blank()).map(cell => "{cell.trim()}")
}

// Whether the word is the number, to three decimal places.
pub fn is_printed(word: Str, number: F64, slack: F64 = 0.0) -> Bool {
  word.to_float() is some(printed) and (printed - number).abs() <= 0.000501 + slack
}

// Returns the declination in minutes of arc, with east positive.
pub fn declination_minutes(text: Str) -> F64 {
  words = words_after(text, "Declination")
  (degrees, some(minutes)) = words[0].trim_suffix("'").cut_text("°") else panic("no degree sign")
  size = number(degrees) * 60.0 + number(minutes)
  if words.last() == "W" { -size } else { size }
}

pub fn number(word: Str) -> F64 { word.to_float() else panic("{word} isn't a number") }
