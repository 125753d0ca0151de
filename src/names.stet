// What counts as the name of a crew or a corner.
import unicode

// Returns the one form of a name that's compared and printed. It has no invisible characters, no
// spaces around it, and composed accents. The invisible characters go first, since one can hide a
// space, or come between a letter and its accent.
pub fn normalized(typed: Str) -> Text {
  if typed.is_ascii() { return unicode.trim(typed) }  // This only saves time.

  visible = unicode.split_where(typed, unicode.is_default_ignorable).join("")
  unicode.nfc(unicode.trim(visible))
}

const ditto_words = ["do", "ditto", "same"]

// Taken as a name, a ditto would make one crew, or one corner, of all that it stands for. Any marks
// may be used as one, so a name with no words is a ditto too.
pub fn is_ditto(name: Str) -> Bool {
  unicode
    .split_where(name, char => not is_letter_or_number(char))
    .all(word => word.is_empty() or ditto_words.any(ditto => unicode.equals_no_case(word, ditto)))
}

fn is_letter_or_number(char: Char) -> Bool {
  unicode.is_letter(char)
    or unicode.category(char) is :decimal_number | :letter_number | :other_number
}
