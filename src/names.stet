// What counts as the name of a crew or a corner, and which names are too alike to be two.
import unicode

// Returns the one form of a name that's compared and printed. It has no invisible characters, no
// spaces around it, and composed accents. The invisible characters go first, since one can hide a
// space, or come between a letter and its accent.
pub fn normalized(typed: Str) -> Text {
  if typed.is_ascii() { return unicode.trim(typed) }  // This only saves time.

  visible = unicode.split_where(typed, unicode.is_default_ignorable).join("")
  unicode.nfc(unicode.trim(visible))
}

const ditto_words = ["do", "ditto", "same"]

// Taken as a name, a ditto would make one crew, or one corner, of all that it stands for. Any marks
// may be used as one, so a name with no words is a ditto too.
pub fn is_ditto(name: Str) -> Bool {
  unicode
    .split_where(name, char => not is_letter_or_number(char))
    .all(word => word.is_empty() or ditto_words.any(ditto => unicode.equals_no_case(word, ditto)))
}

fn is_letter_or_number(char: Char) -> Bool {
  unicode.is_letter(char)
    or unicode.category(char) is :decimal_number | :letter_number | :other_number
}

// Two corners can't have names that differ only in case, since one is likely a slip for the other.
// Only A to Z have a case here, so PEÑA and Peña are two corners.
pub spec fn differ_only_in_case(a: Str, b: Str) -> Bool {
  a != b and a.lower_ascii() == b.lower_ascii()
}

// The corners' names that have been seen so far.
pub type Spellings { by_lower_case: Map<Text, Text> = Map() }
  claim every key, name in @by_lower_case { name.lower_ascii() == key }

pub data CaseClash { first: Text, second: Text }

pub fn CaseClash.message(self) -> Text { "corners {@first} and {@second} differ only in case" }

pub fn Spellings.new() -> Spellings {
  claim every name: Text { not result.has(name) }

  Spellings {}
}

pub spec fn Spellings.has(self, name: Str) -> Bool {
  @by_lower_case.get(name.lower_ascii()) == name
}

// Fails if the name has been seen in another case.
pub fn Spellings.add(edit self, name: Str) {
  claim fails == any other: Text { (old self).has(other) and differ_only_in_case(other, name) }
  claim every other: Text {
    @has(other) == ((old self).has(other) or (succeeds and other == name))
  }

  first = @by_lower_case.get_or_insert(name.lower_ascii(), name)
  if first != name { fail CaseClash { first, second: name } }
}
