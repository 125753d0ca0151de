// What counts as the name of a crew or a corner.
import unicode

const ditto_words = ["do", "ditto", "same"]

// Taken as a name, a ditto would make one crew, or one corner, of all that it stands for. Any marks
// may be used as one, so a name with no words is a ditto too.
pub fn is_ditto(name: Str) -> Bool {
  unicode
    .split_where(name, char => not is_letter_or_number(char))
    .all(word => word.is_empty() or ditto_words.any(ditto => unicode.equals_no_case(word, ditto)))
}

fn is_letter_or_number(char: Char) -> Bool {
  unicode.is_letter(char)
    or unicode.category(char) is :decimal_number | :letter_number | :other_number
}
