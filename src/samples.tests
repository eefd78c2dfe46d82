// Values for the other tests to generate.

// There are few letters, so that words often share a start or an end, or are the same.
pub table Letter | text: Str {
  a              | "a"
  b              | "b"
  apostrophe     | "'"
}

pub data Word { letters: List<Letter> } where 1 <= letters.size <= 6

pub fn Word.text(self) -> Text { @letters.map(letter => letter.text).join("") }

// Returns a different word of five small letters for each number below 26^5.
pub fn numbered_word(number: Int) -> Text {
  scattered = number * 7_654_321 % 26.pow(5)
  List.filled_by(5, place => 'a' + u8(scattered / 26.pow(place) % 26)).into_text_lossy()
}

pub table LineEnd | text: Str {
  lf              | "\n"
  cr_lf           | "\r\n"
  cr              | "\r"
}

// Adds one line. A CR and an LF with nothing between them would be a single line end, so a space
// keeps those apart.
pub fn add_line(edit text: Text, line: Str, end: LineEnd) {
  if text.ends_with("\r") and line.is_empty() and end is :lf { text.add(" ") }
  text.add("{line}{end.text}")
}

pub table Invisible | character: Char {
  soft_hyphen       | '\u{ad}'
  zero_width_space  | '\u{200b}'
  non_joiner        | '\u{200c}'
  joiner            | '\u{200d}'
  left_to_right     | '\u{200e}'
  right_to_left     | '\u{200f}'
  word_joiner       | '\u{2060}'
  byte_order_mark   | '\u{feff}'
}
