import ./samples { Invisible, LineEnd, add_line }

test "each invisible character is found between any two characters of a word" {
  character = each(Invisible.all).character
  side = each("a", "Z", "7", "_", "'", "’", "é")
  expect first_in("{side}{character}b") == Hidden { line: 1, character }
  expect first_in("\u{feff}b{character}\u{ad}{side}") == Hidden { line: 1, character }
}

test "anywhere else it's accepted" {
  character = each(Invisible.all).character
  side = each("", " ", "-", "\n", "\r", "\u{a0}", "‘")
  expect first_in("{side}{character}b{character}{character}{side}") is none
  if not side.is_empty() { expect first_in("a{character}{side}{character}b") is none }
}

test "the characters with neighboring codes only separate words" {
  other = each('\u{1}', '\u{ac}', '\u{ae}', '\u{200a}', '\u{2010}', '\u{205f}', '\u{2061}')
  expect first_in("a{other}b") is none
}

table Line  | text: Str                           | hidden: Char? {
  blank     | ""                                  | none
  plain     | "café"                              | none
  edged     | "\u{feff}a\u{200b} \u{ad}b\u{2060}" | none
  split     | "a\u{ad} b\u{200d}\u{ad}c\u{0}"     | '\u{200d}'
  marked    | "a\u{feff}b"                        | '\u{feff}'
  null      | "\u{0}a\u{ad}b"                     | '\u{0}'
  late_null | "a\u{ad}\u{0}b"                     | '\u{0}'
}

test "the first one is named with its line, in any mix of line ends" (
  lines: List<(Line, LineEnd)>,
) {
  var text = "", expected = List<Hidden>()
  for index, (line, end) in lines {
    add_line(edit text, line.text, end)
    if line.hidden is some(character) { expected.push(Hidden { line: index + 1, character }) }
  }

  expect first_in(text) == expected.first()
}
