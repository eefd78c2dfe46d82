import ./samples { LineEnd, Word, add_line }

test "entries keep their line numbers" {
  expect parse("\u{feff}Teh -> the 120\r\n\n  # a comment\nalot->a  lot\t0\nim -> I'm 7") == [
    Entry { line: 1, typo: "teh", intended: "the", frequency: 120 },
    Entry { line: 4, typo: "alot", intended: "a lot", frequency: 0 },
    Entry { line: 5, typo: "im", intended: "I'm", frequency: 7 },
  ]
  expect parse("") == []
}

test "a second byte-order mark is dropped too" {
  expect parse("\u{feff}\u{feff}{each("# mine\n", "")}teh -> the 1").map(entry => entry.typo)
    == ["teh"]
}

test "a line with a part missing is refused" {
  line = each("teh the 1", "-> the 1", "teh ->", "teh -> 1", "teh -> the 1 hte -> the 2")
  expect parse("a -> b 1\n{line}") fails InvalidLine { line: 2, problem: :wrong_shape }
}

test "a starred line needs both its stars, and something after each" {
  expect parse("*Tino->*tioN 80\n**a -> **b 1") == [
    Entry { line: 1, is_starred: true, typo: "tino", intended: "tioN", frequency: 80 },
    Entry { line: 2, is_starred: true, typo: "*a", intended: "*b", frequency: 1 },
  ]

  line = each("*tino -> tion 1", "*tino -> * 1", "*tino -> t*ion 1", "* -> *tion 1")
  expect parse("a -> b 1\n{line}") fails InvalidLine { line: 2, problem: :wrong_stars }
}

test "any other star is an ordinary character" {
  expect not parse(each("teh -> *the 1", "teh -> * 1", "t*h -> the 1"))[0].is_starred
}

test "a frequency has to be a whole number" {
  frequency = each("", "-1", "1.5", "1,000", "9223372036854775808")
  expect parse("teh -> the {frequency}") fails InvalidLine { line: 1, problem: :bad_frequency }
  expect parse("teh -> the 9223372036854775807")[0].frequency == Int.max_value()
}

test "a comment that ends with a number isn't taken for the correction and its frequency" {
  expect parse("teh -> the 120 # was 80") fails InvalidLine { line: 1, problem: :late_comment }
}

table Gap | text: Str {
  space   | " "
  spaces  | "   "
  tab     | "\t"
}

data Line { typo: Word, first: Word, second: Word?, frequency: Size, gap: Gap }

test "a line reads back as it was written, however it's spaced" (lines: List<Line>) {
  var text = "", expected = List<Entry>()
  for index, line in lines {
    (gap, typo) = (line.gap.text, line.typo.text())
    var words: List<Text> = [line.first.text().upper_ascii()]
    if line.second is some(second) { words.push(second.text()) }
    text.add("{gap}{typo.upper_ascii()}{gap}->{gap}{words.join(gap)}{gap}{line.frequency}{gap}\r\n")
    expected.push(Entry {
      line: index + 1,
      typo,
      intended: words.join(" "),
      frequency: line.frequency,
    })
  }

  expect parse(text) == expected
}

table Content | text: Str {
  typo        | "teh -> the 5"
  comment     | "# mine"
  blank       | ""
}

test "each typo is read with its line's number, in any mix of line ends" (
  lines: List<(Content, LineEnd)>,
) {
  var text = "", expected = List<Entry>()
  for index, (content, end) in lines {
    add_line(edit text, content.text, end)
    if content is :typo {
      expected.push(Entry { line: index + 1, typo: "teh", intended: "the", frequency: 5 })
    }
  }

  expect parse(text) == expected
  expect parse("\u{feff}{text}") == expected
  expect parse("{text}teh") fails InvalidLine { line: lines.size + 1, problem: :wrong_shape }
}

table Piece | text: Str {
  word      | "was"
  number    | "80"
  space     | " "
  tab       | "\t"
  comma     | ","
  hash      | "#"
}

test "a comment after a whole line is refused, whatever it says" (comment: List<Piece>) {
  line = "teh -> {each("the", "C#", "Windows 10")} 120{each("", " ", "\t")}"
  text = comment.map(piece => piece.text).join("")
  expect parse("{line}#{text}") fails InvalidLine { line: 1, problem: :late_comment }
}

test "a line is read just if each # is in its first word, and ahead of any digit" (
  pieces: List<Piece>,
) {
  written = each("the", "C#", "#", "*tion") + pieces.map(piece => piece.text).join("")
  line = "{if written.starts_with("*") { "*tino" } else { "b2" }} ->{each("", " \t")}{written} 3"
  words = written.words().list()
  is_comment = words[1..].any(word => word.has('#'))
    or (words[0].cut('8').1 is some(after_digit) and after_digit.has('#'))
  if is_comment {
    expect parse(line) fails InvalidLine { line: 1, problem: :late_comment }
  } else {
    expect parse(line).map(entry => "{entry.star()}{entry.intended}") == [words.join(" ")]
  }
}

test "a correction may have a # or a number of its own" {
  intended = each("C#", "#include", "C# 12", "Windows 10", "# 5")
  expect parse("teh -> {intended} 3") == [Entry { line: 1, typo: "teh", intended, frequency: 3 }]
}

test "a correction can't have a # after a digit or after its first word" {
  intended = each("learn C#", "we're #1", "F7#", "# #")
  expect parse("teh -> {intended} 3") fails InvalidLine { line: 1, problem: :late_comment }
}

test "a plain line is refused for the first hidden character in its correction" {
  (intended, character) = each(
    ("a\u{ad} b\u{200d}\u{ad}c\u{0}", '\u{200d}'),
    ("\u{0}a\u{ad}b", '\u{0}'),
    ("a \u{0}", '\u{0}'),
    ("*é\u{feff}'", '\u{feff}'),
  )

  expect parse("a -> b 1\r{each("teh", "t3h")} -> {intended} 1") fails InvalidLine {
    line: 2,
    problem: :hidden(character),
  }

  expect parse("*teh -> *{intended} 1\n# {intended}").size == 1
}
