import ./encoder
import ./rule { Rule }

// Audits an image that's meant to correct "teh" and leave "tehran" alone.
fn accepts(table: Image) -> Bool {
  entry = Entry { line: 1, typo: "teh", intended: "the", frequency: 1 }
  verdict: Verdict = :kept(Rule("teh", "the", :at_word_end), "tehran")
  good: List<Text> = ["tehran"]
  passes(table, good, [entry], [verdict])
}

test "the audit accepts a right image" {
  expect accepts(encoder.encode([Rule("teh", "the", :at_word_end)]))
}

test "the audit rejects an image that fires in a good word, or at its end" {
  expect not accepts(encoder.encode([Rule("teh", "the", :at_once)]))
  expect not accepts(encoder.encode([
    Rule("teh", "the", :at_word_end),
    Rule("tehran", "x", :at_word_end),
  ]))
}

test "the audit rejects an image that fires on a good word in quotes" {
  quoted = Rule(each("'tehran", "tehran'", "'tehran'"), "x", :at_word_end)
  expect not accepts(encoder.encode([Rule("teh", "the", :at_word_end), quoted]))
}

test "the audit rejects a wrong correction, a missing one and a damaged image" {
  expect not accepts(encoder.encode([Rule("teh", "ten", :at_word_end)]))
  expect not accepts(encoder.encode([]))
  expect not accepts(Image.new([0, 5, 0, 4, 0xff]))
}
