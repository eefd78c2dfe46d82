import ./samples { Word }

fn spared_by(typo: Str, words: Str, other_typo: Str = "zz") -> List<Text> {
  var stars = Stars.new(), spared = Spared.new()
  stars.add(typo)
  stars.add(other_typo)
  spared.add_words(stars, words.words().map(word => "{word}"))
  spared.by(typo).map(start => start.utf8_lossy()).sorted()
}

test "each beginning counts once" {
  expect spared_by("tino", "latino latinos gelatinous nation") == ["gelatino", "latino"]
  expect spared_by("tino", "tinotinoé étino x2tino") == ["tino", "tinotino"]
  expect spared_by("tino", "") == []
}

test "a typo's apostrophes may be quotes around a word" {
  expect spared_by("s'", "dogs cat it's") == ["dogs'"]
  expect spared_by("s''", "dogs") == ["dogs''"]
  expect spared_by("'em", "email") == ["'em"]
  expect spared_by("''t", "'tis") == ["''t"]
  expect spared_by("'a'", "a") == ["'a'"] and spared_by("'a'", "at") == []
  expect spared_by("'", "dog") == ["'", "dog'"]
}

test "the beginnings are those that trying every number of quotes finds" (
  typo: Word,
  other_typo: Word,
  words: List<Word>,
) {
  var expected = Set<Text>()
  for word in words {
    for opening in 0..=7 {
      quoted = "'".repeat(opening) + word.text() + "'".repeat(7)
      for size in 1..=quoted.size {
        if quoted[..size].strip_suffix(typo.text()) is some(start) and not start.has('\'') {
          expected.add(quoted[..size])
        }
      }
    }
  }

  text = words.map(word => word.text()).join(" ")
  expect spared_by(typo.text(), text, other_typo.text()) == expected.keys().sorted()
}
