fn stars_of(typos: Str) -> Stars {
  var stars = Stars.new()
  for typo in typos.words() { stars.add(typo) }
  stars
}

fn beginnings(typos: Str, word: Str) -> List<Text> {
  stars_of(typos).firing_in(word).map(place => word[..place.end])
}

test "every place is found, even where typos overlap" {
  expect stars_of("aa b'").found_in("aaa b'").map(typo => typo.utf8_lossy()) == ["aa", "aa", "b'"]
  expect stars_of("").found_in("aaa") == [] and stars_of("aa").found_in(each("", "a")) == []
}

test "a typo would fire after any letters, or none" {
  expect beginnings("tino us", "gelatinous") == ["gelatino", "gelatinous"]
  expect beginnings("tino", "tinotino") == ["tino", "tinotino"]
  expect beginnings("'nt", "did'nt") == ["did'nt"]
  expect beginnings("tino", each("x2tino", "my_natino", "'natino", "étino")) == []
}

test "a typo has to end within the word's first 30 characters" {
  expect beginnings("tino", "a".repeat(26) + "tinos") == ["a".repeat(26) + "tino"]
  expect beginnings("tino", "a".repeat(27) + "tino") == []
}
