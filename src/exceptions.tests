fn shown(exceptions: [Exception]) -> List<Text> {
  exceptions.map(each => "{each.opening} [{each.pattern.utf8_lossy()}] {each.closing}")
}

test "an intended word's opening apostrophe matters at each letter, and a closing one at its end" {
  expect shown(for_intended("'tis")) == ["1 [t] 0", "1 [ti] 0", "1 [tis] 0", "1 [tis ] 0"]
  expect shown(for_intended("goin'")) == ["0 [goin ] 1"]
  expect shown(for_intended("''a'b'")) == ["2 [a] 0", "2 [a'b] 0", "2 [a'b ] 1"]
  expect for_intended(each("don't", "''", "", "'90s", "café'")) == []
}

test "nothing is corrected past a word's first 30 characters, so that needs no exception" {
  expect shown(for_intended("'".repeat(29) + "ab")) == ["29 [a] 0"]
  expect shown(for_intended("a" + "'".repeat(29))) == ["0 [a ] 29"]
  expect for_intended("a" + "'".repeat(30)) == []
}

test "a typo needs exceptions until the key that sets it off" {
  expect shown(for_typo(Rule("'em", "them", :at_once))) == ["1 [e] 0"]
  expect shown(for_typo(Rule("'em", "them", :at_word_end))) == ["1 [e] 0", "1 [em] 0"]
  expect for_typo(Rule("its'", "its", :at_word_end)) == []
}

test "each rule gets the exceptions at which it would fire, once each" {
  rules = [
    Rule("twa", "two", :at_once),
    Rule("twa", "two", :at_word_end),
    Rule("twas", "was", :at_word_end),
    Rule("wa", "was", :at_once),
    Rule.starred("wa", "aw", []),
  ]
  clashes = Clashes(rules, for_intended("'twas") + for_intended("'twad") + for_intended("'o'wa"))
  expect rules.map(rule => shown(clashes.of(rule)).join(", "))
    == ["1 [twa] 0", "", "1 [twas ] 0", "", "1 [twa] 0"]
}
