// A quote at a word's end may be the word's own apostrophe. With `tis -> 'tis`, looking inside the
// quotes would turn "'tis" into "''tis". This finds such clashes, so that they can be left alone.

import ./image { max_typo_size }
import ./keys
import ./rule { Exception, Rule }

// Returns an exception for each key at which a keyboard would look inside the word's own
// apostrophes, with or without more quotes around it.
pub fn for_intended(word: [u8]) -> List<Exception> {
  var found = for_beginnings(word, is_exact: false)
  inside = word.trim_chars("'")
  if 0 < inside.size < word.size <= max_typo_size and inside.all(keys.can_spell_typo) {
    opening = word.skip(0, "'")
    closing = word.size - opening - inside.size
    found.push(Exception { opening, pattern: inside + [' '], closing, is_exact: false })
  }

  found
}

// The same for the keys before the one that sets off the rule. It never fires after more quotes.
pub fn for_typo(typo: Rule) -> List<Exception> {
  for_beginnings(typo.pattern[..typo.pattern.size - 1], is_exact: true)
}

fn for_beginnings(word: [u8], is_exact: Bool) -> List<Exception> {
  var found = List<Exception>()
  opening = word.skip(0, "'")
  if opening == 0 { return found }
  for last in opening..min(word.size, max_typo_size) {
    if not keys.can_spell_typo(word[last]) { break }
    if word[last] != '\'' {
      found.push(Exception { opening, pattern: word[opening..last + 1], closing: 0, is_exact })
    }
  }

  found
}

// For each rule's pattern, the exceptions that end with it.
pub type Clashes { by_ending: Map<List<u8>, Set<Exception>> }

pub fn Clashes.new(rules: [Rule], exceptions: [Exception]) -> Clashes {
  var by_ending = Map<List<u8>, Set<Exception>>()
  for rule in rules { by_ending[rule.pattern] = Set() }
  for exception in exceptions {
    for start in 0..exception.pattern.size {
      if edit by_ending.get(exception.pattern[start..]) is some(found) { found.add(exception) }
    }
  }

  Clashes { by_ending }
}

// Returns the exceptions at which the rule would fire. No others need to be stored for it.
pub fn Clashes.of(self, rule: Rule) -> List<Exception> {
  found = @by_ending.get(rule.pattern) else panic("the rule is one of those that were given")
  found.keys().filter(exception => rule.applies_to(exception.pattern))
}
