// A quote at a word's end may be the word's own apostrophe. With `tis -> 'tis`, looking inside the
// quotes would turn "'tis" into "''tis". This finds such clashes, so that they can be left alone.
// That takes two steps, and only the second depends on the budget:
// - `for_intended` finds those with an intended word. The screening does this once, and stores them
//   in each rule that would fire there.
// - `needed_by` adds those with a longer typo. Only a typo that's kept needs them, so this is done
//   again for each set of rules that the compiler tries to fit.

import ./image { max_typo_size }
import ./keys
import ./quotes { bare }
import ./rule { Exception, Rule }

pub spec fn is_for_intended(exception: Exception, word: [u8]) -> Bool {
  not exception.is_exact and (is_beginning(exception, word) or is_whole(exception, word))
}

pub spec fn is_for_typo(exception: Exception, typo: Rule) -> Bool {
  exception.is_exact and is_beginning(exception, typo.pattern[..typo.pattern.size - 1])
}

// Whether the exception is the word's opening apostrophes and what follows, as far as a letter.
pub spec fn is_beginning(exception: Exception, word: [u8]) -> Bool {
  Exception { opening, pattern, closing, .. } = exception
  0 < opening == quotes.opening(word)
    and closing == 0
    and opening + pattern.size <= max_typo_size
    and appears_at(word, pattern, opening)
    and every key in pattern { keys.can_spell_typo(key) }
    and pattern[pattern.size - 1] != '\''
}

// Whether it's the whole of a word that has an apostrophe at an end, and then a word break.
pub spec fn is_whole(exception: Exception, word: [u8]) -> Bool {
  Exception { opening, pattern, closing, .. } = exception
  0 < bare(word).size < word.size <= max_typo_size
    and opening == quotes.opening(word)
    and opening + bare(word).size + closing == word.size
    and pattern == bare(word) + [' ']
}

// Returns an exception for each key at which a keyboard would look inside the word's own
// apostrophes, with or without more quotes around it.
pub fn for_intended(word: [u8]) -> List<Exception> {
  claim every each: Exception { result.has(each) == is_for_intended(each, word) }

  var found = for_beginnings(word, is_exact: false)
  inside = word.trim_chars("'")
  if 0 < inside.size < word.size <= max_typo_size and inside.all(keys.can_spell_typo) {
    opening = word.skip(0, "'")
    closing = word.size - opening - inside.size
    found.push(Exception { opening, pattern: inside + [' '], closing, is_exact: false })
  }

  found
}

// The same for the keys before the one that sets off the rule. It never fires after more quotes.
pub fn for_typo(typo: Rule) -> List<Exception> {
  claim every each: Exception { result.has(each) == is_for_typo(each, typo) }

  for_beginnings(typo.pattern[..typo.pattern.size - 1], is_exact: true)
}

fn for_beginnings(word: [u8], is_exact: Bool) -> List<Exception> {
  claim every each: Exception {
    result.has(each) == (each.is_exact == is_exact and is_beginning(each, word))
  }

  var found = List<Exception>()
  opening = word.skip(0, "'")
  if opening == 0 { return found }
  for last in opening..min(word.size, max_typo_size) {
    invariant every each: Exception {
      found.has(each)
        == (each.is_exact == is_exact
          and is_beginning(each, word)
          and opening + each.pattern.size <= last)
    }

    if not keys.can_spell_typo(word[last]) { break }
    if word[last] != '\'' {
      found.push(Exception { opening, pattern: word[opening..last + 1], closing: 0, is_exact })
    }
  }

  found
}

// For each rule's pattern, the exceptions that end with it.
pub type Clashes { by_ending: Map<List<u8>, Set<Exception>> }

pub spec fn Clashes.has(self, ending: [u8], exception: Exception) -> Bool {
  @by_ending.get(ending) is some(found) and found.has(exception)
}

pub fn Clashes.new(rules: [Rule], exceptions: [Exception]) -> Clashes {
  claim every rule in rules {
    every each: Exception {
      result.has(rule.pattern, each)
        == (exceptions.has(each) and each.pattern.ends_with(rule.pattern))
    }
  }

  var by_ending = Map<List<u8>, Set<Exception>>()
  for rule in rules { by_ending[rule.pattern] = Set() }
  for _done, exception in exceptions {
    invariant every rule in rules { by_ending.has(rule.pattern) }
    invariant every ending, found in by_ending {
      every each: Exception {
        found.has(each)
          == (exceptions[.._done].has(each)
            and not ending.is_empty()
            and each.pattern.ends_with(ending))
      }
    }

    for start in 0..exception.pattern.size {
      invariant every rule in rules { by_ending.has(rule.pattern) }
      invariant every ending, found in by_ending {
        every each: Exception {
          found.has(each)
            == ((exceptions[.._done].has(each)
                or (each == exception and ending.size > exception.pattern.size - start))
              and not ending.is_empty()
              and each.pattern.ends_with(ending))
        }
      }

      if edit by_ending.get(exception.pattern[start..]) is some(found) { found.add(exception) }
    }
  }

  Clashes { by_ending }
}

// Returns the exceptions at which the rule would fire. No others need to be stored for it.
pub fn Clashes.of(self, rule: Rule) -> List<Exception> {
  claim every each: Exception {
    result.has(each) == (@has(rule.pattern, each) and rule.applies_to(each.pattern))
  }

  found = @by_ending.get(rule.pattern) else panic("the rule is one of those that were given")
  found.keys().filter(exception => rule.applies_to(exception.pattern))
}

pub spec fn is_needed(exception: Exception, rules: [Rule]) -> Bool {
  any rule in rules { rule.exceptions.has(exception) }
    or (any rule in rules { rule.applies_to(exception.pattern) }
      and any rule in rules { is_for_typo(exception, rule) })
}

// Returns the rules' own exceptions, and those that keep one from firing inside the opening quotes
// of another's typo, before that's complete.
pub fn needed_by(rules: [Rule]) -> List<Exception> {
  claim every each: Exception { result.has(each) == is_needed(each, rules) }

  var all = Set<Exception>(), wanted = List<Exception>()
  for _done, rule in rules {
    invariant every each: Exception {
      all.has(each) == any done in rules[.._done] { done.exceptions.has(each) }
    }

    invariant every each: Exception {
      wanted.has(each) == any done in rules[.._done] { is_for_typo(each, done) }
    }

    all.extend(rule.exceptions)
    wanted.append(for_typo(rule))
  }

  if not wanted.is_empty() {
    clashes = Clashes(rules, wanted)
    spec own = all
    for _done, rule in rules {
      invariant every each: Exception {
        all.has(each)
          == (own.has(each)
            or (wanted.has(each) and any done in rules[.._done] { done.applies_to(each.pattern) }))
      }

      all.extend(clashes.of(rule))
    }
  }

  all.keys()
}
