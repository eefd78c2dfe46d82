// A rule is what the image holds for one typo: the keys that set it off, and the edit that it
// makes.

import ./image
import ./keys
import ./stars { fires_at }

// When a correction fires: at the typo's last letter, or at the key that ends the word.
pub type Timing = at_once | at_word_end

pub data Fix { cut: Size, letters: List<u8> } where letters.all(image.is_printable)

// `spared` has the beginnings of good and intended words at which a starred typo mustn't fire.
pub data Star { spared: List<List<u8>> } where spared.all(is_word)

// No typo is corrected inside the quotes of a word that has this pattern between them, and at least
// this many at each end. If it's exact, the word can't have more opening ones.
pub data Exception { opening: Size, pattern: List<u8>, closing: Size, is_exact: Bool }
  where opening + closing <= image.max_typo_size and is_pattern(pattern)

// `pattern` has the oldest key first, and a space in it stands for any word break. If there's a
// star, any letters may come before it. The exceptions keep it from changing an intended word.
pub data Rule {
  pattern: List<u8>,
  tail: Size,
  fix: Fix,
  star: Frozen<Star>? = none,
  exceptions: List<Exception> = [],
}
  where 1 <= tail + fix.cut <= pattern.size < image.history_size
    and is_pattern(pattern)
    and (star is none or is_word(pattern))

fn is_pattern(pattern: [u8]) -> Bool {
  not pattern.is_empty()
    and pattern.all(key => keys.code(key) is not none)
    and not pattern[..pattern.size - 1].any(keys.ends_word)
}

pub fn is_word(word: [u8]) -> Bool {
  not word.is_empty() and word.all(key => key is 'a'..='z' | '\'')
}

// The typo has to be in small letters.
pub fn Rule.new(typo: [u8], intended: [u8], timing: Timing) -> Rule {
  require 1 <= typo.size <= image.max_typo_size
  claim result.pattern == with_ending(typo, timing) and result.star is none
  claim result.exceptions.is_empty()
  claim result.corrected() == with_ending(intended, timing)
  claim if not typo.has(' ') { result.corrects(typo, intended) }

  pattern = with_ending(typo, timing)
  wanted = with_ending(intended, timing)

  // The newest key is always replaced, since a keyboard holds it back when a rule fires.
  head = pattern[..pattern.size - 1].common_prefix(wanted).size
  tail = pattern[head..].common_suffix(wanted[head..]).size
  fix = Fix { cut: pattern.size - head - tail, letters: wanted[head..wanted.size - tail] }
  Rule { pattern, tail, fix }
}

// Letters before the typo would only add to the head, so the edit is the same whatever they are.
pub fn Rule.starred(typo: [u8], correction: [u8], take spared: List<List<u8>>) -> Rule {
  require 1 <= typo.size <= image.max_typo_size
  claim result.pattern == typo and result.corrected() == correction
  claim result.exceptions.is_empty()
  claim result.star is some(star) and star.spared == old spared

  Rule { ..Rule(typo, correction, :at_once), star: Frozen.of(Star { spared }) }
}

fn with_ending(word: [u8], timing: Timing) -> List<u8> {
  match timing {
    :at_once => word
    :at_word_end => word + [' ']
  }
}

// Whether a word with these keys would set off the rule, if nothing spared it.
pub fn Rule.applies_to(self, word: [u8]) -> Bool {
  claim result == if @star is none { word == @pattern } else { fires_at(word, @pattern) }

  start = word.strip_suffix(@pattern) else return false
  if @star is none { return start.is_empty() }
  word.size <= image.max_typo_size and start.all(key => key is 'a'..='z')
}

// Whether the rule turns the typo into the intended word. One that waits for the word to end has
// the word break in its tail, so that the key that was really pressed is the one that's sent.
pub spec fn Rule.corrects(self, typo: [u8], intended: [u8]) -> Bool {
  (@pattern == typo and @corrected() == intended)
    or (@pattern == typo + [' '] and @corrected() == intended + [' '] and @tail >= 1)
}

// What the edit makes of the pattern.
pub spec fn Rule.corrected(self) -> [u8] {
  tail_start = @pattern.size - @tail
  @pattern[..tail_start - @fix.cut] + @fix.letters + @pattern[tail_start..]
}

// Whether the rule fires at the latest keys, which have the newest first, in a table of `rules`.
pub spec fn Rule.fires(self, rules: [Rule], recent: [u8]) -> Bool {
  if @star is none { return @is_set_off_by(recent) }
  word = word_so_far(recent)
  image.word_size(recent) < recent.size
    and fires_at(word, @pattern)
    and not image.has_mixed_capitals(recent, word.size)
    and every other in rules { not other.is_set_off_by(recent) and not other.spares(word) }
}

pub spec fn word_so_far(recent: [u8]) -> [u8] {
  recent[..image.word_size(recent)].reversed().lower_ascii()
}

// Whether the rule keeps every starred typo from firing at this beginning of a word.
pub spec fn Rule.spares(self, word: [u8]) -> Bool {
  if @star is some(star) { return star.spared.has(word) }
  word.size < @pattern.size and @pattern.starts_with(word)
}

// Whether the rule is plain, and the latest keys are its pattern at the start of a word. Their case
// doesn't matter, and nor does which key is the word break.
pub spec fn Rule.is_set_off_by(self, recent: [u8]) -> Bool {
  size = @pattern.size
  @star is none and size < recent.size and keys.ends_word(recent[size]) and every age in 0..size {
    keys.code(recent[age]) == keys.code(@pattern[size - 1 - age])
  }
}

// Whether the exception is for the word that has these quotes, and these keys inside them.
pub spec fn Exception.covers(self, quotes: image.Quotes, inside: [u8]) -> Bool {
  size = @pattern.size
  (if @is_exact { @opening == quotes.opening } else { @opening <= quotes.opening })
    and @closing <= quotes.closing
    and inside.size == size + 1
    and every age in 0..size {
      keys.code(inside[age]) == keys.code(@pattern[size - 1 - age])
    }
}

// Returns the codes of the keys that a lookup reads: the pattern's, newest first, and then the word
// break before them.
pub fn path_of(pattern: [u8]) -> List<u8> {
  claim result.size == pattern.size + 1 and result[pattern.size] == keys.word_break
  claim every age in 0..pattern.size { keys.code(pattern[pattern.size - 1 - age]) == result[age] }

  List.filled_by(pattern.size + 1, age => {
    if age == pattern.size { return u8(keys.word_break) }
    keys.code(pattern[pattern.size - 1 - age]) else panic("a typo's keys all have codes")
  })
}

test "a fix holds only the mistake" {
  swap_ie = Fix { cut: 2, letters: "ei".bytes }
  expect Rule("recieve", "receive", :at_once)
    == Rule { pattern: "recieve".bytes, tail: 2, fix: swap_ie }
  expect Rule("wierd", "weird", :at_word_end)
    == Rule { pattern: "wierd ".bytes, tail: 3, fix: swap_ie }
  expect Rule("untill", "until", :at_once).fix == Fix { cut: 1, letters: [] }
  expect Rule("alot", "a lot", :at_once).fix == Fix { cut: 0, letters: [' '] }
}
