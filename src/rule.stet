// A rule is what the image holds for one typo: the keys that set it off, and the edit that it
// makes.

import ./image
import ./keys

// When a correction fires: at the typo's last letter, or at the key that ends the word.
pub type Timing = at_once | at_word_end

pub data Fix { cut: Size, letters: List<u8> }

// `pattern` has the oldest key first, and a space in it stands for any word break.
pub data Rule { pattern: List<u8>, tail: Size, fix: Fix }
  where 1 <= tail + fix.cut <= pattern.size < image.history_size

// The typo has to be in small letters.
pub fn Rule.new(typo: [u8], intended: [u8], timing: Timing) -> Rule {
  require 1 <= typo.size <= image.max_typo_size
  claim result.pattern == with_ending(typo, timing)
  claim result.corrected() == with_ending(intended, timing)

  pattern = with_ending(typo, timing)
  wanted = with_ending(intended, timing)

  // The newest key is always replaced, since a keyboard holds it back when a rule fires.
  head = pattern[..pattern.size - 1].common_prefix(wanted).size
  tail = pattern[head..].common_suffix(wanted[head..]).size
  fix = Fix { cut: pattern.size - head - tail, letters: wanted[head..wanted.size - tail] }
  Rule { pattern, tail, fix }
}

fn with_ending(word: [u8], timing: Timing) -> List<u8> {
  match timing {
    :at_once => word
    :at_word_end => word + [' ']
  }
}

// What the edit makes of the pattern.
spec fn Rule.corrected(self) -> [u8] {
  tail_start = @pattern.size - @tail
  @pattern[..tail_start - @fix.cut] + @fix.letters + @pattern[tail_start..]
}

// Returns the pattern's key codes, newest first.
pub fn Rule.path(self) -> List<keys.Code> {
  @pattern.reversed().map(key => keys.code(key) else panic("a typo's keys all have codes"))
}

test "a fix holds only the mistake" {
  swap_ie = Fix { cut: 2, letters: "ei".bytes }
  expect Rule("recieve", "receive", :at_once)
    == Rule { pattern: "recieve".bytes, tail: 2, fix: swap_ie }
  expect Rule("wierd", "weird", :at_word_end)
    == Rule { pattern: "wierd ".bytes, tail: 3, fix: swap_ie }
  expect Rule("untill", "until", :at_once).fix == Fix { cut: 1, letters: [] }
  expect Rule("alot", "a lot", :at_once).fix == Fix { cut: 0, letters: [' '] }
}
