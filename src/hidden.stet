// Characters that can't be seen, and would leave a good or intended word unprotected.

import ./lines { lines_of }
import ./word_list { has_word, is_in_word, is_word_at, is_word_char, spelling }

part proofs/hidden

// Whether each word that a person sees in the text is read as that word. A text with U+0000 is
// likely to be UTF-16, so there's no telling what they see.
pub spec fn is_read_as_seen(text: Str) -> Bool {
  opaque
  chars = text.chars.remaining()
  seen = visible(chars)
  not chars.has('\u{0}') and every end in 0..=seen.size {
    every start in 0..end {
      if is_word_at(seen, start, end) { has_word(text, spelling(seen[start..end])) }
    }
  }
}

spec fn visible(chars: [Char]) -> [Char] { chars.filter(character => not is_invisible(character)) }

fn is_invisible(character: Char) -> Bool {
  character is '\u{ad}' | '\u{200b}'..='\u{200f}' | '\u{2060}' | '\u{feff}'
}

pub data Hidden { line: Int, character: Char }

pub fn explain(character: Char) -> Text {
  code = "U+{Int(character).hex(4).upper_ascii()}"
  if character == '\u{0}' {
    "{code} isn't allowed, so if this file is UTF-16, save it as UTF-8"
  } else {
    "{code} is invisible, and would split the word that it's in"
  }
}

// Returns the first character that's U+0000, or is invisible and inside a word.
pub fn first_in(text: Str) -> Hidden? {
  spec chars = text.chars.remaining()
  claim (result is none) == (not chars.has('\u{0}') and not has_gap(chars, chars.size))
  claim if result is none { is_read_as_seen(text) }

  // After part of a word, `gap` holds the first of a run of invisible characters, and where it
  // ends.
  var end = 0, follows_word = false, gap: (Char, Int)? = none
  spec var done = 0, start = 0
  for character in text.chars {
    invariant is_run_so_far(chars, start, done) and _rest.chars.remaining() == chars[done..]
    invariant not chars[..done].has('\u{0}') and not has_gap(chars, done)
    invariant follows_word == (start > 0 and is_word_char(chars[start - 1]))
    invariant (gap is not none) == (follows_word and start < done)
    invariant text.slice(end, text.size) == _rest
    invariant if gap is some((_, first_end)) { text.is_boundary(first_end) }

    proof invisible_is_no_letter()
    end += character.utf8_size()
    if character == '\u{0}' { return locate(text, character, end) }
    if is_invisible(character) {
      if follows_word and gap is none { gap = (character, end) }
    } else {
      follows_word = is_in_word(character)
      if follows_word and gap is some((first, first_end)) { return locate(text, first, first_end) }

      gap = none
      spec start = done + 1
    }

    spec done += 1
  }

  proof words_are_whole(text)
  none
}

// Whether the characters before `limit` have a word with invisible ones inside it.
spec fn has_gap(chars: [Char], limit: Int) -> Bool {
  any end in 0..limit {
    any start in 0..end { is_gap(chars, start, end) }
  }
}

spec fn is_gap(chars: [Char], start: Int, end: Int) -> Bool {
  0 < start < end < chars.size
    and is_word_char(chars[start - 1])
    and is_word_char(chars[end])
    and every at in start..end { is_invisible(chars[at]) }
}

fn locate(text: Str, character: Char, end: Int) -> Hidden {
  require text.is_boundary(end)

  Hidden { line: lines_of(text[..end]).size, character }
}
