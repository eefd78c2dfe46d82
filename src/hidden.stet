// Characters that can't be seen, and would leave a word on the good list unprotected.

import ./word_list { has_word, is_word_at, spelling }

// Whether each word that a person sees in the text is read as that word. A text with U+0000 is
// likely to be UTF-16, so there's no telling what they see.
pub spec fn is_read_as_seen(text: Str) -> Bool {
  opaque
  chars = text.chars.remaining()
  seen = visible(chars)
  not chars.has('\u{0}') and every end in 0..=seen.size {
    every start in 0..end {
      if is_word_at(seen, start, end) { has_word(text, spelling(seen[start..end])) }
    }
  }
}

spec fn visible(chars: [Char]) -> [Char] { chars.filter(character => not is_invisible(character)) }

fn is_invisible(character: Char) -> Bool {
  character is '\u{ad}' | '\u{200b}'..='\u{200f}' | '\u{2060}' | '\u{feff}'
}
