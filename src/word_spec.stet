// What it means for a text to have a word, in the terms of NOTES.md.
part of word_list

// Whether the text has the word, apart from any apostrophes at the ends of either.
pub spec fn has_in_any_quotes(text: Str, word: [u8]) -> Bool {
  any written: Text {
    has_word(text, written.bytes) and bare(written.bytes) == bare(word)
  }
}

// Whether the text has the word, just as it is.
pub spec fn has_word(text: Str, word: [u8]) -> Bool {
  opaque
  chars = text.chars.remaining()
  any end in 0..=chars.size {
    any start in 0..end {
      is_word_at(chars, start, end) and spelling(chars[start..end]) == word
    }
  }
}

pub spec fn is_word_at(chars: [Char], start: Int, end: Int) -> Bool {
  0 <= start < end <= chars.size
    and (start == 0 or not is_word_char(chars[start - 1]))
    and (end == chars.size or not is_word_char(chars[end]))
    and every at in start..end { is_word_char(chars[at]) }
}

pub spec fn is_word_char(character: Char) -> Bool {
  character is 'a'..='z' | 'A'..='Z' | '0'..='9' | '_' | '\'' | '’'
    or (Int(character) >= 0x80 and unicode.is_letter(character))
}

// Returns the word in small letters, with straight apostrophes.
pub spec fn spelling(word: [Char]) -> [u8] {
  word.flat_map(character => if character == '’' {
    "'".bytes
  } else {
    "{character.lower_ascii()}".bytes
  })
}
