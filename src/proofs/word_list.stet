// Why reading a text loses none of its words.
part of word_list

spec fn are_words_of(words: [Text], text: Str) -> Bool {
  chars = text.chars.remaining()
  are_words_before(words, chars, chars.size + 1)
}

// Whether these are all the words that end before `limit`, and nothing else.
spec fn are_words_before(words: [Text], chars: [Char], limit: Int) -> Bool {
  opaque
  every end in 0..limit {
    every start in 0..end {
      if is_word_at(chars, start, end) {
        any word in words { word.bytes == spelling(chars[start..end]) }
      }
    }
  }
    and every word in words {
      any end in 0..=chars.size {
        any start in 0..end {
          is_word_at(chars, start, end) and word.bytes == spelling(chars[start..end])
        }
      }
    }
}

// Whether `word` is the run of word characters that ends at `end`, which may be empty.
spec fn is_word_so_far(word: Str, chars: [Char], start: Int, end: Int) -> Bool {
  0 <= start <= end <= chars.size
    and (start == 0 or not is_word_char(chars[start - 1]))
    and every at in start..end { is_word_char(chars[at]) }
    and word.bytes == spelling(chars[start..end])
    and word.is_empty() == (start == end)
}

proof fn after_character(words: [Text], word: Text, chars: [Char], start: Int, end: Int) {
  require is_word_so_far(word, chars, start, end) and are_words_before(words, chars, end)
  claim if word.is_empty() or (end < chars.size and is_word_char(chars[end])) {
    are_words_before(words, chars, end + 1)
  } else {
    are_words_before(words + [word], chars, end + 1)
  }
}

proof fn bare_words_are_listed(text: Str, written: [Text], words: [Text], word: [u8]) {
  require every each: Text { written.has(each) == has_word(text, each.bytes) }
  require words.size == written.size
  require every at in 0..words.size { words[at].bytes == bare(written[at].bytes) }
  claim (any each in words { each.bytes == bare(word) }) == has_in_any_quotes(text, word)
}

// A text of small letters and apostrophes is one word.
pub proof fn plain_word_is_read(text: Str) {
  require text.size > 0 and every key in text.bytes { key is 'a'..='z' | '\'' }
  claim has_word(text, text.bytes)

  chars = text.chars.remaining()
  prove is_word_at(chars, 0, chars.size)
}

pub proof fn ascii_spelling(chars: [Char], bytes: [u8]) {
  require chars.size == bytes.size
  require every at in 0..bytes.size {
    Int(chars[at]) < 0x80 and Int(chars[at].lower_ascii()) == bytes[at]
  }

  claim spelling(chars) == bytes

  if chars.size > 0 {
    ascii_spelling(chars[..chars.size - 1], bytes[..chars.size - 1])
  }
}

spec fn goes_on(word: [u8], start: [u8]) -> Bool { word != start and word.starts_with(start) }

// If the word doesn't go on from `start`, after any of its opening quotes, `start` has all of it.
proof fn start_has_whole_word(word: [u8], start: [u8]) {
  require every count in 0..=opening(start) { not goes_on(word, start[count..]) }
  claim is_never_cut_short(word, start)

  prove every quoted: Text {
    every at in 0..=quoted.size {
      if is_quoted_at(quoted.bytes, word, at) and quoted.starts_with(start) {
        is_quoted_at(start, word, min(at, start.size))
      }
    }
  }
}
