// Why reading a text loses none of its words.
part of word_list

spec fn has_reading(readings: [Text], written: [u8], start: Int, end: Int) -> Bool {
  not is_reading(written, start, end) or any each in readings { each.bytes == written[start..end] }
}

proof fn no_word_ends(words: [Text], chars: [Char], end: Int) {
  require 0 <= end <= chars.size and are_words_before(words, chars, end)
  require end == 0
    or not is_word_char(chars[end - 1])
    or (end < chars.size and is_word_char(chars[end]))
  claim are_words_before(words, chars, end + 1)
}

proof fn word_ends(words: [Text], chars: [Char], start: Int, end: Int, word: Text) {
  require is_word_at(chars, start, end) and word.bytes == spelling(chars[start..end])
  require are_words_before(words, chars, end)
  claim are_words_before(words + [word], chars, end + 1)
}

proof fn readings_are_listed(text: Str, words: [Text], word: [u8]) {
  require are_words_of(words, text)
  claim lists(text, word) == any written in words { can_be_read_as(written.bytes, word) }
  claim every written in words { can_be_read_as(written.bytes, written.bytes) }
}

// A text of small letters and apostrophes is one word.
pub proof fn plain_word_is_read(text: Str) {
  require text.size > 0 and every key in text.bytes { key is 'a'..='z' | '\'' }
  claim has_word(text, text.bytes)

  chars = text.chars.remaining()
  prove is_word_at(chars, 0, chars.size)
  ascii_spelling(chars, text.bytes)
}

pub proof fn ascii_spelling(chars: [Char], bytes: [u8]) {
  require chars.size == bytes.size
  require every at in 0..bytes.size {
    Int(chars[at]) < 0x80 and Int(chars[at].lower_ascii()) == bytes[at]
  }

  claim spelling(chars) == bytes

  if chars.size > 0 {
    ascii_spelling(chars[..chars.size - 1], bytes[..chars.size - 1])
  }
}

pub proof fn spelling_has_no_space(chars: [Char]) {
  require chars.all(is_word_char)
  claim not spelling(chars).has(' ')
}
