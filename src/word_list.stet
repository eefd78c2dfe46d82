// A list of words that can be searched by how they begin.

import unicode
import ./keys

part proofs/word_list

// Quotation marks come in ones, twos and threes. Without a limit, a line of apostrophes would have
// a great many readings.
const most_quotes = "'''"

pub type WordList { pub readonly words: List<Text> }
  claim @words.is_sorted()

// Whether the good list's text has the word, with or without quotation marks around it.
pub spec fn lists(text: Str, word: [u8]) -> Bool {
  opaque
  chars = text.chars.remaining()
  any end in 0..=chars.size {
    any start in 0..end {
      is_word_at(chars, start, end) and can_be_read_as(spelling(chars[start..end]), word)
    }
  }
}

// Whether the text has the word, just as it is.
pub spec fn has_word(text: Str, word: [u8]) -> Bool {
  opaque
  chars = text.chars.remaining()
  any end in 0..=chars.size {
    any start in 0..end {
      is_word_at(chars, start, end) and spelling(chars[start..end]) == word
    }
  }
}

pub spec fn are_words_of(words: [Text], text: Str) -> Bool {
  chars = text.chars.remaining()
  are_words_before(words, chars, chars.size + 1)
}

// Whether these are all the words that end before `limit`, and nothing else.
spec fn are_words_before(words: [Text], chars: [Char], limit: Int) -> Bool {
  opaque
  every end in 0..limit {
    every start in 0..end {
      if is_word_at(chars, start, end) {
        any word in words { word.bytes == spelling(chars[start..end]) }
      }
    }
  }
    and every word in words {
      any end in 0..=chars.size {
        any start in 0..end {
          is_word_at(chars, start, end) and word.bytes == spelling(chars[start..end])
        }
      }
    }
}

spec fn is_word_at(chars: [Char], start: Int, end: Int) -> Bool {
  0 <= start < end <= chars.size
    and (start == 0 or not is_word_char(chars[start - 1]))
    and (end == chars.size or not is_word_char(chars[end]))
    and every at in start..end { is_word_char(chars[at]) }
}

pub spec fn is_word_char(character: Char) -> Bool {
  character is 'a'..='z' | 'A'..='Z' | '0'..='9' | '_' | '\'' | '’'
    or (Int(character) >= 0x80 and unicode.is_letter(character))
}

// Returns the word in small letters, with straight apostrophes.
pub spec fn spelling(word: [Char]) -> [u8] {
  word.flat_map(character => if character == '’' {
    "'".bytes
  } else {
    "{character.lower_ascii()}".bytes
  })
}

// Whether the word is what's written, less up to three apostrophes at each end.
spec fn can_be_read_as(written: [u8], word: [u8]) -> Bool {
  any start in 0..=3 {
    any end in written.size - 3..=written.size {
      is_reading(written, start, end) and written[start..end] == word
    }
  }
}

spec fn is_reading(written: [u8], start: Int, end: Int) -> Bool {
  0 <= start < end <= written.size
    and start <= 3
    and written.size - end <= 3
    and every at in 0..written.size { start <= at < end or written[at] == '\'' }
}

// Reads the good list.
pub fn WordList.new(text: Str) -> WordList {
  // No word is lost, and none is made up.
  claim every word: Text { result.words.has(word) == lists(text, word.bytes) }

  var words = words_in(text), unquoted = List<Text>()
  spec written = words
  for _done, word in words {
    invariant every reading in unquoted {
      any each in written { can_be_read_as(each.bytes, reading.bytes) }
    }

    invariant every index in 0.._done {
      every reading: Text {
        if can_be_read_as(written[index].bytes, reading.bytes) {
          reading == written[index] or unquoted.has(reading)
        }
      }
    }

    if word.starts_with("'") or word.ends_with("'") { unquoted.append(without_quotes(word)) }
  }

  prove every word: Text {
    (written.has(word) or unquoted.has(word)) == lists(text, word.bytes)
  } by {
    readings_are_listed(text, written, word.bytes)
  }

  words.append(unquoted)
  WordList.of(words)
}

pub fn WordList.of(take words: List<Text>) -> WordList {
  claim every word: Text { result.words.has(word) == (old words).has(word) }

  words.sort()
  words.dedup()
  WordList { words }
}

// An apostrophe at either end of a word may belong to it, as in "'tis", or may be a quotation mark,
// as in "'form'". There's no telling which, so this returns every reading.
fn without_quotes(word: Str) -> List<Text> {
  claim every reading: Text {
    result.has(reading) == can_be_read_as(word.bytes, reading.bytes)
  }

  opening = word.bytes.common_prefix(most_quotes).size
  closing = word.bytes.common_suffix(most_quotes).size

  var readings = List<Text>()
  for start in 0..opening + 1 {
    for end in word.size - closing..word.size + 1 {
      invariant every reading in readings { can_be_read_as(word.bytes, reading.bytes) }
      invariant every from in 0..start {
        every to in 0..=word.size { has_reading(readings, word.bytes, from, to) }
      }

      if start < end { readings.push(word[start..end]) }
    }
  }

  readings
}

// Returns the words that a keyboard would see if the text were typed, in small letters. So "ad-hoc"
// is two words.
pub fn words_in(text: Str) -> List<Text> {
  claim are_words_of(result, text)
  claim every word: Text { result.has(word) == has_word(text, word.bytes) }

  var words = List<Text>(), word = ""
  spec chars = text.chars.remaining()
  spec var start = 0, done = 0
  for character in text.chars {
    invariant 0 <= start <= done <= chars.size and _rest.chars.remaining() == chars[done..]
    invariant start == 0 or not is_word_char(chars[start - 1])
    invariant every at in start..done { is_word_char(chars[at]) }
    invariant word.bytes == spelling(chars[start..done]) and word.is_empty() == (start == done)
    invariant are_words_before(words, chars, done)

    prove character == chars[done]
    spec before = words
    if is_in_word(character) {
      word.push_char(if character == '’' { '\'' } else { character.lower_ascii() })
      prove chars[start..done + 1] == chars[start..done] + [character]
      proof no_word_ends(words, chars, done)
    } else {
      if not word.is_empty() {
        words.push(word)
        proof word_ends(before, chars, start, done, word)
      } else {
        proof no_word_ends(words, chars, done)
      }

      word.clear()
      spec start = done + 1
    }

    spec done += 1
  }

  if not word.is_empty() {
    proof word_ends(words, chars, start, done, word)
    words.push(word)
  } else {
    proof no_word_ends(words, chars, done)
  }

  words
}

// A curly apostrophe is typed as a straight one. A no-break space, a curly quote or a byte-order
// mark mustn't stick to the word beside it, or that word would go unprotected.
fn is_in_word(character: Char) -> Bool {
  claim result == is_word_char(character)

  if Int(character) < 0x80 { return not keys.ends_word(u8(Int(character))) }
  character == '’' or unicode.is_letter(character)
}

pub fn WordList.has(self, word: Str) -> Bool {
  claim result == @words.any(each => each == word)

  @words.get(@words.partition_point(each => each < word)) is some(found) and found == word
}

// Returns a word that begins with `start` and goes on.
pub fn WordList.continuing(self, start: Str) -> Str? {
  claim (result is none) == @words.all(each => each == start or not each.starts_with(start))
  claim if result is some(word) { word != start and word.starts_with(start) }

  next = try @words.get(@words.partition_point(each => each <= start))
  if next.starts_with(start) { next[..] } else { none }
}

test "words are split where a keyboard would split them" {
  expect words_in("\u{feff}Tehran\r\nad-hoc don’t café x86/S")
    == ["tehran", "ad", "hoc", "don't", "café", "x86", "s"]
}

test "spaces and punctuation outside ASCII aren't part of a word" {
  expect words_in("form\u{a0}\n“Tehran”—wich…") == ["form", "tehran", "wich"]
}

test "a word in single quotes counts without them too" {
  expect WordList.new(each("‘form’", "'form'", "``form''", "'''form'''", "“‘Form’.”")).has("form")
  expect WordList.new("‘’tis’").words == ["'tis", "'tis'", "tis", "tis'"]
  expect WordList.new("don’t ''").words == ["'", "''", "don't"]
}

test "searches" {
  list = WordList.new("the tehran a the tehran's")
  expect list.has("the") and list.has("a") and not list.has("teh") and not list.has("z")
  expect list.continuing("teh") == "tehran" and list.continuing("tehran") == "tehran's"
  expect list.continuing(each("the", "b", "z")) is none
}
