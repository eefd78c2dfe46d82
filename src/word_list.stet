// A list of words that can be searched by how they begin.

import unicode
import ./keys
import ./quotes { bare, is_quoted_at, is_quoting, opening }

part word_spec, proofs/word_list

pub type WordList { pub readonly words: List<Text> }
  claim @words.is_sorted()

// Reads the good list, and keeps each word without the apostrophes at its ends.
pub fn WordList.new(text: Str) -> WordList {
  // No word is lost, and none is made up.
  claim every word in result.words { has_in_any_quotes(text, word.bytes) }
  claim every word: Text {
    result.protects(word.bytes) == has_in_any_quotes(text, word.bytes)
  }

  var words = words_in(text)
  spec written = words
  for edit word in words { word = word.trim_chars("'") }
  prove every word: Text {
    (any each in words { each.bytes == bare(word.bytes) }) == has_in_any_quotes(text, word.bytes)
  } by {
    bare_words_are_listed(text, written, words, word.bytes)
  }

  WordList.of(words)
}

// Whether the word is on the good list, once any apostrophes at its ends are left off.
pub spec fn WordList.protects(self, word: [u8]) -> Bool {
  any each in @words { each.bytes == bare(word) }
}

pub fn WordList.of(take words: List<Text>) -> WordList {
  claim every word: Text { result.words.has(word) == (old words).has(word) }

  words.sort()
  words.dedup()
  WordList { words }
}

// Returns the words that a keyboard would see if the text were typed, in small letters. So "ad-hoc"
// is two words.
pub fn words_in(text: Str) -> List<Text> {
  claim are_words_of(result, text)
  claim every word: Text { result.has(word) == has_word(text, word.bytes) }

  var words = List<Text>(), word = ""
  spec chars = text.chars.remaining()
  spec var start = 0, done = 0
  for character in text.chars {
    invariant is_word_so_far(word, chars, start, done) and _rest.chars.remaining() == chars[done..]
    invariant are_words_before(words, chars, done)

    prove character == chars[done]
    proof after_character(words, word, chars, start, done)
    if is_in_word(character) {
      word.push_char(if character == '’' { '\'' } else { character.lower_ascii() })
      prove chars[start..done + 1] == chars[start..done] + [character]
    } else {
      if not word.is_empty() { words.push(word) }
      word.clear()
      spec start = done + 1
    }

    spec done += 1
  }

  proof after_character(words, word, chars, start, done)
  if not word.is_empty() { words.push(word) }
  words
}

// A curly apostrophe is typed as a straight one. A no-break space, a curly quote or a byte-order
// mark mustn't stick to the word beside it, or that word would go unprotected.
pub fn is_in_word(character: Char) -> Bool {
  claim result == is_word_char(character)

  if Int(character) < 0x80 { return not keys.ends_word(u8(Int(character))) }
  character == '’' or unicode.is_letter(character)
}

pub fn WordList.has(self, word: Str) -> Bool {
  claim result == @words.any(each => each == word)

  @words.get(@words.partition_point(each => each < word)) is some(found) and found == word
}

// Returns a word that begins with `start` and goes on.
pub fn WordList.continuing(self, start: Str) -> Str? {
  claim (result is none) == @words.all(each => each == start or not each.starts_with(start))
  claim if result is some(word) { word != start and word.starts_with(start) }

  next = try @words.get(@words.partition_point(each => each <= start))
  if next.starts_with(start) { next[..] } else { none }
}

// The same for a word that's typed after any number of opening quotes, which the result has too.
pub fn WordList.continuing_in_quotes(self, start: Str) -> Text? {
  claim if result is none and not @protects(start.bytes) {
    every word: Text { not (@protects(word.bytes) and word.starts_with(start)) }
  }

  claim if result is none {
    every word in @words { is_never_cut_short(word.bytes, start) }
  }

  claim if result is some(word) { word != start and word.starts_with(start) }

  // Some of the apostrophes may be the word's own, as in "'tis".
  for count in 0..start.bytes.skip(0, "'") + 1 {
    invariant every fewer in 0..count {
      every word in @words { not goes_on(word.bytes, start.bytes[fewer..]) }
    }

    if @continuing(start[count..]) is some(word) { return start[..count] + word }
  }

  prove every word in @words { is_never_cut_short(word.bytes, start) } by {
    start_has_whole_word(word, start)
  }

  prove every word in @words { not goes_on(word.bytes, start.bytes[opening(start)..]) }
  none
}

// Whether `start` has all of the word, if the word in quotes can begin with it.
spec fn is_never_cut_short(word: [u8], start: [u8]) -> Bool {
  every quoted: Text {
    if is_quoting(quoted.bytes, word) and quoted.starts_with(start) { is_quoting(start, word) }
  }
}

test "words are split where a keyboard would split them" {
  expect words_in("\u{feff}Tehran\r\nad-hoc don’t café x86/S")
    == ["tehran", "ad", "hoc", "don't", "café", "x86", "s"]
}

test "spaces and punctuation outside ASCII aren't part of a word" {
  expect words_in("form\u{a0}\n“Tehran”—wich…") == ["form", "tehran", "wich"]
}

test "a word in single quotes counts without them too" {
  expect WordList.new(each("‘form’", "'form'", "``form''", "'''form'''", "“‘Form’.”")).has("form")
  expect WordList.new("‘’tis’").words == ["tis"]
  expect WordList.new("don’t ''").words == ["", "don't"]
}

test "searches" {
  list = WordList.new("the tehran a the tehran's")
  expect list.has("the") and list.has("a") and not list.has("teh") and not list.has("z")
  expect list.continuing("teh") == "tehran" and list.continuing("tehran") == "tehran's"
  expect list.continuing(each("the", "b", "z")) is none
  expect list.continuing_in_quotes("''teh") == "''tehran" and list.continuing_in_quotes("'") == "'a"
  expect list.continuing_in_quotes(each("'the", "teh'")) is none
}
