// A list of words that can be searched by how they begin.

import unicode
import ./keys

const word_breaks = ascii_set_where(keys.ends_word)

// Quotation marks come in ones, twos and threes. Without a limit, a line of apostrophes would have
// a great many readings.
const most_quotes = "'''"

pub type WordList { pub readonly words: List<Text> }
  claim @words.is_sorted()

// Reads the good list.
pub fn WordList.new(text: Str) -> WordList {
  var words = words_in(text), unquoted = List<Text>()
  for word in words {
    if word.starts_with("'") or word.ends_with("'") { unquoted.append(without_quotes(word)) }
  }

  words.append(unquoted)
  WordList.of(words)
}

pub fn WordList.of(take words: List<Text>) -> WordList {
  words.sort()
  words.dedup()
  WordList { words }
}

// An apostrophe at either end of a word may belong to it, as in "'tis", or may be a quotation mark,
// as in "'form'". There's no telling which, so this returns every reading.
fn without_quotes(word: Str) -> List<Text> {
  opening = word.bytes.common_prefix(most_quotes).size
  closing = word.bytes.common_suffix(most_quotes).size
  var readings = List<Text>()
  for start in 0..opening + 1 {
    for end in word.size - closing..word.size + 1 {
      if start < end { readings.push(word[start..end]) }
    }
  }

  readings
}

// Returns the words that a keyboard would see if the text were typed, in small letters. So "ad-hoc"
// is two words.
pub fn words_in(text: Str) -> List<Text> {
  var typed = ""
  for character in text.chars { typed.push_char(as_typed(character)) }
  typed.split_in(word_breaks).filter_map(word => if word.is_empty() { none } else { copy word })
}

// A curly apostrophe is typed as a straight one. A no-break space, a curly quote or a byte-order
// mark mustn't stick to the word beside it, or that word would go unprotected.
fn as_typed(character: Char) -> Char {
  if character == '’' { return '\'' }
  if Int(character) < 0x80 or unicode.is_letter(character) { character.lower_ascii() } else { ' ' }
}

pub fn WordList.has(self, word: Str) -> Bool {
  claim result == @words.any(each => each == word)

  @words.get(@words.partition_point(each => each < word)) is some(found) and found == word
}

// Returns a word that begins with `start` and goes on.
pub fn WordList.continuing(self, start: Str) -> Str? {
  claim (result is none) == @words.all(each => each == start or not each.starts_with(start))

  next = try @words.get(@words.partition_point(each => each <= start))
  if next.starts_with(start) { next[..] } else { none }
}

test "words are split where a keyboard would split them" {
  expect words_in("\u{feff}Tehran\r\nad-hoc don’t café x86/S")
    == ["tehran", "ad", "hoc", "don't", "café", "x86", "s"]
}

test "spaces and punctuation outside ASCII aren't part of a word" {
  expect words_in("form\u{a0}\n“Tehran”—wich…") == ["form", "tehran", "wich"]
}

test "a word in single quotes counts without them too" {
  expect WordList.new(each("‘form’", "'form'", "``form''", "'''form'''", "“‘Form’.”")).has("form")
  expect WordList.new("‘’tis’").words == ["'tis", "'tis'", "tis", "tis'"]
  expect WordList.new("don’t ''").words == ["'", "''", "don't"]
}

test "searches" {
  list = WordList.new("the tehran a the tehran's")
  expect list.has("the") and list.has("a") and not list.has("teh") and not list.has("z")
  expect list.continuing("teh") == "tehran" and list.continuing("tehran") == "tehran's"
  expect list.continuing(each("the", "b", "z")) is none
}
