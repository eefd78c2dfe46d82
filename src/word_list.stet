// A list of words that can be searched by how they begin.

import ./keys

const word_breaks = ascii_set_where(keys.ends_word)

pub type WordList { pub readonly words: List<Text> }
  claim @words.is_sorted()

pub fn WordList.new(text: Str) -> WordList {
  var words = words_in(text)
  words.sort()
  words.dedup()
  WordList { words }
}

// Returns the words that a keyboard would see if the text were typed, in small letters. So "ad-hoc"
// is two words. A curly apostrophe is typed as a straight one, and a byte-order mark isn't typed.
pub fn words_in(text: Str) -> List<Text> {
  typed = text.replace("’", "'").replace("\u{feff}", " ").lower_ascii()
  typed.split_in(word_breaks).filter_map(word => if word.is_empty() { none } else { copy word })
}

pub fn WordList.has(self, word: Str) -> Bool {
  claim result == @words.any(each => each == word)

  @words.get(@words.partition_point(each => each < word)) is some(found) and found == word
}

// Returns a word that begins with `start` and goes on.
pub fn WordList.continuing(self, start: Str) -> Str? {
  claim (result is none) == @words.all(each => each == start or not each.starts_with(start))

  next = try @words.get(@words.partition_point(each => each <= start))
  if next.starts_with(start) { next[..] } else { none }
}

test "words are split where a keyboard would split them" {
  expect words_in("\u{feff}Tehran\r\nad-hoc don’t café x86/S")
    == ["tehran", "ad", "hoc", "don't", "café", "x86", "s"]
}

test "searches" {
  list = WordList.new("the tehran a the tehran's")
  expect list.has("the") and list.has("a") and not list.has("teh") and not list.has("z")
  expect list.continuing("teh") == "tehran" and list.continuing("tehran") == "tehran's"
  expect list.continuing(each("the", "b", "z")) is none
}
