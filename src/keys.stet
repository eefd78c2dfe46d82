// How the table sees a key. Capitals count as small letters, and every key that ends a word counts
// as the same key, so a key's code fits in five bits.

pub type Code = u8 where it < 32

// The letters have the codes 0 to 25.
pub const apostrophe: Code = 26
pub const word_break: Code = 27

// Returns none for a key that's part of a word but can't be part of a typo: a digit, an underscore
// or anything outside ASCII.
pub fn code(key: u8) -> Code? {
  match key {
    'a'..='z' => key - 'a'
    'A'..='Z' => key - 'A'
    '\'' => apostrophe
    '0'..='9' | '_' | 128..=255 => none
    else => word_break
  }
}

pub fn ends_word(key: u8) -> Bool { code(key) == word_break }

pub fn can_spell_typo(key: u8) -> Bool { code(key) is some(known) and known != word_break }

expect code('a') == 0 and code('Z') == 25 and code('\'') == apostrophe
expect " \t\n.,-\"/".bytes.all(ends_word)
expect "7_é".bytes.all(key => not ends_word(key) and not can_spell_typo(key))
