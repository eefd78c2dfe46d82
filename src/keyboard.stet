// What the firmware does: remember the latest keys, look them up after each one, and send a
// correction in place of the key that completes a typo.

must not panic

import ./image { Image, Match, history_size }
import ./keys
import ./quotes { opening }

// `recent[..known]` is the end of the text on the screen, with the newest key first.
pub type Keyboard { recent: [u8; history_size], known: Size } where known <= history_size

// What's sent in place of a key. `typo` has the keys that matched, including that one.
pub data Correction { typo: List<u8>, backspaces: Size, letters: List<u8> }

// The keys that it remembers, with the newest first.
pub spec fn Keyboard.history(self) -> [u8] { @recent[..@known] }

pub spec fn Keyboard.history_with(self, key: u8) -> [u8] {
  [key] + @recent[..min(@known, history_size - 1)]
}

// The first key is taken to begin a word.
pub fn Keyboard.new() -> Keyboard {
  claim result.history() == [' ']

  Keyboard { recent: [' '; history_size], known: 1 }
}

// Returns none if the key should be sent as it is.
pub fn Keyboard.press(edit self, table: Image, key: u8) -> Correction? {
  // Only keys of the word that's being typed are erased.
  claim if succeeds and result is some(sent) {
    sent.backspaces < old @known
      and every age in 0..sent.backspaces { not keys.ends_word((old @recent)[age]) }
  }

  spec latest = (old self).history_with(key)
  claim if succeeds and result is not none {
    @history() == if keys.ends_word(key) { [key] } else { [] }
  } else {
    @history() == latest
  }

  // It sends just what the image says.
  claim if table.full_lookup(latest) is :nothing { succeeds and result is none }
  claim if table.full_lookup(latest) is :typo(size, tail, cut, fix) {
    succeeds
      and result is some(sent)
      and sent.backspaces == tail + cut - 1
      and sent.letters == in_case_of(
        latest[..size].reversed(),
        tail + cut,
        fix + latest[..tail].reversed().lower_ascii(),
      )
  }

  @recent.copy_items(0, 1, history_size - 1)
  @recent[0] = key
  @known = min(@known + 1, history_size)
  prove @recent[..@known] == latest
  found = try (table.find(@recent[..@known]) else table.find_in_quotes(@recent[..@known]))
  typo = @recent[..found.size].reversed()
  letters = replacement(typo, found)

  // Forgetting the word means that it can't be corrected twice, and that a typist who wanted the
  // typo can erase the correction and type it again.
  @known = if keys.ends_word(key) { 1 } else { 0 }
  Correction { typo, backspaces: found.tail + found.cut - 1, letters }
}

pub fn Keyboard.backspace(edit self) {
  claim @history() == (old self).history()[min(old @known, 1)..]

  if @known == 0 { return }
  @recent.copy_items(1, 0, history_size - 1)
  @known -= 1
}

// Returns the fix's letters and the tail. A word in capitals stays in capitals, and a word that
// began with a capital still does, after any apostrophes.
fn replacement(typo: [u8], found: Match) -> List<u8> {
  require 1 <= found.tail + found.cut <= typo.size
  claim result == in_case_of(
    typo,
    found.tail + found.cut,
    found.letters + typo[typo.size - found.tail..].lower_ascii(),
  )

  var letters = found.letters + typo.last_items(found.tail).lower_ascii()
  if typo.count(is_capital) >= 2 and typo.all(key => key is not 'a'..='z') {
    return letters.upper_ascii()
  }

  (old_first, new_first) = (typo.skip(0, "'"), letters.skip(0, "'"))
  replaces_first_letter = typo.size - (found.tail + found.cut) <= old_first < typo.size
  if replaces_first_letter and is_capital(typo[old_first]) and new_first < letters.size {
    letters[new_first] = letters[new_first].upper_ascii()
  }

  letters
}

// Gives letters the case of the typo, whose last `replaced` keys they replace.
pub spec fn in_case_of(typo: [u8], replaced: Int, letters: [u8]) -> [u8] {
  if is_in_capitals(typo) { return in_capitals(letters) }
  first = opening(typo)
  if typo.size - replaced <= first and typo.get(first) is some('A'..='Z') {
    capitalized(letters)
  } else {
    letters
  }
}

pub spec fn is_in_capitals(word: [u8]) -> Bool {
  word.count(key => key is 'A'..='Z') >= 2 and every key in word { key is not 'a'..='z' }
}

pub spec fn in_capitals(word: [u8]) -> [u8] { word.map(key => key.upper_ascii()) }

// The capital comes after any apostrophes, as in "'Tis".
pub spec fn capitalized(word: [u8]) -> [u8] {
  first = opening(word)
  if first == word.size {
    word
  } else {
    word[..first] + [word[first].upper_ascii()] + word[first + 1..]
  }
}

fn is_capital(key: u8) -> Bool { key is 'A'..='Z' }
