// The spec's promises about typing, from the two lists to the screen. Each function here compiles a
// table and types on it, and its claims are proved for all arguments. The command doesn't call
// them.

import ./compiler { Budget, Compilation, compile, kept_rules }
import ./encoder
import ./image { history_size }
import ./keyboard { capitalized, in_case_of, is_in_capitals }
import ./keys { ends_word }
import ./replay { Desk, key_byte }
import ./rule { Rule }
import ./screening { is_safe, is_spelled, sets_off }
import ./typo_list { Entry }
import ./word_list { WordList, has_word, is_word_char, lists, spelling }

part proofs/promises

// No correction fires while a good word or an intended word is typed, or at the key that follows
// it. It may be typed in any case, and whatever was typed before it.
pub fn is_left_alone(
  entries: [Entry],
  good_text: Str,
  budget: Budget,
  take desk: Desk,
  word: Str,
  typed: [Char],
) -> Bool {
  proved require desk.is_at_word_start()
  proved require lists(good_text, word.bytes)
    or any entry in entries { has_word(entry.intended, word.bytes) }
  proved require is_way_to_type(typed, word.bytes)
  claim succeeds and result

  good = WordList.new(good_text)
  compilation = compile(entries, good, budget)
  spec pressed = typed.map(key_byte)
  proof good_word_is_safe(compilation, entries, good, word)
  for _done, key in typed {
    invariant _done == typed.size or has_typed(desk.board.history(), pressed[.._done])

    spec latest = desk.board.history_with(key_byte(key))
    proof one_more_key(desk.board, pressed, _done)
    proof nothing_is_found(compilation, word.bytes, typed, _done + 1, latest)
    if desk.press(compilation.table, key) is not none { return false }
  }

  true
}

// Whether the keys are the word's, in any case, and then one that isn't part of a word.
spec fn is_way_to_type(typed: [Char], word: [u8]) -> Bool {
  typed.last() is some(ending)
    and not is_word_char(ending)
    and typed[..typed.size - 1].all(is_word_char)
    and spelling(typed[..typed.size - 1]) == word
}
