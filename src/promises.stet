// The spec's promises about typing, from the two lists to the screen. Each function here compiles a
// table and types on it, and its claims are proved for all arguments. The command doesn't call
// them.

import ./compiler { Budget, Compilation, compile, kept_rules }
import ./encoder
import ./exceptions { is_beginning, is_whole }
import ./image { Image, Quotes, history_size }
import ./keyboard { capitalized, in_capitals, in_case_of, is_in_capitals }
import ./keys { ends_word }
import ./quotes { bare, is_quoted_at, is_quoting, opening }
import ./replay { Desk, key_byte }
import ./rule { Exception, Rule, word_so_far }
import ./screening {
  begins_listed_word, intends, is_intended_in_quotes, is_safe, is_spelled, sets_off,
}
import ./sparing { begins_after, begins_in_quotes }
import ./stars { fires_at }
import ./typo_list { Entry }
import ./word_list { WordList, has_in_any_quotes, is_word_char, spelling }

part proofs/promises, proofs/quoted_promises, proofs/starred_promises

// No correction fires while a good word or an intended word is typed, or at the key that follows
// it. It may be typed in any case, in single quotes, and whatever was typed before it.
pub fn is_left_alone(
  entries: [Entry],
  good_text: Str,
  budget: Budget,
  take desk: Desk,
  word: Str,
  typed: [Char],
) -> Bool {
  proved require desk.is_at_word_start()
  proved require has_in_any_quotes(good_text, word.bytes)
    or any entry in entries { intends(entry, word.bytes) }
    or is_intended_in_quotes(entries, word.bytes)
  proved require is_way_to_type(typed, word.bytes)
  claim succeeds and result

  good = WordList.new(good_text)
  compilation = compile(entries, good, budget)
  spec pressed = typed.map(key_byte)
  proof typed_word_has_no_space(typed[..typed.size - 1])
  proof good_word_is_safe(compilation, entries, good, word)
  for _done, key in typed {
    invariant _done == typed.size or has_typed(desk.board.history(), pressed[.._done])

    spec latest = desk.board.history_with(key_byte(key))
    proof nothing_is_found(compilation, word.bytes, typed, _done + 1, latest)
    if desk.press(compilation.table, key) is not none { return false }
  }

  true
}

// Whether the keys are the word's, in any case, and then one that isn't part of a word.
spec fn is_way_to_type(typed: [Char], word: [u8]) -> Bool {
  typed.last() is some(ending)
    and not is_word_char(ending)
    and typed[..typed.size - 1].all(is_word_char)
    and spelling(typed[..typed.size - 1]) == word
}

// Types the plain typo of entry `index`, in any case, and then a key that ends the word. Returns
// the screen, or none if that typo was dropped.
pub fn screen_after_typo(
  entries: [Entry],
  good: WordList,
  budget: Budget,
  take desk: Desk,
  index: Size,
  typed: [u8],
  ending: u8,
) -> Text? {
  proved require desk.is_at_word_start()
  proved require index < entries.size and typed.lower_ascii() == entries[index].typo.bytes
  proved require not entries[index].is_starred() and ends_word(ending)
  claim succeeds
    and (result is none) == (compile(entries, good, budget).verdicts[index] is :dropped(_))

  // A kept typo becomes exactly its intended word, and what was on the screen before it stays.
  spec earlier = (old desk).screen.bytes
  claim if succeeds and result is some(screen) {
    screen.size > earlier.size
      and screen.bytes[..earlier.size] == earlier
      and is_corrected(
        screen.bytes[earlier.size..screen.size - 1],
        typed,
        entries[index].intended.bytes,
      )
      and screen[screen.size - 1] == ending
  }

  compilation = compile(entries, good, budget)
  :kept(_kept, _) = compilation.verdicts[index] else return none
  pressed = typed + [ending]
  spec size = _kept.pattern.size
  spec shown = edited(_kept, pressed[..size])
  proof edit_is_right(_kept, typed, ending, entries[index].intended.bytes)
  for _done, key in pressed {
    invariant if _done < size {
      has_typed(desk.board.history(), pressed[.._done])
        and desk.screen.bytes == earlier + pressed[.._done]
    } else {
      (_done == pressed.size or desk.board.history().is_empty())
        and desk.screen.bytes == earlier + shown + pressed[size.._done]
    }

    spec latest = desk.board.history_with(key)
    proof if _done < size {
      own_rule_is_found(compilation, entries, good, index, _kept, typed, ending, _done + 1, latest)
    }

    proof if _done == size - 1 { sent_is_edit(_kept, earlier, pressed[..size], latest) }
    proof if _done >= size { one_key_is_no_typo(compilation, latest) }
    press_ascii(edit desk, compilation.table, key)
  }

  desk.screen
}

// Presses the last key of `typed`, which is any letters and then the starred typo of entry `index`,
// in any case. The rest is on the screen, and hasn't been corrected. Returns the screen, or none if
// that typo was dropped, or a plain one that's kept begins with the word.
pub fn screen_after_starred_typo(
  entries: [Entry],
  good: WordList,
  budget: Budget,
  take desk: Desk,
  index: Size,
  typed: [u8],
) -> Text? {
  proved require index < entries.size and entries[index].is_starred()
  proved require fires_at(typed.lower_ascii(), entries[index].starred_typo())
  proved require not begins_listed_word(entries, good, typed.lower_ascii())
  proved require has_typed(desk.board.history(), typed[..typed.size - 1])
  proved require desk.screen.bytes.ends_with(typed[..typed.size - 1])
  spec verdicts = compile(entries, good, budget).verdicts
  spec begins_plain_typo = any at, entry in entries {
    verdicts[at] is :kept(_, _) and entry.typo.bytes.starts_with(typed.lower_ascii())
  }

  claim succeeds and (result is none) == (verdicts[index] is :dropped(_) or begins_plain_typo)

  // The typo becomes its correction, and all that was typed before it stays as it was.
  spec earlier = (old desk).screen.bytes[..(old desk).screen.size - (typed.size - 1)]
  spec letters = typed[..typed.size - entries[index].starred_typo().size]
  claim if succeeds and result is some(screen) {
    screen.bytes.starts_with(earlier + letters)
      and is_corrected(
        screen.bytes[earlier.size..],
        typed,
        letters.lower_ascii() + entries[index].starred_correction(),
      )
  }

  compilation = compile(entries, good, budget)
  :kept(_kept, _) = compilation.verdicts[index] else return none
  word = typed.lower_ascii()
  for at, entry in entries {
    if compilation.verdicts[at] is :kept(_, _) and entry.typo.bytes.starts_with(word) {
      return none
    }
  }

  key = typed[typed.size - 1]
  spec latest = desk.board.history_with(key)
  prove desk.screen.bytes == earlier + typed[..typed.size - 1]
  proof starred_rule_is_found(compilation, entries, good, index, _kept, typed, latest)
  proof sent_is_edit(_kept, earlier, typed, latest)
  proof starred_edit_is_right(_kept, typed)
  press_ascii(edit desk, compilation.table, key)
  desk.screen
}

// Whether the word that's shown is the intended one, with any capitals that were typed.
spec fn is_corrected(shown: [u8], typed: [u8], intended: [u8]) -> Bool {
  if typed == typed.lower_ascii() { return shown == intended }
  if is_in_capitals(typed) { return shown == in_capitals(intended) }
  if typed == capitalized(typed.lower_ascii()) { return shown == capitalized(intended) }
  shown.lower_ascii() == intended.lower_ascii()
}
