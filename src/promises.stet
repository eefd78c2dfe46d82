// The spec's promises about typing, from the two lists to the screen. Each function here compiles a
// table and types on it, and its claims are proved for all arguments. The command doesn't call
// them.

import ./compiler { Budget, Compilation, compile, kept_rules }
import ./encoder
import ./exceptions { is_beginning, is_whole }
import ./image { Image, Quotes, history_size }
import ./keyboard { capitalized, in_capitals, in_case_of, is_in_capitals }
import ./keys { ends_word }
import ./quotes { bare, is_quoted_at, is_quoting, opening }
import ./replay { Desk, key_byte }
import ./rule { Exception, Rule, word_so_far }
import ./screening {
  Verdict, begins_listed_word, intends, is_intended_in_quotes, is_safe, is_spelled, sets_off,
}
import ./sparing { begins_after, begins_in_quotes }
import ./stars { fires_at }
import ./typo_list { Entry }
import ./word_list { WordList, has_in_any_quotes, is_word_char, spelling }

part proofs/promises, proofs/quoted_edits, proofs/quoted_promises, proofs/starred_promises

// No correction fires while a good word or an intended word is typed, or at the key that follows
// it. It may be typed in any case, in single quotes, and whatever was typed before it.
pub fn is_left_alone(
  entries: [Entry],
  good_text: Str,
  budget: Budget,
  take desk: Desk,
  word: Str,
  typed: [Char],
) -> Bool {
  proved require desk.is_at_word_start()
  proved require has_in_any_quotes(good_text, word.bytes)
    or any entry in entries { intends(entry, word.bytes) }
    or is_intended_in_quotes(entries, word.bytes)
  proved require is_way_to_type(typed, word.bytes)
  claim succeeds and result

  good = WordList.new(good_text)
  compilation = compile(entries, good, budget)
  spec pressed = typed.map(key_byte)
  proof typed_word_has_no_space(typed[..typed.size - 1])
  proof good_word_is_safe(compilation, entries, good, word)
  for _done, key in typed {
    invariant _done == typed.size or has_typed(desk.board.history(), pressed[.._done])

    spec latest = desk.board.history_with(key_byte(key))
    proof nothing_is_found(compilation, word.bytes, typed, _done + 1, latest)
    if desk.press(compilation.table, key) is not none { return false }
  }

  true
}

// Whether the keys are the word's, in any case, and then one that isn't part of a word.
spec fn is_way_to_type(typed: [Char], word: [u8]) -> Bool {
  typed.last() is some(ending)
    and not is_word_char(ending)
    and typed[..typed.size - 1].all(is_word_char)
    and spelling(typed[..typed.size - 1]) == word
}

// Types the plain typo of entry `index`, in any case, and then a key that ends the word. Returns
// the screen, or none if that typo was dropped.
pub fn screen_after_typo(
  entries: [Entry],
  good: WordList,
  budget: Budget,
  take desk: Desk,
  index: Size,
  typed: [u8],
  ending: u8,
) -> Text? {
  proved require desk.is_at_word_start()
  proved require index < entries.size and typed.lower_ascii() == entries[index].typo.bytes
  proved require not entries[index].is_starred and ends_word(ending)
  claim succeeds
    and (result is none) == (compile(entries, good, budget).verdicts[index] is :dropped(_))

  // A kept typo becomes exactly its intended word, and what was on the screen before it stays.
  spec earlier = (old desk).screen.bytes
  claim if succeeds and result is some(screen) {
    screen.size > earlier.size
      and screen.bytes[..earlier.size] == earlier
      and is_corrected(
        screen.bytes[earlier.size..screen.size - 1],
        typed,
        entries[index].intended.bytes,
      )
      and screen[screen.size - 1] == ending
  }

  compilation = compile(entries, good, budget)
  :kept(_kept, _) = compilation.verdicts[index] else return none
  pressed = typed + [ending]
  spec size = _kept.pattern.size
  spec shown = edited(_kept, pressed[..size])
  proof edit_is_right(_kept, typed, ending, entries[index].intended.bytes)
  for _done, key in pressed {
    invariant if _done < size {
      has_typed(desk.board.history(), pressed[.._done])
        and desk.screen.bytes == earlier + pressed[.._done]
    } else {
      (_done == pressed.size or desk.board.history().is_empty())
        and desk.screen.bytes == earlier + shown + pressed[size.._done]
    }

    spec latest = desk.board.history_with(key)
    proof if _done < size {
      own_rule_is_found(compilation, entries, good, index, _kept, typed, ending, _done + 1, latest)
    }

    proof if _done == size - 1 { sent_is_edit(_kept, earlier, pressed[..size], latest) }
    proof if _done >= size { one_key_is_no_typo(compilation, latest) }
    press_ascii(edit desk, compilation.table, key)
  }

  desk.screen
}

// Presses the last key of `typed`, which is any letters and then the starred typo of entry `index`,
// and isn't in mixed capitals. The rest is on the screen, and hasn't been corrected. Returns the
// screen, or none if that typo was dropped, or a plain one that's kept begins with the word.
pub fn screen_after_starred_typo(
  entries: [Entry],
  good: WordList,
  budget: Budget,
  take desk: Desk,
  index: Size,
  typed: [u8],
) -> Text? {
  proved require index < entries.size and entries[index].is_starred
  proved require fires_at(typed.lower_ascii(), entries[index].typo.bytes) and not is_mixed(typed)
  proved require not begins_listed_word(entries, good, typed.lower_ascii())
  proved require has_typed(desk.board.history(), typed[..typed.size - 1])
  proved require desk.screen.bytes.ends_with(typed[..typed.size - 1])
  spec verdicts = compile(entries, good, budget).verdicts
  spec is_spared = begins_kept_plain_typo(entries, verdicts, typed.lower_ascii())
  claim succeeds and (result is none) == (verdicts[index] is :dropped(_) or is_spared)

  // The typo becomes its correction, and all that was typed before it stays as it was.
  spec earlier = (old desk).screen.bytes[..(old desk).screen.size - (typed.size - 1)]
  spec letters = typed[..typed.size - entries[index].typo.size]
  claim if succeeds and result is some(screen) {
    screen.bytes.starts_with(earlier + letters)
      and is_corrected(
        screen.bytes[earlier.size..],
        typed,
        letters.lower_ascii() + entries[index].intended.bytes,
      )
  }

  compilation = compile(entries, good, budget)
  :kept(_kept, _) = compilation.verdicts[index] else return none
  word = typed.lower_ascii()
  for at, entry in entries {
    if compilation.verdicts[at] is :kept(_, _)
        and not entry.is_starred
        and entry.typo.bytes.starts_with(word) {
      return none
    }
  }

  key = typed[typed.size - 1]
  spec latest = desk.board.history_with(key)
  prove desk.screen.bytes == earlier + typed[..typed.size - 1]
  proof starred_rule_is_found(compilation, entries, good, index, _kept, typed, latest)
  proof sent_is_edit(_kept, earlier, typed, latest)
  proof starred_edit_is_right(_kept, typed)
  press_ascii(edit desk, compilation.table, key)
  desk.screen
}

spec fn begins_kept_plain_typo(entries: [Entry], verdicts: [Verdict], word: [u8]) -> Bool {
  any at, entry in entries {
    verdicts.get(at) is some(:kept(_, _))
      and not entry.is_starred
      and entry.typo.bytes.starts_with(word)
  }
}

// Presses the last key of a name such as "visitAssign", in any single quotes. The rest hasn't been
// corrected, and it isn't a plain typo. Returns the screen.
pub fn screen_after_name(
  entries: [Entry],
  good: WordList,
  budget: Budget,
  take desk: Desk,
  typed: [u8],
) -> Text {
  proved require is_mixed(typed) and every key in typed { key.is_letter() or key == '\'' }
  proved require has_typed(desk.board.history(), typed[..typed.size - 1])
  proved require every entry in entries {
    entry.is_starred or not is_quoting(typed.lower_ascii(), entry.typo.bytes)
  }

  // Whatever the starred typos are, the key is shown as it was typed, and nothing else changes.
  claim succeeds and result.bytes == (old desk).screen.bytes + [typed[typed.size - 1]]

  compilation = compile(entries, good, budget)
  key = typed[typed.size - 1]
  spec latest = desk.board.history_with(key)
  proof nothing_is_found_in_name(compilation, entries, good, typed, latest)
  press_ascii(edit desk, compilation.table, key)
  desk.screen
}

// Whether the word has both a small letter and a capital that isn't its first letter.
spec fn is_mixed(word: [u8]) -> Bool {
  word.any(key => key is 'a'..='z') and any at, key in word {
    key is 'A'..='Z' and any earlier in 0..at { word[earlier].is_letter() }
  }
}

// Presses the last key of `before + typed + after`. `before` is any single quotes, and `after` is
// either nothing, or any single quotes and a key that ends the word. The rest is on the screen, and
// hasn't been corrected. Returns the screen.
pub fn screen_in_quotes(
  entries: [Entry],
  good: WordList,
  budget: Budget,
  take desk: Desk,
  before: [u8],
  typed: [u8],
  after: [u8],
) -> Text {
  spec pressed = before + typed + after
  proved require is_in_quotes(before, typed, after)
  proved require has_typed(desk.board.history(), pressed[..pressed.size - 1])
  proved require desk.screen.bytes.ends_with(pressed[..pressed.size - 1])
  claim succeeds

  // The quotes stay as they were typed, unless they're a kept typo's own apostrophes.
  spec verdicts = compile(entries, good, budget).verdicts
  spec word = pressed[..pressed.size - min(after.size, 1)].lower_ascii()
  spec start = (old desk).screen.bytes[..(old desk).screen.size - (pressed.size - 1)] + before
  claim if succeeds and not is_kept_typo(entries, verdicts, word) {
    result.size >= start.size + after.size
      and result.bytes.starts_with(start)
      and result.bytes.ends_with(after)
  }

  // If the list has no apostrophes to mistake for quotes, what's between them is corrected.
  claim if succeeds and word.size <= 30 and has_no_quotes(entries) {
    result.size >= start.size + after.size and every index in 0..entries.size {
      if meant(entries, good, verdicts, index, typed, after) is some(intended) {
        is_corrected(result.bytes[start.size..result.size - after.size], typed, intended)
      }
    }
  }

  compilation = compile(entries, good, budget)
  key = after.last() else typed[typed.size - 1]
  spec latest = desk.board.history_with(key)
  spec earlier = desk.screen.bytes[..desk.screen.size - (pressed.size - 1)]
  spec shown = shown_inside(compilation.table.full_lookup(latest), typed, after)
  proof only_inside_is_found(compilation, entries, good, before, typed, after, latest)
  proof if not is_kept_typo(entries, verdicts, word) {
    inside_is_sent(compilation.table.full_lookup(latest), earlier, before, typed, after, latest)
  }

  proof if has_no_quotes(entries) {
    quoted_word_is_no_typo(entries, verdicts, before, typed, after)
  }

  prove every index in 0..entries.size {
    if word.size <= 30
        and has_no_quotes(entries)
        and meant(entries, good, verdicts, index, typed, after) is some(intended) {
      is_corrected(shown, typed, intended)
    }
  } by {
    inside_is_corrected(compilation, entries, good, index, before, typed, after, latest)
  }

  press_ascii(edit desk, compilation.table, key)

  // Both claims follow from this.
  prove if not is_kept_typo(entries, verdicts, word) { desk.screen.bytes == start + shown + after }
  desk.screen
}

// Whether there's at least one quote, and a word of letters and inner apostrophes between them.
spec fn is_in_quotes(before: [u8], typed: [u8], after: [u8]) -> Bool {
  (before.size > 0 or after.size > 1)
    and every key in before { key == '\'' }
    and typed.size > 0
    and every key in typed { key.is_letter() or key == '\'' }
    and typed[0] != '\''
    and typed[typed.size - 1] != '\''
    and every at, key in after {
      if at < after.size - 1 { key == '\'' } else { ends_word(key) }
    }
}

spec fn is_kept_typo(entries: [Entry], verdicts: [Verdict], word: [u8]) -> Bool {
  any at, entry in entries {
    verdicts.get(at) is some(:kept(_, _)) and entry.typo.bytes == word
  }
}

// Whether no typo and no intended word has an apostrophe at an end.
spec fn has_no_quotes(entries: [Entry]) -> Bool {
  every entry in entries {
    entry.typo.bytes.first() != '\'' and entry.typo.bytes.last() != '\'' and every word: Text {
      if intends(entry, word.bytes) { bare(word.bytes) == word.bytes }
    }
  }
}

// What entry `index` would make of `typed` at this key, if there were no quotes.
spec fn meant(
  entries: [Entry],
  good: WordList,
  verdicts: [Verdict],
  index: Int,
  typed: [u8],
  after: [u8],
) -> [u8]? {
  entry = try entries.get(index)
  some(:kept(kept, _)) = verdicts.get(index) else return none
  word = typed.lower_ascii()
  if not entry.is_starred {
    is_due = kept.pattern.size == word.size + min(after.size, 1)
    return if is_due and word == entry.typo.bytes { entry.intended.bytes } else { none }
  }

  is_spared =
    begins_listed_word(entries, good, word) or begins_kept_plain_typo(entries, verdicts, word)
  if is_spared or is_mixed(typed) { return none }
  if not after.is_empty() or not fires_at(word, entry.typo.bytes) { return none }
  word[..word.size - entry.typo.size] + entry.intended.bytes
}

// Whether the word that's shown is the intended one, with any capitals that were typed.
spec fn is_corrected(shown: [u8], typed: [u8], intended: [u8]) -> Bool {
  if typed == typed.lower_ascii() { return shown == intended }
  if is_in_capitals(typed) { return shown == in_capitals(intended) }
  if typed == capitalized(typed.lower_ascii()) { return shown == capitalized(intended) }
  shown.lower_ascii() == intended.lower_ascii()
}
