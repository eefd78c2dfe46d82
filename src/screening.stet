// Decides which typos are safe to correct, and when each correction may fire.

import ./exceptions
import ./image
import ./keys
import ./quotes { is_quoting }
import ./rule { Exception, Rule, Timing }
import ./sparing { Spared, begins_in_quotes }
import ./stars { Stars, fires_at }
import ./typo_list { Entry }
import ./word_list { WordList, has_word, words_in }

part plain_screening, starred_screening, proofs/screening

// Why a typo was dropped.
pub type Reason =
  | unmatchable_key
  | too_long
  | good_word
  | quoted_good_word
  | intended_word(line: Int)
  | part_of(line: Int)
  | outranked(line: Int)
  | untypable_correction
  | too_large
  | no_room

// `waits_for` is a longer word that begins with the typo, and so delays the correction.
pub type Verdict = kept(rule: Rule, waits_for: Text?) | dropped(Reason)

// What each typo is compared with. It covers every entry, whether or not that's kept, so that a
// typo's timing doesn't depend on the budget, and a dropped typo can't set off a shorter one.
type Context {
  plain: PlainContext,
  starred: StarContext,
  most_frequent: Map<(Bool, Str), Size>,  // the index of the entry that's used for each key
}

// Returns a verdict for each entry.
pub fn screen(entries: [Entry], good: WordList) -> List<Verdict> {
  claim result.size == entries.size
  claim every index, verdict in result {
    match verdict {
      :kept(kept, _) => is_safe(entries, good, index, kept)
      :dropped(reason) => has_fault(entries, good, index, reason)
    }
  }

  // A correction only waits for a word that really begins with its typo.
  claim every index, verdict in result {
    if verdict is :kept(kept, waits_for) {
      typo = entries[index].typo
      if waits_for is some(word) {
        word != typo and word.starts_with(typo) and not entries[index].is_starred
      } else {
        kept.pattern == typo.bytes
      }
    }
  }

  context = Context.new(entries, good)
  var verdicts = List.filled_by(entries.size, index => context.judge(entries, index))
  spec judged = verdicts
  add_exceptions(edit verdicts, context.plain.intended)
  prove every index, verdict in verdicts {
    if verdict is :kept(kept, _) { is_safe(entries, good, index, kept) }
  } by {
    if judged[index] is :kept(before, _) and verdict is :kept(after, _) {
      exceptions_make_safe(entries, good, context.plain.intended, index, before, after)
    }
  }

  verdicts
}

fn Context.new(entries: [Entry], good: WordList) -> Context {
  claim result.plain.good == good and result.covers(entries)
  claim lists_just_intended(result.plain.intended.words, entries)

  plain = PlainContext.new(entries, good)
  starred = StarContext.new(entries, good, plain.intended)
  Context { plain, starred, most_frequent: most_frequent_in(entries) }
}

fn most_frequent_in(entries: [Entry]) -> Map<(Bool, Str), Size> {
  claim ranks(result, entries, entries.size)

  var most_frequent = Map<(Bool, Str), Size>()
  for index, entry in entries {
    invariant ranks(most_frequent, entries, index)

    edit best = most_frequent.get_or_insert(entry.key(), index)
    if entry.frequency > entries[best].frequency { best = index }
  }

  most_frequent
}

// If a typo has several faults, the report gives the first that's found here.
fn Context.judge(self, entries: [Entry], index: Int) -> Verdict {
  require 0 <= index < entries.size
  proved require @covers(entries)
  claim match result {
    :kept(kept, _) =>
      is_safe_as_typed(entries, @plain.good, index, kept) and kept.exceptions.is_empty()
    :dropped(reason) => has_fault(entries, @plain.good, index, reason)
  }

  entry = entries[index]
  if not entry.typo.bytes.all(keys.can_spell_typo) { return :dropped(:unmatchable_key) }
  if entry.typo.size > image.max_typo_size { return :dropped(:too_long) }
  conflict = if entry.is_starred {
    @starred.conflict(entry.typo)
  } else {
    @plain.conflict(entry.typo)
  }

  if conflict is some(reason) { return :dropped(reason) }
  best = @most_frequent.get(entry.key()) else panic("every typo has an entry")
  if best != index { return :dropped(:outranked(entries[best].line)) }
  if not entry.intended.bytes.all(image.is_printable) { return :dropped(:untypable_correction) }

  if entry.is_starred { @starred.keep(entry) } else { @plain.keep(entry) }
}

// A good word needs none, since it's protected without the apostrophes at its ends.
fn add_exceptions(edit verdicts: List<Verdict>, intended: WordList) {
  proved require every verdict in verdicts {
    if verdict is :kept(kept, _) { kept.exceptions.is_empty() }
  }

  claim verdicts.size == old verdicts.size
  claim every index, verdict in verdicts {
    gains_exceptions((old verdicts)[index], verdict, intended)
  }

  var wanted = List<Exception>()
  for _done, word in intended.words {
    invariant every each: Exception {
      wanted.has(each)
        == any done in intended.words[.._done] { exceptions.is_for_intended(each, done.bytes) }
    }

    wanted.append(exceptions.for_intended(word.bytes))
  }

  if wanted.is_empty() { return }

  rules = verdicts.filter_map(verdict => if verdict is :kept(kept, _) { kept } else { none })
  clashes = exceptions.Clashes.new(rules, wanted)

  for index in 0..verdicts.size {
    invariant every at, verdict in verdicts {
      if at < index {
        gains_exceptions((old verdicts)[at], verdict, intended)
      } else {
        verdict == (old verdicts)[at]
      }
    }

    if edit verdicts[index] is :kept(kept, _) { kept.exceptions = clashes.of(kept) }
  }
}

pub spec fn is_safe(entries: [Entry], good: WordList, index: Int, kept: Rule) -> Bool {
  is_safe_as_typed(entries, good, index, kept) and has_own_exceptions(entries, kept)
}

pub spec fn is_safe_as_typed(entries: [Entry], good: WordList, index: Int, kept: Rule) -> Bool {
  if kept.star is none {
    is_safe_plain(entries, good, index, kept)
  } else {
    is_safe_starred(entries, good, index, kept)
  }
}

// Whether the rule's exceptions are just where it would fire inside an intended word's apostrophes.
pub spec fn has_own_exceptions(entries: [Entry], kept: Rule) -> Bool {
  opaque
  every each: Exception {
    kept.exceptions.has(each)
      == (kept.applies_to(each.pattern) and any word: Text {
        exceptions.is_for_intended(each, word.bytes)
          and any entry in entries { intends(entry, word.bytes) }
      })
  }
}

// A starred correction is only part of a word.
pub spec fn intends(entry: Entry, word: [u8]) -> Bool {
  not entry.is_starred and has_word(entry.intended, word)
}

// Whether the reason is true of this entry. Those about the budget are for the compiler to give.
pub spec fn has_fault(entries: [Entry], good: WordList, index: Int, reason: Reason) -> Bool {
  entry = entries.get(index) else return false
  typo = entry.typo.bytes
  match reason {
    :unmatchable_key => not is_spelled(typo)
    :too_long => typo.size > 30
    :good_word => not entry.is_starred and good.words.has(entry.typo)
    :quoted_good_word => not entry.is_starred and good.protects(typo)
    :intended_word(line) => not entry.is_starred
      and any other in entries { other.line == line and intends(other, typo) }
    :part_of(line) => entry.is_starred
      and any other in entries { other.line == line and has_part(other, typo) }
    :outranked(line) => any at, other in entries {
      other.line == line and have_same_typo(other, entry) and outranks(entries, at, index)
    }
    :untypable_correction => any letter in entry.intended.bytes { letter is not ' '..='~' }
    :too_large | :no_room => false
  }
}

spec fn have_same_typo(one: Entry, other: Entry) -> Bool {
  one.is_starred == other.is_starred and one.typo == other.typo
}

// Whether one entry is more frequent than the other, or as frequent and earlier.
pub spec fn outranks(entries: [Entry], one: Int, other: Int) -> Bool {
  entries.get(one) is some(first)
    and entries.get(other) is some(second)
    and (first.frequency > second.frequency
      or (first.frequency == second.frequency and one < other))
}

pub spec fn is_spelled(typo: [u8]) -> Bool {
  every key in typo { key is 'a'..='z' | '\'' }
}
