// Decides which typos are safe to correct, and when each correction may fire.

import ./image
import ./keys
import ./rule { Rule, Timing }
import ./typo_list { Entry }
import ./word_list { WordList, words_in }

// Why a typo was dropped.
pub type Reason =
  | unmatchable_key
  | too_long
  | good_word
  | intended_word(line: Int)
  | outranked(line: Int)
  | untypable_correction
  | too_large
  | no_room

// `waits_for` is a longer word that begins with the typo, and so delays the correction.
pub type Verdict = kept(rule: Rule, waits_for: Text?) | dropped(Reason)

// What each typo is compared with. It covers every entry, whether or not that's kept, so that a
// typo's timing doesn't depend on the budget, and a dropped typo can't set off a shorter one.
type Context {
  good: WordList,
  listed: WordList,  // the typos and the intended words
  intended_lines: Map<Text, Int>,
  most_frequent: Map<Text, Rank>,
}

type Rank { line: Int, frequency: Int }

// Returns a verdict for each entry.
pub fn screen(entries: [Entry], good: WordList) -> List<Verdict> {
  claim result.size == entries.size

  // No good word sets off a rule. That `words_in` leaves no space in a word is only tested.
  claim every verdict in result {
    if verdict is :kept(kept, _) {
      every word in good.words { word.has(' ') or not sets_off(word.bytes, kept) }
    }
  }

  var listed = List<Text>(), intended_lines = Map<Text, Int>(), most_frequent = Map<Text, Rank>()
  for entry in entries {
    listed.append(words_in(entry.typo))
    for word in words_in(entry.intended) {
      listed.push(word)
      _ = intended_lines.get_or_insert(word, entry.line)
    }

    rank = Rank { line: entry.line, frequency: entry.frequency }
    edit best = most_frequent.get_or_insert(entry.typo, rank)
    if rank.frequency > best.frequency { best = rank }
  }

  context = Context { good, listed: WordList.of(listed), intended_lines, most_frequent }
  entries.map(entry => context.judge(entry))
}

fn Context.judge(self, entry: Entry) -> Verdict {
  typo = entry.typo
  if not typo.bytes.all(keys.can_spell_typo) { return :dropped(:unmatchable_key) }
  if typo.size > image.max_typo_size { return :dropped(:too_long) }
  if @good.has(typo) { return :dropped(:good_word) }
  if @intended_lines.get(typo) is some(line) { return :dropped(:intended_word(line)) }
  best = @most_frequent.get(typo) else panic("every typo has an entry")
  if best.line != entry.line { return :dropped(:outranked(best.line)) }
  if not entry.intended.bytes.all(image.is_printable) { return :dropped(:untypable_correction) }

  waits_for = @good.continuing(typo) else @listed.continuing(typo)
  timing: Timing = if waits_for is none { :at_once } else { :at_word_end }
  :kept(Rule(typo, entry.intended, timing), waits_for)
}

// Whether typing the word, and then a word break, goes through the rule's pattern.
spec fn sets_off(word: [u8], kept: Rule) -> Bool {
  word.starts_with(kept.pattern) or word + [' '] == kept.pattern
}
