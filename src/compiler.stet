// Builds the image from the most frequent of the safe typos that fit in the budget.

import ./audit
import ./encoder
import ./image { Image }
import ./rule { Rule }
import ./screening { Verdict }
import ./typo_list { Entry }
import ./word_list { WordList }

pub type Budget = Int where image.header_size <= it <= image.max_size

// There's a verdict for each entry, in the same order.
pub data Compilation { table: Image, verdicts: List<Verdict> }

pub fn compile(entries: [Entry], good: WordList, budget: Budget) -> Compilation {
  claim result.table.bytes.size <= budget
  claim result.verdicts.size == entries.size
  claim audit.passes(result.table, good.words, entries, result.verdicts)

  var verdicts = screening.screen(entries, good), ranked = List<(Int, Rule)>()
  for index in 0..verdicts.size {
    :kept(safe, _) = verdicts[index] else continue

    // A typo that can never fit would otherwise push out all that are rarer.
    if encode_within([safe], budget) is none {
      verdicts[index] = :dropped(:too_large)
    } else {
      ranked.push((index, safe))
    }
  }

  // The sort is stable, so the earlier line wins a tie.
  ranked.sort_by_int(((index, _)) => -entries[index].frequency)
  (count, table) = most_that_fit(ranked.map(((_, safe)) => safe), budget)
  for (index, _) in ranked[count..] { verdicts[index] = :dropped(:no_room) }

  if not audit.passes(table, good.words, entries, verdicts) {
    panic("the image corrects a good word, or doesn't correct a kept typo")
  }

  Compilation { table, verdicts }
}

// Returns how many of the first rules fit, and their image. Each rule makes the image larger, so a
// binary search finds the same count as dropping the last rule again and again would.
fn most_that_fit(rules: [Rule], budget: Budget) -> (Int, Image) {
  claim result.1.bytes.size <= budget

  var table = encode_within([], budget) else panic("every budget has room for the header")

  // Each rule takes more than a byte, so there's no need to try more rules than there are bytes.
  var fitting = 0, too_many = min(rules.size, budget) + 1
  while too_many - fitting > 1 {
    count = (fitting + too_many) / 2
    if encode_within(rules[..count], budget) is some(larger) {
      (fitting, table) = (count, larger)
    } else {
      too_many = count
    }
  }

  (fitting, table)
}

fn encode_within(rules: [Rule], budget: Budget) -> Image? {
  table = encoder.encode(rules) catch encoder.TooLarge(_) { return none }
  if table.bytes.size <= budget { table } else { none }
}
