// Builds the image from the most frequent of the safe typos that fit in the budget.

import ./audit
import ./encoder
import ./exceptions
import ./image { Image }
import ./rule { Rule }
import ./screening { Verdict, has_fault, is_safe, outranks }
import ./typo_list { Entry }
import ./word_list { WordList }

part proofs/compiler

pub type Budget = Int where image.header_size <= it <= image.max_size

// There's a verdict for each entry, in the same order.
pub data Compilation { table: Image, verdicts: List<Verdict> }

// Whether the image finds just the rules that are kept, and each of those is safe.
pub spec fn Compilation.is_sound(self, entries: [Entry], good: WordList) -> Bool {
  encoder.holds_just(@table, kept_rules(@verdicts))
    and encoder.holds_exceptions(@table, kept_rules(@verdicts))
    and every index, verdict in @verdicts {
      if verdict is :kept(kept, _) { is_safe(entries, good, index, kept) }
    }
}

pub spec fn kept_rules(verdicts: [Verdict]) -> [Rule] {
  verdicts.filter_map(verdict => if verdict is :kept(kept, _) { kept } else { none })
}

pub fn compile(entries: [Entry], good: WordList, budget: Budget) -> Compilation {
  claim result.table.bytes.size <= budget
  claim result.verdicts.size == entries.size
  claim audit.passes(result.table, good.words, entries, result.verdicts)
  claim result.is_sound(entries, good)

  // A typo that passes the screening is only dropped for room.
  spec screened = screen_for_budget(entries, good, budget)
  claim drops_only_for_room(screened, result.verdicts)

  // Until a plain typo is dropped, each is only dropped if it doesn't fit along with the more
  // frequent ones that are kept. So a starred typo that's dropped costs no other its room.
  spec queue = rank(entries, screened)
  claim every place, next in queue {
    if result.verdicts[next.index] is :dropped(_)
        and keeps_all_plain(result.verdicts, queue[..place]) {
      encode_within(kept_among(result.verdicts, queue[..place]) + [next.rule], budget) is none
    }
  }

  // No plain typo is dropped for room while a rarer typo of either kind is kept.
  claim every kept, verdict in result.verdicts {
    every dropped, other in result.verdicts {
      if verdict is :kept(_, _)
          and other is :dropped(:no_room)
          and not entries[dropped].is_starred {
        outranks(entries, kept, dropped)
      }
    }
  }

  var verdicts = screen_for_budget(entries, good, budget)
  table = fill(edit verdicts, rank(entries, verdicts), budget)
  if not audit.passes(table, good.words, entries, verdicts) {
    panic("the image corrects a good word, or doesn't correct a kept typo")
  }

  Compilation { table, verdicts }
}

// Also drops each typo that can never fit, which would otherwise push out all that are rarer.
fn screen_for_budget(entries: [Entry], good: WordList, budget: Budget) -> List<Verdict> {
  claim result.size == entries.size
  claim every index, verdict in result {
    match verdict {
      :kept(kept, _) => is_safe(entries, good, index, kept)
        and entries[index].is_starred == (kept.star is not none)
        and encode_within([kept], budget) is not none
      :dropped(:too_large) => screening.screen(entries, good)[index] is :kept(safe, _)
        and encode_within([safe], budget) is none
      :dropped(reason) => has_fault(entries, good, index, reason)
    }
  }

  var verdicts = screening.screen(entries, good)
  for edit verdict in verdicts {
    if verdict is :kept(safe, _) and encode_within([safe], budget) is none {
      verdict = :dropped(:too_large)
    }
  }

  verdicts
}

// A typo that's kept if there's room. `index` is its entry's.
type Candidate { index: Size, rule: Rule }

spec fn Candidate.is_kept(self, verdicts: [Verdict]) -> Bool {
  verdicts.get(@index) is some(:kept(_, _))
}

spec fn kept_among(verdicts: [Verdict], ranked: [Candidate]) -> [Rule] {
  ranked.filter(each => each.is_kept(verdicts)).map(each => each.rule)
}

spec fn drops_only_for_room(before: [Verdict], after: [Verdict]) -> Bool {
  after.size == before.size and every index, verdict in after {
    verdict == before[index] or (before[index] is :kept(_, _) and verdict is :dropped(:no_room))
  }
}

// Whether the queue has each typo that's kept, once, and no other.
spec fn lists_kept(queue: [Candidate], verdicts: [Verdict]) -> Bool {
  every each in queue {
    verdicts.get(each.index) is some(:kept(safe, _)) and safe == each.rule
  }
    and every index, verdict in verdicts {
      verdict is :dropped(_) or any each in queue { each.index == index }
    }
    and every later in 0..queue.size {
      every earlier in 0..later { queue[earlier].index != queue[later].index }
    }
}

spec fn keeps_all_plain(verdicts: [Verdict], ranked: [Candidate]) -> Bool {
  every each in ranked { each.rule.star is not none or each.is_kept(verdicts) }
}

// Returns the typos that have passed the screening, with the most frequent first.
fn rank(entries: [Entry], verdicts: [Verdict]) -> List<Candidate> {
  require entries.size == verdicts.size
  claim lists_kept(result, verdicts)
  claim every later in 0..result.size {
    every earlier in 0..later {
      outranks(entries, result[earlier].index, result[later].index)
    }
  }

  var ranked = List<Candidate>()
  for index, verdict in verdicts {
    invariant every each in ranked { each.index < index }
    invariant every later in 0..ranked.size {
      every earlier in 0..later { ranked[earlier].index < ranked[later].index }
    }

    if verdict is :kept(safe, _) { ranked.push(Candidate { index, rule: safe }) }
  }

  // The sort is stable, so the earlier line wins a tie.
  ranked.sort_by_int(each => -entries[each.index].frequency)
  ranked
}

// Takes the typos in order, skips each starred one that doesn't fit, and stops at the first plain
// one that doesn't. Those that are left out get a new verdict. Returns the image of the others.
fn fill(edit verdicts: List<Verdict>, queue: [Candidate], budget: Budget) -> Image {
  proved require lists_kept(queue, verdicts)
  claim result.bytes.size <= budget
  claim encoder.holds_just(result, kept_rules(verdicts))
  claim encoder.holds_exceptions(result, kept_rules(verdicts))
  claim drops_only_for_room(old verdicts, verdicts)
  claim every place, next in queue {
    if keeps_all_plain(verdicts, queue[..place]) {
      next.is_kept(verdicts)
        or encode_within(kept_among(verdicts, queue[..place]) + [next.rule], budget) is none
    } else {
      not next.is_kept(verdicts)
    }
  }

  // A rule that's skipped is removed, so that the first `count` are those kept so far.
  var rules = queue.map(each => each.rule), count = 0, is_full = false
  var fitting = most_that_fit(rules, 0, budget)

  // These are only held so that they're freed at the end. Freeing each at once scatters the memory
  // of the later trial images, which made a list with 10,000 skipped typos a tenth slower.
  var skipped = List<Verdict>()
  for place, next in queue {
    invariant drops_only_for_room(old verdicts, verdicts)
    invariant every at, each in queue { at < place or each.is_kept(verdicts) }
    invariant is_full == not keeps_all_plain(verdicts, queue[..place])
    invariant 0 <= count <= fitting <= rules.size and (not is_full or count == fitting)
    invariant identical(rules[..count], kept_among(verdicts, queue[..place]))
    invariant is_full or identical(rules[count..], queue[place..].map(each => each.rule))
    invariant fitting == rules.size or encode_within(rules[..fitting + 1], budget) is none
    invariant every at in 0..place {
      if keeps_all_plain(verdicts, queue[..at]) {
        queue[at].is_kept(verdicts)
          or encode_within(kept_among(verdicts, queue[..at]) + [queue[at].rule], budget) is none
      } else {
        not queue[at].is_kept(verdicts)
      }
    }

    if count < fitting {
      count += 1
      continue
    }

    spec before = verdicts
    replaced = replace(edit verdicts[next.index], :dropped(:no_room))
    proof earlier_are_unchanged(before, verdicts, queue, place)
    if next.rule.star is none { is_full = true }
    if not is_full {
      skipped.push(replaced)
      _ = rules.remove(count)
      fitting = most_that_fit(rules, count, budget)
    }
  }

  table = encode_within(rules[..count], budget) else panic("those rules were found to fit")
  proof table_holds_kept_rules(table, old verdicts, verdicts, queue)
  table
}

// Returns how many of the first rules fit, given that `known` of them do. Each rule makes the image
// larger, so a search finds the same count as adding one at a time would. Its steps start small and
// double, since after a skipped rule there's seldom room for many more.
fn most_that_fit(rules: [Rule], known: Int, budget: Budget) -> Int {
  require 0 <= known <= rules.size
  claim known <= result <= rules.size
  claim result == rules.size or encode_within(rules[..result + 1], budget) is none

  var fitting = known, too_many = rules.size + 1
  while too_many - fitting > 1 {
    // The search narrows the gap between a count that fits and one that doesn't.
    invariant too_many == rules.size + 1 or encode_within(rules[..too_many], budget) is none

    count = min(fitting + (fitting - known) + 1, (fitting + too_many) / 2)
    if encode_within(rules[..count], budget) is none { too_many = count } else { fitting = count }
  }

  fitting
}

fn encode_within(rules: [Rule], budget: Budget) -> Image? {
  claim if encoder.encode(rules) returns table { (result is none) == (table.bytes.size > budget) }
  claim if rules.all(rule => rule.star is none)
      and 4
          + rules.sum(rule => 7 + rule.pattern.size + rule.fix.letters.size)
          + exceptions.needed_by(rules).sum(each => 3 + each.pattern.size)
        <= budget {
    result is not none
  }

  table = encoder.encode(rules) catch encoder.TooLarge(_) { return none }
  if table.bytes.size <= budget { table } else { none }
}
