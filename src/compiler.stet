// Builds the image from the most frequent of the safe typos that fit in the budget.

import ./audit
import ./encoder
import ./image { Image }
import ./rule { Rule }
import ./screening { Verdict, has_fault, is_safe, outranks }
import ./typo_list { Entry }
import ./word_list { WordList }

part proofs/compiler

pub type Budget = Int where image.header_size <= it <= image.max_size

// There's a verdict for each entry, in the same order.
pub data Compilation { table: Image, verdicts: List<Verdict> }

// Whether the image finds just the rules that are kept, and each of those is safe.
pub spec fn Compilation.is_sound(self, entries: [Entry], good: WordList) -> Bool {
  encoder.holds_just(@table, kept_rules(@verdicts))
    and encoder.holds_exceptions(@table, kept_rules(@verdicts))
    and every index, verdict in @verdicts {
      if verdict is :kept(kept, _) { is_safe(entries, good, index, kept) }
    }
}

pub spec fn kept_rules(verdicts: [Verdict]) -> [Rule] {
  verdicts.filter_map(verdict => if verdict is :kept(kept, _) { kept } else { none })
}

pub fn compile(entries: [Entry], good: WordList, budget: Budget) -> Compilation {
  claim result.table.bytes.size <= budget
  claim result.verdicts.size == entries.size
  claim audit.passes(result.table, good.words, entries, result.verdicts)
  claim result.is_sound(entries, good)

  // A typo that passes the screening is only dropped for room.
  spec screened = screen_for_budget(entries, good, budget)
  claim every index, verdict in result.verdicts {
    verdict == screened[index] or (screened[index] is :kept(_, _) and verdict is :dropped(:no_room))
  }

  // Until a plain typo is dropped, each is only dropped if it doesn't fit along with the more
  // frequent ones that are kept. So a starred typo that's dropped costs no other its room.
  spec queue = rank(entries, screened)
  claim every place, next in queue {
    if result.verdicts[next.index] is :dropped(_)
        and keeps_all_plain(result.verdicts, queue[..place]) {
      encode_within(kept_among(result.verdicts, queue[..place]) + [next.rule], budget) is none
    }
  }

  // No plain typo is dropped for room while a rarer typo of either kind is kept.
  claim every kept, verdict in result.verdicts {
    every dropped, other in result.verdicts {
      if verdict is :kept(_, _)
          and other is :dropped(:no_room)
          and not entries[dropped].is_starred() {
        outranks(entries, kept, dropped)
      }
    }
  }

  var verdicts = screen_for_budget(entries, good, budget)
  ranked = rank(entries, verdicts)
  (is_kept, table) = fill(rules_of(ranked), budget)
  for place, next in ranked {
    invariant every index, verdict in verdicts {
      verdict == screened[index]
        or (screened[index] is :kept(_, _) and verdict is :dropped(:no_room))
    }

    invariant every at, each in ranked { each.is_kept(verdicts) == (is_kept[at] or place <= at) }

    if not is_kept[place] { verdicts[next.index] = :dropped(:no_room) }
  }

  // What `fill` says of the rules is so of the verdicts.
  prove identical(queue, ranked)
  prove every place in 0..=ranked.size {
    identical(kept_among(verdicts, ranked[..place]), chosen(rules_of(ranked), is_kept[..place]))
      and keeps_all_plain(verdicts, ranked[..place])
        == has_all_plain(rules_of(ranked), is_kept[..place])
  } by {
    chosen_are_kept(verdicts, ranked, rules_of(ranked), is_kept, place)
  }

  prove every place, next in ranked {
    if not is_kept[place] and keeps_all_plain(verdicts, ranked[..place]) {
      encode_within(kept_among(verdicts, ranked[..place]) + [next.rule], budget) is none
    }
  }

  // Nothing is kept after a plain line that was dropped.
  prove every next in ranked {
    entries[next.index].is_starred() == (next.rule.star is not none)
  } by {
    safe_rule_has_star(entries, good, next.index, next.rule)
  }

  prove every later in 0..ranked.size {
    every earlier in 0..later {
      if is_kept[later] and ranked[earlier].rule.star is none { is_kept[earlier] }
    }
  }

  proof encoder.order_is_ignored(table, kept_among(verdicts, ranked), kept_rules(verdicts))
  if not audit.passes(table, good.words, entries, verdicts) {
    panic("the image corrects a good word, or doesn't correct a kept typo")
  }

  Compilation { table, verdicts }
}

// Also drops each typo that can never fit, which would otherwise push out all that are rarer.
fn screen_for_budget(entries: [Entry], good: WordList, budget: Budget) -> List<Verdict> {
  claim result.size == entries.size
  claim every index, verdict in result {
    match verdict {
      :kept(kept, _) =>
        is_safe(entries, good, index, kept) and encode_within([kept], budget) is not none
      :dropped(:too_large) => screening.screen(entries, good)[index] is :kept(safe, _)
        and encode_within([safe], budget) is none
      :dropped(reason) => has_fault(entries, good, index, reason)
    }
  }

  var verdicts = screening.screen(entries, good)
  for edit verdict in verdicts {
    if verdict is :kept(safe, _) and encode_within([safe], budget) is none {
      verdict = :dropped(:too_large)
    }
  }

  verdicts
}

// A typo that's kept if there's room. `index` is its entry's.
type Candidate { index: Size, rule: Rule }

spec fn Candidate.is_kept(self, verdicts: [Verdict]) -> Bool {
  verdicts.get(@index) is some(:kept(_, _))
}

spec fn kept_among(verdicts: [Verdict], ranked: [Candidate]) -> [Rule] {
  ranked.filter(each => each.is_kept(verdicts)).map(each => each.rule)
}

spec fn keeps_all_plain(verdicts: [Verdict], ranked: [Candidate]) -> Bool {
  every each in ranked { each.rule.star is not none or each.is_kept(verdicts) }
}

// Returns the typos that have passed the screening, with the most frequent first.
fn rank(entries: [Entry], verdicts: [Verdict]) -> List<Candidate> {
  require entries.size == verdicts.size
  claim every each in result {
    verdicts.get(each.index) is some(:kept(safe, _)) and safe == each.rule
  }

  claim every index, verdict in verdicts {
    verdict is :dropped(_) or any each in result { each.index == index }
  }

  claim every later in 0..result.size {
    every earlier in 0..later {
      outranks(entries, result[earlier].index, result[later].index)
    }
  }

  var ranked = List<Candidate>()
  for index, verdict in verdicts {
    invariant every each in ranked { each.index < index }
    invariant every later in 0..ranked.size {
      every earlier in 0..later { ranked[earlier].index < ranked[later].index }
    }

    if verdict is :kept(safe, _) { ranked.push(Candidate { index, rule: safe }) }
  }

  // The sort is stable, so the earlier line wins a tie.
  ranked.sort_by_int(each => -entries[each.index].frequency)
  ranked
}

fn rules_of(ranked: [Candidate]) -> List<Rule> { ranked.map(each => each.rule) }

// Takes the rules in order, skips each starred one that doesn't fit, and stops at the first plain
// one that doesn't. Returns whether each rule is kept, and the image.
fn fill(take rules: List<Rule>, budget: Budget) -> (List<Bool>, Image) {
  spec all = old rules
  claim result.0.size == all.size and result.1.bytes.size <= budget
  claim encoder.holds_just(result.1, chosen(all, result.0))
  claim encoder.holds_exceptions(result.1, chosen(all, result.0))
  claim every place in 0..all.size {
    if has_all_plain(all, result.0[..place]) {
      result.0[place]
        or encode_within(chosen(all, result.0[..place]) + [all[place]], budget) is none
    } else {
      not result.0[place]
    }
  }

  // A rule that's skipped is removed, so that the first `count` are those kept so far.
  total = rules.size
  var is_kept = List<Bool>(), count = 0, fitting = most_that_fit(rules, 0, budget)
  while count < rules.size {
    invariant is_kept.size <= total and has_all_plain(all, is_kept)
    invariant count == chosen(all, is_kept).size and count <= fitting <= rules.size
    invariant identical(rules[..], chosen(all, is_kept) + all[is_kept.size..])
    invariant fitting == rules.size or encode_within(rules[..fitting + 1], budget) is none
    invariant every place, flag in is_kept {
      flag or encode_within(chosen(all, is_kept[..place]) + [all[place]], budget) is none
    }

    if count < fitting {
      is_kept.push(true)
      count += 1
    } else if rules[count].star is none {
      break
    } else {
      is_kept.push(false)
      _ = rules.remove(count)
      fitting = most_that_fit(rules, count, budget)
    }
  }

  spec tried = is_kept.size
  is_kept.grow_to(total, false)
  proof rest_is_not_chosen(all, is_kept, tried)
  (is_kept, encode_within(rules[..count], budget) else panic("those rules were found to fit"))
}

// Returns how many of the first rules fit, given that `known` of them do. Each rule makes the image
// larger, so a search finds the same count as adding one at a time would. Its steps start small and
// double, since after a skipped rule there's seldom room for many more.
fn most_that_fit(rules: [Rule], known: Int, budget: Budget) -> Int {
  require 0 <= known <= rules.size
  claim known <= result <= rules.size
  claim result == rules.size or encode_within(rules[..result + 1], budget) is none

  var fitting = known, too_many = rules.size + 1
  while too_many - fitting > 1 {
    invariant too_many == rules.size + 1 or encode_within(rules[..too_many], budget) is none

    count = min(fitting + (fitting - known) + 1, (fitting + too_many) / 2)
    if encode_within(rules[..count], budget) is none { too_many = count } else { fitting = count }
  }

  fitting
}

fn encode_within(rules: [Rule], budget: Budget) -> Image? {
  claim if encoder.encode(rules) returns table { (result is none) == (table.bytes.size > budget) }
  claim if rules.all(rule => rule.star is none)
      and 4
          + rules.sum(rule => 7 + rule.pattern.size + rule.fix.letters.size)
          + encoder.exceptions_of(rules).sum(each => 3 + each.pattern.size)
        <= budget {
    result is not none
  }

  table = encoder.encode(rules) catch encoder.TooLarge(_) { return none }
  if table.bytes.size <= budget { table } else { none }
}
