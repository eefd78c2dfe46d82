// The steps from a typo that's found inside quotes to what the screen shows.
part of promises

// What the word between the quotes becomes.
spec fn shown_inside(found: image.Lookup, typed: [u8], after: [u8]) -> [u8] {
  :typo(_, whole_tail, cut, fix) = found else return typed
  tail = whole_tail - after.size
  if not (0 <= tail and 0 <= cut and tail + cut <= typed.size) { return typed }
  letters = fix + typed[typed.size - tail..].lower_ascii()
  typed[..typed.size - tail - cut] + in_case_of(typed, tail + cut, letters)
}

// Whether a correction stays between the opening quotes and the tail, which has all of `after`.
spec fn is_inside(found: image.Lookup, before: [u8], typed: [u8], after: [u8]) -> Bool {
  match found {
    :nothing => true
    :damaged => false
    :typo(size, tail, cut, _) => size == before.size + typed.size + after.size
      and size < history_size
      and after.size <= tail
      and 0 <= cut
      and 1 <= tail + cut <= typed.size + after.size
  }
}

spec fn without_ending(before: [u8], typed: [u8], after: [u8]) -> [u8] {
  pressed = before + typed + after
  pressed[..pressed.size - min(after.size, 1)].lower_ascii()
}

proof fn quoted_word_is_no_typo(
  entries: [Entry],
  verdicts: [Verdict],
  before: [u8],
  typed: [u8],
  after: [u8],
) {
  require is_in_quotes(before, typed, after) and has_no_quotes(entries)
  claim not is_kept_typo(entries, verdicts, without_ending(before, typed, after))
}

proof fn keys_are_in_word(before: [u8], typed: [u8], after: [u8]) {
  require is_in_quotes(before, typed, after)

  spec pressed = before + typed + after
  claim every at in 0..pressed.size - 1 { not ends_word(pressed[at]) }
  claim ends_word(pressed[pressed.size - 1]) == (after.size > 0)
  claim every key in pressed { key < 0x80 }
}

// A rule that fires at the word as it's typed has all of it, quotes and all, as its typo.
proof fn firing_rule_has_quotes(
  rule: Rule,
  rules: [Rule],
  before: [u8],
  typed: [u8],
  after: [u8],
  latest: [u8],
) {
  require is_in_quotes(before, typed, after) and has_typed(latest, before + typed + after)
  require rules.has(rule) and rule.fires(rules, latest)
  require rule.star is not none or is_in_small_letters(rule)
  claim rule.pattern
    == without_ending(before, typed, after) + if after.is_empty() { [] } else { [' '] }

  keys_are_in_word(before, typed, after)
}

proof fn nothing_is_found_as_typed(
  compilation: Compilation,
  entries: [Entry],
  good: WordList,
  before: [u8],
  typed: [u8],
  after: [u8],
  latest: [u8],
) {
  require compilation.is_sound(entries, good)
  require is_in_quotes(before, typed, after) and has_typed(latest, before + typed + after)
  require not is_kept_typo(entries, compilation.verdicts, without_ending(before, typed, after))
  claim compilation.table.lookup(latest) is :nothing

  rules = kept_rules(compilation.verdicts)
  prove every at, verdict in compilation.verdicts {
    if verdict is :kept(rule, _) { not rule.fires(rules, latest) }
  } by {
    if verdict is :kept(kept, _) and kept.fires(rules, latest) {
      safe_rule_has_typo(entries, good, at, kept)
      firing_rule_has_quotes(kept, rules, before, typed, after, latest)
    }
  }
}

// The lookup leaves out just `before`, and the quotes in `after`.
proof fn quotes_are_found(before: [u8], typed: [u8], after: [u8], latest: [u8]) {
  require is_in_quotes(before, typed, after) and has_typed(latest, before + typed + after)
  claim (image.quotes_of(latest) is none) == (without_ending(before, typed, after).size > 30)
  claim if image.quotes_of(latest) is some(around) {
    around.size == before.size + typed.size + after.size
      and around.closing == max(after.size - 1, 0)
      and has_typed(around.inside(latest), typed + after[around.closing..])
      and around.inside(latest).size == typed.size + min(after.size, 1) + 1
  }

  pressed = before + typed + after
  if without_ending(before, typed, after).size <= 30 {
    own = Quotes { opening: before.size, closing: max(after.size - 1, 0), size: pressed.size }
    quotes_were_pressed(latest, pressed, own)
  }
}

proof fn only_inside_is_found(
  compilation: Compilation,
  entries: [Entry],
  good: WordList,
  before: [u8],
  typed: [u8],
  after: [u8],
  latest: [u8],
) {
  require compilation.is_sound(entries, good)
  require is_in_quotes(before, typed, after) and has_typed(latest, before + typed + after)
  claim compilation.table.full_lookup(latest) is not :damaged
  claim is_kept_typo(entries, compilation.verdicts, without_ending(before, typed, after))
    or is_inside(compilation.table.full_lookup(latest), before, typed, after)

  (table, rules) = (compilation.table, kept_rules(compilation.verdicts))
  quotes_are_found(before, typed, after, latest)
  prove encoder.is_right(table.lookup(latest), rules, latest)
  if image.quotes_of(latest) is some(around) {
    inside = around.inside(latest)
    prove encoder.is_right(table.lookup(inside), rules, inside)
    prove every at, verdict in compilation.verdicts {
      if verdict is :kept(rule, _) and rule.fires(rules, inside) {
        min(after.size, 1) <= rule.tail and rule.pattern.size <= typed.size + min(after.size, 1)
      }
    } by {
      if verdict is :kept(kept, _) {
        safe_rule_has_typo(entries, good, at, kept)
        firing_rule_applies(kept, rules, inside, typed + after[around.closing..])
      }
    }
  }

  prove is_inside(table.quoted_lookup(latest), before, typed, after)
  if not is_kept_typo(entries, compilation.verdicts, without_ending(before, typed, after)) {
    nothing_is_found_as_typed(compilation, entries, good, before, typed, after, latest)
  }
}

proof fn inside_is_sent(
  found: image.Lookup,
  earlier: [u8],
  before: [u8],
  typed: [u8],
  after: [u8],
  latest: [u8],
) {
  spec pressed = before + typed + after

  require is_in_quotes(before, typed, after) and has_typed(latest, pressed)
  require is_inside(found, before, typed, after)

  spec screen = earlier + pressed[..pressed.size - 1]
  claim if found is :typo(size, tail, cut, fix) {
    replay.ends_in_ascii(screen, tail + cut - 1)
      and screen[..screen.size - (tail + cut - 1)] + in_case_of(
        latest[..size].reversed(),
        tail + cut,
        fix + latest[..tail].reversed().lower_ascii(),
      ) == earlier + before + shown_inside(found, typed, after) + after
  }

  if found is :typo(size, tail, cut, fix) {
    kept = typed[typed.size - (tail - after.size)..]
    letters = fix + kept.lower_ascii()
    prove latest[..size].reversed() == pressed
    prove fix + latest[..tail].reversed().lower_ascii() == letters + after
    quotes_have_no_case(before, typed, after, tail + cut - after.size, letters)
  }
}

proof fn quotes_have_no_case(before: [u8], typed: [u8], after: [u8], replaced: Int, letters: [u8]) {
  require is_in_quotes(before, typed, after)
  claim in_case_of(before + typed + after, replaced + after.size, letters + after)
    == in_case_of(typed, replaced, letters) + after

  prove every key in before { not key.is_letter() }
  prove every key in after { not key.is_letter() }
  prove is_in_capitals(before + typed + after) == is_in_capitals(typed)
}

proof fn no_exception_is_needed(compilation: Compilation, entries: [Entry], good: WordList) {
  require compilation.is_sound(entries, good) and has_no_quotes(entries)
  claim every each: Exception {
    not exceptions.is_needed(each, kept_rules(compilation.verdicts))
  }

  prove every at, verdict in compilation.verdicts {
    if verdict is :kept(rule, _) { needs_no_exception(rule) }
  } by {
    if verdict is :kept(kept, _) { rule_needs_no_exception(entries, good, at, kept) }
  }
}

spec fn needs_no_exception(rule: Rule) -> Bool {
  every each: Exception {
    not rule.exceptions.has(each) and not exceptions.is_for_typo(each, rule)
  }
}

proof fn rule_needs_no_exception(entries: [Entry], good: WordList, at: Int, kept: Rule) {
  require is_safe(entries, good, at, kept) and has_no_quotes(entries)
  claim needs_no_exception(kept)

  prove every word: Text {
    every each: Exception {
      if bare(word.bytes) == word.bytes { not exceptions.is_for_intended(each, word.bytes) }
    }
  }
}

// With no exceptions, the lookup inside the quotes decides.
proof fn inside_decides(
  compilation: Compilation,
  entries: [Entry],
  good: WordList,
  around: Quotes,
  latest: [u8],
) {
  require compilation.is_sound(entries, good) and has_no_quotes(entries)
  require image.quotes_of(latest) == around
  claim if compilation.table.lookup(around.inside(latest)) is :typo(_, tail, cut, letters) {
    compilation.table.quoted_lookup(latest)
      == :typo(around.size, tail + around.closing, cut, letters)
  }

  no_exception_is_needed(compilation, entries, good)
  rules = kept_rules(compilation.verdicts)
  encoder.exceptions_are_read(compilation.table, rules, around, around.inside(latest))
}

proof fn inside_is_corrected(
  compilation: Compilation,
  entries: [Entry],
  good: WordList,
  index: Int,
  before: [u8],
  typed: [u8],
  after: [u8],
  latest: [u8],
) {
  require compilation.is_sound(entries, good) and compilation.verdicts.size == entries.size
  require is_in_quotes(before, typed, after) and has_typed(latest, before + typed + after)
  require has_no_quotes(entries) and without_ending(before, typed, after).size <= 30
  claim if meant(entries, good, compilation.verdicts, index, typed, after) is some(intended) {
    is_corrected(shown_inside(compilation.table.full_lookup(latest), typed, after), typed, intended)
  }

  quoted_word_is_no_typo(entries, compilation.verdicts, before, typed, after)
  nothing_is_found_as_typed(compilation, entries, good, before, typed, after, latest)
  quotes_are_found(before, typed, after, latest)
  if meant(entries, good, compilation.verdicts, index, typed, after) is some(intended)
      and compilation.verdicts[index] is :kept(kept, _)
      and image.quotes_of(latest) is some(around) {
    inside = around.inside(latest)
    inside_decides(compilation, entries, good, around, latest)
    safe_rule_has_typo(entries, good, index, kept)
    found: image.Lookup =
      :typo(around.size, kept.tail + around.closing, kept.fix.cut, kept.fix.letters)
    if entries[index].is_starred {
      prove typed + after[around.closing..] == typed
      starred_rule_is_found(compilation, entries, good, index, kept, typed, inside)
      starred_edit_is_right(kept, typed)
      prove shown_inside(found, typed, after) == edited(kept, typed)
    } else {
      ending = after.last() else ' '
      prove (typed + [ending])[..kept.pattern.size] == typed + after[around.closing..]
      own_rule_is_found(
        compilation, entries, good, index, kept, typed, ending, kept.pattern.size, inside,
      )
      plain_edit_is_right(kept, around, typed, after, intended)
    }

    prove compilation.table.full_lookup(latest) == found
  }
}

proof fn plain_edit_is_right(rule: Rule, around: Quotes, typed: [u8], after: [u8], intended: [u8]) {
  require rule.corrects(typed.lower_ascii(), intended)
  require rule.pattern.size == typed.size + min(after.size, 1)
  require around.closing == max(after.size - 1, 0)
  claim is_corrected(
    shown_inside(
      :typo(around.size, rule.tail + around.closing, rule.fix.cut, rule.fix.letters),
      typed,
      after,
    ),
    typed,
    intended,
  )

  head = rule.pattern.size - rule.tail - rule.fix.cut
  letters = rule.fix.letters + typed[rule.pattern.size - rule.tail..].lower_ascii()
  prove typed[..head].lower_ascii() + letters == intended
  case_is_kept(typed, head, letters)
}
