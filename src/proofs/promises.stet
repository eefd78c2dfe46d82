// The steps from an image that holds just the safe rules to what a typist sees. This has those for
// plain typos, and the general lemmas that the proofs about stars and quotes use too.
part of promises

// Whether the history has these keys since the start of a word, as far back as it goes.
spec fn has_typed(history: [u8], pressed: [u8]) -> Bool {
  min(pressed.size + 1, history_size) <= history.size <= history_size
    and every age in 0..min(pressed.size, history_size) {
      history[age] == pressed[pressed.size - 1 - age]
    }
    and (pressed.size >= history_size or ends_word(history[pressed.size]))
}

spec fn spells_pattern(pressed: [u8], rule: Rule) -> Bool {
  pressed.size == rule.pattern.size
    and every at in 0..pressed.size { keys.code(pressed[at]) == keys.code(rule.pattern[at]) }
}

// A rule is set off by the whole of the word so far, and never by a part.
proof fn whole_word_matches(rule: Rule, latest: [u8], pressed: [u8]) {
  require pressed.size > 0 and has_typed(latest, pressed) and rule.star is none
  require every at in 0..pressed.size - 1 { not ends_word(pressed[at]) }
  claim rule.is_set_off_by(latest) == spells_pattern(pressed, rule)
}

// Whether the rule's pattern is a typo in small letters, with or without a space after it.
spec fn is_in_small_letters(rule: Rule) -> Bool {
  every key in rule.pattern { key is 'a'..='z' | '\'' | ' ' }
}

proof fn safe_rule_has_typo(entries: [Entry], good: WordList, at: Int, kept: Rule) {
  require screening.is_safe_as_typed(entries, good, at, kept)
  claim 0 <= at < entries.size and entries[at].is_starred == (kept.star is not none)
  claim kept.star is not none or is_in_small_letters(kept)
  claim is_spelled(entries[at].typo.bytes)
  claim kept.pattern == entries[at].typo.bytes
    or (kept.star is none and kept.pattern == entries[at].typo.bytes + [' '] and kept.tail >= 1)
}

spec fn holds_rules(table: Image, rules: [Rule]) -> Bool {
  encoder.holds_just(table, rules)
    and encoder.holds_exceptions(table, rules)
    and every rule in rules { rule.star is not none or is_in_small_letters(rule) }
}

proof fn sound_table_holds_rules(compilation: Compilation, entries: [Entry], good: WordList) {
  require compilation.is_sound(entries, good)
  claim holds_rules(compilation.table, kept_rules(compilation.verdicts))

  prove every at, verdict in compilation.verdicts {
    if verdict is :kept(rule, _) { rule.star is not none or is_in_small_letters(rule) }
  } by {
    if verdict is :kept(kept, _) { safe_rule_has_typo(entries, good, at, kept) }
  }
}

// The keys as a pattern has them.
spec fn as_pattern(pressed: [u8]) -> [u8] {
  pressed.map(key => if ends_word(key) { u8(' ') } else { key.lower_ascii() })
}

proof fn firing_rule_applies(rule: Rule, rules: [Rule], latest: [u8], pressed: [u8]) {
  require pressed.size > 0 and has_typed(latest, pressed)
  require every at in 0..pressed.size - 1 { not ends_word(pressed[at]) }
  require rules.has(rule)
    and rule.fires(rules, latest)
    and (rule.star is not none or is_in_small_letters(rule))
  claim every key in pressed { keys.code(key) is not none }
  claim if rule.star is none {
    rule.pattern == as_pattern(pressed)
  } else {
    fires_at(as_pattern(pressed), rule.pattern)
      and not rule.spares(as_pattern(pressed))
      and not ends_word(pressed[pressed.size - 1])
  }
}

spec fn protects(compilation: Compilation, word: [u8]) -> Bool {
  rules = kept_rules(compilation.verdicts)
  holds_rules(compilation.table, rules)
    and every rule in rules { leaves_alone(rule, word) and stays_out_of(rule, word) }
}

spec fn leaves_alone(rule: Rule, word: [u8]) -> Bool {
  if rule.star is none {
    is_in_small_letters(rule) and not sets_off(word, rule)
  } else {
    spares_all_of(rule, word)
  }
}

proof fn good_word_is_safe(compilation: Compilation, entries: [Entry], good: WordList, word: Str) {
  require compilation.is_sound(entries, good)
  require good.protects(word.bytes)
    or any entry in entries { intends(entry, word.bytes) }
    or is_intended_in_quotes(entries, word.bytes)
  require not word.has(' ')
  claim protects(compilation, word.bytes)

  prove every at, verdict in compilation.verdicts {
    if verdict is :kept(rule, _) { stays_out_of(rule, word.bytes) }
  } by {
    if verdict is :kept(kept, _) { rule_stays_out(entries, good, at, kept, word) }
  }

  prove every at, verdict in compilation.verdicts {
    if verdict is :kept(rule, _) { leaves_alone(rule, word.bytes) }
  } by {
    if verdict is :kept(kept, _) and kept.star is not none {
      listed_word_is_spared(entries, good, at, kept, word)
    }
  }
}

proof fn typed_word_has_no_space(typed: [Char]) {
  require typed.all(is_word_char)
  decreases typed.size
  claim not spelling(typed).has(' ')

  if typed.size > 0 { typed_word_has_no_space(typed[..typed.size - 1]) }
}

proof fn nothing_is_found(
  compilation: Compilation,
  word: [u8],
  typed: [Char],
  count: Int,
  latest: [u8],
) {
  require protects(compilation, word) and is_way_to_type(typed, word)
  require 1 <= count <= typed.size and has_typed(latest, typed.map(key_byte)[..count])
  claim compilation.table.full_lookup(latest) is :nothing

  pressed = typed.map(key_byte)[..count]

  rules = kept_rules(compilation.verdicts)
  prove every rule in rules { not rule.fires(rules, latest) } by {
    if rule.star is none {
      if spells_pattern(pressed, rule) { typing_sets_off(rule, word, typed) }
      whole_word_matches(rule, latest, pressed)
    } else if rule.fires(rules, latest) {
      typing_begins_word(rule, word, typed, count, latest)
    }
  }

  typing_is_on_way(word, typed, count)
  exceptions_are_enough(compilation.table, rules, latest, pressed, word)
}

proof fn typing_sets_off(rule: Rule, word: [u8], typed: [Char]) {
  require is_in_small_letters(rule)
    and is_way_to_type(typed, word)
    and rule.pattern.size <= typed.size
  require spells_pattern(typed.map(key_byte)[..rule.pattern.size], rule)
  claim sets_off(word, rule)

  letters = typed[..typed.size - 1]
  count = min(rule.pattern.size, letters.size)

  word_list.ascii_spelling(letters[..count], rule.pattern[..count])
}

// What the keyboard makes of the keys that set off a rule.
spec fn edited(rule: Rule, pressed: [u8]) -> [u8] {
  replaced = rule.tail + rule.fix.cut
  if pressed.size < replaced { return pressed }
  letters = rule.fix.letters + pressed[pressed.size - rule.tail..].lower_ascii()
  pressed[..pressed.size - replaced] + in_case_of(pressed, replaced, letters)
}

proof fn sent_is_edit(rule: Rule, earlier: [u8], pressed: [u8], latest: [u8]) {
  require rule.pattern.size <= pressed.size < history_size
    and has_typed(latest, pressed)
    and pressed.all(key => key < 0x80)

  spec replaced = rule.tail + rule.fix.cut
  spec screen = earlier + pressed[..pressed.size - 1]
  claim replay.ends_in_ascii(screen, replaced - 1)
  claim screen[..screen.size - (replaced - 1)] + in_case_of(
    latest[..pressed.size].reversed(),
    replaced,
    rule.fix.letters + latest[..rule.tail].reversed().lower_ascii(),
  ) == earlier + edited(rule, pressed)
}

// No rule fires before the typo's own, and none in its place.
proof fn own_rule_is_found(
  compilation: Compilation,
  entries: [Entry],
  good: WordList,
  index: Int,
  kept: Rule,
  typed: [u8],
  ending: u8,
  count: Int,
  latest: [u8],
) {
  require compilation.is_sound(entries, good) and compilation.verdicts.size == entries.size
  require 0 <= index < entries.size and compilation.verdicts[index] is :kept(own, _) and own == kept
  require typed.lower_ascii() == entries[index].typo.bytes and ends_word(ending)
  require not entries[index].is_starred
  require 1 <= count <= kept.pattern.size
    and count <= typed.size + 1
    and has_typed(latest, (typed + [ending])[..count])
  claim compilation.table.lookup(latest)
    == if count < kept.pattern.size {
      :nothing
    } else {
      :typo(count, kept.tail, kept.fix.cut, kept.fix.letters)
    }

  claim compilation.table.full_lookup(latest) == compilation.table.lookup(latest)

  pressed = (typed + [ending])[..count]
  prove every at, verdict in compilation.verdicts {
    if verdict is :kept(rule, _) and rule.is_set_off_by(latest) {
      at == index and count == kept.pattern.size
    }
  } by {
    if verdict is :kept(other, _) and other.is_set_off_by(latest) {
      only_own_rule_matches(entries, good, index, kept, at, other, count)
    }
  }

  whole_word_matches(kept, latest, pressed)
  rules = kept_rules(compilation.verdicts)
  plain_typo_is_spared(kept, rules, typed, ending, count, latest)
  prove encoder.is_right(compilation.table.lookup(latest), rules, latest)
  if count < kept.pattern.size {
    sound_table_holds_rules(compilation, entries, good)
    safe_rule_has_typo(entries, good, index, kept)
    typo_is_not_cut_short(compilation.table, rules, kept, latest, pressed)
  }
}

proof fn only_own_rule_matches(
  entries: [Entry],
  good: WordList,
  index: Int,
  kept: Rule,
  at: Int,
  other: Rule,
  count: Int,
) {
  require 0 <= index < entries.size
    and is_safe(entries, good, index, kept)
    and is_safe(entries, good, at, other)
  require kept.star is none and other.star is none
  require 1 <= count <= entries[index].typo.size + 1
  require spells_pattern((entries[index].typo.bytes + [' '])[..count], other)
  claim at == index

  // Another entry's rule would then need the same typo, and each entry would outrank the other.
  prove sets_off(entries[index].typo.bytes, other)
}

proof fn edit_is_right(rule: Rule, typed: [u8], ending: u8, intended: [u8]) {
  require rule.corrects(typed.lower_ascii(), intended)
    and is_spelled(typed.lower_ascii())
    and ends_word(ending)

  spec pressed = typed + [ending]
  spec shown = edited(rule, pressed[..rule.pattern.size]) + pressed[rule.pattern.size..]
  claim shown.size > 0 and shown[shown.size - 1] == ending
  claim is_corrected(shown[..shown.size - 1], typed, intended)

  head = rule.pattern.size - rule.tail - rule.fix.cut
  tail_start = rule.pattern.size - rule.tail
  letters = rule.fix.letters + typed[tail_start..].lower_ascii()
  replaced = typed.size - head
  prove typed[..head].lower_ascii() == typed.lower_ascii()[..head]
  if rule.pattern.size == typed.size {
    prove pressed[..rule.pattern.size] == typed
  } else {
    prove pressed[..rule.pattern.size] == pressed
    prove rule.fix.letters + pressed[tail_start..].lower_ascii() == letters + [ending]
    ending_has_no_case(typed, replaced, letters, ending)
  }

  case_is_kept(typed, head, letters)
}

proof fn ending_has_no_case(typed: [u8], replaced: Int, letters: [u8], ending: u8) {
  require ends_word(ending)
  claim in_case_of(typed + [ending], replaced + 1, letters + [ending])
    == in_case_of(typed, replaced, letters) + [ending]
}

proof fn case_is_kept(typed: [u8], head: Int, letters: [u8]) {
  require 0 <= head <= typed.size

  spec shown = typed[..head] + in_case_of(typed, typed.size - head, letters)
  spec intended = typed[..head].lower_ascii() + letters
  claim is_corrected(shown, typed, intended)
}

proof fn one_key_is_no_typo(compilation: Compilation, latest: [u8]) {
  require encoder.holds_just(compilation.table, kept_rules(compilation.verdicts))
    and latest.size == 1
  claim compilation.table.full_lookup(latest) is :nothing
}

// Joins the claims of the keyboard and of the desk, for a key in ASCII.
fn press_ascii(edit desk: Desk, table: Image, key: u8) {
  require key < 0x80
  spec latest = (old desk).board.history_with(key)
  spec shown = (old desk).screen.bytes
  claim if table.full_lookup(latest) is :nothing {
    succeeds and desk.board.history() == latest and desk.screen.bytes == shown + [key]
  }

  claim if table.full_lookup(latest) is :typo(size, tail, cut, fix) {
    letters = fix + latest[..tail].reversed().lower_ascii()
    succeeds
      and (ends_word(key) or desk.board.history().is_empty())
      and (not replay.ends_in_ascii(shown, tail + cut - 1)
        or desk.screen.bytes
          == shown[..shown.size - (tail + cut - 1)]
            + in_case_of(latest[..size].reversed(), tail + cut, letters))
  }

  _ = desk.press(table, Char(key))
}
