// The steps from an image that holds just the safe rules to what a starred one does.
part of promises

proof fn word_is_pressed(latest: [u8], pressed: [u8]) {
  require pressed.size > 0 and has_typed(latest, pressed)
  require every at in 0..pressed.size - 1 { not ends_word(pressed[at]) }
  claim if ends_word(pressed[pressed.size - 1]) {
    image.word_size(latest) == 0
  } else if pressed.size < history_size {
    image.word_size(latest) == pressed.size and word_so_far(latest) == pressed.lower_ascii()
  } else {
    image.word_size(latest) == latest.size
  }
}

proof fn capitals_are_pressed(latest: [u8], pressed: [u8]) {
  require has_typed(latest, pressed) and pressed.size < history_size
  claim image.has_mixed_capitals(latest, pressed.size) == is_mixed(pressed)
}

// Whether the starred rule spares each beginning of the word at which it could fire.
spec fn spares_all_of(rule: Rule, word: [u8]) -> Bool {
  every count in 0..=word.size {
    if fires_at(word[..count], rule.pattern) { rule.spares(word[..count]) }
  }
}

proof fn listed_word_is_spared(entries: [Entry], good: WordList, at: Int, kept: Rule, word: Str) {
  require screening.is_safe_starred(entries, good, at, kept)
  require good.protects(word.bytes)
    or any entry in entries { intends(entry, word.bytes) }
    or is_intended_in_quotes(entries, word.bytes)
  claim spares_all_of(kept, word.bytes)

  prove is_quoted_at(word.bytes, word.bytes, 0)
  prove is_quoted_at(word.bytes, bare(word.bytes), opening(word.bytes))

  prove every listed: Text {
    every count in 0..=word.size {
      if is_quoting(word.bytes, listed.bytes) {
        begins_in_quotes(listed.bytes, word.bytes[..count])
      }
    }
  }
}

proof fn typing_begins_word(rule: Rule, word: [u8], typed: [Char], count: Int, latest: [u8]) {
  require rule.star is not none and is_way_to_type(typed, word)
  require 1 <= count <= typed.size and has_typed(latest, typed.map(key_byte)[..count])
  require image.word_size(latest) < latest.size and fires_at(word_so_far(latest), rule.pattern)
  claim count <= word.size and word_so_far(latest) == word[..count]

  pressed = typed.map(key_byte)[..count]
  start = pressed.lower_ascii()
  word_list.ascii_spelling(typed[..count], start)
}

// A plain rule spares its beginnings, and then comes first.
proof fn plain_typo_is_spared(
  kept: Rule,
  rules: [Rule],
  typed: [u8],
  ending: u8,
  count: Int,
  latest: [u8],
) {
  require kept.star is none and rules.has(kept) and is_spelled(typed.lower_ascii())
  require kept.pattern == typed.lower_ascii() or kept.pattern == typed.lower_ascii() + [' ']
  require 1 <= count <= kept.pattern.size and has_typed(latest, (typed + [ending])[..count])
  require count < kept.pattern.size or kept.is_set_off_by(latest)
  claim every rule in rules { rule.star is none or not rule.fires(rules, latest) }

  if count < kept.pattern.size { word_is_pressed(latest, typed[..count]) }
}

proof fn starred_typos_have_own_endings(
  compilation: Compilation,
  entries: [Entry],
  good: WordList,
) {
  require compilation.is_sound(entries, good)
  claim encoder.have_own_endings(kept_rules(compilation.verdicts))

  prove every index, verdict in compilation.verdicts {
    every at, other in compilation.verdicts {
      if verdict is :kept(rule, _)
          and other is :kept(longer, _)
          and rule.star is not none
          and longer.star is not none
          and longer.pattern.ends_with(rule.pattern) {
        at == index
      }
    }
  } by {
    if verdict is :kept(one, _) and other is :kept(two, _) {
      only_own_ending(entries, good, index, one, at, two)
    }
  }
}

proof fn only_own_ending(
  entries: [Entry],
  good: WordList,
  index: Int,
  kept: Rule,
  at: Int,
  other: Rule,
) {
  require screening.is_safe_starred(entries, good, index, kept)
  require screening.is_safe_starred(entries, good, at, other)
  require other.pattern.ends_with(kept.pattern)
  claim at == index

  prove appears_at(other.pattern, kept.pattern, other.pattern.size - kept.pattern.size)
}

proof fn starred_rule_is_found(
  compilation: Compilation,
  entries: [Entry],
  good: WordList,
  index: Int,
  kept: Rule,
  typed: [u8],
  latest: [u8],
) {
  require compilation.is_sound(entries, good) and compilation.verdicts.size == entries.size
  require 0 <= index < entries.size and compilation.verdicts[index] is :kept(own, _) and own == kept
  require entries[index].is_starred and has_typed(latest, typed)
  require fires_at(typed.lower_ascii(), entries[index].typo.bytes) and not is_mixed(typed)
  require not begins_listed_word(entries, good, typed.lower_ascii())
  require not begins_kept_plain_typo(entries, compilation.verdicts, typed.lower_ascii())

  claim kept.star is not none and kept.pattern == entries[index].typo.bytes
  claim kept.corrected() == entries[index].intended.bytes
  claim is_spelled(typed.lower_ascii())
  claim compilation.table.lookup(latest)
    == :typo(typed.size, kept.tail, kept.fix.cut, kept.fix.letters)

  (word, rules) = (typed.lower_ascii(), kept_rules(compilation.verdicts))
  prove kept.star is not none and screening.is_safe_starred(entries, good, index, kept)
  word_is_pressed(latest, typed)
  capitals_are_pressed(latest, typed)
  prove every at, verdict in compilation.verdicts {
    if verdict is :kept(other, _) {
      not other.is_set_off_by(latest)
        and not other.spares(word)
        and (at == index or other.star is none or not fires_at(word, other.pattern))
    }
  } by {
    if verdict is :kept(rule, _) {
      other_rule_stays_out(entries, good, index, kept, at, rule, typed, latest)
    }
  }

  prove rules.has(kept) and kept.fires(rules, latest)
  prove every rule in rules { rule == kept or not rule.fires(rules, latest) }
  starred_typos_have_own_endings(compilation, entries, good)
  prove encoder.is_right(compilation.table.lookup(latest), rules, latest)
}

proof fn other_rule_stays_out(
  entries: [Entry],
  good: WordList,
  index: Int,
  kept: Rule,
  at: Int,
  other: Rule,
  typed: [u8],
  latest: [u8],
) {
  spec word = typed.lower_ascii()

  require screening.is_safe_starred(entries, good, index, kept)
    and is_safe(entries, good, at, other)
  require fires_at(word, kept.pattern) and is_spelled(word) and has_typed(latest, typed)
  require not begins_listed_word(entries, good, word)
  require 0 <= at < entries.size
  require entries[at].is_starred or not entries[at].typo.bytes.starts_with(word)

  claim not other.is_set_off_by(latest) and not other.spares(word)
  claim at == index or other.star is none or not fires_at(word, other.pattern)

  // Two starred typos that both end the word would end with one another.
  if other.star is not none and fires_at(word, other.pattern) {
    if other.pattern.size >= kept.pattern.size {
      only_own_ending(entries, good, index, kept, at, other)
    } else {
      only_own_ending(entries, good, at, other, index, kept)
    }
  }
}

proof fn starred_edit_is_right(rule: Rule, typed: [u8]) {
  require fires_at(typed.lower_ascii(), rule.pattern)

  spec start = typed[..typed.size - rule.pattern.size]
  claim edited(rule, typed).starts_with(start)
  claim is_corrected(edited(rule, typed), typed, start.lower_ascii() + rule.corrected())

  head = typed.size - rule.tail - rule.fix.cut
  letters = rule.fix.letters + typed[typed.size - rule.tail..].lower_ascii()
  case_is_kept(typed, head, letters)
}

proof fn nothing_is_found_in_name(
  compilation: Compilation,
  entries: [Entry],
  good: WordList,
  typed: [u8],
  latest: [u8],
) {
  require compilation.is_sound(entries, good) and has_typed(latest, typed)
  require is_mixed(typed) and every key in typed { key.is_letter() or key == '\'' }
  require every entry in entries {
    entry.is_starred or not is_quoting(typed.lower_ascii(), entry.typo.bytes)
  }

  claim compilation.table.full_lookup(latest) is :nothing

  (table, rules) = (compilation.table, kept_rules(compilation.verdicts))
  prove is_quoted_at(typed.lower_ascii(), typed.lower_ascii(), 0)
  name_is_no_typo(compilation, entries, good, typed, latest)
  if image.quotes_of(latest) is some(around) {
    quotes_were_pressed(latest, typed, around)
    left = without(around, typed)
    prove is_quoted_at(typed.lower_ascii(), left.lower_ascii(), around.opening)
    name_is_no_typo(compilation, entries, good, left, around.inside(latest))
  }
}

proof fn name_is_no_typo(
  compilation: Compilation,
  entries: [Entry],
  good: WordList,
  typed: [u8],
  latest: [u8],
) {
  require compilation.is_sound(entries, good) and has_typed(latest, typed)
  require is_mixed(typed) and every key in typed { key.is_letter() or key == '\'' }
  require every entry in entries { entry.is_starred or entry.typo.bytes != typed.lower_ascii() }
  claim compilation.table.lookup(latest) is :nothing

  // The lookup sees the mixed capitals, so no starred rule fires.
  if typed.size < history_size { capitals_are_pressed(latest, typed) }

  rules = kept_rules(compilation.verdicts)
  prove every at, verdict in compilation.verdicts {
    if verdict is :kept(rule, _) { not rule.fires(rules, latest) }
  } by {
    if verdict is :kept(kept, _) and kept.star is none and kept.fires(rules, latest) {
      safe_rule_has_typo(entries, good, at, kept)
    }
  }
}
