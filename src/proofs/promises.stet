// The steps from an image that holds just the safe rules to what a typist sees.
part of promises

// Whether the history has these keys since the start of a word, as far back as it goes.
spec fn has_typed(history: [u8], pressed: [u8]) -> Bool {
  min(pressed.size + 1, history_size) <= history.size <= history_size
    and every age in 0..min(pressed.size, history_size) {
      history[age] == pressed[pressed.size - 1 - age]
    }
    and (pressed.size >= history_size or ends_word(history[pressed.size]))
}

proof fn one_more_key(board: keyboard.Keyboard, pressed: [u8], done: Int) {
  require 0 <= done < pressed.size and has_typed(board.history(), pressed[..done])
  claim has_typed(board.history_with(pressed[done]), pressed[..done + 1])
}

spec fn spells_pattern(pressed: [u8], rule: Rule) -> Bool {
  pressed.size == rule.pattern.size
    and every at in 0..pressed.size { keys.code(pressed[at]) == keys.code(rule.pattern[at]) }
}

// A rule is set off by the whole of the word so far, and never by a part.
proof fn whole_word_matches(rule: Rule, latest: [u8], pressed: [u8]) {
  require pressed.size > 0 and has_typed(latest, pressed)
  require every at in 0..pressed.size - 1 { not ends_word(pressed[at]) }
  claim rule.is_set_off_by(latest) == spells_pattern(pressed, rule)

  size = rule.pattern.size
  if rule.is_set_off_by(latest) {
    if size > pressed.size {
      prove not ends_word(rule.pattern[..size - 1][size - 1 - pressed.size])
      prove keys.code(latest[pressed.size]) == keys.code(rule.pattern[size - 1 - pressed.size])
    }

    prove size == pressed.size
    prove every at in 0..size { latest[size - 1 - at] == pressed[at] }
  }
}

// Whether the rule's pattern is a typo in small letters, with or without a space after it.
spec fn is_plain(rule: Rule) -> Bool {
  every key in rule.pattern { key is 'a'..='z' | '\'' | ' ' }
}

spec fn protects(compilation: Compilation, word: [u8]) -> Bool {
  rules = kept_rules(compilation.verdicts)
  encoder.holds_just(compilation.table, rules)
    and every rule in rules { is_plain(rule) and not sets_off(word, rule) }
}

proof fn good_word_is_safe(compilation: Compilation, entries: [Entry], good: WordList, word: Str) {
  require compilation.is_sound(entries, good)
  require good.words.has(word) or any entry in entries { has_word(entry.intended, word.bytes) }
  claim protects(compilation, word.bytes)

  prove every rule in kept_rules(compilation.verdicts) {
    is_plain(rule) and not sets_off(word.bytes, rule)
  } by {
    prove any index in 0..compilation.verdicts.size { is_safe(entries, good, index, rule) }
  }
}

proof fn nothing_is_found(
  compilation: Compilation,
  word: [u8],
  typed: [Char],
  count: Int,
  latest: [u8],
) {
  require protects(compilation, word) and is_way_to_type(typed, word)
  require 1 <= count <= typed.size and has_typed(latest, typed.map(key_byte)[..count])
  claim compilation.table.lookup(latest) is :nothing

  pressed = typed.map(key_byte)[..count]
  prove every at in 0..count - 1 {
    is_word_char(typed[..typed.size - 1][at]) and not ends_word(pressed[at])
  }

  prove every rule in kept_rules(compilation.verdicts) { not rule.is_set_off_by(latest) } by {
    whole_word_matches(rule, latest, pressed)
    if spells_pattern(pressed, rule) { typing_sets_off(rule, word, typed) }
  }

  prove encoder.is_right(compilation.table.lookup(latest), kept_rules(compilation.verdicts), latest)
}

proof fn typing_sets_off(rule: Rule, word: [u8], typed: [Char]) {
  require is_plain(rule) and is_way_to_type(typed, word) and rule.pattern.size <= typed.size
  require spells_pattern(typed.map(key_byte)[..rule.pattern.size], rule)
  claim sets_off(word, rule)

  letters = typed[..typed.size - 1]
  count = min(rule.pattern.size, letters.size)
  word_list.spelling_has_no_space(letters)
  prove every at in 0..rule.pattern.size {
    keys.code(key_byte(typed[at])) == keys.code(rule.pattern[at])
  }

  prove every at in 0..count {
    is_word_char(letters[at])
      and Int(letters[at]) < 0x80
      and Int(letters[at].lower_ascii()) == rule.pattern[at]
  }

  word_list.ascii_spelling(letters[..count], rule.pattern[..count])
  prove letters == letters[..count] + letters[count..]
  prove word == rule.pattern[..count] + spelling(letters[count..])
  if count < rule.pattern.size { prove rule.pattern[count] == ' ' }
}
