// The steps from an image that holds just the safe rules to what a starred one does.
part of promises

proof fn word_is_pressed(latest: [u8], pressed: [u8]) {
  require pressed.size > 0 and has_typed(latest, pressed)
  require every at in 0..pressed.size - 1 { not ends_word(pressed[at]) }
  claim if ends_word(pressed[pressed.size - 1]) {
    image.word_size(latest) == 0
  } else if pressed.size < history_size {
    image.word_size(latest) == pressed.size and word_so_far(latest) == pressed.lower_ascii()
  } else {
    image.word_size(latest) == latest.size
  }
}

// Whether the starred rule spares each beginning of the word at which it could fire.
spec fn spares_all_of(rule: Rule, word: [u8]) -> Bool {
  every count in 0..=word.size {
    if fires_at(word[..count], rule.pattern) { rule.spares(word[..count]) }
  }
}

proof fn listed_word_is_spared(entries: [Entry], good: WordList, at: Int, kept: Rule, word: Str) {
  require screening.is_safe_starred(entries, good, at, kept)
  require good.protects(word.bytes)
    or any entry in entries { intends(entry, word.bytes) }
    or is_intended_in_quotes(entries, word.bytes)
  claim spares_all_of(kept, word.bytes)

  prove is_quoted_at(word.bytes, word.bytes, 0)
  prove is_quoted_at(word.bytes, bare(word.bytes), quotes.opening(word.bytes))
  prove any listed: Text {
    is_quoting(word.bytes, listed.bytes)
      and (good.words.has(listed) or any entry in entries { intends(entry, listed.bytes) })
  }

  prove every listed: Text {
    every count in 0..=word.size {
      if is_quoting(word.bytes, listed.bytes) {
        begins_in_quotes(listed.bytes, word.bytes[..count])
      }
    }
  } by {
    quoting_begins_in_quotes(word.bytes, listed.bytes, count)
  }

  prove every count in 0..=word.size { begins_listed_word(entries, good, word.bytes[..count]) }
}

proof fn quoting_begins_in_quotes(quoted: [u8], word: [u8], count: Int) {
  require is_quoting(quoted, word) and 0 <= count <= quoted.size
  claim begins_in_quotes(word, quoted[..count])

  prove every start in 0..=quoted.size {
    if is_quoted_at(quoted, word, start) { begins_after(min(start, count), word, quoted[..count]) }
  }
}

proof fn typing_begins_word(rule: Rule, word: [u8], typed: [Char], count: Int, latest: [u8]) {
  require rule.star is not none and is_way_to_type(typed, word)
  require 1 <= count <= typed.size and has_typed(latest, typed.map(key_byte)[..count])
  require image.word_size(latest) < latest.size and fires_at(word_so_far(latest), rule.pattern)
  claim count <= word.size and word_so_far(latest) == word[..count]

  pressed = typed.map(key_byte)[..count]
  word_is_pressed(latest, pressed)
  start = pressed.lower_ascii()
  prove word_so_far(latest) == start
  prove is_spelled(start)
  prove count < typed.size
  word_list.ascii_spelling(typed[..count], start)
  letters = typed[..typed.size - 1]
  prove letters == typed[..count] + letters[count..]
  prove word == spelling(typed[..count]) + spelling(letters[count..])
}

// A plain rule spares its beginnings, and then comes first.
proof fn plain_typo_is_spared(
  kept: Rule,
  rules: [Rule],
  typed: [u8],
  ending: u8,
  count: Int,
  latest: [u8],
) {
  require kept.star is none and rules.has(kept) and is_spelled(typed.lower_ascii())
  require kept.pattern == typed.lower_ascii() or kept.pattern == typed.lower_ascii() + [' ']
  require 1 <= count <= kept.pattern.size and has_typed(latest, (typed + [ending])[..count])
  require count < kept.pattern.size or kept.is_set_off_by(latest)
  claim every rule in rules { rule.star is none or not rule.fires(rules, latest) }

  if count < kept.pattern.size {
    word_is_pressed(latest, typed[..count])
    prove kept.spares(word_so_far(latest))
  }
}
