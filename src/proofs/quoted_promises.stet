// The steps from the image's exceptions to the words that are left alone inside quotes.
part of promises

// Whether a keyboard looks inside the word's quotes at this exception, after these keys.
spec fn is_reached(place: Exception, word: [u8], pressed: [u8]) -> Bool {
  if pressed.last() is some(key) and ends_word(key) { return is_whole(place, word) }
  is_beginning(place, word) and place.opening + place.pattern.size == pressed.size
}

// Whether the keys begin the word, or are all of it and a word break, if a typo could have them.
spec fn is_on_way(pressed: [u8], word: [u8]) -> Bool {
  key = pressed.last() else return false
  if any each in pressed { keys.code(each) is none } { return true }
  if ends_word(key) {
    word == pressed[..pressed.size - 1].lower_ascii()
  } else {
    word.starts_with(pressed.lower_ascii())
  }
}

spec fn would_fire(rule: Rule, place: Exception) -> Bool {
  rule.applies_to(place.pattern) and (rule.star is none or not rule.spares(place.pattern))
}

spec fn includes(exception: Exception, place: Exception) -> Bool {
  exception.pattern == place.pattern
    and exception.closing <= place.closing
    and exception.opening <= place.opening
    and (not exception.is_exact or exception.opening == place.opening)
}

// The keys that are left when the quotes are taken out.
spec fn without(around: Quotes, pressed: [u8]) -> [u8] {
  if pressed.size != around.size { return [] }
  pressed[around.opening..pressed.size - 1 - around.closing] + [pressed[pressed.size - 1]]
}

// Whether the keys are one word with just these quotes at its ends, and maybe a word break.
spec fn has_quotes(pressed: [u8], around: Quotes) -> Bool {
  last = pressed.last() else return false
  size = if ends_word(last) { pressed.size - 1 } else { pressed.size }
  end = size - around.closing
  pressed.size == around.size
    and size <= image.max_typo_size
    and around.opening + around.closing > 0
    and (ends_word(last) or around.closing == 0)
    and around.opening < end
    and pressed[around.opening] != '\''
    and pressed[end - 1] != '\''
    and every at in 0..size {
      not ends_word(pressed[at]) and (around.opening <= at < end or pressed[at] == '\'')
    }
}

proof fn quotes_were_pressed(latest: [u8], pressed: [u8], around: Quotes) {
  require pressed.size > 0 and has_typed(latest, pressed)
  require every at in 0..pressed.size - 1 { not ends_word(pressed[at]) }
  claim around.are_around(latest) == has_quotes(pressed, around)
  claim if has_quotes(pressed, around) {
    has_typed(around.inside(latest), without(around, pressed))
      and around.inside(latest).size == without(around, pressed).size + 1
  }
}

proof fn place_is_reached(place: Exception, around: Quotes, pressed: [u8], word: [u8]) {
  require has_quotes(pressed, around) and is_on_way(pressed, word)
  require every key in without(around, pressed) { keys.code(key) is not none }
  require place.opening == around.opening and place.closing == around.closing
  require place.pattern == as_pattern(without(around, pressed))
  claim is_reached(place, word, pressed)

  if ends_word(pressed[pressed.size - 1]) {
    ends_are_found(word, around.opening, word.size - around.closing)
  } else {
    prove every at in 0..pressed.size { word[at] == pressed[at].lower_ascii() }
  }
}

proof fn ends_are_found(word: [u8], start: Int, end: Int) {
  require 0 <= start < end <= word.size and word[start] != '\'' and word[end - 1] != '\''
  require every at, key in word { start <= at < end or key == '\'' }
  claim opening(word) == start and bare(word) == word[start..end]
}

// Nothing is corrected inside the quotes if there's an exception wherever a rule would fire.
proof fn exceptions_are_enough(
  table: Image,
  rules: [Rule],
  latest: [u8],
  pressed: [u8],
  word: [u8],
) {
  require holds_rules(table, rules) and has_typed(latest, pressed) and is_on_way(pressed, word)
  require every at in 0..pressed.size - 1 { not ends_word(pressed[at]) }
  require every rule in rules {
    every place: Exception {
      if place.is_exact and is_reached(place, word, pressed) and would_fire(rule, place) {
        any exception: Exception {
          exceptions.is_needed(exception, rules) and includes(exception, place)
        }
      }
    }
  }

  claim table.quoted_lookup(latest) is :nothing

  if image.quotes_of(latest) is some(around) {
    quotes_were_pressed(latest, pressed, around)
    (inside, left) = (around.inside(latest), without(around, pressed))
    prove encoder.is_right(table.lookup(inside), rules, inside)
    if rules.first_where(each => each.fires(rules, inside)) is some(rule) {
      firing_rule_applies(rule, rules, inside, left)
      place = Exception {
        opening: around.opening,
        pattern: as_pattern(left),
        closing: around.closing,
        is_exact: true,
      }

      place_is_reached(place, around, pressed, word)
      prove would_fire(rule, place)
      prove place.covers(around, inside)
      prove any exception: Exception {
        exceptions.is_needed(exception, rules) and exception.covers(around, inside)
      }

      encoder.exceptions_are_read(table, rules, around, inside)
    }
  }
}

// Whether the rule has an exception wherever it would fire inside the word's quotes.
spec fn stays_out_of(rule: Rule, word: [u8]) -> Bool {
  opaque
  every place: Exception {
    if (is_beginning(place, word) or is_whole(place, word)) and would_fire(rule, place) {
      any exception in rule.exceptions { includes(exception, place) }
    }
  }
}

proof fn rule_stays_out(entries: [Entry], good: WordList, at: Int, kept: Rule, word: Str) {
  require is_safe(entries, good, at, kept)
  require good.protects(word.bytes)
    or any entry in entries { intends(entry, word.bytes) }
    or is_intended_in_quotes(entries, word.bytes)
  require not word.has(' ')
  claim stays_out_of(kept, word.bytes)

  prove every listed: Text {
    if is_quoting(word.bytes, listed.bytes) and is_listed(entries, good, listed) {
      stays_out_of(kept, word.bytes)
    }
  } by {
    listed_word_is_left(entries, good, at, kept, listed)
    quotes_are_added(kept, word.bytes, listed.bytes)
  }

  if good.words.first_where(each => each.bytes == bare(word.bytes)) is some(listed) {
    prove is_quoted_at(word.bytes, listed.bytes, opening(word.bytes))
    prove bare(listed.bytes) == listed.bytes
  }
}

spec fn is_listed(entries: [Entry], good: WordList, word: Str) -> Bool {
  (good.protects(word.bytes) and bare(word.bytes) == word.bytes)
    or any entry in entries { intends(entry, word.bytes) }
}

spec fn has_exceptions_for(rule: Rule, word: [u8]) -> Bool {
  every each: Exception {
    if exceptions.is_for_intended(each, word) and rule.applies_to(each.pattern) {
      rule.exceptions.has(each)
    }
  }
}

proof fn listed_word_is_left(entries: [Entry], good: WordList, at: Int, kept: Rule, word: Text) {
  require is_safe(entries, good, at, kept) and is_listed(entries, good, word)
  claim leaves_alone(kept, word.bytes)
  claim has_exceptions_for(kept, word.bytes)

  if kept.star is not none { listed_word_is_spared(entries, good, at, kept, word) }
}

proof fn quotes_are_added(rule: Rule, quoted: [u8], word: [u8]) {
  require is_quoting(quoted, word) and leaves_alone(rule, word) and has_exceptions_for(rule, word)
  require not word.has(' ')
  claim stays_out_of(rule, quoted)

  prove every start in 0..=quoted.size {
    every place: Exception {
      if is_quoted_at(quoted, word, start)
          and (is_beginning(place, quoted) or is_whole(place, quoted))
          and would_fire(rule, place) {
        any exception in rule.exceptions { includes(exception, place) }
      }
    }
  } by {
    if is_beginning(place, quoted) {
      beginning_is_excepted(rule, quoted, word, start, place)
    } else {
      whole_is_excepted(rule, quoted, word, start, place)
    }
  }
}

// With no apostrophe of its own before the pattern, the word would have set off the rule as it is.
proof fn beginning_is_excepted(rule: Rule, quoted: [u8], word: [u8], start: Int, place: Exception) {
  require is_quoted_at(quoted, word, start) and is_beginning(place, quoted) and not word.has(' ')
  require leaves_alone(rule, word) and has_exceptions_for(rule, word) and would_fire(rule, place)
  claim any exception in rule.exceptions { includes(exception, place) }

  end = place.opening + place.pattern.size
  prove quoted[place.opening] != '\'' and quoted[end - 1] != '\''
  prove start <= place.opening and end <= start + word.size
  own = place.opening - start
  prove every at in 0..word.size { word[at] == quoted[start + at] }
  prove appears_at(word, place.pattern, own) and opening(word) == own
  if own == 0 { beginning_is_left(rule, word, place.pattern) }
  prove own > 0
  exception = Exception { ..place, opening: own, is_exact: false }
  prove is_beginning(exception, word)
}

proof fn beginning_is_left(rule: Rule, word: [u8], start: [u8]) {
  require leaves_alone(rule, word) and appears_at(word, start, 0) and not word.has(' ')
  claim if rule.star is none {
    rule.pattern != start
  } else {
    not fires_at(start, rule.pattern) or rule.spares(start)
  }

  if rule.star is some(star) and fires_at(start, rule.pattern) {
    prove fires_at(word[..start.size], rule.pattern)
  }
}

proof fn whole_is_excepted(rule: Rule, quoted: [u8], word: [u8], start: Int, place: Exception) {
  require is_quoted_at(quoted, word, start) and is_whole(place, quoted)
  require leaves_alone(rule, word) and has_exceptions_for(rule, word) and would_fire(rule, place)
  claim any exception in rule.exceptions { includes(exception, place) }

  end = quoted.size - place.closing
  prove quoted[place.opening] != '\'' and quoted[end - 1] != '\''
  prove start <= place.opening and end <= start + word.size
  prove every at in 0..word.size { word[at] == quoted[start + at] }
  ends_are_found(word, place.opening - start, end - start)
  prove bare(word) == bare(quoted)
  prove rule.star is none
  prove bare(word).size < word.size
  exception = Exception {
    ..place,
    opening: place.opening - start,
    closing: start + word.size - end,
    is_exact: false,
  }

  prove is_whole(exception, word)
}

proof fn typing_is_on_way(word: [u8], typed: [Char], count: Int) {
  require is_way_to_type(typed, word) and 1 <= count <= typed.size
  claim is_on_way(typed.map(key_byte)[..count], word)

  pressed = typed.map(key_byte)[..count]
  size = min(count, typed.size - 1)
  if pressed.all(key => keys.code(key) is not none) {
    word_list.ascii_spelling(typed[..size], pressed[..size].lower_ascii())
  }
}

// No rule fires inside a kept typo's opening quotes before the typo is complete.
proof fn typo_is_not_cut_short(
  table: Image,
  rules: [Rule],
  kept: Rule,
  latest: [u8],
  pressed: [u8],
) {
  require holds_rules(table, rules) and rules.has(kept) and has_typed(latest, pressed)
  require 1 <= pressed.size < kept.pattern.size and kept.pattern.starts_with(pressed.lower_ascii())
  claim table.quoted_lookup(latest) is :nothing

  word = kept.pattern[..kept.pattern.size - 1]

  exceptions_are_enough(table, rules, latest, pressed, word)
}
