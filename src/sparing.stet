// Decides at which beginnings of words a starred typo mustn't fire. That takes two steps, and only
// the second depends on the budget:
// - `Spared` finds those of good and intended words. The screening does this once, and stores them
//   in each starred rule.
// - `words_for` adds those of plain typos. Only a typo that's kept is spared, so this is done again
//   for each set of rules that the compiler tries to fit.

import ./rule { Rule, is_word }
import ./stars { Stars, fires_at }

part proofs/sparing

// The beginnings, by the typo that they end with.
pub type Spared { by_typo: Map<List<u8>, Set<List<u8>>> }

pub spec fn Spared.has(self, typo: [u8], start: [u8]) -> Bool {
  @by_typo.get(typo) is some(starts) and starts.has(start)
}

// Whether the word begins with `start`, once it has enough single quotes at each end.
pub spec fn begins_in_quotes(word: [u8], start: [u8]) -> Bool {
  any opening in 0..=start.size { begins_after(opening, word, start) }
}

pub spec fn begins_after(opening: Int, word: [u8], start: [u8]) -> Bool {
  every at, key in start { key == (word.get(at - opening) else '\'') }
}

pub fn Spared.new() -> Spared {
  claim result.by_typo.is_empty()

  Spared { by_typo: Map() }
}

pub fn Spared.add_words(edit self, stars: Stars, words: [Text]) {
  claim every typo: List<u8> {
    every start: List<u8> {
      @has(typo, start)
        == ((old self).has(typo, start)
          or (stars.typos.has(typo)
            and fires_at(start, typo)
            and any word in words { begins_in_quotes(word.bytes, start) }))
    }
  }

  // A star only stands for letters, so a quote can only matter as one of the typo's apostrophes.
  most_quotes = stars.typos.map(typo => typo.count(key => key == '\'')).max() else return
  quotes = List.filled(most_quotes, u8('\''))
  for word in words { @add_in_quotes(stars, word.bytes, quotes) }
}

fn Spared.add_in_quotes(edit self, stars: Stars, word: [u8], quotes: [u8]) {
  proved require every key in quotes { key == '\'' }
  proved require every typo in stars.typos { typo.count(key => key == '\'') <= quotes.size }
  claim every typo: List<u8> {
    every start: List<u8> {
      @has(typo, start)
        == ((old self).has(typo, start)
          or (stars.typos.has(typo) and fires_at(start, typo) and begins_in_quotes(word, start)))
    }
  }

  for opening in 0..quotes.size + 1 {
    invariant every typo: List<u8> {
      every start: List<u8> {
        @has(typo, start)
          == ((old self).has(typo, start)
            or (stars.typos.has(typo)
              and fires_at(start, typo)
              and any fewer in 0..opening { begins_quoted(fewer, word, quotes, start) }))
      }
    }

    @add_beginnings(stars, concat([quotes[..opening], word, quotes]))
  }

  prove every typo in stars.typos {
    every start: List<u8> {
      if fires_at(start, typo) {
        begins_in_quotes(word, start)
          == any opening in 0..=quotes.size { begins_quoted(opening, word, quotes, start) }
      }
    }
  } by {
    quotes_are_enough(word, quotes, typo, start)
  }
}

fn Spared.add_beginnings(edit self, stars: Stars, word: [u8]) {
  claim every typo: List<u8> {
    every start: List<u8> {
      @has(typo, start)
        == ((old self).has(typo, start)
          or (stars.typos.has(typo) and fires_at(start, typo) and word.starts_with(start)))
    }
  }

  places = stars.firing_in(word)
  for _done, place in places {
    invariant every typo: List<u8> {
      every start: List<u8> {
        @has(typo, start)
          == ((old self).has(typo, start) or any each in places[.._done] {
            word[each.start..each.end] == typo and word[..each.end] == start
          })
      }
    }

    @by_typo.get_or_insert(word[place.start..place.end], Set()).add(word[..place.end])
  }
}

pub fn Spared.by(self, typo: [u8]) -> List<List<u8>> {
  claim every start: List<u8> { result.has(start) == @has(typo, start) }

  if @by_typo.get(typo) is some(starts) { starts.keys() } else { [] }
}

// Whether each word is spared, and none that's spared is missing if a starred rule could fire at
// it.
pub spec fn are_spared_by(words: [List<u8>], rules: [Rule]) -> Bool {
  every word in words {
    is_word(word) and any rule in rules { rule.spares(word) }
  }
    and every word: List<u8> {
      if any rule in rules { rule.spares(word) }
          and any rule in rules { rule.star is not none and fires_at(word, rule.pattern) } {
        words.has(word)
      }
    }
}

// Returns all that an image of these rules has to spare: each starred rule's own words, and the
// beginnings of the plain typos. The whole of a plain pattern is left out, since a lookup tries the
// plain typos first.
pub fn words_for(rules: [Rule]) -> List<List<u8>> {
  claim are_spared_by(result, rules)
  claim if rules.all(rule => rule.star is none) { result.is_empty() }

  var stars = Stars.new(), words = List<List<u8>>()
  for rule in rules {
    if rule.star is some(star) {
      stars.add(rule.pattern)
      words.extend(star.spared)
    }
  }

  if stars.typos.is_empty() { return [] }
  for _done, rule in rules {
    invariant every word: List<u8> {
      words.has(word) == any at, each in rules {
        each.spares(word) and (each.star is not none or (at < _done and stars.fire_at(word)))
      }
    }

    if rule.star is none { words.append(beginnings_to_spare(rule, stars)) }
  }

  prove every word: List<u8> {
    stars.fire_at(word)
      == any rule in rules { rule.star is not none and fires_at(word, rule.pattern) }
  }

  prove every word in words { is_word(word) }

  words.sort()
  words.dedup()
  words
}

fn beginnings_to_spare(plain: Rule, stars: Stars) -> List<List<u8>> {
  require plain.star is none
  claim every word: List<u8> {
    result.has(word) == (plain.spares(word) and stars.fire_at(word))
  }

  unfinished = plain.pattern[..plain.pattern.size - 1]
  places = stars.firing_in(unfinished)
  prove every word: List<u8> {
    if plain.spares(word) and stars.fire_at(word) {
      any place in places { unfinished[..place.end] == word }
    }
  } by {
    prove any typo in stars.typos { fires_at(unfinished[..word.size], typo) }
  }

  places.map(place => unfinished[..place.end])
}
