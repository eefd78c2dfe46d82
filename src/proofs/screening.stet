// What a Context knows about the entries. Each `count` is how many of them it has taken in.
part of screening

spec fn Context.covers(self, entries: [Entry]) -> Bool {
  @plain.covers(entries)
    and @starred.covers(entries)
    and @starred.good == @plain.good
    and ranks(@most_frequent, entries, entries.size)
}

spec fn PlainContext.covers(self, entries: [Entry]) -> Bool {
  lists_typos(@listed.words, entries, entries.size)
    and lists_intended(@listed.words, @intended_lines, entries, entries.size)
    and lists_intended(@intended.words, @intended_lines, entries, entries.size)
}

spec fn lists_typos(listed: [Text], entries: [Entry], count: Int) -> Bool {
  every at, entry in entries {
    if at < count and not entry.is_starred and is_spelled(entry.typo.bytes) {
      listed.has(entry.typo)
    }
  }
}

spec fn lists_intended(
  listed: [Text],
  lines: Map<Text, Int>,
  entries: [Entry],
  count: Int,
) -> Bool {
  every at, entry in entries {
    every word: Text {
      if at < count and intends(entry, word.bytes) { listed.has(word) and lines.has(word) }
    }
  }
    and every word, line in lines {
      any entry in entries { entry.line == line and intends(entry, word.bytes) }
    }
}

spec fn ranks(most_frequent: Map<(Bool, Str), Size>, entries: [Entry], count: Int) -> Bool {
  every key, best in most_frequent {
    best < count and best < entries.size and entries[best].key() == key
  }
    and every at, entry in entries {
      if at < count {
        most_frequent.get(entry.key()) is some(best) and (best == at or outranks(entries, best, at))
      }
    }
}

spec fn lists_just_intended(words: [Text], entries: [Entry]) -> Bool {
  every word: Text {
    words.has(word) == any entry in entries { intends(entry, word.bytes) }
  }
}

spec fn StarContext.covers(self, entries: [Entry]) -> Bool {
  are_parts(@part_of, entries) and every entry in entries {
    typo = entry.typo.bytes
    if is_searched_for(entry) and is_spelled(typo) and not @part_of.has(typo) {
      every other in entries { not has_part(other, typo) } and every start: List<u8> {
        @spared.has(typo, start)
          == (fires_at(start, typo) and begins_listed_word(entries, @good, start))
      }
    }
  }
}

spec fn is_searched_for(entry: Entry) -> Bool {
  entry.is_starred and entry.typo.size <= image.max_typo_size
}

spec fn are_parts(lines: Map<List<u8>, Int>, entries: [Entry]) -> Bool {
  every typo, line in lines {
    any entry in entries { entry.line == line and has_part(entry, typo) }
  }
}

spec fn gains_exceptions(before: Verdict, after: Verdict, intended: WordList) -> Bool {
  :kept(rule, waits_for) = before else return after == before
  after is :kept(kept, word) and word == waits_for and has_gained(rule, kept, intended)
}

spec fn has_gained(before: Rule, after: Rule, intended: WordList) -> Bool {
  after.pattern == before.pattern
    and after.tail == before.tail
    and after.fix == before.fix
    and after.star == before.star
    and every each: Exception {
      after.exceptions.has(each)
        == (before.applies_to(each.pattern)
          and any word in intended.words { exceptions.is_for_intended(each, word.bytes) })
    }
}

proof fn exceptions_make_safe(
  entries: [Entry],
  good: WordList,
  intended: WordList,
  index: Int,
  before: Rule,
  after: Rule,
) {
  require lists_just_intended(intended.words, entries) and has_gained(before, after, intended)
  require is_safe_as_typed(entries, good, index, before)
  claim is_safe_as_typed(entries, good, index, after)
  claim has_own_exceptions(entries, after)
}
