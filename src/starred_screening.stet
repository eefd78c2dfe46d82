// Decides which starred typos are safe to correct, and what each of them spares.
part of screening

// What each starred typo is compared with. It too covers every entry, whether or not that's kept.
type StarContext {
  good: read WordList,
  part_of: Map<List<u8>, Int>,  // the first line that a typo is part of
  spared: Spared,               // for the typos that aren't part of any
}

// Whether the rule corrects this entry, spares just the listed words, and can't hide another.
pub spec fn is_safe_starred(entries: [Entry], good: WordList, index: Int, kept: Rule) -> Bool {
  opaque
  entry = entries.get(index) else return false
  entry.is_starred
    and kept.pattern == entry.typo.bytes
    and kept.corrected() == entry.intended.bytes
    and every start: List<u8> {
      kept.spares(start)
        == (fires_at(start, kept.pattern) and begins_listed_word(entries, good, start))
    }
    and every at, other in entries {
      not has_part(other, kept.pattern)
        and (at == index or other.key() != entry.key() or outranks(entries, index, at))
    }
}

// Whether this is the whole or the beginning of a good or intended word, with or without quotes.
pub spec fn begins_listed_word(entries: [Entry], good: WordList, start: [u8]) -> Bool {
  any word: Text {
    begins_in_quotes(word.bytes, start)
      and (good.words.has(word) or any entry in entries { intends(entry, word.bytes) })
  }
}

// Whether the line is starred, and has the typo within a longer typo or within its correction.
pub spec fn has_part(entry: Entry, typo: [u8]) -> Bool {
  entry.is_starred
    and ((entry.typo.size > typo.size and entry.typo.bytes.contains(typo))
      or entry.intended.bytes.lower_ascii().contains(typo))
}

fn StarContext.new(entries: [Entry], good: WordList, intended: WordList) -> StarContext {
  proved require lists_just_intended(intended.words, entries)
  claim result.good == good and result.covers(entries)

  var all = Stars.new()
  for _done, entry in entries {
    invariant every each in entries[.._done] {
      if is_searched_for(each) { all.typos.has(each.typo.bytes) }
    }

    if entry.is_starred and entry.typo.size <= image.max_typo_size { all.add(entry.typo) }
  }

  part_of = first_lines_with(all, entries)

  // A short typo that's dropped could have far more to spare than all that are left.
  var left = Stars.new(), spared = Spared.new()
  for typo in all.typos {
    invariant every each in all.typos {
      if not _rest.has(each) and not part_of.has(each) and rule.is_word(each) {
        left.typos.has(each)
      }
    }

    if not part_of.has(typo) and rule.is_word(typo) { left.add(typo) }
  }

  prove every each in entries {
    typo = each.typo.bytes
    if is_searched_for(each) and not part_of.has(typo) and is_spelled(typo) { left.typos.has(typo) }
  }

  spared.add_words(left, good.words)
  spared.add_words(left, intended.words)
  StarContext { good, part_of, spared }
}

// Returns the first line that each of the typos is part of, if there is one.
fn first_lines_with(stars: Stars, entries: [Entry]) -> Map<List<u8>, Int> {
  claim are_parts(result, entries)
  claim every typo in stars.typos {
    every entry in entries {
      if not typo.is_empty() and has_part(entry, typo) { result.has(typo) }
    }
  }

  var lines = Map<List<u8>, Int>()
  for entry in entries {
    if not entry.is_starred { continue }
    for typo in parts_of(entry, stars) { _ = lines.get_or_insert(typo, entry.line) }
  }

  lines
}

fn parts_of(entry: Entry, stars: Stars) -> List<List<u8>> {
  require entry.is_starred
  claim every typo: List<u8> {
    result.has(typo) == (stars.typos.has(typo) and not typo.is_empty() and has_part(entry, typo))
  }

  typo = entry.typo.bytes
  stars.found_in(typo).filter(found => found.size < typo.size)
    + stars.found_in(entry.intended.bytes.lower_ascii())
}

fn StarContext.judge(
  self,
  entries: [Entry],
  index: Int,
  most_frequent: Map<(Bool, Str), Size>,
) -> Verdict {
  require 0 <= index < entries.size
  proved require entries[index].is_starred and ranks(most_frequent, entries, entries.size)
  proved require @covers(entries)
  claim match result {
    :kept(kept, waits_for) => waits_for is none
      and kept.star is not none
      and kept.exceptions.is_empty()
      and kept.pattern == entries[index].typo.bytes
      and is_safe_starred(entries, @good, index, kept)
    :dropped(reason) => has_fault(entries, @good, index, reason)
  }

  entry = entries[index]
  (typo, correction) = (entry.typo.bytes, entry.intended.bytes)
  if not typo.all(keys.can_spell_typo) { return :dropped(:unmatchable_key) }
  if typo.size > image.max_typo_size { return :dropped(:too_long) }
  if @part_of.get(typo) is some(line) { return :dropped(:part_of(line)) }
  best = most_frequent.get(entry.key()) else panic("every typo has an entry")
  if best != index { return :dropped(:outranked(entries[best].line)) }
  if not correction.all(image.is_printable) { return :dropped(:untypable_correction) }

  :kept(Rule.starred(typo, correction, @spared.by(typo)), none)
}
