// Decides which starred typos are safe to correct, and what each of them spares.
part of screening

// What each starred typo is compared with.
type StarContext {
  good: read WordList,
  part_of: Map<List<u8>, Int>,  // the first line that a typo is part of
  spared: Spared,               // for the typos that aren't part of any
}

// Whether the rule corrects this entry, spares just the listed words, and can't hide another.
pub spec fn is_safe_starred(entries: [Entry], good: WordList, index: Int, kept: Rule) -> Bool {
  opaque
  entry = entries.get(index) else return false
  entry.is_starred
    and kept.pattern == entry.typo.bytes
    and kept.corrected() == entry.intended.bytes
    and every start: List<u8> {
      kept.spares(start)
        == (fires_at(start, kept.pattern) and begins_listed_word(entries, good, start))
    }
    and every at, other in entries {
      not has_part(other, kept.pattern)
        and (at == index or not have_same_typo(other, entry) or outranks(entries, index, at))
    }
}

// Whether this is the whole or the beginning of a good or intended word, with or without quotes.
pub spec fn begins_listed_word(entries: [Entry], good: WordList, start: [u8]) -> Bool {
  any word: Text {
    begins_in_quotes(word.bytes, start)
      and (good.words.has(word) or any entry in entries { intends(entry, word.bytes) })
  }
}

// Whether the line is starred, and has the typo within a longer typo or within its correction.
pub spec fn has_part(entry: Entry, typo: [u8]) -> Bool {
  entry.is_starred
    and ((entry.typo.size > typo.size and entry.typo.bytes.contains(typo))
      or entry.intended.bytes.lower_ascii().contains(typo))
}

fn StarContext.new(entries: [Entry], good: WordList, intended: WordList) -> StarContext {
  from good
  proved require lists_just_intended(intended.words, entries)
  claim result.good == good and result.covers(entries)

  var all = Stars.new()
  for _done, entry in entries {
    invariant every each in entries[.._done] {
      if is_searched_for(each) { all.typos.has(each.typo.bytes) }
    }

    if entry.is_starred and entry.typo.size <= image.max_typo_size { all.add(entry.typo) }
  }

  part_of = first_lines_with(all, entries)

  // A short typo that's dropped could have far more to spare than all that are left.
  var left = Stars.new(), spared = Spared.new()
  for typo in all.typos {
    invariant every each in all.typos {
      if not _rest.has(each) and not part_of.has(each) and rule.is_word(each) {
        left.typos.has(each)
      }
    }

    if not part_of.has(typo) and rule.is_word(typo) { left.add(typo) }
  }

  prove every each in entries {
    typo = each.typo.bytes
    if is_searched_for(each) and not part_of.has(typo) and is_spelled(typo) { left.typos.has(typo) }
  }

  spared.add_words(left, good.words)
  spared.add_words(left, intended.words)
  StarContext { good, part_of, spared }
}

// Returns the first line that each of the typos is part of, if there is one.
fn first_lines_with(stars: Stars, entries: [Entry]) -> Map<List<u8>, Int> {
  claim are_parts(result, entries)
  claim every typo in stars.typos {
    every entry in entries {
      if not typo.is_empty() and has_part(entry, typo) { result.has(typo) }
    }
  }

  var lines = Map<List<u8>, Int>()
  for entry in entries {
    if not entry.is_starred { continue }
    for typo in parts_of(entry, stars) { _ = lines.get_or_insert(typo, entry.line) }
  }

  lines
}

fn parts_of(entry: Entry, stars: Stars) -> List<List<u8>> {
  require entry.is_starred
  claim every typo: List<u8> {
    result.has(typo) == (stars.typos.has(typo) and not typo.is_empty() and has_part(entry, typo))
  }

  typo = entry.typo.bytes
  stars.found_in(typo).filter(found => found.size < typo.size)
    + stars.found_in(entry.intended.bytes.lower_ascii())
}

// Returns why the typo can't be kept, if it's part of a starred line.
fn StarContext.conflict(self, typo: [u8]) -> Reason? { :part_of(try @part_of.get(typo)) }

// Returns the verdict for an entry that has no fault. A starred typo never waits.
fn StarContext.keep(self, entry: Entry) -> Verdict {
  :kept(Rule.starred(entry.typo, entry.intended, @spared.by(entry.typo)), none)
}
