// Decides which plain typos are words that the typist means, and which of the others have to wait.
part of screening

// What each plain typo is compared with.
type PlainContext {
  good: read WordList,
  listed: WordList,  // the plain typos and the intended words
  intended: WordList,
  intended_lines: Map<Text, Int>,
}

// Whether the rule corrects this entry, and isn't set off by anything else that the lists have.
pub spec fn is_safe_plain(entries: [Entry], good: WordList, index: Int, kept: Rule) -> Bool {
  opaque
  entry = entries.get(index) else return false
  not entry.is_starred
    and is_spelled(entry.typo.bytes)
    and kept.corrects(entry.typo.bytes, entry.intended.bytes)
    and every word: Text {
      if good.protects(word.bytes) or is_intended_in_quotes(entries, word.bytes) {
        not sets_off(word.bytes, kept)
      }
    }
    and every other in entries {
      every word: Text {
        if intends(other, word.bytes) { not sets_off(word.bytes, kept) }
      }
    }
    and every at, other in entries {
      if at != index
          and not other.is_starred
          and is_spelled(other.typo.bytes)
          and sets_off(other.typo.bytes, kept) {
        other.typo == entry.typo and outranks(entries, index, at)
      }
    }
}

// Whether this is an intended word in single quotes. One whose quotes make it a listed typo doesn't
// count, since `its' -> its` is meant to fire.
pub spec fn is_intended_in_quotes(entries: [Entry], quoted: [u8]) -> Bool {
  opaque
  any word: Text {
    is_quoting(quoted, word.bytes)
      and any entry in entries { intends(entry, word.bytes) }
      and not any entry in entries {
        not entry.is_starred
          and quoted.starts_with(entry.typo)
          and is_quoting(entry.typo.bytes, word.bytes)
      }
  }
}

// Whether typing the word, and then a word break, goes through the rule's pattern.
pub spec fn sets_off(word: [u8], kept: Rule) -> Bool {
  not word.has(' ') and (word.starts_with(kept.pattern) or word + [' '] == kept.pattern)
}

fn PlainContext.new(entries: [Entry], good: WordList) -> PlainContext {
  claim result.good == good and result.covers(entries)
  claim lists_just_intended(result.intended.words, entries)

  var listed = List<Text>(), intended_lines = Map<Text, Int>()
  for index, entry in entries {
    invariant lists_typos(listed, entries, index)
    invariant lists_intended(listed, intended_lines, entries, index)

    if entry.is_starred { continue }
    listed.append(words_in(entry.typo))
    words = words_in(entry.intended)
    for _done, word in words {
      invariant lists_intended(listed, intended_lines, entries, index)
      invariant every each in words[.._done] { listed.has(each) and intended_lines.has(each) }

      listed.push(word)
      _ = intended_lines.get_or_insert(word, entry.line)
    }

    proof if is_spelled(entry.typo.bytes) { word_list.plain_word_is_read(entry.typo) }
  }

  intended = WordList.of(intended_lines.keys())
  PlainContext { good, listed: WordList.of(listed), intended, intended_lines }
}

// Returns why the typo can't be kept, if it's a good or intended word.
fn PlainContext.conflict(self, typo: Str) -> Reason? {
  if @good.has(typo) { return :good_word }
  if @good.has(typo.trim_chars("'")) { return :quoted_good_word }
  :intended_word(try @intended_lines.get(typo))
}

// Returns the verdict for an entry that has no fault.
fn PlainContext.keep(self, entry: Entry) -> Verdict {
  waits_for = @good.continuing_in_quotes(entry.typo)
    else @listed.continuing(entry.typo)
    else @intended.continuing_in_quotes(entry.typo)
  timing: Timing = if waits_for is none { :at_once } else { :at_word_end }
  :kept(Rule(entry.typo, entry.intended, timing), waits_for)
}
