import ./replay { replay }
import ./samples { Word, numbered_word }

fn compiled(typos: Str, budget: Budget) -> Compilation {
  compile(typo_list.parse(typos), WordList.new(""), budget)
}

test "the rarest typos are dropped until the image fits, and the later line loses a tie" {
  // The header takes 4 bytes, the two fixes 3 each, and the three branches 7, 6 and 6.
  typos = "wierd -> weird 5\nteh -> the 9\nthier -> their 5"
  expect compiled(typos, 29).verdicts is [:kept(_, _), :kept(_, _), :kept(_, _)]
  expect compiled(typos, 29).table.bytes.size == 29
  expect compiled(typos, 28).verdicts is [:kept(_, _), :kept(_, _), :dropped(:no_room)]
  expect compiled(typos, 13).verdicts is [:dropped(:no_room), :kept(_, _), :dropped(:no_room)]
  expect compiled(typos, 4).table.bytes == [0xff, 0xff - 4, 0, 4]
}

test "a typo that can never fit doesn't push out the others" {
  typos = "sig -> {"x".repeat(each(100, 70_000))} 9\nteh -> the 1"
  expect compiled(typos, 100).verdicts is [:dropped(:too_large), :kept(_, _)]
}

test "the largest budget is filled" {
  entries = List.filled_by(8000, n => Entry {
    line: n + 1,
    typo: numbered_word(n),
    intended: numbered_word(n + 8000),
    frequency: 1,
  })

  size = compile(entries, WordList.new(""), 65_535).table.bytes.size
  expect 65_535 - 20 < size <= 65_535
}

data Typo { typo: Word, intended: Word, frequency: Frequency }
type Frequency = Int where 0 <= it <= 3
type SmallBudget = Int where 4 <= it <= 100

fn entries_of(typos: [Typo]) -> List<Entry> {
  List.filled_by(typos.size, at => Entry {
    line: at + 1,
    typo: typos[at].typo.text(),
    intended: typos[at].intended.text(),
    frequency: typos[at].frequency,
  })
}

// Looks only at what the typist sees.
test "good words are left alone, kept typos are corrected, and other words stay as typed" (
  typos: List<Typo>,
  good: List<Word>,
  budget: SmallBudget,
) {
  entries = entries_of(typos)
  good_text = good.map(word => word.text()).join(" ")
  Compilation { table, verdicts } = compile(entries, WordList.new(good_text), budget)
  expect table.bytes.size <= budget
  expect replay(table, good_text + ".").events == []
  for word in good {
    text = word.text()
    expect replay(table, "'{text} {text}' '{text}' ''{text}'' ").events == []
  }

  var corrections = Map<Text, Text>()
  for index, entry in entries {
    if verdicts[index] is not :kept(_, _) { continue }
    expect not corrections.has(entry.typo)
    corrections[entry.typo] = entry.intended
  }

  var typed = "", expected = ""
  for entry in entries {
    typed.add("{entry.typo} {entry.intended}, ")
    var shown = corrections.get(entry.typo) else entry.typo
    if not corrections.has(entry.typo) and has_quotes(entry.typo) {
      shown = shown_by_model(entries, verdicts, good, entry.typo)
    }

    expected.add("{shown} {entry.intended}, ")
  }

  expect replay(table, typed).screen == expected
}

test "an intended word in quotes is left alone, unless the quotes make it a typo" (
  typos: List<Typo>,
) {
  entries = entries_of(typos)
  table = compile(entries, WordList.new(""), 2048).table
  for entry in entries {
    for count in 1..=3 {
      opened = "'".repeat(count) + entry.intended
      quoted = opened + "'".repeat(count)
      if not entries.any(
        other => other.typo.starts_with(opened) and quoted.starts_with(other.typo)
      ) {
        expect replay(table, "{opened} {quoted} ").events == []
      }
    }
  }
}

// The model drops one typo at a time, in the spec's words.
test "the search keeps what dropping the least valuable typo again and again would" (
  typos: List<Typo>,
  budget: SmallBudget,
) {
  (entries, good) = (entries_of(typos), WordList.new(""))
  var left = most_frequent_first(entries, good, budget)
  while encoder.encode(left.map(pair => pair.1)).bytes.size > budget { left.pop() }
  expect_kept(entries, good, budget, left)
}

// Returns the safe typos that fit alone.
fn most_frequent_first(entries: [Entry], good: WordList, budget: Budget) -> List<(Entry, Rule)> {
  var left = List<(Entry, Rule)>()
  for index, verdict in screening.screen(entries, good) {
    if verdict is :kept(safe, _) and encoder.encode([safe]).bytes.size <= budget {
      left.push((entries[index], safe))
    }
  }

  left.sort_by(((entry, _)) => (-entry.frequency, entry.line))
  left
}

fn expect_kept(entries: [Entry], good: WordList, budget: Budget, kept: [(Entry, Rule)]) {
  compilation = compile(entries, good, budget)
  for index, entry in entries {
    expect (compilation.verdicts[index] is :kept(_, _)) == kept.any(pair => pair.0 == entry)
  }
}

test "a plain typo that's dropped for room spares nothing, and one that's kept pays for it" {
  // The headers take 9 bytes, the fixes 6, the two typos 4 and 6, and sparing "usign" takes 5.
  typos = "*ign -> *ing 9\nusignn -> using 1"
  expect compiled(typos, 30).verdicts is [:kept(_, _), :kept(_, _)]
  expect replay(compiled(typos, 30).table, "usign usignn").screen == "usign using"
  expect compiled(typos, 29).verdicts is [:kept(_, _), :dropped(:no_room)]
  expect replay(compiled(typos, 29).table, "usign usignn").screen == "using usingn"
}

// A starred correction mostly has other letters than the typos, or few of those would be kept.
type Line = plain(Typo) | starred(Typo) | starred_alike(Typo)

fn mixed_entries(lines: [Line]) -> List<Entry> {
  text = lines.map(line => match line {
    :plain(each) => "{each.typo.text()} -> {each.intended.text()} {each.frequency}"
    :starred(each) => {
      correction = each.intended.text().replace("a", "x").replace("'", "Y")
      "*{each.typo.text()} -> *{correction} {each.frequency}"
    }
    :starred_alike(each) => "*{each.typo.text()} -> *{each.intended.text()} {each.frequency}"
  })

  typo_list.parse(text.join("\n"))
}

fn good_list(good: [Word]) -> WordList { WordList.new(good.map(word => word.text()).join("\n")) }

fn in_all_quotes(word: Str) -> List<Text> {
  List.filled_by(8, count => "'".repeat(count) + word + "'".repeat(7))
}

// Returns the plain line that a starred typo acts as, if one fires just as `typed` is complete.
fn acts_as(kept: [Entry], listed: [Text], typed: Str) -> (Text, Text)? {
  if listed.any(word => word.starts_with(typed)) { return none }
  if kept.any(entry => not entry.is_starred and entry.typo.starts_with(typed)) { return none }
  for entry in kept {
    if entry.is_starred and typed.strip_suffix(entry.typo) is some(start) and not start.has('\'') {
      return ("{typed}", start + entry.intended)
    }
  }

  none
}

// The model gives a word the plain rule that each starred typo would act as. It never puts a
// starred rule in an image.
test "the first typo that fires corrects a word, and a starred one acts as a plain one would" (
  lines: List<Line>,
  good: List<Word>,
  others: List<(Word, Word)>,
  budget: SmallBudget?,
) {
  entries = mixed_entries(lines)
  Compilation { table, verdicts } = compile(entries, good_list(good), budget else 2048)
  var kept = List<Entry>(), plain_rules = List<Rule>()
  var listed = good.flat_map(word => in_all_quotes(word.text().trim_chars("'")))
  var words = others.map(((start, end)) => start.text() + end.text())
  for index, entry in entries {
    if not entry.is_starred { listed.append(in_all_quotes(entry.intended)) }
    for start in ["", "a", "ba"] { words.push(start + entry.typo + "b") }
    :kept(rule, _) = verdicts[index] else continue
    kept.push(entry)
    if not entry.is_starred { plain_rules.push(rule) }
  }

  for word in words + listed + kept.map(entry => entry.typo) {
    var rules = copy plain_rules
    for size in 1..=word.size {
      if acts_as(kept, listed, word[..size]) is some((typo, intended)) {
        rules.push(Rule(typo, intended, :at_once))
      }
    }

    typed = "{word} {word.upper_ascii()}.{word[..1].upper_ascii()}{word[1..]}x\u{8}\n"
    plain = encoder.encode(rules)
    expect replay(as_before_quotes(table), typed) == replay(as_before_quotes(plain), typed)
    expect has_quotes(word) or replay(table, typed) == replay(plain, typed)
  }
}

fn has_quotes(word: Str) -> Bool { word.trim_chars("'") != word }

// The same table, for a keyboard that never looks inside quotes.
fn as_before_quotes(table: Image) -> Image {
  Image.new(u16(table.bytes.size).be_bytes().list() + table.bytes[2..])
}

// Types a word in small letters and then a space, and returns what the word has become. This
// follows the rules for quotes in README.md and NOTES.md, and has no image and no exceptions.
fn shown_by_model(entries: [Entry], verdicts: [Verdict], good: [Word], word: Str) -> Text {
  var kept = List<Entry>(), patterns = List<Text>(), intended = List<Text>()
  var plain = Map<Text, Text>()  // what each kept plain typo's pattern becomes
  for index, entry in entries {
    if not entry.is_starred { intended.push(entry.intended) }
    :kept(_, waits_for) = verdicts[index] else continue
    kept.push(entry)
    pattern = entry.typo + if waits_for is none { "" } else { " " }
    patterns.push(pattern)
    if not entry.is_starred { plain[pattern] = entry.intended }
  }

  listed = (intended + good.map(each => "{each.text().trim_chars("'")}")).flat_map(
    each => in_all_quotes(each)
  )
  for size in 1..=word.size {
    (so_far, rest) = (word[..size], word[size..])
    if at_once(kept, plain, listed, so_far) is some(fixed) { return fixed + rest }

    inside = so_far.trim_chars("'")
    is_protected =
      listed.any(each => each.starts_with(so_far)) or patterns.any(each => each.starts_with(so_far))
    if size <= 30
        and not so_far.ends_with("'")
        and not is_protected
        and at_once(kept, plain, listed, inside) is some(fixed) {
      return so_far[..size - inside.size] + fixed + rest
    }
  }

  if plain.get("{word} ") is some(fixed) { return fixed }
  inside = word.trim_chars("'")
  fixed = plain.get("{inside} ") else return word
  is_intended = intended.any(each => each.trim_chars("'") == inside and word.contains(each))
  if word.size > 30 or is_intended { word } else { word.replace(inside, fixed) }
}

fn at_once(kept: [Entry], plain: Map<Text, Text>, listed: [Text], typed: Str) -> Text? {
  if plain.get(typed) is some(fixed) { return fixed }
  acts_as(kept, listed, typed).map(((_, intended)) => intended)
}

test "a word in quotes is corrected inside them, unless it's an intended word or a longer typo" (
  lines: List<Line>,
  good: List<Word>,
  budget: SmallBudget?,
) {
  entries = mixed_entries(lines)
  Compilation { table, verdicts } = compile(entries, good_list(good), budget else 2048)
  for entry in entries {
    typo = entry.typo
    inside = typo.trim_chars("'")
    intended = entry.intended.lower_ascii()
    words: List<Text> = [
      typo,
      "'{typo}'",
      "'{inside}",
      "{inside}'",
      "''{inside}''",
      "'b{typo}a",
      "'{intended}",
    ]
    for word in words {
      expect replay(table, "{word} ").screen == shown_by_model(entries, verdicts, good, word) + " "
    }
  }
}

type QuoteCount = Int where 0 <= it <= 11

test "if no typo or intended word has an apostrophe at an end, quotes change nothing, in any case" (
  lines: List<Line>,
  good: List<Word>,
  opening: QuoteCount,
  closing: QuoteCount,
) {
  entries = mixed_entries(lines).filter(entry => {
    not has_quotes(entry.typo) and (entry.is_starred or not has_quotes(entry.intended))
  })

  table = compile(entries, good_list(good), 2048).table
  (before, after) = ("'".repeat(opening), "'".repeat(closing))
  for entry in entries {
    word = if entry.is_starred { "ab{entry.typo}" } else { entry.typo }
    for typed in [word, word.upper_ascii(), word[..1].upper_ascii() + word[1..]] {
      shown = replay(table, "{typed}.").screen.trim_suffix(".")
      expect replay(table, "({before}{typed}{after})").screen == "({before}{shown}{after})"
    }
  }
}

type Case = small | capital
type Cases = List<Case> where 1 <= it.size <= 5

// The cases repeat if the word is longer.
fn in_cases(word: Str, cases: Cases) -> Text {
  List
    .filled_by(word.size, at => match cases[at % cases.size] {
      :small => word[at]
      :capital => word[at].upper_ascii()
    })
    .into_text_lossy()
}

test "a starred typo only fires in small letters, in capitals or after a first capital" (
  lines: List<Line>,
  cases: Cases,
) {
  entries = mixed_entries(lines)
  Compilation { table, verdicts } = compile(entries, WordList.new(""), 2048)
  plain = encoder.encode(
    verdicts.filter_map(verdict => if verdict is :kept(rule, _) and rule.star is none {
      rule
    } else {
      none
    })
  )

  for entry in entries {
    for start in ["", "b", "ba", "'", "''b"] {
      word = start + entry.typo
      typed = in_cases(word, cases)
      fired = replay(table, typed).events.map(event => event.column)
      fired_in_small = replay(table, word).events.map(event => event.column)
      if fired_in_small.any(column => column < word.size) { continue }
      letters = typed.replace("'", "")
      is_usual = letters.is_empty()
        or letters == letters.upper_ascii()
        or letters[1..] == letters[1..].lower_ascii()
      if is_usual {
        expect fired == fired_in_small
      } else {
        expect fired.is_empty() or replay(table, typed) == replay(plain, typed)
      }
    }
  }
}

test "apart from room, starred lines don't change a plain typo's verdict" (
  lines: List<Line>,
  good: List<Word>,
) {
  entries = mixed_entries(lines)
  plain = entries.filter(entry => not entry.is_starred)
  var verdicts = List<Verdict>()
  for index, verdict in compile(entries, good_list(good), 65_535).verdicts {
    if not entries[index].is_starred { verdicts.push(verdict) }
  }

  expect verdicts == compile(plain, good_list(good), 65_535).verdicts
}

test "a starred typo is dropped for the first line that it's part of" (lines: List<Line>) {
  entries = mixed_entries(lines)
  starred = entries.filter(entry => entry.is_starred)
  for index, verdict in compile(entries, WordList.new(""), 65_535).verdicts {
    if not entries[index].is_starred { continue }
    typo = entries[index].typo
    first = starred.first_where(
      other => (other.typo != typo and other.typo.contains(typo))
        or other.intended.lower_ascii().contains(typo)
    )

    expect (if verdict is :dropped(:part_of(line)) { line } else { none }) == first?.line
  }
}

// The model tries one typo at a time, as rule 5 in NOTES.md says.
test "starred and plain typos share one budget and one ranking" (
  lines: List<Line>,
  good: List<Word>,
  budget: SmallBudget,
) {
  entries = mixed_entries(lines)
  var kept = List<(Entry, Rule)>()
  for (entry, safe) in most_frequent_first(entries, good_list(good), budget) {
    if encoder.encode(kept.map(pair => pair.1) + [safe]).bytes.size <= budget {
      kept.push((entry, safe))
    } else if not entry.is_starred {
      break
    }
  }

  expect_kept(entries, good_list(good), budget, kept)
}

// Few budgets are just too small for a starred typo, so this tries a range of them.
test "deleting the starred lines that were dropped makes room for nothing more" (
  lines: List<Line>,
  good: List<Word>,
) {
  (entries, listed) = (mixed_entries(lines), good_list(good))
  for budget in 16..48 by 2 {
    Compilation { table, verdicts } = compile(entries, listed, budget)
    var left = List<Entry>()
    for index, entry in entries {
      if not entry.is_starred or verdicts[index] is :kept(_, _) { left.push(entry) }
    }

    expect compile(left, listed, budget).table.bytes == table.bytes
  }
}
