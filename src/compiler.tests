import ./replay { replay }
import ./samples { Word, numbered_word }

fn compiled(typos: Str, budget: Budget) -> Compilation {
  compile(typo_list.parse(typos), WordList.new(""), budget)
}

test "the rarest typos are dropped until the image fits, and the later line loses a tie" {
  // The header takes 4 bytes, the two fixes 3 each, and the three branches 7, 6 and 6.
  typos = "wierd -> weird 5\nteh -> the 9\nthier -> their 5"
  expect compiled(typos, 29).verdicts is [:kept(_, _), :kept(_, _), :kept(_, _)]
  expect compiled(typos, 29).table.bytes.size == 29
  expect compiled(typos, 28).verdicts is [:kept(_, _), :kept(_, _), :dropped(:no_room)]
  expect compiled(typos, 13).verdicts is [:dropped(:no_room), :kept(_, _), :dropped(:no_room)]
  expect compiled(typos, 4).table.bytes == [0, 4, 0, 4]
}

test "a typo that can never fit doesn't push out the others" {
  typos = "sig -> {"x".repeat(each(100, 70_000))} 9\nteh -> the 1"
  expect compiled(typos, 100).verdicts is [:dropped(:too_large), :kept(_, _)]
}

test "the largest budget is filled" {
  entries = List.filled_by(8000, n => Entry {
    line: n + 1,
    typo: numbered_word(n),
    intended: numbered_word(n + 8000),
    frequency: 1,
  })

  size = compile(entries, WordList.new(""), 65_535).table.bytes.size
  expect 65_535 - 20 < size <= 65_535
}

data Typo { typo: Word, intended: Word, frequency: Frequency }
type Frequency = Int where 0 <= it <= 3
type SmallBudget = Int where 4 <= it <= 100

fn entries_of(typos: [Typo]) -> List<Entry> {
  List.filled_by(typos.size, at => Entry {
    line: at + 1,
    typo: typos[at].typo.text(),
    intended: typos[at].intended.text(),
    frequency: typos[at].frequency,
  })
}

// Looks only at what the typist sees.
test "good words are left alone, kept typos are corrected, and other words stay as typed" (
  typos: List<Typo>,
  good: List<Word>,
  budget: SmallBudget,
) {
  entries = entries_of(typos)
  good_text = good.map(word => word.text()).join(" ")
  Compilation { table, verdicts } = compile(entries, WordList.new(good_text), budget)
  expect table.bytes.size <= budget
  expect replay(table, good_text + ".").events == []
  for word in good {
    text = word.text()
    expect replay(table, "'{text} {text}' '{text}' ''{text}'' ").events == []
  }

  var corrections = Map<Text, Text>()
  for index, entry in entries {
    if verdicts[index] is not :kept(_, _) { continue }
    expect not corrections.has(entry.typo)
    corrections[entry.typo] = entry.intended
  }

  var typed = "", expected = ""
  for entry in entries {
    typed.add("{entry.typo} {entry.intended}, ")
    expected.add("{corrections.get(entry.typo) else entry.typo} {entry.intended}, ")
  }

  expect replay(table, typed).screen == expected
}

test "an intended word in quotes is left alone, unless the quotes make it a typo" (
  typos: List<Typo>,
) {
  entries = entries_of(typos)
  table = compile(entries, WordList.new(""), 2048).table
  for entry in entries {
    for count in 1..=3 {
      opened = "'".repeat(count) + entry.intended
      quoted = opened + "'".repeat(count)
      if not entries.any(
        other => other.typo.starts_with(opened) and quoted.starts_with(other.typo)
      ) {
        expect replay(table, "{opened} {quoted} ").events == []
      }
    }
  }
}

// The model drops one typo at a time, in the spec's words.
test "the search keeps what dropping the least valuable typo again and again would" (
  typos: List<Typo>,
  budget: SmallBudget,
) {
  entries = entries_of(typos)
  var left = List<(Entry, Rule)>()
  for index, verdict in screening.screen(entries, WordList.new("")) {
    if verdict is :kept(safe, _) and encoder.encode([safe]).bytes.size <= budget {
      left.push((entries[index], safe))
    }
  }

  left.sort_by(((entry, _)) => (-entry.frequency, entry.line))
  while encoder.encode(left.map(pair => pair.1)).bytes.size > budget { left.pop() }

  compilation = compile(entries, WordList.new(""), budget)
  for index, entry in entries {
    expect (compilation.verdicts[index] is :kept(_, _)) == left.any(pair => pair.0 == entry)
  }
}
