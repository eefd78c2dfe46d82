// Words what a command did, for the person who ran it.

import printf
import ./compiler { Budget, Compilation }
import ./image
import ./replay { Replay }
import ./screening { Reason }
import ./typo_list { Entry }

// Has a line for each typo that has to wait, spares a word or was dropped, and then the totals,
// unless it's quiet.
pub fn of_compilation(
  entries: [Entry],
  compilation: Compilation,
  budget: Budget,
  is_quiet: Bool,
) -> Text {
  require entries.size == compilation.verdicts.size

  // Each typo that's dropped has its line, after the heading.
  claim every index, verdict in compilation.verdicts {
    if verdict is :dropped(reason) {
      has_under(result.bytes, "Dropped:\n", note(entries[index], explain(reason)).bytes)
    }
  }

  var waiting = "", sparing = "", dropped = "", kept_count = 0
  for index, entry in entries {
    invariant every at in 0..index {
      if compilation.verdicts[at] is :dropped(reason) {
        not dropped.is_empty() and dropped.contains(note(entries[at], explain(reason)))
      }
    }

    match compilation.verdicts[index] {
      :kept(kept, waits_for) => {
        kept_count += 1
        if waits_for is some(word) { waiting.add(note(entry, "\"{word}\" begins with it")) }
        if kept.star is some(star) and spares(star.spared) is some(remark) {
          sparing.add(note(entry, remark))
        }
      }
      :dropped(reason) => dropped.add(note(entry, explain(reason)))
    }
  }

  var totals = ""
  if not is_quiet {
    totals = "Kept {kept_count.with_commas()} of {entries.size.with_noun("typo", "typos")}, "
      + "in {compilation.table.bytes.size.with_commas()} of {budget.with_commas()} bytes.\n"
  }

  opening = section("Corrected only when the word ends:", waiting)
    + section("Corrected except in listed words:", sparing)
  spec before = opening.bytes
  whole = opening + section("Dropped:", dropped) + totals
  prove every line: Text {
    if not dropped.is_empty() and dropped.contains(line) {
      has_under(whole.bytes, "Dropped:\n", line.bytes)
    }
  } by {
    stays_under(before, "Dropped:\n", dropped.bytes, "\n".bytes + totals.bytes, line.bytes)
  }

  whole
}

spec fn has_under(text: [u8], heading: [u8], line: [u8]) -> Bool {
  any at in 0..=text.size {
    appears_at(text, heading, at) and text[at + heading.size..].contains(line)
  }
}

proof fn stays_under(before: [u8], heading: [u8], lines: [u8], after: [u8], line: [u8]) {
  require lines.contains(line)
  claim has_under(before + heading + lines + after, heading, line)

  text = before + heading + lines + after
  prove appears_at(text, heading, before.size)
}

fn section(title: Str, lines: Str) -> Text {
  if lines.is_empty() { "" } else { "{title}\n{lines}\n" }
}

fn note(entry: Entry, remark: Str) -> Text {
  written = "{entry.star()}{entry.typo} -> {entry.star()}{entry.intended}"
  printf.replace_control_chars("  line {entry.line}: {written}: {remark}") + "\n"
}

fn spares(beginnings: [List<u8>]) -> Text? {
  first = try beginnings.min()
  more = beginnings.size - 1
  "spares {quoted(first)}" + if more == 0 { "" } else { " and {more.with_commas()} more" }
}

fn explain(reason: Reason) -> Text {
  match reason {
    :unmatchable_key => "a typo can only have the letters a to z and apostrophes"
    :too_long => "it's longer than {image.max_typo_size} letters"
    :good_word => "it's on the good list"
    :quoted_good_word => "it's on the good list, apart from the apostrophes at its ends"
    :intended_word(line) => "it's an intended word on line {line}"
    :part_of(line) => "it's part of line {line}"
    :outranked(line) => "line {line} has the same typo, and is at least as frequent"
    :untypable_correction => "a correction can only have printable ASCII"
    :too_large => "it wouldn't fit in the budget even alone"
    :no_room => "there's no room left in the budget"
  }
}

// Has a line for each correction, and then the text that the typist would end up with.
pub fn of_replay(replayed: Replay) -> Text {
  var out = ""
  for event in replayed.events {
    sent = event.correction
    backspaces = sent.backspaces.with_noun("backspace", "backspaces")
    out.add("{event.line}:{event.column}: {quoted(sent.typo)} sends {backspaces}")
    out.add(if sent.letters.is_empty() { "\n" } else { " and {quoted(sent.letters)}\n" })
  }

  out.add(
    "After {replayed.events.size.with_noun("correction", "corrections")}, the screen shows:\n"
  )
  out.add(replayed.screen)
  if not out.ends_with("\n") { out.add("\n") }
  out
}

fn quoted(keys: [u8]) -> Text {
  var out = "\""
  for key in keys {
    match key {
      '\n' => out.add("\\n")
      '\r' => out.add("\\r")
      '\t' => out.add("\\t")
      '"' | '\\' => out.add("\\{Char(key)}")
      ' '..='~' => out.push_char(Char(key))
      else => out.add("\\x{key.hex(2)}")
    }
  }

  out + "\""
}
