// Words what a command did, for the person who ran it.

import printf
import ./compiler { Budget, Compilation }
import ./image
import ./screening { Reason }
import ./typo_list { Entry }

// Has a line for each typo that was dropped or has to wait, and then the totals.
pub fn of_compilation(entries: [Entry], compilation: Compilation, budget: Budget) -> Text {
  require entries.size == compilation.verdicts.size

  var waiting = "", dropped = "", kept_count = 0
  for index, entry in entries {
    match compilation.verdicts[index] {
      :kept(_, waits_for) => {
        kept_count += 1
        if waits_for is some(word) { waiting.add(note(entry, "\"{word}\" begins with it")) }
      }
      :dropped(reason) => dropped.add(note(entry, explain(reason)))
    }
  }

  totals = "Kept {kept_count.with_commas()} of {entries.size.with_noun("typo", "typos")}, "
    + "in {compilation.table.bytes.size.with_commas()} of {budget.with_commas()} bytes.\n"
  section("Corrected only when the word ends:", waiting) + section("Dropped:", dropped) + totals
}

fn section(title: Str, lines: Str) -> Text {
  if lines.is_empty() { "" } else { "{title}\n{lines}\n" }
}

fn note(entry: Entry, remark: Str) -> Text {
  printf.replace_control_chars("  line {entry.line}: {entry.typo} -> {entry.intended}: {remark}")
    + "\n"
}

fn explain(reason: Reason) -> Text {
  match reason {
    :unmatchable_key => "a typo can only have the letters a to z and apostrophes"
    :too_long => "it's longer than {image.max_typo_size} letters"
    :good_word => "it's on the good list"
    :intended_word(line) => "it's an intended word on line {line}"
    :outranked(line) => "line {line} has the same typo, and is at least as frequent"
    :untypable_correction => "a correction can only have printable ASCII"
    :too_large => "it wouldn't fit in the budget even alone"
    :no_room => "there's no room left in the budget"
  }
}
