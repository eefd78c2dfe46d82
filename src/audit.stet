// Types on the finished image, to check the two promises that depend on all of the encoder. They're
// proved too, but this looks only at what a typist would see, and guards a build with no proofs.

import ./image { Image }
import ./replay { replay }
import ./screening { Verdict }
import ./typo_list { Entry }

// Whether no good word sets off a correction, even in quotes, and each kept plain typo becomes
// its intended word.
pub fn passes(table: Image, good: [Text], entries: [Entry], verdicts: [Verdict]) -> Bool {
  require entries.size == verdicts.size

  // Erasing the space to add a closing quote saves typing the word again.
  for word in good {
    typed = replay(table, "{word} \u{8}' '{word} \u{8}' ") catch _ { return false }
    if not typed.events.is_empty() { return false }
  }

  for index, entry in entries {
    if verdicts[index] is not :kept(_, _) or entry.is_starred { continue }
    typed = replay(table, "{entry.typo} ") catch _ { return false }
    if typed.screen != "{entry.intended} " { return false }
  }

  true
}
