# Notes

## Open questions about the spec
- Should a starred typo that would fit be kept after a more frequent plain one that didn't? For now
  it isn't. The owner said that the first plain typo that doesn't fit ends it for both kinds, and
  that's taken to come before the rule that a starred typo is only dropped if it doesn't fit.

## Rules that must always hold
1. No correction, starred or plain, fires while I type a word on a good list that was accepted, or
   an intended word, even in quotes, unless the quotes make an intended word a plain typo. An
   invisible character that README.md names never splits a good word or an intended one.
2. Every plain typo that's kept becomes exactly the word that I meant.
3. The image is never larger than my budget.
4. Every typo in my file is kept or listed with its reason, whether lines end with LF, CR LF or CR.
5. A typo is only dropped for room if it doesn't fit along with the more frequent ones that are
   kept, or if a more frequent plain typo didn't. A starred typo that doesn't fit never costs
   another typo its room, and a plain one is never dropped to keep a rarer one.
6. A correction never erases anything before the word that I'm typing.
7. A starred typo that's kept is corrected wherever the rules below say, and the letters before it
   stay as I typed them.
8. When a word in quotes is corrected, the quotes around it are still there, as I typed them. An
   apostrophe that's part of the typo isn't one of those.
9. The firmware sends just what `replay` shows.

## Other rules
- A word is a run of letters, apostrophes, digits, underscores and characters outside ASCII. Any
  other key ends it. So a good word with a hyphen protects both its halves.
- A plain typo has to begin the word, after any single quotes. `thier` leaves `wealthier` alone,
  whether or not that's on the good list, and a typo in curly quotes, `“teh”`, isn't corrected.
- A typo is corrected at its last letter. But if a good word begins with a plain one, as `Tehran`
  does with `teh`, the typo is kept and its correction waits for the key that ends the word.
- A good word counts with any number of apostrophes at each end, both on the list and when it's
  typed. `‘form’` protects `form`, and `were` protects `'as you were'`. So the typo `were'` is then
  listed as dropped, as `goin` is if the list has `goin'`.
- In the good list, a curly apostrophe counts as a straight one, and any other character outside
  ASCII that isn't a letter separates words, unless it's one for which the list is refused.
- A file that can't be read as UTF-8, or an `--out` that's an input, is reported ahead of a good
  list's refused character. So a UTF-16 list exits with 2 if its bytes aren't valid UTF-8.
- A typo has 1 to 30 of the letters a to z and apostrophes, and a correction is printable ASCII, with
  single spaces between its words. Any other is dropped, but a malformed line stops the compile.
- In README.md's rule for a `#` after the arrow, the correction's first word ends at a space or a
  tab, and a digit before the arrow doesn't count. So `c3 -> C#` isn't malformed.
- Typos and good words match in either case. A correction keeps a first capital, which comes after
  any apostrophes, as in `'Tis`. It keeps a word of two or more capitals in capitals. A typo that
  differs from its correction only in case is dropped.
- A typo's case on its line doesn't matter, and a correction's own capitals are always typed. With
  `Teh -> The`, typing `teh` gives `The`, and with `URSL -> URLs`, typing `URSL` gives `URLS`.
- The intended words of every plain line count as good words, even if that line is dropped. But
  their apostrophes count as written, so `its' -> its` is kept unless `its` is on the good list.
- A plain typo also waits for the word's end if a longer plain typo begins with it, or if an
  intended word, after any number of opening single quotes, begins with it and goes on. So `'em`
  waits for the intended word `email`, but not for `em`.
- The report names one word that a typo waits for: a good word if there is one, or else a longer
  typo or an intended word, or else an intended word after the fewest quotes.
- If several lines have the same typo, only the most frequent is used, and their frequencies aren't
  added. Here and at the budget's edge, the earlier line wins a tie.
- A typo's value is its frequency alone. Once a plain typo doesn't fit, every rarer typo of both
  kinds is told that there's no room left, even one that would fit in the bytes that remain.
- A typo that wouldn't fit in the budget even alone is dropped first, however frequent it is.
- The key that sets off a correction is held back, so Enter is sent after the corrected word.
- A word is corrected at most once, by the first typo that fires, so erasing a correction and typing
  the typo again keeps it.
- In `replay`'s input, a CR is a key like any other, and only an LF begins a new line.
- An image has no checksum. `replay` and `export` check its header, and `replay` reports other
  damage only if a lookup runs into something impossible.
- `compile` refuses an `--out` that's one of its inputs, and replaces the old image all at once.
- Only `--good` may be repeated. Any other option is refused if it's given twice.
- `--quiet` leaves out the report's line of totals, and nothing else.

## Rules for starred typos
- In `*tino -> *tion`, the `*` stands for any letters a to z that begin the word, or none. So
  `x2tino`, `my_natino` and `l'natino` are left alone. `*tino` and `tino` are different typos.
- What follows the `*` has a typo's usual limits. The line is malformed if nothing follows it, as it
  is with no typo at all, or unless the correction begins with `*` and goes on.
- A starred typo is corrected at its last letter, just as the whole word's plain typo would be, and
  never waits. It has to end within the word's first 30 characters.
- It doesn't fire if the word so far is the whole or the beginning of a good or intended word, with
  any number of single quotes at each end, or of a plain typo that's kept.
- Nor does it fire if the word so far has both a small letter and a capital that isn't its first
  letter, whatever its single quotes. A plain typo is corrected in any mix of capitals.
- It isn't dropped for being a good or intended word. In place of those reasons, it's dropped if
  it's found, in either case, within a longer starred typo or any starred correction, even its own
  or a dropped line's. The report names the first such line.
- A starred correction gives no intended words. Apart from room, starred lines don't change a plain
  typo's verdict or timing.
- Both kinds share one budget and one ranking. A starred typo is kept with all that it spares, or is
  dropped. "Alone" means with the good and intended words that it spares, and no plain typo.
- The report counts the different beginnings of good and intended words, in small letters, that a
  kept starred typo spares, and names the first in ASCII order. One counts even if it's also a plain
  typo. A count of 1,000 or more has commas, as the totals do.
- A list with no starred typo gives an image that the firmware from before starred typos can read.

## Rules for words in single quotes
- A word may have any number of straight single quotes at either end. What's between them is
  corrected as it would be with none, by a plain or a starred typo, and with the same capitals. An
  apostrophe inside a word is part of it, so `l'adn` and a waiting `teh's` are left alone.
- A typo that waits is corrected at the key that ends the word, and the closing quotes are erased
  and typed again. `replay` shows the word with its quotes.
- The word so far can have at most 30 characters, counting its quotes but not the key that ends it.
- An apostrophe at an end of the word so far is only taken as a typo's own if there are no other
  quotes. So `'em` doesn't fire in `''em`, nor `*s'` in `'cats'`. Such a typo comes before one
  that's inside the quotes.
- A typo in quotes isn't corrected where that would break rule 1 or 2. With `tis -> 'tis`, typing
  `'tis` changes nothing, since it's an intended word. The next two rules give the cases.
- A typo in quotes is left alone where they may be an intended word's own apostrophes. With the
  intended word `'twas`, a `twa` that doesn't wait is left alone after one or more opening quotes,
  whatever comes next. With `goin'`, a waiting `goin` is left alone before one or more closing ones.
- It's also left alone where the word so far, with just those quotes, begins a longer typo that's
  kept, plain or starred. With the typo `'twsa`, `tw` is left alone in `'tw`, but not in `''tw`.
- Those exceptions take room, and a typo is kept with all that it needs, or is dropped. "Alone"
  counts the ones for intended words. The report doesn't list them.
- An image that was compiled before this has no exceptions, so it corrects nothing inside quotes.
