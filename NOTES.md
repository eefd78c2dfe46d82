# Notes

## Open questions about the spec
None.

## Rules that must always hold
1. No correction fires while I type a word on a good list that was accepted, even in quotes, and an
   invisible character that README.md names never splits one of its words.
2. Every typo that's kept becomes exactly the word that I meant.
3. The image is never larger than my budget.
4. Every typo in my file is kept or listed with its reason, whether lines end with LF, CR LF or CR.
5. A typo is only dropped for room if it doesn't fit along with all that are more frequent, and
   never to keep a rarer one.
6. A correction never erases anything before the word that I'm typing.

## Other rules
- A word is a run of letters, apostrophes, digits, underscores and characters outside ASCII. Any
  other key ends it. So a good word with a hyphen protects both its halves.
- A typo has to begin the word. `thier` leaves `wealthier` alone, whether or not that's on the good
  list, and a typo in quotes, `'teh'` or `“teh”`, isn't corrected.
- A typo is corrected at its last letter. But if a good word begins with it, as `Tehran` does with
  `teh`, the typo is kept and its correction waits for the key that ends the word.
- A good word counts with any number of apostrophes at each end, both on the list and when it's
  typed. `‘form’` protects `form`, and `were` protects `'as you were'`. So the typo `were'` is then
  listed as dropped, as `goin` is if the list has `goin'`.
- In the good list, a curly apostrophe counts as a straight one, and any other character outside
  ASCII that isn't a letter separates words, unless it's one for which the list is refused.
- A file that can't be read as UTF-8, or an `--out` that's an input, is reported ahead of a refused
  character. So a UTF-16 list exits with 2 if its bytes aren't valid UTF-8.
- A typo has 1 to 30 of the letters a to z and apostrophes, and a correction is printable ASCII, with
  single spaces between its words. Any other is dropped, but a malformed line stops the compile.
- A line with a `#` after a number is malformed, since that looks like a comment. So a correction
  can be `C#` or `#include`, but not `Route 66 #4`.
- Typos and good words match in either case. A correction keeps a first capital, which comes after
  any apostrophes, as in `'Tis`. It keeps a word of two or more capitals in capitals. A typo that
  differs from its correction only in case is dropped.
- A typo's case on its line doesn't matter, and a correction's own capitals are always typed. With
  `Teh -> The`, typing `teh` gives `The`, and with `URSL -> URLs`, typing `URSL` gives `URLS`.
- The intended words of every line count as good words, even if that line is dropped. But their
  apostrophes count as written, so `its' -> its` is kept unless `its` is on the good list.
- A correction also waits for the word's end if a longer typo begins with its typo, or if an
  intended word, after any number of opening single quotes, begins with it and goes on. So `'em`
  waits for the intended word `email`, but not for `em`.
- The report names one word that a typo waits for: a good word if there is one, or else a longer
  typo or an intended word, or else an intended word after the fewest quotes.
- If several lines have the same typo, only the most frequent is used, and their frequencies aren't
  added. Here and at the budget's edge, the earlier line wins a tie.
- A typo's value is its frequency alone. Typos are dropped from the rarest up, so a rarer one never
  uses the bytes that are left when a more frequent one didn't fit.
- A typo that wouldn't fit in the budget even alone is dropped first, however frequent it is.
- The key that sets off a correction is held back, so Enter is sent after the corrected word.
- A word is corrected at most once, so erasing a correction and typing the typo again keeps it.
- In `replay`'s input, a CR is a key like any other, and only an LF begins a new line.
- An image has no checksum. `replay` and `export` check its header, and `replay` reports other
  damage only if a lookup runs into something impossible.
- `compile` refuses an `--out` that's one of its inputs, and replaces the old image all at once.
- Only `--good` may be repeated. Any other option is refused if it's given twice.
