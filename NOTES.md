# Notes

## Open questions about the spec
There are none.

## Rules that must always hold
1. No correction, starred or plain, fires while I type a word on a good list that was accepted, or
   an intended word, even in quotes, unless the quotes make an intended word a plain typo. An
   invisible character that README.md names never splits a good word or an intended one.
2. Every plain typo that's kept becomes exactly the word that I meant.
3. The image is never larger than my budget.
4. Every typo in my file is kept or listed with its reason, whether lines end with LF, CR LF or CR.
5. A typo is only dropped for room if it doesn't fit along with the more frequent ones that are
   kept, or if a more frequent plain typo didn't. After that plain one, no typo of either kind is
   kept, even if it would fit. A starred typo that doesn't fit never costs another typo its room.
6. A correction never erases anything before the word that I'm typing.
7. A starred typo that's kept is corrected wherever README.md and the rules below say, and the
   letters before it stay as I typed them.
8. When a word in quotes is corrected, the quotes around it are still there, as I typed them. An
   apostrophe that's part of the typo isn't one of those.
9. The firmware sends just what `replay` shows.

## Other rules
These add to SPEC.md and README.md.

### Words
- A word is a run of letters, apostrophes, digits, underscores and characters outside ASCII. Any
  other key ends it. So a good word with a hyphen protects both its halves, and `*tino` leaves
  `x2tino`, `my_natino` and `l'natino` alone.
- In the good list, a curly apostrophe counts as a straight one, and any other character outside
  ASCII that isn't a letter separates words, unless it's one for which the list is refused.
- A good word counts with any number of apostrophes at each end, so the typo `were'` is dropped if
  the list has `were`, and `goin` is if it has `goin'`.
- The intended words of every plain line count as good words, even if that line is dropped. But
  their apostrophes count as written, so `its' -> its` is kept unless `its` is on the good list. A
  starred correction gives no intended words.
- Typos and good words match in either case, so a typo that differs from its correction only in case
  is dropped. A first capital comes after any apostrophes, as in `'Tis`. A word of two or more
  capitals stays in capitals, so with `URSL -> URLs`, typing `URSL` gives `URLS`.

### Lines of typos
- A typo, after any star, has 1 to 30 of the letters a to z and apostrophes. A correction is
  printable ASCII, with single spaces between its words. Any other is dropped, but a malformed line
  stops the compile.
- A line whose typo begins with `*` is malformed unless its correction does too, and both go on.
- In README.md's rule for a `#` after the arrow, the correction's first word ends at a space or a
  tab, and a digit before the arrow doesn't count. So `c3 -> C#` isn't malformed.
- If several lines have the same typo, only the most frequent is used, and their frequencies aren't
  added. Here and at the budget's edge, the earlier line wins a tie. `*tino` and `tino` are
  different typos.
- A starred typo isn't dropped for being a good or intended word. When it's looked for within the
  starred lines, case doesn't matter, and dropped lines count too.
- A typo is kept with all the spared words and exceptions for quotes that it needs, or is dropped.
  One that wouldn't fit even alone is dropped first, however frequent it is, and costs no other typo
  its room. "Alone" counts what it needs for good and intended words, and not for other typos.

### When a correction fires
- A plain typo waits for the key that ends the word if a longer plain typo begins with it, or if a
  good or intended word, after any number of opening single quotes, begins with it and goes on. So
  `'em` waits for the intended word `email`, but not for `em`. A starred typo never waits.
- The key that sets off a correction is held back, so Enter is sent after the corrected word. That
  key doesn't count toward the word's 30 characters if it ends the word. Any closing quotes are
  erased and typed again.
- A word is corrected at most once, by the first typo that fires, so erasing a correction and typing
  the typo again keeps it. A typo with its own apostrophe comes before one that's inside the quotes.
- A typo in quotes is left alone where they may be an intended word's own apostrophes. With the
  intended word `'twas`, a `twa` that doesn't wait is left alone after one or more opening quotes,
  whatever comes next. With `goin'`, a waiting `goin` is left alone before one or more closing ones.
- It's also left alone where the word so far, with just those quotes, begins a longer typo that's
  kept, plain or starred. With the typo `'twsa`, `tw` is left alone in `'tw`, but not in `''tw`.

### The commands
- The report names one word that a typo waits for: a good word if there is one, or else a longer
  typo or an intended word, or else an intended word after the fewest quotes.
- The report counts the different beginnings of good and intended words, in small letters, that a
  kept starred typo spares, and names the first in ASCII order. One counts even if it's also a plain
  typo. A count of 1,000 or more has commas, as the totals do. Exceptions for quotes aren't listed.
- `compile` refuses an `--out` that's one of its inputs. That, or a file that can't be read as
  UTF-8, is reported ahead of a good list's refused character. So a UTF-16 list exits with 2 if its
  bytes aren't valid UTF-8.
- Only `--good` may be repeated. Any other option is refused if it's given twice.
- In `replay`'s input, a CR is a key like any other, and only an LF begins a new line.
- `replay` and `export` check an image's header, and `replay` reports other damage only if a lookup
  runs into something impossible.
