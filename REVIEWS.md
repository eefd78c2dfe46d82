# Reviews

## 2027-01-09, after typos in single quotes (081bdb8)
No bug was found.

### What was tried
- 1,200 random lists, full of apostrophes and stars, against a model written from the rules in
  NOTES.md. That was 5 million words, in three cases and with up to 53 quotes around them. The
  firmware sent what `replay` did, with backspaces too, and a tenth of the lists were compiled at
  every budget up to their size.
- The same lists on the program from before quotes. Its reports and corrections are unchanged, and
  its images replay as they did. One new image was also tried on the old firmware.
- Files that are empty, cut short, piped, linked, given twice, or replaced during a replay, and a
  full disk. None of 3,000 damaged images crashed `replay`.
- A million copies of one line, a correction of 5 MB, 100,000 typos that begin with an apostrophe,
  and a starred typo with 29 of them against 500,000 good words. The slowest took 4 seconds.

### For the owner to decide
Each of these was seen, and follows README.md or NOTES.md, but could hurt a typist. Worst first.

1. **Should more invisible characters be refused in a good list?** With `teh -> the`, and `Tehran`
   listed with U+202C, U+034F or U+FE0F after its `e`, the compile says nothing, and typing `Tehran`
   gives `Theran`. Only eight are refused. A ligature does the same: with `fi -> if` and a listed
   `ﬁle`, `file` becomes `ifle`.
2. **Should an apostrophe that stands for missing letters count as a quote?** With `goin -> going`,
   `til -> until` and `em -> them`, typing `goin' 'til 'em` now gives `going' 'until 'them`, as the
   ticket asks. Listing `'til` as a good word stops that, but also drops the typo `til`.
3. **Should a typo with its own apostrophe take a real quote?** With `*s' -> *s`, `'I like cats'`
   becomes `'I like cats`. With `'em -> them`, `'em'` becomes `them'`, and an unlisted `'emoji'`
   becomes `themoji'`. The ticket keeps these firing, but also says that quotes stay.
4. **Should the report list the typos that are left alone in quotes?** With `c -> see` and
   `bcuz -> 'cuz`, `c you` is corrected and `'c you'` isn't. With `wit -> with` and `wiht -> wit'`,
   `'wit'` isn't. Nothing tells the user which line is the cause. See NOTES.md's open question.
5. **Should a frequency with a space in it be refused?** `teh -> the 1 200` is kept with no remark,
   and `teh` becomes `the 1`.
6. **Should a starred typo keep a capital inside a word?** With `*hte -> *the`, `getHte` becomes
   `getthe`. It also changes any word that isn't listed, as `*tino` does `Valentino`.
7. **Should a usable line take over from a more frequent one that's dropped?** `teh -> thé 9` and
   `teh -> the 5` are both dropped, each with its reason, so `teh` isn't corrected.
8. **Should `export` notice damage?** It checks only the header, and the firmware trusts its table.
   Of the 3,000 images with up to three bytes changed, even `replay` ran 1,270 without complaint.
