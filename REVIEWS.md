# Reviews

## 2027-01-09, after typos in single quotes (081bdb8)
No bug was found.

### What was tried
- 1,200 random lists, full of apostrophes and stars, against a model written from the rules in
  NOTES.md. That was 5 million words, in three cases and with up to 53 quotes around them. The
  firmware sent what `replay` did, with backspaces too, and a tenth of the lists were compiled at
  every budget up to their size.
- The same lists on the program from before quotes. Its reports and corrections are unchanged, and
  its images replay as they did. One new image was also tried on the old firmware.
- Files that are empty, cut short, piped, linked, given twice, or replaced during a replay, and a
  full disk. None of 3,000 damaged images crashed `replay`.
- A million copies of one line, a correction of 5 MB, 100,000 typos that begin with an apostrophe,
  and a starred typo with 29 of them against 500,000 good words. The slowest took 4 seconds.

### For the owner to decide
Each of these was seen, and follows README.md or NOTES.md, but could hurt a typist. Worst first.

1. **Should more invisible characters be refused in a good list?** With `teh -> the`, and `Tehran`
   listed with U+202C, U+034F or U+FE0F after its `e`, the compile says nothing, and typing `Tehran`
   gives `Theran`. Only eight are refused. A ligature does the same: with `fi -> if` and a listed
   `ﬁle`, `file` becomes `ifle`.
2. **Should an apostrophe that stands for missing letters count as a quote?** With `goin -> going`,
   `til -> until` and `em -> them`, typing `goin' 'til 'em` now gives `going' 'until 'them`, as the
   ticket asks. Listing `'til` as a good word stops that, but also drops the typo `til`.
3. **Should a typo with its own apostrophe take a real quote?** With `*s' -> *s`, `'I like cats'`
   becomes `'I like cats`. With `'em -> them`, `'em'` becomes `them'`, and an unlisted `'emoji'`
   becomes `themoji'`. The ticket keeps these firing, but also says that quotes stay.
4. **Should the report list the typos that are left alone in quotes?** With `c -> see` and
   `bcuz -> 'cuz`, `c you` is corrected and `'c you'` isn't. With `wit -> with` and `wiht -> wit'`,
   `'wit'` isn't. Nothing tells the user which line is the cause. See NOTES.md's open question.
5. **Should a frequency with a space in it be refused?** `teh -> the 1 200` is kept with no remark,
   and `teh` becomes `the 1`.
6. **Should a starred typo keep a capital inside a word?** With `*hte -> *the`, `getHte` becomes
   `getthe`. It also changes any word that isn't listed, as `*tino` does `Valentino`.
7. **Should a usable line take over from a more frequent one that's dropped?** `teh -> thé 9` and
   `teh -> the 5` are both dropped, each with its reason, so `teh` isn't corrected.
8. **Should `export` notice damage?** It checks only the header, and the firmware trusts its table.
   Of the 3,000 images with up to three bytes changed, even `replay` ran 1,270 without complaint.

## 2027-01-09, a second review of the same program (d31c132)
Two small bugs were found, both in how the list of typos is read. Neither involves quotes.

### Bugs
Worst first. Each was compiled with a good list that has only `a`, and then replayed.

1. **A comment after a number can become part of the correction, with no warning.**
   - Input: the line `teh -> the 1,200 # was 80`.
   - Right answer: exit code 1, for a malformed line. NOTES.md says "A line with a `#` after a number
     is malformed", and the report itself writes its numbers with commas. `teh -> the 1,200` and
     `teh -> the 1200 # was 80` are both refused.
   - What it did: it exited with 0 and said "Kept 1 of 1 typo". Typing `teh` gives
     `the 1,200 # was`. The same happens with `teh -> the 0.5 # was 80`, and with
     `teh -> the 120 times # in 2026`.
2. **An invisible character splits an intended word, which is then corrected.**
   - Input: `teh -> the 5` and `thran -> Tehran 4`, with U+00AD or U+200B after the `Te`.
   - Right answer: typing `Tehran` changes nothing, or else the list is refused. NOTES.md says that
     intended words "count as good words, even if that line is dropped", and its rule 1 says that
     these characters never split a good word. With the character after the `n`, `Tehran` stays.
   - What it did: it exited with 0, and typing `Tehran` gives `Theran`. The report drops line 2,
     since "a correction can only have printable ASCII", but doesn't say that its word is
     unprotected. With U+00AD, a third line, `hran -> ran 3`, is dropped because "it's an intended
     word on line 2".
   - The ticket that brought in the refusal (8918d10) spoke only of the good list, so the owner may
     prefer to narrow the rule.

### What was tried
- Real words and large images: 12 lists of about 12,000 mistyped words, half of them with starred
  lines, at budgets from 300 to 65,535 bytes, including each side of 32,768. The good list was 26 MB
  of source code and licenses, and typing all of it set off nothing.
- On those images, every kept plain typo became its word, in three cases, bare and in six kinds of
  quoting. The firmware, built with `-Os` or with sanitizers, left the same screen as `replay`, also
  after 100,000 words with runs of backspaces longer than its history.
- Odd typo lines: other tools' formats, comments, the largest frequency, two files joined with a
  byte-order mark between them, and corrections with their own capitals or punctuation. Good lists
  with combining accents and look-alike apostrophes.
- Odd budgets and file names, closed standard streams, and an `--out` that's a pipe or a folder.
  Three compiles at once to one `--out`, 40 times, with one of them killed in most rounds, always
  left a whole image. Shuffling, splitting and repeating the good list didn't change the image.
- Replaying 800,000 corrections in quotes on a full-size image took 5 seconds.

No microcontroller or compiler for one was at hand, so the firmware's AVR branch wasn't tried.

### For the owner to decide
Each of these was seen, and breaks no written rule. Worst first.

1. **Should a starred typo that doesn't fit stop all the rarer ones?** README.md says that bytes can
   be left unused, but with a starred typo that can be most of the budget. `*ent -> *ant` took 995
   bytes alone, against 16,000 good words. Ranked 12th of 301 typos, it left 11 kept, in 138 of 1,024
   bytes, and the other 290 were told "there's no room left". A smaller budget, of 900, kept 83.
2. **Should an empty good list get a warning?** `--good <(cat missing)` compiles with exit code 0,
   and its image replaces the old one. With no good words, `teh -> the` turns `Tehran` into `Theran`.
3. **Should other comments at a line's end be refused?** `teh -> the # seen in 2024` makes `teh`
   into `the # seen in`, and `teh -> the 120 // was 80` makes it into `the 120 // was`.
4. **Should a star on the correction alone be refused?** `tino -> *tion 4` is kept with no remark,
   and `tino` becomes `*tion`. The opposite slip is malformed.
5. **Should U+2028 and U+0085 end a line?** A typo that follows a comment and one of those is taken
   as part of the comment, so it's neither kept nor listed.
6. **Should typo_fix.h work from C++?** A C++ caller doesn't link with typo_fix.c built as C, unless
   it wraps the header in `extern "C"` itself. Neither README.md nor the header says so.
