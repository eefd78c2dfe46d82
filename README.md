# typo-table
Compiles a typist's usual mistakes into a tiny backward trie that keyboard firmware can check after
every key. A typo takes about 9 bytes, so 2 KB holds over 200 of them.

## Running it
    stet build -o typo-table
    ./typo-table compile examples/typos.txt --good examples/good.txt --out typos.bin --budget 256

```
Corrected only when the word ends:
  line 2: teh -> the: "tehran" begins with it
  …

Dropped:
  line 10: form -> from: it's on the good list
  line 32: febuary -> February: there's no room left in the budget
  line 33: wich -> witch: line 18 has the same typo, and is at least as frequent

Kept 29 of 32 typos, in 251 of 256 bytes.
```
- **The typos** have a line each, as in `teh -> the 120` or `alot -> a lot 30`. The number is how
  often you make the mistake. Blank lines and lines that begin with `#` are skipped.
- **A comment needs a line of its own.** After the arrow, a `#` makes the line malformed if it comes
  anywhere after a digit, or anywhere after the correction's first word. So `C#` and `#include` are
  corrections, but `learn C#` isn't. No other mark, such as `//`, begins a comment, so what follows
  one is taken for more of the correction.
- **The good list** has a word on each line. A typo is corrected at its last letter unless a word
  that the compiler knows begins with it, so give it a whole dictionary, along with your own names
  and jargon. Without `other` on the list, `ot -> to` would turn that into `toher`. If the words are
  in several files, give `--good` for each.
- **The budget** is from 4 to 65,535 bytes, and 2,048 by default. Typos are taken from the most
  frequent down. A starred one that doesn't fit is dropped, and the rarer ones are still tried. The
  first plain one that doesn't fit is dropped along with all that are rarer, of both kinds.
- **`--quiet`** leaves out the line of totals, so that reports compare whatever the sizes.

In both lists, LF, CR LF and a lone CR each end one line, in any mix.

A good list is refused if it has either of these, since they'd leave a word unprotected, and a plain
line is malformed if its correction does. The message gives the file, line and code of the first
one, and any old image stays as it was.
- U+0000 anywhere, as in a list that was saved as UTF-16 with no byte-order mark.
- One or more invisible characters with a character of a word directly on each side, such as a soft
  hyphen in `Tehran`. Those are U+00AD, U+200B to U+200F, U+2060 and U+FEFF. Anywhere else they're
  accepted.

`replay` types a file or standard input, and shows what the keyboard would send in place of the key
at each line and column. A BS or DEL character is the backspace key.

    echo 'Teh other freind recieved alot of mail form Tehran.' | ./typo-table replay typos.bin

```
1:4: "Teh " sends 2 backspaces and "he "
1:16: "freind" sends 3 backspaces and "iend"
1:24: "recieve" sends 3 backspaces and "eive"
1:30: "alot" sends 2 backspaces and " lot"
After 4 corrections, the screen shows:
The other friend received a lot of mail form Tehran.
```
The exit code is 1 for a malformed line, a refused good list or a damaged image, 2 for a wrong
option or input that can't be read as UTF-8, and 3 if output couldn't be written. Dropping a typo
isn't an error.

## Habits
A plain typo has to begin its word. A starred one is corrected after any letters a to z, or none, so
one line covers `natino`, `Statinos` and `relatino`:

    *tino -> *tion 80

It fires at its last letter, within a word's first 30 characters. It spares the beginning of each
good word, intended word and kept plain typo, so with `Latino` and `gelatinous` on the good list:

```
Corrected except in listed words:
  line 1: *tino -> *tion: spares "gelatino" and 1 more
```
- **It also changes a word that isn't listed.** `Valentino` becomes `Valention`, unless you put it
  on the good list.
- **It leaves a word in mixed capitals alone,** so that `*ign -> *ing` doesn't change `visitAssign`.
  That's when the word so far has both a small letter and a capital that isn't its first letter,
  with or without single quotes. So `Natino` and `NATINO` are corrected, but `getNatino` and
  `NAtino` aren't. A plain typo is corrected in any mix.
- **It costs about 9 bytes, and 4 or 5 more for each beginning that it spares.** The first starred
  typo adds another 5. It's kept with all that it spares or not at all, so a short one that's in
  hundreds of good words may not fit. Its room then goes to the rarer typos.
- **It needs the new firmware,** so copy firmware/typo_fix.c to your build again. An older copy
  either corrects nothing if the image has a starred typo, or still changes words in mixed capitals.
  Old images work with the new one, and needn't be compiled again.
- **It's dropped if it's part of a longer starred typo or of any starred correction,** as in
  `*ful -> *full`.

## Single quotes
A word may have any number of straight single quotes at either end. What's between them is corrected
as it would be with none, by a plain or a starred typo, and the quotes stay:

    echo "'Teh', she said, 'recieve it'" | ./typo-table replay typos.bin

```
1:6: "'Teh'," sends 3 backspaces and "he',"
1:25: "'recieve" sends 3 backspaces and "eive"
After 2 corrections, the screen shows:
'The', she said, 'receive it'
```
- **Compile again, and copy the new firmware/typo_fix.c to your build.** With an old image or old
  firmware, everything is corrected as before, and nothing inside quotes. An old copy of this
  command refuses a new image.
- **The quotes count toward a word's 30 characters.** A longer word is left alone, as is one in
  curly quotes. An apostrophe inside a word is part of it, as in `l'adn` and `teh's`.
- **A typo with its own apostrophe at an end, such as `'em`, doesn't fire in more quotes.**
- **An intended word's own apostrophe isn't taken for a quote.** With `tis -> 'tis`, typing `'tis`
  changes nothing. Nor is `tw` corrected in `'tw` if `'twsa` is a typo that's kept.
- **Only those exceptions take room,** at 3 bytes and one for each key between the quotes. A list
  with no apostrophe at either end of a typo or an intended word is the same size as before.

## Limits
- A good word that's spelled with look-alikes doesn't protect its plain spelling. So `ﬁle`, with the
  ligature `ﬁ`, doesn't protect `file`.
- Nothing is kept after the first plain typo that doesn't fit, so one long correction that just
  misses can leave bytes unused.
- A large starred typo that just fits takes the room of many rarer ones, so a larger budget can
  still keep fewer typos.
- Each starred typo that doesn't fit takes a few milliseconds to try at the largest budget, so
  10,000 of them add about 15 seconds.
- A correction's own capitals are always typed, so write `teh -> the`, and not `Teh -> The`.
- Only the last number on a line is its frequency, so write `1200`, and not `1 200`.
- An image has no checksum, so `export` doesn't notice a changed byte in its body.

## On a keyboard
    ./typo-table export typos.bin > firmware/typo_table.h

Add the files in firmware/ to your build, and call them as firmware/typo_fix.h describes. They take
33 bytes of RAM, and about 2.2 KB of code on x86-64, which the budget doesn't count. They've been
tested on a PC, but not on a microcontroller.

The format is at the top of src/image.stet. An unbranched chain packs three keys in two bytes. A
correction stores only the mistake itself, such as "replace two keys with `ei`", so `recieve` and
`wierd` share one, and the rest of the word is typed again from the keyboard's history.

## How sure you can be
The proofs are about the command and its model of the keyboard, which `replay` uses. They don't
cover the C firmware. They hold for every compile that finishes, and that one always does is only
tested.

**Proved about typing a word**

These are for a word that's typed with no backspaces, at the very start or after a key that ends a
word. An apostrophe or a character outside ASCII doesn't end one.
- **No correction, plain or starred, fires on a good word** or an intended word, in any case, or at
  the key that ends it. A good word may be in single quotes, both on the list and as it's typed. An
  intended word may be typed in them, unless some of those quotes make it a plain typo, as with
  `its' -> its`.
- **A kept plain typo becomes its own line's intended word** by the time that its word has ended.
  The text before it and the key after it stay. Typed in small letters, it becomes exactly that
  word. A first capital or all capitals carry over, and any other mix gives the right word apart
  from case.

The next four are proved for one key at a time, if no earlier key has corrected the word.
- **A kept starred typo becomes its correction** at its last letter, after any letters, within a
  word's first 30 characters. That's unless the word so far begins a good or intended word, in any
  single quotes, or a kept plain typo, or is in mixed capitals. All that's before the typo stays as
  it was typed, and capitals carry over as for a plain typo.
- **A word of letters and apostrophes in mixed capitals is left alone,** unless the word so far is
  one of your plain typos, in or out of single quotes.
- **The single quotes around a word stay as they were typed,** and so do the text before them and
  the key that ends the word. But a typo with its own apostrophe at an end can take one. With
  `'em -> them`, an unlisted `'emoji'` becomes `themoji'`, and with `*s' -> *s`, `'I like cats'`
  loses its closing quote.
- **A kept typo in single quotes becomes what it would without them,** with the same capitals,
  within 30 characters. That's proved only if no typo or intended word in your whole list has an
  apostrophe at either end, so one line such as `tis -> 'tis` leaves it only tested.

**Proved about the rest**
- **Only kept typos are corrected,** in or out of single quotes, whatever is typed. A starred typo
  never fires where it's spared, or in mixed capitals.
- **The eight invisible characters named above never split a good word or an intended word.** A good
  list is refused just when one would, or when it has U+0000. Others, such as U+202C, aren't looked
  for, and a word with one inside it isn't protected. Which eight are looked for is only tested, as
  are the character and line in the message, joining several files into one list, and that they're
  accepted elsewhere in the typos. Which characters outside ASCII are letters is taken from Stet's
  library.
- **The image is never larger than the budget.** What's saved and what's printed come from one
  compilation of the files that you named.
- **Every dropped typo is printed,** if the compile succeeds. Each line that isn't blank or a
  comment gets a verdict, whichever way it ends, and each reason is true of its typo. Numbering the
  lines, splitting one into its three fields, refusing one that ends in a comment, and the words of
  a dropped typo's line in the report are only tested.
- **A typo loses its place to the budget only if** it doesn't fit alone, or it doesn't fit along
  with the more frequent ones that are kept, or a more frequent plain typo didn't fit in that way.
  No rarer typo is kept in place of a plain one that fits alone. Plain typos always fit if there's
  room for the header, the keys that set each one off, the letters of its fix, 7 more bytes for
  each, and any exceptions for quotes. How much room a starred typo takes is only tested.
- **A correction never erases anything before the current word** on the screen, after any keys and
  backspaces, and even if the image is damaged. The lookup always ends, without a crash.

src/promises.stet states those about typing a word, and `stet prove --list-claims` lists them all.

**Checked on every compile** as well, by typing on the finished image before it's saved: no good
word sets off a correction, with or without single quotes, and each kept plain typo becomes its
intended word. That uses small letters, with a space after each word.

**Only tested**
- A plain typo is corrected at its last letter unless it has to wait for a longer word.
- Adding a typo always makes the image larger, so the search keeps as many as it could.
- Starred lines don't change a plain typo's verdict or timing, apart from room. A starred typo sends
  the same keys as the whole word's plain typo would.
- No other typo fires earlier in a quoted word.
- A list with no apostrophe at either end of a typo or an intended word is the same size as it was
  before quotes were corrected, and an old image corrects nothing inside quotes.
- The report's lines about spared words, that `it's part of line N` names the first such line, and
  `--quiet`.
- What's corrected in a word that's edited with backspace, and that a word is corrected only once.
- `replay`'s reading of its input and its report, `export`, the exit codes, and that the image is
  replaced all at once.
- The C firmware sends the same backspaces and letters as `replay` at each key, including keys
  outside ASCII and `typo_fix_forget`. Sanitizers watch for a read outside its table or history. It
  trusts its table to be undamaged.
- 100,000 plain typos and 500,000 good words. By hand, those compiled in under 2 seconds and 100 MB.
- 1,000 starred typos and 500,000 good words. By hand, those took about a second and 45 MB. With
  typos of three letters and words of 30, which left millions to spare, it was 5 seconds and 900 MB.
  With over 900 of them tried against a full image of 65,535 bytes, it was about 5 seconds too.
- 100,000 intended words with an apostrophe at an end. By hand, with 28 letters after an opening
  one and 500,000 good words, that took about 3 seconds and 400 MB.
