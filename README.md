# typo-table
typo-table lets a keyboard correct your usual typos by itself. You give it a list of typos and a
list of good words that must never be changed. It compiles them into a small table, the *image*,
which the C code in firmware/ checks after every key. A typo takes about 9 bytes, so 2 KB holds over
200 of them.

## From two lists to a keyboard
Run these commands in the project's folder. First build the program:

    stet build -o typo-table

Write the two lists. Each typo has its correction, and then how often you make that mistake. A
longer pair of lists is in examples/.

```sh
cat > typos.txt <<'END'
# TYPO -> CORRECTION FREQUENCY
teh -> the 940
form -> from 230
recieve -> receive 140
alot -> a lot 120
freind -> friend 65
febuary -> February 20
END
printf '%s\n' form Tehran > good.txt
```
Compile them into an image. This budget is tiny, to show what happens when the room runs out.

```sh
./typo-table compile typos.txt --good good.txt --out typos.bin --budget 48
```
```text
Corrected only when the word ends:
  line 2: teh -> the: "tehran" begins with it

Dropped:
  line 3: form -> from: it's on the good list
  line 7: febuary -> February: there's no room left in the budget

Kept 4 of 6 typos, in 42 of 48 bytes.
```
Try the image with `replay`, which types a file or standard input. It shows what the keyboard would
send in place of the key at each line and column. A BS or DEL character is the backspace key.

```sh
echo 'Teh freind recieved alot of mail form Tehran.' | ./typo-table replay typos.bin
```
```text
1:4: "Teh " sends 2 backspaces and "he "
1:10: "freind" sends 3 backspaces and "iend"
1:18: "recieve" sends 3 backspaces and "eive"
1:24: "alot" sends 2 backspaces and " lot"
After 4 corrections, the screen shows:
The friend received a lot of mail form Tehran.
```
Export the image as the header that the firmware includes:

```sh
./typo-table export typos.bin > firmware/typo_table.h
cat firmware/typo_table.h
```
```text
// Made by typo-table, for typo_fix.c.
static const uint8_t typo_table[42] TYPO_TABLE_STORAGE = {
    0xff, 0xd5, 0x00, 0x0f, 0x82, 0x68, 0x65, 0x82, 0x65, 0x69, 0x80, 0x20,
    0x82, 0x69, 0x65, 0x23, 0x06, 0xb5, 0x04, 0x11, 0x05, 0x62, 0x03, 0x24,
    0x06, 0xd4, 0x88, 0x88, 0x91, 0x62, 0x01, 0x33, 0x04, 0xb9, 0x60, 0x63,
    0x02, 0xec, 0xe4, 0x13, 0x61, 0x00,
};
```
Add the files in firmware/ to your keyboard's build, and call them as firmware/typo_fix.h describes.
A C++ caller has to wrap that header in `extern "C"`, or it won't link:

```cpp
extern "C" {
#include "typo_fix.h"
}
```
The firmware takes 33 bytes of RAM, and about 2.2 KB of code on x86-64, which the budget doesn't
count. It has been tested on a PC, but not on a microcontroller.

## The lists and the options
- **Each typo has a line,** as above. Blank lines and lines that begin with `#` are skipped.
- **A comment needs a line of its own.** After the arrow, a `#` makes the line malformed if it comes
  anywhere after a digit, or anywhere after the correction's first word. So `C#` and `#include` are
  corrections, but `learn C#` isn't. No other mark, such as `//`, begins a comment, so what follows
  one is taken for more of the correction.
- **The good list has a word on each line.** A typo is corrected at its last letter unless a word
  that the compiler knows begins with it, so give it a whole dictionary, along with your own names
  and jargon. Without `other` on the list, `ot -> to` would turn that into `toher`. If the words are
  in several files, give `--good` for each.
- **The budget is from 4 to 65,535 bytes,** and 2,048 by default. Typos are taken from the most
  frequent down. A starred one (see below) that doesn't fit is dropped, and the rarer ones are still
  tried. The first plain one that doesn't fit is dropped along with all that are rarer, of both
  kinds.
- **`--quiet` leaves out the line of totals,** and nothing else, so that reports can be compared
  whatever the sizes.

In both lists, LF, CR LF and a lone CR each end one line, in any mix.

Two kinds of hidden character would leave a word unprotected. A good list is refused if it has
either, and a plain line is malformed if its correction does. The message gives the file, line and
code of the first one, and any image that's already there stays as it was.
- One is U+0000 anywhere, as in a list that was saved as UTF-16 with no byte-order mark.
- The other is one or more invisible characters with a character of a word directly on each side,
  such as a soft hyphen in `Tehran`. Those are U+00AD, U+200B to U+200F, U+2060 and U+FEFF. Anywhere
  else they're accepted.

The exit code is 1 for a malformed line, a refused good list or a damaged image, 2 for a wrong
option or input that can't be read as UTF-8, and 3 if output couldn't be written. Dropping a typo
isn't an error.

## Starred typos
A *plain* typo, like those above, has to begin its word. A *starred* one is corrected after any
letters a to z, or none, so one line covers a habit in many words. It fires at its last letter,
within a word's first 30 characters. It spares the beginning of each good word, each intended word
(a word of a plain typo's correction) and each plain typo that's kept.

```sh
echo '*tino -> *tion 80' >> typos.txt
printf '%s\n' Latino gelatinous >> good.txt
./typo-table compile typos.txt --good good.txt --out typos.bin
```
```text
Corrected only when the word ends:
  line 2: teh -> the: "tehran" begins with it

Corrected except in listed words:
  line 8: *tino -> *tion: spares "gelatino" and 1 more

Dropped:
  line 3: form -> from: it's on the good list

Kept 6 of 7 typos, in 77 of 2,048 bytes.
```
```sh
echo 'natino Statinos Latino gelatinous' | ./typo-table replay typos.bin
```
```text
1:6: "natino" sends 1 backspace and "on"
1:14: "Statino" sends 1 backspace and "on"
After 2 corrections, the screen shows:
nation Stations Latino gelatinous
```
- **It also changes a word that isn't listed.** `Valentino` becomes `Valention`, unless you put it
  on the good list.
- **It leaves a word in mixed capitals alone,** so that `*ign -> *ing` doesn't change `visitAssign`.
  That's when the word so far has both a small letter and a capital that isn't its first letter,
  with or without single quotes. So `Natino` and `NATINO` are corrected, but `getNatino` and
  `NAtino` aren't. A plain typo is corrected in any mix.
- **It costs about 9 bytes, and 4 or 5 more for each beginning that it spares.** The first starred
  typo adds another 5. It's kept with all that it spares or not at all, so a short one that's in
  hundreds of good words may not fit. Its room then goes to the rarer typos.
- **It's dropped if it's part of a longer starred typo or of any starred correction,** as in
  `*ful -> *full`.

## Single quotes
A word may have any number of straight single quotes at either end. What's between them is corrected
as it would be with none, by a plain or a starred typo, and the quotes stay:

```sh
echo "'Teh', she said, 'recieve it'" | ./typo-table replay typos.bin
```
```text
1:6: "'Teh'," sends 3 backspaces and "he',"
1:25: "'recieve" sends 3 backspaces and "eive"
After 2 corrections, the screen shows:
'The', she said, 'receive it'
```
- **The quotes count toward a word's 30 characters.** A longer word is left alone, as is one in
  curly quotes. An apostrophe inside a word is part of it, as in `l'adn` and `teh's`.
- **A typo with its own apostrophe at an end, such as `'em`, doesn't fire in more quotes.**
- **An intended word's own apostrophe isn't taken for a quote.** With `tis -> 'tis`, typing `'tis`
  changes nothing. Nor is `tw` corrected in `'tw` if `'twsa` is a typo that's kept.
- **Only those exceptions take room,** at 3 bytes and one for each key between the quotes. A list
  with no apostrophe at either end of a typo or an intended word needs none.

## Limits
- A good word that's spelled with look-alikes doesn't protect its plain spelling. So `ﬁle`, with the
  ligature `ﬁ`, doesn't protect `file`.
- Nothing is kept after the first plain typo that doesn't fit, so one long correction that just
  misses can leave bytes unused.
- A large starred typo that just fits takes the room of many rarer ones, so a larger budget can
  still keep fewer typos.
- Each starred typo that doesn't fit is tried in a whole image. At the largest budget that takes
  from about 1 to over 10 milliseconds, depending on the lists, so a thousand of them can add more
  than 10 seconds.
- A correction's own capitals are always typed, so write `teh -> the`, and not `Teh -> The`.
- Only the last number on a line is its frequency, so write `1200`, and not `1 200`.
- An image has no checksum, so `export` doesn't notice a changed byte in its body.

These compiles were timed by hand, each with random lists, 500,000 good words and a budget of
65,535. Your own lists and machine may give quite different times.

| Typos | Time | Memory |
|-|-|-|
| 100,000 plain ones | under 2 seconds | under 100 MB |
| 100,000 whose intended words have an apostrophe and 28 letters | 2 to 3 seconds | up to 400 MB |
| 1,000 starred ones of five letters, which all fit | about 1 second | 45 MB |
| 1,000 starred ones of three letters, of which most don't fit | 3 to 13 seconds | 40 to 200 MB |
| The same, with good words of 30 letters | 3 to 7 seconds | 0.4 to 1.7 GB |
| 20,000 starred ones, of which over 10,000 don't fit | 15 to 40 seconds | 45 MB |

## Upgrading
If you used an earlier version, compile your lists again, and copy firmware/typo_fix.c to your build
again. Until you've done both, this is what happens:
- An image from any earlier version still works. One from before typos were corrected in quotes
  corrects nothing inside them, and neither does firmware from that time.
- Firmware from before starred typos corrects nothing at all if the image has one. It can read an
  image that has none.
- Firmware from before the rule about mixed capitals lets a starred typo change such a word. Today's
  firmware mends that, even with an image that you already have.
- A copy of this command from before quotes refuses today's images.

## What's proved, and what's only tested
The proofs are about the command and its model of the keyboard, which `replay` uses. They don't
cover the C firmware. They hold for every compile that finishes, and that one always does is only
tested.

**Proved about typing a word**

These are for a word that's typed with no backspaces, at the very start or after a key that ends a
word. An apostrophe or a character outside ASCII doesn't end one.
- **No correction, plain or starred, fires on a good word** or an intended word, in any case, or at
  the key that ends it. A good word may be in single quotes, both on the list and as it's typed. An
  intended word may be typed in them, unless some of those quotes make it a plain typo, as with
  `its' -> its`.
- **A kept plain typo becomes its own line's intended word** by the time that its word has ended.
  The text before it and the key after it stay. Typed in small letters, it becomes exactly that
  word. A first capital or all capitals carry over, and any other mix gives the right word apart
  from case.

The next four are proved for one key at a time, if no earlier key has corrected the word.
- **A kept starred typo becomes its correction** at its last letter, after any letters, within a
  word's first 30 characters. That's unless the word so far begins a good or intended word, in any
  single quotes, or a kept plain typo, or is in mixed capitals. All that's before the typo stays as
  it was typed, and capitals carry over as for a plain typo.
- **A word of letters and apostrophes in mixed capitals is left alone,** unless the word so far is
  one of your plain typos, in or out of single quotes.
- **The single quotes around a word stay as they were typed,** and so do the text before them and
  the key that ends the word. But a typo with its own apostrophe at an end can take one. With
  `'em -> them`, an unlisted `'emoji'` becomes `themoji'`, and with `*s' -> *s`, `'I like cats'`
  loses its closing quote.
- **A kept typo in single quotes becomes what it would without them,** with the same capitals,
  within 30 characters. That's proved only if no typo or intended word in your whole list has an
  apostrophe at either end, so one line such as `tis -> 'tis` leaves it only tested.

**Proved about the rest**
- **Only kept typos are corrected,** in or out of single quotes, whatever is typed. A starred typo
  never fires where it's spared, or in mixed capitals.
- **The eight invisible characters named above never split a good word or an intended word.** A good
  list is refused just when one would, or when it has U+0000. Others, such as U+202C, aren't looked
  for, and a word with one inside it isn't protected. Which eight are looked for is only tested, as
  are the character and line in the message, joining several files into one list, and that they're
  accepted elsewhere in the typos. Which characters outside ASCII are letters is taken from Stet's
  library.
- **The image is never larger than the budget.** What's saved and what's printed come from one
  compilation of the files that you named.
- **Every dropped typo is printed,** if the compile succeeds. Each line that isn't blank or a
  comment gets a verdict, whichever way it ends, and each reason is true of its typo. Numbering the
  lines, splitting one into its three fields, refusing one that ends in a comment, and the words of
  a dropped typo's line in the report are only tested.
- **A typo loses its place to the budget only if** it doesn't fit alone, or it doesn't fit along
  with the more frequent ones that are kept, or a more frequent plain typo didn't fit in that way.
  No rarer typo is kept in place of a plain one that fits alone. Plain typos always fit if there's
  room for the header, the keys that set each one off, the letters of its fix, 7 more bytes for
  each, and any exceptions for quotes. How much room a starred typo takes is only tested.
- **A correction never erases anything before the current word** on the screen, after any keys and
  backspaces, and even if the image is damaged. The lookup always ends, without a crash.

src/promises.stet states those about typing a word, and `stet prove --list-claims` lists them all.

**Checked on every compile** as well, by typing on the finished image before it's saved: no good
word sets off a correction, with or without single quotes, and each kept plain typo becomes its
intended word. That uses small letters, with a space after each word.

**Only tested**

The rest is tested, and has no proof.
- A plain typo is corrected at its last letter unless it has to wait for a longer word.
- Adding a typo always makes the image larger, so the search keeps as many as it could.
- Starred lines don't change a plain typo's verdict or timing, apart from room. A starred typo sends
  the same keys as the whole word's plain typo would.
- No other typo fires earlier in a quoted word.
- Correcting in quotes takes no room if no typo or intended word has an apostrophe at an end. An
  image from before quotes corrects nothing inside them.
- The report names the words that are spared, `it's part of line N` names the first such line, and
  `--quiet` leaves out only the totals.
- A word that's edited with backspace is corrected as it stands, and a word is corrected only once.
- `replay` reads its input and reports as described, `export` prints the image's bytes, the exit
  codes are as above, and the image is replaced all at once.
- The C firmware sends the same backspaces and letters as `replay` at each key, including keys
  outside ASCII and `typo_fix_forget`. Sanitizers watch for a read outside its table or history. It
  trusts its table to be undamaged.
- The compiler copes with 500,000 good words along with 100,000 plain typos or 1,000 starred ones,
  and with 100,000 intended words that have an apostrophe at an end.

## Changing it
`stet prove --thorough` proves the claims, and `stet test --thorough --scripts` runs the tests,
which include the examples above. AGENTS.md says where things are, and NOTES.md has the finer rules.

The image is a trie that's read from the newest key backward, and its format is at the top of
src/image.stet. An unbranched chain packs three keys in two bytes. A correction stores only the
mistake itself, such as "replace two keys with `ei`", so `recieve` and `wierd` share one, and the
rest of the word is typed again from the keyboard's history.
