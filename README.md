# typo-table
Compiles a typist's usual mistakes into a tiny backward trie that keyboard firmware can check after
every key. A typo takes about 9 bytes, so 2 KB holds over 200 of them.

## Running it
    stet build -o typo-table
    ./typo-table compile examples/typos.txt --good examples/good.txt --out typos.bin --budget 256

```
Corrected only when the word ends:
  line 2: teh -> the: "tehran" begins with it
  …

Dropped:
  line 10: form -> from: it's on the good list
  line 32: febuary -> February: there's no room left in the budget
  line 33: wich -> witch: line 18 has the same typo, and is at least as frequent

Kept 29 of 32 typos, in 251 of 256 bytes.
```
- **The typos** have a line each, as in `teh -> the 120` or `alot -> a lot 30`. The number is how
  often you make the mistake. Blank lines and lines that begin with `#` are skipped.
- **The good list** has a word on each line. A typo is corrected at its last letter unless a word
  that the compiler knows begins with it, so give it a whole dictionary, along with your own names
  and jargon. Without `other` on the list, `ot -> to` would turn that into `toher`.
- **The budget** is from 4 to 65,535 bytes, and 2,048 by default. The rarest typos are dropped until
  the image fits.

`replay` types a file or standard input, and shows what the keyboard would send in place of the key
at each line and column. A BS or DEL character is the backspace key.

    echo 'Teh other freind recieved alot of mail form Tehran.' | ./typo-table replay typos.bin

```
1:4: "Teh " sends 2 backspaces and "he "
1:16: "freind" sends 3 backspaces and "iend"
1:24: "recieve" sends 3 backspaces and "eive"
1:30: "alot" sends 2 backspaces and " lot"
After 4 corrections, the screen shows:
The other friend received a lot of mail form Tehran.
```
The exit code is 1 for a malformed line or a damaged image, 2 for a wrong option or input that can't
be read as UTF-8, and 3 if output couldn't be written. Dropping a typo isn't an error.

## On a keyboard
    ./typo-table export typos.bin > firmware/typo_table.h

Add the files in firmware/ to your build, and call them as firmware/typo_fix.h describes. They take
33 bytes of RAM, and about 1.3 KB of code on x86-64, which the budget doesn't count. They've been
tested on a PC, but not on a microcontroller.

The format is at the top of src/image.stet. An unbranched chain packs three keys in two bytes. A
correction stores only the mistake itself, such as "replace two keys with `ei`", so `recieve` and
`wierd` share one, and the rest of the word is typed again from the keyboard's history.

## How sure you can be
**Proved**
- The image that's saved is never larger than the budget.
- No word of the good list, as it was read, begins with the keys that set off a kept typo, even with
  the word's end added. Splitting the file into words is only tested.
- The edit that's worked out for a typo turns it into exactly its intended word.
- Every typo that was read gets a verdict: kept, or dropped with a reason. That the reason is right,
  and is printed, is only tested.
- Whatever is in the image, replay's lookup ends without a crash, and a correction's backspaces stay
  within the current word of the keyboard's history. That the history matches the screen is only
  tested.

**Checked on every compile,** by typing on the finished image before it's saved: no good word sets
off a correction, and each kept typo becomes its intended word. This covers the trie's encoding,
which isn't proved.

**Only tested**
- The typos that are kept are the most frequent that fit, and the others are left as typed.
- Capitals, the backspace key, and the wording of the reports.
- The C firmware types the same text as replay. It trusts its table to be undamaged.
- 100,000 typos and 500,000 good words, which compile in under 2 seconds and 100 MB.
