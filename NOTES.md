# Notes

## Open questions about the spec
- **What makes a typo valuable?** Its frequency alone, so a rare typo never takes a common one's
  place. Frequency per byte would fix slightly more mistakes, but is harder to predict.
- **Does a typo match inside a longer word?** No, it has to begin the word. `thier` leaves
  `wealthier` alone, whether or not that's on the good list.
- **What if a good word begins with a typo,** as `Tehran` does with `teh`? The typo is kept, and its
  correction waits for the key that ends the word. Any other typo is corrected at its last letter.

## Rules that must always hold
1. No correction fires while I type a word on my good list.
2. Every typo that's kept becomes exactly the word that I meant.
3. The image is never larger than my budget.
4. Every typo that's dropped is listed with its reason, and the keyboard leaves it as I typed it.
5. A typo is only dropped for room if it doesn't fit, and never to keep a rarer one.
6. A correction never erases anything before the word that I'm typing, even if the image is damaged.
