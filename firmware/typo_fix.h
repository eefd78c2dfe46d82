// Corrects typos as they're typed, from the table that `typo-table export` prints.
#ifndef TYPO_FIX_H
#define TYPO_FIX_H

#include <stdbool.h>
#include <stdint.h>

// Call this before sending a key that types a character. Pass its ASCII code, or any value above
// 127 if it has none. Returns true if a correction was sent, and then the key must not be.
bool typo_fix_press(uint8_t key);

// Call this when the typist presses backspace.
void typo_fix_backspace(void);

// Call this for a key that may move the cursor, such as an arrow or a shortcut. Nothing is
// corrected until the next word begins.
void typo_fix_forget(void);

// The firmware defines these two. They must not call the functions above.
void typo_fix_send_backspace(void);
void typo_fix_send(uint8_t key);

#endif
