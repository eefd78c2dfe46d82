// The firmware's version of src/keyboard.stet, src/in_quotes.stet and src/image.stet, which
// describes the format. The table is compiled in, so unlike those, this trusts it to be undamaged.
#include "typo_fix.h"

#include <string.h>

#ifdef __AVR__
#include <avr/pgmspace.h>
#define TYPO_TABLE_STORAGE PROGMEM
#define BYTE_AT(at) pgm_read_byte(&typo_table[at])
#else
#define TYPO_TABLE_STORAGE
#define BYTE_AT(at) typo_table[at]
#endif

#include "typo_table.h"

enum { HEADER_SIZE = 4, HISTORY_SIZE = 32, MAX_TYPO_SIZE = 30 };
enum { STARRED_MARK = 0x1c, STARRED_HEADER_SIZE = 5 };
enum { APOSTROPHE = 26, WORD_BREAK = 27, NO_CODE = 32 };
enum { CHAIN = 0x00, FORK = 0x20, LONG_FORK = 0x40, LEAF = 0x60, TAG = 0xe0, HIGH_BIT = 0x80 };
enum { AT_LEAST = 0xc0, EXACTLY = 0xe0 };

// The single quotes at a word's ends, which a lookup leaves out. `size` counts them, the keys
// between them, and the key that ended the word if there is one.
typedef struct { uint8_t opening, closing, size; } Quotes;

// The end of the text on the screen, with the newest key first. The first key begins a word.
static uint8_t recent[HISTORY_SIZE] = {' '};
static uint8_t known = 1;

static bool is_small(uint8_t key) { return key >= 'a' && key <= 'z'; }
static bool is_capital(uint8_t key) { return key >= 'A' && key <= 'Z'; }
static uint16_t two_bytes_at(uint16_t at) { return (uint16_t)BYTE_AT(at) << 8 | BYTE_AT(at + 1); }

static uint8_t code_of(uint8_t age) {
    if (age >= known) return NO_CODE;
    uint8_t key = recent[age];
    if (is_small(key)) return key - 'a';
    if (is_capital(key)) return key - 'A';
    if (key == '\'') return APOSTROPHE;
    if ((key >= '0' && key <= '9') || key == '_' || key > 127) return NO_CODE;
    return WORD_BREAK;
}

// The newest key is never a quote that's left out, and a word break stands for the opening ones.
static uint8_t code_at(const Quotes *quotes, uint8_t depth) {
    uint8_t age = depth == 0 ? 0 : depth + quotes->closing;
    if (quotes->opening > 0 && age == quotes->size - quotes->opening) return WORD_BREAK;
    return code_of(age);
}

// Returns the offset of the leaf that the recent keys lead to in the trie from `at` to `end`, or 0,
// and says how many they were. The key after those is for the caller to judge.
static uint16_t follow(const Quotes *quotes, uint16_t at, uint16_t end, uint8_t *size) {
    if (at == end) return 0;
    uint8_t depth = 0;
    for (;;) {
        uint8_t key = code_at(quotes, depth), node = BYTE_AT(at), operand = node & ~TAG;
        switch (node & TAG) {
        case CHAIN:
            if (key != operand) return 0;
            at += 1;
            depth += 1;
            break;
        case FORK:
            if (key == operand) depth += 1; else at += BYTE_AT(at + 1);
            at += 2;
            break;
        case LONG_FORK:
            if (key == operand) depth += 1; else at += two_bytes_at(at + 1);
            at += 3;
            break;
        case LEAF:
            *size = depth;
            return at;
        default:
            for (int8_t shift = 10; shift >= 0; shift -= 5) {
                if (code_at(quotes, depth++) != (two_bytes_at(at) >> shift & 31)) return 0;
            }
            at += 2;
        }
    }
}

// The same for a leaf whose keys are the whole word.
static uint16_t find_word(const Quotes *quotes, uint16_t at, uint16_t end, uint8_t *size) {
    uint16_t leaf = follow(quotes, at, end, size);
    return leaf != 0 && code_at(quotes, *size) == WORD_BREAK ? leaf : 0;
}

// Whether the newest `size` keys have a small letter, and a capital that isn't their first letter.
static bool is_in_mixed_capitals(uint8_t size) {
    bool has_letter = false, has_small = false, has_later_capital = false;
    while (size > 0) {
        uint8_t key = recent[--size];
        has_small |= is_small(key);
        has_later_capital |= has_letter && is_capital(key);
        has_letter |= key != '\'';
    }
    return has_small && has_later_capital;
}

// Returns the offset of the leaf of the typo that fires, or 0, and says how long its word is.
static uint16_t find_leaf(const Quotes *quotes, uint8_t *size) {
    uint16_t trie = two_bytes_at(2);
    if (trie == sizeof typo_table || BYTE_AT(trie) != STARRED_MARK) {
        return find_word(quotes, trie, sizeof typo_table, size);
    }

    uint16_t spared = two_bytes_at(trie + 1), plain = two_bytes_at(trie + 3);
    uint16_t leaf = find_word(quotes, plain, sizeof typo_table, size);
    if (leaf != 0) return leaf;

    uint8_t spared_size;
    leaf = follow(quotes, trie + STARRED_HEADER_SIZE, spared, size);
    if (leaf == 0 || find_word(quotes, spared, plain, &spared_size) != 0) return 0;
    while (code_at(quotes, *size) < APOSTROPHE) *size += 1;
    if (*size > MAX_TYPO_SIZE || code_at(quotes, *size) != WORD_BREAK) return 0;

    // A starred typo never waits, so there are no closing quotes to step over.
    return is_in_mixed_capitals(*size) ? 0 : leaf;
}

// Returns false if there are no quotes or nothing else, or if the word is too long. Quotes aren't
// known to be closing ones until the word has ended.
static bool find_quotes(Quotes *quotes) {
    uint8_t ending = code_of(0) == WORD_BREAK, size = ending, opening = 0, closing = 0;
    while (size < known && code_of(size) != WORD_BREAK) size += 1;
    if (size == known || size - ending > MAX_TYPO_SIZE) return false;
    while (recent[ending + closing] == '\'') closing += 1;
    if (ending + closing == size) return false;
    while (recent[size - 1 - opening] == '\'') opening += 1;
    *quotes = (Quotes){opening, closing, size};
    return opening + closing > 0 && (closing == 0 || ending);
}

// `size` is how many keys the word has without its quotes.
static bool has_exception(const Quotes *quotes, uint8_t size) {
    for (uint16_t at = HEADER_SIZE, trie = two_bytes_at(2); at < trie; at++) {
        uint8_t tag = BYTE_AT(at) & TAG, opening = BYTE_AT(at) & ~TAG, depth = 0;
        bool has_opening = (tag == AT_LEAST && opening <= quotes->opening)
            || (tag == EXACTLY && opening == quotes->opening);
        if (!has_opening || BYTE_AT(at + 1) > quotes->closing) continue;
        while (depth <= size && BYTE_AT(at + 2 + depth) == code_at(quotes, depth)) depth += 1;
        if (depth > size) return true;
    }
    return false;
}

// Returns the offset of the leaf of the typo that fires inside quotes, or 0.
static uint16_t find_in_quotes(Quotes *quotes) {
    bool is_older_table = two_bytes_at(0) == sizeof typo_table;
    if (is_older_table || !find_quotes(quotes)) return 0;
    uint8_t size;
    uint16_t leaf = find_leaf(quotes, &size);
    return leaf != 0 && !has_exception(quotes, size) ? leaf : 0;
}

static uint16_t fix_of_leaf(uint16_t leaf) {
    uint16_t number = BYTE_AT(leaf + 1), at = HEADER_SIZE;
    if (number & HIGH_BIT) number = two_bytes_at(leaf + 1) & 0x7fff;
    while (number > 0) {
        if (BYTE_AT(++at) & HIGH_BIT) number -= 1;
    }
    return at;
}

static bool is_all_capitals(uint8_t size) {
    uint8_t capitals = 0;
    for (uint8_t age = 0; age < size; age++) {
        if (is_small(recent[age])) return false;
        capitals += is_capital(recent[age]);
    }
    return capitals >= 2;
}

// A word's first letter comes after any apostrophes.
static bool erases_first_capital(uint8_t size, uint8_t erased) {
    uint8_t age = size - 1;
    while (age > 0 && recent[age] == '\'') age -= 1;
    return age < erased && is_capital(recent[age]);
}

static void send_letter(uint8_t key, bool as_capital) {
    typo_fix_send(as_capital && is_small(key) ? key - 'a' + 'A' : key);
}

// The word has `size` keys, and its closing quotes are typed again with the tail.
static void send_correction(uint16_t leaf, uint8_t size, uint8_t closing) {
    uint16_t fix = fix_of_leaf(leaf), trie = two_bytes_at(2);
    uint8_t tail = (BYTE_AT(leaf) & ~TAG) + closing, erased = tail + (BYTE_AT(fix) & ~HIGH_BIT);

    // The newest key hasn't been sent, so it needs no backspace.
    for (uint8_t count = 1; count < erased; count++) typo_fix_send_backspace();

    bool all_capitals = is_all_capitals(size);
    bool as_capital = all_capitals || erases_first_capital(size, erased);
    for (uint16_t at = fix + 1; at < trie && !(BYTE_AT(at) & HIGH_BIT); at++) {
        uint8_t key = BYTE_AT(at);
        send_letter(key, as_capital);
        if (key != '\'') as_capital = all_capitals;
    }
    while (tail > 0) {
        uint8_t key = recent[--tail];
        send_letter(is_capital(key) ? key - 'A' + 'a' : key, as_capital);
        if (key != '\'') as_capital = all_capitals;
    }
}

bool typo_fix_press(uint8_t key) {
    memmove(recent + 1, recent, HISTORY_SIZE - 1);
    recent[0] = key;
    if (known < HISTORY_SIZE) known += 1;

    uint8_t size;
    Quotes quotes = {0, 0, 0};
    uint16_t leaf = find_leaf(&quotes, &size);
    if (leaf == 0) {
        leaf = find_in_quotes(&quotes);
        if (leaf == 0) return false;
        size = quotes.size;
    }
    send_correction(leaf, size, quotes.closing);
    known = code_of(0) == WORD_BREAK ? 1 : 0;
    return true;
}

void typo_fix_backspace(void) {
    if (known == 0) return;
    memmove(recent, recent + 1, HISTORY_SIZE - 1);
    known -= 1;
}

void typo_fix_forget(void) { known = 0; }
