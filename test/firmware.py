#!/usr/bin/env python3
"""Builds firmware/typo_fix.c with exported tables, and checks that it sends what replay does."""
import ast
import itertools
import os
import random
import re
import shutil
import subprocess
from pathlib import Path

FIRMWARE = Path(__file__).resolve().parent.parent / "firmware"
PROGRAM = os.environ["PROGRAM"]

# Stands for a key that moves the cursor. Replay has no such key, but it forgets just as much when
# its history is filled with digits, and they're erased again.
ARROW = "\1"
ARROW_IN_REPLAY = "0" * 32 + "\b" * 32

# Types a key for each byte of standard input. Prints a line for each key that the firmware answers,
# with the key's position, whether it was held back, and what was sent. It includes the firmware's
# source, so that it can scramble the part of the history that mustn't be read.
DRIVER = r"""
#include <stdio.h>
#include <stdlib.h>
#include "typo_fix.c"
static uint8_t sent[1 << 17];
static size_t sent_size;
void typo_fix_send(uint8_t key) { sent[sent_size++] = key; }
void typo_fix_send_backspace(void) { sent[sent_size++] = '\b'; }
int main(void) {
    for (int key, at = 0; (key = getchar()) != EOF; at++) {
        if (known > HISTORY_SIZE) abort();
        for (int age = known; age < HISTORY_SIZE; age++) recent[age] = "  abz"[rand() % 5];
        bool is_held_back = false;
        sent_size = 0;
        if (key == '\b') typo_fix_backspace();
        else if (key == '\1') typo_fix_forget();
        else is_held_back = typo_fix_press(key);
        if (!is_held_back && sent_size == 0) continue;
        printf("%d %d ", at, is_held_back);
        for (size_t i = 0; i < sent_size; i++) printf("%02x", sent[i]);
        printf("\n");
    }
}
"""

# A read outside the table or the history stops the program.
SANITIZE = ["-fsanitize=address,undefined", "-fno-sanitize-recover=all", "-no-pie"]
os.environ["ASAN_OPTIONS"] = "detect_leaks=0"


def run(*command, keys=b""):
    return subprocess.run(command, input=keys, stdout=subprocess.PIPE, check=True).stdout.decode()


def sent_by_firmware(keys):
    """Returns what's sent in place of each key that sets off a correction, by its position."""
    sent = {}
    for line in run("./board", keys=keys.encode("latin-1")).splitlines():
        at, is_held_back, hex_keys = line.split(" ")
        assert is_held_back == "1", f"key {at} is sent as well as a correction"
        sent[int(at)] = bytes.fromhex(hex_keys).decode()
    return sent


def replay(keys):
    """Returns the same as replay reports it, and replay's screen."""
    positions, line, column = {}, 1, 1
    for at, key in enumerate(keys):
        positions[line, column] = at
        width = len(ARROW_IN_REPLAY) if key == ARROW else 1
        line, column = (line + 1, 1) if key == "\n" else (line, column + width)

    report = run(PROGRAM, "replay", "image", keys=keys.replace(ARROW, ARROW_IN_REPLAY).encode())
    events, screen = report.split("the screen shows:\n")
    sent = {}
    for event in events.splitlines()[:-1]:
        line, column, backspaces, letters = re.fullmatch(
            r'(\d+):(\d+): ".+" sends (\d+) backspaces?(?: and (".+"))?', event
        ).groups('""')
        sent[positions[int(line), int(column)]] = "\b" * int(backspaces) + ast.literal_eval(letters)
    return sent, screen


def screen_after(keys, sent):
    """Also checks that a correction erases only letters that were typed since the cursor moved."""
    screen, moved_at = [], 0
    for at, key in enumerate(keys):
        if key == ARROW:
            moved_at = len(screen)
            continue
        for stroke in sent.get(at, key):
            if stroke != "\b":
                screen.append(stroke)
                continue
            erased = screen.pop()
            is_in_word = len(screen) >= moved_at and re.fullmatch("[a-zA-Z']", erased)
            assert at not in sent or is_in_word, f"the correction at key {at} erases too much"
            moved_at = min(moved_at, len(screen))
    return "".join(screen)


def word():
    return "".join(random.choices("abcdez'", k=random.choice([1, 2, 3, 4, 5, 6, 8, 30])))


def letters():
    return "".join(random.choices("abcdez", k=random.choice([0, 1, 2, 3, 5, 24, 25, 26])))


def mistype(intended):
    at = random.randrange(len(intended))
    return intended[:at] + "".join(random.choices("abz", k=2)) + intended[at + 2:]


def keystrokes(typo):
    case = random.choice([str.lower, str.lower, str.capitalize, str.upper, str.title])
    return case(typo) + random.choice([" ", " ", ".", "\n", "", "2", "_", "\b", "x\b ", " \b\b"])


def in_every_case(word):
    cases = itertools.product(*[sorted({key, key.upper()}) for key in word])
    return "".join(f" {''.join(keys)}" for keys in cases)


def quoted(word):
    counts = [0, 1, 1, 1, 2, 3, 12, 26]
    return "'" * random.choice(counts) + word + "'" * random.choice(counts)


def at_the_limit(typo):
    """Tries each number of quotes at one end, with few or none at the other."""
    runs = ["'" * count for count in range(34)]
    return "".join(f" {many}{typo}{few} {few}{typo}{many}." for many in runs for few in runs[:3])


def interrupted(typo):
    at = random.randint(0, len(typo))
    between = random.choice([ARROW, ARROW + " ", ARROW + "\b", "é", "é\b", "x" * 33 + "\b" * 33])
    return f" {typo[:at]}{between}{typo[at:]} "


def around_every_key(typo):
    """Tries each key before the typo, after it, and in place of its last letter."""
    others = [chr(key) for key in range(256) if chr(key) not in ARROW + "\b\x7f"]
    return "".join(f" {key}{typo} {typo}{key} {typo[:-1]}{key} " for key in others)


def compare(typos, good, keys, budget, fewest_corrections, is_before_quotes=False):
    """Compiles the two lists, and types the keys on both keyboards."""
    Path("typos").write_text(typos)
    Path("good").write_text(good)
    run(PROGRAM, "compile", "typos", "-g", "good", "-o", "image", "-b", str(budget))
    if is_before_quotes:
        image = Path("image").read_bytes()
        Path("image").write_bytes(len(image).to_bytes(2, "big") + image[2:])

    Path("typo_table.h").write_text(run(PROGRAM, "export", "image"))
    Path("driver.c").write_text(DRIVER)
    run("cc", "-std=c99", *SANITIZE, "-I.", f"-I{FIRMWARE}", "driver.c", "-o", "board")
    sent = sent_by_firmware(keys)
    expected, screen = replay(keys)
    assert len(expected) >= fewest_corrections, f"too little was corrected in {budget} bytes"
    for at in sorted(sent.keys() | expected.keys()):
        assert sent.get(at) == expected.get(at), (
            f"in {budget} bytes, after {keys[max(at - 40, 0):at + 1]!r}, "
            f"the firmware sends {sent.get(at)!r} and replay sends {expected.get(at)!r}"
        )

    # Replay ends the screen's last line, unless Enter did.
    shown = screen_after(keys, sent).removesuffix("\n") + "\n"
    assert shown == screen, f"the screens differ in {budget} bytes"


def plain_pairs(count):
    """Returns typos with their corrections, of which some have capitals or two words."""
    words = [word() for _ in range(count)]
    return [(mistype(w), random.choice([w, w, w.title(), word() + " b"])) for w in words]


def as_lines(pairs, star=""):
    return "".join(f"{star}{a} -> {star}{b} {random.randrange(99)}\n" for a, b in pairs)


def plain_typos():
    pairs = plain_pairs(9000)

    # The longest typo fills the history, since it has to wait for its word to end.
    alphabet = "abcdefghijklmnopqrstuvwxyz'"
    frequent = [("teh", "the"), ("hte", "the"), (alphabet + "abc", alphabet + "abcd")]
    typos = as_lines(pairs) + "".join(f"{a} -> {b} 99\n" for a, b in frequent)
    good = "\n".join(word() for _ in range(500)) + "\nTehran"

    keys = "hte " + "".join(keystrokes(random.choice(pairs)[0]) for _ in range(50_000))
    keys += "".join(interrupted(typo) for typo, _ in random.choices(pairs, k=3000) + frequent * 200)
    keys += "".join(around_every_key(a) + around_every_key(a.upper()) for a, _ in frequent)
    keys += " " + "".join(keystrokes(quoted(random.choice(pairs)[0])) for _ in range(20_000))
    keys += "".join(interrupted(quoted(typo)) for typo, _ in frequent * 200)
    keys += "".join(around_every_key(typo) for typo in ["'teh'", "'Hte", "TEH''"])
    keys += at_the_limit("teh") + at_the_limit("hte")

    # An empty table, a usual one, and one that needs long forks and long numbers for its fixes.
    for budget, fewest_corrections in [(4, 0), (2048, 100), (65_535, 10_000)]:
        compare(typos, good, keys, budget, fewest_corrections)


def starred_typos_among_words_to_spare():
    # The corrections have other letters, so that few typos are dropped for being part of one.
    habits = {
        "".join(random.choices("abcdez'", k=5)): "".join(random.choices("mN'", k=6))
        for _ in range(400)
    }
    spared = [letters() + random.choice(list(habits)) + letters() for _ in range(1500)]
    habits |= {"tino": "tion", "hte": "the", "'nt": "n't", "s'": "s", "qr" * 15: "q"}
    pairs = plain_pairs(2000)
    frequent = "*hte -> *the 999\n*tino -> *tion 998\n"
    typos = frequent + as_lines(habits.items(), star="*") + as_lines(pairs)
    good = "\n".join(spared + ["Latino", "dogs"])

    starred = [letters() + typo for typo in random.choices(list(habits), k=10_000)]
    typed = starred + spared + [typo for typo, _ in pairs] + ["hte", "natino", "latino"] * 300
    keys = "hte " + "".join(keystrokes(typo) for typo in typed)
    keys += "".join(map(interrupted, starred[:3000] + ["hte", "natino", "latino"] * 200))
    keys += "".join(map(around_every_key, ["natino", "HTE", "latino", "cats'", "'nt"]))
    keys += "".join(f" {'x' * size}{typo}" for size in range(40) for typo in ["tino", "qr" * 15])
    keys += " " + "".join(keystrokes(quoted(word)) for word in typed)
    keys += at_the_limit("natino") + at_the_limit("latino") + around_every_key("'natino")
    keys += "".join(map(in_every_case, ["hte", "natino", "''natino'", "'nt", "did'nt", "as'"]))
    keys += "".join(f" X{'x' * n}tino xX{'x' * n}tino x{'X' * n}TINO" for n in range(30))

    # A starred trie by itself, then with a spared one, and then all three.
    for budget, fewest_corrections in [(17, 300), (32, 600), (2048, 1000), (65_535, 8000)]:
        compare(typos, good, keys, budget, fewest_corrections)


def exceptions_of_each_kind():
    typos = (
        "tis -> 'tis 1\ngoin -> goin' 1\nn -> ''n'' 1\ntw -> to 1\n''twsa -> it 1\n*wa -> *aw 1\n"
        "swsa -> 'swas 1\ne -> a 1\n*'em -> *them 1\n"
    )
    typed = ["tis", "goin", "n", "tw", "twsa", "swas", "ewa", "e", "em"]
    keys = "".join(keystrokes(quoted(word)) for word in typed * 500)
    compare(typos, "", keys, budget=2048, fewest_corrections=500)

    # The same table, with the header of an image from before quotes.
    compare(typos, "", keys, budget=2048, fewest_corrections=200, is_before_quotes=True)


if not shutil.which("cc"):
    Path(os.environ["SKIP_FILE"]).write_text("there's no C compiler")
    raise SystemExit

# Each starts afresh, in its own folder, so none depends on those before it.
top = Path.cwd()
for scenario in [plain_typos, starred_typos_among_words_to_spare, exceptions_of_each_kind]:
    (top / scenario.__name__).mkdir()
    os.chdir(top / scenario.__name__)
    random.seed(1)
    scenario()
