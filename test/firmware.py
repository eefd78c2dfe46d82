#!/usr/bin/env python3
"""Builds firmware/typo_fix.c with exported tables, and checks that it types what replay does."""
import os
import random
import shutil
import subprocess
from pathlib import Path

FIRMWARE = Path(__file__).resolve().parent.parent / "firmware"

# Types standard input, and prints the screen.
DRIVER = r"""
#include <stdio.h>
#include "typo_fix.h"
static char screen[1 << 22];
static size_t size;
void typo_fix_send(uint8_t key) { screen[size++] = key; }
void typo_fix_send_backspace(void) { if (size > 0) size -= 1; }
int main(void) {
    for (int key; (key = getchar()) != EOF;) {
        if (key == '\b') { typo_fix_backspace(); typo_fix_send_backspace(); }
        else if (!typo_fix_press(key)) typo_fix_send(key);
    }
    fwrite(screen, 1, size, stdout);
}
"""


def run(*command, keys=""):
    return subprocess.run(command, input=keys, text=True, stdout=subprocess.PIPE, check=True).stdout


def word():
    return "".join(random.choices("abcdez'", k=random.choice([1, 2, 3, 4, 5, 6, 8, 30])))


def mistype(intended):
    at = random.randrange(len(intended))
    return intended[:at] + "".join(random.choices("abz", k=2)) + intended[at + 2:]


def keystrokes(typo):
    case = random.choice([str.lower, str.lower, str.capitalize, str.upper, str.title])
    return case(typo) + random.choice([" ", " ", ".", "\n", "", "2", "_", "\b", "x\b ", " \b\b"])


if not shutil.which("cc"):
    Path(os.environ["SKIP_FILE"]).write_text("there's no C compiler")
    raise SystemExit

program = os.environ["PROGRAM"]
random.seed(1)
words = [word() for _ in range(9000)]
pairs = [(mistype(w), random.choice([w, w, w.title(), word() + " b"])) for w in words]
Path("typos").write_text("".join(f"{a} -> {b} {random.randrange(99)}\n" for a, b in pairs))
Path("good").write_text("\n".join(word() for _ in range(500)))
Path("driver.c").write_text(DRIVER)
keys = "".join(keystrokes(random.choice(pairs)[0]) for _ in range(50_000)) + "\n"

# An empty table, a usual one, and one that needs long forks and long numbers for its fixes.
for budget, fewest_corrections in [(4, 0), (2048, 100), (65_535, 10_000)]:
    run(program, "compile", "typos", "-g", "good", "-o", "image", "-b", str(budget))
    Path("typo_table.h").write_text(run(program, "export", "image"))
    run("cc", "-std=c99", "-I.", f"-I{FIRMWARE}", "driver.c", FIRMWARE / "typo_fix.c", "-o", "board")
    events, screen = run(program, "replay", "image", keys=keys).split("the screen shows:\n")
    assert events.count("\n") >= fewest_corrections, f"too little was corrected in {budget} bytes"
    assert run("./board", keys=keys) == screen, f"the firmware differs in {budget} bytes"
