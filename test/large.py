#!/usr/bin/env python3
"""Compiles up to 100,000 typos and 500,000 good words, and checks the promises from the outside."""
import os
import random
import re
import subprocess
from pathlib import Path

LETTERS = "etaoinshrdlucmfw"


def run(*arguments, keys=""):
    command = [os.environ["PROGRAM"], *arguments]
    return subprocess.run(command, input=keys, text=True, stdout=subprocess.PIPE, check=True).stdout


def compile_lists(typos, good, budget=65_535, options=()):
    """Writes the files typos and good, compiles them, and returns the report and the image."""
    Path("typos").write_bytes(typos.encode())
    Path("good").write_bytes(good.encode())
    report = run("compile", "typos", "-g", "good", "-o", "image", "-b", str(budget), *options)
    return report, Path("image").read_bytes()


def screen_after(keys):
    return run("replay", "image", keys=keys).split("the screen shows:\n")[1]


def check_good_list_is_left_alone():
    shown = run("replay", "image", "good")
    assert shown == "After 0 corrections, the screen shows:\n" + GOOD, "a good word was changed"


def reasons_in(report):
    """Returns why each typo was dropped, by its line's index."""
    listed = re.findall(r"line (\d+): .*: (.+)", report.split("Dropped:")[1])
    return {int(line) - 1: reason for line, reason in listed}


def word():
    return "".join(random.choices(LETTERS, range(20, 4, -1), k=random.randint(3, 11)))


def mistype(intended):
    at = random.randrange(len(intended) - 1)
    before, first, second, after = intended[:at], intended[at], intended[at + 1], intended[at + 2:]
    return before + random.choice([second + first, first, first + second + second]) + after


def plain_entries():
    """Returns 100,000 different typos of good words, each with its intended word and frequency."""
    intended_for = {mistype(intended): intended for intended in random.sample(WORDS, 120_000)}
    entries = [(a, b, random.randrange(10**6)) for a, b in intended_for.items()][:100_000]
    assert len(entries) == 100_000
    return entries


def as_lines(entries):
    return "".join(f"{typo} -> {intended} {frequency}\n" for typo, intended, frequency in entries)


def plain_typos_fill_the_budget():
    entries = plain_entries()
    typos = [typo for typo, _, _ in entries]
    for budget in [2048, 65_535]:
        report, image = compile_lists(as_lines(entries), GOOD, budget)
        assert budget - 20 < len(image) <= budget
        check_good_list_is_left_alone()

        # A typo is either listed as dropped and left alone, or it becomes its intended word.
        reasons = reasons_in(report)
        expected = [a if at in reasons else b for at, (a, b, _) in enumerate(entries)]
        for form in ["{}\n", "'{}'\n"]:
            typed = "".join(map(form.format, typos))
            assert screen_after(typed) == "".join(map(form.format, expected))

        kept = [entry[2] for at, entry in enumerate(entries) if at not in reasons]
        crowded_out = [entries[at][2] for at, reason in reasons.items() if "no room" in reason]
        assert min(kept) >= max(crowded_out), "a typo was dropped to keep a rarer one"
        assert len(kept) > budget / 12, "a typo takes more bytes than it used to"


def line_ends_change_nothing():
    typos = as_lines(plain_entries())
    with_lf = compile_lists(typos, GOOD)
    assert compile_lists(typos.replace("\n", "\r"), GOOD.replace("\n", "\r")) == with_lf


def a_hidden_character_is_found_on_the_last_line():
    typos, good = as_lines(plain_entries()).replace("\n", "\r"), GOOD.replace("\n", "\r")
    _, image = compile_lists(typos, good)
    Path("good").write_bytes((good + "Te\u00adhran").encode())
    command = [os.environ["PROGRAM"], "compile", "typos", "-g", "good", "-o", "image"]
    refused = subprocess.run(command, text=True, capture_output=True)
    assert (refused.returncode, refused.stdout) == (1, "")
    assert f"good:{len(GOOD.splitlines()) + 1}: U+00AD" in refused.stderr
    assert Path("image").read_bytes() == image


def starred_typos_spare_the_good_words():
    """Tries 1,000 of five letters, which all fit."""
    frequencies = {}
    while len(frequencies) < 1000:
        frequencies["".join(random.choices(LETTERS, k=5))] = random.randrange(10**6)
    typos = "".join(f"*{typo} -> *{typo[:3]}z {n}\n" for typo, n in frequencies.items())
    report, _ = compile_lists(typos, GOOD, options=["--quiet"])
    assert "Dropped:" not in report
    check_good_list_is_left_alone()

    beginnings = {
        w[:end] for w in WORDS for end in range(5, len(w) + 1) if w[end - 5:end] in frequencies
    }
    spared = {}
    for start in sorted(beginnings):
        spared.setdefault(start[-5:], []).append(start)
    assert report == "Corrected except in listed words:\n" + "".join(
        f'  line {line}: *{typo} -> *{typo[:3]}z: spares "{spared[typo][0]}"'
        + (f" and {len(spared[typo]) - 1:,} more\n" if len(spared[typo]) > 1 else "\n")
        for line, typo in enumerate(frequencies, 1) if typo in spared
    ) + "\n"

    def corrected(typed):
        for end in range(5, len(typed) + 1):
            if typed[end - 5:end] in frequencies and typed[:end] not in beginnings:
                return typed[:end - 2] + "z" + typed[end:]
        return typed

    typed = [word()[:random.randrange(6)] + typo + word() for typo in list(frequencies) * 100]
    assert screen_after("\n".join(typed)).splitlines() == [corrected(w) for w in typed]


def starred_typos_that_do_not_fit_are_skipped():
    """Tries 1,000 of three letters, of which a few dozen fit, and then a rarer plain typo."""
    typos = sorted({"".join(random.choices(LETTERS, k=3)) for _ in range(1300)})[:1000]
    assert len(typos) == 1000
    random.shuffle(typos)
    lines = [f"*{typo} -> *{typo[:2]}z 1\n" for typo in typos] + ["q -> z 0\n"]
    report, image = compile_lists("".join(lines), GOOD)
    dropped = {at for at, reason in reasons_in(report).items() if "no room" in reason}
    kept = [at for at in range(len(lines)) if at not in dropped]
    assert len(dropped) > 900 and kept[-1] == 1000

    # This needs a draw in which a rarer starred typo is small enough for the room that's left.
    assert kept[-2] > min(dropped), "no starred typo was kept after one that was skipped"

    report, image_of_kept = compile_lists("".join(lines[at] for at in kept), GOOD)
    assert "Dropped:" not in report
    assert image_of_kept == image, "a starred typo that was dropped changed the image"


def intended_words_keep_their_apostrophes():
    """Tries 100,000 typos that each leave out an apostrophe at an end, and so need an exception."""
    bare = random.sample(sorted(set(WORDS)), 100_000)
    meant = [random.choice([f"'{w}", f"{w}'"]) for w in bare]
    report, _ = compile_lists("".join(f"{a} -> {b} 1\n" for a, b in zip(bare, meant)), good="")
    dropped = reasons_in(report)
    kept = [at for at in range(len(bare)) if at not in dropped]
    assert len(kept) > 2000
    assert screen_after("\n".join(meant)).split() == meant, "an intended word was changed"
    typed = "".join(f"{bare[at]}\n" for at in kept)
    assert screen_after(typed).split() == [meant[at] for at in kept]


# The good list is slow to make, so it's the one thing that the scenarios share.
random.seed(1)
WORDS = tuple(word() for _ in range(500_000))
GOOD = "".join(w + random.choice(["\n", "\n", "\n", "-", "'s\n", "é\n"]) for w in WORDS) + "\n"

# Each starts afresh, in its own folder, so none depends on those before it.
top = Path.cwd()
for scenario in [
    plain_typos_fill_the_budget,
    line_ends_change_nothing,
    a_hidden_character_is_found_on_the_last_line,
    starred_typos_spare_the_good_words,
    starred_typos_that_do_not_fit_are_skipped,
    intended_words_keep_their_apostrophes,
]:
    (top / scenario.__name__).mkdir()
    os.chdir(top / scenario.__name__)
    random.seed(2)
    scenario()
