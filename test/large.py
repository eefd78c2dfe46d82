#!/usr/bin/env python3
"""Compiles 100,000 typos against 500,000 good words, and checks the promises from the outside."""
import os
import random
import re
import subprocess
from pathlib import Path


def run(*arguments, keys=""):
    command = [os.environ["PROGRAM"], *arguments]
    return subprocess.run(command, input=keys, text=True, stdout=subprocess.PIPE, check=True).stdout


def word():
    return "".join(random.choices("etaoinshrdlucmfw", range(20, 4, -1), k=random.randint(3, 11)))


def mistype(intended):
    at = random.randrange(len(intended) - 1)
    before, first, second, after = intended[:at], intended[at], intended[at + 1], intended[at + 2:]
    return before + random.choice([second + first, first, first + second + second]) + after


random.seed(1)
words = [word() for _ in range(500_000)]
good = "".join(w + random.choice(["\n", "\n", "\n", "-", "'s\n", "é\n"]) for w in words) + "\n"
intended_for = {}
for intended in random.sample(words, 120_000):
    intended_for[mistype(intended)] = intended
entries = [(a, b, random.randrange(10**6)) for a, b in intended_for.items()][:100_000]
assert len(entries) == 100_000
Path("good").write_text(good, encoding="utf-8")
Path("typos").write_text("".join(f"{a} -> {b} {frequency}\n" for a, b, frequency in entries))

for budget in [2048, 65_535]:
    report = run("compile", "typos", "-g", "good", "-o", "image", "-b", str(budget))
    assert budget - 20 < Path("image").stat().st_size <= budget

    _, screen = run("replay", "image", "good").encode().split(b"After 0 corrections, the screen shows:\n")
    assert screen == good.encode(), "a good word was changed"

    # A typo is either listed as dropped and left alone, or it becomes its intended word.
    listed = re.findall(r"line (\d+): .*: (.+)", report.split("Dropped:")[1])
    reasons = {int(line) - 1: reason for line, reason in listed}
    expected = "".join(f"{a if at in reasons else b}\n" for at, (a, b, _) in enumerate(entries))
    typed = "".join(f"{typo}\n" for typo, _, _ in entries)
    assert run("replay", "image", keys=typed).split("the screen shows:\n")[1] == expected

    # The same holds in quotes.
    in_quotes = "".join(f"'{typo}'\n" for typo in typed.split())
    screen = run("replay", "image", keys=in_quotes).split("the screen shows:\n")[1]
    assert screen.split() == [f"'{shown}'" for shown in expected.split()]

    kept = [entry[2] for at, entry in enumerate(entries) if at not in reasons]
    crowded_out = [entries[at][2] for at, reason in reasons.items() if "no room" in reason]
    assert min(kept) >= max(crowded_out), "a typo was dropped to keep a rarer one"
    assert len(kept) > budget / 12, "a typo takes more bytes than it used to"

# The line ends change nothing, and a hidden character is found at the far end of the list.
image = Path("image").read_bytes()
for name in ["typos", "good"]:
    Path(name).write_bytes(Path(name).read_bytes().replace(b"\n", b"\r"))
assert run("compile", "typos", "-g", "good", "-o", "image", "-b", "65535") == report

Path("good").write_bytes(Path("good").read_bytes() + "Te\u00adhran".encode())
command = [os.environ["PROGRAM"], "compile", "typos", "-g", "good", "-o", "image"]
refused = subprocess.run(command, text=True, capture_output=True)
assert (refused.returncode, refused.stdout) == (1, "")
assert f"good:{len(good.splitlines()) + 1}: U+00AD" in refused.stderr
assert Path("image").read_bytes() == image

# 1,000 habits, each with many good words to spare.
habits = {}
while len(habits) < 1000:
    habits["".join(random.choices("etaoinshrdlucmfw", k=5))] = random.randrange(10**6)
Path("good").write_text(good, encoding="utf-8")
Path("typos").write_text("".join(f"*{typo} -> *{typo[:3]}z {n}\n" for typo, n in habits.items()))
report = run("compile", "typos", "-g", "good", "-o", "image", "-b", "65535", "--quiet")
assert "Dropped:" not in report
assert run("replay", "image", "good") == "After 0 corrections, the screen shows:\n" + good

beginnings = {w[:end] for w in words for end in range(5, len(w) + 1) if w[end - 5:end] in habits}
spared = {}
for start in sorted(beginnings):
    spared.setdefault(start[-5:], []).append(start)
assert report == "Corrected except in listed words:\n" + "".join(
    f'  line {line}: *{typo} -> *{typo[:3]}z: spares "{spared[typo][0]}"'
    + (f" and {len(spared[typo]) - 1:,} more\n" if len(spared[typo]) > 1 else "\n")
    for line, typo in enumerate(habits, 1) if typo in spared
) + "\n"


def corrected(typed):
    for end in range(5, len(typed) + 1):
        if typed[end - 5:end] in habits and typed[:end] not in beginnings:
            return typed[:end - 2] + "z" + typed[end:]
    return typed


typed = [word()[:random.randrange(6)] + typo + word() for typo in list(habits) * 100]
screen = run("replay", "image", keys="\n".join(typed)).split("the screen shows:\n")[1]
assert screen.splitlines() == [corrected(w) for w in typed]

# 1,000 short habits, of which only a few dozen fit, and then a plain typo that's rarer than all.
habits = sorted({"".join(random.choices("etaoinshrdlucmfw", k=3)) for _ in range(1300)})[:1000]
assert len(habits) == 1000
random.shuffle(habits)
lines = [f"*{typo} -> *{typo[:2]}z 1\n" for typo in habits] + ["q -> z 0\n"]
Path("typos").write_text("".join(lines))
report = run("compile", "typos", "-g", "good", "-o", "image", "-b", "65535")
dropped = {int(line) - 1 for line in re.findall(r"line (\d+): .*: there's no room", report)}
kept = [at for at in range(len(lines)) if at not in dropped]
assert len(dropped) > 900 and kept[-1] == 1000 and kept[-2] > min(dropped)
image = Path("image").read_bytes()
Path("typos").write_text("".join(lines[at] for at in kept))
assert "Dropped:" not in run("compile", "typos", "-g", "good", "-o", "image", "-b", "65535")
assert Path("image").read_bytes() == image, "a habit that was dropped changed the image"

# 100,000 typos, each of which is its intended word without an apostrophe, and needs an exception.
bare = random.sample(sorted(set(words)), 100_000)
meant = [random.choice([f"'{w}", f"{w}'"]) for w in bare]
Path("good").write_text("")
Path("typos").write_text("".join(f"{a} -> {b} 1\n" for a, b in zip(bare, meant)))
report = run("compile", "typos", "-g", "good", "-o", "image", "-b", "65535")
dropped = {int(line) - 1 for line in re.findall(r"line (\d+):", report.split("Dropped:")[1])}
assert len(bare) - len(dropped) > 2000
screen = run("replay", "image", keys="\n".join(meant)).split("the screen shows:\n")[1]
assert screen.split() == meant, "an intended word was changed"
kept = [at for at in range(len(bare)) if at not in dropped]
screen = run("replay", "image", keys="".join(f"{bare[at]}\n" for at in kept)).split("shows:\n")[1]
assert screen.split() == [meant[at] for at in kept]
