#!/usr/bin/env python3
"""Runs README.md's `sh` blocks in order, and checks that each prints the `text` block after it."""
import os
import re
import subprocess
from pathlib import Path

readme = (Path(__file__).resolve().parent.parent / "README.md").read_text(encoding="utf-8")
examples = re.findall(r"```sh\n(.*?)```\n(?:```text\n(.*?)```)?", readme, re.DOTALL)
assert examples, "no example was found"

Path("typo-table").symlink_to(os.environ["PROGRAM"])
Path("firmware").mkdir()
for commands, shown in examples:
    printed = subprocess.check_output(["sh", "-ec", commands], text=True)
    assert printed == shown, f"{commands}printed:\n{printed}but README.md shows:\n{shown}"
