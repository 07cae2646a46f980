#!/usr/bin/env python3
"""Runs the example in README.md, and compares what each command prints with what's shown there."""
import os
import re
import subprocess
from pathlib import Path

from scene import PROGRAM

readme = (Path(__file__).parent.parent / "README.md").read_text()
steps = re.findall(r"^    \$ (.*)\n((?:\n*    (?!\$).*\n)*)", readme, re.MULTILINE)
assert any("gatekeeper answer" in command for command, _ in steps)

os.symlink(PROGRAM, "gatekeeper")
for command, shown in steps:
    printed = subprocess.check_output(command, shell=True, stderr=subprocess.STDOUT, text=True, timeout=60)
    assert printed == re.sub(r"^    ", "", shown, flags=re.MULTILINE), (command, printed)
