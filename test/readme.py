#!/usr/bin/env python3
"""Runs the commands in README.md as they're shown, on a fresh copy of the example."""
import os
import pathlib
import re
import shutil
import subprocess
import sys
import textwrap
import wave

from helpers import expect_success

TOP = pathlib.Path(__file__).resolve().parent.parent
README = (TOP / "README.md").read_text(encoding="utf-8")

shutil.copytree(TOP / "example", "example", ignore=shutil.ignore_patterns("*.wav"))
os.mkdir("tmp")  # The build would have made it.
for program, arguments in re.findall(r"^    (recut|python3) (.*)", README, re.MULTILINE):
    if program == "recut":
        expect_success(*arguments.split())
    else:
        subprocess.run([sys.executable, *arguments.split()], check=True)

for path in ["example/order.txt", "tmp/album/recut.cue", "tmp/album/ranges.csv"]:
    assert textwrap.indent(pathlib.Path(path).read_text(encoding="utf-8"), "    ") in README, path

# The two ranges have 39,001 frames.
with wave.open("tmp/album/recut.wav") as file:
    assert file.getnframes() * 75 == 39_001 * file.getframerate()
