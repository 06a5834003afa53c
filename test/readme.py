#!/usr/bin/env python3
"""Runs README.md's examples with the built program, $PROGRAM, from the project's top."""
import pathlib
import re
import subprocess
import textwrap

TOP = pathlib.Path(__file__).resolve().parent.parent
readme = (TOP / "README.md").read_text(encoding="utf-8")
election = (TOP / "example/election.txt").read_text(encoding="utf-8")

# An indented block is a command, part of what the last one printed, or the election file.
printed = ""
for indented in re.findall(r"(?:\n+    .+)+", readme):
    block = textwrap.dedent(indented).strip() + "\n"
    if block.startswith("tmp/pilecount "):
        command = block.replace("tmp/pilecount", '"$PROGRAM"')
        printed = subprocess.check_output(command, shell=True, cwd=TOP, encoding="utf-8")
    elif not block.startswith("stet build "):
        assert block in printed or block == election, block

assert printed, "no example was found"
