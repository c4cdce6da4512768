#!/usr/bin/env python3
"""Runs README.md's example in an empty folder, and checks that it prints just what's shown."""
import os
import pathlib
import shlex
import subprocess

readme = (pathlib.Path(__file__).resolve().parent.parent / "README.md").read_text(encoding="utf-8")
example = readme.split("## An example\n")[1].split("\n## ")[0]

# The commands and their output are indented. Blank lines are left out, since they also end a block.
shown = [line[4:] for line in example.splitlines() if line.startswith("    ")]
seen = []
for line in shown:
    if line.startswith("$ parcels "):
        command = [os.environ["PROGRAM"], *shlex.split(line)[2:]]
        output = subprocess.run(command, check=True, stdout=subprocess.PIPE, text=True).stdout
        seen += [line, *filter(None, output.splitlines())]

assert seen and seen == shown, "\n".join(seen)
