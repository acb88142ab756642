#!/usr/bin/env python3
"""Runs each block of commands in README.md, and checks that it prints the text that follows it."""
import os
import pathlib
import re
import shutil
import subprocess

top = pathlib.Path(__file__).parent.parent
readme = (top / "README.md").read_text(encoding="utf-8")
examples = re.findall(r"```sh\n(.*?)```.*?```text\n(.*?)```", readme, re.DOTALL)
assert len(examples) == readme.count("```sh") > 0

# The program has been built already.
shutil.copytree(top / "example", "example")
os.mkdir("out")
os.symlink(os.environ["PROGRAM"], "out/dishplan")

for commands, shown in examples:
    script = commands.replace("stet release -o out/dishplan\n", "")
    printed = subprocess.check_output(["sh", "-ec", script], encoding="utf-8")
    assert shown in printed, f"{commands}printed\n{printed}"
