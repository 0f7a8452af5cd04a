#!/usr/bin/env python3
"""Runs each command of README.md with the built program, $PROGRAM, and looks for the text shown."""
import os
import pathlib
import re
import subprocess

top = pathlib.Path(__file__).resolve().parent.parent
readme = (top / "README.md").read_text(encoding="utf-8")
examples = re.findall(r"^out/grain-grade (.*?)\n.*?^```text\n(.*?)^```", readme, re.M | re.S)
assert len(examples) == 2, "README.md shows how to grade a lot, and how to get advice"

for arguments, shown in examples:
    printed = subprocess.check_output([os.environ["PROGRAM"], *arguments.split()], cwd=top, text=True)
    assert shown in printed, f"{arguments} printed:\n{printed}"
