#!/usr/bin/env python3
"""Runs the examples in README.md, in order, and checks that they print what it shows."""
import os
import pathlib
import re
import subprocess

README = pathlib.Path(__file__).resolve().parent.parent / "README.md"
COMMAND = re.compile(r"^\$ (.*<<END\n(?:.*\n)*?END|.*)\n((?:[^$].*\n)*)", re.MULTILINE)

os.mkdir("tmp")
os.symlink(os.environ["PROGRAM"], "tmp/rights")

sessions = re.findall(r"```console\n(.*?)```", README.read_text(encoding="utf-8"), re.DOTALL)
examples = COMMAND.findall("".join(sessions))
assert examples, "README.md has no examples"
for command, shown in examples:
    result = subprocess.run(
        command, shell=True, stdout=subprocess.PIPE, stderr=subprocess.STDOUT, text=True
    )
    assert result.stdout == shown, (command, result.stdout)
