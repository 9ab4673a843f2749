#!/usr/bin/env python3
"""Runs the commands in README.md's console blocks. Each has to print just what's shown below it."""
import os
import pathlib
import re
import shutil
import subprocess

project = pathlib.Path(__file__).resolve().parent.parent
shutil.copytree(project / "examples", "examples")
os.mkdir("tmp")
os.symlink(os.environ["PROGRAM"], "tmp/clockfit")

blocks = re.findall(r"```console\n(.*?)```", (project / "README.md").read_text(), re.DOTALL)
examples = re.split(r"^\$ ", "".join(blocks), flags=re.MULTILINE)[1:]
assert examples, "no examples were found"
for example in examples:
    command, shown = example.split("\n", 1)
    printed = subprocess.check_output(command, shell=True, stderr=subprocess.STDOUT, text=True)
    assert printed == shown, f"{command} printed:\n{printed}"
