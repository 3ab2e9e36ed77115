#!/usr/bin/env python3
"""Runs each command that README.md shows after a `$`, and expects the output that it shows."""
import os
import pathlib
import re
import shutil
import subprocess

project = pathlib.Path(__file__).resolve().parent.parent
shutil.copytree(project / "examples", "examples")
os.mkdir("tmp")
os.symlink(os.path.abspath(os.environ["PROGRAM"]), "tmp/weave")

readme = (project / "README.md").read_text()
shown = re.findall(r"^    \$ (.*)\n((?:    [^$].*\n)*)", readme, re.MULTILINE)
assert shown
for command, output in shown:
    done = subprocess.run(command, shell=True, capture_output=True, text=True)
    expected = re.sub(r"^    ", "", output, flags=re.MULTILINE)
    assert (done.returncode, done.stdout, done.stderr) == (0, expected, ""), (command, done)
