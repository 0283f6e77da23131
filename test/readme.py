#!/usr/bin/env python3
# Runs each command that README.md shows after a `$`, and expects the output that's shown below it.
import os
import pathlib
import re
import subprocess
import textwrap

project = pathlib.Path(__file__).resolve().parent.parent
readme = (project / "README.md").read_text()

# An example is an indented block, which may have blank lines in it.
examples = re.findall(r"^    \$ tmp/main (.*)\n((?:\n?    .*\n)*)", readme, re.MULTILINE)
if not examples:
    raise SystemExit("README.md has no examples")

for arguments, shown in examples:
    command = [os.environ["PROGRAM"], *arguments.split()]
    printed = subprocess.check_output(command, cwd=project, text=True)
    if printed != textwrap.dedent(shown):
        raise SystemExit(f"README.md doesn't show what `{arguments}` prints:\n{printed}")
