#!/usr/bin/env python3
# Checks that the example in README.md prints what it shows.
import os
import pathlib
import subprocess
import textwrap

project = pathlib.Path(__file__).resolve().parent.parent
_, after = (project / "README.md").read_text().split("    $ out/rides plan example\n")
shown = textwrap.dedent(after.split("\n\n")[0]) + "\n"
result = subprocess.run([os.environ["PROGRAM"], "plan", "example"], cwd=project, capture_output=True, text=True)
assert (result.stdout, result.stderr) == (shown, ""), result
