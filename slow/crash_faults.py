#!/usr/bin/env python3
# Runs the longest crash test with the single faults that `stet test --thorough` has no time for. The
# other crash tests get all of theirs there.
import json
import pathlib
import subprocess

# Given several tests, stet spends the time on the short ones, so this has to match just one.
TITLE = "whatever fails, each passenger gets one notice"
LEAST_SHARE = 0.48

command = ["stet", "test", "src/scenes/failures.tests", "--only", TITLE, "--thorough", "--for", "4m", "--json"]
project = pathlib.Path(__file__).resolve().parent.parent
result = subprocess.run(command, cwd=project, stdout=subprocess.PIPE, text=True)
assert result.returncode == 0, result.stdout

counts = json.loads(result.stdout)["counts"]
tried, possible = counts["faults_tried"], counts["faults"]
print(f"{tried:,} of {possible:,} single faults were tried.")
assert counts["tests"] == 1 and tried >= LEAST_SHARE * possible > 0, counts
