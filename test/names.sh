#!/bin/sh
# Two logs are counted just when they're two files, whatever they're called.
set -eu

python3 - <<'PYTHON'
import itertools, os, subprocess
program = os.environ["PROGRAM"]
os.mkdir("library")
open("library/Reef.raw", "w").close()
subprocess.run([program, "index", "library", "--out", "index", "--rate", "8000"], check=True, capture_output=True)
os.symlink(".", "here")

# The days' logs have the same contents. Standard input is Monday's.
names = [("mon", "-"), ("mon", "/dev/stdin")]
for day in ["mon", "tue", "wed"]:
    with open(day, "w") as log:
        log.write("start\tend\tfrom\tmatches\ttitle\n00:00:00\t00:00:10\t-\t-\tunknown\n")
    os.symlink(day, f"symbolic-{day}")
    os.link(day, f"hard-{day}")
    if day != "wed":
        ways = ["", "./", "library/../", "here/", os.getcwd() + "/", "symbolic-", "hard-"]
        names += [(day, way + day) for way in ways]

for (first_day, first), (second_day, second) in itertools.product(names, repeat=2):
    with open("mon") as monday:
        command = [program, "report", first, "wed", second, "--index", "index"]
        result = subprocess.run(command, stdin=monday, capture_output=True, text=True)
    if first_day == second_day:
        assert result.returncode == 2 and result.stdout == "" and second in result.stderr, result
    else:
        assert result.returncode == 0 and result.stdout.endswith("\t00:00:30\t-\ttotal\n"), result
PYTHON
