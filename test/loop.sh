#!/bin/sh
# Six hours of a half-hour loop are logged, play by play, in 20 seconds and 300 MB on four cores.
set -eu

PYTHONPATH=$(dirname "$0") python3 -B - <<'PYTHON'
import os, random, subprocess, tunes
program = os.environ["PROGRAM"]
random.seed(5)

# Two seconds of two voices, which have about 16 peaks a second.
voice = lambda low, high: sum(tunes.notes(16, 1000, low, high, level=6000), [])
bar = tunes.raw(a + b for a, b in zip(voice(0.2, 0.7), voice(0.9, 1.4)))
os.mkdir("library")
open("library/Filler.raw", "wb").write(bar * 900)
subprocess.run([program, "index", "library", "--out", "index", "--rate", "8000"], check=True, capture_output=True)

command = [program, "log", "-", "--index", "index", "--rate", "8000"]
with open("log", "w") as log:
    child = subprocess.Popen(command, stdin=subprocess.PIPE, stdout=log, env=dict(os.environ, STET_CORES="4"))
    for play in range(12):
        for _ in range(900):
            child.stdin.write(bar)
        child.stdin.write(bytes(24000))
    child.stdin.close()
    _, status, usage = os.wait4(child.pid, 0)

print(f"{usage.ru_utime:.1f} s of the processor's time, and {usage.ru_maxrss // 1000} MB")
assert status == 0 and usage.ru_utime < 4 * 20 and usage.ru_maxrss < 300_000
lines = [line.split("\t") for line in open("log").read().splitlines()[1:]]
assert [(line[2], line[4]) for line in lines if line[4] != "unknown"] == [("0:00", "Filler")] * 12, lines
report = subprocess.check_output([program, "report", "log", "--index", "index"], text=True)
assert report.splitlines()[1].split("\t")[:2] == ["12", "12"], report
PYTHON
