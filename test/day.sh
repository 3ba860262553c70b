#!/bin/sh
# Pipes a whole day of CD-quality stereo, which is 15 GB, through the built program.
set -eu

# Each minute has a tune for 40 seconds, and then silence.
mkdir library
PYTHONPATH=$(dirname "$0") python3 -B - <<'PYTHON'
import math, random, tunes
random.seed(1)
steps = [2 * math.pi * random.uniform(300, 1200) / 44100 for _ in range(320)]
tune = b"".join(tunes.raw(tunes.note(step, 5512), channels=2) for step in steps)
open("library/Tune.raw", "wb").write(tune)
open("minute.raw", "wb").write(tune.ljust(60 * 44100 * 4, b"\0"))
with open("expected", "w") as expected:
    clock = lambda s: "%02d:%02d:%02d" % (s // 3600, s // 60 % 60, s % 60)
    print("start\tend\tfrom\ttitle", file=expected)
    for at in range(0, 86400, 60):
        print(clock(at), clock(at + 40), "0:00", "Tune", sep="\t", file=expected)
        print(clock(at + 40), clock(at + 60), "-", "unknown", sep="\t", file=expected)
PYTHON

"$PROGRAM" index library --out index --rate 44100 --channels 2
for minute in $(seq 1440); do cat minute.raw; done |
  "$PROGRAM" log - --index index --rate 44100 --channels 2 > log
cut -f 1-3,5 log | diff expected -
