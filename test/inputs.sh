#!/bin/sh
# The answers don't depend on the number of cores, or on how the sound arrives.
set -eu

# The long recording is shared among the cores, and each short one is read by one core.
mkdir library
PYTHONPATH=$(dirname "$0") python3 -B - <<'PYTHON'
import random, tunes
random.seed(2)
notes = [tunes.raw(note) for note in tunes.notes(300, 999)]
tune = lambda count: tunes.tune(notes, count)
library = {"a": tune(200), "b": tune(200) + b"?", "long": tune(6000) + b"?", "z": tune(200) + b"?"}
for title, samples in library.items():
    open(f"library/{title}.raw", "wb").write(samples)
open("day.raw", "wb").write(library["z"][:-1] + library["long"][:-1] + tune(99) + library["a"])
PYTHON

for cores in 1 3; do
  export STET_CORES=$cores
  "$PROGRAM" index library --out index.$cores --rate 8000 2> notes
  [ "$(cut -d ' ' -f 2 notes | tr '\n' ' ')" = "b.raw long.raw z.raw indexed " ]
  cmp index.1 index.$cores

  "$PROGRAM" log day.raw --index index.1 --rate 8000 > log.$cores
  [ "$(cut -f 5 log.$cores | tr '\n' ' ')" = "title z long unknown a " ]
  cmp log.1 log.$cores
  "$PROGRAM" log - --index index.1 --rate 8000 < day.raw | cmp log.1 -
  cat day.raw | "$PROGRAM" log - --index index.1 --rate 8000 | cmp log.1 -
  cat day.raw | "$PROGRAM" log /dev/stdin --index index.1 --rate 8000 | cmp log.1 -
done
