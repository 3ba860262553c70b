#!/bin/sh
# The answers don't depend on the number of cores, or on how the sound arrives.
set -eu

# The long recording is shared among the cores, and each short one is read by one core.
mkdir library
python3 - <<'PYTHON'
import array, math, random
random.seed(2)
notes = [
    array.array("h", (int(9000 * math.sin(step * i) * math.sin(math.pi * i / 999)) for i in range(999)))
    for step in (random.uniform(0.2, 1.2) for _ in range(300))
]
tune = lambda count: b"".join(random.choice(notes).tobytes() for _ in range(count))
tunes = {"a": tune(200), "b": tune(200) + b"?", "long": tune(6000) + b"?", "z": tune(200) + b"?"}
for title, samples in tunes.items():
    open(f"library/{title}.raw", "wb").write(samples)
open("day.raw", "wb").write(tunes["z"][:-1] + tunes["long"][:-1] + tune(99) + tunes["a"])
PYTHON

for cores in 1 3; do
  export STET_CORES=$cores
  "$PROGRAM" index library --out index.$cores --rate 8000 2> notes
  [ "$(cut -d ' ' -f 2 notes | tr '\n' ' ')" = "b.raw long.raw z.raw indexed " ]
  cmp index.1 index.$cores

  "$PROGRAM" log day.raw --index index.1 --rate 8000 > log.$cores
  [ "$(cut -f 5 log.$cores | tr '\n' ' ')" = "title z long unknown a " ]
  cmp log.1 log.$cores
  "$PROGRAM" log - --index index.1 --rate 8000 < day.raw | cmp log.1 -
  cat day.raw | "$PROGRAM" log - --index index.1 --rate 8000 | cmp log.1 -
  cat day.raw | "$PROGRAM" log /dev/stdin --index index.1 --rate 8000 | cmp log.1 -
done
