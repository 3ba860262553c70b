#!/bin/sh
# Eight times the broadcast takes about eight times the work, however many plays it has.
set -eu

PYTHONPATH=$(dirname "$0") python3 -B - <<'PYTHON'
import os, random, resource, subprocess, tunes
program = os.environ["PROGRAM"]
random.seed(3)
notes = [tunes.raw(note) for note in tunes.notes(100, 1000)]
tune = lambda seconds: tunes.tune(notes, 8 * seconds)

# Returns the processor's time for so many rounds of the sound, and the number of lines.
def log(sound, rounds, min_matches):
    before = resource.getrusage(resource.RUSAGE_CHILDREN).ru_utime
    command = [program, "log", "-", "--index", "index", "--rate", "8000", "--min-matches", str(min_matches)]
    with open("log", "w") as out, subprocess.Popen(command, stdin=subprocess.PIPE, stdout=out) as child:
        for _ in range(rounds):
            child.stdin.write(sound)
    assert child.returncode == 0
    return resource.getrusage(resource.RUSAGE_CHILDREN).ru_utime - before, len(open("log").readlines())

def check(name, library, sound, min_matches):
    os.mkdir(name)
    for number, samples in enumerate(library):
        open(f"{name}/{number}.raw", "wb").write(samples)
    subprocess.run([program, "index", name, "--out", "index", "--rate", "8000"], check=True, capture_output=True)
    rounds = 3 * 3600 * 16000 // len(sound)
    (short, _), (long, lines) = log(sound, rounds, min_matches), log(sound, 8 * rounds, min_matches)
    print(f"{name}: {short:.1f} s for three hours, and {long:.1f} s for a day of {lines} lines")
    assert lines > 8 * rounds and long < 16 * short

# Music with phrases in common matches all the time, if --min-matches is low enough.
phrases = [tune(1) for _ in range(1000)]
medley = lambda seconds: b"".join(random.choices(phrases, k=seconds))
check("chance", [medley(20) for _ in range(100)], medley(600), 4)

# A jingle may be left to repeat while the station is off the air.
jingle = tune(3) + bytes(16000)
check("repeated", [jingle], jingle, 16)
check("held_twice", [jingle, jingle], jingle, 16)
PYTHON
