#!/bin/sh
# Reports on a year of daily logs, with 2,000 songs and a notice over each play.
set -eu

python3 - <<'PYTHON'
import collections, os, random, resource, subprocess
program = os.environ["PROGRAM"]
random.seed(4)
clock = lambda s: "%02d:%02d:%02d" % (s // 3600, s // 60 % 60, s % 60)
os.mkdir("library")
with open("library/notice.raw", "wb") as notice:
    notice.truncate(10 * 16000)
subprocess.run([program, "index", "library", "--out", "index", "--rate", "8000"], check=True, capture_output=True)

# A round lasts 160 seconds, and each midnight falls after a notice, with its song still to finish.
songs = [f"song {random.randrange(2000)}" for _ in range(365 * 540 + 1)]
names = [f"{day}.tsv" for day in range(365)]
for day, name in enumerate(names):
    with open(name, "w") as log:
        print("start\tend\tfrom\tmatches\ttitle", file=log)
        for turn in range(540):
            ending, beginning = songs[540 * day + turn], songs[540 * day + turn + 1]
            for start, end, rest in [
                (0, 100, f"0:50\t800\t{ending}"),
                (100, 110, "-\t-\tunknown"),
                (110, 150, f"0:00\t300\t{beginning}"),
                (150, 160, "0:00\t80\tnotice"),
            ]:
                print(clock(160 * turn + start), clock(160 * turn + end), rest, sep="\t", file=log)

def report(*options):
    before = resource.getrusage(resource.RUSAGE_CHILDREN).ru_utime
    lines = subprocess.check_output([program, "report", *names, "--index", "index", *options], text=True).splitlines()
    seconds = resource.getrusage(resource.RUSAGE_CHILDREN).ru_utime - before
    print(f"{len(lines)} lines in {seconds:.1f} s")
    assert seconds < 5
    return lines[1:]

plays = collections.Counter(songs)
airtime = collections.Counter({song: 140 * count for song, count in plays.items()})
airtime[songs[0]] -= 40
airtime[songs[-1]] -= 100
rounds = len(songs) - 1
assert report() == [
    f"{rounds}\t{rounds}\t{clock(10 * rounds)}\t00:00:10\tnotice",
    *(f"{plays[song]}\t-\t{clock(airtime[song])}\t-\t{song}" for song in sorted(plays, key=lambda song: (-airtime[song], song))),
    f"-\t-\t{clock(10 * rounds)}\t-\tunknown",
    "-\t-\t8760:00:00\t-\ttotal",
]

each = report("--each")
assert len(each) == len(songs) + rounds
assert each[2 * 540 - 1] == f"0.tsv\t23:59:10\t00:01:40\t00:02:20\t-\t{songs[540]}"

# These hours have 90 rounds a day. They begin and end in the middle of a song.
night = ["--hours", "22:00-02:00"]
rows = [row.split("\t") for row in report(*night)]
assert rows[0] == [f"{365 * 90}", f"{365 * 90}", clock(3650 * 90), "00:00:10", "notice"]
assert [row[2] for row in rows[-2:]] == [clock(3650 * 90), "1460:00:00"]
assert sum(int(row[0]) for row in rows[1:-2]) == 365 * 90 + 1
assert len(rows) == len(plays) + 3

each = report(*night, "--each")
assert len(each) == 365 * (2 * 90 + 1) + 1
assert each[2 * 45 - 1] == f"0.tsv\t01:59:10\t02:01:40\t00:00:40\t-\t{songs[45]}"
assert each[2 * 45 + 1] == f"0.tsv\t21:59:10\t22:01:40\t00:01:40\t-\t{songs[495]}"
PYTHON
