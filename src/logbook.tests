import ./peaks { Peak }
import ./tunes { run_of, silent_table, spaced }
import ./votes { Vote }

// Each of the three recordings lasts 40 seconds. Two seconds are 125 frames.
fn library() -> Table { silent_table([2500; 3]) }

fn all_enough(runs: [Run]) -> Findings { Findings { strict: copy runs, lenient: copy runs } }

// Logs a broadcast of 100 seconds, and returns each stretch's start and recording.
fn logged(runs: [Run], quorum: Quorum = 12) -> List<(Int, Size?)> {
  build(all_enough(runs), library(), 6250, quorum)
    .map(stretch => (Int(stretch.start), stretch.heard?.recording))
}

test "with no plays, everything is unknown" {
  expect build(all_enough([]), library(), 0, 12).is_empty()
  expect build(all_enough([]), library(), 3750, 12) == [Stretch { start: 0, end: 60, heard: none }]
  expect build(all_enough([]), library(), 3751, 12) == [Stretch { start: 0, end: 61, heard: none }]
}

test "a play reaches its recording's ends only if its votes come near them" {
  expect logged([run_of(0, spaced(750, 3005), offset: 625)]) == [(0, none), (10, 0), (50, none)]
  expect logged([run_of(0, spaced(755, 2995), offset: 625)]) == [(0, none), (12, 0), (48, none)]
}

test "a play may begin before the broadcast, or end after it" {
  expect logged([run_of(0, spaced(0, 2400), offset: -100), run_of(1, spaced(3850, 6250))])
    == [(0, 0), (39, none), (61, 1)]
}

test "a fade doesn't take seconds from another play" {
  expect logged([run_of(0, spaced(0, 2500)), run_of(1, spaced(2500, 3750), offset: 2375)])
    == [(0, 0), (40, 1), (60, none)]
}

test "a shorter play interrupts a longer one, whose parts each need enough votes" {
  song = run_of(0, spaced(0, 2500))
  notice = run_of(1, spaced(125, 500))
  expect logged([song, notice], 25) == [(0, 0), (2, 1), (8, 0), (40, none)]
  expect logged([notice, song], 26) == [(0, none), (2, 1), (8, 0), (40, none)]
}

test "an announcement has all its seconds, whenever the song behind it is heard" (
  at: u8,
  length: u8,
) {
  table = silent_table([1250, 5000])
  first = 6 * Int(at)
  runs = [run_of(0, spaced(500, 1750)), run_of(1, spaced(first, first + 5 + 6 * Int(length)))]
  notices =
    build(all_enough(runs), table, 6250, 12).filter(stretch => stretch.heard?.recording == 0)
  expect notices.map(stretch => (stretch.start, stretch.end)) == [(8, 28)]
}

// In frames, on each side of a minute, which is 3,750.
const lengths: List<Size> = [1250, 3750, 3751, 3875, 4500]

type Percent = Int where 5 <= it <= 100

test "the one that's heard for less long wins, but not a longer song over one that's played through" (
  outer: Percent,
  inner: Percent,
) {
  for outer_length in lengths {
    for inner_length in lengths {
      table = silent_table([outer_length, inner_length])

      // The second begins and ends while the first is heard.
      first = run_of(0, spaced(500, 500 + outer_length * outer / 100))
      heard = first.last_frame() + 1 - first.first_frame()
      second = run_of(1, spaced(505, 505 + max((min(heard, inner_length) - 10) * inner / 100, 5)))

      // A recording with no pairs is taken to have two silent seconds at each end.
      is_played_through = 4 * heard >= 3 * (outer_length - 250)
      gives_way = not (is_played_through and inner_length > max(outer_length, 3750))
      log = build(all_enough([first, second]), table, 6250, 1)
      for at in second_of(second.first_frame())..=second_of(second.last_frame()) {
        expect log.first_where(stretch => at < stretch.end)?.heard?.recording
          == Size(Int(gives_way))
      }
    }
  }
}

test "an announcement of any length has all its seconds, however many longer songs are behind it" (
  songs: [(u8, u8); 3],
) {
  for length in lengths {
    table = silent_table([length, 4501, 4502, 6000])

    var runs: List<Run> = [run_of(0, spaced(500, 500 + length))]
    for i, (at, heard) in songs {
      first = 20 * Int(at)
      runs.push(run_of(1 + i, spaced(first, first + 5 + 17 * Int(heard))))
    }

    notices =
      build(all_enough(runs), table, 10_000, 12).filter(stretch => stretch.heard?.recording == 0)
    expect notices.map(stretch => (stretch.start, stretch.end)) == [(8, 8 + length * 16 / 1000)]
  }
}

test "votes that don't agree on one offset aren't enough" {
  scattered = Run(0, List.filled_by(30, i => Vote { peak: Peak(40 * i, 50), offset: i / 3 }))
  expect logged([scattered], 9) == [(0, 0), (3, none)]
  expect logged([scattered], 10) == [(0, none)]
}

test "any plays give a log that covers the broadcast once" (spans: List<(u8, u8)>) {
  runs = spans.map(((at, length)) => {
    first = 20 * Int(at)
    run_of(at % 3, spaced(first, first + 5 + 4 * Int(length)))
  })

  log = build(all_enough(runs), library(), 6250, 12)
  expect log[0].start == 0 and log[log.size - 1].end == 100
  for i in 1..log.size {
    expect log[i - 1].start < log[i - 1].end and log[i - 1].end == log[i].start
    expect log[i - 1].heard is not none or log[i].heard is not none
  }
}

test "the text has a line for each stretch, whatever is in a title" {
  log = [
    Stretch { start: 0, end: 5, heard: none },
    Stretch { start: 5, end: 9, heard: Sighting { recording: 0, offset: 350, matches: 40 } },
    Stretch { start: 9, end: 3700, heard: Sighting { recording: 1, offset: -3500, matches: 12 } },
  ]
  expect text(log, ["Tālofa", "a\tb\n"], 86_395).lines() == [
    "start\tend\tfrom\tmatches\ttitle",
    "23:59:55\t24:00:00\t-\t-\tunknown",
    "24:00:00\t24:00:04\t0:00\t40\tTālofa",
    "24:00:04\t25:01:35\t1:05\t12\ta\u{fffd}b\u{fffd}",
  ]
}
