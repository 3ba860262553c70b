// Two titles that sound at once.
import ./logbook
import ./trials { Line, Phrase, counts_in, findings_from, frames_of, lines_in, lines_of, runs_in }
import ./tunes { delayed, higher, run_of, tune }

test "an announcement over a song is a play of its own" {
  song = tune(1, 500)
  notice = higher(tune(2, 50))
  expect runs_in([song, notice], song + delayed(notice, 1250)) == [(0, 0, 47), (1, 20, 24)]
}

test "a long announcement keeps its seconds from a longer song, if three quarters of it is heard" {
  // They last 62 and 72 seconds.
  (warning, lagoon) = (tune(8, 645), higher(tune(9, 750)))
  expect lines_in([warning, lagoon], warning + delayed(lagoon[..625], 63))
    == [Line { start: 0, end: 62, recording: 0, matches: 644 }]

  // With only 40 seconds of it, the one that's heard for less long gets the time.
  expect lines_in([warning, lagoon], warning[..416] + delayed(lagoon[..208], 625))
      .map(line => (line.start, line.end, line.recording))
    == [(0, 10, 0), (10, 30, 1), (30, 40, 0)]
}

test "a play that falls short takes nothing from a longer song, though it's played through" {
  // The warning's votes come quickly at first, and then just often enough to make no break.
  song = run_of(1, List.filled_by(200, i => Size(601 + 6 * i)))
  for (quick, recording) in [(26, 0), (25, 1)] {
    warning = run_of(0, frames_of([Phrase { votes: quick, gap: 6 }, Phrase { votes: 6, gap: 600 }]))
    (found, table) = findings_from([warning, song], [3875, 4500], 16)
    lines = lines_of(logbook.build(found, table, 3875, 16))
    expect lines.map(line => line.recording) == [recording]
  }
}

test "a song that goes beyond its edit keeps its seconds, though the edit is played through" {
  song = tune(1, 1000)
  expect counts_in([song, song[..700]], song[..800]) == [(0, 799)]
}
