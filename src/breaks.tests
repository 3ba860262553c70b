// Plays with a lull, a drowning, a pause or a skip in them.
import ./trials {
  Holding, Pause, Place, counts_in, harbour, held_as, log_of, runs_in, with_two_choruses,
}
import ./tunes { delayed, excerpt, higher, sound_of, tune, worn }
import ./verses { Verses }

type Dropped = Int where 0 <= it <= 3  // In peaks.

test "a play survives a short gap, but not a long one" {
  song = tune(1, 500)
  expect runs_in([song], song[..200] + song[290..]) == [(0, 0, 47)]
  expect runs_in([song], song[..200] + song[310..]) == [(0, 0, 19), (0, 29, 47)]
}

test "a song that's drowned out for a while still goes beyond its edit" {
  song = tune(1, 1000)
  broadcast = song[..400] + song[520..700]
  expect runs_in([song, song[..500]], broadcast) == [(0, 0, 38), (0, 49, 67)]
}

test "a song that's drowned out for a while is logged, though it's held twice" {
  song = tune(1, 1000)
  expect runs_in([song, song], song[..200] + song[320..520]) == [(0, 0, 19), (0, 30, 49)]
}

test "a song that comes back at another offset is another play, unless the clocks explain it" {
  song = tune(1, 1000)
  for (late, recording) in [(3, 0), (4, 1)] {
    broadcast = song[..400] + delayed(song[520..700], late)
    expect runs_in([song, song[..500]], broadcast).map(play => play.0) == [recording, 0]
  }
}

test "a song gets the title that it would have had with no pause or skip" (
  seed: Int,
  first: Verses?,
  last: Verses?,
  played: Verses,
  place: Place,
  pause: Pause,
  dropped: Dropped,
) {
  // The break is in the middle of a verse, so that neither part is just an edit.
  whole = Verses { start: 0, end: 10 }
  song = tune(seed, 700)
  library = [first else whole, whole, last else whole].map(verses => verses.of_song(song))
  heard = played.of_song(song)
  at = 70 * (place % (played.end - played.start)) + 35
  rest = excerpt(heard, at + dropped, heard.size - at - dropped - 1, at)
  paused = heard[..at] + delayed(rest, pause)
  (unbroken, broken) = (runs_in(library, heard), runs_in(library, paused))
  expect Set.of(broken.map(play => play.0)) == Set.of(unbroken.map(play => play.0))

  // If it's logged at all, so are both of its parts.
  if broken is [opening, ..] and broken.last() is some(closing) {
    expect opening.1 == 0 and closing.2 >= sound_of(paused).frames * 16 / 1000 - 1
  }
}

test "a part has to take up within two seconds and ten minutes, and over two seconds in" {
  // Neither part lasts 30 seconds, so the song is only logged if they're one play.
  song = tune(1, 1000)
  for (stop, start, pause, count) in [
    (200, 220, 0, 2),
    (200, 230, 0, 0),
    (200, 180, 0, 2),
    (200, 170, 0, 0),
    (200, 200, 37_500, 2),
    (200, 200, 37_600, 0),
    (30, 22, 700, 2),
    (30, 20, 700, 0),
  ] {
    broadcast = song[..stop] + delayed(excerpt(song, start, 300, stop), pause)
    expect runs_in([song, song], broadcast).size == count
  }
}

test "a second that keeps coming back isn't one long play" {
  song = tune(1, 200)
  stuck = List.filled_by(30, i => excerpt(song, 100, 14, 16 * i)).flatten()
  expect runs_in([song], stuck).size == 30
  expect runs_in([song, song], stuck).is_empty()
}

test "a pause isn't heard, and isn't shared sound" {
  // The parts last 28 of the song's 48 seconds, and the pause another 9.
  song = tune(1, 500)
  expect runs_in([song, song], song[..150] + delayed(song[150..290], 560)).is_empty()
}

test "a paused song gets one title, though each copy is better in one part" {
  song = tune(1, 500)
  library = [song[..300] + worn(song[300..]), worn(song[..300]) + song[300..]]
  broadcast = song[..300] + delayed(song[300..], 1000)
  expect runs_in(library, broadcast).map(play => play.0) == [0, 0]
}

test "a long recording's matches aren't added up across a pause" {
  broadcast = harbour()[..26] + delayed(harbour()[26..52], 1000)
  expect counts_in([harbour()], broadcast).is_empty()
  expect counts_in([harbour()], broadcast, 12) == [(0, 25), (0, 25)]
}

test "stray votes on the wrong side of a short pause don't hide where the song stopped" {
  // The song goes on with a few of the notes that it had four seconds before.
  notes = higher(tune(2, 500))[170..180]
  song = (tune(1, 500) + notes + delayed(notes, 240)).sorted()
  paused = song.map(peak => if peak.frame() < 960 { peak } else { delayed([peak], 240)[0] })
  expect counts_in([song, song[..200]], paused).map(line => line.0) == [0, 0]
}

test "a paused song is one play, though a part is just like another place in it" (
  pause: Pause,
  holding: Holding,
) {
  // It's played from one chorus into a verse, or from a verse into the other chorus.
  song = with_two_choruses()
  for (start, stop, end) in [(100, 300, 440), (450, 650, 790), (310, 460, 655)] {
    broadcast = song[start..stop] + delayed(song[stop..end], 700 + pause * 9 / 10)
    log = log_of(held_as(holding, song, 310), broadcast, 16).filter_map(stretch => stretch.heard)
    expect log.map(heard => (heard.recording, heard.offset)) == [(0, 0), (0, 700 + pause * 9 / 10)]
  }
}
