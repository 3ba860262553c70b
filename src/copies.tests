// Songs that are held twice, edits, and recordings that share a chime.
import ./listen { Sound }
import ./peaks { Peak }
import ./trials { JinglePeaks, Silence, counts_in, find, runs_in }
import ./tunes { delayed, higher, sound_of, tune, worn }
import ./verses { Verses, are_back_to_back, is_mostly_heard, qualified }

test "a song that's in the library twice is one play" {
  song = tune(1, 500)
  expect runs_in([tune(2, 50), song, song], song) == [(1, 0, 47)]
}

test "a song and its copies or edits are decided by the first step that applies" (
  seed: Int,
  first: Verses?,
  last: Verses?,
  played: Verses,
  is_interrupted: Bool,
) {
  whole = Verses { start: 0, end: 10 }
  held = [first else whole, whole, last else whole]
  song = tune(seed, 700)
  var parts: List<Verses> = [played], heard = played.end - played.start
  if is_interrupted and heard >= 4 {
    middle = played.start + heard / 2
    parts = [Verses { ..played, end: middle - 1 }, Verses { ..played, start: middle + 1 }]
    heard -= 2
  }

  library = held.map(verses => verses.of_song(song))
  sounds = parts.map(part => delayed(part.of_song(song), 420 * (part.start - played.start)))
  broadcast = sounds.flatten()
  alone = runs_in([song], broadcast)
  expect alone.size > 0

  // A recording that's under three quarters heard has no claim to a part that's just far shorter
  // ones, unless it opens with that part.
  able = [0, 1, 2].filter(i => {
    short = held.filter(one => 2 * one.size() < held[i].size())
    is_mostly_heard(held[i], heard) or not parts.any(part => {
      inside = short.filter(one => part.includes(one))
      part.start > held[i].start
        and (inside.has(part)
          or (inside.size == 2 and are_back_to_back(inside[0], inside[1], [part])))
    })
  })

  expected = if not able.any(i => held[i].includes(played)) {
    sounds.flat_map(sound => runs_in(library, sound))
  } else if not is_mostly_heard(whole, heard) and are_back_to_back(held[0], held[2], parts) {
    runs_in([library[0], higher(song), library[2]], broadcast)
  } else {
    qualified(held, played, heard, able)
      .first_items(1)
      .flat_map(i => alone.map(play => (i, play.1, play.2)))
  }

  expect runs_in(library, broadcast) == expected
}

test "an edit makes no difference to a play that goes beyond it" (
  seed: Int,
  kept: Verses,
  played: Verses,
  is_worn: Bool,
) {
  if kept.includes(played) { return }
  song = tune(seed, 700)
  held = if is_worn { worn(song) } else { song }
  broadcast = played.of_song(song)
  expect runs_in([held], broadcast).size == 1
  expect runs_in([held, kept.of_song(song)], broadcast) == runs_in([held], broadcast)
  expect runs_in([held, held, kept.of_song(song)], broadcast) == runs_in([held, held], broadcast)
}

test "it takes enough votes beyond an edit to name the song" {
  // The edit's last peak begins no pair, so the song's own votes start with that one.
  song = tune(1, 500)
  expect runs_in([song, song[..100]], song[..111]) == [(1, 0, 9)]
  expect runs_in([song, song[..100]], song[..112]) == [(0, 0, 10)]

  middle = Verses { start: 1, end: 3 }.of_song(song)
  expect runs_in([song, middle], song[63..214]) == [(1, 6, 19)]
  expect runs_in([song, middle], song[62..214]) == [(0, 5, 20)]
}

test "stray votes for an edit don't hide that the song has parted from it" {
  song = tune(1, 500)
  ending = delayed(tune(2, 60), 600)
  shorter = song[..100] + ending[..50] + song[150..160]
  expect runs_in([song, shorter], song[..160]) == [(0, 0, 15)]
}

test "stray votes for a song don't hide that its edit has parted from it" {
  opening = tune(1, 100)
  strays = higher(tune(3, 170)[150..])
  song = (tune(1, 500) + strays).sorted()
  shorter = opening + tune(2, 200)[100..]
  expect runs_in([song, shorter], shorter + strays) == [(1, 0, 19)]
}

test "a poor copy that misses the last second of a play still beats its edit" {
  song = tune(1, 700)
  library = [worn(song), Verses { start: 5, end: 9 }.of_song(song)]
  expect runs_in(library, Verses { start: 4, end: 9 }.of_song(song)) == [(0, 0, 32)]
}

test "of two that each go beyond a shared sound, the one with more votes gets it" {
  sound = tune(1, 700)
  library =
    [Verses { start: 0, end: 3 }, Verses { start: 1, end: 10 }].map(part => part.of_song(sound))
  expect runs_in(library, sound) == [(0, 0, 6), (1, 6, 67)]
}

test "a song that goes beyond its edit is the song, though an overlapping edit has the rest" {
  song = tune(1, 700)
  edits = [Verses { start: 0, end: 3 }, Verses { start: 2, end: 5 }].map(one => one.of_song(song))
  expect counts_in(edits + [song], song[..350]) == [(2, 349)]
}

test "votes between two sounds that are shared name a recording" {
  notice = tune(1, 600)
  other = notice[..90] + tune(2, 600)[90..210] + notice[210..]
  expect runs_in([other, notice], notice[..300]) == [(1, 0, 28)]
}

test "a chime that two announcements share doesn't choose between them" {
  chime = tune(1, 30)
  library = [chime + delayed(tune(2, 50), 180), chime + delayed(tune(3, 50), 180)]
  expect runs_in(library, library[1]) == [(1, 0, 7)]
  expect runs_in(library, chime + delayed(tune(4, 50), 180)).is_empty()
  expect runs_in(library + [chime], chime) == [(2, 0, 2)]
}

test "a shared sound has to last 30 seconds, from its first vote to its last" {
  for (frames, count) in [(1874, 0), (1875, 1)] {
    opening = [Peak(0, 50)] + tune(1, 312)[1..] + [Peak(8 * frames, 60), Peak(8 * 1880, 70)]
    song = opening + delayed(tune(2, 300), 1884)
    expect runs_in([song, song], opening).size == count
  }
}

test "silence at their ends doesn't change the choice among recordings that share a sound" (
  seed: Int,
  size: JinglePeaks,
  before: Silence,
  after: Silence,
) {
  // The other recording is a copy, or only has the same opening.
  jingle = tune(seed, size)
  for shared in [size, size / 2] {
    other = jingle[..shared] + higher(jingle[shared..])
    tables = [(0, 0), (before, after)].map(((lead, tail)) => {
      frames = lead + 6 * size + tail
      tunes.build([jingle, other].map(peaks => Sound {
        peaks: delayed(peaks, lead),
        frames,
        stray_bytes: 0,
      })).0
    })

    for played in size / 2..=size {
      named = tables.map(table => {
        find(table, ["a", "b"], sound_of(jingle[..played]), 8).strict.map(run => run.recording)
      })

      expect named[1] == named[0]
      if played == size { expect named[0] == [0] }
      if played == size / 2 { expect named[0].is_empty() }
    }
  }
}

test "only two seconds with no pairs are taken for a silent end" {
  chime = tune(1, 30)
  for (rest, count) in [(125, 1), (250, 0)] {
    (table, _) = tunes.build([
      Sound { peaks: chime, frames: 180 + rest, stray_bytes: 0 },
      Sound { peaks: chime + delayed(tune(2, 50), 180), frames: 480, stray_bytes: 0 },
    ])
    expect find(table, ["a", "b"], sound_of(chime), 12).strict.size == count
  }
}
