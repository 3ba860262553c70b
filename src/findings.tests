// Recordings of over a minute, which need twice the matches.
import random
import ./logbook
import ./trials {
  DrawnQuorum, Line, counts_in, ferry, finder_after, harbour, lines_in, lines_of, market,
  peaks_in_minute, titles_of,
}
import ./tunes { delayed, excerpt, higher, sound_of, table_of, tune }

// How a recording comes back: soon after an announcement, after it's been drowned out, or after as
// long a break but at another offset.
type Return = announced | drowned | elsewhere

type PartVotes = Int where 3 <= it <= 30

// Parts with less than ten seconds between them, and the offset at which they're played.
data Passage { shift: Int, parts: List<Int> }

// The log as it would be if a long recording needed no more matches than a jingle.
fn lenient_lines_in(library: [List<Peak>], broadcast: [Peak], min_votes: Quorum) -> List<Line> {
  (table, sound) = (table_of(library), sound_of(broadcast))
  var finder = finder_after(table, sound, min_votes, 2048)
  plays = copies.qualifying(finder.plays(table), table, titles_of(library), min_votes)
  runs = ties.share_out(plays.flat_map(play => play.runs), titles_of(library), min_votes)
  lines_of(logbook.build(Findings { strict: runs, lenient: [] }, table, sound.frames, min_votes))
}

test "a recording of over a minute needs twice the matches, and exactly twice is enough" {
  library = [harbour(), market(), ferry()]
  expect counts_in(library, excerpt(harbour(), 354, 26, 42)).is_empty()
  expect counts_in(library, excerpt(harbour(), 354, 26, 42), 13) == [(0, 26)]
  expect counts_in(library, excerpt(market(), 354, 23, 42)) == [(1, 23)]
  expect counts_in(library, excerpt(harbour(), 437, 32, 21) + excerpt(harbour(), 375, 31, 208))
    == [(0, 32)]
}

test "a stretch is logged just when it and its whole play both have enough matches" (
  is_long: Bool,
  min_votes: DrawnQuorum,
  first: PartVotes,
  second: (Return, PartVotes)?,
  third: (Return, PartVotes)?,
) {
  song = tune(1, peaks_in_minute + Int(is_long))
  notice = tune(2, 21)

  // 85 peaks are about a window, so no part lies across two.
  var at = 5, shift = 0, broadcast = excerpt(song, at, first, at), notices = 0
  var passages: List<Passage> = [Passage { shift, parts: [first] }]
  for (how, votes) in [second, third].filter_map(part => part) {
    if how is :announced {
      broadcast.append(excerpt(notice, 0, 20, at + 50))
      notices += 1
      at += 85
    } else {
      at += 170
      if how is :elsewhere { shift += 40 }
      passages.push(Passage { shift, parts: [] })
    }

    passages[passages.size - 1].parts.push(votes)
    broadcast.append(excerpt(song, at + shift, votes, at))
  }

  passages.retain(passage => passage.parts.any(votes => votes >= min_votes))
  expected = passages.flat_map(passage => {
    play = passages.filter(other => other.shift == passage.shift).sum(other => other.parts.sum())
    passage.parts.filter(votes => votes >= min_votes and (not is_long or play >= 2 * min_votes))
  })

  lines = lines_in([song, notice], broadcast, min_votes)
  expect lines.filter(line => line.recording == 0).map(line => line.matches) == expected
  expect lines.count(line => line.recording == 1) == notices
}

test "the parts of a play count together, but not one at another offset" {
  library = [harbour(), market(), ferry()]
  opening = excerpt(harbour(), 208, 27, 0)
  announced = opening + excerpt(ferry(), 0, 28, 45) + excerpt(harbour(), 298, 25, 90)
  expect counts_in(library, announced) == [(0, 27), (2, 28), (0, 25)]

  drowned = opening + excerpt(harbour(), 388, 24, 180) + excerpt(harbour(), 62, 24, 350)
  expect counts_in(library, drowned) == [(0, 27), (0, 24)]
}

test "a title goes on uninterrupted through a play that falls short" {
  library = [harbour(), market(), ferry()]
  under = excerpt(market(), 0, 141, 0)
  expect counts_in(library, under + excerpt(harbour(), 416, 29, 45)) == [(1, 141)]
  expect counts_in(library, under + excerpt(harbour(), 416, 32, 45)).map(line => line.0)
    == [1, 0, 1]
}

test "a sound that's shared with a play that falls short stays unknown" {
  notice = harbour()[..25] + tune(4, 200)[25..]
  expect counts_in([notice], harbour()[..25]) == [(0, 24)]
  expect counts_in([harbour(), notice], harbour()[..25]).is_empty()
}

test "a long song that falls short leaves 30 shared seconds to its edit" {
  library = [harbour(), copy harbour()[..peaks_in_minute]]
  expect counts_in(library, harbour()[..331], 165) == [(0, 330)]
  expect counts_in(library, harbour()[..331], 166) == [(1, 330)]
}

test "a long song needs no more matches beyond its edit than a short one does" {
  library = [harbour(), copy harbour()[..100]]
  expect counts_in(library, harbour()[..115]) == [(1, 99)]
  expect counts_in(library, harbour()[..116]) == [(0, 115)]
}

test "a jingle isn't lost to another that a play which falls short had held back" {
  // The song shares some of the first jingle's sound, and that shares some of the second's.
  sound = tune(5, 63)
  song = harbour() + excerpt(sound, 0, 30, 636)
  library = [song, excerpt(sound, 22, 25, 0), excerpt(sound, 43, 19, 0)]
  expect counts_in(library, sound, 15).map(line => line.0) == [0, 2]
  expect counts_in(library, sound).has((2, 19))
}

test "a faint announcement isn't lost when its parts are joined, though the clocks drift" {
  parts = excerpt(market(), 5, 16, 5)
    + delayed(excerpt(market(), 100, 3, 100), 2)
    + delayed(excerpt(market(), 175, 16, 175), 4)
  expect counts_in([harbour(), market()], parts + excerpt(harbour(), 400, 20, 90))
    == [(1, 16), (1, 16)]
}

test "among titles that overlap, no long one is logged on too little, and no jingle is lost" (
  seed: Int,
) {
  // Each recording ends with a clip of one of two sounds, which are heard at once.
  var rng = random.new(seed), library = List<List<Peak>>()
  sounds = [tune(seed, 80), higher(tune(seed, 80))]
  clip_votes = List.filled_by(6, _ => 8 + rng.below(12))
  for i, votes in clip_votes {
    own = tune(i, if rng.chance(0.5) { peaks_in_minute } else { 0 })
      .map(peak => Peak(peak.tick(), peak.bin() + 65))  // Neither sound has these pitches.
    library.push(own + excerpt(sounds[rng.below(2)], rng.below(40), votes, own.size))
  }

  lines = lines_in(library, sounds[0] + sounds[1], 8)
  lenient = lenient_lines_in(library, sounds[0] + sounds[1], 8)
  for i, recording in library {
    if recording.size <= peaks_in_minute {
      for line in lenient.filter(line => line.recording == i) {
        expect lines.any(
          now => now.recording == i and now.start <= line.start and line.end <= now.end
        )
      }
    } else if clip_votes[i] < 16 {
      expect not lines.any(line => line.recording == i)
    }
  }
}
