import random
import ./peaks { Peak }

fn positions(table: Table, hash: Hash) -> List<u32> {
  var found = List<u32>()
  table.each_position(hash, position => found.push(position))
  found
}

// Every hash, with the recording and the position of each of its occurrences.
fn plain_table(sounds: [Sound]) -> Map<Hash, List<(Int, u32)>> {
  var table = Map<Hash, List<(Int, u32)>>()
  for recording, sound in sounds {
    start = sounds[..recording].sum(earlier => Int(earlier.frames))
    for first, peak in sound.peaks {
      pairs.each_hash(sound.peaks, first, 3, hash => {
        table.get_or_insert(hash, []).push((recording, u32(start + peak.frame())))
      })
    }
  }

  table
}

// With few pitches and gaps, many pairs are shared.
fn random_sound(edit rng: random.Rng, frames: Size) -> Sound {
  peaks = List.filled_by(min(frames / 4, rng.below(60)), i => {
    Peak(8 * (4 * i + rng.below(2)), u8(50 + rng.below(4)))
  })

  Sound { peaks, frames, stray_bytes: 0 }
}

test "the table agrees with a plain map" (seed: u16, lengths: List<u8>) {
  var rng = random.new(seed)
  stretch = each(1, 100)
  sounds = lengths.map(length => random_sound(edit rng, stretch * length))
  (table, pair_counts) = build(sounds)
  var expected_counts = List.filled(sounds.size, 0)
  for hash, occurrences in plain_table(sounds) {
    if Set.of(occurrences.map(occurrence => occurrence.0)).size > 3 + sounds.size / 20 {
      expect positions(table, hash).is_empty()
      continue
    }

    expect positions(table, hash) == occurrences.map(occurrence => occurrence.1)
    for (recording, position) in occurrences {
      expect table.recording_at(position) == recording
      expected_counts[recording] += 1
    }
  }

  expect pair_counts == expected_counts
  expect table.entries.size == expected_counts.sum()
}

// The same pair, once every 100 frames.
fn beeps(count: Size) -> Sound {
  peaks = List.filled_by(2 * count, i => Peak(800 * (i / 2) + 80 * (i % 2), 50))
  Sound { peaks, frames: 100 * count, stray_bytes: 0 }
}

fn pairs_kept(with_it: Size, without: Size, repeats: Size) -> Int {
  build(List.filled(with_it, beeps(repeats)) + List.filled(without, beeps(0))).0.entries.size
}

test "a pair is dropped once it's in too many recordings, or repeated too often" {
  expect pairs_kept(3, 0, 5) == 15 and pairs_kept(4, 0, 5) == 0
  expect pairs_kept(4, 15, 1) == 0 and pairs_kept(4, 16, 1) == 4
  expect pairs_kept(5, 35, 1) == 5 and pairs_kept(6, 34, 1) == 0
  expect pairs_kept(1, 0, 1024) == 1024 and pairs_kept(1, 0, 1025) == 0
}

test "the last position can be stored, and a longer library is refused" {
  filler = Sound { peaks: [], frames: (1 << 32) - 101, stray_bytes: 0 }
  (table, _) = build([filler, beeps(1)])
  expect positions(table, plain_table([beeps(1)]).keys()[0]) == [(1 << 32) - 101]
  expect build([filler, beeps(2)]) fails TooLarge {}
}

test "parts that don't fit together are refused" {
  // 20 frames have two buckets.
  expect from_parts([0, 5, 20], [0, 1, 2], [3, 19]) is not none
  expect from_parts([], [0, 1, 2], [3, 19]) is none
  expect from_parts([1, 5, 20], [0, 1, 2], [3, 19]) is none
  expect from_parts([0, 25, 20], [0, 1, 2], [3, 19]) is none
  expect from_parts([0, 5, 20], [0, 2], [3, 19]) is none
  expect from_parts([0, 5, 20], [1, 1, 2], [3, 19]) is none
  expect from_parts([0, 5, 20], [0, 3, 2], [3, 19]) is none
  expect from_parts([0, 5, 20], [0, 1, 1], [3, 19]) is none
  expect from_parts([0, 5, 20], [0, 1, 2], [3, 20]) is none
}
