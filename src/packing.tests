import random
import ./pairs { Hash }
import ./peaks { Peak }
import ./plain { positions }
import ./tunes { build }

// Every hash, with the recording and the position of each of its occurrences.
fn plain_table(sounds: [Sound]) -> Map<Hash, List<(Int, u32)>> {
  var table = Map<Hash, List<(Int, u32)>>()
  for recording, sound in sounds {
    start = sounds[..recording].sum(earlier => Int(earlier.frames))
    for first, peak in sound.peaks {
      plain.each_hash(sound.peaks, first, 3, hash => {
        table.get_or_insert(hash, []).push((recording, u32(start + peak.frame())))
      })
    }
  }

  table
}

// With few pitches and gaps, many pairs are shared.
fn random_sound(edit rng: random.Rng, frames: Size) -> Sound {
  peaks = List.filled_by(min(frames / 4, rng.below(60)), i => {
    Peak(8 * (4 * i + rng.below(2)), u8(50 + rng.below(4)))
  })

  Sound { peaks, frames, stray_bytes: 0 }
}

test "the table agrees with a plain map" (seed: u16, lengths: List<u8>) {
  var rng = random.new(seed)
  stretch = each(1, 100)
  sounds = lengths.map(length => random_sound(edit rng, stretch * length))
  (table, pair_counts) = build(sounds)
  var expected_counts = List.filled(sounds.size, 0)
  for hash, occurrences in plain_table(sounds) {
    if Set.of(occurrences.map(occurrence => occurrence.0)).size > 3 + sounds.size / 20 {
      expect positions(table, hash).is_empty()
      continue
    }

    expect positions(table, hash) == occurrences.map(occurrence => occurrence.1)
    for (recording, position) in occurrences {
      expect table.recording_at(position) == recording
      expected_counts[recording] += 1
    }
  }

  expect pair_counts == expected_counts
  expect table.entries.size == expected_counts.sum()
}

// The same pair, once every 100 frames.
fn beeps(count: Size) -> Sound {
  peaks = List.filled_by(2 * count, i => Peak(800 * (i / 2) + 80 * (i % 2), 50))
  Sound { peaks, frames: 100 * count, stray_bytes: 0 }
}

fn pairs_kept(with_it: Size, without: Size, repeats: Size) -> Int {
  build(List.filled(with_it, beeps(repeats)) + List.filled(without, beeps(0))).0.entries.size
}

test "a pair is dropped once it's in too many recordings, or repeated too often" {
  expect pairs_kept(3, 0, 5) == 15 and pairs_kept(4, 0, 5) == 0
  expect pairs_kept(4, 15, 1) == 0 and pairs_kept(4, 16, 1) == 4
  expect pairs_kept(5, 35, 1) == 5 and pairs_kept(6, 34, 1) == 0
  expect pairs_kept(1, 0, 1024) == 1024 and pairs_kept(1, 0, 1025) == 0
}

test "a pile can take several pages" {
  // These are the pitches of six pairs that go in the same pile.
  pitches = List
    .filled_by(100 * 50, i => (u8(10 + i / 50), u8(10 + i / 50 + i % 50)))
    .filter(((low, high)) => {
      var pile = u32(0)
      plain.each_hash([Peak(0, low), Peak(80, high)], 0, 1, hash => { pile = hash >> low_bits })
      pile == 7
    })

  peaks = List
    .filled_by(6000, i => {
      (low, high) = pitches[i % 6]
      [Peak(800 * i, low), Peak(800 * i + 80, high)]
    })
    .flat_map(pair => pair.list())

  sounds = [Sound { peaks, frames: 600_000, stray_bytes: 0 }]
  (table, pair_counts) = build(sounds)
  expect pair_counts == [6000]
  for hash, occurrences in plain_table(sounds) {
    expect positions(table, hash) == occurrences.map(occurrence => occurrence.1)
  }
}

test "the last position can be stored, and a longer library is refused" {
  filler = tunes.silence((1 << 32) - 101)
  (table, _) = build([filler, beeps(1)])
  expect positions(table, plain_table([beeps(1)]).keys()[0]) == [(1 << 32) - 101]
  expect build([filler, beeps(2)]) fails TooLarge {}
}
