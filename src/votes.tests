import random
import ./clips { Clip }
import ./listen { Sound }
import ./pairs
import ./plain
import ./sieve { Sieve }
import ./tunes { delayed, table_of, tune }

fn runs_in(table: Table, peaks: [Peak], window: Size) -> List<Run> {
  var sieve = Sieve()
  runs_in_window(table, peaks, window, edit sieve)
}

fn runs_in_window(table: Table, peaks: [Peak], window: Size, edit sieve: Sieve) -> List<Run> {
  clip = Clip(peaks, window)
  sieve.look_up(table, clip.peaks, clip.own)
  runs_from(sieve.hits, table, clip.peaks)
}

fn summary(runs: [Run]) -> List<(Int, Int, Int)> {
  runs.map(run => (Int(run.recording), median_offset(run.votes), Int(run.votes.size)))
}

test "a recording is found at its offset, in each window that it's in" {
  library = table_of([tune(1, 100), tune(2, 100)])
  broadcast = delayed(tune(2, 100), 302)
  expect summary(runs_in(library, broadcast, 0)) == [(1, 302, 35)]
  expect summary(runs_in(library, broadcast, 1)) == [(1, 302, 64)]  // The last has no pair.
  expect runs_in(library, broadcast, 2).is_empty()
}

test "recordings that are played in the library's order are kept apart" {
  library = table_of([tune(1, 30), tune(2, 30)])
  broadcast = tune(1, 30) + delayed(tune(2, 30), 180)
  expect summary(runs_in(library, broadcast, 0)) == [(0, 0, 29), (1, 180, 29)]
}

test "pairs that are too common don't vote" {
  jingle = tune(1, 30)
  expect runs_in(table_of(List.filled(3, jingle)), jingle, 0).size == 3
  expect runs_in(table_of(List.filled(4, jingle)), jingle, 0).is_empty()
}

// Compares each pair of the broadcast with each pair of the library, and each match with the
// others.
fn plain_matches(recordings: [List<Peak>], broadcast: [Peak]) -> List<(Int, Peak, Int)> {
  var stored = List<(pairs.Hash, Int, Int)>(), matches = List<(Int, Peak, Int)>()
  for recording, peaks in recordings {
    for first, peak in peaks {
      plain.each_hash(peaks, first, 3, hash => stored.push((hash, recording, peak.frame())))
    }
  }

  for first, peak in broadcast {
    if not (512 <= peak.frame() < 1024) { continue }
    plain.each_hash(broadcast, first, 6, sought => {
      for (hash, recording, frame) in stored {
        if hash == sought { matches.push((recording, peak, peak.frame() - frame)) }
      }
    })
  }

  matches.filter(a => matches.count(b => a.0 == b.0 and (a.2 - b.2).abs() <= 1) >= 5)
}

fn expect_plain_votes(seed: u16) {
  recordings = [tune(seed, 40, 7), tune(Int(seed) + 1, 40, 7)]
  broadcast = delayed(tune(Int(seed) + 2, 60, 7), 450) + delayed(recordings[0], 900)
  expected = plain_matches(recordings, broadcast)
  runs = runs_in(table_of(recordings), broadcast, 1)
  for run in runs {
    expect run.votes.all(vote => expected.has((run.recording, vote.peak, vote.offset)))
    for i in 1..run.votes.size { expect run.votes[i - 1].peak < run.votes[i].peak }
  }

  // A match is only ever left out for another by the same peak, in a chain of adjacent offsets.
  for (recording, peak, offset) in expected {
    expect runs.any(
      run => run.recording == recording and run.votes.any(vote => {
        between = List.filled_by((vote.offset - offset).abs(), i => min(vote.offset, offset) + i)
        vote.peak == peak and between.all(o => expected.any(m => m.0 == recording and m.2 == o))
      })
    )
  }
}

test "the votes are those of a plain search" (seed: u16) { expect_plain_votes(seed) }
test "a match can be supported by ones that lack support themselves" { expect_plain_votes(5765) }

// Sorts every hit, as the first version did with those that it kept.
fn plain_runs(table: Table, peaks: [Peak], window: Size) -> List<Run> {
  var found = List<(Size, Vote)>(), chains = List<(Size, List<Vote>)>()
  for first, peak in peaks {
    if peak.frame() / 512 != window { continue }
    plain.each_hash(
      peaks,
      first,
      6,
      hash => for position in plain.positions(table, hash) {
        recording = table.recording_at(position)
        offset = peak.frame() - (position - table.boundaries[recording])
        found.push((recording, Vote { peak, offset }))
      },
    )
  }

  var counts = Map<(Size, Int), Int>()
  for (recording, vote) in found { counts.increment((recording, vote.offset)) }
  found.retain(((recording, vote)) => {
    [-1, 0, 1].sum(step => counts.get((recording, vote.offset + step)) else 0) >= 5
  })

  found.sort_by(((recording, vote)) => (recording, vote.offset))
  for i, (recording, vote) in found {
    if i > 0 and found[i - 1].0 == recording and vote.offset <= found[i - 1].1.offset + 1 {
      chains[chains.size - 1].1.push(vote)
    } else {
      chains.push((recording, [vote]))
    }
  }

  chains.map(((recording, votes)) => {
    middle = median_offset(votes)
    var kept = votes.sorted_by(vote => (vote.peak, (vote.offset - middle).abs()))
    kept.dedup_by(vote => vote.peak)
    Run(recording, kept)
  })
}

// The library is one tune, cut into recordings, so chains of hits cross from one into the next.
// A silent recording can come first, to give the table more buckets and the positions more bits.
test "the runs are exactly those of the plain version" (seed: u16) {
  var rng = random.new(seed)
  whole = tune(seed, [3, 6, 60, 240][rng.below(4)], rng.between(1, 9))
  silence = tunes.silence([0, 0, 0, 70_001][rng.below(4)])
  parts = whole.chunks(max(whole.size / rng.between(1, 3), 3)).map(part => {
    start = part[0].frame()
    peaks = part.map(peak => Peak(peak.tick() - 8 * start, peak.bin()))
    Sound { peaks, frames: 6 * part.size + rng.below(2), stray_bytes: 0 }
  })

  (library, _) = tunes.build([silence] + parts)
  broadcast = delayed(whole, rng.below(512)).filter(_ => rng.chance(0.9))
  var sieve = Sieve()
  for window in 0..3 {
    expect runs_in_window(library, broadcast, window, edit sieve)
      == plain_runs(library, broadcast, window)
  }
}

test "looking between two diagonals finds just the hits that are there" (seed: u16) {
  var rng = random.new(seed), sieve = Sieve()
  library = table_of([tune(seed, 40, 3), tune(Int(seed) + 1, 100, 3)])
  peaks = tune(Int(seed) + 2, 60, 3)
  low = rng.between(-400, 900)
  high = low + rng.below(250)
  var expected = List<(Int, Int)>()
  for first, peak in peaks {
    plain.each_hash(
      peaks,
      first,
      6,
      hash => for position in plain.positions(library, hash) {
        diagonal = Int(position) - peak.frame()
        if low <= diagonal <= high { expected.push((diagonal, first)) }
      },
    )
  }

  sieve.look_between(library, peaks, peaks.size, low, high)
  expect sieve.hits.map(hit => (diagonal_of(hit), Int(peak_of(hit)))) == expected.sorted()
}

// Each pair is a frame and the two peaks' bins.
fn paired(places: [(Int, Int, Int)]) -> List<Peak> {
  places
    .flat_map(((frame, low, high)) => [Peak(8 * frame, u8(low)), Peak(8 * frame + 80, u8(high))])
    .sorted()
}

fn library_of(peaks: [Peak]) -> Table { tunes.build([tunes.sound_of(peaks)]).0 }

test "five hits are enough, wherever their diagonals fall among the cells" {
  library = library_of(paired(List.filled_by(40, i => (100 * i, 50 + i, 50))))
  jitter = each([-1, 1, 0, 1, -1], [-1, -1, 0, -1, 1], [1, 1, 0, 1, -1])
  for start in 1..70 {
    broadcast = paired(List.filled_by(5, i => (start + 100 * i + jitter[i], 50 + i, 50)))
    expect summary(runs_in(library, broadcast, 0)) == [(0, start, 1)]
  }
}

test "a long bucket at the end of the table gives each hit once" {
  library = library_of(paired(List.filled_by(each(5, 16, 21, 600), i => (100 * i, 50, 50))))
  for count in [4, 5] {
    broadcast = paired(List.filled_by(count, i => (100 * i, 50, 50)))
    runs = runs_in(library, broadcast, 0)
    expect runs == plain_runs(library, broadcast, 0) and runs.is_empty() == (count == 4)
  }
}

test "of a peak's two matches that are as near to the middle, the lower is kept" {
  // The library's last pair is there twice, a frame early and a frame late.
  steady = List.filled_by(5, i => (80 * i, 50 + i, 50))
  library = library_of(paired(steady + [(399, 60, 60), (401, 60, 60)]))
  [run] = runs_in(library, paired(steady + [(400, 60, 60)]), 0) else panic("there's one run")
  expect run.votes.map(vote => vote.offset) == [0, 0, 0, 0, 0, -1]
}

test "a peak that's listed twice still votes once" {
  song = tune(1, 30)
  expect summary(runs_in(table_of([song]), (song + song).sorted(), 0)) == [(0, 0, 29)]
}
