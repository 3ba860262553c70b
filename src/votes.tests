import ./tunes { delayed, table_of, tune }

fn summary(runs: [Run]) -> List<(Int, Int, Int)> {
  runs.map(run => (Int(run.recording), median_offset(run.votes), Int(run.votes.size)))
}

test "a recording is found at its offset, in each window that it's in" {
  library = table_of([tune(1, 100), tune(2, 100)])
  broadcast = delayed(tune(2, 100), 302)
  expect summary(runs_in_window(library, broadcast, 0)) == [(1, 302, 35)]
  expect summary(runs_in_window(library, broadcast, 1)) == [(1, 302, 64)]  // The last has no pair.
  expect runs_in_window(library, broadcast, 2).is_empty()
}

test "recordings that are played in the library's order are kept apart" {
  library = table_of([tune(1, 30), tune(2, 30)])
  broadcast = tune(1, 30) + delayed(tune(2, 30), 180)
  expect summary(runs_in_window(library, broadcast, 0)) == [(0, 0, 29), (1, 180, 29)]
}

test "pairs that are too common don't vote" {
  jingle = tune(1, 30)
  expect runs_in_window(table_of(List.filled(3, jingle)), jingle, 0).size == 3
  expect runs_in_window(table_of(List.filled(4, jingle)), jingle, 0).is_empty()
}

// Compares each pair of the broadcast with each pair of the library, and each match with the
// others.
fn plain_matches(recordings: [List<Peak>], broadcast: [Peak]) -> List<(Int, Peak, Int)> {
  var stored = List<(pairs.Hash, Int, Int)>(), matches = List<(Int, Peak, Int)>()
  for recording, peaks in recordings {
    for first, peak in peaks {
      pairs.each_hash(peaks, first, 3, hash => stored.push((hash, recording, peak.frame())))
    }
  }

  for first, peak in broadcast {
    if not (512 <= peak.frame() < 1024) { continue }
    pairs.each_hash(broadcast, first, 6, sought => {
      for (hash, recording, frame) in stored {
        if hash == sought { matches.push((recording, peak, peak.frame() - frame)) }
      }
    })
  }

  matches.filter(a => matches.count(b => a.0 == b.0 and (a.2 - b.2).abs() <= 1) >= 5)
}

fn expect_plain_votes(seed: u16) {
  recordings = [tune(seed, 40, 7), tune(Int(seed) + 1, 40, 7)]
  broadcast = delayed(tune(Int(seed) + 2, 60, 7), 450) + delayed(recordings[0], 900)
  expected = plain_matches(recordings, broadcast)
  runs = runs_in_window(table_of(recordings), broadcast, 1)
  for run in runs {
    expect run.votes.all(vote => expected.has((run.recording, vote.peak, vote.offset)))
    for i in 1..run.votes.size { expect run.votes[i - 1].peak < run.votes[i].peak }
  }

  // A match is only ever left out for another by the same peak, in a chain of adjacent offsets.
  for (recording, peak, offset) in expected {
    expect runs.any(
      run => run.recording == recording and run.votes.any(vote => {
        between = List.filled_by((vote.offset - offset).abs(), i => min(vote.offset, offset) + i)
        vote.peak == peak and between.all(o => expected.any(m => m.0 == recording and m.2 == o))
      })
    )
  }
}

test "the votes are those of a plain search" (seed: u16) { expect_plain_votes(seed) }
test "a match can be supported by ones that lack support themselves" { expect_plain_votes(5765) }
