import ./listen { Sound }
import ./trials { find, runs_in }
import ./tunes { delayed, tune }

test "the plays don't depend on where the blocks are cut" {
  // Each peak has one partner, as far away as can be. From 322, one is in a block's last tick.
  start = each(0, 321, 322, 323)
  song = List.filled_by(40, i => Peak(539 * i, u8(50 + i)))
  peaks = song.map(peak => Peak(peak.tick() + start, peak.bin()))
  (library, _) = tunes.build([Sound { peaks: song, frames: 2700, stray_bytes: 0 }])
  sound = Sound { peaks, frames: peaks[39].frame() + 1, stray_bytes: 0 }
  whole = find(library, ["song"], sound, 1, 4096)
  expect whole.strict.sum(run => run.votes.size) >= 31
  cut = find(library, ["song"], sound, 1, each(512, 1024))
  expect cut.strict == whole.strict and cut.lenient == whole.lenient
}

// A tune of 500 peaks lasts 48 seconds, which is 3,000 frames.
test "a play is followed across windows and batches, and a second play is separate" {
  song = tune(1, 500)
  expect runs_in([song], delayed(song, 31_250) + delayed(song, 34_250))
    == [(0, 500, 547), (0, 548, 595)]
}

test "a play is followed as the clocks drift apart" {
  song = tune(1, 2000)
  thousandths = each(999, 1001)
  drifting = song.map(peak => Peak(peak.tick() * thousandths / 1000, peak.bin()))
  expect runs_in([song], drifting).map(play => play.1) == [0]
}

test "too few votes make no play" {
  song = tune(1, 500)
  expect runs_in([song], song[..12]).is_empty()  // The last peak begins no pair.
  expect runs_in([song], song[..13]) == [(0, 0, 1)]
}
