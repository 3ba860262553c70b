// Recordings that are one bar, repeated exactly.
import ./logbook
import ./trials { BarPeaks, Gap, finder_after, log_of }
import ./tunes { delayed, higher, looped, slow_tune, sound_of, table_of, tune }

type Repeats = Int where 40 <= it <= 150

test "however often a loop repeats, few votes are held for each peak, and each play is logged" (
  seed: u16,
  bar: BarPeaks,
  repeats: Repeats,
  gap: Gap,
) {
  filler = looped(tune(seed, bar), repeats)
  (table, frames) = (table_of([filler]), 6 * filler.size)

  // A gap of whole bars can't be told from a silence in the middle of a play.
  if (gap + 6) % (6 * bar) <= 12 { return }
  sound = sound_of(filler + delayed(filler, frames + gap))
  var finder = finder_after(table, sound, 16, 2048)
  held = finder.tracker.open.sum(open => open.run.votes.size)
    + finder.tracker.pending.sum(play => play.vote_count())
  expect held <= 4 * sound.peaks.size

  log = logbook.build(finder.findings(table, ["filler"]), table, sound.frames, 16)
  expect log.filter_map(stretch => stretch.heard?.offset) == [0, frames + gap]
}

test "a loop that's played again with no gap is divided where it ends" {
  filler = looped(tune(1, 20), 60)
  log = log_of([filler], looped(filler, 3), 16)
  expect log.map(stretch => stretch.heard?.offset) == [0, 7200, 14_400]
}

test "a loop is followed through an announcement that drowns it out, as the clocks drift" {
  (filler, notice) = (looped(tune(1, 20), 100), tune(2, 150))
  heard = filler[..700] + delayed(notice, 4200) + filler[850..]
  drifting = heard.map(peak => Peak(peak.tick() * 10_003 / 10_000, peak.bin()))
  log = log_of([filler, notice], drifting, 16).filter_map(stretch => stretch.heard)
  expect log.map(one => one.recording) == [0, 1, 0] and 0 <= log[2].offset <= 4
}

test "a melody over a looped beat shows where in the song it is" {
  song = (looped(tune(1, 20), 100) + higher(slow_tune(2, 400))).sorted()
  heard = song.filter(peak => 5120 <= peak.frame() < 8000)
  expect log_of([song], heard, 16).filter_map(stretch => stretch.heard?.offset) == [0]
}
