// Songs on a looped beat, which are started late or started over.
import ./logbook
import ./trials { BarPeaks, Silence, counts_in, log_of }
import ./tunes { delayed, higher, looped, slow_tune, tune }

type OpeningPeaks = Int where 100 <= it <= 900  // From ten seconds to a minute and a half.
type Percent = Int where 0 <= it <= 100
type Wait = Int where 0 <= it < 512  // In frames, so that a play can begin anywhere in a window.
type Melody = quick | slow | instead | refrain
type Cover = nothing | ident | long_notice
type Cue = Int where 130 <= it <= 500         // In frames, which is from two to eight seconds.
type FalseStart = Int where 500 <= it <= 900  // In frames, so it's stopped before the melody.

// A song of 130 seconds, which has only its beat for the first `opening` peaks. The melody is
// played over the beat, or `instead` of it. A `refrain` is eight bars that keep coming round, so it
// may have no rare peak.
fn on_a_beat(seed: Int, bar: BarPeaks, opening: Size, melody: Melody) -> List<Peak> {
  beat = looped(tune(seed, bar), 1350 / bar)
  rest = beat.size - opening
  notes = match melody {
    :quick | :instead => tune(seed + 1, rest)
    :slow => slow_tune(seed + 1, rest / 5)
    :refrain => copy looped(tune(seed + 1, 8 * bar), 17)[..rest]
  }

  under = if melody is :instead { beat[..opening] } else { beat[..] }
  (under + delayed(higher(notes), 6 * opening)).sorted()
}

// The song's peaks in the frames start..end, played from the broadcast's frame `at`.
fn cued(song: [Peak], start: Size, end: Int, at: Size) -> List<Peak> {
  song
    .filter(peak => start <= peak.frame() < end)
    .map(peak => Peak(peak.tick() + 8 * (at - start), peak.bin()))
}

// Returns the first second and the offset of each of the first recording's lines.
fn starts_in(library: [List<Peak>], broadcast: [Peak]) -> List<(Int, Int)> {
  log_of(library, broadcast, 16).filter_map(stretch => {
    heard = try stretch.heard
    if heard.recording == 0 { (Int(stretch.start), heard.offset) } else { none }
  })
}

test "a song that's played once is logged at its own place, wherever in its loop it's started" (
  seed: u16,
  bar: BarPeaks,
  opening: OpeningPeaks,
  melody: Melody,
  late: Percent,
  wait: Wait,
  cover: Cover,
) {
  (song, cue) = (on_a_beat(seed, bar, opening, melody), 6 * opening * late / 100)
  notice = tune(70_000, if cover is :long_notice { 140 } else { 50 })
  var broadcast = cued(song, cue, 8100, wait)
  if cover is not :nothing {
    // A refrain only shows its place by where it comes in, so that has to be heard.
    if melody is :refrain and 6 * opening - cue < 400 + 6 * notice.size { return }

    // The notice drowns the song out, four seconds after it's started.
    broadcast.retain(peak => not (0 <= peak.frame() - (wait + 250) < 6 * notice.size))
    broadcast.append(delayed(notice, wait + 250))
  }

  lines = starts_in([song, notice], broadcast)
  expect lines.size == 1 + Int(cover is not :nothing) and lines.all(line => line.1 == lines[0].1)

  // A short time with a refrain may not outweigh the loop, which is then taken from its start.
  if melody is :refrain and lines[0].1 > wait - cue { return }
  expect lines[0].1 == wait - cue and lines[0].0 <= logbook.nearest_second(wait)
}

test "a song that's stopped in its loop and started over is two plays, divided at the break" (
  seed: u16,
  bar: BarPeaks,
  first_cue: Cue,
  heard: FalseStart,
  silence: Silence,
  cue: Cue,
  is_in_step: Bool,
) {
  song = on_a_beat(seed, bar, 300, :quick)
  var restart = heard + 70 + silence
  if is_in_step { restart += (cue - first_cue - restart).floor_mod(6 * bar) }

  broadcast = cued(song, first_cue, first_cue + heard, 0) + cued(song, cue, 8100, restart)
  [first, second] = starts_in([song], broadcast) else panic("there have to be two lines")
  expect first.0 <= 2 and second.1 == restart - cue
  expect (second.0 - logbook.nearest_second(restart)).abs() <= 1
}

test "a false start is a play of its own, though it's only a second too long to be the lead-in" {
  song = on_a_beat(0, 24, 300, :quick)
  broadcast = cued(song, 499, 999, 0) + cued(song, 489, 8100, 570)
  [_, second] = starts_in([song], broadcast) else panic("there have to be two lines")
  expect second == (9, 570 - 489)
}

test "a loop keeps its matches in a window where its own offset wasn't followed" {
  // The first window is too faint to be taken for a loop, and the melody comes in the third.
  song = on_a_beat(1, 25, 230, :quick)
  broadcast = cued(song, 300, 8100, 0).filter(peak => peak.frame() >= 512 or peak.frame() % 18 < 6)
  [(_, matches)] = counts_in([song], broadcast) else panic("there has to be one line")
  expect matches >= broadcast.size - 10
}

test "where a loop's turns tie, it's followed at those that have the longest to go" {
  // The first window has just one peak, which matches at each of the refrain's turns.
  song = on_a_beat(0, 10, 100, :refrain)
  expect starts_in([song], cued(song, 600, 8100, 506)) == [(8, 506 - 600)]
}
