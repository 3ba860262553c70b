import ./listen { Sound }
import ./logbook
import ./trials {
  DrawnQuorum, Gap, Holding, JinglePeaks, Line, Pause, Phrase, PhraseVotes, Place, Silence,
  counts_in, find, finder_after, findings_from, frames_of, held_as, lines_in, lines_of, log_of,
  runs_in,
}
import ./tunes { delayed, excerpt, higher, run_of, slow_tune, sound_of, table_of, tune }
import ./verses { Verses, are_back_to_back, is_mostly_heard, qualified }

test "the plays don't depend on where the blocks are cut" {
  // Each peak has one partner, as far away as can be. From 322, one is in a block's last tick.
  start = each(0, 321, 322, 323)
  song = List.filled_by(40, i => Peak(539 * i, u8(50 + i)))
  peaks = song.map(peak => Peak(peak.tick() + start, peak.bin()))
  (library, _) = tunes.build([Sound { peaks: song, frames: 2700, stray_bytes: 0 }])
  sound = Sound { peaks, frames: peaks[39].frame() + 1, stray_bytes: 0 }
  whole = find(library, ["song"], sound, 1, 4096)
  expect whole.strict.sum(run => run.votes.size) >= 31
  cut = find(library, ["song"], sound, 1, each(512, 1024))
  expect cut.strict == whole.strict and cut.lenient == whole.lenient
}

// A tune of 500 peaks lasts 48 seconds, which is 3,000 frames.
test "a play is followed across windows and batches, and a second play is separate" {
  song = tune(1, 500)
  expect runs_in([song], delayed(song, 31_250) + delayed(song, 34_250))
    == [(0, 500, 547), (0, 548, 595)]
}

test "a play is followed as the clocks drift apart" {
  song = tune(1, 2000)
  thousandths = each(999, 1001)
  drifting = song.map(peak => Peak(peak.tick() * thousandths / 1000, peak.bin()))
  expect runs_in([song], drifting).map(play => play.1) == [0]
}

test "too few votes make no play" {
  song = tune(1, 500)
  expect runs_in([song], song[..12]).is_empty()  // The last peak begins no pair.
  expect runs_in([song], song[..13]) == [(0, 0, 1)]
}

test "an announcement over a song is a play of its own" {
  song = tune(1, 500)
  notice = higher(tune(2, 50))
  expect runs_in([song, notice], song + delayed(notice, 1250)) == [(0, 0, 47), (1, 20, 24)]
}

test "votes that only gather slowly make no play, until there are four times enough" {
  // Five peaks in a row are heard at a time, and four of those vote.
  song = tune(1, 500)
  slow = song.chunks(20).map(part => copy part[..5]).flatten()
  expect runs_in([song], slow[..59]).size == 0
  expect runs_in([song], slow[..60]).size == 1
  expect runs_in([song], slow).size == 1
  expect runs_in([song], song.chunks(10).map(part => copy part[..5]).flatten()[..59]).size == 1
}

// It lasts 68 seconds.
fn hymn() -> List<Peak> { slow_tune(7, 142) }

test "slow music needs four times the matches, and exactly four times is enough" {
  expect lines_in([hymn()], hymn()) == [Line { start: 0, end: 68, recording: 0, matches: 141 }]

  // That holds for a recording of a minute or less too.
  held = hymn()[..each(142, 100)]
  expect counts_in([held], hymn()[..65]) == [(0, 64)]
  expect counts_in([held], hymn()[..64]).is_empty()
}

test "each stretch of a slow play needs only the usual matches" {
  bell = higher(tune(3, 55))
  heard = hymn()[..26] + delayed(bell, 780) + hymn()[39..99]
  expect counts_in([hymn(), bell], heard) == [(0, 25), (1, 54), (0, 59)]
}

test "votes with no break make a play just when they come quickly or there are four times enough" (
  phrases: [Phrase; 4],
  min_votes: DrawnQuorum,
  is_long: Bool,
) {
  frames = frames_of(phrases)
  var passages = List<List<Size>>()
  for at, frame in frames {
    if at == 0 or frame - frames[at - 1] > 625 { passages.push([]) }
    passages[passages.size - 1].push(frame)
  }

  passages.retain(passage => {
    is_quick = passage.any(first => {
      passage.count(frame => first <= frame <= first + 20 * min_votes) >= min_votes
    })

    is_quick or passage.size >= 4 * min_votes
  })

  if is_long and passages.sum(passage => passage.size) < 2 * min_votes { passages.clear() }

  length = if is_long { 200_000 } else { 3750 }
  (found, table) = findings_from([run_of(0, frames)], [length], min_votes)
  log = logbook.build(found, table, frames[frames.size - 1] + 1, min_votes)
  expect lines_of(log).map(line => line.matches) == passages.map(passage => Int(passage.size))
}

test "slow votes may be ten seconds apart, but no more" {
  for (gap, count) in [(625, 1), (626, 0)] {
    frames = frames_of([
      Phrase { votes: 32, gap: 30 },
      Phrase { votes: 1, gap },
      Phrase { votes: 31, gap: 625 },
    ])
    expect findings_from([run_of(0, frames)], [30_000], 16).0.strict.size == count
  }
}

type Pace = Int where 1 <= it <= 60  // In frames from one vote to the next.

test "a play with four times the votes keeps what stronger ones leave of it, at any pace" (
  paces: [Pace; 3],
  opening: PhraseVotes,
  own: PhraseVotes,
) {
  // It opens as the recording before it ends, and closes as the next one opens. It has 12 votes in
  // that, and the others have 120 of their own. All are as long, so none is another's edit.
  frames = frames_of(
    List.filled(3, Phrase { votes: 40, gap: 6 })
      + [
        Phrase { votes: opening, gap: paces[0] },
        Phrase { votes: own, gap: paces[1] },
        Phrase { votes: 12, gap: paces[2] },
      ]
      + List.filled(3, Phrase { votes: 40, gap: 6 })
  )

  (start, end) = (120 + opening, 120 + opening + own)
  runs = [run_of(0, frames[..start]), run_of(1, frames[120..end + 12]), run_of(2, frames[end..])]
  (found, _) = findings_from(runs, [10_000; 3], 10)
  kept = found.strict.filter(run => run.recording == 1).map(run => run.votes.size)
  if own < 10 {
    expect kept.is_empty()
  } else if opening + own + 12 >= 40 {
    expect kept == [own]
  } else if paces[1] > 22 {
    expect kept.is_empty()  // With fewer in all, what's left has to come quickly.
  }
}

test "slow music and its copies or edits are decided by the first step that applies" (
  seed: Int,
  first: Verses?,
  last: Verses?,
  played: Verses,
) {
  // A verse has 14 peaks, so it takes three to get four times nine votes.
  whole = Verses { start: 0, end: 10 }
  held = [first else whole, whole, last else whole]
  song = slow_tune(seed, 140)
  (broadcast, heard) = (played.of_song(song), played.end - played.start)
  alone = runs_in([song], broadcast, 9)
  library = held.map(verses => verses.of_song(song))

  // An edit of under three verses is too short to be found at this pace.
  is_album = not is_mostly_heard(whole, heard)
    and are_back_to_back(held[0], held[2], [played])
    and [held[0], held[2]].all(one => one.in_common(played) >= 3)
  expected = if is_album {
    runs_in([library[0], higher(song), library[2]], broadcast, 9)
  } else {
    qualified(held, played, heard)
      .first_items(1)
      .flat_map(i => alone.map(play => (i, play.1, play.2)))
  }

  expect alone.size == Int(heard >= 3)
  expect runs_in(library, broadcast, 9) == expected
}

test "a slow play isn't taken for chance where its song repeats itself" {
  // The first part gets one more vote at the repeat, and the second tells which was played.
  frames = List.filled_by(200, i => Size(30 * i))
  played = run_of(0, frames[..64] + frames[100..])
  repeat = run_of(0, frames[..65], offset: -7000)
  (found, _) = findings_from([played, repeat], [10_000], 16)
  expect found.strict.map(run => (run.votes.size, run.votes[0].offset)) == [(100, 0), (64, 0)]
}

test "no quorum is too large to try" {
  expect counts_in([hymn()], hymn(), Int.max_value()).is_empty()
}

test "a long announcement keeps its seconds from a longer song, if three quarters of it is heard" {
  // They last 62 and 72 seconds.
  (warning, lagoon) = (tune(8, 645), higher(tune(9, 750)))
  expect lines_in([warning, lagoon], warning + delayed(lagoon[..625], 63))
    == [Line { start: 0, end: 62, recording: 0, matches: 644 }]

  // With only 40 seconds of it, the one that's heard for less long gets the time.
  expect lines_in([warning, lagoon], warning[..416] + delayed(lagoon[..208], 625))
      .map(line => (line.start, line.end, line.recording))
    == [(0, 10, 0), (10, 30, 1), (30, 40, 0)]
}

test "a play that falls short takes nothing from a longer song, though it's played through" {
  // The warning's votes come quickly at first, and then just often enough to make no break.
  song = run_of(1, List.filled_by(200, i => Size(601 + 6 * i)))
  for (quick, recording) in [(26, 0), (25, 1)] {
    warning = run_of(0, frames_of([Phrase { votes: quick, gap: 6 }, Phrase { votes: 6, gap: 600 }]))
    (found, table) = findings_from([warning, song], [3875, 4500], 16)
    lines = lines_of(logbook.build(found, table, 3875, 16))
    expect lines.map(line => line.recording) == [recording]
  }
}

test "a song that goes beyond its edit keeps its seconds, though the edit is played through" {
  song = tune(1, 1000)
  expect counts_in([song, song[..700]], song[..800]) == [(0, 799)]
}

type TalkPeaks = Int where 0 <= it <= 150

type Advert = first | second

// Some talk, and then one of two adverts. With no talk, the show is like an album.
data Slot { talk: TalkPeaks, advert: Advert, is_played: Bool }

test "what's played on its own is logged as if no longer recording had it" (
  seed: u16,
  sizes: [JinglePeaks; 2],
  slots: [Slot; 5],
  was_show_on: Bool,
) {
  // The show opens with 19 seconds of its own, and the slots fill under half of it.
  adverts = [tune(seed + 1_000, sizes[0]), tune(seed + 2_000, sizes[1])]
  var show = tune(seed, 3000), heard = List<Peak>(), at = 200
  for slot in slots {
    advert = delayed(adverts[Int(slot.advert)], 6 * (at + slot.talk))
    at += slot.talk + advert.size
    show[at - advert.size..at].copy_from(advert)
    if slot.is_played { heard.extend(advert) }
  }

  // The adverts come just where the show has them, and perhaps after it has been stopped.
  if heard.is_empty() { return }
  lines = lines_in(adverts + [show], show[..if was_show_on { 80 } else { 0 }] + heard)
  expect lines[Int(was_show_on)..] == lines_in(adverts, heard)

  // With any of its own sound, the show gets the whole play.
  expect lines_in(adverts + [show], show[170..at]).map(line => line.recording) == [2]
}

test "songs that are played back to back are their album, once three quarters of it is heard" {
  songs = List.filled_by(5, i => tune(i, 200))
  album = List.filled_by(5, i => delayed(songs[i], 1200 * i)).flatten()
  expect runs_in(songs + [album], album[200..800]).map(play => play.0) == [1, 2, 3]
  expect runs_in(songs + [album], album[200..]).map(play => play.0) == [5]
}

type Placing = before | after | over | in_place
type Breath = Int where 0 <= it <= 40  // In peaks too, which is up to four seconds.

test "an advert that uses a song keeps its line, wherever it's played beside or over that song" (
  seed: u16,
  used: Place,
  placing: Placing,
  place: Place,
  breath: Breath,
  holding: Holding,
) {
  // The song ends with what leads up to the advert's music, and begins with what follows it.
  var song = tune(seed, 700)
  song[630..].copy_from(excerpt(tune(seed, 700), used - breath - 70, 69, 630))
  song[..70].copy_from(excerpt(tune(seed, 700), used + 100 + breath, 69, 0))
  promo = (excerpt(song, used, 99, 0) + higher(tune(seed, 100))).sorted()
  (song_at, promo_at) = match placing {
    :before => (100 + breath, 0)
    :after => (0, 700 + breath)
    :over | :in_place => (0, place)
  }

  // If the song plays on in step with the advert's music, either title will do.
  if promo_at - song_at == used { return }
  heard = if placing is :in_place { song[..place] + song[place + 100..] } else { copy song }
  broadcast = delayed(heard, 6 * song_at) + delayed(promo, 6 * promo_at)
  lines = lines_in([promo] + held_as(holding, song, 560), broadcast, are_mixed: true)
  expect lines.all(line => line.recording <= 1) and lines.any(line => line.recording == 1)
  [line] = lines.filter(line => line.recording == 0) else panic("the advert needs one line")
  expect (line.start - 96 * promo_at / 1000).abs() <= 1 and line.end - line.start >= 9
}

test "an advert isn't taken for the rest of a show that was stopped just before it" (pause: Pause) {
  store = tune(2, 60)
  show = tune(1, 200) + delayed(store, 1200) + tune(1, 700)[260..]
  late = 700 + pause / 2
  expect runs_in([show, store], show[..200] + delayed(store, 1200 + late)).map(play => play.0)
    == [0, 1]

  // Nor is it taken for the beginning of a show that's joined just after it.
  expect runs_in([show, store], store + excerpt(show, 260, 99, 60 + late / 6)).map(play => play.0)
    == [1, 0]
}

test "an advert that uses a song isn't taken for the rest of it, if it's paused just there" {
  song = tune(1, 500)
  promo = (excerpt(song, 200, 99, 0) + higher(tune(2, 100))).sorted()
  broadcast = song[..200] + delayed(promo, 1300) + delayed(song[200..], 800)
  expect lines_in([song, song[..240], promo], broadcast, are_mixed: true)
      .map(line => line.recording)
    == [0, 2, 0]
}

type Repeats = Int where 40 <= it <= 150
type BarPeaks = Int where 10 <= it <= 25

fn looped(bar: [Peak], repeats: Size) -> List<Peak> {
  List.filled_by(repeats, i => delayed(bar, 6 * bar.size * i)).flatten()
}

test "however often a loop repeats, few votes are held for each peak, and each play is logged" (
  seed: u16,
  bar: BarPeaks,
  repeats: Repeats,
  gap: Gap,
) {
  filler = looped(tune(seed, bar), repeats)
  (table, frames) = (table_of([filler]), 6 * filler.size)

  // A gap of whole bars can't be told from a silence in the middle of a play.
  if (gap + 6) % (6 * bar) <= 12 { return }
  sound = sound_of(filler + delayed(filler, frames + gap))
  var finder = finder_after(table, sound, 16, 2048)
  held = finder.tracker.open.sum(open => open.run.votes.size)
    + finder.tracker.pending.sum(play => play.vote_count())
  expect held <= 4 * sound.peaks.size

  log = logbook.build(finder.findings(table, ["filler"]), table, sound.frames, 16)
  expect log.filter_map(stretch => stretch.heard?.offset) == [0, frames + gap]
}

test "a loop that's played again with no gap is divided where it ends" {
  filler = looped(tune(1, 20), 60)
  log = log_of([filler], looped(filler, 3), 16)
  expect log.map(stretch => stretch.heard?.offset) == [0, 7200, 14_400]
}

test "a loop is followed through an announcement that drowns it out, as the clocks drift" {
  (filler, notice) = (looped(tune(1, 20), 100), tune(2, 150))
  heard = filler[..700] + delayed(notice, 4200) + filler[850..]
  drifting = heard.map(peak => Peak(peak.tick() * 10_003 / 10_000, peak.bin()))
  log = log_of([filler, notice], drifting, 16).filter_map(stretch => stretch.heard)
  expect log.map(one => one.recording) == [0, 1, 0] and 0 <= log[2].offset <= 4
}

test "a melody over a looped beat shows where in the song it is" {
  song = (looped(tune(1, 20), 100) + higher(slow_tune(2, 400))).sorted()
  heard = song.filter(peak => 5120 <= peak.frame() < 8000)
  expect log_of([song], heard, 16).filter_map(stretch => stretch.heard?.offset) == [0]
}

type OpeningPeaks = Int where 100 <= it <= 900  // From ten seconds to a minute and a half.
type Percent = Int where 0 <= it <= 100
type Wait = Int where 0 <= it < 512  // In frames, so that a play can begin anywhere in a window.
type Melody = quick | slow | instead | refrain
type Cover = nothing | ident | long_notice

// A song of 130 seconds, which has only its beat for the first `opening` peaks. The melody is
// played over the beat, or `instead` of it. A `refrain` is eight bars that keep coming round, so it
// may have no rare peak.
fn on_a_beat(seed: Int, bar: BarPeaks, opening: Size, melody: Melody) -> List<Peak> {
  beat = looped(tune(seed, bar), 1350 / bar)
  rest = beat.size - opening
  notes = match melody {
    :quick | :instead => tune(seed + 1, rest)
    :slow => slow_tune(seed + 1, rest / 5)
    :refrain => copy looped(tune(seed + 1, 8 * bar), 17)[..rest]
  }

  under = if melody is :instead { beat[..opening] } else { beat[..] }
  (under + delayed(higher(notes), 6 * opening)).sorted()
}

// The song's peaks in the frames start..end, played from the broadcast's frame `at`.
fn cued(song: [Peak], start: Size, end: Int, at: Size) -> List<Peak> {
  song
    .filter(peak => start <= peak.frame() < end)
    .map(peak => Peak(peak.tick() + 8 * (at - start), peak.bin()))
}

// Returns the first second and the offset of each of the first recording's lines.
fn starts_in(library: [List<Peak>], broadcast: [Peak]) -> List<(Int, Int)> {
  log_of(library, broadcast, 16).filter_map(stretch => {
    heard = try stretch.heard
    if heard.recording == 0 { (Int(stretch.start), heard.offset) } else { none }
  })
}

test "a song that's played once is logged at its own place, wherever in its loop it's started" (
  seed: u16,
  bar: BarPeaks,
  opening: OpeningPeaks,
  melody: Melody,
  late: Percent,
  wait: Wait,
  cover: Cover,
) {
  (song, cue) = (on_a_beat(seed, bar, opening, melody), 6 * opening * late / 100)
  notice = tune(70_000, if cover is :long_notice { 140 } else { 50 })
  var broadcast = cued(song, cue, 8100, wait)
  if cover is not :nothing {
    // A refrain only shows its place by where it comes in, so that has to be heard.
    if melody is :refrain and 6 * opening - cue < 400 + 6 * notice.size { return }

    // The notice drowns the song out, four seconds after it's started.
    broadcast.retain(peak => not (0 <= peak.frame() - (wait + 250) < 6 * notice.size))
    broadcast.append(delayed(notice, wait + 250))
  }

  lines = starts_in([song, notice], broadcast)
  expect lines.size == 1 + Int(cover is not :nothing) and lines.all(line => line.1 == lines[0].1)

  // A short time with a refrain may not outweigh the loop, which is then taken from its start.
  if melody is :refrain and lines[0].1 > wait - cue { return }
  expect lines[0].1 == wait - cue and lines[0].0 <= logbook.nearest_second(wait)
}

type Cue = Int where 130 <= it <= 500         // In frames, which is from two to eight seconds.
type FalseStart = Int where 500 <= it <= 900  // In frames, so it's stopped before the melody.

test "a song that's stopped in its loop and started over is two plays, divided at the break" (
  seed: u16,
  bar: BarPeaks,
  first_cue: Cue,
  heard: FalseStart,
  silence: Silence,
  cue: Cue,
  is_in_step: Bool,
) {
  song = on_a_beat(seed, bar, 300, :quick)
  var restart = heard + 70 + silence
  if is_in_step { restart += (cue - first_cue - restart).floor_mod(6 * bar) }

  broadcast = cued(song, first_cue, first_cue + heard, 0) + cued(song, cue, 8100, restart)
  [first, second] = starts_in([song], broadcast) else panic("there have to be two lines")
  expect first.0 <= 2 and second.1 == restart - cue
  expect (second.0 - logbook.nearest_second(restart)).abs() <= 1
}

test "a false start is a play of its own, though it's only a second too long to be the lead-in" {
  song = on_a_beat(0, 24, 300, :quick)
  broadcast = cued(song, 499, 999, 0) + cued(song, 489, 8100, 570)
  [_, second] = starts_in([song], broadcast) else panic("there have to be two lines")
  expect second == (9, 570 - 489)
}

test "a loop keeps its matches in a window where its own offset wasn't followed" {
  // The first window is too faint to be taken for a loop, and the melody comes in the third.
  song = on_a_beat(1, 25, 230, :quick)
  broadcast = cued(song, 300, 8100, 0).filter(peak => peak.frame() >= 512 or peak.frame() % 18 < 6)
  [(_, matches)] = counts_in([song], broadcast) else panic("there has to be one line")
  expect matches >= broadcast.size - 10
}

test "where a loop's turns tie, it's followed at those that have the longest to go" {
  // The first window has just one peak, which matches at each of the refrain's turns.
  song = on_a_beat(0, 10, 100, :refrain)
  expect starts_in([song], cued(song, 600, 8100, 506)) == [(8, 506 - 600)]
}
