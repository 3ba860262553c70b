// Songs that repeat themselves, and other music that is like them by chance.
import ./trials {
  Holding, counts_in, findings_from, harbour, held_as, lines_of, log_of, market, runs_in,
  with_two_choruses,
}
import ./tunes { delayed, excerpt, higher, run_of, tune }

type PartPeaks = Int where 22 <= it <= 250
type Repeated = first | second
type Twentieths = Int where 6 <= it <= 16
type Skip = Int where 10 <= it <= 125  // In frames.

// One echo has `more` of the play's peaks in its first half and `fewer` in its second, and the
// other is the opposite. So it seems to skip on from that one, and to take up where a false start
// stopped.
fn expect_no_echo_wins(more: Twentieths, fewer: Twentieths, skip: Skip) {
  frames: List<Size> = List.filled_by(490, i => 445 + 5 * i)
  first = frames.filter(frame => frame / 5 % 20 < (if frame < 1670 { more } else { fewer }))
  second = frames[15..].filter(frame => frame / 5 % 20 < (if frame < 1670 { fewer } else { more }))
  false_start = run_of(0, List.filled_by(40, i => 6 * i), offset: 0)
  echoes = [run_of(0, first, offset: 320 + skip), run_of(0, second + [2919], offset: 320)]
  (found, _) = findings_from([false_start, run_of(0, frames, offset: -63)] + echoes, [3000], 16)
  expect found.strict.map(run => run.votes[0].offset).sorted() == [-63, 0]
}

test "a song that repeats itself is one play each time" {
  song = List.filled_by(10, i => delayed(tune(1, 50), 300 * i)).flatten()
  expect runs_in([song], song) == [(0, 0, 47)]
  expect runs_in([song], song + delayed(song, 3000)).size == 2
}

test "a repeat that's matched by other peaks is still the same play" {
  verse = higher(tune(2, 30))
  song = (tune(1, 500) + delayed(verse, 300)).sorted()
  expect runs_in([song], tune(1, 500) + delayed(verse, 1500)) == [(0, 0, 47)]
}

test "a play counts a part that's just like another place in its song" {
  // The chorus comes twice, so either offset explains it. The verse tells which one was played.
  chorus = tune(6, 21)
  song = harbour()[..100]
    + delayed(chorus, 600)
    + harbour()[121..450]
    + delayed(chorus, 2700)
    + harbour()[471..]
  chorus_at = each(100, 450)
  heard = excerpt(song, chorus_at, 20, chorus_at)
  expect counts_in([song], heard).is_empty()
  expect counts_in([song], heard + excerpt(song, 280, 20, 280)) == [(0, 20), (0, 20)]
}

test "a song that's held twice is logged from a chorus and a verse, with a break between" {
  (song, at) = (with_two_choruses(), each(100, 450))
  heard = excerpt(song, at, 209, 0) + excerpt(song, at + 340, 150, 340)
  expect counts_in([song, song], heard) == [(0, 209), (0, 150)]
}

test "a few seconds of a verse count with the chorus before the break" {
  (song, at) = (with_two_choruses(), each(100, 450))
  heard = excerpt(song, at, 209, 0) + excerpt(song, at + 345, 20, 345)
  expect counts_in([song], heard) == [(0, 209), (0, 20)]
}

test "what a song repeats elsewhere makes no difference to the log of a play" (
  seed: Int,
  first: PartPeaks,
  second: PartPeaks,
  repeats: [Repeated?; 4],
  holding: Holding,
  is_worn: Bool,
) {
  // The two parts are in the middle of the song, with room for two repeats on each side. Those
  // are never as far apart as the parts are, or nothing could tell them from the play.
  (sound, second_at) = (tune(seed, 1970), 790 + first)
  heard = excerpt(sound, 660, first, 0) + excerpt(sound, second_at, second, second_at - 660)

  // A repeat often gets more votes than the place that was played, as the frames happen to fall.
  plain = List.filled_by(sound.size, i => {
    if is_worn and i % 5 == 0 { higher([sound[i]])[0] } else { sound[i] }
  })

  var repeating = copy plain
  for slot, to in [0, 400, 1310, 1710] {
    part = repeats[slot] else continue
    (from, votes) = if part is :first { (660, first) } else { (second_at, second) }
    repeating[to..to + votes + 1].copy_from(excerpt(sound, from, votes, to))
  }

  logs = [plain, repeating].map(song => log_of(held_as(holding, song, 660), heard, 12))

  expect logs[1] == logs[0]
  if holding is not :twice {
    expect lines_of(logs[0]).map(line => line.recording) == [0, 0]
  }
}

test "a play that's all repeated in the song's edit is a shared sound" {
  sound = tune(1, 1000)
  song = excerpt(sound, 500, 299, 0) + sound[300..]
  heard = excerpt(song, 500, 130, 0) + excerpt(song, 760, 22, 260)
  expect counts_in([song], heard) == [(0, 130), (0, 22)]
  expect counts_in([song, song[..500]], heard).is_empty()
}

test "a song that's started over doesn't lose its place to two of its echoes together" {
  expect_no_echo_wins(13, 9, 118)
}

test "echoes never beat a play that has more peaks than they have between them" (
  more: Twentieths,
  fewer: Twentieths,
  skip: Skip,
) {
  expect_no_echo_wins(more, fewer, skip)
}

test "a burst is taken for chance if more votes for its recording gather slowly around it" {
  song = market()
  burst = excerpt(song, 400, 14, 105)
  slow = song.chunks(20).map(part => copy part[..5]).flatten()
  expect counts_in([song], slow[..59] + burst, 12).is_empty()
  expect counts_in([song], slow[..20] + burst, 12) == [(0, 14)]

  // With four times enough, the slow votes are the play.
  expect counts_in([song], slow + burst, 12) == [(0, 128)]
}
