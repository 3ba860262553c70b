// Music whose votes come too slowly to make a burst.
import ./logbook
import ./peaks { Peak }
import ./trials {
  DrawnQuorum, Line, Phrase, PhraseVotes, counts_in, findings_from, frames_of, lines_in, lines_of,
  runs_in,
}
import ./tunes { delayed, higher, run_of, slow_tune, tune }
import ./verses { Verses, are_back_to_back, is_mostly_heard, qualified }

type Pace = Int where 1 <= it <= 60  // In frames from one vote to the next.

// It lasts 68 seconds.
fn hymn() -> List<Peak> { slow_tune(7, 142) }

test "votes that only gather slowly make no play, until there are four times enough" {
  // Five peaks in a row are heard at a time, and four of those vote.
  song = tune(1, 500)
  slow = song.chunks(20).map(part => copy part[..5]).flatten()
  expect runs_in([song], slow[..59]).size == 0
  expect runs_in([song], slow[..60]).size == 1
  expect runs_in([song], slow).size == 1
  expect runs_in([song], song.chunks(10).map(part => copy part[..5]).flatten()[..59]).size == 1
}

test "slow music needs four times the matches, and exactly four times is enough" {
  expect lines_in([hymn()], hymn()) == [Line { start: 0, end: 68, recording: 0, matches: 141 }]

  // That holds for a recording of a minute or less too.
  held = hymn()[..each(142, 100)]
  expect counts_in([held], hymn()[..65]) == [(0, 64)]
  expect counts_in([held], hymn()[..64]).is_empty()
}

test "each stretch of a slow play needs only the usual matches" {
  bell = higher(tune(3, 55))
  heard = hymn()[..26] + delayed(bell, 780) + hymn()[39..99]
  expect counts_in([hymn(), bell], heard) == [(0, 25), (1, 54), (0, 59)]
}

test "votes with no break make a play just when they come quickly or there are four times enough" (
  phrases: [Phrase; 4],
  min_votes: DrawnQuorum,
  is_long: Bool,
) {
  frames = frames_of(phrases)
  var passages = List<List<Size>>()
  for at, frame in frames {
    if at == 0 or frame - frames[at - 1] > 625 { passages.push([]) }
    passages[passages.size - 1].push(frame)
  }

  passages.retain(passage => {
    is_quick = passage.any(first => {
      passage.count(frame => first <= frame <= first + 20 * min_votes) >= min_votes
    })

    is_quick or passage.size >= 4 * min_votes
  })

  if is_long and passages.sum(passage => passage.size) < 2 * min_votes { passages.clear() }

  length = if is_long { 200_000 } else { 3750 }
  (found, table) = findings_from([run_of(0, frames)], [length], min_votes)
  log = logbook.build(found, table, frames[frames.size - 1] + 1, min_votes)
  expect lines_of(log).map(line => line.matches) == passages.map(passage => Int(passage.size))
}

test "slow votes may be ten seconds apart, but no more" {
  for (gap, count) in [(625, 1), (626, 0)] {
    frames = frames_of([
      Phrase { votes: 32, gap: 30 },
      Phrase { votes: 1, gap },
      Phrase { votes: 31, gap: 625 },
    ])
    expect findings_from([run_of(0, frames)], [30_000], 16).0.strict.size == count
  }
}

test "a play with four times the votes keeps what stronger ones leave of it, at any pace" (
  paces: [Pace; 3],
  opening: PhraseVotes,
  own: PhraseVotes,
) {
  // It opens as the recording before it ends, and closes as the next one opens. It has 12 votes in
  // that, and the others have 120 of their own. All are as long, so none is another's edit.
  frames = frames_of(
    List.filled(3, Phrase { votes: 40, gap: 6 })
      + [
        Phrase { votes: opening, gap: paces[0] },
        Phrase { votes: own, gap: paces[1] },
        Phrase { votes: 12, gap: paces[2] },
      ]
      + List.filled(3, Phrase { votes: 40, gap: 6 })
  )

  (start, end) = (120 + opening, 120 + opening + own)
  runs = [run_of(0, frames[..start]), run_of(1, frames[120..end + 12]), run_of(2, frames[end..])]
  (found, _) = findings_from(runs, [10_000; 3], 10)
  kept = found.strict.filter(run => run.recording == 1).map(run => run.votes.size)
  if own < 10 {
    expect kept.is_empty()
  } else if opening + own + 12 >= 40 {
    expect kept == [own]
  } else if paces[1] > 22 {
    expect kept.is_empty()  // With fewer in all, what's left has to come quickly.
  }
}

test "slow music and its copies or edits are decided by the first step that applies" (
  seed: Int,
  first: Verses?,
  last: Verses?,
  played: Verses,
) {
  // A verse has 14 peaks, so it takes three to get four times nine votes.
  whole = Verses { start: 0, end: 10 }
  held = [first else whole, whole, last else whole]
  song = slow_tune(seed, 140)
  (broadcast, heard) = (played.of_song(song), played.end - played.start)
  alone = runs_in([song], broadcast, 9)
  library = held.map(verses => verses.of_song(song))

  // An edit of under three verses is too short to be found at this pace.
  is_album = not is_mostly_heard(whole, heard)
    and are_back_to_back(held[0], held[2], [played])
    and [held[0], held[2]].all(one => one.in_common(played) >= 3)
  expected = if is_album {
    runs_in([library[0], higher(song), library[2]], broadcast, 9)
  } else {
    qualified(held, played, heard)
      .first_items(1)
      .flat_map(i => alone.map(play => (i, play.1, play.2)))
  }

  expect alone.size == Int(heard >= 3)
  expect runs_in(library, broadcast, 9) == expected
}

test "a slow play isn't taken for chance where its song repeats itself" {
  // The first part gets one more vote at the repeat, and the second tells which was played.
  frames = List.filled_by(200, i => Size(30 * i))
  played = run_of(0, frames[..64] + frames[100..])
  repeat = run_of(0, frames[..65], offset: -7000)
  (found, _) = findings_from([played, repeat], [10_000], 16)
  expect found.strict.map(run => (run.votes.size, run.votes[0].offset)) == [(100, 0), (64, 0)]
}

test "no quorum is too large to try" {
  expect counts_in([hymn()], hymn(), Int.max_value()).is_empty()
}
