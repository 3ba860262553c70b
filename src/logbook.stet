// Turns the runs that were found into a log, in which each second belongs to one title or is
// unknown.
part proofs/logbook

import printf
import ./findings { Findings, is_jingle }
import ./spectrum { sample_rate }
import ./tiles { hop }
import ./table { Table }
import ./votes { Quorum, Run, median_offset }

// `matches` is how many votes in the stretch are within a frame of `offset`.
pub data Sighting { recording: Size, offset: Int, matches: Size }

// The seconds start..end of the broadcast, which are unknown if nothing was heard.
pub data Stretch { start: Size, end: Size, heard: Sighting? }

// Logs the strict runs, and puts back any stretch of a jingle that only the lenient ones give it.
// findings.stet says why.
pub fn build(take found: Findings, table: Table, frames: Size, quorum: Quorum) -> List<Stretch> {
  claim is_gapless(result, if frames == 0 { 0 } else { (frames - 1) * 16 / 1000 + 1 })
  claim are_backed(result, old found, table, quorum)
  claim terminates

  // No second is ever given to two stretches.
  claim every i in 0..result.size {
    every j in i + 1..result.size { result[i].end <= result[j].start }
  }

  // No second of a run that's three quarters heard is logged as a longer song.
  claim every run in (old found).strict {
    if is_played_through(run, table) { logs_no_longer_song(result, run, table) }
  }

  // A recording of a minute or less keeps every second that the lenient runs give it.
  spec before = (old found).lenient
  claim every stretch in into_stretches(owners(before, table, frames), before, quorum) {
    if stretch.heard is some(heard) and not table.is_over_a_minute(heard.recording) {
      is_logged(result, heard.recording, stretch.start, stretch.end)
    }
  }

  var owner_of = owners(found.strict, table, frames)
  lenient_owner_of = owners(found.lenient, table, frames)
  jingles = into_stretches(lenient_owner_of, found.lenient, quorum)
    .filter(stretch => stretch.heard is some(heard) and is_jingle(heard.recording, table))

  first_lenient = found.strict.size
  Findings { strict, lenient, .. } = take found
  all = strict + lenient

  // A stretch that has been put back can't be lost again, so this ends.
  loop {
    invariant are_allowed(owner_of, all, first_lenient, table)
    invariant is_mixture(owner_of, lenient_owner_of, first_lenient)
    invariant are_spared(owner_of, all, first_lenient, table)
    decreases strict_seconds(owner_of, first_lenient)

    log = into_stretches(owner_of, all, quorum)
    lost = jingles.filter(jingle => not includes(log, jingle))
    proof log_spares(owner_of, all, first_lenient, table, quorum, log)
    if lost.is_empty() { return log }

    spec was = owner_of
    prove not is_back(was, first_lenient, lost[0]) by {
      if is_back(was, first_lenient, lost[0]) {
        back_is_logged(was, lenient_owner_of, first_lenient, all, quorum, log, lost[0])
      }
    }

    for at, jingle in lost {
      invariant are_allowed(owner_of, all, first_lenient, table)
      invariant is_mixture(owner_of, lenient_owner_of, first_lenient)
      invariant are_spared(owner_of, all, first_lenient, table)
      invariant if at == 0 {
        owner_of == was
      } else {
        strict_seconds(owner_of, first_lenient) < strict_seconds(was, first_lenient)
      }

      spec earlier = owner_of
      owner = lenient_owner_of[jingle.start].map(number => first_lenient + number)
      owner_of[jingle.start..jingle.end].fill(owner)
      proof fewer_are_strict(earlier, owner_of, first_lenient, jingle)
    }
  }
}

// Whether the log gives all of this stretch's seconds to the same recording.
fn includes(log: [Stretch], stretch: Stretch) -> Bool {
  claim every other in log {
    if is_in_order(log) and other == stretch { result }
  }

  around = log[log.partition_point(other => other.end <= stretch.start)]
  around.start <= stretch.start
    and stretch.end <= around.end
    and around.heard?.recording == stretch.heard?.recording
}

// Whether the stretches run from 0 to `seconds`, each starting where the one before it ends.
spec fn is_gapless(log: [Stretch], seconds: Int) -> Bool {
  if log.size == 0 { return seconds == 0 }
  log[0].start == 0
    and log[log.size - 1].end == seconds
    and (every stretch in log { stretch.start < stretch.end })
    and (every i in 1..log.size { log[i - 1].end == log[i].start })
}

// Whether the log has each second of so many samples once. Its end is rounded up to a whole second,
// unless the sound is no more than 8 ms past one.
pub spec fn covers(log: [Stretch], samples: Int, rate: Int) -> Bool {
  end = log.last()?.end else 0
  is_gapless(log, end) and (end - 1) * rate < samples and 1000 * samples <= (1000 * end + 8) * rate
}

// Whether each title comes from a strict run. Only a jingle's may come from a lenient one.
pub spec fn are_backed(log: [Stretch], found: Findings, table: Table, quorum: Int) -> Bool {
  every stretch in log {
    stretch.heard is none
      or (any run in found.strict { backs(run, stretch, quorum) })
      or any run in found.lenient {
        backs(run, stretch, quorum) and not table.is_over_a_minute(run.recording)
      }
  }
}

// Whether the run is of the stretch's recording, and has enough votes there that agree on its
// offset.
spec fn backs(run: Run, stretch: Stretch, quorum: Int) -> Bool {
  some(heard) = stretch.heard else return false
  run.recording == heard.recording
    and heard.matches >= quorum
    and heard.matches == agreeing(run, stretch.start, stretch.end, heard.offset)
}

spec fn is_logged(log: [Stretch], recording: Int, start: Int, end: Int) -> Bool {
  any stretch in log {
    stretch.start <= start
      and end <= stretch.end
      and stretch.heard is some(heard)
      and heard.recording == recording
  }
}

spec fn logs_no_longer_song(log: [Stretch], run: Run, table: Table) -> Bool {
  every stretch in log {
    if stretch.heard is some(heard) and table.is_longer_song(heard.recording, run.recording) {
      1000 * stretch.end <= 16 * run.first_frame() or 16 * run.last_frame() < 1000 * stretch.start
    }
  }
}

// A frame lasts 16 ms.
spec fn agreeing(run: Run, start: Int, end: Int, offset: Int) -> Int {
  run.votes.count(vote => {
    1000 * start <= 16 * vote.peak.frame() < 1000 * end and (vote.offset - offset).abs() <= 1
  })
}

// Returns the run that each second goes to. Where two overlap, the shorter gets it, so that an
// announcement over a song isn't lost.
fn owners(runs: [Run], table: Table, frames: Size) -> List<Size?> {
  claim result.size == if frames == 0 { 0 } else { (frames - 1) * 16 / 1000 + 1 }
  claim every owner in result {
    if owner is some(number) { number < runs.size }
  }

  // No second is left unknown between a run's first vote and its last.
  claim every run in runs {
    every second in 16 * run.first_frame() / 1000..16 * run.last_frame() / 1000 + 1 {
      result.get(second) is some(some(_))
    }
  }

  // A longer song gets no second of a recording that's played through.
  claim every run in runs {
    if is_played_through(run, table) { has_no_longer_song(result, run, runs, table) }
  }

  var owner_of = List<Size?>.filled(if frames == 0 { 0 } else { second_of(frames - 1) + 1 }, none)
  longest_first = runs.sorted_indexes((a, b) => {
    a.last_frame() - a.first_frame() > b.last_frame() - b.first_frame()
  })

  // The fades go first, so that they only get the seconds in which no run has votes.
  for number in longest_first {
    span = runs[number].with_fades(table)
    from = max(nearest_second(span.first), 0)
    for second in from..min(nearest_second(span.last), owner_of.size) { owner_of[second] = number }
  }

  for at, number in longest_first {
    invariant every done in longest_first[..at] {
      every second in 16 * runs[done].first_frame() / 1000
          ..16 * runs[done].last_frame() / 1000 + 1 {
        owner_of.get(second) is some(some(_))
      }
    }

    run = runs[number]
    owner_of[second_of(run.first_frame())..second_of(run.last_frame()) + 1].fill(number)
  }

  // A song that's only played behind an announcement may be heard for less long than that.
  for at, number in reverse longest_first {
    invariant every run in runs {
      every second in 16 * run.first_frame() / 1000..16 * run.last_frame() / 1000 + 1 {
        owner_of.get(second) is some(some(_))
      }
    }

    invariant every done in longest_first[at..] {
      if is_played_through(runs[done], table) {
        has_no_longer_song(owner_of, runs[done], runs, table)
      }
    }

    if is_played_through(runs[number], table) {
      take_from_longer_songs(edit owner_of, number, runs, table)
    }
  }

  owner_of
}

// Gives a run those of its seconds that have gone to a longer recording of over a minute.
fn take_from_longer_songs(edit owner_of: [Size?], number: Size, runs: [Run], table: Table) {
  proved require number < runs.size
  claim every second, before in old owner_of {
    is_taken = 16 * runs[number].first_frame() / 1000
        <= second
        <= 16 * runs[number].last_frame() / 1000
      and before is some(other)
      and other < runs.size
      and table.is_longer_song(runs[other].recording, runs[number].recording)
    owner_of[second] == if is_taken { number } else { before }
  }

  run = runs[number]
  for second in second_of(run.first_frame())..second_of(run.last_frame()) + 1 {
    other = runs[owner_of[second] else continue].recording
    if not is_jingle(other, table) and table.frames_of(other) > table.frames_of(run.recording) {
      owner_of[second] = number
    }
  }
}

fn is_played_through(run: Run, table: Table) -> Bool {
  table.is_mostly_heard(run.recording, run.span().frames())
}

// Whether each second of the run goes to a recording of a minute or less, or one that's no longer.
spec fn has_no_longer_song(owner_of: [Size?], run: Run, runs: [Run], table: Table) -> Bool {
  every second in 16 * run.first_frame() / 1000..16 * run.last_frame() / 1000 + 1 {
    owner_of.get(second) is some(some(number))
      and number < runs.size
      and not table.is_longer_song(runs[number].recording, run.recording)
  }
}

fn into_stretches(owner_of: [Size?], runs: [Run], quorum: Quorum) -> List<Stretch> {
  claim is_gapless(result, owner_of.size)
  claim is_in_order(result)

  // A stretch has a title just when it's all of one run's seconds in a row, with enough votes.
  claim every stretch in result {
    stretch.heard is none or is_sighted(owner_of, runs, quorum, stretch)
  }

  claim has_sighted(result, owner_of, runs, quorum, owner_of.size)
  claim every stretch in result {
    stretch.heard is none
      or (owner_of.get(stretch.start) is some(some(number))
        and number < runs.size
        and backs(runs[number], stretch, quorum))
  }

  var log = List<Stretch>(), start: Size = 0
  while start < owner_of.size {
    invariant start == 0 or start == owner_of.size or owner_of[start - 1] != owner_of[start]
    invariant has_sighted(log, owner_of, runs, quorum, start)

    owner = owner_of[start]
    var end = start + 1
    while end < owner_of.size and owner_of[end] == owner { end += 1 }
    heard = if owner is some(number) { sighting(runs[number], start, end, quorum) } else { none }
    if heard is none and log.size > 0 and log[log.size - 1].heard is none {
      log[log.size - 1].end = end
    } else {
      log.push(Stretch { start, end, heard })
    }

    start = end
  }

  log
}

// The votes are counted again, since a run may have lost some of its seconds to another.
fn sighting(run: Run, start: Size, end: Size, quorum: Quorum) -> Sighting? {
  claim if result is some(heard) {
    heard.recording == run.recording
      and quorum <= heard.matches
      and heard.matches == agreeing(run, start, end, heard.offset)
  }

  // Enough votes are never turned down if they're all within a frame of each other.
  spec cast = run.votes.filter(vote => 1000 * start <= 16 * vote.peak.frame() < 1000 * end)
  claim if cast.size >= quorum and every a in cast {
    every b in cast { a.offset - b.offset <= 1 }
  } {
    result is not none
  }

  inside = run.votes.filter(vote => start <= second_of(vote.peak.frame()) < end)
  if inside.is_empty() { return none }

  offset = median_offset(inside)
  matches = inside.count(vote => offset - 1 <= vote.offset <= offset + 1)
  if matches < quorum { return none }
  Sighting { recording: run.recording, offset, matches }
}

fn second_of(frame: Int) -> Int { (frame * hop).floor_div(sample_rate) }
pub fn nearest_second(frame: Int) -> Int { (frame * hop + sample_rate / 2).floor_div(sample_rate) }

pub const header = "start\tend\tfrom\tmatches\ttitle\n"

// Returns a table with tabs between its columns. `clock` is the time of the first second.
pub fn text(log: [Stretch], titles: [Text], clock: Size) -> Text {
  claim result == header.bytes + log.flat_map(stretch => line(stretch, titles, clock).bytes)

  var out = copy header
  for stretch in log { out.add(line(stretch, titles, clock)) }
  out
}

fn line(stretch: Stretch, titles: [Text], clock: Size) -> Text {
  spec times = hours_minutes_seconds(clock + stretch.start)
    + ['\t']
    + hours_minutes_seconds(clock + stretch.end)
  claim if stretch.heard is some(heard) {
    from = max(1000 * stretch.start - 16 * heard.offset, 0) / 1000
    result
      == times
        + ['\t']
        + signed_decimal(from / 60)
        + [':']
        + zero_padded(from % 60, 2)
        + ['\t']
        + signed_decimal(heard.matches)
        + ['\t']
        + printf.replace_control_chars(titles[heard.recording]).bytes
        + ['\n']
  } else {
    result == times + "\t-\t-\tunknown\n".bytes
  }

  // Whatever a file is called, its title can't add a column or a line.
  claim result.bytes.count_of('\t') == 4 and result.bytes.count_of('\n') == 1

  start_and_end = "{clock_text(clock + stretch.start)}\t{clock_text(clock + stretch.end)}"
  some(heard) = stretch.heard else return "{start_and_end}\t-\t-\tunknown\n"

  // The stretch's first second may begin just before the recording does.
  from = max(stretch.start + second_of(-heard.offset), 0)
  title = printf.replace_control_chars(titles[heard.recording])
  prove is_one_cell(title.bytes) and is_one_cell(signed_decimal(heard.matches))
  prove is_one_cell(signed_decimal(from / 60)) and is_one_cell(zero_padded(from % 60, 2))
  "{start_and_end}\t{from / 60}:{(from % 60).zero_pad(2)}\t{heard.matches}\t{title}\n"
}

spec fn is_one_cell(text: [u8]) -> Bool { text.count_of('\t') == 0 and text.count_of('\n') == 0 }

spec fn hours_minutes_seconds(time: Int) -> [u8] {
  (hours, rest) = (time / 3600, time % 3600)
  zero_padded(hours, 2) + [':'] + zero_padded(rest / 60, 2) + [':'] + zero_padded(rest % 60, 2)
}

// The hours go on past 23, so that the times stay in order.
pub fn clock_text(seconds: Size) -> Text {
  claim result == hours_minutes_seconds(seconds)
  claim is_one_cell(result.bytes)

  "{(seconds / 3600).zero_pad(2)}:{(seconds / 60 % 60).zero_pad(2)}:{(seconds % 60).zero_pad(2)}"
}
