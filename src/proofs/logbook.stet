// Why putting back the jingles' stretches comes to an end, brings back no long recording, and gives
// a longer song nothing of a run that's played through.
part of logbook

// Whether a second only goes to a lenient run if that's of a jingle.
spec fn are_allowed(owner_of: [Size?], runs: [Run], first_lenient: Int, table: Table) -> Bool {
  every owner in owner_of {
    if owner is some(number) and first_lenient <= number < runs.size {
      not table.is_over_a_minute(runs[number].recording)
    }
  }
}

spec fn is_in_order(log: [Stretch]) -> Bool {
  (every stretch in log { stretch.start < stretch.end }) and every i in 0..log.size {
    every j in i + 1..log.size { log[i].end <= log[j].start }
  }
}

// Whether these seconds have one owner, and the ones on each side have another.
spec fn is_span(owner_of: [Size?], start: Int, end: Int) -> Bool {
  0 <= start < end <= owner_of.size
    and (every second in start..end { owner_of[second] == owner_of[start] })
    and (start == 0 or owner_of[start - 1] != owner_of[start])
    and (end == owner_of.size or owner_of[end] != owner_of[start])
}

spec fn is_sighted(owner_of: [Size?], runs: [Run], quorum: Quorum, stretch: Stretch) -> Bool {
  is_span(owner_of, stretch.start, stretch.end)
    and owner_of[stretch.start] is some(number)
    and number < runs.size
    and stretch.heard is not none
    and sighting(runs[number], stretch.start, stretch.end, quorum) == stretch.heard
}

spec fn has_sighted(
  log: [Stretch],
  owner_of: [Size?],
  runs: [Run],
  quorum: Quorum,
  end: Int,
) -> Bool {
  every stretch: Stretch {
    if stretch.start < end and is_sighted(owner_of, runs, quorum, stretch) { log.has(stretch) }
  }
}

spec fn is_lenient(owner: Size?, first_lenient: Int) -> Bool {
  owner is some(number) and number >= first_lenient
}

// Whether each second that goes to a lenient run goes to the one that it did before.
spec fn is_mixture(owner_of: [Size?], lenient_owner_of: [Size?], first_lenient: Int) -> Bool {
  owner_of.size == lenient_owner_of.size and every second, owner in owner_of {
    if owner is some(number) and number >= first_lenient {
      lenient_owner_of[second] is some(before) and number == first_lenient + before
    }
  }
}

spec fn strict_seconds(owner_of: [Size?], first_lenient: Int) -> Int {
  owner_of.count(owner => not is_lenient(owner, first_lenient))
}

spec fn is_back(owner_of: [Size?], first_lenient: Int, stretch: Stretch) -> Bool {
  every second in stretch.start..min(stretch.end, owner_of.size) {
    is_lenient(owner_of[second], first_lenient)
  }
}

proof fn back_is_logged(
  owner_of: [Size?],
  lenient_owner_of: [Size?],
  first_lenient: Int,
  all: [Run],
  quorum: Quorum,
  log: [Stretch],
  jingle: Stretch,
) {
  require 0 <= first_lenient <= all.size, is_mixture(owner_of, lenient_owner_of, first_lenient)
  require is_sighted(lenient_owner_of, all[first_lenient..], quorum, jingle),
    is_back(owner_of, first_lenient, jingle)
  require has_sighted(log, owner_of, all, quorum, owner_of.size)
  claim log.has(jingle)
}

proof fn fewer_are_strict(before: [Size?], after: [Size?], first_lenient: Int, jingle: Stretch) {
  require jingle.start <= jingle.end <= before.size == after.size,
    is_back(after, first_lenient, jingle)
  require before[..jingle.start] == after[..jingle.start],
    before[jingle.end..] == after[jingle.end..]
  claim strict_seconds(after, first_lenient)
    <= strict_seconds(before, first_lenient) - Int(not is_back(before, first_lenient, jingle))
}

// Whether no strict run that's played through has given a second to a longer song.
spec fn are_spared(owner_of: [Size?], runs: [Run], first_lenient: Int, table: Table) -> Bool {
  every number, run in runs {
    if number < first_lenient and is_played_through(run, table) {
      has_no_longer_song(owner_of, run, runs, table)
    }
  }
}

proof fn log_spares(
  owner_of: [Size?],
  runs: [Run],
  first_lenient: Int,
  table: Table,
  quorum: Quorum,
  log: [Stretch],
) {
  require are_spared(owner_of, runs, first_lenient, table)
  require every stretch in log {
    stretch.heard is none or is_sighted(owner_of, runs, quorum, stretch)
  }

  claim every number, run in runs {
    if number < first_lenient and is_played_through(run, table) {
      logs_no_longer_song(log, run, table)
    }
  }
}
