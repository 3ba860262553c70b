// Decides among recordings that explain the same sound, by the four steps in README.md.
part of plays

const song_frames = 1875  // A shared sound of 30 seconds is too long to be just a chime.

// Keeps what qualifies at the earliest step.
fn contenders(
  take airings: List<Airing>,
  table: Table,
  titles: [Text],
  min_votes: Quorum,
) -> List<Airing> {
  claim every airing in result {
    every run in airing.runs {
      any before in old airings { before.runs.has(run) }
    }
  }

  kept = qualifying_runs(airings, table, titles, min_votes)
  var winners = List<Airing>()
  for at, airing in take airings {
    (first, end) = kept[at] else continue
    winners.push(airing.with_runs(first, end))
  }

  winners
}

// Returns the range of each airing's runs that qualify.
fn qualifying_runs(
  airings: [Airing],
  table: Table,
  titles: [Text],
  min_votes: Quorum,
) -> List<(Size, Size)?> {
  apart = Contest(List.filled_by(airings.size, at => Play(airings, at)), table, min_votes)
  joinable = apart.plays.filter_map(play => apart.without_beds(play))
  joined = apart.among(joined_across_pauses(joinable, min_votes))
  first_step = joined.among(joined.plays.filter_map(play => joined.without_adverts(play)))
  later = first_step.among(first_step.plays.filter(play => not first_step.is_outlasted(play)))
  final = later.among(later.plays.filter(play => later.passes_later_steps(play)))

  var kept = List<(Size, Size)?>.filled(airings.size, none)
  for play in final.plays {
    if final.is_beaten_as_a_whole(play, airings, titles) { continue }
    for part in play.parts {
      kept[part.airing] = (kept[part.airing]?.0 else part.number, part.number + 1)
    }
  }

  kept
}

// A run, and where it is among the airings.
data Part { airing: Size, number: Size, run: read Run }

// The parts of a play, in order, which are judged together. `id` is its first airing's number, and
// `strength` is how many votes it had before any part was left out.
data Play { id: Size, recording: Size, strength: Int, parts: List<Part> } where parts.size > 0

fn Play.new(airings: [Airing], id: Size) -> Play {
  var parts = List<Part>()
  for number, run in airings[id].runs { parts.push(Part { airing: id, number, run }) }
  Play { id, recording: airings[id].recording, strength: airings[id].vote_count(), parts }
}

fn Play.first_run(self) -> read Run { @parts[0].run }
fn Play.last_run(self) -> read Run { @parts[@parts.size - 1].run }
fn Play.vote_count(self) -> Int { @parts.sum(part => part.run.votes.size) }
fn Play.is_paused(self) -> Bool { @parts.any(part => part.airing != @parts[0].airing) }

// The parts on each side of a skip can overlap, and a peak that votes in both counts once.
fn Play.peak_count(self) -> Int {
  var count = @vote_count()
  for at in 1..@parts.size { count -= shared_peaks(@parts[at - 1].run, @parts[at].run) }
  count
}

// Adds up a measure of each run against each of the other's runs that overlaps it.
fn Play.sum_against(self, other: Play, measure: fn(Run, Run) -> Int) -> Int {
  @parts.sum(ours => other.parts.sum(theirs => if ours.run.overlaps(theirs.run) {
    measure(ours.run, theirs.run)
  } else {
    0
  }))
}

// Leaves out parts from each end, for as long as they're unwanted.
fn Play.trimmed(self, is_unwanted: fn(Part) -> Bool) -> Play? {
  first = try @parts.find_where(part => not is_unwanted(part))
  var end = @parts.size
  while end > first + 1 and is_unwanted(@parts[end - 1]) { end -= 1 }
  Play { ..self, parts: copy @parts[first..end] }
}

// The plays that are still in the running. `owners` has the play of each part on the timeline.
type Contest {
  plays: List<Play>,
  times: Timeline,
  owners: List<Size>,
  table: read Table,
  min_votes: Quorum,
}

fn Contest.new(take plays: List<Play>, table: Table, min_votes: Quorum) -> Contest {
  var times = Timeline(), owners = List<Size>()
  for at, play in plays {
    for part in play.parts {
      times.add(part.run.span())
      owners.push(at)
    }
  }

  Contest { plays, times, owners, table, min_votes }
}

fn Contest.among(self, take plays: List<Play>) -> Contest { Contest(plays, @table, @min_votes) }

// Returns the other plays that sound at the same time, and some that nearly do.
fn Contest.near(self, play: Play) -> List<read Play> {
  from self

  var numbers = play.parts.flat_map(part => { @times.near(part.run.span()).map(at => @owners[at]) })

  numbers.sort()
  numbers.dedup()
  var near = List<read Play>()
  for at in numbers {
    if @plays[at].id != play.id { near.push(@plays[at]) }
  }

  near
}

// The music behind an advert is no part of its song's play, even if it takes up where that stopped.
// The advert has more votes there, for its words.
fn Contest.without_beds(self, play: Play) -> Play? {
  play.trimmed(part => @adverts_in_place_of(part, play).any(advert => {
    3 * advert.votes.size >= 4 * part.run.votes_during(advert.span()).size
  }))
}

// An advert that's played on its own may happen to come where a show that was stopped, or is about
// to be joined, has it. But a part that opens its recording may be a song, which rule 7 protects.
fn Contest.without_adverts(self, play: Play) -> Play? {
  if @is_mostly_heard(play) { return play }

  play.trimmed(part => {
    if part.run.votes[0].place() <= fade_frames { return false }
    adverts = @adverts_in_place_of(part, play).map(advert => advert.with_fades(@table))
    part.run.votes.count(vote => not is_within(vote, adverts)) < @min_votes
  })
}

// Returns the whole plays, of recordings under half as long, that this part would lose to alone.
fn Contest.adverts_in_place_of(self, part: Part, play: Play) -> List<read Run> {
  alone = Play { ..play, parts: [part] }
  var adverts = List<read Run>()
  for other in @near(alone) {
    length = @table.frames_of(other.recording)
    heard = other.first_run().with_fades(@table)
    is_whole = heard.last - heard.first >= length - ragged_frames
    if is_whole and 2 * length < @table.frames_of(play.recording) and @gives_way(alone, other) {
      adverts.push(other.first_run())
    }
  }

  adverts
}

// Step 1.
fn Contest.is_outlasted(self, play: Play) -> Bool {
  @near(play).any(other => @outlasts(other, play))
}

// Steps 2 to 4.
fn Contest.passes_later_steps(self, play: Play) -> Bool {
  near = @near(play)
  if near.any(other => @gives_way(play, other)) { return false }
  if @is_mostly_heard(play) { return true }
  rivals = near.filter(other => other.recording != play.recording and @is_rival(other, play))
  if rivals.any(rival => @is_mostly_heard(rival)) { return false }
  rivals.is_empty() or rivals.any(rival => play.sum_against(rival, shared_frames) >= song_frames)
}

// Where several qualify, `choose` gives each run to the strongest there. But a paused play has to
// get one title, so its votes are compared in all.
fn Contest.is_beaten_as_a_whole(self, play: Play, airings: [Airing], titles: [Text]) -> Bool {
  @near(play).any(other => {
    (play.is_paused() or other.is_paused())
      and (play.peak_count(), titles[other.recording][..])
        < (other.peak_count(), titles[play.recording][..])
      and not other.parts.all(part => falls_short(airings[part.airing], @table, @min_votes))
      and @is_rival(other, play)
  })
}

// Whether another recording explains this play and more, as when a song plays on past its edit.
// An edit loses even with votes of its own, which it can have if the song is a poorer copy.
fn Contest.outlasts(self, other: Play, play: Play) -> Bool {
  other.recording != play.recording
    and 4 * play.sum_against(other, shared_peaks) >= play.vote_count()
    and @goes_beyond(other, play)
    and (@is_part_of(play, other) or not @goes_beyond(play, other))
}

// Whether its whole recording lines up with a part of the other's, and the other is heard while it
// isn't. Without that, a song's stray votes could beat an edit that has a cut in the middle.
fn Contest.is_part_of(self, play: Play, other: Play) -> Bool {
  span = Span { first: play.first_run().first_frame(), last: play.last_run().last_frame() }
  during = other.parts.sum(part => part.run.votes_during(span).size)
  if other.vote_count() - during < @min_votes { return false }

  // A pause moves the offset, so the two have to be compared in the same part.
  same_part = other.parts.max_by(part => shared_peaks(play.first_run(), part.run))
    else panic("a play has a part")
  start = play.first_run().votes[0].offset - same_part.run.votes[0].offset
  shorter_by = @table.frames_of(other.recording) - @table.frames_of(play.recording)
  shorter_by > ragged_frames and -ragged_frames <= start <= shorter_by + ragged_frames
}

// Whether the other explains it about as well, as when two begin with the same chime.
fn Contest.is_rival(self, other: Play, play: Play) -> Bool {
  2 * play.sum_against(other, shared_peaks) > play.vote_count() and not @goes_beyond(play, other)
}

// Whether it loses at step 2 to a shorter recording, which may explain only a little of it.
fn Contest.gives_way(self, play: Play, other: Play) -> Bool {
  @spans_explained(play, other).size > 0
    and not @is_mostly_heard(play, @spans_taken(play, other))
    and not @goes_beyond(play, other)
}

// Whether it has enough votes of its own, in all, before and after the sound that it shares with
// `other`. Once it's three quarters heard, it's stronger than the shorter recordings that are in
// it.
fn Contest.goes_beyond(self, play: Play, other: Play) -> Bool {
  var taken = @spans_taken(play, other)
  if not @is_mostly_heard(play, taken) {
    for third in @near(play) {
      explained = @spans_explained(play, third)
      if explained.size > 0 and @fits_with(third, other) { taken.append(explained) }
    }
  }

  own = play.parts.sum(ours => {
    shared = other.parts.filter_map(theirs => {
      if not ours.run.overlaps(theirs.run) { return none }
      sound = shared_sound(ours.run, theirs.run)
      ((try sound.first()).peak, sound[sound.size - 1].peak)
    })

    ours.run.votes.count(vote => {
      not shared.any(((first, last)) => first <= vote.peak <= last) and not is_within(vote, taken)
    })
  })

  own >= @min_votes
}

// Whether `third` could have been played as well as `other`. Two edits that overlap can't both have
// been, so between them they take nothing from their song.
fn Contest.fits_with(self, third: Play, other: Play) -> Bool {
  third.id != other.id
    and other.sum_against(third, (a, b) => Int(@is_shared(a, b) or @is_shared(b, a))) == 0
}

// Whether they come from the same sound where they overlap, by more than a few stray peaks.
fn Contest.is_shared(self, run: Run, other: Run) -> Bool {
  2 * shared_peaks(run, other) >= @min_votes and is_echo(run, other)
}

// Returns where the other explains it about as well, if that's shorter and three quarters heard.
fn Contest.spans_explained(self, play: Play, other: Play) -> List<Span> {
  if not @is_shorter_and_heard(other, play) { return [] }

  play.parts.flat_map(ours => other.parts.filter_map(theirs => {
    if not @is_shared(ours.run, theirs.run) { return none }
    span = theirs.run.with_fades(@table)
    their_votes = theirs.run.votes_during(ours.run.span()).size
    if 2 * their_votes < ours.run.votes_between(span.first, span.last).size { none } else { span }
  }))
}

// Returns where stronger plays explain it, if the other is shorter and three quarters heard. An
// advert's music can line up with what its song repeats, and so seem to go on while that's played.
fn Contest.spans_taken(self, play: Play, other: Play) -> List<Span> {
  if not @is_shorter_and_heard(other, play) { return [] }

  stronger = @near(play).filter(third => {
    third.strength > play.strength
      and (third.recording == play.recording or @fits_with(third, other))
  })

  stronger.flat_map(third => third.parts.filter_map(theirs => {
    is_taken = play.parts.any(ours => is_echo(ours.run, theirs.run))
    if is_taken { theirs.run.with_fades(@table) } else { none }
  }))
}

fn Contest.is_shorter_and_heard(self, other: Play, play: Play) -> Bool {
  @table.frames_of(other.recording) < @table.frames_of(play.recording) and @is_mostly_heard(other)
}

// The frames in `taken` don't count.
fn Contest.is_mostly_heard(self, play: Play, taken: [Span] = []) -> Bool {
  heard = play.parts.map(part => part.run.span())
  @table.is_mostly_heard(play.recording, frames_in(heard + taken) - frames_in(taken))
}

fn is_within(vote: Vote, taken: [Span]) -> Bool { taken.any(span => span.has(vote.peak.frame())) }

// Returns the votes of `run` from the first to the last peak of the sound that `other` explains
// too. An edit still gets stray votes after it has parted from its song, so the sound only reaches
// as far as a quarter of the peaks are shared.
fn shared_sound(run: Run, other: Run) -> [Vote] {
  var best = run.votes[..0], best_score = 0, start: Size = 0, score = 0
  for at, vote in run.votes {
    score += if other.has_peak(vote.peak) { 3 } else { -1 }
    if score < 0 { (start, score) = (at + 1, 0) }
    if score > best_score { (best, best_score) = (run.votes[start..at + 1], score) }
  }

  best
}

fn shared_frames(run: Run, other: Run) -> Int {
  shared = shared_sound(run, other)
  if shared.is_empty() {
    0
  } else {
    shared[shared.size - 1].peak.frame() - shared[0].peak.frame()
  }
}
