// Decides among recordings that explain the same sound, by the four steps in README.md.
part of plays

const song_frames = 1875  // A shared sound of 30 seconds is too long to be just a chime.

// Keeps what qualifies at the earliest step.
pub fn qualifying(
  take plays: List<Play>,
  table: Table,
  titles: [Text],
  min_votes: Quorum,
) -> List<Play> {
  claim every play in result {
    every run in play.runs {
      any before in old plays { before.runs.has(run) }
    }
  }

  kept = qualifying_runs(plays, table, titles, min_votes)
  var winners = List<Play>()
  for at, play in take plays {
    (first, end) = kept[at] else continue
    winners.push(play.with_runs(first, end))
  }

  winners
}

// Returns the range of each play's runs that qualify.
fn qualifying_runs(
  plays: [Play],
  table: Table,
  titles: [Text],
  min_votes: Quorum,
) -> List<(Size, Size)?> {
  apart = Contest(List.filled_by(plays.size, at => Contender(plays, at)), table, min_votes)
  joinable = apart.contenders.filter_map(one => apart.without_beds(one))
  joined = apart.among(joined_across_pauses(joinable, min_votes))
  first_step = joined.among(joined.contenders.filter_map(one => joined.without_adverts(one)))
  later = first_step.among(first_step.contenders.filter(one => not first_step.is_outlasted(one)))
  final = later.among(later.contenders.filter(one => later.passes_later_steps(one)))

  var kept = List<(Size, Size)?>.filled(plays.size, none)
  for one in final.contenders {
    if final.is_beaten_as_a_whole(one, plays, titles) { continue }
    for part in one.parts {
      kept[part.play] = (kept[part.play]?.0 else part.number, part.number + 1)
    }
  }

  kept
}

// A run, and where it is among the plays.
data Part { play: Size, number: Size, run: read Run }

// A play, or the plays on each side of a pause, which get one title. `id` is its first play's
// number, and `strength` is how many votes it had before any part was left out.
data Contender { id: Size, recording: Size, strength: Int, parts: List<Part> } where parts.size > 0

fn Contender.new(plays: [Play], id: Size) -> Contender {
  var parts = List<Part>()
  for number, run in plays[id].runs { parts.push(Part { play: id, number, run }) }
  Contender { id, recording: plays[id].recording, strength: plays[id].vote_count(), parts }
}

fn Contender.first_run(self) -> read Run { @parts[0].run }
fn Contender.last_run(self) -> read Run { @parts[@parts.size - 1].run }
fn Contender.vote_count(self) -> Int { @parts.sum(part => part.run.votes.size) }
fn Contender.is_paused(self) -> Bool { @parts.any(part => part.play != @parts[0].play) }

// The parts on each side of a skip can overlap, and a peak that votes in both counts once.
fn Contender.peak_count(self) -> Int {
  var count = @vote_count()
  for at in 1..@parts.size { count -= shared_peaks(@parts[at - 1].run, @parts[at].run) }
  count
}

// Adds up a measure of each run against each of the other's runs that overlaps it.
fn Contender.sum_against(self, other: Contender, measure: fn(Run, Run) -> Int) -> Int {
  @parts.sum(ours => other.parts.sum(theirs => if ours.run.overlaps(theirs.run) {
    measure(ours.run, theirs.run)
  } else {
    0
  }))
}

// Leaves out parts from each end, for as long as they're unwanted.
fn Contender.trimmed(self, is_unwanted: fn(Part) -> Bool) -> Contender? {
  first = try @parts.find_where(part => not is_unwanted(part))
  var end = @parts.size
  while end > first + 1 and is_unwanted(@parts[end - 1]) { end -= 1 }
  Contender { ..self, parts: copy @parts[first..end] }
}

// The plays that are still in the running. `owners` has the play of each part on the timeline.
type Contest {
  contenders: List<Contender>,
  times: Timeline,
  owners: List<Size>,
  table: read Table,
  min_votes: Quorum,
}

fn Contest.new(take contenders: List<Contender>, table: Table, min_votes: Quorum) -> Contest {
  var times = Timeline(), owners = List<Size>()
  for at, one in contenders {
    for part in one.parts {
      times.add(part.run.span())
      owners.push(at)
    }
  }

  Contest { contenders, times, owners, table, min_votes }
}

fn Contest.among(self, take contenders: List<Contender>) -> Contest {
  Contest(contenders, @table, @min_votes)
}

// Returns the other plays that sound at the same time, and some that nearly do.
fn Contest.near(self, one: Contender) -> List<read Contender> {
  from self

  var numbers = one.parts.flat_map(part => { @times.near(part.run.span()).map(at => @owners[at]) })

  numbers.sort()
  numbers.dedup()
  var near = List<read Contender>()
  for at in numbers {
    if @contenders[at].id != one.id { near.push(@contenders[at]) }
  }

  near
}

// The music behind an advert is no part of its song's play, even if it takes up where that stopped.
// The advert has more votes there, for its words.
fn Contest.without_beds(self, one: Contender) -> Contender? {
  one.trimmed(part => @adverts_in_place_of(part, one).any(advert => {
    3 * advert.votes.size >= 4 * part.run.votes_during(advert.span()).size
  }))
}

// An advert that's played on its own may happen to come where a show that was stopped, or is about
// to be joined, has it. But a part that opens its recording may be a song, which rule 7 protects.
fn Contest.without_adverts(self, one: Contender) -> Contender? {
  if @is_mostly_heard(one) { return one }

  one.trimmed(part => {
    if part.run.votes[0].place() <= fade_frames { return false }
    adverts = @adverts_in_place_of(part, one).map(advert => advert.with_fades(@table))
    part.run.votes.count(vote => not is_within(vote, adverts)) < @min_votes
  })
}

// Returns the whole plays, of recordings under half as long, that this part would lose to alone.
fn Contest.adverts_in_place_of(self, part: Part, one: Contender) -> List<read Run> {
  alone = Contender { ..one, parts: [part] }
  var adverts = List<read Run>()
  for other in @near(alone) {
    length = @table.frames_of(other.recording)
    heard = other.first_run().with_fades(@table)
    is_whole = heard.last - heard.first >= length - ragged_frames
    if is_whole and 2 * length < @table.frames_of(one.recording) and @gives_way(alone, other) {
      adverts.push(other.first_run())
    }
  }

  adverts
}

// Step 1.
fn Contest.is_outlasted(self, one: Contender) -> Bool {
  @near(one).any(other => @outlasts(other, one))
}

// Steps 2 to 4.
fn Contest.passes_later_steps(self, one: Contender) -> Bool {
  near = @near(one)
  if near.any(other => @gives_way(one, other)) { return false }
  if @is_mostly_heard(one) { return true }
  rivals = near.filter(other => other.recording != one.recording and @is_rival(other, one))
  if rivals.any(rival => @is_mostly_heard(rival)) { return false }
  rivals.is_empty() or rivals.any(rival => one.sum_against(rival, shared_frames) >= song_frames)
}

// Where several qualify, `share_out` gives each run to the strongest there. But a paused play has
// to get one title, so its votes are compared in all.
fn Contest.is_beaten_as_a_whole(self, one: Contender, plays: [Play], titles: [Text]) -> Bool {
  @near(one).any(other => {
    (one.is_paused() or other.is_paused())
      and (one.peak_count(), titles[other.recording][..])
        < (other.peak_count(), titles[one.recording][..])
      and not other.parts.all(part => falls_short(plays[part.play], @table, @min_votes))
      and @is_rival(other, one)
  })
}

// Whether another recording explains this play and more, as when a song plays on past its edit.
// An edit loses even with votes of its own, which it can have if the song is a poorer copy.
fn Contest.outlasts(self, other: Contender, one: Contender) -> Bool {
  other.recording != one.recording
    and 4 * one.sum_against(other, shared_peaks) >= one.vote_count()
    and @goes_beyond(other, one)
    and (@is_part_of(one, other) or not @goes_beyond(one, other))
}

// Whether its whole recording lines up with a part of the other's, and the other is heard while it
// isn't. Without that, a song's stray votes could beat an edit that has a cut in the middle.
fn Contest.is_part_of(self, one: Contender, other: Contender) -> Bool {
  span = Span { first: one.first_run().first_frame(), last: one.last_run().last_frame() }
  during = other.parts.sum(part => part.run.votes_during(span).size)
  if other.vote_count() - during < @min_votes { return false }

  // A pause moves the offset, so the two have to be compared in the same part.
  same_part = other.parts.max_by(part => shared_peaks(one.first_run(), part.run))
    else panic("a contender has a part")
  start = one.first_run().votes[0].offset - same_part.run.votes[0].offset
  shorter_by = @table.frames_of(other.recording) - @table.frames_of(one.recording)
  shorter_by > ragged_frames and -ragged_frames <= start <= shorter_by + ragged_frames
}

// Whether the other explains it about as well, as when two begin with the same chime.
fn Contest.is_rival(self, other: Contender, one: Contender) -> Bool {
  2 * one.sum_against(other, shared_peaks) > one.vote_count() and not @goes_beyond(one, other)
}

// Whether it loses at step 2 to a shorter recording, which may explain only a little of it.
fn Contest.gives_way(self, one: Contender, other: Contender) -> Bool {
  @spans_explained(one, other).size > 0
    and not @is_mostly_heard(one, @spans_taken(one, other))
    and not @goes_beyond(one, other)
}

// Whether it has enough votes of its own, in all, before and after the sound that it shares with
// `other`. Once it's three quarters heard, it's stronger than the shorter recordings that are in
// it.
fn Contest.goes_beyond(self, one: Contender, other: Contender) -> Bool {
  var taken = @spans_taken(one, other)
  if not @is_mostly_heard(one, taken) {
    for third in @near(one) {
      explained = @spans_explained(one, third)
      if explained.size > 0 and @fits_with(third, other) { taken.append(explained) }
    }
  }

  own = one.parts.sum(ours => {
    shared = other.parts.filter_map(theirs => {
      if not ours.run.overlaps(theirs.run) { return none }
      sound = shared_sound(ours.run, theirs.run)
      ((try sound.first()).peak, sound[sound.size - 1].peak)
    })

    ours.run.votes.count(vote => {
      not shared.any(((first, last)) => first <= vote.peak <= last) and not is_within(vote, taken)
    })
  })

  own >= @min_votes
}

// Whether `third` could have been played as well as `other`. Two edits that overlap can't both have
// been, so between them they take nothing from their song.
fn Contest.fits_with(self, third: Contender, other: Contender) -> Bool {
  third.id != other.id
    and other.sum_against(third, (a, b) => Int(@is_shared(a, b) or @is_shared(b, a))) == 0
}

// Whether they come from the same sound where they overlap, by more than a few stray peaks.
fn Contest.is_shared(self, run: Run, other: Run) -> Bool {
  2 * shared_peaks(run, other) >= @min_votes and is_same_sound(run, other)
}

// Returns where the other explains it about as well, if that's shorter and three quarters heard.
fn Contest.spans_explained(self, one: Contender, other: Contender) -> List<Span> {
  if not @is_shorter_and_heard(other, one) { return [] }

  one.parts.flat_map(ours => other.parts.filter_map(theirs => {
    if not @is_shared(ours.run, theirs.run) { return none }
    span = theirs.run.with_fades(@table)
    their_votes = theirs.run.votes_during(ours.run.span()).size
    if 2 * their_votes < ours.run.votes_between(span.first, span.last).size { none } else { span }
  }))
}

// Returns where stronger plays explain it, if the other is shorter and three quarters heard. An
// advert's music can line up with what its song repeats, and so seem to go on while that's played.
fn Contest.spans_taken(self, one: Contender, other: Contender) -> List<Span> {
  if not @is_shorter_and_heard(other, one) { return [] }

  stronger = @near(one).filter(third => {
    third.strength > one.strength and (third.recording == one.recording or @fits_with(third, other))
  })

  stronger.flat_map(third => third.parts.filter_map(theirs => {
    is_taken = one.parts.any(ours => is_same_sound(ours.run, theirs.run))
    if is_taken { theirs.run.with_fades(@table) } else { none }
  }))
}

fn Contest.is_shorter_and_heard(self, other: Contender, one: Contender) -> Bool {
  @table.frames_of(other.recording) < @table.frames_of(one.recording) and @is_mostly_heard(other)
}

// The frames in `taken` don't count.
fn Contest.is_mostly_heard(self, one: Contender, taken: [Span] = []) -> Bool {
  heard = one.parts.map(part => part.run.span())
  @table.is_mostly_heard(one.recording, frames_in(heard + taken) - frames_in(taken))
}

fn is_within(vote: Vote, taken: [Span]) -> Bool { taken.any(span => span.has(vote.peak.frame())) }

// Returns the votes of `run` from the first to the last peak of the sound that `other` explains
// too. An edit still gets stray votes after it has parted from its song, so the sound only reaches
// as far as a quarter of the peaks are shared.
fn shared_sound(run: Run, other: Run) -> [Vote] {
  var best = run.votes[..0], best_score = 0, start: Size = 0, score = 0
  for at, vote in run.votes {
    score += if other.has_peak(vote.peak) { 3 } else { -1 }
    if score < 0 { (start, score) = (at + 1, 0) }
    if score > best_score { (best, best_score) = (run.votes[start..at + 1], score) }
  }

  best
}

fn shared_frames(run: Run, other: Run) -> Int {
  shared = shared_sound(run, other)
  if shared.is_empty() {
    0
  } else {
    shared[shared.size - 1].peak.frame() - shared[0].peak.frame()
  }
}

// Adds each play to the strongest that it takes up.
fn joined_across_pauses(take contenders: List<Contender>, min_votes: Quorum) -> List<Contender> {
  // Stray votes can make a later part begin first, so they're in order of their middles.
  contenders.sort_by(one => {
    (one.recording, one.first_run().votes[one.first_run().votes.size / 2].peak)
  })

  var joined = List<Contender>(), recent = List<Size>()
  for one in take contenders {
    recent.retain(at => {
      joined[at].recording == one.recording
        and one.first_run().first_frame() - joined[at].last_run().last_frame()
          < 2 * max_pause_frames
    })

    taken_up = recent.filter(at => follows_pause(one.first_run(), joined[at].last_run(), min_votes))
    if taken_up.max_by(at => joined[at].strength) is some(at) {
      joined[at].strength += one.strength
      joined[at].parts.append(one.parts)
    } else {
      recent.push(joined.size)
      joined.push(one)
    }
  }

  joined
}
