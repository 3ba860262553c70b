// Decides among recordings that explain the same sound, by the four steps in README.md.
part of plays

const song_frames = 1875  // A shared sound of 30 seconds is too long to be just a chime.

// Keeps the airings that qualify at the earliest step.
fn contenders(take airings: List<Airing>, table: Table, min_votes: Quorum) -> List<Airing> {
  claim every airing in result { (old airings).has(airing) }

  kept = qualifying(airings, table, min_votes)
  var winners = List<Airing>()
  for at, airing in take airings {
    if kept[at] { winners.push(airing) }
  }

  winners
}

fn qualifying(airings: [Airing], table: Table, min_votes: Quorum) -> List<Bool> {
  first_step = Contest(List.filled_by(airings.size, at => Play(airings, at)), table, min_votes)
  later = first_step.among(first_step.plays.filter(play => not first_step.is_outlasted(play)))
  final = later.among(later.plays.filter(play => later.passes_later_steps(play)))

  var kept = List.filled(airings.size, false)
  for play in final.plays {
    for part in play.parts { kept[part.airing] = true }
  }

  kept
}

// A run, and where it is among the airings.
data Part { airing: Size, run: read Run }

// The parts of a play, in order, which are judged together. `id` is its airing's number.
data Play { id: Size, recording: Size, parts: List<Part> } where parts.size > 0

fn Play.new(airings: [Airing], id: Size) -> Play {
  var parts = List<Part>()
  for run in airings[id].runs { parts.push(Part { airing: id, run }) }
  Play { id, recording: airings[id].recording, parts }
}

fn Play.first_run(self) -> read Run { @parts[0].run }
fn Play.last_run(self) -> read Run { @parts[@parts.size - 1].run }
fn Play.vote_count(self) -> Int { @parts.sum(part => part.run.votes.size) }

// Adds up a measure of each run against each of the other's runs that overlaps it.
fn Play.sum_against(self, other: Play, measure: fn(Run, Run) -> Int) -> Int {
  @parts.sum(ours => other.parts.sum(theirs => if overlap(ours.run, theirs.run) {
    measure(ours.run, theirs.run)
  } else {
    0
  }))
}

// The plays that are still in the running. `owners` has the play of each part on the timeline.
type Contest {
  plays: List<Play>,
  times: Timeline,
  owners: List<Size>,
  table: read Table,
  min_votes: Quorum,
}

fn Contest.new(take plays: List<Play>, table: Table, min_votes: Quorum) -> Contest {
  var times = Timeline(), owners = List<Size>()
  for at, play in plays {
    for part in play.parts {
      times.add(part.run.first_frame(), part.run.last_frame())
      owners.push(at)
    }
  }

  Contest { plays, times, owners, table, min_votes }
}

fn Contest.among(self, take plays: List<Play>) -> Contest { Contest(plays, @table, @min_votes) }

// Returns the other plays that sound at the same time, and some that nearly do.
fn Contest.near(self, play: Play) -> List<read Play> {
  from self

  var numbers = play.parts.flat_map(part => {
    @times.near(part.run.first_frame(), part.run.last_frame()).map(at => @owners[at])
  })

  numbers.sort()
  numbers.dedup()
  var near = List<read Play>()
  for at in numbers {
    if @plays[at].id != play.id { near.push(@plays[at]) }
  }

  near
}

// Step 1.
fn Contest.is_outlasted(self, play: Play) -> Bool {
  @near(play).any(other => @outlasts(other, play))
}

// Steps 2 to 4.
fn Contest.passes_later_steps(self, play: Play) -> Bool {
  near = @near(play)
  if @is_mostly_heard(play) { return true }
  rivals = near.filter(other => other.recording != play.recording and @is_rival(other, play))
  if rivals.any(rival => @is_mostly_heard(rival)) { return false }
  rivals.is_empty() or rivals.any(rival => play.sum_against(rival, shared_frames) >= song_frames)
}

// Whether another recording explains this play and more, as when a song plays on past its edit.
// An edit loses even with votes of its own, which it can have if the song is a poorer copy.
fn Contest.outlasts(self, other: Play, play: Play) -> Bool {
  other.recording != play.recording
    and 4 * play.sum_against(other, shared_peaks) >= play.vote_count()
    and @goes_beyond(other, play)
    and (@is_part_of(play, other) or not @goes_beyond(play, other))
}

// Whether its whole recording lines up with a part of the other's, and the other is heard while it
// isn't. Without that, a song's stray votes could beat an edit that has a cut in the middle.
fn Contest.is_part_of(self, play: Play, other: Play) -> Bool {
  (first, end) = (play.first_run().first_frame(), play.last_run().last_frame() + 1)
  during = other.parts.sum(part => part.run.votes_between(first, end).size)
  if other.vote_count() - during < @min_votes { return false }

  start = play.first_run().votes[0].offset - other.first_run().votes[0].offset
  shorter_by = @table.frames_of(other.recording) - @table.frames_of(play.recording)
  shorter_by > ragged_frames and -ragged_frames <= start <= shorter_by + ragged_frames
}

// Whether the other explains it about as well, as when two begin with the same chime.
fn Contest.is_rival(self, other: Play, play: Play) -> Bool {
  2 * play.sum_against(other, shared_peaks) > play.vote_count() and not @goes_beyond(play, other)
}

// Whether it has enough votes before and after the sound that it shares with `other`, in all.
fn Contest.goes_beyond(self, play: Play, other: Play) -> Bool {
  shared = play.sum_against(other, (ours, theirs) => shared_sound(ours, theirs).size)
  play.vote_count() - shared >= @min_votes
}

fn Contest.is_mostly_heard(self, play: Play) -> Bool {
  heard = play.parts.sum(part => part.run.last_frame() + 1 - part.run.first_frame())
  @table.is_mostly_heard(play.recording, heard)
}

// Returns the votes of `run` from the first to the last peak of the sound that `other` explains
// too. An edit still gets stray votes after it has parted from its song, so the sound only reaches
// as far as a quarter of the peaks are shared.
fn shared_sound(run: Run, other: Run) -> [Vote] {
  var best = run.votes[..0], best_score = 0, start: Size = 0, score = 0
  for at, vote in run.votes {
    score += if other.has_peak(vote.peak) { 3 } else { -1 }
    if score < 0 { (start, score) = (at + 1, 0) }
    if score > best_score { (best, best_score) = (run.votes[start..at + 1], score) }
  }

  best
}

fn shared_frames(run: Run, other: Run) -> Int {
  shared = shared_sound(run, other)
  if shared.is_empty() {
    0
  } else {
    shared[shared.size - 1].peak.frame() - shared[0].peak.frame()
  }
}
