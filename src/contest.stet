// Keeps the contenders for the day's sounds, and measures one against another. copies.stet has the
// rules that decide among them.
import ./contenders { Contender, Side, are_from }
import ./findings { falls_short }
import ./plays { Play }
import ./spans { Span, frames_in }
import ./table { Table }
import ./timeline { Timeline }
import ./votes { Quorum, Run, Vote, is_same_sound, shared_peaks }

// The contenders that are still in the running. `owners` has the one that each run on the timeline
// belongs to.
pub type Contest {
  contenders: List<Contender>,
  times: Timeline = Timeline(),
  owners: List<Size> = [],
  pub readonly table: read Table,
  pub readonly min_votes: Quorum,
  heard: ProofOnly<List<Play>>,
}
  claim are_from(@contenders, @heard)

pub spec fn Contest.is_among(self, heard: [Play]) -> Bool { @heard == heard }

// Each play begins as a contender of its own.
pub fn Contest.new(take heard: List<Play>, table: Table, min_votes: Quorum) -> Contest {
  claim result.is_among(old heard)

  spec all = heard
  var entered = List<Contender>()
  for number, play in take heard {
    fell_short = falls_short(play, table, min_votes)
    entered.push(Contender(Side { play, number, fell_short }))
  }

  var contest = Contest { contenders: [], table, min_votes, heard: proof_only(all) }
  contest.go_on_with(entered)
  contest
}

fn Contest.go_on_with(edit self, take left: List<Contender>) {
  proved require are_from(left, @heard)
  claim @heard == old @heard

  (@times, @owners) = (Timeline(), [])
  for at, one in left {
    for span in one.spans() {
      @times.add(span)
      @owners.push(at)
    }
  }

  @contenders = left
}

// Takes out those that lose. All are judged before any is taken out, so their order doesn't matter.
pub fn Contest.eliminate(edit self, loses: fn(Contest, Contender) -> Bool) {
  claim @heard == old @heard

  has_lost = @contenders.map(one => loses(self, one))
  if not has_lost.has(true) { return }

  var left = List<Contender>()
  for at, one in take @contenders.take() {
    if not has_lost[at] { left.push(one) }
  }

  @go_on_with(left)
}

// Leaves out runs from each end of each contender, for as long as they're unwanted. Again, all are
// judged first.
pub fn Contest.trim(edit self, is_unwanted: fn(Contest, Contender, Run) -> Bool) {
  claim @heard == old @heard

  wanted = @contenders.map(one => {
    runs = one.runs()
    first = runs.find_where(run => not is_unwanted(self, one, run)) else return none
    var end = runs.size
    while end > first + 1 and is_unwanted(self, one, runs[end - 1]) { end -= 1 }
    (first, end)
  })

  var left = List<Contender>()
  for at, one in take @contenders.take() {
    if wanted[at] is some((first, end)) { left.push(one.with_runs(first, end, @heard)) }
  }

  @go_on_with(left)
}

pub fn Contest.join_across_pauses(edit self) {
  claim @heard == old @heard

  @go_on_with(contenders.joined_across_pauses(@contenders.take(), @min_votes, @heard))
}

pub fn Contest.into_plays(take self) -> List<Play> {
  claim every play in result { play.is_from(old @heard) }

  contenders.into_plays(take @contenders, @heard)
}

// Returns the others that sound at the same time, and some that nearly do.
pub fn Contest.near(self, one: Contender) -> List<read Contender> {
  from self

  @near_spans(one, one.spans())
}

// The same, for just some of its runs.
pub fn Contest.near_spans(self, one: Contender, spans: [Span]) -> List<read Contender> {
  from self

  var numbers = spans.flat_map(span => @times.near(span).map(at => @owners[at]))
  numbers.sort()
  numbers.dedup()
  var near = List<read Contender>()
  for at in numbers {
    if @contenders[at].id != one.id { near.push(@contenders[at]) }
  }

  near
}

// Whether the other explains it about as well, as when two begin with the same chime.
pub fn Contest.is_rival(self, other: Contender, one: Contender) -> Bool {
  2 * one.sum_against(other, shared_peaks) > one.vote_count() and not @goes_beyond(one, other)
}

// Whether it's under three quarters heard, and has too few votes of its own against a shorter
// recording that is. That one may explain only a little of it.
pub fn Contest.gives_way(self, one: Contender, other: Contender) -> Bool {
  @spans_explained(one, other).size > 0
    and not @is_mostly_heard(one, @spans_taken(one, other))
    and not @goes_beyond(one, other)
}

// Whether it has enough votes of its own, in all, before and after the sound that it shares with
// `other`. Once it's three quarters heard, it's stronger than the shorter recordings that are in
// it.
pub fn Contest.goes_beyond(self, one: Contender, other: Contender) -> Bool {
  var taken = @spans_taken(one, other)
  if not @is_mostly_heard(one, taken) {
    for third in @near(one) {
      explained = @spans_explained(one, third)
      if explained.size > 0 and @fits_with(third, other) { taken.append(explained) }
    }
  }

  their_runs = other.runs()
  own = one.sum(ours => {
    shared = their_runs.filter_map(theirs => {
      if not ours.overlaps(theirs) { return none }
      sound = shared_sound(ours, theirs)
      ((try sound.first()).peak, sound[sound.size - 1].peak)
    })

    ours.votes.count(vote => {
      not shared.any(((first, last)) => first <= vote.peak <= last) and not vote.is_in(taken)
    })
  })

  own >= @min_votes
}

// Whether `third` could have been played as well as `other`. Two edits that overlap can't both have
// been, so between them they take nothing from their song.
fn Contest.fits_with(self, third: Contender, other: Contender) -> Bool {
  third.id != other.id
    and other.sum_against(third, (a, b) => Int(@is_shared(a, b) or @is_shared(b, a))) == 0
}

// Whether they come from the same sound where they overlap, by more than a few stray peaks.
fn Contest.is_shared(self, run: Run, other: Run) -> Bool {
  2 * shared_peaks(run, other) >= @min_votes and is_same_sound(run, other)
}

// Returns where the other explains it about as well, if that's shorter and three quarters heard.
fn Contest.spans_explained(self, one: Contender, other: Contender) -> List<Span> {
  if not @is_shorter_and_heard(other, one) { return [] }

  their_runs = other.runs()
  one.runs().flat_map(ours => their_runs.filter_map(theirs => {
    if not @is_shared(ours, theirs) { return none }
    span = theirs.with_fades(@table)
    their_votes = theirs.votes_during(ours.span()).size
    our_votes = ours.votes_between(span.first, span.last).size  // Up to where the other ends.
    if 2 * their_votes < our_votes { none } else { span }
  }))
}

// Returns where stronger plays explain it, if the other is shorter and three quarters heard. An
// advert's music can line up with what its song repeats, and so seem to go on while that's played.
fn Contest.spans_taken(self, one: Contender, other: Contender) -> List<Span> {
  if not @is_shorter_and_heard(other, one) { return [] }

  stronger = @near(one).filter(third => {
    third.strength > one.strength and (third.recording == one.recording or @fits_with(third, other))
  })

  our_runs = one.runs()
  stronger.flat_map(third => third.runs().filter_map(theirs => {
    is_taken = our_runs.any(ours => is_same_sound(ours, theirs))
    if is_taken { theirs.with_fades(@table) } else { none }
  }))
}

fn Contest.is_shorter_and_heard(self, other: Contender, one: Contender) -> Bool {
  @table.frames_of(other.recording) < @table.frames_of(one.recording) and @is_mostly_heard(other)
}

// The frames in `taken` don't count.
pub fn Contest.is_mostly_heard(self, one: Contender, taken: [Span] = []) -> Bool {
  @table.is_mostly_heard(one.recording, frames_in(one.spans() + taken) - frames_in(taken))
}

// Returns the votes of `run` from the first to the last peak of the sound that `other` explains
// too. An edit still gets stray votes after it has parted from its song, so the sound only reaches
// as far as a quarter of the peaks are shared.
fn shared_sound(run: Run, other: Run) -> [Vote] {
  var best = run.votes[..0], best_score = 0, start: Size = 0, score = 0
  for at, vote in run.votes {
    score += if other.has_peak(vote.peak) { 3 } else { -1 }
    if score < 0 { (start, score) = (at + 1, 0) }
    if score > best_score { (best, best_score) = (run.votes[start..at + 1], score) }
  }

  best
}

pub fn shared_frames(run: Run, other: Run) -> Int {
  shared = shared_sound(run, other)
  if shared.is_empty() {
    0
  } else {
    shared[shared.size - 1].peak.frame() - shared[0].peak.frame()
  }
}
