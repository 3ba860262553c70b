// What competes for a shared sound: a play, or the plays on each side of a pause, which have to get
// one title.
import ./breaks { follows_pause, max_pause_frames }
import ./plays { Play }
import ./spans { Span }
import ./votes { Quorum, Run, shared_peaks }

// A play, with the number that it had among all of them, and whether it had too few votes for so
// long a recording. Neither changes if it loses some of its runs.
pub data Side { play: Play, number: Size, fell_short: Bool }

// `strength` is how many votes it had before any run was left out.
pub data Contender { id: Size, recording: Size, strength: Int, sides: List<Side> }
  where sides.size > 0

pub spec fn Contender.is_from(self, heard: [Play]) -> Bool {
  every side in @sides { side.play.is_from(heard) }
}

pub spec fn are_from(contenders: [Contender], heard: [Play]) -> Bool {
  every one in contenders { one.is_from(heard) }
}

pub fn Contender.new(take side: Side) -> Contender {
  (id, recording, strength) = (side.number, side.play.recording, side.play.vote_count())
  Contender { id, recording, strength, sides: [side] }
}

pub fn Contender.runs(self) -> List<read Run> {
  from self

  var runs = List<read Run>()
  for side in @sides {
    for run in side.play.runs { runs.push(run) }
  }

  runs
}

pub fn Contender.spans(self) -> List<Span> {
  var found = List<Span>()
  for side in @sides {
    for run in side.play.runs { found.push(run.span()) }
  }

  found
}

pub fn Contender.first_run(self) -> read Run { @sides[0].play.first_run() }
pub fn Contender.last_run(self) -> read Run { @sides[@sides.size - 1].play.last_run() }
pub fn Contender.is_paused(self) -> Bool { @sides.size > 1 }
pub fn Contender.vote_count(self) -> Int { @sum(run => run.votes.size) }

pub fn Contender.span(self) -> Span {
  Span { first: @first_run().first_frame(), last: @last_run().last_frame() }
}

// The runs on each side of a skip can overlap, and a peak that votes in both counts once.
pub fn Contender.peak_count(self) -> Int {
  var count = @vote_count()
  for at in 1..@sides.size {
    count -= shared_peaks(@sides[at - 1].play.last_run(), @sides[at].play.first_run())
  }

  count
}

// Adds up a measure of each run.
pub fn Contender.sum(self, measure: fn(Run) -> Int) -> Int {
  @sides.sum(side => side.play.runs.sum(run => measure(run)))
}

// Adds up a measure of each run against each of the other's runs that overlaps it.
pub fn Contender.sum_against(self, other: Contender, measure: fn(Run, Run) -> Int) -> Int {
  @sum(ours => other.sum(theirs => if ours.overlaps(theirs) { measure(ours, theirs) } else { 0 }))
}

// Returns it as it would be with just this one of its runs.
pub fn Contender.with_only(self, run: Run) -> Contender {
  side = Side { play: Play(run), number: @id, fell_short: false }
  Contender { id: @id, recording: @recording, strength: @strength, sides: [side] }
}

// Keeps only the runs first..end, counted through all of its sides.
pub fn Contender.with_runs(
  take self,
  first: Size,
  end: Size,
  heard: ProofOnly<List<Play>>,
) -> Contender {
  proved require @is_from(heard)
  claim result.is_from(heard)

  var sides = List<Side>(), before: Size = 0
  for side in take @sides {
    (low, high) = (max(first - before, 0), min(end - before, side.play.runs.size))
    before += side.play.runs.size
    Side { play, number, fell_short } = take side
    if low < high {
      sides.push(Side { play: play.with_runs(low, high), number, fell_short })
    }
  }

  Contender { id: @id, recording: @recording, strength: @strength, sides }
}

// Adds each one to the strongest that it follows across a pause.
pub fn joined_across_pauses(
  take apart: List<Contender>,
  min_votes: Quorum,
  heard: ProofOnly<List<Play>>,
) -> List<Contender> {
  proved require are_from(apart, heard)
  claim are_from(result, heard)

  // Stray votes can make a later side begin first, so they're in order of their middles.
  apart.sort_by(one => (one.recording, one.first_run().votes[one.first_run().votes.size / 2].peak))

  var joined = List<Contender>(), recent = List<Size>()
  for one in take apart {
    recent.retain(at => {
      joined[at].recording == one.recording
        and one.first_run().first_frame() - joined[at].last_run().last_frame()
          < 2 * max_pause_frames
    })

    paused = recent.filter(at => follows_pause(one.first_run(), joined[at].last_run(), min_votes))
    if paused.max_by(at => joined[at].strength) is some(at) {
      joined[at].strength += one.strength
      joined[at].sides.append(take one.sides)
    } else {
      recent.push(joined.size)
      joined.push(one)
    }
  }

  joined
}

// Returns their plays in the order that those had at first, which decides between two runs of a
// recording that are alike in all but their offsets.
pub fn into_plays(take contenders: List<Contender>, heard: ProofOnly<List<Play>>) -> List<Play> {
  proved require are_from(contenders, heard)
  claim every play in result { play.is_from(heard) }

  var sides = List<Side>(), found = List<Play>()
  for one in take contenders {
    invariant every side in sides { side.play.is_from(heard) }

    sides.append(take one.sides)
  }

  sides.sort_by_int(side => side.number)
  for side in take sides { found.push(take side.play) }

  found
}
