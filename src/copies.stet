// Decides among recordings that explain the same sound, by the four steps in README.md.
import ./contenders { Contender }
import ./contest { Contest, shared_frames }
import ./plays { Play, ragged_frames }
import ./table { Table, fade_frames }
import ./ties
import ./votes { Quorum, Run, shared_peaks }

const song_frames = 1875  // A shared sound of 30 seconds is too long to be just a chime.

// Keeps what qualifies at the earliest step. That may be several for one sound, for ties.stet.
pub fn qualifying(
  take heard: List<Play>,
  table: Table,
  titles: [Text],
  min_votes: Quorum,
) -> List<Play> {
  claim every play in result { play.is_from(old heard) }

  // First it's settled which runs belong to each contender. A bed is left out early, or it could be
  // joined to its song. An advert is left out late, since that goes by how much of a show is heard.
  var contest = Contest(heard, table, min_votes)
  contest.trim(is_bed)
  contest.join_across_pauses()
  contest.trim(is_advert)

  contest.eliminate(loses_at_step_1)
  contest.eliminate(loses_at_a_later_step)

  // Of those that still tie, a paused one has to win or lose before its sides are parted.
  contest.eliminate((left, one) => ties.loses_as_a_whole(left, one, titles))
  contest.into_plays()
}

// Step 1: a recording with votes of its own beats one that only has the sound that they share, as
// when a song plays on past its edit. An edit loses even with votes of its own, which it can have
// if the song is a poorer copy.
fn loses_at_step_1(contest: Contest, one: Contender) -> Bool {
  contest.near(one).any(other => {
    other.recording != one.recording
      and 4 * one.sum_against(other, shared_peaks) >= one.vote_count()
      and contest.goes_beyond(other, one)
      and (is_edit_of(contest, one, other) or not contest.goes_beyond(one, other))
  })
}

type Verdict = qualifies | loses

// The first step that applies decides. They share a round, since one that loses at step 2 is still
// a rival to the others at step 3.
fn loses_at_a_later_step(contest: Contest, one: Contender) -> Bool {
  near = contest.near(one)
  verdict = step_2(contest, one, near) else step_3(contest, one, near) else step_4
  verdict is :loses
}

// Step 2: one of which three quarters was heard is logged. So a show gives way to an advert in it.
fn step_2(contest: Contest, one: Contender, near: [read Contender]) -> Verdict? {
  if near.any(other => contest.gives_way(one, other)) { return :loses }
  if contest.is_mostly_heard(one) { return :qualifies }

  is_beaten = near.any(other => {
    other.recording != one.recording
      and contest.is_mostly_heard(other)
      and contest.is_rival(other, one)
  })

  if is_beaten { :loses } else { none }
}

// Step 3: a shared sound of 30 seconds is logged all the same. So is a sound that nothing shares.
fn step_3(contest: Contest, one: Contender, near: [read Contender]) -> Verdict? {
  rivals = near.filter(other => other.recording != one.recording and contest.is_rival(other, one))
  is_long = rivals.any(rival => one.sum_against(rival, shared_frames) >= song_frames)
  if is_long or rivals.is_empty() { :qualifies } else { none }
}

// Step 4: otherwise the sound is unknown.
const step_4 = Verdict.loses

// Whether its whole recording lines up with a part of the other's, and the other is heard while it
// isn't. Without that, a song's stray votes could beat an edit that has a cut in the middle.
fn is_edit_of(contest: Contest, one: Contender, other: Contender) -> Bool {
  during = other.sum(run => run.votes_during(one.span()).size)
  if other.vote_count() - during < contest.min_votes { return false }

  // A pause moves the offset, so the two have to be compared in the same run.
  runs = other.runs()
  same_run = runs.max_by(run => shared_peaks(one.first_run(), run)) else panic("it has a run")
  start = one.first_run().votes[0].offset - same_run.votes[0].offset
  shorter_by = contest.table.frames_of(other.recording) - contest.table.frames_of(one.recording)
  shorter_by > ragged_frames and -ragged_frames <= start <= shorter_by + ragged_frames
}

// The music behind an advert is no part of its song's play, even if it takes up where that stopped.
// The advert has more votes there, for its words.
fn is_bed(contest: Contest, one: Contender, run: Run) -> Bool {
  adverts_in_place_of(contest, one, run)
    .any(advert => 3 * advert.votes.size >= 4 * run.votes_during(advert.span()).size)
}

// An advert that's played on its own may happen to come where a show that was stopped, or is about
// to be joined, has it. But a run that opens its recording may be a song, which rule 7 protects.
fn is_advert(contest: Contest, one: Contender, run: Run) -> Bool {
  if run.votes[0].place() <= fade_frames or contest.is_mostly_heard(one) { return false }

  adverts = adverts_in_place_of(contest, one, run).map(advert => advert.with_fades(contest.table))
  run.votes.count(vote => not vote.is_in(adverts)) < contest.min_votes
}

// Returns the whole plays, of recordings under half as long, that this run would lose to alone.
fn adverts_in_place_of(contest: Contest, one: Contender, run: Run) -> List<read Run> {
  from contest

  var adverts = List<read Run>()
  for other in contest.near_spans(one, [run.span()]) {
    length = contest.table.frames_of(other.recording)
    heard = other.first_run().with_fades(contest.table)
    if heard.last - heard.first >= length - ragged_frames
        and 2 * length < contest.table.frames_of(one.recording)
        and contest.gives_way(one.with_only(run), other) {
      adverts.push(other.first_run())
    }
  }

  adverts
}
