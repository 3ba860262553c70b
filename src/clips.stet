// One window's share of the broadcast's peaks, which can be looked up again at a chosen offset.
import ./pairs { max_gap }
import ./peaks { Peak }
import ./sieve { Sieve, window_frames }
import ./table { Table }
import ./votes { Run, are_real }

pub const reach = 4  // In frames on each side of an offset, which allows for the clocks.

// The first `own` of the `peaks` are in the window, and the rest are as far as its pairs reach.
pub data Clip { window: Size, peaks: [Peak], own: Size }

pub fn Clip.new(all: [Peak], window: Size) -> Clip {
  claim every peak in result.peaks { all.has(peak) }

  (start, end) = (window * window_frames, (window + 1) * window_frames)
  rest = all[all.partition_point(peak => peak.frame() < start)..]
  peaks = rest[..rest.partition_point(peak => peak.frame() <= end + max_gap)]
  Clip { window, peaks, own: peaks.partition_point(peak => peak.frame() < end) }
}

// Returns the recording's runs within so many frames of an offset.
pub fn Clip.runs_near(
  self,
  recording: Size,
  offset: Int,
  frames: Size,
  table: Table,
  edit sieve: Sieve,
) -> List<Run> {
  claim are_real(result, table, @peaks)
  claim every run in result { run.recording == recording }

  diagonal = @window * window_frames + table.boundaries[recording] - offset
  sieve.look_between(table, @peaks, @own, diagonal - frames, diagonal + frames)
  votes.runs_from(sieve.hits, table, @peaks).filter(run => run.recording == recording)
}
