// Searches the windows of one block of the broadcast. The blocks are surveyed on every core.
import ./listen { Block }
import ./pairs
import ./peaks { Peak }
import ./sieve { Sieve, window_frames }
import ./table { Table }
import ./windows { Window, search }

// The runs in each window of a block but the last, whose pairs can end in the next block. That one
// is left until its `closing` peaks can be joined to the next block's `opening` ones.
pub type Survey {
  pub readonly opening: List<Peak>,
  pub readonly windows: List<Window>,
  pub readonly closing: List<Peak>,
  pub readonly table: ProofOnly<Table>,
  pub readonly peaks: ProofOnly<List<Peak>>,
}
  claim every window in @windows { window.is_real(@table, @peaks) }
  claim every peak in @opening + @closing { @peaks.has(peak) }

pub spec fn Survey.is_for(self, table: Table) -> Bool {
  opaque
  identical(@table, table)
}

pub fn survey(table: Table, block: Block, peaks: [Peak]) -> Survey {
  require block.first_frame % window_frames == 0, block.frames > 0
  claim result.is_for(table) and result.peaks == peaks

  first = block.first_frame / window_frames
  last = (block.first_frame + block.frames - 1) / window_frames
  opening = peaks.partition_point(peak => peak.frame() <= block.first_frame + pairs.max_gap)
  closing = peaks.partition_point(peak => peak.frame() < last * window_frames)
  var sieve = Sieve()
  windows = List.filled_by(last - first, i => search(table, peaks, first + i, edit sieve))
  Survey {
    opening: copy peaks[..opening],
    windows,
    closing: copy peaks[closing..],
    table: proof_only(table),
    peaks: proof_only(peaks),
  }
}

pub fn Survey.into_windows_and_closing(take self) -> (List<Window>, List<Peak>) {
  Survey { windows, closing, .. } = take self
  (windows, closing)
}
