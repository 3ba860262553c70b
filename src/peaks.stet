// Finds the prominent pitches in a spectrogram.
//
// A peak is a cell that's stronger than every other cell around it, and far stronger than most of
// them. Neither test depends on the volume, and plain hiss seldom passes the second.
import ./spectrum { Spectrogram }

pub const ticks_in_frame = 8
pub const reach_frames = 12  // How far the cells around a peak extend in time, on each side,
const reach_bins = 10        // and in pitch.
const lowest_bin = 10        // 156 Hz, which is above mains hum.
const highest_bin = 224      // 3,500 Hz, which an AM transmitter still carries.
const prominence: F32 = 20.0
const faintest: F32 = 1e6  // The power of a tone that's 72 dB below full scale.

// A time and a pitch in one word, since a library has millions. Peaks are ordered by time.
pub type Peak { packed: Size }

pub Peak is Equal
pub Peak is Ordered

pub fn Peak.new(tick: Size, bin: u8) -> Peak { Peak { packed: tick * 256 + bin } }
pub fn Peak.tick(self) -> Size { @packed / 256 }
pub fn Peak.frame(self) -> Size { @tick() / ticks_in_frame }
pub fn Peak.bin(self) -> u8 { u8(@packed % 256) }

// Returns the peaks in `count` frames, in order, and numbers those frames from `first_frame`. The
// spectrogram has to begin reach_frames before them, and go on as far after them.
pub simd fn find(spectrogram: Spectrogram, count: Size, first_frame: Size) -> List<Peak> {
  require count + 2 * reach_frames <= spectrogram.frames

  var found = List<Peak>()
  var in_five = List.filled(count + 20, F32(0)), is_candidate = List.filled(count, u8(0))
  for bin in lowest_bin..=highest_bin {
    mark_candidates(spectrogram, bin, edit in_five, edit is_candidate)
    var at: Size = 0
    while is_candidate[at..].find(1) is some(skipped) {
      at += skipped
      frame = at + reach_frames
      if is_peak(spectrogram, bin, frame) {
        around = spectrogram.row(bin)[frame - 1..frame + 2]
        tick = (first_frame + at) * ticks_in_frame + tick_of_top(around[0], around[1], around[2])
        found.push(Peak(tick, u8(bin)))
      }

      at += 1
    }
  }

  found.sort()
  found
}

// Rules out most of a bin's cells with vector instructions. A candidate is the strongest of the 25
// frames around it, which are taken as five groups of five, and beats the bin above and below.
inline fn mark_candidates(
  spectrogram: Spectrogram,
  bin: Size,
  edit in_five: [F32],
  edit is_candidate: [u8],
) {
  require in_five.size == is_candidate.size + 20

  count = is_candidate.size
  row = spectrogram.row(bin)[..count + 24]
  above = spectrogram.row(bin + 1)[reach_frames..reach_frames + count]
  below = spectrogram.row(bin - 1)[reach_frames..reach_frames + count]
  for i in 0..count + 20 {
    in_five[i] = largest(row[i], row[i + 1], row[i + 2], row[i + 3], row[i + 4])
  }

  for i in 0..count {
    top = largest(in_five[i], in_five[i + 5], in_five[i + 10], in_five[i + 15], in_five[i + 20])
    is_candidate[i] =
      u8(row[i + reach_frames] >= larger(larger(top, faintest), larger(above[i], below[i])))
  }
}

inline fn larger(a: F32, b: F32) -> F32 {
  if a > b { a } else { b }
}

inline fn largest(a: F32, b: F32, c: F32, d: F32, e: F32) -> F32 {
  larger(larger(larger(a, b), larger(c, d)), e)
}

inline fn is_peak(spectrogram: Spectrogram, bin: Size, frame: Size) -> Bool {
  width = 2 * reach_frames + 1
  height = 2 * reach_bins + 1
  power = spectrogram.row(bin)[frame]
  background = power / prominence
  var as_strong = u32(0), far_weaker = u32(0)
  for i in 0..height {
    // A rival is most often near, so the rows are taken from the middle outward.
    other_bin = if i % 2 == 0 { bin + i / 2 } else { bin - (i + 1) / 2 }
    cells = spectrogram.row(other_bin)[frame - reach_frames..][..width]
    for k in 0..width {
      as_strong +%= u32(cells[k] >= power)
      far_weaker +%= u32(cells[k] < background)
    }

    if as_strong > 1 { return false }  // The one is the cell itself.
  }

  far_weaker > width * height / 2
}

// Returns where in its frame a peak lies, from a parabola through three frames. The gap between two
// peaks then hardly depends on where the frames happened to fall.
fn tick_of_top(before: F32, top: F32, after: F32) -> Int {
  (rise, fall) = (top - before, top - after)
  (rise / (rise + fall) * F32(ticks_in_frame)).to_int_clamped(0, ticks_in_frame - 1)
}
