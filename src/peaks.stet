// Finds the prominent pitches in a spectrogram.
//
// A peak is a cell that's stronger than every other cell around it, and far stronger than most of
// them. Neither test depends on the volume, and plain hiss seldom passes the second.
import masks
import sorted/numbers
import ./spectrum { Spectra }
import ./tiles { Row, lanes, larger, shifted, zeros }

pub const ticks_in_frame = 8
const reach_frames = 12  // How far the cells around a peak extend in time, on each side,
const reach_bins = 10    // and in pitch.
const lowest_bin = 10    // 156 Hz, which is above mains hum.
const highest_bin = 224  // 3,500 Hz, which an AM transmitter still carries.
const prominence: F32 = 20.0
const faintest: F32 = 1e6  // The power of a tone that's 72 dB below full scale.

// A time and a pitch in one word, since a library has millions. Peaks are ordered by time.
pub type Peak { packed: Size }

pub Peak is Equal
pub Peak is Ordered

pub fn Peak.new(tick: Size, bin: u8) -> Peak { Peak { packed: tick * 256 + bin } }
pub fn Peak.tick(self) -> Size { @packed / 256 }
pub fn Peak.frame(self) -> Size { @tick() / ticks_in_frame }
pub fn Peak.bin(self) -> u8 { u8(@packed % 256) }

// The bins are searched in bands of seven. With four more bins on each side, a band's surroundings
// are within reach of all of its cells. So few cells beat those, and only they are looked at
// singly.
const band_bins = 7
const side_bins = reach_bins - (band_bins - 1)
const bands = (highest_bin - lowest_bin) / band_bins + 1

// What a band's search needs from the latest 16 frames. Each lane has the most power that there is
// in the surroundings in its `one` frame, or in the `two`, `four` or `twelve` that end with it.
// `contender` is the band's own most power, if that beats the sides and the 12 frames before, or 0.
data Band { one: Row, two: Row, four: Row, twelve: Row, contender: Row }

// Takes 16 frames at a time, and keeps the last three such groups. The first group is only a
// margin, so the second begins at `first_frame`.
pub type Search {
  first_frame: Size,
  groups: [Spectra; 3],
  bands: [Band; bands],
  added: Size = 0,
  found: List<Int> = [],
}

pub fn Search.new(first_frame: Size) -> Search {
  band = Band { one: zeros, two: zeros, four: zeros, twelve: zeros, contender: zeros }
  Search { first_frame, groups: [[zeros; spectrum.bins]; 3], bands: [band; bands] }
}

// Has `measure` fill in the next group, and finds the peaks of the one before it.
pub inline fn Search.add(edit self, measure: fn(edit Spectra)) {
  latest = @added % 3
  measure(edit @groups[latest])
  candidates = advance(edit @bands, @groups[latest])
  @added += 1
  if @added >= 3 {
    frame = @first_frame + (@added - 3) * lanes
    (earlier, middle) = (@groups[(latest + 1) % 3], @groups[(latest + 2) % 3])
    confirm(candidates, earlier, middle, @groups[latest], frame, edit @found)
  }
}

// Returns the peaks in the first `count` frames, in order.
pub fn Search.peaks(edit self, count: Size) -> List<Peak> {
  numbers.sort_ints(edit @found)
  end = Peak((@first_frame + count) * ticks_in_frame, 0).packed
  @found[..@found.partition_point(packed => packed < end)].map(packed => Peak { packed })
}

// For each frame, a bit for each band.
type Candidates = [u32; lanes]

// Returns the cells of the previous group that beat their band's surroundings, 12 frames each way.
simd fn advance(edit state: [Band], latest: Spectra) -> Candidates {
  require state.size <= bands

  var candidates = [u32(0); lanes]
  var below = strongest(latest, lowest_bin - side_bins, side_bins)
  var low = strongest(latest, lowest_bin, side_bins)
  for number, edit band in state {
    // A band's upper four bins are the next one's lower side, and the other way around.
    bin = lowest_bin + number * band_bins
    high = strongest(latest, bin + band_bins - side_bins, side_bins)
    above = strongest(latest, bin + band_bins, side_bins)
    (top, sides) = (larger(low, high), larger(below, above))
    (below, low) = (high, above)

    one = larger(top, sides)
    two = larger(one, shifted(band.one, one, lanes - 1))
    four = larger(two, shifted(band.two, two, lanes - 2))
    eight = larger(four, shifted(band.four, four, lanes - 4))
    twelve = larger(eight, shifted(band.four, four, lanes - 8))

    after = larger(shifted(band.twelve, twelve, reach_frames), [faintest.nextafter(0.0); lanes])
    bit = u32(1) << number
    for k in 0..lanes {
      candidates[k] |= if band.contender[k] > after[k] { bit } else { 0 }
    }

    rival = larger(sides, shifted(band.twelve, twelve, lanes - 1))
    var contender = zeros
    for k in 0..lanes {
      contender[k] = if top[k] > rival[k] { top[k] } else { 0.0 }
    }

    band = Band { one, two, four, twelve, contender }
  }

  candidates
}

inline fn strongest(group: Spectra, first: Size, count: Size) -> Row {
  var top = group[first]
  for i in 1..count { top = larger(top, group[first + i]) }
  top
}

data Cell { bin: u8, lane: u8 }

// A band has at most two candidates in 16 frames, and there's a spare place.
const max_cells = 2 * bands + 1

// Adds the candidates that are peaks. They're in `middle`, which begins at `first_frame`. No test
// of a cell can be predicted, so each cell is written down and then only counted if it passes.
simd fn confirm(
  candidates: Candidates,
  earlier: Spectra,
  middle: Spectra,
  later: Spectra,
  first_frame: Size,
  edit found: List<Int>,
) {
  var cells = [Cell { bin: 0, lane: 0 }; max_cells], count: Size = 0
  var left = copy candidates, frames_left = u64(masks.bitmask_x16(k => candidates[k] != 0))
  while frames_left != 0 {
    lane = masks.first_set_bit(frames_left)
    band_start = lowest_bin + masks.first_set_bit(left[lane]) * band_bins
    left[lane] &= left[lane] -% 1
    frames_left &= frames_left - u64(left[lane] == 0)

    at_top = strongest_bins(middle[band_start..][..band_bins])[lane]
    bin = band_start + masks.first_set_bit(at_top)
    cells[count] = Cell { bin: u8(bin), lane: u8(lane) }
    is_alone = not has_rival(earlier, middle, later, band_start, bin, lane)
    count += Int(is_alone & (at_top.count_ones() == 1) & (bin <= highest_bin))
  }

  var size = found.size
  found.grow_by(count, 0)
  for cell in cells[..count] {
    (bin, lane) = (Int(cell.bin), Int(cell.lane))
    before = shifted(earlier[bin], middle[bin], lanes - 1)[lane]
    after = shifted(middle[bin], later[bin], 1)[lane]
    tick = (first_frame + lane) * ticks_in_frame + tick_of_top(before, middle[bin][lane], after)
    found[size] = Peak(tick, cell.bin).packed
    size += Int(is_prominent(earlier, middle, later, bin, lane))
  }

  found.truncate(size)
}

// For each frame, sets the bit of each of the band's bins that has its most power.
inline fn strongest_bins(band: [Row]) -> [u32; lanes] {
  var top = band[0], at_top = [u32(0); lanes]
  for i in 1..band_bins { top = larger(top, band[i]) }
  for i in 0..band_bins {
    for k in 0..lanes {
      at_top[k] |= if band[i][k] == top[k] { u32(1) << i } else { 0 }
    }
  }

  at_top
}

// Looks in the six bins that are within a candidate's reach, but outside its band's surroundings.
inline fn has_rival(
  earlier: Spectra,
  middle: Spectra,
  later: Spectra,
  band_start: Size,
  bin: Size,
  lane: Size,
) -> Bool {
  var tops = [zeros; 3]
  for i in 0..band_bins - 1 {
    lower = bin - reach_bins + i
    row = if lower < band_start - side_bins { lower } else { lower + band_bins + 2 * side_bins }
    rows = [earlier[row], middle[row], later[row]]
    for side in 0..3 {
      tops[side] = if i == 0 { rows[side] } else { larger(tops[side], rows[side]) }
    }
  }

  // These have a bit for each of the three groups' frames.
  within_reach = u64((1 << (2 * reach_frames + 1)) - 1) << (lanes + lane - reach_frames)
  var rivals = u64(0)
  power = middle[bin][lane]
  for side in 0..3 {
    rivals |= u64(masks.bitmask_x16(k => tops[side][k] >= power)) << (side * lanes)
  }

  rivals & within_reach != 0
}

inline fn is_prominent(
  earlier: Spectra,
  middle: Spectra,
  later: Spectra,
  bin: Size,
  lane: Size,
) -> Bool {
  // Of the earlier and the later group, at most one is within reach in any lane.
  background = middle[bin][lane] / prominence
  (from, to) = (bin - reach_bins, bin + reach_bins + 1)
  (before, beside, after) = (earlier[from..to], middle[from..to], later[from..to])
  var inner = [i32(0); lanes], outer = [i32(0); lanes]
  for i in 0..2 * reach_bins + 1 {
    for k in 0..lanes {
      inner[k] +%= i32(beside[i][k] < background)
      outer[k] +%= i32((if i32(k) > i32(lane) { before[i][k] } else { after[i][k] }) < background)
    }
  }

  var far_weaker = i32(0)
  for k in 0..lanes {
    distance = (i32(k) -% i32(lane)).abs()
    far_weaker +%= (if distance <= reach_frames { inner[k] } else { 0 })
      +% (if distance >= lanes - reach_frames { outer[k] } else { 0 })
  }

  far_weaker > (2 * reach_frames + 1) * (2 * reach_bins + 1) / 2
}

// Returns where in its frame a peak lies, from a parabola through three frames. The gap between two
// peaks then hardly depends on where the frames happened to fall.
fn tick_of_top(before: F32, top: F32, after: F32) -> Int {
  (rise, fall) = (top - before, top - after)
  (rise / (rise + fall) * F32(ticks_in_frame)).to_int_clamped(0, ticks_in_frame - 1)
}
