// Finds the prominent pitches in a spectrogram.
//
// A peak is a cell that's stronger than every other cell around it, and far stronger than most of
// them. Neither test depends on the volume, and plain hiss seldom passes the second.
part proofs/peaks

import masks
import sorted/numbers
import ./spectrum { Spectra }
import ./tiles { Row, lanes, larger, shifted, zeros }

pub const ticks_in_frame = 8
const reach_frames = 12  // How far the cells around a peak extend in time, on each side,
const reach_bins = 10    // and in pitch.
const lowest_bin = 10    // 156 Hz, which is above mains hum.
const highest_bin = 224  // 3,500 Hz, which an AM transmitter still carries.
const prominence: F32 = 20.0
const faintest: F32 = 1e6  // The power of a tone that's 72 dB below full scale.
const too_faint: F32 = faintest.nextafter(0.0)

// A time and a pitch in one word, since a library has millions. Peaks are ordered by time.
pub type Peak { packed: Size }

pub Peak is Equal
pub Peak is Ordered

pub fn Peak.new(tick: Size, bin: u8) -> Peak { Peak { packed: tick * 256 + bin } }
pub fn Peak.tick(self) -> Size { @packed / 256 }
pub fn Peak.frame(self) -> Size { @tick() / ticks_in_frame }
pub fn Peak.bin(self) -> u8 { u8(@packed % 256) }

// Three groups of frames in a row. The middle one has frames 0 to 15.
spec data View { earlier: Spectra, middle: Spectra, later: Spectra }

spec fn View.power(self, frame: Int, bin: Int) -> F32 {
  if not (-16 <= frame < 32 and 0 <= bin < spectrum.bins) { return 0.0 }
  if frame < 0 { return @earlier[bin][frame + 16] }
  if frame < 16 { @middle[bin][frame] } else { @later[bin][frame - 16] }
}

spec fn View.is_strongest(self, frame: Int, bin: Int) -> Bool {
  opaque
  10 <= bin <= 224 and @power(frame, bin) > 999_999.94 and every time in frame - 12..frame + 13 {
    every pitch in bin - 10..bin + 11 {
      (time == frame and pitch == bin) or @power(time, pitch) < @power(frame, bin)
    }
  }
}

// Whether most of the 525 cells within its reach have under a twentieth of its power.
spec fn View.is_prominent(self, frame: Int, bin: Int) -> Bool {
  opaque
  range_list(frame - 12, frame + 13)
      .sum(time => @weaker_in(time, bin, 21, @power(frame, bin) / 20.0))
    > 262
}

spec fn View.weaker_in(self, frame: Int, bin: Int, count: Int, limit: F32) -> Int {
  range_list(bin - 10, bin - 10 + count).count(pitch => @power(frame, pitch) < limit)
}

// Whether the list has the middle group's peaks and no others, if that begins at `first_frame`.
spec fn View.has_peaks(self, first_frame: Int, found: [Int]) -> Bool {
  (every packed in found {
    any frame in 0..16 {
      any bin in 0..256 {
        @is_strongest(frame, bin)
          and @is_prominent(frame, bin)
          and packed == @peak_at(first_frame, frame, bin)
      }
    }
  })
    and every frame in 0..16 {
      every bin in 0..256 {
        if @is_strongest(frame, bin) and @is_prominent(frame, bin) {
          found.has(@peak_at(first_frame, frame, bin))
        }
      }
    }
}

spec fn View.peak_at(self, first_frame: Int, frame: Int, bin: Int) -> Int {
  opaque
  tick = tick_of_top(@power(frame - 1, bin), @power(frame, bin), @power(frame + 1, bin))
  (8 * (first_frame + frame) + tick) * 256 + bin
}

// The bins are searched in bands of seven. With four more bins on each side, a band's surroundings
// are within reach of all of its cells. So few cells beat those, and only they are looked at
// singly.
const band_bins = 7
const side_bins = reach_bins - (band_bins - 1)
const bands = (highest_bin - lowest_bin) / band_bins + 1

// What a band's search needs from the latest 16 frames. Each lane has the most power that there is
// in the surroundings in its `one` frame, or in the `two`, `four` or `twelve` that end with it.
// `contender` is the band's own most power, if that beats the sides and the 12 frames before, or 0.
data Band { one: Row, two: Row, four: Row, twelve: Row, contender: Row }

// Takes 16 frames at a time, and keeps the last three such groups. The first group is only a
// margin, so the second begins at `first_frame`.
pub type Search {
  first_frame: Size,
  groups: [Spectra; 3],
  bands: [Band; bands],
  added: Size = 0,
  found: List<Int> = [],
  has_no_nan: ProofOnly<Bool> = proof_only(true),
}
  claim if @has_no_nan { are_ready(@bands, @view().middle, @view().later) }

spec fn Search.view(self) -> View {
  View {
    earlier: @groups[@added % 3],
    middle: @groups[(@added + 1) % 3],
    later: @groups[(@added + 2) % 3],
  }
}

pub fn Search.new(first_frame: Size) -> Search {
  band = Band { one: zeros, two: zeros, four: zeros, twelve: zeros, contender: zeros }
  Search { first_frame, groups: [[zeros; spectrum.bins]; 3], bands: [band; bands] }
}

// Has `measure` fill in the next group, and finds the peaks of the one before it.
pub inline fn Search.add(edit self, measure: fn(edit Spectra)) {
  claim identical(@view(), View {
    earlier: (old self).view().middle,
    middle: (old self).view().later,
    later: @view().later,
  })

  claim @added == old @added + 1 and @has_no_nan == (old @has_no_nan and has_no_nan(@view().later))
  claim (old @found).is_prefix_of(@found) and (@added >= 3 or @found == old @found)

  // It finds just the peaks of the definition, so long as every power has been a number.
  claim if @has_no_nan and @added >= 3 {
    @view().has_peaks(@first_frame + (@added - 3) * lanes, @found[old @found.size..])
  }

  latest = @added % 3
  measure(edit @groups[latest])
  (earlier, middle) = (@groups[(latest + 1) % 3], @groups[(latest + 2) % 3])
  candidates = advance(edit @bands, proof_only(earlier), proof_only(middle), @groups[latest])
  @has_no_nan = proof_only(@has_no_nan and has_no_nan(@groups[latest]))
  @added += 1
  if @added >= 3 {
    frame = @first_frame + (@added - 3) * lanes
    confirm(candidates, earlier, middle, @groups[latest], frame, edit @found)
  }
}

// Returns the peaks in the first `count` frames, in order.
pub fn Search.peaks(edit self, count: Size) -> List<Peak> {
  claim result.is_sorted()
  claim every peak: Peak {
    result.has(peak) == ((old @found).has(peak.packed) and peak.frame() < @first_frame + count)
  }

  numbers.sort_ints(edit @found)
  end = Peak((@first_frame + count) * ticks_in_frame, 0).packed
  @found[..@found.partition_point(packed => packed < end)].map(packed => Peak { packed })
}

// For each frame, a bit for each band.
type Candidates = [u32; lanes]

// Returns the cells of the previous group that beat their band's surroundings, 12 frames each way.
simd fn advance(
  edit state: [Band],
  earlier: ProofOnly<Spectra>,
  middle: ProofOnly<Spectra>,
  latest: Spectra,
) -> Candidates {
  require state.size <= bands
  spec view = View { earlier, middle, later: latest }
  spec is_ready = are_ready(old state, earlier, middle) and has_no_nan(latest)
  claim if is_ready {
    are_ready(state, middle, latest) and view.has_candidates(result, bands)
  }

  var candidates = [u32(0); lanes]
  var below = strongest(latest, lowest_bin - side_bins, side_bins)
  var low = strongest(latest, lowest_bin, side_bins)
  for number, edit band in state {
    invariant if is_ready { view.has_candidates(candidates, number) }
    invariant if is_ready {
      every done in 0..number { state[done].is_ready(done, middle, latest) }
    }

    // A band's upper four bins are the next one's lower side, and the other way around.
    bin = lowest_bin + number * band_bins
    high = strongest(latest, bin + band_bins - side_bins, side_bins)
    above = strongest(latest, bin + band_bins, side_bins)
    (top, sides) = (larger(low, high), larger(below, above))
    next = band.next(top, sides)
    after = larger(shifted(band.twelve, next.twelve, reach_frames), [too_faint; lanes])
    proof if is_ready {
      band_advances(view, number, band, next, [below, low, high, above], after)
    }

    mark(edit candidates, number, band.contender, after)
    (below, low, band) = (high, above, next)
  }

  candidates
}

// `top` has the most power in the band in each of the next 16 frames, and `sides` beside it.
inline fn Band.next(self, top: Row, sides: Row) -> Band {
  claim if @is_sound() and are_numbers(top) and are_numbers(sides) {
    result.follows(self, top, sides)
  }

  one = larger(top, sides)
  two = larger(one, shifted(@one, one, lanes - 1))
  four = larger(two, shifted(@two, two, lanes - 2))
  eight = larger(four, shifted(@four, four, lanes - 4))
  twelve = larger(eight, shifted(@four, four, lanes - 8))
  rival = larger(sides, shifted(@twelve, twelve, lanes - 1))
  var contender = zeros
  for k in 0..lanes {
    contender[k] = if top[k] > rival[k] { top[k] } else { 0.0 }
  }

  proof if @is_sound() and are_numbers(top) and are_numbers(sides) {
    windows_double(self, Band { one, two, four, twelve, contender }, eight, rival, top, sides)
  }

  Band { one, two, four, twelve, contender }
}

inline fn mark(edit candidates: Candidates, number: Size, contender: Row, after: Row) {
  claim number < 32 and every k in 0..lanes {
    candidates[k]
      == (old candidates)[k] | if contender[k] > after[k] { u32(1) << number } else { 0 }
  }

  bit = u32(1) << number
  for k in 0..lanes {
    candidates[k] |= if contender[k] > after[k] { bit } else { 0 }
  }
}

inline fn strongest(group: Spectra, first: Size, count: Size) -> Row {
  claim if has_no_nan(group) and count > 0 { is_top(result, group, first, first + count) }

  var top = group[first]
  for i in 1..count { top = larger(top, group[first + i]) }
  top
}

data Cell { bin: u8, lane: u8 }

// A band has at most two candidates in 16 frames, and there's a spare place.
const max_cells = 2 * bands + 1

// Adds the candidates that are peaks. They're in `middle`, which begins at `first_frame`. No test
// of a cell can be predicted, so each cell is written down and then only counted if it passes.
simd fn confirm(
  candidates: Candidates,
  earlier: Spectra,
  middle: Spectra,
  later: Spectra,
  first_frame: Size,
  edit found: List<Int>,
) {
  spec view = View { earlier, middle, later }
  claim (old found).is_prefix_of(found)
  claim if view.has_no_nan() and view.has_candidates(candidates, bands) {
    view.has_peaks(first_frame, found[old found.size..])
  }

  var cells = [Cell { bin: 0, lane: 0 }; max_cells], count: Size = 0
  var left = copy candidates, frames_left = u64(masks.bitmask_x16(k => candidates[k] != 0))
  spec is_ready = view.has_no_nan() and view.has_candidates(candidates, bands)
  proof if is_ready { none_is_tried(view, candidates) }
  while frames_left != 0 {
    invariant every k in 0..64 { has_bit(frames_left, k) == (k < lanes and left[k] != 0) }
    invariant count <= max_cells and if is_ready { view.has_tried(left, cells[..count]) }

    spec (left_before, cells_before) = (left, cells[..count])
    lane = masks.first_set_bit(frames_left)
    band_start = lowest_bin + masks.first_set_bit(left[lane]) * band_bins
    left[lane] &= left[lane] -% 1
    spec frames_before = frames_left
    frames_left &= frames_left - u64(left[lane] == 0)
    proof lowest_bit_is_cleared(frames_before, frames_left, left[lane] == 0)

    at_top = strongest_bins(middle[band_start..][..band_bins])[lane]
    bin = band_start + masks.first_set_bit(at_top)
    cells[count] = Cell { bin: u8(bin), lane: u8(lane) }
    is_alone = not has_rival(earlier, middle, later, band_start, bin, lane)
    is_strongest = is_alone & (at_top.count_ones() == 1) & (bin <= highest_bin)
    count += Int(is_strongest)
    proof if is_ready {
      band = masks.first_set_bit(left_before[lane])
      prove band < 32 and has_bit(left_before[lane], band)
      prove view.is_candidate(band, lane) and band < bands
      prove every other in 0..32 {
        has_bit(left[lane], other) == (has_bit(left_before[lane], other) and other != band)
      }

      candidate_is_judged(view, band, lane, at_top, is_alone)
      one_more_is_tried(view, left_before, left, cells_before, cells[..count], band, Cell {
        bin: u8(bin),
        lane: u8(lane),
      })
    }
  }

  var size = found.size
  found.grow_by(count, 0)
  for at, cell in cells[..count] {
    invariant if is_ready {
      found[old found.size..size] == view.prominent(first_frame, cells[..at])
    }

    (bin, lane) = (Int(cell.bin), Int(cell.lane))
    before = shifted(earlier[bin], middle[bin], lanes - 1)[lane]
    after = shifted(middle[bin], later[bin], 1)[lane]
    tick = (first_frame + lane) * ticks_in_frame + tick_of_top(before, middle[bin][lane], after)
    found[size] = Peak(tick, cell.bin).packed
    prove if is_ready { found[size] == view.peak_at(first_frame, lane, bin) }
    size += Int(is_prominent(earlier, middle, later, bin, lane))
  }

  found.truncate(size)
  proof if is_ready { all_are_tried(view, left, cells[..count], first_frame) }
}

// For each frame, sets the bit of each of the band's bins that has its most power.
inline fn strongest_bins(band: [Row]) -> [u32; lanes] {
  claim if every row in band { are_numbers(row) } {
    every k in 0..lanes { are_strongest(result[k], band, k) }
  }

  var top = band[0], at_top = [u32(0); lanes]
  for i in 1..band_bins {
    invariant if every row in band { are_numbers(row) } {
      every k in 0..lanes {
        (every j in 0..i { band[j][k] <= top[k] }) and any j in 0..i { band[j][k] == top[k] }
      }
    }

    top = larger(top, band[i])
  }

  for i in 0..band_bins {
    invariant every k in 0..lanes {
      every j in 0..32 { has_bit(at_top[k], j) == (j < i and band[j][k] == top[k]) }
    }

    for k in 0..lanes {
      at_top[k] |= if band[i][k] == top[k] { u32(1) << i } else { 0 }
    }
  }

  at_top
}

// Looks in the six bins that are within a candidate's reach, but outside its band's surroundings.
inline fn has_rival(
  earlier: Spectra,
  middle: Spectra,
  later: Spectra,
  band_start: Size,
  bin: Size,
  lane: Size,
) -> Bool {
  spec view = View { earlier, middle, later }
  spec is_ready = view.has_no_nan() and band_start <= bin < band_start + band_bins and lane < lanes
  claim if is_ready { result == not view.beats_far_bins(lane, bin, band_start) }

  var tops = [zeros; 3]
  for i in 0..band_bins - 1 {
    spec before = tops
    lower = bin - reach_bins + i
    row = if lower < band_start - side_bins { lower } else { lower + band_bins + 2 * side_bins }
    rows = [earlier[row], middle[row], later[row]]
    for side in 0..3 {
      tops[side] = if i == 0 { rows[side] } else { larger(tops[side], rows[side]) }
    }

    proof if is_ready { one_more_far_bin(view, before, tops, bin, band_start, i) }
  }

  // These have a bit for each of the three groups' frames.
  within_reach = u64((1 << (2 * reach_frames + 1)) - 1) << (lanes + lane - reach_frames)
  var rivals = u64(0)
  power = middle[bin][lane]
  for side in 0..3 {
    invariant every at in 0..64 {
      has_bit(rivals, at) == (at < lanes * side and tops[at / lanes][at % lanes] >= power)
    }

    rivals |= u64(masks.bitmask_x16(k => tops[side][k] >= power)) << (side * lanes)
  }

  proof if is_ready { rivals_are_seen(view, tops, bin, band_start, lane, rivals) }
  rivals & within_reach != 0
}

inline fn is_prominent(
  earlier: Spectra,
  middle: Spectra,
  later: Spectra,
  bin: Size,
  lane: Size,
) -> Bool {
  spec view = View { earlier, middle, later }
  claim result == view.is_prominent(lane, bin)

  // Of the earlier and the later group, at most one is within reach in any lane.
  background = middle[bin][lane] / prominence
  (from, to) = (bin - reach_bins, bin + reach_bins + 1)
  (before, beside, after) = (earlier[from..to], middle[from..to], later[from..to])
  var inner = [i32(0); lanes], outer = [i32(0); lanes]
  for i in 0..2 * reach_bins + 1 {
    invariant every k in 0..lanes {
      0 <= inner[k] <= i
        and inner[k] == view.weaker_in(k, bin, i, background)
        and 0 <= outer[k] <= i
        and outer[k]
          == view.weaker_in(if k > lane { k - lanes } else { k + lanes }, bin, i, background)
    }

    for k in 0..lanes {
      inner[k] +%= i32(beside[i][k] < background)
      outer[k] +%= i32((if i32(k) > i32(lane) { before[i][k] } else { after[i][k] }) < background)
    }
  }

  var far_weaker = i32(0)
  for k in 0..lanes {
    invariant 0 <= far_weaker <= 42 * k
      and far_weaker == view.weaker_in_lanes(lane, bin, k, background)

    distance = (i32(k) -% i32(lane)).abs()
    far_weaker +%= (if distance <= reach_frames { inner[k] } else { 0 })
      +% (if distance >= lanes - reach_frames { outer[k] } else { 0 })
  }

  proof lanes_have_the_reach(view, lane, bin, background)
  far_weaker > (2 * reach_frames + 1) * (2 * reach_bins + 1) / 2
}

// Returns where in its frame a peak lies, from a parabola through three frames. The gap between two
// peaks then hardly depends on where the frames happened to fall.
fn tick_of_top(before: F32, top: F32, after: F32) -> Int {
  (rise, fall) = (top - before, top - after)
  (rise / (rise + fall) * F32(ticks_in_frame)).to_int_clamped(0, ticks_in_frame - 1)
}
