// Why searching by bands, 16 frames at a time, finds the peaks of the definition.
part of peaks

spec fn are_numbers(row: Row) -> Bool {
  every power in row { not power.is_nan() }
}

spec fn has_no_nan(group: Spectra) -> Bool {
  every row in group { are_numbers(row) }
}

spec fn View.has_no_nan(self) -> Bool {
  has_no_nan(@earlier) and has_no_nan(@middle) and has_no_nan(@later)
}

spec fn first_bin(band: Int) -> Int { lowest_bin + band * band_bins }

// Whether each lane has the most power that there is in the bins from..to.
spec fn is_top(row: Row, group: Spectra, from: Int, to: Int) -> Bool {
  0 <= from < to <= spectrum.bins and every k in 0..lanes {
    (every bin in from..to { group[bin][k] <= row[k] })
      and any bin in from..to { group[bin][k] == row[k] }
  }
}

// A band's rows have the most of `one` over the latest frames.

// Frames -16 to -1 are in `before`.
spec fn in_frame(before: Row, row: Row, frame: Int) -> F32 {
  if -lanes <= frame < 0 { before[frame + lanes] } else { row.get(frame) else 0.0 }
}

spec fn is_most(most: F32, before: Row, row: Row, from: Int, to: Int) -> Bool {
  opaque
  (every frame in from..to { in_frame(before, row, frame) <= most })
    and any frame in from..to { in_frame(before, row, frame) == most }
}

spec fn are_most(most: Row, before: Row, row: Row, frames: Int, first: Int) -> Bool {
  every k in max(first, 0)..lanes { is_most(most[k], before, row, k + 1 - frames, k + 1) }
}

// Only the lanes that don't reach into the group before are used again.
spec fn Band.is_sound(self) -> Bool {
  are_numbers(@one)
    and are_most(@two, zeros, @one, 2, 1)
    and are_most(@four, zeros, @one, 4, 3)
    and are_most(@twelve, zeros, @one, 12, 11)
}

spec fn Band.follows(self, band: Band, top: Row, sides: Row) -> Bool {
  @is_sound()
    and identical(@one, larger(top, sides))
    and are_most(@twelve, band.one, @one, 12, 0)
    and every k in 0..lanes {
      is_best = top[k] > sides[k]
        and every frame in k - 12..k { in_frame(band.one, @one, frame) < top[k] }
      identical(@contender[k], if is_best { top[k] } else { 0.0 })
    }
}

// A window that's wholly in one row can be seen from either side.
proof fn most_is_in_one_row(most: F32, before: Row, row: Row, next: Row, from: Int, to: Int) {
  require 0 <= from < to <= lanes
  claim is_most(most, before, row, from, to) == is_most(most, zeros, row, from, to)
  claim is_most(most, zeros, row, from, to) == is_most(most, row, next, from - lanes, to - lanes)
}

// Adds the `more` frames that come before the `frames` that `near` covers.
proof fn window_grows(
  before: Row,
  row: Row,
  near: Row,
  frames: Int,
  old_far: Row,
  far: Row,
  more: Int,
  wide: Row,
) {
  require 0 < frames, 0 < more, frames + more <= 12
  require are_most(near, before, row, frames, 0),
    are_most(far, before, row, more, 0),
    are_most(old_far, zeros, before, more, more - 1)
  require identical(wide, larger(near, shifted(old_far, far, lanes - frames)))
  claim are_most(wide, before, row, frames + more, 0)
}

proof fn windows_double(band: Band, next: Band, eight: Row, rival: Row, top: Row, sides: Row) {
  require band.is_sound(), are_numbers(top), are_numbers(sides)
  require identical(next.one, larger(top, sides))
  require identical(next.two, larger(next.one, shifted(band.one, next.one, lanes - 1)))
  require identical(next.four, larger(next.two, shifted(band.two, next.two, lanes - 2)))
  require identical(eight, larger(next.four, shifted(band.four, next.four, lanes - 4)))
  require identical(next.twelve, larger(eight, shifted(band.four, next.four, lanes - 8)))
  require identical(rival, larger(sides, shifted(band.twelve, next.twelve, lanes - 1)))
  require every k in 0..lanes {
    identical(next.contender[k], if top[k] > rival[k] { top[k] } else { 0.0 })
  }

  claim next.follows(band, top, sides)

  (before, row) = (band.one, next.one)
  prove are_numbers(row)

  window_grows(before, row, next.two, 2, band.two, next.two, 2, next.four)
  window_grows(before, row, next.four, 4, band.four, next.four, 4, eight)
  window_grows(before, row, eight, 8, band.four, next.four, 4, next.twelve)
  prove every k in 1..lanes { is_most(next.two[k], zeros, row, k - 1, k + 1) }

  prove every k in 3..lanes { is_most(next.four[k], zeros, row, k - 3, k + 1) }

  prove every k in 11..lanes { is_most(next.twelve[k], zeros, row, k - 11, k + 1) } by {
    most_is_in_one_row(next.twelve[k], before, row, zeros, k - 11, k + 1)
  }

  prove every k in 0..lanes {
    (top[k] > rival[k])
      == (top[k] > sides[k] and every frame in k - 12..k { in_frame(before, row, frame) < top[k] })
  } by {
    early = in_frame(band.twelve, next.twelve, k - 1)
    if k == 0 { most_is_in_one_row(early, zeros, before, row, 4, lanes) }
    prove is_most(early, before, row, k - 12, k)
  }
}

// A band's candidates are the cells that beat its surroundings.

// Whether `power` is more than that of each cell in the frames from..to of a band's surroundings.
spec fn beats(power: F32, before: Spectra, group: Spectra, band: Int, from: Int, to: Int) -> Bool {
  opaque
  0 <= band < bands and every frame in from..to {
    every bin in first_bin(band) - 4..first_bin(band) + 11 {
      in_frame(before[bin], group[bin], frame) < power
    }
  }
}

spec fn beats_sides(power: F32, group: Spectra, band: Int, k: Int) -> Bool {
  opaque
  0 <= band < bands and 0 <= k < lanes and every bin in first_bin(band) - 4..first_bin(band) + 11 {
    first_bin(band) <= bin < first_bin(band + 1) or group[bin][k] < power
  }
}

spec fn is_band_top(power: F32, group: Spectra, band: Int, k: Int) -> Bool {
  0 <= band < bands
    and 0 <= k < lanes
    and (every bin in first_bin(band)..first_bin(band + 1) { group[bin][k] <= power })
    and any bin in first_bin(band)..first_bin(band + 1) { group[bin][k] == power }
}

// The most power in a band in one frame.
spec fn band_top(group: Spectra, band: Int, k: Int) -> F32 {
  opaque

  claim if has_no_nan(group) and 0 <= band < bands and 0 <= k < lanes {
    is_band_top(result, group, band, k)
  }

  if not (0 <= band < bands and 0 <= k < lanes) { return 0.0 }
  top_of(group, first_bin(band), first_bin(band + 1), k)
}

spec fn top_of(group: Spectra, from: Int, to: Int, k: Int) -> F32 {
  decreases to - from
  claim if has_no_nan(group) and 0 <= from < to <= spectrum.bins and 0 <= k < lanes {
    (every bin in from..to { group[bin][k] <= result })
      and any bin in from..to { group[bin][k] == result }
  }

  if not (0 <= from < to <= spectrum.bins and 0 <= k < lanes) { return 0.0 }
  if from + 1 == to { return group[from][k] }
  earlier = top_of(group, from, to - 1, k)
  if earlier > group[to - 1][k] { earlier } else { group[to - 1][k] }
}

spec fn is_contender(before: Spectra, group: Spectra, band: Int, k: Int) -> Bool {
  top = band_top(group, band, k)
  beats_sides(top, group, band, k) and beats(top, before, group, band, k - 12, k)
}

spec fn Band.is_ready(self, band: Int, before: Spectra, group: Spectra) -> Bool {
  opaque
  @is_sound()
    and is_top(@one, group, first_bin(band) - 4, first_bin(band) + 11)
    and every k in 0..lanes {
      @contender[k]
        == if is_contender(before, group, band, k) { band_top(group, band, k) } else { 0.0 }
    }
}

spec fn are_ready(state: [Band], before: Spectra, group: Spectra) -> Bool {
  state.size == bands
    and has_no_nan(before)
    and has_no_nan(group)
    and every number, band in state { band.is_ready(number, before, group) }
}

spec fn View.is_candidate(self, band: Int, k: Int) -> Bool {
  opaque
  top = band_top(@middle, band, k)
  top > too_faint
    and is_contender(@earlier, @middle, band, k)
    and beats(top, @middle, @later, band, k - 15, k - 3)
}

spec fn View.has_candidates(self, candidates: Candidates, count: Int) -> Bool {
  every k in 0..lanes {
    every band in 0..32 {
      has_bit(candidates[k], band) == (band < count and @is_candidate(band, k))
    }
  }
}

proof fn one_stands_for_its_bins(
  power: F32,
  before: Spectra,
  group: Spectra,
  band: Int,
  ones_before: Row,
  ones: Row,
  from: Int,
  to: Int,
) {
  require 0 <= band < bands, -lanes <= from <= to <= lanes
  require is_top(ones_before, before, first_bin(band) - 4, first_bin(band) + 11)
  require is_top(ones, group, first_bin(band) - 4, first_bin(band) + 11)
  claim beats(power, before, group, band, from, to)
    == every frame in from..to { in_frame(ones_before, ones, frame) < power }
}

// The `parts` are the four bins below the band, its lower four, its upper four and the four above.
proof fn band_advances(
  view: View,
  number: Int,
  band: Band,
  next: Band,
  parts: [Row; 4],
  after: Row,
) {
  require 0 <= number < bands, view.has_no_nan(), band.is_ready(number, view.earlier, view.middle)

  spec (bin, top, sides) =
    (first_bin(number), larger(parts[1], parts[2]), larger(parts[0], parts[3]))

  require is_top(parts[0], view.later, bin - 4, bin), is_top(parts[1], view.later, bin, bin + 4)
  require is_top(parts[2], view.later, bin + 3, bin + 7),
    is_top(parts[3], view.later, bin + 7, bin + 11)
  require if band.is_sound() and are_numbers(top) and are_numbers(sides) {
    next.follows(band, top, sides)
  }

  require identical(
    after,
    larger(shifted(band.twelve, next.twelve, reach_frames), [too_faint; lanes]),
  )

  claim next.is_ready(number, view.middle, view.later)
  claim every k in 0..lanes {
    (band.contender[k] > after[k]) == view.is_candidate(number, k)
  }

  prove band.is_sound() and is_top(band.one, view.middle, bin - 4, bin + 11)
  prove are_numbers(top) and are_numbers(sides)
  prove is_top(top, view.later, bin, bin + 7)
  prove every k in 0..lanes {
    next.contender[k]
      == if is_contender(view.middle, view.later, number, k) {
        band_top(view.later, number, k)
      } else {
        0.0
      }
  } by {
    power = band_top(view.later, number, k)
    one_stands_for_its_bins(power, view.middle, view.later, number, band.one, next.one, k - 12, k)
  }

  prove every k in 0..lanes {
    (band.contender[k] > after[k]) == view.is_candidate(number, k)
  } by {
    (power, late) = (band_top(view.middle, number, k), in_frame(band.twelve, next.twelve, k - 4))
    if k < 4 {
      most_is_in_one_row(late, zeros, band.one, next.one, k + 1, k + 13)
    }

    one_stands_for_its_bins(
      power,
      view.middle,
      view.later,
      number,
      band.one,
      next.one,
      k - 15,
      k - 3,
    )
  }
}

// A candidate is the strongest cell within its reach if it has no equal in its band, and no rival
// in the six bins that are beyond the band's surroundings.

spec fn are_strongest(bits: u32, band: [Row], k: Int) -> Bool {
  band.size >= band_bins and 0 <= k < lanes and every i in 0..32 {
    has_bit(bits, i) == (i < band_bins and every j in 0..band_bins { band[j][k] <= band[i][k] })
  }
}

spec fn far_bin(bin: Int, band_start: Int, i: Int) -> Int {
  if bin - 10 + i < band_start - 4 { bin - 10 + i } else { bin + 5 + i }
}

spec fn View.beats_far_bins(self, k: Int, bin: Int, band_start: Int) -> Bool {
  opaque
  every frame in k - 12..k + 13 {
    every i in 0..6 { @power(frame, far_bin(bin, band_start, i)) < @power(k, bin) }
  }
}

spec fn View.has_far_tops(self, tops: [Row; 3], bin: Int, band_start: Int, count: Int) -> Bool {
  every at in 0..3 * lanes {
    top = tops[at / lanes][at % lanes]
    (every i in 0..count { @power(at - lanes, far_bin(bin, band_start, i)) <= top })
      and any i in 0..count { @power(at - lanes, far_bin(bin, band_start, i)) == top }
  }
}

proof fn power_is_a_number(view: View, frame: Int, bin: Int) {
  about view.power(frame, bin)
  claim if view.has_no_nan() { not view.power(frame, bin).is_nan() }
}

proof fn one_more_far_bin(
  view: View,
  before: [Row; 3],
  after: [Row; 3],
  bin: Int,
  band_start: Int,
  i: Int,
) {
  require view.has_no_nan(), 0 <= i, i == 0 or view.has_far_tops(before, bin, band_start, i)

  spec far = far_bin(bin, band_start, i)

  require 0 <= far < spectrum.bins

  spec rows = [view.earlier[far], view.middle[far], view.later[far]]

  require every side in 0..3 {
    identical(after[side], if i == 0 { rows[side] } else { larger(before[side], rows[side]) })
  }

  claim view.has_far_tops(after, bin, band_start, i + 1)
}

proof fn rivals_are_seen(
  view: View,
  tops: [Row; 3],
  bin: Int,
  band_start: Int,
  k: Int,
  rivals: u64,
) {
  require view.has_no_nan(), 0 <= k < lanes, view.has_far_tops(tops, bin, band_start, 6)
  require every at in 0..3 * lanes {
    has_bit(rivals, at) == (tops[at / lanes][at % lanes] >= view.power(k, bin))
  }

  claim (rivals & (u64((1 << 25) - 1) << (k + 4)) == 0) == view.beats_far_bins(k, bin, band_start)

  prove every frame in k - 12..k + 13 {
    has_bit(rivals, frame + lanes) == not every i in 0..6 {
      view.power(frame, far_bin(bin, band_start, i)) < view.power(k, bin)
    }
  }
}

// Whether the power beats a band's surroundings, but for the band itself in frame k.
spec fn View.beats_around(self, power: F32, band: Int, k: Int) -> Bool {
  every frame in k - 12..k + 13 {
    every bin in first_bin(band) - 4..first_bin(band) + 11 {
      (frame == k and first_bin(band) <= bin < first_bin(band + 1)) or @power(frame, bin) < power
    }
  }
}

proof fn candidate_beats_around(view: View, band: Int, k: Int) {
  require 0 <= band < bands, 0 <= k < lanes

  spec top = band_top(view.middle, band, k)
  claim view.is_candidate(band, k) == (top > too_faint and view.beats_around(top, band, k))

  (low, high) = (first_bin(band) - 4, first_bin(band) + 11)

  prove beats(top, view.middle, view.later, band, k - 15, k - 3) == every frame in k + 1..k + 13 {
    every bin in low..high { view.power(frame, bin) < top }
  } by {
    prove every frame in k + 1..k + 13 {
      every bin in low..high {
        identical(
          view.power(frame, bin),
          in_frame(view.middle[bin], view.later[bin], frame - lanes),
        )
      }
    }
  }

  prove beats_sides(top, view.middle, band, k) == every bin in low..high {
    first_bin(band) <= bin < first_bin(band + 1) or view.power(k, bin) < top
  }
}

spec fn View.beats_band(self, k: Int, bin: Int, band: Int) -> Bool {
  every other in first_bin(band)..first_bin(band + 1) {
    other == bin or @power(k, other) < @power(k, bin)
  }
}

proof fn strongest_has_three_parts(view: View, band: Int, k: Int, bin: Int) {
  require view.has_no_nan(),
    0 <= band < bands,
    0 <= k < lanes,
    first_bin(band) <= bin < first_bin(band + 1)
  claim view.is_strongest(k, bin)
    == (bin <= highest_bin
      and view.is_candidate(band, k)
      and view.beats_band(k, bin, band)
      and view.beats_far_bins(k, bin, first_bin(band)))

  candidate_beats_around(view, band, k)
}

// The first of the band's strongest bins is the only one that could be a peak.
proof fn candidate_is_judged(view: View, band: Int, k: Int, at_top: u32, is_alone: Bool) {
  require view.has_no_nan(), 0 <= band < bands, 0 <= k < lanes, view.is_candidate(band, k)
  require are_strongest(at_top, view.middle[first_bin(band)..first_bin(band + 1)], k)

  spec first = masks.first_set_bit(at_top)

  require if first < band_bins {
    is_alone == view.beats_far_bins(k, first_bin(band) + first, first_bin(band))
  }

  claim first < band_bins
  claim every bin in first_bin(band)..first_bin(band + 1) {
    view.is_strongest(k, bin)
      == (bin == first_bin(band) + first
        and is_alone
        and at_top.count_ones() == 1
        and bin <= highest_bin)
  }

  start = first_bin(band)
  prove every bin in start..start + band_bins {
    has_bit(at_top, bin - start) == (view.power(k, bin) == band_top(view.middle, band, k))
  }

  prove every bin in start..start + band_bins {
    view.is_strongest(k, bin)
      == (bin == start + first and is_alone and at_top.count_ones() == 1 and bin <= highest_bin)
  } by {
    strongest_has_three_parts(view, band, k, bin)
    only_bit_is_first(at_top, bin - start)
  }
}

proof fn only_bit_is_first(bits: u32, at: Int) {
  require bits < 128, 0 <= at < 7
  claim (every i in 0..7 { has_bit(bits, i) == (i == at) })
    == (bits.count_ones() == 1 and masks.first_set_bit(bits) == at) by bits
}

// Whether `cells` has the strongest cells, but for those of the candidates that are `left`.
spec fn View.has_tried(self, left: Candidates, cells: [Cell]) -> Bool {
  (every k in 0..lanes {
    every band in 0..32 {
      if has_bit(left[k], band) { band < bands and @is_candidate(band, k) }
    }
  })
    and (every cell in cells { cell.lane < lanes and @is_strongest(cell.lane, cell.bin) })
    and every k in 0..lanes {
      every bin in lowest_bin..highest_bin + 1 {
        if @is_strongest(k, bin) {
          has_bit(left[k], (bin - lowest_bin) / band_bins)
            or any cell in cells { cell.lane == k and cell.bin == bin }
        }
      }
    }
}

proof fn none_is_tried(view: View, candidates: Candidates) {
  require view.has_no_nan(), view.has_candidates(candidates, bands)
  claim view.has_tried(candidates, [])

  prove every k in 0..lanes {
    every bin in lowest_bin..highest_bin + 1 {
      if view.is_strongest(k, bin) { view.is_candidate((bin - lowest_bin) / band_bins, k) }
    }
  } by {
    strongest_has_three_parts(view, (bin - lowest_bin) / band_bins, k, bin)
  }
}

proof fn one_more_is_tried(
  view: View,
  was_left: Candidates,
  left: Candidates,
  before: [Cell],
  after: [Cell],
  band: Int,
  cell: Cell,
) {
  require view.has_tried(was_left, before), cell.lane < lanes, 0 <= band < bands
  require every k in 0..lanes {
    every other in 0..32 {
      has_bit(left[k], other)
        == (has_bit(was_left[k], other) and not (k == cell.lane and other == band))
    }
  }

  require every bin in first_bin(band)..first_bin(band + 1) {
    bin == cell.bin or not view.is_strongest(cell.lane, bin)
  }

  require after == if view.is_strongest(cell.lane, cell.bin) { before + [cell] } else { before }
  claim view.has_tried(left, after)
}

spec fn View.prominent(self, first_frame: Int, cells: [Cell]) -> [Int] {
  last = cells.last() else return []
  earlier = @prominent(first_frame, cells[..cells.size - 1])
  if @is_prominent(last.lane, last.bin) {
    earlier + [@peak_at(first_frame, last.lane, last.bin)]
  } else {
    earlier
  }
}

proof fn prominent_are_listed(view: View, first_frame: Int, cells: [Cell]) {
  decreases cells.size

  spec found = view.prominent(first_frame, cells)
  claim every packed in found {
    any cell in cells {
      view.is_prominent(cell.lane, cell.bin)
        and packed == view.peak_at(first_frame, cell.lane, cell.bin)
    }
  }

  claim every cell in cells {
    if view.is_prominent(cell.lane, cell.bin) {
      found.has(view.peak_at(first_frame, cell.lane, cell.bin))
    }
  }

  if cells.size > 0 {
    prominent_are_listed(view, first_frame, cells[..cells.size - 1])
  }
}

proof fn all_are_tried(view: View, left: Candidates, cells: [Cell], first_frame: Int) {
  require view.has_tried(left, cells), every k in 0..lanes { left[k] == 0 }
  claim view.has_peaks(first_frame, view.prominent(first_frame, cells))

  prominent_are_listed(view, first_frame, cells)
  prove every k in 0..lanes {
    every bin in 0..256 {
      if view.is_strongest(k, bin) {
        any cell in cells { cell.lane == k and cell.bin == bin }
      }
    }
  }
}

// The 16 lanes of two groups have the 25 frames that are within reach.

spec fn View.weaker_in_lanes(self, lane: Int, bin: Int, count: Int, limit: F32) -> Int {
  decreases count

  if count <= 0 { return 0 }
  (k, distance) = (count - 1, (count - 1 - lane).abs())
  @weaker_in_lanes(lane, bin, k, limit)
    + (if distance <= 12 { @weaker_in(k, bin, 21, limit) } else { 0 })
    + if distance >= 4 {
      @weaker_in(if k > lane { k - lanes } else { k + lanes }, bin, 21, limit)
    } else {
      0
    }
}

// The frames from..to that are within reach of the lane.
spec fn View.weaker_between(self, lane: Int, bin: Int, from: Int, to: Int, limit: F32) -> Int {
  range_list(from.clamp(lane - 12, lane + 13), to.clamp(lane - 12, lane + 13))
    .sum(time => @weaker_in(time, bin, 21, limit))
}

proof fn lanes_add_up(view: View, lane: Int, bin: Int, count: Int, limit: F32) {
  require 0 <= lane < lanes, 0 <= count <= lanes
  decreases count
  claim view.weaker_in_lanes(lane, bin, count, limit)
    == view.weaker_between(lane, bin, -lanes, count - lanes, limit)
      + view.weaker_between(lane, bin, 0, count, limit)
      + view.weaker_between(lane, bin, lanes, lanes + count, limit)

  if count > 0 {
    lanes_add_up(view, lane, bin, count - 1, limit)
    one_more_frame(view, lane, bin, 0, count - 1, limit)
    one_more_frame(view, lane, bin, lanes, count + lanes - 1, limit)
  }
}

proof fn one_more_frame(view: View, lane: Int, bin: Int, from: Int, to: Int, limit: F32) {
  require from <= to
  claim view.weaker_between(lane, bin, from, to + 1, limit)
    == view.weaker_between(lane, bin, from, to, limit)
      + if (to - lane).abs() <= 12 { view.weaker_in(to, bin, 21, limit) } else { 0 }
}

proof fn lanes_have_the_reach(view: View, lane: Int, bin: Int, limit: F32) {
  require 0 <= lane < lanes
  claim view.weaker_in_lanes(lane, bin, lanes, limit)
    == range_list(lane - 12, lane + 13).sum(time => view.weaker_in(time, bin, 21, limit))

  lanes_add_up(view, lane, bin, lanes, limit)
}

proof fn lowest_bit_is_cleared(before: u64, after: u64, is_done: Bool) {
  require before != 0, after == before & (before - u64(is_done))
  claim every k in 0..64 {
    has_bit(after, k) == (has_bit(before, k) and not (is_done and k == masks.first_set_bit(before)))
  }

  prove after == if is_done { masks.clear_first_set_bit(before) } else { before }
}
