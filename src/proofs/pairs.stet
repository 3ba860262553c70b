// Why the keys, which wrap, and the 16 lanes, which finish at different times, give the plain
// pairs.
part of pairs

// A key's time before it wraps. Keys past the last peak are out of reach.
spec fn time_of(peaks: [Peak], i: Int) -> Int {
  decreases i + 1

  if i < 0 { return 0 }
  if i >= peaks.size { return time_of(peaks, i - 1) + out_of_reach }
  previous = if i == 0 { 0 } else { peaks[i - 1].tick() }
  time_of(peaks, i - 1) + min(peaks[i].tick() - previous, out_of_reach)
}

spec fn bin_of(peaks: [Peak], i: Int) -> Int {
  if 0 <= i < peaks.size { peaks[i].bin() } else { 0 }
}

spec fn key_of(peaks: [Peak], i: Int) -> Int {
  (time_of(peaks, i) * 512).floor_mod(1 << 32) + bin_of(peaks, i)
}

spec fn are_keys_of(keys: [u32], peaks: [Peak]) -> Bool {
  is_in_time_order(peaks) and every i in 0..keys.size { keys[i] == key_of(peaks, i) }
}

// A time within reach is kept exactly, and any other stays out of reach.
proof fn times_compare(peaks: [Peak], i: Int, j: Int) {
  require is_in_time_order(peaks), 0 <= i <= j
  decreases j

  spec elapsed = time_of(peaks, j) - time_of(peaks, i)
  claim 0 <= elapsed <= out_of_reach * (j - i)
  claim if j < peaks.size {
    min(elapsed, out_of_reach) == min(peaks[j].tick() - peaks[i].tick(), out_of_reach)
  }

  claim if i < j and j >= peaks.size { elapsed >= out_of_reach }

  if i < j { times_compare(peaks, i, j - 1) }
}

spec fn plain_apart(first: Peak, second: Peak) -> Int {
  (second.tick() - first.tick() - min_ticks) * 512 + second.bin() - first.bin() + max_step
}

// Whether `apart` tells the truth about keys i and j.
spec fn compares(peaks: [Peak], i: Int, j: Int, apart: u32) -> Bool {
  opaque
  (if is_soon_enough(apart) { time_of(peaks, j) - time_of(peaks, i) <= out_of_reach })
    and if 0 <= i < j < peaks.size {
      is_pair(apart) == are_paired(peaks[i], peaks[j])
        and (if is_pair(apart) { apart == plain_apart(peaks[i], peaks[j]) })
        and (is_soon_enough(apart) or gap_between(peaks[i], peaks[j]) > max_gap)
    } else {
      not is_pair(apart)
    }
}

proof fn keys_compare(peaks: [Peak], i: Int, j: Int, anchor: u32, later: u32) {
  require is_in_time_order(peaks), 0 <= i < j, anchor == key_of(peaks, i), later == key_of(peaks, j)
  require time_of(peaks, j) - time_of(peaks, i) <= 32 * out_of_reach
  claim compares(peaks, i, j, apart_of(anchor, later))

  times_compare(peaks, i, j)
}

// The search only goes on while some lane is within reach, and the others are close to that one.
spec fn cant_wrap(peaks: [Peak], first: Int, distance: Int) -> Bool {
  every k in 0..lanes {
    time_of(peaks, first + k + distance) - time_of(peaks, first + k) <= 32 * out_of_reach
  }
}

spec fn apart_in(peaks: [Peak], first: Int, end: Int, slots: Int, slot: Int) -> Int {
  some(partner) = partner_in(peaks, first, end, slots, slot) else return missing
  if 0 <= first < peaks.size { plain_apart(peaks[first], partner) } else { missing }
}

// Whether each lane has the partners that are under `distance` places after it.
spec fn has_partners<partners>(
  found: [[u32; lanes]; partners],
  peaks: [Peak],
  first: Int,
  distance: Int,
) -> Bool {
  every slot in 0..partners {
    every k in 0..lanes {
      found[slot][k] == apart_in(peaks, first + k, first + k + distance, partners, slot)
    }
  }
}

spec fn has_taken<partners>(
  before: [[u32; lanes]; partners],
  after: [[u32; lanes]; partners],
  apart: [u32; lanes],
) -> Bool {
  every slot in 0..partners {
    every k in 0..lanes {
      after[slot][k]
        == if before[partners - 1][k] == missing and is_pair(apart[k]) {
          if slot == 0 { apart[k] } else { before[slot - 1][k] }
        } else {
          before[slot][k]
        }
    }
  }
}

proof fn partner_is_paired(peaks: [Peak], first: Int, end: Int, slots: Int, slot: Int) {
  about partner_in(peaks, first, end, slots, slot)
  claim if partner_in(peaks, first, end, slots, slot) is some(partner) {
    0 <= first < peaks.size
      and first + 1 < end
      and are_paired(peaks[first], partner)
      and peaks.has(partner)
  }
}

proof fn one_more_peak(peaks: [Peak], first: Int, end: Int, slots: Int, slot: Int) {
  require 0 <= first < end, 0 <= slot < slots

  spec is_taken = end < peaks.size
    and are_paired(peaks[first], peaks[end])
    and partner_in(peaks, first, end, slots, slots - 1) is none
  claim partner_in(peaks, first, end + 1, slots, slot)
    == if not is_taken {
      partner_in(peaks, first, end, slots, slot)
    } else if slot == 0 {
      some(peaks[end])
    } else {
      partner_in(peaks, first, end, slots, slot - 1)
    }
}

// Nothing changes once the slots are full, or the peaks are out of reach.
proof fn no_more_partners(peaks: [Peak], first: Int, end: Int, later: Int, slots: Int, slot: Int) {
  require 0 <= first < end <= later, 0 <= slot < slots
  require partner_in(peaks, first, end, slots, slots - 1) is not none
    or every j in end..peaks.size { not are_paired(peaks[first], peaks[j]) }
  decreases later
  claim partner_in(peaks, first, later, slots, slot) == partner_in(peaks, first, end, slots, slot)

  if end < later {
    no_more_partners(peaks, first, end, later - 1, slots, slot)
    no_more_partners(peaks, first, end, later - 1, slots, slots - 1)
  }
}

proof fn search_goes_on<partners>(
  before: [[u32; lanes]; partners],
  after: [[u32; lanes]; partners],
  peaks: [Peak],
  first: Int,
  distance: Int,
  apart: [u32; lanes],
) {
  require is_in_time_order(peaks), first >= 0, distance > 0
  require has_partners<partners>(before, peaks, first, distance),
    has_taken<partners>(before, after, apart)
  require every k in 0..lanes { compares(peaks, first + k, first + k + distance, apart[k]) }
  require any k in 0..lanes { is_soon_enough(apart[k]) }
  claim has_partners<partners>(after, peaks, first, distance + 1)
  claim cant_wrap(peaks, first, distance + 1)

  prove every slot in 0..partners {
    every k in 0..lanes {
      after[slot][k] == apart_in(peaks, first + k, first + k + distance + 1, partners, slot)
    }
  } by {
    one_more_peak(peaks, first + k, first + k + distance, partners, slot)
  }

  if range_list(0, lanes).first_where(k => 0 <= k < lanes and is_soon_enough(apart[k]))
      is some(near) {
    times_compare(peaks, first, first + near)
    times_compare(peaks, first + near + distance, first + lanes + distance)
    prove every k in 0..lanes {
      time_of(peaks, first + k + distance + 1) - time_of(peaks, first + k) <= 32 * out_of_reach
    } by {
      times_compare(peaks, first, first + k)
      times_compare(peaks, first + k + distance + 1, first + lanes + distance)
    }
  }
}

proof fn search_is_over<partners>(
  found: [[u32; lanes]; partners],
  peaks: [Peak],
  first: Int,
  distance: Int,
  apart: [u32; lanes],
) {
  require is_in_time_order(peaks), first >= 0, distance > 0, partners > 0
  require has_partners<partners>(found, peaks, first, distance)
  require every k in 0..lanes { compares(peaks, first + k, first + k + distance, apart[k]) }
  require every k in 0..lanes {
    found[partners - 1][k] != missing or not is_soon_enough(apart[k])
  }

  claim has_partners<partners>(found, peaks, first, peaks.size)

  prove every slot in 0..partners {
    every k in 0..lanes {
      found[slot][k] == apart_in(peaks, first + k, first + k + peaks.size, partners, slot)
    }
  } by {
    if first + k < peaks.size {
      if distance <= peaks.size {
        no_more_partners(
          peaks,
          first + k,
          first + k + distance,
          first + k + peaks.size,
          partners,
          slot,
        )
      } else {
        no_more_partners(
          peaks,
          first + k,
          first + k + peaks.size,
          first + k + distance,
          partners,
          slot,
        )
      }
    }
  }
}

proof fn hash_is_plain(peaks: [Peak], first: Int, slots: Int, slot: Int) {
  require 0 <= first < peaks.size, 0 <= slot < slots

  spec apart = apart_in(peaks, first, first + peaks.size, slots, slot)
  claim 0 <= apart <= missing and 0 <= key_of(peaks, first) < 1 << 32
  claim hash_in(peaks, first, slots, slot)
    == if apart == missing { missing } else { hash_of(u32(key_of(peaks, first)), u32(apart)) }

  no_more_partners(peaks, first, peaks.size, first + peaks.size, slots, slot)
  prove key_of(peaks, first) % 256 == peaks[first].bin()
  if partner_in(peaks, first, peaks.size, slots, slot) is some(partner) {
    prove apart / 4096 % 64 == gap_between(peaks[first], partner) - 4
    prove hash_of(u32(key_of(peaks, first)), u32(apart)) == pair_hash(peaks[first], partner)
  }
}

// The peaks from `end` on have no keys.
proof fn far_peaks_dont_matter(peaks: [Peak], end: Int, first: Int, slots: Int, slot: Int) {
  require 0 <= first < end <= peaks.size, 0 <= slot < slots
  require end == peaks.size or peaks[end].tick() >= peaks[first].tick() + out_of_reach

  spec hash = hash_in(peaks[..end], first, slots, slot)
  claim hash == missing or begins_pair(peaks[first], peaks, hash)
  claim if is_in_time_order(peaks) { hash == hash_in(peaks, first, slots, slot) }

  prove peaks[..end][first + 1..end] == peaks[first + 1..end]
  prove partner_in(peaks[..end], first, end, slots, slot)
    == partner_in(peaks, first, end, slots, slot)
  if is_in_time_order(peaks) { no_more_partners(peaks, first, end, peaks.size, slots, slot) }
}

pub proof fn earlier_peaks_dont_matter(
  peaks: [Peak],
  start: Int,
  first: Int,
  slots: Int,
  slot: Int,
) {
  require 0 <= start, 0 <= first, start + first < peaks.size
  claim hash_in(peaks[start..], first, slots, slot) == hash_in(peaks, start + first, slots, slot)

  prove peaks[start..][first + 1..] == peaks[start + first + 1..]
  prove partner_in(peaks[start..], first, peaks.size - start, slots, slot)
    == partner_in(peaks, start + first, peaks.size, slots, slot)
}

pub proof fn missing_come_last(peaks: [Peak], first: Int, slots: Int, slot: Int, later: Int) {
  require 0 <= slot <= later, hash_in(peaks, first, slots, slot) >= missing
  claim hash_in(peaks, first, slots, later) == missing
}
