// Pairs each peak with a few that soon follow it, and hashes each pair.
//
// A hash is made from the first peak's pitch (8 bits), the step in pitch to the second (7 bits) and
// the time gap between them (6 bits). Different pairs never have the same hash.
part proofs/pairs

import masks
import ./peaks { Peak, ticks_in_frame }
import ./tiles { lanes }

pub const hash_bits = 21

pub type Hash = u32 where it < 1 << hash_bits

// Noise adds peaks to a broadcast, which would crowd out the partners that the library chose. So
// more pairs are looked up than are stored.
pub const stored_partners = 3
pub const sought_partners = 6

const min_gap = 4  // In frames. Peaks that are any closer are mostly parts of one note.
pub const max_gap = min_gap + 63
const max_step = 63  // In bins.

// Stands in for the hash of a partner that a peak doesn't have.
pub const missing: u32 = 1 << hash_bits

// The hashes of 16 peaks, which are in the lanes. In each lane, any that are missing come last.
pub type Hashes<partners> = [[u32; lanes]; partners]

// In frames, to the nearest.
spec fn gap_between(first: Peak, second: Peak) -> Int {
  (second.tick() - first.tick() + 4).floor_div(8)
}

pub spec fn are_paired(first: Peak, second: Peak) -> Bool {
  4 <= gap_between(first, second) <= 67 and -63 <= Int(second.bin()) - first.bin() <= 63
}

pub spec fn pair_hash(first: Peak, second: Peak) -> Int {
  opaque
  step = Int(second.bin()) - first.bin()
  pair = first.bin() * 8192 + (step + 63) * 64 + gap_between(first, second) - 4
  (pair * 0x17_79b1).floor_mod(1 << 21)
}

// A peak's slots hold its earliest partners, in reverse. Only those before `end` are looked at.
spec fn partner_in(peaks: [Peak], first: Int, end: Int, slots: Int, slot: Int) -> Peak? {
  opaque
  if not (0 <= first < min(end, peaks.size)) { return none }
  partners = peaks[first + 1..min(end, peaks.size)].filter(peak => are_paired(peaks[first], peak))
  taken = min(partners.size, slots)
  if 0 <= slot < taken { partners[taken - 1 - slot] } else { none }
}

pub spec fn hash_in(peaks: [Peak], first: Int, slots: Int, slot: Int) -> Int {
  some(partner) = partner_in(peaks, first, peaks.size, slots, slot) else return missing
  if 0 <= first < peaks.size { pair_hash(peaks[first], partner) } else { missing }
}

// Whether this is the hash of a pair that begins with `first`, and ends with one of the peaks.
pub spec fn begins_pair(first: Peak, peaks: [Peak], hash: Int) -> Bool {
  any second in peaks {
    are_paired(first, second) and hash == pair_hash(first, second)
  }
}

pub spec fn has_hashes<partners>(hashes: [Hashes<partners>], peaks: [Peak], count: Int) -> Bool {
  count <= hashes.size * lanes and every i in 0..count {
    every slot in 0..partners {
      hashes[i / lanes][slot][i % lanes] == hash_in(peaks, i, partners, slot)
    }
  }
}

pub spec fn are_real<partners>(hashes: [Hashes<partners>], peaks: [Peak], count: Int) -> Bool {
  count <= min(peaks.size, lanes * hashes.size) and every i in 0..count {
    every slot in 0..partners {
      hash = hashes[i / lanes][slot][i % lanes]
      hash == missing or begins_pair(peaks[i], peaks, hash)
    }
  }
}

pub spec fn is_in_time_order(peaks: [Peak]) -> Bool {
  every j in 0..peaks.size {
    every i in 0..j { peaks[i].tick() <= peaks[j].tick() }
  }
}

// A key has a peak's time above nine bits for its pitch, so that one subtraction compares both.
const pitch_bits = 9
const min_ticks = min_gap * ticks_in_frame - ticks_in_frame / 2
const gap_ticks = (max_gap + 1 - min_gap) * ticks_in_frame
const out_of_reach = min_ticks + gap_ticks + 1

// Hashes the pairs that begin with the first `count` peaks. The peaks are in order.
pub simd fn hash_all<partners>(peaks: [Peak], count: Size, edit hashes: List<Hashes<partners>>) {
  claim count <= peaks.size and hashes.size == count.ceil_div(lanes)

  // Each peak gets the hashes of its earliest partners, as the plain definition has them.
  claim if is_in_time_order(peaks) { has_hashes<partners>(hashes, peaks, count) }

  // Whatever their order, no hash is made up.
  claim are_real<partners>(hashes, peaks, count)

  keys = keys_of(peaks, count)
  spec near = peaks[..keys.size - 2 * lanes]
  hashes.clear()
  for first in 0..count by lanes {
    anchors = keys[first..first + lanes]
    wanted = u32(min(count - first, lanes))
    found = nearest_partners<partners>(keys, first, proof_only(near))
    hashes.push(hashes_from<partners>(anchors, found, wanted))
    prove every k in 0..wanted {
      every slot in 0..partners {
        hashes[first / lanes][slot][k] == hash_in(near, first + k, partners, slot)
      }
    } by {
      hash_is_plain(near, first + k, partners, slot)
    }

    prove has_hashes<partners>(hashes, near, min(first + lanes, count))
  }

  prove every i in 0..count {
    every slot in 0..partners {
      hash = hash_in(near, i, partners, slot)
      (hash == missing or begins_pair(peaks[i], peaks, hash))
        and if is_in_time_order(peaks) { hash == hash_in(peaks, i, partners, slot) }
    }
  } by {
    far_peaks_dont_matter(peaks, near.size, i, partners, slot)
  }
}

// Only the first `wanted` lanes are hashed.
inline fn hashes_from<partners>(
  anchors: [u32],
  aparts: Hashes<partners>,
  wanted: u32,
) -> Hashes<partners> {
  claim every slot in 0..partners {
    every k in 0..lanes {
      apart = aparts[slot][k]
      result[slot][k]
        == if apart != missing and k < wanted { hash_of(anchors[k], apart) } else { missing }
    }
  }

  var found = aparts
  for slot in 0..partners {
    for k in 0..lanes {
      apart = aparts[slot][k]
      hash = hash_of(anchors[k], apart)
      found[slot][k] = if (apart != missing) & (u32(k) < wanted) { hash } else { missing }
    }
  }

  found
}

// Returns how far each of the 16 keys from `first` is from each of its partners. That has the gap
// in ticks, less min_ticks, above the step in pitch, plus max_step.
inline fn nearest_partners<partners>(
  keys: [u32],
  first: Size,
  peaks: ProofOnly<List<Peak>>,
) -> [[u32; lanes]; partners] {
  proved require are_keys_of(keys, peaks)
  claim has_partners<partners>(result, peaks, first, peaks.size)

  var found = [[missing; lanes]; partners], distance: Size = 0
  anchors = keys[first..first + lanes]
  loop {
    // Each lane has its partners among the keys that it has been compared with.
    invariant has_partners<partners>(found, peaks, first, distance + 1)
    invariant cant_wrap(peaks, first, distance + 1)

    distance += 1
    later = keys[first + distance..first + distance + lanes]
    var apart = [u32(0); lanes]
    for k in 0..lanes { apart[k] = apart_of(anchors[k], later[k]) }
    prove every k in 0..lanes { compares(peaks, first + k, first + k + distance, apart[k]) } by {
      keys_compare(peaks, first + k, first + k + distance, anchors[k], later[k])
    }

    last = found[partners - 1]
    if masks.bitmask_x16(k => (last[k] == missing) & is_soon_enough(apart[k])) == 0 {
      proof search_is_over<partners>(found, peaks, first, distance, apart)
      return found
    }

    spec before = found
    take_partners<partners>(edit found, apart)
    proof search_goes_on<partners>(before, found, peaks, first, distance, apart)
  }
}

// A new partner pushes the lane's others along.
inline fn take_partners<partners>(edit found: [[u32; lanes]; partners], apart: [u32; lanes]) {
  claim has_taken<partners>(old found, found, apart)

  last = found[partners - 1]
  var is_taken = [u32(0); lanes]
  for k in 0..lanes { is_taken[k] = u32((last[k] == missing) & is_pair(apart[k])) }
  for slot in reverse 0..partners {
    newer = if slot == 0 { apart } else { found[slot - 1] }
    for k in 0..lanes {
      found[slot][k] = if is_taken[k] != 0 { newer[k] } else { found[slot][k] }
    }
  }
}

inline fn apart_of(anchor: u32, later: u32) -> u32 {
  later -% anchor -% ((min_ticks << pitch_bits) - max_step)
}

inline fn is_soon_enough(apart: u32) -> Bool { i32.wrap(apart) < gap_ticks << pitch_bits }

// A gap or a step that's too small has wrapped, and so is too large.
inline fn is_pair(apart: u32) -> Bool {
  apart & ~u32((gap_ticks - 1) << pitch_bits) <= 2 * max_step
}

inline fn hash_of(anchor: u32, apart: u32) -> Hash {
  spec pair = anchor % 256 * 8192 + apart % 128 * 64 + apart / 4096 % 64
  claim result == pair * 0x17_79b1 % (1 << 21) by bits

  gap = (apart >> pitch_bits) / ticks_in_frame
  scrambled(((anchor & 255) << 13) | ((apart & 127) << 6) | (gap & 63))
}

// Returns the keys of `count` peaks and of those within their reach, and then some that are out of
// reach. A long silence is shortened, so that the keys can wrap and still be subtracted.
fn keys_of(peaks: [Peak], count: Size) -> List<u32> {
  spec reached = result.size - 2 * lanes
  claim count <= reached <= peaks.size and are_keys_of(result, peaks[..reached])
  claim count == 0
    or reached == peaks.size
    or peaks[reached].tick() >= peaks[count - 1].tick() + out_of_reach

  last_tick = if count == 0 { 0 } else { peaks[count - 1].tick() + out_of_reach }
  var end = count
  while end < peaks.size and peaks[end].tick() < last_tick { end += 1 }

  var keys = List.filled(end, u32(0)), time = u32(0), previous = 0
  spec near = peaks[..end]
  for i, peak in peaks[..end] {
    invariant keys.size == end and previous == if i == 0 { 0 } else { near[i - 1].tick() }
    invariant is_in_time_order(near[..i])
    invariant time == (time_of(near, i - 1) * 512).floor_mod(1 << 32)
    invariant every j in 0..i { keys[j] == key_of(near, j) }

    time +%= u32(min(peak.tick() - previous, out_of_reach)) << pitch_bits
    prove time == (time_of(near, i) * 512).floor_mod(1 << 32)
    prove time % 512 == 0
    prove time | peak.bin() == time + peak.bin() by bits
    keys[i] = time | peak.bin()
    previous = peak.tick()
  }

  for _ in 0..2 * lanes {
    invariant time == (time_of(near, keys.size - 1) * 512).floor_mod(1 << 32)
    invariant every j in 0..keys.size { keys[j] == key_of(near, j) }

    time +%= out_of_reach << pitch_bits
    keys.push(time)
  }

  keys
}

// Spreads similar pairs over the top bits, which choose a bucket.
fn scrambled(pair: Hash) -> Hash {
  claim ((result *% 0x0b_2f51) & ((1 << hash_bits) - 1)) == pair by bits  // It can be undone.

  (pair *% 0x17_79b1) & ((1 << hash_bits) - 1)
}
