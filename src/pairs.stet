// Pairs each peak with a few that soon follow it, and hashes each pair.
//
// A hash is made from the first peak's pitch (8 bits), the step in pitch to the second (7 bits) and
// the time gap between them (6 bits). Different pairs never have the same hash.
import masks
import ./peaks { Peak, ticks_in_frame }
import ./tiles { lanes }

pub const hash_bits = 21

pub type Hash = u32 where it < 1 << hash_bits

// Noise adds peaks to a broadcast, which would crowd out the partners that the library chose. So
// more pairs are looked up than are stored.
pub const stored_partners = 3
pub const sought_partners = 6

const min_gap = 4  // In frames. Peaks that are any closer are mostly parts of one note.
pub const max_gap = min_gap + 63
const max_step = 63  // In bins.

// Stands in for the hash of a partner that a peak doesn't have.
pub const missing: u32 = 1 << hash_bits

// The hashes of 16 peaks, which are in the lanes. In each lane, any that are missing come last.
pub type Hashes<partners> = [[u32; lanes]; partners]

// A key has a peak's time above nine bits for its pitch, so that one subtraction compares both.
const pitch_bits = 9
const min_ticks = min_gap * ticks_in_frame - ticks_in_frame / 2
const gap_ticks = (max_gap + 1 - min_gap) * ticks_in_frame
const out_of_reach = min_ticks + gap_ticks + 1

// Hashes the pairs that begin with the first `count` peaks. The peaks are in order.
pub simd fn hash_all<partners>(peaks: [Peak], count: Size, edit hashes: List<Hashes<partners>>) {
  keys = keys_of(peaks, count)
  hashes.clear()
  for first in 0..count by lanes {
    anchors = keys[first..first + lanes]
    wanted = u32(min(count - first, lanes))
    var found = nearest_partners<partners>(keys[first..])
    for slot in 0..partners {
      for k in 0..lanes {
        apart = found[slot][k]
        hash = hash_of(anchors[k], apart)
        found[slot][k] = if (apart != missing) & (u32(k) < wanted) { hash } else { missing }
      }
    }

    hashes.push(found)
  }
}

// Returns how far each of the first 16 keys is from each of its partners. That has the gap in
// ticks, less min_ticks, above the step in pitch, plus max_step.
inline fn nearest_partners<partners>(keys: [u32]) -> [[u32; lanes]; partners] {
  var found = [[missing; lanes]; partners], distance: Size = 0
  loop {
    distance += 1
    later = keys[distance..distance + lanes]
    var apart = [u32(0); lanes], is_taken = [u32(0); lanes]
    for k in 0..lanes {
      apart[k] = later[k] -% keys[k] -% ((min_ticks << pitch_bits) - max_step)
    }

    last = found[partners - 1]
    if masks.bitmask_x16(k => (last[k] == missing) & is_soon_enough(apart[k])) == 0 { return found }

    // A new partner pushes the lane's others along.
    for k in 0..lanes { is_taken[k] = u32((last[k] == missing) & is_pair(apart[k])) }
    for slot in reverse 0..partners {
      newer = if slot == 0 { apart } else { found[slot - 1] }
      for k in 0..lanes {
        found[slot][k] = if is_taken[k] != 0 { newer[k] } else { found[slot][k] }
      }
    }
  }
}

inline fn is_soon_enough(apart: u32) -> Bool { i32.wrap(apart) < gap_ticks << pitch_bits }

// A gap or a step that's too small has wrapped, and so is too large.
inline fn is_pair(apart: u32) -> Bool {
  apart & ~u32((gap_ticks - 1) << pitch_bits) <= 2 * max_step
}

inline fn hash_of(anchor: u32, apart: u32) -> Hash {
  gap = (apart >> pitch_bits) / ticks_in_frame
  scrambled(((anchor & 255) << 13) | ((apart & 127) << 6) | (gap & 63))
}

// Returns the keys of `count` peaks and of those within their reach, and then some that are out of
// reach. A long silence is shortened, so that the keys can wrap and still be subtracted.
fn keys_of(peaks: [Peak], count: Size) -> List<u32> {
  last_tick = if count == 0 { 0 } else { peaks[count - 1].tick() + out_of_reach }
  var end = count
  while end < peaks.size and peaks[end].tick() < last_tick { end += 1 }

  var keys = List.filled(end, u32(0)), time = u32(0), previous = 0
  for i, peak in peaks[..end] {
    time +%= u32(min(peak.tick() - previous, out_of_reach)) << pitch_bits
    keys[i] = time | peak.bin()
    previous = peak.tick()
  }

  for _ in 0..2 * lanes {
    time +%= out_of_reach << pitch_bits
    keys.push(time)
  }

  keys
}

// Spreads similar pairs over the top bits, which choose a bucket.
fn scrambled(pair: Hash) -> Hash {
  claim ((result *% 0x0b_2f51) & ((1 << hash_bits) - 1)) == pair by bits  // It can be undone.

  (pair *% 0x17_79b1) & ((1 << hash_bits) - 1)
}
