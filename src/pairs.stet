// Pairs each peak with a few that soon follow it, and hashes each pair.
//
// A hash is made from the first peak's pitch (8 bits), the step in pitch to the second (7 bits) and
// the time gap between them (6 bits). Different pairs never have the same hash.
import masks
import ./peaks { Peak, ticks_in_frame }
import ./tiles { lanes }

pub const hash_bits = 21

pub type Hash = u32 where it < 1 << hash_bits

// Noise adds peaks to a broadcast, which would crowd out the partners that the library chose. So
// more pairs are looked up than are stored.
pub const stored_partners = 3
pub const sought_partners = 6

const min_gap = 4  // In frames. Peaks that are any closer are mostly parts of one note.
pub const max_gap = min_gap + 63
const max_step = 63  // In bins.

// Stands in for the hash of a partner that a peak doesn't have.
pub const missing: u32 = 1 << hash_bits

// The hashes of 16 peaks, which are in the lanes. In each lane, any that are missing come last.
pub type Hashes<partners> = [[u32; lanes]; partners]

// A key has a peak's time above nine bits for its pitch, so that one subtraction compares both.
const pitch_bits = 9
const min_ticks = min_gap * ticks_in_frame - ticks_in_frame / 2
const gap_ticks = (max_gap + 1 - min_gap) * ticks_in_frame
const out_of_reach = min_ticks + gap_ticks + 1

// Hashes the pairs that begin with the first `count` peaks. The peaks are in order.
pub simd fn hash_all<partners>(peaks: [Peak], count: Size, edit hashes: List<Hashes<partners>>) {
  keys = keys_of(peaks, count)
  hashes.clear()
  for first in 0..count by lanes {
    var anchors = [u32(0); lanes], found = [[missing; lanes]; partners], at = first
    anchors.copy_from(keys[first..first + lanes])
    loop {
      at += 1
      later = keys[at..at + lanes]

      // In a pair, this has the gap less min_ticks, above the step plus max_step.
      var apart = [u32(0); lanes]
      for k in 0..lanes {
        apart[k] = later[k] -% anchors[k] -% ((min_ticks << pitch_bits) - max_step)
      }

      is_open = masks.bitmask_x16(k => {
        (found[partners - 1][k] == missing) & (i32.wrap(apart[k]) < gap_ticks << pitch_bits)
      })

      if is_open == 0 { break }
      var is_pair = [u32(0); lanes]
      for k in 0..lanes {
        is_pair[k] = u32(
          (found[partners - 1][k] == missing)
            & (apart[k] & ~u32((gap_ticks - 1) << pitch_bits) <= 2 * max_step)
        )
      }

      for slot in reverse 1..partners {
        for k in 0..lanes {
          found[slot][k] = if is_pair[k] != 0 { found[slot - 1][k] } else { found[slot][k] }
        }
      }

      for k in 0..lanes {
        found[0][k] = if is_pair[k] != 0 { apart[k] } else { found[0][k] }
      }
    }

    for slot in 0..partners {
      for k in 0..lanes {
        (step, gap) = (found[slot][k] & 127, (found[slot][k] >> (pitch_bits + 3)) & 63)
        hash = scrambled(((anchors[k] & 255) << 13) | (step << 6) | gap)
        found[slot][k] = if (found[slot][k] == missing)
            | (u32(k) >= u32(min(count - first, lanes))) {
          missing
        } else {
          hash
        }
      }
    }

    hashes.push(found)
  }
}

// Returns the keys of `count` peaks and of those within their reach, and then some that are out of
// reach. A long silence is shortened, so that the keys can wrap and still be subtracted.
fn keys_of(peaks: [Peak], count: Size) -> List<u32> {
  last_tick = if count == 0 { 0 } else { peaks[count - 1].tick() + out_of_reach }
  var end = count
  while end < peaks.size and peaks[end].tick() < last_tick { end += 1 }

  var keys = List.filled(end, u32(0)), time = u32(0), previous = 0
  for i, peak in peaks[..end] {
    time +%= u32(min(peak.tick() - previous, out_of_reach)) << pitch_bits
    keys[i] = time | peak.bin()
    previous = peak.tick()
  }

  for _ in 0..2 * lanes {
    time +%= out_of_reach << pitch_bits
    keys.push(time)
  }

  keys
}

// Spreads similar pairs over the top bits, which choose a bucket.
fn scrambled(pair: Hash) -> Hash {
  claim ((result *% 0x0b_2f51) & ((1 << hash_bits) - 1)) == pair by bits  // It can be undone.

  (pair *% 0x17_79b1) & ((1 << hash_bits) - 1)
}
