// Pairs each peak with a few that soon follow it, and hashes each pair.
//
// A hash is made from the first peak's pitch (8 bits), the step in pitch to the second (7 bits) and
// the time gap between them (6 bits). Different pairs never have the same hash.
import ./peaks { Peak, ticks_in_frame }

pub const hash_bits = 21

pub type Hash = u32 where it < 1 << hash_bits

// Noise adds peaks to a broadcast, which would crowd out the partners that the library chose. So
// more pairs are looked up than are stored.
pub const stored_partners = 3
pub const sought_partners = 6

const min_gap = 4  // In frames. Peaks that are any closer are mostly parts of one note.
const max_gap = min_gap + 63
const max_step = 63  // In bins.

// Calls `visit` with the hash of each pair that begins with peaks[first]. The peaks are in order.
pub inline fn each_hash(peaks: [Peak], first: Size, partners: Size, visit: fn(Hash)) {
  anchor = peaks[first]
  var found = 0
  for partner in peaks[first + 1..] {
    gap = (partner.tick() - anchor.tick() + ticks_in_frame / 2) / ticks_in_frame
    if gap > max_gap or found == partners { break }
    step = Int(partner.bin()) - anchor.bin()
    if gap >= min_gap and step.abs() <= max_step {
      visit(scrambled(u32((Int(anchor.bin()) << 13) | ((step + max_step) << 6) | (gap - min_gap))))
      found += 1
    }
  }
}

// Spreads similar pairs over the top bits, which choose a bucket.
fn scrambled(pair: Hash) -> Hash {
  claim ((result *% 0x0b_2f51) & ((1 << hash_bits) - 1)) == pair by bits  // It can be undone.

  (pair *% 0x17_79b1) & ((1 << hash_bits) - 1)
}
