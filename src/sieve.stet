// Looks up a window's pairs in the table, and drops most of the hits that are only chance.
//
// A hit's diagonal is its position in the library less its frame in the window. Within a recording,
// hits with the same diagonal have the same offset. A large library gives tens of thousands of
// hits, so they're counted in cells, by the middle bits of their diagonals, and only those in a
// crowd are kept. Whatever else gets counted in a cell only makes it keep more.
part proofs/sieve

import masks
import sorted/numbers
import ./pairs { Hash, Hashes, sought_partners }
import ./peaks { Peak }
import ./table { Bucket, Table }
import ./tiles { lanes }

pub const window_frames = 512  // About eight seconds. It has to divide listen's block_unit.

// A match is kept if this many in its window, itself included, are within a frame of its offset.
pub const min_support = 5

const cell_bits = 5
const cell_diagonals = 1 << cell_bits  // How many diagonals in a row share a cell.
const max_cells = 1 << 24
const pieces_ahead = 24  // How early the table's memory is asked for.

// A hit has its diagonal, plus window_frames, above the number of its peak in the window.
pub fn diagonal_of(hit: u64) -> Int { Int(hit >> 16) - window_frames }
pub fn peak_of(hit: u64) -> Size { Int(hit & 0xffff) }

// Whether a pair that begins with `first`, and ends with one of the peaks, is in the library there.
pub spec fn is_found(table: Table, peaks: [Peak], first: Peak, position: Int) -> Bool {
  opaque
  any second in peaks {
    pairs.are_paired(first, second) and table.holds(pairs.pair_hash(first, second), position)
  }
}

pub spec fn is_real_hit(table: Table, peaks: [Peak], hit: u64) -> Bool {
  peak_of(hit) < peaks.size and {
    first = peaks[peak_of(hit)]
    is_found(table, peaks, first, diagonal_of(hit) + first.frame() % window_frames)
  }
}

spec data Hit { peak: Int, diagonal: Int }

// The hits of the first `count` peaks, with no sieve.
spec fn plain_hits(table: Table, peaks: [Peak], count: Int) -> [Hit] {
  decreases count

  if not (0 < count <= peaks.size) { return [] }
  plain_hits(table, peaks, count - 1) + hits_of_peak(table, peaks, count - 1, sought_partners)
}

spec fn hits_of_peak(table: Table, peaks: [Peak], peak: Int, slots: Int) -> [Hit] {
  decreases slots

  if slots <= 0 or not (0 <= peak < peaks.size) { return [] }
  frame = peaks[peak].frame() % window_frames
  positions = table.positions(pairs.hash_in(peaks, peak, sought_partners, slots - 1))
  hits_of_peak(table, peaks, peak, slots - 1)
    + positions.map(position => Hit { peak, diagonal: Int(position) - frame })
}

// Whether `kept` has each hit that's one of five within two diagonals of it.
spec fn has_crowds(kept: [u64], all: [Hit]) -> Bool {
  every hit in all {
    if all.count(other => (other.diagonal - hit.diagonal).abs() <= 2) >= 5 {
      any packed in kept {
        peak_of(packed) == hit.peak and diagonal_of(packed) == hit.diagonal
      }
    }
  }
}

// A pair's bucket. An entry less `base` is its diagonal. Peaks keep their distance, so a window has
// under a thousand.
data Lookup { start: u32, end: u32, base: u32, peak: u16, frame: u16 }

// All but `hits` is only room to work in. The buckets are read in pieces of 16 entries, which can
// run on into the next bucket. Piece i begins at entry starts[i], and is for lookups[owners[i]].
pub type Sieve {
  pub readonly hits: List<u64> = [],
  hashes: List<Hashes<sought_partners>> = [],
  lookups: List<Lookup> = [],
  starts: List<u32> = [],
  owners: List<u32> = [],
  cells: List<u8> = [],
  crowded: List<u8> = [],
}

pub fn Sieve.new() -> Sieve { Sieve {} }

// Looks up the pairs that begin with the first `count` peaks. Afterward `hits` is in order, and has
// every hit that has enough support, or gives it to another.
pub fn Sieve.look_up(edit self, table: Table, peaks: [Peak], count: Size) {
  // No hit is made up.
  claim every hit in @hits { is_real_hit(table, peaks, hit) }

  // No hit that matters is dropped.
  claim if pairs.is_in_time_order(peaks) { has_crowds(@hits, plain_hits(table, peaks, count)) }

  pairs.hash_all(peaks, count, edit @hashes)
  find_buckets(table, peaks, count, @hashes, edit @lookups)
  pieces = cut_into_pieces(@lookups, edit @starts, edit @owners)
  if table.entries.size >= lanes {
    @sift(table.entries, pieces, table.frames())
  } else {
    padded = table.entries + List.filled(lanes, u32(0))
    proof padding_adds_no_hits(@lookups, table.entries, padded, table.frames())
    @sift(padded, pieces, table.frames())
  }

  prove every hit in @hits { is_real_hit(table, peaks, hit) }
  numbers.sort_u64s(edit @hits)
}

// Like `look_up`, but finds only the hits on the diagonals low..=high. It needs no sieve, and takes
// little longer if a pair is in the library a thousand times.
pub fn Sieve.look_between(
  edit self,
  table: Table,
  peaks: [Peak],
  count: Size,
  low: Int,
  high: Int,
) {
  claim every hit in @hits { is_real_hit(table, peaks, hit) }

  pairs.hash_all(peaks, count, edit @hashes)
  find_buckets(table, peaks, count, @hashes, edit @lookups)
  @hits.clear()
  for lookup in @lookups {
    // A bucket is in order of tag, and then of position.
    tag = lookup.base -% lookup.frame
    bucket = table.entries[lookup.start..lookup.end]
    first = Int(tag) + max(low + lookup.frame, 0)
    for entry in bucket[bucket.partition_point(entry => entry < first)..] {
      position = entry -% lookup.base +% lookup.frame
      if position > high + lookup.frame or position >= table.frames() { break }
      @hits.push(hit_of(position, lookup))
    }
  }

  numbers.sort_u64s(edit @hits)
}

fn Sieve.sift(edit self, entries: [u32], pieces: Size, frames: u32) {
  proved require are_pieces(@starts, @owners, pieces, @lookups) and entries.size >= lanes
  proved require every lookup in @lookups { lookup.start <= lookup.end <= entries.size }
  claim @lookups == old @lookups and are_from(@hits, @lookups, entries, frames)
  claim has_crowds(@hits, hits_in(@lookups, entries, frames))

  spec (starts, owners) = (@starts[..pieces], @owners[..pieces])
  spec values = values_of(entries, starts, owners, @lookups)

  // With several cells for each hit, few are crowded by chance. Cell c is at c + 1, so that the
  // first and the last can have each other as neighbors.
  cells = min(1 << u64(3 * lanes * pieces).bit_width(), max_cells)
  @cells.clear()
  @cells.grow_to(cells + 3, 1)
  count_hits(entries, @starts[..pieces], @owners[..pieces], @lookups, edit @cells[1..cells + 1])
  (@cells[0], @cells[cells + 1]) = (@cells[cells], @cells[1])

  @crowded.clear()
  @crowded.grow_to((2 * pieces).round_up(8), 0)
  mark_crowded(entries, @starts[..pieces], @owners[..pieces], @lookups, @cells, edit @crowded)

  collect_hits(
    entries,
    frames,
    @starts[..pieces],
    @owners[..pieces],
    @lookups,
    @crowded,
    edit @hits,
  )

  proof crowds_are_marked(values, @cells, @crowded)
  proof crowds_are_kept(entries, frames, starts, owners, @lookups, @crowded, @hits)
}

// Keeps the marked entries that are in their bucket, and have its tag.
fn collect_hits(
  entries: [u32],
  frames: u32,
  starts: [u32],
  owners: [u32],
  lookups: [Lookup],
  crowded: [u8],
  edit hits: List<u64>,
) {
  proved require are_inside(starts, owners, lookups) and entries.size >= lanes
  claim are_from(hits, lookups, entries, frames)
  claim every place in 0..64 * (crowded.size / 8) {
    if is_marked(crowded, place) {
      is_collected(hits, entries, frames, starts, owners, lookups, place)
    }
  }

  hits.clear()
  for word in 0..crowded.size / 8 {
    invariant every place in 0..64 * word {
      if is_marked(crowded, place) {
        is_collected(hits, entries, frames, starts, owners, lookups, place)
      }
    }

    var bits = crowded.load_le64(8 * word)
    proof word_has_marks(crowded, word)
    while bits != 0 {
      invariant are_from(hits, lookups, entries, frames)
      invariant every place in 0..64 * (word + 1) {
        if is_marked(crowded, place)
            and not (place >= 64 * word and has_bit(bits, place - 64 * word)) {
          is_collected(hits, entries, frames, starts, owners, lookups, place)
        }
      }

      place = 64 * word + masks.first_set_bit(bits)
      bits = masks.clear_first_set_bit(bits)
      (start, lookup) = (starts[place / lanes], lookups[owners[place / lanes]])
      at = readable(start, entries) + place % lanes
      position = entries[at] -% lookup.base +% lookup.frame
      if (start <= at) & (at < lookup.end) & (position < frames) {
        hits.push(hit_of(position, lookup))
      }
    }
  }
}

inline fn hit_of(position: u32, lookup: Lookup) -> u64 {
  claim peak_of(result) == lookup.peak and diagonal_of(result) == Int(position) - lookup.frame

  (u64(Int(position) + window_frames - lookup.frame) << 16) | lookup.peak
}

fn find_buckets(
  table: Table,
  peaks: [Peak],
  count: Size,
  hashes: [Hashes<sought_partners>],
  edit lookups: List<Lookup>,
) {
  proved require pairs.are_real<sought_partners>(hashes, peaks, count)
  claim every lookup in lookups { lookup.is_real(table, peaks) }
  claim lookups.size <= sought_partners << 16
  spec are_plain = pairs.has_hashes<sought_partners>(hashes, peaks, count)
  claim if are_plain {
    hits_in(lookups, table.entries, table.frames()) == plain_hits(table, peaks, count)
  }

  lookups.clear()
  for peak, anchor in peaks[..count] {
    invariant lookups.size <= sought_partners * min(peak, 1 << 16)
    invariant if are_plain {
      hits_in(lookups, table.entries, table.frames()) == plain_hits(table, peaks, peak)
    }

    frame = u16(anchor.frame() % window_frames)
    for slot, row in hashes[peak / lanes] {
      invariant every lookup in lookups { lookup.is_real(table, peaks) }
      invariant if are_plain {
        hits_in(lookups, table.entries, table.frames())
          == plain_hits(table, peaks, peak) + hits_of_peak(table, peaks, peak, slot)
      }

      some(hash) = Hash.of(row[peak % lanes]) else {
        proof if are_plain { rest_have_no_hits(table, peaks, peak, slot, sought_partners) }
        break
      }

      bucket = table.bucket_for(hash)
      lookup = Lookup {
        start: bucket.start,
        end: bucket.end,
        base: bucket.tag +% frame,
        peak: u16(peak),
        frame,
      }

      // Without this, the proof only just passes.
      proof lookup_is_real(table, peaks, hash, bucket, lookup)
      proof one_more_lookup(lookups, lookup, table.entries, table.frames(), bucket.tag)
      lookups.push(lookup)
    }
  }
}

// Returns how many pieces there are. The lists may be longer.
simd fn cut_into_pieces(lookups: [Lookup], edit starts: List<u32>, edit owners: List<u32>) -> Size {
  proved require lookups.size < 1 << 32 and every lookup in lookups { lookup.start <= lookup.end }
  claim are_pieces(starts, owners, result, lookups)

  room = lookups.sum(lookup => Int(lookup.end - lookup.start)) / lanes + lookups.size + lanes
  starts.grow_to(room, 0)
  owners.grow_to(room, 0)

  // Sixteen are written at a time, and the next bucket's overwrite those that weren't wanted.
  var count: Size = 0
  for number, lookup in lookups {
    invariant pieces_in(starts, owners, count) == pieces_of(lookups, number)

    var start = Int(lookup.start)
    spec first = count
    loop {
      invariant first <= count <= min(starts.size, owners.size)
        and start == lookup.start + lanes * (count - first)
        and start <= lookup.end
      invariant pieces_in(starts, owners, count)
        == pieces_of(lookups, number) + pieces_from(lookup.start, number, count - first)

      spec before = pieces_in(starts, owners, count)
      spec was = count
      var row = [u32(0); lanes]
      for k in 0..lanes { row[k] = u32.wrap(start) +% u32(lanes * k) }
      starts[count..count + lanes].copy_from(row)
      owners[count..count + lanes].copy_from([u32.wrap(number); lanes])
      count += min((lookup.end - start + lanes - 1) / lanes, lanes)
      prove pieces_in(starts, owners, count) == before + pieces_from(start, number, count - was)
      start += lanes * lanes
      if start >= lookup.end { break }
    }
  }

  count
}

// A piece that would run past the end of the table is read from a little earlier.
inline fn readable(start: u32, entries: [u32]) -> Int { min(Int(start), entries.size - lanes) }

inline fn diagonals(entries: [u32], start: u32, lookup: Lookup) -> [u32; lanes] {
  piece = entries[readable(start, entries)..][..lanes]
  var row = [u32(0); lanes]
  for k in 0..lanes { row[k] = piece[k] -% lookup.base }
  row
}

inline fn cell_of(diagonal: u32, mask: u32) -> Int { Int((diagonal >> cell_bits) & mask) }

// A cell begins as 1 and is doubled for each hit, so it stays at 0 from the eighth.
simd fn count_hits(
  entries: [u32],
  starts: [u32],
  owners: [u32],
  lookups: [Lookup],
  edit cells: [u8],
) {
  require cells.size.is_power_of_two(), cells.size <= max_cells, owners.size == starts.size
  proved require every cell in cells { cell == 1 }
  spec values = values_of(entries, starts, owners, lookups)
  claim cells.size == old cells.size and is_mask(cells.size - 1) and has_counts(cells, values)

  mask = u32(cells.size - 1)
  for number, start in starts {
    // The cells have counted every entry of the earlier pieces.
    invariant cells.size == mask + 1 and has_counts(cells, values[..lanes * number])

    if number + pieces_ahead < starts.size {
      entries.prefetch(starts[number + pieces_ahead])
      entries.prefetch(Int(starts[number + pieces_ahead]) + lanes - 1)
    }

    piece = entries[readable(start, entries)..][..lanes]
    base = lookups[owners[number]].base
    for k in 0..lanes {
      spec before = cells
      edit cell = cells[cell_of(piece[k] -% base, mask)]
      cell = cell +% cell
      proof one_more_is_counted(before, cells, values, lanes * number + k)
    }
  }
}

// Sets a bit for each entry that may have enough hits within two diagonals. That's as far as it
// has to look, since a hit is still needed if it only supports one on the next diagonal.
simd fn mark_crowded(
  entries: [u32],
  starts: [u32],
  owners: [u32],
  lookups: [Lookup],
  cells: [u8],
  edit crowded: [u8],
) {
  require 4 <= cells.size <= max_cells + 3,
    owners.size == starts.size,
    crowded.size >= 2 * starts.size
  spec values = values_of(entries, starts, owners, lookups)
  claim crowded.size == old crowded.size and has_marks(crowded, cells, values, values.size)

  mask = u32(cells.size - 4)
  for number, start in starts {
    row = diagonals(entries, start, lookups[owners[number]])
    var three = [u32(0); lanes]
    for k in 0..lanes { three[k] = cells.load_le32(cell_of(row[k], mask)) }

    marks = masks.bitmask_x16(k => is_crowded(row[k], three[k]))

    spec before = crowded
    crowded.store_le16(2 * number, marks)
    proof one_more_is_marked(before, crowded, cells, values, number, marks)
  }
}

// `three` has the diagonal's cell in its second byte, between the cells on each side. Multiplying
// two cells adds their counts.
inline fn is_crowded(diagonal: u32, three: u32) -> Bool {
  place = diagonal & (cell_diagonals - 1)
  near = if place < 2 { three } else if place >= cell_diagonals - 2 { three >> 16 } else { 1 }
  ((three >> 8) *% near) & ((1 << min_support) - 1) == 0
}
