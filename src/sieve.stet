// Looks up a window's pairs in the table, and drops most of the hits that are only chance.
//
// A hit's diagonal is its position in the library less its frame in the window. Within a recording,
// hits with the same diagonal have the same offset. A large library gives tens of thousands of
// hits, so they're counted in cells, by the middle bits of their diagonals, and only those in a
// crowd are kept. Whatever else gets counted in a cell only makes it keep more.
import masks
import sorted/numbers
import ./pairs { Hash, Hashes, sought_partners }
import ./peaks { Peak }
import ./table { Table }
import ./tiles { lanes }

pub const window_frames = 512  // About eight seconds. It has to divide listen's block_unit.

// A match is kept if this many in its window, itself included, are within a frame of its offset.
pub const min_support = 5

const cell_bits = 5
const cell_diagonals = 1 << cell_bits  // How many diagonals in a row share a cell.
const max_cells = 1 << 24
const pieces_ahead = 24  // How early the table's memory is asked for.

// A hit has its diagonal, plus window_frames, above the number of its peak in the window.
pub fn diagonal_of(hit: u64) -> Int { Int(hit >> 16) - window_frames }
pub fn peak_of(hit: u64) -> Size { Int(hit & 0xffff) }

// Whether a pair that begins with `first`, and ends with one of the peaks, is in the library there.
pub spec fn is_found(table: Table, peaks: [Peak], first: Peak, position: Int) -> Bool {
  opaque
  any second in peaks {
    pairs.are_paired(first, second) and table.holds(pairs.pair_hash(first, second), position)
  }
}

pub spec fn is_real_hit(table: Table, peaks: [Peak], hit: u64) -> Bool {
  peak_of(hit) < peaks.size and {
    first = peaks[peak_of(hit)]
    is_found(table, peaks, first, diagonal_of(hit) + first.frame() % window_frames)
  }
}

// A pair's bucket. An entry less `base` is its diagonal. Peaks keep their distance, so a window has
// under a thousand.
data Lookup { start: u32, end: u32, base: u32, peak: u16, frame: u16 }

// Whether each of the bucket's entries that gives a position in the library is a real hit.
spec fn Lookup.is_real(self, table: Table, peaks: [Peak]) -> Bool {
  @peak < peaks.size
    and @frame == peaks[@peak].frame() % window_frames
    and @start <= @end <= table.entries.size
    and every at in @start..@end {
      position = table.entries[at] -% @base +% @frame
      if position < table.frames() { is_found(table, peaks, peaks[@peak], position) }
    }
}

// Whether the hit comes from an entry in the bucket.
spec fn Lookup.gives(self, entries: [u32], frames: u32, hit: u64) -> Bool {
  peak_of(hit) == @peak and any at in @start..min(@end, entries.size) {
    position = entries[at] -% @base +% @frame
    position < frames and diagonal_of(hit) + @frame == position
  }
}

spec fn are_from(hits: [u64], lookups: [Lookup], entries: [u32], frames: u32) -> Bool {
  every hit in hits {
    any lookup in lookups { lookup.gives(entries, frames, hit) }
  }
}

// All but `hits` is only room to work in. The buckets are read in pieces of 16 entries, which can
// run on into the next bucket. Piece i begins at entry starts[i], and is for lookups[owners[i]].
pub type Sieve {
  pub readonly hits: List<u64> = [],
  hashes: List<Hashes<sought_partners>> = [],
  lookups: List<Lookup> = [],
  starts: List<u32> = [],
  owners: List<u32> = [],
  cells: List<u8> = [],
  crowded: List<u8> = [],
}

pub fn Sieve.new() -> Sieve { Sieve {} }

// Looks up the pairs that begin with the first `count` peaks. Afterward `hits` is in order, and has
// every hit that has enough support, or gives it to another.
pub fn Sieve.look_up(edit self, table: Table, peaks: [Peak], count: Size) {
  // No hit is made up.
  claim every hit in @hits { is_real_hit(table, peaks, hit) }

  pairs.hash_all(peaks, count, edit @hashes)
  find_buckets(table, peaks, count, @hashes, edit @lookups)
  pieces = cut_into_pieces(@lookups, edit @starts, edit @owners)
  if table.entries.size >= lanes {
    @sift(table.entries, pieces, table.frames())
  } else {
    @sift(table.entries + List.filled(lanes, u32(0)), pieces, table.frames())
  }

  prove every hit in @hits { is_real_hit(table, peaks, hit) }
  numbers.sort_u64s(edit @hits)
}

fn Sieve.sift(edit self, entries: [u32], pieces: Size, frames: u32) {
  proved require are_pieces(@starts, @owners, pieces, @lookups) and entries.size >= lanes
  claim are_from(@hits, @lookups, entries, frames)

  // With several cells for each hit, few are crowded by chance. Cell c is at c + 1, so that the
  // first and the last can have each other as neighbors.
  cells = min(1 << u64(3 * lanes * pieces).bit_width(), max_cells)
  @cells.clear()
  @cells.grow_to(cells + 3, 1)
  count_hits(entries, @starts[..pieces], @owners[..pieces], @lookups, edit @cells[1..cells + 1])
  (@cells[0], @cells[cells + 1]) = (@cells[cells], @cells[1])

  @crowded.clear()
  @crowded.grow_to((2 * pieces).round_up(8), 0)
  mark_crowded(entries, @starts[..pieces], @owners[..pieces], @lookups, @cells, edit @crowded)

  collect_hits(
    entries,
    frames,
    @starts[..pieces],
    @owners[..pieces],
    @lookups,
    @crowded,
    edit @hits,
  )
}

// Keeps the marked entries that are in their bucket, and have its tag.
fn collect_hits(
  entries: [u32],
  frames: u32,
  starts: [u32],
  owners: [u32],
  lookups: [Lookup],
  crowded: [u8],
  edit hits: List<u64>,
) {
  proved require are_pieces(starts, owners, starts.size, lookups) and entries.size >= lanes
  claim are_from(hits, lookups, entries, frames)

  hits.clear()
  for word in 0..crowded.size / 8 {
    invariant are_from(hits, lookups, entries, frames)

    var bits = crowded.load_le64(8 * word)
    while bits != 0 {
      invariant are_from(hits, lookups, entries, frames)

      place = 64 * word + masks.first_set_bit(bits)
      bits = masks.clear_first_set_bit(bits)
      (start, lookup) = (starts[place / lanes], lookups[owners[place / lanes]])
      at = readable(start, entries) + place % lanes
      position = entries[at] -% lookup.base +% lookup.frame
      if (start <= at) & (at < lookup.end) & (position < frames) {
        hits.push(hit_of(position, lookup))
        prove lookup.gives(entries, frames, hits[hits.size - 1])
      }
    }
  }
}

inline fn hit_of(position: u32, lookup: Lookup) -> u64 {
  claim peak_of(result) == lookup.peak and diagonal_of(result) == Int(position) - lookup.frame

  (u64(Int(position) + window_frames - lookup.frame) << 16) | lookup.peak
}

fn find_buckets(
  table: Table,
  peaks: [Peak],
  count: Size,
  hashes: [Hashes<sought_partners>],
  edit lookups: List<Lookup>,
) {
  proved require pairs.are_real<sought_partners>(hashes, peaks, count)
  claim every lookup in lookups { lookup.is_real(table, peaks) }
  claim lookups.size <= sought_partners << 16

  lookups.clear()
  for peak, anchor in peaks[..count] {
    invariant lookups.size <= sought_partners * min(peak, 1 << 16)

    frame = u16(anchor.frame() % window_frames)
    for row in hashes[peak / lanes] {
      bucket = table.bucket_for(Hash.of(row[peak % lanes]) else break)
      lookups.push(Lookup {
        start: bucket.start,
        end: bucket.end,
        base: bucket.tag +% frame,
        peak: u16(peak),
        frame,
      })
    }
  }
}

spec fn are_pieces(starts: [u32], owners: [u32], count: Int, lookups: [Lookup]) -> Bool {
  count <= min(starts.size, owners.size) and every piece in 0..count {
    owners[piece] < lookups.size and lookups[owners[piece]].start <= starts[piece]
  }
}

// Returns how many pieces there are. The lists may be longer.
simd fn cut_into_pieces(lookups: [Lookup], edit starts: List<u32>, edit owners: List<u32>) -> Size {
  proved require lookups.size < 1 << 32 and every lookup in lookups { lookup.start <= lookup.end }
  claim are_pieces(starts, owners, result, lookups)

  room = lookups.sum(lookup => Int(lookup.end - lookup.start)) / lanes + lookups.size + lanes
  starts.grow_to(room, 0)
  owners.grow_to(room, 0)

  // Sixteen are written at a time, and the next bucket's overwrite those that weren't wanted.
  var count: Size = 0
  for number, lookup in lookups {
    var start = Int(lookup.start)
    loop {
      var row = [u32(0); lanes]
      for k in 0..lanes { row[k] = u32.wrap(start) +% u32(lanes * k) }
      starts[count..count + lanes].copy_from(row)
      owners[count..count + lanes].copy_from([u32.wrap(number); lanes])
      count += min((lookup.end - start + lanes - 1) / lanes, lanes)
      start += lanes * lanes
      if start >= lookup.end { break }
    }
  }

  count
}

// A piece that would run past the end of the table is read from a little earlier.
inline fn readable(start: u32, entries: [u32]) -> Int { min(Int(start), entries.size - lanes) }

inline fn diagonals(entries: [u32], start: u32, lookup: Lookup) -> [u32; lanes] {
  piece = entries[readable(start, entries)..][..lanes]
  var row = [u32(0); lanes]
  for k in 0..lanes { row[k] = piece[k] -% lookup.base }
  row
}

// A cell begins as 1 and is doubled for each hit, so it stays at 0 from the eighth.
simd fn count_hits(
  entries: [u32],
  starts: [u32],
  owners: [u32],
  lookups: [Lookup],
  edit cells: [u8],
) {
  require cells.size.is_power_of_two(), cells.size <= max_cells, owners.size == starts.size

  mask = u32(cells.size - 1)
  for number, start in starts {
    if number + pieces_ahead < starts.size {
      entries.prefetch(starts[number + pieces_ahead])
      entries.prefetch(Int(starts[number + pieces_ahead]) + lanes - 1)
    }

    piece = entries[readable(start, entries)..][..lanes]
    base = lookups[owners[number]].base
    for k in 0..lanes {
      edit cell = cells[((piece[k] -% base) >> cell_bits) & mask]
      cell = cell +% cell
    }
  }
}

// Sets a bit for each entry that may have enough hits within two diagonals. That's as far as it
// has to look, since a hit is still needed if it only supports one on the next diagonal.
simd fn mark_crowded(
  entries: [u32],
  starts: [u32],
  owners: [u32],
  lookups: [Lookup],
  cells: [u8],
  edit crowded: [u8],
) {
  require 4 <= cells.size <= max_cells + 3,
    owners.size == starts.size,
    crowded.size >= 2 * starts.size

  mask = u32(cells.size - 4)
  for number, start in starts {
    row = diagonals(entries, start, lookups[owners[number]])
    var three = [u32(0); lanes]
    for k in 0..lanes {
      three[k] = cells.load_le32(Int((row[k] >> cell_bits) & mask))
    }

    crowded.store_le16(2 * number, masks.bitmask_x16(k => is_crowded(row[k], three[k])))
  }
}

// `three` has the diagonal's cell in its second byte, between the cells on each side. Multiplying
// two cells adds their counts.
inline fn is_crowded(diagonal: u32, three: u32) -> Bool {
  place = diagonal & (cell_diagonals - 1)
  near = if place < 2 { three } else if place >= cell_diagonals - 2 { three >> 16 } else { 1 }
  ((three >> 8) *% near) & ((1 << min_support) - 1) == 0
}
