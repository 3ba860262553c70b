// Why the sieve makes up no hit, and drops none that's in a crowd.
part of sieve

// Whether each of the bucket's entries that gives a position in the library is a real hit.
spec fn Lookup.is_real(self, table: Table, peaks: [Peak]) -> Bool {
  opaque
  @peak < peaks.size
    and @frame == peaks[@peak].frame() % window_frames
    and @start <= @end <= table.entries.size
    and every at in @start..@end {
      position = table.entries[at] -% @base +% @frame
      if position < table.frames() { is_found(table, peaks, peaks[@peak], position) }
    }
}

proof fn lookup_is_real(table: Table, peaks: [Peak], hash: Hash, bucket: Bucket, lookup: Lookup) {
  require lookup.peak < peaks.size, lookup.frame == peaks[lookup.peak].frame() % window_frames
  require pairs.begins_pair(peaks[lookup.peak], peaks, hash), bucket == table.bucket_for(hash)
  require lookup.start == bucket.start,
    lookup.end == bucket.end,
    lookup.base == bucket.tag +% lookup.frame
  claim lookup.is_real(table, peaks)
}

// Whether the hit comes from an entry in the bucket.
spec fn Lookup.gives(self, entries: [u32], frames: u32, hit: u64) -> Bool {
  peak_of(hit) == @peak and any at in @start..min(@end, entries.size) {
    position = entries[at] -% @base +% @frame
    position < frames and diagonal_of(hit) + @frame == position
  }
}

spec fn are_from(hits: [u64], lookups: [Lookup], entries: [u32], frames: u32) -> Bool {
  every hit in hits {
    any lookup in lookups { lookup.gives(entries, frames, hit) }
  }
}

spec fn Lookup.hits(self, entries: [u32], frames: u32) -> [Hit] {
  opaque
  if not (@start <= @end <= entries.size) { return [] }
  entries[@start..@end]
    .map(entry => entry -% @base +% @frame)
    .filter(position => position < frames)
    .map(position => Hit { peak: @peak, diagonal: Int(position) - @frame })
}

spec fn hits_in(lookups: [Lookup], entries: [u32], frames: u32) -> [Hit] {
  last = lookups.last() else return []
  hits_in(lookups[..lookups.size - 1], entries, frames) + last.hits(entries, frames)
}

proof fn one_more_lookup(lookups: [Lookup], lookup: Lookup, entries: [u32], frames: u32, tag: u32) {
  require lookup.start <= lookup.end <= entries.size, lookup.base == tag +% lookup.frame

  spec positions = entries[lookup.start..lookup.end]
    .map(entry => entry -% tag)
    .filter(position => position < frames)
  claim hits_in(lookups + [lookup], entries, frames)
    == hits_in(lookups, entries, frames)
      + positions.map(position => Hit { peak: lookup.peak, diagonal: Int(position) - lookup.frame })

  prove entries[lookup.start..lookup.end].map(entry => entry -% lookup.base +% lookup.frame)
    == entries[lookup.start..lookup.end].map(entry => entry -% tag)
}

proof fn rest_have_no_hits(table: Table, peaks: [Peak], peak: Int, slot: Int, slots: Int) {
  require 0 <= slot <= slots, pairs.hash_in(peaks, peak, sought_partners, slot) >= pairs.missing
  decreases slots
  claim hits_of_peak(table, peaks, peak, slots) == hits_of_peak(table, peaks, peak, slot)

  if slot < slots { rest_have_no_hits(table, peaks, peak, slot, slots - 1) }
}

proof fn padding_adds_no_hits(lookups: [Lookup], entries: [u32], padded: [u32], frames: u32) {
  require entries.is_prefix_of(padded),
    every lookup in lookups { lookup.start <= lookup.end <= entries.size }
  decreases lookups.size
  claim hits_in(lookups, padded, frames) == hits_in(lookups, entries, frames)

  if lookups.last() is some(last) {
    padding_adds_no_hits(lookups[..lookups.size - 1], entries, padded, frames)
    prove padded[last.start..last.end] == entries[last.start..last.end]
  }
}

// The pieces cover the buckets.

spec data Piece { start: Int, owner: Int }

spec fn pieces_in(starts: [u32], owners: [u32], count: Int) -> [Piece] {
  range_list(0, min(count, min(starts.size, owners.size)))
    .map(i => Piece { start: starts.get(i) else 0, owner: owners.get(i) else 0 })
}

spec fn pieces_from(start: Int, owner: Int, count: Int) -> [Piece] {
  range_list(0, count).map(i => Piece { start: start + lanes * i, owner })
}

spec fn pieces_of(lookups: [Lookup], count: Int) -> [Piece] {
  decreases count
  claim every piece in result {
    0 <= piece.owner < min(count, lookups.size) and lookups[piece.owner].start <= piece.start
  }

  if not (0 < count <= lookups.size) { return [] }
  last = lookups[count - 1]
  pieces_of(lookups, count - 1)
    + pieces_from(last.start, count - 1, (Int(last.end) - last.start + lanes - 1) / lanes)
}

spec fn are_pieces(starts: [u32], owners: [u32], count: Int, lookups: [Lookup]) -> Bool {
  0 <= count <= min(starts.size, owners.size)
    and pieces_in(starts, owners, count) == pieces_of(lookups, lookups.size)
}

spec fn are_inside(starts: [u32], owners: [u32], lookups: [Lookup]) -> Bool {
  starts.size == owners.size and every piece, start in starts {
    owners[piece] < lookups.size and lookups[owners[piece]].start <= start
  }
}

// Each entry of each piece, less its lookup's base. For a real hit, that's its diagonal.
spec fn values_of(entries: [u32], starts: [u32], owners: [u32], lookups: [Lookup]) -> [u32] {
  opaque

  claim result.size == lanes * starts.size
  claim every place, value in result { value == value_at(entries, starts, owners, lookups, place) }

  range_list(0, lanes * starts.size).map(place => value_at(entries, starts, owners, lookups, place))
}

spec fn value_at(
  entries: [u32],
  starts: [u32],
  owners: [u32],
  lookups: [Lookup],
  place: Int,
) -> u32 {
  start = starts.get(place / lanes) else return 0
  lookup = lookups.get(owners.get(place / lanes) else 0) else return 0
  (entries.get(min(Int(start), entries.size - lanes) + place % lanes) else 0) -% lookup.base
}

// The cells count the values.

spec fn is_mask(mask: Int) -> Bool { 0 <= mask < max_cells and u32(mask) & u32(mask + 1) == 0 }

spec fn doubled(times: Int) -> Int {
  if times >= 8 { 0 } else { 1 << max(times, 0) }
}

spec fn in_cell(values: [u32], mask: u32, cell: Int) -> Int {
  values.count(value => cell_of(value, mask) == cell)
}

spec fn has_counts(cells: [u8], values: [u32]) -> Bool {
  0 < cells.size <= max_cells and every number, cell in cells {
    cell == doubled(in_cell(values, u32(cells.size - 1), number))
  }
}

proof fn one_more_is_counted(before: [u8], after: [u8], values: [u32], seen: Int) {
  require 0 <= seen < values.size, has_counts(before, values[..seen])

  spec own = cell_of(values[seen], u32(before.size - 1))

  require own < before.size, after == before.with_item_at(own, before[own] +% before[own])

  claim has_counts(after, values[..seen + 1])
}

// A value in a crowd is marked.

spec fn is_near(value: u32, other: u32) -> Bool { other -% value +% 2 <= 4 }

spec fn is_marked(crowded: [u8], place: Int) -> Bool {
  opaque
  0 <= place < 8 * crowded.size and has_bit(crowded[place / 8], place % 8)
}

spec fn passes(cells: [u8], value: u32) -> Bool {
  4 <= cells.size <= max_cells + 3 and {
    cell = cell_of(value, u32(cells.size - 4))
    cell + 4 <= cells.size and is_crowded(value, cells.load_le32(cell))
  }
}

spec fn has_marks(crowded: [u8], cells: [u8], values: [u32], count: Int) -> Bool {
  every place in 0..min(count, values.size) {
    if passes(cells, values[place]) { is_marked(crowded, place) }
  }
}

proof fn one_more_is_marked(
  before: [u8],
  after: [u8],
  cells: [u8],
  values: [u32],
  number: Int,
  marks: u16,
) {
  require 0 <= number,
    lanes * (number + 1) <= values.size,
    2 * number + 2 <= after.size == before.size
  require has_marks(before, cells, values, lanes * number)
  require after[..2 * number] == before[..2 * number], after.load_le16(2 * number) == marks
  require every k in 0..lanes {
    has_bit(marks, k) == passes(cells, values[lanes * number + k])
  }

  claim has_marks(after, cells, values, lanes * (number + 1))

  prove every k in 0..lanes { is_marked(after, lanes * number + k) == has_bit(marks, k) }
}

proof fn word_has_marks(crowded: [u8], word: Int) {
  require 0 <= word < crowded.size / 8
  claim every place in 64 * word..64 * (word + 1) {
    is_marked(crowded, place) == has_bit(crowded.load_le64(8 * word), place - 64 * word)
  } by {
    (bits, byte) = (crowded.load_le64(8 * word), place / 8 - 8 * word)
    prove crowded[place / 8] == (bits >> (8 * byte)) & 255
  }
}

proof fn neighbors_are_near(value: u32, other: u32, mask: u32) {
  require is_mask(mask), is_near(value, other)

  spec (own, cell) = (cell_of(value, mask), cell_of(other, mask))
  claim cell == own
    or (value % 32 < 2 and cell == if own == 0 { Int(mask) } else { own - 1 })
    or (value % 32 >= 30 and cell == if own == mask { 0 } else { own + 1 }) by bits
}

proof fn product_adds_counts(value: u32, three: u32, below: Int, own: Int, above: Int) {
  require min(below, min(own, above)) >= 0
  require three % 256 == doubled(below),
    three / 256 % 256 == doubled(own),
    three / 65_536 % 256 == doubled(above)

  spec near = if value % 32 < 2 { below } else if value % 32 >= 30 { above } else { 0 }

  require own + near >= min_support

  claim is_crowded(value, three)

  other = if value % 32 < 2 { three } else if value % 32 >= 30 { three >> 16 } else { 1 }
  prove other % 256 == doubled(near)
  prove doubled(own) * doubled(near) % 32 == 0

  prove ((three >> 8) *% other) % 32 == (three / 256 % 256) * (other % 256) % 32
}

proof fn crowd_passes(values: [u32], cells: [u8], value: u32) {
  require is_mask(cells.size - 4), has_counts(cells[1..cells.size - 2], values)
  require cells[0] == cells[cells.size - 3], cells[cells.size - 2] == cells[1]
  require values.count(other => is_near(value, other)) >= min_support
  claim passes(cells, value)

  mask = u32(cells.size - 4)
  own = cell_of(value, mask)
  (below, above) =
    (if own == 0 { Int(mask) } else { own - 1 }, if own == mask { 0 } else { own + 1 })
  near_are_in_two_cells(values, value, mask)
  three = cells.load_le32(own)
  product_adds_counts(
    value,
    three,
    in_cell(values, mask, below),
    in_cell(values, mask, own),
    in_cell(values, mask, above),
  )
}

proof fn near_are_in_two_cells(values: [u32], value: u32, mask: u32) {
  require is_mask(mask)
  decreases values.size

  spec own = cell_of(value, mask)
  claim values.count(other => is_near(value, other))
    <= in_cell(values, mask, own)
      + if value % 32 < 2 {
        in_cell(values, mask, if own == 0 { Int(mask) } else { own - 1 })
      } else if value % 32 >= 30 {
        in_cell(values, mask, if own == mask { 0 } else { own + 1 })
      } else {
        0
      }

  if values.last() is some(last) {
    near_are_in_two_cells(values[..values.size - 1], value, mask)
    if is_near(value, last) { neighbors_are_near(value, last, mask) }
  }
}

spec fn marks_crowds(crowded: [u8], values: [u32]) -> Bool {
  every place, value in values {
    if values.count(other => is_near(value, other)) >= min_support { is_marked(crowded, place) }
  }
}

proof fn crowds_are_marked(values: [u32], cells: [u8], crowded: [u8]) {
  require is_mask(cells.size - 4), has_counts(cells[1..cells.size - 2], values)
  require cells[0] == cells[cells.size - 3], cells[cells.size - 2] == cells[1]
  require has_marks(crowded, cells, values, values.size)
  claim marks_crowds(crowded, values)

  prove every value in values {
    if values.count(other => is_near(value, other)) >= min_support { passes(cells, value) }
  } by {
    crowd_passes(values, cells, value)
  }
}

// A crowd of hits is a crowd of values.

spec fn is_collected(
  hits: [u64],
  entries: [u32],
  frames: u32,
  starts: [u32],
  owners: [u32],
  lookups: [Lookup],
  place: Int,
) -> Bool {
  start = starts.get(place / lanes) else return true
  lookup = lookups.get(owners.get(place / lanes) else 0) else return true
  at = min(Int(start), entries.size - lanes) + place % lanes
  position = (entries.get(at) else 0) -% lookup.base +% lookup.frame
  if start <= at < lookup.end and position < frames {
    any hit in hits {
      peak_of(hit) == lookup.peak and diagonal_of(hit) == Int(position) - lookup.frame
    }
  }
}

spec fn near_in(entries: [u32], lookup: Lookup, end: Int, value: u32) -> Int {
  if not (lookup.start <= end <= entries.size) { return 0 }
  entries[lookup.start..end].count(entry => is_near(value, entry -% lookup.base))
}

proof fn near_hits_are_near(
  entries: [u32],
  frames: u32,
  lookup: Lookup,
  diagonal: Int,
  value: u32,
) {
  require lookup.start <= lookup.end <= entries.size, value == diagonal.floor_mod(1 << 32)
  claim lookup.hits(entries, frames).count(other => (other.diagonal - diagonal).abs() <= 2)
    <= near_in(entries, lookup, lookup.end, value)
}

// Lookup `number` has its pieces from `first` on.
spec fn has_pieces(starts: [u32], owners: [u32], lookup: Lookup, number: Int, first: Int) -> Bool {
  count = (Int(lookup.end) - lookup.start + lanes - 1) / lanes
  0 <= first
    and first + count <= min(starts.size, owners.size)
    and every piece in first..first + count {
      starts[piece] == lookup.start + lanes * (piece - first) and owners[piece] == number
    }
}

proof fn pieces_come_in_order(lookups: [Lookup], count: Int, all: Int) {
  require 0 <= count <= all <= lookups.size
  decreases all
  claim pieces_of(lookups, count).is_prefix_of(pieces_of(lookups, all))

  if count < all { pieces_come_in_order(lookups, count, all - 1) }
}

proof fn lookup_has_pieces(starts: [u32], owners: [u32], lookups: [Lookup], number: Int) {
  require are_pieces(starts, owners, starts.size, lookups),
    0 <= number < lookups.size,
    lookups[number].start <= lookups[number].end

  spec first = pieces_of(lookups, number).size
  claim has_pieces(starts, owners, lookups[number], number, first)
  claim pieces_of(lookups, number + 1).size
    == first + (Int(lookups[number].end) - lookups[number].start + lanes - 1) / lanes

  pieces_come_in_order(lookups, number + 1, lookups.size)
}

proof fn bucket_is_among_values(
  entries: [u32],
  starts: [u32],
  owners: [u32],
  lookups: [Lookup],
  number: Int,
  first: Int,
  count: Int,
  value: u32,
) {
  require 0 <= number < lookups.size, entries.size >= lanes

  spec lookup = lookups[number]

  require lookup.start <= lookup.end <= entries.size,
    has_pieces(starts, owners, lookup, number, first)
  require 0 <= count <= (Int(lookup.end) - lookup.start + lanes - 1) / lanes
  decreases count

  spec values = values_of(entries, starts, owners, lookups)
  claim near_in(entries, lookup, min(lookup.start + lanes * count, lookup.end), value)
    <= values[lanes * first..lanes * (first + count)].count(other => is_near(value, other))

  if count > 0 {
    bucket_is_among_values(entries, starts, owners, lookups, number, first, count - 1, value)
    (from, to) = (lookup.start + lanes * (count - 1), min(lookup.start + lanes * count, lookup.end))
    piece = first + count - 1
    skipped = from - min(from, entries.size - lanes)
    part = values[lanes * piece + skipped..lanes * piece + skipped + to - from]
    prove every i in 0..to - from { part[i] == entries[from + i] -% lookup.base }

    prove entries[from..to].count(entry => is_near(value, entry -% lookup.base))
      == part.count(other => is_near(value, other))
    prove part.count(other => is_near(value, other))
      <= values[lanes * piece..lanes * (piece + 1)].count(other => is_near(value, other))
  }
}

proof fn hits_are_among_values(
  entries: [u32],
  frames: u32,
  starts: [u32],
  owners: [u32],
  lookups: [Lookup],
  count: Int,
  diagonal: Int,
  value: u32,
) {
  require are_pieces(starts, owners, starts.size, lookups),
    0 <= count <= lookups.size,
    entries.size >= lanes
  require every lookup in lookups { lookup.start <= lookup.end <= entries.size }
  require value == diagonal.floor_mod(1 << 32)
  decreases count

  spec values = values_of(entries, starts, owners, lookups)
  claim pieces_of(lookups, count).size <= starts.size
  claim hits_in(lookups[..count], entries, frames)
      .count(other => (other.diagonal - diagonal).abs() <= 2)
    <= values[..lanes * pieces_of(lookups, count).size].count(other => is_near(value, other))

  if count > 0 {
    number = count - 1
    hits_are_among_values(entries, frames, starts, owners, lookups, number, diagonal, value)
    lookup_has_pieces(starts, owners, lookups, number)
    first = pieces_of(lookups, number).size
    bucket_is_among_values(
      entries,
      starts,
      owners,
      lookups,
      number,
      first,
      pieces_of(lookups, count).size - first,
      value,
    )
    near_hits_are_near(entries, frames, lookups[number], diagonal, value)
  }
}

spec fn Lookup.has_at(self, entries: [u32], frames: u32, at: Int, hit: Hit) -> Bool {
  @start <= at < min(@end, entries.size) and {
    position = entries[at] -% @base +% @frame
    position < frames and hit.peak == @peak and hit.diagonal == Int(position) - @frame
  }
}

proof fn hit_has_an_entry(lookups: [Lookup], entries: [u32], frames: u32) {
  decreases lookups.size
  claim every hit in hits_in(lookups, entries, frames) {
    any number in 0..lookups.size {
      any at in 0..entries.size { lookups[number].has_at(entries, frames, at, hit) }
    }
  }

  if lookups.last() is some(last) {
    hit_has_an_entry(lookups[..lookups.size - 1], entries, frames)
  }
}

proof fn crowds_are_kept(
  entries: [u32],
  frames: u32,
  starts: [u32],
  owners: [u32],
  lookups: [Lookup],
  crowded: [u8],
  kept: [u64],
) {
  require are_pieces(starts, owners, starts.size, lookups), entries.size >= lanes
  require every lookup in lookups { lookup.start <= lookup.end <= entries.size }
  require marks_crowds(crowded, values_of(entries, starts, owners, lookups))
  require every place in 0..lanes * starts.size {
    if is_marked(crowded, place) {
      is_collected(kept, entries, frames, starts, owners, lookups, place)
    }
  }

  claim has_crowds(kept, hits_in(lookups, entries, frames))

  all = hits_in(lookups, entries, frames)
  values = values_of(entries, starts, owners, lookups)
  hit_has_an_entry(lookups, entries, frames)
  prove every hit in all {
    every number in 0..lookups.size {
      every at in 0..entries.size {
        if lookups[number].has_at(entries, frames, at, hit)
            and all.count(other => (other.diagonal - hit.diagonal).abs() <= 2) >= 5 {
          any packed in kept {
            peak_of(packed) == hit.peak and diagonal_of(packed) == hit.diagonal
          }
        }
      }
    }
  } by {
    lookup = lookups[number]
    lookup_has_pieces(starts, owners, lookups, number)
    piece = pieces_of(lookups, number).size + (at - lookup.start) / lanes
    place = lanes * piece + at - min(Int(starts[piece]), entries.size - lanes)
    prove place / lanes == piece
    value = entries[at] -% lookup.base
    prove values[place] == value
    hits_are_among_values(
      entries, frames, starts, owners, lookups, lookups.size, hit.diagonal, value,
    )
  }
}
