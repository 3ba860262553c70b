// The packed hash table, which says where in the library each pair of peaks occurs.
//
// The recordings are laid end to end, so that one number, a position, gives both a recording and a
// frame in it. Each occurrence is one 32-bit entry, and the buckets lie side by side in one list.
// A hash's top bits choose its bucket. A small library has few buckets, and needs few bits for a
// position, so the rest of the hash goes above the position as a tag.
import ./pairs { Hash, hash_bits }

pub type TagBits = Int where 0 <= it <= hash_bits

// A recording's fades and silence have few peaks or none. Up to two seconds at each end are allowed
// for.
pub const fade_frames = 125

// Recording r has the positions boundaries[r]..boundaries[r + 1], and bucket b has the entries
// starts[b]..starts[b + 1], in order.
pub type Table {
  pub readonly boundaries: List<u32>,
  pub readonly starts: List<u32>,
  pub readonly entries: List<u32>,
  tag_bits: TagBits,
  sounding_frames: List<Size>,
}
  claim @boundaries.size > 0 and @tag_bits == tag_bits_for(@boundaries[@boundaries.size - 1])
  claim @starts.is_sorted() and every start in @starts { start <= @entries.size }

// Whether a table with these lists says that a pair with this hash begins at this position.
pub spec fn lists_hold(
  starts: [u32],
  entries: [u32],
  frames: u32,
  hash: Int,
  position: Int,
) -> Bool {
  tag_bits = tag_bits_for(frames)
  some(bits) = Hash.of(hash) else return false
  number = bits >> tag_bits
  0 <= position < frames
    and number + 1 < starts.size
    and any at in starts[number]..starts[number + 1] {
      at < entries.size and entries[at] -% tag_of(bits, tag_bits) == position
    }
}

pub spec fn Table.holds(self, hash: Int, position: Int) -> Bool {
  opaque
  lists_hold(@starts, @entries, @boundaries[@boundaries.size - 1], hash, position)
}

// The same, as a list.
pub spec fn Table.positions(self, hash: Int) -> [u32] {
  opaque

  claim if hash >= 1 << hash_bits { result == [] }

  some(bits) = Hash.of(hash) else return []
  number = bits >> @tag_bits
  if number + 1 >= @starts.size { return [] }
  @entries[@starts[number]..@starts[number + 1]]
    .map(entry => entry -% tag_of(bits, @tag_bits))
    .filter(position => position < @boundaries[@boundaries.size - 1])
}

pub proof fn positions_are_held(table: Table, hash: Hash, position: u32) {
  claim table.positions(hash).has(position) == table.holds(hash, position)
}

// Makes a table from lists that were saved. Returns none if a lookup could lead outside it.
pub fn from_parts(
  take boundaries: List<u32>,
  take starts: List<u32>,
  take entries: List<u32>,
) -> Table? {
  claim if result is some(table) {
    table.boundaries == old boundaries
      and table.starts == old starts
      and table.entries == old entries
  }

  frames = try boundaries.last()
  tag_bits = tag_bits_for(frames)
  if boundaries[0] != 0 or not boundaries.is_sorted() { return none }
  if starts.size != (1 << (hash_bits - tag_bits)) + 1 or not starts.is_sorted() { return none }
  if starts[0] != 0 or starts[starts.size - 1] != entries.size { return none }
  if entries.size > 0 and last_position(entries, tag_bits) >= frames { return none }
  sounding_frames = without_silent_ends(boundaries, entries, tag_bits)
  Table { boundaries, starts, entries, tag_bits, sounding_frames }
}

// Returns each recording's length, less the fades in which no pair begins.
fn without_silent_ends(boundaries: [u32], entries: [u32], tag_bits: TagBits) -> List<Size> {
  mask = u32.max_value() >> tag_bits
  var has_pair = List.filled(boundaries[boundaries.size - 1] / 8 + 1, u8(0))
  for entry in entries {
    position = entry & mask
    has_pair[position / 8] |= u8(1) << (position % 8)
  }

  List.filled_by(boundaries.size - 1, recording => {
    (start, end) = (Int(boundaries[recording]), Int(boundaries[recording + 1]))
    var first = start, after = end
    while first < min(start + fade_frames, after) and not has_bit(has_pair, first) { first += 1 }
    while after > max(end - fade_frames, first) and not has_bit(has_pair, after - 1) { after -= 1 }
    after - first
  })
}

fn has_bit(bits: [u8], at: Int) -> Bool { (bits[at / 8] >> (at % 8)) & 1 == 1 }

simd fn last_position(entries: [u32], tag_bits: TagBits) -> u32 {
  mask = u32.max_value() >> tag_bits
  var last = u32(0)
  for entry in entries { last = max(last, entry & mask) }
  last
}

pub fn Table.recordings(self) -> Size { @boundaries.size - 1 }

pub fn Table.recording_at(self, position: u32) -> Size {
  @boundaries.partition_point(boundary => boundary <= position) - 1
}

pub fn Table.frames_of(self, recording: Size) -> Size {
  @boundaries[recording + 1] - @boundaries[recording]
}

// Whether matches that span so many frames are three quarters of what a whole play could give.
pub fn Table.is_mostly_heard(self, recording: Size, frames: Int) -> Bool {
  4 * frames >= 3 * @sounding_frames[recording]
}

// A frame lasts 16 ms.
pub spec fn Table.is_over_a_minute(self, recording: Int) -> Bool {
  0 <= recording < @boundaries.size - 1
    and 16 * (Int(@boundaries[recording + 1]) - @boundaries[recording]) > 60_000
}

// Whether it's over a minute long, and longer than the other.
pub spec fn Table.is_longer_song(self, recording: Int, other: Int) -> Bool {
  @is_over_a_minute(recording)
    and 0 <= other < @boundaries.size - 1
    and Int(@boundaries[recording + 1]) - @boundaries[recording]
      > Int(@boundaries[other + 1]) - @boundaries[other]
}

// Where a hash's entries are, among those of the other hashes in its bucket. Subtracting `tag` from
// its own entries gives their positions, and takes the others past the end of the library.
pub data Bucket { start: u32, end: u32, tag: u32 }

pub inline fn Table.bucket_for(self, hash: Hash) -> Bucket {
  claim result.start <= result.end <= @entries.size
  claim every at in result.start..result.end {
    position = @entries[at] -% result.tag
    if position < @frames() { @holds(hash, position) }
  }

  claim @positions(hash)
    == @entries[result.start..result.end]
      .map(entry => entry -% result.tag)
      .filter(position => position < @frames())

  number = hash >> @tag_bits
  Bucket { start: @starts[number], end: @starts[number + 1], tag: tag_of(hash, @tag_bits) }
}

pub fn Table.frames(self) -> u32 { @boundaries[@recordings()] }

// There's a bucket for every 8 to 16 frames, until each hash has its own.
pub fn tag_bits_for(frames: u32) -> TagBits {
  claim Int(frames) < 1 << (32 - result)  // A position never runs into the tag.

  hash_bits - (u64(frames).bit_width() - 4).clamp(0, hash_bits)
}

// An entry is this, with a position in its low bits.
pub inline fn tag_of(hash: u32, tag_bits: TagBits) -> u32 { u32.wrap(u64(hash) << (32 - tag_bits)) }
