// The packed hash table, which says where in the library each pair of peaks occurs.
//
// The recordings are laid end to end, so that one number, a position, gives both a recording and a
// frame in it. Each occurrence is one 32-bit entry, and the buckets lie side by side in one list.
// A hash's top bits choose its bucket. A small library has few buckets, and needs few bits for a
// position, so the rest of the hash goes above the position as a tag.
import ./listen { Sound }
import ./pairs { Hash, hash_bits, stored_partners }

// A pair that's repeated more often than this is a steady tone or the like, and fixes no offset.
const max_occurrences = 1024

// The library has 2^32 frames, which is over two years of sound, or as many pairs.
pub type TooLarge {}

type TagBits = Int where 0 <= it <= hash_bits

// Recording r has the positions boundaries[r]..boundaries[r + 1], and bucket b has the entries
// starts[b]..starts[b + 1], in order.
pub type Table {
  pub readonly boundaries: List<u32>,
  pub readonly starts: List<u32>,
  pub readonly entries: List<u32>,
  tag_bits: TagBits,
}

// A few recordings may share a pair, as copies of one song do, and so may one in 20 by chance.
fn is_too_common(occurrences: Int, recordings_with_it: Int, recordings: Int) -> Bool {
  occurrences > max_occurrences or recordings_with_it > 3 + recordings / 20
}

// Leaves out the pairs that are too common. Also returns how many pairs each recording has left.
pub fn build(sounds: [Sound]) -> (Table, List<Int>) fails TooLarge {
  var boundaries: List<u32> = [0], frames = 0
  for sound in sounds {
    frames += sound.frames
    boundaries.push(u32.of(frames) else fail TooLarge {})
  }

  tag_bits = tag_bits_for(u32(frames))
  var table = Table { boundaries, starts: [], entries: [], tag_bits }
  var pair_counts = table.fill(sounds)
  table.drop_common(edit pair_counts)
  (table, pair_counts)
}

// Rebuilds a saved table. Returns none if a lookup could lead outside it.
pub fn from_parts(
  take boundaries: List<u32>,
  take starts: List<u32>,
  take entries: List<u32>,
) -> Table? {
  frames = try boundaries.last()
  tag_bits = tag_bits_for(frames)
  if boundaries[0] != 0 or not boundaries.is_sorted() { return none }
  if starts.size != (1 << (hash_bits - tag_bits)) + 1 or not starts.is_sorted() { return none }
  if starts[0] != 0 or starts[starts.size - 1] != entries.size { return none }

  table = Table { boundaries, starts, entries, tag_bits }
  if table.entries.any(entry => entry & table.position_mask() >= frames) { return none }
  table
}

pub fn Table.recordings(self) -> Size { @boundaries.size - 1 }

pub fn Table.recording_at(self, position: u32) -> Size {
  @boundaries.partition_point(boundary => boundary <= position) - 1
}

pub fn Table.frames_of(self, recording: Size) -> Size {
  @boundaries[recording + 1] - @boundaries[recording]
}

// Where a hash's entries are, among those of the other hashes in its bucket. Subtracting `tag` from
// its own entries gives their positions, and takes the others past the end of the library.
pub data Bucket { start: u32, end: u32, tag: u32 }

pub inline fn Table.bucket_for(self, hash: Hash) -> Bucket {
  number = @bucket_of(hash)
  Bucket { start: @starts[number], end: @starts[number + 1], tag: @entry_for(hash, 0) }
}

pub fn Table.frames(self) -> u32 { @boundaries[@recordings()] }

// Calls `visit` with the position of each occurrence, in order.
pub inline fn Table.each_position(self, hash: Hash, visit: fn(u32)) {
  bucket = @bucket_of(hash)
  tag = @entry_for(hash, 0)
  mask = @position_mask()
  for entry in @entries[@starts[bucket]..@starts[bucket + 1]] {
    if entry & ~mask == tag { visit(entry & mask) }
  }
}

// There's a bucket for every 8 to 16 frames, until each hash has its own.
fn tag_bits_for(frames: u32) -> TagBits {
  claim Int(frames) < 1 << (32 - result)  // A position never runs into the tag.

  hash_bits - (u64(frames).bit_width() - 4).clamp(0, hash_bits)
}

fn Table.bucket_of(self, hash: Hash) -> Size { hash >> @tag_bits }
fn Table.position_mask(self) -> u32 { u32.max_value() >> @tag_bits }

fn Table.entry_for(self, hash: Hash, position: u32) -> u32 {
  u32.wrap(u64(hash) << (32 - @tag_bits)) | position
}

// A counting sort. The pairs are made twice, so that they never have to be held outside the table.
fn Table.fill(edit self, sounds: [Sound]) -> List<Int> fails TooLarge {
  var next = List.filled(1 << (hash_bits - @tag_bits), 0), pair_counts = List.filled(sounds.size, 0)
  each_pair(sounds, (recording, _, hash) => {
    next[@bucket_of(hash)] += 1
    pair_counts[recording] += 1
  })

  var total = 0
  @starts = [0]
  for edit place in next {
    (place, total) = (total, total + place)
    @starts.push(u32.of(total) else fail TooLarge {})
  }

  var entries = List.filled(total, u32(0))
  each_pair(sounds, (recording, frame, hash) => {
    edit place = next[@bucket_of(hash)]
    entries[place] = @entry_for(hash, u32(@boundaries[recording] + frame))
    place += 1
  })

  @entries = entries
  pair_counts
}

inline fn each_pair(sounds: [Sound], visit: fn(Size, Size, Hash)) {
  for recording, sound in sounds {
    for first, peak in sound.peaks {
      pairs.each_hash(
        sound.peaks,
        first,
        stored_partners,
        hash => visit(recording, peak.frame(), hash),
      )
    }
  }
}

// Sorts each bucket, which brings a hash's entries together, and closes up over the common ones.
fn Table.drop_common(edit self, edit pair_counts: [Int]) {
  mask = @position_mask()
  var at: Size = 0, kept: Size = 0
  for bucket in 1..@starts.size {
    end = Int(@starts[bucket])
    @entries[at..end].sort()
    while at < end {
      last_possible = @entries[at] | mask
      same_hash = @entries[at..end].partition_point(entry => entry <= last_possible)
      if @is_common(@entries[at..at + same_hash]) {
        for entry in @entries[at..at + same_hash] { pair_counts[@recording_at(entry & mask)] -= 1 }
      } else {
        @entries.copy_items(at, kept, same_hash)
        kept += same_hash
      }

      at += same_hash
    }

    @starts[bucket] = u32(kept)
  }

  @entries.truncate(kept)
}

// The entries are all those of one hash, in order.
fn Table.is_common(self, entries: [u32]) -> Bool {
  // Most pairs would pass even if each occurrence were in a different recording.
  if not is_too_common(entries.size, entries.size, @recordings()) { return false }

  var recordings_with_it = 0, end_of_last = u32(0)
  for entry in entries {
    position = entry & @position_mask()
    if position >= end_of_last {
      recordings_with_it += 1
      end_of_last = @boundaries[@recording_at(position) + 1]
    }
  }

  is_too_common(entries.size, recordings_with_it, @recordings())
}
