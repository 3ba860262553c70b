// Builds the table's lists from the library's peaks, and leaves out the pairs that are too common.
//
// The whole table is too large for the cache. So as each recording comes in, its pairs are dealt
// into piles by the top bits of their hashes, and at the end each pile is sorted separately.
part proofs/piles

import cores
import ./listen { Sound }
import ./pairs { Hash, Hashes, hash_bits, stored_partners }
import ./table { TagBits }
import ./tiles { lanes }

// A pair that's repeated more often than this is a steady tone or the like, and fixes no offset.
const max_occurrences = 1024

// A few recordings may share a pair, as copies of one song do, and so may one in 20 by chance.
fn is_too_common(occurrences: Int, recordings_with_it: Int, recordings: Int) -> Bool {
  (occurrences > max_occurrences) | (recordings_with_it > 3 + recordings / 20)
}

// The library has 2^32 frames, which is over two years of sound, or as many pairs.
pub type TooLarge {}

// A Table's lists, with the entries in parts so that they needn't be copied together.
// `pair_counts` says how many pairs each recording has left.
pub data Packed {
  boundaries: List<u32>,
  starts: List<u32>,
  parts: List<List<u32>>,
  pair_counts: List<Int>,
}

const low_bits = 13  // The bits of a hash that don't choose its pile.
const pile_hashes = 1 << low_bits
const pile_count = 1 << (hash_bits - low_bits)

// A pair takes three bytes: the low bits of its hash, and above them how far its position is past
// that of the pair before. If that's `far` or more, the position follows in four bytes.
const far = (1 << (24 - low_bits)) - 1
const max_pair_bytes = 7

// A pile's pages grow to this size, so that little is spare and nothing is copied.
const max_page_bytes = 16_384

// One occurrence of a pair in the library.
pub data Pair { hash: Hash, position: u32, recording: Size }

type Pile {
  full: List<List<u8>> = [],
  page: List<u8> = [],
  used: Size = 0,
  position: u32 = 0,
  pairs: ProofOnly<List<Pair>> = proof_only([]),
  places: ProofOnly<List<Place>> = proof_only([]),
}
  claim @stores_pairs()

pub type Packer { piles: List<Pile>, boundaries: List<Int>, pair_count: Size = 0 }

pub fn Packer.new() -> Packer {
  Packer { piles: List.filled(pile_count, Pile {}), boundaries: [0] }
}

pub fn Packer.recordings(self) -> Size { @boundaries.size - 1 }

const peaks_at_once = 1024

pub fn Packer.add(edit self, sound: Sound) {
  recording = @recordings()
  start = @boundaries[recording]
  @boundaries.push(start + sound.frames)
  if start + sound.frames > u32.max_value() { return }  // `finish` will refuse it.

  var hashes = List<Hashes<stored_partners>>(), count = 0
  for first in 0..sound.peaks.size by peaks_at_once {
    anchors = sound.peaks[first..].first_items(peaks_at_once)
    pairs.hash_all(sound.peaks[first..], anchors.size, edit hashes)
    edit piles = @piles[..pile_count]
    for i, anchor in anchors {
      position = u32(start + anchor.frame())
      for row in hashes[i / lanes] {
        hash = row[i % lanes]
        if hash >= pairs.missing { break }
        piles[hash >> low_bits].add(Pair { hash, position, recording })
        count += 1
      }
    }
  }

  @pair_count += count
}

inline fn Pile.add(edit self, pair: Pair) {
  claim @pairs == old @pairs + [pair]

  if @used + max_pair_bytes > @page.size { @turn_page() }

  spec before = self
  @pairs = proof_only(@pairs + [pair])
  @places = proof_only(@places + [Place { page: @full.size, at: @used }])
  @used = store(edit @page, @used, @position, pair)
  @position = pair.position
  proof one_more_is_stored(
    before.full, before.page, @page, before.used, before.pairs, before.places, pair,
  )
}

// Returns where the next pair goes.
inline fn store(edit page: [u8], at: Size, previous: u32, pair: Pair) -> Size {
  claim result == at + size_of(previous, pair) and is_stored(page, at, previous, pair)
  claim page[..at] == (old page)[..at]

  distance = min(pair.position -% previous, far)
  page.prefetch(at + 64)
  page.store_le32(at, (distance << low_bits) | (pair.hash % pile_hashes))
  if distance < far { return at + 3 }
  page.store_le32(at + 3, pair.position)
  at + max_pair_bytes
}

// A full page keeps one spare byte, since a pair is read as four.
fn Pile.turn_page(edit self) {
  proved require @used + max_pair_bytes > @page.size
  claim @pairs == old @pairs and @used + max_pair_bytes <= @page.size

  size = (4 * @page.size).clamp(64, max_page_bytes)
  @page.truncate(@used + 1)
  @full.push(replace(edit @page, List.filled(size, u8(0))))
  @used = 0
  proof turned_page_is_stored(old @full, old @page, old @used, @page, @pairs, @places)
}

// Calls `visit` with each pair's low bits, position and recording, in the order that they came.
inline fn Pile.each_pair(self, boundaries: [u32], visit: fn(u32, u32, Size)) {
  var position = u32(0), recording: Size = 0, end = u32(0)
  spec var seen = 0
  for number in 0..@full.size + 1 {
    invariant 0 <= seen <= @pairs.size and position == position_before(@pairs, seen)
    invariant if number <= @full.size { @is_next(seen, number, 0) } else { seen == @pairs.size }

    bytes = if number < @full.size { @full[number][..] } else { @page.first_items(@used + 1) }
    var at: Size = 0
    while at + 4 <= bytes.size {
      invariant 0 <= seen <= @pairs.size and position == position_before(@pairs, seen)
      invariant @is_next(seen, number, at)

      proof pair_is_next(self, seen, number, at)
      word = bytes.load_le32(at)
      distance = (word >> low_bits) & far
      position +%= distance
      at += 3
      if distance == far {
        position = bytes.load_le32(at)
        at += 4
      }

      if position >= end {
        while position >= boundaries[recording + 1] { recording += 1 }
        end = boundaries[recording + 1]
      }

      prove word % pile_hashes == @pairs[seen].hash % pile_hashes
        and position == @pairs[seen].position
      visit(word % pile_hashes, position, recording)
      spec seen += 1
    }

    proof page_is_over(self, seen, number, at)
  }
}

// A pile's part of the table. `ends` says where each bucket that ends in it does, among its
// entries.
data Sorted { parts: List<List<u32>>, ends: List<u32>, pair_counts: List<u32> }

// `last` is one more than the last recording that had the hash.
data Tally { occurrences: u32 = 0, recordings: u32 = 0, last: u32 = 0 }

// Where a hash's next entry goes. The pairs that are too common all go to one spare place.
data Slot { next: u32, step: u32 }

// A counting sort, which keeps each hash's positions in order.
simd fn Pile.sorted(self, number: Size, boundaries: [u32], tag_bits: TagBits) -> Sorted {
  var tallies = [Tally {}; pile_hashes]
  @each_pair(boundaries, (low, _, recording) => {
    edit tally = tallies[low]
    tally.occurrences +%= 1  // There are under 2^32 pairs.
    tally.recordings +%= u32(tally.last != recording + 1)
    tally.last = u32(recording + 1)
  })

  recordings = boundaries.size - 1
  var slots = [Slot { next: 0, step: 0 }; pile_hashes], total = u32(0)
  for low, tally in tallies {
    step = u32(not is_too_common(tally.occurrences, tally.recordings, recordings))
    slots[low] = Slot { next: total, step }
    total += step * tally.occurrences
  }

  first_hash = number * pile_hashes
  var ends = List<u32>()
  for end in (first_hash + 1).round_up(1 << tag_bits) - first_hash..=pile_hashes by 1 << tag_bits {
    ends.push(if end < pile_hashes { slots[end].next } else { total })
  }

  for edit slot in slots {
    slot.next = if slot.step == 0 { total } else { slot.next }
  }

  var entries = List.filled(total + 1, u32(0)), pair_counts = List.filled(recordings, u32(0))
  @each_pair(boundaries, (low, position, recording) => {
    edit slot = slots[low]
    entries[slot.next] = table.tag_of(u32.wrap(first_hash) | low, tag_bits) | position
    slot.next += slot.step
    pair_counts[recording] += slot.step
  })

  // Parts that are the size of a page can take the place of the pages that have been dropped.
  parts = entries[..total].chunks(max_page_bytes / 4).map(part => copy part)
  Sorted { parts, ends, pair_counts }
}

pub fn Packer.finish(take self) -> Packed fails TooLarge {
  Packer { piles, boundaries: wide, pair_count } = take self
  if pair_count > u32.max_value() { fail TooLarge {} }

  boundaries = wide.map(boundary => u32.of(boundary) else fail TooLarge {})
  tag_bits = table.tag_bits_for(boundaries[boundaries.size - 1])
  var starts: List<u32> = [0], waiting = piles
  starts.reserve_exact(1 << (hash_bits - tag_bits))
  waiting.reverse()

  // Each pile is dropped once it's sorted, so that its memory can be used for the next.
  (packed, _) = cores.fold_stream(
    waiting,
    (edit left) => (pile_count - left.size, try left.pop()),
    :in_order,
    Packed { boundaries, starts, parts: [], pair_counts: List.filled(boundaries.size - 1, 0) },
    (take numbered) => numbered.1.sorted(numbered.0, boundaries, tag_bits),
    (edit so_far, take sorted) => so_far.add(sorted),
  )

  packed
}

fn Packed.add(edit self, take sorted: Sorted) {
  before = u32(@parts.sum(part => part.size))
  for end in sorted.ends { @starts.push(before + end) }
  for i, count in sorted.pair_counts { @pair_counts[i] += count }
  @parts.append(sorted.parts)
}
