// Builds the table's lists from the library's peaks, and leaves out the pairs that are too common.
//
// The whole table is too large for the cache. So as each recording comes in, its pairs are dealt
// into piles by the top bits of their hashes, and at the end each pile is sorted separately.
part proofs/piles, proofs/sorting, proofs/joining

import cores
import ./listen { Sound }
import ./pairs { Hash, Hashes, hash_bits, stored_partners }
import ./peaks { Peak }
import ./table { TagBits }
import ./tiles { lanes }

// A pair that's repeated more often than this is a steady tone or the like, and fixes no offset.
const max_occurrences = 1024

// A few recordings may share a pair, as copies of one song do, and so may one in 20 by chance.
fn is_too_common(occurrences: Int, recordings_with_it: Int, recordings: Int) -> Bool {
  (occurrences > max_occurrences) | (recordings_with_it > 3 + recordings / 20)
}

// One occurrence of a pair in the library.
pub data Pair { hash: Hash, position: u32, recording: Size }

// The pairs that begin with the first `count` peaks of a recording, which starts at `start`.
spec fn pairs_of(peaks: [Peak], count: Int, start: u32, recording: Size) -> [Pair] {
  decreases count
  claim every pair in result {
    pair.recording == recording and any peak in peaks { pair.position == start + peak.frame() }
  }

  if not (0 < count <= peaks.size) { return [] }
  earlier = pairs_of(peaks, count - 1, start, recording)
  position = u32.of(start + peaks[count - 1].frame()) else return earlier
  earlier + pairs_of_peak(peaks, count - 1, stored_partners, position, recording)
}

spec fn pairs_of_peak(
  peaks: [Peak],
  first: Int,
  slots: Int,
  position: u32,
  recording: Size,
) -> [Pair] {
  decreases slots
  claim every pair in result { pair.position == position and pair.recording == recording }

  if slots <= 0 { return [] }
  earlier = pairs_of_peak(peaks, first, slots - 1, position, recording)
  hash = Hash.of(pairs.hash_in(peaks, first, stored_partners, slots - 1)) else return earlier
  earlier + [Pair { hash, position, recording }]
}

spec fn with_hash(list: [Pair], hash: Int) -> [Pair] { list.filter(pair => pair.hash == hash) }

spec fn recordings_in(list: [Pair], recordings: Int) -> Int {
  range_list(0, recordings).count(recording => list.any(pair => pair.recording == recording))
}

// The rule, as NOTES.md gives it.
spec fn is_too_common_in(list: [Pair], recordings: Int, hash: Int) -> Bool {
  opaque
  found = with_hash(list, hash)
  found.size > 1024 or recordings_in(found, recordings) > 3 + recordings / 20
}

spec fn is_kept(list: [Pair], recordings: Int, hash: Int, position: Int) -> Bool {
  not is_too_common_in(list, recordings, hash)
    and any pair in list { pair.hash == hash and pair.position == position }
}

// The library has 2^32 frames, which is over two years of sound, or as many pairs.
pub type TooLarge {}

// A Table's lists, with the entries in parts so that they needn't be copied together.
// `pair_counts` says how many pairs each recording has left.
pub data Packed {
  boundaries: List<u32>,
  starts: List<u32>,
  parts: List<List<u32>>,
  pair_counts: List<Int>,
}

pub spec fn Packed.entries(self) -> [u32] { @parts.flat_map(part => part) }

pub spec fn Packed.holds(self, hash: Int, position: Int) -> Bool {
  table.lists_hold(@starts, @entries(), @boundaries.last() else 0, hash, position)
}

const low_bits = 13  // The bits of a hash that don't choose its pile.
const pile_hashes = 1 << low_bits
const pile_count = 1 << (hash_bits - low_bits)

// A pair takes three bytes: the low bits of its hash, and above them how far its position is past
// that of the pair before. If that's `far` or more, the position follows in four bytes.
const far = (1 << (24 - low_bits)) - 1
const max_pair_bytes = 7

// A pile's pages grow to this size, so that little is spare and nothing is copied.
const max_page_bytes = 16_384

type Pile {
  full: List<List<u8>> = [],
  page: List<u8> = [],
  used: Size = 0,
  position: u32 = 0,
  pairs: ProofOnly<List<Pair>> = proof_only([]),
  places: ProofOnly<List<Place>> = proof_only([]),
}
  claim @stores_pairs()

pub type Packer {
  piles: List<Pile>,
  boundaries: List<u32>,
  pair_count: Size = 0,
  is_too_long: Bool = false,
  pub readonly pairs: ProofOnly<List<Pair>> = proof_only([]),
}
  claim @boundaries.size > 0 and are_within(@pairs, @boundaries)
  claim @pair_count == @pairs.size and are_dealt(@pairs, @piles)

pub fn Packer.new() -> Packer {
  claim result.pairs == [] and result.recordings() == 0 and not result.is_too_long

  Packer { piles: List.filled(pile_count, Pile {}), boundaries: [0] }
}

pub fn Packer.recordings(self) -> Size { @boundaries.size - 1 }

const peaks_at_once = 1024

pub fn Packer.add(edit self, sound: Sound) {
  require sound.peaks.is_sorted(),
    sound.peaks.last() is not some(last) or last.frame() < sound.frames

  // Every pair of the sound is counted, unless the library is refused.
  spec number = (old @boundaries).size - 1
  spec end = (old @boundaries)[number] + sound.frames
  claim @recordings() == number + 1 and @is_too_long == (old @is_too_long or end >= 1 << 32)
  claim @is_too_long
    or (@boundaries[..number + 1] == old @boundaries and @boundaries[number + 1] == end)
  claim @is_too_long
    or @pairs
      == old @pairs + pairs_of(sound.peaks, sound.peaks.size, (old @boundaries)[number], number)

  recording = @recordings()
  start = @boundaries[recording]
  @is_too_long = @is_too_long or start + sound.frames > u32.max_value()
  @boundaries.push(if @is_too_long { start } else { u32(start + sound.frames) })
  if @is_too_long { return }  // `finish` will refuse it.

  spec more = pairs_of(sound.peaks, sound.peaks.size, start, recording)
  @pair_count += deal(sound.peaks, start, recording, edit @piles, @pairs)
  @pairs = proof_only(@pairs + more)
}

// Returns how many pairs the peaks have. The piles already have the `earlier` ones.
fn deal(
  peaks: [Peak],
  start: u32,
  recording: Size,
  edit piles: [Pile],
  earlier: ProofOnly<List<Pair>>,
) -> Size {
  proved require pairs.is_in_time_order(peaks) and are_dealt(earlier, piles)
  spec more = pairs_of(peaks, peaks.size, start, recording)
  claim result == more.size and are_dealt(earlier + more, piles)

  var hashes = List<Hashes<stored_partners>>(), count: Size = 0
  spec var dealt = earlier
  for batch in 0..peaks.size.ceil_div(peaks_at_once) {
    invariant dealt
      == earlier + pairs_of(peaks, min(batch * peaks_at_once, peaks.size), start, recording)
    invariant are_dealt(dealt, piles) and dealt.size == earlier.size + count

    first = batch * peaks_at_once
    anchors = peaks[first..].first_items(peaks_at_once)
    pairs.hash_all(peaks[first..], anchors.size, edit hashes)
    edit all = piles[..pile_count]
    for i, anchor in anchors {
      invariant dealt == earlier + pairs_of(peaks, first + i, start, recording)

      position = u32(start + anchor.frame())
      spec before = dealt
      for slot, row in hashes[i / lanes] {
        invariant dealt == before + pairs_of_peak(peaks, first + i, slot, position, recording)

        hash = row[i % lanes]
        proof pairs.earlier_peaks_dont_matter(peaks, first, i, stored_partners, slot)
        if hash >= pairs.missing {
          proof rest_are_missing(peaks, first + i, slot, stored_partners, position, recording)
          break
        }

        pair = Pair { hash, position, recording }
        spec piles_before = all
        all[hash >> low_bits].add(pair)
        proof one_more_is_dealt(dealt, piles_before, all, pair)
        spec dealt = dealt + [pair]
        count += 1
      }
    }
  }

  count
}

inline fn Pile.add(edit self, pair: Pair) {
  claim @pairs == old @pairs + [pair]

  if @used + max_pair_bytes > @page.size { @turn_page() }

  spec before = self
  @pairs = proof_only(@pairs + [pair])
  @places = proof_only(@places + [Place { page: @full.size, at: @used }])
  @used = store(edit @page, @used, @position, pair)
  @position = pair.position
  proof one_more_is_stored(
    before.full, before.page, @page, before.used, before.pairs, before.places, pair,
  )
}

// Returns where the next pair goes.
inline fn store(edit page: [u8], at: Size, previous: u32, pair: Pair) -> Size {
  claim result == at + size_of(previous, pair) and is_stored(page, at, previous, pair)
  claim page[..at] == (old page)[..at]

  distance = min(pair.position -% previous, far)
  page.prefetch(at + 64)
  page.store_le32(at, (distance << low_bits) | (pair.hash % pile_hashes))
  if distance < far { return at + 3 }
  page.store_le32(at + 3, pair.position)
  at + max_pair_bytes
}

// A full page keeps one spare byte, since a pair is read as four.
fn Pile.turn_page(edit self) {
  proved require @used + max_pair_bytes > @page.size
  claim @pairs == old @pairs and @used + max_pair_bytes <= @page.size

  size = (4 * @page.size).clamp(64, max_page_bytes)
  @page.truncate(@used + 1)
  @full.push(replace(edit @page, List.filled(size, u8(0))))
  @used = 0
}

// Calls `visit` with each pair's number, low bits, position and recording, in the order that they
// came.
inline fn Pile.each_pair(self, boundaries: [u32], visit: fn(Int, u32, u32, Size)) {
  proved require are_within(@pairs, boundaries)

  var position = u32(0), recording: Size = 0, end = u32(0), seen = 0
  for number in 0..@full.size + 1 {
    invariant 0 <= seen <= @pairs.size and position == position_before(@pairs, seen)
    invariant is_at_recording(@pairs, seen, boundaries, recording, end)
    invariant if number <= @full.size { @is_next(seen, number, 0) } else { seen == @pairs.size }

    bytes = if number < @full.size { @full[number][..] } else { @page.first_items(@used + 1) }
    var at: Size = 0
    while at + 4 <= bytes.size {
      invariant 0 <= seen <= @pairs.size and position == position_before(@pairs, seen)
      invariant @is_next(seen, number, at)
      invariant is_at_recording(@pairs, seen, boundaries, recording, end)

      proof pair_is_next(self, seen, number, at)
      word = bytes.load_le32(at)
      distance = (word >> low_bits) & far
      position +%= distance
      at += 3
      if distance == far {
        position = bytes.load_le32(at)
        at += 4
      }

      prove position == @pairs[seen].position
      if position >= end {
        while position >= boundaries[recording + 1] {
          invariant recording <= @pairs[seen].recording

          recording += 1
        }

        end = boundaries[recording + 1]
      }

      prove word % pile_hashes == @pairs[seen].hash % pile_hashes
        and position == @pairs[seen].position
      prove recording == @pairs[seen].recording
      visit(seen, word % pile_hashes, position, recording)
      seen += 1
    }

    proof page_is_over(self, seen, number, at)
  }
}

// A pile's part of the table. `ends` says where each bucket that ends in it does, among its
// entries.
data Sorted { parts: List<List<u32>>, ends: List<u32>, pair_counts: List<u32> }

// `last` is one more than the last recording that had the hash.
data Tally { occurrences: u32 = 0, recordings: u32 = 0, last: u32 = 0 }

// Where a hash's next entry goes. The pairs that are too common all go to one spare place.
data Slot { next: u32, step: u32 }

// A pile, with what it takes to sort it.
type Job {
  pile: Pile,
  number: Size,
  boundaries: List<u32>,
  tag_bits: TagBits,
  library: ProofOnly<Library>,
}
  claim @library.fits(@boundaries, @tag_bits) and @number < pile_count
  claim @pile.pairs == in_pile(@library.pairs, @number)

spec fn Job.first_hash(self) -> Int { @number * pile_hashes }

// A counting sort, which keeps each hash's positions in order.
simd fn Job.sorted(self) -> Sorted {
  claim result.is_pile_of(@library, @number)

  var tallies = [Tally {}; pile_hashes], slots = [Slot { next: 0, step: 0 }; pile_hashes]
  @count_hashes(edit tallies)
  total = @lay_out(tallies, edit slots)
  ends = @bucket_ends(slots, total)

  var entries = List.filled(total + 1, u32(0))
  pair_counts = @place_pairs(edit slots, edit entries)

  // Parts that are the size of a page can take the place of the pages that have been dropped.
  parts = entries[..total].chunks(max_page_bytes / 4).map(part => copy part)
  prove parts.flat_map(part => part) == entries[..total]
  Sorted { parts, ends, pair_counts }
}

inline fn Job.count_hashes(self, edit tallies: [Tally; pile_hashes]) {
  proved require every tally in tallies { tally == Tally {} }
  claim @has_counted(tallies, @pile.pairs.size)

  proof job_is_valid(self)
  @pile.each_pair(@boundaries, (seen, low, _, recording) => {
    invariant @has_counted(tallies, seen)

    spec before = tallies
    edit tally = tallies[low]
    tally.occurrences +%= 1  // There are under 2^32 pairs.
    tally.recordings +%= u32(tally.last != recording + 1)
    tally.last = u32(recording + 1)
    proof one_more_is_counted(self, before, tallies, seen)
  })
}

// Gives each hash its place among the pile's entries, and returns how many there are.
inline fn Job.lay_out(self, tallies: [Tally; pile_hashes], edit slots: [Slot; pile_hashes]) -> u32 {
  proved require @has_counted(tallies, @pile.pairs.size)
  claim result == @entries_before(pile_hashes) and @are_laid_out(slots, pile_hashes)

  recordings = @boundaries.size - 1
  var total = u32(0)
  for low, tally in tallies {
    invariant total == @entries_before(low) and @are_laid_out(slots, low)

    step = u32(not is_too_common(tally.occurrences, tally.recordings, recordings))
    proof tally_decides(self, tallies, low)
    slots[low] = Slot { next: total, step }
    total += step * tally.occurrences
  }

  total
}

inline fn Job.bucket_ends(self, slots: [Slot; pile_hashes], total: u32) -> List<u32> {
  proved require total == @entries_before(pile_hashes) and @are_laid_out(slots, pile_hashes)
  claim are_ends(result, @library, @number)

  first_hash = @number * pile_hashes
  (first, last) = (first_hash >> @tag_bits, (first_hash + pile_hashes) >> @tag_bits)
  List.filled_by(last - first, i => {
    end = ((first + i + 1) << @tag_bits) - first_hash
    if end < pile_hashes { slots[end].next } else { total }
  })
}

// The last entry is the spare place. Returns how many pairs each recording has left.
inline fn Job.place_pairs(self, edit slots: [Slot; pile_hashes], edit entries: [u32]) -> List<u32> {
  proved require entries.size == @entries_before(pile_hashes) + 1
    and @are_laid_out(slots, pile_hashes)
  claim entries.size == old entries.size
  claim entries[..entries.size - 1]
    == @library.entries_between(@first_hash(), @first_hash() + pile_hashes)

  proof job_is_valid(self)
  spare = u32(entries.size - 1)
  for edit slot in slots {
    slot.next = if slot.step == 0 { spare } else { slot.next }
  }

  prove every low in 0..pile_hashes { @is_placed(low, slots[low], entries, 0) } by {
    rooms_are_apart(self, low, pile_hashes)
  }

  (first_hash, tag_bits) = (u32(@number * pile_hashes), @tag_bits)
  var pair_counts = List.filled(@boundaries.size - 1, u32(0))
  @pile.each_pair(@boundaries, (seen, low, position, recording) => {
    invariant @has_placed(slots, entries, seen)

    spec (slots_before, entries_before) = (slots, entries)
    edit slot = slots[low]
    entries[slot.next] = table.tag_of(first_hash + low, tag_bits) | position
    slot.next += slot.step
    pair_counts[recording] += slot.step
    proof one_more_is_placed(self, slots_before, slots, entries_before, entries, seen)
  })

  proof all_are_placed(self, slots, entries, pile_hashes)
  pair_counts
}

// The piles that are yet to be sorted, with the next one last.
type Waiting {
  piles: List<Pile>,
  boundaries: List<u32>,
  tag_bits: TagBits,
  library: ProofOnly<Library>,
  taken: Size = 0,
}
  claim @library.fits(@boundaries, @tag_bits) and @taken + @piles.size == pile_count
  claim every i, pile in @piles { pile.pairs == in_pile(@library.pairs, pile_count - 1 - i) }

fn Waiting.next_job(edit self) -> Job? {
  claim identical(@library, old @library)
  claim if result is some(job) {
    job.number == old @taken and @taken == old @taken + 1 and identical(job.library, @library)
  } else {
    @taken == old @taken and @taken == pile_count
  }

  pile = try @piles.pop()
  @taken += 1
  Job { pile, number: @taken - 1, boundaries: @boundaries, tag_bits: @tag_bits, library: @library }
}

pub fn Packer.finish(take self) -> Packed fails TooLarge {
  claim fails == ((old self).is_too_long or (old self).pairs.size >= 1 << 32)

  // A lookup finds every pair of the library that isn't too common, and nothing else.
  claim if succeeds {
    result.boundaries == (old self).boundaries and every hash: Hash {
      every position: u32 {
        result.holds(hash, position)
          == is_kept((old self).pairs, (old self).recordings(), hash, position)
      }
    }
  }

  Packer { piles, boundaries, pair_count, is_too_long, pairs: all } = take self
  if is_too_long or pair_count > u32.max_value() { fail TooLarge {} }

  tag_bits = table.tag_bits_for(boundaries[boundaries.size - 1])
  spec library = Library { pairs: all, recordings: boundaries.size - 1, tag_bits }
  var starts: List<u32> = [0], waiting = piles
  starts.reserve_exact(1 << (hash_bits - tag_bits))
  waiting.reverse()

  // Each pile is dropped once it's sorted, so that its memory can be used for the next.
  packed = Packed {
    boundaries,
    starts,
    parts: [],
    pair_counts: List.filled(boundaries.size - 1, 0),
  }

  (joined, rest) = cores.fold_stream(
    Waiting { piles: waiting, boundaries, tag_bits, library: proof_only(library) },
    (edit left) => left.next_job(),
    :in_order,
    Joined { packed, library: proof_only(library) },
    (take job) => job.sorted(),
    (edit so_far, take sorted) => so_far.add(sorted),
  )

  prove joined.piles == rest.taken
  prove joined.are_right
  proof table_is_right(joined.packed, library)
  joined.packed
}

// The first few piles. `are_right` says whether each was the next of this library's.
type Joined {
  packed: Packed,
  library: ProofOnly<Library>,
  piles: Size = 0,
  are_right: ProofOnly<Bool> = proof_only(true),
}
  claim if @are_right {
    has_piles(@packed.starts, @packed.entries(), @library, @piles)
  }

fn Joined.add(edit self, take sorted: Sorted) {
  claim identical(@library, old @library) and @packed.boundaries == old @packed.boundaries
  claim @piles == old @piles + 1
  claim @are_right == (old @are_right and (old sorted).is_pile_of(@library, old @piles))

  spec (was, next) = (@packed, sorted)
  @are_right = proof_only(@are_right and sorted.is_pile_of(@library, @piles))
  @packed.add(sorted)
  proof if @are_right {
    one_more_is_joined(was.starts, was.entries(), @packed.starts, next, @library, @piles)
  }

  @piles += 1
}

fn Packed.add(edit self, take sorted: Sorted) {
  claim @boundaries == old @boundaries
  claim @entries() == (old self).entries() + (old sorted).parts.flat_map(part => part)
  claim are_extended(old @starts, @starts, (old self).entries().size, (old sorted).ends)

  before = u32(@parts.sum(part => part.size))
  for end in sorted.ends { @starts.push(before + end) }
  for i, count in sorted.pair_counts { @pair_counts[i] += count }
  @parts.append(sorted.parts)
}
