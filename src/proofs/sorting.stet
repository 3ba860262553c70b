// Why the counting sort of a pile leaves out just the pairs that are too common.
part of packing

spec data Library { pairs: List<Pair>, recordings: Int, tag_bits: TagBits }

spec fn Library.is_too_common(self, hash: Int) -> Bool {
  is_too_common_in(@pairs, @recordings, hash)
}

spec fn Library.fits(self, boundaries: [u32], tag_bits: TagBits) -> Bool {
  @pairs.size < 1 << 32
    and boundaries.size == @recordings + 1
    and @recordings >= 0
    and are_within(@pairs, boundaries)
    and @tag_bits == tag_bits
}

proof fn job_is_valid(job: Job) {
  claim are_within(job.pile.pairs, job.boundaries) and job.pile.pairs.size < 1 << 32
  claim every pair in job.pile.pairs { pair.hash / pile_hashes == job.number }
}

proof fn pile_has_hash(list: [Pair], number: Int, hash: Int) {
  require 0 <= hash, hash / pile_hashes == number
  claim with_hash(in_pile(list, number), hash) == with_hash(list, hash)
}

proof fn has_all_pairs(job: Job, low: Int) {
  require 0 <= low < pile_hashes
  claim job.pairs_at(low, job.pile.pairs.size)
    == with_hash(job.library.pairs, job.first_hash() + low)

  pile_has_hash(job.library.pairs, job.number, job.first_hash() + low)
}

spec fn entry_of(pair: Pair, tag_bits: TagBits) -> u32 {
  table.tag_of(pair.hash, tag_bits) | pair.position
}

spec fn Library.entries_of(self, hash: Int) -> [u32] {
  if @is_too_common(hash) {
    []
  } else {
    with_hash(@pairs, hash).map(pair => entry_of(pair, @tag_bits))
  }
}

// What the table should have for the hashes from..to.
spec fn Library.entries_between(self, from: Int, to: Int) -> [u32] {
  decreases to - from

  if to <= from { [] } else { @entries_between(from, to - 1) + @entries_of(to - 1) }
}

proof fn entries_split(library: Library, from: Int, middle: Int, to: Int) {
  require from <= middle <= to
  decreases to - middle
  claim library.entries_between(from, to)
    == library.entries_between(from, middle) + library.entries_between(middle, to)

  if middle < to { entries_split(library, from, middle, to - 1) }
}

// Whether these say where each bucket that ends in the pile does, among the pile's entries.
spec fn are_ends(ends: [u32], library: Library, number: Int) -> Bool {
  first_hash = number * pile_hashes
  first = first_hash >> library.tag_bits
  ends.size == ((first_hash + pile_hashes) >> library.tag_bits) - first and every i, end in ends {
    end == library.entries_between(first_hash, (first + i + 1) << library.tag_bits).size
  }
}

spec fn Sorted.is_pile_of(self, library: Library, number: Int) -> Bool {
  @parts.flat_map(part => part)
      == library.entries_between(number * pile_hashes, (number + 1) * pile_hashes)
    and are_ends(@ends, library, number)
}

// Those of the first `count` pairs whose hashes have these low bits.
spec fn Job.pairs_at(self, low: Int, count: Int) -> [Pair] {
  opaque
  with_hash(@pile.pairs[..count.clamp(0, @pile.pairs.size)], @first_hash() + low)
}

proof fn one_more_pair(job: Job, low: Int, seen: Int) {
  require 0 <= seen < job.pile.pairs.size, 0 <= low < pile_hashes

  spec pair = job.pile.pairs[seen]
  claim job.pairs_at(low, seen + 1)
    == if pair.hash % pile_hashes == low {
      job.pairs_at(low, seen) + [pair]
    } else {
      job.pairs_at(low, seen)
    }

  claim job.pairs_at(low, seen).size <= seen
  claim every earlier in job.pairs_at(low, seen) { earlier.recording <= pair.recording }
  claim job.pairs_at(low, seen + 1).size <= job.pairs_at(low, job.pile.pairs.size).size

  job_is_valid(job)
  filter_join(
    job.pile.pairs[..seen + 1],
    job.pile.pairs[seen + 1..],
    other => other.hash == job.first_hash() + low,
  )
}

spec fn Tally.is_of(self, list: [Pair], recordings: Int) -> Bool {
  opaque
  @occurrences == list.size
    and @recordings == recordings_in(list, recordings)
    and @recordings <= @occurrences
    and if list.size == 0 {
      @last == 0
    } else {
      @last == list[list.size - 1].recording + 1 and every pair in list { pair.recording < @last }
    }
}

spec fn Job.has_counted(self, tallies: [Tally; pile_hashes], count: Int) -> Bool {
  every low in 0..pile_hashes {
    tallies[low].is_of(@pairs_at(low, count), @boundaries.size - 1)
  }
}

spec fn Tally.is_after(self, before: Tally, recording: Int) -> Bool {
  @occurrences == before.occurrences +% 1
    and @recordings == before.recordings +% u32(before.last != recording + 1)
    and @last == recording + 1
}

proof fn tally_goes_up(before: Tally, after: Tally, list: [Pair], pair: Pair, recordings: Int) {
  require before.is_of(list, recordings), after.is_after(before, pair.recording)
  require list.size + 1 < 1 << 32, pair.recording < recordings
  require every earlier in list { earlier.recording <= pair.recording }
  claim after.is_of(list + [pair], recordings)

  count_differs_at(
    range_list(0, recordings),
    pair.recording,
    recording => list.any(other => other.recording == recording),
    recording => (list + [pair]).any(other => other.recording == recording),
  )
}

proof fn one_more_is_counted(
  job: Job,
  before: [Tally; pile_hashes],
  after: [Tally; pile_hashes],
  seen: Int,
) {
  require 0 <= seen < job.pile.pairs.size, job.has_counted(before, seen)

  spec pair = job.pile.pairs[seen]

  require every low in 0..pile_hashes {
    if low == pair.hash % pile_hashes {
      after[low].is_after(before[low], pair.recording)
    } else {
      after[low] == before[low]
    }
  }

  claim job.has_counted(after, seen + 1)

  job_is_valid(job)
  prove every low in 0..pile_hashes {
    after[low].is_of(job.pairs_at(low, seen + 1), job.boundaries.size - 1)
  } by {
    if low == pair.hash % pile_hashes {
      tally_goes_up(before[low], after[low], job.pairs_at(low, seen), pair, job.boundaries.size - 1)
    }
  }
}

spec fn Job.entries_before(self, low: Int) -> Int {
  @library.entries_between(@first_hash(), @first_hash() + low).size
}

spec fn Job.keeps(self, low: Int) -> Bool { not @library.is_too_common(@first_hash() + low) }

spec fn Job.are_laid_out(self, slots: [Slot; pile_hashes], count: Int) -> Bool {
  every low in 0..min(count, pile_hashes) {
    slots[low].next == @entries_before(low) and slots[low].step == Int(@keeps(low))
  }
}

proof fn tally_decides(job: Job, tallies: [Tally; pile_hashes], low: Int) {
  require 0 <= low < pile_hashes, job.has_counted(tallies, job.pile.pairs.size)

  spec tally = tallies[low]
  claim job.keeps(low)
    == not is_too_common(tally.occurrences, tally.recordings, job.boundaries.size - 1)
  claim job.entries_before(low + 1)
    == job.entries_before(low) + if job.keeps(low) { Int(tally.occurrences) } else { 0 }

  has_all_pairs(job, low)
}

// Each hash has its own room.
proof fn rooms_are_apart(job: Job, low: Int, higher: Int) {
  require 0 <= low < higher <= pile_hashes
  claim if job.keeps(low) {
    job.entries_before(low) + job.pairs_at(low, job.pile.pairs.size).size
      <= job.entries_before(higher)
  }

  has_all_pairs(job, low)

  entries_split(
    job.library,
    job.first_hash(),
    job.first_hash() + low + 1,
    job.first_hash() + higher,
  )
}

spec fn Job.is_placed(self, low: Int, slot: Slot, entries: [u32], count: Int) -> Bool {
  opaque
  if not @keeps(low) { return slot.step == 0 and slot.next == entries.size - 1 }
  (start, list) = (@entries_before(low), @pairs_at(low, count))
  slot.step == 1
    and slot.next == start + list.size
    and slot.next < entries.size
    and every i, pair in list { entries[start + i] == entry_of(pair, @tag_bits) }
}

spec fn Job.has_placed(self, slots: [Slot; pile_hashes], entries: [u32], count: Int) -> Bool {
  entries.size == @entries_before(pile_hashes) + 1
    and every low in 0..pile_hashes { @is_placed(low, slots[low], entries, count) }
}

proof fn one_more_is_placed(
  job: Job,
  slots: [Slot; pile_hashes],
  new_slots: [Slot; pile_hashes],
  entries: [u32],
  new_entries: [u32],
  seen: Int,
) {
  require 0 <= seen < job.pile.pairs.size, job.has_placed(slots, entries, seen)

  spec pair = job.pile.pairs[seen]
  spec own = Int(pair.hash) % pile_hashes

  require slots[own].next < entries.size
  require new_entries == entries.with_item_at(slots[own].next, entry_of(pair, job.tag_bits))
  require new_slots[own].step == slots[own].step
    and new_slots[own].next == slots[own].next + slots[own].step
  require every low in 0..pile_hashes { low == own or new_slots[low] == slots[low] }

  claim job.has_placed(new_slots, new_entries, seen + 1)

  one_more_pair(job, own, seen)
  prove every low in 0..pile_hashes {
    job.is_placed(low, new_slots[low], new_entries, seen + 1)
  } by {
    one_more_pair(job, low, seen)
    rooms_are_apart(job, low, pile_hashes)
    if low != own { rooms_are_apart(job, min(low, own), max(low, own)) }
  }
}

proof fn all_are_placed(job: Job, slots: [Slot; pile_hashes], entries: [u32], count: Int) {
  require 0 <= count <= pile_hashes, job.has_placed(slots, entries, job.pile.pairs.size)
  decreases count
  claim job.entries_before(count) < entries.size
  claim entries[..job.entries_before(count)]
    == job.library.entries_between(job.first_hash(), job.first_hash() + count)

  if count > 0 {
    low = count - 1
    all_are_placed(job, slots, entries, low)
    prove job.is_placed(low, slots[low], entries, job.pile.pairs.size)
    has_all_pairs(job, low)
  }
}
