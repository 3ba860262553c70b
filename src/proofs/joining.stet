// Why the sorted piles, end to end, are a table in which a lookup finds the right pairs.
part of packing

// Whether the lists are those of the first `count` piles.
spec fn has_piles(starts: [u32], entries: [u32], library: Library, count: Int) -> Bool {
  entries == library.entries_between(0, count * pile_hashes)
    and starts.size == ((count * pile_hashes) >> library.tag_bits) + 1
    and every bucket, start in starts {
      start == library.entries_between(0, bucket << library.tag_bits).size
    }
}

spec fn are_extended(starts: [u32], longer: [u32], before: Int, ends: [u32]) -> Bool {
  longer.size == starts.size + ends.size
    and longer[..starts.size] == starts
    and every i, end in ends { longer[starts.size + i] == before + end }
}

proof fn one_more_is_joined(
  starts: [u32],
  entries: [u32],
  longer: [u32],
  next: Sorted,
  library: Library,
  count: Int,
) {
  require count >= 0, has_piles(starts, entries, library, count), next.is_pile_of(library, count)
  require are_extended(starts, longer, entries.size, next.ends)
  claim has_piles(longer, entries + next.parts.flat_map(part => part), library, count + 1)

  first_hash = count * pile_hashes
  entries_split(library, 0, first_hash, first_hash + pile_hashes)
  prove every bucket, start in longer {
    start == library.entries_between(0, bucket << library.tag_bits).size
  } by {
    if bucket >= starts.size {
      entries_split(library, 0, first_hash, bucket << library.tag_bits)
    }
  }
}

proof fn entry_is_a_pair(library: Library, from: Int, to: Int, entry: u32) {
  decreases to - from
  claim library.entries_between(from, to).has(entry) == any pair in library.pairs {
    from <= pair.hash < to
      and not library.is_too_common(pair.hash)
      and entry == entry_of(pair, library.tag_bits)
  }

  if from < to { entry_is_a_pair(library, from, to - 1, entry) }
}

// Within a bucket, the tag tells the hashes apart.
proof fn tag_tells_apart(pair: Pair, hash: Hash, position: u32, tag_bits: TagBits) {
  require Int(pair.position) < 1 << (32 - tag_bits), Int(position) < 1 << (32 - tag_bits)
  require pair.hash >> tag_bits == hash >> tag_bits
  claim (entry_of(pair, tag_bits) == table.tag_of(hash, tag_bits) +% position)
    == (pair.hash == hash and pair.position == position) by bits
}

proof fn bucket_is_right(starts: [u32], entries: [u32], library: Library, hash: Hash) {
  require has_piles(starts, entries, library, pile_count)

  spec bucket = Int(hash) >> library.tag_bits
  claim bucket + 1 < starts.size and starts[bucket] <= starts[bucket + 1] <= entries.size
  claim entries[starts[bucket]..starts[bucket + 1]]
    == library.entries_between(bucket << library.tag_bits, (bucket + 1) << library.tag_bits)

  (from, to) = (bucket << library.tag_bits, (bucket + 1) << library.tag_bits)
  entries_split(library, 0, from, to)
  entries_split(library, 0, to, 1 << hash_bits)
}

proof fn lookup_is_right(
  starts: [u32],
  entries: [u32],
  frames: u32,
  library: Library,
  hash: Hash,
  position: u32,
) {
  require has_piles(starts, entries, library, pile_count),
    library.tag_bits == table.tag_bits_for(frames)
  require every pair in library.pairs { pair.position < frames }
  claim table.lists_hold(starts, entries, frames, hash, position)
    == is_kept(library.pairs, library.recordings, hash, position)

  tag_bits = library.tag_bits
  bucket = Int(hash) >> tag_bits
  (from, to) = (bucket << tag_bits, (bucket + 1) << tag_bits)
  entry = table.tag_of(hash, tag_bits) +% position
  bucket_is_right(starts, entries, library, hash)
  entry_is_a_pair(library, from, to, entry)
  if position < frames {
    prove every pair in library.pairs {
      (from <= pair.hash < to and entry == entry_of(pair, tag_bits))
        == (pair.hash == hash and pair.position == position)
    } by {
      if from <= pair.hash < to { tag_tells_apart(pair, hash, position, tag_bits) }
    }
  }
}

proof fn table_is_right(packed: Packed, library: Library) {
  require has_piles(packed.starts, packed.entries(), library, pile_count)
  require library.fits(packed.boundaries, table.tag_bits_for(packed.boundaries.last() else 0))
  claim every hash: Hash {
    every position: u32 {
      packed.holds(hash, position) == is_kept(library.pairs, library.recordings, hash, position)
    }
  } by {
    lookup_is_right(
      packed.starts,
      packed.entries(),
      packed.boundaries.last() else 0,
      library,
      hash,
      position,
    )
  }
}
