// Why a pile's pages give back the pairs that were put in them.
part of packing

data Place { page: Size, at: Size }

spec fn size_of(previous: u32, pair: Pair) -> Int {
  if pair.position -% previous < far { 3 } else { 7 }
}

spec fn position_before(list: [Pair], i: Int) -> u32 {
  if 0 < i <= list.size { list[i - 1].position } else { 0 }
}

// The byte after a pair of three is read too, but doesn't matter.
spec fn is_stored(page: [u8], at: Int, previous: u32, pair: Pair) -> Bool {
  0 <= at
    and at + max(size_of(previous, pair), 4) <= page.size
    and Int(page[at]) + 256 * Int(page[at + 1]) + 65_536 * Int(page[at + 2])
      == Int(min(pair.position -% previous, far)) * pile_hashes + pair.hash % pile_hashes
    and (size_of(previous, pair) == 3 or page.load_le32(at + 3) == pair.position)
}

// The page and the offset at which the pair before this one ends.
spec fn end_before(list: [Pair], places: [Place], i: Int) -> (Int, Int) {
  if not (0 < i <= min(list.size, places.size)) { return (0, 0) }
  (places[i - 1].page, places[i - 1].at + size_of(position_before(list, i - 1), list[i - 1]))
}

// Whether a place comes straight after `end`, or begins the next page when that one is over.
spec fn follows(full: [List<u8>], end: (Int, Int), page: Int, at: Int) -> Bool {
  (page == end.0 and at == end.1)
    or (0 <= end.0 < full.size and page == end.0 + 1 and at == 0 and full[end.0].size < end.1 + 4)
}

spec fn is_in_place(
  full: [List<u8>],
  page: [u8],
  used: Int,
  list: [Pair],
  places: [Place],
  i: Int,
) -> Bool {
  opaque
  if not (0 <= i < min(list.size, places.size)) { return false }
  place = places[i]
  follows(full, end_before(list, places, i), place.page, place.at)
    and if place.page < full.size {
      is_stored(full[place.page], place.at, position_before(list, i), list[i])
    } else {
      place.page == full.size
        and end_before(list, places, i + 1).1 <= used
        and is_stored(page, place.at, position_before(list, i), list[i])
    }
}

spec fn are_in_place(
  full: [List<u8>],
  page: [u8],
  used: Int,
  list: [Pair],
  places: [Place],
) -> Bool {
  opaque
  end = end_before(list, places, list.size)
  places.size == list.size
    and 0 <= used <= page.size
    and follows(full, end, full.size, used)
    and (end.0 == full.size or page.size >= max_pair_bytes)
    and every i in 0..list.size { is_in_place(full, page, used, list, places, i) }
}

spec fn Pile.stores_pairs(self) -> Bool {
  are_in_place(@full, @page, @used, @pairs, @places)
    and @position == position_before(@pairs, @pairs.size)
}

proof fn one_more_is_stored(
  full: [List<u8>],
  before: [u8],
  page: [u8],
  used: Size,
  list: [Pair],
  places: [Place],
  pair: Pair,
) {
  require full.size < 1 << 56, are_in_place(full, before, used, list, places)
  require page.size == before.size and used <= page.size and page[..used] == before[..used]
  require is_stored(page, used, position_before(list, list.size), pair)

  spec end = used + size_of(position_before(list, list.size), pair)
  spec more = places + [Place { page: full.size, at: used }]
  claim are_in_place(full, page, end, list + [pair], more)

  prove every i in 0..list.size { is_in_place(full, page, end, list + [pair], more, i) }
}

spec fn Pile.bytes(self, page: Int) -> [u8] {
  if 0 <= page < @full.size { @full[page] } else { @page[..min(@used + 1, @page.size)] }
}

// Whether a reader that's here has read `seen` pairs. It may be on either side of a page's end.
spec fn Pile.is_next(self, seen: Int, page: Int, at: Int) -> Bool {
  end = end_before(@pairs, @places, seen)
  0 <= page <= @full.size and follows(@full, end, page, at)
}

proof fn pair_is_next(pile: Pile, seen: Int, page: Int, at: Int) {
  require 0 <= seen <= pile.pairs.size,
    pile.is_next(seen, page, at),
    at + 4 <= pile.bytes(page).size
  claim seen < pile.pairs.size

  spec previous = position_before(pile.pairs, seen)
  claim is_stored(pile.bytes(page), at, previous, pile.pairs[seen])
  claim pile.is_next(seen + 1, page, at + size_of(previous, pile.pairs[seen]))
}

proof fn page_is_over(pile: Pile, seen: Int, page: Int, at: Int) {
  require 0 <= seen <= pile.pairs.size, pile.is_next(seen, page, at), at + 4 > pile.bytes(page).size
  claim if page < pile.full.size {
    pile.is_next(seen, page + 1, 0)
  } else {
    seen == pile.pairs.size
  }
}

// Whether the pairs come a recording at a time, and each is inside its own.
spec fn are_within(list: [Pair], boundaries: [u32]) -> Bool {
  boundaries.is_sorted()
    and (every pair in list {
      pair.recording + 1 < boundaries.size
        and boundaries[pair.recording] <= pair.position < boundaries[pair.recording + 1]
    })
    and every j in 0..list.size {
      every i in 0..j { list[i].recording <= list[j].recording }
    }
}

spec fn is_at_recording(
  list: [Pair],
  seen: Int,
  boundaries: [u32],
  recording: Int,
  end: Int,
) -> Bool {
  if 0 < seen <= list.size {
    recording == list[seen - 1].recording
      and recording + 1 < boundaries.size
      and end == boundaries[recording + 1]
  } else {
    recording == 0 and end == 0
  }
}

spec fn in_pile(list: [Pair], number: Int) -> [Pair] {
  list.filter(pair => pair.hash / pile_hashes == number)
}

spec fn are_dealt(list: [Pair], piles: [Pile]) -> Bool {
  opaque
  piles.size == pile_count and every number, pile in piles { pile.pairs == in_pile(list, number) }
}

proof fn one_more_is_dealt(list: [Pair], before: [Pile], after: [Pile], pair: Pair) {
  require are_dealt(list, before), after.size == before.size
  require every number, pile in after {
    pile.pairs
      == if number == pair.hash / pile_hashes {
        before[number].pairs + [pair]
      } else {
        before[number].pairs
      }
  }

  claim are_dealt(list + [pair], after)
}

proof fn rest_are_missing(
  peaks: [Peak],
  first: Int,
  slot: Int,
  slots: Int,
  position: u32,
  recording: Size,
) {
  require 0 <= slot <= slots, pairs.hash_in(peaks, first, stored_partners, slot) >= pairs.missing
  decreases slots
  claim pairs_of_peak(peaks, first, slots, position, recording)
    == pairs_of_peak(peaks, first, slot, position, recording)

  if slot < slots {
    rest_are_missing(peaks, first, slot, slots - 1, position, recording)
  }
}
