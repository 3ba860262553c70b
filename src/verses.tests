// A song in ten verses, and a plain model of the four steps that choose among its copies and edits.
import ./peaks { Peak }

// The verses start..end of a song that has ten. A verse is 6.7 seconds, or 70 peaks of a `tune`.
pub data Verses { start: Verse, end: Verse } where start < end

pub type Verse = Int where 0 <= it <= 10

pub fn Verses.size(self) -> Int { @end - @start }

pub fn Verses.includes(self, other: Verses) -> Bool { @start <= other.start and other.end <= @end }

pub fn Verses.in_common(self, other: Verses) -> Int {
  max(min(@end, other.end) - max(@start, other.start), 0)
}

pub fn Verses.of_song(self, song: [Peak]) -> List<Peak> {
  song
    .filter(peak => @start <= peak.frame() / 420 < @end)
    .map(peak => Peak(peak.tick() - 8 * 420 * @start, peak.bin()))
}

// The votes span a little less than the verses do, so three of four aren't three quarters.
pub fn is_mostly_heard(held: Verses, heard: Int) -> Bool { 4 * heard > 3 * held.size() }

// Whether the parts are two edits, each three quarters heard, with no sound in common.
pub fn are_back_to_back(a: Verses, b: Verses, parts: [Verses]) -> Bool {
  [a, b].all(one => is_mostly_heard(one, parts.sum(part => part.in_common(one))))
    and parts.all(part => part.in_common(a) + part.in_common(b) == part.size())
    and parts.all(
      part => not (part.in_common(a) > 0 and part.in_common(b) > 0 and a.in_common(b) > 0)
    )
}

// Which of the held recordings qualify at the first step that applies, if so many verses are heard.
pub fn qualified(
  held: [Verses; 3],
  played: Verses,
  heard: Int,
  able: [Int] = [0, 1, 2],
) -> List<Int> {
  complete = able.filter(i => held[i].includes(played))
  mostly_heard = complete.filter(i => is_mostly_heard(held[i], heard))
  if complete.size == 1 {
    complete
  } else if mostly_heard.size > 0 {
    mostly_heard
  } else if 6720 * heard >= 30_000 {
    complete
  } else {
    []
  }
}
