// Finds the plays that are near a stretch of the broadcast, without going through the whole day's.
import ./spans { Span }

const slot_frames = 512

// Things are numbered in the order that they're added, and each is listed in every slot that it
// touches.
pub type Timeline { slots: List<List<Size>> = [], size: Size = 0 }

pub fn Timeline.new() -> Timeline { Timeline {} }

pub fn Timeline.add(edit self, span: Span) {
  @slots.grow_to(span.last / slot_frames + 1, [])
  for slot in span.first / slot_frames..=span.last / slot_frames { @slots[slot].push(@size) }
  @size += 1
}

// Returns the numbers, in order, of all that overlap this span, and of some that nearly do.
pub fn Timeline.near(self, span: Span) -> List<Size> {
  var numbers = List<Size>()
  for slot in max(span.first, 0) / slot_frames..min(span.last / slot_frames + 1, @slots.size) {
    numbers.extend(@slots[slot])
  }

  numbers.sort()
  numbers.dedup()
  numbers
}
