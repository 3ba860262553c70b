// Finds the plays that are near a stretch of the broadcast, without going through the whole day's.

const slot_frames = 512

// Things are numbered in the order that they're added, and each is listed in every slot that it
// touches.
pub type Timeline { slots: List<List<Size>> = [], size: Size = 0 }

pub fn Timeline.new() -> Timeline { Timeline {} }

pub fn Timeline.add(edit self, first_frame: Size, last_frame: Size) {
  @slots.grow_to(last_frame / slot_frames + 1, [])
  for slot in first_frame / slot_frames..=last_frame / slot_frames { @slots[slot].push(@size) }
  @size += 1
}

// Returns the numbers, in order, of all that overlap these frames, and of some that nearly do.
pub fn Timeline.near(self, first_frame: Size, last_frame: Size) -> List<Size> {
  var numbers = List<Size>()
  for slot in first_frame / slot_frames..min(last_frame / slot_frames + 1, @slots.size) {
    numbers.extend(@slots[slot])
  }

  numbers.sort()
  numbers.dedup()
  numbers
}
