fn frames_of(span: (u8, u8)) -> (Size, Size) {
  first = 64 * Int(span.0)
  (first, first + 16 * Int(span.1))
}

test "all that overlaps is found once and in order, and nothing that's far away" (
  spans: List<(u8, u8)>,
  asked: (u8, u8),
) {
  var timeline = Timeline()
  for (first, last) in spans.map(frames_of) { timeline.add(first, last) }

  (start, end) = frames_of(asked)
  near = timeline.near(start, end)
  expect near == Set.of(near).keys().sorted() and near.all(number => number < spans.size)
  for number, (first, last) in spans.map(frames_of) {
    distance = max(first - end, start - last)
    if distance <= 0 { expect near.has(number) }
    if distance >= slot_frames { expect not near.has(number) }
  }
}
