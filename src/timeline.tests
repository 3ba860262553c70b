fn span_of(drawn: (u8, u8)) -> Span {
  first = 64 * Int(drawn.0)
  Span { first, last: first + 16 * Int(drawn.1) }
}

test "all that overlaps is found once and in order, and nothing that's far away" (
  drawn: List<(u8, u8)>,
  asked: (u8, u8),
) {
  var timeline = Timeline()
  for span in drawn.map(span_of) { timeline.add(span) }

  // The wider one may begin before the broadcast does.
  sought = span_of(asked).widened(each(0, 1000))
  near = timeline.near(sought)
  expect near == Set.of(near).keys().sorted() and near.all(number => number < drawn.size)
  for number, span in drawn.map(span_of) {
    distance = max(span.first - sought.last, sought.first - span.last)
    if distance <= 0 { expect near.has(number) }
    if distance >= slot_frames { expect not near.has(number) }
  }
}
