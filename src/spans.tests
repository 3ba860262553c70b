fn span_of(drawn: (i8, u8)) -> Span { Span { first: drawn.0, last: Int(drawn.0) + drawn.1 / 8 } }

test "merged spans are in order and apart, and have the same frames" (drawn: List<(i8, u8)>) {
  spans = drawn.map(span_of)
  apart = merged(spans)
  for i in 1..apart.size { expect apart[i - 1].last < apart[i].first }

  var count = 0
  for frame in -130..170 {
    is_in = spans.any(span => span.has(frame))
    expect apart.any(span => span.has(frame)) == is_in
    count += Int(is_in)
  }

  expect frames_in(spans) == count
}

// Whether 100..=200 is covered by a span up to `end`, and another from `restart`.
fn is_covered(first: Int, end: Int, restart: Int, last: Int) -> Bool {
  spans: List<Span> = [Span { first: restart, last }, Span { first, last: end }]
  cover(spans, Span { first: 100, last: 200 }, 10)
}

test is_covered {
  110, 150, 160, 190 => true
  111, 150, 160, 190 => false
  110, 150, 161, 190 => false
  110, 150, 160, 189 => false
  0, 50, 110, 300    => true
  0, 300, 400, 500   => true
}

expect not cover([], Span { first: 100, last: 105 }, 10)
