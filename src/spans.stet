// Stretches of the broadcast, in frames.

// The frames from `first` to `last`, with both included. They can be outside the broadcast, where
// that begins or ends during a recording.
pub data Span { first: Int, last: Int }

pub fn Span.frames(self) -> Int { @last + 1 - @first }
pub fn Span.has(self, frame: Int) -> Bool { @first <= frame <= @last }
pub fn Span.overlaps(self, other: Span) -> Bool { @first <= other.last and other.first <= @last }

pub fn Span.widened(self, frames: Size) -> Span {
  Span { first: @first - frames, last: @last + frames }
}

// Returns them in order, with those that overlap made one. So are two where the later begins within
// `slack` frames of the other's last.
pub fn merged(take spans: List<Span>, slack: Size = 0) -> List<Span> {
  spans.sort_by(span => span.first)
  var count: Size = 0
  for at in 0..spans.size {
    span = spans[at]
    if count > 0 and span.first <= spans[count - 1].last + slack {
      spans[count - 1].last = max(spans[count - 1].last, span.last)
    } else {
      spans[count] = span
      count += 1
    }
  }

  spans.truncate(count)
  spans
}

// Counts the frames that are in any of them.
pub fn frames_in(take spans: List<Span>) -> Int { merged(spans).sum(span => span.frames()) }

// Whether there are some, and they reach over all of `whole`, but for gaps of up to `slack` frames.
pub fn cover(take spans: List<Span>, whole: Span, slack: Size) -> Bool {
  if spans.is_empty() { return false }

  spans.push(Span { first: whole.first, last: whole.first })
  merged(spans, slack).any(span => span.has(whole.first) and whole.last <= span.last + slack)
}
