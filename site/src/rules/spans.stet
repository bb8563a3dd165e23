// Stretches of time, and how to join them. A time is a count of minutes, which runs on through
// midnight, so nothing here knows about days.

// A span has its `from` minute, but not its `to`.
pub data Span { from: Int, to: Int } where from < to

pub fn Span.minutes(self) -> Int { @to - @from }

pub fn Span.has(self, minute: Int) -> Bool { @from <= minute < @to }

pub fn Span.overlaps(self, other: Span) -> Bool { @from < other.to and other.from < @to }

pub fn Span.contains(self, other: Span) -> Bool { @from <= other.from and other.to <= @to }

// Returns the minutes that both spans have.
pub fn Span.within(self, other: Span) -> Span? {
  claim (result is none) == not @overlaps(other)
  claim if result is some(shared) {
    every minute: Int { shared.has(minute) == (@has(minute) and other.has(minute)) }
  }

  if not @overlaps(other) { return none }
  Span { from: max(@from, other.from), to: min(@to, other.to) }
}

pub fn total_minutes(spans: [Span]) -> Int { spans.sum(span => span.minutes()) }

pub spec fn covers(spans: [Span], minute: Int) -> Bool {
  any span in spans { span.from <= minute < span.to }
}

// The spans are in order, and more than `gap` minutes lie between any two.
pub spec fn are_apart(spans: [Span], gap: Int) -> Bool {
  every later in 0..spans.size {
    every earlier in 0..later { spans[earlier].to + gap < spans[later].from }
  }
}

// Joins the spans that overlap, or that have at most `gap` minutes between them.
pub fn join(spans: [Span], gap: Size) -> List<Span> {
  claim are_apart(result, gap)
  claim every span in spans {
    any joined in result { joined.contains(span) }
  }

  claim every joined in result {
    any span in spans { span.from == joined.from }
  }

  claim every joined in result {
    any span in spans { span.to == joined.to }
  }

  // A minute is added only if one of the spans starts within `gap` minutes of it.
  claim every minute: Int {
    if covers(result, minute) {
      any span in spans { span.from - gap <= minute < span.to }
    }
  }

  in_order = spans.sorted_by(span => span.from)
  var joined = List<Span>()
  for at, span in in_order {
    invariant every done in in_order[..at] {
      any whole in joined { whole.contains(done) }
    }

    if joined.last() is some(last) and span.from <= last.to + gap {
      joined[joined.size - 1] = Span { from: last.from, to: max(last.to, span.to) }
      prove joined[joined.size - 1].contains(span)
    } else {
      joined.push(span)
    }
  }

  joined
}

// Returns the same minutes, with each in just one span.
pub fn merge(spans: [Span]) -> List<Span> {
  claim are_apart(result, 0)
  claim every minute: Int { covers(result, minute) == covers(spans, minute) }

  join(spans, 0)
}

// Returns the minutes of the window that none of the spans has.
pub fn left_out(spans: [Span], window: Span) -> List<Span> {
  claim every gap in result {
    window.contains(gap)
      and (gap.from == window.from or covers(spans, gap.from - 1))
      and (gap.to == window.to or covers(spans, gap.to))
  }

  claim every minute: Int {
    covers(result, minute) == (window.has(minute) and not covers(spans, minute))
  }

  var gaps = List<Span>(), from = window.from
  in_order = spans.sorted_by(span => span.from)
  for at, span in in_order {
    invariant every done in in_order[..at] { done.to <= from }

    // The gaps are all found as far as `from`.
    invariant every minute: Int {
      covers(gaps, minute) == (window.has(minute) and minute < from and not covers(spans, minute))
    }

    to = min(span.from, window.to)
    if from < to { gaps.push(Span { from, to }) }
    from = max(from, span.to)
  }

  if from < window.to { gaps.push(Span { from, to: window.to }) }
  gaps
}
