// Works out what a daily pattern repeats. A `window` is the 24 hours that end with its last period.
import ../rules/clock { forever, midnight, minutes_a_day, span_text }
import ../rules/spans { Span }
import ./clause { Unclear }
import ./layers { in_layers }
import ./statement { Statement }

// A daily pattern is followed for this long at most. After that, the stage is unknown.
pub const max_repeats = 62

// Whether the period ends in the window, and isn't part of an earlier pattern.
pub fn is_member(period: Statement, window: Span) -> Bool {
  period.days == 1 and window.from < period.span.to <= window.to
}

// Whether a member has to be cut or stretched, to start where the window does.
pub fn is_refitted(period: Statement, window: Span) -> Bool {
  period.starts_at_issue or period.span.from < window.from
}

// Returns the hours that a member is repeated for.
pub fn hours_of(period: Statement, window: Span) -> Span {
  require is_member(period, window)

  if is_refitted(period, window) {
    Span { from: window.from, to: period.span.to }
  } else {
    period.span
  }
}

// Fails if repeating the members up to `last_day` would lose a period, or be a guess at its hours.
pub fn check(periods: [Statement], window: Span, last_day: Int?, issued: Int) {
  stack = in_layers(periods.filter(it => reaches(it, window)))
  members = stack.filter(it => is_member(it, window))
  for at, it in stack {
    (beneath, above) = (stack[..at], stack[at + 1..])
    if not is_member(it, window) {
      if not lasts_through(it, last_day) {
        fail doubt(it, "reaches into the 24 hours that are repeated, but has its own end")
      }
    } else if is_refitted(it, window) {
      end = it.span.to
      is_alone = end == window.to and above.is_empty()
      is_before_break = end < window.to and not members.any(next => next.span.has(end))
      is_hidden = above.any(over => over.span.contains(it.span) and not is_refitted(over, window))
      if is_alone or is_before_break or is_hidden { fail unsure_start(it) }
    }

    // A period that lasts until this one would go on ending at the time of issue.
    if it.starts_at_issue and members.any(other => other.span.to == issued) {
      fail unsure_start(it)
    }

    // On the later days, these take over the hours before their start.
    if it.days == 1 and (it.starts_at_issue or it.span.to > window.to) {
      if beneath.any(other => max(other.span.from, window.from) < it.span.from) {
        fail doubt(it, "would override an earlier period on the later days")
      }
    }
  }
}

fn reaches(period: Statement, window: Span) -> Bool {
  period.spans().any(span => span.overlaps(window))
}

// Whether a period is there on each of the pattern's days without being repeated by it.
fn lasts_through(period: Statement, last_day: Int?) -> Bool {
  day = last_day else return period.span.to >= forever or period.days == max_repeats
  if period.days == 1 { return period.span.to >= midnight(day + 1) }
  clock.day_of(period.hours().from) + period.days > day
}

fn unsure_start(period: Statement) -> Unclear {
  Unclear {
    reason: "It isn't clear when {span_text(period.span)} starts on the later days. "
      + "Give each period that's repeated a start and an end, all within 24 hours.",
  }
}

fn doubt(period: Statement, why: Str) -> Unclear {
  Unclear {
    reason: "{span_text(period.span)} {why}. "
      + "Put “daily” in the sentence of the stages that repeat.",
  }
}
