// Reads a sentence that says "daily", and repeats its periods.
// A `window` is the 24 hours that end with the pattern's last period.
import ../rules/clock { forever, midnight, minutes_a_day, span_text }
import ../rules/spans { Span }
import ./clause { Unclear }
import ./context { Context }
import ./dates { DayName }
import ./heading
import ./layers { in_layers }
import ./placing
import ./reasons { without_reasons }
import ./statement { Statement }
import ./words/kinds { Token }

// A daily pattern is followed for this long at most. After that, the stage is unknown.
pub const max_repeats = 62

// "Daily" repeats the stages in its own sentence. If there are none, as in "This pattern will be
// repeated daily", it repeats the 24 hours that end with the period before it.
pub fn add(edit context: Context, sentence: [Token]) {
  (rest, last_day) = split_off_last_day(sentence)
  first = context.statements.size
  for part in clause.read_all(rest, is_daily: true) { placing.add(edit context, part) }
  if first == context.statements.size {
    has_limit = rest.any(it => it is :doubt(_) | :day(_, _))
      or without_reasons(rest, :own_hints).any(it => it is :number(_) | :hint(:some_days))
    is_other_news =
      rest.any(it => it is :other | :hint(:news)) and not heading.is_about_stages(rest)
    reason = "It isn't clear what's repeated, or when."
    if has_limit or is_other_news { fail Unclear { reason } }
    if context.end_to_follow() is none { fail context.nothing_before(reason) }
    return repeat(edit context, 0, last_24_hours(context), last_day)
  }

  window = last_24_hours(context)
  if not context.statements[first..].all(it => window.contains(it.span)) { fail too_long }
  repeat(edit context, first, window, last_day)
}

const too_long = Unclear { reason: "What's repeated daily has to fit in 24 hours." }

// Takes "until Friday" or "until further notice" out of a sentence about a daily pattern.
fn split_off_last_day(sentence: [Token]) -> (List<Token>, DayName?) {
  for at in reverse 0..sentence.size {
    match sentence[at..] {
      [:until, :day(_, _), :time(_), ..] => {}
      [:until, :day(name, _), ..] => return (sentence[..at] + sentence[at + 2..], name)
      else => {}
    }
  }

  (sentence.filter(token => token != :further_notice), none)
}

fn last_24_hours(context: Context) -> Span {
  end = context.end_to_follow() else fail too_long
  Span { from: end - minutes_a_day, to: end }
}

// Repeats what the statements from `first` on announce for the window.
fn repeat(edit context: Context, first: Size, window: Span, last_day: DayName?) {
  // A weekday counts from the first whole period, whose day doesn't depend on the time of issue.
  members = context.statements[first..].filter(it => is_member(it, window))
  last = members.last() else fail too_long
  whole = members.first_where(it => not is_refitted(it, window)) else last
  first_day = clock.day_of(whole.span.from)
  until = last_day.map(name => context.resolve(name, first_day))
  if until is some(day) and day < first_day { fail Unclear { reason: "It ends before it starts." } }
  check(context.statements[first..], window, until, context.issued)

  var ended = 0
  for edit it in context.statements[first..] {
    if not is_member(it, window) { continue }
    hours = hours_of(it, window)
    wanted = until.map(day => day - clock.day_of(hours.from) + 1) else max_repeats
    (it.days, it.repeated_as) = (wanted.clamp(1, max_repeats), hours)
    ended = max(ended, hours.to + (it.days - 1) * minutes_a_day)
  }

  context.ending = if until is none { :endless } else { :at(ended) }
}

// Whether the period ends in the window, and isn't part of an earlier pattern.
fn is_member(period: Statement, window: Span) -> Bool {
  period.days == 1 and window.from < period.span.to <= window.to
}

// Whether a member has to be cut or stretched, to start where the window does.
fn is_refitted(period: Statement, window: Span) -> Bool {
  period.starts_at_issue or period.span.from < window.from
}

// Returns the hours that a member is repeated for.
fn hours_of(period: Statement, window: Span) -> Span {
  require is_member(period, window)

  if is_refitted(period, window) {
    Span { from: window.from, to: period.span.to }
  } else {
    period.span
  }
}

// Fails if repeating the members up to `last_day` would lose a period, or be a guess at its hours.
fn check(periods: [Statement], window: Span, last_day: Int?, issued: Int) {
  stack = in_layers(periods.filter(it => reaches(it, window)))
  members = stack.filter(it => is_member(it, window))
  for at, it in stack {
    (beneath, above) = (stack[..at], stack[at + 1..])
    if not is_member(it, window) {
      if not lasts_through(it, last_day) {
        fail doubt(it, "reaches into the 24 hours that are repeated, but has its own end")
      }
    } else if is_refitted(it, window) {
      end = it.span.to
      is_alone = end == window.to and above.is_empty()
      is_before_break = end < window.to and not members.any(next => next.span.has(end))
      is_hidden = above.any(over => over.span.contains(it.span) and not is_refitted(over, window))
      if is_alone or is_before_break or is_hidden { fail unsure_start(it) }
    }

    // A period that lasts until this one would go on ending at the time of issue.
    if it.starts_at_issue and members.any(other => other.span.to == issued) {
      fail unsure_start(it)
    }

    // On the later days, these take over the hours before their start.
    if it.days == 1 and (it.starts_at_issue or it.span.to > window.to) {
      if beneath.any(other => max(other.span.from, window.from) < it.span.from) {
        fail doubt(it, "would override an earlier period on the later days")
      }
    }
  }
}

fn reaches(period: Statement, window: Span) -> Bool {
  period.spans().any(span => span.overlaps(window))
}

// Whether a period is there on each of the pattern's days without being repeated by it.
fn lasts_through(period: Statement, last_day: Int?) -> Bool {
  day = last_day else return period.span.to >= forever or period.days == max_repeats
  if period.days == 1 { return period.span.to >= midnight(day + 1) }
  clock.day_of(period.hours().from) + period.days > day
}

fn unsure_start(period: Statement) -> Unclear {
  Unclear {
    reason: "It isn't clear when {span_text(period.span)} starts on the later days. "
      + "Give each period that's repeated a start and an end, all within 24 hours.",
  }
}

fn doubt(period: Statement, why: Str) -> Unclear {
  Unclear {
    reason: "{span_text(period.span)} {why}. "
      + "Put “daily” in the sentence of the stages that repeat.",
  }
}
