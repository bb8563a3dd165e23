// Gives a clause its start and its end, from its own words and from what came before it.
import ../rules/clock { forever, midnight, minutes_a_day }
import ../rules/spans { Span }
import ./clause { Bounds, Clause, Point, Unclear }
import ./context { Context }
import ./dates { DayName }
import ./heading { mend_heading }
import ./statement { Statement }

// A notice may be pasted this many minutes after a start or an end that it announces.
const max_lateness = 6 * 60

// Adds the clause's period to the notice, or fails if it isn't clear where that goes.
pub fn add(edit context: Context, part: Clause) {
  start = start_of(context, part)
  if only_ends_last(context, part, start else context.issued) {
    return end_last(edit context, part, start)
  }

  period = Statement {
    stage: part.stage,
    span: span_of(context, part, start, context.section()),
    starts_at_issue: start is none,
    gives_way: part.gives_way,
    free_from: context.free_from(),
  }

  context.add_period(period, is_open(context, part))
}

// In "suspended from 12:00, and will remain suspended until 16:00", the second clause only gives
// the first its end. It would otherwise start too soon to cut the first short.
fn only_ends_last(context: Context, part: Clause, from: Int) -> Bool {
  last = context.open_period() else return false
  is_just_an_end = part.is_under_way and part.end.is_given() and not part.start.is_given()
  is_just_an_end and last.stage == part.stage and from <= last.span.from
}

// The open period keeps its start, if it gave one.
fn end_last(edit context: Context, part: Clause, own_start: Int?) {
  above = context.section()[..context.section().size - 1]
  start = open_since(context) else own_start
  context.end_open_period(span_of(context, part, start, above), start is none)
}

// Finds the end that goes with a start, and fails if the period is then in doubt. `above` has the
// periods before it under its heading.
fn span_of(context: Context, part: Clause, start: Int?, above: [Statement]) -> Span {
  from = start else context.issued
  to = end_of(context, part, from)
  if to <= from {
    reason = "It ends before it starts."
    fail if context.is_under_later_day() and part.start.day is none {
      at_odds(reason)
    } else {
      Unclear { reason }
    }
  }

  if start is none and not part.is_daily and may_be_over(context, part.end, to) {
    fail Unclear {
      reason: "{clock.time_text(to)} has just gone by. "
        + "Check the time of issue, or give the date that it ends on.",
    }
  }

  if start is not none and could_come_earlier(context, part, to, above) {
    fail Unclear {
      reason: "It could come before the period above it, or after. "
        + "Give its start, or say “thereafter”.",
    }
  }

  Span { from, to }
}

// Returns `forever` if the period is open, or lasts until further notice.
fn end_of(context: Context, part: Clause, from: Int) -> Int {
  if part.end.day is some(name) {
    to = midnight(context.resolve(name, clock.day_of(from))) + (part.end.time else minutes_a_day)
    return if to <= from and name is :weekday(_) { to + 7 * minutes_a_day } else { to }
  }

  if part.end.time is some(time) { return from + clock.minute_of_day(time - from - 1) + 1 }
  if part.is_until_further_notice or is_open(context, part) { return forever }
  midnight(clock.day_of(from) + 1)
}

// `Part.is_open`, in understanding.stet, asks the same of a clause's bare words.
fn is_open(context: Context, part: Clause) -> Bool {
  is_from_heading = context.heading?.says_from == true and not part.start.is_given()
  Bounds {
    has_time: part.start.time is not none,
    says_from: part.says_from or is_from_heading,
    starts_now: starts_now(context, part),
    follows_on: part.follows_on,
    has_end: part.has_end(),
  }.is_open()
}

// Whether a period with no start, which was read as ending at `to`, would end by the start of the
// one above if that weren't there. A weekday could be a week out, so that's tried for each above.
fn could_come_earlier(context: Context, part: Clause, to: Int, above: [Statement]) -> Bool {
  if part.start.is_given() or part.follows_on or not part.end.is_given() { return false }
  tried = if part.end.day is some(:weekday(_)) { above } else { above.last_items(1) }
  tried.any(it => end_of(context, part, it.free_from) <= it.span.from < to)
}

// Whether the words that were read as `to` also fit a time shortly before the notice's own.
fn may_be_over(context: Context, end: Point, to: Int) -> Bool {
  days_apart = match end.day {
    none => 1
    some(:weekday(_)) => 7
    else => return false
  }

  end.time is not none and context.issued - (to - days_apart * minutes_a_day) <= max_lateness
}

// Returns none if it starts at the time of issue, for want of a start of its own.
fn start_of(context: Context, part: Clause) -> Int? {
  if part.start.day is some(name) {
    if part.start.time is some(time) { return start_on(context, name, time, part) }
    if part.says_from and last_end_at(context, name, 0) is some(end) { return end }
    return context.opening_of(start_day(context, name, part))
  }

  if part.start.time is some(time) { return place_start(context, time, part) }
  if starts_now(context, part) and not part.follows_on { return none }
  ended = context.end_to_follow()
  if part.follows_on {
    return ended else fail context.nothing_before("It isn't clear what it follows.")
  }

  day = current_day(context, part)
  if not part.has_end() and (context.heading is none or ended is not none) {
    fail Unclear { reason: "It doesn't say when." }
  }

  is_later = context.is_under_later_day()
  if context.heading?.is_part_of_day == true
      and ended is none
      and (is_later or not part.has_end()) {
    fail Unclear {
      reason: "It needs a time, since its heading is for part of a day. {mend_heading}",
    }
  }

  if not part.is_under_way { return ended else context.opening_of(day) }
  if is_later { midnight(day) } else { none }
}

// In "will now be suspended on Wednesday", or under that day's heading, "now" isn't a start.
fn starts_now(context: Context, part: Clause) -> Bool {
  if part.start.day is some(name) {
    return part.is_at_once and start_day(context, name, part) == context.issue_day()
  }

  is_first_under_day = context.heading?.is_this_week == false and context.section().is_empty()
  has_heading_day = is_first_under_day or context.is_under_later_day()
  part.is_at_once or (part.says_now and (part.says_from or not has_heading_day))
}

// Returns the day for a start that has none of its own.
fn current_day(context: Context, part: Clause) -> Int {
  if context.heading is some(heading) and context.heading_day is none {
    // "Stage 4 until Tuesday" needs no day from "Outlook for this week".
    if heading.is_this_week and (part.end.day is not none or part.is_until_further_notice) {
      return context.day
    }

    fail Unclear { reason: "It needs a day, and its heading leaves that in doubt. {mend_heading}" }
  }

  context.day
}

fn start_on(context: Context, name: DayName, time: Int, part: Clause) -> Int {
  last_end_at(context, name, time) else (midnight(start_day(context, name, part)) + time)
}

// A weekday after "thereafter" counts from the previous period's last day, or else its first.
fn start_day(context: Context, name: DayName, part: Clause) -> Int {
  previous = context.end_to_follow().map(it => it - 1) else open_since(context) else context.issued
  earliest = if part.follows_on { max(previous, context.issued) } else { context.issued }
  context.resolve(name, clock.day_of(earliest))
}

// Returns the start that the previous period gave, if it gave no end and no heading has come since.
fn open_since(context: Context) -> Int? {
  last = try context.open_period()
  if last.starts_at_issue { none } else { last.span.from }
}

// Returns the end of the previous period, if that's on this day and at this time.
fn last_end_at(context: Context, name: DayName, time: Int) -> Int? {
  end = try context.last_end()
  day = try name.resolve(context.issue_day(), clock.day_of(end - time))
  if midnight(day) + time == end { end } else { none }
}

// Finds the day for a start that has only a time.
fn place_start(context: Context, time: Int, part: Clause) -> Int {
  // "Thereafter, from 05:00" is right where a period ends at 05:00, whatever day its own end names.
  if part.follows_on
      and context.end_to_follow() is some(ended)
      and clock.minute_of_day(ended - time) == 0 {
    return ended
  }

  // "From 05:00 until 16:00 on Sunday" is all on Sunday.
  if part.end.day is some(name) and part.end.time is some(end_time) and time < end_time {
    if not context.is_under_later_day() or not context.section().is_empty() {
      return start_on(context, name, time, part)
    }

    if context.resolve(name, context.day) != context.day {
      fail at_odds("It could start on its heading's day, or on the day that it ends.")
    }
  }

  if context.end_to_follow() is some(ended)
      and (part.follows_on or clock.minute_of_day(ended - time) == 0) {
    return ended + clock.minute_of_day(time - ended)
  }

  day = current_day(context, part)
  if context.heading?.days is some([name]) and last_end_at(context, name, time) is some(end) {
    return end
  }

  start = midnight(day) + time
  if open_since(context) is some(since) and start < since and not part.is_daily {
    if part.follows_on { return since + clock.minute_of_day(time - since) }
    fail Unclear {
      reason: "It could start before the stage above it, or on the day after. "
        + "Say which day it starts on.",
    }
  }

  is_long_past = day == context.issue_day() and context.issued - start > max_lateness
  if is_long_past and not part.is_daily { place_past_start(context, start, part) } else { start }
}

// Chooses between a start that went by much earlier today, and the same time tomorrow.
fn place_past_start(context: Context, start: Int, part: Clause) -> Int {
  end = end_of(context, part, start)
  is_short = end <= start + minutes_a_day
  is_tomorrow_nearer = context.issued - start > minutes_a_day / 2
  if context.heading is some(heading) {
    // A date over an open-ended stage may be only the day that the notice came out.
    is_dated = heading.days.any(name => name != :after_issue(0))
    if is_short or not (is_dated and is_tomorrow_nearer) { return start }
  } else if is_short and part.end.day is not none {
    return start
  } else if is_tomorrow_nearer {
    return start + minutes_a_day
  }

  if is_short and end > context.issued { return start }
  reason = "{clock.time_text(start)} has gone by, so it could be today's or tomorrow's."
  fail if context.heading is none { Unclear { reason } } else { at_odds(reason) }
}

// For a line whose start doesn't agree with the day that its heading gives.
fn at_odds(reason: Str) -> Unclear {
  Unclear {
    reason: "{reason} Say which day it starts on, or remove the heading's line if it's no heading.",
  }
}
