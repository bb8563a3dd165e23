// Reads a pasted notice as the periods that it announces. A heading, or a sentence that has a stage
// or says when one applies, is either read whole or reported, and is never passed over.
import ../rules/clock { forever, midnight, minutes_a_day }
import ../rules/spans { Span }
import ../rules/timeline { Announcement }
import ./clause { Clause, Point, Unclear }
import ./dates { DayName }
import ./heading { Heading }
import ./layers
import ./pattern { max_repeats }
import ./reasons { without_reasons }
import ./sections { Section, Sentence }
import ./statement { Statement }
import ./tokens { is_stage, is_time }
import ./words/kinds { Token }

// A notice may be pasted this many minutes after a start or an end that it announces.
const max_lateness = 6 * 60

// Wherever a heading stops a line from being read, the flag ends with how to mend it.
const mend_heading =
  "Put one day alone on the heading's line, or remove that line if it's no heading."

pub data Unread { sentence: Text, reason: Text }

pub data Reading { statements: List<Statement> = [], unread: List<Unread> = [] }

pub fn Reading.announcements(self, issued: Int) -> List<Announcement> {
  layers.announcements(@statements, issued)
}

// `day` is the one that's being talked about, which a time with no day of its own falls on.
// `last_end` is when the statement before this one ended, if it said, and `ended` is the same
// unless a heading or an unread sentence has come since. `heading_day` is none under a heading that
// doesn't come to one day, and `heading_at` is how many statements came before the heading.
// Each statement since has a gap, from where it would begin with no start until where it does.
type Reader {
  issued: Int,
  day: Int,
  last_end: Int? = none,
  ended: Int? = none,
  heading: Heading? = none,
  heading_day: Int? = none,
  heading_at: Size = 0,
  gaps: List<(Int, Int)> = [],
  is_last_unfinished: Bool = false,
  statements: List<Statement> = [],
}

// Words such as "today" and "Monday" count from when the notice was issued.
pub fn read(text: Str, issued: Int) -> Reading {
  var reader = Reader { issued, day: clock.day_of(issued) }, unread = List<Unread>()
  all = sections.split(text)
  for at, section in all {
    found = reader.read_section(section)
    if reader.heading_flaw(section, found, all[at + 1..]) is some(reason) {
      unread.push(Unread { sentence: section.sentences[0].text, reason })
    }

    unread.extend(found)
  }

  for it in layers.remove_wiped_out(edit reader.statements) { flag_wiped_out(it, edit unread) }
  Reading { statements: reader.statements, unread }
}

// A sentence has one flag for all of its periods that are wiped out.
fn flag_wiped_out(period: Statement, edit unread: List<Unread>) {
  reason = "The rest of the notice overrides all of {clock.span_text(period.span)}."
  if edit unread.last() is some(last) and last.sentence == period.sentence {
    last.reason.add(" {reason}")
  } else {
    unread.push(Unread { sentence: period.sentence, reason })
  }
}

// Returns the sentences that it couldn't read.
fn Reader.read_section(edit self, section: Section) -> List<Unread> {
  var unread = List<Unread>()
  for at, sentence in section.sentences {
    {
      if at == 0 and section.heading is some(heading) { @begin(heading) }
      @read_whole(sentence)
    } catch e {
      unread.push(Unread { sentence: sentence.text, reason: e.reason })
    }
  }

  unread
}

fn Reader.begin(edit self, heading: Heading) {
  previous = @heading_day
  (@heading, @heading_day, @heading_at, @ended) = (heading, none, @statements.size, none)
  @gaps = []
  @heading_day = heading.day(clock.day_of(@issued), previous) catch e {
    fail Unclear { reason: "{e.reason} {mend_heading}" }
  }

  @day = @heading_day else @day
}

// Says why a heading that wasn't followed has to be flagged, if it isn't already. The notice's date
// needs no stage below it, and nor does a title over the next heading.
fn Reader.heading_flaw(self, section: Section, unread: [Unread], later: [Section]) -> Text? {
  heading = try section.heading
  if unread.first() is some(first) {
    is_flagged = first.sentence == section.sentences[0].text
    return if @heading_day is none and not is_flagged {
      "It may be a heading, but it leaves the day of the lines below in doubt. "
        + "Put one day alone on this line, or remove the line if it's no heading."
    } else {
      none
    }
  }

  if heading.is_news or heading.is_guess { return none }
  if section.sentences.any(it => it.tokens.any(is_stage)) { return none }
  today = clock.day_of(@issued)
  next_days = later.first()?.heading?.days else []
  is_title = match @heading_day {
    some(day) => day <= today or next_days.any(name => name.resolve(today, day) == day)
    none => not later.is_empty() and section.sentences.size == 1
  }

  if is_title { none } else { "It names a day, but no stage follows." }
}

// Keeps none of a sentence that it can't read.
fn Reader.read_whole(edit self, sentence: Sentence) {
  (before, first_new) = (copy self, @statements.size)
  var flaw = sentence.flaw
  @read_sentence(sentence.tokens) catch e { flaw = e.reason }

  // A sentence that names no stage has to be understood if it repeats a suspension.
  unknown = sentence.unknown.filter(word => not (flaw else "").contains("“{word}”"))
  if not unknown.is_empty() {
    if sentence.tokens.any(is_stage) or @suspensions() != before.suspensions() {
      flaw = "{not_understood(unknown)} {flaw else ""}".trim()
    }
  }

  if flaw is some(reason) {
    self = Reader { ..before, ended: none }
    fail Unclear { reason }
  }

  for edit it in @statements[first_new..] { it.sentence = sentence.text }
}

fn Reader.suspensions(self) -> List<Statement> { @statements.filter(it => it.stage == 0) }

fn not_understood(words: [Text]) -> Text {
  quoted = words.map(word => "“{word}”")
  if quoted is [only] { return "The word {only} isn't understood here." }
  last = quoted.size - 1
  "The words {quoted[..last].join(", ")} and {quoted[last]} aren't understood here."
}

fn Reader.read_sentence(edit self, sentence: [Token]) {
  is_pattern = sentence.has(:daily) and not sentence.any(is_time)
  if not sentence.any(is_stage) and not is_pattern {
    if clause.sets_a_time(sentence) {
      fail Unclear { reason: "It has a time, but names no stage." }
    }

    if heading.may_time_a_stage(sentence) {
      fail Unclear { reason: "It may say when a stage applies or repeats, but names none." }
    }
  }

  if sentence.has(:daily) { return @read_daily(sentence) }
  for part in clause.read_all(sentence) { @add(part) }
}

fn Reader.resolve(self, name: DayName, earliest: Int) -> Int {
  clause.resolve(name, clock.day_of(@issued), earliest)
}

// Returns the day for a start that has none of its own.
fn Reader.current_day(self, part: Clause) -> Int {
  if @heading is some(heading) and @heading_day is none {
    // "Stage 4 until Tuesday" needs no day from "Outlook for this week".
    if heading.is_this_week and (part.end.day is not none or part.is_until_further_notice) {
      return @day
    }

    fail Unclear { reason: "It needs a day, and its heading leaves that in doubt. {mend_heading}" }
  }

  @day
}

// For a line whose start doesn't agree with the day that its heading gives.
fn at_odds(reason: Str) -> Unclear {
  Unclear {
    reason: "{reason} Say which day it starts on, or remove the heading's line if it's no heading.",
  }
}

// For a line that needs the end of the period before it, which a heading may have cut it off from.
fn Reader.nothing_before(self, reason: Str) -> Unclear {
  if @last_end is none or @heading_at < @statements.size { return Unclear { reason } }
  Unclear {
    reason: "A heading comes between it and the period before. "
      + "Move it above the heading's line, or remove that line if it's no heading.",
  }
}

fn Reader.is_under_later_day(self) -> Bool {
  @heading_day is some(day) and day > clock.day_of(@issued)
}

fn Reader.add(edit self, part: Clause) {
  var start = @start_of(part), gives_way = part.gives_way
  if @ends_last(part, start else @issued) and @statements.pop() is some(last) {
    if not last.starts_at_issue { start = last.span.from }
    (gives_way, @is_last_unfinished) = (last.gives_way, false)
    _ = @gaps.pop()
  }

  from = start else @issued
  end = @end_of(part, from)
  to = end else forever
  if to <= from {
    reason = "It ends before it starts."
    fail if @is_under_later_day() and part.start.day is none {
      at_odds(reason)
    } else {
      Unclear { reason }
    }
  }

  if start is none and not part.is_daily and @may_be_over(part.end, to) {
    fail Unclear {
      reason: "{clock.time_text(to)} has just gone by. "
        + "Check the time of issue, or give the date that it ends on.",
    }
  }

  if start is not none and @could_come_earlier(part, to) {
    fail Unclear {
      reason: "It could come before the period above it, or after. "
        + "Give its start, or say “thereafter”.",
    }
  }

  // A stage that was given no end lasts until the notice's next one starts.
  if @is_last_unfinished and edit @statements.last() is some(last) and last.span.from < from {
    last.span = Span { from: last.span.from, to: from }
  }

  @statements.push(Statement {
    stage: part.stage,
    span: Span { from, to },
    starts_at_issue: start is none,
    gives_way,
  })

  @gaps.push((@ended else @opening_of(@day) else @issued, from))
  @is_last_unfinished = end is none
  @ended = if to < forever { to } else { none }
  @last_end = @ended
  @day = clock.day_of(from)
}

// In "suspended from 12:00, and will remain suspended until 16:00", the second clause only gives
// the first its end. It would otherwise start too soon to cut the first short.
fn Reader.ends_last(self, part: Clause, from: Int) -> Bool {
  last = @statements[@heading_at..].last() else return false
  is_just_an_end = part.is_under_way and part.end.is_given() and not part.start.is_given()
  is_just_an_end and @is_last_unfinished and last.stage == part.stage and from <= last.span.from
}

// Whether a period with no start, which was read as ending at `to`, would end by the start of the
// one above if that weren't there. A weekday could be a week out, so that's tried for each above.
fn Reader.could_come_earlier(self, part: Clause, to: Int) -> Bool {
  if part.start.is_given() or part.follows_on or not part.end.is_given() { return false }
  gaps = if part.end.day is some(:weekday(_)) { @gaps[..] } else { @gaps.last_items(1) }
  gaps.any(((opens, closes)) => (@end_of(part, opens) else forever) <= closes < to)
}

// Whether the words that were read as `to` also fit a time shortly before the notice's own.
fn Reader.may_be_over(self, end: Point, to: Int) -> Bool {
  days_apart = match end.day {
    none => 1
    some(:weekday(_)) => 7
    else => return false
  }

  end.time is not none and @issued - (to - days_apart * minutes_a_day) <= max_lateness
}

// Returns none if it starts at the time of issue, for want of a start of its own.
fn Reader.start_of(self, part: Clause) -> Int? {
  if part.start.day is some(name) {
    if part.start.time is some(time) { return @start_on(name, time, part) }
    if part.says_from and @last_end_at(name, 0) is some(end) { return end }
    return @opening_of(@start_day(name, part))
  }

  if part.start.time is some(time) { return @place_start(time, part) }
  if @starts_now(part) and not part.follows_on { return none }
  if part.follows_on {
    return @ended else fail @nothing_before("It isn't clear what it follows.")
  }

  day = @current_day(part)
  has_end = part.end.is_given() or part.is_until_further_notice
  if not has_end and (@heading is none or @ended is not none) {
    fail Unclear { reason: "It doesn't say when." }
  }

  is_later = @is_under_later_day()
  if @heading?.is_part_of_day == true and @ended is none and (is_later or not has_end) {
    fail Unclear {
      reason: "It needs a time, since its heading is for part of a day. {mend_heading}",
    }
  }

  if not part.is_under_way {
    return if @ended is none { @opening_of(day) } else { @ended }
  }

  if is_later { midnight(day) } else { none }
}

// In "will now be suspended on Wednesday", or under that day's heading, "now" isn't a start.
fn Reader.starts_now(self, part: Clause) -> Bool {
  if part.start.day is some(name) {
    return part.is_at_once and @start_day(name, part) == clock.day_of(@issued)
  }

  is_first_under_day = @heading?.is_this_week == false and @statements.size == @heading_at
  has_heading_day = is_first_under_day or @is_under_later_day()
  part.is_at_once or (part.says_now and (part.says_from or not has_heading_day))
}

fn Reader.start_on(self, name: DayName, time: Int, part: Clause) -> Int {
  @last_end_at(name, time) else (midnight(@start_day(name, part)) + time)
}

// A weekday after "thereafter" counts from the previous period's last day, or else its first.
fn Reader.start_day(self, name: DayName, part: Clause) -> Int {
  previous = if @ended is some(ended) { ended - 1 } else { @open_since() else @issued }
  @resolve(name, clock.day_of(if part.follows_on { max(previous, @issued) } else { @issued }))
}

// Returns the start that the previous period gave, if it gave no end and no heading has come since.
fn Reader.open_since(self) -> Int? {
  last = try @statements[@heading_at..].last()
  if @is_last_unfinished and not last.starts_at_issue { last.span.from } else { none }
}

// Returns the end of the previous period, if that's on this day and at this time.
fn Reader.last_end_at(self, name: DayName, time: Int) -> Int? {
  end = try @last_end
  day = try name.resolve(clock.day_of(@issued), clock.day_of(end - time))
  if midnight(day) + time == end { end } else { none }
}

// A notice that gives a day and no time doesn't reach back to before it was issued.
fn Reader.opening_of(self, day: Int) -> Int? {
  if day == clock.day_of(@issued) { none } else { midnight(day) }
}

// Finds the day for a start that has only a time.
fn Reader.place_start(self, time: Int, part: Clause) -> Int {
  // "Thereafter, from 05:00" is right where a period ends at 05:00, whatever day its own end names.
  if part.follows_on and @ended is some(ended) and clock.minute_of_day(ended - time) == 0 {
    return ended
  }

  // "From 05:00 until 16:00 on Sunday" is all on Sunday.
  if part.end.day is some(name) and part.end.time is some(end_time) and time < end_time {
    if not @is_under_later_day() or @statements.size > @heading_at {
      return @start_on(name, time, part)
    }

    if @resolve(name, @day) != @day {
      fail at_odds("It could start on its heading's day, or on the day that it ends.")
    }
  }

  if @ended is some(ended) and (part.follows_on or clock.minute_of_day(ended - time) == 0) {
    return ended + clock.minute_of_day(time - ended)
  }

  day = @current_day(part)
  if @heading?.days is some([name]) and @last_end_at(name, time) is some(end) { return end }
  start = midnight(day) + time
  if @open_since() is some(since) and start < since and not part.is_daily {
    if part.follows_on { return since + clock.minute_of_day(time - since) }
    fail Unclear {
      reason: "It could start before the stage above it, or on the day after. "
        + "Say which day it starts on.",
    }
  }

  is_long_past = day == clock.day_of(@issued) and @issued - start > max_lateness
  if is_long_past and not part.is_daily { @place_past_start(start, part) } else { start }
}

// Chooses between a start that went by much earlier today, and the same time tomorrow.
fn Reader.place_past_start(self, start: Int, part: Clause) -> Int {
  end = @end_of(part, start) else forever
  is_short = end <= start + minutes_a_day
  is_tomorrow_nearer = @issued - start > minutes_a_day / 2
  if @heading is some(heading) {
    // A date over an open-ended stage may be only the day that the notice came out.
    is_dated = heading.days.any(name => name != :after_issue(0))
    if is_short or not (is_dated and is_tomorrow_nearer) { return start }
  } else if is_short and part.end.day is not none {
    return start
  } else if is_tomorrow_nearer {
    return start + minutes_a_day
  }

  if is_short and end > @issued { return start }
  reason = "{clock.time_text(start)} has gone by, so it could be today's or tomorrow's."
  fail if @heading is none { Unclear { reason } } else { at_odds(reason) }
}

// Returns none if the clause gives no end.
fn Reader.end_of(self, part: Clause, from: Int) -> Int? {
  if part.end.day is some(name) {
    to = midnight(@resolve(name, clock.day_of(from))) + (part.end.time else minutes_a_day)
    return if to <= from and name is :weekday(_) { to + 7 * minutes_a_day } else { to }
  }

  if part.end.time is some(time) { return from + clock.minute_of_day(time - from - 1) + 1 }
  if part.is_until_further_notice { return forever }
  has_start = part.start.time is not none or part.says_from or @starts_now(part) or part.follows_on
  is_from_heading = @heading?.says_from == true and not part.start.is_given()
  if has_start or is_from_heading { none } else { midnight(clock.day_of(from) + 1) }
}

// "Daily" repeats the stages in its own sentence. If there are none, as in "This pattern will be
// repeated daily", it repeats the 24 hours that end with the period before it.
fn Reader.read_daily(edit self, sentence: [Token]) {
  (rest, last_day) = split_off_last_day(sentence)
  first = @statements.size
  for part in clause.read_all(rest, is_daily: true) { @add(part) }
  if first == @statements.size {
    has_limit = rest.any(it => it is :doubt(_) | :day(_, _))
      or without_reasons(rest, :own_hints).any(it => it is :number(_) | :hint(:some_days))
    is_other_news =
      rest.any(it => it is :other | :hint(:news)) and not heading.is_about_stages(rest)
    reason = "It isn't clear what's repeated, or when."
    if has_limit or is_other_news { fail Unclear { reason } }
    if @ended is none { fail @nothing_before(reason) }
    return @repeat(0, @last_24_hours(), last_day)
  }

  window = @last_24_hours()
  if not @statements[first..].all(it => window.contains(it.span)) { fail too_long }
  @repeat(first, window, last_day)
}

const too_long = Unclear { reason: "What's repeated daily has to fit in 24 hours." }

// Takes "until Friday" or "until further notice" out of a sentence about a daily pattern.
fn split_off_last_day(sentence: [Token]) -> (List<Token>, DayName?) {
  for at in reverse 0..sentence.size {
    match sentence[at..] {
      [:until, :day(_, _), :time(_), ..] => {}
      [:until, :day(name, _), ..] => return (sentence[..at] + sentence[at + 2..], name)
      else => {}
    }
  }

  (sentence.filter(token => token != :further_notice), none)
}

fn Reader.last_24_hours(self) -> Span {
  end = @ended else fail too_long
  Span { from: end - minutes_a_day, to: end }
}

// Repeats what the statements from `first` on announce for the window.
fn Reader.repeat(edit self, first: Size, window: Span, last_day: DayName?) {
  // A weekday counts from the first whole period, whose day doesn't depend on the time of issue.
  members = @statements[first..].filter(it => pattern.is_member(it, window))
  last = members.last() else fail too_long
  whole = members.first_where(it => not pattern.is_refitted(it, window)) else last
  first_day = clock.day_of(whole.span.from)
  until = last_day.map(name => @resolve(name, first_day))
  if until is some(day) and day < first_day { fail Unclear { reason: "It ends before it starts." } }
  pattern.check(@statements[first..], window, until, @issued)

  var ended = 0
  for edit it in @statements[first..] {
    if not pattern.is_member(it, window) { continue }
    hours = pattern.hours_of(it, window)
    wanted = until.map(day => day - clock.day_of(hours.from) + 1) else max_repeats
    (it.days, it.repeated_as) = (wanted.clamp(1, max_repeats), hours)
    ended = max(ended, hours.to + (it.days - 1) * minutes_a_day)
  }

  @ended = if until is none { none } else { ended }
  @last_end = @ended
}
