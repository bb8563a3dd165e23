// Reads a pasted notice as the periods that it announces. A heading, or a sentence that has a stage
// or says when one applies, is either read whole or reported, and is never passed over.
import ../rules/clock { minutes_a_day }
import ../rules/spans { Span }
import ../rules/timeline { Announcement }
import ./clause { Unclear }
import ./context { Context }
import ./dates { DayName }
import ./heading
import ./layers
import ./pattern { max_repeats }
import ./placing
import ./reasons { without_reasons }
import ./sections { Section, Sentence }
import ./statement { Statement }
import ./tokens { is_stage, is_time }
import ./words/kinds { Token }

pub data Unread { sentence: Text, reason: Text }

pub data Reading { statements: List<Statement> = [], unread: List<Unread> = [] }

pub fn Reading.announcements(self, issued: Int) -> List<Announcement> {
  layers.announcements(@statements, issued)
}

// Words such as "today" and "Monday" count from when the notice was issued.
pub fn read(text: Str, issued: Int) -> Reading {
  var context = Context(issued), unread = List<Unread>()
  all = sections.split(text)
  for at, section in all {
    found = read_section(edit context, section)
    if heading_flaw(context, section, found, all[at + 1..]) is some(reason) {
      unread.push(Unread { sentence: section.sentences[0].text, reason })
    }

    unread.extend(found)
  }

  for it in layers.remove_wiped_out(edit context.statements) { flag_wiped_out(it, edit unread) }
  Reading { statements: context.statements, unread }
}

// A sentence has one flag for all of its periods that are wiped out.
fn flag_wiped_out(period: Statement, edit unread: List<Unread>) {
  reason = "The rest of the notice overrides all of {clock.span_text(period.span)}."
  if edit unread.last() is some(last) and last.sentence == period.sentence {
    last.reason.add(" {reason}")
  } else {
    unread.push(Unread { sentence: period.sentence, reason })
  }
}

// Returns the sentences that it couldn't read.
fn read_section(edit context: Context, section: Section) -> List<Unread> {
  var unread = List<Unread>()
  for at, sentence in section.sentences {
    {
      if at == 0 and section.heading is some(heading) { context.add_heading(heading) }
      read_whole(edit context, sentence)
    } catch e {
      unread.push(Unread { sentence: sentence.text, reason: e.reason })
    }
  }

  unread
}

// Says why a heading that wasn't followed has to be flagged, if it isn't already. The notice's date
// needs no stage below it, and nor does a title over the next heading.
fn heading_flaw(context: Context, section: Section, unread: [Unread], later: [Section]) -> Text? {
  heading = try section.heading
  if unread.first() is some(first) {
    is_flagged = first.sentence == section.sentences[0].text
    return if context.heading_day is none and not is_flagged {
      "It may be a heading, but it leaves the day of the lines below in doubt. "
        + "Put one day alone on this line, or remove the line if it's no heading."
    } else {
      none
    }
  }

  if heading.is_news or heading.is_guess { return none }
  if section.sentences.any(it => it.tokens.any(is_stage)) { return none }
  today = context.issue_day()
  next_days = later.first()?.heading?.days else []
  is_title = match context.heading_day {
    some(day) => day <= today or next_days.any(name => name.resolve(today, day) == day)
    none => not later.is_empty() and section.sentences.size == 1
  }

  if is_title { none } else { "It names a day, but no stage follows." }
}

// Keeps none of a sentence that it can't read.
fn read_whole(edit context: Context, sentence: Sentence) {
  (before, first_new) = (copy context, context.statements.size)
  var flaw = sentence.flaw
  read_sentence(edit context, sentence.tokens) catch e { flaw = e.reason }

  // A sentence that names no stage has to be understood if it repeats a suspension.
  unknown = sentence.unknown.filter(word => not (flaw else "").contains("“{word}”"))
  if not unknown.is_empty() {
    if sentence.tokens.any(is_stage) or suspensions(context) != suspensions(before) {
      flaw = "{not_understood(unknown)} {flaw else ""}".trim()
    }
  }

  if flaw is some(reason) {
    context = before
    context.part_from_last()
    fail Unclear { reason }
  }

  for edit it in context.statements[first_new..] { it.sentence = sentence.text }
}

fn suspensions(context: Context) -> List<Statement> {
  context.statements.filter(it => it.stage == 0)
}

fn not_understood(words: [Text]) -> Text {
  quoted = words.map(word => "“{word}”")
  if quoted is [only] { return "The word {only} isn't understood here." }
  last = quoted.size - 1
  "The words {quoted[..last].join(", ")} and {quoted[last]} aren't understood here."
}

fn read_sentence(edit context: Context, sentence: [Token]) {
  is_pattern = sentence.has(:daily) and not sentence.any(is_time)
  if not sentence.any(is_stage) and not is_pattern {
    if clause.sets_a_time(sentence) {
      fail Unclear { reason: "It has a time, but names no stage." }
    }

    if heading.may_time_a_stage(sentence) {
      fail Unclear { reason: "It may say when a stage applies or repeats, but names none." }
    }
  }

  if sentence.has(:daily) { return read_daily(edit context, sentence) }
  for part in clause.read_all(sentence) { placing.add(edit context, part) }
}

// "Daily" repeats the stages in its own sentence. If there are none, as in "This pattern will be
// repeated daily", it repeats the 24 hours that end with the period before it.
fn read_daily(edit context: Context, sentence: [Token]) {
  (rest, last_day) = split_off_last_day(sentence)
  first = context.statements.size
  for part in clause.read_all(rest, is_daily: true) { placing.add(edit context, part) }
  if first == context.statements.size {
    has_limit = rest.any(it => it is :doubt(_) | :day(_, _))
      or without_reasons(rest, :own_hints).any(it => it is :number(_) | :hint(:some_days))
    is_other_news =
      rest.any(it => it is :other | :hint(:news)) and not heading.is_about_stages(rest)
    reason = "It isn't clear what's repeated, or when."
    if has_limit or is_other_news { fail Unclear { reason } }
    if context.end_to_follow() is none { fail context.nothing_before(reason) }
    return repeat(edit context, 0, last_24_hours(context), last_day)
  }

  window = last_24_hours(context)
  if not context.statements[first..].all(it => window.contains(it.span)) { fail too_long }
  repeat(edit context, first, window, last_day)
}

const too_long = Unclear { reason: "What's repeated daily has to fit in 24 hours." }

// Takes "until Friday" or "until further notice" out of a sentence about a daily pattern.
fn split_off_last_day(sentence: [Token]) -> (List<Token>, DayName?) {
  for at in reverse 0..sentence.size {
    match sentence[at..] {
      [:until, :day(_, _), :time(_), ..] => {}
      [:until, :day(name, _), ..] => return (sentence[..at] + sentence[at + 2..], name)
      else => {}
    }
  }

  (sentence.filter(token => token != :further_notice), none)
}

fn last_24_hours(context: Context) -> Span {
  end = context.end_to_follow() else fail too_long
  Span { from: end - minutes_a_day, to: end }
}

// Repeats what the statements from `first` on announce for the window.
fn repeat(edit context: Context, first: Size, window: Span, last_day: DayName?) {
  // A weekday counts from the first whole period, whose day doesn't depend on the time of issue.
  members = context.statements[first..].filter(it => pattern.is_member(it, window))
  last = members.last() else fail too_long
  whole = members.first_where(it => not pattern.is_refitted(it, window)) else last
  first_day = clock.day_of(whole.span.from)
  until = last_day.map(name => context.resolve(name, first_day))
  if until is some(day) and day < first_day { fail Unclear { reason: "It ends before it starts." } }
  pattern.check(context.statements[first..], window, until, context.issued)

  var ended = 0
  for edit it in context.statements[first..] {
    if not pattern.is_member(it, window) { continue }
    hours = pattern.hours_of(it, window)
    wanted = until.map(day => day - clock.day_of(hours.from) + 1) else max_repeats
    (it.days, it.repeated_as) = (wanted.clamp(1, max_repeats), hours)
    ended = max(ended, hours.to + (it.days - 1) * minutes_a_day)
  }

  context.ending = if until is none { :endless } else { :at(ended) }
}
