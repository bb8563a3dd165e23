// What a notice has said so far, which its next period is placed by.
import ../rules/clock { forever, midnight }
import ../rules/spans { Span }
import ./clause { Unclear }
import ./dates { DayName }
import ./heading { Heading, mend_heading }
import ./statement { Statement }

// How the last period ends. For a daily pattern, that's on its last day.
pub type Ending =
  | endless      // It has no end to follow, or there's no period yet.
  | open         // It gave no end, so it lasts until the notice's next period starts.
  | at(Int)      // The next period can follow on from then.
  | parted(Int)  // It ends then, but a heading or a flagged sentence has come since.

// `day` is the one that's being talked about, which a time with no day of its own falls on.
// `heading_day` is none under a heading that doesn't come to one day, and `heading_at` is how many
// of the statements came before the heading.
pub data Context {
  issued: Int,
  day: Int,
  heading: Heading? = none,
  heading_day: Int? = none,
  heading_at: Size = 0,
  statements: List<Statement> = [],
  ending: Ending = :endless,
}

pub fn Context.new(issued: Int) -> Context { Context { issued, day: clock.day_of(issued) } }

// If the heading's date doesn't exist, this fails, and the lines below have no day.
pub fn Context.add_heading(edit self, heading: Heading) {
  previous = @heading_day
  (@heading, @heading_day, @heading_at) = (heading, none, @statements.size)
  @part_from_last()
  @heading_day = heading.day(@issue_day(), previous) catch e {
    fail Unclear { reason: "{e.reason} {mend_heading}" }
  }

  @day = @heading_day else @day
}

// Nothing follows on from a period across a heading or a flagged sentence.
pub fn Context.part_from_last(edit self) {
  if @ending is :at(end) { @ending = :parted(end) }
}

pub fn Context.add_period(edit self, period: Statement, is_open: Bool) {
  from = period.span.from
  if @ending == :open and edit @statements.last() is some(last) and last.span.from < from {
    last.span = Span { from: last.span.from, to: from }
  }

  @statements.push(period)
  @move_to(period.span, is_open)
}

// Gives the open period its end. It keeps its stage and its layer. The rest is as for a period
// that's placed now, so it's no longer an earlier sentence's.
pub fn Context.end_open_period(edit self, span: Span, starts_at_issue: Bool) {
  require @ending == :open

  free_from = @free_from()
  edit last = @statements[@statements.size - 1]
  (last.span, last.starts_at_issue, last.free_from, last.sentence) =
    (span, starts_at_issue, free_from, "")
  @move_to(span, false)
}

fn Context.move_to(edit self, span: Span, is_open: Bool) {
  @ending = if is_open { :open } else if span.to < forever { :at(span.to) } else { :endless }
  @day = clock.day_of(span.from)
}

pub fn Context.issue_day(self) -> Int { clock.day_of(@issued) }

pub fn Context.resolve(self, name: DayName, earliest: Int) -> Int {
  clause.resolve(name, @issue_day(), earliest)
}

pub fn Context.is_under_later_day(self) -> Bool { @heading_day is some(day) and day > @issue_day() }

// Returns the periods since the last heading.
pub fn Context.section(self) -> [Statement] { @statements[@heading_at..] }

// Returns the last period, if it gave no end and no heading has come since.
pub fn Context.open_period(self) -> read Statement? {
  if @ending == :open { @section().last() } else { none }
}

pub fn Context.end_to_follow(self) -> Int? {
  if @ending is :at(end) { end } else { none }
}

// Returns the last period's end, whatever has come since.
pub fn Context.last_end(self) -> Int? {
  if @ending is :at(end) | :parted(end) { end } else { none }
}

// A notice that gives a day and no time doesn't reach back to before it was issued.
pub fn Context.opening_of(self, day: Int) -> Int? {
  if day == @issue_day() { none } else { midnight(day) }
}

// Returns where the next period would start, if it gave no start.
pub fn Context.free_from(self) -> Int { @end_to_follow() else @opening_of(@day) else @issued }

// For a line that needs the end of the period before it, which a heading may have cut it off from.
pub fn Context.nothing_before(self, reason: Str) -> Unclear {
  if @last_end() is none or not @section().is_empty() { return Unclear { reason } }
  Unclear {
    reason: "A heading comes between it and the period before. "
      + "Move it above the heading's line, or remove that line if it's no heading.",
  }
}
