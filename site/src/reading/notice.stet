// Reads a pasted notice as the periods that it announces. A sentence that has a stage or a time in
// it is either read whole or reported, and is never passed over.
import ../rules/clock { forever, midnight, minutes_a_day }
import ../rules/spans { Span }
import ../rules/timeline { Announcement, Stage }
import ./clause { Clause, Unclear }
import ./dates { DayName }
import ./tokens { Token }

// A daily pattern is followed for this long at most. After that, the stage is unknown.
const max_repeats = 62

// A stage for a period, which comes round at the same times on `days` days in a row.
pub data Statement { stage: Stage, span: Span, days: Size = 1 }

pub data Unread { sentence: Text, reason: Text }

pub data Reading { statements: List<Statement> = [], unread: List<Unread> = [] }

pub fn Reading.announcements(self, issued: Int) -> List<Announcement> {
  @statements.flat_map(it => List.filled_by(it.days, day => it.on_day(day, issued)))
}

fn Statement.on_day(self, day: Int, issued: Int) -> Announcement {
  shift = day * minutes_a_day
  Announcement {
    span: Span { from: @span.from + shift, to: @span.to + shift },
    stage: @stage,
    issued,
  }
}

// `day` is the one that's being talked about, which a time with no day of its own falls on.
// `ended` is when the statement before this one ended, if it said.
type Reader {
  issued: Int,
  day: Int,
  ended: Int? = none,
  is_under_heading: Bool = false,
  is_last_unfinished: Bool = false,
  statements: List<Statement> = [],
}

// Words such as "today" and "Monday" count from when the notice was issued.
pub fn read(text: Str, issued: Int) -> Reading {
  var reader = Reader { issued, day: clock.day_of(issued) }, unread = List<Unread>()
  for sentence in tokens.sentences(text) {
    before = copy reader
    reader.read_sentence(tokens.read(sentence)) catch e {
      reader = Reader { ..before, ended: none }
      unread.push(Unread { sentence, reason: e.reason })
    }
  }

  Reading { statements: reader.statements, unread }
}

fn Reader.read_sentence(edit self, whole: [Token]) {
  sentence = whole[@read_heading(whole)..]
  is_pattern = sentence.has(:daily) and not sentence.any(token => token is :time(_))
  if not sentence.any(clause.is_stage) and not is_pattern and clause.sets_a_time(sentence) {
    fail Unclear { reason: "It has a time, but names no stage." }
  }

  if sentence.has(:daily) { return @read_daily(sentence) }
  for part in clause.read_all(sentence) { @add(part) }
}

// A heading is a day that's alone on its line, or that's followed by a colon. Returns how many
// tokens it took.
fn Reader.read_heading(edit self, sentence: [Token]) -> Size {
  at = sentence.find_where(token => token != :other) else return 0
  :day(name) = sentence[at] else return 0
  is_alone = sentence.size <= 3 and sentence[at + 1..].all(token => token is :other | :colon)
  if not is_alone and not (at == 0 and sentence.get(1) == :colon) { return 0 }

  (@day, @ended, @is_under_heading) = (@resolve(name, clock.day_of(@issued)), none, true)
  at + 1
}

fn Reader.resolve(self, name: DayName, earliest: Int) -> Int {
  name.resolve(clock.day_of(@issued), earliest)
    else fail Unclear { reason: "That date doesn't exist, or isn't on that weekday." }
}

fn Reader.add(edit self, part: Clause) {
  from = @start_of(part)
  end = @end_of(part, from)
  to = end else forever
  if to <= from { fail Unclear { reason: "It ends before it starts." } }

  // A stage that was given no end lasts until the notice's next one starts.
  if @is_last_unfinished and edit @statements.last() is some(last) and last.span.from < from {
    last.span = Span { from: last.span.from, to: from }
  }

  @statements.push(Statement { stage: part.stage, span: Span { from, to } })
  @is_last_unfinished = end is none
  @ended = if to < forever { to } else { none }
  @day = clock.day_of(from)
}

fn Reader.start_of(self, part: Clause) -> Int {
  if part.start.day is some(name) {
    day = @resolve(name, clock.day_of(@issued))
    return midnight(day) + (part.start.time else return @opening_of(day))
  }

  if part.start.time is some(time) { return @place_start(time, part) }
  if part.starts_now and not part.follows_on { return @issued }
  if part.follows_on {
    return @ended else fail Unclear { reason: "It isn't clear what it follows." }
  }

  if not part.end.is_given() and not part.is_until_further_notice {
    if not @is_under_heading or @ended is not none {
      fail Unclear { reason: "It doesn't say when." }
    }
  }

  if part.is_under_way { @issued } else { @ended else @opening_of(@day) }
}

// A notice that gives a day and no time doesn't reach back to before it was issued.
fn Reader.opening_of(self, day: Int) -> Int {
  if day == clock.day_of(@issued) { @issued } else { midnight(day) }
}

// Finds the day for a start that has only a time.
fn Reader.place_start(self, time: Int, part: Clause) -> Int {
  // "From 05:00 until 16:00 on Sunday" is all on Sunday.
  if part.end.day is some(name) and part.end.time is some(end_time) and time < end_time {
    return midnight(@resolve(name, clock.day_of(@issued))) + time
  }

  if @ended is some(ended) and (part.follows_on or clock.minute_of_day(ended - time) == 0) {
    return ended + clock.minute_of_day(time - ended)
  }

  midnight(@day) + time
}

// Returns none if the clause gives no end.
fn Reader.end_of(self, part: Clause, from: Int) -> Int? {
  if part.end.day is some(name) {
    to = midnight(@resolve(name, clock.day_of(from))) + (part.end.time else minutes_a_day)
    return if to <= from and name is :weekday(_) { to + 7 * minutes_a_day } else { to }
  }

  if part.end.time is some(time) { return from + clock.minute_of_day(time - from - 1) + 1 }
  if part.is_until_further_notice { return forever }
  has_start = part.start.time is not none or part.says_from or part.starts_now or part.follows_on
  if has_start { none } else { midnight(clock.day_of(from) + 1) }
}

// "Daily" repeats the stages in its own sentence. If there are none, as in "This pattern will be
// repeated daily", it repeats the last 24 hours that the notice has announced.
fn Reader.read_daily(edit self, sentence: [Token]) {
  (rest, last_day) = split_off_last_day(sentence)
  var first = @statements.size
  for part in clause.read_all(rest) { @add(part) }
  if first == @statements.size {
    if rest.any(token => token is :doubt(_) | :day(_)) or @ended is none {
      fail Unclear { reason: "It isn't clear what's repeated, or when." }
    }

    first = @start_of_last_24_hours()
  }

  if first == @statements.size or first < @start_of_last_24_hours() {
    fail Unclear { reason: "What's repeated daily has to fit in 24 hours." }
  }

  @repeat(first, last_day)
}

// Takes "until Friday" or "until further notice" out of a sentence about a daily pattern.
fn split_off_last_day(sentence: [Token]) -> (List<Token>, DayName?) {
  for at in reverse 0..sentence.size {
    match sentence[at..] {
      [:until, :day(_), :time(_), ..] => {}
      [:until, :day(name), ..] => return (sentence[..at] + sentence[at + 2..], name)
      else => {}
    }
  }

  (sentence.filter(token => token != :further_notice), none)
}

// Returns the position of the first of the statements that make up the notice's last 24 hours.
fn Reader.start_of_last_24_hours(self) -> Size {
  end = @ended else return @statements.size
  outside = @statements.find_last_where(
    it => it.days > 1 or it.span.from < end - minutes_a_day or it.span.to > end
  )
  (outside else return 0) + 1
}

fn Reader.repeat(edit self, first: Size, last_day: DayName?) {
  first_day = clock.day_of(@statements[first].span.from)
  until = last_day.map(name => @resolve(name, first_day))
  if until is some(day) and day < first_day { fail Unclear { reason: "It ends before it starts." } }

  var ended = 0
  for edit it in @statements[first..] {
    wanted = until.map(day => day - clock.day_of(it.span.from) + 1) else max_repeats
    it.days = wanted.clamp(1, max_repeats)
    ended = max(ended, it.span.to + (it.days - 1) * minutes_a_day)
  }

  @ended = if until is none { none } else { ended }
}
