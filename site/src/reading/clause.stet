// Works out what a sentence says about each stage that it names, before any date is looked up.
import ../rules/timeline { Stage }
import ./dates { DayName }
import ./reasons { without_reasons }
import ./tokens { is_a_when, is_an_end, is_filler, is_stage, is_time, leads_to_a_start }
import ./words/kinds { Lead, Token }

// Why a sentence can't be read.
pub data Unclear { reason: Text }

// One end of a period, with as much as the sentence gives. It's vague if it's like "Monday night".
pub data Point {
  day: DayName? = none,
  time: Int? = none,
  is_vague: Bool = false,
  is_night: Bool = false,
}

pub fn Point.is_given(self) -> Bool { @day is not none or @time is not none }

pub data Clause {
  stage: Stage,
  start: Point = Point {},
  end: Point = Point {},
  says_from: Bool = false,
  says_now: Bool = false,
  is_at_once: Bool = false,
  is_under_way: Bool = false,
  gives_way: Bool = false,
  follows_on: Bool = false,
  is_until_further_notice: Bool = false,
  is_daily: Bool = false,
}

pub fn Clause.has_end(self) -> Bool { @end.is_given() or @is_until_further_notice }

// What settles whether a period is open, and so lasts until its notice's next one. placing.stet
// goes by this, and understanding.stet asks it too, since "all day" or "onwards" is understood only
// if the period will be placed that way.
pub data Bounds {
  has_time: Bool,
  says_from: Bool,
  starts_now: Bool,
  follows_on: Bool,
  has_end: Bool,
}

// A period that's given only a day isn't open, since it ends with that day.
pub fn Bounds.is_open(self) -> Bool {
  (@has_time or @says_from or @starts_now or @follows_on) and not @has_end
}

// Returns a clause for each stage in the sentence.
pub fn read_all(sentence: [Token], is_daily: Bool = false) -> List<Clause> {
  var clauses = List<Clause>(), rest = without_old_stage(sentence)
  while rest.find_where(is_stage) is some(first) {
    cut = end_of_clause(rest, first)
    clauses.push(read(rest[..cut], is_daily))
    rest.remove_range(0, cut)
  }

  clauses
}

pub fn resolve(name: DayName, issue_day: Int, earliest: Int) -> Int {
  name.resolve(issue_day, earliest)
    else fail Unclear { reason: "That date doesn't exist, or isn't on that weekday." }
}

// In "reduced from Stage 4 to Stage 2" and "Stage 4 is suspended", Stage 4 isn't being announced.
fn without_old_stage(sentence: [Token]) -> List<Token> {
  var kept = List<Token>()
  for token in sentence {
    if is_stage(token) and find_old_stage(kept) is some(at) {
      if without_fillers(kept[at..]) is [:from, :stage(_), :until] { kept.truncate(at) }
    }

    if token == :stage(0) {
      subject = kept.find_last_where(it => not is_filler(it) and it is not :continues | :now)
      if subject is some(at) and is_stage(kept[at]) { kept.remove(at) }
    }

    kept.push(token)
  }

  if find_old_stage(kept) is not none {
    fail Unclear { reason: "It isn't clear which stage the times are for. Take the old stage out." }
  }

  kept
}

// Returns where "from Stage 4" or "from the current Stage 4" starts.
fn find_old_stage(tokens: [Token]) -> Size? {
  for at, token in tokens {
    if token == :from and without_fillers(tokens[at..]) is [_, :stage(_), ..] { return at }
  }

  none
}

fn without_fillers(tokens: [Token]) -> List<Token> { tokens.filter(it => not is_filler(it)) }

// Between two stages, the second's clause begins at "then", or else at the last comma or "and".
pub fn end_of_clause(sentence: [Token], stage_at: Size) -> Size {
  after = sentence[stage_at + 1..]
  between = after[..after.find_where(is_stage) else return sentence.size]
  cut = between.find(:thereafter) else between.find_last_where(it => it == :pause) else between.size
  stage_at + 1 + cut
}

fn read(tokens: [Token], is_daily: Bool) -> Clause {
  var clause = Clause { stage: 0, is_daily }, is_at_end = false, has_stray_day = false
  openers = reasons.openers(tokens, :own_times)
  for at, token in tokens {
    is_in_reason = openers[at] is not none
    match token {
      :stage(number) => clause.stage = Stage.of(number)
        else fail Unclear { reason: "Stages go up to 16." }
      :from if leads_to_a_start(tokens[at + 1..]) => (is_at_end, clause.says_from) = (false, true)
      :until if is_an_end(tokens, at) => is_at_end = true
      :now => clause.says_now = true
      :at_once => clause.is_at_once = true
      :continues => {
        clause.is_under_way = true
        if not is_in_reason and is_said_of_stage(tokens, at) { clause.gives_way = true }
      }
      :thereafter => clause.follows_on = true
      :further_notice => clause.is_until_further_notice = true
      :doubt(word) => fail Unclear { reason: "The word “{word}” leaves it in doubt." }
      // In "due to the loss of 3 units on Monday", neither the number nor the day is the stage's.
      else => if not is_in_reason {
        edit point = if is_at_end { clause.end } else { clause.start }
        point.add(token)
        if token is :day(_, lead) and not counts(lead, tokens[..at]) { has_stray_day = true }
      }
    }
  }

  if reasons.dates_other_news(tokens) {
    fail Unclear { reason: "A day or a time in it may belong to other news. Take that news out." }
  }

  said = without_reasons(tokens, :own_hints)
  if has_past_weekday(said) {
    fail Unclear { reason: "It may tell of a day gone by. Give the date, or take it out." }
  }

  if clause.start.day is none and clause.end.day is none { clause.start.day = whose_day(said) }

  // In "suspended, and will resume at 16:00", the time isn't when the suspension starts.
  if clause.stage == 0 and tokens.has(:resumes) {
    fail Unclear { reason: "It doesn't say which stage resumes." }
  }

  for point in [clause.start, clause.end] {
    if point.is_vague and point.time is none { fail Unclear { reason: "It needs a time of day." } }

    // "02:00 on Monday night" is often meant to be on Tuesday.
    if point.is_night and point.time is some(time) and time <= 12 * 60 {
      fail Unclear { reason: "That time of night could be on either of two days." }
    }
  }

  if clause.leaves_days_out(tokens, said) {
    fail Unclear { reason: "It isn't clear which days it's for." }
  }

  if has_stray_day { fail stray_day }
  clause
}

const stray_day = Unclear {
  reason: "A day in it may not be the stage's. Put it right after the stage, or take it out.",
}

// A day counts only if it opens its clause, or follows the stage, a time, a date or a known word.
// Nothing opens a clause after its stage, or in a list such as "due to rain on Monday and Tuesday".
fn counts(lead: Lead, before: [Token]) -> Bool {
  can_open = not before.any(is_stage) and before is not [.., :day(_, _), :pause | :ampersand]
  lead == :known or before.last() is some(:from | :until) or (lead == :opening and can_open)
}

// A weekday is read as one to come, which it isn't in "Stage 2 was implemented on Tuesday".
fn has_past_weekday(said: [Token]) -> Bool {
  verb_at = said.find_last_where(it => it == :hint(:past)) else return false
  rest = said[verb_at..]
  said[..verb_at + (rest.find(:pause) else rest.size)].any(it => it is :day(:weekday(_), _))
}

// Finds the day in "Tuesday's loadshedding will be Stage 4".
fn whose_day(said: [Token]) -> DayName? {
  at = try said.find_where(it => it is :of_day(_, _))
  [:of_day(name, lead), :hint(:topic), ..] = said[at..] else return none
  if said.has(:hint(:past)) { return none }
  if not counts(lead, said[..at]) { fail stray_day }
  name
}

// Whether the words take the stage to days that the clause, as it was read, doesn't have. `said`
// has the tokens that aren't in a reason.
fn Clause.leaves_days_out(self, tokens: [Token], said: [Token]) -> Bool {
  has_hours = @start.time is not none and @end.time is not none
  if has_hours and @end.day is none and said.has(:hint(:some_days)) { return true }
  if @is_daily { return false }

  // "From 16:00 to 22:00 until Friday" has two ends, since it comes round each day.
  if count_ends(tokens) > 1 { return true }
  if has_hours and said.any(it => it is :further_notice | :hint(:onwards)) { return true }

  // "Stage 4 will be repeated on Sunday" is one period, and "at 16:00, and again on Sunday" is two.
  rest = said[said.find_where(is_a_when) else said.size..]
  after_pause = rest[rest.find(:pause) else rest.size..]
  has_day = @start.day is not none or @end.day is not none
  rest.has(:hint(:repeats))
    or (said.has(:hint(:repeats)) and not has_day)
    or (after_pause.has(:hint(:likewise)) and after_pause.any(it => it is :day(_, _)))
}

// Whether it's the stage that continues or remains, and not "the system remains constrained".
fn is_said_of_stage(tokens: [Token], verb_at: Size) -> Bool {
  if is_an_end(without_fillers(tokens[verb_at + 1..]), 0) { return true }

  stage_at = tokens.find_where(is_stage) else return false
  between = tokens[min(stage_at, verb_at) + 1..max(stage_at, verb_at)]
  between.all(it => is_filler(it) or it is :until | :now | :at_once)
    and between.count(it => it == :other) <= 2
}

// Whether a sentence says when something starts or stops, as "This continues until Friday" does.
pub fn sets_a_time(sentence: [Token]) -> Bool {
  sentence.any(token => token is :time(_) | :resumes) or count_ends(sentence) > 0
}

fn count_ends(tokens: [Token]) -> Int {
  var count = 0
  for at in 0..tokens.size {
    if is_an_end(tokens, at) { count += 1 }
  }

  count
}

fn Point.add(edit self, token: Token) {
  match token {
    :time(_) if @time is not none => fail Unclear { reason: "It has too many times for one stage." }
    :day(_, _) if @day is not none => fail Unclear { reason: "It has too many days for one stage." }
    :time(time) => @time = time
    :day(day, _) => @day = day
    :part_of_day => @is_vague = true
    :night => (@is_vague, @is_night) = (true, true)
    :number(word) => fail Unclear { reason: "“{word}” isn't a time or a date." }
    else => {}
  }
}
