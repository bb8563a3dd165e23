// Finds a notice's headings, which give their day to the lines below them, and tells what else a
// line with no stage is about.
import ../rules/clock
import ./clause
import ./dates { DayName }
import ./reasons { without_reasons }
import ./tokens { is_filler, is_stage, is_time }
import ./words/kinds { Token }

// Wherever a heading stops a line from being read, the flag ends with how to mend it.
pub const mend_heading =
  "Put one day alone on the heading's line, or remove that line if it's no heading."

// `days` has each day that it names, and `numbers` each bare day of the month, such as the 2 in
// "2 - 4 March". It's in doubt if it may cover other days, and `is_guess` if it may be no heading.
// `is_this_week` is for a title such as "Outlook for the week", which names no day.
pub data Heading {
  days: List<DayName>,
  numbers: List<Int>,
  is_in_doubt: Bool,
  is_part_of_day: Bool,
  says_from: Bool,
  is_news: Bool,
  is_this_week: Bool,
  is_guess: Bool = false,
}

// Returns the heading that a sentence is or starts with, and how many of its tokens that uses up.
pub fn find(text: Str, sentence: [Token]) -> (Heading, Size)? {
  for at, token in sentence {
    if is_stage(token) or is_time(token) or token == :daily { break }
    if token == :colon and at + 1 < sentence.size and read(sentence[..at]) is some(heading) {
      // In "Saturday to Monday: Stage 2" and "Until Monday: Stage 2", the days are the stage's own.
      label = own_part(sentence[..at])
      if sentence.any(is_stage) and not sentence.any(is_time) {
        if label.first_where(it => not is_filler(it)) == :until { return none }
        if label.has(:until) { return (heading, 0) }
      }

      return (heading, at + 1)
    }
  }

  if sentence.any(is_stage) and sentence.any(is_time) { return none }
  heading = try read(sentence)
  has_more = sentence.any(it => is_stage(it) or is_time(it))
  match look_of(text, sentence) {
    :heading => (heading, if has_more { 0 } else { sentence.size })
    :either => if has_more { none } else { (Heading { ..heading, is_guess: true }, 0) }
    :prose => none
  }
}

type Look = heading | prose | either

// "Outlook for Tuesday" looks like a heading, and "Two units broke down on Sunday" doesn't.
fn look_of(text: Str, sentence: [Token]) -> Look {
  if sentence.last() == :colon { return :heading }
  if sentence.any(is_stage) or sentence.has(:hint(:repeats)) { return :prose }
  if is_daily(sentence) and not sentence.starts_with([:daily, :hint(:topic)]) { return :prose }
  if own_part(sentence).is_empty() { return :prose }

  // "Koeberg returns on Sunday" is as short as a title, but says that something else happens then.
  has_topic = sentence.has(:hint(:topic))
  is_event = text.contains(" on ") and not has_topic
  leads_in = sentence.last() == :hint(:lead_in) or (has_topic and sentence.has(:hint(:lead_in)))
  if leads_in or (is_bare(sentence) and not is_event) { return :heading }
  if [".", "!", "?", ","].any(mark => text.ends_with(mark)) { return :prose }

  // A verb well after the day is only a remark, as in "Tuesday (times are approximate)".
  opening = sentence.first_items((sentence.find_where(is_day) else sentence.size) + 2)
  is_sentence = opening.any(it => it is :hint(:verb | :past) | :continues | :resumes)
    or is_event
    or sentence.has(:hint(:likewise))
    or sentence.starts_with([:doubt("next"), :hint(:news)])
  if not is_sentence { :heading } else if sentence.has(:hint(:news)) { :prose } else { :either }
}

// Whether it's just days, or a day and a word or two.
fn is_bare(sentence: [Token]) -> Bool {
  words = sentence.filter(it => not (is_day(it) or is_link(it) or it is :number(_)))
  if words.all(it => it is :doubt(_) | :hint(:some_days | :week | :onwards)) { return true }
  is_short =
    sentence.size <= 3 or (words.has(:hint(:topic)) and words.count(it => it == :other) <= 1)
  is_short and words.size < sentence.size and words.all(is_title_word)
}

// "Daily until Friday" repeats something, but "Daily outlook for Friday" doesn't.
fn is_daily(sentence: [Token]) -> Bool {
  sentence.has(:daily) and (not sentence.any(is_day) or sentence.any(it => it is :from | :until))
}

fn is_title_word(token: Token) -> Bool {
  is_filler(token) and token is not :hint(:verb | :past | :likewise)
}

fn is_day(token: Token) -> Bool { token is :day(_, _) | :of_day(_, _) }

fn is_link(token: Token) -> Bool { token is :pause | :until | :ampersand | :doubt("or") }

// Returns none if the words name no day.
fn read(words: [Token]) -> Heading? {
  own = own_part(words)
  days = own.filter_map(it => if it is :day(name, _) | :of_day(name, _) { name } else { none })
  numbers = day_numbers(own)
  is_in_doubt = own.any(it => it is :hint(:some_days | :onwards | :repeats) | :further_notice)
    or (is_daily(own) and not own.has(:hint(:news)))
    or (own.find_where(is_day) is some(at)
      and at > 0
      and own[at - 1..] is [:until, :day(_, _), ..] | [:doubt(_), ..])
    or has_odd_date(own)
    or (days.is_empty() and parts(words).last() is some(last) and may_own_its_day(last))
  if days.is_empty() and numbers.is_empty() and not is_in_doubt { return none }

  Heading {
    days,
    numbers,
    is_in_doubt,
    is_part_of_day: own.any(it => it is :part_of_day | :night | :time(_)),
    says_from: own.has(:from),
    is_this_week: own.has(:hint(:week))
      and not own.has(:doubt("next"))
      and days.is_empty()
      and numbers.is_empty(),
    is_news: own.has(:hint(:news)),
  }
}

// The day in "Changes due on Tuesday" only seems to be part of a reason.
fn may_own_its_day(part: [Token]) -> Bool {
  is_reason = part.any(it => it is :reason | :after) and part.has(:hint(:news))
  part.count(is_day) > if is_reason { 1 } else { 0 }
}

// Splits a sentence at each comma or "and" that isn't in a list of days.
fn parts(sentence: [Token]) -> List<List<Token>> {
  var found = List<List<Token>>(), part = List<Token>()
  for at, token in sentence {
    part.push(token)
    is_in_list = at > 0 and sentence[at - 1..] is [:day(_, _), _, :day(_, _), ..]
    if token == :pause and not is_in_list and at + 1 < sentence.size {
      found.push(replace(edit part, []))
    }
  }

  found + [part]
}

// Leaves out the reasons and the history, such as "due to breakdowns on Sunday", whose days aren't
// the stages'.
fn own_part(sentence: [Token]) -> List<Token> {
  parts(sentence).filter(it => not is_history(it)).flat_map(it => without_reasons(it, :heading))
}

fn is_history(part: [Token]) -> Bool { part.has(:hint(:past)) and not part.has(:hint(:topic)) }

// Returns the numbers that are days of the month, as in "2 - 4 March" and "Tuesday the 9th", but
// not "Update 2 for Tuesday" or "Tuesday (2 units are back)".
fn day_numbers(sentence: [Token]) -> List<Int> {
  words = sentence.filter(it => not is_link(it))
  var found = List<Int>()
  for at, token in words {
    :number(word) = token else continue
    number = clock.read_day_of_month(word) else continue
    next = words.get(at + 1) else :colon
    if next == :hint(:news) { continue }
    is_ordinal = word.to_int() is none
    is_before_date = next is :day(:date(date), _) and date.weekday is none
    is_after_day = at > 0 and is_day(words[at - 1])
    if is_ordinal or is_before_date or is_after_day { found.push(number) }
  }

  found
}

// Whether there's a date in a form that isn't read, such as "2/3 March" or "02-03-2027".
fn has_odd_date(sentence: [Token]) -> Bool {
  for at, token in sentence {
    if token is :number(word) and word.has('/') and word != "24/7" { return true }
    if sentence[at..] is [:number(day), :number(month), :number(year), ..] {
      if day.size <= 2 and month.size <= 2 and year.size == 4 { return true }
    }
  }

  false
}

// Whether a sentence with no stage may still say when one applies, as "The same goes for Sunday"
// does. "Two units will return on Sunday" doesn't, and nor does "Loadshedding starts today".
pub fn may_time_a_stage(sentence: [Token]) -> Bool {
  said = parts(own_part(sentence))
    .filter(part => part.has(:hint(:applies)) or not part.any(it => it is :hint(:news | :past)))
    .flatten()
  applies = said.has(:hint(:applies))
  if sentence.has(:hint(:repeats)) or (applies and said.has(:continues)) { return true }
  when = read(said) else return false
  is_just_today = when.days == [:after_issue(0)] and not when.is_in_doubt
  applies or (is_about_stages(said) and not is_just_today)
}

pub fn is_about_stages(sentence: [Token]) -> Bool {
  sentence.first() == :continues
    or sentence.any(it => it is :hint(:topic | :refers | :likewise | :repeats))
}

// Returns the one day that the heading comes to, if there is one. A weekday is the first such day
// from the day of issue, or else the day after `previous`, which was the last heading's.
pub fn Heading.day(self, issue_day: Int, previous: Int?) -> Int? {
  found = @days.map(name => {
    next = (previous else issue_day - 1) + 1
    if name.resolve(issue_day, next) == next {
      next
    } else {
      clause.resolve(name, issue_day, issue_day)
    }
  })

  day = try found.first()
  is_one = found.all(it => it == day) and @numbers.all(it => it == clock.date_of(day).day)
  if is_one and not @is_in_doubt and not @is_guess { day } else { none }
}
