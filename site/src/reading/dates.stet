// The ways that a notice names a day, and which day each one means.
import time { Date }
import ../rules/clock { NearDate }

pub data CalendarDate { day: Int, month: Int, year: Int? = none, weekday: Int? = none }

// Weekdays count from 1 for Monday.
pub type DayName = after_issue(days: Int) | weekday(Int) | date(CalendarDate)

// Reads a day from the start of the words, and returns it with the number of words that it took.
pub fn read(words: [Text]) -> (DayName, Size)? {
  if read_date(words) is some((date, used)) { return (:date(date), used) }
  first = try words.first()
  if first == "today" { return (:after_issue(0), 1) }
  if first == "tomorrow" { return (:after_issue(1), 1) }

  weekday = try clock.weekday_names.find_where(name => is_short_for(first, name)) + 1
  next = if words.get(1) == "," { 2 } else { 1 }
  (date, used) = read_date(words[next..]) else return (:weekday(weekday), 1)
  (:date(CalendarDate { ..date, weekday }), next + used)
}

fn is_short_for(word: Str, name: Str) -> Bool {
  word.size >= 3 and name.lower_ascii().starts_with(word)
}

pub fn read_month(word: Str) -> Int? {
  try time.month_names.find_where(name => is_short_for(word, name)) + 1
}

// Reads "8 January", "8th of Jan" or "January 8", with or without a year, or a date in digits.
fn read_date(words: [Text]) -> (CalendarDate, Size)? {
  first = try words.first()
  if read_digits(first) is some(date) { return (date, 1) }

  second_at = if words.get(1) == "of" { 2 } else { 1 }
  second = try words.get(second_at)
  (day_word, month_word) = if read_month(first) is none { (first, second) } else { (second, first) }
  date = CalendarDate {
    day: try clock.read_day_of_month(day_word),
    month: try read_month(month_word),
  }

  if words.get(second_at + 1) is some(word)
      and word.size == 4
      and word.parse_digits(10) is some(year) {
    return (CalendarDate { ..date, year }, second_at + 2)
  }

  (date, second_at + 1)
}

// Reads "2027/01/08", or "08/01/2027" with the day first, as South Africans write it.
fn read_digits(word: Str) -> CalendarDate? {
  [first, second, third] = word.split('/').list() else return none
  (a, month, b) =
    (try first.parse_digits(10), try second.parse_digits(10), try third.parse_digits(10))
  if first.size == 4 { return CalendarDate { day: b, month, year: a } }
  if third.size == 4 { return CalendarDate { day: a, month, year: b } }
  none
}

// Returns the day that's meant. A weekday is the first such day from `earliest` on, and a date with
// no year is the one nearest to the day of issue. It's none if there's no such date.
pub fn DayName.resolve(self, issue_day: Int, earliest: Int) -> Int? {
  match self {
    :after_issue(days) => issue_day + days
    :weekday(weekday) => earliest + (weekday - clock.date_of(earliest).weekday()).floor_mod(7)
    :date(date) => date.nearest_to(issue_day)
  }
}

fn CalendarDate.nearest_to(self, day: Int) -> Int? {
  this_year = clock.date_of(day).year
  years: List<Int> = if @year is some(year) {
    [year]
  } else {
    [this_year - 1, this_year, this_year + 1]
  }

  dates = years.filter_map(year => Date.of(year, @month, @day))
  nearest = try NearDate.of(try dates.min_by(date => (date.day_number() - day).abs()))
  if @weekday is some(weekday) and weekday != nearest.weekday() { return none }
  nearest.day_number()
}
