// Dates and times in South Africa, which keeps UTC+2 all year. A time is a count of minutes, and a
// day is a count of days, both from the start of 1970 there.
import time { Date, DayNumber, TimeOfDay }
import ./spans { Span }

pub const minutes_a_day = 1440
const minutes_ahead_of_utc = 120

// The end of whatever lasts until further notice. It's some 2,000 years away.
pub const forever = 1_000_000_000

// A time that's saved, which is a minute before the year 2100 or so.
pub type Time = Int where 0 <= it <= 70_000_000

pub type MinuteOfDay = Int where 0 <= it < minutes_a_day

// Monday is 1.
pub type Weekday = Int where 1 <= it <= 7

// A date that the page takes from a person. The limits catch a year that's only half typed.
pub type NearDate = Date where 2000 <= it.year <= 2099, "Choose a date from 2000 to 2099."

pub const weekday_names: List<Text> = [
  "Monday", "Tuesday", "Wednesday", "Thursday", "Friday", "Saturday", "Sunday",
]

pub fn from_moment(moment: Moment) -> Int { moment.ms().floor_div(60_000) + minutes_ahead_of_utc }

pub fn day_of(minute: Int) -> Int { minute.floor_div(minutes_a_day) }

pub fn minute_of_day(minute: Int) -> MinuteOfDay { minute.floor_mod(minutes_a_day) }

pub fn midnight(day: Int) -> Int { day * minutes_a_day }

pub fn whole_day(day: Int) -> Span { Span { from: midnight(day), to: midnight(day + 1) } }

pub fn days_from(first: Int, count: Size) -> List<DayNumber> {
  require -1 <= first and first + count < 200_000
  claim result.size == count and every i in 0..count { result[i] == first + i }

  List.filled_by(count, i => first + i)
}

// Day 0 was a Thursday.
pub fn weekday_of(day: Int) -> Weekday { (day + 3).floor_mod(7) + 1 }

pub fn date_of(day: Int) -> Date { Date.from_day_number(day) }

pub fn time_of_day(minute: Int) -> TimeOfDay {
  TimeOfDay.from_ms_since_midnight(minute_of_day(minute) * 60_000)
}

pub fn from_time_of_day(clock_time: TimeOfDay) -> MinuteOfDay {
  clock_time.ms_since_midnight() / 60_000
}

// Returns the minute that a form's date and time fields give, once both are filled in.
pub fn combine(date: NearDate?, clock_time: TimeOfDay?) -> Int? {
  midnight((try date).day_number()) + from_time_of_day(try clock_time)
}

// Reads "16:00", "4:00", "16h00" or a spreadsheet's "16:00:00" as minutes after midnight. "24:00"
// is the end of the day.
pub fn read_time(word: Str) -> Int? {
  plain = word.replace("h", ":")
  (hour_text, some(rest)) = plain.cut(':') else return none
  (minute_text, seconds) = rest.cut(':')
  if hour_text.size > 2 or minute_text.size != 2 or (seconds else "00") != "00" { return none }
  (hour, minute) = (try hour_text.parse_digits(10), try minute_text.parse_digits(10))
  if minute > 59 or hour * 60 + minute > minutes_a_day { return none }
  hour * 60 + minute
}

// Reads "9" or "9th" as a day of the month.
pub fn read_day_of_month(word: Str) -> time.Day? {
  has_suffix = ["st", "nd", "rd", "th"].any(suffix => word.ends_with(suffix))
  digits = if has_suffix { word.first_bytes(word.size - 2) } else { word }
  time.Day.of(try digits.parse_digits(10))
}

// "16:05"
pub fn time_text(minute: Int) -> Text {
  "{(minute_of_day(minute) / 60).zero_pad(2)}:{(minute_of_day(minute) % 60).zero_pad(2)}"
}

// "Fri"
pub fn weekday_text(day: Int) -> Text { weekday_names[date_of(day).weekday() - 1].first_bytes(3) }

// "8 Jan"
pub fn date_text(day: Int) -> Text {
  date = date_of(day)
  "{date.day} {time.month_names[date.month - 1].first_bytes(3)}"
}

// "Fri 8 Jan"
pub fn day_text(day: Int) -> Text { "{weekday_text(day)} {date_text(day)}" }

// "Fri 8 Jan 16:05"
pub fn moment_text(minute: Int) -> Text { "{day_text(day_of(minute))} {time_text(minute)}" }

// Names the day only if it isn't the one that `since` is in: "18:30" or "Sat 00:30".
pub fn later_text(minute: Int, since: Int) -> Text {
  match day_of(minute) - day_of(since) {
    0 => time_text(minute)
    1 => "{weekday_text(day_of(minute))} {time_text(minute)}"
    else => moment_text(minute)
  }
}

// "22:00–00:30"
pub fn times_text(span: Span) -> Text { "{time_text(span.from)}–{time_text(span.to)}" }

// "Fri 8 Jan 22:00 to Sat 00:30"
pub fn span_text(span: Span) -> Text {
  if span.to >= forever { return "{moment_text(span.from)} until further notice" }
  "{moment_text(span.from)} to {later_text(span.to, span.from)}"
}

// "2 h 30 min"
pub fn duration_text(minutes: Int) -> Text {
  match (minutes / 60, minutes % 60) {
    (hours, 0) => "{hours} h"
    (0, rest) => "{rest} min"
    (hours, rest) => "{hours} h {rest} min"
  }
}
