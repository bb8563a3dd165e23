import time { Date }
import ./clock
import ./spans { Span }

// Reads "2027-01-08 16:00", or "8 16:00" for a time in January 2027. The 8th is a Friday.
pub fn at(text: Str) -> Int {
  (day, some(time_of_day)) = text.cut(' ') else panic("a time has a space")
  date = Date.parse(if day.size > 2 { "{day}" } else { "2027-01-{day.pad_start(2, fill: '0')}" })
    else panic("that isn't a date")
  clock.midnight(date.day_number()) + (clock.read_time(time_of_day) else panic("that isn't a time"))
}

pub fn during(from: Str, to: Str) -> Span { Span { from: at(from), to: at(to) } }
