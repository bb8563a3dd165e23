import ./helpers { at, during }

test "the clock is two hours ahead of UTC" {
  moment = time.parse("2027-01-08T22:30:59Z") else panic("that's a time")
  expect moment_text(from_moment(moment)) == "Sat 9 Jan 00:30"
}

test "times are read as tables and notices write them" {
  expect ["16:05", "2:30", "05h00", "24:00", "22:00:00"].filter_map(read_time)
    == [965, 150, 300, 1440, 1320]
  expect ["24:01", "12:60", "12:5", "12", "-1:00", "the", "1:00:30"].filter_map(read_time) == []
}

expect ["1st", "22", "31st", "32", "0", "th"].filter_map(read_day_of_month) == [1, 22, 31]

test "a span names its last day only if that's another one" {
  expect span_text(during("8 16:00", "8 18:30")) == "Fri 8 Jan 16:00 to 18:30"
  expect span_text(during("8 22:00", "9 00:30")) == "Fri 8 Jan 22:00 to Sat 00:30"
  expect span_text(during("8 22:00", "15 05:00")) == "Fri 8 Jan 22:00 to Fri 15 Jan 05:00"
  expect span_text(Span { from: at("8 22:00"), to: forever })
    == "Fri 8 Jan 22:00 until further notice"
}

expect [0, 45, 120, 1530].map(duration_text) == ["0 h", "45 min", "2 h", "25 h 30 min"]

test "a day's weekday is the calendar's" (day: u16) {
  expect weekday_of(day) == date_of(day).weekday()
}
