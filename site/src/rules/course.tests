import ./helpers { at, course_from }

fn Course.minute(self, time: Str) -> Minute { @minutes[@index_of(at(time))] }

fn Course.burned_by(self, time: Str) -> Int { @minutes[..@index_of(at(time))].sum(it => it.burned) }

test "the fuel burned so far is rounded up, from a run's start or from the reading" {
  course = course_from(500, [("4 07:30", "4 09:30"), ("4 11:50", "4 14:30")], rate: 85)
  expect ["4 08:00", "4 08:01", "4 09:30", "4 11:50"].map(it => course.burned_by(it))
    == [0, 2, 128, 128]
  expect ["4 11:51", "4 11:52", "4 14:30", "9 00:00"].map(it => course.burned_by(it) - 128)
    == [2, 3, 227, 227]
}

test "a delivery counts at its minute, unless it's in the reading or past the end" {
  times = ["4 07:00", "4 08:00", "4 08:01", "4 23:00", "4 23:00", "9 00:00"]
  course = course_from(500, [], deliveries: times.map(it => (it, 100)))
  expect course.minute("4 08:01").delivered == 100 and course.minute("4 23:00").delivered == 200
  expect course.minutes.sum(it => it.delivered) == 300
}

test "a fill needs the generator off for all of it, and time to order it" {
  course = course_from(500, [("5 12:00", "5 14:00")])
  starts = ["5 10:59", "5 11:00", "5 11:15", "5 11:16", "5 13:59", "5 14:00"]
  expect starts.filter(it => course.minute(it).can_fill) == ["5 11:00", "5 11:15", "5 14:00"]
}

test "a delivery is awaited if it's due by the next run's start" {
  runs = [("5 12:00", "5 14:00")]
  for (due, is_awaited) in [("5 11:00", false), ("5 12:00", true), ("5 12:01", false)] {
    course = course_from(500, runs, deliveries: [(due, 100)])
    expect course.awaits_delivery(course.index_of(at("5 11:00"))) == is_awaited
  }
}
