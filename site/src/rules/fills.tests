import ./clock
import ./helpers { at, course_from }

// The first possible fill is at 11:00 on Tuesday the 5th.
const tank = Tank { capacity: 500, reserve: 100, level: 0 }

fn fills_on(course: Course, reserve: Int = 100) -> List<Text> {
  track = plan(course, Tank { ..tank, reserve })
  var found = List<Text>()
  for index, level in track.levels {
    if not level.is_filled { continue }
    found.push("{clock.moment_text(course.time_of(index))}: {track.room_at(index)}")
  }

  found
}

const two_runs = [("5 18:00", "5 20:00"), ("6 02:00", "6 04:00")]

test "the last possible fill is planned for a run that would be below the reserve" {
  expect fills_on(course_from(340, two_runs)) == []
  expect fills_on(course_from(339, two_runs)) == ["Tue 5 Jan 16:15: 161"]
  expect fills_on(course_from(150, [("5 12:00", "5 14:00")])) == ["Tue 5 Jan 11:15: 350"]
}

test "it isn't planned unless it raises the level at the run's start" {
  long_run = [("5 18:00", "6 02:00")]
  expect fills_on(course_from(500, long_run)) == ["Wed 6 Jan 08:00: 480"]
  expect fills_on(course_from(200, long_run, deliveries: [("5 18:00", 300)]))
    == ["Wed 6 Jan 08:00: 480"]
  expect fills_on(course_from(200, long_run, deliveries: [("5 18:01", 500)]))
    == ["Tue 5 Jan 16:15: 300", "Wed 6 Jan 08:00: 479"]
}

test "a tank below the reserve is filled at once, unless a delivery is due by the next run" {
  expect fills_on(course_from(99, two_runs)) == ["Tue 5 Jan 11:00: 401"]
  expect fills_on(course_from(99, two_runs, deliveries: [("5 18:00", 400)])) == []
  expect fills_on(course_from(99, two_runs, deliveries: [("5 18:01", 400)]))
    == ["Tue 5 Jan 11:00: 401"]
  expect fills_on(course_from(99, [])) == ["Tue 5 Jan 11:00: 401"]
  expect fills_on(course_from(99, [], deliveries: [("8 12:00", 400)])) == []
}

test "a delivery that's too small is followed by a fill" {
  expect fills_on(course_from(50, two_runs, deliveries: [("5 15:00", 49)]))
    == ["Tue 5 Jan 15:00: 401"]
  expect fills_on(course_from(50, two_runs, deliveries: [("5 15:00", 50)]))
    == ["Tue 5 Jan 16:15: 400"]
}

test "with a reserve of 0, a run may empty the tank but not outlast it" {
  expect fills_on(course_from(240, two_runs), reserve: 0) == []
  expect fills_on(course_from(239, two_runs), reserve: 0) == ["Tue 5 Jan 16:15: 261"]
  expect fills_on(course_from(10, [("4 18:00", "4 20:00")]), reserve: 0) == ["Tue 5 Jan 11:00: 500"]
}

test "a tank that has run dry owes nothing to the next delivery" {
  course = course_from(10, [("4 18:00", "4 20:00")], deliveries: [("4 19:00", 200)])
  track = plan(course, tank)
  expect track.level_at(at("4 19:00")) == 0 and track.level_at(at("4 20:00")) == 140
}
