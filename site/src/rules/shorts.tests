import ./course { Course }
import ./fuel { Tank }
import ./helpers { at, course_from, during }

// The first possible fill is at 11:00 on Tuesday the 5th.
fn shorts_on(course: Course, reserve: Int = 100) -> List<Short> {
  find(fills.plan(course, Tank { capacity: 500, reserve, level: 0 }))
}

fn short(from: Str, to: Str, empty_at: Str? = none) -> Short {
  Short { span: during(from, to), empty_at: empty_at.map(it => at(it)) }
}

const two_runs = [("4 12:00", "4 14:00"), ("4 18:00", "4 20:00")]

test "a Short starts at the last minute that the reserve is whole" {
  expect shorts_on(course_from(340, two_runs)) == []
  expect shorts_on(course_from(339, two_runs)) == [short("4 19:59", "5 11:00")]
  expect shorts_on(course_from(220, two_runs))[0].span.from == at("4 18:00")
  expect shorts_on(course_from(99, [])) == [short("4 08:00", "5 11:00")]
}

test "the tank runs dry only if a run needs more than it has" {
  expect shorts_on(course_from(240, two_runs)) == [short("4 18:20", "5 11:00")]
  expect shorts_on(course_from(239, two_runs)) == [short("4 18:19", "5 11:00", "4 19:59")]
  expect shorts_on(course_from(0, two_runs)) == [short("4 08:00", "5 11:00", "4 12:00")]
}

test "running dry is a Short even with a reserve of 0" {
  expect shorts_on(course_from(240, two_runs), reserve: 0) == []
  expect shorts_on(course_from(60, two_runs, deliveries: [("4 15:00", 0)]), reserve: 0)
    == [short("4 13:00", "5 11:00", "4 13:00")]
}

test "a delivery ends a Short if it restores the reserve, however briefly" {
  expect shorts_on(course_from(110, two_runs, deliveries: [("4 12:30", 19)]))
    == [short("4 12:10", "5 11:00", "4 18:09")]
  expect shorts_on(course_from(110, two_runs, deliveries: [("4 12:30", 20)]))
    == [short("4 12:10", "4 12:30"), short("4 12:30", "5 11:00", "4 18:10")]
}

test "a Short that nothing restores lasts as long as the course" {
  expect shorts_on(course_from(500, [("4 12:00", "20 00:00")]))
    == [short("4 18:40", "9 00:00", "4 20:20")]
}
