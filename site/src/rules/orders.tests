import ./course { Course }
import ./fuel { Tank }
import ./helpers { at, course_from, during }

fn plan_until(sheet_ends: Str, course: Course, runs_end: Str = "4 00:00") -> Plan {
  track = fills.plan(course, Tank { capacity: 500, reserve: 100, level: 0 })
  Plan(track, at(sheet_ends), at(runs_end))
}

// The second run outlasts a full tank, from 00:40 on Thursday the 7th.
const runs = [("5 18:00", "5 20:00"), ("6 18:00", "7 02:00")]

test "a fill is listed if its deadline is before the sheet ends" {
  course = course_from(200, runs)
  first = Order { fill: during("5 16:15", "5 17:00"), deadline: at("4 16:15"), litres: 300 }
  expect plan_until("4 16:15", course).orders == []
  expect plan_until("4 16:16", course).orders == [first]
  expect plan_until("4 16:16", course).later_orders.map(it => it.litres) == [120, 480]
  expect plan_until("7 00:00", course).litres_ordered() == 900
}

test "a Short is listed if it begins before a later order could come, or the last run ends" {
  course = course_from(200, runs)
  expect plan_until("5 00:00", course).shorts == []
  expect plan_until("5 00:00", course, runs_end: "7 00:40").shorts == []
  expect plan_until("5 00:00", course, runs_end: "7 00:41").shorts.size == 1
  expect plan_until("6 00:00", course).shorts.map(it => it.span) == [during("7 00:40", "7 08:00")]
}

test "so is a delivery after the reading" {
  deliveries = ["6 08:00", "6 07:59", "4 08:01", "4 08:00"].map(it => (it, 1))
  plan = plan_until("5 00:00", course_from(200, runs, deliveries: deliveries))
  expect plan.arrivals.map(it => it.delivery.at) == [at("4 08:01"), at("6 07:59")]
}

test "deliveries in the same minute share the room in the tank" {
  deliveries = [("4 12:00", 200), ("4 12:00", 150), ("4 12:00", 30), ("5 19:00", 61)]
  plan = plan_until("6 00:00", course_from(200, runs, deliveries: deliveries))
  expect plan.arrivals.map(it => it.spare) == [0, 50, 30, 1]
}
