const tank = Tank { capacity: 500, reserve: 100, level: 300 }

fn hours(count: Int) -> Span { Span { from: 0, to: count * 60 } }

expect litres_for(160, 85) == 227
expect litres_for(60, 2.5) == 3
expect minutes_above_reserve(500, tank, 85) == 282

test "the tank is filled before the first run that would go into the reserve" {
  steps = plan([hours(1), hours(1), hours(1), hours(3)], tank, 100)
  expect steps.map(step => step.added()) == [0, 0, 400, 0]
  expect steps.map(step => step.left) == [200, 100, 400, 100]
}

test "a run that a full tank won't last is topped up as it goes" {
  expect plan([hours(6)], tank, 100) == [
    Fueling {
      added_before: 200,
      at_start: 500,
      burned: 600,
      added_during: 200,
      top_up_by: 240,
      left: 100,
    },
  ]
}

test "a tank that starts below its reserve is filled first" {
  expect plan([hours(1)], Tank { ..tank, level: 0 }, 100)[0].added_before == 500
}
