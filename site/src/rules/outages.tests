import ./helpers { during }

fn slot(stage: Stage, from: Str, to: Str) -> DatedSlot {
  DatedSlot { span: during(from, to), stage }
}

fn part(stage: Stage?, from: Str, to: Str) -> Stretch { Stretch { span: during(from, to), stage } }

test "a higher stage includes the lower ones only if that's confirmed" {
  slots = [
    slot(1, "8 02:00", "8 04:30"), slot(2, "8 10:00", "8 12:30"), slot(3, "8 18:00", "8 20:30"),
  ]
  stretches = [part(2, "8 00:00", "9 00:00")]
  expect find(slots, stretches, true) == [slots[0].span, slots[1].span]
  expect find(slots, stretches, false) == [slots[1].span]
}

test "a slot keeps its length though the notice ends at midnight" (next: Stage?) {
  stretches = [part(4, "8 00:00", "9 00:00"), part(next, "9 00:00", "10 00:00")]
  expect find([slot(4, "8 22:00", "9 00:30")], stretches, true) == [during("8 22:00", "9 00:30")]
}

test "a stage that starts partway through a slot sheds the rest of it" {
  stretches = [part(0, "8 00:00", "8 15:00"), part(1, "8 15:00", "9 00:00")]
  expect find([slot(1, "8 14:00", "8 16:30")], stretches, true) == [during("8 15:00", "8 16:30")]
}

test "slots that overlap make one outage" {
  slots = [slot(5, "9 00:00", "9 02:30"), slot(1, "8 22:00", "9 00:30")]
  expect find(slots, [part(6, "8 00:00", "10 00:00")], true) == [during("8 22:00", "9 02:30")]
}
