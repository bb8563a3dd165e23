import ./helpers { at, during }

fn late_slot(day_of_month: time.Day, areas: List<Int>) -> Slot {
  Slot { stage: 1, day_of_month, starts: 22 * 60, minutes: 150, areas }
}

test "a slot belongs to the day that it starts on, and runs on into the next month" {
  rotation = Rotation { slots: [late_slot(31, [7, 15]), late_slot(1, [3]), late_slot(2, [7])] }
  last = clock.day_of(at("31 00:00"))
  expect rotation.slots_for(7, [last, last + 1]).map(slot => slot.span)
    == [during("31 22:00", "2027-02-01 00:30")]
  expect rotation.areas() == [3, 7, 15] and rotation.stages() == [1]
}

test "February has no use for the table's last days" {
  rotation = Rotation { slots: [late_slot(29, [7]), late_slot(1, [7])] }
  last = clock.day_of(at("2027-02-28 00:00"))
  expect rotation.slots_for(7, [last, last + 1]).map(slot => slot.span)
    == [during("2027-03-01 22:00", "2027-03-02 00:30")]
}
