import ./helpers { at }

// The 4th is a Monday.
const usual = Supplier {}

test "a deadline is the last time within the hours that leaves the lead time" {
  expect usual.deadline(at("5 16:15")) == at("4 16:15")
  expect usual.deadline(at("5 08:00")) == at("4 08:00")
  expect usual.deadline(at("11 08:00")) == at("8 17:00")
  expect Supplier { lead_hours: 1 }.deadline(at("5 08:59")) == at("4 17:00")
  expect Supplier { lead_hours: 1 }.deadline(at("5 09:00")) == at("5 08:00")
  expect Supplier { weekdays: [1], lead_hours: 1 }.deadline(at("11 08:00")) == at("4 17:00")
  expect Supplier { lead_hours: 72 }.deadline(at("11 10:00")) == at("8 10:00")
}

test "all of a fill has to be within the hours, on one of the weekdays" {
  starts = ["8 07:59", "8 08:00", "8 16:15", "8 16:16", "9 12:00", "10 12:00", "11 12:00"]
  expect starts.filter(it => usual.can_come(at(it), at("4 00:00")))
    == ["8 08:00", "8 16:15", "11 12:00"]
}

test "a fill can be ordered in the minute of its deadline, and no later" {
  expect usual.can_come(at("11 16:15"), at("8 17:00"))
  expect not usual.can_come(at("11 16:15"), at("8 17:01"))
}

test "the first fill that can be ordered after a day ends" {
  days_end = ["5 00:00", "8 00:00", "9 00:00", "10 00:00", "11 00:00"]
  expect days_end.map(it => usual.first_start(at(it)))
    == ["6 08:00", "11 08:00", "12 08:00", "12 08:00", "12 08:00"].map(at)

  // All of the fill has to be within the hours.
  expect Supplier { lead_hours: 8, fill_minutes: 60 }.first_start(at("5 00:00")) == at("5 16:00")
  expect Supplier { lead_hours: 8, fill_minutes: 61 }.first_start(at("5 00:00")) == at("6 08:00")
  expect Supplier { weekdays: [1], lead_hours: 72 }.first_start(at("5 00:00")) == at("18 08:00")
}
