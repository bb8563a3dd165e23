import ./helpers { during }

test "near neighbors share a run, which starts early to warm up" {
  outages = [during("8 00:00", "8 02:30"), during("8 04:00", "8 06:30")]
  expect plan(outages, 90, 10, 0) == [during("7 23:50", "8 06:30")]
  expect plan(outages, 89, 10, 0) == [during("7 23:50", "8 02:30"), during("8 03:50", "8 06:30")]
}

test "a warm-up that would reach the run before joins it" {
  outages = [during("8 10:00", "8 12:00"), during("8 12:20", "8 14:00")]
  expect plan(outages, 0, 20, 0) == [during("8 09:40", "8 14:00")]
  expect plan(outages, 0, 19, 0).size == 2
}

test "a run cools down after its last outage, and the joining limit is still between outages" {
  outages = [during("8 00:00", "8 02:30"), during("8 04:00", "8 06:30")]
  expect plan(outages, 90, 10, 15) == [during("7 23:50", "8 06:45")]
  expect plan(outages, 89, 10, 15) == [during("7 23:50", "8 02:45"), during("8 03:50", "8 06:45")]
}

test "a cool-down that would reach the next warm-up joins the two runs" {
  outages = [during("8 10:00", "8 12:00"), during("8 12:25", "8 14:00")]
  expect plan(outages, 0, 10, 15) == [during("8 09:50", "8 14:15")]
  expect plan(outages, 0, 10, 14) == [during("8 09:50", "8 12:14"), during("8 12:15", "8 14:14")]
}
