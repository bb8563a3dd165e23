test "a wrapped line is one sentence, and a list's lines aren't" {
  expect sentences("Stage 2 from 16:00\nuntil 05:00. Then Stage 4 from\n05:00.\n\nStage 1\nStage 3")
    == ["Stage 2 from 16:00 until 05:00.", "Then Stage 4 from 05:00.", "Stage 1", "Stage 3"]
}

test "times and stages are found however they're written" {
  expect read("STAGE four: 16h00–5 am.") == [:stage(4), :colon, :time(960), :until, :time(300)]
  expect read("Stage2 between noon and 12:30AM")
    == [:stage(2), :from, :time(720), :until, :time(30)]
  expect read("No load-shedding").first() == :stage(0)
}

test "a dash inside a date doesn't mean until" {
  expect read("2027-01-08 16:00-22:00") is [:day(_, _), :time(960), :until, :time(1320)]
}
