fn tokens_in(sentence: Str) -> List<Token> { read(words_of(sentence)).tokens }

test "times and stages are found however they're written" {
  expect tokens_in("STAGE four: 16h00–5 am.") == [:stage(4), :colon, :time(960), :until, :time(300)]
  expect tokens_in("Stage2 between noon and 12:30AM")
    == [:stage(2), :from, :time(720), :until, :time(30)]
  expect tokens_in("No load-shedding").first() == :stage(0)
}

test "a dash inside a date doesn't mean until" {
  expect tokens_in("2027-01-08 16:00-22:00") is [:day(_, _), :time(960), :until, :time(1320)]
}
