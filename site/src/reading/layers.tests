// Which of one notice's own periods wins, where they overlap.
import sim
import ../rules/helpers as rules { at }
import ../rules/spans { Span }
import ../rules/timeline { Stage }
import ./helpers { in_march, on_friday, on_monday }
import ./notice

// Each has a # for the stage and an @ for the times, and says whether the stage is one that
// continues.
const period_wordings: List<(Text, Bool)> = [
  ("Stage # @.", false),
  ("Stage # @, as the system remains constrained.", false),
  ("Repairs continue, and Stage # applies @.", false),
  ("Stage # will continue @.", true),
  ("Loadshedding remains at Stage # @.", true),
]

test "each period of a notice counts or is flagged, and one that continues gives way" (_run: u16) {
  (issued, first_hour) = (at("8 10:00"), at("9 00:00"))
  var sentences = List<Text>(), drawn = List<(Span, Stage, Bool)>()
  for stage in 1..=2 + Sim.below(3) {
    (from, hours) = (Sim.below(6), 1 + Sim.below(6))
    (wording, continues) = sim.one_of(period_wordings)
    times = "from 0{from}:00 on Saturday until {from + hours}:00"
    sentences.push(wording.replace("#", "{stage}").replace("@", times))
    span = Span { from: first_hour + from * 60, to: first_hour + (from + hours) * 60 }
    drawn.push((span, stage, continues))
  }

  reading = notice.read(sentences.join(" "), issued)
  announcements = reading.announcements(issued)
  var shown = Set<Stage>()
  for minute in first_hour - 60..first_hour + 12 * 60 by 60 {
    covering = drawn.filter(it => it.0.has(minute))
    stage = timeline.stage_at(announcements, minute)
    expect (stage is none) == covering.is_empty()
    if covering.last_where(it => not it.2) is some(winner) { expect stage == winner.1 }
    if stage is some(it) { shown.add(it) }
  }

  for index, (_, stage, _) in drawn {
    expect reading.statements.any(it => it.stage == stage) == shown.has(stage)
    expect reading.unread.any(it => it.sentence == sentences[index]) != shown.has(stage)
  }
}

test "a stage that continues gives way to its own notice's other periods" {
  (rise, rest) = ("Stage 6 from 16:00 until 22:00.", "Stage 3 will continue until 05:00 on Friday.")
  for text in ["{rise} {rest}", "{rest} {rise}"] {
    pasted = in_march("2 11:00", text)
    expect pasted.stages_on(2) == ["3 from 00:00", "6 from 16:00", "3 from 22:00"]
    expect pasted.runs_on(2).last() == "17:50–22:30" and pasted.flagged() == []
  }
}

test "one day of a daily pattern can be suspended without a warning" {
  pasted = on_monday(
    "Stage 4 daily from 16:00 to 22:00 until Friday. Loadshedding is suspended on Wednesday."
  )
  expect pasted.stages_on(3) == ["0 from 00:00"] and pasted.flagged() == []
}

test "a stage that's said twice, or remains within another that does, isn't wiped out" {
  expect on_friday("Stage 4 from 16:00 to 22:00. Stage 4 from 16:00 to 05:00.").periods().size == 2
  expect on_friday("Stage 6 remains until 22:00. Stage 3 will continue until Sunday.")
      .periods().size
    == 2
}

test "a period that its own notice wipes out is flagged" {
  pasted = in_march("2 11:00", "Stage 6 from 16:00 until 22:00. Stage 2 from now until Friday.")
  expect pasted.used() == ["2: Tue 2 Mar 11:00 to Sat 6 Mar 00:00"]
  expect pasted.flagged() == ["Stage 6 from 16:00 until 22:00."]
}

test "a sentence is flagged once, for all of its periods that are wiped out" {
  text = "Stage 2 until 16:00, then Stage 4 until 22:00. Suspended today."
  expect on_friday(text).reading().unread.map(it => it.reason) == [
    "The rest of the notice overrides all of Fri 8 Jan 10:00 to 16:00. "
      + "The rest of the notice overrides all of Fri 8 Jan 16:00 to 22:00.",
  ]
}
