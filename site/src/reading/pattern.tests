// Periods that are repeated daily, and sentences that repeat them in some other way.
import sim
import ../rules/clock { forever, minutes_a_day }
import ../rules/helpers as rules { at }
import ../rules/spans { Span }
import ../rules/timeline { Stage }
import ./helpers {
  Pasted, evening, in_march, on_friday, on_monday, repeat_daily, sheet_for, ways_to_start_now, when,
}
import ./notice { Reading }

test "a daily pattern" {
  expect on_friday(
    "Stage 2 from 05:00 to 16:00 and Stage 4 from 16:00 to 05:00 daily until Monday. Then Stage 1."
  ).periods()
    == [
      "2: Fri 8 Jan 05:00 to 16:00 x4",
      "4: Fri 8 Jan 16:00 to Sat 05:00 x4",
      "1: Tue 12 Jan 05:00 until further notice",
    ]
  expect on_friday(
    "Stage 6 until 05:00 on Sunday, followed by Stage 1 until 16:00 and Stage 3 until 05:00. This pattern will be repeated daily until further notice."
  ).periods()
    == [
      "6: Fri 8 Jan 10:00 to Sun 10 Jan 05:00",
      "1: Sun 10 Jan 05:00 to 16:00 x62",
      "3: Sun 10 Jan 16:00 to Mon 05:00 x62",
    ]

  announced =
    on_friday("Stage 3 daily from 22:00 to 02:00 until tomorrow").reading().announcements(5)
  expect announced.map(it => clock.span_text(it.span))
    == ["Fri 8 Jan 22:00 to Sat 02:00", "Sat 9 Jan 22:00 to Sun 02:00"]
}

test "each way of saying “daily” repeats a period, for 62 days at most" {
  for daily in ["daily", "nightly", "every day", "every night", "each day", "each night"] {
    text = "Stage 4 {daily} from 22:00 to 05:00"
    expect on_friday("{text} until Sunday.").periods() == ["4: Fri 8 Jan 22:00 to Sat 05:00 x3"]
    expect on_friday("{text} until 30 June.").periods() == ["4: Fri 8 Jan 22:00 to Sat 05:00 x62"]
  }
}

test "“daily” only repeats the stages if it's about them" {
  expect on_friday("{evening}. Eskom will publish updates daily.").reading().statements[0].days == 1
  for pattern in ["Daily until Monday", "It will be repeated daily until Monday, due to 3 faults"] {
    expect on_friday("{evening}. {pattern}.").periods() == ["6: Fri 8 Jan 16:00 to 22:00 x4"]
  }
}

fn stage_by(reading: Reading, minute: Int) -> Stage? {
  timeline.stage_at(reading.announcements(0), minute)
}

test "a pattern repeats its last 24 hours, at whatever hour it's issued" (_run: u16) {
  for _ in 0..10 {
    issued = at("8 00:30") + Sim.below(47) * 30
    var to = issued - issued % 60 + (1 + Sim.below(30)) * 60
    starts_now = Sim.below(3) > 0
    from = if starts_now { issued } else { issued + Sim.below(to - issued) }
    opening = if starts_now { sim.one_of(ways_to_start_now) } else { "Stage # from {when(from)}" }
    var text = "{opening.replace("#", "1")} until {when(to)}.", drawn = [Span { from, to }].list()
    for stage in 2..2 + Sim.below(4) {
      start = to + sim.one_of([0, 0, 0, 2]) * 60
      to = start + (1 + Sim.below(13)) * 60
      text.add(" Stage {stage} from {when(start)} until {when(to)}.")
      drawn.push(Span { from: start, to })
    }

    last_day = if Sim.below(2) == 0 { none } else { clock.day_of(to) + Sim.below(3) }
    until = last_day.map(day => "{clock.date_of(day).day} January") else "further notice"
    sentence = "{repeat_daily} until {until}."
    reading = notice.read("{text} {sentence}", issued)

    opens = to - minutes_a_day
    first = drawn.find_where(it => it.to > opens) else panic("the last period is in the 24 hours")
    is_refitted = drawn[first].from < opens or (starts_now and first == 0)
    is_flagged = is_refitted and drawn.get(first + 1)?.from != drawn[first].to
    expect (text, reading.unread.map(it => it.sentence))
      == (text, if is_flagged { [sentence] } else { [] })

    for minute in issued - minutes_a_day..to + 4 * minutes_a_day by 30 {
      var expected = drawn.find_where(it => it.has(minute))
      if minute >= to and not is_flagged {
        shift = (minute - opens) / minutes_a_day * minutes_a_day
        for index in first..drawn.size {
          start = if index == first and is_refitted { opens } else { drawn[index].from }
          is_in_time = clock.day_of(start + shift) <= (last_day else forever)
          if start <= minute - shift < drawn[index].to and is_in_time { expected = index }
        }
      }

      expect (text, minute, stage_by(reading, minute)) == (text, minute, expected.map(it => it + 1))
    }
  }
}

// Every time in these notices is on the hour, so a change at 7 minutes past comes from the issue.
test "however periods overlap, a repeat loses none and starts none at the time of issue" (
  _run: u16,
) {
  for _ in 0..10 {
    first_hour = at("8 10:00")
    issued = first_hour + 4 * 60 + 7
    end = issued - 7 + (1 + Sim.below(30)) * 60
    count = 1 + Sim.below(4)
    var sentences = List<Text>()
    for stage in 1..=count {
      from = first_hour + Sim.below((end - first_hour) / 60) * 60
      to = max(from, issued - 7) + (1 + Sim.below(20)) * 60
      opening = sim.one_of(["Stage # from now", "Stage # will continue", "Stage # @", "Stage # @"])
      ending = if stage == count {
        " until {when(end)}"
      } else {
        sim.one_of([" until {when(to)}", " until {when(to)}", " until further notice", ""])
      }

      sentences.push(
        opening.replace("#", "{stage}").replace("@", "from {when(from)}") + "{ending}."
      )
    }

    text = sentences.join(" ")
    (once, reading) = (notice.read(text, issued), notice.read("{text} {repeat_daily}.", issued))
    if reading.unread.any(it => it.sentence.starts_with(repeat_daily)) {
      expect (text, reading.statements) == (text, once.statements)
      continue
    }

    for minute in end - minutes_a_day + 30..end by 60 {
      stage = stage_by(once, minute)
      expect (text, stage_by(reading, minute)) == (text, stage)
      if stage is none and minute < issued { continue }
      for days in [1, 2, 30] {
        later = minute + days * minutes_a_day
        expected = if stage is none { stage_by(once, later) } else { stage }
        expect (text, stage_by(reading, later)) == (text, expected)
      }
    }

    for minute in issued + minutes_a_day..issued + 4 * minutes_a_day by minutes_a_day {
      expect (text, stage_by(reading, minute - 1)) == (text, stage_by(reading, minute))
    }
  }
}

const repeated = "{repeat_daily} until further notice."

const night_then_day = "Stage 6 until 05:00 on Tuesday. Thereafter, Stage 4 from 05:00 until 16:00."

const day_and_night: List<Text> = ["6 from 00:00", "4 from 05:00", "6 from 16:00"]

// Whether these are the stages of every day from this one to Sunday.
fn keeps_to(pasted: Pasted, stages: [Text], from: Int = 2) -> Bool {
  List.filled_by(8 - from, i => pasted.stages_on(from + i)).all(it => it == stages)
}

test "a period that starts before a pattern's 24 hours is repeated for the part inside" {
  pasted = in_march("1 14:00", "{night_then_day} {repeated}")
  expect pasted.stages_on(1) == ["3 from 00:00", "6 from 14:00"] and keeps_to(pasted, day_and_night)
  expect pasted.runs_on(4) == ["01:50–06:30", "11:50–22:30"] and pasted.flagged() == []
  expect pasted.totals() == "18 runs, 6806 L"
  var entered = pasted.desk()
  entered.remove_notice(entered.notices[0].id)
  expect sheet_for(entered).unknown.map(clock.span_text) == ["Mon 1 Mar 00:00 to 14:00"]
}

test "a pattern is the same whenever its notice was issued" {
  late = in_march("1 20:00", "{night_then_day} {repeated}")
  expect late.stages_on(1) == ["3 from 00:00", "6 from 20:00"] and keeps_to(late, day_and_night)
  expect late.runs_on(2).last() == "17:50–22:30" and late.flagged() == []

  text = night_then_day.replace("Stage 6", "Stage 6 from 14:00")
  early = on_monday("{text} {repeated}")
  expect early.stages_on(1) == ["3 from 00:00", "6 from 14:00"] and keeps_to(early, day_and_night)
  expect early.flagged() == []
}

test "a period that starts at the time of issue is repeated from the start of the 24 hours" {
  for text in [
    "Stage 4 until 16:00. Thereafter, Stage 6 from 16:00 until 05:00. {repeated}",
    "Stage 4 until 16:00 and Stage 6 from 16:00 until 05:00 daily until further notice.",
  ] {
    pasted = in_march("1 14:00", text)
    expect pasted.stages_on(1) == ["3 from 00:00", "4 from 14:00", "6 from 16:00"]
    expect keeps_to(pasted, day_and_night) and pasted.flagged() == []
    expect pasted.runs_on(6).has("09:50–12:30")
  }
}

test "a suspension that remains is repeated from the start of the 24 hours" {
  text = "Loadshedding will remain suspended until 16:00. "
    + "Thereafter, Stage 3 from 16:00 until midnight. {repeated}"
  pasted = in_march("1 14:00", text)
  expect pasted.stages_on(1) == ["3 from 00:00", "0 from 14:00", "3 from 16:00"]
  expect keeps_to(pasted, ["0 from 00:00", "3 from 16:00"])
  expect pasted.sheet().runs.map(run => clock.moment_text(run.from)) == [
    "Mon 1 Mar 11:50", "Mon 1 Mar 19:50", "Tue 2 Mar 19:50", "Thu 4 Mar 19:50", "Fri 5 Mar 17:50",
    "Sat 6 Mar 17:50",
  ]
  expect pasted.sheet().litres_burned() == 1362
}

test "what's outside a pattern isn't repeated" {
  evenings = on_monday("Stage 6 from 16:00 until 22:00. {repeated}")
  expect keeps_to(evenings, ["3 from 00:00", "6 from 16:00", "3 from 22:00"], from: 1)

  text = "Stage 8 until 05:00 on Tuesday. "
    + "Thereafter, Stage 4 from 05:00 until 16:00, followed by Stage 6 until 05:00. {repeated}"
  after_a_night = on_monday(text)
  expect after_a_night.stages_on(2) == ["8 from 00:00", "4 from 05:00", "6 from 16:00"]
  expect keeps_to(after_a_night, day_and_night, from: 3)

  own_sentence = on_monday(
    "Stage 6 until 05:00 on Tuesday. Thereafter, Stage 4 daily from 05:00 until 16:00 until further notice."
  )
  expect keeps_to(own_sentence, ["3 from 00:00", "4 from 05:00", "3 from 16:00"], from: 3)
  expect [evenings, after_a_night, own_sentence].all(pasted => pasted.flagged() == [])
}

test "each period of a pattern last starts on its last day" {
  pasted = in_march("1 14:00", "{night_then_day} {repeated.replace("further notice", "Thursday")}")
  expect pasted.stages_on(4) == day_and_night
  expect pasted.stages_on(5) == ["6 from 00:00", "3 from 05:00"]
  expect keeps_to(pasted, ["3 from 00:00"], from: 6)
  expect pasted.totals() == "16 runs, 5332 L"
}

test "a pattern's last weekday doesn't depend on the hour of issue" {
  text = "Stage 6 until 05:00 on Saturday, then Stage 4 until 16:00. {repeat_daily} until Friday."
  for issued in ["8 14:00", "8 16:00", "8 20:00"] {
    expect notice.read(text, at(issued)).statements
        .map(it => clock.span_text(it.spans()[it.days - 1]))
      == ["Fri 15 Jan 16:00 to Sat 05:00", "Fri 15 Jan 05:00 to 16:00"]
  }
}

test "a period that runs on past a pattern has to last as long, or the repeat is flagged" {
  pattern = "{evening}. {repeat_daily}"
  expect on_friday("Stage 3 until further notice. {pattern}.").periods()
    == ["3: Fri 8 Jan 10:00 until further notice", "6: Fri 8 Jan 16:00 to 22:00 x62"]
  expect on_friday("Stage 3 will continue until Monday. {pattern} until Monday.").periods()
    == ["3: Fri 8 Jan 10:00 to Tue 12 Jan 00:00", "6: Fri 8 Jan 16:00 to 22:00 x4"]
  expect on_friday("Stage 3 daily from 05:00 to 16:00. {pattern}.").periods()
    == ["3: Fri 8 Jan 05:00 to 16:00 x62", "6: Fri 8 Jan 16:00 to 22:00 x62"]
  for first in ["Suspended until Monday", "Suspended daily from 05:00 to 16:00 until Monday"] {
    reading = on_friday("{first}. {pattern} until Tuesday.").reading()
    expect reading.unread.map(it => it.sentence) == ["{repeat_daily} until Tuesday."]
  }
}

test "a repeat is flagged if it would stretch a period that's alone or before a break" {
  alone = on_monday("Stage 4 until 16:00 daily.")
  expect alone.flagged() == ["Stage 4 until 16:00 daily."] and alone.used() == []

  pasted = on_monday("Stage 6 until 14:00. Stage 4 from 16:00 until 22:00. {repeated}")
  expect pasted.flagged() == [repeated]
  expect pasted.used() == ["6: Mon 1 Mar 11:00 to 14:00", "4: Mon 1 Mar 16:00 to 22:00"]
  expect keeps_to(pasted, ["3 from 00:00"])
}

test "a lone period from the time of issue isn't repeated, even if it lasts just 24 hours" {
  expect on_friday("Suspended until 10:00 daily").flag()
    == "It isn't clear when Fri 8 Jan 10:00 to Sat 10:00 starts on the later days. "
      + "Give each period that's repeated a start and an end, all within 24 hours."
  expect on_friday("Suspended from 10:00 until 10:00 daily").periods()
    == ["0: Fri 8 Jan 10:00 to Sat 10:00 x62"]
}

test "a repeat doesn't stretch a period that its notice has wiped out" {
  text = "Suspended until 16:00. Stage 4 from 05:00 until 16:00. {repeat_daily}."
  expect on_friday(text).reading().unread.map(it => it.sentence)
    == ["{repeat_daily}.", "Suspended until 16:00."]
}

// Each of these, with any of the days below, takes a stage beyond today.
const ways_to_repeat: List<Text> = [
  ". This pattern will be repeated",
  ". This repeats",
  ". The same applies",
  ". Same again",
  ".\nThe same times",
  ". This will continue",
  ". These stages also apply",
  ". Loadshedding will also be implemented",
  ". The schedule is unchanged",
  ". Likewise",
  ". Units are down, so expect this",
  ". This pattern will be repeated daily",
  ", repeated",
  ", and again",
  ", and the same",
]

const more_days: List<Text> = [
  "for the rest of the week",
  "on Saturday and Sunday",
  "tomorrow",
  "on Sunday",
  "over the weekend",
  "until Monday",
  "until further notice",
  "for 3 days",
  "for three days",
  "on Saturdays",
  "each evening",
  "every weekday",
  "for the rest of January",
  "indefinitely",
  "every other day",
  "on the 12th",
]

test "whatever takes a stage beyond today is followed or flagged" {
  for way in ways_to_repeat {
    for days in more_days {
      text = "{evening}{way} {days}."
      reading = on_friday(text).reading()
      repeats = reading.statements.map(it => it.days)
      is_followed = repeats == [if days == "until Monday" { 4 } else { max_repeats }]
        and days is "until Monday" | "until further notice" | "indefinitely" | "each evening"
      expect (text, is_followed or not reading.unread.is_empty()) == (text, true)
    }
  }
}

test "a sentence that says that a pattern repeats is flagged" {
  for days in ["for the rest of the week", "on Tuesday and Wednesday"] {
    last = "This pattern will be repeated {days}."
    pasted = on_monday("Stage 6 from 16:00 until 05:00, followed by Stage 4 until 16:00. {last}")
    expect pasted.used() == ["6: Mon 1 Mar 16:00 to Tue 05:00", "4: Tue 2 Mar 05:00 to 16:00"]
    expect pasted.flagged() == [last]
  }
}

test "hours on days that aren't named are flagged, and not read as today's alone" {
  for days in ["on some evenings", "in the mornings", "on most nights", "weekly"] {
    expect on_friday("Stage 4 from 16:00 to 22:00 {days}.").flag() != ""
  }
}

test "a stage's own sentence may say “repeated” or “again” of one period" {
  for text in [
    "Stage 6 will be repeated on Sunday from 16:00 to 22:00",
    "Stage 6: 16:00 - 22:00 - Sunday",
    "Stage 6 from 16:00 to 22:00 again on Sunday, after repeated breakdowns",
  ] {
    expect on_friday(text).periods() == ["6: Sun 10 Jan 16:00 to 22:00"]
  }

  expect on_friday("Stage 6 from 16:00 to 22:00 until Sunday").flag()
    == "It isn't clear which days it's for."
}
