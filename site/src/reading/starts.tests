// Where a period starts, when its notice gives a day, a time or neither.
import random
import sim
import ../rules/clock { forever, midnight, minutes_a_day }
import ../rules/helpers as rules { at }
import ../rules/spans { Span }
import ./helpers { evening, in_march, on_friday, on_monday, unchanged, weekday_and_time, when }
import ./notice

test "a day with no time is the whole day, or what's left of today" {
  expect on_friday("Stage 2 on Sunday").periods() == ["2: Sun 10 Jan 00:00 to Mon 00:00"]
  expect on_friday("Loadshedding is suspended today").periods()
    == ["0: Fri 8 Jan 10:00 to Sat 00:00"]
  expect on_friday("Stage 2 from Sunday to Monday").periods()
    == ["2: Sun 10 Jan 00:00 to Tue 12 Jan 00:00"]
}

test "times that share a day, midnight, and a weekday that has come round again" {
  expect on_friday("Suspended from 05:00 until 16:00 on Sunday").periods()
    == ["0: Sun 10 Jan 05:00 to 16:00"]
  expect on_friday("Stage 1 until midnight, then Stage 3 from midnight until 05:00").periods()
    == ["1: Fri 8 Jan 10:00 to Sat 00:00", "3: Sat 9 Jan 00:00 to 05:00"]
  expect on_friday("Stage 1 from 16:00 until 05:00 on Friday").periods()
    == ["1: Fri 8 Jan 16:00 to Fri 15 Jan 05:00"]
}

test "a stage that remains starts now, and one that's suspended isn't announced" {
  expect on_friday("Stage 4 from 16:00 to 22:00. Loadshedding remains suspended until 16:00.")
      .periods()
    == ["4: Fri 8 Jan 16:00 to 22:00", "0: Fri 8 Jan 10:00 to 16:00"]
  expect on_friday("9 January: Stage 4 loadshedding is suspended until 16:00").periods()
    == ["0: Sat 9 Jan 00:00 to 16:00"]
}

// Each has a # for the day that says when its period starts, and an @ for what's announced.
const days_that_start: List<Text> = [
  "@ on #",
  "On #, @",
  "@ from #",
  "@ on # until 22:00",
  "@ on # from 16:00",
  "@ from # until Friday",
  "#: @",
  "#:\n@",
  "#:\n@ until 22:00",
  "From #:\n@",
  "# and Friday:\n@",
  "Stage 1 until 12:00. @ on #",
]

test "where a day says when a period starts, “now” changes nothing" {
  for place in days_that_start {
    for said in [
      "Loadshedding will now be suspended", "Loadshedding is now suspended",
      "Now loadshedding is suspended", "Stage 4 is now suspended", "There is now no loadshedding",
      "Stage 6 will now be implemented", "Loadshedding is now at Stage 6",
    ] {
      for day in ["today", "tomorrow", "Monday", "Wednesday", "3 March"] {
        text = place.replace("#", day).replace("@", said)
        expect (text, on_monday(text).read_as())
          == (text, on_monday(text.replace(" now ", " ").replace("Now l", "L")).read_as())
      }
    }
  }
}

test "what starts at once lasts beyond today, but not beyond a later day of its own" {
  for at_once in ["with immediate effect", "immediately", "under way", "from now"] {
    for place in ["@ today", "Monday, 1 March 2027: @", "Today:\n@"] {
      expect on_monday(place.replace("@", "Stage 6 {at_once}")).read_as()
        == ["6: Mon 1 Mar 11:00 until further notice"]
    }
  }

  expect on_monday("Loadshedding on Wednesday is suspended with immediate effect.").read_as()
    == ["0: Wed 3 Mar 00:00 to Thu 00:00"]
  expect on_monday("Today:\nStage 6 from 16:00 until 22:00.\nStage 2 now until 16:00.").read_as()[1]
    == "2: Mon 1 Mar 11:00 to 16:00"
}

test "a start with no day doesn't reach far back, at whatever hour it's issued" (
  issue_time: clock.MinuteOfDay,
  time: clock.MinuteOfDay,
) {
  (issued, todays) = (at("8 00:00") + issue_time, at("8 00:00") + time)
  for ending in ["", " until further notice", " until Wednesday", " until 00:00 on Wednesday"] {
    reading = notice.read("Suspended from {clock.time_text(time)}{ending}", issued)
    starts = reading.statements.map(it => it.span.from)
    if issued - todays <= 6 * 60 {
      expect starts == [todays]
    } else if issued - todays <= 12 * 60 {
      expect starts == [] and reading.unread.size == 1
    } else {
      expect starts == [todays + minutes_a_day]
    }
  }
}

const gone_by = "05:00 has gone by, so it could be today's or tomorrow's."

test "a start is today's for just 6 hours, and tomorrow's after just 12" {
  text = "Stage 6 from 05:00 until further notice."
  expect on_monday(text).outcome() == ["6: Mon 1 Mar 05:00 until further notice", "17 runs, 8194 L"]
  expect in_march("1 11:01", text).outcome() == [gone_by, unchanged]
  expect in_march("1 17:00", text).outcome() == [gone_by, unchanged]
  expect in_march("1 17:01", text).outcome()
    == ["6: Tue 2 Mar 05:00 until further notice", "17 runs, 7429 L"]
}

test "an evening notice's 05:00 is tomorrow's, and one that's pasted a little late is today's" {
  pasted = in_march("1 19:00", "Loadshedding will be suspended from 05:00 until further notice.")
  expect pasted.used() == ["0: Tue 2 Mar 05:00 until further notice"]
  expect pasted.runs_on(1).has("19:50–22:30") and pasted.runs_on(2) == ["03:50–06:30"]
  expect in_march("1 16:20", "Stage 4 from 16:00 until 05:00").used()
    == ["4: Mon 1 Mar 16:00 to Tue 05:00"]
}

test "a start that could be today's or tomorrow's is flagged" {
  expect on_friday("Suspended from 02:00 until 04:00").flag()
    == "02:00 has gone by, so it could be today's or tomorrow's."
  dated =
    notice.read("Friday, 8 January 2027: Suspended from 05:00 until further notice", at("8 19:00"))
  expect dated.statements == [] and dated.unread.size == 1
  expect on_friday("Suspended from 02:00 tonight").flag()
    == "That time of night could be on either of two days."
}

test "a period that's still under way keeps its start only if it's a day long at most" {
  expect in_march("1 12:00", "Stage 6 from 05:00 until 05:00.").outcome()
    == ["6: Mon 1 Mar 05:00 to Tue 05:00", "15 runs, 4170 L"]
  expect in_march("1 12:00", "Stage 6 from 05:00 until 05:00 on Wednesday.").outcome()
    == [gone_by, unchanged]
}

test "the rest of a notice can settle that a start long past is today's" {
  for (issued, text, expected) in [
    ("8 23:00", "Stage 4 from 16:00 until 05:00", "Fri 8 Jan 16:00 to Sat 05:00"),
    ("8 19:00", "Stage 4 from 06:00 until 05:00 on Saturday", "Fri 8 Jan 06:00 to Sat 05:00"),
    ("8 19:00", "8 January\nStage 4: 05:00 - 16:00", "Fri 8 Jan 05:00 to 16:00"),
    ("8 19:00", "Today:\nStage 4 from 05:00", "Fri 8 Jan 05:00 until further notice"),
    ("8 19:00", "Stage 4 daily from 05:00 to 22:00", "Fri 8 Jan 05:00 to 22:00"),
    ("8 19:00", "Stage 4 from 05:00 to 22:00", "Sat 9 Jan 05:00 to 22:00"),
  ] {
    expect notice.read(text, at(issued)).statements.map(it => clock.span_text(it.span))
      == [expected]
  }
}

test "a start with only a time is on the day that the period before it started" {
  for days_on in 1..=6 {
    start = at("8 05:00") + days_on * minutes_a_day

    // The first period ends that morning, on the next day, or not at all.
    for ending in [" until 10:00", " until 04:00", " until further notice", ""] {
      for link in [", and", ".", "\n"] {
        text = "Stage 2 from {when(start)}{ending}{link} {evening}."
        expect (text, on_friday(text).reading().statements.last()?.span)
          == (text, Span { from: start + 11 * 60, to: start + 17 * 60 })
      }
    }
  }
}

test "periods that are written end to end are read end to end, for weeks" (_run: u16) {
  issued = at("8 03:00") + Sim.below(7) * minutes_a_day
  var text = "", spans = List<Span>(), from = issued
  for index in 0..2 + Sim.below(4) {
    to = midnight(clock.day_of(from) + 1 + Sim.below(5)) + sim.one_of([0, 5, 16, 22]) * 60
    (from_day, from_time) = weekday_and_time(from, Sim.below(2) == 0)
    (to_day, to_time) = weekday_and_time(to, Sim.below(2) == 0)
    stage = "Stage {index + 1}"
    openings: List<Text> = [
      ". Thereafter, {stage}",
      ". Thereafter, {stage} from {from_time}",
      ", then {stage} from {from_time}",
      ", followed by {stage} from {from_time}",
      ". Thereafter:\n{stage} from {from_time}",
      ", followed by\n{stage} from {from_time}",
      ". {stage} from {from_time} on {from_day}",
      ". Then {stage} from {from_day} at {from_time}",
      ". Stage 8 is possible. {stage} from {from_time} on {from_day}",
    ]
    text.add("{if index == 0 { stage } else { sim.one_of(openings) }} until {to_time} on {to_day}")
    spans.push(Span { from, to })
    from = to
  }

  expect (text, notice.read(text, issued).statements.map(it => it.span)) == (text, spans)
}

test "a start after “thereafter” is where the previous period ends" {
  text = "Stage 4 until 05:00 on Tuesday. Thereafter, Stage 6 from 05:00 until 16:00 on Friday."
  pasted = on_monday(text)
  expect pasted.used()
    == ["4: Mon 1 Mar 11:00 to Tue 05:00", "6: Tue 2 Mar 05:00 to Fri 5 Mar 16:00"]
  expect pasted.runs_on(3) == ["03:50–14:30", "19:50–22:30"]
  expect on_monday(text.replace("Thereafter, ", "")).used()[1] == "6: Fri 5 Mar 05:00 to 16:00"
}

test "a start at the weekday and time when the previous period ends is right there" {
  pasted = in_march(
    "7 15:00",
    "Stage 3 from 05:00 on Monday until 16:00 on Sunday. Loadshedding will be suspended from 16:00 on Sunday until 05:00 on Monday.",
  )
  expect pasted.used()
    == ["3: Mon 8 Mar 05:00 to Sun 14 Mar 16:00", "0: Sun 14 Mar 16:00 to Mon 05:00"]
  expect pasted.runs_on(8).has("01:50–04:30")
  expect not pasted.runs_on(14).any(run => run.starts_with("21:50"))
}

test "a weekday a week on is found however the start names it" {
  for second in [
    "Suspended from 16:00 until 22:00 on Friday.",
    "Friday:\nSuspended: 16:00 - 22:00",
    "Then suspended from 16:00 on Friday until 22:00.",
  ] {
    expect on_friday("Stage 3 from Saturday until 16:00 on Friday.\n{second}").periods()[1]
      == "0: Fri 15 Jan 16:00 to 22:00"
  }

  expect on_friday("Stage 3 from Saturday until Friday. Stage 1 from Saturday.").periods()[1]
    == "1: Sat 16 Jan 00:00 until further notice"
  expect on_friday("Stage 3 until 16:00 on Thursday. Thereafter, Stage 1 from 05:00 on Saturday.")
      .periods()[1]
    == "1: Sat 16 Jan 05:00 until further notice"
}

test "after “thereafter”, a weekday counts from the previous period's last day" {
  for date in 9..=14 {
    (last_day, _) = weekday_and_time(at("{date} 00:00"), false)
    for end in [last_day, "midnight on {last_day}", "05:00 on {last_day}"] {
      for days_on in 0..7 {
        start = at("{date + days_on} 16:00")
        text = "Stage 4 until {end}. Thereafter, Stage 2 from {when(start)}."
        expect (text, on_friday(text).reading().statements.last()?.span)
          == (text, Span { from: start, to: forever })
      }
    }
  }
}

test "a start that's before an open period's, and doesn't say that it follows, is flagged" {
  reading = on_friday("Suspended from 22:00. Stage 4 from 05:00 until 16:00.").reading()
  expect reading.unread.map(it => it.reason) == [
    "It could start before the stage above it, or on the day after. Say which day it starts on.",
  ]
}

test "a period with no start follows the one above, unless it could come before that" (seed: u64) {
  var rng = random.new(seed)
  issued = at("8 10:00") + rng.below(7) * minutes_a_day

  // There may be a first period, and then the last one could come between the two.
  free_from = issued + [0, 1 + rng.below(40)][rng.below(2)] * 60
  opening = if free_from > issued { "Stage 1 from now until {when(free_from)}. " } else { "" }
  from = free_from + rng.below(50) * 60
  to = from + (1 + rng.below(23)) * 60
  above = "{opening}Stage 6 from {when(from)} until {when(to)}"
  end = [from, free_from + (1 + rng.below(140)) * 60][rng.below(2)]
  for (said, every_so_often) in [(when(end), 7 * 1440), (clock.time_text(end), 1440)] {
    first_end = free_from + 1 + (end - free_from - 1).floor_mod(every_so_often)
    after = Span { from: to, to: to + 1 + (end - to - 1).floor_mod(every_so_often) }
    for last in ["loadshedding is suspended", "Stage 2"] {
      for (link, is_settled) in [
        (".", false), (", and", false), (". Thereafter,", true), (", then", true),
        (", after which", true), (". Afterwards,", true), (", whereafter", true), (", when", true),
      ] {
        text = "{above}{link} {last} until {said}."
        reading = notice.read(text, issued)
        placed = reading.statements.first_where(it => it.stage is 0 | 2)?.span
        is_flagged = first_end <= from and not is_settled
        expect (text, placed) == (text, if is_flagged { none } else { after })
        expect reading.unread.size == if is_flagged { 1 } else { 0 }
      }
    }
  }
}

test "nor is it put late after an open end, a flag, a pattern, two periods or a heading" {
  for text in [
    "Stage 6 from 16:00 on Wednesday. Suspended until 16:00 on Tuesday.",
    "Stage 6 on Wednesday. Stage 8 is possible. Suspended until 16:00 on Tuesday.",
    "Stage 6 daily from 16:00 to 22:00 until Thursday. Suspended until 16:00.",
    "Stage 6 on Wednesday, then Stage 6 until 05:00. Suspended until 16:00 on Tuesday.",
    "Tuesday:\nStage 6: 16:00 - 22:00\nNo loadshedding until 16:00",
  ] {
    reading = on_monday(text).reading()
    expect (text, reading.statements.all(it => it.stage == 6)) == (text, true)
    expect reading.unread.any(it => it.reason.starts_with("It could come before the period above"))
  }

  expect on_monday("Tuesday:\nStage 6: 05:00 - 16:00\nNo loadshedding until 22:00").read_as()
    == ["6: Tue 2 Mar 05:00 to 16:00", "0: Tue 2 Mar 16:00 to 22:00"]
}

const before_or_after =
  "It could come before the period above it, or after. Give its start, or say “thereafter”."

test "a suspension that could come before Stage 6 isn't put in the week after" {
  (first, stage_6) = ("Stage 6 from 16:00 on Tuesday until 22:00.", "6: Tue 2 Mar 16:00 to 22:00")
  expect on_monday("{first} Loadshedding is suspended until 16:00 on Tuesday.").outcome()
    == [stage_6, before_or_after, "15 runs, 3575 L"]
  expect on_monday("{first} Loadshedding remains suspended until 16:00 on Tuesday.").outcome()
    == [stage_6, "0: Mon 1 Mar 11:00 to Tue 16:00", "12 runs, 2894 L"]
}

test "“thereafter”, or a period before that's already under way, settles where a suspension goes" {
  (first, tuesday) = ("Stage 6 from 16:00 until 05:00.", "0: Tue 2 Mar 05:00 to 16:00")
  expect on_monday("{first} Loadshedding is suspended until 16:00.").outcome()[1] == before_or_after
  for opening in ["{first} Thereafter,", "Stage 6 until 05:00 on Tuesday."] {
    found = on_monday("{opening} Loadshedding is suspended until 16:00.").outcome()
    expect found[1] == tuesday and found.size == 3
  }
}
