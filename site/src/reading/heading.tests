// Headings, and the day that they give to the lines below.
import sim
import ../rules/clock { midnight }
import ../rules/helpers as rules { at, during }
import ../rules/spans { Span }
import ./helpers { evening, in_march, on_friday, on_monday, repeat_daily }
import ./notice { Reading }

// Each has a # where its day or days go.
const heading_wordings: List<Text> = [
  "#",
  "#:",
  "#.",
  "*#*",
  "Outlook for #",
  "Daily outlook for #",
  "Outlook for #:",
  "City of Cape Town update - #",
  "Loadshedding on #",
  "Loadshedding for # is as follows:",
  "Here is the schedule for #.",
  "The following applies on #:",
  "Update 2 for # (times may change):",
  "# (2 units are back):",
  "Due to breakdowns on Wednesday, the outlook for # is:",
  "Two units failed on Wednesday, so expect this on #:",
  "Friday, 8 January 2027: Outlook for #:",
]

// Lines that take their day from a heading, with the hours after its midnight that they cover.
const list_lines: List<(Text, Int, Int)> = [
  ("No loadshedding: 05:00 - 16:00", 5, 16),
  ("Stage 4 from 16:00 until 05:00.", 16, 29),
  ("Stage 2", 0, 24),
  ("Stage 1 until 09:00", 0, 9),
  ("Stage 3 continues until 09:00", 0, 9),
]

// Returns ways to write a day in January 2027.
fn names_of(day: Int) -> List<Text> {
  weekday = clock.weekday_names[clock.date_of(day).weekday() - 1]
  date = clock.date_of(day).day
  [
    weekday,
    "{weekday}, {date} January",
    "{date} Jan 2027",
    "{weekday} the {date}th",
    "{date}/01/2027",
    "{if date == 9 { "Tomorrow" } else { "{date} January" }} ({weekday})",
  ]
}

// Writes a heading and a line, perhaps with a sentence that's flagged between them.
fn under(days: Str, line: Str) -> Text {
  heading = sim.one_of(heading_wordings).replace("#", days)
  gaps: List<Text> = ["\n", "\n\n", "\nStage 8 is possible.\n"]
  if heading.ends_with(":") and Sim.below(3) == 0 {
    return "{heading} {sim.one_of(["", "Stage 8 is possible.\n"])}{line}"
  }

  "{heading}{sim.one_of(gaps)}{line}"
}

test "a heading gives its one day to the list, whatever else it says" (_run: u16) {
  day = clock.day_of(at("9 00:00")) + Sim.below(6)
  (line, from, to) = sim.one_of(list_lines)
  text = under(sim.one_of(names_of(day)), line)
  reading = on_friday(text).reading()

  // On a suspension's own line, a heading's other news is part of its sentence.
  has_news =
    text.contains("units") and text.contains(": No loadshedding") or text.contains("change): No")
  if has_news {
    expect reading.statements == [] and reading.unread[0].reason.ends_with("understood here.")
    return
  }

  expect (text, reading.statements.map(it => it.span))
    == (text, [Span { from: midnight(day) + from * 60, to: midnight(day) + to * 60 }])
  expect reading.unread.all(it => it.sentence.ends_with("Stage 8 is possible."))
}

const two_lines = "No loadshedding: 05:00 - 16:00\nStage 4: 16:00 - 05:00"

test "a list under tomorrow's heading leaves today's runs alone" {
  for heading in [
    "Outlook for Tuesday, 2 March:",
    "Tomorrow (Tuesday):",
    "Loadshedding for tomorrow is as follows:",
  ] {
    pasted = on_monday("{heading}\n{two_lines}")
    expect pasted.used() == ["0: Tue 2 Mar 05:00 to 16:00", "4: Tue 2 Mar 16:00 to Wed 05:00"]
    expect pasted.flagged() == [] and pasted.runs_on(1).has("11:50–14:30")
  }
}

test "headings with a possessive, a bullet, a full stop or a start" {
  for heading in [
    "Changes to Sunday's schedule:",
    "•Sunday",
    "Sun. 10 Jan:",
    "Outage times for Sunday.",
  ] {
    expect on_friday("{heading}\nStage 4: 16:00 - 22:00").periods()
      == ["4: Sun 10 Jan 16:00 to 22:00"]
  }

  expect on_friday("From Sunday:\nStage 4").periods()
    == ["4: Sun 10 Jan 00:00 until further notice"]
  expect on_friday("Sunday evening:\nSuspended").flag()
    == "It needs a time, since its heading is for part of a day. "
      + "Put one day alone on the heading's line, or remove that line if it's no heading."
}

test "a week of headings runs on into the next" {
  expect on_friday("Outlook for the week:\nThursday: Stage 1\nFriday: Stage 2").periods()
    == ["1: Thu 14 Jan 00:00 to Fri 00:00", "2: Fri 15 Jan 00:00 to Sat 00:00"]
}

test "a list's line stays on the list's day, unless it starts as the line above ends" {
  expect on_friday("Sunday:\nStage 4: 22:00 - 05:00\nStage 2: 06:00 - 16:00").periods()
    == ["4: Sun 10 Jan 22:00 to Mon 05:00", "2: Sun 10 Jan 06:00 to 16:00"]
}

test "a heading isn't passed over for the day on which its first line ends" {
  line = "Stage 4 from 05:00 until 16:00 on Friday"
  expect on_friday("15 January:\n{line}").periods() == ["4: Fri 15 Jan 05:00 to 16:00"]
  expect on_friday("Sunday:\n{line}").flag()
    == "It could start on its heading's day, or on the day that it ends. "
      + "Say which day it starts on, or remove the heading's line if it's no heading."
}

test "days before a colon can be a stage's own start and end" {
  expect on_friday("Until Sunday: Stage 4").periods() == ["4: Fri 8 Jan 10:00 to Mon 11 Jan 00:00"]
  expect on_friday("Sunday to Monday: Stage 4").periods()
    == ["4: Sun 10 Jan 00:00 to Tue 12 Jan 00:00"]
}

test "a stage's own sentence can give its day by a possessive, or end in a colon" {
  expect on_friday("Sunday's loadshedding will be Stage 4 from 16:00 to 22:00").periods()
    == ["4: Sun 10 Jan 16:00 to 22:00"]
  expect on_friday("After Thursday's outages, Stage 4 from 16:00 to 22:00").periods()
    == ["4: Fri 8 Jan 16:00 to 22:00"]
  expect on_friday("Stage 4 until 05:00 on Sunday:").periods()
    == ["4: Fri 8 Jan 10:00 to Sun 10 Jan 05:00"]
}

const not_one_day: List<Text> = [
  "Saturday and Sunday", "Sat & Sun", "Saturday/Sunday", "Monday - Wednesday", "11 - 13 January",
  "11, 12 and 13 January", "January 11-13", "11/12 January", "the weekend", "next Tuesday",
  "Mondays", "the 12th", "Tuesday the 19th", "Tomorrow (Sunday)", "Monday, 12 January",
  "Tuesday onwards", "next week", "12-01-2027",
]

// In "Monday - Wednesday: Stage 2", the range is part of the stage's sentence, and doesn't head it.
fn has_own_range(text: Str) -> Bool {
  has_range = text.contains("Monday - Wednesday") or text.contains("January 11-13")
  has_range and (text.ends_with(": Stage 2") or text.ends_with(": Stage 4 on Monday"))
}

test "nothing is used from under a heading that doesn't come to one day" (_run: u16) {
  line = sim.one_of(list_lines).0
  for days in not_one_day {
    text = under(days, line)
    reading = on_friday(text).reading()

    // "Monday - Wednesday: Stage 2" is a whole period in itself.
    if days == "Monday - Wednesday" and text.ends_with(": Stage 2") {
      expect reading.statements.all(it => it.span == during("11 00:00", "14 00:00"))
      expect reading != Reading {}
    } else {
      expect (text, reading.statements) == (text, [])
      flag = reading.unread.last_where(it => it.sentence.ends_with(line))
      expect flag is not none
      if has_own_range(text) { continue }
      expect (text, flag.map(it => it.reason.contains("Put one day alone on"))) == (text, true)
    }
  }
}

test "a list under several days is flagged, and none of it is used" {
  for heading in ["Saturday and Sunday", "2 - 4 March"] {
    pasted = in_march("5 11:00", "{heading}\n{two_lines}")
    expect pasted.used() == []
      and pasted.flagged() == [heading] + two_lines.lines().map(it => "{it}")
    expect pasted.runs_on(5) == in_march("5 11:00", "").runs_on(5)
  }
}

test "a line with its own day is still read under several days" {
  expect on_friday("Saturday and Sunday:\nStage 4 from 16:00 on Sunday until 05:00").periods()
    == ["4: Sun 10 Jan 16:00 to Mon 05:00"]
}

test "a title for this week leaves a stage with its own end alone, but not a list" {
  expect on_friday("This week's outlook\nStage 4 until 05:00 on Monday.").periods()
    == ["4: Fri 8 Jan 10:00 to Mon 11 Jan 05:00"]
  for text in [
    "This week's outlook\nStage 4: 16:00 - 22:00",
    "Next week's outlook\nStage 4 until Monday",
  ] {
    expect on_friday(text).reading().statements == []
  }
}

test "a heading with no stage below it is flagged" {
  for text in ["Sunday", "Sunday:\nNo change", "Saturday and Sunday:"] {
    expect on_friday(text).flag() == "It names a day, but no stage follows."
  }

  expect on_friday("Sunday: same as Saturday").flag()
    == "It may say when a stage applies or repeats, but names none."
}

// Lines that are read rightly after the evening's period, if no heading comes between.
const lines_after_the_evening: List<Text> = [
  "Stage 4: 22:00 - 05:00",
  "Stage 4 until 09:00",
  "Stage 4 on Monday",
  "Stage 4 until 05:00 tomorrow",
  "Stage 4 from 05:00 until 16:00 on Thursday",
  "Stage 4 from 05:00 until further notice",
  "Thereafter, Stage 4 until 05:00",
  "Stage 4 daily from 22:00 to 05:00",
  "{repeat_daily}.",
]

test "whenever a heading stops a line from being read, the line's flag says what to do" {
  other_days: List<Text> = ["Sunday", "Sunday evening", "8 January", "31 February"]
  var headings: List<Text> = ["Cold weather expected on Sunday", "Loadshedding update 1/2"]
  for wording in ["#", "#:", "Outlook for #", "City customers on #"] {
    headings.extend((not_one_day + other_days).map(days => wording.replace("#", days)))
  }

  for line in lines_after_the_evening {
    for before in ["", "{evening}.\n"] {
      if notice.read("{before}{line}", at("8 19:00")).unread != [] { continue }
      for heading in headings {
        text = "{before}{heading}{if heading.ends_with(":") { " " } else { "\n" }}{line}"
        if has_own_range(text) { continue }
        for unread in notice.read(text, at("8 19:00")).unread
            .filter(it => it.sentence.ends_with(line)) {
          expect (text, unread.reason.ends_with("line if it's no heading.")) == (text, true)
        }
      }
    }
  }
}

test "a heading that stops its list says how to mend it" {
  list = "Stage 2: 05:00 - 16:00\nStage 4: 16:00 - 05:00"
  for heading in [
    "City customers on Tuesday, 2 March",
    "Loadshedding update 1/2",
    "Saturday and Sunday",
  ] {
    pasted = on_monday("{heading}\n{list}")
    expect pasted.used() == [] and pasted.flagged() == [heading] + list.lines().map(it => "{it}")
    for unread in pasted.reading().unread {
      expect unread.reason.contains("Put one day alone on")
      expect unread.reason.ends_with("line if it's no heading.")
    }
  }

  mended = on_monday("Tuesday, 2 March\n{list}")
  expect mended.used() == ["2: Tue 2 Mar 05:00 to 16:00", "4: Tue 2 Mar 16:00 to Wed 05:00"]
  expect mended.flagged() == []
}

test "news and reasons don't give their day to what follows" {
  for news in [
    "Two units broke down on Sunday",
    "Units failed on Sunday.",
    "Koeberg returns on Sunday.",
    "It will be below zero on Sunday.",
    "The following units return on Sunday.",
    "Next update: Sunday",
    "Eskom will publish an update on Sunday",
    "Due to breakdowns on Sunday:",
    "After Sunday's breakdowns, the schedule is as follows:",
    "Call 086 003 7566",
    "Update 2:",
  ] {
    expect on_friday("{news}\nStage 4 from 16:00 until 05:00.").periods()
      == ["4: Fri 8 Jan 16:00 to Sat 05:00"]
  }
}

test "news that names a day is no heading" {
  pasted = on_monday("Two units broke down on Sunday.\nStage 4 from 16:00 until 05:00.")
  expect pasted.used() == ["4: Mon 1 Mar 16:00 to Tue 05:00"] and pasted.flagged() == []
}
