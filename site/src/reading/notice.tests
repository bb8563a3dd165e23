import random
import sim
import ../rules/helpers as rules { at, during, march }
import ./helpers {
  evening, on_friday, on_monday, places_for_news, repeat_daily, unheard_of_word, ways_to_start_now,
  weekday_and_time, when, without_unknown_words,
}

test "a statement in Eskom's style" {
  text = """
    Friday, 8 January 2027: Due to the loss of 3 units on Thursday, Stage 4 loadshedding will be
    implemented from 16:00 today until 05:00 on Monday. Thereafter, loadshedding will be reduced
    to Stage 2 until further notice. Eskom will publish an update on Sunday.
    """
  expect on_friday(text).periods()
    == ["4: Fri 8 Jan 16:00 to Mon 11 Jan 05:00", "2: Mon 11 Jan 05:00 until further notice"]
}

test "a list in the City of Cape Town's style" {
  text = """
    Load-shedding update
    8 January
    Stage 3: under way until 22:00
    Stage 4: 22:00 - 05:00
    Stage 2: 05:00 - 06:00

    10 January:
    No load-shedding: 05:00 - 16:00
    11 January
    Stage 1
    """
  expect on_friday(text).periods() == [
    "3: Fri 8 Jan 10:00 to 22:00", "4: Fri 8 Jan 22:00 to Sat 05:00", "2: Sat 9 Jan 05:00 to 06:00",
    "0: Sun 10 Jan 05:00 to 16:00", "1: Mon 11 Jan 00:00 to Tue 00:00",
  ]
}

test "one period, in many wordings" {
  for text in [
    "Stage 4 from 16:00 until 05:00",
    "Stage 4 - 16:00 to 05:00 tomorrow",
    "From 4pm this afternoon until 5am on Saturday, Stage 4 will apply.",
    "2027-01-08 16:00 to 2027-01-09 05:00 Stage 4",
    "Stage 4 between 16:00 and 05:00",
    "Loadshedding will be increased from Stage 2 to Stage 4 at 16h00 until Saturday at 05h00.",
    "Stage 4 from 16:00 due to breakdowns until 05:00",
  ] {
    expect on_friday(text).periods() == ["4: Fri 8 Jan 16:00 to Sat 05:00"]
  }
}

test "what can't be read for sure is reported, and announces nothing" {
  expect on_friday("Stage 4 will not be implemented at 16:00").flag()
    == "The word “not” leaves it in doubt."
  expect on_friday("Stage 4 ends at 16:00").flag() == "The word “ends” leaves it in doubt."
  expect on_friday("Stage 4 is expected").flag() == "It doesn't say when."
  expect on_friday("Stage 4 is regretted").flag()
    == "The word “regretted” isn't understood here. It doesn't say when."
  expect on_friday("Suspended until Monday morning").flag() == "It needs a time of day."
  expect on_friday("Stage 4 on Monday from 16 to 22").flag()
    == "The word “22” isn't understood here. “16” isn't a time or a date."
  expect on_friday("Stage 4 on Monday and Tuesday").flag() == "It has too many days for one stage."
  expect on_friday("Stage 4 05:00-10:00, 16:00-22:00").flag()
    == "It has too many times for one stage."
  expect on_friday("Stage 4 from 16:00 until 05:00 today").flag() == "It ends before it starts."
  expect on_friday("Stage 4 on 31 February").flag()
    == "That date doesn't exist, or isn't on that weekday."
  expect on_friday("Stage 17 from 16:00").flag() == "Stages go up to 16."
  expect on_friday("Loadshedding resumes at 16:00").flag() == "It has a time, but names no stage."
  expect on_friday("Thereafter Stage 2").flag() == "It isn't clear what it follows."
  expect on_friday("Stage 2 daily from 16:00").flag()
    == "What's repeated daily has to fit in 24 hours."
}

test "half of a sentence is never kept, and the others still are" {
  reading = on_friday(
    "Stage 1 until 12:00. Stage 2 until 16:00, then Stage 3 until late 9. Then Stage 4."
  ).reading()
  expect reading.statements.map(it => it.stage) == [1] and reading.unread.size == 2
}

const vocabulary: List<Text> = [
  "Stage 2", "Stage 6", "suspended", "from", "until", "16:00", "05:00", "midnight", "today",
  "Monday", "31 December 2099", "1 January 2000", "then", "daily", "further notice", "now", ",",
  ".", ":", "\n",
]

test "any jumble that names a stage is either read or reported" (picks: List<u8>) {
  text = picks.map(pick => vocabulary[Int(pick) % vocabulary.size]).join(" ")
  reading = on_friday(text).reading()
  _ = reading.announcements(0).map(it => clock.span_text(it.span))
  if text.contains("Stage") { expect reading != Reading {} }
}

test "what doesn't say when a stage applies changes nothing, and isn't flagged" {
  for aside in [
    "Eskom will communicate again on Wednesday.",
    "Three units will return to service on Tuesday.",
    "Eskom will give an update on loadshedding on Sunday.",
    "This is due to breakdowns on Thursday.",
    "This follows the loss of two units on Thursday.",
    "Eskom regrets today's loadshedding.",
    "Loadshedding was severe last week.",
    "Loadshedding is a last resort.",
    "Enjoy the weekend.",
    "Eskom apologises for the repeated breakdowns.",
    "Our offices are closed on Monday.",
    "The system remains constrained this week.",
    "This is to replenish the reserves for the week ahead.",
  ] {
    for text in ["{evening}. {aside}", "{aside} {evening}."] {
      expect (text, on_friday(text).reading().unread) == (text, [])
      expect on_friday(text).periods() == ["6: Fri 8 Jan 16:00 to 22:00"]
    }
  }
}

test "“after which”, a day's own loadshedding, and a web page's spaces and apostrophes" {
  expect on_friday("Stage 4 until 16:00 on Sunday, after which Stage 2 until 22:00.").periods()
    == ["4: Fri 8 Jan 10:00 to Sun 10 Jan 16:00", "2: Sun 10 Jan 16:00 to 22:00"]
  expect on_friday("Tuesday’s loadshedding will be Stage\u{a0}4 from 16:00\u{a0}to 22:00.")
      .periods()
    == ["4: Tue 12 Jan 16:00 to 22:00"]
  expect on_friday("Stage 4 won’t apply from 16:00 to 22:00.").flag().contains("won't")
}

test "a stage that's denied, stopped or only hoped for is flagged, and not announced" {
  for wording in [
    "There will be no #", "# isn't needed", "# cannot go ahead", "# is unlikely",
    "Eskom hopes for #", "Should demand fall, #", "Eskom will suspend #", "The suspension of #",
    "# stops", "# is ending",
  ] {
    for times in ["on Sunday", "at 22:00"] {
      expect on_friday("{wording.replace("#", "Stage 1")} {times}.")
        .flag()
        .ends_with("leaves it in doubt.")
    }
  }
}

test "the stage that's being left doesn't take the new one's times" {
  expect on_friday("8 January: Loadshedding will be increased to Stage 6 from Stage 4 at 16:00.")
      .flag()
    == "It isn't clear which stage the times are for. Take the old stage out."
}

test "a change of stage announces the new one alone, or is flagged" {
  for heading in ["", "Friday, 8 January: ", "Sunday:\n"] {
    for times in ["at 16:00", "until 22:00", "from 16:00 until Monday"] {
      alone = on_friday("{heading}Stage 6 {times}.").reading().announcements(0)
      for (wording, has_to_be_read) in [
        ("It rises from Stage 4 to Stage 6 @", true),
        ("It rises @ from Stage 4 to Stage 6", true),
        ("It rises from Stage 4 loadshedding to Stage 6 @", true),
        ("It rises from the current Stage 4 to Stage 6 @", true),
        ("It rises to Stage 6 from Stage 4 @", false),
        ("It rises to Stage 6 from the current Stage 4 @", false),
        ("It rises @ to Stage 6 from Stage 4", false),
        ("Stage 6, up from Stage 4, @", false),
        ("Stage 6 @, up from Stage 4 today", false),
        ("Stage 6 replaces Stage 4 @", false),
        ("Stage 6 rather than Stage 4 @", false),
      ] {
        text = "{heading}{wording.replace("@", times)}."
        reading = on_friday(text).reading()
        expect (text, reading.announcements(0))
          == (text, if has_to_be_read or reading.unread.is_empty() { alone } else { [] })
      }
    }
  }
}

test "the small hours of a named night are flagged at either end of a period" {
  for end in ["from", "until"] {
    expect on_friday("Stage 4 {end} 02:00 on Monday night").flag()
      == "That time of night could be on either of two days."
  }
}

// Ways to write a time, each with whether it has am or pm, and whether it could be either.
const clock_wordings: List<(Text, Bool, Bool)> = [
  ("4:00 pm", true, false), ("4pm", true, false), ("10 PM", true, false), ("9:30am", true, false),
  ("12:15 am", true, false), ("1:00", false, true), ("4:00", false, true), ("4h30", false, true),
  ("10:00", false, true), ("12:59", false, true), ("0:59", false, false), ("01:00", false, false),
  ("09:00", false, false), ("13:00", false, false), ("22h00", false, false),
  ("noon", false, false),
]

test "a sentence is flagged just when it has am or pm beside a time that could be either" {
  for (start, has_half, is_open) in clock_wordings {
    for (end, end_has_half, is_end_open) in clock_wordings {
      is_mixed = (has_half and is_end_open) or (is_open and end_has_half)
      for text in [
        "Loadshedding is suspended on Tuesday from {start} to {end}.",
        "Tuesday: Stage 4 {start}-{end}",
        "Stage 4 from {start} on Tuesday, then Stage 2 from {end} on Wednesday.",
        "I am told that Stage 4 applies daily from {start} to {end}.",
      ] {
        reading = on_monday(text).reading()
        expect (text, reading.unread.size) == (text, if is_mixed { 1 } else { 0 })
        expect reading.statements.is_empty() == is_mixed
      }
    }
  }
}

test "am or pm counts with full stops or after “between”, but only in its own sentence" {
  for times in ["from 4:00 to 10:00 p.m.", "from 4:00 to 11:00 a.m.", "between 4:00 and 10pm."] {
    expect without_unknown_words(on_monday("Suspended on Tuesday {times}").read_as())
      == ["“4:00” could be am or pm. Write the times on the 24-hour clock."]
  }

  expect on_monday("Suspended on Tuesday from 09:00 to 11:00 a.m.").read_as()
    == ["0: Tue 2 Mar 09:00 to 11:00"]
  expect on_monday("Stage 2 until 4 pm. Then Stage 1 until 10:00.").read_as()
    == ["2: Mon 1 Mar 11:00 to 16:00", "1: Mon 1 Mar 16:00 to Tue 10:00"]
}

test "a sentence with “Level” and a number is flagged once, wherever they are" {
  for level in [
    "Level 6", "LEVEL six", "Level6", "Level:6", "level-6", "⚡Level: 6", "Levels 4 and 6",
  ] {
    for wording in [
      "#", "# on Tuesday.", "# today", "# on Tuesday:", "Tuesday: #", "# from 16:00 until 22:00.",
      "Two units failed, so it's #.", "Stage 4 on Tuesday due to #.", "This is # daily.",
    ] {
      sentence = wording.replace("#", level)
      reading = on_friday("Stage 2 until 16:00. {sentence}").reading()
      expect reading.unread.map(it => it.sentence) == [sentence]
      expect reading.announcements(0)
        == on_friday("Stage 2 until 16:00.").reading().announcements(0)
    }
  }

  expect on_friday("The level goes up to 6 on Tuesday.").flag().contains("“Level”")
}

test "a level with no number of its own changes nothing" {
  for text in [
    "Stage 2 until 16:00 on 8 January, as the diesel level is low.",
    "Stage 2 until 16:00 due to low diesel levels at 3 stations.",
    "Stage 2 until 16:00. The dam level is low.",
  ] {
    expect on_friday(text).periods() == ["2: Fri 8 Jan 10:00 to 16:00"]
  }
}

// Each has a # for "until" and what follows it, and an @ for what's announced.
const places_for_until: List<Text> = [
  "@ #.",
  "@ from 12:00 #.",
  "#, @.",
  "#, @ from 12:00.",
  "#: @",
  "#: @ from 12:00 today",
  "#:\n@ from 12:00 today",
  "@ from 12:00 due to repairs #.",
  "@ from 12:00. That holds #.",
  "@ until 15:00 #.",
  "@ daily from 12:00 to 15:00 #.",
  "@ from 12:00 to 15:00. {repeat_daily} #.",
]

test "wherever “until” stands, it gives an end or its sentence is flagged" (seed: u64) {
  var rng = random.new(seed)
  until = ["until", "till", "til", "Until"][rng.below(4)]
  between = ["", "", "this", "then", "at least", ",", unheard_of_word(edit rng)][rng.below(7)]
  (end, meant) = [("16:00", "1 16:00"), ("Thursday", "5 00:00")][rng.below(2)]
  for place in places_for_until {
    for said in ["Loadshedding is suspended", "Stage 6"] {
      text = place.replace("#", "{until} {between} {end}").replace("@", said)
      reading = on_monday(text).reading()
      last_end = reading.announcements(0).map(it => it.span.to).max()
      is_followed =
        last_end == march(meant) or (text.contains("daily") and last_end == march("4 15:00"))
      expect (text, reading.unread.any(it => it.sentence.contains(until)))
        == (text, not is_followed)
    }
  }
}

test "a heading whose “until” is passed over gives its day to no line" {
  expect on_monday("Until this Thursday:\nSuspended from 12:00").reading().statements == []
}
