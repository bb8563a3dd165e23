import random
import sim
import ../rules/helpers as rules { at, during, march }
import ./helpers {
  evening, on_friday, on_monday, places_for_news, repeat_daily, unheard_of_word, ways_to_start_now,
  weekday_and_time, when, without_unknown_words,
}

test "a statement in Eskom's style" {
  text = """
    Friday, 8 January 2027: Due to the loss of 3 units on Thursday, Stage 4 loadshedding will be
    implemented from 16:00 today until 05:00 on Monday. Thereafter, loadshedding will be reduced
    to Stage 2 until further notice. Eskom will publish an update on Sunday.
    """
  expect on_friday(text).periods()
    == ["4: Fri 8 Jan 16:00 to Mon 11 Jan 05:00", "2: Mon 11 Jan 05:00 until further notice"]
}

test "a list in the City of Cape Town's style" {
  text = """
    Load-shedding update
    8 January
    Stage 3: under way until 22:00
    Stage 4: 22:00 - 05:00
    Stage 2: 05:00 - 06:00

    10 January:
    No load-shedding: 05:00 - 16:00
    11 January
    Stage 1
    """
  expect on_friday(text).periods() == [
    "3: Fri 8 Jan 10:00 to 22:00", "4: Fri 8 Jan 22:00 to Sat 05:00", "2: Sat 9 Jan 05:00 to 06:00",
    "0: Sun 10 Jan 05:00 to 16:00", "1: Mon 11 Jan 00:00 to Tue 00:00",
  ]
}

test "one period, in many wordings" {
  for text in [
    "Stage 4 from 16:00 until 05:00",
    "Stage 4 - 16:00 to 05:00 tomorrow",
    "From 4pm this afternoon until 5am on Saturday, Stage 4 will apply.",
    "2027-01-08 16:00 to 2027-01-09 05:00 Stage 4",
    "Stage 4 between 16:00 and 05:00",
    "Loadshedding will be increased from Stage 2 to Stage 4 at 16h00 until Saturday at 05h00.",
    "Stage 4 from 16:00 due to breakdowns until 05:00",
  ] {
    expect on_friday(text).periods() == ["4: Fri 8 Jan 16:00 to Sat 05:00"]
  }
}

test "what would bring load shedding back, or extend it, is never passed over" {
  expect on_friday("Loadshedding is suspended and will resume at 16:00").flag()
    == "The words “and”, “will” and “resume” aren't understood here. "
      + "It doesn't say which stage resumes."
  expect on_friday("Loadshedding resumes on Monday").flag() == "It has a time, but names no stage."
  expect on_friday("This will continue until Friday").flag() == "It has a time, but names no stage."
  expect on_friday("Stages 2 and 3 on Monday").flag()
    == "The words “and” and “3” aren't understood here. The word “stages” leaves it in doubt."
}

test "what can't be read for sure is reported, and announces nothing" {
  expect on_friday("Stage 4 will not be implemented at 16:00").flag()
    == "The word “not” leaves it in doubt."
  expect on_friday("Stage 4 ends at 16:00").flag() == "The word “ends” leaves it in doubt."
  expect on_friday("Stage 4 is expected").flag() == "It doesn't say when."
  expect on_friday("Stage 4 is regretted").flag()
    == "The word “regretted” isn't understood here. It doesn't say when."
  expect on_friday("Suspended until Monday morning").flag() == "It needs a time of day."
  expect on_friday("Stage 4 on Monday from 16 to 22").flag()
    == "The word “22” isn't understood here. “16” isn't a time or a date."
  expect on_friday("Stage 4 on Monday and Tuesday").flag() == "It has too many days for one stage."
  expect on_friday("Stage 4 05:00-10:00, 16:00-22:00").flag()
    == "It has too many times for one stage."
  expect on_friday("Stage 4 from 16:00 until 05:00 today").flag() == "It ends before it starts."
  expect on_friday("Stage 4 on 31 February").flag()
    == "That date doesn't exist, or isn't on that weekday."
  expect on_friday("Stage 17 from 16:00").flag() == "Stages go up to 16."
  expect on_friday("Loadshedding resumes at 16:00").flag() == "It has a time, but names no stage."
  expect on_friday("Thereafter Stage 2").flag() == "It isn't clear what it follows."
  expect on_friday("Stage 2 daily from 16:00").flag()
    == "What's repeated daily has to fit in 24 hours."
}

test "half of a sentence is never kept, and the others still are" {
  reading = on_friday(
    "Stage 1 until 12:00. Stage 2 until 16:00, then Stage 3 until late 9. Then Stage 4."
  ).reading()
  expect reading.statements.map(it => it.stage) == [1] and reading.unread.size == 2
}

const vocabulary: List<Text> = [
  "Stage 2", "Stage 6", "suspended", "from", "until", "16:00", "05:00", "midnight", "today",
  "Monday", "31 December 2099", "1 January 2000", "then", "daily", "further notice", "now", ",",
  ".", ":", "\n",
]

test "any jumble that names a stage is either read or reported" (picks: List<u8>) {
  text = picks.map(pick => vocabulary[Int(pick) % vocabulary.size]).join(" ")
  reading = on_friday(text).reading()
  _ = reading.announcements(0).map(it => clock.span_text(it.span))
  if text.contains("Stage") { expect reading != Reading {} }
}

test "what doesn't say when a stage applies changes nothing, and isn't flagged" {
  for aside in [
    "Eskom will communicate again on Wednesday.",
    "Three units will return to service on Tuesday.",
    "Eskom will give an update on loadshedding on Sunday.",
    "This is due to breakdowns on Thursday.",
    "This follows the loss of two units on Thursday.",
    "Eskom regrets today's loadshedding.",
    "Loadshedding was severe last week.",
    "Loadshedding is a last resort.",
    "Enjoy the weekend.",
    "Eskom apologises for the repeated breakdowns.",
    "Our offices are closed on Monday.",
    "The system remains constrained this week.",
    "This is to replenish the reserves for the week ahead.",
  ] {
    for text in ["{evening}. {aside}", "{aside} {evening}."] {
      expect (text, on_friday(text).reading().unread) == (text, [])
      expect on_friday(text).periods() == ["6: Fri 8 Jan 16:00 to 22:00"]
    }
  }
}

test "“after which”, a day's own loadshedding, and a web page's spaces and apostrophes" {
  expect on_friday("Stage 4 until 16:00 on Sunday, after which Stage 2 until 22:00.").periods()
    == ["4: Fri 8 Jan 10:00 to Sun 10 Jan 16:00", "2: Sun 10 Jan 16:00 to 22:00"]
  expect on_friday("Tuesday’s loadshedding will be Stage\u{a0}4 from 16:00\u{a0}to 22:00.")
      .periods()
    == ["4: Tue 12 Jan 16:00 to 22:00"]
  expect on_friday("Stage 4 won’t apply from 16:00 to 22:00.").flag().contains("won't")
}

test "yesterday's news doesn't move today's stage to next week" {
  expect on_friday("After two units tripped on Thursday, Stage 4 applies from 16:00 until 22:00.")
      .flag()
    == "A day or a time in it may belong to other news. Take that news out."
  expect on_friday("Loadshedding was suspended on Wednesday.").flag()
    == "It may tell of a day gone by. Give the date, or take it out."
}

// Each has a # for a day or a time that isn't the stage's.
const dated_news: List<Text> = [
  "after two units tripped #",
  "after the outages #",
  "as two units broke down #",
  "as announced #",
  "as Koeberg tripped #",
  "due to a breakdown #",
  "following the storm #",
  "with an update #",
  "to allow for maintenance #",
  "while repairs continue #",
  "while repairs continue until #",
]

test "news beside a stage leaves its period as it is, or has the sentence flagged" {
  for times in ["from 16:00 until 22:00", "until further notice", "from 16:00", "until Monday"] {
    alone = on_friday("Stage 4 will apply {times}.").reading().announcements(0)
    for place in places_for_news {
      for news in dated_news {
        sentence = place.replace("@", times).replace("#", news)
        undated = sentence.replace(" until #", "").replace(" #", "")

        // An update is no reason, so after the stage it isn't understood.
        is_flagged = news.contains("update") and not place.starts_with("#")
        expect (undated, on_friday(undated).reading().announcements(0))
          == (undated, if is_flagged { [] } else { alone })

        for date in ["on Thursday", "on 12 January", "at 14:00", "at 14:00 on Thursday"] {
          text = sentence.replace("#", date)
          reading = on_friday(text).reading()
          expect (text, reading.announcements(0))
            == (text, if reading.unread.is_empty() { alone } else { [] })
        }
      }
    }
  }
}

test "what a stage was on an earlier weekday changes nothing that's to come" {
  standing = "Stage 4 until further notice."
  for history in [
    "Loadshedding was suspended",
    "Stage 4 was suspended",
    "Stage 2 was implemented",
    "We had Stage 1",
  ] {
    for date in [
      "on Thursday",
      "at 05:00 on Tuesday",
      "from 05:00 until 16:00 on Wednesday",
      "from Monday to Wednesday",
      "until Thursday",
    ] {
      for text in ["{standing} {history} {date}.", "{standing} {date}, {history}."] {
        expect (text, on_friday(text).reading().announcements(0))
          == (text, on_friday(standing).reading().announcements(0))
      }
    }
  }
}

test "a stage keeps its own days beside news, a title or a past start" {
  for (text, expected) in [
    ("Stage 4 was implemented at 05:00 and will continue until Monday.", "Fri 8 Jan 05:00"),
    ("Stage 4 will apply to replenish reserves from Sunday until Monday.", "Sun 10 Jan 00:00"),
    ("Two units tripped, so Stage 4 will apply until Monday.", "Fri 8 Jan 10:00"),
    ("Loadshedding update for Sunday - Stage 4 from 16:00 until Monday", "Sun 10 Jan 16:00"),
    ("Media statement: From 16:00, Stage 4 until Monday.", "Fri 8 Jan 16:00"),
    ("After 16:00 on Sunday, Stage 4 until Monday.", "Sun 10 Jan 16:00"),
  ] {
    expect on_friday(text).periods() == ["4: {expected} to Tue 12 Jan 00:00"]
  }
}

test "what isn't a suspension of loadshedding takes no run away" {
  expect on_friday("Loadshedding cannot be suspended on Sunday.").flag()
    == "The word “cannot” leaves it in doubt."
  expect on_friday("Maintenance is suspended until Monday.").flag()
    == "The word “maintenance” leaves it in doubt."
  expect on_friday("Loadshedding is suspended during the day until further notice.").flag()
    == "It needs a time of day."
  expect on_friday("There will be no load reduction on Sunday.").periods() == []
}

// Each of these three parts of a sentence says whether it leaves loadshedding plainly suspended.
const subjects: List<(Text, Bool)> = [
  ("Loadshedding", true),
  ("Load shedding", true),
  ("•Load-shedding", true),
  ("Stage four", true),
  ("Stage 4", true),
  ("Due to repairs, it", true),
  ("Maintenance", false),
  ("The strike", false),
  ("Load reduction", false),
  ("Due to loadshedding, the train service", false),
  ("Power cuts", true),
  ("Outages", true),
  ("Please note that power cuts", true),
  ("Stage 4 outages", true),
  ("The loadshedding schedule", true),
  ("The outage", false),
  ("The Koeberg unit's outage", false),
  ("Planned outages", false),
  ("Water cuts", false),
  ("The maintenance schedule", false),
  ("The strike in Ward 7", false),
  ("The strike in Bellville, Cape Town,", false),
  ("Due to loadshedding, the outage", false),
  ("Koeberg's outage can wait, so it", false),
]

const verbs: List<(Text, Bool)> = [
  ("is", true), ("will be", true), ("has been", true), ("will remain", true),
  ("is temporarily", true), ("is expected to stay", true), ("isn't", false), ("cannot be", false),
  ("can’t be", false), ("is unlikely to be", false), ("would be", false), ("should be", false),
  ("is partly", false), ("will hopefully be", false), ("is never", false),
]

const extents: List<(Text, Bool)> = [
  ("", true), ("all day", true), ("during the day", false), ("overnight", false),
  ("in the daytime", false), ("in off-peak hours", false), ("outside peak times", false),
  ("in the mornings", false), ("provided that demand falls", false),
]

test "loadshedding is suspended just when a sentence plainly says so, and else it's flagged" {
  sunday = [Announcement { span: during("10 00:00", "11 00:00"), stage: 0, issued: 0 }].list()
  for (subject, is_ours) in subjects {
    for (verb, is_sure) in verbs {
      for (extent, is_whole) in extents {
        text = "{subject} {verb} suspended on Sunday {extent}."
        (reading, is_plain) = (on_friday(text).reading(), is_ours and is_sure and is_whole)
        expect (text, reading.announcements(0)) == (text, if is_plain { sunday } else { [] })
        expect reading.unread.is_empty() == is_plain
      }
    }
  }

  for opening in [
    "Eskom has suspended loadshedding", "No load shedding", "No load-shedding", "•Suspended",
    "✅ Suspended", "Status: suspended", "Status - suspended",
  ] {
    expect on_friday("{opening} on Sunday").periods() == ["0: Sun 10 Jan 00:00 to Mon 00:00"]
  }
}

test "a stage that's denied, stopped or only hoped for is flagged, and not announced" {
  for wording in [
    "There will be no #", "# isn't needed", "# cannot go ahead", "# is unlikely",
    "Eskom hopes for #", "Should demand fall, #", "Eskom will suspend #", "The suspension of #",
    "# stops", "# is ending",
  ] {
    for times in ["on Sunday", "at 22:00"] {
      expect on_friday("{wording.replace("#", "Stage 1")} {times}.")
        .flag()
        .ends_with("leaves it in doubt.")
    }
  }
}

test "the stage that's being left doesn't take the new one's times" {
  expect on_friday("8 January: Loadshedding will be increased to Stage 6 from Stage 4 at 16:00.")
      .flag()
    == "It isn't clear which stage the times are for. Take the old stage out."
}

test "a change of stage announces the new one alone, or is flagged" {
  for heading in ["", "Friday, 8 January: ", "Sunday:\n"] {
    for times in ["at 16:00", "until 22:00", "from 16:00 until Monday"] {
      alone = on_friday("{heading}Stage 6 {times}.").reading().announcements(0)
      for (wording, has_to_be_read) in [
        ("It rises from Stage 4 to Stage 6 @", true),
        ("It rises @ from Stage 4 to Stage 6", true),
        ("It rises from Stage 4 loadshedding to Stage 6 @", true),
        ("It rises from the current Stage 4 to Stage 6 @", true),
        ("It rises to Stage 6 from Stage 4 @", false),
        ("It rises to Stage 6 from the current Stage 4 @", false),
        ("It rises @ to Stage 6 from Stage 4", false),
        ("Stage 6, up from Stage 4, @", false),
        ("Stage 6 @, up from Stage 4 today", false),
        ("Stage 6 replaces Stage 4 @", false),
        ("Stage 6 rather than Stage 4 @", false),
      ] {
        text = "{heading}{wording.replace("@", times)}."
        reading = on_friday(text).reading()
        expect (text, reading.announcements(0))
          == (text, if has_to_be_read or reading.unread.is_empty() { alone } else { [] })
      }
    }
  }
}

test "the small hours of a named night are flagged at either end of a period" {
  for end in ["from", "until"] {
    expect on_friday("Stage 4 {end} 02:00 on Monday night").flag()
      == "That time of night could be on either of two days."
  }
}

test "a stage that lasts until a suspension isn't taken for what's suspended" {
  for verb in ["will continue", "remains", "applies", ""] {
    for link in ["until it is", "till loadshedding is", "until"] {
      flag = on_friday("Stage 4 {verb} {link} suspended at 22:00.").flag()
      expect without_unknown_words([flag]) == ["It doesn't say when."]
    }
  }
}

test "an outage that's suspended isn't loadshedding" {
  for text in [
    "The planned outage in Bellville on Tuesday has been suspended.",
    "The Koeberg unit's outage has been suspended until further notice.",
  ] {
    expect on_friday(text).flag().ends_with("leaves it in doubt.")
  }
}

test "a day or a time after the subject doesn't hide what's suspended" {
  sunday = [Announcement { span: during("10 00:00", "11 00:00"), stage: 0, issued: 0 }].list()
  for (subject, is_ours) in subjects {
    for extent in [
      "on Sunday", "for 10 January 2027", "on Sunday, 10 January", "planned for Sunday",
      "from 00:00 to 24:00 on Sunday", "on Sunday 00:00 - 24:00", "on Sunday,",
    ] {
      text = "{subject} {extent} has been suspended."
      reading = on_friday(text).reading()

      // A stage with a day of its own may be one that's announced, and "it" may plan anything.
      is_plain = is_ours and not text.starts_with("Stage") and not text.contains(" it planned")
      expect (text, reading.announcements(0)) == (text, if is_plain { sunday } else { [] })
      expect reading.unread.is_empty() == is_plain
    }
  }
}

test "a suspension that stands by itself, or follows on from a stage, needs no subject" {
  for text in [
    "On Sunday, suspended until 22:00.",
    "Sunday 00:00 - 22:00 suspended",
    "Outage times for Sunday: suspended until 22:00",
    "Stage 4 until Saturday due to an outage, then suspended until 22:00.",
    "Stage 4 will run until Saturday then suspended until 22:00.",
    "Stage 4 will run until Saturday and will then be suspended until 22:00.",
  ] {
    expect on_friday(text).periods().last() == "0: Sun 10 Jan 00:00 to 22:00"
  }
}

const stray_day =
  "A day in it may not be the stage's. Put it right after the stage, or take it out."

test "the day of the rugby isn't the stage's" {
  expect on_monday("Stage 6 from 16:00 until 22:00 ahead of the rugby on Sunday.").read_as()
    == ["The words “ahead”, “of” and “rugby” aren't understood here. {stray_day}"]
  expect on_monday("Stage 6 from 16:00 until further notice and will be reviewed on Thursday.")
      .read_as()
    == ["The word “reviewed” isn't understood here. {stray_day}"]
  for text in [
    "Ahead of the cold front on Thursday, Stage 6 will be implemented from 16:00 until 22:00.",
    "Stage 6 from 16:00 until 22:00 and on Tuesday.",
  ] {
    expect on_monday(text).read_as() == [stray_day]
  }

  for text in [
    "Stage 6 loadshedding will be implemented on Thursday from 16:00 until 22:00.",
    "On Thursday, Stage 6 from 16:00 until 22:00.",
    "Stage 6 from 16:00 until 22:00 on Thursday, 4 March.",
  ] {
    expect on_monday(text).read_as() == ["6: Thu 4 Mar 16:00 to 22:00"]
  }

  expect on_monday("Stage 6 from 16:00 until 22:00 due to the cold front on Thursday.").read_as()
    == ["6: Mon 1 Mar 16:00 to 22:00"]
}

// Each has a # for something that the reader has never heard of, and an @ for its day.
const unknown_news: List<Text> = [
  "ahead of the # on @", "for the # @", "as the # starts on @", "with a # expected for @",
  "and will be # on @", "prior to the # outage on @", "ahead of the # on Wednesday and @",
  "owing to the # on Wednesday and @", "# @", "# of @'s outages",
]

test "no day moves a stage from behind a word that the reader doesn't know" (seed: u64) {
  var rng = random.new(seed)
  word = unheard_of_word(edit rng)
  day = ["Thursday", "tomorrow", "4 March", "Thursday, 4 March", "04/03/2027"][rng.below(5)]
  times = ["from 16:00 until 22:00", "from 16:00", "daily from 16:00 to 22:00"][rng.below(3)]
  for place in places_for_news {
    for news in unknown_news {
      if news.contains("'s") and day is not "Thursday" | "tomorrow" { continue }
      text = place.replace("@", times).replace("#", news.replace("#", word).replace("@", day))
      reason = if news.starts_with("ahead of the # on Wednesday") {
        "It has too many days for one stage."
      } else {
        stray_day
      }

      expect (text, without_unknown_words(on_monday(text).read_as())) == (text, [reason])
    }
  }
}

test "a day counts where it opens a clause, or follows the stage, a time or a known word" {
  for wording in [
    "#, Stage 6 @",
    "This #: Stage 6 @",
    "⚡ # - Stage 6 @",
    "However, on # Stage 6 @",
    "Stage 1 until 12:00, and on # Stage 6 @",
    "Stage 1 until Tuesday and on # Stage 6 @",
    "Stage 1 until 12:00, then on # Stage 6 @",
    "Due to the cold on Wednesday, on # Stage 6 @",
    "Stage 6 for # @",
    "Stage 6, #, @",
    "Stage 6 load shedding on # @",
    "Stage 6 @ on #",
    "Stage 6 @, #",
    "Stage 6 @ SAST this #",
    "Stage 6 is expected on # @",
    "Stage 6 will be in effect on # @",
    "Stage 6 will sadly be implemented on # @",
    "Cape Town's loadshedding on # is Stage 6 @",
  ] {
    for day in ["Thursday", "4 March", "Thursday, 4 March"] {
      text = wording.replace("#", day).replace("@", "from 16:00 until 22:00")
      expect (text, on_monday(text).read_as().last()) == (text, "6: Thu 4 Mar 16:00 to 22:00")
    }
  }
}

test "after its stage, a day that's only tacked on is flagged" {
  for link in [" and", ", and on", " &", " plus", " like", " as on", " for the rugby, on"] {
    expect without_unknown_words(on_monday("{evening}{link} Tuesday.").read_as()) == [stray_day]
  }

  expect on_monday("{evening}, and on Tuesday, Stage 4 from 05:00.").read_as() == [stray_day]
}

// Ways to write a time, each with whether it has am or pm, and whether it could be either.
const clock_wordings: List<(Text, Bool, Bool)> = [
  ("4:00 pm", true, false), ("4pm", true, false), ("10 PM", true, false), ("9:30am", true, false),
  ("12:15 am", true, false), ("1:00", false, true), ("4:00", false, true), ("4h30", false, true),
  ("10:00", false, true), ("12:59", false, true), ("0:59", false, false), ("01:00", false, false),
  ("09:00", false, false), ("13:00", false, false), ("22h00", false, false),
  ("noon", false, false),
]

test "a sentence is flagged just when it has am or pm beside a time that could be either" {
  for (start, has_half, is_open) in clock_wordings {
    for (end, end_has_half, is_end_open) in clock_wordings {
      is_mixed = (has_half and is_end_open) or (is_open and end_has_half)
      for text in [
        "Loadshedding is suspended on Tuesday from {start} to {end}.",
        "Tuesday: Stage 4 {start}-{end}",
        "Stage 4 from {start} on Tuesday, then Stage 2 from {end} on Wednesday.",
        "I am told that Stage 4 applies daily from {start} to {end}.",
      ] {
        reading = on_monday(text).reading()
        expect (text, reading.unread.size) == (text, if is_mixed { 1 } else { 0 })
        expect reading.statements.is_empty() == is_mixed
      }
    }
  }
}

test "am or pm counts with full stops or after “between”, but only in its own sentence" {
  for times in ["from 4:00 to 10:00 p.m.", "from 4:00 to 11:00 a.m.", "between 4:00 and 10pm."] {
    expect without_unknown_words(on_monday("Suspended on Tuesday {times}").read_as())
      == ["“4:00” could be am or pm. Write the times on the 24-hour clock."]
  }

  expect on_monday("Suspended on Tuesday from 09:00 to 11:00 a.m.").read_as()
    == ["0: Tue 2 Mar 09:00 to 11:00"]
  expect on_monday("Stage 2 until 4 pm. Then Stage 1 until 10:00.").read_as()
    == ["2: Mon 1 Mar 11:00 to 16:00", "1: Mon 1 Mar 16:00 to Tue 10:00"]
}

test "a sentence with “Level” and a number is flagged once, wherever they are" {
  for level in [
    "Level 6", "LEVEL six", "Level6", "Level:6", "level-6", "⚡Level: 6", "Levels 4 and 6",
  ] {
    for wording in [
      "#", "# on Tuesday.", "# today", "# on Tuesday:", "Tuesday: #", "# from 16:00 until 22:00.",
      "Two units failed, so it's #.", "Stage 4 on Tuesday due to #.", "This is # daily.",
    ] {
      sentence = wording.replace("#", level)
      reading = on_friday("Stage 2 until 16:00. {sentence}").reading()
      expect reading.unread.map(it => it.sentence) == [sentence]
      expect reading.announcements(0)
        == on_friday("Stage 2 until 16:00.").reading().announcements(0)
    }
  }

  expect on_friday("The level goes up to 6 on Tuesday.").flag().contains("“Level”")
}

test "a level with no number of its own changes nothing" {
  for text in [
    "Stage 2 until 16:00 on 8 January, as the diesel level is low.",
    "Stage 2 until 16:00 due to low diesel levels at 3 stations.",
    "Stage 2 until 16:00. The dam level is low.",
  ] {
    expect on_friday(text).periods() == ["2: Fri 8 Jan 10:00 to 16:00"]
  }
}

// Each has a # for "until" and what follows it, and an @ for what's announced.
const places_for_until: List<Text> = [
  "@ #.",
  "@ from 12:00 #.",
  "#, @.",
  "#, @ from 12:00.",
  "#: @",
  "#: @ from 12:00 today",
  "#:\n@ from 12:00 today",
  "@ from 12:00 due to repairs #.",
  "@ from 12:00. That holds #.",
  "@ until 15:00 #.",
  "@ daily from 12:00 to 15:00 #.",
  "@ from 12:00 to 15:00. {repeat_daily} #.",
]

test "wherever “until” stands, it gives an end or its sentence is flagged" (seed: u64) {
  var rng = random.new(seed)
  until = ["until", "till", "til", "Until"][rng.below(4)]
  between = ["", "", "this", "then", "at least", ",", unheard_of_word(edit rng)][rng.below(7)]
  (end, meant) = [("16:00", "1 16:00"), ("Thursday", "5 00:00")][rng.below(2)]
  for place in places_for_until {
    for said in ["Loadshedding is suspended", "Stage 6"] {
      text = place.replace("#", "{until} {between} {end}").replace("@", said)
      reading = on_monday(text).reading()
      last_end = reading.announcements(0).map(it => it.span.to).max()
      is_followed =
        last_end == march(meant) or (text.contains("daily") and last_end == march("4 15:00"))
      expect (text, reading.unread.any(it => it.sentence.contains(until)))
        == (text, not is_followed)
    }
  }
}

test "a heading whose “until” is passed over gives its day to no line" {
  expect on_monday("Until this Thursday:\nSuspended from 12:00").reading().statements == []
}
