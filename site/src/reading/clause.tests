// What a sentence says of its stage, and when that's too unclear to use.
import ./helpers { on_friday }

test "one period, in many wordings" {
  for text in [
    "Stage 4 from 16:00 until 05:00",
    "Stage 4 - 16:00 to 05:00 tomorrow",
    "From 4pm this afternoon until 5am on Saturday, Stage 4 will apply.",
    "2027-01-08 16:00 to 2027-01-09 05:00 Stage 4",
    "Stage 4 between 16:00 and 05:00",
    "Loadshedding will be increased from Stage 2 to Stage 4 at 16h00 until Saturday at 05h00.",
    "Stage 4 from 16:00 due to breakdowns until 05:00",
  ] {
    expect on_friday(text).periods() == ["4: Fri 8 Jan 16:00 to Sat 05:00"]
  }
}

test "what can't be read for sure is reported, and announces nothing" {
  expect on_friday("Stage 4 will not be implemented at 16:00").flag()
    == "The word “not” leaves it in doubt."
  expect on_friday("Stage 4 ends at 16:00").flag() == "The word “ends” leaves it in doubt."
  expect on_friday("Stage 4 is expected").flag() == "It doesn't say when."
  expect on_friday("Stage 4 is regretted").flag()
    == "The word “regretted” isn't understood here. It doesn't say when."
  expect on_friday("Suspended until Monday morning").flag() == "It needs a time of day."
  expect on_friday("Stage 4 on Monday from 16 to 22").flag()
    == "The word “22” isn't understood here. “16” isn't a time or a date."
  expect on_friday("Stage 4 on Monday and Tuesday").flag() == "It has too many days for one stage."
  expect on_friday("Stage 4 05:00-10:00, 16:00-22:00").flag()
    == "It has too many times for one stage."
  expect on_friday("Stage 4 from 16:00 until 05:00 today").flag() == "It ends before it starts."
  expect on_friday("Stage 4 on 31 February").flag()
    == "That date doesn't exist, or isn't on that weekday."
  expect on_friday("Stage 17 from 16:00").flag() == "Stages go up to 16."
  expect on_friday("Loadshedding resumes at 16:00").flag() == "It has a time, but names no stage."
  expect on_friday("Thereafter Stage 2").flag() == "It isn't clear what it follows."
  expect on_friday("Stage 2 daily from 16:00").flag()
    == "What's repeated daily has to fit in 24 hours."
}

test "the small hours of a named night are flagged at either end of a period" {
  for end in ["from", "until"] {
    expect on_friday("Stage 4 {end} 02:00 on Monday night").flag()
      == "That time of night could be on either of two days."
  }
}

test "a stage that's denied, stopped or only hoped for is flagged, and not announced" {
  for wording in [
    "There will be no #", "# isn't needed", "# cannot go ahead", "# is unlikely",
    "Eskom hopes for #", "Should demand fall, #", "Eskom will suspend #", "The suspension of #",
    "# stops", "# is ending",
  ] {
    for times in ["on Sunday", "at 22:00"] {
      expect on_friday("{wording.replace("#", "Stage 1")} {times}.")
        .flag()
        .ends_with("leaves it in doubt.")
    }
  }
}

test "the stage that's being left doesn't take the new one's times" {
  expect on_friday("8 January: Loadshedding will be increased to Stage 6 from Stage 4 at 16:00.")
      .flag()
    == "It isn't clear which stage the times are for. Take the old stage out."
}

test "a change of stage announces the new one alone, or is flagged" {
  for heading in ["", "Friday, 8 January: ", "Sunday:\n"] {
    for times in ["at 16:00", "until 22:00", "from 16:00 until Monday"] {
      alone = on_friday("{heading}Stage 6 {times}.").reading().announcements(0)
      for (wording, has_to_be_read) in [
        ("It rises from Stage 4 to Stage 6 @", true),
        ("It rises @ from Stage 4 to Stage 6", true),
        ("It rises from Stage 4 loadshedding to Stage 6 @", true),
        ("It rises from the current Stage 4 to Stage 6 @", true),
        ("It rises to Stage 6 from Stage 4 @", false),
        ("It rises to Stage 6 from the current Stage 4 @", false),
        ("It rises @ to Stage 6 from Stage 4", false),
        ("Stage 6, up from Stage 4, @", false),
        ("Stage 6 @, up from Stage 4 today", false),
        ("Stage 6 replaces Stage 4 @", false),
        ("Stage 6 rather than Stage 4 @", false),
      ] {
        text = "{heading}{wording.replace("@", times)}."
        reading = on_friday(text).reading()
        expect (text, reading.announcements(0))
          == (text, if has_to_be_read or reading.unread.is_empty() { alone } else { [] })
      }
    }
  }
}
