// What is a suspension of loadshedding, and what isn't.
import ../rules/helpers as rules { during }
import ../rules/timeline { Announcement }
import ./helpers { on_friday, without_unknown_words }

// Each of these three parts of a sentence says whether it leaves loadshedding plainly suspended.
const subjects: List<(Text, Bool)> = [
  ("Loadshedding", true),
  ("Load shedding", true),
  ("•Load-shedding", true),
  ("Stage four", true),
  ("Stage 4", true),
  ("Due to repairs, it", true),
  ("Maintenance", false),
  ("The strike", false),
  ("Load reduction", false),
  ("Due to loadshedding, the train service", false),
  ("Power cuts", true),
  ("Outages", true),
  ("Please note that power cuts", true),
  ("Stage 4 outages", true),
  ("The loadshedding schedule", true),
  ("The outage", false),
  ("The Koeberg unit's outage", false),
  ("Planned outages", false),
  ("Water cuts", false),
  ("The maintenance schedule", false),
  ("The strike in Ward 7", false),
  ("The strike in Bellville, Cape Town,", false),
  ("Due to loadshedding, the outage", false),
  ("Koeberg's outage can wait, so it", false),
]

const verbs: List<(Text, Bool)> = [
  ("is", true), ("will be", true), ("has been", true), ("will remain", true),
  ("is temporarily", true), ("is expected to stay", true), ("isn't", false), ("cannot be", false),
  ("can’t be", false), ("is unlikely to be", false), ("would be", false), ("should be", false),
  ("is partly", false), ("will hopefully be", false), ("is never", false),
]

const extents: List<(Text, Bool)> = [
  ("", true), ("all day", true), ("during the day", false), ("overnight", false),
  ("in the daytime", false), ("in off-peak hours", false), ("outside peak times", false),
  ("in the mornings", false), ("provided that demand falls", false),
]

test "loadshedding is suspended just when a sentence plainly says so, and else it's flagged" {
  sunday = [Announcement { span: during("10 00:00", "11 00:00"), stage: 0, issued: 0 }].list()
  for (subject, is_ours) in subjects {
    for (verb, is_sure) in verbs {
      for (extent, is_whole) in extents {
        text = "{subject} {verb} suspended on Sunday {extent}."
        (reading, is_plain) = (on_friday(text).reading(), is_ours and is_sure and is_whole)
        expect (text, reading.announcements(0)) == (text, if is_plain { sunday } else { [] })
        expect reading.unread.is_empty() == is_plain
      }
    }
  }

  for opening in [
    "Eskom has suspended loadshedding", "No load shedding", "No load-shedding", "•Suspended",
    "✅ Suspended", "Status: suspended", "Status - suspended",
  ] {
    expect on_friday("{opening} on Sunday").periods() == ["0: Sun 10 Jan 00:00 to Mon 00:00"]
  }
}

test "a day or a time after the subject doesn't hide what's suspended" {
  sunday = [Announcement { span: during("10 00:00", "11 00:00"), stage: 0, issued: 0 }].list()
  for (subject, is_ours) in subjects {
    for extent in [
      "on Sunday", "for 10 January 2027", "on Sunday, 10 January", "planned for Sunday",
      "from 00:00 to 24:00 on Sunday", "on Sunday 00:00 - 24:00", "on Sunday,",
    ] {
      text = "{subject} {extent} has been suspended."
      reading = on_friday(text).reading()

      // A stage with a day of its own may be one that's announced, and "it" may plan anything.
      is_plain = is_ours and not text.starts_with("Stage") and not text.contains(" it planned")
      expect (text, reading.announcements(0)) == (text, if is_plain { sunday } else { [] })
      expect reading.unread.is_empty() == is_plain
    }
  }
}

test "a suspension that stands by itself, or follows on from a stage, needs no subject" {
  for text in [
    "On Sunday, suspended until 22:00.",
    "Sunday 00:00 - 22:00 suspended",
    "Outage times for Sunday: suspended until 22:00",
    "Stage 4 until Saturday due to an outage, then suspended until 22:00.",
    "Stage 4 will run until Saturday then suspended until 22:00.",
    "Stage 4 will run until Saturday and will then be suspended until 22:00.",
  ] {
    expect on_friday(text).periods().last() == "0: Sun 10 Jan 00:00 to 22:00"
  }
}

test "what isn't a suspension of loadshedding takes no run away" {
  expect on_friday("Loadshedding cannot be suspended on Sunday.").flag()
    == "The word “cannot” leaves it in doubt."
  expect on_friday("Maintenance is suspended until Monday.").flag()
    == "The word “maintenance” leaves it in doubt."
  expect on_friday("Loadshedding is suspended during the day until further notice.").flag()
    == "It needs a time of day."
  expect on_friday("There will be no load reduction on Sunday.").periods() == []
}

test "an outage that's suspended isn't loadshedding" {
  for text in [
    "The planned outage in Bellville on Tuesday has been suspended.",
    "The Koeberg unit's outage has been suspended until further notice.",
  ] {
    expect on_friday(text).flag().ends_with("leaves it in doubt.")
  }
}

test "a stage that lasts until a suspension isn't taken for what's suspended" {
  for verb in ["will continue", "remains", "applies", ""] {
    for link in ["until it is", "till loadshedding is", "until"] {
      flag = on_friday("Stage 4 {verb} {link} suspended at 22:00.").flag()
      expect without_unknown_words([flag]) == ["It doesn't say when."]
    }
  }
}

test "what would bring load shedding back, or extend it, is never passed over" {
  expect on_friday("Loadshedding is suspended and will resume at 16:00").flag()
    == "The words “and”, “will” and “resume” aren't understood here. "
      + "It doesn't say which stage resumes."
  expect on_friday("Loadshedding resumes on Monday").flag() == "It has a time, but names no stage."
  expect on_friday("This will continue until Friday").flag() == "It has a time, but names no stage."
  expect on_friday("Stages 2 and 3 on Monday").flag()
    == "The words “and” and “3” aren't understood here. The word “stages” leaves it in doubt."
}
