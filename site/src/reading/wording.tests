// Wordings that leave a whole sentence in doubt: “until” with no end, am or pm, and “Level”.
import random
import ../rules/helpers as rules { march }
import ./helpers {
  on_friday, on_monday, repeat_daily, unchanged, unheard_of_word, without_unknown_words,
}

const no_end = "“Until” gives no end here. Put a time or a day right after it, beside the stage."

test "an end isn't taken for a start" {
  expect on_monday("Loadshedding is suspended until at least 16:00 today.").outcome()
    == ["The word “least” isn't understood here. {no_end}", unchanged]
  expect on_monday("Stage 6 until this Thursday.").outcome()
    == ["The word “this” isn't understood here. {no_end}", unchanged]
  expect on_monday(
    "Stage 6 from 16:00 on Tuesday until 22:00. Until then, loadshedding is suspended."
  ).outcome() == ["6: Tue 2 Mar 16:00 to 22:00", no_end, "15 runs, 3575 L"]
}

// Each has a # for "until" and what follows it, and an @ for what's announced.
const places_for_until: List<Text> = [
  "@ #.",
  "@ from 12:00 #.",
  "#, @.",
  "#, @ from 12:00.",
  "#: @",
  "#: @ from 12:00 today",
  "#:\n@ from 12:00 today",
  "@ from 12:00 due to repairs #.",
  "@ from 12:00. That holds #.",
  "@ until 15:00 #.",
  "@ daily from 12:00 to 15:00 #.",
  "@ from 12:00 to 15:00. {repeat_daily} #.",
]

test "wherever “until” stands, it gives an end or its sentence is flagged" (seed: u64) {
  var rng = random.new(seed)
  until = ["until", "till", "til", "Until"][rng.below(4)]
  between = ["", "", "this", "then", "at least", ",", unheard_of_word(edit rng)][rng.below(7)]
  (end, meant) = [("16:00", "1 16:00"), ("Thursday", "5 00:00")][rng.below(2)]
  for place in places_for_until {
    for said in ["Loadshedding is suspended", "Stage 6"] {
      text = place.replace("#", "{until} {between} {end}").replace("@", said)
      reading = on_monday(text).reading()
      last_end = reading.announcements(0).map(it => it.span.to).max()
      is_followed =
        last_end == march(meant) or (text.contains("daily") and last_end == march("4 15:00"))
      expect (text, reading.unread.any(it => it.sentence.contains(until)))
        == (text, not is_followed)
    }
  }
}

test "a heading whose “until” is passed over gives its day to no line" {
  expect on_monday("Until this Thursday:\nSuspended from 12:00").reading().statements == []
}

// Ways to write a time, each with whether it has am or pm, and whether it could be either.
const clock_wordings: List<(Text, Bool, Bool)> = [
  ("4:00 pm", true, false), ("4pm", true, false), ("10 PM", true, false), ("9:30am", true, false),
  ("12:15 am", true, false), ("1:00", false, true), ("4:00", false, true), ("4h30", false, true),
  ("10:00", false, true), ("12:59", false, true), ("0:59", false, false), ("01:00", false, false),
  ("09:00", false, false), ("13:00", false, false), ("22h00", false, false),
  ("noon", false, false),
]

test "a sentence is flagged just when it has am or pm beside a time that could be either" {
  for (start, has_half, is_open) in clock_wordings {
    for (end, end_has_half, is_end_open) in clock_wordings {
      is_mixed = (has_half and is_end_open) or (is_open and end_has_half)
      for text in [
        "Loadshedding is suspended on Tuesday from {start} to {end}.",
        "Tuesday: Stage 4 {start}-{end}",
        "Stage 4 from {start} on Tuesday, then Stage 2 from {end} on Wednesday.",
        "I am told that Stage 4 applies daily from {start} to {end}.",
      ] {
        reading = on_monday(text).reading()
        expect (text, reading.unread.size) == (text, if is_mixed { 1 } else { 0 })
        expect reading.statements.is_empty() == is_mixed
      }
    }
  }
}

test "am or pm counts with full stops or after “between”, but only in its own sentence" {
  for times in ["from 4:00 to 10:00 p.m.", "from 4:00 to 11:00 a.m.", "between 4:00 and 10pm."] {
    expect without_unknown_words(on_monday("Suspended on Tuesday {times}").read_as())
      == ["“4:00” could be am or pm. Write the times on the 24-hour clock."]
  }

  expect on_monday("Suspended on Tuesday from 09:00 to 11:00 a.m.").read_as()
    == ["0: Tue 2 Mar 09:00 to 11:00"]
  expect on_monday("Stage 2 until 4 pm. Then Stage 1 until 10:00.").read_as()
    == ["2: Mon 1 Mar 11:00 to 16:00", "1: Mon 1 Mar 16:00 to Tue 10:00"]
}

test "a sentence with “Level” and a number is flagged once, wherever they are" {
  for level in [
    "Level 6", "LEVEL six", "Level6", "Level:6", "level-6", "⚡Level: 6", "Levels 4 and 6",
  ] {
    for wording in [
      "#", "# on Tuesday.", "# today", "# on Tuesday:", "Tuesday: #", "# from 16:00 until 22:00.",
      "Two units failed, so it's #.", "Stage 4 on Tuesday due to #.", "This is # daily.",
    ] {
      sentence = wording.replace("#", level)
      reading = on_friday("Stage 2 until 16:00. {sentence}").reading()
      expect reading.unread.map(it => it.sentence) == [sentence]
      expect reading.announcements(0)
        == on_friday("Stage 2 until 16:00.").reading().announcements(0)
    }
  }

  expect on_friday("The level goes up to 6 on Tuesday.").flag().contains("“Level”")
}

test "a level with no number of its own changes nothing" {
  for text in [
    "Stage 2 until 16:00 on 8 January, as the diesel level is low.",
    "Stage 2 until 16:00 due to low diesel levels at 3 stations.",
    "Stage 2 until 16:00. The dam level is low.",
  ] {
    expect on_friday(text).periods() == ["2: Fri 8 Jan 10:00 to 16:00"]
  }
}
