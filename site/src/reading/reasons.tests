// Reasons and other news, whose words, days and times aren't the stage's.
import random
import ./helpers {
  any_script, evening, on_friday, on_monday, places_for_news, unchanged, unheard_of_word,
}

// Each has a # for anything at all.
const any_reasons: List<Text> = [
  "due to #", "owing to the # and a #", "because # is #", "as a result of #, # and #",
  "due to #, #, and #", "following the #", "thanks to # from #", "in order to # the #",
  "to replenish the #", "as # has #", "after # units #", "due to # for # in #",
]

test "a reason may say anything, but doesn't hide what comes after it" (seed: u64) {
  var rng = random.new(seed)
  word = unheard_of_word(edit rng, any_script)
  for said in ["loadshedding is suspended", "Stage 2 will be implemented"] {
    for times in ["from 12:00 until 16:00", "on Tuesday"] {
      alone = on_monday("{said} {times}.").periods()
      for reason in any_reasons.map(it => it.replace("#", word)) {
        for text in [
          "{reason}, {said} {times}.",
          "{said} {times} {reason}.",
          "{said}, {reason}, {times}.",
        ] {
          if text.ends_with(", on Tuesday.") { continue }
          expect (text, on_monday(text).periods()) == (text, alone)
        }

        for after in [
          ", # only", " but only for #", ", in # and #", " and is for #", " and only #",
        ] {
          _ = on_monday("{said} {times} {reason}{after.replace("#", word)}.").flag()
        }
      }
    }
  }

  for reason in any_reasons.map(it => it.replace("#", word)) {
    for before in [", # that", " # that", ", for # and #,", ", # and # know that", " and only #,"] {
      _ = on_monday("{reason}{before.replace("#", word)} loadshedding is suspended on Tuesday.")
        .flag()
    }
  }
}

test "a day is passed over after “due to”, and flagged after “to allow”" {
  for reason in ["due to repairs on Thursday", "to allow repairs"] {
    expect on_monday("Stage 6 from 16:00 until 22:00 {reason}.").outcome()
      == ["6: Mon 1 Mar 16:00 to 22:00", "15 runs, 3405 L"]
  }

  expect on_monday("Stage 6 from 16:00 until 22:00 to allow repairs on Thursday.").outcome()
    == ["A day or a time in it may belong to other news. Take that news out.", unchanged]
}

// Each has a # for a day or a time that isn't the stage's.
const dated_news: List<Text> = [
  "after two units tripped #",
  "after the outages #",
  "as two units broke down #",
  "as announced #",
  "as Koeberg tripped #",
  "due to a breakdown #",
  "following the storm #",
  "with an update #",
  "to allow for maintenance #",
  "while repairs continue #",
  "while repairs continue until #",
]

test "news beside a stage leaves its period as it is, or has the sentence flagged" {
  for times in ["from 16:00 until 22:00", "until further notice", "from 16:00", "until Monday"] {
    alone = on_friday("Stage 4 will apply {times}.").reading().announcements(0)
    for place in places_for_news {
      for news in dated_news {
        sentence = place.replace("@", times).replace("#", news)
        undated = sentence.replace(" until #", "").replace(" #", "")

        // An update is no reason, so after the stage it isn't understood.
        is_flagged = news.contains("update") and not place.starts_with("#")
        expect (undated, on_friday(undated).reading().announcements(0))
          == (undated, if is_flagged { [] } else { alone })

        for date in ["on Thursday", "on 12 January", "at 14:00", "at 14:00 on Thursday"] {
          text = sentence.replace("#", date)
          reading = on_friday(text).reading()
          expect (text, reading.announcements(0))
            == (text, if reading.unread.is_empty() { alone } else { [] })
        }
      }
    }
  }
}

test "yesterday's news doesn't move today's stage to next week" {
  expect on_friday("After two units tripped on Thursday, Stage 4 applies from 16:00 until 22:00.")
      .flag()
    == "A day or a time in it may belong to other news. Take that news out."
  expect on_friday("Loadshedding was suspended on Wednesday.").flag()
    == "It may tell of a day gone by. Give the date, or take it out."
}

test "what a stage was on an earlier weekday changes nothing that's to come" {
  standing = "Stage 4 until further notice."
  for history in [
    "Loadshedding was suspended",
    "Stage 4 was suspended",
    "Stage 2 was implemented",
    "We had Stage 1",
  ] {
    for date in [
      "on Thursday",
      "at 05:00 on Tuesday",
      "from 05:00 until 16:00 on Wednesday",
      "from Monday to Wednesday",
      "until Thursday",
    ] {
      for text in ["{standing} {history} {date}.", "{standing} {date}, {history}."] {
        expect (text, on_friday(text).reading().announcements(0))
          == (text, on_friday(standing).reading().announcements(0))
      }
    }
  }
}

test "a stage keeps its own days beside news, a title or a past start" {
  for (text, expected) in [
    ("Stage 4 was implemented at 05:00 and will continue until Monday.", "Fri 8 Jan 05:00"),
    ("Stage 4 will apply to replenish reserves from Sunday until Monday.", "Sun 10 Jan 00:00"),
    ("Two units tripped, so Stage 4 will apply until Monday.", "Fri 8 Jan 10:00"),
    ("Loadshedding update for Sunday - Stage 4 from 16:00 until Monday", "Sun 10 Jan 16:00"),
    ("Media statement: From 16:00, Stage 4 until Monday.", "Fri 8 Jan 16:00"),
    ("After 16:00 on Sunday, Stage 4 until Monday.", "Sun 10 Jan 16:00"),
  ] {
    expect on_friday(text).periods() == ["4: {expected} to Tue 12 Jan 00:00"]
  }
}

const other_news = "A day or a time in it may belong to other news. Take that news out."
const on_the_day = "6: Mon 1 Mar 16:00 to 22:00"
const on_the_next = "6: Tue 2 Mar 16:00 to 22:00"

test "each search for reasons has its own openers" {
  for (text, expected) in [
    ("{evening} due to 2 units.", on_the_day),
    ("{evening} after 2 units tripped.", "“2” isn't a time or a date."),
    ("{evening} after repeated breakdowns.", on_the_day),
    ("{evening} to replenish the reserves for some days.", on_the_day),
    ("{evening} to allow repairs to 2 units.", "“2” isn't a time or a date."),
    ("After 16:00 on Tuesday Stage 6 until 22:00.", on_the_next),
    ("Loadshedding update for Tuesday - {evening}.", on_the_next),
    ("Update for Tuesday:\n{evening}.", on_the_next),
  ] {
    expect (text, on_monday(text).read_as()) == (text, [expected])
  }
}

test "each search for reasons has its own ends" {
  for (text, expected) in [
    ("After the storm on Sunday the outlook for Tuesday:\n{evening}.", on_the_next),
    ("Due to repairs from Wednesday:\n{evening}.", on_the_day),
    ("Stage 6 on Tuesday due to a fault at 14:00.", other_news),
    ("Stage 6 because repairs until Friday were needed.", "6: Mon 1 Mar 11:00 to Sat 6 Mar 00:00"),
    ("{evening} due to power from 2 units.", on_the_day),
    ("{evening} due to power on some days.", on_the_day),
    ("{evening} due to power from Koeberg on some days.", "It isn't clear which days it's for."),
    ("On Tuesday due to broken units, Stage 6.", "6: Tue 2 Mar 00:00 to Wed 00:00"),
    ("On Tuesday due to power from broken units, Stage 6.", other_news),
    ("{evening} due to repairs: Thursday.", on_the_day),
    ("{evening} due to repairs: hospitals.", "The word “hospitals” isn't understood here."),
    ("{evening} due to repairs daily at hospitals.", "The word “hospitals” isn't understood here."),
  ] {
    expect (text, on_monday(text).read_as()) == (text, [expected])
  }
}
