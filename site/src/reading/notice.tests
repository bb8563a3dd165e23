// Whole notices. Each rule of reading one has its own file of tests.
import ../rules/clock
import ./helpers { evening, on_friday }
import ./notice { Reading }

test "a statement in Eskom's style" {
  text = """
    Friday, 8 January 2027: Due to the loss of 3 units on Thursday, Stage 4 loadshedding will be
    implemented from 16:00 today until 05:00 on Monday. Thereafter, loadshedding will be reduced
    to Stage 2 until further notice. Eskom will publish an update on Sunday.
    """
  expect on_friday(text).periods()
    == ["4: Fri 8 Jan 16:00 to Mon 11 Jan 05:00", "2: Mon 11 Jan 05:00 until further notice"]
}

test "a list in the City of Cape Town's style" {
  text = """
    Load-shedding update
    8 January
    Stage 3: under way until 22:00
    Stage 4: 22:00 - 05:00
    Stage 2: 05:00 - 06:00

    10 January:
    No load-shedding: 05:00 - 16:00
    11 January
    Stage 1
    """
  expect on_friday(text).periods() == [
    "3: Fri 8 Jan 10:00 to 22:00", "4: Fri 8 Jan 22:00 to Sat 05:00", "2: Sat 9 Jan 05:00 to 06:00",
    "0: Sun 10 Jan 05:00 to 16:00", "1: Mon 11 Jan 00:00 to Tue 00:00",
  ]
}

test "half of a sentence is never kept, and the others still are" {
  reading = on_friday(
    "Stage 1 until 12:00. Stage 2 until 16:00, then Stage 3 until late 9. Then Stage 4."
  ).reading()
  expect reading.statements.map(it => it.stage) == [1] and reading.unread.size == 2
}

const vocabulary: List<Text> = [
  "Stage 2", "Stage 6", "suspended", "from", "until", "16:00", "05:00", "midnight", "today",
  "Monday", "31 December 2099", "1 January 2000", "then", "daily", "further notice", "now", ",",
  ".", ":", "\n",
]

test "any jumble that names a stage is either read or reported" (picks: List<u8>) {
  text = picks.map(pick => vocabulary[Int(pick) % vocabulary.size]).join(" ")
  reading = on_friday(text).reading()
  _ = reading.announcements(0).map(it => clock.span_text(it.span))
  if text.contains("Stage") { expect reading != Reading {} }
}

test "what doesn't say when a stage applies changes nothing, and isn't flagged" {
  for aside in [
    "Eskom will communicate again on Wednesday.",
    "Three units will return to service on Tuesday.",
    "Eskom will give an update on loadshedding on Sunday.",
    "This is due to breakdowns on Thursday.",
    "This follows the loss of two units on Thursday.",
    "Eskom regrets today's loadshedding.",
    "Loadshedding was severe last week.",
    "Loadshedding is a last resort.",
    "Enjoy the weekend.",
    "Eskom apologises for the repeated breakdowns.",
    "Our offices are closed on Monday.",
    "The system remains constrained this week.",
    "This is to replenish the reserves for the week ahead.",
  ] {
    for text in ["{evening}. {aside}", "{aside} {evening}."] {
      expect (text, on_friday(text).reading().unread) == (text, [])
      expect on_friday(text).periods() == ["6: Fri 8 Jan 16:00 to 22:00"]
    }
  }
}

test "“after which”, a day's own loadshedding, and a web page's spaces and apostrophes" {
  expect on_friday("Stage 4 until 16:00 on Sunday, after which Stage 2 until 22:00.").periods()
    == ["4: Fri 8 Jan 10:00 to Sun 10 Jan 16:00", "2: Sun 10 Jan 16:00 to 22:00"]
  expect on_friday("Tuesday’s loadshedding will be Stage\u{a0}4 from 16:00\u{a0}to 22:00.")
      .periods()
    == ["4: Tue 12 Jan 16:00 to 22:00"]
  expect on_friday("Stage 4 won’t apply from 16:00 to 22:00.").flag().contains("won't")
}
