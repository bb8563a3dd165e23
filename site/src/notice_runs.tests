// What a second notice does to a week at Stage 3, which by itself has 15 runs and burns 3,405 L.
import ./reading/helpers { in_march, on_monday, unchanged }
import ./rules/helpers as times { march }
import ./warnings

const no_end = "“Until” gives no end here. Put a time or a day right after it, beside the stage."

test "an end isn't taken for a start" {
  expect on_monday("Loadshedding is suspended until at least 16:00 today.").outcome()
    == ["The word “least” isn't understood here. {no_end}", unchanged]
  expect on_monday("Stage 6 until this Thursday.").outcome()
    == ["The word “this” isn't understood here. {no_end}", unchanged]
  expect on_monday(
    "Stage 6 from 16:00 on Tuesday until 22:00. Until then, loadshedding is suspended."
  ).outcome() == ["6: Tue 2 Mar 16:00 to 22:00", no_end, "15 runs, 3575 L"]
}

test "a sentence with a word that isn't understood is flagged by that word, and changes no run" {
  for (text, word) in [
    ("Stage 6 will continue into Thursday.", "into"),
    ("Loadshedding will be suspended from 12:00 for the rest of the day.", "rest"),
    ("Stage 6 from 16:00 on Tuesday until 22:00 the following day.", "the following"),
    ("There will be no loadshedding exemptions until further notice.", "exemptions"),
    ("There is no guarantee that loadshedding will be suspended on Tuesday.", "guarantee"),
    ("Loadshedding is suspended for public hospitals until further notice.", "hospitals"),
    ("Stage 2 load curtailment will be implemented from 16:00 until 22:00.", "curtailment"),
  ] {
    expect (text, on_monday(text).flag().contains("“{word}”")) == (text, true)
    expect on_monday(text).totals() == unchanged
  }
}

test "Eskom's usual wordings are read with no flag" {
  for opening in [
    "Eskom is pleased to announce that",
    "Due to lower demand and the recovery of three generating units,",
  ] {
    expect on_monday("{opening} loadshedding will be suspended from 12:00 until 16:00 today.")
        .outcome()
      == ["0: Mon 1 Mar 12:00 to 16:00", "14 runs, 3178 L"]
  }

  expect on_monday(
    "As a result of improved generation capacity, loadshedding will remain suspended until 16:00 on Tuesday."
  ).outcome() == ["0: Mon 1 Mar 11:00 to Tue 16:00", "12 runs, 2724 L"]
  expect on_monday(
    "Loadshedding is suspended with immediate effect until 16:00, when Stage 2 will resume until 05:00 tomorrow morning."
  ).outcome()
    == ["0: Mon 1 Mar 11:00 to 16:00", "2: Mon 1 Mar 16:00 to Tue 05:00", "13 runs, 2951 L"]
  expect on_monday(
    "Eskom regrets to inform the public that Stage 4 loadshedding will be implemented from 16:00 until 05:00 on Wednesday to replenish the emergency reserves."
  ).outcome() == ["4: Mon 1 Mar 16:00 to Wed 3 Mar 05:00", "16 runs, 3632 L"]
  expect on_monday(
    "Stage 6 will unfortunately be implemented nationwide from 16:00 until 22:00, followed by Stage 4 which will continue until 05:00 on Wednesday."
  ).outcome()
    == ["6: Mon 1 Mar 16:00 to 22:00", "4: Mon 1 Mar 22:00 to Wed 3 Mar 05:00", "16 runs, 3632 L"]
}

test "a line break before a small letter doesn't change what a sentence says" {
  flag = on_monday("Planned maintenance at Koeberg has been suspended until Friday.").flag()
  expect on_monday("Planned maintenance at Koeberg has been\nsuspended until Friday.").outcome()
    == [flag, unchanged]

  wrapped = "Loadshedding will be suspended from 10:00 until 16:00\ntomorrow. "
    + "Stage 4 from 16:00 on Tuesday until 05:00 on Wednesday."
  expect on_monday(wrapped).outcome()[..2]
    == ["0: Tue 2 Mar 10:00 to 16:00", "4: Tue 2 Mar 16:00 to Wed 05:00"]
  expect on_monday(wrapped).outcome().size == 3
    and on_monday(wrapped).sheet().runs[0].from == march("1 11:50")
}

test "a list in small letters keeps its lines" {
  expect on_monday("tuesday:\nstage 2: 05:00 - 16:00\nstage 6: 16:00 - 22:00").outcome()
    == ["2: Tue 2 Mar 05:00 to 16:00", "6: Tue 2 Mar 16:00 to 22:00", "15 runs, 3575 L"]
}
