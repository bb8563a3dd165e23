import test_tabs { css, open_tab }
import ../example
import ../helpers {
  changes_shown, open_week_after, open_with, outages_shown, paste_notice, runs_shown, small_desk,
  totals_shown,
}
import ../rules/clock { midnight }

with test_tabs

const suspension = "Loadshedding is suspended from 17:00 until 21:00."

test "a newer notice overrides the older for its own period only" {
  tab = open_with(small_desk())
  paste_notice(tab, suspension)
  tab.reload()
  expect outages_shown(tab) == ["14:00–16:30", "22:00–00:30", "06:00–08:30", "14:00–16:30"]
  expect tab.texts(css(".notice h3")) == ["Notice 2 Mon 1 Mar 11:00", "Notice 1 Mon 1 Mar 08:00"]
}

test "a notice that was issued earlier loses, though it's pasted later" {
  tab = open_with(small_desk())
  tab.click("Paste a notice")
  tab.type(css("textarea"), "Suspended from 17:00 tomorrow until 21:00")
  tab.type("Issued on", "2027-02-28")
  expect tab.texts(css("dialog .statements span")) == ["Suspended", "Mon 1 Mar 17:00 to 21:00"]
  expect tab.is_visible("You have a newer notice, which wins wherever the two overlap.")
  tab.click("Save notice")
  expect outages_shown(tab).size == 5
  expect tab.texts(css(".notice h3")) == ["Notice 2 Mon 1 Mar 08:00", "Notice 1 Sun 28 Feb 11:00"]
  expect tab.has_text(css(".basis"), "As of the notice of Mon 1 Mar 08:00.")
}

test "a notice with no stage, or no time of issue, can't be saved" {
  tab = open_with(small_desk())
  tab.click("Paste a notice")
  tab.type(css("textarea"), "Eskom thanks you for your patience.")
  expect tab.is_disabled("Save notice")
  tab.type(css("textarea"), suspension)
  expect not tab.is_disabled("Save notice")
  for date in ["", "0027-03-01"] {
    tab.type("Issued on", date)
    expect tab.is_disabled("Save notice")
  }

  tab.press("escape")
  expect tab.count(css(".notice")) == 1
}

test "a sentence that wasn't read is flagged on the sheet until it's corrected" {
  tab = open_with(small_desk())
  paste_notice(tab, "Stage 1 daily from 05:00 to 09:00 until Wednesday. Stage 2 may follow.")
  expect tab.texts(css(".notice .statements span"))[1]
    == "05:00–09:00 daily, Mon 1 Mar to Wed 3 Mar"
  expect tab.texts(css(".notice .warning-note")) == [
    "Not read: “Stage 2 may follow.” The word “follow” isn't understood here. "
      + "The word “may” leaves it in doubt.",
  ]
  expect tab.has_text(css("main"), "leaves out 1 sentence")
  tab.click("Edit notice 2")
  tab.type(css("textarea"), suspension)
  tab.click("Save notice")
  expect tab.count(css(".warning-note")) == 0 and tab.count(css(".notice")) == 2
}

test "pasting the same notice twice is caught" {
  tab = open_with(small_desk())
  paste_notice(tab, suspension)
  tab.click("Paste a notice")
  tab.type(css("textarea"), "{suspension}\n")
  expect tab.is_visible("You already have this notice.") and tab.is_disabled("Save notice")
}

test "with no notices all is unknown, and Undo keeps what was pasted meanwhile" {
  tab = open_with(small_desk())
  tab.click("Remove notice 1")
  expect totals_shown(tab)
    == "0 h | in 0 outages | 0 h | in 0 runs | 0 L | none to add | 72 h | may hold more outages"
  paste_notice(tab, suspension)
  tab.click("Undo")
  expect tab.count(css(".notice")) == 2 and outages_shown(tab).size == 4
}

test "two tabs that each add a notice keep both" {
  (first, second) = (open_with(small_desk()), open_tab("/"))
  first.click("Paste a notice")
  first.type(css("textarea"), suspension)
  paste_notice(second, "Stage 1 on Wednesday")
  first.click("Save notice")
  expect outages_shown(second)
    == ["14:00–16:30", "22:00–00:30", "06:00–08:30", "14:00–16:30", "18:00–20:30"]
  paste_notice(first, "Stage 2 on Thursday")
  expect second.count(css(".notice")) == 3
  second.click("Show all 4 notices")
  expect second.count(css(".notice")) == 4
}

test "a rise within a stage that continues is on the sheet, as it's listed" {
  var desk = example.desk_for(small_desk().first_day)
  desk.notices = []
  desk.add_notice(midnight(desk.first_day), "Stage 3 from 00:00 today until further notice.")
  desk.add_notice(
    midnight(desk.first_day + 1) + 11 * 60,
    "Stage 6 from 16:00 until 22:00. Stage 3 will continue until 05:00 on Friday.",
  )
  tab = open_with(desk)
  expect tab.texts(css(".notice .statements span")).first_items(4)
    == ["Stage 6", "Tue 2 Mar 16:00 to 22:00", "Stage 3", "Tue 2 Mar 11:00 to Fri 5 Mar 05:00"]
  expect runs_shown(tab)
    .any(run => run.contains("Tue 2 Mar 17:50 | 22:30") and run.contains("| 397 L |"))
  expect tab.count(css(".warning-note")) == 0
}

test "“Read as” shows a period as it's announced, and then the hours that are repeated" {
  tab = open_with(small_desk())
  tab.click("Paste a notice")
  (repeated, shown) = ("This pattern will be repeated daily", css("dialog li span:not(.chip)"))
  tab.type(
    css("textarea"),
    "Stage 6 until 05:00 on Tuesday. Thereafter, Stage 4 until 16:00. {repeated} until Thursday.",
  )
  expect tab.texts(shown) == [
    "Mon 1 Mar 11:00 to Tue 05:00, then 16:00–05:00 daily, Tue 2 Mar to Thu 4 Mar",
    "05:00–16:00 daily, Tue 2 Mar to Thu 4 Mar",
  ]
  tab.type(
    css("textarea"),
    "Stage 4 until 16:00. Thereafter, Stage 6 until 05:00. {repeated} until Tuesday.",
  )
  expect tab.texts(shown) == [
    "Mon 1 Mar 11:00 to 16:00, then 05:00–16:00 on Tue 2 Mar",
    "16:00–05:00 daily, Mon 1 Mar to Tue 2 Mar",
  ]
}

test "Undo after starting over doesn't replace a notice that was pasted since" {
  tab = open_tab("/")
  paste_notice(tab, "Stage 1 on Saturday")
  tab.click("Remove notice 3")
  tab.click("Start over")
  tab.click("Erase")
  paste_notice(tab, "Stage 2 on Sunday")
  tab.click("Undo")
  expect tab.texts(css(".notice blockquote")).first_items(2)
    == ["Stage 2 on Sunday", "Stage 1 on Saturday"]
}

test "a notice that comes back after starting over isn't removed with a later one" {
  tab = open_tab("/")
  paste_notice(tab, "Stage 1 on Saturday")
  tab.click("Remove notice 3")
  tab.click("Start over")
  tab.click("Erase")
  tab.click("Undo")
  paste_notice(tab, "Stage 2 on Sunday")
  tab.click("Remove notice 4")
  expect tab.texts(css(".notice blockquote"))[0] == "Stage 1 on Saturday"
}

const one_left_out = "This sheet leaves out 1 sentence of notice 2 that couldn't be read."

test "a planned outage that's suspended drops no run, and loadshedding that's suspended does" {
  planned = open_week_after("The planned outage in Bellville on Tuesday has been suspended.")
  expect runs_shown(planned).size == 15 and planned.is_visible(one_left_out)

  tab = open_week_after("Loadshedding on Tuesday has been suspended.")
  expect runs_shown(tab).size == 13 and totals_shown(tab).contains("| 2,951 L |")
  expect changes_shown(tab)
    == ["Dropped", "Tue 2 Mar 03:50 to 06:30", "Dropped", "Tue 2 Mar 19:50 to 22:30"]
}

test "a suspension from “4:00 to 10:00 pm” leaves the morning's run" {
  unsure = open_week_after("Loadshedding is suspended on Tuesday from 4:00 to 10:00 pm.")
  expect changes_shown(unsure) == [] and unsure.is_visible(one_left_out)

  for times in ["4:00 pm to 10:00 pm", "4pm to 22:00", "09:00 to 10 pm"] {
    tab = open_week_after("Loadshedding is suspended on Tuesday from {times}.")
    expect changes_shown(tab) == ["Changed", "Tue 2 Mar 21:50 to 22:30, was 19:50–22:30"]
    expect totals_shown(tab).contains("| 3,235 L |") and not tab.is_visible(one_left_out)
    tab.close()
  }
}

test "“Level 6” is flagged, and the stage before it is used" {
  tab = open_week_after("Stage 2 until 16:00. Level 6 on Tuesday.")
  expect tab.texts(css(".notice .statements span")).first_items(2)
    == ["Stage 2", "Mon 1 Mar 11:00 to 16:00"]
  expect tab.texts(css(".notice .warning-note")) == [
    "Not read: “Level 6 on Tuesday.” It has “Level” and a number. If that's a stage, write “Stage”.",
  ]
  expect tab.is_visible(one_left_out)
}

test "a second period with only its times is on the first one's day" {
  tab = open_week_after(
    "On Wednesday, Stage 2 from 05:00 until 10:00, and Stage 6 from 16:00 until 22:00."
  )
  expect tab.texts(css(".notice .statements span")).first_items(4)
    == ["Stage 2", "Wed 3 Mar 05:00 to 10:00", "Stage 6", "Wed 3 Mar 16:00 to 22:00"]
  expect changes_shown(tab) == ["New", "Wed 3 Mar 19:50 to 22:30"]
  expect totals_shown(tab).contains("| 3,632 L |")
}

test "after “until Tuesday”, “thereafter … on Tuesday” is that same Tuesday" {
  tab = open_week_after(
    "Stage 4 until Tuesday. Thereafter, Stage 2 from 16:00 on Tuesday until 05:00 on Friday."
  )
  expect tab.texts(css(".notice .statements span"))[2..4]
    == ["Stage 2", "Tue 2 Mar 16:00 to Fri 5 Mar 05:00"]
  expect runs_shown(tab).size == 14 and totals_shown(tab).contains("| 3,178 L |")
}

test "a word that isn't understood is named under its notice, and the sheet warns of it" {
  tab = open_week_after(
    "Stage 3 until 22:00. Loadshedding is suspended for public hospitals until further notice."
  )
  expect tab.texts(css(".notice .warning-note")) == [
    "Not read: “Loadshedding is suspended for public hospitals until further notice.” "
      + "The words “for”, “public” and “hospitals” aren't understood here.",
  ]
  expect runs_shown(tab).size == 15 and changes_shown(tab) == [] and tab.is_visible(one_left_out)
}
