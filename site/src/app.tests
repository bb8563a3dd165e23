import test_tabs { css, open_blank_tab, open_tab, wait }
import ./example
import ./rules/diesel { TankReading }
import ./helpers { open_with, paste_notice, read_desk, runs_shown, small_desk, totals_shown }

with test_tabs

test "the sheet lists each run, with its fuel, and the times that are unknown" {
  tab = open_with(small_desk())
  expect runs_shown(tab) == [
    "Run 1 | Mon 1 Mar 13:50 | 16:30 | 14:00–16:30 | 2 h 40 min | 320 L | 480 L",
    "Run 2 | Mon 1 Mar 17:50 | 20:30 | 18:00–20:30 | 2 h 40 min | 320 L | 160 L",
    "Run 3 | Mon 1 Mar 21:50 | Tue 00:30 | 22:00–00:30 | 2 h 40 min | 320 L | 680 L",
    "Run 4 | Tue 2 Mar 05:50 | 08:30 | 06:00–08:30 | 2 h 40 min | 320 L | 360 L",
    "Run 5 | Tue 2 Mar 13:50 | 16:30 | 14:00–16:30 | 2 h 40 min | 320 L | 680 L",
  ]
  expect tab.texts(css(".note-row")) == [
    "Unknown. No stage is announced from Mon 1 Mar 00:00 to 12:00. There may be outages that aren't listed, and one may run on past the end.",
    "Refuel. Add 840 L to fill the tank, after run 2 and before Mon 1 Mar 21:50.",
    "Refuel. Add 640 L to fill the tank, after run 4 and before Tue 2 Mar 13:50.",
    "Unknown. No stage is announced from Wed 3 Mar 00:00 to Thu 00:00. There may be outages that aren't listed, and one may run on past the end.",
  ]
  expect tab.texts(css(".run-table tbody tr")).map(row => row.first_bytes(3))
    == ["Unk", "Run", "Run", "Ref", "Run", "Run", "Ref", "Run", "Unk"]
  expect totals_shown(tab)
    == "12 h 30 min | in 5 outages | 13 h 20 min | in 5 runs | "
      + "1,600 L | 1,480 L to add | 36 h | may hold more outages"
}

test "a joined run that outlasts the tank says when to top it up" {
  var desk = small_desk()
  desk.generator.join = 90
  tab = open_with(desk)
  expect runs_shown(tab)[0]
    == "Run 1 | Mon 1 Mar 13:50 | Tue 00:30 | "
      + "14:00–16:30, 18:00–20:30, 22:00–00:30 | 10 h 40 min | 1,280 L | 100 L"
  expect tab.texts(css(".kind-refuel"))[0]
    == "Refuel. Add 200 L to fill the tank, before Mon 1 Mar 13:50."
  expect tab.texts(css(".kind-top_up")) == [
    "Refuel while running. A full tank won't last run 1. Add 380 L as it runs, starting by Mon 1 Mar 21:20.",
  ]
  expect totals_shown(tab)
    .starts_with("12 h 30 min | in 5 outages | 16 h | in 3 runs | 1,920 L | 1,480 L to add")
}

test "a stage that the table doesn't have is flagged" {
  var desk = small_desk()
  desk.notices[0].text = "Stage 3 on Tuesday"
  tab = open_with(desk)
  expect tab.texts(css(".kind-unlisted")) == [
    "Not in the table. The table lacks rows for the stage or the day from Tue 2 Mar 00:00 to Wed 00:00. There may be outages that aren't listed, and one may run on past the end.",
  ]
}

test "a first visit shows the example" {
  tab = open_tab("/")

  // On the 1st, Stage 1 takes the areas in order from midnight, so the seventh slot is area 7's.
  expect runs_shown(tab)[0].starts_with("Run 1 | Mon 1 Mar 11:50 | 14:30")
}

const readme_table = """
  Day          1  2
  Stage 1
  00:00-06:00  1  2
  06:00-12:00  2  3
  12:00-18:00  3  4
  18:00-00:00  4  1
  Stage 2
  00:00-06:00  3  4
  06:00-12:00  4  1
  12:00-18:00  1  2
  18:00-00:00  2  3
  """

const readme_notice =
  "Stage 1 from 00:00 today until 05:00 on Tuesday. Thereafter, Stage 2 until further notice."

test "README.md's steps give its sheet, on whatever day they're taken" {
  set_time_limit(120s)
  tab = open_blank_tab()
  wait(each(0h, 100h))
  tab.visit("/")
  tab.click("Clear the example")
  tab.click("Paste table")
  tab.type(css("textarea"), readme_table)
  tab.click("Use this table")
  tab.type("Your area", "3")
  tab.click("Yes, Stage 3 also sheds 1 and 2")
  tab.click("Paste a notice")
  tab.type(css("textarea"), readme_notice)
  tab.type("Issued on", "2027-03-01")
  tab.type("Issued at", "00:00")
  expect tab.count(css("dialog .statements li")) == 2
  tab.click("Save notice")
  tab.click("Edit fuel")
  tab.type("Litres an hour", "60")
  tab.type("Tank size, litres", "1000")
  tab.type("Litres before run 1", "900")
  tab.type("Reserve, litres", "100")
  tab.click("Save fuel")
  expect tab.texts(css(".slider b")) == ["10 min", "0 min", "1 h 30 min"]
  tab.type("First day", "2027-03-01")
  if tab.is_visible("Go") { tab.click("Go") }
  tab.type("Days", "2")
  expect runs_shown(tab) == [
    "Run 1 | Mon 1 Mar 11:50 | 18:00 | 12:00–18:00 | 6 h 10 min | 370 L | 530 L",
    "Run 2 | Tue 2 Mar 05:50 | 12:00 | 06:00–12:00 | 6 h 10 min | 370 L | 160 L",
    "Run 3 | Tue 2 Mar 17:50 | Wed 00:00 | 18:00–00:00 | 6 h 10 min | 370 L | 630 L",
  ]
  expect tab.texts(css(".note-row"))
    == ["Refuel. Add 840 L to fill the tank, after run 2 and before Tue 2 Mar 17:50."]
  expect totals_shown(tab).contains("| 1,110 L |") and tab.count(css(".warning-note")) == 0
}

test "the example says that it's one, even in a copy, and clearing it keeps what was pasted" {
  tab = open_tab("/")
  paste_notice(tab, "Stage 1 on Sunday")
  expect tab.is_visible("This uses the made-up example's table and notices.")
  tab.click("Copy")
  expect (tab.copied() else "").contains("made-up example")
  tab.click("Clear the example")
  tab.reload()
  expect tab.is_visible("Paste your rotation table to begin.")
  expect tab.texts(css(".notice blockquote")) == ["Stage 1 on Sunday"]
  expect tab.count(css(".example-strip")) == 0
  expect tab.is_visible("These are the example's figures. Enter your own.")
}

test "starting over asks first" {
  tab = open_with(small_desk())
  tab.click("Start over")
  tab.click("Cancel")
  expect runs_shown(tab).size == 5
  tab.click("Start over")
  tab.click("Erase")
  expect tab.is_visible("Clear the example")
}

test "a damaged save is reported, until starting over replaces it" {
  tab = open_blank_tab()
  tab.store(:local, "desk", `{"table": 7}`)
  tab.visit("/")
  expect tab.has_text(css(".example-strip"), "couldn't be read")
  tab.click("Start over")
  tab.click("Erase")
  tab.reload()
  expect not tab.has_text(css(".example-strip"), "couldn't be read")
}

test "random use doesn't break the page" {
  set_time_limit(120s)
  open_with(small_desk()).run_random_steps(60)
}

test "nor does it with a reading" {
  set_time_limit(120s)
  open_with(read_desk(litres: 500)).run_random_steps(60)
}

test "the page fits a phone, with the inputs a tap away" {
  tab = if each(false, true) { open_with(read_desk()) } else { open_tab("/") }
  tab.resize(360, 800)
  for chart in ["Day by day", "Tank level", "Step by step"] {
    tab.click(chart)
    expect not tab.overflows_horizontally(css("html"))
  }

  tab.click("Table, notices and generator")
  expect tab.is_visible("Paste a notice")
}

test "no column of the sheet is cut off on a small laptop" {
  tab = open_tab("/")
  tab.resize(1180, 800)
  expect not tab.overflows_horizontally(css(".run-table"))
}

test "a run that goes far past the sheet's ends doesn't pass for whole" {
  var desk = small_desk()
  desk.table = "Day 1 2 3\nStage 1\n00:00-10:00 7 7 7\n12:00-22:00 7 7 7"
  desk.notices[0].text = "Stage 1 until further notice"
  desk.generator.join = 120
  (desk.first_day, desk.day_count) = (desk.first_day + 1, 1)
  expect open_with(desk).texts(css("main .warning-note")) == [
    "The table has no row for 10:00–12:00 and 22:00–00:00, so outages may be missing.",
    "Run 1 starts well before these days, and may start earlier than it says.",
    "Run 1 goes on well past these days, and may stop later than it says.",
  ]
}

test "a month at Stage 8, after a year of notices, shows every run" {
  set_time_limit(120s)
  var desk = small_desk()
  (desk.table, desk.day_count) = (example.table, 31)
  today = desk.notices[0].issued
  for days_ago in 0..365 {
    desk.add_notice(
      today - days_ago * 1440,
      "Stage 8 daily from 00:00 to 24:00 until further notice.",
    )
  }

  tab = open_with(desk)
  tab.type("Warm-up minutes", "0")
  runs = runs_shown(tab)
  expect runs.size > 100 and runs[runs.size - 1].contains("Wed 31 Mar")
  expect totals_shown(tab).contains("in {runs.size} runs")
  expect totals_shown(tab).ends_with("0 h | every hour is announced")
}

test "one notice with hundreds of overlapping periods still opens" {
  set_time_limit(120s)
  var desk = small_desk(), text = ""
  (desk.table, desk.day_count) = (example.table, 31)
  for i in 0..300 {
    text.add("Outlook for {i % 28 + 1} March:\nStage {i % 8 + 1}: 05:00 - 16:00\n")
    text.add("Stage {i % 5} from 16:00 until further notice\nStage 2 daily from 01:00 to 03:00\n")
  }

  desk.add_notice(desk.notices[0].issued, text)
  tab = open_with(desk)
  expect runs_shown(tab).size > 0 and tab.count(css("main .warning-note")) == 1
}

test "a month at Stage 8, with the oldest reading and over 1,000 deliveries, shows every row" {
  set_time_limit(120s)
  var desk = read_desk()
  read_at = (desk.first_day - 31) * 1440
  (desk.day_count, desk.reading) = (31, TankReading { at: read_at, litres: 100 })
  desk.notices = []
  desk.add_notice(read_at, "Stage 8 until further notice.")
  for i in 1..=1100 { desk.add_delivery(read_at + i * 80, 20) }
  tab = open_with(desk)
  runs = runs_shown(tab)
  expect tab.count(css(".kind-delivery")) == 1100 and runs[runs.size - 1].contains("Wed 31 Mar")
  expect totals_shown(tab).contains("in {runs.size} runs")
}

test "a month is charted for 13 days more, if the supplier's one weekday has just gone by" {
  set_time_limit(120s)
  var desk = read_desk()
  (desk.day_count, desk.supplier.weekdays, desk.supplier.lead_hours) = (31, [3], 72)
  desk.add_notice(desk.notices[0].issued, "Stage 8 until further notice.")
  tab = open_with(desk)
  tab.click("Tank level")

  // It's from run 1's warm-up, just before the first day, until 08:00 on Wednesday 14 April.
  expect tab.attribute(css(".tank svg"), "viewBox") == "0 0 {10 + 44 * 1440 + 480} 1500"
}
