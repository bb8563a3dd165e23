import test_tabs { css }
import ../example
import ../helpers { open_with, paste_notice, runs_shown, small_desk, small_table }

with test_tabs

fn open_monday() -> test_tabs.BrowserTab {
  var desk = small_desk()
  desk.day_count = 1
  desk.generator.tank.level = 500
  tab = open_with(desk)
  paste_notice(tab, "Stage 1 from 17:00 to 21:00. Stage 8 is possible.")
  tab
}

test "the copied text has the runs, the refuelling, blind times, warnings and changes" {
  tab = open_monday()
  tab.click("Copy")
  expect tab.copied() == """
    Generator run sheet: Area 7, Mon 1 Mar 2027
    As of the notice of Mon 1 Mar 11:00. Times are SAST. Starts include 10 min of warm-up. Fuel assumes 120.0 L/h, from 500 L in the tank.
    This sheet leaves out 1 sentence of notice 2 that couldn't be read.

    Unknown: No stage is announced from Mon 1 Mar 00:00 to 12:00. There may be outages that aren't listed, and one may run on past the end.
    Run 1: start Mon 1 Mar 13:50, stop 16:30. Grid off 14:00–16:30. Burns 320 L.
    Refuel: Add 820 L to fill the tank, after run 1 and before Mon 1 Mar 21:50.
    Run 2: start Mon 1 Mar 21:50, stop Tue 00:30. Grid off 22:00–00:30. Burns 320 L.

    Fuel burned: 640 L. To add: 820 L.

    Since the previous notice: 2 h 40 min less running, 320 L less fuel.
    Dropped: Mon 1 Mar 17:50 to 20:30
    The first refuelling is now due by Mon 1 Mar 21:50, not Mon 1 Mar 17:50.
    """
}

test "the spreadsheet has the same rows, with each figure in its column" {
  tab = open_monday()
  tab.click("CSV")
  [file] = tab.downloads() else panic("there's one download")
  expect file.name == "run-sheet-2027-03-01.csv"
  lines = file.text().lines()
  expect lines[1].starts_with("Unknown,2027-03-01 00:00,2027-03-01 12:00,,,,,,\"No stage")
  expect lines[2] == "Run 1,2027-03-01 13:50,2027-03-01 16:30,14:00–16:30,160,320,,180,"
  expect lines[3].starts_with("Refuel,2027-03-01 21:50,2027-03-01 21:50,,,,820,,")
  expect lines[4] == "Run 2,2027-03-01 21:50,2027-03-02 00:30,22:00–00:30,160,320,,680,"
  expect lines[6].ends_with("of notice 2 that couldn't be read.")
}

test "a printout keeps the runs and the warning, and drops the inputs" {
  tab = open_monday()
  expect tab.is_visible("Paste a notice")
  tab.set_printing(true)
  expect runs_shown(tab).size == 2 and not tab.is_visible("Paste a notice")
  expect tab.is_visible(css("main .warning-note"))
}

test "thirteen notices with an unread sentence make one warning, wherever the sheet goes" {
  var desk = small_desk()
  geysers = "Please switch off geysers from 17:00 to 21:00."
  for minute in 0..13 {
    desk.add_notice(desk.notices[0].issued + minute, "Stage 2 from 16:00 until 22:00. {geysers}")
  }

  tab = open_with(desk)
  warning = "This sheet leaves out 13 sentences of notices 2 to 14 that couldn't be read."
  expect tab.texts(css("main .warning-note")) == [warning]
  tab.click("Show all 14 notices")
  expect tab.texts(css(".notice .warning-note"))
    == List.filled(13, "Not read: “{geysers}” It has a time, but names no stage.")
  tab.click("Copy")
  tab.click("CSV")
  for text in [tab.copied() else "", tab.downloads()[0].text()] {
    expect text.contains(warning) and text.lines().count(line => line.contains("be read")) == 1
  }

  tab.set_printing(true)
  expect tab.texts(css("main .warning-note")) == [warning] and tab.is_visible(warning)
}

test "the copied sheet says that its table may have been cut short" {
  var desk = small_desk()
  desk.table = small_table.lines()[..9].join("\n")
  tab = open_with(desk)
  tab.click("Copy")
  expect (tab.copied() else "").contains("Stage 2 has fewer rows")
}

table Doubt      | words: Str {
  short_table    | "has fewer rows"
  missing_hours  | "has no row for"
  unread_notice  | "couldn't be read"
  example_notice | "example's notices"
  example_fuel   | "example's fuel"
}

test "each doubt about the inputs is in the copy, the file and the printout, and no other is" {
  doubt = Doubt.all[each(0..Doubt.all.size)]
  var desk = small_desk()
  match doubt {
    :short_table => desk.table = small_table.lines()[..9].join("\n")
    :missing_hours => desk.table = small_table.replace("00:30-22:00", "01:30-22:00")
    :unread_notice => desk.notices[0].text.add(" Stage 8 is possible.")
    :example_notice => desk.notices[0].is_example = true
    :example_fuel => desk.generator = example.desk_for(desk.first_day).generator
  }

  tab = open_with(desk)
  tab.click("Copy")
  tab.click("CSV")
  tab.set_printing(true)
  for text in [tab.copied() else "", tab.downloads()[0].text(), tab.screen()] {
    expect Doubt.all.filter(it => text.contains(it.words)) == [doubt]
  }
}

test "the spreadsheet says which run the newest notice dropped" {
  tab = open_monday()
  tab.click("CSV")
  expect tab.downloads()[0].text().contains("Dropped: Mon 1 Mar 17:50 to 20:30")
}

test "whatever the copied text says around its rows, the spreadsheet says too" {
  tab = open_monday()
  tab.click("Copy")
  tab.click("CSV")
  copied = tab.copied() else ""
  [top, _, fuel, changes] = copied.split_text("\n\n").list() else panic("it has four paragraphs")
  for line in top.lines() + fuel.lines() + changes.lines() {
    expect tab.downloads()[0].text().contains(line)
  }
}
