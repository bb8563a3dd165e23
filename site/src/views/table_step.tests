import test_tabs { BrowserTab, css, open_tab }
import ../example
import ../helpers {
  open_with, outages_shown, runs_shown, small_desk, small_table, table_without, totals_shown,
  week_desk,
}

with test_tabs

const yes = "Yes, Stage 3 also sheds 1 and 2"
const no = "No, each stage's list is complete"

test "a pasted table gives no sheet until the area and the lower stages are confirmed" {
  tab = open_tab("/")
  tab.click("Edit table")
  tab.type(css("textarea"), small_table)
  tab.click("Use this table")
  expect tab.texts(css(".table-summary")) == ["Stages 1–2 · areas 1–2, 7 · days 1–3"]
  expect tab.is_visible("Choose your area from the table.")
  tab.type("Your area", "7")
  expect tab.is_visible("Confirm whether higher stages include the lower ones.")
  expect not tab.is_checked(yes) and not tab.is_checked(no) and runs_shown(tab) == []
  tab.click(yes)
  tab.reload()
  expect runs_shown(tab)[0].starts_with("Run 1 | Mon 1 Mar 13:50")
}

test "the answer and the area decide which slots count" {
  tab = open_with(small_desk())
  tab.click(no)
  expect outages_shown(tab) == ["18:00–20:30", "14:00–16:30"]
  tab.type("Your area", "2")
  expect totals_shown(tab).starts_with("12 h 30 min | in 5 outages")
  tab.type("Your area", "1")
  expect runs_shown(tab) == []
}

test "a bad row blocks the table, and canceling or saving it unchanged changes nothing" {
  tab = open_with(small_desk())
  tab.click("Edit table")
  tab.type(css("textarea"), small_table.replace("1  7  1", "1  7"))
  expect tab.texts(css("dialog .warning-note")) == ["Line 3: It has 2 cells for 3 columns of days."]
  expect tab.is_disabled("Use this table")
  tab.click("Cancel")
  tab.click("Edit table")
  expect tab.value(css("textarea")) == small_table
  tab.click("Use this table")
  expect runs_shown(tab).size == 5
}

test "the keyboard can leave the table's field without losing the paste" {
  tab = open_with(small_desk())
  tab.click("Edit table")
  tab.press("escape")
  tab.press("tab")
  expect tab.is_focused("Open a file")
}

test "a new table that lacks the area asks for another" {
  tab = open_with(small_desk())
  tab.click("Edit table")
  tab.type(css("textarea"), small_table.replace("7", "8"))
  tab.click("Use this table")
  tab.click(yes)
  expect tab.is_visible("Choose your area from the table.")
}

test "a table from a file, which repeats its lower stage and was cut short" {
  tab = open_with(small_desk())
  expect tab.has_text(css(".choices small"), "usually means yes")
  tab.click("Edit table")
  csv = "Day,1,2\nStage 1 06:00-08:30,7,1\nStage 1 08:00-10:30,,\nStage 2 06:00-08:30,7/2,1/3"
  tab.add_file("table.csv", "text/csv", csv.bytes)
  tab.type(css("input[type=file]"), "table.csv")
  tab.click("Use this table")
  expect tab.has_text(css(".choices small"), "both answers give the same runs")
  expect tab.is_visible("Stage 2 has fewer rows than the others. Was the paste cut short?")
}

test "a saved table that no longer reads is there to be mended" {
  var desk = small_desk()
  desk.table = small_table.replace("1  7  1", "1  7")
  tab = open_with(desk)
  expect tab.is_visible("Your table has rows that can't be read. Press Edit table to mend them.")
  tab.click("Edit table")
  expect tab.texts(css("dialog .warning-note")) == ["Line 3: It has 2 cells for 3 columns of days."]
}

test "a first table is asked for just when none is saved" {
  for text in ["", small_table, "no days", "Day 1 2", "Day 1 2\n06:00-08:30 7 1"] {
    var desk = small_desk()
    desk.table = text
    tab = open_with(desk)
    expect tab.is_visible("Paste your rotation table to begin.") == (text == "")
    expect tab.is_visible("Edit table") == (text != "")
    tab.close()
  }
}

test "half a table is used, with a warning beside it and on every form of the sheet" {
  var desk = week_desk()
  desk.table = table_without([12, 14, 16, 18, 20, 22])
  tab = open_with(desk)
  expect runs_shown(tab).size == 7 and totals_shown(tab).contains("| 1,589 L |")

  warning = "The table has no row for 12:30–00:00, so outages may be missing."
  expect tab.texts(css("[aria-label='Rotation table'] .warning-note")) == [warning]
  expect tab.texts(css("main .warning-note")).has(warning)
  tab.click("Copy")
  tab.click("CSV")
  tab.set_printing(true)
  for text in [tab.copied() else "", tab.downloads()[0].text(), tab.screen()] {
    expect text.lines().count(line => line.contains(warning)) == 1
  }
}

// The example's table, with the days 17 to 31 on a line under the days 1 to 15.
fn with_two_lines_of_days(mark: Str, seventeenth: Str) -> Text {
  first = List.filled_by(16, it => "{it + 1}").join(mark)
  second = List.filled_by(14, it => "{it + 18}").join(mark)
  rows = example.table.lines()[1..].map(line => if line.starts_with("Stage") {
    "{line}"
  } else {
    line.words().list().map(it => "{it}").join(mark)
  })

  "Day{mark}{first}\n{mark}{seventeenth}{mark}{second}\n{rows.join("\n")}"
}

fn paste_table(tab: BrowserTab, text: Str) {
  tab.type(css("textarea"), "")
  tab.paste(css("textarea"), text)
}

test "a second line of days that has lost its 17 is reported, until that's mended" {
  for mark in ["\t", "  "] {
    var desk = week_desk()
    desk.first_day += 17
    tab = open_with(desk)
    tab.click("Edit table")
    paste_table(tab, with_two_lines_of_days(mark, ""))
    expect tab.texts(css("dialog .warning-note"))
      == ["Line 2: It starts at day 18, but the days above it end at 16."]
    expect tab.is_disabled("Use this table")

    paste_table(tab, with_two_lines_of_days(mark, "17"))
    tab.click("Use this table")
    tab.type("Your area", "7")
    tab.click(yes)
    expect runs_shown(tab).size == 16 and totals_shown(tab).contains("| 3,632 L |")
    expect runs_shown(tab)[0].starts_with("Run 1 | Thu 18 Mar 03:50 | 06:30")
    tab.close()
  }
}
