import test_tabs { css }
import ../desk { Desk }
import ../helpers {
  changes_shown, notes_shown, read_desk, open_week_after, week_desk, open_with, paste_notice,
  runs_shown, small_desk,
}
import ../rules/helpers as times { march }

with test_tabs

test "a notice that drops one run, shortens another and adds a third" {
  tab = open_with(small_desk())
  expect tab.count(css(".changes")) == 0
  paste_notice(tab, "Suspended until 15:00. Stage 1 from 17:00 to 21:00. Stage 1 on Wednesday.")
  expect tab.texts(css(".changes li span")) == [
    "Changed",
    "Mon 1 Mar 14:50 to 16:30, was 13:50–16:30",
    "Dropped",
    "Mon 1 Mar 17:50 to 20:30",
    "New",
    "Wed 3 Mar 17:50 to 20:30",
  ]
  expect tab.texts(css(".changes header > *"))
    == ["What notice 2 changed", "1 h less running, 120 L less fuel, 25 h less unknown."]
  expect tab.texts(css("tr.run td:first-child"))
    == ["Run 1 Changed", "Run 2", "Run 3", "Run 4", "Run 5 New"]
  expect tab.texts(css(".refuelling"))
    == ["The first refuelling is now due by Tue 2 Mar 05:50, not Mon 1 Mar 21:50."]
  expect tab.attribute(css(".week .ghost-run"), "data-tip") == "Dropped: Mon 1 Mar 17:50 to 20:30"
}

test "only the newest notice is compared, and with the same settings on both sides" {
  tab = open_with(small_desk())
  paste_notice(tab, "Stage 2 on Wednesday")
  expect tab.texts(css(".change-summary"))
    == ["5 h 20 min more running, 640 L more fuel, 24 h less unknown."]
  paste_notice(tab, "Stage 2 on Tuesday")
  tab.type("Warm-up minutes", "30")
  expect tab.texts(css(".changes header > *")) == ["What notice 3 changed", "No run has changed."]
  expect tab.count(css(".changes li")) == 0 and tab.count(css(".refuelling")) == 0
}

test "a run isn't called dropped while its part past the sheet's end is still needed" {
  var desk = small_desk()
  desk.table = "Day 1 2\nStage 2\n20:00-22:30 7 -\n00:30-03:00 - 7"
  (desk.generator.join, desk.day_count, desk.includes_lower) = (120, 1, false)
  tab = open_with(desk)
  expect runs_shown(tab)[0].starts_with("Run 1 | Mon 1 Mar 19:50 | Tue 03:00")
  paste_notice(tab, "Loadshedding is suspended until midnight.")
  expect runs_shown(tab) == []
  expect tab.texts(css(".changes li span"))
    == ["Changed", "Tue 2 Mar 00:20 to 03:00, was 19:50–03:00"]
}

test "a rise to a stage that the table lacks drops no run" {
  var desk = small_desk()
  desk.includes_lower = false
  tab = open_with(desk)
  paste_notice(tab, "Stage 6 until further notice")
  expect tab.texts(css(".changes li span")) == [
    "In doubt",
    "Mon 1 Mar 17:50 to 20:30, since the table lacks rows for it",
    "In doubt",
    "Tue 2 Mar 13:50 to 16:30, since the table lacks rows for it",
  ]
  expect tab.texts(css(".change-summary"))
    == ["5 h 20 min less running, 640 L less fuel, 25 h less unknown, 61 h more not in the table."]
  expect tab.count(css(".week .ghost-run")) == 0
}

test "a suspension drops its day's runs, and a stage that the table lacks leaves them in doubt" {
  expect changes_shown(open_week_after("Loadshedding is suspended on Wednesday."))
    == ["Dropped", "Wed 3 Mar 03:50 to 06:30", "Dropped", "Wed 3 Mar 11:50 to 14:30"]

  var desk = week_desk()
  desk.includes_lower = false
  tab = open_with(desk)
  paste_notice(tab, "Stage 9 on Wednesday.")
  expect changes_shown(tab)
    == ["In doubt", "Wed 3 Mar 03:50 to 06:30, since the table lacks rows for it"]
  expect tab.texts(css(".kind-unlisted")) == [
    "Not in the table. The table lacks rows for the stage or the day from Wed 3 Mar 00:00 to Thu 00:00. There may be outages that aren't listed, and one may run on past the end.",
  ]
}

// Returns what the changes say of the diesel, after a notice that's issued on Monday at 11:00.
fn diesel_changes(take desk: Desk, notice: Str) -> List<Text> {
  desk.add_notice(march("1 11:00"), notice)
  open_with(desk).texts(css(".refuelling"))
}

test "the changes say that the first deadline has moved, on the page, in the copy and in the file" {
  tab = open_with(read_desk())
  paste_notice(tab, "Stage 4 from 16:00 until 05:00 on Wednesday.")
  expect notes_shown(tab)[0] == "Order. 981 L by Mon 1 Mar 11:05, for Tue 2 Mar 11:05 to 11:50."
  moved = "The first deadline is now Mon 1 Mar 11:05, not Mon 1 Mar 16:15."
  expect tab.texts(css(".refuelling")) == [moved]
  tab.click("Copy")
  tab.click("CSV")
  expect (tab.copied() else "").ends_with(moved) and tab.downloads()[0].text().contains(moved)
}

test "the changes say that the first Short has moved" {
  tab = open_with(read_desk())
  paste_notice(tab, "Stage 6 from 16:00 on Friday until 05:00 on 8 March.")
  expect tab.texts(css(".refuelling"))
    == ["The first Short is now from Sat 6 Mar 16:36, not Mon 8 Mar 02:35."]
  expect tab.texts(css(".kind-short")) == [
    "Short. Below the reserve from Sat 6 Mar 16:36 until Mon 8 Mar 08:00. Empty at Sat 6 Mar 20:08.",
  ]
}

test "they say when either has come or gone, and nothing if neither has" {
  var desk = read_desk()
  expect diesel_changes(desk, "Stage 3 on Wednesday.") == []
  suspension = "Loadshedding is suspended until further notice."
  expect diesel_changes(desk, suspension) == ["No order is due now. There's no Short now."]
  desk.add_notice(march("1 10:00"), suspension)
  expect diesel_changes(desk, "Stage 3 until further notice.") == [
    "The first deadline is now Mon 1 Mar 16:15, where no order was due. "
      + "The first Short is now from Mon 8 Mar 02:35, where there was none.",
  ]
}

test "booking the order that ends a Short doesn't change what they say of it" {
  tab = open_with(read_desk())
  paste_notice(tab, "Stage 6 from 16:00 on Friday until 05:00 on 8 March.")
  tab.click("Book Mon 8 Mar 08:00")
  expect tab.texts(css(".refuelling"))
    == ["The first Short is now from Sat 6 Mar 16:36, not Mon 8 Mar 02:35."]
}
