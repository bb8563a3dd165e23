import test_tabs { css, open_tab }
import ../helpers { open_with, outages_shown, runs_shown, small_desk, totals_shown, week_desk }

with test_tabs

test "the sliders join near neighbors and move each start" {
  tab = open_with(small_desk())
  tab.type("Warm-up minutes", "25")
  tab.type("Longest gap to join", "85")
  expect runs_shown(tab)[0]
    == "Run 1 | Mon 1 Mar 13:35 | 16:30 | 14:00–16:30 | 2 h 55 min | 350 L | 450 L"
  tab.type("Longest gap to join", "90")
  tab.reload()
  expect outages_shown(tab)[0] == "14:00–16:30, 18:00–20:30, 22:00–00:30"
  expect tab.texts(css(".slider b")) == ["25 min", "0 min", "1 h 30 min"]
}

test "the cool-down's slider moves each stop, and is kept after a reload" {
  tab = open_with(week_desk())
  tab.type("Cool-down minutes", "15")
  for _ in 0..2 {
    runs = runs_shown(tab)
    expect runs.size == 15 and runs.all(run => run.contains("| 2 h 55 min | 248 L |"))
    expect runs[0] == "Run 1 | Mon 1 Mar 11:50 | 14:45 | 12:00–14:30 | 2 h 55 min | 248 L | 952 L"
    expect totals_shown(tab)
      .starts_with("37 h 30 min | in 15 outages | 43 h 45 min | in 15 runs | 3,720 L |")
    expect tab.texts(css(".slider span"))[1] == "Cool down for 15 min"
    tab.reload()
  }
}

test "the example has no cool-down, and the slider goes up to an hour" {
  tab = open_tab("/")
  expect tab.value("Cool-down minutes") == "0"
  tab.type("Cool-down minutes", "60")
  expect runs_shown(tab)[0].starts_with("Run 1 | Mon 1 Mar 11:50 | 15:30")
}

test "new fuel figures are used, and each run is rounded up" {
  tab = open_with(small_desk())
  tab.click("Edit fuel")
  tab.type("Litres an hour", "12.5")
  tab.type("Tank size, litres", "200")
  tab.type("Litres before run 1", "90")
  tab.type("Reserve, litres", "30")
  tab.click("Save fuel")
  expect tab.texts(css(".fuel-facts dd")) == ["12.5 L/h", "200 L", "90 L", "30 L"]
  expect runs_shown(tab)[0].ends_with("| 34 L | 56 L")
    and runs_shown(tab)[1].ends_with("| 34 L | 166 L")
}

test "a tank that makes no sense can't be saved" {
  tab = open_with(small_desk())
  for (field, text, why) in [
    ("Reserve, litres", "1000", "The reserve has to be less than the tank's size."),
    ("Tank size, litres", "799", "The tank can't start with more than its size."),
    ("Litres before run 1", "", "Enter a whole number of litres in each of the tank's fields."),
    ("Litres an hour", "0", "Enter the litres an hour, such as 85 or 12.5."),
  ] {
    tab.click("Edit fuel")
    tab.type(field, text)
    expect tab.is_visible(why) and tab.is_disabled("Save fuel")
    tab.click("Cancel")
  }

  expect tab.texts(css(".fuel-facts dd")) == ["120.0 L/h", "1,000 L", "800 L", "100 L"]
}

test "a later first day keeps the slot that crosses into it" {
  tab = open_with(small_desk())
  tab.type("First day", "2027-03-02")
  tab.click("Go")
  tab.type("Days", "1")
  expect tab.texts(css(".sheet-title")) == ["Area 7, Tue 2 Mar 2027"]
  expect outages_shown(tab) == ["22:00–00:30", "06:00–08:30", "14:00–16:30"]
  expect tab.is_visible(
    "The sheet still starts with 800 L in the tank. Check that under Generator."
  )
  tab.click("Start from today")
  expect outages_shown(tab) == ["14:00–16:30", "18:00–20:30", "22:00–00:30"]
}

test "a first day that's blank or far off is turned down" {
  tab = open_with(small_desk())
  for date in ["", "0002-03-01", "9999-12-31"] {
    tab.type("First day", date)
    expect tab.is_disabled("Go")
    expect tab.texts(css(".sheet-title")) == ["Area 7, Mon 1 Mar to Wed 3 Mar 2027"]
  }
}
