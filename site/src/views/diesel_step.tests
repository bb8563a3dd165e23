import test_tabs { BrowserTab, css }
import ../helpers { notes_shown, open_with, read_desk, runs_shown, totals_shown, week_desk }

with test_tabs

fn enter(tab: BrowserTab, litres: Str, date: Str, time: Str) {
  tab.type("Litres", litres)
  tab.type("Date", date)
  tab.type("Time", time)
}

test "a reading replaces the level before run 1, and can be corrected or removed" {
  tab = open_with(week_desk(), after: 4h)
  before = notes_shown(tab)
  tab.click("New reading")
  expect (tab.value("Date"), tab.value("Time")) == ("2027-03-01", "15:00")
  expect tab.is_disabled("Save reading")
  enter(tab, "1000", "2027-03-01", "13:00")
  tab.click("Save reading")
  tab.reload()
  expect tab.texts(css(".reading > span")) == ["1,000 L Mon 1 Mar 13:00"]
  expect runs_shown(tab)[0].ends_with("| 227 L | 872 L")
  expect tab.texts(css(".fuel-facts dt")) == ["Burns", "Tank", "Reserve"]

  tab.click("Edit the reading")
  expect (tab.value("Litres"), tab.value("Time")) == ("1000", "13:00")
  tab.type("Time", "14:30")
  tab.click("Save reading")
  expect runs_shown(tab)[0].ends_with("| 227 L | ") and runs_shown(tab)[1].ends_with("| 773 L")

  tab.click("Remove the reading")
  expect notes_shown(tab) == before and totals_shown(tab).contains("3,251 L to add")
}

test "a reading in the future, or above the tank's size, is refused" {
  tab = open_with(week_desk(), after: 4h)
  tab.click("New reading")
  for (litres, time, why) in [
    ("1000", "15:01", "A reading can't be in the future."),
    ("1501", "15:00", "A reading can't be above the tank's size, which is 1,500 L."),
  ] {
    enter(tab, litres, "2027-03-01", time)
    expect tab.is_visible(why) and tab.is_disabled("Save reading")
  }

  tab.type("Litres", "1500")
  tab.click("Save reading")
  expect tab.texts(css(".reading > span")) == ["1,500 L Mon 1 Mar 15:00"]
}

test "the tank can be made as small as the reading, whatever the level before run 1 was" {
  tab = open_with(read_desk(litres: 1000))
  tab.click("Edit fuel")
  expect not tab.is_visible("Litres before run 1")
  tab.type("Tank size, litres", "999")
  expect tab.is_visible("The tank can't be smaller than the reading of 1,000 L.")
  expect tab.is_disabled("Save fuel")
  tab.type("Tank size, litres", "1000")
  tab.click("Save fuel")
  tab.click("Remove the reading")
  tab.click("Edit fuel")
  expect tab.is_visible("Litres before run 1") and tab.value("Litres before run 1") == "1000"
}

test "a reading is refused if another tab has just made the tank smaller" {
  tab = open_with(week_desk())
  tab.click("New reading")
  tab.type("Litres", "1400")
  other = test_tabs.open_tab("/")
  other.click("Edit fuel")
  other.type("Tank size, litres", "1300")
  other.click("Save fuel")
  expect tab.is_disabled("Save reading")
}
