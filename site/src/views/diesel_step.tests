import test_tabs { BrowserTab, css, wait }
import ../helpers { notes_shown, open_with, read_desk, runs_shown, totals_shown, week_desk }

with test_tabs

fn enter(tab: BrowserTab, litres: Str, date: Str, time: Str) {
  tab.type("Litres", litres)
  tab.type("Date", date)
  tab.type("Time", time)
}

test "a reading replaces the level before run 1, and can be corrected or removed" {
  tab = open_with(week_desk(), after: 4h)
  before = notes_shown(tab)
  tab.click("New reading")
  expect (tab.value("Date"), tab.value("Time")) == ("2027-03-01", "15:00")
  expect tab.is_disabled("Save reading")
  enter(tab, "1000", "2027-03-01", "13:00")
  tab.click("Save reading")
  tab.reload()
  expect tab.texts(css(".reading > span")) == ["1,000 L Mon 1 Mar 13:00"]
  expect runs_shown(tab)[0].ends_with("| 227 L | 872 L")
  expect tab.texts(css(".fuel-facts dt")) == ["Burns", "Tank", "Reserve"]

  tab.click("Edit the reading")
  expect (tab.value("Litres"), tab.value("Time")) == ("1000", "13:00")
  tab.type("Time", "14:30")
  tab.click("Save reading")
  expect runs_shown(tab)[0].ends_with("| 227 L | ") and runs_shown(tab)[1].ends_with("| 773 L")

  tab.click("Remove the reading")
  expect notes_shown(tab) == before and totals_shown(tab).contains("3,251 L to add")
}

test "a reading in the future, or above the tank's size, is refused" {
  tab = open_with(week_desk(), after: 4h)
  tab.click("New reading")
  for (litres, time, why) in [
    ("1000", "15:01", "A reading can't be in the future."),
    ("1501", "15:00", "A reading can't be above the tank's size, which is 1,500 L."),
  ] {
    enter(tab, litres, "2027-03-01", time)
    expect tab.is_visible(why) and tab.is_disabled("Save reading")
  }

  tab.type("Litres", "1500")
  tab.click("Save reading")
  expect tab.texts(css(".reading > span")) == ["1,500 L Mon 1 Mar 15:00"]
}

test "the tank can be made as small as the reading, whatever the level before run 1 was" {
  tab = open_with(read_desk(litres: 1000))
  tab.click("Edit fuel")
  expect not tab.is_visible("Litres before run 1")
  tab.type("Tank size, litres", "999")
  expect tab.is_visible("The tank can't be smaller than the reading of 1,000 L.")
  expect tab.is_disabled("Save fuel")
  tab.type("Tank size, litres", "1000")
  tab.click("Save fuel")
  tab.click("Remove the reading")
  tab.click("Edit fuel")
  expect tab.is_visible("Litres before run 1") and tab.value("Litres before run 1") == "1000"
}

test "a reading is refused if another tab has just made the tank smaller" {
  tab = open_with(week_desk())
  tab.click("New reading")
  tab.type("Litres", "1400")
  other = test_tabs.open_tab("/")
  other.click("Edit fuel")
  other.type("Tank size, litres", "1300")
  other.click("Save fuel")
  expect tab.is_disabled("Save reading")
}

fn add_delivery(tab: BrowserTab, litres: Str, date: Str, time: Str) {
  tab.click("Add a delivery")
  enter(tab, litres, date, time)
  tab.click("Save delivery")
}

fn deliveries_shown(tab: BrowserTab) -> List<Text> { tab.texts(css(".deliveries .entry > span")) }

test "a delivery can be entered, corrected and removed, and leaves the others alone" {
  tab = open_with(read_desk())
  before = notes_shown(tab)
  add_delivery(tab, "300", "2027-03-01", "08:00")
  expect notes_shown(tab) == before
  add_delivery(tab, "1200", "2027-03-02", "10:00")
  expect notes_shown(tab)
    == ["Delivery. 1,200 L on Tue 2 Mar 10:00. 219 L won't fit."] + before[1..]

  tab.click("Edit the delivery of Tue 2 Mar 10:00")
  enter(tab, "1000", "2027-03-02", "21:00")
  tab.click("Save delivery")
  tab.reload()
  expect deliveries_shown(tab)
    == ["1,000 L Tue 2 Mar 21:00", "300 L Mon 1 Mar 08:00, in the reading"]
  expect runs_shown(tab)[3].ends_with("| 1,292 L")

  tab.click("Remove the delivery of Tue 2 Mar 21:00")
  expect notes_shown(tab) == before and deliveries_shown(tab).size == 1
}

test "two deliveries at the same time have a row each" {
  tab = open_with(read_desk())
  for litres in ["600", "500"] { add_delivery(tab, litres, "2027-03-02", "10:00") }
  expect tab.texts(css(".kind-delivery")) == [
    "Delivery. 600 L on Tue 2 Mar 10:00.",
    "Delivery. 500 L on Tue 2 Mar 10:00. 119 L won't fit.",
  ]
}

test "an order that's booked outlasts its deadline, and a reload" {
  tab = open_with(read_desk(), after: 315m)
  (runs, notes) = (runs_shown(tab), notes_shown(tab))
  tab.click("Book Tue 2 Mar 16:15")
  wait(1m)
  for _ in 0..2 {
    expect notes_shown(tab) == ["Delivery. 981 L on Tue 2 Mar 16:15."] + notes[1..]
    expect runs_shown(tab) == runs and totals_shown(tab).contains("2,951 L to order")
    tab.reload()
  }
}

test "two tabs that each book an order keep both" {
  tab = open_with(read_desk())
  other = test_tabs.open_tab("/")
  tab.click("Book Tue 2 Mar 16:15")
  other.click("Book Thu 4 Mar 16:15")
  expect deliveries_shown(tab) == ["1,135 L Thu 4 Mar 16:15", "981 L Tue 2 Mar 16:15"]
  expect notes_shown(other) == notes_shown(tab)
}
