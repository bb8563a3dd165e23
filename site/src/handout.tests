// The diesel on each form of the sheet.
import json
import test_tabs { BrowserTab, css, open_blank_tab, wait }
import ./desk { Desk }
import ./helpers {
  notes_shown, open_with, read_desk, runs_shown, totals_shown, warnings_shown, week_desk,
}
import ./rules/diesel { Delivery, TankReading }
import ./rules/helpers as times { at, march }

with test_tabs

// Returns the screen, the copy, the file and the printout.
fn forms(tab: BrowserTab) -> List<Text> {
  on_screen = tab.screen()
  tab.click("Copy")
  tab.click("CSV")
  tab.set_printing(true)
  on_paper = tab.screen()
  tab.set_printing(false)
  file = tab.downloads().last() else panic("it was downloaded")
  [on_screen, tab.copied() else "", file.text(), on_paper]
}

test "the rows are in time order, and the totals have the litres to order" {
  tab = open_with(read_desk())
  expect tab.texts(css(".run-table tbody tr")).map(row => row.first_bytes(1)).join("")
    == "RRRORRRRRORRORRRRRSO"
  expect runs_shown(tab)[0]
    == "Run 1 | Mon 1 Mar 11:50 | 14:30 | 12:00–14:30 | 2 h 40 min | 227 L | 973 L"
  expect totals_shown(tab).contains("in 15 runs | 3,405 L | 3,932 L to order")
  expect totals_shown(open_with(week_desk())).contains("in 15 runs | 3,405 L | 3,251 L to add")
}

test "every form has the rows, the warning, the reading, the time of planning and what to order" {
  var desk = read_desk(litres: 500)
  desk.deliveries = [Delivery { id: 2, at: march("3 01:00"), litres: 300 }]
  short = "Below the reserve from Mon 1 Mar 14:11 until Tue 2 Mar 11:00. Empty at Tue 2 Mar 04:22."
  for text in forms(open_with(desk)) {
    expect text.contains("The diesel runs short. {short}")
      and text.split_text(short).list().size == 3
    expect text.contains("1,500 L by Mon 1 Mar 11:00, for Tue 2 Mar 11:00 to 11:45.")
    expect text.contains("300 L on Wed 3 Mar 01:00. 73 L won't fit.")
    expect text.contains("from a reading of 500 L on Mon 1 Mar 08:00. Planned on Mon 1 Mar 11:00.")
    expect text.contains("4,224 L to order") or text.contains("To order: 4,224 L.")
  }
}

test "the spreadsheet has each figure in its column, and no level for a run before the reading" {
  var desk = read_desk()
  desk.reading = TankReading { at: march("1 14:30"), litres: 500 }
  desk.deliveries = [Delivery { id: 2, at: march("3 01:00"), litres: 300 }]
  tab = open_with(desk, after: 4h)
  expect runs_shown(tab)[0].ends_with("| 227 L | ")
  lines = forms(tab)[2].lines()
  expect lines[1] == "Run 1,2027-03-01 11:50,2027-03-01 14:30,12:00–14:30,160,227,,,"
  expect lines[3].starts_with("Short,2027-03-01 22:11,2027-03-02 15:00,,,,,,Below")
  expect lines[5].starts_with("Order,2027-03-02 15:00,2027-03-02 15:45,,,,1454,,")
  expect lines[7].starts_with("Delivery,2027-03-03 01:00,2027-03-03 01:00,,,,227,,")
}

test "the plan follows the page's clock" {
  tab = open_with(read_desk(), after: 315m)
  expect notes_shown(tab)[0] == "Order. 981 L by Mon 1 Mar 16:15, for Tue 2 Mar 16:15 to 17:00."
  wait(1m)
  expect notes_shown(tab)[..2] == [
    "Short. Below the reserve from Tue 2 Mar 22:24 until Wed 3 Mar 08:00.",
    "Order. 1,435 L by Tue 2 Mar 08:00, for Wed 3 Mar 08:00 to 08:45.",
  ]
  expect tab.has_text(css(".basis"), "Planned on Mon 1 Mar 16:16.")
}

// A sheet of Friday alone, with a reading of 1,200 L from 08:00. It looks as far as Tuesday at
// 08:00.
fn friday_desk(notice_ends: Str = "further notice") -> Desk {
  var desk = week_desk()
  desk.notices[0].text = "Stage 3 from 00:00 today until {notice_ends}."
  (desk.first_day, desk.day_count) = (desk.first_day + 4, 1)
  desk.reading = TankReading { at: march("5 08:00"), litres: 1200 }
  desk
}

fn open_friday_at(hour: Int, desk: Desk) -> BrowserTab {
  open_with(desk, after: 1m * (march("5 00:00") + hour * 60 - march("1 11:00")))
}

// Every form has the Short as a row and as a warning, and nothing to order.
fn expect_only_short(tab: BrowserTab, short: Str) {
  for text in forms(tab) {
    expect text.contains("The diesel runs short. {short}")
      and text.split_text(short).list().size == 3
    expect text.contains("none to order") or text.contains("To order: 0 L.")
  }
}

test "booking Monday's order leaves the weekend's Short on every form, and after a reload" {
  set_time_limit(120s)
  tab = open_friday_at(9, friday_desk())
  short = "Below the reserve from Sat 6 Mar 20:24 until Mon 8 Mar 08:00. Empty at Sun 7 Mar 10:35."
  expect notes_shown(tab)
    == ["Short. {short}", "Order. 1,500 L by Fri 5 Mar 17:00, for Mon 8 Mar 08:00 to 08:45."]
  expect warnings_shown(tab).has("The diesel runs short. {short}")
  tab.click("Book Mon 8 Mar 08:00")
  delivery = "1,500 L on Mon 8 Mar 08:00."
  for _ in 0..2 {
    expect notes_shown(tab) == ["Short. {short}", "Delivery. {delivery}"]
    expect runs_shown(tab).size == 2 and forms(tab).all(text => text.contains(delivery))
    expect_only_short(tab, short)
    tab.reload()
  }
}

test "so does letting that order's deadline go by" {
  set_time_limit(120s)
  tab = open_friday_at(17, friday_desk())
  expect notes_shown(tab).size == 2
  wait(1m)
  short = "Below the reserve from Sat 6 Mar 20:24 until Tue 9 Mar 10:30. Empty at Sun 7 Mar 10:35. "
    + "Restoring it takes an order that's due after these days: "
    + "1,500 L by Mon 8 Mar 10:30, for Tue 9 Mar 10:30 to 11:15."
  expect notes_shown(tab) == ["Short. {short}"]
  expect_only_short(tab, short)
}

const may_not_last = "The diesel may not last"

test "unknown time past the sheet's days is warned of on every form, unless there's no reading" {
  set_time_limit(120s)
  desk = friday_desk(notice_ends: "05:00 on 6 March")
  tab = open_friday_at(9, desk)
  expect runs_shown(tab).size == 2 and notes_shown(tab) == []
  for text in forms(tab) {
    expect text.contains("{may_not_last}: outages are unknown from Sat 6 Mar 05:00.")
    expect text.contains("none to order") or text.contains("To order: 0 L.")
  }

  expect forms(open_with(Desk { ..desk, reading: none })).all(it => not it.contains(may_not_last))
}

const lower_level =
  "The level may be lower than shown, since some time since the reading is unknown"

test "time since the reading that's unknown, or not in the table, is warned of on every form" {
  set_time_limit(120s)
  var desk = read_desk()
  desk.reading = TankReading { at: at(each("2027-02-28 18:00", "2027-01-29 00:00")), litres: 1200 }
  expect forms(open_with(desk)).all(text => text.contains(lower_level))

  desk.add_notice(at("2027-01-28 00:00"), "Stage 9 from 00:00 today until further notice.")
  expect warnings_shown(open_with(desk)).any(it => it.starts_with(lower_level))
  desk.add_notice(at("2027-01-28 01:00"), "Loadshedding is suspended until further notice.")
  expect not warnings_shown(open_with(desk)).any(it => it.starts_with(lower_level))
}

test "a reading that's too old gives no levels or orders, and every form asks for a new one" {
  var desk = read_desk()
  desk.reading = TankReading { at: at("2027-01-28 23:59"), litres: 1200 }
  tab = open_with(desk)
  expect runs_shown(tab).count(it => it.ends_with("| 227 L | ")) == 15 and notes_shown(tab) == []
  for text in forms(tab) {
    expect text.contains("A new reading is needed.") and not text.contains(lower_level)
    expect text.contains("orders need a new reading") or text.contains("To order: unknown.")
  }
}

test "without a reading, deliveries and the supplier's terms change nothing" {
  var desk = week_desk()
  before = forms(open_with(desk))[1]
  desk.deliveries = [Delivery { id: 2, at: march("2 10:00"), litres: 500 }]
  desk.supplier.weekdays = [7]
  expect forms(open_with(desk))[1] == before
}

test "what was saved before there were readings opens without one" {
  tab = open_blank_tab()
  tab.store(
    :local,
    "desk",
    `{"table":"Day 1 2\nStage 1\n14:00-16:30 7 1","area":7,"includes_lower":true,`
      + `"notices":[{"id":1,"issued":30064320,"text":"Stage 1 until further notice"}],"next_id":2,`
      + `"generator":{"rate":120.0,"tank":{"capacity":1000,"reserve":100,"level":400},"join":30,`
      + `"warm_up":10},"first_day":20878,"day_count":1}`,
  )
  tab.visit("/")
  expect runs_shown(tab)
    == ["Run 1 | Mon 1 Mar 13:50 | 16:30 | 14:00–16:30 | 2 h 40 min | 320 L | 680 L"]
  expect notes_shown(tab) == ["Refuel. Add 600 L to fill the tank, before Mon 1 Mar 13:50."]
}

test "every form says what cool-down the stops include" {
  var desk = week_desk()
  desk.generator.cool_down = 15
  for text in forms(open_with(desk)) {
    expect text.contains(
      "Starts include 10 min of warm-up. Stops include 15 min of cool-down. Fuel "
    )
  }
}

test "what was saved before there was a cool-down opens with none, and its copy names none" {
  saved = json.encode(week_desk()).replace(`,"cool_down":0`, "")
  expect not saved.contains("cool")
  tab = open_blank_tab()
  tab.store(:local, "desk", saved)
  tab.visit("/")
  expect tab.value("Cool-down minutes") == "0"
  expect totals_shown(tab).contains("in 15 runs | 3,405 L")
  expect not forms(tab)[1].lower_ascii().contains("cool")
}

test "with a reading, moving the first day keeps the levels, and doesn't ask for one" {
  tab = open_with(read_desk())
  tab.type("First day", "2027-03-03")
  tab.click("Go")
  expect runs_shown(tab)[0].ends_with("| 1,046 L") and tab.count(css(".toast")) == 0
}
