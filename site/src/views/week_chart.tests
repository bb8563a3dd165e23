import test_tabs { css, wait }
import ../helpers {
  drawn_minutes, notes_shown, open_with, read_desk, runs_shown, small_desk, week_desk,
}
import ../rules/helpers as times { march }

with test_tabs

test "the chart draws each day's stages, and a run on both sides of midnight" {
  tab = open_with(small_desk())
  tab.resize(1600, 900)
  expect tab.texts(css(".week .stages .bar")) == ["Unknown", "Stage 2", "Stage 2", "Unknown"]
  expect drawn_minutes(tab, ".week .today .shade-2") == (12 * 60, 24 * 60)
  expect drawn_minutes(tab, ".week .today .blind") == (0, 12 * 60)
  expect drawn_minutes(tab, ".week .running.runs-on") == (21 * 60 + 50, 24 * 60)
  expect drawn_minutes(tab, ".week .outage.runs-on") == (22 * 60, 24 * 60)
  expect drawn_minutes(tab, ".week .outage.from-before") == (0, 30)
  expect drawn_minutes(tab, ".week .today .refuel-mark").0 == 21 * 60 + 50
  expect tab.attribute(css(".week .running.runs-on"), "data-tip")
    == "Run 3: Mon 1 Mar 21:50 to Tue 00:30"
  expect drawn_minutes(tab, ".week .now").0 == 11 * 60

  // The half hour after midnight is too narrow for a label.
  expect tab.texts(css(".week .outage"))
    == ["14:00–16:30", "18:00–20:30", "22:00–00:30", "", "06:00–08:30", "14:00–16:30"]
}

test "a stage that the table lacks is hatched, and isn't called quiet" {
  var desk = small_desk()
  desk.notices[0].text = "Stage 3 from 10:00 until 20:00"
  tab = open_with(desk)
  expect drawn_minutes(tab, ".week .blind:has(span)") == (10 * 60, 20 * 60)
  expect tab.texts(css(".now-banner b")) == ["The table doesn't cover now."]
}

test "the banner follows the clock, in South African time wherever the device is" {
  tab = open_with(small_desk(), zone: "Asia/Tokyo")
  expect tab.texts(css(".now-banner > *")) == [
    "Unknown",
    "No stage is announced for now. Start the generator at 13:50, in 2 h 50 min.",
    "Mon 1 Mar 11:00 SAST",
  ]
  wait(175m + 10s)
  expect tab.texts(css(".now-banner p"))
    == ["No outage is due now. Keep the generator running until 16:30."]
  wait(5m)
  expect tab.texts(css(".now-banner p"))
    == ["Grid off until 16:30. Keep the generator running until 16:30."]
  wait(7h)
  expect tab.texts(css(".now-banner p"))
    == ["No outage is due now. Refuel, then start the generator at 21:50, in 50 min."]
}

test "the cool-down is drawn as part of its run, and the key names it" {
  var desk = small_desk()
  desk.generator.cool_down = 15
  tab = open_with(desk)
  expect drawn_minutes(tab, ".week .running.from-before") == (0, 45)
  expect drawn_minutes(tab, ".week .outage.from-before") == (0, 30)
  expect tab.texts(css(".legend li:has(.running)")) == ["Warm-up, cool-down, or a joined gap"]
}

test "the banner keeps the generator running while it cools" {
  var desk = week_desk()
  desk.generator.cool_down = 15
  tab = open_with(desk, after: 215m)
  expect tab.texts(css(".now-banner p"))
    == ["No outage is due now. Keep the generator running until 14:45."]
  wait(10m)
  expect tab.texts(css(".now-banner p"))
    == ["No outage is due now. Start the generator at 19:50, in 5 h 5 min."]
}

test "the banner says when what's known runs out before the next run" {
  var desk = small_desk()
  desk.notices[0].text = "Suspended until 12:00. Stage 1 on Tuesday."
  expect open_with(desk).texts(css(".now-banner p")) == [
    "No outage is due now. Start the generator at 23:50, in 12 h 50 min. Outages are unknown from 12:00.",
  ]
}

test "with a reading, the banner gives the next deadline, and asks for no refuelling" {
  tab = open_with(read_desk(), after: 315m)
  start = "No outage is due now. Start the generator at 19:50"
  expect tab.texts(css(".now-banner p")) == ["{start}, in 3 h 35 min. Order 981 L by 16:15."]
  wait(1m)
  expect tab.texts(css(".now-banner p")) == ["{start}, in 3 h 34 min. Order 1,435 L by Tue 08:00."]

  var desk = read_desk(litres: 1500)
  (desk.day_count, desk.generator.tank.level) = (1, 0)
  expect open_with(desk).texts(css(".now-banner p")) == ["{start}, in 3 h 34 min."]
}

test "with a reading, the chart marks the fills, and no refuelling" {
  var desk = read_desk()
  desk.day_count = 2
  tab = open_with(desk)
  expect drawn_minutes(tab, ".week .refuel-mark").0 == 16 * 60 + 15
  expect tab.attribute(css(".week .refuel-mark"), "data-tip")
    == "Order: 981 L by Mon 1 Mar 16:15, for Tue 2 Mar 16:15 to 17:00."
  expect tab.texts(css(".legend .diesel")) == ["Fill or delivery"]
}

test "two deliveries in the same minute each have a row and a mark, in the order of entry" {
  var desk = read_desk()
  for litres in [200, 400] { desk.add_delivery(march("1 10:00"), litres) }
  tab = open_with(desk)
  (first, second) = ("200 L on Mon 1 Mar 10:00.", "400 L on Mon 1 Mar 10:00. 300 L won't fit.")
  expect notes_shown(tab).filter(it => it.starts_with("Delivery"))
    == ["Delivery. {first}", "Delivery. {second}"]
  expect tab.count(css(".week .today .refuel-mark")) == 2
  expect tab.attribute(css(".week .today .refuel-mark:has(+ .refuel-mark)"), "data-tip")
    == "Delivery: {first}"
  expect tab.attribute(css(".week .today .refuel-mark + .refuel-mark"), "data-tip")
    == "Delivery: {second}"
  expect runs_shown(tab)[0].ends_with("| 1,273 L")
}
