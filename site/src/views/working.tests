import test_tabs { css, role }
import ../helpers { drawn_minutes, open_with, paste_notice, small_desk }

with test_tabs

test "the steps show each notice, and which of the area's slots are shed" {
  tab = open_with(small_desk())
  paste_notice(tab, "Stage 1 from 17:00 to 19:00")
  tab.click("Step by step")
  expect tab.texts(css(".working .chart-row > span")) == [
    "", "Notice 1", "Notice 2", "Stage", "Stage 1 list", "Stage 2 list", "Grid off", "Generator",
  ]
  expect drawn_minutes(tab, ".notice-lane .shade-1") == (17 * 60, 19 * 60)
  expect drawn_minutes(tab, ".outcome .shade-1") == (17 * 60, 19 * 60)

  // The Stage 2 slot is listed from 18:00, and is shed once Stage 2 comes back at 19:00.
  expect drawn_minutes(tab, ".slot-lane + .slot-lane .listed") == (18 * 60, 20 * 60 + 30)
  expect drawn_minutes(tab, ".slot-lane + .slot-lane .outage") == (19 * 60, 20 * 60 + 30)
  expect drawn_minutes(tab, ".grid-off .outage:nth-of-type(2)") == (19 * 60, 20 * 60 + 30)
}

test "the last step draws the cool-down and says how long it is, if there is one" {
  tab = open_with(small_desk())
  tab.click("Step by step")
  expect not tab.has_text(css(".working"), "cools down")
  tab.type("Cool-down minutes", "15")
  expect tab.has_text(
    css(".working"),
    "early. It then cools down for 15 min after its last outage.",
  )
  expect drawn_minutes(tab, ".working .running:first-child") == (13 * 60 + 50, 16 * 60 + 45)
}

test "an unannounced day sheds nothing, and a day that leaves the sheet isn't kept" {
  tab = open_with(small_desk())
  tab.click("Step by step")
  tab.click("Wed 3 Mar")
  expect tab.count(css(".working .listed")) == 2 and tab.count(css(".working .outage")) == 0
  tab.type("Days", "2")
  expect tab.texts(css(".days [aria-pressed=true]")) == ["Mon 1 Mar"]
}

test "a lower stage's slots stay hollow if stages don't include the lower ones" {
  var desk = small_desk()
  desk.includes_lower = false
  tab = open_with(desk)
  tab.click("Step by step")
  expect drawn_minutes(tab, ".slot-lane .outage") == (18 * 60, 20 * 60 + 30)
}

test "the keyboard can find out when a slot is listed" {
  tab = open_with(small_desk())
  tab.click("Step by step")
  tab.focus("Wed 3 Mar")
  for _ in 0..4 { tab.press("tab") }
  expect tab.texts(role(:tooltip)) == ["Listed under Stage 1: Mon 1 Mar 14:00 to 16:30"]
}

test "every bar with a tooltip takes the focus, but for the runs, which the sheet lists" {
  tab = open_with(small_desk())
  tab.click("Step by step")
  bars = ".working [data-tip]:not([data-tip^=Run])"
  expect tab.count(css(bars)) > 0
  expect tab.count(css("{bars}[tabindex='0']")) == tab.count(css(bars))
}
