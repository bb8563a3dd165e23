import test_tabs { css }
import ../helpers { open_with, paste_notice, small_desk }

with test_tabs

test "a notice that drops one run, shortens another and adds a third" {
  tab = open_with(small_desk())
  expect tab.count(css(".changes")) == 0
  paste_notice(tab, "Suspended until 15:00. Stage 1 from 17:00 to 21:00. Stage 1 on Wednesday.")
  expect tab.texts(css(".changes li span")) == [
    "Changed",
    "Mon 1 Mar 14:50 to 16:30, was 13:50–16:30",
    "Dropped",
    "Mon 1 Mar 17:50 to 20:30",
    "New",
    "Wed 3 Mar 17:50 to 20:30",
  ]
  expect tab.texts(css(".changes header > *"))
    == ["What notice 2 changed", "1 h less running, 120 L less fuel, 25 h less unknown."]
  expect tab.texts(css("tr.run td:first-child"))
    == ["Run 1 Changed", "Run 2", "Run 3", "Run 4", "Run 5 New"]
  expect tab.texts(css(".refuelling"))
    == ["The first refuelling is now due by Tue 2 Mar 05:50, not Mon 1 Mar 21:50."]
  expect tab.attribute(css(".week .ghost-run"), "data-tip") == "Dropped: Mon 1 Mar 17:50 to 20:30"
}

test "only the newest notice is compared, and with the same settings on both sides" {
  tab = open_with(small_desk())
  paste_notice(tab, "Stage 2 on Wednesday")
  expect tab.texts(css(".change-summary"))
    == ["5 h 20 min more running, 640 L more fuel, 24 h less unknown."]
  paste_notice(tab, "Stage 2 on Tuesday")
  tab.type("Warm-up minutes", "30")
  expect tab.texts(css(".changes header > *")) == ["What notice 3 changed", "No run has changed."]
  expect tab.count(css(".changes li")) == 0 and tab.count(css(".refuelling")) == 0
}
