import test_tabs { css }
import ../helpers { notes_shown, open_with, read_desk }

with test_tabs

const usual_terms =
  "Mon, Tue, Wed, Thu, Fri, 08:00 to 17:00. Order 24 h ahead. A fill takes 45 min."

test "a supplier that opens on Saturday leaves no Short" {
  tab = open_with(read_desk())
  expect tab.texts(css(".terms")) == [usual_terms] and tab.count(css(".kind-short")) == 1
  tab.click("Edit supplier")
  tab.click("Saturday")
  tab.click("Save supplier")
  expect notes_shown(tab)[2..] == [
    "Order. 908 L by Fri 5 Mar 16:15, for Sat 6 Mar 16:15 to 17:00.",
    "Order. 1,135 L by Sat 6 Mar 17:00, for Mon 8 Mar 16:15 to 17:00.",
  ]
}

test "the hours, the lead time and the length of a fill are saved and used" {
  tab = open_with(read_desk())
  tab.click("Edit supplier")
  tab.type("Opens", "09:30")
  tab.type("Closes", "10:00")
  tab.type("Lead time, hours", "2")
  tab.type("Minutes for a fill", "30")
  tab.click("Save supplier")
  tab.reload()
  expect tab.texts(css(".terms"))
    == ["Mon, Tue, Wed, Thu, Fri, 09:30 to 10:00. Order 2 h ahead. A fill takes 30 min."]

  // Tuesday's fill had to be ordered by 10:00 today.
  expect notes_shown(tab)[1] == "Order. 1,435 L by Tue 2 Mar 10:00, for Wed 3 Mar 09:30 to 10:00."
}

test "terms that leave no room for a fill, or are out of range, can't be saved" {
  tab = open_with(read_desk())
  for (field, text, why) in [
    ("Closes", "08:30", "These hours leave no room for a fill within one day."),
    ("Opens", "22:00", "These hours leave no room for a fill within one day."),
    ("Lead time, hours", "0", "The lead time has to be 1 to 72 hours."),
    ("Lead time, hours", "73", "The lead time has to be 1 to 72 hours."),
    ("Minutes for a fill", "4", "A fill has to take 5 to 240 minutes."),
    ("Minutes for a fill", "241", "A fill has to take 5 to 240 minutes."),
  ] {
    tab.click("Edit supplier")
    tab.type(field, text)
    expect tab.is_visible(why) and tab.is_disabled("Save supplier")
    tab.click("Cancel")
  }

  tab.click("Edit supplier")
  for day in clock.weekday_names[..5] { tab.click(day) }
  expect tab.is_visible("Choose at least one weekday.") and tab.is_disabled("Save supplier")
  tab.click("Cancel")
  expect tab.texts(css(".terms")) == [usual_terms]
}
