import ../rules/helpers { at }
import ./plain_text

// Returns the day that the text names, in a notice of Friday 8 January 2027.
fn meant(text: Str) -> Text {
  today = clock.day_of(at("8 12:00"))
  words = plain_text.pieces(text, "")
  (name, used) = read(words) else return "not a day"
  expect used == words.size
  "{clock.date_of(name.resolve(today, today) else return "no such day")}"
}

test "each way of naming a day" {
  for text in ["tomorrow", "sat", "9 january", "9th of jan 2027", "jan 9", "saturday , 9 jan"] {
    expect meant(text) == "2027-01-09"
  }

  expect meant("2027/02/01") == "2027-02-01" and meant("01/02/2027") == "2027-02-01"
  expect meant("friday") == "2027-01-08" and meant("thursday") == "2027-01-14"
  expect meant("may") == "not a day"
}

test "a date with no year is the nearest one" { expect meant("31 december") == "2026-12-31" }

test "a date that doesn't exist, or isn't on its weekday, is refused" {
  for text in ["30 february", "monday 9 january", "9 jan 1027", "2027/13/01"] {
    expect meant(text) == "no such day"
  }
}
