import test_tabs { css }
import ../helpers { drawn_minutes, notes_shown, open_with, read_desk, runs_shown, small_desk }
import ../rules/diesel { Delivery }
import ../rules/helpers as times { march }

with test_tabs

test "the line falls in each run, jumps at a refuelling, and holds at the reserve in a top-up" {
  var desk = small_desk()
  desk.generator.join = 90
  tab = open_with(desk)
  tab.click("Tank level")

  // Each point is the minutes since Monday began, and the litres short of a full 1,000.
  expect tab.attribute(css(".tank polyline"), "points")
    == "0,200 830,200 830,0 1280,900 1470,900 "
      + "1790,900 1790,0 1950,320 2270,320 2430,640 4320,640"
  expect tab.attribute(css(".tank line"), "y1") == "900"
  expect tab.attribute(css(".tank .level + .blind"), "style")?.starts_with("left: 0%") == true
  expect tab.texts(css(".tank small")) == ["1,000 L", "100 L", "1 Mar", "2 Mar", "3 Mar"]
  expect tab.has_text(css(".tank-note"), "The lowest level is 100 L.")
}

test "with no runs the line is flat" {
  tab = open_with(small_desk())
  tab.click("Remove notice 1")
  tab.click("Tank level")
  expect tab.attribute(css(".tank polyline"), "points") == "0,200 4320,200"
}

test "with a reading, the line starts there, stops at 0, and jumps at each delivery and fill" {
  var desk = read_desk(litres: 500)
  desk.day_count = 1
  desk.deliveries = [Delivery { id: 2, at: march("1 21:00"), litres: 50 }]
  tab = open_with(desk)
  tab.click("Tank level")

  // It goes on as far as the sheet looks, which is 08:00 on Wednesday. A full tank is 1,500 L.
  expect tab.attribute(css(".tank polyline"), "points")
    == "480,1000 710,1000 870,1227 1190,1227 1260,1327 1260,1277 1350,1404 "
      + "1670,1404 1738,1500 1830,1500 2100,1500 2100,0 2630,0 2790,227 3110,227 3270,454 "
      + "3360,454"
  expect tab.attribute(css(".tank polygon"), "points")?.starts_with("480,1500 480,1000 ") == true
  expect tab.has_text(css(".tank-note"), "The lowest level is 0 L.")
  expect tab.texts(css(".tank .day")) == ["1 Mar", "2 Mar", "3 Mar"]
}

test "a reading from before the first day gives the level that the line starts at" {
  var desk = read_desk()
  (desk.first_day, desk.day_count) = (desk.first_day + 2, 2)
  tab = open_with(desk)
  tab.click("Tank level")
  expect tab.attribute(css(".tank polyline"), "points")?.starts_with("0,227 230,227 390,454 ")
    == true
}

test "a reading from just after the sheet's days is drawn as far as the sheet looks" {
  var desk = read_desk()
  desk.first_day -= 7
  tab = open_with(desk)
  tab.click("Tank level")
  expect tab.attribute(css(".tank polyline"), "points")
    == "10560,300 10790,300 10950,527 11270,527 11430,754 11750,754 11910,981 12000,981"
}

test "a reading that's too old, or later than the sheet looks, draws no line" {
  var desk = read_desk()
  desk.first_day += each(32, -10)
  tab = open_with(desk)
  tab.click("Tank level")
  expect tab.texts(css(".tank-note")) == ["The reading gives no levels for these days."]
  expect tab.count(css(".tank")) == 0
}

// A week's sheet from Monday looks as far as 08:00 on Tuesday the 9th.
const week_and_more = 8 * 1440 + 480

test "unknown time past the sheet's days is hatched, and has no row" {
  var desk = read_desk()
  tab = open_with(desk)
  tab.click("Tank level")
  expect tab.count(css(".tank .blind")) == 0
  (runs, notes) = (runs_shown(tab), notes_shown(tab))

  desk.notices[0].text = "Stage 3 from 00:00 today until 12:00 on 8 March."
  ended = open_with(desk)
  ended.click("Tank level")
  expect runs_shown(ended) == runs and notes_shown(ended) == notes
  expect ended.attribute(css(".tank svg"), "viewBox") == "0 0 {week_and_more} 1500"
  expect drawn_minutes(ended, ".tank .blind", width: week_and_more)
    == (7 * 1440 + 720, week_and_more)
}

test "so is time that's not in the table, from the sheet's days to the chart's end" {
  var desk = read_desk()
  desk.add_notice(march("1 10:00"), "Stage 9 from 12:00 on Sunday until further notice.")
  tab = open_with(desk)
  tab.click("Tank level")
  expect drawn_minutes(tab, ".tank .blind", width: week_and_more) == (6 * 1440 + 720, week_and_more)
}
