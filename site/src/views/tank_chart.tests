import test_tabs { css }
import ../helpers { open_with, small_desk }

with test_tabs

test "the line falls in each run, jumps at a refuelling, and holds at the reserve in a top-up" {
  var desk = small_desk()
  desk.generator.join = 90
  tab = open_with(desk)
  tab.click("Tank level")

  // Each point is the minutes since Monday began, and the litres short of a full 1,000.
  expect tab.attribute(css(".tank polyline"), "points")
    == "0,200 830,200 830,0 1280,900 1470,900 "
      + "1790,900 1790,0 1950,320 2270,320 2430,640 4320,640"
  expect tab.attribute(css(".tank line"), "y1") == "900"
  expect tab.attribute(css(".tank .level + .blind"), "style")?.starts_with("left: 0%") == true
  expect tab.texts(css(".tank small")) == ["1,000 L", "100 L", "1 Mar", "2 Mar", "3 Mar"]
  expect tab.has_text(css(".tank-note"), "The lowest level is 100 L.")
}

test "with no runs the line is flat" {
  tab = open_with(small_desk())
  tab.click("Remove notice 1")
  tab.click("Tank level")
  expect tab.attribute(css(".tank polyline"), "points") == "0,200 4320,200"
}
