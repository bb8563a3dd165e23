// A small site whose sheet can be worked out by hand. A page test starts at 11:00 on Monday 1 March
// 2027, South African time.
import json
import test_tabs { BrowserTab, css, open_blank_tab, wait }
import ./desk { Desk, Notice }
import ./example
import ./rules/clock
import ./rules/diesel { TankReading }
import ./rules/fuel { Tank }
import ./rules/helpers { at, march }
import ./rules/setup { Generator }

// Each stage ends with an empty row, so that the rows go round the clock.
pub const small_table = """
  Day          1  2  3
  Stage 1
  06:00-08:30  1  7  1
  14:00-16:30  7  1  1
  18:00-20:30  1  1  7
  22:00-00:30  7  1  1
  00:30-22:00  -  -  -
  Stage 2
  06:00-08:30  2  2  7
  14:00-16:30  2  7  2
  18:00-20:30  7  2  2
  22:00-00:30  2  2  2
  00:30-22:00  -  -  -
  """

// Area 7 is off on Monday 14:00-16:30, 18:00-20:30 and 22:00-00:30, and on Tuesday 06:00-08:30 and
// 14:00-16:30. The generator burns two litres a minute.
pub fn small_desk() -> Desk {
  text = "Stage 2 from 12:00 today until midnight on Tuesday."
  Desk {
    table: small_table,
    area: 7,
    includes_lower: true,
    notices: [Notice { id: 1, issued: at("2027-03-01 08:00"), text }],
    next_id: 2,
    generator: Generator {
      rate: 120,
      tank: Tank { capacity: 1000, reserve: 100, level: 800 },
      join: 30,
      warm_up: 10,
    },
    first_day: clock.day_of(at("2027-03-01 00:00")),
    day_count: 3,
  }
}

// The example's table and generator, for a week at Stage 3 from Monday 1 March. That's 15 runs.
pub fn week_desk() -> Desk {
  monday = at("2027-03-01 00:00")
  var desk = Desk { ..example.desk_for(clock.day_of(monday)), notices: [] }
  desk.add_notice(monday, "Stage 3 from 00:00 today until further notice.")
  desk
}

// That week, with a reading from 08:00 on Monday.
pub fn read_desk(litres: Int = 1200) -> Desk {
  Desk { ..week_desk(), reading: TankReading { at: march("1 08:00"), litres } }
}

// The example's table, without each stage's rows that start at these hours.
pub fn table_without(hours: [Int]) -> Text {
  starts = hours.map(hour => clock.time_text(hour * 60))
  example.table.lines().filter(line => not starts.any(it => line.starts_with(it))).join("\n")
}

pub fn open_with(
  desk: Desk,
  zone: Str = "Africa/Johannesburg",
  after: Duration = 0s,
) -> BrowserTab {
  tab = open_blank_tab()
  wait(after)
  tab.set_time_zone(zone)
  tab.store(:local, "desk", json.encode(desk))
  tab.visit("/")
  tab
}

// Opens that week with a second notice, which was issued on Monday at 11:00.
pub fn open_week_after(notice: Str) -> BrowserTab {
  var desk = week_desk()
  desk.add_notice(at("2027-03-01 11:00"), notice)
  open_with(desk)
}

pub fn changes_shown(tab: BrowserTab) -> List<Text> { tab.texts(css(".changes li span")) }

pub fn paste_notice(tab: BrowserTab, text: Str) {
  tab.click("Paste a notice")
  tab.type(css("textarea"), text)
  tab.click("Save notice")
}

pub fn outages_shown(tab: BrowserTab) -> List<Text> { tab.texts(css("tr.run td:nth-child(4)")) }

// Returns each run's row, with a bar between its cells.
pub fn runs_shown(tab: BrowserTab) -> List<Text> {
  tab.texts(css("tr.run td")).chunks(7).list().map(cells => cells.join(" | "))
}

pub fn notes_shown(tab: BrowserTab) -> List<Text> { tab.texts(css(".note-row p > span")) }

pub fn warnings_shown(tab: BrowserTab) -> List<Text> { tab.texts(css("main .warning-note")) }

pub fn totals_shown(tab: BrowserTab) -> Text { tab.texts(css(".totals dd")).join(" | ") }

// Reads back from a bar's style the minutes that it's drawn over, in a lane of this many.
pub fn drawn_minutes(tab: BrowserTab, selector: Str, width: Int = 1440) -> (Int, Int) {
  style = tab.attribute(css(selector), "style") else panic("a bar has a style")
  numbers = style.replace("%", " ").replace(":", " ").words().list().filter_map(it => it.to_float())
  scale = F64(width) / 100.0
  minutes = numbers.map(percent => (percent * scale).round().to_int() else panic("it's a number"))
  (minutes[0], minutes.sum())
}
