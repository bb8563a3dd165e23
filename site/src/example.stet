// A made-up site, which the page opens with. Its notices are dated from the day of the visit.
import ./desk { Desk, Notice }
import ./rules/clock
import ./rules/fuel { Tank }
import ./rules/setup { Generator }

// How far round the 16 areas each stage is from the first.
const stage_offsets = [0, 8, 12, 4, 1, 10, 13, 6]

pub const table: Text = write_table()

fn write_table() -> Text {
  days = List.filled_by(16, i => if i < 15 { "{i + 1}/{i + 17}" } else { "16" })
  var lines: List<Text> = [write_row("Day", days)]
  for index, offset in stage_offsets {
    lines.push("\nStage {index + 1}")
    for slot in 0..12 {
      times = "{clock.time_text(slot * 120)}-{clock.time_text(slot * 120 + 150)}"
      areas = List.filled_by(16, day => "{(day * 12 + day / 4 + slot + offset) % 16 + 1}")
      lines.push(write_row(times, areas))
    }
  }

  lines.join("\n")
}

fn write_row(label: Str, cells: [Text]) -> Text {
  label.pad_end(11) + cells.map(cell => cell.pad_start(6)).join("")
}

const generator = Generator {
  rate: 85,
  tank: Tank { capacity: 1500, reserve: 300, level: 1200 },
  join: 90,
  warm_up: 10,
}

pub fn desk_for(today: Int) -> Desk {
  Desk {
    table,
    area: 7,
    includes_lower: true,
    notices: notices(today),
    next_id: 3,
    generator,
    first_day: today,
  }
}

fn notices(today: Int) -> List<Notice> {
  first = "Stage 3 loadshedding will be implemented from 22:00 today until 05:00 on "
    + "{weekday(today + 4)}. Thereafter, Stage 2 until 16:00 on {weekday(today + 5)}."
  second = "Due to further breakdowns, Stage 6 will be implemented from 16:00 today until 05:00 on "
    + "{weekday(today + 2)}. Loadshedding will be suspended from 05:00 until 22:00 on {weekday(today + 3)}."
  [
    Notice { id: 1, issued: clock.midnight(today - 1) + 15 * 60, text: first, is_example: true },
    Notice { id: 2, issued: clock.midnight(today), text: second, is_example: true },
  ]
}

fn weekday(day: Int) -> Text { clock.weekday_names[clock.date_of(day).weekday() - 1] }

// Says what's still the example's, so that it's never taken for real. It's empty if nothing is.
pub fn warning_for(desk: Desk) -> Text {
  var parts = List<Text>()
  if desk.table == table { parts.push("table") }
  if desk.notices.any(notice => notice.is_example) { parts.push("notices") }
  if parts.is_empty() { "" } else { "This uses the made-up example's {parts.join(" and ")}." }
}

// Takes out the example's table and notices, and keeps whatever was pasted beside them.
pub fn remove_from(edit desk: Desk) {
  if desk.table == table {
    (desk.table, desk.area, desk.includes_lower) = ("", none, none)
  }

  desk.notices.retain(notice => not notice.is_example)
}

pub fn has_its_fuel(other: Generator) -> Bool {
  other.rate == generator.rate and other.tank == generator.tank
}
