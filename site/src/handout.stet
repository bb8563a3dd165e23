// The sheet as text to send to the shift, and as a spreadsheet. Both keep its blind times and its
// warnings.
import csv
import ./comparison { Comparison, change_text, verdict_text }
import ./rows { Row, litres_text }
import ./rules/clock
import ./rules/setup { Setup }
import ./rules/sheet { Sheet }

// "Area 7, Mon 1 Mar to Sun 7 Mar 2027"
pub fn title(setup: Setup) -> Text {
  last = setup.first_day + setup.day_count - 1
  first = if setup.day_count > 1 { "{clock.day_text(setup.first_day)} to " } else { "" }
  "Area {setup.area}, {first}{clock.day_text(last)} {clock.date_of(last).year}"
}

// What a reader who can't see the inputs needs to know about them.
pub fn basis(sheet: Sheet, newest_issued: Int?) -> Text {
  generator = sheet.setup.generator
  notice =
    newest_issued.map(it => "As of the notice of {clock.moment_text(it)}.") else "No notices."
  stops = if generator.cool_down > 0 {
    "Stops include {generator.cool_down} min of cool-down. "
  } else {
    ""
  }

  "{notice} Times are SAST. Starts include {generator.warm_up} min of warm-up. {stops}"
    + "Fuel assumes {generator.rate} L/h, from {start_text(sheet)}"
}

fn start_text(sheet: Sheet) -> Text {
  forecast =
    sheet.forecast() else return "{litres_text(sheet.setup.generator.tank.level)} in the tank."
  (reading, now) = (forecast.reading(), forecast.planned_at())
  "a reading of {litres_text(reading.litres)} on {clock.moment_text(reading.at)}. "
    + "Planned on {clock.moment_text(now)}."
}

pub fn as_text(sheet: Sheet, notes: [Text], last_change: Comparison?) -> Text {
  paragraphs: List<List<Text>> = [
    [heading(sheet)] + notes,
    rows.list(sheet).map(row_text),
    [fuel_text(sheet)],
    change_lines(last_change),
  ]
  paragraphs.filter(lines => not lines.is_empty()).map(lines => lines.join("\n")).join("\n\n")
}

fn heading(sheet: Sheet) -> Text { "Generator run sheet: {title(sheet.setup)}" }

fn fuel_text(sheet: Sheet) -> Text {
  burned = "Fuel burned: {litres_text(sheet.litres_burned())}."
  if sheet.needs_new_reading() { return "{burned} To order: unknown." }
  "{burned} To {fuel_verb(sheet)}: {litres_text(sheet.litres_added())}."
}

pub fn fuel_verb(sheet: Sheet) -> Str {
  if sheet.plan() is none { "add" } else { "order" }
}

fn change_lines(last_change: Comparison?) -> List<Text> {
  change = last_change else return []
  var lines: List<Text> = ["Since the previous notice: {change.summary()}"]
  lines.extend(change.changes.map(it => "{verdict_text(it.verdict)}: {change_text(it)}"))
  if change.fuel_news != "" { lines.push(change.fuel_news) }
  lines
}

fn row_text(row: Row) -> Text {
  if row.kind != :run { return "{row.title()}: {row.note}" }
  times = "start {clock.moment_text(row.from)}, stop {clock.later_text(row.to, row.from)}"
  "{row.title()}: {times}. Grid off {row.outages.join(", ")}. Burns {litres_text(row.litres)}."
}

const csv_columns: List<Text> = [
  "What", "From (SAST)", "To (SAST)", "Grid off", "Minutes running", "Litres burned",
  "Litres added", "Litres left", "Note",
]

pub fn as_csv(sheet: Sheet, notes: [Text], last_change: Comparison?) -> Text {
  var writer = csv.Writer.for_people(',')
  writer.write_row(csv_columns)
  for row in rows.list(sheet) { writer.write_row(cells(row)) }
  for note in notes + [heading(sheet), fuel_text(sheet)] + change_lines(last_change) {
    writer.write_row(["Note", "", "", "", "", "", "", "", note])
  }

  writer.take_text()
}

fn cells(row: Row) -> List<Text> {
  left = row.left.map(litres => "{litres}") else ""
  figures: List<Text> = match row.kind {
    :run => [row.outages.join(", "), "{row.to - row.from}", "{row.litres}", "", left]
    :refuel | :top_up | :order | :delivery => ["", "", "", "{row.litres}", ""]
    :short | :unknown | :unlisted => ["", "", "", "", ""]
  }

  [row.title(), stamp(row.from), stamp(row.to)] + figures + [row.note]
}

fn stamp(minute: Int) -> Text {
  "{clock.date_of(clock.day_of(minute))} {clock.time_text(minute)}"
}
