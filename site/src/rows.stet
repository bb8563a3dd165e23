// Puts a sheet into words, as one list in time order: its runs, its refuelling and its gaps.
import fields
import ./rules/clock
import ./rules/fuel
import ./rules/sheet { Sheet }
import ./rules/spans { Span }

pub table Kind | label: Str {
  run          | "Run"
  refuel       | "Refuel"
  top_up       | "Refuel while running"
  unknown      | "Unknown"
  unlisted     | "Not in the table"
}

// A row that isn't a run has a `note` in place of the figures that follow it.
pub data Row {
  kind: Kind,
  from: Int,
  to: Int,
  note: Text = "",
  litres: Int = 0,
  number: Int = 0,
  outages: List<Text> = [],
  left: Int = 0,
}

pub Row is fields.Fields

pub fn Row.id(self) -> Text { "{@kind.name} {@from}" }

pub fn Row.title(self) -> Text {
  if @kind == :run { "Run {@number}" } else { @kind.label }
}

pub fn litres_text(litres: Int) -> Text { "{litres.with_commas()} L" }

pub fn list(sheet: Sheet) -> List<Row> {
  var rows = List<Row>()
  for index, step in sheet.fuel {
    if step.added_before > 0 { rows.push(refuel_row(sheet, index)) }
    rows.push(run_row(sheet, index))
    if step.added_during > 0 { rows.push(top_up_row(sheet, index)) }
  }

  for span in sheet.unknown { rows.push(gap_row(:unknown, span, "No stage is announced")) }
  for span in sheet.unlisted {
    rows.push(gap_row(:unlisted, span, "The table lacks rows for the stage or the day"))
  }

  // The sort is stable, so a refuelling stays just above the run that it's for.
  rows.sorted_by(row => row.from)
}

fn run_row(sheet: Sheet, index: Size) -> Row {
  (run, step) = (sheet.runs[index], sheet.fuel[index])
  Row {
    kind: :run,
    from: run.from,
    to: run.to,
    litres: step.burned,
    number: index + 1,
    outages: sheet.outages_in(run).map(clock.times_text),
    left: step.left,
  }
}

fn refuel_row(sheet: Sheet, index: Size) -> Row {
  (due, litres) = (sheet.runs[index].from, sheet.fuel[index].added_before)
  after = if index > 0 { "after run {index} and " } else { "" }
  note = "Add {litres_text(litres)} to fill the tank, {after}before {clock.moment_text(due)}."
  Row { kind: :refuel, from: due, to: due, note, litres }
}

fn top_up_row(sheet: Sheet, index: Size) -> Row {
  (run, step, generator) = (sheet.runs[index], sheet.fuel[index], sheet.setup.generator)
  due = run.from + fuel.minutes_above_reserve(step.at_start, generator.tank, generator.rate)
  note = "A full tank won't last run {index + 1}. Add {litres_text(step.added_during)} as it runs, "
    + "starting by {clock.moment_text(due)}."
  Row { kind: :top_up, from: due, to: run.to, note, litres: step.added_during }
}

fn gap_row(kind: Kind, span: Span, what: Str) -> Row {
  note = "{what} from {clock.span_text(span)}. There may be outages that aren't listed."
  Row { kind, from: span.from, to: span.to, note }
}
