// Puts a sheet into words, as one list in time order: its runs, its refuelling and its gaps.
import fields
import ./rules/clock
import ./rules/sheet { Sheet }
import ./rules/spans { Span }

pub table Kind | label: Str {
  run          | "Run"
  refuel       | "Refuel"
  top_up       | "Refuel while running"
  unknown      | "Unknown"
  unlisted     | "Not in the table"
}

// A row that isn't a run has a `note` in place of the figures that follow it.
pub data Row {
  kind: Kind,
  from: Int,
  to: Int,
  note: Text = "",
  litres: Int = 0,
  number: Int = 0,
  outages: List<Text> = [],
  left: Int = 0,
}

pub Row is fields.Fields

pub fn Row.id(self) -> Text { "{@kind.name} {@from}" }

pub fn Row.title(self) -> Text {
  if @kind == :run { "Run {@number}" } else { @kind.label }
}

pub fn litres_text(litres: Int) -> Text { "{litres.with_commas()} L" }

// The row is one of those for the run at `index`, and has that run's times and litres.
spec fn is_for(row: Row, kind: Kind, sheet: Sheet, index: Int) -> Bool {
  spec run = sheet.runs[index]
  spec step = sheet.fuel[index]
  row.kind == kind and match kind {
    :run => (row.from, row.to, row.litres, row.left) == (run.from, run.to, step.burned, step.left)
    :refuel => step.added_before > 0
      and (row.from, row.to, row.litres) == (run.from, run.from, step.added_before)
    :top_up => step.top_up_by == row.from and (row.to, row.litres) == (run.to, step.added_during)
    :unknown | :unlisted => false
  }
}

spec fn has_rows_for(rows: [Row], sheet: Sheet, index: Int) -> Bool {
  spec step = sheet.fuel[index]
  (any row in rows { is_for(row, :run, sheet, index) })
    and (step.added_before <= 0 or any row in rows { is_for(row, :refuel, sheet, index) })
    and (step.top_up_by is none or any row in rows { is_for(row, :top_up, sheet, index) })
}

spec fn is_gap(row: Row, kind: Kind, span: Span) -> Bool {
  (row.kind, row.from, row.to) == (kind, span.from, span.to)
}

pub fn list(sheet: Sheet) -> List<Row> {
  // Every run, refuelling and gap has its row.
  claim every index in 0..sheet.runs.size { has_rows_for(result, sheet, index) }
  claim every span in sheet.unknown {
    any row in result { is_gap(row, :unknown, span) }
  }

  claim every span in sheet.unlisted {
    any row in result { is_gap(row, :unlisted, span) }
  }

  // No row is for anything else, and they're in time order.
  claim every row in result {
    match row.kind {
      :unknown => any span in sheet.unknown { is_gap(row, :unknown, span) }
      :unlisted => any span in sheet.unlisted { is_gap(row, :unlisted, span) }
      else => any index in 0..sheet.runs.size { is_for(row, row.kind, sheet, index) }
    }
  }

  claim every i in 1..result.size { result[i - 1].from <= result[i].from }

  var rows = List<Row>()
  for index in 0..sheet.runs.size {
    // The runs so far have their rows, which saves the prover a long search.
    invariant every done in 0..index { has_rows_for(rows, sheet, done) }

    step = sheet.fuel[index]
    if step.added_before > 0 { rows.push(refuel_row(sheet, index)) }
    rows.push(run_row(sheet, index))
    if step.top_up_by is some(due) { rows.push(top_up_row(sheet, index, due)) }
  }

  spec for_runs = rows
  for span in sheet.unknown { rows.push(gap_row(:unknown, span, "No stage is announced")) }
  for span in sheet.unlisted {
    rows.push(gap_row(:unlisted, span, "The table lacks rows for the stage or the day"))
  }

  // Neither the gaps nor the sort takes a run's rows away.
  prove every row in for_runs { rows.has(row) }

  // The sort is stable, so a refuelling stays just above the run that it's for.
  in_order = rows.sorted_by(row => row.from)
  prove every row in for_runs { in_order.has(row) }
  in_order
}

fn run_row(sheet: Sheet, index: Size) -> Row {
  (run, step) = (sheet.runs[index], sheet.fuel[index])
  Row {
    kind: :run,
    from: run.from,
    to: run.to,
    litres: step.burned,
    number: index + 1,
    outages: sheet.outages_in(run).map(clock.times_text),
    left: step.left,
  }
}

fn refuel_row(sheet: Sheet, index: Size) -> Row {
  (due, litres) = (sheet.runs[index].from, sheet.fuel[index].added_before)
  after = if index > 0 { "after run {index} and " } else { "" }
  note = "Add {litres_text(litres)} to fill the tank, {after}before {clock.moment_text(due)}."
  Row { kind: :refuel, from: due, to: due, note, litres }
}

fn top_up_row(sheet: Sheet, index: Size, due: Int) -> Row {
  (run, step) = (sheet.runs[index], sheet.fuel[index])
  note = "A full tank won't last run {index + 1}. Add {litres_text(step.added_during)} as it runs, "
    + "starting by {clock.moment_text(due)}."
  Row { kind: :top_up, from: due, to: run.to, note, litres: step.added_during }
}

fn gap_row(kind: Kind, span: Span, what: Str) -> Row {
  note = "{what} from {clock.span_text(span)}. "
    + "There may be outages that aren't listed, and one may run on past the end."
  Row { kind, from: span.from, to: span.to, note }
}
