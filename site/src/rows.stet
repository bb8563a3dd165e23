// Puts a sheet into words, as one list in time order: its runs, its fuel and its blind times.
import fields
import ./rules/clock
import ./rules/fuel { Fueling }
import ./rules/orders { Arrival, Order, Plan }
import ./rules/sheet { Sheet }
import ./rules/shorts { Short }
import ./rules/spans { Span }

pub table Kind | label: Str {
  run          | "Run"
  refuel       | "Refuel"
  top_up       | "Refuel while running"
  order        | "Order"
  delivery     | "Delivery"
  short        | "Short"
  unknown      | "Unknown"
  unlisted     | "Not in the table"
}

// A row that isn't a run has a `note` in place of the figures that follow it.
pub data Row {
  kind: Kind,
  from: Int,
  to: Int,
  note: Text = "",
  litres: Int = 0,
  run_number: Int? = none,
  delivery_id: Int? = none,
  outages: List<Text> = [],
  left: Int? = none,
}

pub Row is fields.Fields

// Only deliveries can be of one kind and in the same minute.
pub fn Row.id(self) -> Text { "{@kind.name} {@from} {@delivery_id else 0}" }

pub fn Row.title(self) -> Text {
  if @run_number is some(number) { "Run {number}" } else { @kind.label }
}

pub fn litres_text(litres: Int) -> Text { "{litres.with_commas()} L" }

// The row is one of those for the run at `index`, and has that run's times and litres.
spec fn is_for(row: Row, kind: Kind, sheet: Sheet, index: Int) -> Bool {
  spec run = sheet.runs[index]
  row.kind == kind and match (kind, sheet.fueling(index)) {
    (:run, _) => (row.from, row.to, row.litres, row.left)
      == (run.from, run.to, sheet.burned_in(run), sheet.left_by(index))
    (:refuel, some(step)) => step.added_before > 0
      and (row.from, row.to, row.litres) == (run.from, run.from, step.added_before)
    (:top_up, some(step)) =>
      step.top_up_by == row.from and (row.to, row.litres) == (run.to, step.added_during)
    else => false
  }
}

spec fn has_rows_for(rows: [Row], sheet: Sheet, index: Int) -> Bool {
  (any row in rows { is_for(row, :run, sheet, index) })
    and if sheet.fueling(index) is some(step) {
      (step.added_before <= 0 or any row in rows { is_for(row, :refuel, sheet, index) })
        and (step.top_up_by is none or any row in rows { is_for(row, :top_up, sheet, index) })
    }
}

spec fn has_times(row: Row, kind: Kind, span: Span) -> Bool {
  (row.kind, row.from, row.to) == (kind, span.from, span.to)
}

// The row is for one of the plan's deliveries, orders or Shorts, and has its times and litres.
spec fn is_from_plan(row: Row, plan: Plan) -> Bool {
  (any arrival in plan.arrivals { is_delivery(row, arrival) })
    or (any order in plan.orders { is_order(row, order) })
    or any short in plan.shorts { has_times(row, :short, short.span) }
}

spec fn is_delivery(row: Row, arrival: Arrival) -> Bool {
  (row.kind, row.from) == (Kind.delivery, arrival.delivery.at)
    and row.litres == arrival.delivery.litres - arrival.spare
}

spec fn is_order(row: Row, order: Order) -> Bool {
  has_times(row, :order, order.fill) and row.litres == order.litres
}

spec fn has_plan_rows(rows: [Row], plan: Plan) -> Bool {
  (every arrival in plan.arrivals {
    any row in rows { is_delivery(row, arrival) }
  })
    and (every order in plan.orders {
      any row in rows { is_order(row, order) }
    })
    and every short in plan.shorts {
      any row in rows { has_times(row, :short, short.span) }
    }
}

spec fn is_from_sheet(row: Row, sheet: Sheet) -> Bool {
  match row.kind {
    :unknown => any span in sheet.unknown { has_times(row, :unknown, span) }
    :unlisted => any span in sheet.unlisted { has_times(row, :unlisted, span) }
    :order | :delivery | :short => sheet.plan() is some(plan) and is_from_plan(row, plan)
    else => any index in 0..sheet.runs.size { is_for(row, row.kind, sheet, index) }
  }
}

pub fn list(sheet: Sheet) -> List<Row> {
  // Every run, refuelling, order, delivery, Short and blind time has its row.
  claim if sheet.plan() is some(plan) { has_plan_rows(result, plan) }
  claim every index in 0..sheet.runs.size { has_rows_for(result, sheet, index) }
  claim every span in sheet.unknown {
    any row in result { has_times(row, :unknown, span) }
  }

  claim every span in sheet.unlisted {
    any row in result { has_times(row, :unlisted, span) }
  }

  // No row is for anything else, and they're in time order.
  claim every row in result { is_from_sheet(row, sheet) }
  claim every i in 1..result.size { result[i - 1].from <= result[i].from }

  var rows = if sheet.plan() is some(plan) { plan_rows(plan) } else { List<Row>() }
  for_runs = run_rows(sheet)
  rows.extend(for_runs)

  // This saves the prover a long search.
  prove every row in rows { is_from_sheet(row, sheet) }
  for span in sheet.unknown {
    rows.push(blind_row(:unknown, span, "No stage is announced"))
  }

  for span in sheet.unlisted {
    rows.push(blind_row(:unlisted, span, "The table lacks rows for the stage or the day"))
  }

  // Neither the blind times nor the sort takes another row away.
  prove every row in for_runs { rows.has(row) }

  // The sort is stable, so fuel that comes as a run starts stays just above that run.
  in_order = rows.sorted_by(row => row.from)
  in_order
}

fn plan_rows(plan: Plan) -> List<Row> {
  claim has_plan_rows(result, plan)
  claim every row in result {
    row.kind is :order | :delivery | :short and is_from_plan(row, plan)
  }

  plan.arrivals.map(delivery_row)
    + plan.orders.map(order_row)
    + plan.shorts.map(short => short_row(short, plan))
}

fn run_rows(sheet: Sheet) -> List<Row> {
  claim every index in 0..sheet.runs.size { has_rows_for(result, sheet, index) }
  claim every row in result {
    any index in 0..sheet.runs.size { is_for(row, row.kind, sheet, index) }
  }

  var rows = List<Row>()
  for index in 0..sheet.runs.size {
    // The runs so far have their rows, which saves the prover a long search.
    invariant every done in 0..index { has_rows_for(rows, sheet, done) }

    (run, fueling) = (sheet.runs[index], sheet.fueling(index))
    if fueling is some(step) and step.added_before > 0 { rows.push(refuel_row(run, step, index)) }
    rows.push(run_row(sheet, index))
    if fueling is some(step) and step.top_up_by is some(due) {
      rows.push(top_up_row(run, step, index, due))
    }
  }

  rows
}

fn run_row(sheet: Sheet, index: Size) -> Row {
  run = sheet.runs[index]
  Row {
    kind: :run,
    from: run.from,
    to: run.to,
    litres: sheet.burned_in(run),
    run_number: index + 1,
    outages: sheet.outages_in(run).map(clock.times_text),
    left: sheet.left_by(index),
  }
}

fn refuel_row(run: Span, step: Fueling, index: Size) -> Row {
  (due, litres) = (run.from, step.added_before)
  after = if index > 0 { "after run {index} and " } else { "" }
  note = "Add {litres_text(litres)} to fill the tank, {after}before {clock.moment_text(due)}."
  Row { kind: :refuel, from: due, to: due, note, litres }
}

fn top_up_row(run: Span, step: Fueling, index: Size, due: Int) -> Row {
  note = "A full tank won't last run {index + 1}. Add {litres_text(step.added_during)} as it runs, "
    + "starting by {clock.moment_text(due)}."
  Row { kind: :top_up, from: due, to: run.to, note, litres: step.added_during }
}

fn order_row(order: Order) -> Row {
  note = "{litres_text(order.litres)} by {clock.moment_text(order.deadline)}, "
    + "for {clock.span_text(order.fill)}."
  Row { kind: :order, from: order.fill.from, to: order.fill.to, note, litres: order.litres }
}

// Its `litres` are those that fit.
fn delivery_row(arrival: Arrival) -> Row {
  (due, litres) = (arrival.delivery.at, arrival.delivery.litres)
  spare = if arrival.spare > 0 { " {litres_text(arrival.spare)} won't fit." } else { "" }
  Row {
    kind: :delivery,
    from: due,
    to: due,
    note: "{litres_text(litres)} on {clock.moment_text(due)}.{spare}",
    litres: litres - arrival.spare,
    delivery_id: arrival.delivery.id,
  }
}

fn short_row(short: Short, plan: Plan) -> Row {
  Row { kind: :short, from: short.span.from, to: short.span.to, note: short_text(short, plan) }
}

pub fn short_text(short: Short, plan: Plan) -> Text {
  (from, to) = (short.span.from, short.span.to)
  var text = "Below the reserve from {clock.moment_text(from)}"
  if to == plan.track.course.end() {
    text.add(", and not restored by {clock.moment_text(to)}.")
  } else if clock.day_of(to) == clock.day_of(from) {
    text.add(" until {clock.time_text(to)}.")
  } else {
    text.add(" until {clock.moment_text(to)}.")
  }

  if short.empty_at is some(time) { text.add(" Empty at {clock.moment_text(time)}.") }

  // No fuel may be counted on without a word of the order that brings it.
  if plan.later_orders.first_where(order => order.fill.from == to) is some(order) {
    text.add(" Restoring it takes an order that's due after these days: {order_row(order).note}")
  }

  text
}

fn blind_row(kind: Kind, span: Span, what: Str) -> Row {
  note = "{what} from {clock.span_text(span)}. "
    + "There may be outages that aren't listed, and one may run on past the end."
  Row { kind, from: span.from, to: span.to, note }
}
