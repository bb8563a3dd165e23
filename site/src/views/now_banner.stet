// Says what the grid and the generator are doing at this minute, and what comes next.
import ../rows { litres_text }
import ../rules/clock { duration_text, later_text }
import ../rules/sheet { Sheet }
import ./lanes { stage_shade, stage_text }

pub view NowBanner(sheet: Sheet, now: Int) {
  if not sheet.setup.period().has(now) { return }

  part = sheet.stretches.first_where(it => it.span.has(now)) else return

  <section class="now-banner" aria-label="Right now">
    <span class="chip shade shade-{stage_shade(part.stage)}">{stage_text(part.stage)}</span>
    <p>
      <b>{grid_text(sheet, now)}</b>
      " {generator_text(sheet, now)}{blind_text(sheet, now)}{deadline_text(sheet, now)}"
    </p>
    <time>"{clock.moment_text(now)} SAST"</time>
  </section>
}

fn grid_text(sheet: Sheet, now: Int) -> Text {
  if sheet.outages.first_where(it => it.has(now)) is some(outage) {
    return "Grid off until {later_text(outage.to, now)}."
  }

  if sheet.unknown.any(it => it.has(now)) { return "No stage is announced for now." }
  if sheet.unlisted.any(it => it.has(now)) { return "The table doesn't cover now." }
  "No outage is due now."
}

fn generator_text(sheet: Sheet, now: Int) -> Text {
  index = sheet.runs.find_where(run => run.to > now) else return "No more runs are on this sheet."
  run = sheet.runs[index]
  if run.has(now) {
    return "Keep the generator running until {later_text(run.to, now)}."
  }

  wait = "in {duration_text(run.from - now)}"
  needs_fuel = sheet.fueling(index) is some(step) and step.added_before > 0
  start = if needs_fuel { "Refuel, then start" } else { "Start" }
  "{start} the generator at {later_text(run.from, now)}, {wait}."
}

// The next run isn't certain to be the next if a blind time comes before it.
fn blind_text(sheet: Sheet, now: Int) -> Text {
  starts = sheet.blind().map(it => it.from)
  from = starts.filter(it => it > now).min() else return ""
  if sheet.runs.any(run => run.to > now and run.from <= from) { return "" }
  " Outages are unknown from {later_text(from, now)}."
}

fn deadline_text(sheet: Sheet, now: Int) -> Text {
  order = sheet.plan()?.orders.first() else return ""
  " Order {litres_text(order.litres)} by {later_text(order.deadline, now)}."
}
