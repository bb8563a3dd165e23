// Puts into words what the newest notice did to the sheet.
import ./desk { Notice }
import ./rows { litres_text }
import ./rules/blind_times { is_unlisted_at }
import ./rules/changes { Change, Verdict }
import ./rules/clock { duration_text }
import ./rules/orders { Plan }
import ./rules/rotation { Rotation }
import ./rules/sheet { Sheet }
import ./rules/spans { total_minutes }

// Each of the numbers is how much more the sheet has now. `fuel_news` is empty unless the first
// refuelling has moved, or with a reading, the first deadline or the first Short.
pub data Comparison {
  changes: List<Change>,
  running: Int,
  litres: Int,
  unknown: Int,
  unlisted: Int,
  fuel_news: Text,
}

// Compares the sheet with the same one without the last of its notices, which are oldest first.
pub fn since_previous(rotation: Rotation, notices: [Notice], after: Sheet) -> Comparison? {
  if notices.size < 2 { return none }
  earlier = desk.announcements_in(notices[..notices.size - 1])
  var before = sheet.make(rotation, earlier, after.setup)
  if after.forecast() is some(forecast) {
    before = before.with_diesel(rotation, earlier, forecast.diesel(), forecast.planned_at())
  }

  compare(rotation, before, after)
}

fn compare(rotation: Rotation, before: Sheet, after: Sheet) -> Comparison {
  // Each run that's new or different is listed, and so is each that has gone altogether. A
  // run beyond the sheet's ends counts if it's what is left of one that crossed them.
  claim every run in after.nearby_runs {
    if after.runs.has(run) or before.runs.any(it => it.overlaps(run)) {
      before.runs.has(run) or any change in result.changes { change.run == run }
    }
  }

  claim every run in before.runs {
    after.nearby_runs.any(it => it.overlaps(run))
      or any change in result.changes { change.run == run }
  }

  // Nothing else is.
  claim every change in result.changes {
    if change.verdict is :dropped | :in_doubt {
      before.runs.has(change.run)
        and every run in after.nearby_runs { not run.overlaps(change.run) }
    } else {
      changes.verdict_on(change.run, before.runs) == change.verdict
        and after.nearby_runs.has(change.run)
        and (after.runs.has(change.run) or change.verdict != :added)
    }
  }

  // Nobody is told to skip a run while the area is still off for some of it.
  claim every change in result.changes {
    change.verdict != :dropped or every outage in after.outages { not outage.overlaps(change.run) }
  }

  // Nor while the table can't say whether it is, on the sheet's days or a day beyond them.
  claim every change in result.changes {
    change.verdict != :dropped or every day in after.setup.days_in_reach() {
      every minute in change.run.from..change.run.to {
        not is_unlisted_at(after.stretches, day, rotation, after.setup.includes_lower, minute)
      }
    }
  }

  // Only then is a run in doubt, so any other that has gone is dropped.
  claim every change in result.changes {
    change.verdict != :in_doubt or any day in after.setup.days_in_reach() {
      any minute in change.run.from..change.run.to {
        is_unlisted_at(after.stretches, day, rotation, after.setup.includes_lower, minute)
      }
    }
  }

  period = after.setup.period()
  to_compare =
    after.nearby_runs.filter(run => run.overlaps(period) or before.runs.any(it => it.overlaps(run)))
  days = after.setup.days_in_reach()
  unlisted = blind_times.unlisted(after.stretches, days, rotation, after.setup.includes_lower)
  prove every span in unlisted {
    every run in before.runs {
      not span.overlaps(run) or spans.covers(unlisted, max(span.from, run.from))
    }
  }

  Comparison {
    changes: changes.between(before.runs, to_compare, unlisted),
    running: total_minutes(after.runs) - total_minutes(before.runs),
    litres: after.litres_burned() - before.litres_burned(),
    unknown: total_minutes(after.unknown) - total_minutes(before.unknown),
    unlisted: total_minutes(after.unlisted) - total_minutes(before.unlisted),
    fuel_news: if before.plan() is some(was) and after.plan() is some(plan) {
      orders_text(was, plan)
    } else {
      refuelling_text(first_refuelling(before), first_refuelling(after))
    },
  }
}

fn first_refuelling(sheet: Sheet) -> Int? {
  rows.list(sheet).first_where(row => row.kind is :refuel | :top_up)?.from
}

fn refuelling_text(before: Int?, after: Int?) -> Text {
  if before == after { return "" }
  due = after else return "No refuelling is needed now."
  was = before.map(it => "not {clock.moment_text(it)}") else "where none was needed"
  "The first refuelling is now due by {clock.moment_text(due)}, {was}."
}

fn orders_text(before: Plan, after: Plan) -> Text {
  deadline = deadline_text(before.first_deadline(), after.first_deadline())
  short = first_short_text(before.shorts.first()?.span.from, after.shorts.first()?.span.from)
  [deadline, short].filter(it => it != "").join(" ")
}

fn deadline_text(before: Int?, after: Int?) -> Text {
  if before == after { return "" }
  due = after else return "No order is due now."
  was = before.map(it => "not {clock.moment_text(it)}") else "where no order was due"
  "The first deadline is now {clock.moment_text(due)}, {was}."
}

fn first_short_text(before: Int?, after: Int?) -> Text {
  if before == after { return "" }
  from = after else return "There's no Short now."
  was = before.map(it => "not {clock.moment_text(it)}") else "where there was none"
  "The first Short is now from {clock.moment_text(from)}, {was}."
}

// "2 h 40 min more running, 227 L more fuel."
pub fn Comparison.summary(self) -> Text {
  var parts = List<Text>()
  if @running != 0 {
    parts.push("{duration_text(@running.abs())} {more_or_less(@running)} running")
  }

  if @litres != 0 {
    parts.push("{litres_text(@litres.abs())} {more_or_less(@litres)} fuel")
  }

  if @unknown != 0 {
    parts.push("{duration_text(@unknown.abs())} {more_or_less(@unknown)} unknown")
  }

  if @unlisted != 0 {
    parts.push("{duration_text(@unlisted.abs())} {more_or_less(@unlisted)} not in the table")
  }

  if not parts.is_empty() { return "{parts.join(", ")}." }
  if @changes.is_empty() { "No run has changed." } else { "The totals are the same." }
}

fn more_or_less(difference: Int) -> Str {
  if difference > 0 { "more" } else { "less" }
}

pub table verdict_text(verdict: Verdict) -> Str {
  :added    => "New"
  :moved(_) => "Changed"
  :dropped  => "Dropped"
  :in_doubt => "In doubt"
}

// "Mon 1 Mar 13:50 to 20:30, was 13:50–16:30 and 17:50–20:30"
pub fn change_text(change: Change) -> Text {
  times = clock.span_text(change.run)
  match change.verdict {
    :added | :dropped => times
    :moved(was) => "{times}, was {was.map(clock.times_text).join(" and ")}"
    :in_doubt => "{times}, since the table lacks rows for it"
  }
}
