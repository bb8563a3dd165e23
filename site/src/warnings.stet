// The reasons not to rely on a sheet, which go wherever it does.
import ./desk { Desk, Notice }
import ./example
import ./rows { short_text }
import ./rules/clock
import ./rules/coverage
import ./rules/forecast { max_reading_days }
import ./rules/rotation { Rotation, lacks_hour }
import ./rules/sheet { Sheet }
import ./table_facts

// A sheet looks a day beyond its ends. A run that goes half that far may go on further still.
const max_overhang = 12 * 60

pub fn about_table(rotation: Rotation) -> List<Text> {
  // It says that rows are missing just when a listed day has an hour without one.
  claim result.any(it => it.starts_with("The table has no row for ")) == any day in 1..=31 {
    any from in 0..1440 { lacks_hour(rotation, day, from) }
  }

  var found = about_hours(rotation)
  if table_facts.short_stage(rotation) is some(stage) {
    found.push(
      "Stage {stage} has fewer rows in the table than the others, so outages may be missing."
    )
  }

  found
}

// Returns one warning for all the stretches of the clock that have no row, if there are any.
pub fn about_hours(rotation: Rotation) -> List<Text> {
  claim every warning in result { warning.starts_with("The table has no row for ") }
  claim not result.is_empty() == any day in 1..=31 {
    any from in 0..1440 { lacks_hour(rotation, day, from) }
  }

  stretches = coverage.uncovered(rotation)
  if stretches.is_empty() { return [] }
  prove any day in 1..=31 { lacks_hour(rotation, day, stretches[0].from) }
  times = list_text(stretches.map(clock.times_text))
  ["The table has no row for {times}, so outages may be missing."]
}

// With the example's table, the whole sheet is already marked as made up.
pub fn about_example_fuel(entered: Desk) -> List<Text> {
  if entered.table == example.table or not example.has_its_fuel(entered.generator) { return [] }
  ["This sheet uses the made-up example's fuel figures."]
}

// Returns one warning for all the notices with unread sentences, if there are any.
pub fn about_notices(notices: [Notice]) -> List<Text> {
  var numbers = List<Int>(), total = 0
  for index, notice in notices {
    unread = notice.reading().unread.size
    if unread > 0 { numbers.push(index + 1) }
    total += unread
  }

  if numbers.is_empty() { return [] }
  sentences = total.with_noun("sentence", "sentences")
  named = "{if numbers.size == 1 { "notice" } else { "notices" }} {numbers_text(numbers)}"
  ["This sheet leaves out {sentences} of {named} that couldn't be read."]
}

// "1, 2, 4 to 6 and 9"
fn numbers_text(numbers: [Int]) -> Text {
  var parts = List<Text>(), first = 0
  for at, number in numbers {
    if numbers.get(at + 1) == number + 1 { continue }
    row = numbers[first..=at]
    parts.extend(if row.size > 2 { ["{row[0]} to {number}"] } else { row.map(it => "{it}") })
    first = at + 1
  }

  list_text(parts)
}

fn list_text(take parts: List<Text>) -> Text {
  last = parts.pop() else return ""
  if parts.is_empty() { last } else { "{parts.join(", ")} and {last}" }
}

pub fn about_runs(sheet: Sheet) -> List<Text> {
  period = sheet.setup.period()
  var found = List<Text>()
  if sheet.runs.first() is some(first) and first.from < period.from - max_overhang {
    found.push("Run 1 starts well before these days, and may start earlier than it says.")
  }

  if sheet.runs.last() is some(last) and last.to > period.to + max_overhang {
    found.push(
      "Run {sheet.runs.size} goes on well past these days, and may stop later than it says."
    )
  }

  found
}

// The claims below know a warning by its first words, so they need no other to start with those.
// The prover sees that two openings differ only once it's shown a letter where they do. The 5th
// tells "The diesel" from "The level" and "The reading", and the 12th tells "runs" from "may".
proof fn openings_differ(warning: Str) {
  claim if warning.starts_with("The diesel runs short. ") {
    warning[4] == 'd' and warning[11] == 'r'
  }

  claim if warning.starts_with("The diesel may not last: ") {
    warning[4] == 'd' and warning[11] == 'm'
  }
}

pub fn about_diesel(sheet: Sheet) -> List<Text> {
  claim result.any(it => it.starts_with("The diesel runs short. "))
    == (sheet.plan() is some(plan) and not plan.shorts.is_empty())
  claim result.any(it => it.starts_with("The diesel may not last: "))
    == (sheet.forecast() is some(made) and made.blind_from() is not none)

  made = sheet.forecast() else return []
  plan = made.plan
  var found = List<Text>()
  if plan.shorts.first() is some(first) {
    found.push("The diesel runs short. {short_text(first, plan)}")
  }

  if made.blind_from() is some(from) {
    found.push("The diesel may not last: outages are unknown from {clock.moment_text(from)}.")
  }

  match made.history {
    :known => {}
    :partly_blind => found.push(
      "The level may be lower than shown, since some time since the reading is unknown "
        + "or not in the table."
    )
    :too_long => found.push(
      "The reading is over {max_reading_days} days before the first day, so there are no levels "
        + "or orders. A new reading is needed."
    )
  }

  prove every warning in found {
    (not warning.starts_with("The diesel runs short. ") or not plan.shorts.is_empty())
      and (not warning.starts_with("The diesel may not last: ") or made.blind_from() is not none)
  } by {
    openings_differ(warning)
  }

  found
}
