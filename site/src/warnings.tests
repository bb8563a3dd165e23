import random
import ./helpers { small_desk, table_without }
import ./reading/table
import ./rules/clock
import ./rules/rotation { Slot }

fn notices(flags: [Bool]) -> List<Notice> {
  var found = List<Notice>()
  for id, is_flagged in flags {
    text = if is_flagged { "Stage 2 today. Stage 4 may follow." } else { "Stage 2 today." }
    found.push(Notice { id, issued: 30_000_000, text })
  }

  found
}

// Reads back the numbers in "… of notices 1, 3 to 5 and 7 that …".
fn named(warning: Str) -> List<Int> {
  var numbers = List<Int>(), is_range = false
  for word in (warning.cut_text(" of notice").1 else "").replace(",", "").words() {
    if word.to_int() is some(last) {
      first = if is_range { numbers[numbers.size - 1] + 1 } else { last }
      for number in first..=last { numbers.push(number) }
    }

    is_range = word == "to"
  }

  numbers
}

test "one warning names the flagged notices, and no others" (flags: List<Bool>) {
  flagged = List.filled_by(flags.size, i => i + 1).filter(number => flags[number - 1])
  expect about_notices(notices(flags)).map(named) == if flagged.is_empty() { [] } else { [flagged] }
}

expect numbers_text([1, 2, 4, 5, 6, 9]) == "1, 2, 4 to 6 and 9"

test "a run that's joined to a long slot of two days before doesn't pass for whole" {
  var entered = small_desk()
  entered.table = "Day 1 2 3\nStage 1\n20:00-19:00 7 - -\n21:00-00:30 - 7 -"
  entered.notices[0].text = "Stage 1 until further notice"
  entered.generator.join = 120
  (entered.first_day, entered.day_count) = (entered.first_day + 2, 1)
  rotation = table.read(entered.table).rotation
  setup = entered.setup(rotation) else panic("it's complete")
  made = sheet.make(rotation, desk.announcements_in(entered.notices), setup)
  expect made.runs.map(clock.span_text) == ["Mon 1 Mar 19:50 to Wed 3 Mar 00:30"]
  expect about_runs(made)
    == ["Run 1 starts well before these days, and may start earlier than it says."]
}

fn about_pasted(text: Str) -> List<Text> {
  reading = table.read(text)
  expect reading.problems == []
  about_table(reading.rotation)
}

fn no_row_for(stretches: Str) -> List<Text> {
  ["The table has no row for {stretches}, so outages may be missing."]
}

test "one warning names each stretch that no stage has a row for" {
  expect about_pasted(table_without([14])) == no_row_for("14:30–16:00")
  expect about_pasted(table_without([22, 0])) == no_row_for("22:30–02:00")
  expect about_pasted(table_without([14, 22, 0])) == no_row_for("14:30–16:00 and 22:30–02:00")
}

// Writes two stages for the days from `first` to `last`, with a row every two hours from `start`.
fn part(first: Int, last: Int, rows: Size, start: Int = 0, minutes: Int = 150) -> Text {
  days = List.filled_by(last - first + 1, i => "{first + i}")
  var text = "Day {days.join(" ")}\n"
  for stage in 1..=2 {
    text.add("Stage {stage}\n")
    for from in start..start + rows * 120 by 120 {
      text.add(
        "{clock.time_text(from)}-{clock.time_text(from + minutes)}{" 7".repeat(days.size)}\n"
      )
    }
  }

  text
}

test "whole days don't hide the days that were cut short" {
  expect about_pasted(part(1, 16, 12) + part(17, 31, 6)) == no_row_for("12:30–00:00")
}

test "rows that go round the clock aren't warned of, wherever they start" {
  for text in [example.table, part(1, 31, 12, minutes: 119), part(1, 31, 12, start: 60)] {
    expect about_pasted(text) == []
  }
}

test "a row that only one stage lacks is just a short stage" {
  var lines = example.table.lines()
  _ = lines.remove(lines.find_last_where(it => it.starts_with("14:00")) else panic("it has one"))
  expect about_pasted(lines.join("\n"))
    == ["Stage 8 has fewer rows in the table than the others, so outages may be missing."]
}

// Goes round each listed day's clock a minute at a time, and returns each stretch's start and end.
fn stretches_without_rows(slots: [Slot]) -> List<(Int, Int)> {
  var found = List<(Int, Int)>()
  for day in 1..=31 {
    var is_covered = List.filled(1440, false)
    for slot in slots.filter(it => it.day_of_month == day) {
      for minute in 0..slot.minutes { is_covered[(slot.starts + minute) % 1440] = true }
    }

    for from in 0..1440 {
      if not is_covered[(from + 1439) % 1440] { continue }
      var to = from
      while not is_covered[to % 1440] { to += 1 }
      if to - from >= 60 and not found.has((from, to)) { found.push((from, to)) }
    }
  }

  found.sorted()
}

// The rows start on the hour, so that days share stretches, and gaps of 59 to 61 minutes are
// common.
test "a drawn table is warned of just for its stretches of an hour or more" (seed: u64) {
  var rng = random.new(seed), slots = List<Slot>()
  longest = [2, 6, 23][rng.below(3)]
  for _ in 0..rng.below(12) {
    (starts, minutes) = (rng.below(24) * 60, (1 + rng.below(longest)) * 60 + rng.below(3) - 1)
    for day_of_month in [1, 17, 31] {
      if rng.chance(0.3) { continue }
      slots.push(Slot { stage: 1 + rng.below(3), day_of_month, starts, minutes, areas: [] })
    }
  }

  times = stretches_without_rows(slots)
    .map(((from, to)) => "{clock.time_text(from)}–{clock.time_text(to)}")
  found = about_table(Rotation { slots }).filter(it => not it.contains("fewer rows"))
  expect found.map(it => it.replace(" and ", ", "))
    == if times.is_empty() { [] } else { no_row_for(times.join(", ")) }
}
