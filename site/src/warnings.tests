import ./helpers { small_desk }
import ./reading/table
import ./rules/clock

fn notices(flags: [Bool]) -> List<Notice> {
  var found = List<Notice>()
  for id, is_flagged in flags {
    text = if is_flagged { "Stage 2 today. Stage 4 may follow." } else { "Stage 2 today." }
    found.push(Notice { id, issued: 30_000_000, text })
  }

  found
}

// Reads back the numbers in "… of notices 1, 3 to 5 and 7 that …".
fn named(warning: Str) -> List<Int> {
  var numbers = List<Int>(), is_range = false
  for word in (warning.cut_text(" of notice").1 else "").replace(",", "").words() {
    if word.to_int() is some(last) {
      first = if is_range { numbers[numbers.size - 1] + 1 } else { last }
      for number in first..=last { numbers.push(number) }
    }

    is_range = word == "to"
  }

  numbers
}

test "one warning names the flagged notices, and no others" (flags: List<Bool>) {
  flagged = List.filled_by(flags.size, i => i + 1).filter(number => flags[number - 1])
  expect about_notices(notices(flags)).map(named) == if flagged.is_empty() { [] } else { [flagged] }
}

expect numbers_text([1, 2, 4, 5, 6, 9]) == "1, 2, 4 to 6 and 9"

test "a run that's joined to a long slot of two days before doesn't pass for whole" {
  var entered = small_desk()
  entered.table = "Day 1 2 3\nStage 1\n20:00-19:00 7 - -\n21:00-00:30 - 7 -"
  entered.notices[0].text = "Stage 1 until further notice"
  entered.generator.join = 120
  (entered.first_day, entered.day_count) = (entered.first_day + 2, 1)
  rotation = table.read(entered.table).rotation
  setup = entered.setup(rotation) else panic("it's complete")
  made = sheet.make(rotation, desk.announcements_in(entered.notices), setup)
  expect made.runs.map(clock.span_text) == ["Mon 1 Mar 19:50 to Wed 3 Mar 00:30"]
  expect about_runs(made)
    == ["Run 1 starts well before these days, and may start earlier than it says."]
}
