fn notices(flags: [Bool]) -> List<Notice> {
  var found = List<Notice>()
  for id, is_flagged in flags {
    text = if is_flagged { "Stage 2 today. Stage 4 may follow." } else { "Stage 2 today." }
    found.push(Notice { id, issued: 30_000_000, text })
  }

  found
}

// Reads back the numbers in "… of notices 1, 3 to 5 and 7 that …".
fn named(warning: Str) -> List<Int> {
  var numbers = List<Int>(), is_range = false
  for word in (warning.cut_text(" of notice").1 else "").replace(",", "").words() {
    if word.to_int() is some(last) {
      first = if is_range { numbers[numbers.size - 1] + 1 } else { last }
      for number in first..=last { numbers.push(number) }
    }

    is_range = word == "to"
  }

  numbers
}

test "one warning names the flagged notices, and no others" (flags: List<Bool>) {
  flagged = List.filled_by(flags.size, i => i + 1).filter(number => flags[number - 1])
  expect about_notices(notices(flags)).map(named) == if flagged.is_empty() { [] } else { [flagged] }
}

expect numbers_text([1, 2, 4, 5, 6, 9]) == "1, 2, 4 to 6 and 9"
