// The reasons not to rely on a sheet, which go wherever it does.
import ./desk { Notice }
import ./rules/sheet { Sheet }

// A sheet looks a day beyond its ends. A run that goes half that far may go on further still.
const max_overhang = 12 * 60

pub fn about_notices(notices: [Notice]) -> List<Text> {
  var found = List<Text>()
  for index, notice in notices {
    unread = notice.reading().unread.size
    if unread == 0 { continue }
    sentences = unread.with_noun("sentence", "sentences")
    found.push("This sheet leaves out {sentences} of notice {index + 1} that couldn't be read.")
  }

  found
}

pub fn about_runs(sheet: Sheet) -> List<Text> {
  period = sheet.setup.period()
  var found = List<Text>()
  if sheet.runs.first() is some(first) and first.from < period.from - max_overhang {
    found.push("Run 1 starts well before these days, and may start earlier than it says.")
  }

  if sheet.runs.last() is some(last) and last.to > period.to + max_overhang {
    found.push(
      "Run {sheet.runs.size} goes on well past these days, and may stop later than it says."
    )
  }

  found
}
