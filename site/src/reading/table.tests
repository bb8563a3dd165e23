// Lists each slot as "stage/day start+minutes areas", in one order whatever the layout.
fn slots_of(text: Str) -> List<Text> {
  reading = read(text)
  expect reading.problems == []
  reading.rotation.slots
    .map(slot => {
      areas = slot.areas.map(area => "{area}").join("&")
      "{slot.stage}/{slot.day_of_month} {clock.time_text(slot.starts)}+{slot.minutes} {areas}"
    })
    .sorted()
}

fn problems_of(text: Str) -> List<Text> {
  read(text).problems.map(problem => "{problem.line else 0}: {problem.message}")
}

const layouts: List<Text> = [
  "City schedule 2027\nStage 1\nDay 1 2\n22:00 - 00:30 7 -\n\nSTAGE 2:\n22:00 – 00:30 7, 15 3\n",
  "\t\t\t1\t2\r\n22:00\t0:30\tStage 1\t7\t\r\n\t\tStage 2\t7, 15\t3\r\n",
  "Stage,From,To,1,2\n1,22:00:00,00:30:00,7,\n2,22:00:00,00:30:00,\"7,15\",3",
  "From;To;Stage;1st;2nd;;\n22h00;00h30;1;7;;;\n22h00;00h30;2;7/15;3;;",
  "| Time | 1 | 2 |\n|---|---|---|\n| Stage1 22:00-00:30 | 7 | |\n| Stage2 22:00-00:30 | 7 & 15 | 3 |",
  "Stage 1 days 1 2\n22:00 to 00:30 7 -\nStage 2 days 1 2\n22:00 to 00:30 7,15 3",
]

test "the same table reads the same in each layout" {
  for text in layouts {
    expect slots_of(text)
      == ["1/1 22:00+150 7", "1/2 22:00+150 ", "2/1 22:00+150 7&15", "2/2 22:00+150 3"]
  }
}

test "a column may be for two days of the month" {
  expected: List<Text> = [
    "1/1 22:00+120 4", "1/17 22:00+120 4", "1/18 22:00+120 5", "1/2 22:00+120 5", "1/3 22:00+120 6",
  ]
  expect slots_of("Day 1/17 2/18 3\nStage 1 22:00-24:00 4 5 6") == expected
  expect slots_of("Stage 1\n\t1\t2\t3\n\t17\t18\t\n22:00-24:00\t4\t5\t6") == expected
}

test "a row that can't be read is reported by its line" {
  top = "Day 1 2 3\nStage 1\n00:00-02:30 1 2 3\n"
  expect problems_of("{top}02:00-04:30 1 2") == ["4: It has 2 cells for 3 columns of days."]
  expect problems_of("{top}02:00-04:30 1 2 3 4") == ["4: It has 4 cells for 3 columns of days."]
  expect problems_of("{top}02:00-04:30 1 1O 3") == ["4: “1o” isn't an area's number."]
  expect problems_of("{top}Stage 2 4 5 6x") == ["4: “6x” isn't an area's number."]
  expect problems_of("{top}02:00-25:30 1 2 3") == ["4: It needs two times, as in “22:00-00:30”."]
  expect problems_of("{top}9 5 1") == ["4: It needs two times, as in “22:00-00:30”."]
  expect problems_of("{top}02:00-02:00 1 2 3") == ["4: It starts and ends at the same time."]
  expect problems_of("{top}Stage 17 4 5 6") == ["4: Stages go from 1 to 16."]
  expect problems_of("{top}Stage two\n00:00-02:30 4 5 6")
    == ["5: Stage 1 already has a slot at 00:00."]
}

test "a table needs days, stages and areas" {
  expect problems_of("") == ["0: No line lists the days of the month, as in “Day 1 2 3 … 31”."]
  expect problems_of("Day 1 2") == ["0: No row lists an area."]
  expect problems_of("Day 1 2\n00:00-02:30 1 2")
    == ["2: It has no stage. Put “Stage 1” on it, or above it."]
  expect problems_of("Stage 1 00:00-02:30 1 2\nDay 1 2")
    == ["1: The days of the month have to come first."]
}

test "a damaged table never stops the reader" (layout: u8, at: u8, cut: u8, extra: Text) {
  bytes = layouts[Int(layout) % layouts.size].bytes
  from = Int(at) % bytes.size
  _ = read(concat([bytes[..from], extra, bytes[min(from + cut % 8, bytes.size)..]]).utf8_lossy())
}
