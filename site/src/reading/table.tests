import random { Rng }
import ../rules/helpers { one_of }
import ./plain_text

// Lists each slot as "stage/day start+minutes areas", in one order whatever the layout.
fn slots_of(text: Str) -> List<Text> {
  reading = read(text)
  expect reading.problems == []
  reading.rotation.slots
    .map(slot => {
      areas = slot.areas.map(area => "{area}").join("&")
      "{slot.stage}/{slot.day_of_month} {clock.time_text(slot.starts)}+{slot.minutes} {areas}"
    })
    .sorted()
}

fn problems_of(text: Str) -> List<Text> {
  read(text).problems.map(problem => "{problem.line else 0}: {problem.message}")
}

const layouts: List<Text> = [
  "City schedule 2027\nStage 1\nDay 1 2\n22:00 - 00:30 7 -\n\nSTAGE 2:\n22:00 – 00:30 7, 15 3\n",
  "\t\t\t1\t2\r\n22:00\t0:30\tStage 1\t7\t\r\n\t\tStage 2\t7, 15\t3\r\n",
  "Stage,From,To,1,2\n1,22:00:00,00:30:00,7,\n2,22:00:00,00:30:00,\"7,15\",3",
  "From;To;Stage;1st;2nd;;\n22h00;00h30;1;7;;;\n22h00;00h30;2;7/15;3;;",
  "| Time | 1 | 2 |\n|---|---|---|\n| Stage1 22:00-00:30 | 7 | |\n| Stage2 22:00-00:30 | 7 & 15 | 3 |",
  "Stage 1 days 1 2\n22:00 to 00:30 7 -\nStage 2 days 1 2\n22:00 to 00:30 7,15 3",
]

test "the same table reads the same in each layout" {
  for text in layouts {
    expect slots_of(text)
      == ["1/1 22:00+150 7", "1/2 22:00+150 ", "2/1 22:00+150 7&15", "2/2 22:00+150 3"]
  }
}

test "a column may be for two days of the month" {
  expected: List<Text> = [
    "1/1 22:00+120 4", "1/17 22:00+120 4", "1/18 22:00+120 5", "1/2 22:00+120 5", "1/3 22:00+120 6",
  ]
  expect slots_of("Day 1/17 2/18 3\nStage 1 22:00-24:00 4 5 6") == expected
  expect slots_of("Stage 1\n\t1\t2\t3\n\t4\t5\t\n22:00-24:00\t4\t5\t6") == [
    "1/1 22:00+120 4", "1/2 22:00+120 5", "1/3 22:00+120 6", "1/4 22:00+120 4", "1/5 22:00+120 5",
  ]
}

test "a row that can't be read is reported by its line" {
  top = "Day 1 2 3\nStage 1\n00:00-02:30 1 2 3\n"
  expect problems_of("{top}02:00-04:30 1 2") == ["4: It has 2 cells for 3 columns of days."]
  expect problems_of("{top}02:00-04:30 1 2 3 4") == ["4: It has 4 cells for 3 columns of days."]
  expect problems_of("{top}02:00-04:30 1 1O 3") == ["4: “1o” isn't an area's number."]
  expect problems_of("{top}Stage 2 4 5 6x") == ["4: “6x” isn't an area's number."]
  expect problems_of("{top}02:00-25:30 1 2 3") == ["4: It needs two times, as in “22:00-00:30”."]
  expect problems_of("{top}9 5 1") == ["4: It needs two times, as in “22:00-00:30”."]
  expect problems_of("{top}02:00-02:00 1 2 3") == ["4: It starts and ends at the same time."]
  expect problems_of("{top}Stage 17 4 5 6") == ["4: Stages go from 1 to 16."]
  expect problems_of("{top}Stage two\n00:00-02:30 4 5 6")
    == ["5: It has no stage. Put “Stage 1” on it, or above it."]
  expect problems_of("{top}00:00-02:30 4 5 6") == ["4: Stage 1 already has a slot at 00:00."]
}

test "a table needs days, stages and areas" {
  expect problems_of("") == ["0: No line lists the days of the month, as in “Day 1 2 3 … 31”."]
  expect problems_of("Day 1 2") == ["0: No row lists an area."]
  expect problems_of("Day 1 2\n00:00-02:30 1 2")
    == ["2: It has no stage. Put “Stage 1” on it, or above it."]
  expect problems_of("Stage 1 00:00-02:30 1 2\nDay 1 2")
    == ["1: The days of the month have to come first."]
}

test "a damaged table never stops the reader" (layout: u8, at: u8, cut: u8, extra: Text) {
  bytes = layouts[Int(layout) % layouts.size].bytes
  from = Int(at) % bytes.size
  _ = read(concat([bytes[..from], extra, bytes[min(from + cut % 8, bytes.size)..]]).utf8_lossy())
}

// A drawn table is written out in a drawn layout, so its right reading is known. Each row has the
// areas for each column, and each column is for the days in `columns`.
data DrawnRow { stage: Int, starts: Int, minutes: Int, areas: List<List<Int>> }
data DrawnTable { columns: List<List<Int>>, rows: List<DrawnRow> }

// Where a row's stage is written: in a heading, as "Stage 2" on the row, or as "2" under "Stage".
type StagePlace = heading | label | column

// With `is_merged`, a row leaves out the times that it shares with the row above.
data Layout {
  mark: Text,
  stage_place: StagePlace,
  is_merged: Bool,
  has_two_header_lines: Bool,
  splits_times: Bool,
  spare_cells: Int,
  time_style: Int,
  dash: Text,
  between_areas: Text,
  blank: Text,
  line_end: Text,
}

// Some rows count up as a header does, and some are empty.
fn draw_areas(edit rng: Rng, width: Size) -> List<List<Int>> {
  (kind, first) = (rng.below(8), 1 + rng.below(4))
  List.filled_by(width, column => match kind {
    0 => [first + column]
    1 => []
    2 | 3 => List.filled_by(rng.below(4), _ => 1 + rng.below(120))
    else => [1 + rng.below(16)]
  })
}

fn draw_table(edit rng: Rng) -> DrawnTable {
  (width, is_paired) = [(2, false), (3, false), (4, true), (16, true), (31, false)][rng.below(5)]
  columns = List.filled_by(
    width,
    i => [i + 1, i + 1 + width].filter(day => day == i + 1 or (is_paired and day <= 31)),
  )
  (first_stage, stages) = (1 + rng.below(14), 1 + rng.below(3))
  (first_start, minutes) = (rng.below(16) * 30, 30 + rng.below(24) * 30)
  var rows = List<DrawnRow>()
  for slot in 0..1 + rng.below(3) {
    for stage in first_stage..first_stage + stages {
      rows.push(DrawnRow {
        stage,
        starts: first_start + slot * 480,
        minutes,
        areas: draw_areas(edit rng, width),
      })
    }
  }

  // A table with no area at all is refused.
  rows[0].areas[width - 1].push(7)
  DrawnTable { columns, rows }
}

fn draw_layout(edit rng: Rng) -> Layout {
  mark = one_of(edit rng, [" ", "\t", "|", ";", ","])
  stage_place = StagePlace.all[rng.below(3)]
  Layout {
    mark,
    stage_place,
    is_merged: stage_place != :heading
      and rng.chance(0.5)
      and not (mark == " " and stage_place == :column),
    has_two_header_lines: rng.chance(0.5),
    splits_times: rng.chance(0.5),
    spare_cells: if mark == " " { 0 } else { rng.below(3) },
    time_style: rng.below(4),
    dash: one_of(edit rng, ["-", " - ", "–", " to "]),
    between_areas: one_of(edit rng, [",", ", ", "/", " / ", " & ", "+"]),
    blank: if mark == " " { "-" } else { one_of(edit rng, ["", "-", "–"]) },
    line_end: one_of(edit rng, ["\n", "\r\n", "\n\n"]),
  }
}

fn Layout.time(self, minute: Int) -> Text {
  hour = if minute == 1440 and @time_style != 1 { 24 } else { minute / 60 % 24 }
  rest = (minute % 60).zero_pad(2)
  match @time_style {
    0 => "{hour.zero_pad(2)}:{rest}"
    1 => "{hour}:{rest}"
    2 => "{hour.zero_pad(2)}h{rest}"
    else => "{hour.zero_pad(2)}:{rest}:00"
  }
}

fn Layout.line(self, cells: [Text]) -> Text {
  quoted = cells.map(it => if @mark == "," and it.has(',') { "\"{it}\"" } else { "{it}" })
  line = (quoted + List.filled(@spare_cells, "")).join(@mark)
  if @mark == "|" { "|{line}|".replace("|", " | ").trim() } else { line }
}

// Returns the cells that come before a line's days or areas.
fn Layout.label(self, stage: Str, from: Str, to: Str, is_stage_first: Bool) -> List<Text> {
  times: List<Text> = if @splits_times {
    [from, to]
  } else {
    [if from == "" or to == "" { "{from}" } else { "{from}{@dash}{to}" }]
  }

  if @stage_place == :heading { return times }
  stage_cell: List<Text> = [stage]
  if is_stage_first { stage_cell + times } else { times + stage_cell }
}

// A line of the written table. If it's a row, `areas_at` is where its areas start.
data Written { cells: List<Text>, row: DrawnRow? = none, areas_at: Size = 0 }

fn write(edit rng: Rng, drawn: DrawnTable, layout: Layout) -> List<Written> {
  // Between spaces, "Stage 1 2 3" could be a row, so the stage's column can't come last.
  is_stage_first = rng.chance(0.5) or (layout.mark == " " and layout.stage_place == :column)
  titles = layout.label(
    if layout.stage_place == :column { "Stage" } else { "" },
    "Time",
    "",
    is_stage_first,
  )
  var header = List<Written>()
  if layout.has_two_header_lines and drawn.columns[0].size == 2 {
    header.push(Written { cells: titles + drawn.columns.map(days => "{days[0]}") })
    header.push(Written {
      cells: titles.map(_ => "") + drawn.columns.filter_map(days => days.get(1).map(it => "{it}")),
    })
  } else {
    header.push(Written {
      cells: titles + drawn.columns.map(days => days.map(it => "{it}").join("/")),
    })
  }

  var lines: List<Written> = if rng.chance(0.5) {
    [Written { cells: ["City schedule 2027"] }]
  } else {
    []
  }

  repeats_header = layout.stage_place == :heading and rng.chance(0.5)
  if not repeats_header { lines.extend(header) }

  in_order = drawn.rows.sorted_by(row => if layout.is_merged { row.starts } else { row.stage })
  for at, row in in_order {
    if layout.stage_place == :heading and (at == 0 or in_order[at - 1].stage != row.stage) {
      lines.push(Written {
        cells: [
          one_of(edit rng, [
            "Stage {row.stage}",
            "STAGE {row.stage}:",
            "Stage{row.stage} schedule",
          ]),
        ],
      })

      if repeats_header { lines.extend(header) }
    }

    stage = if layout.stage_place == :column { "{row.stage}" } else { "Stage {row.stage}" }

    // With no times and nothing in its cells, "Stage 2" would be a heading and not a row.
    is_bare =
      layout.stage_place == :label and layout.blank == "" and row.areas.all(it => it.is_empty())
    label = if layout.is_merged
        and at > 0
        and in_order[at - 1].starts == row.starts
        and not is_bare {
      layout.label(stage, "", "", is_stage_first)
    } else {
      layout.label(
        stage,
        layout.time(row.starts),
        layout.time(row.starts + row.minutes),
        is_stage_first,
      )
    }

    areas = row.areas.map(cell => if cell.is_empty() {
      layout.blank
    } else {
      cell.map(it => "{it}").join(layout.between_areas)
    })

    lines.push(Written { cells: label + areas, row, areas_at: label.size })
  }

  lines
}

fn Layout.text(self, lines: [Written]) -> Text { lines.map(it => @line(it.cells)).join(@line_end) }

fn in_one_order(slots: [Slot]) -> List<Slot> {
  slots.sorted_by(it => (it.stage, it.day_of_month, it.starts))
}

fn DrawnTable.slots(self) -> List<Slot> {
  var slots = List<Slot>()
  for row in @rows {
    for column, days in @columns {
      for day in days {
        slots.push(Slot {
          stage: row.stage,
          day_of_month: day,
          starts: row.starts,
          minutes: row.minutes,
          areas: row.areas[column],
        })
      }
    }
  }

  in_one_order(slots)
}

// The text is in the answer, so that a failure shows it.
fn verdict(text: Str, drawn: DrawnTable) -> Text {
  reading = read(text)
  if not reading.problems.is_empty() { return "refused: {problems_of(text)[0]}\n{text}" }
  if in_one_order(reading.rotation.slots) == drawn.slots() { "right" } else { "misread:\n{text}" }
}

test "a drawn table is read back exactly, in whatever layout it's written" (seed: u64) {
  var rng = random.new(seed)
  (drawn, layout) = (draw_table(edit rng), draw_layout(edit rng))
  expect verdict(layout.text(write(edit rng, drawn, layout)), drawn) == "right"
}

test "a row isn't taken for the days because its stage and its areas count up" {
  expect slots_of("Time;Stage;1;2\n06:00-08:30;1;7;8\n;2;3;4")
    == ["1/1 06:00+150 7", "1/2 06:00+150 8", "2/1 06:00+150 3", "2/2 06:00+150 4"]
}

test "a stage with no times and empty cells is a heading, which lends no times to a row" {
  top = "Time;;1;2\n06:00-08:30;Stage 1;7;8\n;Stage 2;;"
  expect slots_of(top) == ["1/1 06:00+150 7", "1/2 06:00+150 8"]
  expect problems_of("{top}\n;Stage 3;1;9") == ["4: It needs two times, as in “22:00-00:30”."]
}

type Damage = bad_cell | extra_cell | lost_cell | lost_blanks | lost_label | bad_time | bad_times

// Returns none if this can't be done to the row, or would make it a good row of some other table.
fn Written.damaged(self, edit rng: Rng, damage: Damage, layout: Layout) -> Written? {
  (row, areas_at) = (try @row, @areas_at)
  var cells = @cells
  chosen = areas_at + rng.below(cells.size - areas_at)
  match damage {
    :bad_cell => cells[chosen] = one_of(edit rng, ["1O", "x", "n/a", "7-9", "7.5", "?"])
    :extra_cell => cells.push("5")
    :lost_cell => cells.remove(chosen)
    :lost_blanks => while cells.last() == "" { _ = cells.pop() }
    :lost_label => cells[..areas_at].fill("")
    :bad_time | :bad_times => {
      var is_first = true
      for edit cell in cells[..areas_at] {
        var words = plain_text.pieces(cell, "-–")
        if not words.any(word => clock.read_time(word) is not none) { continue }
        for edit word in words {
          if clock.read_time(word) is none or not (is_first or damage == :bad_times) { continue }
          word = one_of(edit rng, ["22.00", "2200", "25:30", "10pm", "22:5"])
          is_first = false
        }

        cell = words.join(" ")
      }
    }
  }

  // Spare blanks that stand in for lost ones move no area.
  if cells == @cells or (damage == :lost_blanks and layout.spare_cells > 0) { return none }
  Written { cells, row, areas_at }
}

fn Written.is_blank(self) -> Bool {
  @cells[min(@areas_at, @cells.size)..].all(cell => cell == "")
}

fn with_areas(slots: [Slot]) -> List<Slot> {
  in_one_order(slots.filter(it => not it.areas.is_empty()))
}

test "a damaged row is reported by its line, so no area is lost or moved" (seed: u64) {
  var rng = random.new(seed)
  (drawn, layout) = (draw_table(edit rng), draw_layout(edit rng))
  whole = write(edit rng, drawn, layout)
  for damage in Damage.all {
    var lines = copy whole
    at = rng.below(lines.size)

    // Right under the days, numbers alone may be a second line of them.
    if damage == :lost_label and lines[..at].last()?.row is none { continue }
    lines[at] = lines[at].damaged(edit rng, damage, layout) else continue
    text = layout.text(lines)
    reading = read(text)

    // A row with no times to read and nothing in its cells can't be told from a title, nor one of
    // dashes alone from a rule.
    if lines[at].is_blank() or not lines[at].cells.any(has_digit) {
      others = DrawnTable { ..drawn, rows: drawn.rows.filter(row => row != lines[at].row) }
      expect not reading.problems.is_empty()
        or with_areas(reading.rotation.slots) == with_areas(others.slots())
    } else {
      line = 1 + at * layout.line_end.bytes.count(it => it == '\n')
      is_reported = reading.problems.first()?.line == line
      expect (if is_reported { "reported" } else { "line {line} passed:\n{text}" }) == "reported"
    }
  }
}

test "a spoilt or lost cell doesn't move its row's areas to other days" {
  expect problems_of("Time;1;2;3;\nStage 1\n06:00-08:30;1O;7;8;")
    == ["3: “1o” isn't an area's number."]
  expect problems_of("| Time | 1 | 2 | 3 |\nStage 1\n| 06:00-08:30 | 7 | 8 |")
    == ["3: It has 2 cells for 3 columns of days."]
}

test "a damaged row isn't taken for a heading, for the days, or for the slot above" {
  top = "Time;;1;2;3\n06:00-08:30;Stage 1;7;8;9\n"
  needs_times: List<Text> = ["3: It needs two times, as in “22:00-00:30”."]
  expect problems_of("{top};Stage 2;7") == ["3: It has 1 cell for 3 columns of days."]
  expect problems_of("{top};Stage 2;;;1O") == ["3: It has 0 cells for 3 columns of days."]
  expect problems_of("{top}22.00-00.30;Stage 2;7;8;9") == needs_times
  expect problems_of("{top}22.00-00.30;;7;8;9") == needs_times
}

test "titles and later headers aren't taken for damaged rows" {
  for text in [
    "Time;;1;2\nStage 1;;;\n06:00-08:30;Stage 1;7;8\nStage 2;;;\n06:00-08:30;Stage 2;9;3\nPage 1",
    "Day 1 2\nStage 1 06:00-08:30 7 8\nStage 2 schedule\nStage 2 06:00-08:30 9 3\nUpdated 12.03.2027",
    "2027 rota;1;2\nStage 1\n06:00-08:30;7;8\nStage 2;(2000 MW)\n2027 rota;1;2\n06:00-08:30;9;3",
    "Time;;1;2\n06:00-08:30;Stage 1 (1000MW);7;8\n;Stage 2 (2000MW);9;3",
  ] {
    expect slots_of(text)
      == ["1/1 06:00+150 7", "1/2 06:00+150 8", "2/1 06:00+150 9", "2/2 06:00+150 3"]
  }

  weeks = "Stage 1\nWeek 1;1;2\n06:00-08:30;7;8\nWeek 2;8;9\n06:00-08:30;9;3"
  expect slots_of(weeks)
    == ["1/1 06:00+150 7", "1/2 06:00+150 8", "1/8 06:00+150 9", "1/9 06:00+150 3"]
}

test "an afternoon's slot isn't taken for the night's, nor a spoilt stage for the one above" {
  top = "Time,1,2\nStage 1\n06:00-08:30,7,1\n"
  expect problems_of("{top}2:00 PM - 4:30 PM,1,7")
    == ["4: It needs times on the 24-hour clock, as in “14:00-16:30”."]
  expect problems_of("{top}Stage 2.\n14:00-16:30,1,7")
    == ["5: It has no stage. Put “Stage 1” on it, or above it."]
}

test "a row with twelve-hour times, or under a spoilt stage, is reported" (seed: u64) {
  var rng = random.new(seed)
  layout = Layout { ..draw_layout(edit rng), is_merged: false }

  // Each stage has its own times, so that no row is reported just for repeating a slot.
  var drawn = draw_table(edit rng)
  for edit row in drawn.rows { row.starts += row.stage }
  whole = write(edit rng, drawn, layout)
  row = drawn.rows[rng.below(drawn.rows.size)]
  at = whole.find_where(it => it.row == row) else panic("every row is written")

  var twelve_hour = copy whole
  half =
    one_of(edit rng, ["#M", "#m", "#.m."]).replace("#", if row.starts < 720 { "A" } else { "P" })
  time = "{layout.time((row.starts + 660) % 720 + 60)} {half}"
  for edit cell in twelve_hour[at].cells { cell = cell.replace(layout.time(row.starts), time) }
  expect verdict(layout.text(twelve_hour), drawn).starts_with("refused")

  var spoilt = copy whole
  if layout.stage_place == :column {
    column = spoilt[at].cells.find("{row.stage}") else panic("the row has its stage")
    spoilt[at].cells[column] = "{row.stage}x"
  } else {
    named_at = whole[..=at].find_last_where(it => it.cells.any(is_stage_cell))
      else panic("the row has a stage")
    for edit cell in spoilt[named_at].cells {
      if is_stage_cell(cell) {
        cell = one_of(edit rng, ["Stage two", "Stage 2.", "Stage 3A", "Stage"])
      }
    }
  }

  expect verdict(layout.text(spoilt), drawn).starts_with("refused")
}

fn is_stage_cell(cell: Text) -> Bool { cell.lower_ascii().starts_with("stage") }

test "a spare blank doesn't hide a lost cell, and a row without its times isn't the days" {
  expect problems_of("Time;1;2;3;\nStage 1\n06:00-08:30;7;8;")
    == ["3: It may have lost a cell. Put “-” under the last day if that has no area."]
  expect problems_of("Time;1;2;3\nStage 1\n06:00-08:30;7;1;1\n;5;6;7\n10:00-12:30;7;7;7")
    == ["4: It needs two times, as in “22:00-00:30”."]
}

test "under days with no label, a line with none is the same days, other days or a row" {
  for (line, is_row) in [(";1;2;3", false), (";4;5;6", false), (";2;3;4", true), (";3;4;5", true)] {
    text = ";1;2;3\nStage 1\n06:00-08:30;7;1;1\n{line}\n10:00-12:30;7;7;7"
    expect (line, read(text).problems.map(it => it.line)) == (line, if is_row { [4] } else { [] })
  }
}

test "whichever day is lost from the lines of days, no other gets the wrong areas" (seed: u64) {
  var rng = random.new(seed)
  layout = draw_layout(edit rng)

  // A column with no areas, or with two in each cell, can hide that the others have moved.
  var drawn = draw_table(edit rng)
  (column, areas) = ([0, drawn.columns.size - 1][rng.below(2)], rng.below(4))
  for edit row in drawn.rows {
    if areas < 3 { row.areas[column] = List.filled_by(areas, it => it + 1) }
  }

  (whole, right) = (write(edit rng, drawn, layout), drawn.slots())
  for at, line in whole {
    days = line.cells.filter(cell => cell != "" and table_line.read_numbers(cell) is not none)
    if line.row is not none or days.is_empty() { continue }
    for day in [days[0], days[days.size - 1], days[rng.below(days.size)]] {
      cell = line.cells.find(day) else panic("it's one of the line's cells")
      var blanked = copy whole, closed_up = copy whole
      blanked[at].cells[cell] = ""
      closed_up[at].cells.remove(cell)
      for text in [layout.text(blanked), layout.text(closed_up)] {
        expect (text, read(text).rotation.slots.first_where(it => not right.has(it)))
          == (text, none)
      }
    }
  }
}

test "each line of days has to count on from the one above, and stand under it" {
  row = "Stage 1 06:00-08:30"
  expect slots_of("Day 1 2\n3 4\nMon Tue\n5 6\n{row} 7 8").size == 6
  expect slots_of("17;18\n{row};7;8") == ["1/17 06:00+150 7", "1/18 06:00+150 8"]
  expect problems_of("Day 1 2 3\n4 5\n7 8 9\n{row} 7 8 9")
    == ["3: It starts at day 7, but the days above it end at 5."]
  expect problems_of("Day;;2;3\n;4;5;\n{row};-;8;9")
    == ["2: It starts further left than the days above it, which may have lost their first."]
  expect problems_of("Day;2;3\n{row};7;8;")
    == ["2: It's longer than the line of days, which may have lost its first."]
}
