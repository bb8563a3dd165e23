// Reads a pasted rotation table. A row that's skipped would be an outage that's missed, so any line
// that looks like a row and can't be read is reported.
import ../rules/clock
import ../rules/rotation { Rotation, Slot, SlotMinutes }
import ../rules/timeline { Stage }
import ./table_line { Header, Label, Line, Separator, has_digit }

// `line` counts from 1, and is none for a problem with the whole table.
pub data Problem { line: Int?, message: Text }

// The rotation is empty if there's any problem.
pub data Reading { rotation: Rotation = Rotation {}, problems: List<Problem> = [] }

type BadRow { message: Text }

// A row may leave its stage to a heading, or its times to the row above, as merged cells do.
type Reader {
  separator: Separator,
  header: Header? = none,
  is_after_header: Bool = false,
  has_stages_on_rows: Bool = false,
  stage: Int? = none,
  times: List<Int> = [],
  slots: List<Slot> = [],
  seen: Set<(Int, Int, Int)> = Set(),
}

pub fn read(text: Str) -> Reading {
  claim result.problems.is_empty() != result.rotation.slots.is_empty()

  lines = text.lines()
  separator = Separator.all.first_where(it => has_header(lines, it))
    else return refuse("No line lists the days of the month, as in “Day 1 2 3 … 31”.")

  var reader = Reader { separator }, problems = List<Problem>()
  for index, line in lines {
    reader.read_line(line) catch e {
      problems.push(Problem { line: index + 1, message: e.message })
    }
  }

  if not problems.is_empty() { return Reading { problems } }
  if reader.slots.all(slot => slot.areas.is_empty()) { return refuse("No row lists an area.") }
  Reading { rotation: Rotation { slots: reader.slots } }
}

fn refuse(message: Str) -> Reading { Reading { problems: [Problem { line: none, message }] } }

fn has_header(lines: [Str], separator: Separator) -> Bool {
  lines.any(line => table_line.split(line, separator).header() is not none)
}

fn Reader.read_line(edit self, text: Str) {
  line = table_line.split(text, @separator)
  if not has_digit(text) { return @read_title(line.label()) }
  if line.header() is some(header) and not @is_really_a_row(header) {
    if line.label().stage is some(stage) { @stage = stage }
    return @add_header(header)
  }

  @is_after_header = false
  if @is_title(line) { @read_title(line.label()) } else { @read_row(line) }
}

// A heading ends the stage above it, even if its own can't be read.
fn Reader.read_title(edit self, label: Label) {
  if label.stage is not none or label.words.first() == "stage" {
    (@stage, @times) = (label.stage, [])
  }
}

// A row's areas may count up as days do. It's then known by how it starts: with times that can't
// be read, or without the label that the days had. If they had none, it's known by having some of
// them, but starting at another.
fn Reader.is_really_a_row(self, header: Header) -> Bool {
  above = @header else return false
  if header.title.first() is some(word) {
    return word[0].is_digit() and header.title != above.title
  }

  if @is_after_header { return false }
  days_above = above.days.flatten()
  not above.title.is_empty()
    or (header.first_day() != above.first_day()
      and header.days.flatten().any(day => days_above.has(day)))
}

// Some tables have the days 17 to 31 on a second line, under the days 1 to 16.
fn Reader.add_header(edit self, header: Header) {
  flaw = if @is_after_header and @header is some(above) { flaw_under(above, header) } else { none }
  if @is_after_header and edit @header is some(above) and header.days.size <= above.days.size {
    for column, days in header.days { above.days[column].extend(days) }
  } else {
    @header = header
  }

  @is_after_header = true
  if flaw is some(message) { fail BadRow { message } }
}

// Both lines are read from their first days, so a day that either has lost would move the others.
fn flaw_under(above: Header, header: Header) -> Text? {
  (first, last_above) = (header.first_day(), try above.days.flatten().max())
  if first != last_above + 1 {
    return "It starts at day {first}, but the days above it end at {last_above}."
  }

  if header.first_column < above.first_column and above.first_day() > 1 {
    return "It starts further left than the days above it, which may have lost their first."
  }

  none
}

// A title such as "Stage 2 schedule, 2027" has no times, and too few numbers to be a row.
fn Reader.is_title(self, line: Line) -> Bool {
  label = line.label()
  filled = line.values().count(cell => not cell.is_empty())
  numbers = filled + label.words.count(has_digit) - if label.stage is none { 0 } else { 1 }
  is_full_width = @header is some(header) and line.values().size >= header.days.size and filled > 0
  label.times.is_empty() and numbers < 3 and not is_full_width and not @has_cells_after_stage(line)
}

// Where the rows name their stages, a stage with cells after it is a row, however short or spoilt.
fn Reader.has_cells_after_stage(self, line: Line) -> Bool {
  if not @has_stages_on_rows { return false }
  filled = line.cells.filter(cell => not cell.is_empty())
  if @separator == :space {
    return filled is ["stage", _, ..]
      and filled[2..].any(cell => table_line.read_numbers(cell) is not none)
  }

  first = filled.first() else return false
  if first.starts_with("stage") { return filled.size > 1 }
  @header?.has_stage_column == true and first.parse_digits(10) is not none
}

fn Reader.read_row(edit self, whole: Line) {
  header = copy @header else fail BadRow { message: "The days of the month have to come first." }
  line = if @separator == :space { whole } else { whole.starting_at(header.first_column) }
  label = with_stage_column(line.label(), header)
  if label.stage is not none or has_spoilt_stage(label, header) { @stage = label.stage }
  @has_stages_on_rows = label.stage is not none
  if label.stage is none or label.has_a_time() { @times = label.times }
  if not label.numbers.is_empty() {
    fail BadRow { message: "“{line.cells[line.label_size - 1]}” isn't an area's number." }
  }

  if label.words.any(word => word.replace(".", "") is "am" | "pm") {
    fail BadRow { message: "It needs times on the 24-hour clock, as in “14:00-16:30”." }
  }

  cells = line.values()
  width = header.days.size
  if cells.size < width or cells[width..].any(cell => not cell.is_empty()) {
    fail BadRow {
      message: "It has {cells.size.with_noun("cell", "cells")} for {width} columns of days.",
    }
  }

  // A spoilt cell reads as the label's end, and blanks beyond the table would make up the width.
  is_label_long = @separator != :space and line.label_size > header.first_column
  if is_label_long and cells[width - 1].is_empty() and not line.ends_in_time_or_stage() {
    fail BadRow { message: "“{line.cells[line.label_size - 1]}” isn't an area's number." }
  }

  // A row with fewer of those blanks than the days' line may have had one move into the table.
  if line.cells.size < header.cell_count and cells[width - 1].is_empty() {
    fail BadRow {
      message: "It may have lost a cell. Put “-” under the last day if that has no area.",
    }
  }

  // With a blank under the last day, a row still fits days that have lost their first.
  if cells.size > header.cell_count - header.first_column and header.first_day() > 1 {
    fail BadRow { message: "It's longer than the line of days, which may have lost its first." }
  }

  for column, days in header.days {
    areas = table_line.read_numbers(cells[column])
      else fail BadRow { message: "“{cells[column]}” isn't an area's number." }
    for day in days { @add_slot(day, areas) }
  }
}

// Under a column that's headed "Stage", a number alone is one.
fn with_stage_column(label: Label, header: Header) -> Label {
  if header.has_stage_column and label.stage is none and label.numbers is [stage] {
    return Label { ..label, stage, numbers: [] }
  }

  label
}

// Whether a row that gave no stage has something in its place, and not just a merged cell. Two of
// its words with digits are its times.
fn has_spoilt_stage(label: Label, header: Header) -> Bool {
  label.words.has("stage") or (header.has_stage_column and label.words.count(has_digit) > 2)
}

fn Reader.add_slot(edit self, day_of_month: Int, areas: List<Int>) {
  number = @stage else fail BadRow { message: "It has no stage. Put “Stage 1” on it, or above it." }
  if not (1 <= number <= 16) { fail BadRow { message: "Stages go from 1 to 16." } }
  [start, end] = @times else fail BadRow { message: "It needs two times, as in “22:00-00:30”." }
  starts = clock.minute_of_day(start)
  minutes = SlotMinutes.of(clock.minute_of_day(end - start))
    else fail BadRow { message: "It starts and ends at the same time." }

  // A repeat usually means that a stage's heading was lost.
  if @seen.has((number, day_of_month, starts)) {
    fail BadRow { message: "Stage {number} already has a slot at {clock.time_text(starts)}." }
  }

  @seen.add((number, day_of_month, starts))
  @slots.push(Slot { stage: number, day_of_month, starts, minutes, areas })
}
