// Takes one line of a pasted table apart, into its label and its cells.
import csv
import ../rules/clock
import ./plain_text { pieces }

pub type Separator = tab | bar | semicolon | comma | space

// What's written before a line's cells, such as "22:00-00:30 Stage 2". `numbers` are the ones that
// are neither a time nor a stage.
pub data Label { words: List<Text>, times: List<Int>, stage: Int?, numbers: List<Int> }

// Whether it has a time, even one that can't be read, such as "22.00" or "10pm".
pub fn Label.has_a_time(self) -> Bool {
  @words.any(word => {
    parts = pieces(word, ":.h")
    has_digit(word) and (parts.size > 1 or word.ends_with("am") or word.ends_with("pm"))
  })
}

pub fn has_digit(text: Str) -> Bool { text.bytes.any(byte => byte.is_digit()) }

// The first `label_size` of the cells are the label.
pub data Line { cells: List<Text>, label_size: Size } where label_size <= cells.size

pub fn split(text: Str, separator: Separator) -> Line {
  cells = split_cells(plain_text.simplify(text), separator)
  last = cells.find_last_where(cell => is_label(cell)) else return Line { cells, label_size: 0 }

  // Between spaces, "Stage 2" is two cells.
  label_size = if separator == :space and cells[last] == "stage" { last + 2 } else { last + 1 }
  Line { label_size: min(label_size, cells.size), cells }
}

fn split_cells(text: Str, separator: Separator) -> List<Text> {
  match separator {
    :tab => split_as_csv(text, '\t')
    :bar => split_as_csv(without_last_bar(text), '|')
    :semicolon => split_as_csv(text, ';')
    :comma => split_as_csv(text, ',')
    :space => pieces(text.replace(", ", ",").replace(" / ", "/").replace(" & ", "&"), "")
  }
}

// The bar that closes "| 7 | 8 |" has no cell after it, which could stand in for a lost one.
fn without_last_bar(text: Str) -> Str {
  if text.trim().starts_with("|") { text.trim().strip_suffix("|") else text } else { text }
}

fn split_as_csv(text: Str, mark: csv.Separator) -> List<Text> {
  rows = csv.rows(text, mark) catch _ { return ["{text}"] }
  rows.flat_map(row => row.map(cell => "{cell.trim()}"))
}

fn is_label(cell: Str) -> Bool { read_numbers(cell) is none and read_days(cell) is none }

// Reads a cell such as "7", "1, 9" or "1/9". A blank or a dash has no numbers.
pub fn read_numbers(cell: Str) -> List<Int>? {
  if cell == "-" { return some([]) }
  var numbers = List<Int>()
  for piece in pieces(cell, ",/&+") { numbers.push(try piece.parse_digits(10)) }
  numbers
}

// Reads a column's heading, such as "1", "1st" or "1/17".
fn read_days(cell: Str) -> List<Int>? {
  var days = List<Int>()
  for piece in pieces(cell, ",/&+") { days.push(try clock.read_day_of_month(piece)) }
  if days.is_empty() or days != days.sorted() { return none }
  days
}

pub fn Line.label(self) -> Label {
  words = pieces(@cells[..@label_size].join(" ").replace("stage", " stage "), "-,()*#")
  var label = Label { words, times: [], stage: none, numbers: [] }
  for i, word in words {
    if clock.read_time(word) is some(time) {
      label.times.push(time)
    } else if (word.strip_suffix(":") else word).parse_digits(10) is some(number) {
      if i > 0 and words[i - 1] == "stage" {
        label.stage = number
      } else {
        label.numbers.push(number)
      }
    }
  }

  label
}

// Returns the line with its cells starting no sooner than `column`.
pub fn Line.starting_at(self, column: Size) -> Line {
  Line { cells: @cells, label_size: min(max(@label_size, column), @cells.size) }
}

// Whether the label's last cell has what a label is for.
pub fn Line.ends_in_time_or_stage(self) -> Bool {
  cell = @cells[..@label_size].last() else return false
  label = Line { cells: [cell], label_size: 1 }.label()
  not label.times.is_empty() or label.stage is not none
}

pub fn Line.values(self) -> [Text] { @cells[@label_size..] }

// The line that heads the columns. `days` has the days of the month that each one is for.
pub data Header {
  title: List<Text>,
  first_column: Size,
  cell_count: Size,
  days: List<List<Int>>,
  has_stage_column: Bool,
}

pub fn Header.first_day(self) -> Int { @days[0][0] }

// Returns none unless the line's cells count up through days of the month.
pub fn Line.header(self) -> Header? {
  label = @label()
  names_days = label.words.any(word => word.starts_with("day") or word.starts_with("date"))
  if not label.times.is_empty() or (label.stage is not none and not names_days) { return none }

  first = try @values().find_where(cell => not cell.is_empty())
  last = try @values().find_last_where(cell => not cell.is_empty())
  var days = List<List<Int>>()
  for cell in @values()[first..last + 1] {
    column = try read_days(cell)
    if days.last() is some(before) and column[0] != before[0] + 1 { return none }
    days.push(column)
  }

  if days.size < 2 { return none }
  Header {
    title: label.words,
    first_column: @label_size + first,
    cell_count: @cells.size,
    days,
    has_stage_column: label.words.has("stage"),
  }
}
