// Wrapped lines, and the lines of a list.
import random { Rng }
import ../rules/helpers as rules { march, one_of }
import ./helpers { on_monday, unchanged }

test "a wrapped line is one sentence, and a list's lines aren't" {
  expect sentences("Stage 2 from 16:00\nuntil 05:00. Then Stage 4 from\n05:00.\n\nStage 1\nStage 3")
    == ["Stage 2 from 16:00 until 05:00.", "Then Stage 4 from 05:00.", "Stage 1", "Stage 3"]
}

// Two notices are read alike if they have the same periods, and as many flags.
fn gist(text: Str) -> (List<Text>, Size) { (on_monday(text).used(), on_monday(text).flags().size) }

// Some of these make a sentence that's read, and some make one that has to be flagged.
const openings: List<Text> = [
  "", "", "On Tuesday ", "Tomorrow, ", "Today, ", "Tuesday: ", "From 12:00 ",
  "Hospitals on Tuesday: ", "Due to lower demand, ", "There is no guarantee that ",
  "Eskom is pleased to announce that ", "Monday, 1 March 2027: ",
]

const subjects: List<Text> = [
  "loadshedding is suspended",
  "stage 4 loadshedding will be implemented",
  "stage 2",
  "suspended",
  "stage 6 loadshedding is suspended",
  "there will be no loadshedding",
  "no load shedding",
  "planned maintenance at Koeberg has been suspended",
  "loadshedding is no longer suspended",
  "loadshedding will be reduced from stage 4 to stage 2",
  "stage 3 remains",
]

const times: List<Text> = [
  "",
  " from 12:00 until 16:00",
  " until 22:00",
  " from 13:00 until 16:00 tomorrow",
  " tomorrow",
  " until 04:00 tomorrow morning",
  " on Wednesday",
  " tomorrow from 05:00 to 16:00",
  " until further notice",
  " daily from 12:00 to 16:00",
  " from 12:00 to 16:00 daily until Friday",
  " until Friday for hospitals only",
  ": 12:00 - 16:00",
  " until 22:00 due to breakdowns",
]

const links: List<Text> = [
  ", and ", " and ", ", then ", ", followed by ", ", and on Thursday ", ". ",
]

fn draw_sentence(edit rng: Rng) -> Text {
  var text = one_of(edit rng, openings) + one_of(edit rng, subjects) + one_of(edit rng, times)
  if rng.chance(0.5) {
    text.add(one_of(edit rng, links) + one_of(edit rng, subjects) + one_of(edit rng, times))
  }

  if rng.chance(0.3) { text = text.lower_ascii() }
  text + one_of(edit rng, [".", ".", ""])
}

test "a sentence that's wrapped before small letters is read as on one line" (seed: u64) {
  var rng = random.new(seed)
  text = draw_sentence(edit rng)
  (words, whole) = (text.split(' ').list(), gist(text))
  line_end = one_of(edit rng, ["\n", "\r\n", " \n  ", "\n\n"])
  for chosen in 1..words.size {
    var wrapped = "{words[0]}"
    for at in 1..words.size {
      is_break = words[at][0] is 'a'..='z' and (at == chosen or rng.chance(0.1))
      wrapped.add("{if is_break { line_end } else { " " }}{words[at]}")
    }

    // Where the pieces look like a list, they may be flagged instead.
    is_flagged = on_monday(wrapped).flags() != []
    is_safe = gist(wrapped) == whole or (is_flagged and text.contains(": "))
    expect (if is_safe { "the same" } else { wrapped }) == "the same"
  }
}

const headings: List<Text> = ["#:", "#", "Outlook for #", "Outlook for #:", "Loadshedding on #:"]

// Each has a # for the stage, and an @ for its hours.
const items: List<Text> = ["#: @", "# @", "# from @", "#: @,", "From @: #", "@ #"]

// Each has a % for its day as well.
const dated_items: List<Text> = ["%: #", "% - #", "% # @", "%: #: @", "On %, # from @", "% @: #"]

test "a list is read in small letters as it is with capitals" (seed: u64) {
  var rng = random.new(seed)
  var lines: List<Text> = if rng.chance(0.3) { ["Load-shedding update"] } else { [] }
  (heading, is_dated) = (one_of(edit rng, headings), rng.chance(0.4))
  item = one_of(edit rng, if is_dated { dated_items } else { items })
  for day in ["Tomorrow", "Wednesday", "Friday, 5 March"].first_items(1 + rng.below(3)) {
    if not is_dated { lines.push(heading.replace("#", day)) }
    for hours in ["05:00 to 12:00", "13:00 - 16:00"].first_items(if is_dated { 1 } else { 2 }) {
      stage = one_of(edit rng, ["Stage 2", "Stage 6", "No load-shedding", "Suspended"])
      lines.push(item.replace("%", day).replace("#", stage).replace("@", hours))
    }
  }

  text = lines.join(one_of(edit rng, ["\n", "\n\n"]))
  expect on_monday(text).flags() == []
  expect (if gist(text.lower_ascii()) == gist(text) { "the same" } else { text }) == "the same"
}

test "each of these lists keeps all of its lines" {
  for text in [
    "load-shedding update\n1 march\nstage 3: under way until 22:00\n2 march\nstage 1",
    "this week's outlook\ntuesday\nstage 1\nwednesday\nno loadshedding",
    "stage 2: 12:00 - 16:00 for hospitals\nstage 6: 16:00 - 22:00",
    "stage 2: 12:00 - 16:00 due to breakdowns\non wednesday:",
    "stage 2: 12:00 - 16:00 daily\nno loadshedding: 16:00 - 22:00",
    "tuesday: stage 2 all day\nwednesday: stage 4 all day",
    "Stage 2 from 12:00 to 16:00\nwednesday\nstage 4",
    "a) stage 2 on tuesday\nb) stage 4 on wednesday",
  ] {
    expect sentences(text).join("\n") == text
  }
}

test "a small letter goes on from a sentence just when that's unfinished" {
  expect sentences("Stage 2 until 16:00\n\ntomorrow\nStage 4 on Friday")
    == ["Stage 2 until 16:00 tomorrow", "Stage 4 on Friday"]
  for mark in [".", "!", "?", ".”", ".)"] {
    expect sentences("Stage 2 until 16:00{mark}\nplease save power").size == 2
  }
}

test "a line break before a small letter doesn't change what a sentence says" {
  flag = on_monday("Planned maintenance at Koeberg has been suspended until Friday.").flag()
  expect on_monday("Planned maintenance at Koeberg has been\nsuspended until Friday.").outcome()
    == [flag, unchanged]

  wrapped = "Loadshedding will be suspended from 10:00 until 16:00\ntomorrow. "
    + "Stage 4 from 16:00 on Tuesday until 05:00 on Wednesday."
  expect on_monday(wrapped).outcome()[..2]
    == ["0: Tue 2 Mar 10:00 to 16:00", "4: Tue 2 Mar 16:00 to Wed 05:00"]
  expect on_monday(wrapped).outcome().size == 3
    and on_monday(wrapped).sheet().runs[0].from == march("1 11:50")
}

test "a list in small letters keeps its lines" {
  expect on_monday("tuesday:\nstage 2: 05:00 - 16:00\nstage 6: 16:00 - 22:00").outcome()
    == ["2: Tue 2 Mar 05:00 to 16:00", "6: Tue 2 Mar 16:00 to 22:00", "15 runs, 3575 L"]
}
