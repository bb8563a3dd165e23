// What the tests of notices share. Each pastes a notice, and asks how it was read, or what it does
// to a week at Stage 3 on the example's table and generator.
import random { Rng }
import ../desk { Desk }
import ../helpers as site { week_desk }
import ../rules/clock
import ../rules/helpers as times { at, march, one_of }
import ../rules/setup { DayCount }
import ../rules/sheet { Sheet }
import ../rules/timeline
import ./notice { Reading }
import ./table

pub data Pasted { text: Text, issued: Int }

// It's issued at 10:00 on Friday 8 January 2027.
pub fn on_friday(text: Str) -> Pasted { Pasted { text, issued: at("8 10:00") } }

// It's issued at 11:00 on Monday 1 March 2027, which is the week's first day.
pub fn on_monday(text: Str) -> Pasted { in_march("1 11:00", text) }

pub fn in_march(issued: Str, text: Str) -> Pasted { Pasted { text, issued: march(issued) } }

pub fn Pasted.reading(self) -> Reading { notice.read(@text, @issued) }

// Lists the periods that are used, as in "4: Fri 8 Jan 16:00 to 22:00 x3" for one on three days.
pub fn Pasted.used(self) -> List<Text> {
  @reading().statements.map(
    it => "{it.stage}: {clock.span_text(it.span)}{if it.days > 1 { " x{it.days}" } else { "" }}"
  )
}

pub fn Pasted.flags(self) -> List<Text> { @reading().unread.map(it => it.reason) }

pub fn Pasted.flagged(self) -> List<Text> { @reading().unread.map(it => it.sentence) }

// Lists the periods, and then the flags.
pub fn Pasted.read_as(self) -> List<Text> { @used() + @flags() }

// Lists the periods of a notice that must have no flag.
pub fn Pasted.periods(self) -> List<Text> {
  expect (@text, @flags()) == (@text, [])
  @used()
}

// Returns the flag of a notice that must have just one, and no period.
pub fn Pasted.flag(self) -> Text {
  flags = @flags()
  expect (@text, @used(), flags.size) == (@text, [], 1)
  flags[0]
}

// A flag opens with any words that aren't understood, which understanding.tests is about.
pub fn without_unknown_words(flags: [Text]) -> List<Text> {
  flags.map(flag => "{flag.cut_text("understood here. ").1 else flag}")
}

// The week's desk, with this as its second notice.
pub fn Pasted.desk(self) -> Desk {
  var entered = week_desk()
  entered.add_notice(@issued, @text)
  entered
}

pub fn sheet_for(entered: Desk) -> Sheet {
  rotation = table.read(entered.table).rotation
  setup = entered.setup(rotation) else panic("the week has its area")
  sheet.make(rotation, desk.announcements_in(entered.notices), setup)
}

pub fn Pasted.sheet(self, day_count: DayCount = 7) -> Sheet {
  sheet_for(Desk { ..@desk(), day_count })
}

// The week's totals without a second notice.
pub const unchanged = "15 runs, 3405 L"

pub fn Pasted.totals(self) -> Text {
  made = @sheet()
  "{made.runs.size} runs, {made.litres_burned()} L"
}

// Lists the periods, the flags, and then the week's totals.
pub fn Pasted.outcome(self) -> List<Text> { @read_as() + [@totals()] }

fn day_in_march(date: Int) -> Int { clock.day_of(march("{date} 00:00")) }

// Returns the runs that start on a day in the first half of March.
pub fn Pasted.runs_on(self, date: Int) -> List<Text> {
  runs = @sheet(day_count: 16).runs
  runs.filter(run => clock.day_of(run.from) == day_in_march(date)).map(clock.times_text)
}

pub fn Pasted.stages_on(self, date: Int) -> List<Text> {
  announcements = desk.announcements_in(@desk().notices)
  stretches = timeline.build(announcements, clock.whole_day(day_in_march(date)))
  stretches.map(
    it => "{it.stage else panic("it's announced")} from {clock.time_text(it.span.from)}"
  )
}

// Returns a minute's weekday and time, where 00:00 may be the midnight that ends the day before.
pub fn weekday_and_time(minute: Int, says_midnight: Bool) -> (Text, Text) {
  is_midnight = says_midnight and clock.minute_of_day(minute) == 0
  day = clock.day_of(minute) - if is_midnight { 1 } else { 0 }
  weekday = clock.weekday_names[clock.date_of(day).weekday() - 1]
  (weekday, if is_midnight { "midnight" } else { clock.time_text(minute) })
}

// "16:00 on Sunday"
pub fn when(minute: Int) -> Text {
  (weekday, time) = weekday_and_time(minute, false)
  "{time} on {weekday}"
}

// Starts for a word that needn't be in English letters.
pub const any_script: List<Text> = ["q", "zé", "ш"]

// It's one of the `starts`, and then some letters.
pub fn unheard_of_word(edit rng: Rng, starts: [Text] = ["q"]) -> Text {
  var word = one_of(edit rng, starts)
  for _ in 0..rng.below(8) { word.push(u8(97 + rng.below(26))) }
  word
}

pub const evening = "Stage 6 from 16:00 until 22:00"
pub const repeat_daily = "This pattern will be repeated daily"

// Each starts at the time of issue, and has a # for the stage.
pub const ways_to_start_now: List<Text> = [
  "Stage #", "Stage # from now", "Stage # with immediate effect", "Stage # from today",
  "Stage # will continue", "Loadshedding remains at Stage #", "Today:\nStage #",
]

// Each has a # for some news, and an @ for the stage's own times.
pub const places_for_news: List<Text> = [
  "#, Stage 4 will apply @.",
  "# Stage 4 will apply @.",
  "Stage 4, #, will apply @.",
  "Stage 4 will apply @ #.",
  "Stage 4 will apply @, #.",
]
