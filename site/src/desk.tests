// Notices from end to end, on the example's table and generator. 1 March 2027 is a Monday.
import ./helpers as site { week_desk }
import ./reading/helpers { Pasted, in_march, on_monday, sheet_for }
import ./rules/clock
import ./rules/helpers as times { march }

const two_lines = "No loadshedding: 05:00 - 16:00\nStage 4: 16:00 - 05:00"

test "a list under tomorrow's heading leaves today's runs alone" {
  for heading in [
    "Outlook for Tuesday, 2 March:",
    "Tomorrow (Tuesday):",
    "Loadshedding for tomorrow is as follows:",
  ] {
    pasted = on_monday("{heading}\n{two_lines}")
    expect pasted.used() == ["0: Tue 2 Mar 05:00 to 16:00", "4: Tue 2 Mar 16:00 to Wed 05:00"]
    expect pasted.flagged() == [] and pasted.runs_on(1).has("11:50–14:30")
  }
}

test "a list under several days is flagged, and none of it is used" {
  for heading in ["Saturday and Sunday", "2 - 4 March"] {
    pasted = in_march("5 11:00", "{heading}\n{two_lines}")
    expect pasted.used() == []
      and pasted.flagged() == [heading] + two_lines.lines().map(it => "{it}")
    expect pasted.runs_on(5) == in_march("5 11:00", "").runs_on(5)
  }
}

test "news that names a day is no heading" {
  pasted = on_monday("Two units broke down on Sunday.\nStage 4 from 16:00 until 05:00.")
  expect pasted.used() == ["4: Mon 1 Mar 16:00 to Tue 05:00"] and pasted.flagged() == []
}

test "a start after “thereafter” is where the previous period ends" {
  text = "Stage 4 until 05:00 on Tuesday. Thereafter, Stage 6 from 05:00 until 16:00 on Friday."
  pasted = on_monday(text)
  expect pasted.used()
    == ["4: Mon 1 Mar 11:00 to Tue 05:00", "6: Tue 2 Mar 05:00 to Fri 5 Mar 16:00"]
  expect pasted.runs_on(3) == ["03:50–14:30", "19:50–22:30"]
  expect on_monday(text.replace("Thereafter, ", "")).used()[1] == "6: Fri 5 Mar 05:00 to 16:00"
}

test "a start at the weekday and time when the previous period ends is right there" {
  pasted = in_march(
    "7 15:00",
    "Stage 3 from 05:00 on Monday until 16:00 on Sunday. Loadshedding will be suspended from 16:00 on Sunday until 05:00 on Monday.",
  )
  expect pasted.used()
    == ["3: Mon 8 Mar 05:00 to Sun 14 Mar 16:00", "0: Sun 14 Mar 16:00 to Mon 05:00"]
  expect pasted.runs_on(8).has("01:50–04:30")
  expect not pasted.runs_on(14).any(run => run.starts_with("21:50"))
}

test "an evening notice's 05:00 is tomorrow's, and one that's pasted a little late is today's" {
  pasted = in_march("1 19:00", "Loadshedding will be suspended from 05:00 until further notice.")
  expect pasted.used() == ["0: Tue 2 Mar 05:00 until further notice"]
  expect pasted.runs_on(1).has("19:50–22:30") and pasted.runs_on(2) == ["03:50–06:30"]
  expect in_march("1 16:20", "Stage 4 from 16:00 until 05:00").used()
    == ["4: Mon 1 Mar 16:00 to Tue 05:00"]
}

test "a stage that continues gives way to its own notice's other periods" {
  (rise, rest) = ("Stage 6 from 16:00 until 22:00.", "Stage 3 will continue until 05:00 on Friday.")
  for text in ["{rise} {rest}", "{rest} {rise}"] {
    pasted = in_march("2 11:00", text)
    expect pasted.stages_on(2) == ["3 from 00:00", "6 from 16:00", "3 from 22:00"]
    expect pasted.runs_on(2).last() == "17:50–22:30" and pasted.flagged() == []
  }
}

test "one day of a daily pattern can be suspended without a warning" {
  pasted = on_monday(
    "Stage 4 daily from 16:00 to 22:00 until Friday. Loadshedding is suspended on Wednesday."
  )
  expect pasted.stages_on(3) == ["0 from 00:00"] and pasted.flagged() == []
}

test "a period that its own notice wipes out is flagged" {
  pasted = in_march("2 11:00", "Stage 6 from 16:00 until 22:00. Stage 2 from now until Friday.")
  expect pasted.used() == ["2: Tue 2 Mar 11:00 to Sat 6 Mar 00:00"]
  expect pasted.flagged() == ["Stage 6 from 16:00 until 22:00."]
}

test "a sentence that says that a pattern repeats is flagged" {
  for days in ["for the rest of the week", "on Tuesday and Wednesday"] {
    last = "This pattern will be repeated {days}."
    pasted = on_monday("Stage 6 from 16:00 until 05:00, followed by Stage 4 until 16:00. {last}")
    expect pasted.used() == ["6: Mon 1 Mar 16:00 to Tue 05:00", "4: Tue 2 Mar 05:00 to 16:00"]
    expect pasted.flagged() == [last]
  }
}

const repeated = "This pattern will be repeated daily until further notice."
const night_then_day = "Stage 6 until 05:00 on Tuesday. Thereafter, Stage 4 from 05:00 until 16:00."
const day_and_night: List<Text> = ["6 from 00:00", "4 from 05:00", "6 from 16:00"]

// Whether these are the stages of every day from this one to Sunday.
fn keeps_to(pasted: Pasted, stages: [Text], from: Int = 2) -> Bool {
  List.filled_by(8 - from, i => pasted.stages_on(from + i)).all(it => it == stages)
}

test "a period that starts before a pattern's 24 hours is repeated for the part inside" {
  pasted = in_march("1 14:00", "{night_then_day} {repeated}")
  expect pasted.stages_on(1) == ["3 from 00:00", "6 from 14:00"] and keeps_to(pasted, day_and_night)
  expect pasted.runs_on(4) == ["01:50–06:30", "11:50–22:30"] and pasted.flagged() == []
  expect pasted.totals() == "18 runs, 6806 L"
  var entered = pasted.desk()
  entered.remove_notice(entered.notices[0].id)
  expect sheet_for(entered).unknown.map(clock.span_text) == ["Mon 1 Mar 00:00 to 14:00"]
}

test "a pattern is the same whenever its notice was issued" {
  late = in_march("1 20:00", "{night_then_day} {repeated}")
  expect late.stages_on(1) == ["3 from 00:00", "6 from 20:00"] and keeps_to(late, day_and_night)
  expect late.runs_on(2).last() == "17:50–22:30" and late.flagged() == []

  text = night_then_day.replace("Stage 6", "Stage 6 from 14:00")
  early = on_monday("{text} {repeated}")
  expect early.stages_on(1) == ["3 from 00:00", "6 from 14:00"] and keeps_to(early, day_and_night)
  expect early.flagged() == []
}

test "a period that starts at the time of issue is repeated from the start of the 24 hours" {
  for text in [
    "Stage 4 until 16:00. Thereafter, Stage 6 from 16:00 until 05:00. {repeated}",
    "Stage 4 until 16:00 and Stage 6 from 16:00 until 05:00 daily until further notice.",
  ] {
    pasted = in_march("1 14:00", text)
    expect pasted.stages_on(1) == ["3 from 00:00", "4 from 14:00", "6 from 16:00"]
    expect keeps_to(pasted, day_and_night) and pasted.flagged() == []
    expect pasted.runs_on(6).has("09:50–12:30")
  }
}

test "a suspension that remains is repeated from the start of the 24 hours" {
  text = "Loadshedding will remain suspended until 16:00. "
    + "Thereafter, Stage 3 from 16:00 until midnight. {repeated}"
  pasted = in_march("1 14:00", text)
  expect pasted.stages_on(1) == ["3 from 00:00", "0 from 14:00", "3 from 16:00"]
  expect keeps_to(pasted, ["0 from 00:00", "3 from 16:00"])
  expect pasted.sheet().runs.map(run => clock.moment_text(run.from)) == [
    "Mon 1 Mar 11:50", "Mon 1 Mar 19:50", "Tue 2 Mar 19:50", "Thu 4 Mar 19:50", "Fri 5 Mar 17:50",
    "Sat 6 Mar 17:50",
  ]
  expect pasted.sheet().litres_burned() == 1362
}

test "each period of a pattern last starts on its last day" {
  pasted = in_march("1 14:00", "{night_then_day} {repeated.replace("further notice", "Thursday")}")
  expect pasted.stages_on(4) == day_and_night
  expect pasted.stages_on(5) == ["6 from 00:00", "3 from 05:00"]
  expect keeps_to(pasted, ["3 from 00:00"], from: 6)
  expect pasted.totals() == "16 runs, 5332 L"
}

test "what's outside a pattern isn't repeated" {
  evenings = on_monday("Stage 6 from 16:00 until 22:00. {repeated}")
  expect keeps_to(evenings, ["3 from 00:00", "6 from 16:00", "3 from 22:00"], from: 1)

  text = "Stage 8 until 05:00 on Tuesday. "
    + "Thereafter, Stage 4 from 05:00 until 16:00, followed by Stage 6 until 05:00. {repeated}"
  after_a_night = on_monday(text)
  expect after_a_night.stages_on(2) == ["8 from 00:00", "4 from 05:00", "6 from 16:00"]
  expect keeps_to(after_a_night, day_and_night, from: 3)

  own_sentence = on_monday(
    "Stage 6 until 05:00 on Tuesday. Thereafter, Stage 4 daily from 05:00 until 16:00 until further notice."
  )
  expect keeps_to(own_sentence, ["3 from 00:00", "4 from 05:00", "3 from 16:00"], from: 3)
  expect [evenings, after_a_night, own_sentence].all(pasted => pasted.flagged() == [])
}

test "a repeat is flagged if it would stretch a period that's alone or before a break" {
  alone = on_monday("Stage 4 until 16:00 daily.")
  expect alone.flagged() == ["Stage 4 until 16:00 daily."] and alone.used() == []

  pasted = on_monday("Stage 6 until 14:00. Stage 4 from 16:00 until 22:00. {repeated}")
  expect pasted.flagged() == [repeated]
  expect pasted.used() == ["6: Mon 1 Mar 11:00 to 14:00", "4: Mon 1 Mar 16:00 to 22:00"]
  expect keeps_to(pasted, ["3 from 00:00"])
}

test "a heading that stops its list says how to mend it" {
  list = "Stage 2: 05:00 - 16:00\nStage 4: 16:00 - 05:00"
  for heading in [
    "City customers on Tuesday, 2 March",
    "Loadshedding update 1/2",
    "Saturday and Sunday",
  ] {
    pasted = on_monday("{heading}\n{list}")
    expect pasted.used() == [] and pasted.flagged() == [heading] + list.lines().map(it => "{it}")
    for unread in pasted.reading().unread {
      expect unread.reason.contains("Put one day alone on")
      expect unread.reason.ends_with("line if it's no heading.")
    }
  }

  mended = on_monday("Tuesday, 2 March\n{list}")
  expect mended.used() == ["2: Tue 2 Mar 05:00 to 16:00", "4: Tue 2 Mar 16:00 to Wed 05:00"]
  expect mended.flagged() == []
}

// There are few times of issue and few hours, so that notices often tie and overlap.
type Few = Int where 0 <= it <= 3
data Draft { issued: Few, stage: Few, from: Few, hours: Few, has_second_period: Bool }
type Step = paste(Draft) | correct(which: u8, Draft) | remove(which: u8) | undo | start_over
type Steps = List<Step> where it.size <= 12

fn Draft.time_of_issue(self) -> Issued { march("1 08:00") + @issued }

// Returns each period's stage, and its first and last hour. A second one overrides the first.
fn Draft.periods(self) -> List<(Int, Int, Int)> {
  var found: List<(Int, Int, Int)> = [(@stage + 1, 12 + @from, 13 + @from + @hours)]
  if @has_second_period { found.push((@stage + 5, 13 + @from, 14 + @from)) }
  found
}

fn Draft.text(self) -> Text {
  @periods()
    .map(((stage, from, last)) => "Stage {stage} from {from}:00 until {last + 1}:00.")
    .join(" ")
}

// Paints on the drafts, which are in the order that they were pasted, one time of issue at a time.
fn painted(drafts: [Draft]) -> List<Int?> {
  var stages: List<Int?> = List.filled(24, none)
  for issued in 0..=3 {
    for (stage, from, last) in drafts
        .filter(it => it.issued == issued)
        .flat_map(it => it.periods()) {
      stages[from..=last].fill(stage)
    }
  }

  stages
}

fn hourly_stages(notices: [Notice]) -> List<Int?> {
  announcements = announcements_in(notices)
  List.filled_by(
    24,
    hour => stage_at(announcements, march("1 00:00") + hour * 60).map(it => Int(it)),
  )
}

data Entry { id: Int, draft: Draft, is_on_desk: Bool = true }

fn Entry.notice(self) -> Notice {
  Notice { id: @id, issued: @draft.time_of_issue(), text: @draft.text() }
}

test "whole notices override by time of issue and then by paste, whatever is done to them" (
  steps: Steps,
) {
  empty = Desk { ..week_desk(), notices: [] }
  var desk = copy empty, pasted = List<Entry>(), removed = List<Size>()
  for step in steps {
    match step {
      :paste(draft) => {
        desk.add_notice(draft.time_of_issue(), draft.text())
        pasted.push(Entry { id: desk.notices[desk.notices.size - 1].id, draft })
      }
      :correct(which, draft) => if not pasted.is_empty() {
        edit entry = pasted[Int(which) % pasted.size]
        (entry.draft, entry.is_on_desk) = (draft, true)
        desk.put_notice(entry.notice())
      }
      :remove(which) => if not pasted.is_empty() {
        at = Int(which) % pasted.size
        desk.remove_notice(pasted[at].id)
        pasted[at].is_on_desk = false
        removed.push(at)
      }
      :undo => if removed.pop() is some(at) {
        desk.put_notice(pasted[at].notice())
        pasted[at].is_on_desk = true
      }
      :start_over => {
        desk = desk.replaced_by(empty)
        for edit entry in pasted { entry.is_on_desk = false }
      }
    }

    kept = pasted.filter(it => it.is_on_desk).map(it => it.draft)
    expect desk.notices.size == kept.size
    expect hourly_stages(desk.notices) == painted(kept)
    expect hourly_stages(desk.notices_in_order()) == painted(kept)
  }
}

test "a save whose next id is already taken still gives a new notice its own" {
  var desk = Desk { ..on_monday("Stage 2 today.").desk(), next_id: 3 }
  desk.add_notice(march("1 11:00"), "Stage 4 today.")
  expect desk.notices_in_order().map(it => it.id) == [3, 4, 5]
}
