// The whole pipeline beside a plain model, which goes a minute at a time and shares none of its
// code. Times here count from 28 January 2027, and the sheet starts on the 31st, so the model sees
// past both its ends.
import ./desk { Desk }
import ./rows
import ./rules/clock
import ./rules/fuel { LitresAnHour, Tank }
import ./rules/helpers { at }
import ./rules/rotation { Rotation, Slot }
import ./rules/sheet { Generator, Sheet }
import ./rules/spans { Span }
import ./warnings

const dates = [28, 29, 30, 31, 1, 2, 3, 4]
const all_minutes = 8 * 1440
const sheet_starts = 3 * 1440

data DrawnSlot { stage: Int, from: Int, to: Int, is_ours: Bool }
data DrawnNotice { stage: Int, from: Int, to: Int, issued: Int }

data Site {
  slots: List<DrawnSlot>,
  notices: List<DrawnNotice>,
  includes_lower: Bool,
  generator: Generator,
  day_count: Int,
}

fn one_of(choices: [Int]) -> Int { choices[Random.below(choices.size)] }

// Times are on the half hour, and limits within a minute of one, so that they often just meet.
fn draw_site() -> Site {
  longest = one_of([2, 5, 9, 47])
  slots = List.filled_by(one_of([3, 12, 30, 60]), _ => {
    from = Random.below(7 * 48) * 30
    to = from + (1 + Random.below(longest)) * 30
    DrawnSlot { stage: 1 + Random.below(3), from, to, is_ours: Random.below(4) > 0 }
  })

  notices = List.filled_by(1 + Random.below(6), _ => {
    from = Random.below(5 * 48) * 30
    to = from + (1 + Random.below(one_of([8, 48, 140]))) * 30
    DrawnNotice { stage: Random.below(5), from, to, issued: Random.below(3) }
  })

  capacity = one_of([60, 200, 1000])
  generator = Generator {
    rate: LitresAnHour.units(one_of([7, 125, 600, 853])),
    tank: Tank { capacity, reserve: one_of([0, 20, 59]), level: Random.below(capacity + 1) },
    join: one_of([0, 29, 30, 60, 89, 90, 240, 360]),
    warm_up: one_of([0, 10, 29, 30, 60]),
  }

  standing = DrawnNotice { stage: 3, from: 0, to: all_minutes - 30, issued: 0 }
  Site {
    slots,
    notices: if Random.below(2) == 0 { [standing] + notices } else { notices },
    includes_lower: Random.below(3) > 0,
    generator,
    day_count: 1 + Random.below(2),
  }
}

fn origin() -> Int { at("28 00:00") }

fn written(minute: Int) -> Text {
  (date, month) = (dates[minute / 1440], if minute < 4 * 1440 { "January" } else { "February" })
  "{(minute % 1440 / 60).zero_pad(2)}:{(minute % 60).zero_pad(2)} on {date} {month}"
}

fn Site.rotation(self) -> Rotation {
  Rotation {
    slots: @slots.map(it => Slot {
      stage: it.stage,
      day_of_month: dates[it.from / 1440],
      starts: it.from % 1440,
      minutes: it.to - it.from,
      areas: if it.is_ours { [3, 7] } else { [3] },
    }),
  }
}

fn Site.desk(self) -> Desk {
  var entered = Desk { generator: @generator, first_day: (origin() + sheet_starts) / 1440 }
  for it in @notices {
    what = if it.stage == 0 { "Loadshedding is suspended" } else { "Stage {it.stage}" }
    text = "{what} from {written(it.from)} until {written(it.to)}."
    entered.add_notice(at("27 12:00") + it.issued, text)
  }

  entered
}

fn Site.sheet(self) -> Sheet {
  entered = @desk()
  setup = sheet.Setup {
    area: 7,
    includes_lower: @includes_lower,
    generator: @generator,
    first_day: entered.first_day,
    day_count: @day_count,
  }

  sheet.make(@rotation(), desk.announcements_in(entered.notices), setup)
}

fn Site.is_on_sheet(self, minute: Int) -> Bool {
  sheet_starts <= minute < sheet_starts + @day_count * 1440
}

fn Site.stages(self) -> List<Int?> {
  var stages: List<Int?> = List.filled(all_minutes, none)
  for notice in @notices.sorted_by(it => it.issued) {
    stages[notice.from..notice.to].fill(notice.stage)
  }

  stages
}

// The stages whose lists are shed when one is announced.
fn Site.lists_shed(self, announced: Int?) -> (Int, Int) {
  stage = announced else 0
  (if @includes_lower { 1 } else { max(stage, 1) }, stage)
}

fn Site.off(self) -> List<Bool> {
  var off = List.filled(all_minutes, false)
  stages = @stages()
  for slot in @slots.filter(it => it.is_ours) {
    var has_begun = false
    for minute in slot.from..slot.to {
      (lowest, highest) = @lists_shed(stages[minute])
      if lowest <= slot.stage <= highest { has_begun = true }
      if has_begun { off[minute] = true }
    }
  }

  off
}

fn Site.lacks_rows(self, announced: Int?, day: Int) -> Bool {
  (lowest, highest) = @lists_shed(announced)
  for stage in lowest..highest + 1 {
    if not @slots.any(it => it.stage == stage and it.from / 1440 == day) { return true }
  }

  false
}

// Returns each unbroken row of marked minutes, in the sheet's own times.
fn spans_of(marks: [Bool]) -> List<Span> {
  var found = List<Span>(), start = 0
  for minute, is_marked in marks {
    if not is_marked {
      start = minute + 1
    } else if marks.get(minute + 1) != true {
      found.push(Span { from: origin() + start, to: origin() + minute + 1 })
    }
  }

  found
}

// The generator goes while the grid is off, while it warms up, and through a gap within the limit.
fn Site.runs_for(self, off: [Bool]) -> List<Span> {
  var running = List.filled(all_minutes, false), last_off: Int? = none
  for minute, is_off in off {
    if not is_off { continue }
    running[max(minute - @generator.warm_up, 0)..=minute].fill(true)
    if last_off is some(last) and minute - last - 1 <= @generator.join {
      running[last..minute].fill(true)
    }

    last_off = minute
  }

  spans_of(running)
}

fn Site.sheet_runs_for(self, off: [Bool]) -> List<Span> {
  from = origin() + sheet_starts
  @runs_for(off).filter(run => run.to > from and run.from < from + @day_count * 1440)
}

// Cuts runs off a day beyond the sheet's ends.
fn Site.cut_short(self, runs: [Span]) -> List<(Int, Int)> {
  from = origin() + sheet_starts
  runs.map(run => (max(run.from, from - 1440), min(run.to, from + (@day_count + 1) * 1440)))
}

test "the runs are the model's as far as a day beyond, and whole unless the sheet warns" (
  _run: u16,
) {
  site = draw_site()
  (made, off) = (site.sheet(), site.off())
  nearby = List.filled_by(
    all_minutes,
    it => off[it]
      and (site.is_on_sheet(it - 1440) or site.is_on_sheet(it) or site.is_on_sheet(it + 1440)),
  )
  expect site.cut_short(made.runs) == site.cut_short(site.sheet_runs_for(nearby))

  if warnings.about_runs(made).is_empty() {
    expected = site.sheet_runs_for(off)
    expect made.runs == expected
    outages = spans_of(off).filter(it => expected.any(run => run.from <= it.from < run.to))
    expect made.runs.flat_map(run => made.outages_in(run)) == outages
    expect made.outage_minutes() == outages.sum(it => it.to - it.from)
  }
}

test "the times that are unknown, or not in the table, are the model's" (_run: u16) {
  site = draw_site()
  (listed, stages) = (rows.list(site.sheet()), site.stages())
  unknown = List.filled_by(all_minutes, it => site.is_on_sheet(it) and stages[it] is none)
  unlisted = List.filled_by(
    all_minutes,
    it => site.is_on_sheet(it) and site.lacks_rows(stages[it], it / 1440),
  )

  for (kind, marks) in [(rows.Kind.unknown, unknown), (rows.Kind.unlisted, unlisted)] {
    expect listed.filter(it => it.kind == kind).map(it => Span { from: it.from, to: it.to })
      == spans_of(marks)
  }
}

// Follows the tank through the runs, and lists what the shift is told as (kind, minute, litres). It
// burns a minute at a time, in 600ths of a litre.
fn Site.duties(self, runs: [Span]) -> List<(rows.Kind, Int, Int)> {
  var found = List<(rows.Kind, Int, Int)>(), level: Int = @generator.tank.level
  (capacity, reserve) = (@generator.tank.capacity, @generator.tank.reserve)
  for run in runs {
    var burned = 0
    while burned * 600 < (run.to - run.from) * @generator.rate.units { burned += 1 }
    if level - burned < reserve and level < capacity {
      found.push((:refuel, run.from, capacity - level))
      level = capacity
    }

    found.push((:run, run.from, burned))
    var held = level * 600
    for minute in run.from..run.to {
      held -= @generator.rate.units
      if held < reserve * 600 {
        found.push((:top_up, minute, reserve + burned - level))
        break
      }
    }

    level = max(level - burned, reserve)
  }

  found
}

test "the fuel, the refuelling and its deadlines are the model's" (_run: u16) {
  site = draw_site()
  made = site.sheet()
  listed = rows.list(made).filter(row => row.kind is :run | :refuel | :top_up)
  expected = site.duties(made.runs)
  expect listed.map(row => (row.kind, row.from, row.litres)) == expected
  expect made.litres_burned() == expected.filter(it => it.0 == :run).sum(it => it.2)
  expect made.litres_added() == expected.filter(it => it.0 != :run).sum(it => it.2)

  var level: Int = site.generator.tank.level
  for row in listed {
    if row.kind == :run {
      level = max(level - row.litres, site.generator.tank.reserve)
      expect row.left == level
    } else {
      if row.kind == :refuel { level += row.litres }
      expect row.note.contains("Add {row.litres.with_commas()} L ")
      expect row.note.ends_with(" {clock.moment_text(row.from)}.")
    }
  }
}
