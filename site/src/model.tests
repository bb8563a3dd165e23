// The whole pipeline beside a plain model, which goes a minute at a time and shares none of its
// code. Times here count from 28 January 2027, and the sheet starts on the 31st, so the model sees
// past both its ends.
import random
import ./comparison
import ./desk { Desk }
import ./rows
import ./rules/changes { Change }
import ./rules/clock
import ./rules/fuel { LitresAnHour, Tank }
import ./rules/helpers { at, one_of }
import ./rules/rotation { Rotation, Slot }
import ./rules/setup { Generator, Setup }
import ./rules/sheet { Sheet }
import ./rules/spans { Span }
import ./warnings

const dates = [28, 29, 30, 31, 1, 2, 3, 4]
const all_minutes = 8 * 1440
const sheet_starts = 3 * 1440

data DrawnSlot { stage: Int, from: Int, to: Int, is_ours: Bool }
data DrawnNotice { stage: Int, from: Int, to: Int, issued: Int }

data Site {
  slots: List<DrawnSlot>,
  notices: List<DrawnNotice>,
  includes_lower: Bool,
  generator: Generator,
  day_count: Int,
}

// Times are on the half hour, and limits within a minute of one, so that they often just meet.
fn draw_site(seed: u64) -> Site {
  var rng = random.new(seed)
  longest = one_of(edit rng, [2, 5, 9, 47])
  slots = List.filled_by(one_of(edit rng, [3, 12, 30, 60]), _ => {
    from = rng.below(7 * 48) * 30
    to = from + (1 + rng.below(longest)) * 30
    DrawnSlot { stage: 1 + rng.below(3), from, to, is_ours: rng.below(4) > 0 }
  })

  // Half the notices start at midnight, as the sheet does, and many of those last a day.
  notices = List.filled_by(1 + rng.below(6), _ => {
    from = if rng.chance(0.5) { rng.below(5 * 48) * 30 } else { (2 + rng.below(3)) * 1440 }
    lengths = [48, 1 + rng.below(8), 1 + rng.below(140)]
    to = from + one_of(edit rng, lengths) * 30
    DrawnNotice { stage: rng.below(5), from, to, issued: rng.below(3) }
  })

  capacity = one_of(edit rng, [60, 200, 1000])
  generator = Generator {
    rate: LitresAnHour.units(one_of(edit rng, [7, 125, 600, 853])),
    tank: Tank { capacity, reserve: one_of(edit rng, [0, 20, 59]), level: rng.below(capacity + 1) },
    join: one_of(edit rng, [0, 29, 30, 60, 89, 90, 240, 360]),
    warm_up: one_of(edit rng, [0, 10, 29, 30, 60]),
    cool_down: one_of(edit rng, [0, 0, 1, 19, 20, 30, 60]),
  }

  standing = DrawnNotice { stage: 3, from: 0, to: all_minutes - 30, issued: 0 }
  Site {
    slots,
    notices: if rng.below(2) == 0 { [standing] + notices } else { notices },
    includes_lower: rng.below(3) > 0,
    generator,
    day_count: 1 + rng.below(2),
  }
}

fn origin() -> Int { at("28 00:00") }

fn written(minute: Int) -> Text {
  (date, month) = (dates[minute / 1440], if minute < 4 * 1440 { "January" } else { "February" })
  "{(minute % 1440 / 60).zero_pad(2)}:{(minute % 60).zero_pad(2)} on {date} {month}"
}

fn Site.rotation(self) -> Rotation {
  Rotation {
    slots: @slots.map(it => Slot {
      stage: it.stage,
      day_of_month: dates[it.from / 1440],
      starts: it.from % 1440,
      minutes: it.to - it.from,
      areas: if it.is_ours { [3, 7] } else { [3] },
    }),
  }
}

fn Site.desk(self) -> Desk {
  var entered = Desk { generator: @generator, first_day: (origin() + sheet_starts) / 1440 }
  for it in @notices {
    what = if it.stage == 0 { "Loadshedding is suspended" } else { "Stage {it.stage}" }
    text = "{what} from {written(it.from)} until {written(it.to)}."
    entered.add_notice(at("27 12:00") + it.issued, text)
  }

  entered
}

fn Site.sheet(self) -> Sheet {
  entered = @desk()
  setup = Setup {
    area: 7,
    includes_lower: @includes_lower,
    generator: @generator,
    first_day: entered.first_day,
    day_count: @day_count,
  }

  sheet.make(@rotation(), desk.announcements_in(entered.notices), setup)
}

fn Site.is_minute_on_sheet(self, minute: Int) -> Bool {
  sheet_starts <= minute < sheet_starts + @day_count * 1440
}

fn Site.stages(self) -> List<Int?> {
  var stages: List<Int?> = List.filled(all_minutes, none)
  for notice in @notices.sorted_by(it => it.issued) {
    stages[notice.from..notice.to].fill(notice.stage)
  }

  stages
}

// The stages whose lists are shed when one is announced.
fn Site.lists_shed(self, announced: Int?) -> (Int, Int) {
  stage = announced else 0
  (if @includes_lower { 1 } else { max(stage, 1) }, stage)
}

fn Site.off(self) -> List<Bool> {
  var off = List.filled(all_minutes, false)
  stages = @stages()
  for slot in @slots.filter(it => it.is_ours) {
    var has_begun = false
    for minute in slot.from..slot.to {
      (lowest, highest) = @lists_shed(stages[minute])
      if lowest <= slot.stage <= highest { has_begun = true }
      if has_begun { off[minute] = true }
    }
  }

  off
}

// Leaves out each minute that's more than a day beyond the sheet's ends, even partway through a
// slot.
fn Site.off_cut_a_day_out(self) -> List<Bool> {
  var off = @off()
  off[..sheet_starts - 1440].fill(false)
  off[sheet_starts + (@day_count + 1) * 1440..].fill(false)
  off
}

// Leaves out the slots that lie wholly further out than that. The others count to their ends.
fn Site.off_in_whole_slots(self) -> List<Bool> {
  (from, to) = (sheet_starts - 1440, sheet_starts + (@day_count + 1) * 1440)
  Site { ..self, slots: @slots.filter(it => it.to > from and it.from < to) }.off()
}

fn Site.unknown(self) -> List<Bool> {
  stages = @stages()
  List.filled_by(all_minutes, it => @is_minute_on_sheet(it) and stages[it] is none)
}

fn Site.lacks_rows(self, announced: Int?, day: Int) -> Bool {
  (lowest, highest) = @lists_shed(announced)
  for stage in lowest..highest + 1 {
    if not @slots.any(it => it.stage == stage and it.from / 1440 == day) { return true }
  }

  false
}

fn Site.unlisted_nearby(self) -> List<Bool> {
  stages = @stages()
  List.filled_by(all_minutes, it => {
    is_nearby = sheet_starts - 1440 <= it < sheet_starts + (@day_count + 1) * 1440
    is_nearby and @lacks_rows(stages[it], it / 1440)
  })
}

// Returns each unbroken row of marked minutes, in the sheet's own times.
fn spans_of(marks: [Bool]) -> List<Span> {
  var found = List<Span>(), start = 0
  for minute, is_marked in marks {
    if not is_marked {
      start = minute + 1
    } else if marks.get(minute + 1) != true {
      found.push(Span { from: origin() + start, to: origin() + minute + 1 })
    }
  }

  found
}

// The generator goes while the grid is off, while it warms up or cools down, and through a gap
// within the limit.
fn Site.runs_for(self, off: [Bool]) -> List<Span> {
  var running = List.filled(all_minutes, false), last_off: Int? = none
  for minute, is_off in off {
    if not is_off { continue }
    running[max(minute - @generator.warm_up, 0)..=minute].fill(true)
    running[minute..min(minute + 1 + @generator.cool_down, all_minutes)].fill(true)
    if last_off is some(last) and minute - last - 1 <= @generator.join {
      running[last..minute].fill(true)
    }

    last_off = minute
  }

  spans_of(running)
}

fn Site.does_run_touch_sheet(self, run: Span) -> Bool {
  from = origin() + sheet_starts
  run.to > from and run.from < from + @day_count * 1440
}

fn Site.sheet_runs_for(self, off: [Bool]) -> List<Span> {
  @runs_for(off).filter(run => @does_run_touch_sheet(run))
}

// Cuts runs off a day beyond the sheet's ends.
fn Site.cut_short(self, runs: [Span]) -> List<(Int, Int)> {
  from = origin() + sheet_starts
  runs.map(run => (max(run.from, from - 1440), min(run.to, from + (@day_count + 1) * 1440)))
}

test "the runs are the model's as far as a day beyond, and whole unless the sheet warns" (
  seed: u64,
) {
  site = draw_site(seed)
  (made, off) = (site.sheet(), site.off())
  expect site.cut_short(made.runs) == site.cut_short(site.sheet_runs_for(site.off_in_whole_slots()))

  if warnings.about_runs(made).is_empty() {
    expected = site.sheet_runs_for(off)
    expect made.runs == expected
    outages = spans_of(off).filter(it => expected.any(run => run.from <= it.from < run.to))
    expect made.runs.flat_map(run => made.outages_in(run)) == outages
    expect made.outage_minutes() == outages.sum(it => it.to - it.from)
  }
}

test "the times that are unknown, or not in the table, are the model's" (seed: u64) {
  site = draw_site(seed)
  (listed, stages) = (rows.list(site.sheet()), site.stages())
  unlisted = List.filled_by(
    all_minutes,
    it => site.is_minute_on_sheet(it) and site.lacks_rows(stages[it], it / 1440),
  )

  for (kind, marks) in [(rows.Kind.unknown, site.unknown()), (rows.Kind.unlisted, unlisted)] {
    expect listed.filter(it => it.kind == kind).map(it => Span { from: it.from, to: it.to })
      == spans_of(marks)
  }
}

// Follows the tank through the runs, and lists what the shift is told as (kind, minute, litres). It
// burns a minute at a time, in 600ths of a litre.
fn Site.duties(self, runs: [Span]) -> List<(rows.Kind, Int, Int)> {
  var found = List<(rows.Kind, Int, Int)>(), level: Int = @generator.tank.level
  (capacity, reserve) = (@generator.tank.capacity, @generator.tank.reserve)
  for run in runs {
    var burned = 0
    while burned * 600 < (run.to - run.from) * @generator.rate.units { burned += 1 }
    if level - burned < reserve and level < capacity {
      found.push((:refuel, run.from, capacity - level))
      level = capacity
    }

    found.push((:run, run.from, burned))
    var held = level * 600
    for minute in run.from..run.to {
      held -= @generator.rate.units
      if held < reserve * 600 {
        found.push((:top_up, minute, reserve + burned - level))
        break
      }
    }

    level = max(level - burned, reserve)
  }

  found
}

test "the fuel, the refuelling and its deadlines are the model's" (seed: u64) {
  site = draw_site(seed)
  made = site.sheet()
  listed = rows.list(made).filter(row => row.kind is :run | :refuel | :top_up)
  expected = site.duties(made.runs)
  expect listed.map(row => (row.kind, row.from, row.litres)) == expected
  expect made.litres_burned() == site.litres_for(made.runs)
  expect made.litres_added() == expected.filter(it => it.0 != :run).sum(it => it.2)

  var level: Int = site.generator.tank.level
  for row in listed {
    if row.kind == :run {
      level = max(level - row.litres, site.generator.tank.reserve)
      expect row.left == level
    } else {
      if row.kind == :refuel { level += row.litres }
      expect row.note.contains("Add {row.litres.with_commas()} L ")
      expect row.note.ends_with(" {clock.moment_text(row.from)}.")
    }
  }
}

fn Site.without_newest(self) -> Site {
  Site { ..self, notices: @notices.sorted_by(it => it.issued)[..@notices.size - 1] }
}

fn Site.litres_for(self, runs: [Span]) -> Int {
  @duties(runs).filter(it => it.0 == :run).sum(it => it.2)
}

fn Site.first_refuelling(self, runs: [Span]) -> Int? {
  @duties(runs).first_where(it => it.0 != :run).map(it => it.1)
}

fn share_a_minute(a: Span, b: Span) -> Bool { max(a.from, b.from) < min(a.to, b.to) }

// A changed run that's wholly off the sheet may be cut off a day beyond it.
fn Site.as_far_as_known(self, found: [Change]) -> List<Change> {
  found.map(change => {
    (from, to) = @cut_short([change.run])[0]
    if @does_run_touch_sheet(change.run) {
      change
    } else {
      Change { ..change, run: Span { from, to } }
    }
  })
}

test "the changes are the model's, and nothing is dropped that still has an outage" (seed: u64) {
  expect_the_models_changes(draw_site(seed))
}

test "all that's left of a run may go on for more than a day beyond the sheet" {
  expect_the_models_changes(draw_site(540543021))
}

fn expect_the_models_changes(site: Site) {
  (made, previous) = (site.sheet(), site.without_newest())
  found = comparison.since_previous(site.rotation(), site.desk().notices_in_order(), made)
  expect (found is none) == (site.notices.size == 1)
  compared = found else return

  (outages, unlisted) = (spans_of(site.off_cut_a_day_out()), spans_of(site.unlisted_nearby()))
  for change in compared.changes.filter(it => it.verdict == :dropped) {
    expect not outages.any(outage => share_a_minute(outage, change.run))
    expect not unlisted.any(it => share_a_minute(it, change.run))
  }

  // Beyond its ends, the sheet may have only part of a run, as the first test allows.
  if [made, previous.sheet()].any(it => not warnings.about_runs(it).is_empty()) { return }

  (before, after) = (previous.sheet_runs_for(previous.off()), site.sheet_runs_for(site.off()))
  beyond = site.runs_for(site.off_in_whole_slots()).filter(it => not site.does_run_touch_sheet(it))
  everywhere = after + beyond
  var expected = List<Change>()
  for run in everywhere.filter(it => not before.has(it)) {
    was = before.filter(it => share_a_minute(it, run))
    if not was.is_empty() {
      expected.push(Change { run, verdict: :moved(was) })
    } else if after.has(run) {
      expected.push(Change { run, verdict: :added })
    }
  }

  for run in before {
    if not everywhere.any(it => share_a_minute(it, run)) {
      is_unlisted = unlisted.any(it => share_a_minute(it, run))
      expected.push(Change { run, verdict: if is_unlisted { :in_doubt } else { :dropped } })
    }
  }

  expect site.as_far_as_known(compared.changes)
    == site.as_far_as_known(expected.sorted_by(it => it.run.from))
  expect compared.running == after.sum(it => it.to - it.from) - before.sum(it => it.to - it.from)
  expect compared.litres == site.litres_for(after) - site.litres_for(before)
  expect compared.unknown == site.unknown().count(it => it) - previous.unknown().count(it => it)

  (was_due, due) = (site.first_refuelling(before), site.first_refuelling(after))
  expect (compared.fuel_news == "") == (was_due == due)
  if was_due != due {
    expect compared.fuel_news.contains(
      due.map(it => "now due by {clock.moment_text(it)},") else "No refuelling is needed now."
    )
    expect due is none
      or compared.fuel_news.contains(
        was_due.map(it => "not {clock.moment_text(it)}.") else "none was needed"
      )
  }
}
