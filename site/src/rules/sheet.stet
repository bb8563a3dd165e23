// The whole pipeline, from a table and announcements to a run sheet.
import ./blind_times { is_blind, is_unlisted }
import ./clock
import ./course { Course }
import ./diesel { Diesel }
import ./fills { Track }
import ./fuel { Fueling }
import ./grid { grid_for, is_off }
import ./orders { Plan, has_order_at }
import ./outages { is_shed }
import ./rotation { DatedSlot, Rotation, falls_on }
import ./runs
import ./setup { Generator, Setup, is_served_at }
import ./spans { Span, are_apart, covers }
import ./supplier { Supplier }
import ./timeline { Announcement, Stretch, stage_at }

pub const max_reading_days = 31
const days_followed_after = 14

// What's known of the time between the reading and the first day.
pub type History = known | partly_blind | too_long

// Without a reading there's a Fueling for each run, and with one there's a plan of orders.
// `blind` is what's unknown or not in the table, from the first day until as far as the plan looks.
pub type Fuel = refuelled(List<Fueling>) | ordered(Plan, History, blind: List<Span>)

// `runs` has each run that touches the period, whole.
// The slots, outages and `nearby_runs` are all those within its reach.
pub type Sheet {
  pub readonly setup: Setup,
  pub readonly stretches: List<Stretch>,
  pub readonly slots: List<DatedSlot>,
  pub readonly outages: List<Span>,
  pub readonly nearby_runs: List<Span>,
  pub readonly runs: List<Span>,
  pub readonly fuel: Fuel,
  pub readonly unknown: List<Span>,
  pub readonly unlisted: List<Span>,
}
  claim if @fuel is :refuelled(steps) { steps.size == @runs.size }
  // The runs are in order, and never overlap.
  claim are_apart(@runs, 0)
  claim every run in @runs {
    run.to <= @setup.reach().to + 1440 + @setup.generator.cool_down
  }
  claim @runs == @nearby_runs.filter(run => run.overlaps(@setup.period()))
  claim every outage in @outages {
    any run in @nearby_runs { run.contains(outage) }
  }

pub fn make(rotation: Rotation, announcements: [Announcement], setup: Setup) -> Sheet {
  // Whenever the table and the notices put the area off, the generator is running and warm, and it
  // keeps running for the cool-down.
  claim every day in setup.first_day - 1..setup.first_day + setup.day_count {
    every slot in rotation.slots {
      spec start = day * 1440 + slot.starts
      every minute in start..start + slot.minutes {
        if setup.period().has(minute)
            and falls_on(slot, setup.area, day)
            and is_shed(slot.stage, stage_at(announcements, minute), setup.includes_lower) {
          is_served_at(result.runs, minute, setup.generator)
        }
      }
    }
  }

  // The outages are the minutes that the area is off, each of them once.
  claim are_apart(result.outages, 0)
  claim every minute: Int {
    if covers(result.outages, minute) { is_off(rotation, announcements, setup, minute) }
  }

  claim every minute in setup.reach().from..setup.reach().to {
    if is_off(rotation, announcements, setup, minute) { covers(result.outages, minute) }
  }

  // No run is for nothing: it warms up for a minute that's off, and cools down after one.
  spec warm_up = setup.generator.warm_up
  spec cool_down = setup.generator.cool_down
  claim every run in result.runs {
    run.overlaps(setup.period())
      and run.from + warm_up < run.to - cool_down
      and is_off(rotation, announcements, setup, run.from + warm_up)
      and is_off(rotation, announcements, setup, run.to - cool_down - 1)
  }

  // A gap is run through if it's within the joining limit, or too short to cool down and warm up
  // in. With `first == last`, this says that every minute that's off has its warm-up and cool-down,
  // even if only one of those is on the sheet's days.
  spec longest_gap = max(setup.generator.join, cool_down + warm_up)
  claim every first in setup.reach().from..setup.reach().to {
    every last in first..setup.reach().to {
      if is_off(rotation, announcements, setup, first)
          and is_off(rotation, announcements, setup, last)
          and last - first - 1 <= longest_gap
          and first - warm_up < setup.period().to
          and last + cool_down >= setup.period().from {
        any run in result.runs { run.from <= first - warm_up and last + cool_down < run.to }
      }
    }
  }

  // No longer gap is.
  claim every minute: Int {
    if covers(result.runs, minute) {
      any next: Int {
        minute <= next + cool_down <= minute + longest_gap
          and is_off(rotation, announcements, setup, next)
      }
    }
  }

  // A minute is listed as unknown just when no notice covers it.
  claim every minute in setup.period().from..setup.period().to {
    covers(result.unknown, minute) == (stage_at(announcements, minute) is none)
  }

  // It's listed as not in the table just when its stage needs a list that the table lacks that day.
  claim every day in setup.first_day..setup.first_day + setup.day_count {
    every minute in day * 1440..(day + 1) * 1440 {
      covers(result.unlisted, minute)
        == is_unlisted(rotation, stage_at(announcements, minute), day, setup.includes_lower)
    }
  }

  // With no rows for a day, none of it passes for quiet unless load shedding is suspended.
  claim every day in setup.first_day..setup.first_day + setup.day_count {
    if every slot in rotation.slots { slot.day_of_month != clock.date_of(day).day } {
      every minute in day * 1440..(day + 1) * 1440 {
        covers(result.unknown, minute)
          or covers(result.unlisted, minute)
          or stage_at(announcements, minute) == 0
      }
    }
  }

  // Neither list has a minute from outside the period.
  claim every minute: Int {
    if covers(result.unknown, minute) or covers(result.unlisted, minute) {
      setup.period().has(minute)
    }
  }

  // Each run has its fuel, and none leaves the tank below its reserve.
  claim result.fuel is :refuelled(steps) and every i, step in steps {
    step.burned * 600 >= (result.runs[i].to - result.runs[i].from) * setup.generator.rate.units
      and setup.generator.tank.reserve <= step.left
  }

  // All that fuel.plan claims holds of these runs, with the tank and the rate that were entered.
  claim result.fuel is :refuelled(steps)
    and steps == fuel.plan(result.runs, setup.generator.tank, setup.generator.rate)
  claim result.setup == setup

  (period, generator) = (setup.period(), setup.generator)
  grid = grid_for(rotation, announcements, setup, setup.first_day, setup.day_count)
  nearby_runs = runs.plan(grid.outages, generator.join, generator.warm_up, generator.cool_down)
  planned = nearby_runs.filter(run => run.overlaps(period))

  prove every outage in grid.outages {
    covers(grid.outages, outage.from) and covers(grid.outages, outage.to - 1)
  }

  prove every outage in grid.outages {
    every minute in outage.from..outage.to { is_off(rotation, announcements, setup, minute) }
  }

  days = setup.days()
  prove every day in setup.first_day..setup.first_day + setup.day_count {
    days[day - setup.first_day] == day
  }

  Sheet {
    setup,
    fuel: :refuelled(fuel.plan(planned, generator.tank, generator.rate)),
    unknown: blind_times.unknown(grid.stretches, period),
    unlisted: blind_times.unlisted(grid.stretches, days, rotation, setup.includes_lower),
    stretches: grid.stretches,
    slots: grid.slots,
    outages: grid.outages,
    nearby_runs,
    runs: planned,
  }
}

// All that fills.plan and Course.new claim holds of the track, with the figures that were entered,
// through each of the sheet's runs and for two weeks after it.
spec fn is_followed(sheet: Sheet, track: Track, diesel: Diesel, now: Int) -> Bool {
  spec generator = sheet.setup.generator
  spec end = if sheet.fuel is :ordered(_, :too_long, _) {
    diesel.reading.at
  } else {
    sheet.setup.period().to + 14 * 1440
  }

  track.tank == generator.tank
    and are_apart(track.course.runs, 0)
    and track.course == Course(diesel, track.course.runs, generator.rate, now, end)
    and every run in sheet.runs {
      any whole in track.course.runs { whole.contains(run) }
    }
}

// The sheet's last run isn't over by this time, or no order that's placed after its days could have
// come. Neither depends on what's booked, or on the clock.
spec fn looks_at(sheet: Sheet, supplier: Supplier, time: Int) -> Bool {
  (any run in sheet.runs { time < run.to }) or every start: Int {
    time < start or not supplier.allows(start, sheet.setup.period().to)
  }
}

// As far as the plan looks, every fill that the levels count is listed, and so is a Short for every
// minute that ends below the reserve.
spec fn accounts_for(plan: Plan) -> Bool {
  every index, level in plan.track.levels {
    spec time = plan.track.course.diesel.reading.at + index
    if time < plan.until {
      (not level.is_filled or has_order_at(plan.orders, time))
        and (plan.track.after(index) < plan.track.tank.reserve)
          == any short in plan.shorts { short.span.has(time) }
    }
  }
}

// Returns the same sheet, with its fuel planned from a reading. It takes the table and the
// announcements that the sheet was made from, since the tank is followed beyond the sheet's days.
pub fn Sheet.with_diesel(
  take self,
  rotation: Rotation,
  announcements: [Announcement],
  diesel: Diesel,
  now: Int,
) -> Sheet {
  // Nothing but the fuel changes, so no run does.
  claim identical(result, Sheet { ..old self, fuel: result.fuel })
  claim result.fuel is :ordered(plan, history, _)
    and (history == :too_long) == (diesel.reading.at < result.setup.period().from - 31 * 1440)
    and is_followed(result, plan.track, diesel, now)
    and accounts_for(plan)

  // The plan looks just as far as the sheet should, and the tank is followed for all of that time.
  claim result.fuel is :ordered(plan, _, _) and every time: Int {
    (time < plan.until) == looks_at(result, diesel.supplier, time)
  }

  claim result.fuel is :ordered(plan, history, _)
    and (history == :too_long or plan.until <= plan.track.course.end())

  // Each delivery and Short that begins by then is listed, and no later one. That takes in each
  // listed order's time, so it has a row once it's booked.
  claim result.fuel is :ordered(plan, _, _)
    and (every short in plan.shorts { short.span.from < plan.until })
    and (every order in plan.orders { order.fill.from < plan.until })
    and every delivery in diesel.deliveries {
      (diesel.reading.at < delivery.at < plan.until)
        == any arrival in plan.arrivals { arrival.delivery == delivery }
    }

  // A fill is listed just when its deadline is before the sheet ends.
  spec sheet_ends = result.setup.period().to
  claim result.fuel is :ordered(plan, _, _)
    and (every order in plan.orders { order.deadline < sheet_ends })
    and every index, level in plan.track.levels {
      spec time = diesel.reading.at + index
      if level.is_filled and diesel.supplier.deadline(time) < sheet_ends {
        has_order_at(plan.orders, time)
      }
    }

  // No run is shown to end below the reserve without a Short.
  claim result.fuel is :ordered(plan, _, _) and every index, run in result.runs {
    if result.left_by(index) is some(left) and left < result.setup.generator.tank.reserve {
      any short in plan.shorts { short.span.has(run.to - 1) }
    }
  }

  // The tank is also followed through the outages before and after the sheet's days.
  claim result.fuel is :ordered(plan, _, _)
    and every minute in diesel.reading.at..plan.track.course.end() {
      if is_off(rotation, announcements, result.setup, minute) {
        is_served_at(plan.track.course.runs, minute, result.setup.generator)
      }
    }

  // No fill, listed or not, is planned during an outage or its cool-down, even if that outage ended
  // before the reading.
  spec cool_down = result.setup.generator.cool_down
  claim result.fuel is :ordered(plan, _, _) and every index, level in plan.track.levels {
    spec start = diesel.reading.at + index
    not level.is_filled or every minute in start - cool_down..start + diesel.supplier.fill_minutes {
      not is_off(rotation, announcements, result.setup, minute)
    }
  }

  // The blind times are the minutes that are unknown or not in the table, as far as it looks.
  claim result.fuel is :ordered(plan, _, blind) and every minute: Int {
    covers(blind, minute)
      == (result.setup.period().from <= minute < plan.until
        and is_blind(rotation, announcements, result.setup.includes_lower, minute))
  }

  (period, generator, read_at) = (@setup.period(), @setup.generator, diesel.reading.at)
  is_too_old = read_at < period.from - max_reading_days * clock.minutes_a_day
  first_day = if is_too_old {
    @setup.first_day
  } else {
    min(clock.day_of(read_at), @setup.first_day)
  }

  end_day = @setup.first_day + @setup.day_count + days_followed_after
  grid = grid_for(rotation, announcements, @setup, first_day, end_day - first_day)
  followed = runs_to_follow(grid.outages, @runs, generator)

  // A reading that's too old isn't followed at all, so it gives no levels and no fills.
  end = if is_too_old { read_at } else { clock.midnight(end_day) }
  track = fills.plan(Course(diesel, followed, generator.rate, now, end), generator.tank)
  history: History = if is_too_old {
    :too_long
  } else if is_any_blind_since(read_at, grid.stretches, rotation, @setup) {
    :partly_blind
  } else {
    :known
  }

  plan = Plan(track, period.to, @runs.last()?.to else period.to)
  blind = blind_times.within(
    Span { from: period.from, to: plan.until },
    grid.stretches,
    rotation,
    @setup.includes_lower,
  )
  Sheet { ..self, fuel: :ordered(plan, history, blind) }
}

// The runs for these outages, which take in the whole of each run that's on the sheet.
fn runs_to_follow(off: [Span], on_sheet: [Span], generator: Generator) -> List<Span> {
  claim are_apart(result, 0)
  claim every run in on_sheet {
    any whole in result { whole.contains(run) }
  }

  claim every minute: Int {
    if covers(off, minute) { is_served_at(result, minute, generator) }
  }

  spans.join(runs.plan(off, generator.join, generator.warm_up, generator.cool_down) + on_sheet, 0)
}

// Whether any time from then until the first day is unknown, or not in the table.
fn is_any_blind_since(time: Int, stretches: [Stretch], rotation: Rotation, setup: Setup) -> Bool {
  if time >= setup.period().from { return false }
  not blind_times.within(
    Span { from: time, to: setup.period().from },
    stretches,
    rotation,
    setup.includes_lower,
  ).is_empty()
}

pub fn Sheet.blind(self) -> List<Span> { @unknown + @unlisted }

pub fn Sheet.plan(self) -> read Plan? {
  claim if @fuel is :ordered(plan, _, _) { result == plan } else { result is none }

  if @fuel is :ordered(plan, _, _) { plan } else { none }
}

pub fn Sheet.needs_new_reading(self) -> Bool { @fuel is :ordered(_, :too_long, _) }

// Returns the first minute past the sheet's days that its levels take for quiet, though it's
// unknown or not in the table. It's none if the sheet's own last minute is one, since that has a
// row.
pub fn Sheet.blind_from(self) -> Int? {
  spec sheet_ends = @setup.period().to
  claim (result is not none)
    == (@fuel is :ordered(plan, history, blind)
      and history != :too_long
      and plan.track.course.diesel.reading.at < plan.until
      and not covers(blind, sheet_ends - 1)
      and any minute: Int { minute >= sheet_ends and covers(blind, minute) })

  claim if result is some(first) and @fuel is :ordered(_, _, blind) {
    first >= sheet_ends
      and covers(blind, first)
      and every minute in sheet_ends..first { not covers(blind, minute) }
  }

  :ordered(plan, history, blind) = @fuel else return none
  has_levels = history != :too_long and plan.track.course.diesel.reading.at < plan.until
  ends = @setup.period().to
  if not has_levels or blind.any(it => it.has(ends - 1)) { return none }
  prove every span in blind { covers(blind, span.from) }
  blind.map(it => it.from).filter(from => from >= ends).min()
}

// It's none if there's a reading.
pub fn Sheet.fueling(self, index: Size) -> Fueling? {
  claim if @fuel is :refuelled(steps) { result == steps[index] } else { result is none }

  if @fuel is :refuelled(steps) { steps[index] } else { none }
}

pub fn Sheet.burned_in(self, run: Span) -> Int {
  claim (result - 1) * 600 < (run.to - run.from) * @setup.generator.rate.units <= result * 600

  fuel.litres_for(run.minutes(), @setup.generator.rate)
}

// Returns none if the run ends by the reading, or the reading is too old.
pub fn Sheet.left_by(self, index: Size) -> Int? {
  claim if @fuel is :refuelled(steps) { result == steps[index].left }
  claim if @fuel is :ordered(plan, _, _) { result == plan.track.level_at(@runs[index].to) }

  match @fuel {
    :refuelled(steps) => steps[index].left
    :ordered(plan, _, _) => plan.track.level_at(@runs[index].to)
  }
}

pub fn Sheet.outages_in(self, run: Span) -> List<Span> { @outages.filter(it => run.contains(it)) }

pub fn Sheet.outage_minutes(self) -> Int { @runs.sum(run => spans.total_minutes(@outages_in(run))) }

pub fn Sheet.litres_burned(self) -> Int { @runs.sum(run => @burned_in(run)) }

// With a reading, that's the litres to order.
pub fn Sheet.litres_added(self) -> Int {
  match @fuel {
    :refuelled(steps) => steps.sum(step => step.added())
    :ordered(plan, _, _) => plan.litres_ordered()
  }
}
