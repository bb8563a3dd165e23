// Plans a sheet's diesel from a reading. The tank is followed from then until well after the
// sheet's days, so this finds the outages again for all of that time.
import ./blind_times { is_blind }
import ./clock
import ./course { Course }
import ./diesel { Diesel, TankReading }
import ./fills { Track }
import ./grid { grid_for, is_off }
import ./orders { Plan, has_order_at }
import ./rotation { Rotation }
import ./runs
import ./setup { Generator, Setup, is_served_at }
import ./spans { Span, are_apart, covers }
import ./supplier { Supplier }
import ./timeline { Announcement, Stretch }

pub const max_reading_days = 31
const days_followed_after = 14

// What's known of the time between the reading and the first day.
pub type History = known | partly_blind | too_long

// `blind` has the blind times from the sheet's first day until as far as the plan looks.
pub type Forecast {
  pub readonly plan: Plan,
  pub readonly history: History,
  pub readonly blind: List<Span>,
  pub readonly sheet_ends: Int,
}

pub fn Forecast.diesel(self) -> read Diesel { @plan.track.course.diesel }

pub fn Forecast.reading(self) -> TankReading { @diesel().reading }

pub fn Forecast.planned_at(self) -> Int { @plan.track.course.now }

// It has none if the reading is too old, or is from when the sheet has stopped looking.
pub fn Forecast.has_levels(self) -> Bool { @history != :too_long and @reading().at < @plan.until }

// All that fills.plan and Course.new claim holds of the track, with the figures that were entered,
// through each of the sheet's runs and until `end`.
spec fn is_followed(
  track: Track,
  on_sheet: [Span],
  generator: Generator,
  diesel: Diesel,
  now: Int,
  end: Int,
) -> Bool {
  track.tank == generator.tank
    and are_apart(track.course.runs, 0)
    and track.course == Course(diesel, track.course.runs, generator.rate, now, end)
    and every run in on_sheet {
      any whole in track.course.runs { whole.contains(run) }
    }
}

// The sheet's last run isn't over by this time, or no order that's placed after its days could have
// come. Neither depends on what's booked, or on the clock.
spec fn looks_at(on_sheet: [Span], sheet_ends: Int, supplier: Supplier, time: Int) -> Bool {
  (any run in on_sheet { time < run.to })
    or every start: Int { time < start or not supplier.allows(start, sheet_ends) }
}

// As far as the plan looks, every fill that the levels count is listed, and so is a Short for every
// minute that ends below the reserve.
spec fn accounts_for(plan: Plan, reading: TankReading) -> Bool {
  every index, level in plan.track.levels {
    spec time = reading.at + index
    if time < plan.until {
      (not level.is_filled or has_order_at(plan.orders, time))
        and (plan.track.after(index) < plan.track.tank.reserve)
          == any short in plan.shorts { short.span.has(time) }
    }
  }
}

// `on_sheet` has the runs of the sheet that this table, these announcements and this setup give.
pub fn make(
  rotation: Rotation,
  announcements: [Announcement],
  setup: Setup,
  on_sheet: [Span],
  diesel: Diesel,
  now: Int,
) -> Forecast {
  proved require are_apart(on_sheet, 0)
  proved require every run in on_sheet {
    run.overlaps(setup.period()) and run.to <= setup.reach().to + 1440 + setup.generator.cool_down
  }

  spec plan = result.plan
  spec sheet_ends = setup.period().to
  claim result.diesel() == diesel and result.reading() == diesel.reading
  claim result.planned_at() == now and result.sheet_ends == sheet_ends

  // The tank is followed for two weeks after the sheet, unless the reading is too old.
  claim (result.history == :too_long) == (diesel.reading.at < setup.period().from - 31 * 1440)
  spec followed_to = if result.history == :too_long {
    diesel.reading.at
  } else {
    sheet_ends + 14 * 1440
  }

  claim is_followed(plan.track, on_sheet, setup.generator, diesel, now, followed_to)
  claim accounts_for(plan, diesel.reading)

  // The plan looks just as far as the sheet should, and the tank is followed for all of that time.
  claim every time: Int {
    (time < plan.until) == looks_at(on_sheet, sheet_ends, diesel.supplier, time)
  }

  claim result.history == :too_long or plan.until <= plan.track.course.end()

  // It says that it has levels just when the track has one for some minute that it looks at.
  claim result.has_levels() == (plan.track.levels.size > 0 and diesel.reading.at < plan.until)

  // Each delivery and Short that begins by then is listed, and no later one. That takes in each
  // listed order's time, so it has a row once it's booked.
  claim every short in plan.shorts { short.span.from < plan.until }
  claim every order in plan.orders { order.fill.from < plan.until }
  claim every delivery in diesel.deliveries {
    (diesel.reading.at < delivery.at < plan.until)
      == any arrival in plan.arrivals { arrival.delivery == delivery }
  }

  // A fill is listed just when its deadline is before the sheet ends.
  claim every order in plan.orders { order.deadline < sheet_ends }
  claim every index, level in plan.track.levels {
    spec time = diesel.reading.at + index
    if level.is_filled and diesel.supplier.deadline(time) < sheet_ends {
      has_order_at(plan.orders, time)
    }
  }

  // No run ends below the reserve without a Short.
  claim every run in on_sheet {
    if plan.track.level_at(run.to) is some(left) and left < setup.generator.tank.reserve {
      any short in plan.shorts { short.span.has(run.to - 1) }
    }
  }

  // The tank is also followed through the outages before and after the sheet's days.
  claim every minute in diesel.reading.at..plan.track.course.end() {
    if is_off(rotation, announcements, setup, minute) {
      is_served_at(plan.track.course.runs, minute, setup.generator)
    }
  }

  // No fill, listed or not, is planned during an outage or its cool-down, even if that outage ended
  // before the reading.
  spec cool_down = setup.generator.cool_down
  claim every index, level in plan.track.levels {
    spec start = diesel.reading.at + index
    not level.is_filled or every minute in start - cool_down..start + diesel.supplier.fill_minutes {
      not is_off(rotation, announcements, setup, minute)
    }
  }

  // It has just the blind times, as far as it looks.
  claim every minute: Int {
    covers(result.blind, minute)
      == (setup.period().from <= minute < plan.until
        and is_blind(rotation, announcements, setup.includes_lower, minute))
  }

  (period, generator, read_at) = (setup.period(), setup.generator, diesel.reading.at)
  is_too_old = read_at < period.from - max_reading_days * clock.minutes_a_day
  first_day = if is_too_old { setup.first_day } else { min(clock.day_of(read_at), setup.first_day) }

  end_day = setup.first_day + setup.day_count + days_followed_after
  grid = grid_for(rotation, announcements, setup, first_day, end_day - first_day)
  followed = runs_to_follow(grid.outages, on_sheet, generator)

  // A reading that's too old isn't followed at all, so it gives no levels and no fills.
  end = if is_too_old { read_at } else { clock.midnight(end_day) }
  track = fills.plan(Course(diesel, followed, generator.rate, now, end), generator.tank)
  history: History = if is_too_old {
    :too_long
  } else if is_any_blind_since(read_at, grid.stretches, rotation, setup) {
    :partly_blind
  } else {
    :known
  }

  listed = Plan(track, period.to, on_sheet.last()?.to else period.to)
  seen = Span { from: period.from, to: listed.until }
  blind = blind_times.within(seen, grid.stretches, rotation, setup.includes_lower)
  Forecast { plan: listed, history, blind, sheet_ends: period.to }
}

// The runs for these outages, which take in the whole of each run that's on the sheet.
fn runs_to_follow(off: [Span], on_sheet: [Span], generator: Generator) -> List<Span> {
  claim are_apart(result, 0)
  claim every run in on_sheet {
    any whole in result { whole.contains(run) }
  }

  claim every minute: Int {
    if covers(off, minute) { is_served_at(result, minute, generator) }
  }

  spans.join(runs.plan(off, generator.join, generator.warm_up, generator.cool_down) + on_sheet, 0)
}

// Whether any time from then until the first day is blind.
fn is_any_blind_since(time: Int, stretches: [Stretch], rotation: Rotation, setup: Setup) -> Bool {
  if time >= setup.period().from { return false }
  since = Span { from: time, to: setup.period().from }
  not blind_times.within(since, stretches, rotation, setup.includes_lower).is_empty()
}

// Returns the first minute past the sheet's days that its levels take for quiet, though it's blind.
// It's none if the sheet's own last minute is blind, since that has a row.
pub fn Forecast.blind_from(self) -> Int? {
  claim (result is not none)
    == (@history != :too_long
      and @reading().at < @plan.until
      and not covers(@blind, @sheet_ends - 1)
      and any minute: Int { minute >= @sheet_ends and covers(@blind, minute) })

  claim if result is some(first) {
    first >= @sheet_ends
      and covers(@blind, first)
      and every minute in @sheet_ends..first { not covers(@blind, minute) }
  }

  if not @has_levels() or @blind.any(it => it.has(@sheet_ends - 1)) { return none }
  prove every span in @blind { covers(@blind, span.from) }
  @blind.map(it => it.from).filter(from => from >= @sheet_ends).min()
}
