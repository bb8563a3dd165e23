// The whole pipeline, from a table and announcements to a run sheet.
import ./blind_times { is_unlisted }
import ./clock
import ./diesel { Diesel }
import ./forecast { Forecast }
import ./fuel { Fueling }
import ./grid { grid_for, is_off }
import ./orders { Plan }
import ./outages { is_shed }
import ./rotation { DatedSlot, Rotation, falls_on }
import ./runs
import ./setup { Setup, is_served_at }
import ./spans { Span, are_apart, covers }
import ./timeline { Announcement, Stretch, stage_at }

// Without a reading there's a Fueling for each run, and with one there's a plan of orders.
pub type Fuel = refuelled(List<Fueling>) | ordered(Forecast)

// `runs` has each run that touches the period, whole.
// The slots, outages and `nearby_runs` are all those within its reach.
pub type Sheet {
  pub readonly setup: Setup,
  pub readonly stretches: List<Stretch>,
  pub readonly slots: List<DatedSlot>,
  pub readonly outages: List<Span>,
  pub readonly nearby_runs: List<Span>,
  pub readonly runs: List<Span>,
  pub readonly fuel: Fuel,
  pub readonly unknown: List<Span>,
  pub readonly unlisted: List<Span>,
}
  claim if @fuel is :refuelled(steps) { steps.size == @runs.size }
  // The runs are in order, and never overlap.
  claim are_apart(@runs, 0)
  claim every run in @runs {
    run.to <= @setup.reach().to + 1440 + @setup.generator.cool_down
  }
  claim @runs == @nearby_runs.filter(run => run.overlaps(@setup.period()))
  claim every outage in @outages {
    any run in @nearby_runs { run.contains(outage) }
  }

pub fn make(rotation: Rotation, announcements: [Announcement], setup: Setup) -> Sheet {
  // Whenever the table and the notices put the area off, the generator is running and warm, and it
  // keeps running for the cool-down.
  claim every day in setup.first_day - 1..setup.first_day + setup.day_count {
    every slot in rotation.slots {
      spec start = day * 1440 + slot.starts
      every minute in start..start + slot.minutes {
        if setup.period().has(minute)
            and falls_on(slot, setup.area, day)
            and is_shed(slot.stage, stage_at(announcements, minute), setup.includes_lower) {
          is_served_at(result.runs, minute, setup.generator)
        }
      }
    }
  }

  // The outages are the minutes that the area is off, each of them once.
  claim are_apart(result.outages, 0)
  claim every minute: Int {
    if covers(result.outages, minute) { is_off(rotation, announcements, setup, minute) }
  }

  claim every minute in setup.reach().from..setup.reach().to {
    if is_off(rotation, announcements, setup, minute) { covers(result.outages, minute) }
  }

  // No run is for nothing: it warms up for a minute that's off, and cools down after one.
  spec warm_up = setup.generator.warm_up
  spec cool_down = setup.generator.cool_down
  claim every run in result.runs {
    run.overlaps(setup.period())
      and run.from + warm_up < run.to - cool_down
      and is_off(rotation, announcements, setup, run.from + warm_up)
      and is_off(rotation, announcements, setup, run.to - cool_down - 1)
  }

  // A gap is run through if it's within the joining limit, or too short to cool down and warm up
  // in. With `first == last`, this says that every minute that's off has its warm-up and cool-down,
  // even if only one of those is on the sheet's days.
  spec longest_gap = max(setup.generator.join, cool_down + warm_up)
  claim every first in setup.reach().from..setup.reach().to {
    every last in first..setup.reach().to {
      if is_off(rotation, announcements, setup, first)
          and is_off(rotation, announcements, setup, last)
          and last - first - 1 <= longest_gap
          and first - warm_up < setup.period().to
          and last + cool_down >= setup.period().from {
        any run in result.runs { run.from <= first - warm_up and last + cool_down < run.to }
      }
    }
  }

  // No longer gap is.
  claim every minute: Int {
    if covers(result.runs, minute) {
      any next: Int {
        minute <= next + cool_down <= minute + longest_gap
          and is_off(rotation, announcements, setup, next)
      }
    }
  }

  // A minute is listed as unknown just when no notice covers it.
  claim every minute in setup.period().from..setup.period().to {
    covers(result.unknown, minute) == (stage_at(announcements, minute) is none)
  }

  // It's listed as not in the table just when its stage needs a list that the table lacks that day.
  claim every day in setup.first_day..setup.first_day + setup.day_count {
    every minute in day * 1440..(day + 1) * 1440 {
      covers(result.unlisted, minute)
        == is_unlisted(rotation, stage_at(announcements, minute), day, setup.includes_lower)
    }
  }

  // With no rows for a day, none of it passes for quiet unless load shedding is suspended.
  claim every day in setup.first_day..setup.first_day + setup.day_count {
    if every slot in rotation.slots { slot.day_of_month != clock.date_of(day).day } {
      every minute in day * 1440..(day + 1) * 1440 {
        covers(result.unknown, minute)
          or covers(result.unlisted, minute)
          or stage_at(announcements, minute) == 0
      }
    }
  }

  // Neither list has a minute from outside the period.
  claim every minute: Int {
    if covers(result.unknown, minute) or covers(result.unlisted, minute) {
      setup.period().has(minute)
    }
  }

  // Each run has its fuel, and none leaves the tank below its reserve.
  claim result.fuel is :refuelled(steps) and every i, step in steps {
    step.burned * 600 >= (result.runs[i].to - result.runs[i].from) * setup.generator.rate.units
      and setup.generator.tank.reserve <= step.left
  }

  // All that fuel.plan claims holds of these runs, with the tank and the rate that were entered.
  claim result.fuel is :refuelled(steps)
    and steps == fuel.plan(result.runs, setup.generator.tank, setup.generator.rate)
  claim result.setup == setup

  (period, generator) = (setup.period(), setup.generator)
  grid = grid_for(rotation, announcements, setup, setup.first_day, setup.day_count)
  nearby_runs = runs.plan(grid.outages, generator.join, generator.warm_up, generator.cool_down)
  planned = nearby_runs.filter(run => run.overlaps(period))

  prove every outage in grid.outages {
    covers(grid.outages, outage.from) and covers(grid.outages, outage.to - 1)
  }

  prove every outage in grid.outages {
    every minute in outage.from..outage.to { is_off(rotation, announcements, setup, minute) }
  }

  days = setup.days()
  prove every day in setup.first_day..setup.first_day + setup.day_count {
    days[day - setup.first_day] == day
  }

  Sheet {
    setup,
    fuel: :refuelled(fuel.plan(planned, generator.tank, generator.rate)),
    unknown: blind_times.unknown(grid.stretches, period),
    unlisted: blind_times.unlisted(grid.stretches, days, rotation, setup.includes_lower),
    stretches: grid.stretches,
    slots: grid.slots,
    outages: grid.outages,
    nearby_runs,
    runs: planned,
  }
}

// Returns the same sheet, with its fuel planned from a reading. It takes the table and the
// announcements that the sheet was made from.
pub fn Sheet.with_diesel(
  take self,
  rotation: Rotation,
  announcements: [Announcement],
  diesel: Diesel,
  now: Int,
) -> Sheet {
  // Nothing but the fuel changes, so no run does.
  claim identical(result, Sheet { ..old self, fuel: result.fuel })

  // All that forecast.make claims holds of this sheet's runs and setup.
  claim result.fuel is :ordered(made)
    and made == forecast.make(rotation, announcements, result.setup, result.runs, diesel, now)

  // No run is shown to end below the reserve without a Short.
  claim result.fuel is :ordered(made) and every index, run in result.runs {
    if result.left_by(index) is some(left) and left < result.setup.generator.tank.reserve {
      any short in made.plan.shorts { short.span.has(run.to - 1) }
    }
  }

  planned = forecast.make(rotation, announcements, @setup, @runs, diesel, now)
  Sheet { ..self, fuel: :ordered(planned) }
}

// It's none without a reading.
pub fn Sheet.forecast(self) -> read Forecast? {
  claim if @fuel is :ordered(made) { result == made } else { result is none }

  if @fuel is :ordered(made) { made } else { none }
}

pub fn Sheet.plan(self) -> read Plan? {
  claim if @fuel is :ordered(made) { result == made.plan } else { result is none }

  if @fuel is :ordered(made) { made.plan } else { none }
}

pub fn Sheet.needs_new_reading(self) -> Bool { @forecast()?.history == :too_long }

pub fn Sheet.blind(self) -> List<Span> { @unknown + @unlisted }

// It's none if there's a reading.
pub fn Sheet.fueling(self, index: Size) -> Fueling? {
  claim if @fuel is :refuelled(steps) { result == steps[index] } else { result is none }

  if @fuel is :refuelled(steps) { steps[index] } else { none }
}

pub fn Sheet.burned_in(self, run: Span) -> Int {
  claim (result - 1) * 600 < (run.to - run.from) * @setup.generator.rate.units <= result * 600

  fuel.litres_for(run.minutes(), @setup.generator.rate)
}

// Returns none if the run ends by the reading, or the reading is too old.
pub fn Sheet.left_by(self, index: Size) -> Int? {
  claim if @fuel is :refuelled(steps) { result == steps[index].left }
  claim if @fuel is :ordered(made) { result == made.plan.track.level_at(@runs[index].to) }

  match @fuel {
    :refuelled(steps) => steps[index].left
    :ordered(made) => made.plan.track.level_at(@runs[index].to)
  }
}

pub fn Sheet.outages_in(self, run: Span) -> List<Span> { @outages.filter(it => run.contains(it)) }

pub fn Sheet.outage_minutes(self) -> Int { @runs.sum(run => spans.total_minutes(@outages_in(run))) }

pub fn Sheet.litres_burned(self) -> Int { @runs.sum(run => @burned_in(run)) }

// With a reading, that's the litres to order.
pub fn Sheet.litres_added(self) -> Int {
  match @fuel {
    :refuelled(steps) => steps.sum(step => step.added())
    :ordered(made) => made.plan.litres_ordered()
  }
}
