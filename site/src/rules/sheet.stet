// The whole pipeline, from a table and announcements to a run sheet.
import json { Json }
import time { DayNumber }
import ./clock
import ./fuel { Fueling, LitresAnHour, Tank }
import ./gaps { is_unlisted }
import ./outages { is_shed }
import ./rotation { DatedSlot, Rotation, Slot, falls_on }
import ./runs { JoinMinutes, WarmUpMinutes }
import ./spans { Span, are_apart, covers }
import ./timeline { Announcement, Stretch, stage_at }

// A day in the years 2000 to 2099.
pub type FirstDay = Int where 10_957 <= it <= 47_481
pub type DayCount = Int where 1 <= it <= 31

pub data Generator { rate: LitresAnHour, tank: Tank, join: JoinMinutes, warm_up: WarmUpMinutes }
Generator is Json

// All that a sheet depends on, apart from the table and the notices.
pub data Setup {
  area: Int,
  includes_lower: Bool,
  generator: Generator,
  first_day: FirstDay,
  day_count: DayCount,
}

pub fn Setup.period(self) -> Span {
  claim result.from == @first_day * 1440 and result.to - result.from == @day_count * 1440

  Span { from: clock.midnight(@first_day), to: clock.midnight(@first_day + @day_count) }
}

// The period, with a day on each side of it.
pub fn Setup.reach(self) -> Span {
  claim result.from == @period().from - 1440 and result.to == @period().to + 1440

  Span { from: clock.midnight(@first_day - 1), to: clock.midnight(@first_day + @day_count + 1) }
}

pub fn Setup.days(self) -> List<DayNumber> { days_from(@first_day, @day_count) }

pub fn Setup.days_in_reach(self) -> List<DayNumber> {
  claim result.size == @day_count + 2 and every i, day in result { day == @first_day - 1 + i }

  days_from(@first_day - 1, @day_count + 2)
}

fn days_from(first: Int, count: Size) -> List<DayNumber> {
  require -1 <= first and first + count < 200_000
  claim result.size == count and every i in 0..count { result[i] == first + i }

  List.filled_by(count, i => first + i)
}

// `runs` has each run that touches the period, whole, and `fuel` has an entry for each of those.
// The slots, outages and `nearby_runs` are all those within its reach.
pub type Sheet {
  pub readonly setup: Setup,
  pub readonly stretches: List<Stretch>,
  pub readonly slots: List<DatedSlot>,
  pub readonly outages: List<Span>,
  pub readonly nearby_runs: List<Span>,
  pub readonly runs: List<Span>,
  pub readonly fuel: List<Fueling>,
  pub readonly unknown: List<Span>,
  pub readonly unlisted: List<Span>,
}
  claim @fuel.size == @runs.size
  claim @runs == @nearby_runs.filter(run => run.overlaps(@setup.period()))
  claim every outage in @outages {
    any run in @nearby_runs { run.contains(outage) }
  }

spec fn is_warm_at(runs: [Span], minute: Int, warm_up: Int) -> Bool {
  any run in runs { run.from <= minute - warm_up and minute < run.to }
}

// The minute is in this day's slot, which has been shed at some time since it started.
spec fn has_begun(
  slot: Slot,
  day: Int,
  announcements: [Announcement],
  setup: Setup,
  minute: Int,
) -> Bool {
  spec start = day * 1440 + slot.starts
  minute < start + slot.minutes and any since: Int {
    start <= since <= minute
      and is_shed(slot.stage, stage_at(announcements, since), setup.includes_lower)
  }
}

// Whether the table and the notices put the area off at this minute.
pub spec fn is_off(
  rotation: Rotation,
  announcements: [Announcement],
  setup: Setup,
  minute: Int,
) -> Bool {
  any day: DayNumber {
    any slot in rotation.slots {
      falls_on(slot, setup.area, day) and has_begun(slot, day, announcements, setup, minute)
    }
  }
}

// The first two steps, which don't depend on the generator.
data Grid { stretches: List<Stretch>, slots: List<DatedSlot>, outages: List<Span> }

fn grid_for(rotation: Rotation, announcements: [Announcement], setup: Setup) -> Grid {
  claim every minute in setup.period().from..setup.period().to {
    any part in result.stretches { part.span.has(minute) }
  }

  claim every part in result.stretches {
    every minute in part.span.from..part.span.to { part.stage == stage_at(announcements, minute) }
  }

  claim are_apart(result.outages, 0)
  claim every minute: Int {
    if covers(result.outages, minute) { is_off(rotation, announcements, setup, minute) }
  }

  claim every minute in setup.reach().from..setup.reach().to {
    if is_off(rotation, announcements, setup, minute) { covers(result.outages, minute) }
  }

  // A run at the edge of the period may begin or end outside it, so look a day further each way.
  // A slot that reaches into those days may start on the day before them, or end on the day after.
  reach = setup.reach()
  days = days_from(setup.first_day - 2, setup.day_count + 3)
  window = Span { from: reach.from - clock.minutes_a_day, to: reach.to + clock.minutes_a_day }
  stretches = timeline.build(announcements, window)
  slots = rotation.slots_for(setup.area, days).filter(slot => slot.span.overlaps(reach))
  off = outages.find(slots, stretches, setup.includes_lower)
  prove every day in setup.first_day - 2..setup.first_day + setup.day_count + 1 {
    days[day - setup.first_day + 2] == day
  }

  prove every dated in slots { window.contains(dated.span) }
  prove every dated in slots {
    every since in dated.span.from..dated.span.to {
      every minute in since..dated.span.to {
        if is_shed(dated.stage, stage_at(announcements, since), setup.includes_lower) {
          covers(off, minute)
        }
      }
    }
  }

  prove every dated in slots {
    every part in stretches {
      if part.span.overlaps(dated.span) {
        stage_at(announcements, max(part.span.from, dated.span.from)) == part.stage
      }
    }
  }

  prove every minute: Int {
    if covers(off, minute) {
      any dated in slots {
        minute < dated.span.to and any since: Int {
          dated.span.from <= since <= minute
            and is_shed(dated.stage, stage_at(announcements, since), setup.includes_lower)
        }
      }
    }
  }

  Grid { stretches, slots, outages: off }
}

pub fn make(rotation: Rotation, announcements: [Announcement], setup: Setup) -> Sheet {
  // Whenever the table and the notices put the area off, the generator is running and warm.
  claim every day in setup.first_day - 1..setup.first_day + setup.day_count {
    every slot in rotation.slots {
      spec start = day * 1440 + slot.starts
      every minute in start..start + slot.minutes {
        if setup.period().has(minute)
            and falls_on(slot, setup.area, day)
            and is_shed(slot.stage, stage_at(announcements, minute), setup.includes_lower) {
          is_warm_at(result.runs, minute, setup.generator.warm_up)
        }
      }
    }
  }

  // The outages are the minutes that the area is off, each of them once.
  claim are_apart(result.outages, 0)
  claim every minute: Int {
    if covers(result.outages, minute) { is_off(rotation, announcements, setup, minute) }
  }

  claim every minute in setup.reach().from..setup.reach().to {
    if is_off(rotation, announcements, setup, minute) { covers(result.outages, minute) }
  }

  // No run is for nothing: it warms up for a minute that's off, and its last minute is off too.
  spec warm_up = setup.generator.warm_up
  claim every run in result.runs {
    run.overlaps(setup.period())
      and run.from + warm_up < run.to
      and is_off(rotation, announcements, setup, run.from + warm_up)
      and is_off(rotation, announcements, setup, run.to - 1)
  }

  // A gap is run through if it's within the joining limit, or too short to warm up in. With
  // `first == last`, this says that the generator is warm for every minute that the area is off.
  spec longest_gap = max(setup.generator.join, warm_up)
  claim every first in setup.reach().from..setup.reach().to {
    every last in first..setup.reach().to {
      if is_off(rotation, announcements, setup, first)
          and is_off(rotation, announcements, setup, last)
          and last - first - 1 <= longest_gap
          and first - warm_up < setup.period().to
          and last >= setup.period().from {
        any run in result.runs { run.from <= first - warm_up and last < run.to }
      }
    }
  }

  // No longer gap is, and the runs are in order and never overlap.
  claim every minute: Int {
    if covers(result.runs, minute) {
      any next: Int {
        minute <= next <= minute + longest_gap and is_off(rotation, announcements, setup, next)
      }
    }
  }

  claim are_apart(result.runs, 0)

  // A minute is listed as unknown just when no notice covers it.
  claim every minute in setup.period().from..setup.period().to {
    covers(result.unknown, minute) == (stage_at(announcements, minute) is none)
  }

  // It's listed as not in the table just when its stage needs a list that the table lacks that day.
  claim every day in setup.first_day..setup.first_day + setup.day_count {
    every minute in day * 1440..(day + 1) * 1440 {
      covers(result.unlisted, minute)
        == is_unlisted(rotation, stage_at(announcements, minute), day, setup.includes_lower)
    }
  }

  // With no rows for a day, none of it passes for quiet unless load shedding is suspended.
  claim every day in setup.first_day..setup.first_day + setup.day_count {
    if every slot in rotation.slots { slot.day_of_month != clock.date_of(day).day } {
      every minute in day * 1440..(day + 1) * 1440 {
        covers(result.unknown, minute)
          or covers(result.unlisted, minute)
          or stage_at(announcements, minute) == 0
      }
    }
  }

  // Neither list has a minute from outside the period.
  claim every minute: Int {
    if covers(result.unknown, minute) or covers(result.unlisted, minute) {
      setup.period().has(minute)
    }
  }

  // Each run has its fuel, and none leaves the tank below its reserve.
  claim every i, step in result.fuel {
    step.burned * 600 >= (result.runs[i].to - result.runs[i].from) * setup.generator.rate.units
      and setup.generator.tank.reserve <= step.left
  }

  // All that fuel.plan claims holds of these runs, with the tank and the rate that were entered.
  claim result.fuel == fuel.plan(result.runs, setup.generator.tank, setup.generator.rate)
  claim result.setup == setup

  (period, generator) = (setup.period(), setup.generator)
  grid = grid_for(rotation, announcements, setup)
  nearby_runs = runs.plan(grid.outages, generator.join, generator.warm_up)
  planned = nearby_runs.filter(run => run.overlaps(period))

  prove every outage in grid.outages {
    covers(grid.outages, outage.from) and covers(grid.outages, outage.to - 1)
  }

  prove every outage in grid.outages {
    every minute in outage.from..outage.to { is_off(rotation, announcements, setup, minute) }
  }

  days = setup.days()
  prove every day in setup.first_day..setup.first_day + setup.day_count {
    days[day - setup.first_day] == day
  }

  Sheet {
    setup,
    fuel: fuel.plan(planned, generator.tank, generator.rate),
    unknown: gaps.unannounced(grid.stretches, period),
    unlisted: gaps.unlisted(grid.stretches, days, rotation, setup.includes_lower),
    stretches: grid.stretches,
    slots: grid.slots,
    outages: grid.outages,
    nearby_runs,
    runs: planned,
  }
}

pub fn Sheet.outages_in(self, run: Span) -> List<Span> { @outages.filter(it => run.contains(it)) }

pub fn Sheet.outage_minutes(self) -> Int { @runs.sum(run => spans.total_minutes(@outages_in(run))) }

pub fn Sheet.litres_burned(self) -> Int { @fuel.sum(step => step.burned) }

pub fn Sheet.litres_added(self) -> Int { @fuel.sum(step => step.added()) }
