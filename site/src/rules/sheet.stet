// The whole pipeline, from a table and announcements to a run sheet.
import json { Json }
import time { DayNumber }
import ./clock
import ./fuel { Fueling, LitresAnHour, Tank }
import ./gaps
import ./outages { is_shed }
import ./rotation { DatedSlot, Rotation, falls_on }
import ./runs { JoinMinutes, WarmUpMinutes }
import ./spans { Span, covers }
import ./timeline { Announcement, Stretch, stage_at }

// A day in the years 2000 to 2099.
pub type FirstDay = Int where 10_957 <= it <= 47_481
pub type DayCount = Int where 1 <= it <= 31

pub data Generator { rate: LitresAnHour, tank: Tank, join: JoinMinutes, warm_up: WarmUpMinutes }
Generator is Json

// All that a sheet depends on, apart from the table and the notices.
pub data Setup {
  area: Int,
  includes_lower: Bool,
  generator: Generator,
  first_day: FirstDay,
  day_count: DayCount,
}

pub fn Setup.period(self) -> Span {
  Span { from: clock.midnight(@first_day), to: clock.midnight(@first_day + @day_count) }
}

// The period, with a day on each side of it.
pub fn Setup.reach(self) -> Span {
  Span { from: clock.midnight(@first_day - 1), to: clock.midnight(@first_day + @day_count + 1) }
}

pub fn Setup.days(self) -> List<DayNumber> { days_from(@first_day, @day_count) }

fn days_from(first: Int, count: Size) -> List<DayNumber> {
  require -1 <= first and first + count < 200_000
  claim result.size == count and every i in 0..count { result[i] == first + i }

  List.filled_by(count, i => first + i)
}

// `runs` has each run that touches the period, whole, and `fuel` has an entry for each of those.
// The slots and outages are those within its reach, and the stretches go on further still.
pub data Sheet {
  setup: Setup,
  stretches: List<Stretch>,
  slots: List<DatedSlot>,
  outages: List<Span>,
  runs: List<Span>,
  fuel: List<Fueling>,
  unknown: List<Span>,
  unlisted: List<Span>,
}

spec fn is_warm_at(runs: [Span], minute: Int, warm_up: Int) -> Bool {
  any run in runs { run.from <= minute - warm_up and minute < run.to }
}

pub fn make(rotation: Rotation, announcements: [Announcement], setup: Setup) -> Sheet {
  // Whenever the table and the notices put the area off, the generator is running and warm.
  claim every day in setup.first_day - 1..setup.first_day + setup.day_count {
    every slot in rotation.slots {
      spec start = day * 1440 + slot.starts
      every minute in start..start + slot.minutes {
        if setup.period().has(minute)
            and falls_on(slot, setup.area, day)
            and is_shed(slot.stage, stage_at(announcements, minute), setup.includes_lower) {
          is_warm_at(result.runs, minute, setup.generator.warm_up)
        }
      }
    }
  }

  // A minute is listed as unknown just when no notice covers it.
  claim every minute in setup.period().from..setup.period().to {
    covers(result.unknown, minute) == (stage_at(announcements, minute) is none)
  }

  // Each run has its fuel, and none leaves the tank below its reserve.
  claim result.fuel.size == result.runs.size
  claim every i, step in result.fuel {
    step.burned * 600 >= (result.runs[i].to - result.runs[i].from) * setup.generator.rate.units
      and setup.generator.tank.reserve <= step.left
  }

  // A run at the edge of the period may begin or end outside it, so look a day further each way.
  // A slot that reaches into those days may start on the day before them, or end on the day after.
  (period, reach) = (setup.period(), setup.reach())
  days = days_from(setup.first_day - 2, setup.day_count + 3)
  window = Span { from: reach.from - clock.minutes_a_day, to: reach.to + clock.minutes_a_day }
  generator = setup.generator

  stretches = timeline.build(announcements, window)
  slots = rotation.slots_for(setup.area, days).filter(slot => slot.span.overlaps(reach))
  off = outages.find(slots, stretches, setup.includes_lower)
  planned = runs.plan(off, generator.join, generator.warm_up).filter(run => run.overlaps(period))

  prove every day in setup.first_day - 1..setup.first_day + setup.day_count {
    days[day - setup.first_day + 2] == day
  }

  prove every dated in slots {
    every minute in dated.span.from..dated.span.to {
      if period.has(minute)
          and is_shed(dated.stage, stage_at(announcements, minute), setup.includes_lower) {
        covers(off, minute)
      }
    }
  }

  prove every minute in period.from..period.to {
    if covers(off, minute) { is_warm_at(planned, minute, generator.warm_up) }
  }

  Sheet {
    setup,
    fuel: fuel.plan(planned, generator.tank, generator.rate),
    unknown: gaps.unannounced(stretches, period),
    unlisted: gaps.unlisted(stretches, setup.days(), rotation, setup.includes_lower),
    stretches,
    slots,
    outages: off,
    runs: planned,
  }
}

pub fn Sheet.outages_in(self, run: Span) -> List<Span> { @outages.filter(it => run.contains(it)) }

pub fn Sheet.outage_minutes(self) -> Int { @runs.sum(run => spans.total_minutes(@outages_in(run))) }

pub fn Sheet.litres_burned(self) -> Int { @fuel.sum(step => step.burned) }

pub fn Sheet.litres_added(self) -> Int { @fuel.sum(step => step.added()) }
