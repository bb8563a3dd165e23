// The site, its generator and the days that a sheet is for.
import json { Json }
import time { DayNumber }
import ./clock
import ./fuel { LitresAnHour, Tank }
import ./runs { CoolDownMinutes, JoinMinutes, WarmUpMinutes }
import ./spans { Span }

// A day in the years 2000 to 2099.
pub type FirstDay = Int where 10_957 <= it <= 47_481
pub type DayCount = Int where 1 <= it <= 31

pub data Generator {
  rate: LitresAnHour,
  tank: Tank,
  join: JoinMinutes,
  warm_up: WarmUpMinutes,
  cool_down: CoolDownMinutes = 0,
}

Generator is Json

// All that a sheet depends on, apart from the table and the notices.
pub data Setup {
  area: Int,
  includes_lower: Bool,
  generator: Generator,
  first_day: FirstDay,
  day_count: DayCount,
}

pub fn Setup.period(self) -> Span {
  claim result.from == @first_day * 1440 and result.to - result.from == @day_count * 1440

  Span { from: clock.midnight(@first_day), to: clock.midnight(@first_day + @day_count) }
}

// The period, with a day on each side of it.
pub fn Setup.reach(self) -> Span {
  claim result.from == @period().from - 1440 and result.to == @period().to + 1440

  Span { from: clock.midnight(@first_day - 1), to: clock.midnight(@first_day + @day_count + 1) }
}

pub fn Setup.days(self) -> List<DayNumber> { clock.days_from(@first_day, @day_count) }

pub fn Setup.days_in_reach(self) -> List<DayNumber> {
  claim result.size == @day_count + 2 and every i, day in result { day == @first_day - 1 + i }

  clock.days_from(@first_day - 1, @day_count + 2)
}

// One run has the minute, with the warm-up before it and the cool-down after it.
pub spec fn is_served_at(runs: [Span], minute: Int, generator: Generator) -> Bool {
  any run in runs {
    run.from <= minute - generator.warm_up and minute + generator.cool_down < run.to
  }
}
