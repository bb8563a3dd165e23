// Step 4: estimates each run's fuel, and says when to refuel.
import json { Json }
import ./spans { Span }

pub type Tenths = Decimal(1)
pub type LitresAnHour = Tenths where 0.1 <= it <= 100_000, "Enter 0.1 to 100,000 litres an hour."
pub type Litres = Int where 0 <= it <= 10_000_000, "Enter a whole number of litres."

// `level` is what the tank holds before the first run, and `reserve` is never to be burned.
pub data Tank { capacity: Litres, reserve: Litres, level: Litres }
  where reserve < capacity and level <= capacity

Tank is Json

// What happens to the tank in one run, in litres. Fuel is added during a run only if a full tank
// won't last it, and that has to start by the minute `top_up_by`.
pub data Fueling {
  added_before: Int,
  at_start: Int,
  burned: Int,
  added_during: Int,
  top_up_by: Int?,
  left: Int,
}

pub fn Fueling.added(self) -> Int { @added_before + @added_during }

// Rounds up to a whole litre, so that an estimate is never short.
pub fn litres_for(minutes: Int, rate: LitresAnHour) -> Int {
  claim (result - 1) * 600 < minutes * rate.units <= result * 600

  (minutes * rate.units).ceil_div(600)
}

// How long the generator can run from this level before it would touch the reserve.
fn minutes_above_reserve(level: Int, tank: Tank, rate: LitresAnHour) -> Int {
  claim result * rate.units <= (level - tank.reserve) * 600 < (result + 1) * rate.units

  ((level - tank.reserve) * 600).floor_div(rate.units)
}

spec fn is_safe(step: Fueling, tank: Tank) -> Bool {
  step.added_before >= 0
    and step.added_during >= 0
    and step.at_start <= tank.capacity
    and step.left == step.at_start + step.added_during - step.burned
    and tank.reserve <= step.left <= tank.capacity
}

// The tank is filled only if the run would go into the reserve, and during it only if it was full.
spec fn is_needed(step: Fueling, tank: Tank) -> Bool {
  (step.added_before == 0 or step.at_start - step.added_before - step.burned < tank.reserve)
    and (step.added_before == 0 or step.at_start == tank.capacity)
    and (step.added_during == 0 or (step.at_start == tank.capacity and step.left == tank.reserve))
}

// With nothing added since the run started, the reserve is still whole at this minute.
pub spec fn lasts_until(
  minute: Int,
  run: Span,
  step: Fueling,
  tank: Tank,
  rate: LitresAnHour,
) -> Bool {
  step.at_start * 600 - (minute - run.from) * rate.units >= tank.reserve * 600
}

// Returns what happens to the tank in each run.
pub fn plan(runs: [Span], tank: Tank, rate: LitresAnHour) -> List<Fueling> {
  claim result.size == runs.size
  claim every step in result { is_safe(step, tank) and is_needed(step, tank) }
  claim every i, step in result {
    (step.burned - 1) * 600 < (runs[i].to - runs[i].from) * rate.units <= step.burned * 600
  }

  // Each run starts with what the one before it left.
  claim every i, step in result {
    step.at_start - step.added_before == if i == 0 { tank.level } else { result[i - 1].left }
  }

  // A top-up is due within its run, at the last minute before the reserve would be touched.
  claim every i, step in result {
    (step.top_up_by is none) == (step.added_during == 0)
      and if step.top_up_by is some(due) {
        runs[i].has(due)
          and lasts_until(due, runs[i], step, tank, rate)
          and not lasts_until(due + 1, runs[i], step, tank, rate)
      }
  }

  // The generator is never into its reserve before the sheet has asked for fuel.
  claim every i, step in result {
    lasts_until(step.top_up_by else runs[i].to, runs[i], step, tank, rate)
  }

  var steps = List<Fueling>()
  for run in runs {
    level = steps.last()?.left else tank.level
    burned = litres_for(run.minutes(), rate)
    at_start = if level - burned < tank.reserve { tank.capacity } else { level }
    added_during = max(0, tank.reserve + burned - at_start)
    left = at_start + added_during - burned
    top_up_by: Int? = if added_during > 0 {
      run.from + minutes_above_reserve(at_start, tank, rate)
    } else {
      none
    }

    steps.push(Fueling {
      added_before: at_start - level,
      at_start,
      burned,
      added_during,
      top_up_by,
      left,
    })
  }

  steps
}
