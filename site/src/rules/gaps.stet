// The times that the sheet can't speak for. They're shown, so that they don't pass for quiet ones.
import time { DayNumber }
import ./clock
import ./outages
import ./rotation { Rotation }
import ./spans { Span, covers }
import ./timeline { Stage, Stretch }

// Returns the parts of the period that have no announced stage.
pub fn unannounced(stretches: [Stretch], period: Span) -> List<Span> {
  claim every minute: Int {
    covers(result, minute)
      == (period.has(minute)
        and any part in stretches { part.stage is none and part.span.has(minute) })
  }

  var found = List<Span>()
  for part in stretches {
    if part.stage is none and part.span.within(period) is some(span) { found.push(span) }
  }

  found
}

// Returns the parts of these days whose stage needs rows that the table doesn't have.
pub fn unlisted(
  stretches: [Stretch],
  days: [DayNumber],
  rotation: Rotation,
  includes_lower: Bool,
) -> List<Span> {
  var found = List<Span>()
  for day in days {
    for part in stretches {
      stage = part.stage else continue
      span = part.span.within(clock.whole_day(day)) else continue
      if lacks_rows(rotation, stage, day, includes_lower) { found.push(span) }
    }
  }

  spans.merge(found)
}

fn lacks_rows(rotation: Rotation, stage: Stage, day: DayNumber, includes_lower: Bool) -> Bool {
  for listed in 1..=stage {
    is_needed = outages.is_shed(listed, stage, includes_lower)
    if is_needed and not rotation.lists(listed, day) { return true }
  }

  false
}
