// The times that the sheet can't speak for. They're shown, so that they don't pass for quiet ones.
import time { DayNumber }
import ./clock
import ./outages
import ./rotation { Rotation }
import ./spans { Span, are_apart, covers }
import ./timeline { Stage, Stretch }

// Returns the parts of the period that have no announced stage.
pub fn unannounced(stretches: [Stretch], period: Span) -> List<Span> {
  claim every minute: Int {
    covers(result, minute)
      == (period.has(minute)
        and any part in stretches { part.stage is none and part.span.has(minute) })
  }

  var found = List<Span>()
  for part in stretches {
    if part.stage is none and part.span.within(period) is some(span) { found.push(span) }
  }

  found
}

// A list that's shed at the announced stage has no cell at all for this day of the month.
pub spec fn is_unlisted(
  rotation: Rotation,
  announced: Stage?,
  day: DayNumber,
  includes_lower: Bool,
) -> Bool {
  claim if announced is some(stage) and stage > 0 and not rotation.lists(stage, day) { result }

  announced is some(stage) and any listed in 1..=stage {
    (includes_lower or listed == stage) and every slot in rotation.slots {
      slot.stage != listed or slot.day_of_month != clock.date_of(day).day
    }
  }
}

// The minute is on this day, and its stage needs a list that the table lacks.
pub spec fn is_gap(
  stretches: [Stretch],
  day: DayNumber,
  rotation: Rotation,
  includes_lower: Bool,
  minute: Int,
) -> Bool {
  day * 1440 <= minute < (day + 1) * 1440 and any part in stretches {
    part.span.has(minute) and is_unlisted(rotation, part.stage, day, includes_lower)
  }
}

// Returns the parts of these days whose stage needs rows that the table doesn't have.
pub fn unlisted(
  stretches: [Stretch],
  days: [DayNumber],
  rotation: Rotation,
  includes_lower: Bool,
) -> List<Span> {
  claim are_apart(result, 0)
  claim every minute: Int {
    covers(result, minute)
      == any day in days { is_gap(stretches, day, rotation, includes_lower, minute) }
  }

  var found = List<Span>()
  for day in days {
    found.extend(unlisted_on(stretches, day, rotation, includes_lower))
  }

  spans.merge(found)
}

fn unlisted_on(
  stretches: [Stretch],
  day: DayNumber,
  rotation: Rotation,
  includes_lower: Bool,
) -> List<Span> {
  claim every minute: Int {
    covers(result, minute) == is_gap(stretches, day, rotation, includes_lower, minute)
  }

  var found = List<Span>()
  for part in stretches {
    stage = part.stage else continue
    span = part.span.within(clock.whole_day(day)) else continue
    if lacks_rows(rotation, stage, day, includes_lower) { found.push(span) }
  }

  found
}

fn lacks_rows(rotation: Rotation, stage: Stage, day: DayNumber, includes_lower: Bool) -> Bool {
  claim result == is_unlisted(rotation, stage, day, includes_lower)

  for listed in 1..=stage {
    is_needed = outages.is_shed(listed, stage, includes_lower)
    if is_needed and not rotation.lists(listed, day) { return true }
  }

  false
}
