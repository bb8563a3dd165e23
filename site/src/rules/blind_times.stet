// The times that the sheet can't speak for. They're shown, so that they don't pass for quiet ones.
// A minute is *unknown* if no notice covers it, and *unlisted* if its stage needs a list that the
// table lacks that day, which the page calls "Not in the table". It's *blind* if it's either.
import time { DayNumber }
import ./clock
import ./outages
import ./rotation { Rotation }
import ./spans { Span, are_apart, covers }
import ./timeline { Announcement, Stage, Stretch, stage_at }

// Returns the parts of the period that have no announced stage.
pub fn unknown(stretches: [Stretch], period: Span) -> List<Span> {
  claim every minute: Int {
    covers(result, minute)
      == (period.has(minute)
        and any part in stretches { part.stage is none and part.span.has(minute) })
  }

  var found = List<Span>()
  for part in stretches {
    if part.stage is none and part.span.within(period) is some(span) { found.push(span) }
  }

  found
}

// A list that's shed at the announced stage has no cell at all for this day of the month.
pub spec fn is_unlisted(
  rotation: Rotation,
  announced: Stage?,
  day: DayNumber,
  includes_lower: Bool,
) -> Bool {
  claim if announced is some(stage) and stage > 0 and not rotation.lists(stage, day) { result }

  announced is some(stage) and any listed in 1..=stage {
    (includes_lower or listed == stage) and every slot in rotation.slots {
      slot.stage != listed or slot.day_of_month != clock.date_of(day).day
    }
  }
}

// The minute is on this day, and its stage needs a list that the table lacks.
pub spec fn is_unlisted_at(
  stretches: [Stretch],
  day: DayNumber,
  rotation: Rotation,
  includes_lower: Bool,
  minute: Int,
) -> Bool {
  day * 1440 <= minute < (day + 1) * 1440 and any part in stretches {
    part.span.has(minute) and is_unlisted(rotation, part.stage, day, includes_lower)
  }
}

// Returns the parts of these days whose stage needs rows that the table doesn't have.
pub fn unlisted(
  stretches: [Stretch],
  days: [DayNumber],
  rotation: Rotation,
  includes_lower: Bool,
) -> List<Span> {
  claim are_apart(result, 0)
  claim every minute: Int {
    covers(result, minute) == any day in days {
      is_unlisted_at(stretches, day, rotation, includes_lower, minute)
    }
  }

  var found = List<Span>()
  for day in days {
    found.extend(unlisted_on(stretches, day, rotation, includes_lower))
  }

  spans.merge(found)
}

fn unlisted_on(
  stretches: [Stretch],
  day: DayNumber,
  rotation: Rotation,
  includes_lower: Bool,
) -> List<Span> {
  claim every minute: Int {
    covers(result, minute) == is_unlisted_at(stretches, day, rotation, includes_lower, minute)
  }

  var found = List<Span>()
  for part in stretches {
    stage = part.stage else continue
    span = part.span.within(clock.whole_day(day)) else continue
    if lacks_rows(rotation, stage, day, includes_lower) { found.push(span) }
  }

  found
}

fn lacks_rows(rotation: Rotation, stage: Stage, day: DayNumber, includes_lower: Bool) -> Bool {
  claim result == is_unlisted(rotation, stage, day, includes_lower)

  for listed in 1..=stage {
    is_needed = outages.is_shed(listed, stage, includes_lower)
    if is_needed and not rotation.lists(listed, day) { return true }
  }

  false
}

pub spec fn is_blind(
  rotation: Rotation,
  announcements: [Announcement],
  includes_lower: Bool,
  minute: Int,
) -> Bool {
  spec stage = stage_at(announcements, minute)
  stage is none or any day: DayNumber {
    day * 1440 <= minute < (day + 1) * 1440 and is_unlisted(rotation, stage, day, includes_lower)
  }
}

// Returns the parts of the span that are blind.
pub fn within(
  span: Span,
  stretches: [Stretch],
  rotation: Rotation,
  includes_lower: Bool,
) -> List<Span> {
  claim every minute: Int {
    covers(result, minute)
      == (span.has(minute) and any part in stretches {
        part.span.has(minute)
          and (part.stage is none or any day: DayNumber {
            day * 1440 <= minute < (day + 1) * 1440
              and is_unlisted(rotation, part.stage, day, includes_lower)
          })
      })
  }

  first_day = clock.day_of(span.from)
  days = clock.days_from(first_day, clock.day_of(span.to - 1) + 1 - first_day)
  not_in_table = unlisted(stretches, days, rotation, includes_lower)
  prove every day: DayNumber {
    if day * 1440 < span.to and span.from < (day + 1) * 1440 { days[day - first_day] == day }
  }

  unknown(stretches, span) + not_in_table.filter_map(it => it.within(span))
}
