// Steps 1 and 2 together: when the grid is off on some days, whatever the generator does.
import time { DayNumber }
import ./clock
import ./outages { is_shed }
import ./rotation { DatedSlot, Rotation, Slot, falls_on }
import ./setup { Setup }
import ./spans { Span, are_apart, covers }
import ./timeline { Announcement, Stretch, stage_at }

// The minute is in this day's slot, which has been shed at some time since it started.
spec fn has_begun(
  slot: Slot,
  day: Int,
  announcements: [Announcement],
  setup: Setup,
  minute: Int,
) -> Bool {
  spec start = day * 1440 + slot.starts
  minute < start + slot.minutes and any since: Int {
    start <= since <= minute
      and is_shed(slot.stage, stage_at(announcements, since), setup.includes_lower)
  }
}

// Whether the table and the notices put the area off at this minute.
pub spec fn is_off(
  rotation: Rotation,
  announcements: [Announcement],
  setup: Setup,
  minute: Int,
) -> Bool {
  any day: DayNumber {
    any slot in rotation.slots {
      falls_on(slot, setup.area, day) and has_begun(slot, day, announcements, setup, minute)
    }
  }
}

pub data Grid { stretches: List<Stretch>, slots: List<DatedSlot>, outages: List<Span> }

pub fn grid_for(
  rotation: Rotation,
  announcements: [Announcement],
  setup: Setup,
  first_day: Int,
  day_count: Int,
) -> Grid {
  require 1 <= first_day and 1 <= day_count and first_day + day_count < 100_000
  claim every minute in first_day * 1440..(first_day + day_count) * 1440 {
    any part in result.stretches { part.span.has(minute) }
  }

  claim every part in result.stretches {
    every minute in part.span.from..part.span.to { part.stage == stage_at(announcements, minute) }
  }

  claim are_apart(result.outages, 0)
  claim every outage in result.outages { outage.to <= (first_day + day_count + 2) * 1440 }
  claim every minute: Int {
    if covers(result.outages, minute) { is_off(rotation, announcements, setup, minute) }
  }

  claim every minute in (first_day - 1) * 1440..(first_day + day_count + 1) * 1440 {
    if is_off(rotation, announcements, setup, minute) { covers(result.outages, minute) }
  }

  // A run at the edge of these days may begin or end outside them, so look a day further each way.
  // A slot that reaches into those days may start on the day before them, or end on the day after.
  reach = Span {
    from: clock.midnight(first_day - 1),
    to: clock.midnight(first_day + day_count + 1),
  }

  days = clock.days_from(first_day - 2, day_count + 3)
  window = Span { from: reach.from - clock.minutes_a_day, to: reach.to + clock.minutes_a_day }
  stretches = timeline.build(announcements, window)
  slots = rotation.slots_for(setup.area, days).filter(slot => slot.span.overlaps(reach))
  off = outages.find(slots, stretches, setup.includes_lower)
  prove every day in first_day - 2..first_day + day_count + 1 { days[day - first_day + 2] == day }

  prove every dated in slots { window.contains(dated.span) }
  prove every outage in off { covers(off, outage.to - 1) }
  prove every dated in slots {
    every since in dated.span.from..dated.span.to {
      every minute in since..dated.span.to {
        if is_shed(dated.stage, stage_at(announcements, since), setup.includes_lower) {
          covers(off, minute)
        }
      }
    }
  }

  prove every dated in slots {
    every part in stretches {
      if part.span.overlaps(dated.span) {
        stage_at(announcements, max(part.span.from, dated.span.from)) == part.stage
      }
    }
  }

  prove every minute: Int {
    if covers(off, minute) {
      any dated in slots {
        minute < dated.span.to and any since: Int {
          dated.span.from <= since <= minute
            and is_shed(dated.stage, stage_at(announcements, since), setup.includes_lower)
        }
      }
    }
  }

  Grid { stretches, slots, outages: off }
}
