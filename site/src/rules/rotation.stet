// The rotation table: which areas go off in each slot of each day of the month, at each stage.
import time { DayNumber }
import ./clock { MinuteOfDay }
import ./spans { Span }
import ./timeline { Stage }

// A slot has a length and not an end, so one that crosses midnight is like any other.
pub type SlotMinutes = Int where 1 <= it < clock.minutes_a_day

// One cell of the table. Its `areas` are empty if the cell is.
pub data Slot {
  stage: Stage,
  day_of_month: time.Day,
  starts: MinuteOfDay,
  minutes: SlotMinutes,
  areas: List<Int>,
}

pub data Rotation { slots: List<Slot> = [] }

// One of an area's slots, on a real date. `stage` is the one that the table lists it under.
pub data DatedSlot { span: Span, stage: Stage }

pub fn Rotation.areas(self) -> List<Int> { different(@slots.flat_map(slot => slot.areas)) }

pub fn Rotation.stages(self) -> List<Int> { different(@slots.map(slot => Int(slot.stage))) }

pub fn Rotation.days(self) -> List<Int> { different(@slots.map(slot => Int(slot.day_of_month))) }

fn different(numbers: [Int]) -> List<Int> {
  var found = List<Int>()
  for number in Set.of(numbers) { found.push(number) }
  found.sorted()
}

// Whether the table says who goes off at this stage on this day.
pub fn Rotation.lists(self, stage: Stage, day: DayNumber) -> Bool {
  day_of_month = clock.date_of(day).day
  @slots.any(slot => slot.stage == stage and slot.day_of_month == day_of_month)
}

// Some row of this day of the month, at any stage, has this time on the clock.
pub spec fn has_row(rotation: Rotation, day_of_month: Int, minute: Int) -> Bool {
  any slot in rotation.slots {
    slot.day_of_month == day_of_month and (minute - slot.starts).floor_mod(1440) < slot.minutes
  }
}

// The table lists this day of the month, but has no row for the hour that starts at `from`.
pub spec fn lacks_hour(rotation: Rotation, day_of_month: Int, from: Int) -> Bool {
  (any slot in rotation.slots { slot.day_of_month == day_of_month })
    and every minute in from..from + 60 { not has_row(rotation, day_of_month, minute) }
}

pub spec fn falls_on(slot: Slot, area: Int, day: DayNumber) -> Bool {
  slot.areas.has(area) and slot.day_of_month == clock.date_of(day).day
}

// The slot starts on that day at its time, and has its whole length, even past midnight.
spec fn is_placed(dated: DatedSlot, slot: Slot, day: DayNumber) -> Bool {
  dated.stage == slot.stage
    and dated.span.from == day * 1440 + slot.starts
    and dated.span.to - dated.span.from == slot.minutes
}

// Returns the area's slots that start on these days, at every stage.
pub fn Rotation.slots_for(self, area: Int, days: [DayNumber]) -> List<DatedSlot> {
  claim every day in days {
    every slot in @slots {
      if falls_on(slot, area, day) {
        any dated in result { is_placed(dated, slot, day) }
      }
    }
  }

  claim every dated in result {
    any day in days {
      any slot in @slots { falls_on(slot, area, day) and is_placed(dated, slot, day) }
    }
  }

  var found = List<DatedSlot>()
  for day in days {
    day_of_month = clock.date_of(day).day
    for slot in @slots {
      if slot.day_of_month != day_of_month or not slot.areas.has(area) { continue }
      from = clock.midnight(day) + slot.starts
      found.push(DatedSlot { span: Span { from, to: from + slot.minutes }, stage: slot.stage })
    }
  }

  found
}
