// The supplier's terms: when it can fill the tank, and by when a fill has to be ordered.
import json { Json }
import ./clock { MinuteOfDay, Weekday }

pub type LeadHours = Int where 1 <= it <= 72, "Enter 1 to 72 hours."
pub type FillMinutes = Int where 5 <= it <= 240, "Enter 5 to 240 minutes."

// The terms always leave room for a fill.
pub data Supplier {
  weekdays: List<Weekday> = [1, 2, 3, 4, 5],
  opens: MinuteOfDay = 8 * 60,
  closes: MinuteOfDay = 17 * 60,
  lead_hours: LeadHours = 24,
  fill_minutes: FillMinutes = 45,
} where weekdays.size > 0 and opens + fill_minutes <= closes

Supplier is Json

// The minute that the supplier closes still counts as within its hours.
pub spec fn Supplier.is_open(self, time: Int) -> Bool {
  @weekdays.has((time.floor_div(1440) + 3).floor_mod(7) + 1)
    and @opens <= time.floor_mod(1440) <= @closes
}

// All of the fill is within one day's hours, and there's still a time at which to order it.
pub spec fn Supplier.allows(self, start: Int, now: Int) -> Bool {
  @is_open(start) and start.floor_mod(1440) + @fill_minutes <= @closes and any ordered: Int {
    now <= ordered <= start - @lead_hours * 60 and @is_open(ordered)
  }
}

fn Supplier.works_on(self, day: Int) -> Bool { @weekdays.has(clock.weekday_of(day)) }

// Returns the last time within the supplier's hours that leaves the lead time before a fill.
pub fn Supplier.deadline(self, start: Int) -> Int {
  claim @is_open(result) and result <= start - @lead_hours * 60
  claim every later in result + 1..=start - @lead_hours * 60 { not @is_open(later) }

  latest = start - @lead_hours * 60
  var day = clock.day_of(latest - @opens)
  while not @works_on(day) { day -= 1 }
  min(latest, clock.midnight(day) + @closes)
}

// Whether a fill that starts then is all within the supplier's hours, and can still be ordered.
pub fn Supplier.can_come(self, start: Int, now: Int) -> Bool {
  claim result == @allows(start, now)

  @opens <= clock.minute_of_day(start) <= @closes - @fill_minutes
    and @works_on(clock.day_of(start))
    and @deadline(start) >= now
}

// Returns the first time that a fill could start, if it can't be ordered before `now`.
pub fn Supplier.first_start(self, now: Int) -> Int {
  claim @allows(result, now)
    and every earlier: Int { earlier >= result or not @allows(earlier, now) }

  // From midnight, there's a day to order on within a week, and it can come a week after that.
  spec is_midnight = now.floor_mod(1440) == 0 and 0 <= now <= clock.forever
  claim if is_midnight { result < now + 14 * 1440 }

  spec today = now.floor_div(1440)
  spec ordered = (today + (@weekdays[0] - today - 4).floor_mod(7)) * 1440 + @opens
  prove @is_open(ordered) and (not is_midnight or @allows(ordered + 7 * 1440, now))

  var start = now
  while not @can_come(start, now) { start += 1 }
  start
}
