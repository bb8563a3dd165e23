// Everything that the manager has entered, which is all that the page saves.
import json { Json }
import ./reading/notice
import ./rules/clock { Time }
import ./rules/diesel { Delivery, Diesel, TankReading }
import ./rules/fuel { Litres }
import ./rules/rotation { Rotation }
import ./rules/setup { DayCount, FirstDay, Generator, Setup }
import ./rules/supplier { Supplier }
import ./rules/timeline { Announcement, Stage, stage_at }

pub data Notice { key id: Int, issued: Time, text: Text, is_example: Bool = false }
Notice is Json

pub fn Notice.reading(self) -> notice.Reading { notice.read(@text, @issued) }

pub fn Notice.announcements(self) -> List<Announcement> {
  claim every announced in result { announced.issued == @issued }

  @reading().announcements(@issued)
}

// Of two that were issued together, the one with the higher id was pasted later.
spec fn is_older(notice: Notice, other: Notice) -> Bool {
  notice.issued < other.issued or (notice.issued == other.issued and notice.id < other.id)
}

// The stage that one notice gives a minute, when it's read by itself.
spec fn says(notice: Notice, minute: Int) -> Stage? { stage_at(notice.announcements(), minute) }

fn oldest_first(notices: [Notice]) -> List<Notice> { notices.sorted_by(it => (it.issued, it.id)) }

// Returns all that the notices announce, for a sheet to be made from. They may be in any order.
pub fn announcements_in(notices: [Notice]) -> List<Announcement> {
  // A minute has no stage just when no notice gives it one.
  claim every minute: Int {
    (stage_at(result, minute) is none) == every notice in notices { says(notice, minute) is none }
  }

  // Otherwise it has the stage from a notice that covers it, and no newer notice does.
  claim every minute: Int {
    stage_at(result, minute) is none or any notice in notices {
      says(notice, minute) == stage_at(result, minute)
        and every other in notices { not is_older(notice, other) or says(other, minute) is none }
    }
  }

  in_order = oldest_first(notices)
  var found = List<Announcement>()
  for at, notice in in_order {
    invariant every announced in found {
      any done in in_order[..at] { announced.issued == done.issued }
    }

    invariant every minute: Int {
      (stage_at(found, minute) is none)
        == every done in in_order[..at] { says(done, minute) is none }
    }

    invariant every minute: Int {
      stage_at(found, minute) is none or any i in 0..at {
        says(in_order[i], minute) == stage_at(found, minute)
          and every later in i + 1..at { says(in_order[later], minute) is none }
      }
    }

    announced = notice.announcements()
    spec older = found
    found.extend(announced)
    prove every minute: Int {
      stage_at(found, minute)
        == if says(notice, minute) is none { stage_at(older, minute) } else { says(notice, minute) }
    } by {
      timeline.overrides_as_a_whole(older, announced, found, minute)
    }
  }

  found
}

// An example that's given other words is no longer one.
pub fn Notice.corrected(self, issued: Time, text: Str) -> Notice {
  // It keeps its place among the notices that were issued with it.
  claim result.id == @id and result.issued == issued and result.text == text

  Notice { id: @id, issued, text, is_example: @is_example and text == @text }
}

// `includes_lower` is none until she has confirmed it, one way or the other.
pub data Desk {
  table: Text = "",
  area: Int? = none,
  includes_lower: Bool? = none,
  notices: List<Notice> = [],
  next_id: Int = 1,
  generator: Generator,
  first_day: FirstDay,
  day_count: DayCount = 7,
  reading: TankReading? = none,
  deliveries: List<Delivery> = [],
  supplier: Supplier = Supplier {},
} where (reading?.litres else 0) <= generator.tank.capacity

Desk is Json

// Returns the notices from the oldest to the newest.
pub fn Desk.notices_in_order(self) -> List<Notice> {
  claim is_permutation(result, @notices)
  claim every later in 0..result.size {
    every earlier in 0..later { not is_older(result[later], result[earlier]) }
  }

  oldest_first(@notices)
}

// Returns the chosen area, unless the table doesn't have it.
pub fn Desk.area_in(self, rotation: Rotation) -> Int? {
  if rotation.areas().has(try @area) { @area } else { none }
}

// Returns none until there's an area that the table has, and an answer about the lower stages.
pub fn Desk.setup(self, rotation: Rotation) -> Setup? {
  claim if result is some(setup) {
    @includes_lower == setup.includes_lower and @area == setup.area
  }

  claim if result is some(setup) {
    (setup.generator, setup.first_day, setup.day_count) == (@generator, @first_day, @day_count)
  }

  Setup {
    area: try @area_in(rotation),
    includes_lower: try @includes_lower,
    generator: @generator,
    first_day: @first_day,
    day_count: @day_count,
  }
}

// Returns none until there's a reading.
pub fn Desk.diesel(self) -> Diesel? {
  Diesel { reading: try @reading, deliveries: @deliveries, supplier: @supplier }
}

// The answer about lower stages was for the old table, so a new one needs it again.
pub fn Desk.set_table(edit self, text: Str) {
  claim @table == text
  claim text == old @table or @includes_lower is none

  if text != @table { (@table, @includes_lower) = (text, none) }
}

pub fn Desk.add_notice(edit self, issued: Time, text: Str) {
  claim @notices == old @notices + [Notice { id: @next_id - 1, issued, text }]

  // It wins a tie with any notice on the desk, and its id isn't one that Undo could bring back.
  claim every earlier in old @notices { earlier.id < @next_id - 1 }
  claim old @next_id < @next_id

  // An older version of the page could save a `next_id` that was already taken.
  var id = @next_id
  for notice in @notices { id = max(id, notice.id + 1) }
  @notices.push(Notice { id, issued, text })
  @next_id = id + 1
}

// Puts a notice in place of the one with its id, or brings it back if that has gone.
pub fn Desk.put_notice(edit self, notice: Notice) {
  claim @notices == (old @notices).filter(it => it.id != notice.id) + [notice]
  claim @next_id == old @next_id

  @remove_notice(notice.id)
  @notices.push(notice)
}

pub fn Desk.remove_notice(edit self, id: Int) {
  claim @notices == (old @notices).filter(it => it.id != id)
  claim @next_id == old @next_id

  @notices.retain(it => it.id != id)
}

// It gets an id that no other delivery has had, so an open editor can't write over the wrong one.
pub fn Desk.add_delivery(edit self, at: Time, litres: Litres) {
  claim @deliveries == old @deliveries + [Delivery { id: old @next_id, at, litres }]
  claim identical(self, Desk { ..old self, deliveries: @deliveries, next_id: old @next_id + 1 })

  @deliveries.push(Delivery { id: @next_id, at, litres })
  @next_id += 1
}

// Puts a delivery in place of the one with its id.
pub fn Desk.put_delivery(edit self, delivery: Delivery) {
  claim @deliveries == (old @deliveries).filter(it => it.id != delivery.id) + [delivery]

  @remove_delivery(delivery.id)
  @deliveries.push(delivery)
}

pub fn Desk.remove_delivery(edit self, id: Int) {
  claim @deliveries == (old @deliveries).filter(it => it.id != id)

  @deliveries.retain(it => it.id != id)
}

// The ids go on counting up, since a notice from before can still come back by Undo.
pub fn Desk.replaced_by(self, fresh: Desk) -> Desk {
  claim result.next_id >= @next_id and result.next_id >= fresh.next_id
  claim identical(result, Desk { ..fresh, next_id: result.next_id })

  Desk { ..fresh, next_id: max(@next_id, fresh.next_id) }
}
