// Everything that the manager has entered, which is all that the page saves.
import json { Json }
import ./reading/notice
import ./rules/rotation { Rotation }
import ./rules/sheet { DayCount, FirstDay, Generator, Setup }
import ./rules/timeline { Announcement }

// A minute before the year 2100 or so.
pub type Issued = Int where 0 <= it <= 70_000_000

pub data Notice { key id: Int, issued: Issued, text: Text, is_example: Bool = false }
Notice is Json

pub fn Notice.reading(self) -> notice.Reading { notice.read(@text, @issued) }

pub fn Notice.announcements(self) -> List<Announcement> { @reading().announcements(@issued) }

// An example that's given other words is no longer one.
pub fn Notice.corrected(self, issued: Issued, text: Str) -> Notice {
  Notice { id: @id, issued, text, is_example: @is_example and text == @text }
}

// `includes_lower` is none until she has confirmed it, one way or the other.
pub data Desk {
  table: Text = "",
  area: Int? = none,
  includes_lower: Bool? = none,
  notices: List<Notice> = [],
  next_id: Int = 1,
  generator: Generator,
  first_day: FirstDay,
  day_count: DayCount = 7,
}

Desk is Json

// Returns the notices from the oldest to the newest.
pub fn Desk.notices_in_order(self) -> List<Notice> { @notices.sorted_by(it => (it.issued, it.id)) }

// Returns the chosen area, unless the table doesn't have it.
pub fn Desk.area_in(self, rotation: Rotation) -> Int? {
  if rotation.areas().has(try @area) { @area } else { none }
}

// Returns none until there's an area that the table has, and an answer about the lower stages.
pub fn Desk.setup(self, rotation: Rotation) -> Setup? {
  claim if result is some(setup) {
    @includes_lower == setup.includes_lower and @area == setup.area
  }

  Setup {
    area: try @area_in(rotation),
    includes_lower: try @includes_lower,
    generator: @generator,
    first_day: @first_day,
    day_count: @day_count,
  }
}

// The answer about lower stages was for the old table, so a new one needs it again.
pub fn Desk.set_table(edit self, text: Str) {
  claim @table == text
  claim text == old @table or @includes_lower is none

  if text != @table { (@table, @includes_lower) = (text, none) }
}

pub fn Desk.add_notice(edit self, issued: Issued, text: Str) {
  @notices.push(Notice { id: @next_id, issued, text })
  @next_id += 1
}

// Puts a notice in place of the one with its id, or brings it back if that has gone.
pub fn Desk.put_notice(edit self, notice: Notice) {
  @remove_notice(notice.id)
  @notices.push(notice)
}

pub fn Desk.remove_notice(edit self, id: Int) { @notices.retain(it => it.id != id) }
