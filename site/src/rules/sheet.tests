import time
import ./fuel { Tank }
import ./helpers { at, during }
import ./rotation { Slot }
import ./setup { Generator }
import ./timeline { Stage }

const generator = Generator {
  rate: 60,
  tank: Tank { capacity: 1000, reserve: 100, level: 1000 },
  join: 0,
  warm_up: 10,
}

// Area 7 on the 8th and 9th of January.
fn two_days() -> Setup {
  first_day = clock.day_of(at("8 00:00"))
  Setup { area: 7, includes_lower: true, generator, first_day, day_count: 2 }
}

fn slot(stage: Stage, day_of_month: time.Day, hour: Int) -> Slot {
  Slot { stage, day_of_month, starts: hour * 60, minutes: 150, areas: [7] }
}

fn announced(stage: Stage, from: Str, to: Str) -> Announcement {
  Announcement { span: during(from, to), stage, issued: 0 }
}

test "runs that cross either end of the sheet are kept whole" {
  slots = [slot(1, 7, 12), slot(1, 7, 22), slot(1, 9, 22), slot(1, 10, 0), slot(1, 10, 12)]
  sheet = make(Rotation { slots }, [announced(1, "1 00:00", "20 00:00")], two_days())
  expect sheet.runs == [during("7 21:50", "8 00:30"), during("9 21:50", "10 02:30")]
  expect sheet.outage_minutes() == 150 + 270 and sheet.litres_burned() == 160 + 280
}

test "a run is joined to a slot that starts within a day of the sheet, but is shed only later" {
  long = Slot { ..slot(1, 9, 23), minutes: 23 * 60 }
  announcements = [announced(1, "9 00:00", "10 12:00"), announced(1, "11 00:00", "12 00:00")]
  setup = Setup { ..two_days(), generator: Generator { ..generator, join: 120 } }
  sheet = make(Rotation { slots: [long, slot(1, 10, 23)] }, announcements, setup)
  expect sheet.runs == [during("9 22:50", "11 01:30")]
}

test "a stage or a day that the table lacks is reported, as is a time with no notice" {
  rotation = Rotation { slots: [slot(1, 8, 10)] }
  announcements = [announced(1, "8 05:00", "9 12:00"), announced(2, "8 09:00", "8 16:00")]
  sheet = make(rotation, announcements, two_days())
  expect sheet.unknown == [during("8 00:00", "8 05:00"), during("9 12:00", "10 00:00")]
  expect sheet.unlisted == [during("8 09:00", "8 16:00"), during("9 00:00", "9 12:00")]
  expect sheet.runs == [during("8 09:50", "8 12:30")]
}

test "a lower stage's rows are missed only if they're included" {
  (rotation, announcements) =
    (Rotation { slots: [slot(2, 8, 10)] }, [announced(2, "8 05:00", "8 16:00")])
  expect make(rotation, announcements, two_days()).unlisted == [during("8 05:00", "8 16:00")]
  expect make(rotation, announcements, Setup { ..two_days(), includes_lower: false }).unlisted == []
}

// The model counts in half hours from the 8th, so that drawn slots and notices often meet.
type LowStage = Int where 0 <= it <= 3
type Halves = Int where 1 <= it <= 40
data DrawnSlot { stage: LowStage, start: u8, length: Halves, is_ours: Bool }
data DrawnNotice { stage: LowStage, start: u8, length: Halves, issued: LowStage }

fn start_of(half_hours: u8) -> Int { at("8 00:00") + Int(half_hours) % 96 * 30 }

// Returns the stage in each half hour of three days, by painting on the notices from the oldest.
fn model_stages(notices: [DrawnNotice]) -> List<Int?> {
  var stages: List<Int?> = List.filled(144, none)
  for notice in notices.sorted_by(notice => notice.issued) {
    for i in 0..notice.length { stages[Int(notice.start) % 96 + i] = notice.stage }
  }

  stages
}

fn model_outages(slots: [DrawnSlot], stages: [Int?], includes_lower: Bool) -> List<Bool> {
  var off = List.filled(144, false)
  for slot in slots.filter(slot => slot.is_ours) {
    var has_begun = false
    for i in Int(slot.start) % 96..Int(slot.start) % 96 + slot.length {
      if stages[i] is some(stage) and stage > 0 {
        if stage == slot.stage or (includes_lower and stage > slot.stage) { has_begun = true }
      }

      if has_begun { off[i] = true }
    }
  }

  off
}

test "the sheet agrees with a model that goes half an hour at a time" (
  slots: List<DrawnSlot>,
  notices: List<DrawnNotice>,
  includes_lower: Bool,
) {
  rotation = Rotation {
    slots: slots.map(it => Slot {
      stage: it.stage,
      day_of_month: 8 + Int(it.start) % 96 / 48,
      starts: Int(it.start) % 48 * 30,
      minutes: it.length * 30,
      areas: if it.is_ours { [3, 7] } else { [3] },
    }),
  }

  announcements = notices.map(it => Announcement {
    span: Span { from: start_of(it.start), to: start_of(it.start) + it.length * 30 },
    stage: it.stage,
    issued: it.issued,
  })

  sheet = make(rotation, announcements, Setup { ..two_days(), includes_lower, day_count: 3 })
  stages = model_stages(notices)
  off = model_outages(slots, stages, includes_lower)
  expect sheet.outage_minutes() == off.count(is_off => is_off) * 30
  for i, is_off in off {
    minute = at("8 00:00") + i * 30
    expect sheet.runs.any(run => run.has(minute)) == is_off
    expect sheet.unknown.any(span => span.has(minute)) == (stages[i] is none)
  }
}
