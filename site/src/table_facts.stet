// What can be told from a rotation table, to help someone check that it was pasted properly.
import ./rules/rotation { Rotation }

// "Stages 1–8 · areas 1–16 · days 1–31"
pub fn summary(rotation: Rotation) -> Text {
  "Stages {ranges(rotation.stages())} · areas {ranges(rotation.areas())} · days {ranges(rotation.days())}"
}

// Writes sorted numbers as in "1–3, 5".
fn ranges(numbers: [Int]) -> Text {
  var runs = List<(Int, Int)>()
  for number in numbers {
    if edit runs.last() is some(last) and last.1 == number - 1 {
      last.1 = number
    } else {
      runs.push((number, number))
    }
  }

  runs.map(((low, high)) => if low == high { "{low}" } else { "{low}–{high}" }).join(", ")
}

// Returns a stage that has fewer cells than another, as the last one has if a paste was cut short.
pub fn short_stage(rotation: Rotation) -> Int? {
  sizes = rotation.stages().map(stage => (stage, rotation.slots.count(slot => slot.stage == stage)))
  most = try sizes.map(it => it.1).max()
  sizes.first_where(it => it.1 < most).map(it => it.0)
}

// Whether each cell's areas are in the same cell of every higher stage.
pub fn repeats_lower_stages(rotation: Rotation) -> Bool {
  cells = Set.of(
    rotation.slots.flat_map(
      slot => slot.areas.map(
        area => (Int(slot.stage), Int(slot.day_of_month), Int(slot.starts), area)
      )
    )
  )
  stages = rotation.stages()
  for (stage, day, starts, area) in cells {
    if stages.any(higher => higher > stage and not cells.has((higher, day, starts, area))) {
      return false
    }
  }

  true
}
