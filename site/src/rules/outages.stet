// Step 2: finds when the area is off, from its slots and the stage timeline.
import ./rotation { DatedSlot }
import ./spans { Span, are_apart, covers }
import ./timeline { Stage, Stretch }

// Whether the slots that the table lists under one stage are shed when another is announced.
pub fn is_shed(listed: Stage, announced: Stage?, includes_lower: Bool) -> Bool {
  claim if announced is none or announced == 0 { not result }
  claim if announced is some(stage) and stage > 0 {
    result == (listed == stage or (includes_lower and listed < stage))
  }

  stage = announced else return false
  stage > 0 and if includes_lower { listed <= stage } else { listed == stage }
}

// The slot's stage came into force during the slot, or before, and the slot isn't over yet.
spec fn is_off(slot: DatedSlot, part: Stretch, includes_lower: Bool, minute: Int) -> Bool {
  is_shed(slot.stage, part.stage, includes_lower)
    and part.span.overlaps(slot.span)
    and slot.span.has(minute)
    and part.span.from <= minute
}

// Returns the outages. Once a slot has begun it runs to its end, even if the stage drops or the
// notice ends at midnight, since nobody can count on the power coming back early.
pub fn find(slots: [DatedSlot], stretches: [Stretch], includes_lower: Bool) -> List<Span> {
  claim are_apart(result, 0)
  claim every minute: Int {
    covers(result, minute) == any slot in slots {
      any part in stretches { is_off(slot, part, includes_lower, minute) }
    }
  }

  var pieces = List<Span>()
  for slot in slots {
    if outage_in(slot, stretches, includes_lower) is some(piece) { pieces.push(piece) }
  }

  spans.merge(pieces)
}

// Returns the part of one slot that the area is off for.
pub fn outage_in(slot: DatedSlot, stretches: [Stretch], includes_lower: Bool) -> Span? {
  claim every minute: Int {
    (result is some(piece) and piece.has(minute))
      == any part in stretches { is_off(slot, part, includes_lower, minute) }
  }

  var from = slot.span.to
  for part in stretches {
    if is_shed(slot.stage, part.stage, includes_lower) and part.span.overlaps(slot.span) {
      from = min(from, max(slot.span.from, part.span.from))
    }
  }

  if from == slot.span.to { return none }
  Span { from, to: slot.span.to }
}

// If a slot is shed as it starts, all of it is an outage, whatever is announced after that.
pub proof fn keeps_its_full_length(slots: [DatedSlot], stretches: [Stretch], includes_lower: Bool) {
  claim if find(slots, stretches, includes_lower) returns outages {
    every slot in slots {
      every part in stretches {
        if part.span.has(slot.span.from) and is_shed(slot.stage, part.stage, includes_lower) {
          every minute in slot.span.from..slot.span.to { covers(outages, minute) }
        }
      }
    }
  }
}
