// Step 1: lays the notices over one another, to find the stage at every minute.
import ./spans { Span }

// Stage 0 means that load shedding is suspended. The national code of practice goes up to 16.
pub type Stage = Int where 0 <= it <= 16

// One period that a notice announces a stage for. `issued` is when the notice came out.
pub data Announcement { span: Span, stage: Stage, issued: Int }

// A part of the timeline. Its stage is none if nothing was announced, which isn't the same as 0.
pub data Stretch { span: Span, stage: Stage? }

// The announcement at `index` covers the minute, and no newer one does. Of two that were issued
// together, the later in the list is the newer.
spec fn has_last_word(announcements: [Announcement], index: Int, minute: Int) -> Bool {
  announcements[index].span.has(minute) and every other, rival in announcements {
    if rival.span.has(minute) {
      rival.issued < announcements[index].issued
        or (rival.issued == announcements[index].issued and other <= index)
    }
  }
}

pub fn stage_at(announcements: [Announcement], minute: Int) -> Stage? {
  claim (result is none) == every announced in announcements { not announced.span.has(minute) }
  claim every index, announced in announcements {
    if has_last_word(announcements, index, minute) { result == announced.stage }
  }

  newest(announcements, minute).map(index => announcements[index].stage)
}

fn newest(announcements: [Announcement], minute: Int) -> Size? {
  claim match result {
    some(best) => best < announcements.size and has_last_word(announcements, best, minute)
    none => every announced in announcements { not announced.span.has(minute) }
  }

  var found: Size? = none
  for index, announced in announcements {
    // `found` has the last word among the announcements so far.
    invariant match found {
      some(best) => best < index and has_last_word(announcements[..index], best, minute)
      none => every earlier in announcements[..index] { not earlier.span.has(minute) }
    }

    if not announced.span.has(minute) { continue }
    if found is some(best) and announcements[best].issued > announced.issued { continue }
    found = index
  }

  found
}

// Adding a newer announcement decides the minutes that it covers, and changes no others.
pub proof fn overrides_only_its_period(announcements: [Announcement], minute: Int) {
  require announcements.size > 0

  spec older = announcements[..announcements.size - 1]
  spec newer = announcements[announcements.size - 1]

  require every announced in older { announced.issued <= newer.issued }

  claim if newer.span.has(minute) { stage_at(announcements, minute) == newer.stage }
  claim if not newer.span.has(minute) { stage_at(announcements, minute) == stage_at(older, minute) }
}

// A whole notice that's put after older ones decides the minutes that it covers, and no others.
pub proof fn overrides_as_a_whole(
  older: [Announcement],
  newer: [Announcement],
  both: [Announcement],
  minute: Int,
) {
  require both == older + newer
  require every first in older {
    every second in newer { first.issued <= second.issued }
  }

  claim if stage_at(newer, minute) is none { stage_at(both, minute) == stage_at(older, minute) }
  claim if stage_at(newer, minute) is not none { stage_at(both, minute) == stage_at(newer, minute) }

  // Whichever has the last word in its own list still has it in the two together.
  if newest(newer, minute) is some(index) {
    prove has_last_word(both, older.size + index, minute)
  } else if newest(older, minute) is some(index) {
    prove has_last_word(both, index, minute)
  }
}

// Returns the first minute after `minute` at which an announcement starts or ends, or else `limit`.
fn next_edge(announcements: [Announcement], minute: Int, limit: Int) -> Int {
  require minute < limit
  claim minute < result <= limit
  claim every announced in announcements {
    not (minute < announced.span.from < result) and not (minute < announced.span.to < result)
  }

  var edge = limit
  for announced in announcements {
    if announced.span.from > minute { edge = min(edge, announced.span.from) }
    if announced.span.to > minute { edge = min(edge, announced.span.to) }
  }

  edge
}

// Cuts the window into stretches, with a new one wherever the stage changes.
pub fn build(announcements: [Announcement], window: Span) -> List<Stretch> {
  claim result.size > 0 and result[0].span.from == window.from
  claim result[result.size - 1].span.to == window.to
  claim every i in 1..result.size { result[i - 1].span.to == result[i].span.from }
  claim every minute in window.from..window.to {
    any part in result { part.span.has(minute) }
  }

  claim every part in result {
    every minute in part.span.from..part.span.to { part.stage == stage_at(announcements, minute) }
  }

  var stretches = List<Stretch>(), from = window.from
  while from < window.to {
    to = next_edge(announcements, from, window.to)
    stage = stage_at(announcements, from)
    if stretches.last() is some(last) and last.stage == stage {
      stretches[stretches.size - 1] = Stretch { span: Span { from: last.span.from, to }, stage }
    } else {
      stretches.push(Stretch { span: Span { from, to }, stage })
    }

    from = to
  }

  stretches
}
