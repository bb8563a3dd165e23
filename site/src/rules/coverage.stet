// Finds the hours that a table has no row for, as when only part of it was pasted. Each day of the
// month is taken as a clock of its own, on which a row may run on past midnight.
import ./clock { minute_of_day, minutes_a_day }
import ./rotation { Rotation, has_row, lacks_hour }
import ./spans { Span, covers }

// A shorter stretch without a row is taken to be meant, as between 01:59 and 02:00.
const min_uncovered = 60

// Returns each stretch of an hour or more that some listed day has no row for, at any stage. They
// count from midnight, and may run on past the next.
pub fn uncovered(rotation: Rotation) -> List<Span> {
  claim every day in 1..=31 {
    every from in 0..1440 {
      not lacks_hour(rotation, day, from) or any span in result { has_hour(span, from) }
    }
  }

  claim every span in result {
    any day in 1..=31 { is_uncovered(rotation, day, span) }
  }

  var found = List<Span>()
  for day in 1..=31 {
    invariant every done in 1..day {
      every from in 0..1440 {
        not lacks_hour(rotation, done, from) or any span in found { has_hour(span, from) }
      }
    }

    more = uncovered_on(rotation, day)
    found.extend(more.filter(span => not found.has(span)))
  }

  found.sorted_by(span => (span.from, span.to))
}

// The stretch has all of the hour that starts at this time on the clock.
spec fn has_hour(span: Span, from: Int) -> Bool {
  (from - span.from).floor_mod(1440) + 60 <= span.to - span.from
}

// The stretch lasts an hour or more, and the day has a row on each side of it, but none within.
spec fn is_uncovered(rotation: Rotation, day: Int, span: Span) -> Bool {
  0 <= span.from < 1440
    and span.to - span.from >= 60
    and has_row(rotation, day, span.from - 1)
    and has_row(rotation, day, span.to)
    and every minute in span.from..span.to { not has_row(rotation, day, minute) }
}

fn uncovered_on(rotation: Rotation, day: Int) -> List<Span> {
  claim every from in 0..1440 {
    not lacks_hour(rotation, day, from) or any span in result { has_hour(span, from) }
  }

  claim every span in result { is_uncovered(rotation, day, span) }

  // Go once round the clock from the start of a row, so that no stretch is cut in two.
  first = rotation.slots.first_where(slot => slot.day_of_month == day) else return []
  turn = Span { from: first.starts, to: first.starts + minutes_a_day }
  gaps = spans.left_out(rows_in(rotation, day, turn), turn)
  prove has_row(rotation, day, turn.from) and has_row(rotation, day, turn.to)
  found = gaps.filter(gap => gap.minutes() >= min_uncovered).map(from_midnight)
  prove every gap in gaps {
    gap.minutes() < 60 or is_uncovered(rotation, day, from_midnight(gap))
  } by {
    if gap.minutes() >= 60 { stays_uncovered(rotation, day, gap, from_midnight(gap)) }
  }

  prove every from in 0..1440 {
    not lacks_hour(rotation, day, from) or any gap in gaps { has_hour(from_midnight(gap), from) }
  } by {
    if lacks_hour(rotation, day, from) { lies_in_a_gap(rotation, day, from, turn, gaps) }
  }

  found
}

fn from_midnight(span: Span) -> Span {
  from = minute_of_day(span.from)
  Span { from, to: from + span.minutes() }
}

// Lays the day's rows over one turn of the clock. A row that runs past its end comes round again.
fn rows_in(rotation: Rotation, day: Int, turn: Span) -> List<Span> {
  claim every minute in turn.from..turn.from + 1440 {
    covers(result, minute) == has_row(rotation, day, minute)
  }

  var found = List<Span>()
  for slot in rotation.slots {
    if slot.day_of_month != day { continue }
    from = turn.from + minute_of_day(slot.starts - turn.from)
    found.push(Span { from, to: from + slot.minutes })
    found.push(Span { from: from - minutes_a_day, to: from - minutes_a_day + slot.minutes })
  }

  found
}

// A time has a row or not, whichever turn of the clock it's on.
proof fn comes_round(rotation: Rotation, day: Int, minute: Int, shift: Int) {
  require shift.floor_mod(1440) == 0
  claim has_row(rotation, day, minute) == has_row(rotation, day, minute + shift)
}

proof fn stays_uncovered(rotation: Rotation, day: Int, gap: Span, moved: Span) {
  require gap.to - gap.from >= 60
  require has_row(rotation, day, gap.from - 1) and has_row(rotation, day, gap.to)
  require every minute in gap.from..gap.to { not has_row(rotation, day, minute) }
  require moved.from == gap.from.floor_mod(1440) and moved.to - moved.from == gap.to - gap.from
  claim is_uncovered(rotation, day, moved)

  shift = gap.from - moved.from
  prove every minute in moved.from..moved.to { not has_row(rotation, day, minute) } by {
    comes_round(rotation, day, minute, shift)
  }
}

proof fn lies_in_a_gap(rotation: Rotation, day: Int, from: Int, turn: Span, gaps: [Span]) {
  require lacks_hour(rotation, day, from) and turn.to == turn.from + 1440
  require every gap in gaps { has_row(rotation, day, gap.to) }
  require every minute in turn.from..turn.to {
    has_row(rotation, day, minute) or covers(gaps, minute)
  }

  claim any gap in gaps { has_hour(gap, from) }

  start = turn.from + (from - turn.from).floor_mod(1440)
  prove every minute in start..start + 60 { not has_row(rotation, day, minute) } by {
    comes_round(rotation, day, minute, from - start)
  }
}
