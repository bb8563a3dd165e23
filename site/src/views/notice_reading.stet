// Shows how a notice was understood, so that it can be checked against the notice's own words.
import ../reading/notice { Reading }
import ../reading/statement { Statement }
import ../rules/clock
import ../rules/spans { Span }
import ./lanes { stage_shade, stage_text }
import ./step { Warning }

pub view NoticeReading(reading: Reading) {
  <ul class="statements">
    for i, statement in reading.statements key i {
      <li>
        <span class="chip shade shade-{stage_shade(statement.stage)}">
          {stage_text(statement.stage)}
        </span>
        <span>{when_text(statement)}</span>
      </li>
    }
  </ul>
  for i, unread in reading.unread key i {
    <Warning><b>"Not read: "</b>"“{unread.sentence}” {unread.reason}"</Warning>
  }
}

fn when_text(statement: Statement) -> Text {
  if statement.days == 1 { return clock.span_text(statement.span) }
  hours = statement.hours()
  first = clock.day_of(hours.from)
  last = first + statement.days - 1
  if hours == statement.span { return daily_text(hours, first, last) }
  "{clock.span_text(statement.span)}, then {daily_text(hours, first + 1, last)}"
}

fn daily_text(hours: Span, first: Int, last: Int) -> Text {
  if first == last {
    return "{clock.times_text(hours)} on {clock.day_text(first)}"
  }

  "{clock.times_text(hours)} daily, {clock.day_text(first)} to {clock.day_text(last)}"
}
