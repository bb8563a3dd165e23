// Shows how a notice was understood, so that it can be checked against the notice's own words.
import ../reading/notice { Reading, Statement }
import ../rules/clock
import ./lanes { stage_shade, stage_text }
import ./step { Warning }

pub view NoticeReading(reading: Reading) {
  <ul class="statements">
    for i, statement in reading.statements key i {
      <li>
        <span class="chip shade shade-{stage_shade(statement.stage)}">
          {stage_text(statement.stage)}
        </span>
        <span>{when_text(statement)}</span>
      </li>
    }
  </ul>
  for i, unread in reading.unread key i {
    <Warning><b>"Not read: "</b>"“{unread.sentence}” {unread.reason}"</Warning>
  }
}

fn when_text(statement: Statement) -> Text {
  if statement.days == 1 { return clock.span_text(statement.span) }
  first = clock.day_of(statement.span.from)
  days = "{clock.day_text(first)} to {clock.day_text(first + statement.days - 1)}"
  "{clock.times_text(statement.span)} daily, {days}"
}
