// One period that a notice announces, once it has its start and its end.
import ../rules/clock { minutes_a_day }
import ../rules/spans { Span }
import ../rules/timeline { Stage }

// A stage for a period, which comes round on `days` days in a row. The days after the first have
// the times of `repeated_as`, which is the period as it's cut or stretched to fit its pattern.
// It gives way to its notice's other periods if it's one that "continues" or "remains".
// `free_from` is where it would have started if it had given no start.
pub data Statement {
  stage: Stage,
  span: Span,
  free_from: Int,
  days: Size = 1,
  repeated_as: Span? = none,
  starts_at_issue: Bool = false,
  gives_way: Bool = false,
  sentence: Text = "",
}

// Returns the hours that come round each day, as they fall on the first.
pub fn Statement.hours(self) -> Span { @repeated_as else @span }

// Returns the period on each of its days.
pub fn Statement.spans(self) -> List<Span> {
  hours = @hours()
  List.filled_by(@days, day => {
    shift = day * minutes_a_day
    if day == 0 { @span } else { Span { from: hours.from + shift, to: hours.to + shift } }
  })
}
