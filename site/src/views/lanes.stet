// The parts that the charts are made of. A lane is one day wide, and a bar is a span of time in it.
import ../rules/clock
import ../rules/sheet { Sheet }
import ../rules/spans { Span }
import ../rules/timeline { Stage, Stretch }

pub fn stage_text(stage: Stage?) -> Text {
  match stage {
    none => "Unknown"
    some(0) => "Suspended"
    some(number) => "Stage {number}"
  }
}

// Stages above 8 share its color.
pub fn stage_shade(stage: Stage?) -> Int { min(stage else -1, 8) }

pub fn percent_of_day(minutes: Int) -> F64 { F64(minutes) * 100.0 / F64(clock.minutes_a_day) }

// Draws the part of the span that falls on the day, if any does.
pub view Bar(span: Span, day: Int, children: view(), ...div) {
  part = span.within(clock.whole_day(day)) else return

  <div
    class="bar"
    class.from-before={span.from < part.from}
    class.runs-on={span.to > part.to}
    style.left="{percent_of_day(part.from - clock.midnight(day))}%"
    style.width="{percent_of_day(part.minutes())}%"
    ...
  >
    children()
  </div>
}

pub view HourAxis() {
  <div class="lane hours" aria-hidden="true">
    for hour in 0..24 by 3 {
      <span style.left="{percent_of_day(hour * 60)}%">"{hour.zero_pad(2)}" <i>":00"</i></span>
    }
  </div>
}

pub view StageLane(stretches: [Stretch], day: Int, tabindex: Int? = none) {
  <div class="lane stages">
    for i, part in stretches key i {
      today = part.span.within(clock.whole_day(day)) else continue
      <Bar
        span={today}
        day={day}
        class="shade shade-{stage_shade(part.stage)}"
        data-tip="{stage_text(part.stage)}, {clock.times_text(today)}"
        tabindex={tabindex}
      >
        <span>{stage_text(part.stage)}</span>
      </Bar>
    }
  </div>
}

// A run is drawn whole, with its outages on top. What shows through is warm-up, cool-down, or a
// joined gap.
pub view RunBars(sheet: Sheet, day: Int) {
  for index, run in sheet.runs key index {
    tip = "Run {index + 1}: {clock.span_text(run)}"
    <Bar span={run} day={day} class="running" data-tip={tip}/>
    for outage in sheet.outages_in(run) key outage.from {
      <Bar span={outage} day={day} class="outage" data-tip={tip}>
        <span>{clock.times_text(outage)}</span>
      </Bar>
    }
  }
}
